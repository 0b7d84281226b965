// The older C module's own extensions and waiting list, which are kept for comparison.
// old_scheduler.c answers the port by calling legacy/oldsched.c.
import ./clock { Minute }
import ./day { Booking, Day }
import ./events { Decision, Happening, Scheduler }
import ./terms

pub foreign type Module

pub port OldRules {
  Module.open(
    accessible: [Bool],
    patrons: Size,
    bookings: [Booking],
    daily_minutes: Minute,
    closes: Minute,
  ) -> Module

  Module.step(edit self, now: Minute, happenings: [Happening]) -> List<Decision>
}

pub type OldScheduler { module: Module }

pub fn OldScheduler.new(day: Day) -> OldScheduler {
  accessible = day.desks.map(desk => desk.is_accessible)
  bookings = day.bookings()
  module = Module.open(accessible, day.patrons.size, bookings, terms.daily_limit, day.hours.ends)
  OldScheduler { module }
}

pub OldScheduler is Scheduler {
  fn step(edit self, now: Minute, happenings: [Happening]) -> List<Decision> {
    @module.step(now, happenings)
  }
}

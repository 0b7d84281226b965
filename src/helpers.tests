import random { Rng }
import ./clock { Span }
import ./comparison
import ./day { Booking, Day, Visit }
import ./day_file
import ./new_scheduler { NewScheduler }
import ./old_scheduler { OldScheduler }
import ./report
import ./simulation { Story }
import ./wording

pub type Played { day: Day, pub readonly stories: List<Story> }

// The sizes of the invented days that tests try.
pub type Desks = Int where 1 <= it <= 6
pub type Patrons = Int where 1 <= it <= 50

// Opens a library from 09:00 to 12:00, with four patrons. Only Ada needs an accessible desk.
pub fn morning(lines: [Str]) -> Day {
  patrons = "patron Ada accessible\npatron Ben\npatron Cy\npatron Di"
  day_file.parse("hours 09:00-12:00\n{patrons}\n{lines.join("\n")}")
}

pub fn play_old(day: Day) -> Played {
  var scheduler = OldScheduler.new(day)
  Played { day, stories: simulation.play(day, edit scheduler) }
}

pub fn play_new(day: Day) -> Played {
  var scheduler = NewScheduler.new(day)
  Played { day, stories: simulation.play(day, edit scheduler) }
}

pub fn report_on(day: Day) -> Text { report.render(day, comparison.run(day)) }

pub fn Played.story(self, name: Str) -> Story {
  @stories[@day.patrons.find_where(patron => patron.name == name) else panic("no such patron")]
}

pub fn sign_outs(story: Story) -> Int { story.count(event => event is :signed_out(_)) }

// Returns a line for each thing that happened to a patron, from a given time on.
pub fn Played.of(self, name: Str, from: Str = "00:00") -> List<Text> {
  lines = @story(name).entries.map(entry => {
    "{clock.show(entry.at)} {wording.describe(@day, entry.event)}"
  })

  lines.filter(line => line >= from)
}

// When the short days below end. They begin at midnight.
const closes = 200

// A short day on which nothing happens yet.
fn short_day(edit rng: Rng, desks: Int, patrons: Int, share_with_need: F64) -> Day {
  var day = Day.new(Span { starts: 0, ends: closes })
  for desk in 0..desks { _ = day.add_desk("{desk}", rng.chance(0.4)) }
  for patron in 0..patrons { _ = day.add_patron("{patron}", rng.chance(share_with_need)) }
  day
}

fn booking_span(edit rng: Rng, longest: Int) -> Span {
  starts = 5 * rng.below(38)
  Span { starts, ends: min(starts + 5 * rng.between(3, longest / 5), closes) }
}

// A short day with far more bookings, faults and return visits than an invented one has. Faults
// and walk-ins come on multiples of `beat`, so a larger one makes more things happen together.
pub fn rough_day(seed: Int, beat: Int = 1) -> Day {
  var rng = random.new(seed)
  desks = rng.between(1, 4)
  patrons = rng.between(1, 8)
  var day = short_day(edit rng, desks, patrons, share_with_need: 0.25)

  // A fault, a booking or a visit that conflicts with the rest is just left out.
  for _ in 0..rng.below(6 * desks) {
    starts = rng.below(closes) / beat * beat
    span = Span { starts, ends: min(starts + rng.between(1, 30), closes) }
    day.add_fault(rng.below(desks), span) catch _ {}
  }

  for _ in 0..rng.below(4 * desks) {
    span = booking_span(edit rng, longest: 80)
    booking = Booking { patron: rng.below(patrons), desk: rng.below(desks), span }
    day.add_booking(booking) catch _ { continue }
    for _ in 0..rng.below(3) {
      arrives = max(span.starts + rng.between(-15, 13), 0)
      needs = rng.between(1, 150)
      patience = rng.between(1, 60)
      day.add_visit(Visit { patron: booking.patron, arrives, needs, patience, booking }) catch _ {}
    }
  }

  for _ in 0..rng.below(3 * patrons + 1) {
    day.add_visit(Visit {
      patron: rng.below(patrons),
      arrives: rng.below(closes) / beat * beat,
      needs: rng.between(1, 150),
      patience: rng.between(1, 60),
    })
  }

  day
}

// A short day on which kept minutes seldom fit, since each desk has a run of bookings and often
// fails. Everything comes on multiples of `beat`, which has to divide 5.
pub fn booked_up_day(seed: Int, beat: Int) -> Day {
  var rng = random.new(seed)
  desks = rng.between(1, 4)
  patrons = 4 * desks
  var day = short_day(edit rng, desks, patrons, share_with_need: 0.15)

  for desk in 0..desks {
    for _ in 0..4 {
      starts = rng.below(180) / beat * beat
      span = Span { starts, ends: starts + rng.between(5, 20) / beat * beat }
      day.add_fault(desk, span) catch _ {}
    }

    for _ in 0..6 {
      span = booking_span(edit rng, longest: 70)
      booking = Booking { patron: rng.below(patrons), desk, span }
      day.add_booking(booking) catch _ { continue }
      if rng.chance(0.3) { continue }
      needs = rng.between(10, 100)
      arrives = span.starts
      day.add_visit(Visit { patron: booking.patron, arrives, needs, patience: 40, booking })
    }
  }

  for patron in 0..patrons {
    arrives = rng.below(closes) / beat * beat
    day.add_visit(Visit { patron, arrives, needs: rng.between(10, 100), patience: 30 })
  }

  day
}

// Returns the same day with each booking changed. If one is dropped, its visits are walk-ins'.
pub fn with_bookings(day: Day, change: fn(Booking) -> Booking?) -> Day {
  var changed = Day.new(day.hours)
  for patron in day.patrons { _ = changed.add_patron(patron.name, patron.needs_accessible) }
  for desk in day.desks {
    id = changed.add_desk(desk.name, desk.is_accessible)
    for fault in desk.faults { changed.add_fault(id, fault) }
    for booking in desk.bookings.filter_map(change) { changed.add_booking(booking) }
  }

  for visit in day.visits {
    booking = if visit.booking is some(booked) { change(booked) } else { none }
    changed.add_visit(Visit { ..visit, booking })
  }

  changed
}

// A rough or a booked-up day on which most bookings are made after opening, many at the last
// moment.
pub fn short_notice_day(seed: Int, beat: Int) -> Day {
  day = if seed % 2 == 0 { rough_day(seed, beat) } else { booked_up_day(seed, beat) }
  with_bookings(day, booking => {
    var rng = random.new((seed * 10 + booking.desk) * 1000 + booking.span.starts)
    var latest = booking.span.starts
    for visit in day.visits {
      if visit.booking == booking { latest = min(latest, visit.arrives) }
    }

    notices = [0, rng.below(10), rng.below(40), rng.below(200)]
    made = max(latest - notices[rng.below(4)], 0) / beat * beat
    if rng.chance(0.25) { booking } else { Booking { ..booking, made } }
  })
}

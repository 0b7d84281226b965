// Plays a day through a scheduler, a minute at a time. This module acts for the patrons and the
// terminals, in the same way whichever scheduler it's given.
import ./clock { Minute }
import ./day { Day, DeskId, PatronId, Visit }
import ./events { Decision, Event, Happening, Request, Scheduler }

pub data Entry { at: Minute, event: Event }

// One patron's day.
pub data Story {
  entries: List<Entry> = [],
  minutes_waiting: Int = 0,  // leaves out the time before a booking starts
  minutes_working: Int = 0,
  cut_off: Int = 0,  // how many times they were signed out with work still to do
}

type Place = waiting(since: Minute) | at_desk(DeskId)

// A visit that's under way.
type Stay {
  patience: Int,
  work_left: Int,
  booked_from: Minute?,  // the start of the booking that they came for
  place: Place,
  is_told_to_wait: Bool = false,
}

type Library {
  stories: List<Story>,
  stays: List<Stay?>,          // by patron
  occupants: List<PatronId?>,  // by desk
  // A visit that's due while its patron is still here from an earlier one begins once they've left.
  due: List<Visit> = [],
  declined: Set<(PatronId, Minute)> = Set(),  // bookings, by their patrons and their starts
}

// Returns each patron's story.
pub fn play(day: Day, edit scheduler: any Scheduler) -> List<Story> {
  var library = Library {
    stories: List.filled(day.patrons.size, Story {}),
    stays: List.filled(day.patrons.size, none),
    occupants: List.filled(day.desks.size, none),
  }

  arrivals = day.visits.group_by(visit => visit.arrives)
  bookings = day.desks
    .flat_map(desk => desk.bookings)
    .sorted_by(booking => booking.span.starts)
    .group_by(booking => booking.made)

  for now in day.hours.starts..=day.hours.ends {
    if arrivals.get(now) is some(visits) { library.due.extend(visits) }
    var happenings = library.depart(now)
    happenings.append(library.break_and_repair(day, now))
    if bookings.get(now) is some(made) { happenings.append(made.map(booking => :books(booking))) }
    if now < day.hours.ends { happenings.append(library.arrive(day, now)) }

    decisions = scheduler.step(now, happenings).sorted_by(made => order_of_telling(made.event))
    for decision in decisions { library.obey(decision, now) }
    if now < day.hours.ends { library.pass_minute(now) } else { library.close(now) }
  }

  library.stories
}

// A patron hears about their bookings first, whenever in the minute a scheduler mentions them.
table order_of_telling(event: Event) -> Int {
  :booking_declined(_) => 0
  :booking_lapsed      => 1
  else                 => 2
}

fn Library.record(edit self, patron: PatronId, at: Minute, event: Event) {
  @stories[patron].entries.push(Entry { at, event })
}

// Patrons leave when their work is done, or their patience has run out.
fn Library.depart(edit self, now: Minute) -> List<Happening> {
  var happenings = List<Happening>()
  for patron in 0..@stays.size {
    stay = @stays[patron] else continue
    match stay.place {
      :at_desk(desk) if stay.work_left == 0 => {
        happenings.push(:finishes(desk))
        @record(patron, now, :finished)
        @leave(patron)
      }
      :waiting(since) if now - since >= stay.patience => {
        happenings.push(:gives_up(patron))
        @record(patron, now, :gave_up)
        @leave(patron)
      }
      else => {}
    }
  }

  happenings
}

fn Library.leave(edit self, patron: PatronId) {
  stay = @stays[patron].take() else panic("a patron who isn't here can't leave")
  @vacate(patron, stay.place)
}

// A scheduler may hand a desk on before it says what becomes of the patron who had it.
fn Library.vacate(edit self, patron: PatronId, place: Place) {
  if place is :at_desk(desk) and @occupants[desk] == patron { @occupants[desk] = none }
}

fn Library.break_and_repair(edit self, day: Day, now: Minute) -> List<Happening> {
  var happenings = List<Happening>()
  for id, desk in day.desks {
    if desk.faults.any(fault => fault.ends == now) { happenings.push(:is_repaired(id)) }
    if not desk.faults.any(fault => fault.starts == now) { continue }
    happenings.push(:breaks(id))

    patron = @occupants[id] else continue
    @record(patron, now, :terminal_failed)
    @wait_again(patron, now)
  }

  happenings
}

// A patron who has to give up their desk waits for another with their whole patience.
fn Library.wait_again(edit self, patron: PatronId, now: Minute) {
  edit stay = @stays[patron] else panic("whoever is at a desk is here")
  :at_desk(desk) = stay.place else panic("a patron with no desk can't give one up")
  @occupants[desk] = none
  stay.place = :waiting(now)
  stay.is_told_to_wait = false
}

fn Library.arrive(edit self, day: Day, now: Minute) -> List<Happening> {
  var happenings = List<Happening>()
  for visit in replace(edit @due, []) {
    Visit { patron, needs, patience, .. } = visit
    if @stays[patron] is not none {
      @due.push(visit)
      continue
    }

    is_declined = visit.booking is some(booked) and @declined.has((patron, booked.span.starts))
    booking = if is_declined { none } else { visit.booking }
    booked_from = booking?.span.starts
    since = max(now, booked_from else now)
    @stays[patron] = Stay { patience, work_left: needs, booked_from, place: :waiting(since) }
    @record(patron, now, :arrived)
    needs_accessible = day.patrons[patron].needs_accessible
    happenings.push(:arrives(Request { patron, needs_accessible, booking }))
  }

  happenings
}

fn Library.obey(edit self, decision: Decision, now: Minute) {
  patron = decision.patron
  @record(patron, now, decision.event)
  match decision.event {
    :seated(seat) | :moved(seat) => {
      edit stay = @stays[patron] else panic("a patron who isn't here was seated")
      left = replace(edit stay.place, :at_desk(seat.desk))
      @vacate(patron, left)
      @occupants[seat.desk] = patron
    }
    :signed_out(_) => {
      // Someone whose work was done would already have left.
      @stories[patron].cut_off += 1
      @leave(patron)
    }
    :leaves_for_booking => @wait_again(patron, now)
    :turned_away => @leave(patron)
    :booking_declined(starts) => {
      @declined.add((patron, starts))

      // They may have come for it in this same minute, and now have no start to wait for.
      if edit @stays[patron] is some(stay) and stay.booked_from == starts {
        stay.place = :waiting(now)
      }
    }
    else => {}
  }
}

fn Library.pass_minute(edit self, now: Minute) {
  for patron in 0..@stays.size {
    edit stay = @stays[patron] else continue
    edit story = @stories[patron]
    match stay.place {
      :at_desk(_) => {
        stay.work_left -= 1
        story.minutes_working += 1
      }
      :waiting(since) => {
        if not stay.is_told_to_wait { story.entries.push(Entry { at: now, event: :waits }) }
        stay.is_told_to_wait = true
        if now >= since { story.minutes_waiting += 1 }
      }
    }
  }
}

fn Library.close(edit self, now: Minute) {
  if @occupants.any(occupant => occupant is not none) { panic("a session ran past closing") }
  for patron in 0..@stays.size {
    if @stays[patron] is not none { @record(patron, now, :closed_out) }
  }
}

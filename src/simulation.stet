// Plays a day through a scheduler, a minute at a time. This module acts for the patrons and the
// terminals, in the same way whichever scheduler it's given.
import ./clock { Minute }
import ./day { Day, DeskId, PatronId, Visit }
import ./events { Decision, Event, Happening, Request, Scheduler }

pub data Entry { at: Minute, event: Event }

// One patron's day.
pub data Story {
  entries: List<Entry> = [],
  minutes_waiting: Int = 0,  // leaves out the time before a booking starts
  minutes_working: Int = 0,
}

pub fn Story.count(self, is_counted: fn(Event) -> Bool) -> Int {
  @entries.count(entry => is_counted(entry.event))
}

type Place =
  // They've arrived or lost a desk this minute, and the scheduler has yet to answer. If they came
  // for a booking, this has its start.
  | asking(booked_from: Minute?)
  | waiting(since: Minute)
  | at_desk(DeskId)

// A visit that's under way.
type Stay { patience: Int, work_left: Int, place: Place }

type Library {
  stories: List<Story>,
  stays: List<Stay?>,          // by patron
  occupants: List<PatronId?>,  // by desk
  // A visit that's due while its patron is still here from an earlier one begins once they've left.
  due: List<Visit> = [],
}

// Returns each patron's story.
pub fn play(day: Day, edit scheduler: any Scheduler) -> List<Story> {
  var library = Library {
    stories: List.filled(day.patrons.size, Story {}),
    stays: List.filled(day.patrons.size, none),
    occupants: List.filled(day.desks.size, none),
  }

  arrivals = day.visits.group_by(visit => visit.arrives)
  bookings =
    day.bookings().sorted_by(booking => booking.span.starts).group_by(booking => booking.made)

  for now in day.hours.starts..=day.hours.ends {
    if arrivals.get(now) is some(visits) { library.due.extend(visits) }
    var happenings = library.depart(now)
    happenings.append(library.break_and_repair(day, now))
    if bookings.get(now) is some(made) { happenings.append(made.map(booking => :books(booking))) }
    if now < day.hours.ends { happenings.append(library.arrive(day, now)) }

    decisions = scheduler.step(now, happenings).sorted_by(made => order_of_telling(made.event))
    for decision in decisions { library.obey(decision, now) }
    if now < day.hours.ends { library.pass_minute(now) } else { library.close(now) }
  }

  library.stories
}

// A patron hears about their bookings first, whenever in the minute a scheduler mentions them.
table order_of_telling(event: Event) -> Int {
  :booking_declined(_) => 0
  :booking_lapsed      => 1
  else                 => 2
}

fn Library.record(edit self, patron: PatronId, at: Minute, event: Event) {
  @stories[patron].entries.push(Entry { at, event })
}

// Patrons leave when their work is done, or their patience has run out.
fn Library.depart(edit self, now: Minute) -> List<Happening> {
  var happenings = List<Happening>()
  for patron in 0..@stays.size {
    stay = @stays[patron] else continue
    match stay.place {
      :at_desk(desk) if stay.work_left == 0 => {
        happenings.push(:finishes(desk))
        @record(patron, now, :finished)
        @leave(patron)
      }
      :waiting(since) if now - since >= stay.patience => {
        happenings.push(:gives_up(patron))
        @record(patron, now, :gave_up)
        @leave(patron)
      }
      else => {}
    }
  }

  happenings
}

fn Library.leave(edit self, patron: PatronId) {
  stay = @stays[patron].take() else panic("a patron who isn't here can't leave")
  @vacate(patron, stay.place)
}

// A scheduler may hand a desk on before it says what becomes of the patron who had it.
fn Library.vacate(edit self, patron: PatronId, place: Place) {
  if place is :at_desk(desk) and @occupants[desk] == patron { @occupants[desk] = none }
}

fn Library.break_and_repair(edit self, day: Day, now: Minute) -> List<Happening> {
  var happenings = List<Happening>()
  for id, desk in day.desks {
    if desk.faults.any(fault => fault.ends == now) { happenings.push(:is_repaired(id)) }
    if not desk.faults.any(fault => fault.starts == now) { continue }
    happenings.push(:breaks(id))

    patron = @occupants[id] else continue
    @record(patron, now, :terminal_failed)
    @ask_again(patron)
  }

  happenings
}

// A patron who has to give up their desk waits for another with their whole patience.
fn Library.ask_again(edit self, patron: PatronId) {
  edit stay = @stays[patron] else panic("whoever is at a desk is here")
  :at_desk(desk) = stay.place else panic("a patron with no desk can't give one up")
  @occupants[desk] = none
  stay.place = :asking(none)
}

fn Library.arrive(edit self, day: Day, now: Minute) -> List<Happening> {
  var happenings = List<Happening>()
  for visit in replace(edit @due, []) {
    Visit { patron, needs, patience, booking, .. } = visit
    if @stays[patron] is not none {
      @due.push(visit)
      continue
    }

    @stays[patron] = Stay { patience, work_left: needs, place: :asking(booking?.span.starts) }
    @record(patron, now, :arrived)
    needs_accessible = day.patrons[patron].needs_accessible
    happenings.push(:arrives(Request { patron, needs_accessible, booking }))
  }

  happenings
}

fn Library.obey(edit self, decision: Decision, now: Minute) {
  patron = decision.patron
  @record(patron, now, decision.event)
  match decision.event {
    :seated(seat) | :moved(seat) => {
      edit stay = @stays[patron] else panic("a patron who isn't here was seated")
      left = replace(edit stay.place, :at_desk(seat.desk))
      @vacate(patron, left)
      @occupants[seat.desk] = patron
    }
    :leaves_for_booking => @ask_again(patron)
    :signed_out(_) | :turned_away => @leave(patron)
    else => {}
  }
}

fn Library.pass_minute(edit self, now: Minute) {
  for patron in 0..@stays.size {
    edit stay = @stays[patron] else continue
    edit story = @stories[patron]
    if stay.place is :asking(booked_from) {
      stay.place = :waiting(story.start_of_wait(booked_from, now))
      story.entries.push(Entry { at: now, event: :waits })
    }

    if stay.place is :at_desk(_) {
      stay.work_left -= 1
      story.minutes_working += 1
    } else if stay.place is :waiting(since) and now >= since {
      story.minutes_waiting += 1
    }
  }
}

// A patron who's early for a booking isn't kept waiting until it starts. One whose booking was
// declined is a walk-in, and has been told so by the end of the minute in which they arrive.
fn Story.start_of_wait(self, booked_from: Minute?, now: Minute) -> Minute {
  starts = booked_from else return now
  is_declined = @entries.any(entry => entry.event == :booking_declined(starts))
  if is_declined { now } else { max(now, starts) }
}

fn Library.close(edit self, now: Minute) {
  if @occupants.any(occupant => occupant is not none) { panic("a session ran past closing") }
  for patron in 0..@stays.size {
    if @stays[patron] is not none { @record(patron, now, :closed_out) }
  }
}

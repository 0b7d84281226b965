// The new scheduler. The C records say who is at each desk, until when, and how many daily minutes
// everyone has left. This module puts those facts to the rules in sessions, waiting, moves and
// diary, and writes their answers back. This file has the state, the order of a minute's steps and
// what those steps share. Each of its parts has one job.
part new_scheduler/bookings, new_scheduler/interruptions, new_scheduler/seating
part new_scheduler/reviews, new_scheduler/moving

import ./clock { Minute }
import ./day { Booking, Day, DeskId, PatronId }
import ./diary { Diary }
import ./events { Decision, Event, Happening, Notice, Reason, Request, Scheduler, Seat }
import ./moves { Leaver }
import ./records { Ledger, Occupant, Terminal }
import ./sessions { BookedDesk, Kept, Limit, Session }
import ./terms
import ./waiting { Entitlement, Opening, Round, Waiter, WaitingList }

// What the C records don't hold.
type Desk {
  is_accessible: Bool,
  latest: Session = Session { ends: 0 },  // which is over unless the records have someone here
}

// A session that has just ended. Its patron hasn't been signed out yet, since they may move
// instead.
type Ending { patron: PatronId, desk: DeskId, reason: Reason }

pub type NewScheduler {
  ledger: Ledger,
  closes: Minute,
  desks: List<Desk>,
  needs_accessible: List<Bool>,  // by patron
  diary: Diary,
  waiting: WaitingList,
  decisions: List<Decision> = [],  // this minute's, so far
  endings: List<Ending> = [],      // this minute's, until the moves are made
}
  // A patron's need for an accessible desk follows them, however they come to be on the list.
  claim every waiter in @waiting.waiters {
    @needs_accessible.get(waiter.patron) == waiter.needs_accessible
  }

  claim every decision in @decisions { @is_suitable(decision) }
  claim every method {
    @needs_accessible == old @needs_accessible
      and @desks.size == (old @desks).size
      and every id, desk in @desks { desk.is_accessible == (old @desks)[id].is_accessible }
  }

// Whether a decision keeps a patron who needs an accessible desk away from any other.
spec fn NewScheduler.is_suitable(self, decision: Decision) -> Bool {
  match decision.event {
    :seated(seat) | :moved(seat) =>
      @is_accessible(seat.desk) or @needs_accessible.get(decision.patron) == false
    else => true
  }
}

spec fn NewScheduler.is_accessible(self, desk: Int) -> Bool {
  0 <= desk < @desks.size and @desks[desk].is_accessible
}

// Whether these openings are all right about which desks are accessible.
spec fn NewScheduler.knows_desks(self, openings: [Opening]) -> Bool {
  every opening in openings { opening.is_accessible == @is_accessible(opening.desk) }
}

pub fn NewScheduler.new(day: Day) -> NewScheduler {
  claim result.needs_accessible == day.patrons.map(patron => patron.needs_accessible)
  claim result.desks.size == day.desks.size
  claim every id, desk in day.desks { result.is_accessible(id) == desk.is_accessible }

  NewScheduler {
    ledger: Ledger.open(day.desks.size, day.patrons.size, terms.daily_limit),
    closes: day.hours.ends,
    desks: day.desks.map(desk => Desk { is_accessible: desk.is_accessible }),
    needs_accessible: day.patrons.map(patron => patron.needs_accessible),
    diary: Diary.new(day),
    waiting: WaitingList.new(),
  }
}

pub NewScheduler is Scheduler {
  fn step(edit self, now: Minute, happenings: [Happening]) -> List<Decision> {
    claim if succeeds {
      every decision in result { @is_suitable(decision) }
    }

    // There's no way around the functions whose claims keep the rules.
    claim never uses Ledger.sign_in except [NewScheduler.seat, NewScheduler.move_to]
    claim never uses Ledger.extend except [NewScheduler.review, NewScheduler.seat_in_place]
    claim never uses Ledger.sign_out except [
      NewScheduler.note,
      NewScheduler.end_part,
      NewScheduler.review,
      NewScheduler.free_desk,
    ]
    claim never uses Diary.add except [NewScheduler.consider_booking]
    claim never uses Diary.settle except [
      NewScheduler.seat,
      NewScheduler.seat_in_place,
      NewScheduler.replace_if_broken,
      Diary.lapse,
    ]

    // No booking starts without a look at who's at its desk.
    claim if succeeds {
      last Diary.starting_at(_, now) returned starting
        and every booking in starting { NewScheduler.seat_in_place(_, booking) called }
    }

    // Nobody whose session has ended is forgotten.
    claim if succeeds {
      last NewScheduler.take_leavers returned leavers
        and NewScheduler.make_moves(_, leavers, now) called
        and every NewScheduler.defer_sign_out(_, ending) returned _ { is_among(ending, leavers) }
    }

    for happening in happenings {
      invariant @has_every_ending()

      @note(happening, now)
    }

    for booking in @diary.starting_at(now) { @seat_in_place(booking) }
    for desk in 0..@desks.size { @end_part(desk, now) }
    @lapse_bookings(now)
    @turn_away_spent()
    @replace_broken_bookings(now)

    // Empty desks are filled first, so that nobody is signed out for a patron who could have had
    // one. Moves only take the desks that are left. Warnings come last, since a session that starts
    // now may be short enough to need one.
    @fill_empty_desks(now)
    @review_ending(now)
    prove @has_every_ending()
    leavers = @take_leavers()
    @make_moves(leavers, now)
    @review_upcoming(now)
    replace(edit @decisions, [])
  }
}

// Whether this is the only thing that anyone has been told since `earlier`.
spec fn NewScheduler.has_told(self, earlier: NewScheduler, patron: PatronId, event: Event) -> Bool {
  @decisions == earlier.decisions + [Decision { patron, event }]
}

fn NewScheduler.tell(edit self, patron: PatronId, event: Event) {
  proved require @is_suitable(Decision { patron, event })

  @decisions.push(Decision { patron, event })
}

// Every session that ends with nothing to keep comes through here, on its way to `make_moves`.
fn NewScheduler.defer_sign_out(edit self, ending: Ending) { @endings.push(ending) }

spec fn NewScheduler.has_every_ending(self) -> Bool {
  every NewScheduler.defer_sign_out(_, ending) returned _ { @endings.has(ending) }
}

fn NewScheduler.note(edit self, happening: Happening, now: Minute) {
  // A session only ends here if its own patron finishes or its own terminal fails.
  claim before Ledger.sign_out(_, ended, at) {
    at == now and (happening == :finishes(ended) or happening == :breaks(ended))
  }

  // The session of whoever the records have at a terminal that fails is interrupted.
  claim if succeeds and happening is :breaks(desk) {
    Ledger.terminal(_, desk) returned :free | :out_of_order
      or (last Ledger.terminal(_, desk) returned :in_use(occupant)
        and NewScheduler.interrupt_session(_, desk, occupant, now) called)
  }

  claim if succeeds and happening is :books(booking) {
    NewScheduler.consider_booking(_, booking, now) called
  }

  match happening {
    :arrives(request) => @admit(request)
    :finishes(desk) => _ = @ledger.sign_out(desk, now)
    :gives_up(patron) => @waiting.remove(patron)
    :breaks(desk) => {
      if @ledger.terminal(desk) is :in_use(occupant) { @interrupt_session(desk, occupant, now) }
      @ledger.mark_out_of_order(desk)
    }
    :is_repaired(desk) => @ledger.mark_repaired(desk)
    :books(booking) => @consider_booking(booking, now)
  }
}

// Returns the daily minutes that a patron can spend without eating into their own bookings.
fn NewScheduler.allowance(self, patron: PatronId) -> Minute {
  @ledger.minutes_left(patron) - @diary.reserved_for(patron)
}

// Sessions are granted from this, so it counts every booking that's still in the diary.
fn NewScheduler.opening(self, desk: DeskId, at: Minute) -> Opening {
  claim (result.desk, result.at, result.closes) == (desk, at, @closes)
  claim result.is_accessible == @is_accessible(desk)
  claim result.free_until == @diary.free_until(desk, @closes)

  free_until = @diary.free_until(desk, @closes)
  Opening { desk, is_accessible: @desks[desk].is_accessible, at, free_until, closes: @closes }
}

// Whether this is the desk's session, apart from its end, which is for the records to say.
spec fn NewScheduler.has_saved(self, desk: Int, session: Session) -> Bool {
  0 <= desk < @desks.size and Session { ..@desks[desk].latest, ends: session.ends } == session
}

// Returns the session of a desk's occupant. The records have the last word on when it ends.
fn NewScheduler.session(self, desk: DeskId, occupant: Occupant) -> Session {
  claim result.ends == occupant.ends and @has_saved(desk, result)

  Session { ..@desks[desk].latest, ends: occupant.ends }
}

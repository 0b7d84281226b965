// The new waiting list: what each patron could be offered at a desk, and whose turn it is.
import ./clock { Minute }
import ./day { Booking, DeskId, PatronId }
import ./sessions { BookedDesk, Kept, Session }
import ./terms

pub type Entitlement =
  | replacement(Kept)  // after a failure or a part, or for a booked desk that's out of order
  | booking(Booking)
  | walk_in(allowance: Minute)  // the daily minutes that they have to spend

pub data Waiter { patron: PatronId, needs_accessible: Bool, entitlement: Entitlement }

// A working desk that's empty at the time `at`.
pub data Opening {
  desk: DeskId,
  is_accessible: Bool,
  at: Minute,
  // its next booking, or closing. It's not after `at` if the desk is being held
  free_until: Minute,
  closes: Minute,
} where free_until <= closes

// Returns the session that this patron would get, or none if the desk doesn't suit them.
pub fn Waiter.offer(self, opening: Opening) -> Session? {
  claim if result is some(session) { @is_fair(opening, session) }

  // A replacement is never refused if the kept minutes fit, or there's time enough for a part.
  claim if @entitlement is :replacement(kept)
      and kept.minutes + kept.warned_earlier >= terms.warning {
    if (opening.is_accessible or not @needs_accessible)
        and opening.at + min(kept.minutes, terms.shortest_gap) <= opening.free_until {
      result is not none
    }
  }

  // Nor is a booking, at its own desk and time, unless it's too late for the full warning.
  claim if @entitlement is :booking(booking) and (opening.is_accessible or not @needs_accessible) {
    (result is not none)
      == (opening.desk == booking.desk
        and booking.span.starts <= opening.at <= booking.span.ends - terms.warning)
  }

  // Nor is a walk-in, unless a booking, closing or the end of their daily minutes is too near.
  claim if @entitlement is :walk_in(allowance)
      and (opening.is_accessible or not @needs_accessible) {
    needs_free = if opening.free_until < opening.closes {
      terms.shortest_gap
    } else {
      terms.warning
    }

    (result is not none)
      == (allowance >= terms.warning and opening.at + needs_free <= opening.free_until)
  }

  if @needs_accessible and not opening.is_accessible { return none }
  now = opening.at
  is_booked_later = opening.free_until < opening.closes
  gap = opening.free_until - now
  match @entitlement {
    :replacement(kept) => {
      Kept { minutes, warned_earlier, booked } = kept
      if not is_booked_later or minutes <= gap {
        return Session.start(now, min(now + minutes, opening.closes), warned_earlier, booked)
      }

      if gap < terms.shortest_gap { return none }
      Session { ends: opening.free_until, warned_earlier, rest: minutes - gap, booked }
    }
    :booking(booking) => {
      if booking.desk != opening.desk or now < booking.span.starts { return none }
      (try Session.start(now, booking.span.ends)).for_booking(booking)
    }
    :walk_in(allowance) => {
      if is_booked_later and gap < terms.shortest_gap { return none }
      Session.start(now, min(now + min(terms.first_session, allowance), opening.free_until))
    }
  }
}

// What has to be true of any session that a patron is given.
pub spec fn Waiter.is_fair(self, opening: Opening, session: Session) -> Bool {
  session.is_on_track(opening.at)
    and session.warned_at is none
    and session.is_seated_for_booking == (@entitlement is :booking(_))
    and (opening.is_accessible or not @needs_accessible)
    and match @entitlement {
      :replacement(kept) => session.ends <= opening.free_until
        and session.warned_earlier == kept.warned_earlier
        and session.booked == kept.booked
        and if session.rest == 0 {
          // They get exactly the minutes that they kept, unless the library closes first.
          session.ends == min(opening.at + kept.minutes, opening.closes)
        } else {
          // A part runs until the next booking, and with the rest it makes up what they kept.
          session.ends == opening.free_until
            and opening.at + terms.shortest_gap <= session.ends < opening.closes
            and session.ends - opening.at + session.rest == kept.minutes
        }
      :booking(booking) => opening.desk == booking.desk
        and session.ends == booking.span.ends
        and session.booked == BookedDesk.from(booking)
        and session.warned_earlier == 0
        and session.rest == 0
      :walk_in(allowance) => session.ends
          == min(opening.at + min(terms.first_session, allowance), opening.free_until)
        and session.booked is none
        and session.warned_earlier == 0
        and session.rest == 0
    }
}

// Returns the position of the first desk that fits all of a patron's kept minutes, or else of the
// first that suits them for a part.
fn Waiter.choose(self, openings: [Opening]) -> Size? {
  claim (result is none) == every opening in openings { @offer(opening) is none }
  claim if result is some(chosen) {
    chosen < openings.size and @offer(openings[chosen]) is not none
  }

  // They're only given a part if no desk fits everything, and no desk that's as good comes earlier.
  claim if result is some(chosen) and @offer(openings[chosen]) is some(given) {
    every place, opening in openings {
      if @offer(opening) is some(other) {
        if other.rest == 0 {
          given.rest == 0 and chosen <= place
        } else {
          given.rest == 0 or chosen <= place
        }
      }
    }
  }

  openings.find_where(opening => @offer(opening)?.rest == 0)
    else openings.find_where(opening => @offer(opening) is not none)
}

fn Waiter.keeps_minutes(self) -> Bool { @entitlement is :replacement(_) }

// The claims have their own copy, so that a slip in the one above can't change them too.
spec fn Waiter.is_owed_a_terminal(self) -> Bool { @entitlement is :replacement(_) }

// Whether the desk suits a patron who keeps minutes from a booking of it that's still running.
fn Waiter.can_reclaim(self, opening: Opening) -> Bool {
  @entitlement is :replacement(kept)
    and kept.booked is some(booked)
    and booked.desk == opening.desk
    and opening.at < booked.until
    and @offer(opening) is not none
}

// The claims' own copy.
spec fn Waiter.is_owed_this_desk(self, opening: Opening) -> Bool {
  @entitlement is :replacement(kept)
    and kept.booked?.desk == opening.desk
    and (kept.booked?.until else 0) > opening.at
    and @offer(opening) is not none
}

// Those who keep minutes have the first pick of the empty desks, in two rounds. Booked desks go
// back to their own patrons before anyone chooses among the rest.
pub type Round = own_desk | any_desk

// Returns the position of the desk that this patron takes in a round.
pub fn Waiter.pick(self, round: Round, openings: [Opening]) -> Size? {
  claim match result {
    none => every opening in openings { not @would_take(round, opening) }
    some(chosen) => chosen < openings.size and @would_take(round, openings[chosen])
  }

  if not @keeps_minutes() { return none }
  match round {
    :own_desk => openings.find_where(opening => @can_reclaim(opening))
    :any_desk => @choose(openings)
  }
}

spec fn Waiter.would_take(self, round: Round, opening: Opening) -> Bool {
  match round {
    :own_desk => @is_owed_this_desk(opening)
    :any_desk => @is_owed_a_terminal() and @offer(opening) is not none
  }
}

// Whether this is a walk-in whose daily minutes don't leave time for the full warning.
pub fn Waiter.is_spent(self) -> Bool {
  @entitlement is :walk_in(allowance) and allowance < terms.warning
}

// In the order in which they joined.
pub type WaitingList { pub readonly waiters: List<Waiter> = [] }

pub fn WaitingList.new() -> WaitingList { WaitingList {} }

pub fn WaitingList.join(edit self, waiter: Waiter) {
  claim @waiters == old @waiters + [waiter]

  // If it's the turn of a patron who keeps minutes, no newcomer takes it from them, but for one
  // who has booked the desk.
  claim every opening: Opening {
    if (old self).find_next(opening) is some(chosen)
        and not waiter.is_owed_this_desk(opening)
        and (old @waiters)[chosen].is_owed_a_terminal() {
      @find_next(opening) == chosen and @waiters[chosen] == (old @waiters)[chosen]
    }
  }

  @waiters.push(waiter)
}

pub fn WaitingList.remove(edit self, patron: PatronId) {
  // Everyone else stays, in the same order.
  claim @waiters == (old @waiters).filter(waiter => waiter.patron != patron)

  @waiters.retain(waiter => waiter.patron != patron)
}

// Changes the daily minutes that a waiting walk-in has to spend.
pub fn WaitingList.set_allowance(edit self, patron: PatronId, allowance: Minute) {
  // Everyone keeps their place, and nobody else is affected.
  claim @waiters.size == (old @waiters).size
  claim every place, waiter in old @waiters {
    @waiters[place]
      == if waiter.patron == patron and waiter.entitlement is :walk_in(_) {
        Waiter { ..waiter, entitlement: :walk_in(allowance) }
      } else {
        waiter
      }
  }

  for edit waiter in @waiters {
    if waiter.patron == patron and waiter.entitlement is :walk_in(_) {
      waiter.entitlement = :walk_in(allowance)
    }
  }
}

// Returns the minutes that a patron keeps while they wait for a replacement.
pub fn WaitingList.kept_by(self, patron: PatronId) -> Int {
  @waiters.sum(waiter => {
    if waiter.patron == patron and waiter.entitlement is :replacement(kept) {
      kept.minutes
    } else {
      0
    }
  })
}

// Returns the position of the patron whose turn it is, among those whom the desk suits.
pub fn WaitingList.find_next(self, opening: Opening) -> Size? {
  // No desk is left empty if it suits someone.
  claim (result is none) == every waiter in @waiters { waiter.offer(opening) is none }
  claim if result is some(chosen) {
    chosen < @waiters.size and @waiters[chosen].offer(opening) is not none
  }

  // A booked desk goes to nobody else while its patron is waiting with the booking's minutes.
  claim if result is some(chosen) {
    every waiter in @waiters {
      if waiter.is_owed_this_desk(opening) { @waiters[chosen].is_owed_this_desk(opening) }
    }
  }

  // Nor is anyone who's owed the desk passed over for someone further down the list.
  claim if result is some(chosen) {
    every waiter in @waiters[..chosen] { not waiter.is_owed_this_desk(opening) }
  }

  // Otherwise a patron who keeps minutes is only passed over for one who has kept theirs for
  // longer.
  claim if result is some(chosen) and not @waiters[chosen].is_owed_this_desk(opening) {
    every place, waiter in @waiters {
      if waiter.is_owed_a_terminal() and waiter.offer(opening) is not none {
        @waiters[chosen].is_owed_a_terminal() and chosen <= place
      }
    }
  }

  // A walk-in never gets a desk that a patron with kept minutes could sit at, whatever it would
  // offer them. What's kept of a session that was on track always covers the rest of its warning.
  claim if result is some(chosen) and @waiters[chosen].entitlement is :walk_in(_) {
    every waiter in @waiters {
      if waiter.entitlement is :replacement(kept)
          and kept.minutes + kept.warned_earlier >= terms.warning {
        waiter.needs_accessible and not opening.is_accessible
      }
    }
  }

  // Anyone else is only passed over for someone who keeps minutes or needs this desk.
  claim if result is some(chosen) {
    every place, waiter in @waiters {
      if place < chosen and waiter.offer(opening) is not none {
        @waiters[chosen].is_owed_a_terminal()
          or (@waiters[chosen].needs_accessible and not waiter.needs_accessible)
      }
    }
  }

  // Kept minutes aside, an accessible desk goes to someone who needs one.
  claim if result is some(chosen) and not @waiters[chosen].is_owed_a_terminal() {
    every waiter in @waiters {
      if waiter.needs_accessible and waiter.offer(opening) is not none {
        @waiters[chosen].needs_accessible
      }
    }
  }

  keeper =
    @waiters.find_where(waiter => waiter.keeps_minutes() and waiter.offer(opening) is not none)
  if keeper is some(earliest) {
    return @waiters.find_where(waiter => waiter.can_reclaim(opening)) else earliest
  }

  @waiters.find_where(waiter => waiter.needs_accessible and waiter.offer(opening) is not none)
    else @waiters.find_where(waiter => waiter.offer(opening) is not none)
}

// Whether none of these desks is owed to a patron who's waiting with minutes from a booking of it.
pub spec fn WaitingList.has_no_owner_for(self, openings: [Opening]) -> Bool {
  every waiter in @waiters {
    every opening in openings { not waiter.is_owed_this_desk(opening) }
  }
}

// Whether a round has got as far as this place, and left nobody behind who'd take one of these
// desks.
pub spec fn WaitingList.has_reached(self, place: Int, round: Round, openings: [Opening]) -> Bool {
  0 <= place <= @waiters.size
    and (round is :own_desk or @has_no_owner_for(openings))
    and every earlier in 0..place {
      every opening in openings { not @waiters[earlier].would_take(round, opening) }
    }
}

// Whether the desk would suit someone who's waiting and needs an accessible one.
pub fn WaitingList.has_need_for(self, opening: Opening) -> Bool {
  @waiters.any(waiter => waiter.needs_accessible and waiter.offer(opening) is not none)
}

// Whether the desk would suit another patron who keeps minutes, but not with this booking of it.
pub fn WaitingList.is_shut_out_by(self, booking: Booking, opening: Opening) -> Bool {
  // A booking has to leave each of them time for all of their kept minutes, or for a part.
  claim if booking.span.starts < opening.closes {
    result == any waiter in @waiters {
      waiter.entitlement is :replacement(kept)
        and waiter.patron != booking.patron
        and waiter.offer(opening) is not none
        and opening.at < booking.span.ends
        and booking.span.starts < opening.at + min(kept.minutes, terms.shortest_gap)
    }
  }

  if booking.span.ends <= opening.at { return false }
  booked = Opening { ..opening, free_until: min(opening.free_until, booking.span.starts) }
  @waiters.any(waiter => {
    waiter.keeps_minutes()
      and waiter.patron != booking.patron
      and waiter.offer(opening) is not none
      and waiter.offer(booked) is none
  })
}

// Takes the patron whose turn it is off the list, and returns them with their session.
pub fn WaitingList.take_next(edit self, opening: Opening) -> (Waiter, Session)? {
  claim match (old self).find_next(opening) {
    none => result is none and self == old self
    some(chosen) => result is some((waiter, session))
      and waiter == (old @waiters)[chosen]
      and waiter.is_fair(opening, session)
      and @waiters == (old @waiters)[..chosen] + (old @waiters)[chosen + 1..]
  }

  @take_at(try @find_next(opening), opening)
}

// The same, for a caller who already knows whose turn it is.
pub fn WaitingList.take_at(edit self, place: Size, opening: Opening) -> (Waiter, Session) {
  claim result.0 == (old @waiters)[place] and result.0.is_fair(opening, result.1)
  claim @waiters == (old @waiters)[..place] + (old @waiters)[place + 1..]

  waiter = @waiters.remove(place)
  (waiter, waiter.offer(opening) else panic("the desk suits whoever was found for it"))
}

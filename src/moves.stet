// The new rules for moving a patron to a desk that stands empty.
import ./clock { Minute }
import ./day { DeskId, PatronId }
import ./events { Reason }
import ./sessions { Session }
import ./terms
import ./waiting { Opening }

// Whether a desk that's still empty, after it's been offered, is one that patrons can be moved to.
pub fn is_spare(opening: Opening) -> Bool {
  claim result == not is_booked_soon(opening)

  opening.free_until == opening.closes or opening.free_until - opening.at >= terms.shortest_gap
}

// This covers a desk that's being held, too.
pub spec fn is_booked_soon(opening: Opening) -> Bool {
  opening.free_until < min(opening.at + terms.shortest_gap, opening.closes)
}

pub spec fn can_take_over(opening: Opening, ends: Int) -> Bool {
  not opening.is_accessible and ends <= opening.free_until
}

// Returns the position of the first ordinary desk that has room for all of a session.
pub fn find_room(session: Session, spare: [Opening]) -> Size? {
  claim match result {
    none => every opening in spare { not can_take_over(opening, session.ends) }
    some(chosen) => chosen < spare.size
      and can_take_over(spare[chosen], session.ends)
      and every opening in spare[..chosen] { not can_take_over(opening, session.ends) }
  }

  spare.find_where(opening => not opening.is_accessible and session.ends <= opening.free_until)
}

// A patron whose session has just ended, and who'll be signed out unless they can move.
pub data Leaver {
  patron: PatronId,
  needs_accessible: Bool,
  desk: DeskId,  // the one that they've left
  reason: Reason,
  minutes_left: Minute,  // of their daily minutes
  allowance: Minute,     // those that aren't set aside for their bookings
}

spec fn Leaver.chooses_before(self, other: Leaver) -> Bool {
  if @needs_accessible != other.needs_accessible { return @needs_accessible }
  if @minutes_left != other.minutes_left { return @minutes_left > other.minutes_left }
  @desk < other.desk
}

// Returns the patrons in the order in which they choose among the spare desks.
pub fn in_order_of_choice(leavers: [Leaver]) -> List<Leaver> {
  claim is_permutation(result, leavers)
  claim every later in 0..result.size {
    every earlier in 0..later { not result[later].chooses_before(result[earlier]) }
  }

  leavers.sorted_by(leaver => (not leaver.needs_accessible, -leaver.minutes_left, leaver.desk))
}

pub spec fn Leaver.could_stay_at(self, opening: Opening) -> Bool {
  @reason is :desk_booked | :someone_waiting | :nothing_to_keep
    and (opening.is_accessible or not @needs_accessible)
    and @allowance >= terms.warning
    and opening.at + terms.warning <= opening.closes
}

// Whether these desks are all spare, in one and the same minute.
pub spec fn are_spare(openings: [Opening], now: Int, closes: Int) -> Bool {
  every opening in openings {
    opening.at == now and opening.closes == closes and not is_booked_soon(opening)
  }
}

// Returns the position of the desk that this patron moves to, and their session there.
pub fn Leaver.choose(self, spare: [Opening]) -> (Size, Session)? {
  proved require every opening in spare { are_spare(spare, opening.at, opening.closes) }

  // They get the first desk that they can use, and are only signed out if there's none.
  claim match result {
    none => every opening in spare { not @could_stay_at(opening) }
    some((chosen, _)) => chosen < spare.size
      and @could_stay_at(spare[chosen])
      and every opening in spare[..chosen] { not @could_stay_at(opening) }
  }

  // They get ten minutes or as many as they can have, and the earlier warning no longer counts.
  claim if result is some((chosen, session)) {
    Opening { at, closes, .. } = spare[chosen]
    session.ends == min(at + min(terms.extension, @allowance), closes)
      and session == Session { ends: session.ends }
  }

  // That runs into nobody's booking, and leaves time for a full warning.
  claim if result is some((chosen, session)) {
    session.ends <= spare[chosen].free_until and session.is_on_track(spare[chosen].at)
  }

  if @reason.holds_at_every_desk() { return none }
  chosen = try spare.find_where(opening => opening.is_accessible or not @needs_accessible)
  Opening { at, closes, .. } = spare[chosen]
  (chosen, try Session.start(at, min(at + min(terms.extension, @allowance), closes)))
}

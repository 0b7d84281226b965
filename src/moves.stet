// The new rules for moving a patron to a desk that stands empty.
import ./clock { Minute }
import ./day { DeskId, PatronId }
import ./events { Reason }
import ./sessions { Session }
import ./terms
import ./waiting { Opening }

// Whether a desk that's still empty, after it's been offered, is one that patrons can be moved to.
pub fn is_spare(opening: Opening) -> Bool {
  opening.free_until == opening.closes or opening.free_until - opening.at >= terms.shortest_gap
}

// Returns the position of the first ordinary desk that has room for all of a session.
pub fn find_room(session: Session, spare: [Opening]) -> Size? {
  spare.find_where(opening => not opening.is_accessible and session.ends <= opening.free_until)
}

// A patron whose session has just ended, and who'll be signed out unless they can move.
pub data Leaver {
  patron: PatronId,
  needs_accessible: Bool,
  desk: DeskId,  // the one that they've left
  reason: Reason,
  minutes_left: Minute,  // of their daily minutes
  allowance: Minute,     // those that aren't set aside for their bookings
}

// Returns the patrons in the order in which they choose among the spare desks.
pub fn in_order_of_choice(leavers: [Leaver]) -> List<Leaver> {
  leavers.sorted_by(leaver => (not leaver.needs_accessible, -leaver.minutes_left, leaver.desk))
}

// Returns the position of the desk that this patron moves to, and their session there.
pub fn Leaver.choose(self, spare: [Opening]) -> (Size, Session)? {
  if @reason is not :desk_booked | :someone_waiting { return none }
  chosen = try spare.find_where(opening => opening.is_accessible or not @needs_accessible)
  Opening { at, closes, .. } = spare[chosen]
  (chosen, try Session.start(at, min(at + min(terms.extension, @allowance), closes)))
}

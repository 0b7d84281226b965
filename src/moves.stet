// The new rules for moving a patron to a desk that stands empty.
import ./sessions { Session }
import ./terms
import ./waiting { Opening }

// Whether a desk that's still empty, after it's been offered, is one that patrons can be moved to.
pub fn is_spare(opening: Opening) -> Bool {
  opening.free_until == opening.closes or opening.free_until - opening.at >= terms.shortest_gap
}

// Returns the position of the first ordinary desk that has room for all of a session.
pub fn find_room(session: Session, spare: [Opening]) -> Size? {
  spare.find_where(opening => not opening.is_accessible and session.ends <= opening.free_until)
}

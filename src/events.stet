// What a scheduler is told each minute, and what a patron goes through.
import glue
import ./clock { Minute }
import ./day { Booking, DeskId, PatronId }

// A scheduler isn't told how long anyone's work will take, or how long they'll wait. The booking is
// the one that they've come for, even if it has lapsed or was declined.
pub data Request { patron: PatronId, needs_accessible: Bool, booking: Booking? = none }

pub type Happening =
  | arrives(Request)
  | finishes(DeskId)
  | gives_up(PatronId)
  | breaks(DeskId)
  | is_repaired(DeskId)
  | books(Booking)

// Why a session has to end.
pub type Reason =
  | someone_waiting
  | desk_booked
  | daily_limit
  | closing
  | nothing_to_keep  // its terminal failed just as its time was up

// Whether moving to another desk would be of no help.
pub fn Reason.holds_at_every_desk(self) -> Bool { self is :daily_limit | :closing }

pub data Seat { desk: DeskId, until: Minute }
pub data Notice { until: Minute, reason: Reason }

pub type Event =
  // A scheduler decides these.
  | seated(Seat)
  | extended(until: Minute)
  | warned(Notice)
  | signed_out(Reason)
  | leaves_for_booking     // at the end of a part of their kept minutes
  | frees_accessible_desk  // and then moves
  | moved(Seat)
  | keeps(minutes: Minute)
  | sent_to_back
  | turned_away
  | booking_declined(starts: Minute)
  | booking_lapsed
  // These just happen.
  | arrived
  | waits
  | terminal_failed
  | finished
  | gave_up
  | closed_out

pub data Decision { patron: PatronId, event: Event }

pub trait Scheduler {
  // Is called once for every minute from opening to closing, inclusive.
  step(edit self, now: Minute, happenings: [Happening]) -> List<Decision> fails glue.LibraryError
}

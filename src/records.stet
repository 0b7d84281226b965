// The older C module's records of sessions, daily minutes and terminals that are out of order.
// records.c answers the port by calling legacy/termrec.c.
//
// The C module refuses what makes no sense, such as two patrons at one desk or a grant beyond
// someone's daily minutes. Only a bug in a scheduler could ask for that, and it ends the run.
import glue
import ./clock { Minute }

pub data Occupant { patron: Size, ends: Minute }
pub type Terminal = free | in_use(Occupant) | out_of_order

pub foreign type Ledger

pub port Records {
  Ledger.open(desks: Size, patrons: Size, daily_minutes: Minute) -> Ledger
  Ledger.terminals(self) readonly -> List<Terminal>
  Ledger.terminal(self, desk: Size) readonly -> Terminal

  // Minutes are charged when they're granted, and those that go unused are given back.
  Ledger.minutes_left(self, patron: Size) readonly -> Minute

  Ledger.sign_in(edit self, desk: Size, patron: Size, now: Minute, ends: Minute)
    fails glue.LibraryError

  Ledger.extend(edit self, desk: Size, ends: Minute) fails glue.LibraryError

  // Returns the minutes that were granted and not used.
  Ledger.sign_out(edit self, desk: Size, now: Minute) -> Minute fails glue.LibraryError

  // Whoever is at the desk has to be signed out first.
  Ledger.mark_out_of_order(edit self, desk: Size) fails glue.LibraryError
  Ledger.mark_repaired(edit self, desk: Size) fails glue.LibraryError
}

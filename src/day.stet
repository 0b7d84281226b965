// One day at the library: its desks, its patrons and all that's going to happen to them. A day is
// built up through methods that refuse what couldn't happen.
import ./clock { Length, Minute, Span }
import ./terms

// Desks and patrons are known by their positions in the day's lists.
pub type DeskId = Size
pub type PatronId = Size

pub data Booking {
  patron: PatronId,
  desk: DeskId,
  span: Span,
  made: Minute? = none,  // none if it's known from opening
}

pub data Desk {
  name: Text,
  is_accessible: Bool,
  bookings: List<Booking> = [],
  faults: List<Span> = [],  // when its terminal is out of order
}

pub data Patron { name: Text, needs_accessible: Bool, bookings: List<Booking> = [] }

pub data Visit {
  patron: PatronId,
  arrives: Minute,
  needs: Length,             // how long their work takes
  patience: Length,          // how long they'll wait for a desk
  booking: Booking? = none,  // the booking that they've come for
}

pub type Day {
  pub readonly hours: Span,
  pub readonly desks: List<Desk> = [],
  pub readonly patrons: List<Patron> = [],
  pub readonly visits: List<Visit> = [],
}
  // Every booking could be honored: it's within the hours, long enough, and has its desk to itself.
  claim every id, desk in @desks {
    every booking in desk.bookings {
      booking.desk == id
        and @hours.starts <= booking.span.starts
        and booking.span.starts + terms.shortest_booking <= booking.span.ends <= @hours.ends
    }
  }

  claim every desk in @desks { are_apart(desk.bookings) }

  // So could all of one patron's.
  claim every patron in @patrons {
    are_apart(patron.bookings)
      and patron.bookings.sum(booking => booking.span.ends - booking.span.starts)
        <= terms.daily_limit
  }

spec fn are_apart(bookings: [Booking]) -> Bool {
  every later in 0..bookings.size {
    every earlier in 0..later {
      bookings[earlier].span.ends <= bookings[later].span.starts
        or bookings[later].span.ends <= bookings[earlier].span.starts
    }
  }
}

pub table Conflict    | message: Str {
  outside_hours       | "that's outside the opening hours"
  made_too_late       | "a booking can't be made after it starts"
  booking_too_short   | "a booking has to last at least 15 minutes"
  desk_already_booked | "that desk is already booked for some of that time"
  double_booked       | "that patron already has a booking for some of that time"
  over_daily_limit    | "that patron's bookings add up to more than the daily minutes"
  desk_not_accessible | "that patron needs an accessible desk"
  no_such_booking     | "that patron has no booking that starts then"
  not_yet_made        | "that booking hasn't been made by then"
  already_faulty      | "that desk is already out of order for some of that time"
}

pub fn Day.new(hours: Span) -> Day { Day { hours } }

// Returns all of the bookings, desk by desk.
pub fn Day.bookings(self) -> List<Booking> { @desks.flat_map(desk => desk.bookings) }

pub fn Day.add_desk(edit self, name: Str, is_accessible: Bool) -> DeskId {
  @desks.push(Desk { name, is_accessible })
  @desks.size - 1
}

pub fn Day.add_patron(edit self, name: Str, needs_accessible: Bool) -> PatronId {
  @patrons.push(Patron { name, needs_accessible })
  @patrons.size - 1
}

pub fn Day.add_booking(edit self, booking: Booking) {
  // It's in both of the lists that the claims above are about, along with those that were there.
  claim if succeeds {
    @desks[booking.desk].bookings == (old @desks)[booking.desk].bookings + [booking]
      and @patrons[booking.patron].bookings == (old @patrons)[booking.patron].bookings + [booking]
  }

  edit desk = @desks[booking.desk]
  edit patron = @patrons[booking.patron]
  span = booking.span
  if not @hours.covers(span) { fail Conflict.outside_hours }
  if booking.made is some(made) {
    if not @hours.has(made) { fail Conflict.outside_hours }
    if made > span.starts { fail Conflict.made_too_late }
  }

  if span.minutes() < terms.shortest_booking { fail Conflict.booking_too_short }
  if patron.needs_accessible and not desk.is_accessible { fail Conflict.desk_not_accessible }
  if desk.bookings.any(other => other.span.overlaps(span)) { fail Conflict.desk_already_booked }
  if patron.bookings.any(other => other.span.overlaps(span)) { fail Conflict.double_booked }
  if patron.bookings.sum(other => other.span.minutes()) + span.minutes() > terms.daily_limit {
    fail Conflict.over_daily_limit
  }

  desk.bookings.push(booking)
  patron.bookings.push(booking)
}

pub fn Day.add_visit(edit self, visit: Visit) {
  if not @hours.has(visit.arrives) { fail Conflict.outside_hours }
  if visit.booking is some(booking) and not @patrons[visit.patron].bookings.has(booking) {
    fail Conflict.no_such_booking
  }

  if visit.booking?.made is some(made) and visit.arrives < made { fail Conflict.not_yet_made }
  @visits.push(visit)
}

pub fn Day.add_fault(edit self, desk: DeskId, span: Span) {
  if not @hours.covers(span) { fail Conflict.outside_hours }
  if @desks[desk].faults.any(other => other.overlaps(span)) { fail Conflict.already_faulty }
  @desks[desk].faults.push(span)
}

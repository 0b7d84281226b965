// The advance bookings that are still to be honored.
import ./clock { Minute }
import ./day { Booking, Day, DeskId, PatronId }
import ./terms

type Slot { booking: Booking, is_checked_in: Bool = false }

pub type Diary {
  slots: List<List<Slot>>,  // by desk
  reserved: List<Int>,      // by patron, the minutes of their bookings that are still here
}

// Whether this booking is still to be honored.
pub spec fn Diary.holds(self, booking: Booking) -> Bool {
  @has_slot(Slot { booking, is_checked_in: false })
    or @has_slot(Slot { booking, is_checked_in: true })
}

spec fn Diary.has_slot(self, slot: Slot) -> Bool {
  slot.booking.desk < @slots.size and @slots[slot.booking.desk].has(slot)
}

// Starts with the bookings that are known from opening.
pub fn Diary.new(day: Day) -> Diary {
  claim every desk in day.desks {
    every booking in desk.bookings { booking.made is not none or result.holds(booking) }
  }

  claim every booking: Booking {
    if booking.made is not none { not result.holds(booking) }
  }

  Diary {
    slots: day.desks.map(desk => known_at_opening(desk.bookings).map(booking => Slot { booking })),
    reserved: day.patrons.map(patron => {
      known_at_opening(patron.bookings).sum(booking => booking.span.minutes())
    }),
  }
}

fn known_at_opening(bookings: [Booking]) -> List<Booking> {
  bookings.filter(booking => booking.made is none)
}

// Takes a booking that's made during the day.
pub fn Diary.add(edit self, booking: Booking) {
  claim @holds(booking)
  claim every other: Slot {
    if other.booking != booking { @has_slot(other) == (old self).has_slot(other) }
  }

  claim @reserved_for(booking.patron)
    == (old self).reserved_for(booking.patron) + booking.span.ends - booking.span.starts

  @slots[booking.desk].push(Slot { booking })
  @reserved[booking.patron] += booking.span.minutes()
}

// Returns the time by which anyone else has to have left the desk. To look ahead to a later time,
// pass that as `over_by`, which leaves out the bookings that will have ended by then.
pub fn Diary.free_until(self, desk: DeskId, closes: Minute, over_by: Minute = 0) -> Minute {
  claim result <= closes and every slot in @slots[desk] {
    slot.booking.span.ends <= over_by or result <= slot.booking.span.starts
  }

  claim result == closes or any slot in @slots[desk] {
    over_by < slot.booking.span.ends and result == slot.booking.span.starts
  }

  claim every booking: Booking {
    if @holds(booking) and booking.desk == desk and over_by < booking.span.ends {
      result <= booking.span.starts
    }
  }

  var earliest = closes
  for Slot { booking, .. } in @slots[desk] {
    if over_by < booking.span.ends { earliest = min(earliest, booking.span.starts) }
  }

  earliest
}

// Returns how many of a patron's daily minutes are set aside for their bookings.
pub fn Diary.reserved_for(self, patron: PatronId) -> Int { @reserved[patron] }

pub fn Diary.starting_at(self, now: Minute) -> List<Booking> {
  claim every booking in result { booking.span.starts == now }
  claim every booking: Booking {
    if @holds(booking) and booking.span.starts == now { result.has(booking) }
  }

  var starting = List<Booking>()
  for desk, slots in @slots {
    invariant every done in @slots[..desk] {
      every slot in done {
        slot.booking.span.starts != now or starting.has(slot.booking)
      }
    }

    for Slot { booking, .. } in slots {
      if booking.span.starts == now { starting.push(booking) }
    }
  }

  starting
}

// Returns false if the booking has lapsed, or has already been used.
pub fn Diary.check_in(edit self, booking: Booking) -> Bool {
  claim result == (old self).holds(booking)
  claim if result { @has_slot(Slot { booking, is_checked_in: true }) }
  claim every other: Slot {
    if other.booking != booking { @has_slot(other) == (old self).has_slot(other) }
  }

  edit slot = @slots[booking.desk].first_where(slot => slot.booking == booking) else return false
  slot.is_checked_in = true
  true
}

// Removes a booking, once its patron has been given the minutes or has failed to come.
pub fn Diary.settle(edit self, booking: Booking) {
  claim every other: Slot {
    if other.booking != booking { @has_slot(other) == (old self).has_slot(other) }
  }

  edit slots = @slots[booking.desk]
  _ = slots.remove(slots.find_where(slot => slot.booking == booking) else panic("it's still here"))
  @reserved[booking.patron] -= booking.span.minutes()
}

spec fn Slot.is_overdue(self, now: Int) -> Bool {
  not @is_checked_in and now >= @booking.span.starts + terms.booking_hold
}

// Removes and returns the bookings that have been held long enough with no sign of their patrons.
pub fn Diary.lapse(edit self, now: Minute) -> List<Booking> {
  // No booking is dropped without a word, or before its hold is over.
  claim every booking: Booking {
    if (old self).holds(booking) { @holds(booking) or result.has(booking) }
  }

  claim every booking in result { now >= booking.span.starts + terms.booking_hold }

  // Those that lapse are just the ones whose patrons haven't checked in.
  claim every booking in result {
    any slots in old @slots { slots.has(Slot { booking, is_checked_in: false }) }
  }

  claim every slots in old @slots {
    every slot in slots {
      if slot.is_overdue(now) { result.has(slot.booking) }
    }
  }

  var lapsed = List<Booking>()
  for slots in @slots {
    for Slot { booking, is_checked_in } in slots {
      if not is_checked_in and now >= booking.span.starts + terms.booking_hold {
        lapsed.push(booking)
      }
    }
  }

  for booking in lapsed { @settle(booking) }
  lapsed
}

// Takes or declines the bookings that are made during the day, and sees to those that start or
// lapse.
part of new_scheduler

fn NewScheduler.consider_booking(edit self, booking: Booking, now: Minute) {
  // One that's taken is in the diary, without a word. One that's declined holds nothing.
  claim last NewScheduler.can_honor(_, booking, now) returned is_taken
    and if is_taken {
      @diary.holds(booking) and @decisions == old @decisions
    } else {
      @diary == old @diary
        and @waiting == old @waiting
        and @has_told(old self, booking.patron, :booking_declined(booking.span.starts))
    }

  // No booking is taken for a minute that another patron has been granted, or that's in a part.
  claim before Diary.add(_, added) {
    last Ledger.terminal(_, added.desk) returned terminal
      and if terminal is :in_use(occupant) and added.span.starts < occupant.ends {
        occupant.patron == added.patron and (old @desks)[added.desk].latest.rest == 0
      }
  }

  patron = booking.patron
  if not @can_honor(booking, now) {
    @tell(patron, :booking_declined(booking.span.starts))
    return
  }

  @diary.add(booking)

  // Its patron may be waiting as a walk-in, and can no longer spend the minutes that are set aside.
  @waiting.set_allowance(patron, @allowance(patron))
}

fn NewScheduler.can_honor(self, booking: Booking, now: Minute) -> Bool {
  // It's only declined for its desk, for someone who's waiting with kept minutes, or for the daily
  // minutes, which have to cover all of it.
  claim last Ledger.minutes_left(_, booking.patron) returned left
    and last NewScheduler.kept_by(_, booking.patron) returned kept
    and last Ledger.terminal(_, booking.desk) returned terminal
    and result
      == (terminal is not :out_of_order
        and not @stands_in_way(terminal, booking)
        and not @shuts_out(booking, if terminal is :in_use(occupant) { occupant.ends } else { now })
        and booking.span.ends - booking.span.starts + kept + @diary.reserved_for(booking.patron)
          <= left)

  Booking { patron, desk, span, .. } = booking
  is_covered = span.minutes() <= @allowance(patron) - @kept_by(patron)
  is_desk_available = match @ledger.terminal(desk) {
    :free => not @shuts_out(booking, now)
    :out_of_order => false
    // Granted minutes aren't taken away for another patron, and a part runs into nobody's booking.
    :in_use(occupant) => (occupant.ends <= span.starts
        or (occupant.patron == patron and @desks[desk].latest.rest == 0))
      and not @shuts_out(booking, occupant.ends)
  }

  is_covered and is_desk_available
}

// Whether the booking would begin during another patron's session, or during anyone's part.
spec fn NewScheduler.stands_in_way(self, terminal: Terminal, booking: Booking) -> Bool {
  terminal is :in_use(occupant)
    and booking.span.starts < occupant.ends
    and (occupant.patron != booking.patron or @desks.get(booking.desk)?.latest.rest != 0)
}

// Whether the booking would cost a patron who keeps minutes its desk, when that's next free.
fn NewScheduler.shuts_out(self, booking: Booking, next_free: Minute) -> Bool {
  claim last WaitingList.is_shut_out_by(_, booking, judged) returned result
    and (judged.desk, judged.at, judged.closes) == (booking.desk, next_free, @closes)
    and judged.free_until == @diary.free_until(booking.desk, @closes, over_by: next_free)
    and judged.is_accessible == @is_accessible(booking.desk)

  // The desk's occupant may have a booking of it that starts and ends within their session. That's
  // still in the diary, but it will be in nobody's way when they leave.
  free_until = @diary.free_until(booking.desk, @closes, over_by: next_free)
  @waiting.is_shut_out_by(booking, Opening { ..@opening(booking.desk, next_free), free_until })
}

// Returns the minutes that a patron keeps, and that the records won't charge until they're granted.
fn NewScheduler.kept_by(self, patron: PatronId) -> Int {
  for id, desk in @desks {
    rest = desk.latest.rest
    if rest > 0 and @ledger.terminal(id) is :in_use(occupant) and occupant.patron == patron {
      return rest
    }
  }

  @waiting.kept_by(patron)
}

// A patron who's at the desk when their booking of it starts has come for it, unless they're there
// for a part. The records only charge them for the minutes that they hadn't been granted.
fn NewScheduler.seat_in_place(edit self, booking: Booking) {
  // The booking is used just when they're there, and otherwise nothing happens.
  claim if succeeds {
    last Ledger.terminal(_, booking.desk) returned terminal
      and (Diary.settle called)
        == (terminal is :in_use(occupant)
          and occupant.patron == booking.patron
          and (old @desks)[booking.desk].latest.rest == 0)
  }

  claim if succeeds {
    Diary.settle called
      or (Ledger.extend never called and @desks == old @desks and @decisions == old @decisions)
  }

  // They're granted all of it, and count as seated for it.
  claim if succeeds {
    Diary.settle never called
      or (last Ledger.terminal(_, booking.desk) returned :in_use(occupant)
        and @desks[booking.desk].latest.is_seated_for_booking
        and @desks[booking.desk].latest.booked == BookedDesk.from(booking)
        and if occupant.ends < booking.span.ends {
          Ledger.extend called
            and @has_told(old self, booking.patron, :extended(booking.span.ends))
            and @has_saved(booking.desk, Session {
              ends: booking.span.ends,
              booked: BookedDesk.from(booking),
              is_seated_for_booking: true,
            })
        } else {
          Ledger.extend never called and @decisions == old @decisions
        })
  }

  claim before Ledger.extend(_, extended, ends) {
    (extended, ends) == (booking.desk, booking.span.ends)
  }

  claim before Diary.settle(_, settled) { settled == booking }

  Booking { patron, desk, span, .. } = booking
  :in_use(occupant) = @ledger.terminal(desk) else return
  var session = @session(desk, occupant)
  if occupant.patron != patron or session.rest > 0 { return }

  @diary.settle(booking)
  if session.ends < span.ends {
    @ledger.extend(desk, span.ends)
    session = Session { ends: span.ends }
    @tell(patron, :extended(span.ends))
  }

  @desks[desk].latest = session.for_booking(booking)
}

fn NewScheduler.lapse_bookings(edit self, now: Minute) {
  for booking in @diary.lapse(now) {
    @tell(booking.patron, :booking_lapsed)

    // Its patron may be waiting as a walk-in, and can now spend the minutes that were set aside.
    @waiting.set_allowance(booking.patron, @allowance(booking.patron))
  }
}

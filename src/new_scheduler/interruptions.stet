// Has a patron keep their minutes when their terminal fails, their part is over, or their booked
// desk is out of order.
part of new_scheduler

// Takes a patron off a desk whose terminal has failed, or at which their part is over.
fn NewScheduler.interrupt_session(edit self, desk: DeskId, occupant: Occupant, now: Minute) {
  claim before NewScheduler.await_replacement(_, patron, kept) {
    patron == occupant.patron
      and kept.minutes == occupant.ends - now + (old @desks)[desk].latest.rest
      and kept.booked == (old @desks)[desk].latest.booked
  }

  // With nothing to keep, they aren't sent home before they've had the chance to move.
  claim if succeeds and now == occupant.ends and (old @desks)[desk].latest.rest == 0 {
    last NewScheduler.defer_sign_out(_, ending) returned _
      and ending == Ending { patron: occupant.patron, desk, reason: :nothing_to_keep }
      and @decisions == old @decisions
  }

  claim if succeeds and (now < occupant.ends or (old @desks)[desk].latest.rest > 0) {
    NewScheduler.await_replacement called
  }

  // The warning that they've had so far goes with them, and no more than that.
  claim before NewScheduler.await_replacement(_, _, kept) {
    kept.warned_earlier
      == (old @desks)[desk].latest.warned_earlier
        + now
        - ((old @desks)[desk].latest.warned_at else now)
  }

  _ = @ledger.sign_out(desk, now)
  match @session(desk, occupant).interrupt(now) {
    some(kept) => @await_replacement(occupant.patron, kept)
    none => @defer_sign_out(Ending { patron: occupant.patron, desk, reason: :nothing_to_keep })
  }
}

// A patron whose part is over leaves the desk, and then fares as if its terminal had failed.
fn NewScheduler.end_part(edit self, desk: DeskId, now: Minute) {
  // Only a part ends here, on time and after the full warning.
  claim before Ledger.sign_out(_, ended, at) {
    (ended, at) == (desk, now)
      and last Ledger.terminal(_, desk) returned :in_use(occupant)
      and occupant.ends == now
      and (old @desks)[desk].latest.rest > 0
      and (old @desks)[desk].latest.warned_at is some(warned_at)
      and now - warned_at >= terms.warning
  }

  // Its patron keeps exactly the rest.
  claim if succeeds {
    Ledger.sign_out never called
      or (last Ledger.terminal(_, desk) returned :in_use(occupant)
        and last NewScheduler.await_replacement(_, occupant.patron, kept) returned _
        and kept.minutes == (old @desks)[desk].latest.rest)
  }

  if @desks[desk].latest.rest == 0 { return }
  :in_use(occupant) = @ledger.terminal(desk) else return
  if not @session(desk, occupant).is_part_over(now) { return }
  @tell(occupant.patron, :leaves_for_booking)
  @interrupt_session(desk, occupant, now)
}

// A patron who finds their booked desk out of order is treated as if it had failed under them.
fn NewScheduler.replace_broken_bookings(edit self, now: Minute) {
  claim if succeeds {
    every waiter in old @waiting.waiters {
      if waiter.entitlement is :booking(booking) {
        NewScheduler.replace_if_broken(_, waiter.patron, booking, now) called
      }
    }
  }

  booked = @waiting.waiters.filter(waiter => waiter.entitlement is :booking(_))
  for place, waiter in booked {
    invariant every done in booked[..place] {
      if done.entitlement is :booking(theirs) {
        NewScheduler.replace_if_broken(_, done.patron, theirs, now) called
      }
    }

    :booking(booking) = waiter.entitlement else continue
    @replace_if_broken(waiter.patron, booking, now)
  }
}

fn NewScheduler.replace_if_broken(edit self, patron: PatronId, booking: Booking, now: Minute) {
  // They keep exactly the rest of the booking, if it has begun and its desk is out of order.
  claim before NewScheduler.await_replacement(_, keeper, kept) {
    keeper == patron
      and kept.minutes == booking.span.ends - now
      and kept.warned_earlier == 0
      and kept.booked == BookedDesk.from(booking)
  }

  claim if succeeds {
    (NewScheduler.await_replacement called)
      == (now >= booking.span.starts and Ledger.terminal(_, booking.desk) returned :out_of_order)
  }

  claim if succeeds and now >= booking.span.starts { Ledger.terminal(_, booking.desk) called }

  claim before Diary.settle(_, settled) { settled == booking }
  claim if succeeds and Diary.settle called { @waiting.waiters.last()?.patron == patron }

  if now < booking.span.starts or @ledger.terminal(booking.desk) is not :out_of_order { return }
  @waiting.remove(patron)
  @diary.settle(booking)
  @await_replacement(patron, Kept {
    minutes: booking.span.ends - now,
    booked: BookedDesk.from(booking),
  })
}

fn NewScheduler.await_replacement(edit self, patron: PatronId, kept: Kept) {
  // They join the list with what they kept, and that's what they're told.
  claim @waiting.waiters.last() is some(joined)
    and (joined.patron, joined.entitlement) == (patron, :replacement(kept))
    and @waiting.waiters == old @waiting.waiters + [joined]

  claim @has_told(old self, patron, :keeps(kept.minutes))

  @add_to_list(patron, :replacement(kept))
  @tell(patron, :keeps(kept.minutes))
}

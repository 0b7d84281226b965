// Moves patrons to spare desks, to free an accessible one or in place of a sign-out.
part of new_scheduler

// Returns the patrons whose sessions have ended this minute. What they have left to spend is only
// looked up now, since a booking of theirs may have been made or have lapsed in the meantime.
fn NewScheduler.take_leavers(edit self) -> List<Leaver> {
  claim every ending in old @endings { is_among(ending, result) }
  claim @knows_needs(result)

  var leavers = List<Leaver>()
  for ending in replace(edit @endings, []) { leavers.push(@leaver(ending)) }
  leavers
}

spec fn is_among(ending: Ending, leavers: [Leaver]) -> Bool {
  any leaver in leavers {
    (leaver.patron, leaver.desk, leaver.reason) == (ending.patron, ending.desk, ending.reason)
  }
}

fn NewScheduler.leaver(self, ending: Ending) -> Leaver {
  // A move can't spend the minutes that are set aside for their bookings.
  claim last Ledger.minutes_left(_, ending.patron) returned left
    and result.allowance == left - @diary.reserved_for(ending.patron)

  claim (result.patron, result.desk, result.reason) == (ending.patron, ending.desk, ending.reason)
  claim Ledger.minutes_left(_, ending.patron) returned result.minutes_left and @knows_need(result)

  Ending { patron, desk, reason } = ending
  minutes_left = @ledger.minutes_left(patron)
  needs_accessible = @needs_accessible[patron]
  Leaver { patron, needs_accessible, desk, reason, minutes_left, allowance: @allowance(patron) }
}

fn NewScheduler.make_moves(edit self, leavers: [Leaver], now: Minute) {
  proved require @knows_needs(leavers)

  claim if succeeds {
    every leaver in leavers { NewScheduler.move_or_sign_out(_, leaver) called }
  }

  // Nobody is moved to a desk that wasn't found to be spare.
  claim before NewScheduler.move_to(_, opening, _, _) {
    last NewScheduler.spare_desks(_, now) returned found and found.has(opening)
  }

  if leavers.is_empty() and not @waiting.waiters.any(waiter => waiter.needs_accessible) { return }
  var spare = @spare_desks(now)
  spec at_first = spare
  for opening in @accessible_desks(now) {
    invariant every each in spare { at_first.has(each) }

    @free_desk(opening, edit spare)
  }

  for leaver in moves.in_order_of_choice(leavers) {
    invariant every each in spare { at_first.has(each) }

    @move_or_sign_out(leaver, edit spare)
  }
}

// Returns the desks that patrons can be moved to, in the order in which they're offered.
fn NewScheduler.spare_desks(self, now: Minute) -> List<Opening> {
  claim moves.are_spare(result, now, @closes) and @knows_desks(result)
  claim every opening in result {
    opening.free_until == @diary.free_until(opening.desk, @closes)
  }

  // They're all of the empty desks that aren't booked soon.
  claim last NewScheduler.empty_desks(_, now) returned empty
    and result == empty.filter(opening => not moves.is_booked_soon(opening))

  @empty_desks(now).filter(opening => moves.is_spare(opening))
}

// Returns all of the accessible desks, in the order in which they'd be offered if they were empty.
fn NewScheduler.accessible_desks(self, now: Minute) -> List<Opening> {
  claim @knows_desks(result) and every opening in result { opening.at == now }
  claim every later in 0..result.size {
    every earlier in 0..later { not is_offered_before(result[later], result[earlier]) }
  }

  claim every id, desk in @desks {
    desk.is_accessible == any opening in result { opening.desk == id }
  }

  var openings = List<Opening>()
  for id, desk in @desks {
    invariant every opening in openings { opening.at == now and opening.desk < id }

    if desk.is_accessible { openings.push(@opening(id, now)) }
  }

  sort_for_offering(edit openings)
  openings
}

// Moves the occupant of an accessible desk, if they can make way for someone who needs it.
fn NewScheduler.free_desk(edit self, opening: Opening, edit spare: List<Opening>) {
  proved require @knows_desks(spare) and opening.is_accessible == @is_accessible(opening.desk)
  proved require every each in spare { each.at == opening.at }

  claim every each in spare { (old spare).has(each) }
  claim before NewScheduler.move_to(_, target, _, _) { (old spare).has(target) }

  // Only someone who can be moved is, and only for a patron who needs the desk.
  claim before Ledger.sign_out(_, ended, at) {
    (ended, at) == (opening.desk, opening.at)
      and (old self).is_wanted(opening)
      and last Ledger.terminal(_, ended) returned :in_use(occupant)
      and (old self).can_be_moved(occupant.patron, opening)
  }

  // They keep their end time and their warning, at an ordinary desk, and theirs is offered.
  claim if succeeds {
    Ledger.sign_out never called
      or (last Ledger.terminal(_, opening.desk) returned :in_use(occupant)
        and last NewScheduler.move_to(_, target, occupant.patron, session) returned _
        and session.ends == occupant.ends
        and (old self).has_saved(opening.desk, session)
        and not target.is_accessible
        and NewScheduler.fill(_, opening) called)
  }

  // Nobody who needs the desk is left waiting if its occupant could move.
  claim if succeeds and (old self).is_wanted(opening) and not (old spare).is_empty() {
    NewScheduler.move_to called
      or Ledger.terminal(_, opening.desk) returned :free | :out_of_order
      or (last Ledger.terminal(_, opening.desk) returned :in_use(occupant)
        and not ((old self).can_be_moved(occupant.patron, opening)
          and any each in old spare { moves.can_take_over(each, occupant.ends) }))
  }

  Opening { desk, at: now, .. } = opening
  if spare.is_empty() or not @waiting.has_need_for(opening) { return }
  :in_use(occupant) = @ledger.terminal(desk) else return
  session = @session(desk, occupant)
  if @needs_accessible[occupant.patron] or session.rest > 0 or session.is_in_booking(now) { return }
  chosen = moves.find_room(session, spare) else return

  _ = @ledger.sign_out(desk, now)
  @tell(occupant.patron, :frees_accessible_desk)
  @move_to(spare.remove(chosen), occupant.patron, session)
  @fill(opening)
}

spec fn NewScheduler.is_wanted(self, opening: Opening) -> Bool {
  any waiter in @waiting.waiters {
    waiter.needs_accessible and waiter.offer(opening) is not none
  }
}

spec fn NewScheduler.can_be_moved(self, patron: Int, from: Opening) -> Bool {
  @needs_accessible.get(patron) == false
    and @desks.get(from.desk) is some(desk)
    and desk.latest.rest == 0
    and not desk.latest.is_pinned(from.at)
}

fn NewScheduler.move_or_sign_out(edit self, leaver: Leaver, edit spare: List<Opening>) {
  proved require @knows_desks(spare) and @knows_need(leaver)
  proved require every opening in spare { moves.are_spare(spare, opening.at, opening.closes) }

  claim every each in spare { (old spare).has(each) }
  claim before NewScheduler.move_to(_, target, _, _) { (old spare).has(target) }

  // They're only signed out if there's no spare desk where they could stay.
  claim if succeeds {
    last Leaver.choose(leaver, choices) returned choice and choices == old spare and match choice {
      some((chosen, session)) =>
        NewScheduler.move_to(_, (old spare)[chosen], leaver.patron, session) called
      none => @has_told(old self, leaver.patron, :signed_out(leaver.reason))
    }
  }

  match leaver.choose(spare) {
    some((chosen, session)) => @move_to(spare.remove(chosen), leaver.patron, session)
    none => @tell(leaver.patron, :signed_out(leaver.reason))
  }
}

// Gives a spare desk to a patron whom the records no longer have at their old one.
fn NewScheduler.move_to(edit self, opening: Opening, patron: PatronId, session: Session) {
  proved require @is_accessible(opening.desk) or @needs_accessible.get(patron) == false

  // No move runs into a booking.
  proved require session.ends <= opening.free_until

  // No booking keeps them from being moved again.
  proved require not session.is_pinned(opening.at)

  claim before Ledger.sign_in(_, desk, moved, at, ends) {
    (desk, moved, at, ends) == (opening.desk, patron, opening.at, session.ends)
  }

  claim if succeeds {
    Ledger.sign_in called
      and @has_saved(opening.desk, session)
      and @has_told(old self, patron, :moved(Seat { desk: opening.desk, until: session.ends }))
  }

  @ledger.sign_in(opening.desk, patron, opening.at, session.ends)
  @desks[opening.desk].latest = session
  @tell(patron, :moved(Seat { desk: opening.desk, until: session.ends }))
}

spec fn NewScheduler.knows_needs(self, leavers: [Leaver]) -> Bool {
  every leaver in leavers { @knows_need(leaver) }
}

spec fn NewScheduler.knows_need(self, leaver: Leaver) -> Bool {
  leaver.patron < @needs_accessible.size
    and @needs_accessible[leaver.patron] == leaver.needs_accessible
}

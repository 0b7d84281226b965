// Extends, warns or ends the sessions that are in their last five minutes.
part of new_scheduler

// A session that's near its end.
type Due { desk: DeskId, patron: PatronId, session: Session, limit: Limit, minutes_left: Minute }

// Each desk that's given up is filled at once, before the next session is judged to be needed.
fn NewScheduler.review_ending(edit self, now: Minute) {
  // A desk that's given up is offered with the diary's next booking, as an empty one is.
  claim before NewScheduler.fill(_, offered) {
    last NewScheduler.opening(_, offered.desk, now) returned found and found == offered
  }

  claim if succeeds {
    every ending in old @endings { @endings.has(ending) }
  }

  claim if succeeds { @has_every_ending() }

  for due in @due_sessions(now) {
    if due.session.ends > now { break }
    opening = @opening(due.desk, now)
    has_ended = @review(due, now, @waiting.find_next(opening) is not none)
    if has_ended { @fill(opening) }
  }
}

// Each waiting patron is matched with one desk that's coming free, so only that session is warned.
fn NewScheduler.review_upcoming(edit self, now: Minute) {
  claim if succeeds {
    last NewScheduler.due_sessions(_, now) returned sessions
      and every each in sessions { NewScheduler.review(_, each, now) called }
  }

  claim if succeeds { NewScheduler.defer_sign_out never called }

  var unmatched = copy @waiting
  for due in @due_sessions(now) {
    is_needed = unmatched.take_next(@opening(due.desk, due.session.ends)) is not none
    has_ended = @review(due, now, is_needed)
    if has_ended { panic("a session that ends now was overlooked") }
  }
}

// Returns whether the session has ended.
fn NewScheduler.review(edit self, due: Due, now: Minute, is_needed: Bool) -> Bool {
  claim before Ledger.sign_out(_, desk, at) {
    desk == due.desk and at == due.session.ends and due.session.has_had_full_warning(at)
  }

  claim before Ledger.extend(_, desk, ends) {
    desk == due.desk and due.session.ends < ends <= due.limit.at
  }

  // The records and the patron both get the verdict, so a warning that's noted has been announced.
  claim if succeeds {
    last Session.review(_, now, due.limit, is_needed) returned verdict and match verdict {
      :carry_on => @decisions == old @decisions and @has_saved(due.desk, due.session)
      :extend => last Ledger.extend(_, due.desk, ends) returned _
        and @has_told(old self, due.patron, :extended(ends))
        and @has_saved(due.desk, Session {
          ends,
          booked: due.session.booked,
          is_seated_for_booking: due.session.is_seated_for_booking,
        })
      :warn(reason) => @has_told(old self, due.patron, :warned(Notice {
        until: due.session.ends,
        reason,
      })) and @has_saved(due.desk, Session { ..due.session, warned_at: now })
      :sign_out(reason) => Ledger.sign_out called
        and @decisions == old @decisions
        and result
        and last NewScheduler.defer_sign_out(_, ending) returned _
        and ending == Ending { patron: due.patron, desk: due.desk, reason }
    }
  }

  claim if succeeds { result == (Session.review returned :sign_out(_)) }
  claim if succeeds { result == (NewScheduler.defer_sign_out called) }

  var session = due.session
  match session.review(now, due.limit, is_needed) {
    :carry_on => {}
    :extend => {
      @ledger.extend(due.desk, session.ends)
      @tell(due.patron, :extended(session.ends))
    }
    :warn(reason) => @tell(due.patron, :warned(Notice { until: session.ends, reason }))
    :sign_out(reason) => {
      _ = @ledger.sign_out(due.desk, now)
      @defer_sign_out(Ending { patron: due.patron, desk: due.desk, reason })
      return true
    }
  }

  @desks[due.desk].latest = session
  false
}

// Returns the sessions that are near their ends, in the order in which they should make way.
fn NewScheduler.due_sessions(self, now: Minute) -> List<Due> {
  claim every later in 0..result.size {
    every earlier in 0..later { not @makes_way_before(result[later], result[earlier], now) }
  }

  // No session in the records is overlooked in its last minutes.
  claim last Ledger.terminals returned terminals and every desk, terminal in terminals {
    if terminal is :in_use(occupant) and occupant.ends <= now + terms.warning {
      any each in result {
        (each.desk, each.patron, each.session.ends) == (desk, occupant.patron, occupant.ends)
      }
    }
  }

  claim every each in result {
    @has_saved(each.desk, each.session) and each.limit.at <= @diary.free_until(each.desk, @closes)
  }

  // Each is ranked and judged by its own daily minutes and its own limit.
  claim every each in result {
    Ledger.minutes_left(_, each.patron) returned each.minutes_left
      and NewScheduler.limit(_, each.desk) returned each.limit
  }

  var due = List<Due>()
  for desk, terminal in @ledger.terminals() {
    :in_use(occupant) = terminal else continue
    session = @session(desk, occupant)
    if not session.is_due(now) { continue }
    patron = occupant.patron
    minutes_left = @ledger.minutes_left(patron)
    due.push(Due { desk, patron, session, limit: @limit(desk, occupant), minutes_left })
  }

  due.sorted_by(each => {
    has_room = each.session.has_room(now, each.limit)
    (each.session.ends, has_room, @desks[each.desk].is_accessible, each.minutes_left)
  })
}

// The soonest to end makes way first, then one that has to end anyway, then an ordinary desk, and
// then the day's heaviest user.
spec fn NewScheduler.makes_way_before(self, first: Due, second: Due, now: Int) -> Bool {
  if first.session.ends != second.session.ends { return first.session.ends < second.session.ends }
  if first.has_to_end(now) != second.has_to_end(now) { return first.has_to_end(now) }
  if @is_accessible(first.desk) != @is_accessible(second.desk) {
    return @is_accessible(second.desk)
  }

  first.minutes_left < second.minutes_left
}

spec fn Due.has_to_end(self, now: Int) -> Bool {
  @limit.at <= max(@session.ends, now + terms.warning)
}

fn NewScheduler.limit(self, desk: DeskId, occupant: Occupant) -> Limit {
  claim result.at <= @diary.free_until(desk, @closes)

  // It's the next booking, closing or the end of the daily minutes, and nothing sooner.
  claim last Ledger.minutes_left(_, occupant.patron) returned left
    and result.at == min(
      @diary.free_until(desk, @closes),
      occupant.ends + left - @diary.reserved_for(occupant.patron),
    )

  runs_out = occupant.ends + @allowance(occupant.patron)
  free_until = @diary.free_until(desk, @closes)
  if @closes <= min(runs_out, free_until) { return Limit { at: @closes, reason: :closing } }
  if runs_out <= free_until { return Limit { at: runs_out, reason: :daily_limit } }
  Limit { at: free_until, reason: :desk_booked }
}

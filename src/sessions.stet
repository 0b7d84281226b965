// The new rules for one session: when it's extended, warned and ended, and what's kept of it if its
// terminal fails or it was only a part.
import ./clock { Length, Minute }
import ./day { Booking, DeskId }
import ./events { Reason }
import ./terms

// The booking that a patron's minutes came from. It isn't the whole Booking, since it's part of
// every entry on the waiting list, and a crowded day is slower if those are larger.
pub data BookedDesk { desk: DeskId, until: Minute }

pub fn BookedDesk.from(booking: Booking) -> BookedDesk {
  claim (result.desk, result.until) == (booking.desk, booking.span.ends)

  BookedDesk { desk: booking.desk, until: booking.span.ends }
}

pub data Session {
  ends: Minute,
  warned_at: Minute? = none,
  warned_earlier: Size = 0,  // minutes of warning that were had before this was a replacement
  rest: Size = 0,  // if this is only a part of the kept minutes, those that are still to come
  booked: BookedDesk? = none,  // which may be another desk, after a failure or a move
  is_seated_for_booking: Bool = false,  // and not just for minutes that were kept from it
}

// The time that a session can't be extended past, even if nobody is waiting.
pub data Limit { at: Minute, reason: Reason }

pub type Verdict = carry_on | extend | warn(Reason) | sign_out(Reason)

// What a patron holds on to while they wait for a replacement desk.
pub data Kept { minutes: Length, warned_earlier: Size = 0, booked: BookedDesk? = none }

// The minutes of warning that are owed at this desk. A part has a whole warning of its own.
spec fn Session.warning_owed(self) -> Int {
  if @rest > 0 { terms.warning } else { terms.warning - @warned_earlier }
}

pub spec fn Session.has_had_full_warning(self, now: Int) -> Bool {
  @warned_at is some(at) and now - at >= @warning_owed()
}

// Whether the session can still end on time, with the full warning. Every session starts out so,
// and stays so as long as it's reviewed each minute.
pub spec fn Session.is_on_track(self, now: Int) -> Bool {
  match @warned_at {
    some(at) => at <= now <= @ends and @ends - at >= @warning_owed()
    none => now < @ends and @ends - now >= @warning_owed()
  }
}

// Returns the session that runs from now until `ends`, unless that's too short for a full warning.
pub fn Session.start(
  now: Minute,
  ends: Minute,
  warned_earlier: Size = 0,
  booked: BookedDesk? = none,
) -> Session? {
  claim (result is not none) == (now < ends and ends - now + warned_earlier >= terms.warning)
  claim if result is some(session) {
    session == Session { ends, warned_earlier, booked } and session.is_on_track(now)
  }

  if not is_long_enough(now, ends, warned_earlier) { return none }
  Session { ends, warned_earlier, booked }
}

fn is_long_enough(now: Minute, ends: Minute, warned_earlier: Size = 0) -> Bool {
  now < ends and ends - now + warned_earlier >= terms.warning
}

// Returns the session of a patron who has come for a booking, and is at its desk.
pub fn Session.for_booking(self, booking: Booking) -> Session {
  Session { ..self, booked: BookedDesk.from(booking), is_seated_for_booking: true }
}

// Whether its patron was seated for a booking that's still running.
pub fn Session.is_in_booking(self, now: Minute) -> Bool {
  claim result == @is_pinned(now)

  @is_seated_for_booking and @booked is some(booked) and now < booked.until
}

// The claims' own copy.
pub spec fn Session.is_pinned(self, now: Int) -> Bool {
  @is_seated_for_booking and (@booked?.until else 0) > now
}

// Whether the session is near enough to its end for `review` to do anything.
pub fn Session.is_due(self, now: Minute) -> Bool { @ends - now <= terms.warning }

// An extension has to leave time for a fresh warning.
pub fn Session.has_room(self, now: Minute, limit: Limit) -> Bool {
  limit.at > @ends and limit.at - now > terms.warning
}

// Decides what becomes of the session this minute. `is_needed` says whether someone who's waiting
// would get the desk when the session ends.
pub fn Session.review(edit self, now: Minute, limit: Limit, is_needed: Bool) -> Verdict {
  require now <= @ends

  // A part runs right up to a booking, and its patron leaves before there's a review at its end.
  require @rest == 0 or now < @ends == limit.at

  // Granted minutes are never taken away, and nor is the rest that follows a part.
  claim @ends >= old @ends and @rest == old @rest and @booked == old @booked
  claim @is_seated_for_booking == old @is_seated_for_booking
  claim if result is :sign_out(_) { now == old @ends and @rest == 0 }

  // Nobody is signed out without the full warning, and a warning only counts if it was announced.
  claim if result is :sign_out(_) { (old self).has_had_full_warning(now) }
  claim match result {
    :warn(_) => self == Session { ..old self, warned_at: now }
    :extend => @warned_at is none and @warned_earlier == 0
    :carry_on | :sign_out(_) => self == old self
  }

  // Nobody overstays, or is extended into a booking, past their daily minutes or past closing.
  claim if (old self).is_on_track(now) { result is :sign_out(_) or @is_on_track(now + 1) }
  claim if result is :extend { old @ends < @ends <= limit.at and not is_needed }

  // A patron may stay until someone else needs the desk, or the limit is near.
  claim if result is :warn(_) | :sign_out(_) {
    is_needed or limit.at <= old @ends or limit.at <= now + terms.warning
  }

  // One who makes way is only told of the daily limit or closing if it's too near for a move.
  claim if is_needed and result is :sign_out(:daily_limit | :closing) {
    limit.at < now + terms.warning
  }

  // Otherwise they get ten more minutes, or as many as there's room for.
  claim (result is :extend)
    == (old @ends <= now + terms.warning
      and not is_needed
      and limit.at > max(old @ends, now + terms.warning))
  claim if result is :extend { @ends == min(old @ends + terms.extension, limit.at) }

  if not @is_due(now) { return :carry_on }
  has_room = @has_room(now, limit)
  if has_room and not is_needed {
    @ends = min(@ends + terms.extension, limit.at)
    @warned_at = none
    @warned_earlier = 0
    return :extend
  }

  warned_at = @warned_at else {
    @warned_at = now
    return :warn(if has_room { :someone_waiting } else { limit.reason })
  }

  is_fully_warned = now - warned_at + @warned_earlier >= terms.warning
  if now < @ends or not is_fully_warned { return :carry_on }
  :sign_out(if is_needed and @could_go_on(now, limit) { :someone_waiting } else { limit.reason })
}

// Whether the limit leaves time for more, once this session is over. One that holds at every desk
// only has to leave enough for a new session, since the patron may move.
fn Session.could_go_on(self, now: Minute, limit: Limit) -> Bool {
  if limit.reason.holds_at_every_desk() { return is_long_enough(now, limit.at) }
  @has_room(now, limit)
}

// Whether this is a part, and it's time for its patron to leave the desk.
pub fn Session.is_part_over(self, now: Minute) -> Bool {
  claim if result { @rest > 0 and now == @ends and @has_had_full_warning(now) }
  claim if @rest > 0 and now == @ends and @is_on_track(now) { result }

  @rest > 0 and now == @ends and @warned_at is some(at) and now - at >= terms.warning
}

// Returns what's kept when the terminal fails or a part is over, which is nothing if the time was
// up anyway.
pub fn Session.interrupt(self, now: Minute) -> Kept? {
  require now <= @ends
  claim (result is none) == (now == @ends and @rest == 0)
  claim if result is some(kept) {
    kept.minutes == @ends - now + @rest and kept.booked == @booked
  }

  claim if result is none and @is_on_track(now) { @has_had_full_warning(now) }

  // The warning pauses with the session, so what's kept is always enough to start another.
  claim if result is some(kept) {
    kept.warned_earlier == @warned_earlier + now - (@warned_at else now)
      and if @is_on_track(now) { kept.minutes + kept.warned_earlier >= terms.warning }
  }

  unused = @ends - now + @rest
  if unused == 0 { return none }
  warned_here = if @warned_at is some(at) { now - at } else { 0 }
  Kept { minutes: unused, warned_earlier: @warned_earlier + warned_here, booked: @booked }
}

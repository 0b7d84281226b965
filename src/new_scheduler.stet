// The new scheduler. The C records say who is at each desk, until when, and how many daily minutes
// everyone has left. This module puts those facts to the rules in sessions, waiting, moves and
// diary, and writes their answers back.
import ./clock { Minute }
import ./day { Booking, Day, DeskId, PatronId }
import ./diary { Diary }
import ./events { Decision, Event, Happening, Notice, Reason, Request, Scheduler, Seat, seat_of }
import ./moves { Leaver }
import ./records { Ledger, Occupant, Terminal }
import ./sessions { Kept, Limit, Session }
import ./terms
import ./waiting { Entitlement, Opening, Waiter, WaitingList }

// What the C records don't hold. All but the first field are about the desk's latest session.
type Desk {
  is_accessible: Bool,
  warned_at: Minute? = none,
  warned_earlier: Size = 0,
  rest: Size = 0,
  booked: Seat? = none,
  // the end of the booking that its patron was seated for, and so none for a replacement
  booked_until: Minute? = none,
}

pub type NewScheduler {
  ledger: Ledger,
  closes: Minute,
  desks: List<Desk>,
  needs_accessible: List<Bool>,  // by patron
  diary: Diary,
  waiting: WaitingList,
  decisions: List<Decision> = [],  // this minute's, so far
  // this minute's patrons whose terminals failed just as their time was up
  stranded: List<(PatronId, DeskId)> = [],
}
  // A patron's need for an accessible desk follows them, however they come to be on the list.
  claim every waiter in @waiting.waiters {
    @needs_accessible.get(waiter.patron) == waiter.needs_accessible
  }

  claim every decision in @decisions { @is_suitable(decision) }
  claim every method {
    @needs_accessible == old @needs_accessible
      and @desks.size == (old @desks).size
      and every id, desk in @desks { desk.is_accessible == (old @desks)[id].is_accessible }
  }

// Whether a decision keeps a patron who needs an accessible desk away from any other.
spec fn NewScheduler.is_suitable(self, decision: Decision) -> Bool {
  match decision.event {
    :seated(seat) | :moved(seat) =>
      @is_accessible(seat.desk) or @needs_accessible.get(decision.patron) == false
    else => true
  }
}

spec fn NewScheduler.is_accessible(self, desk: Int) -> Bool {
  0 <= desk < @desks.size and @desks[desk].is_accessible
}

// A session that's near its end.
type Due { desk: DeskId, patron: PatronId, session: Session, limit: Limit, minutes_left: Minute }

pub fn NewScheduler.new(day: Day) -> NewScheduler {
  claim result.needs_accessible == day.patrons.map(patron => patron.needs_accessible)
  claim result.desks.size == day.desks.size
  claim every id, desk in day.desks { result.is_accessible(id) == desk.is_accessible }

  NewScheduler {
    ledger: Ledger.open(day.desks.size, day.patrons.size, terms.daily_limit),
    closes: day.hours.ends,
    desks: day.desks.map(desk => Desk { is_accessible: desk.is_accessible }),
    needs_accessible: day.patrons.map(patron => patron.needs_accessible),
    diary: Diary.new(day),
    waiting: WaitingList.new(),
  }
}

pub NewScheduler is Scheduler {
  fn step(edit self, now: Minute, happenings: [Happening]) -> List<Decision> {
    claim if succeeds {
      every decision in result { @is_suitable(decision) }
    }

    // There's no way around the functions whose claims keep the rules.
    claim never uses Ledger.sign_in except [NewScheduler.fill, NewScheduler.move_to]
    claim never uses Ledger.extend except [NewScheduler.review, NewScheduler.seat_in_place]
    claim never uses Ledger.sign_out except [
      NewScheduler.note,
      NewScheduler.end_part,
      NewScheduler.review,
      NewScheduler.free_desk,
    ]
    claim never uses Diary.add except [NewScheduler.consider_booking]
    claim never uses Diary.settle except [
      NewScheduler.fill,
      NewScheduler.seat_in_place,
      NewScheduler.displace_booking,
      Diary.lapse,
    ]

    // No booking starts without a look at who's at its desk.
    claim if succeeds {
      last Diary.starting_at(_, now) returned starting
        and every booking in starting { NewScheduler.seat_in_place(_, booking) called }
    }

    // Nobody whose session has ended is forgotten.
    claim if succeeds {
      last NewScheduler.review_ending returned ended
        and NewScheduler.make_moves(_, ended, now) called
    }

    for happening in happenings { @note(happening, now) }
    for booking in @diary.starting_at(now) { @seat_in_place(booking) }
    for desk in 0..@desks.size { @end_part(desk, now) }
    @lapse_bookings(now)
    @turn_away_spent()
    @displace_bookings(now)

    // Empty desks are filled first, so that nobody is signed out for a patron who could have had
    // one. Moves only take the desks that are left. Warnings come last, since a session that starts
    // now may be short enough to need one.
    @fill_empty_desks(now)
    leavers = @review_ending(now)
    @make_moves(leavers, now)
    @review_upcoming(now)
    replace(edit @decisions, [])
  }
}

// Whether this is the only thing that anyone has been told since `earlier`.
spec fn NewScheduler.has_told(self, earlier: NewScheduler, patron: PatronId, event: Event) -> Bool {
  @decisions == earlier.decisions + [Decision { patron, event }]
}

fn NewScheduler.tell(edit self, patron: PatronId, event: Event) {
  proved require @is_suitable(Decision { patron, event })

  @decisions.push(Decision { patron, event })
}

fn NewScheduler.note(edit self, happening: Happening, now: Minute) {
  // A session only ends here if its own patron finishes or its own terminal fails.
  claim before Ledger.sign_out(_, ended, at) {
    at == now and (happening == :finishes(ended) or happening == :breaks(ended))
  }

  // Whoever the records have at a terminal that fails is displaced.
  claim if succeeds and happening is :breaks(desk) {
    Ledger.terminal(_, desk) returned :free | :out_of_order
      or (last Ledger.terminal(_, desk) returned :in_use(occupant)
        and NewScheduler.displace(_, desk, occupant, now) called)
  }

  claim if succeeds and happening is :books(booking) {
    NewScheduler.consider_booking(_, booking, now) called
  }

  match happening {
    :arrives(request) => @admit(request)
    :finishes(desk) => _ = @ledger.sign_out(desk, now)
    :gives_up(patron) => @waiting.remove(patron)
    :breaks(desk) => {
      if @ledger.terminal(desk) is :in_use(occupant) { @displace(desk, occupant, now) }
      @ledger.mark_out_of_order(desk)
    }
    :is_repaired(desk) => @ledger.mark_repaired(desk)
    :books(booking) => @consider_booking(booking, now)
  }
}

fn NewScheduler.consider_booking(edit self, booking: Booking, now: Minute) {
  // One that's taken is in the diary, without a word. One that's declined holds nothing.
  claim last NewScheduler.can_honor(_, booking, now) returned is_taken
    and if is_taken {
      @diary.holds(booking) and @decisions == old @decisions
    } else {
      @diary == old @diary
        and @waiting == old @waiting
        and @has_told(old self, booking.patron, :booking_declined(booking.span.starts))
    }

  // No booking is taken for a minute that another patron has been granted, or that's in a part.
  claim before Diary.add(_, added) {
    last Ledger.terminal(_, added.desk) returned terminal
      and if terminal is :in_use(occupant) and added.span.starts < occupant.ends {
        occupant.patron == added.patron and (old @desks)[added.desk].rest == 0
      }
  }

  patron = booking.patron
  if not @can_honor(booking, now) {
    @tell(patron, :booking_declined(booking.span.starts))
    return
  }

  @diary.add(booking)

  // Its patron may be waiting as a walk-in, and can no longer spend the minutes that are set aside.
  @waiting.set_allowance(patron, @allowance(patron))
}

fn NewScheduler.can_honor(self, booking: Booking, now: Minute) -> Bool {
  // It's only declined for its desk, for someone who's waiting with kept minutes, or for the daily
  // minutes, which have to cover all of it.
  claim last Ledger.minutes_left(_, booking.patron) returned left
    and last NewScheduler.kept_by(_, booking.patron) returned kept
    and last Ledger.terminal(_, booking.desk) returned terminal
    and result
      == (terminal is not :out_of_order
        and not @stands_in_way(terminal, booking)
        and not @shuts_out(booking, if terminal is :in_use(occupant) { occupant.ends } else { now })
        and booking.span.ends - booking.span.starts + kept + @diary.reserved_for(booking.patron)
          <= left)

  Booking { patron, desk, span, .. } = booking
  is_covered = span.minutes() <= @allowance(patron) - @kept_by(patron)
  is_desk_available = match @ledger.terminal(desk) {
    :free => not @shuts_out(booking, now)
    :out_of_order => false
    // Granted minutes aren't taken away for another patron, and a part runs into nobody's booking.
    :in_use(occupant) => (occupant.ends <= span.starts
        or (occupant.patron == patron and @desks[desk].rest == 0))
      and not @shuts_out(booking, occupant.ends)
  }

  is_covered and is_desk_available
}

// Whether the booking would cost a patron who keeps minutes its desk, when that's next free.
fn NewScheduler.shuts_out(self, booking: Booking, next_free: Minute) -> Bool {
  claim last Diary.free_after(_, booking.desk, next_free, @closes) returned until
    and last WaitingList.is_shut_out_by(_, booking, judged) returned result
    and (judged.desk, judged.at, judged.free_until, judged.closes)
      == (booking.desk, next_free, until, @closes)
    and judged.is_accessible == @is_accessible(booking.desk)

  free_until = @diary.free_after(booking.desk, next_free, @closes)
  @waiting.is_shut_out_by(booking, Opening { ..@opening(booking.desk, next_free), free_until })
}

// Whether the booking would begin during another patron's session, or during anyone's part.
spec fn NewScheduler.stands_in_way(self, terminal: Terminal, booking: Booking) -> Bool {
  terminal is :in_use(occupant)
    and booking.span.starts < occupant.ends
    and (occupant.patron != booking.patron or @desks.get(booking.desk)?.rest != 0)
}

// Returns the minutes that a patron keeps, and that the records won't charge until they're granted.
fn NewScheduler.kept_by(self, patron: PatronId) -> Int {
  for id, desk in @desks {
    if desk.rest > 0 and @ledger.terminal(id) is :in_use(occupant) and occupant.patron == patron {
      return desk.rest
    }
  }

  @waiting.kept_by(patron)
}

fn NewScheduler.admit(edit self, request: Request) {
  // A patron who comes for a booking that's still held joins the list for it.
  claim if request.booking is some(booking) and (old @diary).holds(booking) {
    @waiting.waiters.last() is some(joined)
      and (joined.patron, joined.entitlement) == (request.patron, :booking(booking))
  }

  patron = request.patron
  var entitlement = Entitlement.walk_in(@allowance(patron))
  if request.booking is some(booking) and @diary.check_in(booking) {
    entitlement = :booking(booking)
  }

  @add_to_list(patron, entitlement)
}

fn NewScheduler.add_to_list(edit self, patron: PatronId, entitlement: Entitlement) {
  @waiting.join(Waiter { patron, needs_accessible: @needs_accessible[patron], entitlement })
}

// Returns the daily minutes that a patron can spend without eating into their own bookings.
fn NewScheduler.allowance(self, patron: PatronId) -> Minute {
  @ledger.minutes_left(patron) - @diary.reserved_for(patron)
}

fn NewScheduler.displace(edit self, desk: DeskId, occupant: Occupant, now: Minute) {
  claim before NewScheduler.await_replacement(_, patron, kept) {
    patron == occupant.patron
      and kept.minutes == occupant.ends - now + (old @desks)[desk].rest
      and kept.booked == (old @desks)[desk].booked
  }

  // With nothing to keep, they aren't sent home before they've had the chance to move.
  claim if succeeds and now == occupant.ends and (old @desks)[desk].rest == 0 {
    @stranded == old @stranded + [(occupant.patron, desk)] and @decisions == old @decisions
  }

  claim if succeeds and (now < occupant.ends or (old @desks)[desk].rest > 0) {
    NewScheduler.await_replacement called
  }

  // The warning that they've had so far goes with them, and no more than that.
  claim before NewScheduler.await_replacement(_, _, kept) {
    kept.warned_earlier
      == (old @desks)[desk].warned_earlier + now - ((old @desks)[desk].warned_at else now)
  }

  _ = @ledger.sign_out(desk, now)
  match @session(desk, occupant).interrupt(now) {
    some(kept) => @await_replacement(occupant.patron, kept)
    none => @stranded.push((occupant.patron, desk))
  }
}

// A patron who's at the desk when their booking of it starts has come for it, unless they're there
// for a part. The records only charge them for the minutes that they hadn't been granted.
fn NewScheduler.seat_in_place(edit self, booking: Booking) {
  // The booking is used just when they're there, and otherwise nothing happens.
  claim if succeeds {
    last Ledger.terminal(_, booking.desk) returned terminal
      and (Diary.settle called)
        == (terminal is :in_use(occupant)
          and occupant.patron == booking.patron
          and (old @desks)[booking.desk].rest == 0)
  }

  claim if succeeds {
    Diary.settle called
      or (Ledger.extend never called and @desks == old @desks and @decisions == old @decisions)
  }

  // They're granted all of it, and count as seated for it.
  claim if succeeds {
    Diary.settle never called
      or (last Ledger.terminal(_, booking.desk) returned :in_use(occupant)
        and @desks[booking.desk].booked_until == booking.span.ends
        and @desks[booking.desk].booked == seat_of(booking)
        and if occupant.ends < booking.span.ends {
          Ledger.extend called
            and @has_told(old self, booking.patron, :extended(booking.span.ends))
            and @has_saved(booking.desk, Session {
              ends: booking.span.ends,
              booked: seat_of(booking),
            })
        } else {
          Ledger.extend never called and @decisions == old @decisions
        })
  }

  claim before Ledger.extend(_, extended, ends) {
    (extended, ends) == (booking.desk, booking.span.ends)
  }

  claim before Diary.settle(_, settled) { settled == booking }

  Booking { patron, desk, span, .. } = booking
  :in_use(occupant) = @ledger.terminal(desk) else return
  if occupant.patron != patron or @desks[desk].rest > 0 { return }

  @diary.settle(booking)
  if occupant.ends < span.ends {
    @ledger.extend(desk, span.ends)
    @save_session(desk, Session { ends: span.ends })
    @tell(patron, :extended(span.ends))
  }

  @desks[desk].booked = seat_of(booking)
  @desks[desk].booked_until = span.ends
}

// A patron whose part is over leaves the desk, and then fares as if its terminal had failed.
fn NewScheduler.end_part(edit self, desk: DeskId, now: Minute) {
  // Only a part ends here, on time and after the full warning.
  claim before Ledger.sign_out(_, ended, at) {
    (ended, at) == (desk, now)
      and last Ledger.terminal(_, desk) returned :in_use(occupant)
      and occupant.ends == now
      and (old @desks)[desk].rest > 0
      and (old @desks)[desk].warned_at is some(warned_at)
      and now - warned_at >= terms.warning
  }

  // Its patron keeps exactly the rest.
  claim if succeeds {
    Ledger.sign_out never called
      or (last Ledger.terminal(_, desk) returned :in_use(occupant)
        and last NewScheduler.await_replacement(_, occupant.patron, kept) returned _
        and kept.minutes == (old @desks)[desk].rest)
  }

  if @desks[desk].rest == 0 { return }
  :in_use(occupant) = @ledger.terminal(desk) else return
  if not @session(desk, occupant).is_part_over(now) { return }
  @tell(occupant.patron, :leaves_for_booking)
  @displace(desk, occupant, now)
}

fn NewScheduler.lapse_bookings(edit self, now: Minute) {
  for booking in @diary.lapse(now) {
    @tell(booking.patron, :booking_lapsed)

    // Its patron may be waiting as a walk-in, and can now spend the minutes that were set aside.
    @waiting.set_allowance(booking.patron, @allowance(booking.patron))
  }
}

// Sends home the walk-ins who have too few daily minutes for any session. That isn't known when
// they arrive, since a booking of theirs may be about to lapse.
fn NewScheduler.turn_away_spent(edit self) {
  for waiter in @waiting.waiters.filter(waiter => waiter.is_spent()) {
    @waiting.remove(waiter.patron)
    @tell(waiter.patron, :turned_away)
  }
}

// A patron who finds their booked desk out of order is treated as if it had failed under them.
fn NewScheduler.displace_bookings(edit self, now: Minute) {
  claim if succeeds {
    every waiter in old @waiting.waiters {
      if waiter.entitlement is :booking(booking) {
        NewScheduler.displace_booking(_, waiter.patron, booking, now) called
      }
    }
  }

  booked = @waiting.waiters.filter(waiter => waiter.entitlement is :booking(_))
  for place, waiter in booked {
    invariant every done in booked[..place] {
      if done.entitlement is :booking(theirs) {
        NewScheduler.displace_booking(_, done.patron, theirs, now) called
      }
    }

    :booking(booking) = waiter.entitlement else continue
    @displace_booking(waiter.patron, booking, now)
  }
}

fn NewScheduler.displace_booking(edit self, patron: PatronId, booking: Booking, now: Minute) {
  // They keep exactly the rest of the booking, if it has begun and its desk is out of order.
  claim before NewScheduler.await_replacement(_, displaced, kept) {
    displaced == patron
      and kept.minutes == booking.span.ends - now
      and kept.warned_earlier == 0
      and kept.booked == seat_of(booking)
  }

  claim if succeeds {
    (NewScheduler.await_replacement called)
      == (now >= booking.span.starts and Ledger.terminal(_, booking.desk) returned :out_of_order)
  }

  claim if succeeds and now >= booking.span.starts { Ledger.terminal(_, booking.desk) called }

  claim before Diary.settle(_, settled) { settled == booking }
  claim if succeeds and Diary.settle called { @waiting.waiters.last()?.patron == patron }

  if now < booking.span.starts or @ledger.terminal(booking.desk) is not :out_of_order { return }
  @waiting.remove(patron)
  @diary.settle(booking)
  @await_replacement(patron, Kept { minutes: booking.span.ends - now, booked: seat_of(booking) })
}

fn NewScheduler.await_replacement(edit self, patron: PatronId, kept: Kept) {
  // They join the list with what they kept, and that's what they're told.
  claim @waiting.waiters.last() is some(joined)
    and (joined.patron, joined.entitlement) == (patron, :replacement(kept))
    and @waiting.waiters == old @waiting.waiters + [joined]

  claim @has_told(old self, patron, :keeps(kept.minutes))

  @add_to_list(patron, :replacement(kept))
  @tell(patron, :keeps(kept.minutes))
}

fn NewScheduler.opening(self, desk: DeskId, at: Minute) -> Opening {
  claim (result.desk, result.at, result.closes) == (desk, at, @closes)
  claim result.is_accessible == @is_accessible(desk)
  claim result.free_until == @diary.free_until(desk, @closes)

  free_until = @diary.free_until(desk, @closes)
  Opening { desk, is_accessible: @desks[desk].is_accessible, at, free_until, closes: @closes }
}

fn NewScheduler.fill_empty_desks(edit self, now: Minute) {
  claim if succeeds {
    last NewScheduler.empty_desks(_, now) returned openings
      and every each in openings { NewScheduler.fill(_, each) called }
  }

  // Booked desks go back to their own patrons before anyone chooses.
  var unfilled = @empty_desks(now)
  spec empty = unfilled
  for waiter in @waiting.waiters.filter(waiter => waiter.is_displaced()) {
    invariant every each in empty { unfilled.has(each) or NewScheduler.fill(_, each) called }

    own = unfilled.find_where(opening => waiter.can_reclaim(opening)) else continue
    @fill(unfilled.remove(own))
  }

  // The others who keep minutes choose next. The desk that one chooses goes to them, since anyone
  // who's still ahead of them was suited by none.
  for waiter in @waiting.waiters.filter(waiter => waiter.is_displaced()) {
    invariant every each in empty { unfilled.has(each) or NewScheduler.fill(_, each) called }

    chosen = waiter.choose(unfilled) else continue
    @fill(unfilled.remove(chosen))
  }

  for place, opening in unfilled {
    invariant every each in empty {
      unfilled[place..].has(each) or NewScheduler.fill(_, each) called
    }

    @fill(opening)
  }
}

// Accessible desks go last, to keep them for those who need them. Of the others, those that are
// about to be booked go last.
spec fn is_offered_before(first: Opening, second: Opening) -> Bool {
  if first.is_accessible != second.is_accessible { return second.is_accessible }
  first.free_until > second.free_until and second.free_until < second.at + terms.first_session
}

// Returns the working desks that are empty, in the order in which they're offered.
fn NewScheduler.empty_desks(self, now: Minute) -> List<Opening> {
  claim every later in 0..result.size {
    every earlier in 0..later { not is_offered_before(result[later], result[earlier]) }
  }

  claim every opening in result {
    (opening.at, opening.closes) == (now, @closes)
      and opening.is_accessible == @is_accessible(opening.desk)
      and opening.free_until == @diary.free_until(opening.desk, @closes)
  }

  claim last Ledger.terminals returned recorded and every desk, terminal in recorded {
    (terminal is :free) == any opening in result { opening.desk == desk }
  }

  var openings = List<Opening>()
  for desk, terminal in @ledger.terminals() {
    invariant every opening in openings { opening.at == now and opening.desk < desk }

    if terminal is :free { openings.push(@opening(desk, now)) }
  }

  sort_for_offering(edit openings)
  openings
}

fn sort_for_offering(edit openings: List<Opening>) {
  openings.sort_by(opening => {
    (opening.is_accessible, -min(opening.free_until - opening.at, terms.first_session))
  })
}

fn NewScheduler.fill(edit self, opening: Opening) {
  proved require opening.is_accessible == @is_accessible(opening.desk)

  claim before Ledger.sign_in(_, desk, patron, at, ends) {
    last WaitingList.take_next(_, offered) returned some((waiter, session))
      and offered == opening
      and (desk, patron, at, ends) == (opening.desk, waiter.patron, opening.at, session.ends)
  }

  claim before Diary.settle(_, booking) {
    last WaitingList.take_next returned some((waiter, _))
      and waiter.entitlement == :booking(booking)
  }

  // The patron is told of that same session, and the desk's warning and rest are theirs and not
  // the last one's.
  claim if succeeds {
    WaitingList.take_next returned none
      or (last WaitingList.take_next returned some((waiter, session))
        and Ledger.sign_in called
        and @has_saved(opening.desk, session)
        and @has_told(old self, waiter.patron, :seated(Seat {
          desk: opening.desk,
          until: session.ends,
        })))
  }

  // The desk is marked as booked for just as long as this patron has booked it.
  claim if succeeds {
    WaitingList.take_next returned none
      or (last WaitingList.take_next returned some((waiter, _))
        and @desks[opening.desk].booked_until
          == if waiter.entitlement is :booking(booking) { some(booking.span.ends) } else { none })
  }

  (waiter, session) = @waiting.take_next(opening) else return
  @desks[opening.desk].booked_until = none
  if waiter.entitlement is :booking(booking) {
    @diary.settle(booking)
    @desks[opening.desk].booked_until = booking.span.ends
  }

  @ledger.sign_in(opening.desk, waiter.patron, opening.at, session.ends)
  @save_session(opening.desk, session)
  @tell(waiter.patron, :seated(Seat { desk: opening.desk, until: session.ends }))
}

spec fn NewScheduler.has_saved(self, desk: Int, session: Session) -> Bool {
  0 <= desk < @desks.size
    and @desks[desk].warned_at == session.warned_at
    and @desks[desk].warned_earlier == session.warned_earlier
    and @desks[desk].rest == session.rest
    and @desks[desk].booked == session.booked
}

fn NewScheduler.session(self, desk: DeskId, occupant: Occupant) -> Session {
  claim result.ends == occupant.ends and @has_saved(desk, result)

  Desk { warned_at, warned_earlier, rest, booked, .. } = @desks[desk]
  Session { ends: occupant.ends, warned_at, warned_earlier, rest, booked }
}

fn NewScheduler.save_session(edit self, desk: DeskId, session: Session) {
  @desks[desk].warned_at = session.warned_at
  @desks[desk].warned_earlier = session.warned_earlier
  @desks[desk].rest = session.rest
  @desks[desk].booked = session.booked
}

fn NewScheduler.limit(self, desk: DeskId, occupant: Occupant) -> Limit {
  claim result.at <= @diary.free_until(desk, @closes)

  // It's the next booking, closing or the end of the daily minutes, and nothing sooner.
  claim last Ledger.minutes_left(_, occupant.patron) returned left
    and result.at == min(
      @diary.free_until(desk, @closes),
      occupant.ends + left - @diary.reserved_for(occupant.patron),
    )

  runs_out = occupant.ends + @allowance(occupant.patron)
  free_until = @diary.free_until(desk, @closes)
  if @closes <= min(runs_out, free_until) { return Limit { at: @closes, reason: :closing } }
  if runs_out <= free_until { return Limit { at: runs_out, reason: :daily_limit } }
  Limit { at: free_until, reason: :desk_booked }
}

// The soonest to end makes way first, then one that has to end anyway, then an ordinary desk, and
// then the day's heaviest user.
spec fn NewScheduler.makes_way_before(self, first: Due, second: Due, now: Int) -> Bool {
  if first.session.ends != second.session.ends { return first.session.ends < second.session.ends }
  if first.has_to_end(now) != second.has_to_end(now) { return first.has_to_end(now) }
  if @is_accessible(first.desk) != @is_accessible(second.desk) {
    return @is_accessible(second.desk)
  }

  first.minutes_left < second.minutes_left
}

spec fn Due.has_to_end(self, now: Int) -> Bool {
  @limit.at <= max(@session.ends, now + terms.warning)
}

// Returns the sessions that are near their ends, in the order in which they should make way.
fn NewScheduler.due_sessions(self, now: Minute) -> List<Due> {
  claim every later in 0..result.size {
    every earlier in 0..later { not @makes_way_before(result[later], result[earlier], now) }
  }

  // No session in the records is overlooked in its last minutes.
  claim last Ledger.terminals returned terminals and every desk, terminal in terminals {
    if terminal is :in_use(occupant) and occupant.ends <= now + terms.warning {
      any each in result {
        (each.desk, each.patron, each.session.ends) == (desk, occupant.patron, occupant.ends)
      }
    }
  }

  claim every each in result {
    @has_saved(each.desk, each.session) and each.limit.at <= @diary.free_until(each.desk, @closes)
  }

  // Each is ranked and judged by its own daily minutes and its own limit.
  claim every each in result {
    Ledger.minutes_left(_, each.patron) returned each.minutes_left
      and NewScheduler.limit(_, each.desk) returned each.limit
  }

  var due = List<Due>()
  for desk, terminal in @ledger.terminals() {
    :in_use(occupant) = terminal else continue
    session = @session(desk, occupant)
    if not session.is_due(now) { continue }
    patron = occupant.patron
    minutes_left = @ledger.minutes_left(patron)
    due.push(Due { desk, patron, session, limit: @limit(desk, occupant), minutes_left })
  }

  due.sorted_by(each => {
    has_room = each.session.has_room(now, each.limit)
    (each.session.ends, has_room, @desks[each.desk].is_accessible, each.minutes_left)
  })
}

spec fn NewScheduler.knows_needs(self, leavers: [Leaver]) -> Bool {
  every leaver in leavers { @knows_need(leaver) }
}

spec fn NewScheduler.knows_need(self, leaver: Leaver) -> Bool {
  leaver.patron < @needs_accessible.size
    and @needs_accessible[leaver.patron] == leaver.needs_accessible
}

// Whether these openings are all right about which desks are accessible.
spec fn NewScheduler.knows_desks(self, openings: [Opening]) -> Bool {
  every opening in openings { opening.is_accessible == @is_accessible(opening.desk) }
}

// Each desk that's given up is filled at once, before the next session is judged to be needed.
// Returns the patrons who gave them up or were stranded, and who have yet to be told.
fn NewScheduler.review_ending(edit self, now: Minute) -> List<Leaver> {
  // A desk that's given up is offered with the diary's next booking, as an empty one is.
  claim before NewScheduler.fill(_, offered) {
    last NewScheduler.opening(_, offered.desk, now) returned found and found == offered
  }

  claim if succeeds {
    every NewScheduler.review returned ended { ended is none or result.any(each => each == ended) }
  }

  claim if succeeds {
    every (patron, desk) in old @stranded {
      any each in result {
        (each.patron, each.desk, each.reason) == (patron, desk, :out_of_order)
      }
    }
  }

  claim if succeeds { @knows_needs(result) }

  var leavers = List<Leaver>()
  for (patron, desk) in replace(edit @stranded, []) {
    leavers.push(@leaver(patron, desk, :out_of_order))
  }

  for due in @due_sessions(now) {
    if due.session.ends > now { break }
    opening = @opening(due.desk, now)
    leaver = @review(due, now, @waiting.find_next(opening) is not none) else continue
    leavers.push(leaver)
    @fill(opening)
  }

  leavers
}

// Returns the desks that patrons can be moved to, in the order in which they're offered.
fn NewScheduler.spare_desks(self, now: Minute) -> List<Opening> {
  claim moves.are_spare(result, now, @closes) and @knows_desks(result)
  claim every opening in result {
    opening.free_until == @diary.free_until(opening.desk, @closes)
  }

  // They're all of the empty desks that aren't booked soon.
  claim last NewScheduler.empty_desks(_, now) returned empty
    and result == empty.filter(opening => not moves.is_booked_soon(opening))

  @empty_desks(now).filter(opening => moves.is_spare(opening))
}

// Returns all of the accessible desks, in the order in which they'd be offered if they were empty.
fn NewScheduler.accessible_desks(self, now: Minute) -> List<Opening> {
  claim @knows_desks(result)
  claim every later in 0..result.size {
    every earlier in 0..later { not is_offered_before(result[later], result[earlier]) }
  }

  claim every id, desk in @desks {
    desk.is_accessible == any opening in result { opening.desk == id }
  }

  var openings = List<Opening>()
  for id, desk in @desks {
    invariant every opening in openings { opening.at == now and opening.desk < id }

    if desk.is_accessible { openings.push(@opening(id, now)) }
  }

  sort_for_offering(edit openings)
  openings
}

fn NewScheduler.make_moves(edit self, leavers: [Leaver], now: Minute) {
  proved require @knows_needs(leavers)

  claim if succeeds {
    every leaver in leavers { NewScheduler.move_or_sign_out(_, leaver) called }
  }

  // Nobody is moved to a desk that wasn't found to be spare.
  claim before NewScheduler.move_to(_, opening, _, _) {
    last NewScheduler.spare_desks(_, now) returned found and found.has(opening)
  }

  if leavers.is_empty() and not @waiting.waiters.any(waiter => waiter.needs_accessible) { return }
  var spare = @spare_desks(now)
  spec at_first = spare
  for opening in @accessible_desks(now) {
    invariant every each in spare { at_first.has(each) }

    @free_desk(opening, edit spare)
  }

  for leaver in moves.in_order_of_choice(leavers) {
    invariant every each in spare { at_first.has(each) }

    @move_or_sign_out(leaver, edit spare)
  }
}

spec fn NewScheduler.is_wanted(self, opening: Opening) -> Bool {
  any waiter in @waiting.waiters {
    waiter.needs_accessible and waiter.offer(opening) is not none
  }
}

spec fn NewScheduler.can_be_moved(self, patron: Int, from: Opening) -> Bool {
  @needs_accessible.get(patron) == false
    and @desks.get(from.desk) is some(desk)
    and desk.rest == 0
    and (desk.booked_until else 0) <= from.at
}

// Moves the occupant of an accessible desk, if they can make way for someone who needs it.
fn NewScheduler.free_desk(edit self, opening: Opening, edit spare: List<Opening>) {
  proved require @knows_desks(spare) and opening.is_accessible == @is_accessible(opening.desk)

  claim every each in spare { (old spare).has(each) }
  claim before NewScheduler.move_to(_, target, _, _) { (old spare).has(target) }

  // Only someone who can be moved is, and only for a patron who needs the desk.
  claim before Ledger.sign_out(_, ended, at) {
    (ended, at) == (opening.desk, opening.at)
      and (old self).is_wanted(opening)
      and last Ledger.terminal(_, ended) returned :in_use(occupant)
      and (old self).can_be_moved(occupant.patron, opening)
  }

  // They keep their end time and their warning, at an ordinary desk, and theirs is offered.
  claim if succeeds {
    Ledger.sign_out never called
      or (last Ledger.terminal(_, opening.desk) returned :in_use(occupant)
        and last NewScheduler.move_to(_, target, occupant.patron, session) returned _
        and session.ends == occupant.ends
        and (old self).has_saved(opening.desk, session)
        and not target.is_accessible
        and NewScheduler.fill(_, opening) called)
  }

  // Nobody who needs the desk is left waiting if its occupant could move.
  claim if succeeds and (old self).is_wanted(opening) and not (old spare).is_empty() {
    NewScheduler.move_to called
      or Ledger.terminal(_, opening.desk) returned :free | :out_of_order
      or (last Ledger.terminal(_, opening.desk) returned :in_use(occupant)
        and not ((old self).can_be_moved(occupant.patron, opening)
          and any each in old spare { moves.can_take_over(each, occupant.ends) }))
  }

  Opening { desk, at: now, .. } = opening
  if spare.is_empty() or not @waiting.has_need_for(opening) { return }
  :in_use(occupant) = @ledger.terminal(desk) else return
  session = @session(desk, occupant)
  if @needs_accessible[occupant.patron] or session.rest > 0 { return }
  if @desks[desk].booked_until is some(ends) and now < ends { return }
  chosen = moves.find_room(session, spare) else return

  _ = @ledger.sign_out(desk, now)
  @tell(occupant.patron, :frees_accessible_desk)
  @move_to(spare.remove(chosen), occupant.patron, session)
  @fill(opening)
}

fn NewScheduler.move_or_sign_out(edit self, leaver: Leaver, edit spare: List<Opening>) {
  proved require @knows_desks(spare) and @knows_need(leaver)
  proved require every opening in spare { moves.are_spare(spare, opening.at, opening.closes) }

  claim every each in spare { (old spare).has(each) }
  claim before NewScheduler.move_to(_, target, _, _) { (old spare).has(target) }

  // They're only signed out if there's no spare desk where they could stay.
  claim if succeeds {
    last Leaver.choose(leaver, choices) returned choice and choices == old spare and match choice {
      some((chosen, session)) =>
        NewScheduler.move_to(_, (old spare)[chosen], leaver.patron, session) called
      none => @has_told(old self, leaver.patron, :signed_out(leaver.reason))
    }
  }

  match leaver.choose(spare) {
    some((chosen, session)) => @move_to(spare.remove(chosen), leaver.patron, session)
    none => @tell(leaver.patron, :signed_out(leaver.reason))
  }
}

// Gives a spare desk to a patron whom the records no longer have at their old one.
fn NewScheduler.move_to(edit self, opening: Opening, patron: PatronId, session: Session) {
  proved require @is_accessible(opening.desk) or @needs_accessible.get(patron) == false

  // No move runs into a booking.
  proved require session.ends <= opening.free_until

  claim before Ledger.sign_in(_, desk, moved, at, ends) {
    (desk, moved, at, ends) == (opening.desk, patron, opening.at, session.ends)
  }

  claim if succeeds {
    Ledger.sign_in called
      and @has_saved(opening.desk, session)
      and @desks[opening.desk].booked_until is none
      and @has_told(old self, patron, :moved(Seat { desk: opening.desk, until: session.ends }))
  }

  @ledger.sign_in(opening.desk, patron, opening.at, session.ends)
  @save_session(opening.desk, session)
  @desks[opening.desk].booked_until = none
  @tell(patron, :moved(Seat { desk: opening.desk, until: session.ends }))
}

// Each waiting patron is matched with one desk that's coming free, so only that session is warned.
fn NewScheduler.review_upcoming(edit self, now: Minute) {
  claim if succeeds {
    last NewScheduler.due_sessions(_, now) returned sessions
      and every each in sessions { NewScheduler.review(_, each, now) called }
  }

  var unmatched = copy @waiting
  for due in @due_sessions(now) {
    is_needed = unmatched.take_next(@opening(due.desk, due.session.ends)) is not none
    if @review(due, now, is_needed) is not none { panic("a session that ends now was overlooked") }
  }
}

// Returns the patron if their session has ended. They aren't told yet, since they may move instead.
fn NewScheduler.review(edit self, due: Due, now: Minute, is_needed: Bool) -> Leaver? {
  claim before Ledger.sign_out(_, desk, at) {
    desk == due.desk and at == due.session.ends and due.session.has_had_full_warning(at)
  }

  claim before Ledger.extend(_, desk, ends) {
    desk == due.desk and due.session.ends < ends <= due.limit.at
  }

  // The records and the patron both get the verdict, so a warning that's noted has been announced.
  claim if succeeds {
    last Session.review(_, now, due.limit, is_needed) returned verdict and match verdict {
      :carry_on => @decisions == old @decisions and @has_saved(due.desk, due.session)
      :extend => last Ledger.extend(_, due.desk, ends) returned _
        and @has_told(old self, due.patron, :extended(ends))
        and @has_saved(due.desk, Session { ends, booked: due.session.booked })
      :warn(reason) => @has_told(old self, due.patron, :warned(Notice {
        until: due.session.ends,
        reason,
      })) and @has_saved(due.desk, Session { ..due.session, warned_at: now })
      :sign_out(reason) => Ledger.sign_out called
        and @decisions == old @decisions
        and result is some(leaver)
        and (leaver.patron, leaver.desk, leaver.reason) == (due.patron, due.desk, reason)
    }
  }

  claim if succeeds and result is some(leaver) { @knows_need(leaver) }
  claim if succeeds { result is none or Session.review returned :sign_out(_) }

  var session = due.session
  match session.review(now, due.limit, is_needed) {
    :carry_on => {}
    :extend => {
      @ledger.extend(due.desk, session.ends)
      @tell(due.patron, :extended(session.ends))
    }
    :warn(reason) => @tell(due.patron, :warned(Notice { until: session.ends, reason }))
    :sign_out(reason) => {
      _ = @ledger.sign_out(due.desk, now)
      return @leaver(due.patron, due.desk, reason)
    }
  }

  @save_session(due.desk, session)
  none
}

fn NewScheduler.leaver(self, patron: PatronId, desk: DeskId, reason: Reason) -> Leaver {
  // A move can't spend the minutes that are set aside for their bookings.
  claim last Ledger.minutes_left(_, patron) returned left
    and result.allowance == left - @diary.reserved_for(patron)

  claim (result.patron, result.desk, result.reason) == (patron, desk, reason)
  claim Ledger.minutes_left(_, patron) returned result.minutes_left and @knows_need(result)

  minutes_left = @ledger.minutes_left(patron)
  needs_accessible = @needs_accessible[patron]
  Leaver { patron, needs_accessible, desk, reason, minutes_left, allowance: @allowance(patron) }
}

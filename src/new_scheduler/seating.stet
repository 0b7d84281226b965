// Puts patrons on the waiting list, and gives them the desks that are empty.
part of new_scheduler

fn NewScheduler.admit(edit self, request: Request) {
  // A patron who comes for a booking that's still held joins the list for it.
  claim if request.booking is some(booking) and (old @diary).holds(booking) {
    @waiting.waiters.last() is some(joined)
      and (joined.patron, joined.entitlement) == (request.patron, :booking(booking))
  }

  patron = request.patron
  var entitlement = Entitlement.walk_in(@allowance(patron))
  if request.booking is some(booking) and @diary.check_in(booking) {
    entitlement = :booking(booking)
  }

  @add_to_list(patron, entitlement)
}

fn NewScheduler.add_to_list(edit self, patron: PatronId, entitlement: Entitlement) {
  @waiting.join(Waiter { patron, needs_accessible: @needs_accessible[patron], entitlement })
}

// Sends home the walk-ins who have too few daily minutes for any session. That isn't known when
// they arrive, since a booking of theirs may be about to lapse.
fn NewScheduler.turn_away_spent(edit self) {
  for waiter in @waiting.waiters.filter(waiter => waiter.is_spent()) {
    @waiting.remove(waiter.patron)
    @tell(waiter.patron, :turned_away)
  }
}

fn NewScheduler.fill_empty_desks(edit self, now: Minute) {
  claim if succeeds {
    last NewScheduler.empty_desks(_, now) returned openings
      and every each in openings { was_offered(each) }
  }

  var unfilled = @empty_desks(now)
  @seat_replacements(:own_desk, edit unfilled)
  @seat_replacements(:any_desk, edit unfilled)
  for opening in unfilled { @fill(opening) }
}

spec fn was_offered(opening: Opening) -> Bool {
  NewScheduler.fill(_, opening) called or NewScheduler.seat(_, _, opening) called
}

// Goes down the list, and seats each patron who keeps minutes at the desk that they pick.
fn NewScheduler.seat_replacements(edit self, round: Round, edit unfilled: List<Opening>) {
  proved require @knows_desks(unfilled)
  proved require round is :own_desk or @waiting.has_no_owner_for(unfilled)

  claim every each in unfilled { (old unfilled).has(each) }
  claim if succeeds {
    every each in old unfilled { unfilled.has(each) or NewScheduler.seat(_, _, each) called }
  }

  claim if succeeds { @waiting.has_no_owner_for(unfilled) }

  var place = 0
  while place < @waiting.waiters.size {
    invariant @waiting.has_reached(place, round, unfilled)
    invariant every each in unfilled { (old unfilled).has(each) }

    match @waiting.waiters[place].pick(round, unfilled) {
      // The next patron moves up to this place.
      some(chosen) => @seat(place, unfilled.remove(chosen))
      none => place += 1
    }
  }
}

// Offers a desk to the whole list.
fn NewScheduler.fill(edit self, opening: Opening) {
  proved require opening.is_accessible == @is_accessible(opening.desk)

  claim before NewScheduler.seat(_, _, given) { given == opening }
  claim if succeeds and (old @waiting).find_next(opening) is some(place) {
    NewScheduler.seat(_, place, opening) called
  }

  if @waiting.find_next(opening) is some(place) { @seat(place, opening) }
}

// Gives a desk to the patron who's at this place on the list.
fn NewScheduler.seat(edit self, place: Size, opening: Opening) {
  proved require opening.is_accessible == @is_accessible(opening.desk)

  // However they came by the desk, nobody is seated out of turn.
  proved require @waiting.find_next(opening) == place

  // Everyone else stays on the list, in the same order.
  claim @waiting.waiters == (old @waiting.waiters)[..place] + (old @waiting.waiters)[place + 1..]

  claim before Ledger.sign_in(_, desk, patron, at, ends) {
    last WaitingList.take_at(_, place, offered) returned (waiter, session)
      and offered == opening
      and (desk, patron, at, ends) == (opening.desk, waiter.patron, opening.at, session.ends)
  }

  claim before Diary.settle(_, booking) {
    last WaitingList.take_at returned (waiter, _) and waiter.entitlement == :booking(booking)
  }

  // The patron is told of that same session, and the desk's warning and rest are theirs and not
  // the last one's.
  claim if succeeds {
    last WaitingList.take_at returned (waiter, session)
      and Ledger.sign_in called
      and @has_saved(opening.desk, session)
      and @has_told(old self, waiter.patron, :seated(Seat {
        desk: opening.desk,
        until: session.ends,
      }))
  }

  // The desk is marked as booked for just as long as this patron has booked it.
  claim if succeeds {
    last WaitingList.take_at returned (waiter, _)
      and if waiter.entitlement is :booking(booking) {
        @desks[opening.desk].latest.is_seated_for_booking
          and @desks[opening.desk].latest.booked?.until == booking.span.ends
      } else {
        not @desks[opening.desk].latest.is_seated_for_booking
      }
  }

  (waiter, session) = @waiting.take_at(place, opening)
  if waiter.entitlement is :booking(booking) { @diary.settle(booking) }
  @ledger.sign_in(opening.desk, waiter.patron, opening.at, session.ends)
  @desks[opening.desk].latest = session
  @tell(waiter.patron, :seated(Seat { desk: opening.desk, until: session.ends }))
}

// Returns the working desks that are empty, in the order in which they're offered.
fn NewScheduler.empty_desks(self, now: Minute) -> List<Opening> {
  claim every later in 0..result.size {
    every earlier in 0..later { not is_offered_before(result[later], result[earlier]) }
  }

  claim every opening in result {
    (opening.at, opening.closes) == (now, @closes)
      and opening.is_accessible == @is_accessible(opening.desk)
      and opening.free_until == @diary.free_until(opening.desk, @closes)
  }

  claim last Ledger.terminals returned recorded and every desk, terminal in recorded {
    (terminal is :free) == any opening in result { opening.desk == desk }
  }

  var openings = List<Opening>()
  for desk, terminal in @ledger.terminals() {
    invariant every opening in openings { opening.at == now and opening.desk < desk }

    if terminal is :free { openings.push(@opening(desk, now)) }
  }

  sort_for_offering(edit openings)
  openings
}

// Accessible desks go last, to keep them for those who need them. Of the others, those that are
// about to be booked go last.
spec fn is_offered_before(first: Opening, second: Opening) -> Bool {
  if first.is_accessible != second.is_accessible { return second.is_accessible }
  first.free_until > second.free_until and second.free_until < second.at + terms.first_session
}

fn sort_for_offering(edit openings: List<Opening>) {
  openings.sort_by(opening => {
    (opening.is_accessible, -min(opening.free_until - opening.at, terms.first_session))
  })
}

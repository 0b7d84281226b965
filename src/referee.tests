// Looks for breaches of the rules in NOTES.md. The referee sees only the day and what the patrons
// were told. It has its own copies of the numbers, and calls none of the scheduler's code.
import ./clock { Minute }
import ./day { Booking, Day, Visit }
import ./events { Event, Reason, Seat }
import ./simulation { Entry, Story }

const warning = 5
const extension = 10
const hold = 10          // how long a booked desk waits for its patron
const shortest_gap = 15  // before a booking, for a walk-in, a part or a move
const daily_limit = 120

pub type Breach =
  | minutes_taken
  | booking_not_honored
  | booked_desk_given_away
  | short_warning
  | wrong_minutes_kept
  | replacement_passed_over
  | replacement_out_of_turn
  | replacement_booked_out
  | needless_sign_out
  | wrong_reason
  | signed_out_beside_spare_desk
  | desk_left_empty
  | accessible_desk_not_freed
  | wrongful_move
  | unsuitable_desk
  | overstay
  | over_daily_limit

type Person {
  visits: List<Visit>,  // those to come, in order
  seat: Seat? = none,
  is_waiting: Bool = false,
  booking: Booking? = none,       // one that they've come for in time, and are still owed
  booked_until: Int = 0,          // if they were seated for a booking
  minutes_from: Booking? = none,  // the last one whose minutes they were given on this visit
  kept: Int? = none,
  rest: Int = 0,           // the kept minutes that their session leaves out, if it's a part
  failed_at: Int = 0,      // when they last lost a terminal, or found their booked one out of order
  warned_at: Int? = none,  // at this desk
  minutes_warned: Int = 0,
  minutes_used: Int = 0,
}

// What has happened so far in one minute, for the checks at its end.
type Tally {
  given_out: List<Size> = [],            // desks that anyone sat down at
  given_to_walk_ins: List<Size> = [],    // desks
  replacements: Map<Size, Int> = Map(),  // by desk, when its new patron's terminal failed
  given_up_for_others: List<Size> = [],  // desks
  freed: List<Size> = [],                // accessible desks
  moved_to: List<Size> = [],             // desks
  left_before_limit: List<Size> = [],    // desks, for a limit that's five minutes off
  sent_home: List<Size> = [],            // patrons, apart from those who left the desks above
}

type Referee {
  day: Day,
  people: List<Person>,
  declined: List<Booking>,      // at any time in the day
  claimed: List<Booking> = [],  // those that their patrons have come for
  minute: Tally = Tally {},
  breaches: Set<Breach> = Set(),
}

// Returns the desk of the booking whose minutes they have, for as long as that booking runs.
fn Person.own_desk(self, now: Int) -> Size? {
  booking = try @minutes_from
  if now < booking.span.ends { booking.desk } else { none }
}

fn Person.forget_warning(edit self) {
  @warned_at = none
  @minutes_warned = 0
}

fn Person.lose_desk(edit self, now: Int) {
  seat = @seat.take() else panic("only someone who has a desk can lose it")
  kept = seat.until - now + @rest
  self = Person { ..self, is_waiting: true, kept, rest: 0, failed_at: now, warned_at: none }
}

fn Person.go_home(edit self) {
  @seat = none
  @is_waiting = false
}

pub fn breaches(day: Day, stories: [Story]) -> Set<Breach> {
  visits = day.visits.sorted_by(visit => visit.arrives)
  people = List.filled_by(stories.size, patron => {
    Person { visits: visits.filter(visit => visit.patron == patron) }
  })

  var referee = Referee { day, people, declined: declined_bookings(day, stories) }
  for now in day.hours.starts..=day.hours.ends {
    events = stories.map(story => {
      story.entries.filter_map(entry => if entry.at == now { entry.event } else { none })
    })

    referee.see_all(events, now, comes_first)
    referee.see_bookings(now)
    referee.see_all(events, now, event => not comes_first(event))
    referee.end_minute(now)
  }

  referee.breaches
}

// Patrons leave and terminals fail before the minute's bookings are made, or start.
fn comes_first(event: Event) -> Bool { event is :finished | :gave_up | :terminal_failed }

fn Referee.see_all(edit self, events: [List<Event>], now: Int, is_due: fn(Event) -> Bool) {
  for patron, theirs in events {
    for event in theirs {
      if is_due(event) { @see(patron, event, now) }
    }
  }
}

fn Referee.see_bookings(edit self, now: Int) {
  taken = @day.bookings().filter(booking => @is_taken(booking, now))
  for booking in taken {
    if booking.made != now { continue }
    for patron in 0..@people.size {
      @demand(not @is_shut_out_by(booking, patron, now), :replacement_booked_out)
    }
  }

  // A patron who's at the desk, and not for a part, is owed the booking without asking.
  for booking in taken {
    edit person = @people[booking.patron]
    if now == booking.span.starts and person.seat?.desk == booking.desk and person.rest == 0 {
      person.booking = booking
      @claimed.push(booking)
    }
  }
}

// Whether another patron's new booking is what keeps one who waits with kept minutes from having
// its desk when that's next free.
fn Referee.is_shut_out_by(self, booking: Booking, patron: Size, now: Int) -> Bool {
  Person { is_waiting, kept, .. } = @people[patron]
  if patron == booking.patron or not is_waiting or kept is none { return false }
  seats = @people.filter_map(person => person.seat)
  next_free = seats.first_where(seat => seat.desk == booking.desk)?.until else now
  until = @needs_until(patron, next_free) else return false

  // A booking is made before this minute's decisions, so no other has yet lapsed or been used in
  // it.
  in_the_way = @taken_bookings(booking.desk, now).filter(other => {
    @still_holds(other, decided: now - 1)
      and other.span.starts < until
      and next_free < other.span.ends
  })

  @suits(patron, booking.desk, now)
    and in_the_way.has(booking)
    and in_the_way.all(other => other.made == now and other.patron != patron)
}

pub fn declined_bookings(day: Day, stories: [Story]) -> List<Booking> {
  day.bookings().filter(booking => {
    booking.made is some(at) and stories[booking.patron].entries.has(Entry {
      at,
      event: :booking_declined(booking.span.starts),
    })
  })
}

// Once it's taken, a booking is held to all of the same rules as one that was known from opening.
fn Referee.is_taken(self, booking: Booking, now: Int) -> Bool {
  (booking.made else 0) <= now and not @declined.has(booking)
}

fn Referee.demand(edit self, holds: Bool, breach: Breach) {
  if not holds { @breaches.add(breach) }
}

fn Referee.see(edit self, patron: Size, event: Event, now: Int) {
  var person = copy @people[patron]
  match event {
    :arrived => @see_arrival(edit person, now)
    :seated(seat) => @see_seating(edit person, seat, now)
    :extended(until) => @see_extension(edit person, until)
    :warned(notice) => @see_warning(edit person, notice.until, now)
    :terminal_failed => person.lose_desk(now)
    :leaves_for_booking => @see_end_of_part(edit person, now)
    :keeps(minutes) => @see_kept_minutes(edit person, minutes, now)
    :signed_out(reason) => @see_sign_out(edit person, patron, reason, now)
    :turned_away => @see_turning_away(edit person, patron, now)
    :gave_up | :closed_out | :finished => @see_departure(edit person)
    :frees_accessible_desk => @see_desk_freed(person, patron)
    :moved(seat) => @see_move(edit person, seat, now)
    :booking_lapsed => @see_lapse(patron, now)
    :waits | :booking_declined(_) | :sent_to_back => {}
  }

  @people[patron] = person
}

fn Referee.see_arrival(edit self, edit person: Person, now: Int) {
  visit = person.visits.remove(0)
  person = Person { visits: person.visits, minutes_used: person.minutes_used, is_waiting: true }
  booking = visit.booking else return
  if @is_taken(booking, now) and now <= booking.span.starts + hold and not @claimed.has(booking) {
    person.booking = booking
    @claimed.push(booking)
  }
}

fn Referee.see_seating(edit self, edit person: Person, seat: Seat, now: Int) {
  @minute.given_out.push(seat.desk)
  person.booked_until = person.booking?.span.ends else 0
  if person.booking is some(booked) {
    person.minutes_from = booked
    @demand(seat.desk == booked.desk and seat.until == booked.span.ends, :booking_not_honored)
  } else if person.kept is some(kept) {
    @see_replacement(edit person, seat, kept, now)
  } else {
    @minute.given_to_walk_ins.push(seat.desk)
  }

  person = Person { ..person, seat, is_waiting: false, booking: none, kept: none }
}

// A replacement has all of the kept minutes that fit before closing, or else it's a part.
fn Referee.see_replacement(edit self, edit person: Person, seat: Seat, kept: Int, now: Int) {
  if seat.until != min(now + kept, @day.hours.ends) {
    person.rest = kept - (seat.until - now)
    is_part = person.rest > 0 and seat.until >= now + shortest_gap
    @demand(is_part and @next_booking(seat.desk, now) == seat.until, :wrong_minutes_kept)
  }

  if person.own_desk(now) != seat.desk { @minute.replacements[seat.desk] = person.failed_at }
}

fn Referee.see_extension(edit self, edit person: Person, until: Minute) {
  edit seat = person.seat else panic("only a session can be extended")
  @demand(until > seat.until, :minutes_taken)
  @demand(person.rest == 0, :wrong_minutes_kept)
  if person.booking is some(booked) { @demand(until == booked.span.ends, :booking_not_honored) }
  seat.until = until
  person.forget_warning()
}

fn Referee.see_warning(edit self, edit person: Person, until: Minute, now: Int) {
  @demand(until == person.seat?.until, :minutes_taken)
  person.warned_at = person.warned_at else now
}

fn Referee.see_end_of_part(edit self, edit person: Person, now: Int) {
  @demand(now == person.seat?.until, :minutes_taken)
  @demand(person.rest > 0, :wrong_minutes_kept)
  @demand(person.warned_at is some(at) and now - at >= warning, :short_warning)
  person.lose_desk(now)
}

fn Referee.see_kept_minutes(edit self, edit person: Person, minutes: Int, now: Int) {
  if person.booking.take() is some(booked) {
    @demand(@is_broken(booked.desk, now), :booking_not_honored)
    person.kept = booked.span.ends - now
    person.minutes_from = booked
    person.failed_at = now
  }

  @demand(person.kept == minutes, :wrong_minutes_kept)
}

fn Referee.see_sign_out(edit self, edit person: Person, patron: Size, reason: Reason, now: Int) {
  if person.seat is some(seat) and @minutes_to_limit(reason, patron, now) == warning {
    @minute.left_before_limit.push(seat.desk)
  } else {
    @minute.sent_home.push(patron)
  }

  @demand(person.minutes_warned >= warning, :short_warning)
  if person.seat is some(seat) {
    @demand(now == seat.until, :minutes_taken)
    @demand(person.rest == 0, :wrong_minutes_kept)
    @see_reason(reason, patron, seat.desk, now)
  } else {
    @demand(person.kept == 0, :wrong_minutes_kept)
  }

  person.go_home()
}

fn Referee.minutes_to_limit(self, reason: Reason, patron: Size, now: Int) -> Int? {
  match reason {
    :daily_limit => @spare_minutes(patron, now)
    :closing => @day.hours.ends - now
    else => none
  }
}

// The reason that's given for a sign-out has to be true, or about to be.
fn Referee.see_reason(edit self, reason: Reason, patron: Size, desk: Size, now: Int) {
  match reason {
    :someone_waiting => @minute.given_up_for_others.push(desk)
    :desk_booked => @demand(@is_booking_due(desk, now), :needless_sign_out)
    :daily_limit => @demand(@spare_minutes(patron, now) <= warning, :needless_sign_out)
    :closing => @demand(now + warning >= @day.hours.ends, :needless_sign_out)
    :nothing_to_keep => @demand(false, :needless_sign_out)
  }
}

fn Referee.see_turning_away(edit self, edit person: Person, patron: Size, now: Int) {
  @demand(@spare_minutes(patron, now) < warning, :desk_left_empty)
  @see_departure(edit person)
}

fn Referee.see_departure(edit self, edit person: Person) {
  @demand(person.booking is none, :booking_not_honored)
  person.go_home()
}

fn Referee.see_desk_freed(edit self, person: Person, patron: Size) {
  @minute.freed.push(person.seat?.desk else panic("only someone who has a desk can free it"))
  @demand(not @day.patrons[patron].needs_accessible, :wrongful_move)
}

fn Referee.see_move(edit self, edit person: Person, seat: Seat, now: Int) {
  @demand(not @is_booked_before(seat.desk, seat.until, now), :booking_not_honored)
  if person.seat is some(left) {
    @demand(seat.until >= left.until, :minutes_taken)
    @demand(person.rest == 0 and now >= person.booked_until, :wrongful_move)
    if @minute.freed.has(left.desk) {
      @demand(seat.until == left.until, :wrongful_move)
    } else {
      @demand(now == left.until, :wrongful_move)
      if not @is_booking_due(left.desk, now) { @minute.given_up_for_others.push(left.desk) }
      @see_reprieve(edit person, seat, now)
    }
  } else {
    // Their terminal failed just as their time was up.
    @demand(person.kept == 0 and person.failed_at == now, :wrongful_move)
    person = Person { ..person, is_waiting: false, kept: none }
    @see_reprieve(edit person, seat, now)
  }

  @minute.moved_to.push(seat.desk)
  person.seat = seat
}

// A move in place of a sign-out brings a few more minutes, with a warning of their own.
fn Referee.see_reprieve(edit self, edit person: Person, seat: Seat, now: Int) {
  @demand(now + warning <= seat.until <= now + extension, :wrongful_move)
  person.forget_warning()
}

fn Referee.see_lapse(edit self, patron: Size, now: Int) {
  is_unclaimed = @day.patrons[patron].bookings.any(booking => {
    booking.span.starts + hold == now and not @claimed.has(booking)
  })

  @demand(is_unclaimed, :booking_not_honored)
}

// Judges how the minute's decisions have left everyone, and then lets the minute pass.
fn Referee.end_minute(edit self, now: Int) {
  @check_desks_given_up(now)
  for patron in 0..@people.size { @check_session(patron, now) }
  for patron in 0..@people.size { @check_wait(patron, now) }

  for edit person in @people {
    if person.seat is none { continue }
    person.minutes_used += 1
    if person.warned_at is not none { person.minutes_warned += 1 }
  }

  @minute = Tally {}
}

// Nobody left a desk for nothing.
fn Referee.check_desks_given_up(edit self, now: Int) {
  minute = copy @minute
  @demand(minute.given_up_for_others.all(desk => @occupant(desk) is not none), :needless_sign_out)
  @demand(minute.freed.all(desk => @is_used_for_need(desk)), :wrongful_move)
  @demand(
    minute.sent_home.all(patron => not @could_stay(patron, now)),
    :signed_out_beside_spare_desk,
  )

  // Rule 4 lets a warning stand for a limit that's five minutes off, if nobody wants the desk.
  @demand(not minute.left_before_limit.any(desk => minute.given_out.has(desk)), :wrong_reason)
}

// A patron who's at a desk has every right to be there.
fn Referee.check_session(edit self, patron: Size, now: Int) {
  person = copy @people[patron]
  seat = person.seat else return
  @demand(@occupant(seat.desk) == patron and @suits(patron, seat.desk, now), :unsuitable_desk)
  @demand(now < seat.until <= @day.hours.ends, :overstay)
  @demand(person.minutes_used < daily_limit, :over_daily_limit)
  @demand(
    person.rest == 0 or not @is_booked_before(seat.desk, seat.until, now),
    :booking_not_honored,
  )

  // If their booking has just started under them, they've been granted all of it.
  booked = person.booking else return
  @demand(seat.desk == booked.desk and seat.until >= booked.span.ends, :booking_not_honored)
  @people[patron] = Person {
    ..person,
    booking: none,
    booked_until: booked.span.ends,
    minutes_from: booked,
  }
}

// A patron who has no desk couldn't have had one.
fn Referee.check_wait(edit self, patron: Size, now: Int) {
  person = copy @people[patron]
  if person.seat is not none { return }
  if person.is_waiting and person.own_desk(now) is some(desk) and @could_resume(patron, desk, now) {
    @demand(
      not @minute.given_out.has(desk) and not @minute.moved_to.has(desk),
      :booked_desk_given_away,
    )
  }

  if person.booking is some(booked) {
    @demand(now < booked.span.starts, :booking_not_honored)
  } else if person.is_waiting and now + warning <= @day.hours.ends {
    for desk in 0..@day.desks.size {
      if @suits(patron, desk, now) { @check_desk_missed(patron, desk, now) }
    }
  }
}

// A desk that a waiting patron could use is booked, or is with someone who has a better right to
// it.
fn Referee.check_desk_missed(edit self, patron: Size, desk: Size, now: Int) {
  Person { kept, failed_at, .. } = @people[patron]
  @demand(kept is none or not @minute.given_to_walk_ins.has(desk), :replacement_passed_over)
  if @is_booked_before(desk, now + min(kept else shortest_gap, shortest_gap), now) { return }

  @demand(@occupant(desk) is not none, :desk_left_empty)
  @demand(not @minute.moved_to.has(desk), :wrongful_move)
  if @day.patrons[patron].needs_accessible {
    @demand(not @could_be_freed(desk, now), :accessible_desk_not_freed)
  }

  if kept is not none and @minute.replacements.get(desk) is some(other_failed_at) {
    @demand(other_failed_at <= failed_at, :replacement_out_of_turn)
  }
}

fn Referee.occupant(self, desk: Size) -> Size? {
  @people.find_where(person => person.seat?.desk == desk)
}

fn Referee.is_used_for_need(self, desk: Size) -> Bool {
  @occupant(desk) is some(patron) and @day.patrons[patron].needs_accessible
}

fn Referee.spare_desks(self, now: Int) -> List<Int> {
  List.filled_by(@day.desks.size, desk => desk).filter(desk => {
    @occupant(desk) is none
      and not @is_broken(desk, now)
      and not @is_booked_before(desk, now + shortest_gap, now)
  })
}

fn Referee.could_stay(self, patron: Size, now: Int) -> Bool {
  @spare_minutes(patron, now) >= warning
    and now + warning <= @day.hours.ends
    and @spare_desks(now).any(desk => @suits(patron, desk, now))
}

// Whether a patron who keeps minutes could have all of them at this desk, or a part.
fn Referee.could_resume(self, patron: Size, desk: Size, now: Int) -> Bool {
  until = @needs_until(patron, now) else return false
  @suits(patron, desk, now) and not @is_booked_before(desk, until, now)
}

// Returns how long a desk has to be free if a patron who keeps minutes is to sit down then. It's
// none if closing is too near for the rest of their warning.
fn Referee.needs_until(self, patron: Size, at: Int) -> Int? {
  person = @people[patron]
  until = min(at + min(try person.kept, shortest_gap), @day.hours.ends)
  if until - at >= max(warning - person.minutes_warned, 1) { until } else { none }
}

// Whether this desk's occupant could just as well be at an ordinary one that stands empty.
fn Referee.could_be_freed(self, desk: Size, now: Int) -> Bool {
  patron = @occupant(desk) else return false
  Person { seat, rest, booked_until, .. } = @people[patron]
  until = seat?.until else panic("they're at this desk")
  if @day.patrons[patron].needs_accessible or rest > 0 or now < booked_until { return false }
  @spare_desks(now).any(spare => {
    not @day.desks[spare].is_accessible and not @is_booked_before(spare, until, now)
  })
}

fn Referee.taken_bookings(self, desk: Size, now: Int) -> List<Booking> {
  @day.desks[desk].bookings.filter(booking => @is_taken(booking, now))
}

// Whether a booking still holds its desk, when the latest minute that the scheduler has decided is
// `decided`. One that has begun only does until its patron comes for it, or it lapses.
fn Referee.still_holds(self, booking: Booking, decided: Int) -> Bool {
  starts = booking.span.starts
  decided < starts or (decided < starts + hold and not @claimed.has(booking))
}

// Whether a booking holds the desk at any time before `until`, after this minute's decisions.
fn Referee.is_booked_before(self, desk: Size, until: Int, now: Int) -> Bool {
  @taken_bookings(desk, now)
    .any(booking => booking.span.starts < until and @still_holds(booking, now))
}

// Whether a booking is a reason to leave the desk now. It has to start now, or within a warning.
fn Referee.is_booking_due(self, desk: Size, now: Int) -> Bool {
  @taken_bookings(desk, now).any(booking => now <= booking.span.starts <= now + warning)
}

fn Referee.next_booking(self, desk: Size, now: Int) -> Int? {
  @taken_bookings(desk, now).map(booking => Int(booking.span.starts)).filter(at => at > now).min()
}

fn Referee.is_broken(self, desk: Size, now: Int) -> Bool {
  @day.desks[desk].faults.any(fault => fault.starts <= now < fault.ends)
}

fn Referee.suits(self, patron: Size, desk: Size, now: Int) -> Bool {
  not @is_broken(desk, now)
    and (@day.desks[desk].is_accessible or not @day.patrons[patron].needs_accessible)
}

// Minutes are only set aside for a booking that its patron could still come back for.
fn Referee.spare_minutes(self, patron: Size, now: Int) -> Int {
  ahead = @day.patrons[patron].bookings.filter(
    booking => @is_taken(booking, now)
      and now < booking.span.starts + hold
      and not @claimed.has(booking)
  )
  daily_limit
    - @people[patron].minutes_used
    - ahead.sum(booking => booking.span.ends - booking.span.starts)
}

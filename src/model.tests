// A slow, plain copy of the new scheduler, written from README.md and NOTES.md. The referee in
// rules.tests looks for harm, and this pins every other choice. It has its own numbers and records,
// works everything out afresh, and has to stay apart from the code that it checks.
import ./clock { Minute }
import ./day { Booking, Day }
import ./events { Decision, Event, Happening, Notice, Reason, Scheduler, Seat }
import ./helpers { Desks, Patrons, booked_up_day, play_new, rough_day, short_notice_day }
import ./invent
import ./simulation

type Want = any_desk | booked(Booking) | replacement(minutes: Int, minutes_warned: Int)
type Ticket { patron: Size, want: Want }

type Sitting {
  patron: Size,
  desk: Size,
  ends: Int,
  minutes_warned: Int = 0,
  is_warned: Bool = false,
  still_owed: Int = 0,  // after a part
  booking_ends: Int = 0,
}

type Model {
  day: Day,
  bookings: List<Booking>,  // those that it knows of, and that haven't been used or lapsed
  minutes_used: List<Int>,  // by patron
  used_bookings: List<Booking> = [],  // by patrons who haven't arrived again since
  now: Int = 0,
  line: List<Ticket> = [],
  sittings: List<Sitting> = [],
  out_of_time: List<(Sitting, Reason)> = [],  // this minute
  decisions: List<Decision> = [],
}

Model is Scheduler {
  fn step(edit self, now: Minute, happenings: [Happening]) -> List<Decision> {
    @now = now
    for happening in happenings { @hear(happening) }
    @stay_for_bookings()
    @finish_parts()
    @check_bookings()

    for ticket in copy @line {
      if ticket.want is :any_desk and @spare_minutes(ticket.patron) < 5 {
        @line.retain(other => other != ticket)
        @say(ticket.patron, :turned_away)
      }
    }

    for desk in 0..@day.desks.size {
      if @line.any(
        ticket => @is_own_desk(ticket, desk, now) and @sitting_for(ticket, desk, now) is not none
      ) {
        @seat_next(desk)
      }
    }

    for ticket in copy @line {
      if ticket.want is :replacement(_, _) { @seat_at_best_desk(ticket) }
    }

    for desk in @desks_by_preference() { @seat_next(desk) }

    for sitting in @last_minutes().filter(sitting => sitting.ends == now) {
      @judge(sitting, @whose_turn(@line, sitting.desk, now) is not none)
      @seat_next(sitting.desk)
    }

    for desk in @desks_by_preference() { @free_for_need(desk) }
    @move_or_send_home()

    var line = copy @line
    for sitting in @last_minutes() {
      turn = @whose_turn(line, sitting.desk, sitting.ends)
      if turn is some(place) { _ = line.remove(place) }
      @judge(sitting, turn is not none)
    }

    for edit sitting in @sittings {
      @minutes_used[sitting.patron] += 1
      if sitting.is_warned { sitting.minutes_warned += 1 }
    }

    replace(edit @decisions, [])
  }
}

fn Model.say(edit self, patron: Size, event: Event) { @decisions.push(Decision { patron, event }) }

fn Model.hear(edit self, happening: Happening) {
  match happening {
    :arrives(request) => {
      @used_bookings.retain(booking => booking.patron != request.patron)
      if request.booking is some(booking) and @bookings.has(booking) {
        @line.push(Ticket { patron: request.patron, want: :booked(booking) })
      } else {
        @line.push(Ticket { patron: request.patron, want: :any_desk })
      }
    }
    :finishes(desk) => @sittings.retain(sitting => sitting.desk != desk)
    :gives_up(patron) => @line.retain(ticket => ticket.patron != patron)
    :breaks(desk) => if @sittings.find_where(sitting => sitting.desk == desk) is some(index) {
      sitting = @sittings.remove(index)
      Sitting { patron, ends, minutes_warned, still_owed, .. } = sitting
      if ends == @now and still_owed == 0 {
        @out_of_time.push((sitting, :nothing_to_keep))
      } else {
        @owe(patron, ends - @now + still_owed, minutes_warned)
      }
    }
    :is_repaired(_) => {}
    :books(booking) => if @is_broken(booking.desk)
        or @is_in_the_way(booking)
        or @is_too_long(booking)
        or @jumps_the_line(booking) {
      @say(booking.patron, :booking_declined(booking.span.starts))
    } else {
      @bookings.push(booking)
    }
  }
}

fn Model.is_in_the_way(self, booking: Booking) -> Bool {
  @sittings
    .filter(sitting => sitting.desk == booking.desk and booking.span.starts < sitting.ends)
    .any(sitting => sitting.patron != booking.patron or sitting.still_owed > 0)
}

fn Model.jumps_the_line(self, booking: Booking) -> Bool {
  desk = booking.desk
  at = @sittings.first_where(sitting => sitting.desk == desk)?.ends else @now
  without = Model { ..self, bookings: @bookings.filter(other => at < other.span.ends) }
  taken = Model { ..self, bookings: (@bookings + [booking]).filter(other => at < other.span.ends) }
  @line.any(ticket => {
    ticket.want is :replacement(_, _)
      and ticket.patron != booking.patron
      and without.sitting_for(ticket, desk, at) is not none
      and taken.sitting_for(ticket, desk, at) is none
  })
}

fn Model.is_too_long(self, booking: Booking) -> Bool {
  patron = booking.patron
  var minutes = @minutes_used[patron]
  for sitting in @sittings {
    if sitting.patron == patron { minutes += sitting.ends - @now + sitting.still_owed }
  }

  for ticket in @line {
    if ticket.patron == patron and ticket.want is :replacement(kept, _) { minutes += kept }
  }

  for each in @bookings + [booking] {
    if each.patron == patron { minutes += each.span.ends - each.span.starts }
  }

  minutes > 120
}

fn Model.owe(edit self, patron: Size, minutes: Int, minutes_warned: Int) {
  @line.push(Ticket { patron, want: :replacement(minutes, minutes_warned) })
  @say(patron, :keeps(minutes))
}

fn Model.stay_for_bookings(edit self) {
  for index, Sitting { patron, desk, ends, still_owed, .. } in copy @sittings {
    for booking in copy @bookings {
      if (booking.patron, booking.desk, booking.span.starts, still_owed)
          != (patron, desk, @now, 0) {
        continue
      }

      @use_booking(booking)
      if ends < booking.span.ends {
        @sittings[index] = Sitting { patron, desk, ends: booking.span.ends }
        @say(patron, :extended(booking.span.ends))
      }

      @sittings[index].booking_ends = booking.span.ends
    }
  }
}

fn Model.finish_parts(edit self) {
  for sitting in @sittings.sorted_by(sitting => sitting.desk) {
    if sitting.ends == @now and sitting.still_owed > 0 {
      @sittings.retain(other => other != sitting)
      @say(sitting.patron, :leaves_for_booking)
      @owe(sitting.patron, sitting.still_owed, sitting.minutes_warned)
    }
  }
}

fn Model.check_bookings(edit self) {
  for booking in copy @bookings {
    has_come = @line.any(ticket => ticket.want == :booked(booking))
    if @now == booking.span.starts + 10 and not has_come {
      @bookings.retain(other => other != booking)
      @say(booking.patron, :booking_lapsed)
    }
  }

  for ticket in copy @line {
    if ticket.want is :booked(booking)
        and @now >= booking.span.starts
        and @is_broken(booking.desk) {
      @use_booking(booking)
      @line.retain(other => other != ticket)
      @owe(ticket.patron, booking.span.ends - @now, 0)
    }
  }
}

fn Model.use_booking(edit self, booking: Booking) {
  @bookings.retain(other => other != booking)
  @used_bookings.push(booking)
}

// Whether this patron has had a booking of the desk on this visit, and it's still running then.
fn Model.is_own_desk(self, ticket: Ticket, desk: Size, at: Int) -> Bool {
  @used_bookings.any(booking => {
    (booking.patron, booking.desk) == (ticket.patron, desk) and at < booking.span.ends
  })
}

fn Model.is_broken(self, desk: Size) -> Bool {
  @day.desks[desk].faults.any(fault => fault.starts <= @now < fault.ends)
}

fn Model.next_booking(self, desk: Size) -> Int? {
  @bookings.filter(booking => booking.desk == desk).map(booking => Int(booking.span.starts)).min()
}

// The daily minutes that haven't been used, or set aside for a booking that could still be claimed.
fn Model.spare_minutes(self, patron: Size) -> Int {
  booked = @bookings.filter(booking => booking.patron == patron and @now < booking.span.starts + 10)
  120 - @minutes_used[patron] - booked.sum(booking => booking.span.ends - booking.span.starts)
}

fn Model.desks_by_preference(self) -> List<Int> {
  List.filled_by(@day.desks.size, desk => desk).sorted_by(desk => {
    short_by = max(@now + 30 - (@next_booking(desk) else @day.hours.ends), 0)
    (@day.desks[desk].is_accessible, short_by)
  })
}

// Returns the session that a patron would have if they sat down at this desk at that time.
fn Model.sitting_for(self, ticket: Ticket, desk: Size, at: Int) -> Sitting? {
  patron = ticket.patron
  if @day.patrons[patron].needs_accessible and not @day.desks[desk].is_accessible { return none }
  booked_from = @next_booking(desk) else 9999
  var sitting = Sitting { patron, desk, ends: at }
  match ticket.want {
    :booked(booking) => if booking.desk == desk and at >= booking.span.starts {
      sitting = Sitting { ..sitting, ends: booking.span.ends, booking_ends: booking.span.ends }
    }
    :replacement(minutes, minutes_warned) => if at + minutes <= booked_from {
      sitting = Sitting { ..sitting, ends: at + minutes, minutes_warned }
    } else if at + 15 <= booked_from {
      still_owed = at + minutes - booked_from
      sitting = Sitting { ..sitting, ends: booked_from, minutes_warned, still_owed }
    }
    :any_desk => if at + 15 <= booked_from {
      sitting.ends = min(at + min(30, @spare_minutes(patron)), booked_from)
    }
  }

  sitting.ends = min(sitting.ends, @day.hours.ends)
  if sitting.ends - at >= max(5 - sitting.minutes_warned, 1) { sitting } else { none }
}

fn Model.whose_turn(self, line: [Ticket], desk: Size, at: Int) -> Size? {
  places = List.filled_by(line.size, place => place)
  places.filter(place => @sitting_for(line[place], desk, at) is not none).min_by(place => {
    Ticket { patron, want } = line[place]
    rank = if @is_own_desk(line[place], desk, at) {
      0
    } else if want is :replacement(_, _) {
      1
    } else if @day.patrons[patron].needs_accessible {
      2
    } else {
      3
    }

    (rank, place)
  })
}

fn Model.is_empty(self, desk: Size) -> Bool {
  not @is_broken(desk) and @sittings.all(sitting => sitting.desk != desk)
}

fn Model.seat_at_best_desk(edit self, ticket: Ticket) {
  desks = @desks_by_preference().filter(desk => @is_empty(desk))
  choices = desks.filter_map(desk => @sitting_for(ticket, desk, @now))
  best = choices.min_by(sitting => sitting.still_owed > 0) else return
  @seat(ticket, best)
}

fn Model.seat_next(edit self, desk: Size) {
  if not @is_empty(desk) { return }
  place = @whose_turn(@line, desk, @now) else return
  ticket = @line[place]
  @seat(ticket, @sitting_for(ticket, desk, @now) else panic("it was their turn"))
}

fn Model.seat(edit self, ticket: Ticket, sitting: Sitting) {
  @line.retain(other => other != ticket)
  if ticket.want is :booked(booking) { @use_booking(booking) }
  @sittings.push(sitting)
  @say(ticket.patron, :seated(Seat { desk: sitting.desk, until: sitting.ends }))
}

fn Model.spare_desks(self) -> List<Int> {
  @desks_by_preference()
    .filter(desk => @is_empty(desk) and @now + 15 <= (@next_booking(desk) else 9999))
}

fn Model.free_for_need(edit self, desk: Size) {
  if not @day.desks[desk].is_accessible { return }
  index = @sittings.find_where(sitting => sitting.desk == desk) else return
  Sitting { patron, ends, still_owed, booking_ends, .. } = @sittings[index]
  if @day.patrons[patron].needs_accessible or still_owed > 0 or @now < booking_ends { return }
  with_need = @line.filter(ticket => @day.patrons[ticket.patron].needs_accessible)
  if @whose_turn(with_need, desk, @now) is none { return }

  ordinary = @spare_desks().filter(spare => not @day.desks[spare].is_accessible)
  with_room = ordinary.filter(spare => ends <= (@next_booking(spare) else 9999))
  if with_room.is_empty() { return }
  @sittings[index].desk = with_room[0]
  @say(patron, :frees_accessible_desk)
  @say(patron, :moved(Seat { desk: with_room[0], until: ends }))
  @seat_next(desk)
}

fn Model.move_or_send_home(edit self) {
  in_order = replace(edit @out_of_time, []).sorted_by(((sitting, _)) => {
    rank = if @day.patrons[sitting.patron].needs_accessible { 1 } else { 2 }
    (rank, @minutes_used[sitting.patron], sitting.desk)
  })

  for (Sitting { patron, .. }, reason) in in_order {
    minutes = min(10, min(@spare_minutes(patron), @day.hours.ends - @now))
    desks = @spare_desks()
      .filter(desk => @day.desks[desk].is_accessible or not @day.patrons[patron].needs_accessible)

    if reason is :desk_booked | :someone_waiting | :nothing_to_keep
        and minutes >= 5
        and not desks.is_empty() {
      @sittings.push(Sitting { patron, desk: desks[0], ends: @now + minutes })
      @say(patron, :moved(Seat { desk: desks[0], until: @now + minutes }))
    } else {
      @say(patron, :signed_out(reason))
    }
  }
}

// Returns what's going to stop this session at the latest, and when.
fn Model.latest_end(self, sitting: Sitting) -> (Int, Reason) {
  limits = [
    (Int(@day.hours.ends), Reason.closing),
    (@now + @spare_minutes(sitting.patron), Reason.daily_limit),
    (@next_booking(sitting.desk) else 9999, Reason.desk_booked),
  ]

  limits.min_by(((at, _)) => at) else panic("there are three")
}

fn Model.could_go_on(self, sitting: Sitting) -> Bool {
  @latest_end(sitting).0 > max(sitting.ends, @now + 5)
}

// Returns the sessions that are in their last five minutes, with the first to make way first.
fn Model.last_minutes(self) -> List<Sitting> {
  @sittings.filter(sitting => sitting.ends <= @now + 5).sorted_by(sitting => {
    is_accessible = @day.desks[sitting.desk].is_accessible
    (
      sitting.ends,
      @could_go_on(sitting),
      is_accessible,
      -@minutes_used[sitting.patron],
      sitting.desk,
    )
  })
}

fn Model.judge(edit self, sitting: Sitting, is_needed: Bool) {
  Sitting { patron, desk, ends, booking_ends, .. } = sitting
  (latest, obstacle) = @latest_end(sitting)
  could_go_on = @could_go_on(sitting)
  reason = if could_go_on { Reason.someone_waiting } else { obstacle }
  @sittings.retain(other => other.desk != desk)
  if could_go_on and not is_needed {
    @sittings.push(Sitting { patron, desk, ends: min(ends + 10, latest), booking_ends })
    @say(patron, :extended(min(ends + 10, latest)))
  } else if ends == @now {
    makes_way = is_needed and obstacle != :desk_booked and latest == @now + 5
    @out_of_time.push((sitting, if makes_way { :someone_waiting } else { reason }))
  } else {
    @sittings.push(Sitting { ..sitting, is_warned: true })
    if not sitting.is_warned { @say(patron, :warned(Notice { until: ends, reason })) }
  }
}

fn expect_same_as_model(day: Day) {
  var model = Model {
    day,
    bookings: day.bookings().filter(booking => booking.made is none),
    minutes_used: List.filled(day.patrons.size, 0),
  }

  expected = simulation.play(day, edit model)
  for patron, story in play_new(day).stories { expect story.entries == expected[patron].entries }
}

test "the new scheduler agrees with a plain one on rough days" {
  set_time_limit(120s)
  day = rough_day(each(0..200), beat: each(1, 10))
  expect_same_as_model(day)
}

test "the new scheduler agrees with a plain one when kept minutes seldom fit" {
  set_time_limit(120s)
  day = booked_up_day(each(0..100), beat: each(1, 5))
  expect_same_as_model(day)
}

test "the new scheduler agrees with a plain one when bookings are made during the day" {
  set_time_limit(120s)
  day = short_notice_day(each(0..150), beat: each(1, 5))
  expect_same_as_model(day)
}

test "the new scheduler agrees with a plain one on invented days" (
  seed: Int,
  desks: Desks,
  patrons: Patrons,
) {
  set_time_limit(120s)
  day = invent.day(seed, desks, patrons)
  expect_same_as_model(day)
}

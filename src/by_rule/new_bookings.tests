// Which of the bookings that are made during the day are taken (rules 1 and 9).
import /src/helpers { morning, play_new }

test "a booking is declined if its desk is out of order, after that minute's faults and repairs" {
  (made, told) = each(
    ("09:19", "10:10 booking lapses"),
    ("09:20", "09:20 booking declined"),
    ("09:29", "09:29 booking declined"),
    ("09:30", "10:10 booking lapses"),
  )

  played =
    play_new(morning(["desk 1", "fault 1 09:20-09:30", "booking Ben 1 10:00-10:30 made {made}"]))

  expect played.of("Ben") == [told]
}

test "a booking can have just the daily minutes that aren't used, granted, kept or set aside" {
  // Ben is granted 30 minutes. He waits with 25 of them from 09:05, has 15 as a part from 09:15,
  // and waits with the rest from 09:30. He has also booked 15.
  made = each("09:01", "09:05", "09:10", "09:20", "09:30", "09:31")
  (ends, is_declined) = each(("11:15", false), ("11:16", true))
  played = play_new(morning([
    "desk 1",
    "desk 2",
    "desk 3",
    "fault 1 09:05-12:00",
    "fault 2 09:02-09:15",
    "booking Cy 2 09:30-09:45",
    "booking Di 3 09:00-09:50",
    "booking Ben 3 11:45-12:00",
    "booking Ben 3 10:00-{ends} made {made}",
    "visit Ben 09:00 needs 90 waits 30",
    "visit Di 09:00 needs 50 waits 5 booked 09:00",
  ]))

  expect played.of("Ben").has("09:30 keeps 10 minutes and goes first")
  expect played.of("Ben").has("{made} booking declined") == is_declined
}

test "a patron who has left during a part keeps nothing that a booking has to leave room for" {
  played = play_new(morning([
    "desk 1",
    "fault 1 09:05-09:15",
    "booking Cy 1 09:30-09:45",
    "booking Ben 1 10:00-11:50 made 09:20",
    "visit Ben 09:00 needs 10 waits 30",
  ]))

  expect played.of("Ben", from: "09:20") == ["09:20 finishes", "10:10 booking lapses"]
}

test "a walk-in who books while they're waiting has that much less to spend" {
  (ends, told) = each(
    ("11:45", "09:20 gets desk 1 until 09:35"),
    ("11:55", "09:20 gets desk 1 until 09:25"),
    ("11:56", "09:10 turned away: daily minutes used up"),
  )

  played = play_new(morning([
    "desk 1",
    "booking Ben 1 10:00-{ends} made 09:10",
    "visit Cy 09:00 needs 20 waits 5",
    "visit Ben 09:05 needs 90 waits 30",
  ]))

  expect played.of("Ben", from: "09:06").first() == told
}

test "a booking is declined if another patron has been granted its first minute" {
  played = play_new(morning([
    "desk 1",
    "desk 2",
    "booking Cy 1 09:29-10:00 made 09:10",
    "visit Ben 09:00 needs 35 waits 5",
    "visit Cy 09:29 needs 9 waits 5 booked 09:29",
  ]))

  expect played.of("Ben", from: "09:01") == ["09:25 extended until 09:40", "09:35 finishes"]
  expect played.of("Cy").first_items(3)
    == ["09:10 booking declined", "09:29 arrives", "09:29 gets desk 2 until 09:59"]
}

test "a booking for the end of a session is taken until the session has been extended" {
  (made, bens_last, cys_seat) = each(
    ("09:25", "09:30 signed out: the desk is booked", "09:30 gets desk 1 until 10:00"),
    ("09:26", "09:40 signed out: someone is waiting", "09:40 gets desk 1 until 10:10"),
  )

  played = play_new(morning([
    "desk 1",
    "booking Cy 1 09:30-10:00 made {made}",
    "visit Ben 09:00 needs 90 waits 5",
    "visit Cy 09:30 needs 9 waits 30 booked 09:30",
  ]))

  expect played.of("Ben").last() == bens_last
  expect played.of("Cy").has(cys_seat)
}

test "a booking that's made as it starts gets a desk that's given up in that minute" {
  played = play_new(morning([
    "desk 1",
    "booking Cy 1 09:30-10:00 made 09:30",
    "visit Ben 09:00 needs {each(30, 90)} waits 5",
    "visit Di 09:10 needs 9 waits 60",
    "visit Cy 09:30 needs 9 waits 5 booked 09:30",
  ]))

  expect played.of("Cy") == ["09:30 arrives", "09:30 gets desk 1 until 10:00", "09:39 finishes"]
}

test "a booking is declined if a part would run into it, even the patron's own" {
  played = play_new(morning([
    "desk 1",
    "fault 1 09:01-09:05",
    "booking Di 1 09:30-09:45",
    "booking {each("Ben", "Cy")} 1 09:15-09:30 made 09:10",
    "visit Ben 09:00 needs 90 waits 30",
  ]))

  expect (played.of("Ben") + played.of("Cy")).has("09:10 booking declined")
  expect played.of("Ben", from: "09:11").first_items(3) == [
    "09:25 warned: ends 09:30, the desk is booked",
    "09:30 leaves the desk for a booking",
    "09:30 keeps 4 minutes and goes first",
  ]
}

test "a declined booking is told before a lapse or kept minutes, and can't have what lapses then" {
  played = play_new(morning([
    "desk 1",
    "desk 2",
    "fault 1 10:10-12:00",
    "booking Ben 2 10:00-10:30",
    "booking Ben 2 10:45-12:00 made 10:10",
    "visit Ben 09:59 needs 90 waits 5",
  ]))

  expect played.of("Ben", from: "10:10").first_items(4) == [
    "10:10 terminal fails",
    "10:10 booking declined",
    "10:10 booking lapses",
    "10:10 keeps 19 minutes and goes first",
  ]
}

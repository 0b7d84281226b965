// Moves in place of a sign-out (rule 7).
import /src/helpers { morning, play_new }

test "a desk isn't spare while it's held, out of order, or booked in under 15 minutes" {
  (line, outcome) = each(
    ("booking Di 2 09:45-10:30", "moves to desk 2 until 09:40"),
    ("booking Di 2 09:44-10:30", "signed out: the desk is booked"),
    ("booking Di 2 09:21-10:30", "signed out: the desk is booked"),
    ("booking Di 2 09:20-10:30", "moves to desk 2 until 09:40"),
    ("fault 2 09:30-09:31", "signed out: the desk is booked"),
    ("visit Di 09:30 needs 9 waits 5", "signed out: the desk is booked"),
  )

  played = play_new(morning([
    "desk 1",
    "desk 2",
    "booking Cy 1 09:30-10:00",
    line,
    "visit Ben 09:00 needs 90 waits 5",
  ]))

  expect played.of("Ben", from: "09:30")[0] == "09:30 {outcome}"
}

test "a desk that's given up in the same minute is spare, and a tie goes to the first desk left" {
  played = play_new(morning([
    "desk 1",
    "desk 2",
    "desk 3 accessible",
    "booking Ben 1 09:30-10:00",
    "booking Di 2 09:30-10:00",
    "booking Ada 3 10:30-12:00",
    "visit Cy 09:00 needs 90 waits 5",
    "visit Ben 09:00 needs 90 waits 5",
    "visit Ada 09:00 needs 90 waits 5",
  ]))

  expect played.of("Ada").has("09:30 signed out: daily limit")
  expect played.of("Cy").has("09:30 moves to desk 3 until 09:40")
  expect played.of("Ben").has("09:30 signed out: the desk is booked")
}

test "a move in place of a sign-out doesn't spend the minutes of a booking" {
  (booked, outcome) = each(
    ("10:40", "moves to desk 2 until 09:40"),
    ("10:37", "moves to desk 2 until 09:37"),
    ("10:35", "moves to desk 2 until 09:35"),
    ("10:34", "signed out: the desk is booked"),
  )

  played = play_new(morning([
    "desk 1",
    "desk 2",
    "booking Cy 1 09:30-10:00",
    "booking Ben 2 {booked}-12:00",
    "visit Ben 09:00 needs 90 waits 5",
  ]))

  expect played.of("Ben", from: "09:30")[0] == "09:30 {outcome}"
}

test "a patron may move again and again" {
  played = play_new(morning([
    "desk 1",
    "desk 2",
    "booking Di 1 09:30-09:45",
    "booking Cy 2 09:45-10:00",
    "visit Ben 09:00 needs 50 waits 5",
  ]))

  expect played.of("Ben", from: "09:30") == [
    "09:30 moves to desk 2 until 09:40",
    "09:35 extended until 09:45",
    "09:40 warned: ends 09:45, the desk is booked",
    "09:45 moves to desk 1 until 09:55",
    "09:50 finishes",
  ]
}

test "a move after a failure is on the usual terms, with that minute's bookings and lapses" {
  (line, outcome) = each(
    ("booking Ben 2 10:35-12:00 made 09:30", "moves to desk 2 until 09:35"),
    ("booking Ben 2 10:34-12:00 made 09:30", "signed out: no minutes were left"),
    ("booking Ben 2 09:20-10:50", "moves to desk 2 until 09:40"),
    ("visit Di 09:30 needs 9 waits 5", "signed out: no minutes were left"),
  )

  played = play_new(morning([
    "desk 1",
    "desk 2",
    "booking Cy 1 09:30-10:00",
    "fault 1 09:30-09:45",
    line,
    "visit Ben 09:00 needs 90 waits 5",
  ]))

  expect played.of("Ben").has("09:30 terminal fails")
  expect played.of("Ben").has("09:30 {outcome}")
}

test "a patron whose terminal fails as their time ends takes their usual turn for a spare desk" {
  (failing, bens_last) = each((1, "no minutes were left"), (2, "the desk is booked"))
  played = play_new(morning([
    "desk 1",
    "desk 2",
    "desk 3",
    "booking Di 1 09:30-10:00",
    "booking Ben 2 09:30-10:00",
    "fault {failing} 09:30-09:45",
    "visit Ben 09:00 needs 90 waits 5",
    "visit Cy 09:01 needs 90 waits 5",
    "fault 3 09:00-09:05",
  ]))

  expect played.of("Cy").has("09:30 moves to desk 3 until 09:40")
  expect played.of("Ben").has("09:30 signed out: {bens_last}")
}

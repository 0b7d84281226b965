// The minutes that a patron keeps when a terminal fails, and their turn for another (rule 3).
import /src/helpers { morning, play_new }

test "a patron whose terminal fails keeps the unused minutes, and goes first" {
  played = play_new(morning([
    "desk 1",
    "fault 1 09:12-09:15",
    "visit Ben 09:00 needs 25 waits 60",
    "visit Cy 09:05 needs 9 waits 60",
  ]))

  expect played.of("Ben", from: "09:12") == [
    "09:12 terminal fails",
    "09:12 keeps 18 minutes and goes first",
    "09:12 waits",
    "09:15 gets desk 1 until 09:33",
    "09:28 finishes",
  ]
}

test "a failure during the warning pauses it, and one at its end leaves nothing" {
  visits = "desk 1\nvisit Ben 09:00 needs 90 waits 60\nvisit Cy 09:05 needs 9 waits 60"
  expect play_new(morning([visits, "fault 1 09:28-09:40"])).of("Ben", from: "09:40") == [
    "09:40 gets desk 1 until 09:42",
    "09:40 warned: ends 09:42, someone is waiting",
    "09:42 signed out: someone is waiting",
  ]
  expect play_new(morning([visits, "fault 1 09:30-09:40"])).of("Ben", from: "09:30")
    == ["09:30 terminal fails", "09:30 signed out: no minutes were left"]
}

test "replacements go in the order in which the terminals failed" {
  played = play_new(morning([
    "desk 1",
    "desk 2",
    "desk 3",
    "fault 2 09:05-09:20",
    "fault 3 09:06-09:22",
    "fault 1 09:07-09:21",
    "visit Ben 09:00 needs 90 waits 60",
    "visit Cy 09:00 needs 90 waits 60",
    "visit Di 09:00 needs 90 waits 60",
  ]))

  expect played.of("Cy").has("09:20 gets desk 2 until 09:45")
  expect played.of("Di").has("09:21 gets desk 1 until 09:45")
  expect played.of("Ben").has("09:22 gets desk 3 until 09:45")
}

test "nobody is steered to one desk so that a later patron fits another" {
  played = play_new(morning([
    "desk 1",
    "desk 2",
    "booking Di 2 09:50-10:30",
    "fault 1 09:20-09:30",
    "fault 2 09:21-09:30",
    "visit Ben 09:00 needs 90 waits 60",
    "visit Cy 09:19 needs 90 waits 60",
  ]))

  expect played.of("Ben").has("09:30 gets desk 1 until 09:40")
  expect played.of("Cy").has("09:30 gets desk 2 until 09:50")
  expect played.of("Cy").has("09:50 keeps 8 minutes and goes first")
}

test "a booking at a broken desk moves to another that suits" {
  played = play_new(morning([
    "desk 1 accessible",
    "desk 2",
    "desk 3 accessible",
    "fault 1 09:00-12:00",
    "booking Ada 1 10:00-10:45",
    "visit Ada 09:55 needs 9 waits 5 booked 10:00",
  ]))

  expect played.of("Ada", from: "10:00")
    == ["10:00 keeps 45 minutes and goes first", "10:00 gets desk 3 until 10:45", "10:09 finishes"]
}

test "a patron whose booked desk is out of order keeps the rest of the booking" {
  (arrives, kept) = each(
    ("09:50", "10:00 keeps 45 minutes and goes first"),
    ("10:07", "10:07 keeps 38 minutes and goes first"),
    ("10:10", "10:10 keeps 35 minutes and goes first"),
  )

  played = play_new(morning([
    "desk 1",
    "fault 1 09:00-10:20",
    "booking Ben 1 10:00-10:45",
    "visit Cy 09:40 needs 9 waits 60",
    "visit Ben {arrives} needs 9 waits 60 booked 10:00",
  ]))

  expect played.of("Ben").has(kept)
  expect played.of("Ben").last() == "10:29 finishes"
}

test "in one minute, a failure goes before the end of a part, and that before a broken booking" {
  played = play_new(morning([
    "desk 1 accessible",
    "desk 2",
    "desk 3",
    "booking Ada 1 09:00-09:30",
    "booking Di 1 09:30-10:30",
    "booking Cy 3 09:30-10:30",
    "fault 1 09:05-09:10",
    "fault 2 09:30-12:00",
    "fault 3 09:00-12:00",
    "visit Ada 09:00 needs 30 waits 60 booked 09:00",
    "visit Ben 09:10 needs 25 waits 60",
    "visit Cy 09:30 needs 5 waits 60 booked 09:30",
  ]))

  expect played.of("Ben").has("09:40 gets desk 1 until 09:50")
  expect played.of("Ada").has("09:45 gets desk 1 until 09:50")
  expect played.of("Cy").has("09:50 gets desk 1 until 10:50")
}

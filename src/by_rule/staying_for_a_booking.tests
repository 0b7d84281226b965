// A patron who's already at the desk when their booking of it starts (rule 1).
import /src/helpers { morning, play_new }

test "a patron can book minutes that they've been granted themselves, and keeps their session" {
  (needs, told) = each(
    (15, "09:20 gets desk 1 until 10:00"),
    (25, "09:25 gets desk 1 until 09:55"),
    (35, "09:20 extended until 10:00"),
  )
  played = play_new(morning([
    "desk 1",
    "booking Ben 1 09:20-10:00 made 09:10",
    "visit Ben 09:00 needs {needs} waits 5",
    "visit Ben 09:20 needs 9 waits 5 booked 09:20",
  ]))

  expect played.of("Ben").has(told)
  expect played.story("Ben").minutes_working == needs + 9
}

test "a session that already runs to the end of its patron's booking is left alone" {
  played = play_new(morning([
    "desk 1",
    "booking Ben 1 09:10-{each("09:25", "09:30")} made {each("09:05", "09:10")}",
    "visit Ben 09:00 needs 200 waits 5",
  ]))

  expect played.of("Ben", from: "09:01").first() == "09:25 extended until 09:40"
  expect played.of("Ben").last() == "11:00 signed out: daily limit"
}

test "a patron who stays for one booking after another is warned afresh for each" {
  played = play_new(morning([
    "desk 1",
    "booking Ben 1 09:30-10:00",
    "booking Ben 1 10:00-11:00",
    "visit Ben 09:00 needs 200 waits 5",
  ]))

  expect played.of("Ben", from: "09:01") == [
    "09:25 warned: ends 09:30, daily limit",
    "09:30 extended until 10:00",
    "09:55 warned: ends 10:00, daily limit",
    "10:00 extended until 11:00",
    "10:55 warned: ends 11:00, daily limit",
    "11:00 signed out: daily limit",
  ]
}

test "a patron who stays for a booking isn't moved before it ends" {
  played = play_new(morning([
    "desk 1 accessible",
    "desk 2",
    "fault 2 09:00-09:15",
    "booking Ben 1 09:10-09:25 made 09:05",
    "visit Ben 09:00 needs 90 waits 5",
    "visit Ada 09:12 needs 9 waits 30",
  ]))

  expect played.of("Ben", from: "09:01").first() == "09:25 frees an accessible desk"
}

test "a part ends for its patron's own booking too, which then lapses" {
  played = play_new(morning([
    "desk 1",
    "fault 1 09:01-09:05",
    "booking Ben 1 09:30-10:00",
    "visit Ben 09:00 needs 90 waits 30",
  ]))

  expect played.of("Ben", from: "09:30").first_items(5) == [
    "09:30 leaves the desk for a booking",
    "09:30 keeps 4 minutes and goes first",
    "09:30 waits",
    "09:40 booking lapses",
    "09:40 gets desk 1 until 09:44",
  ]
}

test "a patron whose terminal fails as their booking starts hasn't come for it" {
  played = play_new(morning([
    "desk 1",
    "booking Ben 1 09:20-10:00 made 09:10",
    "fault 1 09:20-09:21",
    "visit Ben 09:00 needs 90 waits 30",
  ]))

  expect played.of("Ben", from: "09:20").first_items(4) == [
    "09:20 terminal fails",
    "09:20 keeps 10 minutes and goes first",
    "09:20 waits",
    "09:30 booking lapses",
  ]
}

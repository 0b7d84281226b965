// Extensions, warnings, and whose session makes way for a patron who's waiting (rules 1, 2 and 4).
import /src/helpers { morning, play_new }

test "with nobody waiting, a patron stays until the daily minutes run out" {
  played = play_new(morning([
    "desk 1",
    "visit Ben 09:00 needs 200 waits 5",
    "visit Ben 11:30 needs 9 waits 5",
  ]))

  expect played.of("Ben", from: "10:45") == [
    "10:45 extended until 11:00",
    "10:55 warned: ends 11:00, daily limit",
    "11:00 signed out: daily limit",
    "11:30 arrives",
    "11:30 turned away: daily minutes used up",
  ]
}

test "an extension is kept, even though someone is now waiting" {
  played = play_new(morning([
    "desk 1",
    "visit Ben 09:00 needs 90 waits 5",
    "visit Cy 09:31 needs 9 waits 30",
  ]))

  expect played.of("Ben", from: "09:25") == [
    "09:25 extended until 09:40",
    "09:35 warned: ends 09:40, someone is waiting",
    "09:40 signed out: someone is waiting",
  ]
  expect played.of("Cy").has("09:40 gets desk 1 until 10:10")
}

test "a warning is withdrawn when the patron who was waiting leaves" {
  played = play_new(morning([
    "desk 1",
    "visit Ben 09:00 needs 33 waits 5",
    "visit Cy 09:20 needs 9 waits 10",
  ]))

  expect played.of("Ben", from: "09:25") == [
    "09:25 warned: ends 09:30, someone is waiting",
    "09:30 extended until 09:40",
    "09:33 finishes",
  ]
}

test "a warning that's no longer needed stands if a limit is at most five minutes off" {
  (arrives, outcome) =
    each(("11:24", "11:54 extended until 12:00"), ("11:25", "11:55 signed out: closing time"))

  played = play_new(morning([
    "desk 1",
    "visit Ben {arrives} needs 90 waits 5",
    "visit Cy {arrives} needs 9 waits 30",
  ]))

  expect played.of("Ben").has(outcome)
}

test "one waiting patron ends one session, that of the day's heavier user" {
  played = play_new(morning([
    "desk 1",
    "desk 2",
    "visit Ben 09:00 needs 1 waits 5",
    "visit Cy 09:00 needs 90 waits 5",
    "visit Ben 09:10 needs 90 waits 5",
    "visit Di 09:33 needs 9 waits 30",
  ]))

  expect played.of("Ben").has("09:35 extended until 09:50")
  expect played.of("Cy").last() == "09:40 signed out: someone is waiting"
}

test "the soonest session to end makes way, even if a later one has to end anyway" {
  played = play_new(morning([
    "desk 1 accessible",
    "desk 2",
    "booking Di 2 09:31-10:00",
    "visit Ada 09:00 needs 90 waits 5",
    "visit Ben 09:01 needs 90 waits 5",
    "visit Cy 09:10 needs 9 waits 30",
  ]))

  expect played.of("Ada").last() == "09:30 signed out: someone is waiting"
  expect played.of("Cy").has("09:30 gets desk 1 until 10:00")
}

test "of sessions that end together, one that has to end anyway makes way" {
  played = play_new(morning([
    "desk 1",
    "desk 2 accessible",
    "booking Ada 2 10:30-12:00",
    "visit Ada 09:00 needs 90 waits 5",
    "visit Ben 09:00 needs 90 waits 5",
    "visit Cy 09:10 needs 9 waits 30",
  ]))

  expect played.of("Ada").has("09:30 signed out: daily limit")
  expect played.of("Ben").has("09:25 extended until 09:40")
  expect played.of("Cy").has("09:30 gets desk 2 until 10:00")
}

test "of sessions that could both go on, the one at an ordinary desk makes way" {
  played = play_new(morning([
    "desk 1 accessible",
    "desk 2",
    "visit Ada 09:00 needs 5 waits 5",
    "visit Ada 09:10 needs 90 waits 5",
    "visit Ben 09:10 needs 90 waits 5",
    "visit Cy 09:20 needs 9 waits 30",
  ]))

  expect played.of("Ada").has("09:35 extended until 09:50")
  expect played.of("Ben").last() == "09:40 signed out: someone is waiting"
}

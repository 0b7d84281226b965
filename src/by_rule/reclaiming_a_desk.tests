// A booked desk goes back to its own patron after a failure (rule 10).
import /src/helpers { morning, play_new }

test "a patron gets their booked desk back, for a part, before anyone chooses" {
  played = play_new(morning([
    "desk 1",
    "desk 2",
    "desk 3",
    "booking Ben 1 09:00-09:40",
    "booking Di 1 09:40-10:00",
    "fault 2 09:05-09:20",
    "fault 1 09:10-09:20",
    "fault 3 09:01-09:20",
    "visit Ben 09:00 needs 90 waits 30 booked 09:00",
    "visit Cy 09:00 needs 90 waits 30",
  ]))

  expect played.of("Ben").has("09:20 gets desk 1 until 09:40")
  expect played.of("Cy").has("09:20 gets desk 2 until 09:45")
}

test "minutes are still a booking's after a replacement elsewhere, but not on a later visit" {
  (needs, first) = each((90, "Ben"), (8, "Cy"))
  played = play_new(morning([
    "desk 1",
    "desk 2",
    "desk 3",
    "booking Ben 1 09:00-10:00",
    "fault 1 09:05-09:20",
    "fault 2 09:10-12:00",
    "fault 3 09:11-12:00",
    "visit Ben 09:00 needs {needs} waits 30 booked 09:00",
    "visit Cy 09:00 needs 90 waits 30",
    "visit Ben 09:09 needs 90 waits 30",
  ]))

  expect played.of("Ben").has("09:11 terminal fails")
  expect played.of(first).any(line => line.starts_with("09:20 gets desk 1"))
}

test "minutes are still a booking's after an extension" {
  played = play_new(morning([
    "desk 1",
    "desk 2",
    "booking Ben 1 09:00-09:30",
    "fault 2 09:26-12:00",
    "fault 1 09:27-09:29",
    "visit Ben 09:00 needs 90 waits 30 booked 09:00",
    "visit Cy 09:10 needs 90 waits 30",
  ]))

  expect played.of("Ben").has("09:25 extended until 09:40")
  expect played.of("Ben").has("09:29 gets desk 1 until 09:42")
}

test "a patron who stays for a booking goes first for its desk after a failure" {
  played = play_new(morning([
    "desk 1",
    "desk 2",
    "booking Ben 1 09:10-{each("09:25", "10:00")} made 09:05",
    "fault 2 09:11-12:00",
    "fault 1 09:12-09:15",
    "visit Ben 09:00 needs 90 waits 30",
    "visit Cy 09:00 needs 90 waits 30",
  ]))

  expect played.of("Ben").any(line => line.starts_with("09:15 gets desk 1"))
}

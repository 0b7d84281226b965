import ./helpers { morning, play_old }

test "a patron works until the work is done" {
  played = play_old(morning(["desk 1", "visit Ben 09:10 needs 30 waits 5"]))
  expect played.of("Ben") == [
    "09:10 arrives",
    "09:10 gets desk 1 until 09:40",
    "09:35 extended until 09:50",
    "09:40 finishes",
  ]
  expect played.story("Ben") is Story { minutes_waiting: 0, minutes_working: 30, cut_off: 0, .. }
  expect played.story("Cy") == Story {}
}

test "a patron waits until their patience runs out, or the library closes" {
  played =
    play_old(morning(["visit Ben 09:00 needs 5 waits 20", "visit Cy 11:50 needs 5 waits 20"]))

  expect played.of("Ben") == ["09:00 arrives", "09:00 waits", "09:20 gives up waiting"]
  expect played.of("Cy") == ["11:50 arrives", "11:50 waits", "12:00 still waiting at closing"]
  expect played.story("Ben").minutes_waiting == 20 and played.story("Cy").minutes_waiting == 10
}

test "being early for a booking tries nobody's patience" {
  played = play_old(morning([
    "desk 1",
    "booking Ben 1 10:00-10:30",
    "visit Ben 09:30 needs 5 waits 1 booked 10:00",
  ]))

  expect played.of("Ben", from: "10:00") == ["10:00 gets desk 1 until 10:30", "10:05 finishes"]
  expect played.story("Ben").minutes_waiting == 0
}

test "a second visit begins once the first is over" {
  played = play_old(morning([
    "desk 1",
    "visit Ben 09:05 needs 3 waits 5",
    "visit Ben 09:00 needs 10 waits 5",
  ]))

  expect played.of("Ben", from: "09:01")
    == ["09:10 finishes", "09:10 arrives", "09:10 gets desk 1 until 09:40", "09:13 finishes"]
}

test "work carries on after a failure from where it stopped" {
  played = play_old(morning([
    "desk 1",
    "fault 1 09:05-09:10",
    "fault 1 09:10-09:15",
    "visit Ben 09:00 needs 8 waits 11",
  ]))

  expect played.of("Ben").last() == "09:18 finishes"
  expect played.story("Ben") is Story { minutes_waiting: 10, minutes_working: 8, .. }
}

// These tests call the real C code, in its sandbox.
import ./day_file
import ./events { Notice, Request, Seat }
import ./helpers { morning, play_old }

test "a patron is seated, warned and signed out at closing" {
  var scheduler = OldScheduler.new(day_file.parse("hours 00:00-00:06\ndesk 1\npatron Ada"))
  arrival = Happening.arrives(Request { patron: 0, needs_accessible: false })
  expect scheduler.step(0, [arrival])
    == [Decision { patron: 0, event: :seated(Seat { desk: 0, until: 6 }) }]
  expect scheduler.step(1, [])
    == [Decision { patron: 0, event: :warned(Notice { until: 6, reason: :closing }) }]
  for now in 2..6 { expect scheduler.step(now, []).is_empty() }
  expect scheduler.step(6, []) == [Decision { patron: 0, event: :signed_out(:closing) }]
}

// The rest are the habits that the new scheduler is meant to replace.

test "an extension is called in, at two minutes' notice, when someone waits" {
  played = play_old(morning([
    "desk 1",
    "visit Ben 09:00 needs 90 waits 5",
    "visit Cy 09:31 needs 9 waits 30",
  ]))

  expect played.of("Ben", from: "09:25") == [
    "09:25 extended until 09:40",
    "09:31 warned: ends 09:33, someone is waiting",
    "09:33 signed out: someone is waiting",
  ]
  expect played.story("Ben").cut_off == 1
}

test "a booking turns out whoever is at the desk, with no warning" {
  played = play_old(morning([
    "desk 1",
    "booking Cy 1 09:10-09:40",
    "booking Di 1 10:00-10:30",
    "visit Ben 09:00 needs 90 waits 5",
    "visit Cy 09:12 needs 9 waits 5 booked 09:10",
  ]))

  expect played.of("Ben", from: "09:01") == ["09:12 signed out: the desk is booked"]
  expect played.of("Cy").has("09:12 gets desk 1 until 09:40")
  expect played.of("Di") == ["10:10 booking lapses"]
}

test "a patron whose terminal fails goes to the back of the list" {
  played = play_old(morning([
    "desk 1",
    "fault 1 09:10-09:15",
    "visit Ben 09:00 needs 20 waits 60",
    "visit Cy 09:05 needs 9 waits 60",
  ]))

  expect played.of("Ben", from: "09:10") == [
    "09:10 terminal fails",
    "09:10 sent to the back of the list",
    "09:10 waits",
    "09:24 gets desk 1 until 09:54",
    "09:34 finishes",
  ]
}

test "nobody gets past a patron who's waiting for an accessible desk" {
  played = play_old(morning([
    "desk 1",
    "visit Ada 09:00 needs 9 waits 20",
    "visit Ben 09:01 needs 9 waits 60",
  ]))

  expect played.of("Ben").has("09:20 gets desk 1 until 09:50")
}

test "the daily minutes last across visits" {
  played = play_old(morning([
    "desk 1",
    "visit Ben 09:00 needs 117 waits 5",
    "visit Ben 11:00 needs 9 waits 5",
    "visit Ben 11:30 needs 9 waits 5",
  ]))

  expect played.of("Ben", from: "11:00") == [
    "11:00 arrives",
    "11:00 gets desk 1 until 11:03",
    "11:03 signed out: daily limit",
    "11:30 arrives",
    "11:30 turned away: daily minutes used up",
  ]
}

// These tests call the real C code, in its sandbox.
import ./day_file
import ./events { Notice, Request, Seat }
import ./helpers { morning, play_old, sign_outs }

test "a patron is seated, warned and signed out at closing" {
  var scheduler = OldScheduler.new(day_file.parse("hours 00:00-00:06\ndesk 1\npatron Ada"))
  arrival = Happening.arrives(Request { patron: 0, needs_accessible: false })
  expect scheduler.step(0, [arrival])
    == [Decision { patron: 0, event: :seated(Seat { desk: 0, until: 6 }) }]
  expect scheduler.step(1, [])
    == [Decision { patron: 0, event: :warned(Notice { until: 6, reason: :closing }) }]
  for now in 2..6 { expect scheduler.step(now, []).is_empty() }
  expect scheduler.step(6, []) == [Decision { patron: 0, event: :signed_out(:closing) }]
}

// The rest are the habits that the new scheduler is meant to replace.

test "an extension is called in, at two minutes' notice, when someone waits" {
  played = play_old(morning([
    "desk 1",
    "visit Ben 09:00 needs 90 waits 5",
    "visit Cy 09:31 needs 9 waits 30",
  ]))

  expect played.of("Ben", from: "09:25") == [
    "09:25 extended until 09:40",
    "09:31 warned: ends 09:33, someone is waiting",
    "09:33 signed out: someone is waiting",
  ]
  expect sign_outs(played.story("Ben")) == 1
}

test "the oldest extension is the one that's called in, and one at a time" {
  played = play_old(morning([
    "desk 1",
    "desk 2",
    "desk 3",
    "fault 1 09:00-09:03",
    "fault 3 09:00-09:04",
    "visit Ben 09:00 needs 90 waits 5",
    "visit Cy 09:03 needs 90 waits 5",
    "visit Di 09:04 needs 90 waits 5",
    "visit Ada 09:34 needs 9 waits 3",
  ]))

  expect played.of("Ben", from: "09:30")
    == ["09:34 warned: ends 09:36, someone is waiting", "09:36 signed out: someone is waiting"]
  expect played.of("Cy", from: "09:30")
    == ["09:36 warned: ends 09:38, someone is waiting", "09:38 signed out: someone is waiting"]
  expect sign_outs(played.story("Di")) == 0
}

test "of extensions that are as old, the first desk's is called in" {
  played = play_old(morning([
    "desk 1",
    "desk 2",
    "visit Ben 09:00 needs 50 waits 5",
    "visit Cy 09:00 needs 50 waits 5",
    "visit Di 09:30 needs 9 waits 30",
  ]))

  expect played.of("Ben").has("09:30 warned: ends 09:32, someone is waiting")
  expect played.of("Cy").last() == "09:50 finishes"
}

test "nothing is called in from a first session, or when one is about to end anyway" {
  played = play_old(morning([
    "desk 1",
    "desk 2",
    "booking Cy 2 09:15-09:33",
    "visit Ben 09:00 needs 45 waits 5",
    "visit Cy 09:15 needs 90 waits 5 booked 09:15",
    "visit Di 09:27 needs 9 waits 2",
    "visit Di 09:31 needs 9 waits 30",
  ]))

  expect played.of("Ben", from: "09:26") == ["09:35 extended until 09:50", "09:45 finishes"]
  expect played.of("Di").has("09:33 gets desk 2 until 10:03")
}

test "one waiting patron stops every extension, and a warning stands after they've gone" {
  played = play_old(morning([
    "desk 1",
    "desk 2",
    "visit Ben 09:00 needs 90 waits 5",
    "visit Cy 09:00 needs 90 waits 5",
    "visit Di 09:24 needs 9 waits 2",
  ]))

  expect played.of(each("Ben", "Cy"), from: "09:01")
    == ["09:25 warned: ends 09:30, someone is waiting", "09:30 signed out: someone is waiting"]
}

test "the list keeps its order when someone gives up" {
  played = play_old(morning([
    "desk 1 accessible",
    "fault 1 09:00-09:20",
    "visit Di 09:00 needs 5 waits 60",
    "visit Ben 09:01 needs 5 waits 5",
    "visit Cy 09:02 needs 5 waits 60",
    "visit Ada 09:03 needs 5 waits 60",
  ]))

  expect ["Di", "Cy", "Ada"].map(name => played.of(name).last() else "")
    == ["09:25 finishes", "09:30 finishes", "09:35 finishes"]
}

test "a booking at a broken desk goes to the back of the list, and becomes a first session" {
  played = play_old(morning([
    "desk 1",
    "fault 1 09:00-10:05",
    "booking Ben 1 10:00-11:00",
    "visit Ben 09:50 needs 9 waits 60 booked 10:00",
    "visit Cy 09:55 needs 9 waits 60",
  ]))

  expect played.of("Ben", from: "10:00")
    == ["10:00 sent to the back of the list", "10:14 gets desk 1 until 10:44", "10:23 finishes"]
}

test "a booking is cut down to the daily minutes that are left" {
  (used, outcome) =
    each((110, "11:15 gets desk 1 until 11:25"), (120, "11:15 turned away: daily minutes used up"))

  played = play_old(morning([
    "desk 1",
    "booking Ben 1 11:15-11:45",
    "visit Ben 09:00 needs {used} waits 5",
    "visit Ben 11:15 needs 30 waits 5 booked 11:15",
  ]))

  expect played.of("Ben").has(outcome)
}

test "a patron who misses the hold is a walk-in, and doesn't use up their next booking" {
  (arrives, seat) = each(("09:10", "until 09:20"), ("09:11", "until 09:41"))
  played = play_old(morning([
    "desk 1",
    "booking Cy 1 09:00-09:20",
    "booking Cy 1 11:00-11:20",
    "visit Cy {arrives} needs 5 waits 5 booked 09:00",
  ]))

  expect played.of("Cy").has("{arrives} gets desk 1 {seat}")
  expect played.of("Cy").last() == "11:10 booking lapses"
}

test "a booking turns out whoever is at the desk, with no warning" {
  played = play_old(morning([
    "desk 1",
    "booking Cy 1 09:10-09:40",
    "booking Di 1 10:00-10:30",
    "visit Ben 09:00 needs 90 waits 5",
    "visit Cy 09:12 needs 9 waits 5 booked 09:10",
  ]))

  expect played.of("Ben", from: "09:01") == ["09:12 signed out: the desk is booked"]
  expect played.of("Cy").has("09:12 gets desk 1 until 09:40")
  expect played.of("Di") == ["10:10 booking lapses"]
}

test "a patron whose terminal fails goes to the back of the list" {
  played = play_old(morning([
    "desk 1",
    "fault 1 09:10-09:15",
    "visit Ben 09:00 needs 20 waits 60",
    "visit Cy 09:05 needs 9 waits 60",
  ]))

  expect played.of("Ben", from: "09:10") == [
    "09:10 terminal fails",
    "09:10 sent to the back of the list",
    "09:10 waits",
    "09:24 gets desk 1 until 09:54",
    "09:34 finishes",
  ]
}

test "nobody gets past a patron who's waiting for an accessible desk" {
  played = play_old(morning([
    "desk 1",
    "visit Ada 09:00 needs 9 waits 20",
    "visit Ben 09:01 needs 9 waits 60",
  ]))

  expect played.of("Ben").has("09:20 gets desk 1 until 09:50")
}

test "the daily minutes last across visits" {
  played = play_old(morning([
    "desk 1",
    "visit Ben 09:00 needs 117 waits 5",
    "visit Ben 11:00 needs 9 waits 5",
    "visit Ben 11:30 needs 9 waits 5",
  ]))

  expect played.of("Ben", from: "11:00") == [
    "11:00 arrives",
    "11:00 gets desk 1 until 11:03",
    "11:03 signed out: daily limit",
    "11:30 arrives",
    "11:30 turned away: daily minutes used up",
  ]
}

test "a later extension can be called in until its patron has been warned" {
  (arrives, ending) = each(
    ("09:35", "09:37 signed out: someone is waiting"),
    ("09:36", "09:38 signed out: someone is waiting"),
    ("10:50", "10:52 signed out: someone is waiting"),
    ("10:56", "11:00 signed out: daily limit"),
  )

  played = play_old(morning([
    "desk 1",
    "visit Ben 09:00 needs 200 waits 5",
    "visit Cy {arrives} needs 9 waits 30",
  ]))

  expect played.of("Ben").last() == ending
  expect played.of("Ben").count(line => line.contains("warned")) == 1
}

test "a warning isn't left behind for the desk's next patron" {
  played = play_old(morning([
    "desk 1",
    "visit Ben 09:00 needs 90 waits 5",
    "visit Cy 09:10 needs 90 waits 30",
    "visit Di 10:01 needs 9 waits 30",
  ]))

  expect played.of("Cy").last() == "10:03 signed out: someone is waiting"
}

test "within a minute, sessions end, then bookings start, and then the list is seated" {
  played = play_old(morning([
    "desk 1",
    "booking Di 1 09:30-10:00",
    "visit Ben 09:00 needs 90 waits 5",
    "visit Cy 09:10 needs 9 waits 60",
    "visit Di 09:30 needs 5 waits 5 booked 09:30",
  ]))

  expect played.of("Ben").last() == "09:30 signed out: someone is waiting"
  expect played.of("Cy", from: "09:11") == ["09:35 gets desk 1 until 10:05", "09:44 finishes"]
}

test "a limit is given as the reason, even if someone is waiting too" {
  played = play_old(morning([
    "desk 1",
    "booking Ben 1 09:30-11:30",
    "visit Ben 09:30 needs 200 waits 5 booked 09:30",
    "visit Cy 11:00 needs 90 waits 60",
    "visit Di 11:40 needs 9 waits 60",
  ]))

  expect played.of("Ben").last() == "11:30 signed out: daily limit"
  expect played.of("Cy").last() == "12:00 signed out: closing time"
}

test "a session may start too near to closing for any warning" {
  expect play_old(morning(["desk 1", "visit Ben 11:59 needs 9 waits 5"])).of("Ben")
    == ["11:59 arrives", "11:59 gets desk 1 until 12:00", "12:00 signed out: closing time"]
}

// These tests play small days against the real C records.
import ./helpers { morning, play_new }

test "with nobody waiting, a patron stays until the daily minutes run out" {
  played = play_new(morning([
    "desk 1",
    "visit Ben 09:00 needs 200 waits 5",
    "visit Ben 11:30 needs 9 waits 5",
  ]))

  expect played.of("Ben", from: "10:45") == [
    "10:45 extended until 11:00",
    "10:55 warned: ends 11:00, daily limit",
    "11:00 signed out: daily limit",
    "11:30 arrives",
    "11:30 turned away: daily minutes used up",
  ]
}

test "an extension is kept, even though someone is now waiting" {
  played = play_new(morning([
    "desk 1",
    "visit Ben 09:00 needs 90 waits 5",
    "visit Cy 09:31 needs 9 waits 30",
  ]))

  expect played.of("Ben", from: "09:25") == [
    "09:25 extended until 09:40",
    "09:35 warned: ends 09:40, someone is waiting",
    "09:40 signed out: someone is waiting",
  ]
  expect played.of("Cy").has("09:40 gets desk 1 until 10:10")
}

test "one waiting patron ends one session, that of the day's heavier user" {
  played = play_new(morning([
    "desk 1",
    "desk 2",
    "visit Ben 09:00 needs 1 waits 5",
    "visit Cy 09:00 needs 90 waits 5",
    "visit Ben 09:10 needs 90 waits 5",
    "visit Di 09:33 needs 9 waits 30",
  ]))

  expect played.of("Ben").has("09:35 extended until 09:50")
  expect played.of("Cy").last() == "09:40 signed out: someone is waiting"
}

test "a warning is withdrawn when the patron who was waiting leaves" {
  played = play_new(morning([
    "desk 1",
    "visit Ben 09:00 needs 33 waits 5",
    "visit Cy 09:20 needs 9 waits 10",
  ]))

  expect played.of("Ben", from: "09:25") == [
    "09:25 warned: ends 09:30, someone is waiting",
    "09:30 extended until 09:40",
    "09:33 finishes",
  ]
}

test "accessible desks are given out last, and a wait for one holds up nobody else" {
  played = play_new(morning([
    "desk 1 accessible",
    "desk 2",
    "visit Ben 09:00 needs 90 waits 5",
    "visit Cy 09:01 needs 90 waits 5",
    "visit Ada 09:10 needs 9 waits 60",
  ]))

  expect played.of("Ben", from: "09:00").has("09:00 gets desk 2 until 09:30")
  expect played.of("Ben").has("09:25 extended until 09:40")
  expect played.of("Ada").has("09:31 gets desk 1 until 10:01")
}

test "sessions stop short of a booking, whose desk is held for ten minutes" {
  played = play_new(morning([
    "desk 1",
    "booking Cy 1 09:35-10:05",
    "booking Di 1 10:05-10:35",
    "visit Ben 09:00 needs 90 waits 5",
    "visit Cy 09:45 needs 60 waits 5 booked 09:35",
    "visit Di 10:16 needs 9 waits 5 booked 10:05",
  ]))

  expect played.of("Ben", from: "09:25") == [
    "09:25 extended until 09:35",
    "09:30 warned: ends 09:35, the desk is booked",
    "09:35 signed out: the desk is booked",
  ]
  expect played.of("Cy").has("09:45 gets desk 1 until 10:05")
  expect played.of("Di")
    == ["10:15 booking lapses", "10:16 arrives", "10:16 gets desk 1 until 10:46", "10:25 finishes"]
}

test "an earlier visit can't spend the minutes of a booking" {
  played = play_new(morning([
    "desk 1",
    "booking Ben 1 10:20-12:00",
    "visit Ben 09:00 needs 90 waits 5",
    "visit Ben 10:20 needs 100 waits 5 booked 10:20",
  ]))

  expect played.of("Ben").has("09:20 signed out: daily limit")
  expect played.of("Ben").last() == "12:00 finishes"
}

test "a patron whose terminal fails keeps the unused minutes, and goes first" {
  played = play_new(morning([
    "desk 1",
    "fault 1 09:12-09:15",
    "visit Ben 09:00 needs 25 waits 60",
    "visit Cy 09:05 needs 9 waits 60",
  ]))

  expect played.of("Ben", from: "09:12") == [
    "09:12 terminal fails",
    "09:12 keeps 18 minutes and goes first",
    "09:12 waits",
    "09:15 gets desk 1 until 09:33",
    "09:28 finishes",
  ]
}

test "a failure during the warning pauses it, and one at its end leaves nothing" {
  visits = "desk 1\nvisit Ben 09:00 needs 90 waits 60\nvisit Cy 09:05 needs 9 waits 60"
  expect play_new(morning([visits, "fault 1 09:28-09:40"])).of("Ben", from: "09:40") == [
    "09:40 gets desk 1 until 09:42",
    "09:40 warned: ends 09:42, someone is waiting",
    "09:42 signed out: someone is waiting",
  ]
  expect play_new(morning([visits, "fault 1 09:30-09:40"])).of("Ben", from: "09:30")
    == ["09:30 terminal fails", "09:30 signed out: no minutes were left"]
}

test "a booking at a broken desk moves to another that suits" {
  played = play_new(morning([
    "desk 1 accessible",
    "desk 2",
    "desk 3 accessible",
    "fault 1 09:00-12:00",
    "booking Ada 1 10:00-10:45",
    "visit Ada 09:55 needs 9 waits 5 booked 10:00",
  ]))

  expect played.of("Ada", from: "10:00")
    == ["10:00 keeps 45 minutes and goes first", "10:00 gets desk 3 until 10:45", "10:09 finishes"]
}

test "replacements go in the order in which the terminals failed" {
  played = play_new(morning([
    "desk 1",
    "desk 2",
    "desk 3",
    "fault 2 09:05-09:20",
    "fault 3 09:06-09:22",
    "fault 1 09:07-09:21",
    "visit Ben 09:00 needs 90 waits 60",
    "visit Cy 09:00 needs 90 waits 60",
    "visit Di 09:00 needs 90 waits 60",
  ]))

  expect played.of("Cy").has("09:20 gets desk 2 until 09:45")
  expect played.of("Di").has("09:21 gets desk 1 until 09:45")
  expect played.of("Ben").has("09:22 gets desk 3 until 09:45")
}

test "the soonest session to end makes way, even if a later one has to end anyway" {
  played = play_new(morning([
    "desk 1 accessible",
    "desk 2",
    "booking Di 2 09:31-10:00",
    "visit Ada 09:00 needs 90 waits 5",
    "visit Ben 09:01 needs 90 waits 5",
    "visit Cy 09:10 needs 9 waits 30",
  ]))

  expect played.of("Ada").last() == "09:30 signed out: someone is waiting"
  expect played.of("Cy").has("09:30 gets desk 1 until 10:00")
}

test "of sessions that end together, one that has to end anyway makes way" {
  played = play_new(morning([
    "desk 1",
    "desk 2 accessible",
    "booking Ada 2 10:30-12:00",
    "visit Ada 09:00 needs 90 waits 5",
    "visit Ben 09:00 needs 90 waits 5",
    "visit Cy 09:10 needs 9 waits 30",
  ]))

  expect played.of("Ada").has("09:30 signed out: daily limit")
  expect played.of("Ben").has("09:25 extended until 09:40")
  expect played.of("Cy").has("09:30 gets desk 2 until 10:00")
}

test "of sessions that could both go on, the one at an ordinary desk makes way" {
  played = play_new(morning([
    "desk 1 accessible",
    "desk 2",
    "visit Ada 09:00 needs 5 waits 5",
    "visit Ada 09:10 needs 90 waits 5",
    "visit Ben 09:10 needs 90 waits 5",
    "visit Cy 09:20 needs 9 waits 30",
  ]))

  expect played.of("Ada").has("09:35 extended until 09:50")
  expect played.of("Ben").last() == "09:40 signed out: someone is waiting"
}

test "a walk-in is sent to a desk where a whole session fits, or else the most of one" {
  (first_booked, second_booked, seat) = each(
    ("09:29", "09:30", "2 until 09:30"),
    ("09:20", "09:25", "2 until 09:25"),
    ("09:25", "09:20", "1 until 09:25"),
    ("09:30", "10:00", "1 until 09:30"),
  )

  played = play_new(morning([
    "desk 1",
    "desk 2",
    "desk 3 accessible",
    "booking Cy 1 {first_booked}-10:30",
    "booking Di 2 {second_booked}-10:30",
    "visit Ben 09:00 needs 9 waits 5",
  ]))

  expect played.of("Ben").has("09:00 gets desk {seat}")
}

test "a need for an accessible desk follows a patron through one failure after another" {
  played = play_new(morning([
    "desk 1 accessible",
    "desk 2",
    "fault 1 09:00-09:10",
    "fault 1 09:15-09:20",
    "booking Ada 1 09:00-09:30",
    "visit Ada 09:00 needs 9 waits 60 booked 09:00",
  ]))

  expect played.of("Ada").filter(line => line.contains("gets desk"))
    == ["09:10 gets desk 1 until 09:40", "09:20 gets desk 1 until 09:45"]
}

test "a patron whose booked desk is out of order keeps the rest of the booking" {
  (arrives, kept) = each(
    ("09:50", "10:00 keeps 45 minutes and goes first"),
    ("10:07", "10:07 keeps 38 minutes and goes first"),
    ("10:10", "10:10 keeps 35 minutes and goes first"),
  )

  played = play_new(morning([
    "desk 1",
    "fault 1 09:00-10:20",
    "booking Ben 1 10:00-10:45",
    "visit Cy 09:40 needs 9 waits 60",
    "visit Ben {arrives} needs 9 waits 60 booked 10:00",
  ]))

  expect played.of("Ben").has(kept)
  expect played.of("Ben").last() == "10:29 finishes"
}

test "a booking that lapses gives its minutes back to a patron who's already waiting" {
  played = play_new(morning([
    "desk 1",
    "booking Ben 1 09:00-10:50",
    "visit Ben 09:05 needs 90 waits 60",
    "visit Cy 09:06 needs 9 waits 60",
  ]))

  expect played.of("Ben", from: "09:10") == [
    "09:10 booking lapses",
    "09:10 gets desk 1 until 09:40",
    "09:35 warned: ends 09:40, someone is waiting",
    "09:40 signed out: someone is waiting",
  ]
}

test "a booking that lapses gives its minutes back to a patron who walks in that very minute" {
  played =
    play_new(morning(["desk 1", "booking Ben 1 09:00-11:00", "visit Ben 09:10 needs 9 waits 5"]))

  expect played.of("Ben")
    == ["09:10 arrives", "09:10 booking lapses", "09:10 gets desk 1 until 09:40", "09:19 finishes"]
}

test "a booking at a broken desk may come in several parts, and closing cuts the last one short" {
  played = play_new(morning([
    "desk 1",
    "desk 2",
    "fault 1 09:00-12:00",
    "booking Ben 1 10:30-12:00",
    "booking Cy 2 10:50-11:10",
    "booking Di 2 11:20-11:40",
    "visit Ben 10:30 needs 90 waits 11 booked 10:30",
  ]))

  expect played.of("Ben", from: "10:30").filter(line => not line.ends_with("waits")) == [
    "10:30 arrives",
    "10:30 keeps 90 minutes and goes first",
    "10:30 gets desk 2 until 10:50",
    "10:45 warned: ends 10:50, the desk is booked",
    "10:50 leaves the desk for a booking",
    "10:50 keeps 70 minutes and goes first",
    "11:00 gets desk 2 until 11:20",
    "11:15 warned: ends 11:20, the desk is booked",
    "11:20 leaves the desk for a booking",
    "11:20 keeps 50 minutes and goes first",
    "11:30 gets desk 2 until 12:00",
    "11:55 warned: ends 12:00, closing time",
    "12:00 signed out: closing time",
  ]
}

test "a patron who finishes during a part, or gives up after it, is charged only for what they used" {
  (needs, runs_out) = each((30, "11:50"), (90, "11:25"))
  played = play_new(morning([
    "desk 1",
    "booking Ben 1 09:00-10:00",
    "booking Cy 1 10:00-10:15",
    "fault 1 09:10-09:15",
    "visit Ben 09:00 needs {needs} waits 6 booked 09:00",
    "visit Cy 10:00 needs 90 waits 5 booked 10:00",
    "visit Di 10:01 needs 5 waits 30",
    "visit Ben 10:20 needs 200 waits 5",
  ]))

  expect played.of("Ben").has("10:20 gets desk 1 until 10:50")
  expect played.of("Ben").last() == "{runs_out} signed out: daily limit"
  expect played.of("Cy").last() == "10:15 signed out: someone is waiting"
}

test "in one minute, a failure goes before the end of a part, and that before a broken booking" {
  played = play_new(morning([
    "desk 1 accessible",
    "desk 2",
    "desk 3",
    "booking Ada 1 09:00-09:30",
    "booking Di 1 09:30-10:30",
    "booking Cy 3 09:30-10:30",
    "fault 1 09:05-09:10",
    "fault 2 09:30-12:00",
    "fault 3 09:00-12:00",
    "visit Ada 09:00 needs 30 waits 60 booked 09:00",
    "visit Ben 09:10 needs 25 waits 60",
    "visit Cy 09:30 needs 5 waits 60 booked 09:30",
  ]))

  expect played.of("Ben").has("09:40 gets desk 1 until 09:50")
  expect played.of("Ada").has("09:45 gets desk 1 until 09:50")
  expect played.of("Cy").has("09:50 gets desk 1 until 10:50")
}

test "nobody is steered to one desk so that a later patron fits another" {
  played = play_new(morning([
    "desk 1",
    "desk 2",
    "booking Di 2 09:50-10:30",
    "fault 1 09:20-09:30",
    "fault 2 09:21-09:30",
    "visit Ben 09:00 needs 90 waits 60",
    "visit Cy 09:19 needs 90 waits 60",
  ]))

  expect played.of("Ben").has("09:30 gets desk 1 until 09:40")
  expect played.of("Cy").has("09:30 gets desk 2 until 09:50")
  expect played.of("Cy").has("09:50 keeps 8 minutes and goes first")
}

test "a warning that's no longer needed stands if a limit is at most five minutes off" {
  (arrives, outcome) =
    each(("11:24", "11:54 extended until 12:00"), ("11:25", "11:55 signed out: closing time"))

  played = play_new(morning([
    "desk 1",
    "visit Ben {arrives} needs 90 waits 5",
    "visit Cy {arrives} needs 9 waits 30",
  ]))

  expect played.of("Ben").has(outcome)
}

test "a booking lapses while its patron is still here from an earlier visit" {
  played = play_new(morning([
    "desk 1",
    "desk 2",
    "booking Ben 2 09:30-10:00",
    "visit Ben 09:00 needs 45 waits 5",
    "visit Ben 09:30 needs 9 waits 5 booked 09:30",
  ]))

  expect played.of("Ben", from: "09:40") == [
    "09:40 booking lapses",
    "09:45 finishes",
    "09:45 arrives",
    "09:45 gets desk 1 until 10:15",
    "09:54 finishes",
  ]
}

test "accessible desks are freed in the order in which they'd be offered, and only as needed" {
  (booked, mover, desk) = each(("09:45", "Ben", 1), ("09:44", "Cy", 2))
  played = play_new(morning([
    "desk 1 accessible",
    "desk 2 accessible",
    "desk 3",
    "desk 4",
    "fault 3 09:00-09:05",
    "fault 4 09:00-09:05",
    "booking Di 1 {booked}-10:30",
    "visit Ben 09:00 needs 20 waits 5",
    "visit Cy 09:00 needs 20 waits 5",
    "visit Ada 09:15 needs 9 waits 5",
  ]))

  expect played.of("Ada").has("09:15 gets desk {desk} until 09:45")
  expect ["Ben", "Cy"].filter(name => played.of(name).has("09:15 moves to desk 3 until 09:30"))
    == [mover]
  expect played.stories.sum(story => story.entries.count(entry => entry.event is :moved(_))) == 1
}

test "a patron who frees a desk keeps their warning, and isn't warned again" {
  played = play_new(morning([
    "desk 1 accessible",
    "desk 2",
    "fault 2 09:00-09:27",
    "booking Ben 2 10:30-12:00",
    "visit Ben 09:00 needs 90 waits 5",
    "visit Ada 09:10 needs 9 waits 30",
  ]))

  expect played.of("Ben", from: "09:25").first_items(4) == [
    "09:25 warned: ends 09:30, daily limit",
    "09:27 frees an accessible desk",
    "09:27 moves to desk 2 until 09:30",
    "09:30 signed out: daily limit",
  ]
}

test "a booking keeps its own patron from being moved, and not whoever has the desk next" {
  played = play_new(morning([
    "desk 1 accessible",
    "desk 2",
    "fault 2 09:00-09:15",
    "booking Ben 1 09:00-11:00",
    "visit Ben 09:00 needs 10 waits 5 booked 09:00",
    "visit Cy 09:10 needs 20 waits 5",
    "visit Ada 09:20 needs 9 waits 5",
  ]))

  expect played.of("Cy").has("09:20 moves to desk 2 until 09:40")
}

test "the last of the minutes that came in parts can be moved, though no part can" {
  played = play_new(morning([
    "desk 1 accessible",
    "desk 2",
    "booking Ben 2 09:00-10:00",
    "booking Cy 1 09:30-09:45",
    "fault 2 09:05-09:10",
    "fault 2 09:30-09:45",
    "visit Ben 09:00 needs 60 waits 30 booked 09:00",
    "visit Ada 09:10 needs 9 waits 60",
  ]))

  expect played.of("Ben", from: "09:40").first_items(3) == [
    "09:40 gets desk 1 until 10:10",
    "09:45 frees an accessible desk",
    "09:45 moves to desk 2 until 10:10",
  ]
}

test "a desk is freed in the last minutes, though the spare one is no use to another who waits" {
  played = play_new(morning([
    "desk 1 accessible",
    "desk 2 accessible",
    "desk 3",
    "fault 3 11:35-11:58",
    "fault 1 11:58-12:00",
    "visit Ada 11:30 needs 60 waits 30",
    "visit Ben 11:30 needs 60 waits 30",
    "visit Cy 11:30 needs 60 waits 30",
  ]))

  expect played.of("Ada").has("11:58 gets desk 2 until 12:00")
  expect played.of("Cy").has("11:58 moves to desk 3 until 12:00")
  expect played.of("Ben").last() == "12:00 still waiting at closing"
}

test "a move in place of a sign-out doesn't spend the minutes of a booking" {
  (booked, outcome) = each(
    ("10:40", "moves to desk 2 until 09:40"),
    ("10:37", "moves to desk 2 until 09:37"),
    ("10:35", "moves to desk 2 until 09:35"),
    ("10:34", "signed out: the desk is booked"),
  )

  played = play_new(morning([
    "desk 1",
    "desk 2",
    "booking Cy 1 09:30-10:00",
    "booking Ben 2 {booked}-12:00",
    "visit Ben 09:00 needs 90 waits 5",
  ]))

  expect played.of("Ben", from: "09:30")[0] == "09:30 {outcome}"
}

test "a desk isn't spare while it's held, out of order, or booked in under 15 minutes" {
  (line, outcome) = each(
    ("booking Di 2 09:45-10:30", "moves to desk 2 until 09:40"),
    ("booking Di 2 09:44-10:30", "signed out: the desk is booked"),
    ("booking Di 2 09:21-10:30", "signed out: the desk is booked"),
    ("booking Di 2 09:20-10:30", "moves to desk 2 until 09:40"),
    ("fault 2 09:30-09:31", "signed out: the desk is booked"),
    ("visit Di 09:30 needs 9 waits 5", "signed out: the desk is booked"),
  )

  played = play_new(morning([
    "desk 1",
    "desk 2",
    "booking Cy 1 09:30-10:00",
    line,
    "visit Ben 09:00 needs 90 waits 5",
  ]))

  expect played.of("Ben", from: "09:30")[0] == "09:30 {outcome}"
}

test "a desk that's given up in the same minute is spare, and a tie goes to the first desk left" {
  played = play_new(morning([
    "desk 1",
    "desk 2",
    "desk 3 accessible",
    "booking Ben 1 09:30-10:00",
    "booking Di 2 09:30-10:00",
    "booking Ada 3 10:30-12:00",
    "visit Cy 09:00 needs 90 waits 5",
    "visit Ben 09:00 needs 90 waits 5",
    "visit Ada 09:00 needs 90 waits 5",
  ]))

  expect played.of("Ada").has("09:30 signed out: daily limit")
  expect played.of("Cy").has("09:30 moves to desk 3 until 09:40")
  expect played.of("Ben").has("09:30 signed out: the desk is booked")
}

test "the last spare desk goes to free an accessible one, and not to spare anyone a sign-out" {
  played = play_new(morning([
    "desk 1",
    "desk 2 accessible",
    "desk 3",
    "booking Di 1 09:30-10:00",
    "fault 3 09:00-09:30",
    "visit Ben 09:00 needs 90 waits 5",
    "visit Cy 09:10 needs 90 waits 5",
    "visit Ada 09:20 needs 9 waits 30",
  ]))

  expect played.of("Cy").has("09:30 moves to desk 3 until 09:40")
  expect played.of("Ben").last() == "09:30 signed out: the desk is booked"
}

test "a patron may move again and again" {
  played = play_new(morning([
    "desk 1",
    "desk 2",
    "booking Di 1 09:30-09:45",
    "booking Cy 2 09:45-10:00",
    "visit Ben 09:00 needs 50 waits 5",
  ]))

  expect played.of("Ben", from: "09:30") == [
    "09:30 moves to desk 2 until 09:40",
    "09:35 extended until 09:45",
    "09:40 warned: ends 09:45, the desk is booked",
    "09:45 moves to desk 1 until 09:55",
    "09:50 finishes",
  ]
}

test "a booking is declined if its desk is out of order, after that minute's faults and repairs" {
  (made, told) = each(
    ("09:19", "10:10 booking lapses"),
    ("09:20", "09:20 booking declined"),
    ("09:29", "09:29 booking declined"),
    ("09:30", "10:10 booking lapses"),
  )

  played =
    play_new(morning(["desk 1", "fault 1 09:20-09:30", "booking Ben 1 10:00-10:30 made {made}"]))

  expect played.of("Ben") == [told]
}

test "a booking can have just the daily minutes that aren't used, granted, kept or set aside" {
  // Ben is granted 30 minutes. He waits with 25 of them from 09:05, has 15 as a part from 09:15,
  // and waits with the rest from 09:30. He has also booked 15.
  made = each("09:01", "09:05", "09:10", "09:20", "09:30", "09:31")
  (ends, is_declined) = each(("11:15", false), ("11:16", true))
  played = play_new(morning([
    "desk 1",
    "desk 2",
    "desk 3",
    "fault 1 09:05-12:00",
    "fault 2 09:02-09:15",
    "booking Cy 2 09:30-09:45",
    "booking Di 3 09:00-09:50",
    "booking Ben 3 11:45-12:00",
    "booking Ben 3 10:00-{ends} made {made}",
    "visit Ben 09:00 needs 90 waits 30",
    "visit Di 09:00 needs 50 waits 5 booked 09:00",
  ]))

  expect played.of("Ben").has("09:30 keeps 10 minutes and goes first")
  expect played.of("Ben").has("{made} booking declined") == is_declined
}

test "a patron who has left during a part keeps nothing that a booking has to leave room for" {
  played = play_new(morning([
    "desk 1",
    "fault 1 09:05-09:15",
    "booking Cy 1 09:30-09:45",
    "booking Ben 1 10:00-11:50 made 09:20",
    "visit Ben 09:00 needs 10 waits 30",
  ]))

  expect played.of("Ben", from: "09:20") == ["09:20 finishes", "10:10 booking lapses"]
}

test "a walk-in who books while they're waiting has that much less to spend" {
  (ends, told) = each(
    ("11:45", "09:20 gets desk 1 until 09:35"),
    ("11:55", "09:20 gets desk 1 until 09:25"),
    ("11:56", "09:10 turned away: daily minutes used up"),
  )

  played = play_new(morning([
    "desk 1",
    "booking Ben 1 10:00-{ends} made 09:10",
    "visit Cy 09:00 needs 20 waits 5",
    "visit Ben 09:05 needs 90 waits 30",
  ]))

  expect played.of("Ben", from: "09:06").first() == told
}

test "a declined booking is told before a lapse or kept minutes, and can't have what lapses then" {
  played = play_new(morning([
    "desk 1",
    "desk 2",
    "fault 1 10:10-12:00",
    "booking Ben 2 10:00-10:30",
    "booking Ben 2 10:45-12:00 made 10:10",
    "visit Ben 09:59 needs 90 waits 5",
  ]))

  expect played.of("Ben", from: "10:10").first_items(4) == [
    "10:10 terminal fails",
    "10:10 booking declined",
    "10:10 booking lapses",
    "10:10 keeps 19 minutes and goes first",
  ]
}

test "a booking is declined if another patron has been granted its first minute" {
  played = play_new(morning([
    "desk 1",
    "desk 2",
    "booking Cy 1 09:29-10:00 made 09:10",
    "visit Ben 09:00 needs 35 waits 5",
    "visit Cy 09:29 needs 9 waits 5 booked 09:29",
  ]))

  expect played.of("Ben", from: "09:01") == ["09:25 extended until 09:40", "09:35 finishes"]
  expect played.of("Cy").first_items(3)
    == ["09:10 booking declined", "09:29 arrives", "09:29 gets desk 2 until 09:59"]
}

test "a booking for the end of a session is taken until the session has been extended" {
  (made, bens_last, cys_seat) = each(
    ("09:25", "09:30 signed out: the desk is booked", "09:30 gets desk 1 until 10:00"),
    ("09:26", "09:40 signed out: someone is waiting", "09:40 gets desk 1 until 10:10"),
  )

  played = play_new(morning([
    "desk 1",
    "booking Cy 1 09:30-10:00 made {made}",
    "visit Ben 09:00 needs 90 waits 5",
    "visit Cy 09:30 needs 9 waits 30 booked 09:30",
  ]))

  expect played.of("Ben").last() == bens_last
  expect played.of("Cy").has(cys_seat)
}

test "a booking that's made as it starts gets a desk that's given up in that minute" {
  played = play_new(morning([
    "desk 1",
    "booking Cy 1 09:30-10:00 made 09:30",
    "visit Ben 09:00 needs {each(30, 90)} waits 5",
    "visit Di 09:10 needs 9 waits 60",
    "visit Cy 09:30 needs 9 waits 5 booked 09:30",
  ]))

  expect played.of("Cy") == ["09:30 arrives", "09:30 gets desk 1 until 10:00", "09:39 finishes"]
}

test "a patron can book minutes that they've been granted themselves, and keeps their session" {
  (needs, told) = each(
    (15, "09:20 gets desk 1 until 10:00"),
    (25, "09:25 gets desk 1 until 09:55"),
    (35, "09:20 extended until 10:00"),
  )
  played = play_new(morning([
    "desk 1",
    "booking Ben 1 09:20-10:00 made 09:10",
    "visit Ben 09:00 needs {needs} waits 5",
    "visit Ben 09:20 needs 9 waits 5 booked 09:20",
  ]))

  expect played.of("Ben").has(told)
  expect played.story("Ben").minutes_working == needs + 9
}

test "a booking is declined if a part would run into it, even the patron's own" {
  played = play_new(morning([
    "desk 1",
    "fault 1 09:01-09:05",
    "booking Di 1 09:30-09:45",
    "booking {each("Ben", "Cy")} 1 09:15-09:30 made 09:10",
    "visit Ben 09:00 needs 90 waits 30",
  ]))

  expect (played.of("Ben") + played.of("Cy")).has("09:10 booking declined")
  expect played.of("Ben", from: "09:11").first_items(3) == [
    "09:25 warned: ends 09:30, the desk is booked",
    "09:30 leaves the desk for a booking",
    "09:30 keeps 4 minutes and goes first",
  ]
}

test "a patron gets their booked desk back, for a part, before anyone chooses" {
  played = play_new(morning([
    "desk 1",
    "desk 2",
    "desk 3",
    "booking Ben 1 09:00-09:40",
    "booking Di 1 09:40-10:00",
    "fault 2 09:05-09:20",
    "fault 1 09:10-09:20",
    "fault 3 09:01-09:20",
    "visit Ben 09:00 needs 90 waits 30 booked 09:00",
    "visit Cy 09:00 needs 90 waits 30",
  ]))

  expect played.of("Ben").has("09:20 gets desk 1 until 09:40")
  expect played.of("Cy").has("09:20 gets desk 2 until 09:45")
}

test "minutes are still a booking's after a replacement elsewhere, but not on a later visit" {
  (needs, first) = each((90, "Ben"), (8, "Cy"))
  played = play_new(morning([
    "desk 1",
    "desk 2",
    "desk 3",
    "booking Ben 1 09:00-10:00",
    "fault 1 09:05-09:20",
    "fault 2 09:10-12:00",
    "fault 3 09:11-12:00",
    "visit Ben 09:00 needs {needs} waits 30 booked 09:00",
    "visit Cy 09:00 needs 90 waits 30",
    "visit Ben 09:09 needs 90 waits 30",
  ]))

  expect played.of("Ben").has("09:11 terminal fails")
  expect played.of(first).any(line => line.starts_with("09:20 gets desk 1"))
}

test "minutes are still a booking's after an extension" {
  played = play_new(morning([
    "desk 1",
    "desk 2",
    "booking Ben 1 09:00-09:30",
    "fault 2 09:26-12:00",
    "fault 1 09:27-09:29",
    "visit Ben 09:00 needs 90 waits 30 booked 09:00",
    "visit Cy 09:10 needs 90 waits 30",
  ]))

  expect played.of("Ben").has("09:25 extended until 09:40")
  expect played.of("Ben").has("09:29 gets desk 1 until 09:42")
}

test "a session that already runs to the end of its patron's booking is left alone" {
  played = play_new(morning([
    "desk 1",
    "booking Ben 1 09:10-{each("09:25", "09:30")} made {each("09:05", "09:10")}",
    "visit Ben 09:00 needs 200 waits 5",
  ]))

  expect played.of("Ben", from: "09:01").first() == "09:25 extended until 09:40"
  expect played.of("Ben").last() == "11:00 signed out: daily limit"
}

test "a patron who stays for one booking after another is warned afresh for each" {
  played = play_new(morning([
    "desk 1",
    "booking Ben 1 09:30-10:00",
    "booking Ben 1 10:00-11:00",
    "visit Ben 09:00 needs 200 waits 5",
  ]))

  expect played.of("Ben", from: "09:01") == [
    "09:25 warned: ends 09:30, daily limit",
    "09:30 extended until 10:00",
    "09:55 warned: ends 10:00, daily limit",
    "10:00 extended until 11:00",
    "10:55 warned: ends 11:00, daily limit",
    "11:00 signed out: daily limit",
  ]
}

test "a patron who stays for a booking isn't moved before it ends" {
  played = play_new(morning([
    "desk 1 accessible",
    "desk 2",
    "fault 2 09:00-09:15",
    "booking Ben 1 09:10-09:25 made 09:05",
    "visit Ben 09:00 needs 90 waits 5",
    "visit Ada 09:12 needs 9 waits 30",
  ]))

  expect played.of("Ben", from: "09:01").first() == "09:25 frees an accessible desk"
}

test "a patron who stays for a booking goes first for its desk after a failure" {
  played = play_new(morning([
    "desk 1",
    "desk 2",
    "booking Ben 1 09:10-{each("09:25", "10:00")} made 09:05",
    "fault 2 09:11-12:00",
    "fault 1 09:12-09:15",
    "visit Ben 09:00 needs 90 waits 30",
    "visit Cy 09:00 needs 90 waits 30",
  ]))

  expect played.of("Ben").any(line => line.starts_with("09:15 gets desk 1"))
}

test "a part ends for its patron's own booking too, which then lapses" {
  played = play_new(morning([
    "desk 1",
    "fault 1 09:01-09:05",
    "booking Ben 1 09:30-10:00",
    "visit Ben 09:00 needs 90 waits 30",
  ]))

  expect played.of("Ben", from: "09:30").first_items(5) == [
    "09:30 leaves the desk for a booking",
    "09:30 keeps 4 minutes and goes first",
    "09:30 waits",
    "09:40 booking lapses",
    "09:40 gets desk 1 until 09:44",
  ]
}

test "a patron whose terminal fails as their booking starts hasn't come for it" {
  played = play_new(morning([
    "desk 1",
    "booking Ben 1 09:20-10:00 made 09:10",
    "fault 1 09:20-09:21",
    "visit Ben 09:00 needs 90 waits 30",
  ]))

  expect played.of("Ben", from: "09:20").first_items(4) == [
    "09:20 terminal fails",
    "09:20 keeps 10 minutes and goes first",
    "09:20 waits",
    "09:30 booking lapses",
  ]
}

test "a booking has to leave another patron all of their kept minutes, or a part" {
  (fails_at, booking, is_declined) = each(
    ("09:10", "Cy 1 09:44", true),
    ("09:10", "Cy 1 09:45", false),
    ("09:20", "Cy 1 09:39", true),
    ("09:20", "Cy 1 09:40", false),
    ("09:10", "Ben 1 09:30", false),
  )

  played = play_new(morning([
    "desk 1",
    "fault 1 {fails_at}-09:30",
    "booking {booking}-10:00 made 09:30",
    "visit Ben 09:00 needs 90 waits 60",
  ]))

  expect (played.of("Ben") + played.of("Cy")).has("09:30 booking declined") == is_declined
}

test "a booking isn't declined for a walk-in, or for a patron whom its desk wouldn't suit anyway" {
  played = play_new(morning([
    "desk 1 accessible",
    "desk 2",
    "fault 1 09:10-12:00",
    "booking Cy 2 09:30-10:00 made 09:15",
    "visit Ada 09:00 needs 90 waits 60",
    "visit Ben 09:00 needs 90 waits 5",
    "visit Di 09:05 needs 90 waits 60",
  ]))

  expect played.of("Cy") == ["09:40 booking lapses"]
}

test "a patron can't book their own desk past their session to keep it from one who keeps minutes" {
  (ends, is_declined) = each(("09:30", false), ("09:31", true))
  played = play_new(morning([
    "desk 1",
    "desk 2",
    "fault 2 09:05-12:00",
    "booking Ben 1 09:10-{ends} made 09:05",
    "booking Di 1 09:35-10:00 made 09:06",
    "visit Ben 09:00 needs 90 waits 5",
    "visit Cy 09:00 needs 90 waits 60",
  ]))

  expect played.of("Ben").has("09:05 booking declined") == is_declined
  expect played.of("Di") == ["09:06 booking declined"]
  expect played.of("Cy").has("09:30 gets desk 1 until 09:55")
}

test "a desk that's being held suits nobody, so a booking for afterward is taken" {
  played = play_new(morning([
    "desk 1",
    "desk 2",
    "fault 2 09:02-12:00",
    "booking Cy 1 09:00-09:15",
    "booking Di 1 09:15-10:00 made {each("09:05", "09:10")}",
    "visit Ben 09:00 needs 90 waits 60",
  ]))

  expect played.of("Di") == ["09:25 booking lapses"]
}

test "a move after a failure is on the usual terms, with that minute's bookings and lapses" {
  (line, outcome) = each(
    ("booking Ben 2 10:35-12:00 made 09:30", "moves to desk 2 until 09:35"),
    ("booking Ben 2 10:34-12:00 made 09:30", "signed out: no minutes were left"),
    ("booking Ben 2 09:20-10:50", "moves to desk 2 until 09:40"),
    ("visit Di 09:30 needs 9 waits 5", "signed out: no minutes were left"),
  )

  played = play_new(morning([
    "desk 1",
    "desk 2",
    "booking Cy 1 09:30-10:00",
    "fault 1 09:30-09:45",
    line,
    "visit Ben 09:00 needs 90 waits 5",
  ]))

  expect played.of("Ben").has("09:30 terminal fails")
  expect played.of("Ben").has("09:30 {outcome}")
}

test "a patron whose terminal fails as their time ends takes their usual turn for a spare desk" {
  (failing, bens_last) = each((1, "no minutes were left"), (2, "the desk is booked"))
  played = play_new(morning([
    "desk 1",
    "desk 2",
    "desk 3",
    "booking Di 1 09:30-10:00",
    "booking Ben 2 09:30-10:00",
    "fault {failing} 09:30-09:45",
    "visit Ben 09:00 needs 90 waits 5",
    "visit Cy 09:01 needs 90 waits 5",
    "fault 3 09:00-09:05",
  ]))

  expect played.of("Cy").has("09:30 moves to desk 3 until 09:40")
  expect played.of("Ben").has("09:30 signed out: {bens_last}")
}

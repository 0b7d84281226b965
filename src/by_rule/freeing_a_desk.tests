// Moves that free an accessible desk (rules 1 and 8).
import /src/helpers { morning, play_new }

test "accessible desks are freed in the order in which they'd be offered, and only as needed" {
  (booked, mover, desk) = each(("09:45", "Ben", 1), ("09:44", "Cy", 2))
  played = play_new(morning([
    "desk 1 accessible",
    "desk 2 accessible",
    "desk 3",
    "desk 4",
    "fault 3 09:00-09:05",
    "fault 4 09:00-09:05",
    "booking Di 1 {booked}-10:30",
    "visit Ben 09:00 needs 20 waits 5",
    "visit Cy 09:00 needs 20 waits 5",
    "visit Ada 09:15 needs 9 waits 5",
  ]))

  expect played.of("Ada").has("09:15 gets desk {desk} until 09:45")
  expect ["Ben", "Cy"].filter(name => played.of(name).has("09:15 moves to desk 3 until 09:30"))
    == [mover]
  expect played.stories.sum(story => story.entries.count(entry => entry.event is :moved(_))) == 1
}

test "a patron who frees a desk keeps their warning, and isn't warned again" {
  played = play_new(morning([
    "desk 1 accessible",
    "desk 2",
    "fault 2 09:00-09:27",
    "booking Ben 2 10:30-12:00",
    "visit Ben 09:00 needs 90 waits 5",
    "visit Ada 09:10 needs 9 waits 30",
  ]))

  expect played.of("Ben", from: "09:25").first_items(4) == [
    "09:25 warned: ends 09:30, daily limit",
    "09:27 frees an accessible desk",
    "09:27 moves to desk 2 until 09:30",
    "09:30 signed out: daily limit",
  ]
}

test "a booking keeps its own patron from being moved, and not whoever has the desk next" {
  played = play_new(morning([
    "desk 1 accessible",
    "desk 2",
    "fault 2 09:00-09:15",
    "booking Ben 1 09:00-11:00",
    "visit Ben 09:00 needs 10 waits 5 booked 09:00",
    "visit Cy 09:10 needs 20 waits 5",
    "visit Ada 09:20 needs 9 waits 5",
  ]))

  expect played.of("Cy").has("09:20 moves to desk 2 until 09:40")
}

test "the last of the minutes that came in parts can be moved, though no part can" {
  played = play_new(morning([
    "desk 1 accessible",
    "desk 2",
    "booking Ben 2 09:00-10:00",
    "booking Cy 1 09:30-09:45",
    "fault 2 09:05-09:10",
    "fault 2 09:30-09:45",
    "visit Ben 09:00 needs 60 waits 30 booked 09:00",
    "visit Ada 09:10 needs 9 waits 60",
  ]))

  expect played.of("Ben", from: "09:40").first_items(3) == [
    "09:40 gets desk 1 until 10:10",
    "09:45 frees an accessible desk",
    "09:45 moves to desk 2 until 10:10",
  ]
}

test "a desk is freed in the last minutes, though the spare one is no use to another who waits" {
  played = play_new(morning([
    "desk 1 accessible",
    "desk 2 accessible",
    "desk 3",
    "fault 3 11:35-11:58",
    "fault 1 11:58-12:00",
    "visit Ada 11:30 needs 60 waits 30",
    "visit Ben 11:30 needs 60 waits 30",
    "visit Cy 11:30 needs 60 waits 30",
  ]))

  expect played.of("Ada").has("11:58 gets desk 2 until 12:00")
  expect played.of("Cy").has("11:58 moves to desk 3 until 12:00")
  expect played.of("Ben").last() == "12:00 still waiting at closing"
}

test "the last spare desk goes to free an accessible one, and not to spare anyone a sign-out" {
  played = play_new(morning([
    "desk 1",
    "desk 2 accessible",
    "desk 3",
    "booking Di 1 09:30-10:00",
    "fault 3 09:00-09:30",
    "visit Ben 09:00 needs 90 waits 5",
    "visit Cy 09:10 needs 90 waits 5",
    "visit Ada 09:20 needs 9 waits 30",
  ]))

  expect played.of("Cy").has("09:30 moves to desk 3 until 09:40")
  expect played.of("Ben").last() == "09:30 signed out: the desk is booked"
}

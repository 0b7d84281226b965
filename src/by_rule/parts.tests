// Kept minutes that come in parts, because a booking is in the way (rules 2 and 3).
import /src/helpers { morning, play_new }

test "a booking at a broken desk may come in several parts, and closing cuts the last one short" {
  played = play_new(morning([
    "desk 1",
    "desk 2",
    "fault 1 09:00-12:00",
    "booking Ben 1 10:30-12:00",
    "booking Cy 2 10:50-11:10",
    "booking Di 2 11:20-11:40",
    "visit Ben 10:30 needs 90 waits 11 booked 10:30",
  ]))

  expect played.of("Ben", from: "10:30").filter(line => not line.ends_with("waits")) == [
    "10:30 arrives",
    "10:30 keeps 90 minutes and goes first",
    "10:30 gets desk 2 until 10:50",
    "10:45 warned: ends 10:50, the desk is booked",
    "10:50 leaves the desk for a booking",
    "10:50 keeps 70 minutes and goes first",
    "11:00 gets desk 2 until 11:20",
    "11:15 warned: ends 11:20, the desk is booked",
    "11:20 leaves the desk for a booking",
    "11:20 keeps 50 minutes and goes first",
    "11:30 gets desk 2 until 12:00",
    "11:55 warned: ends 12:00, closing time",
    "12:00 signed out: closing time",
  ]
}

test "a patron who finishes during a part, or gives up after it, is charged only for what they used" {
  (needs, runs_out) = each((30, "11:50"), (90, "11:25"))
  played = play_new(morning([
    "desk 1",
    "booking Ben 1 09:00-10:00",
    "booking Cy 1 10:00-10:15",
    "fault 1 09:10-09:15",
    "visit Ben 09:00 needs {needs} waits 6 booked 09:00",
    "visit Cy 10:00 needs 90 waits 5 booked 10:00",
    "visit Di 10:01 needs 5 waits 30",
    "visit Ben 10:20 needs 200 waits 5",
  ]))

  expect played.of("Ben").has("10:20 gets desk 1 until 10:50")
  expect played.of("Ben").last() == "{runs_out} signed out: daily limit"
  expect played.of("Cy").last() == "10:15 signed out: someone is waiting"
}

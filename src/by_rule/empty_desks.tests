// Which empty desk a patron is given (rule 5).
import /src/helpers { morning, play_new }

test "a walk-in is sent to a desk where a whole session fits, or else the most of one" {
  (first_booked, second_booked, seat) = each(
    ("09:29", "09:30", "2 until 09:30"),
    ("09:20", "09:25", "2 until 09:25"),
    ("09:25", "09:20", "1 until 09:25"),
    ("09:30", "10:00", "1 until 09:30"),
  )

  played = play_new(morning([
    "desk 1",
    "desk 2",
    "desk 3 accessible",
    "booking Cy 1 {first_booked}-10:30",
    "booking Di 2 {second_booked}-10:30",
    "visit Ben 09:00 needs 9 waits 5",
  ]))

  expect played.of("Ben").has("09:00 gets desk {seat}")
}

test "accessible desks are given out last, and a wait for one holds up nobody else" {
  played = play_new(morning([
    "desk 1 accessible",
    "desk 2",
    "visit Ben 09:00 needs 90 waits 5",
    "visit Cy 09:01 needs 90 waits 5",
    "visit Ada 09:10 needs 9 waits 60",
  ]))

  expect played.of("Ben", from: "09:00").has("09:00 gets desk 2 until 09:30")
  expect played.of("Ben").has("09:25 extended until 09:40")
  expect played.of("Ada").has("09:31 gets desk 1 until 10:01")
}

test "a need for an accessible desk follows a patron through one failure after another" {
  played = play_new(morning([
    "desk 1 accessible",
    "desk 2",
    "fault 1 09:00-09:10",
    "fault 1 09:15-09:20",
    "booking Ada 1 09:00-09:30",
    "visit Ada 09:00 needs 9 waits 60 booked 09:00",
  ]))

  expect played.of("Ada").filter(line => line.contains("gets desk"))
    == ["09:10 gets desk 1 until 09:40", "09:20 gets desk 1 until 09:45"]
}

// A new booking mustn't keep its desk from a patron who's waiting with kept minutes (rule 11).
import /src/helpers { morning, play_new }

test "a booking has to leave another patron all of their kept minutes, or a part" {
  (fails_at, booking, is_declined) = each(
    ("09:10", "Cy 1 09:44", true),
    ("09:10", "Cy 1 09:45", false),
    ("09:20", "Cy 1 09:39", true),
    ("09:20", "Cy 1 09:40", false),
    ("09:10", "Ben 1 09:30", false),
  )

  played = play_new(morning([
    "desk 1",
    "fault 1 {fails_at}-09:30",
    "booking {booking}-10:00 made 09:30",
    "visit Ben 09:00 needs 90 waits 60",
  ]))

  expect (played.of("Ben") + played.of("Cy")).has("09:30 booking declined") == is_declined
}

test "a booking isn't declined for a walk-in, or for a patron whom its desk wouldn't suit anyway" {
  played = play_new(morning([
    "desk 1 accessible",
    "desk 2",
    "fault 1 09:10-12:00",
    "booking Cy 2 09:30-10:00 made 09:15",
    "visit Ada 09:00 needs 90 waits 60",
    "visit Ben 09:00 needs 90 waits 5",
    "visit Di 09:05 needs 90 waits 60",
  ]))

  expect played.of("Cy") == ["09:40 booking lapses"]
}

test "a patron can't book their own desk past their session to keep it from one who keeps minutes" {
  (ends, is_declined) = each(("09:30", false), ("09:31", true))
  played = play_new(morning([
    "desk 1",
    "desk 2",
    "fault 2 09:05-12:00",
    "booking Ben 1 09:10-{ends} made 09:05",
    "booking Di 1 09:35-10:00 made 09:06",
    "visit Ben 09:00 needs 90 waits 5",
    "visit Cy 09:00 needs 90 waits 60",
  ]))

  expect played.of("Ben").has("09:05 booking declined") == is_declined
  expect played.of("Di") == ["09:06 booking declined"]
  expect played.of("Cy").has("09:30 gets desk 1 until 09:55")
}

test "a desk that's being held suits nobody, so a booking for afterward is taken" {
  played = play_new(morning([
    "desk 1",
    "desk 2",
    "fault 2 09:02-12:00",
    "booking Cy 1 09:00-09:15",
    "booking Di 1 09:15-10:00 made {each("09:05", "09:10")}",
    "visit Ben 09:00 needs 90 waits 60",
  ]))

  expect played.of("Di") == ["09:25 booking lapses"]
}

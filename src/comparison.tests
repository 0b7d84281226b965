import ./events { Event, Notice }
import ./helpers { morning, rough_day, sign_outs }

test "when nobody competes, the two schedulers agree" {
  pairs = run(morning([
    "desk 1",
    "desk 2 accessible",
    "booking Cy 1 11:10-11:30",
    "booking Di 2 11:00-11:30",
    "visit Ben 09:00 needs 200 waits 5",
    "visit Ada 09:10 needs 77 waits 5",
    "visit Cy 11:05 needs 200 waits 5 booked 11:10",
  ]))

  expect pairs.all(pair => pair.parts_at() is none and harms(pair.before) == Harms {})
}

test "each patron's stories part at their own first difference" {
  [ada, ben, cy, _] = run(morning([
    "desk 1",
    "visit Ben 09:00 needs 90 waits 5",
    "visit Cy 09:31 needs 9 waits 30",
  ])) else panic("there are four patrons")

  expect ada.parts_at() is none and ben.parts_at() == clock.parse("09:31")
  expect cy.parts_at() == clock.parse("09:33") and not cy.has_same_times()
  expect harms(ben.before) == Harms { minutes_taken: 7, short_warnings: 1 }
  expect harms(ben.after) == Harms {}
}

test "a story that stops sooner parts where the other goes on" {
  short = Story { entries: [Entry { at: 5, event: :arrived }] }
  long = Story { entries: short.entries + [Entry { at: 9, event: :gave_up }] }
  expect Pair { patron: 0, before: short, after: long }.parts_at() == 9
  expect Pair { patron: 0, before: long, after: short }.parts_at() == 9
}

test "a different desk is a difference, at the same times" {
  ben = run(morning(["desk 1 accessible", "desk 2", "visit Ben 09:00 needs 9 waits 5"]))[1]
  expect ben.parts_at() == clock.parse("09:00") and ben.has_same_times()
}

test "a warning that's paused by a failure counts in full" {
  ben = run(morning([
    "desk 1",
    "fault 1 09:28-09:40",
    "visit Ben 09:00 needs 50 waits 60",
    "visit Cy 09:05 needs 9 waits 60",
  ]))[1]

  expect harms(ben.before) == Harms { sent_to_back: 1 }
  expect sign_outs(ben.after) == 1 and harms(ben.after) == Harms {}
}

fn story_of(entries: [(Minute, Event)]) -> Story {
  Story { entries: entries.map(((at, event)) => Entry { at, event }) }
}

fn seated_until(until: Minute) -> Event { :seated(Seat { desk: 0, until }) }
fn warned_until(until: Minute) -> Event { :warned(Notice { until, reason: :closing }) }

const signed_out = Event.signed_out(:closing)

test "however a visit ends with work to do, it's unfinished just if the patron had a desk on it" {
  ending = each(signed_out, :gave_up, :turned_away, :closed_out)
  expect ends_unfinished(story_of([
    (0, :arrived),
    (0, seated_until(30)),
    (30, :terminal_failed),
    (30, ending),
  ]))

  expect not ends_unfinished(story_of([
    (0, :arrived),
    (0, seated_until(30)),
    (9, :finished),
    (50, :arrived),
    (50, ending),
  ]))
}

test "a session of another length is more than a change of desk" {
  pair = Pair {
    patron: 0,
    before: story_of([(0, seated_until(30))]),
    after: story_of([(0, seated_until(20))]),
  }

  expect not pair.has_same_times()
}

test "four minutes' warning is short, and five isn't" {
  (at, short_warnings) = each((25, 0), (26, 1))
  story = story_of([(0, seated_until(30)), (at, warned_until(30)), (30, signed_out)])
  expect harms(story) == Harms { short_warnings }
}

test "a warning doesn't carry over to an extension, a new session or another visit" {
  warned = story_of([(0, seated_until(30)), (25, warned_until(30))])
  rest = each(
    story_of([(30, :extended(40))]),
    story_of([(30, :terminal_failed), (30, :sent_to_back), (35, seated_until(40))]),
    story_of([(30, signed_out), (35, :arrived), (35, seated_until(40))]),
  )

  story = Story { entries: warned.entries + rest.entries + story_of([(40, signed_out)]).entries }
  expect harms(story).short_warnings == 1
}

test "a move keeps its patron's warning, unless it brings more minutes" {
  (moves_at, until, short_warnings) = each((28, 30, 0), (30, 40, 1))
  story = story_of([
    (0, seated_until(30)),
    (25, warned_until(30)),
    (moves_at, :moved(Seat { desk: 1, until })),
    (until, signed_out),
  ])

  expect harms(story) == Harms { short_warnings }
}

test "harms add up over a day" {
  story = story_of([
    (0, :arrived),
    (0, seated_until(30)),
    (5, :terminal_failed),
    (5, :sent_to_back),
    (5, seated_until(35)),
    (28, signed_out),
    (50, :arrived),
    (50, :sent_to_back),
    (50, seated_until(80)),
    (74, signed_out),
  ])

  expect harms(story) == Harms { minutes_taken: 13, short_warnings: 2, sent_to_back: 2 }
}

test "a sign-out and a lapse in the same minute, under both schedulers, are no difference" {
  pairs = run(morning([
    "desk 1",
    "desk 2",
    "fault 2 09:00-12:00",
    "booking Ben 2 09:20-09:50",
    "visit Ben 09:00 needs 90 waits 5",
    "visit Cy 09:05 needs 9 waits 60",
  ]))

  expect pairs[1].parts_at() is none
}

test "days only part in a minute when something happens in one and not in the other" {
  set_time_limit(120s)
  for pair in run(rough_day(each(0..40), beat: each(1, 10))) {
    at = pair.parts_at() else continue
    before = pair.before.entries.filter(entry => entry.at == at)
    after = pair.after.entries.filter(entry => entry.at == at)
    expect before.any(entry => not after.has(entry)) or after.any(entry => not before.has(entry))
  }
}

// Ben waits, is seated, warned and signed out, gives up, and is then extended and finishes. His
// booking is at a desk that's of no use to anyone.
test "a day that the schedulers agree on stays so, whatever a lapse coincides with" {
  set_time_limit(120s)
  starts = 9 * 60 + each(0..=80)
  pairs = run(morning([
    "desk 1",
    "desk 2",
    "fault 2 09:00-12:00",
    "booking Ben 2 {clock.show(starts)}-{clock.show(starts + 15)}",
    "visit Di 09:00 needs 15 waits 5",
    "visit Ben 09:12 needs 90 waits 5",
    "visit Cy 09:35 needs 9 waits 60",
    "visit Ben 09:47 needs 9 waits 3",
    "visit Ben 10:00 needs 28 waits 3",
  ]))

  expect pairs.all(pair => pair.parts_at() is none)
}

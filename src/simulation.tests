import ./events { Seat }
import ./helpers { morning, play_new, play_old, rough_day, sign_outs }

test "a patron works until the work is done" {
  played = play_old(morning(["desk 1", "visit Ben 09:10 needs 30 waits 5"]))
  expect played.of("Ben") == [
    "09:10 arrives",
    "09:10 gets desk 1 until 09:40",
    "09:35 extended until 09:50",
    "09:40 finishes",
  ]
  expect played.story("Ben") is Story { minutes_waiting: 0, minutes_working: 30, .. }
  expect sign_outs(played.story("Ben")) == 0
  expect played.story("Cy") == Story {}
}

test "a patron waits until their patience runs out, or the library closes" {
  played =
    play_old(morning(["visit Ben 09:00 needs 5 waits 20", "visit Cy 11:50 needs 5 waits 20"]))

  expect played.of("Ben") == ["09:00 arrives", "09:00 waits", "09:20 gives up waiting"]
  expect played.of("Cy") == ["11:50 arrives", "11:50 waits", "12:00 still waiting at closing"]
  expect played.story("Ben").minutes_waiting == 20 and played.story("Cy").minutes_waiting == 10
}

test "being early for a booking tries nobody's patience" {
  played = play_old(morning([
    "desk 1",
    "booking Ben 1 10:00-10:30",
    "visit Ben 09:30 needs 5 waits 1 booked 10:00",
  ]))

  expect played.of("Ben", from: "10:00") == ["10:00 gets desk 1 until 10:30", "10:05 finishes"]
  expect played.story("Ben").minutes_waiting == 0
}

test "a second visit begins once the first is over" {
  played = play_old(morning([
    "desk 1",
    "visit Ben 09:05 needs 3 waits 5",
    "visit Ben 09:00 needs 10 waits 5",
  ]))

  expect played.of("Ben", from: "09:01")
    == ["09:10 finishes", "09:10 arrives", "09:10 gets desk 1 until 09:40", "09:13 finishes"]
}

test "work carries on after a failure from where it stopped" {
  played = play_old(morning([
    "desk 1",
    "fault 1 09:05-09:10",
    "fault 1 09:10-09:15",
    "visit Ben 09:00 needs 8 waits 11",
  ]))

  expect played.of("Ben").last() == "09:18 finishes"
  expect played.story("Ben") is Story { minutes_waiting: 10, minutes_working: 8, .. }
}

test "a terminal that fails as a patron finishes doesn't hold them back, or take a newcomer" {
  played = play_old(morning([
    "desk 1",
    "fault 1 09:10-09:20",
    "visit Ben 09:00 needs 10 waits 5",
    "visit Cy 09:10 needs 5 waits 10",
    "visit Di 09:20 needs 5 waits 1",
  ]))

  expect played.of("Ben", from: "09:01") == ["09:10 finishes"]
  expect played.of("Cy") == ["09:10 arrives", "09:10 waits", "09:20 gives up waiting"]
  expect played.of("Di").has("09:20 gets desk 1 until 09:50")
}

test "a visit that's still held up at closing never begins" {
  played = play_old(morning([
    "desk 1",
    "visit Ben 11:50 needs 10 waits 5",
    "visit Ben 11:55 needs 5 waits 5",
  ]))

  expect played.of("Ben").last() == "12:00 finishes"
}

// Follows one patron's entries beside their visits, and works out their totals again.
fn expect_story_fits(story: Story, take visits: List<Visit>, closes: Minute) {
  var recounted = Story { entries: story.entries }, visit: Visit? = none
  var since = 0, worked = 0, is_seated = false, latest = 0
  for Entry { at, event } in story.entries {
    expect at >= latest
    if is_seated {
      worked += at - latest
      recounted.minutes_working += at - latest
    } else if visit is not none {
      recounted.minutes_waiting += max(at - max(latest, since), 0)
    }

    latest = at
    match event {
      :arrived => {
        next = visits.remove(0)
        expect visit is none and at >= next.arrives
        since = max(at, next.booking?.span.starts else 0)
        worked = 0
        visit = next
      }
      :seated(_) | :moved(_) => is_seated = true
      :terminal_failed | :leaves_for_booking => {
        is_seated = false
        since = at
      }
      :finished | :gave_up | :signed_out(_) | :turned_away | :closed_out => {
        Visit { needs, patience, .. } = visit.take() else panic("they weren't here")
        expect if event is :finished { worked == needs } else { worked < needs }
        if event is :gave_up { expect at == since + patience }
        is_seated = false
      }
      else => {}
    }
  }

  expect visit is none and recounted == story

  // A scheduler decides after the minute's arrivals, so whoever it sends away is back a minute
  // later.
  is_sent_away = story.entries.any(
    entry => entry.at == closes - 1 and entry.event is :signed_out(_) | :turned_away
  )
  expect visits.is_empty() or latest == closes or is_sent_away
}

test "each story fits its patron's visits, and adds up to its totals" {
  set_time_limit(120s)
  day = rough_day(each(0..60))
  visits = day.visits.sorted_by(visit => visit.arrives)
  for played in [play_old(day), play_new(day)] {
    for patron, story in played.stories {
      expect_story_fits(story, visits.filter(visit => visit.patron == patron), day.hours.ends)
    }
  }
}

test "a patron who waited for a desk is said to wait again when its terminal fails" {
  played = play_old(morning([
    "desk 1",
    "fault 1 09:00-09:05",
    "fault 1 09:10-09:15",
    "visit Ben 09:00 needs 9 waits 6",
  ]))

  expect played.of("Ben").filter(line => line.ends_with("waits")) == ["09:00 waits", "09:10 waits"]
}

// Makes the decisions that it's been given, each at its minute.
type Script { decisions: List<(Minute, PatronId, Event)> }

Script is Scheduler {
  fn step(edit self, now: Minute, _happenings: [Happening]) -> List<Decision> {
    @decisions
      .filter(((at, _, _)) => at == now)
      .map(((_, patron, event)) => Decision { patron, event })
  }
}

test "a patron who moves works on at the new desk, even if the old one was handed on first" {
  day = morning([
    "desk 1",
    "desk 2",
    "fault 1 09:15-12:00",
    "fault 2 09:18-12:00",
    "visit Ben 09:00 needs 30 waits 1",
    "visit Cy 09:10 needs 30 waits 1",
  ])

  var script = Script {
    decisions: [
      (540, 1, :seated(Seat { desk: 0, until: 550 })),
      (550, 2, :seated(Seat { desk: 0, until: 580 })),
      (550, 1, :moved(Seat { desk: 1, until: 560 })),
    ],
  }

  [_, ben, cy, _] = play(day, edit script) else panic("there are four patrons")
  expect ben.entries.has(Entry { at: 558, event: :terminal_failed })
  expect cy.entries.has(Entry { at: 555, event: :terminal_failed })
  expect ben is Story { minutes_waiting: 1, minutes_working: 18, .. } and sign_outs(ben) == 0
}

test "a visit for a declined booking waits from when it arrives, even in that same minute" {
  (arrives, gives_up) = each(("09:30", "09:35"), ("09:31", "09:36"))
  played = play_new(morning([
    "desk 1",
    "fault 1 09:00-09:50",
    "booking Ben 1 10:00-10:30 made 09:30",
    "visit Ben {arrives} needs 5 waits 5 booked 10:00",
  ]))

  expect played.of("Ben").last() == "{gives_up} gives up waiting"
  expect played.story("Ben").minutes_waiting == 5
}

test "a patron who's early for one booking still waits for it when another is declined" {
  played = play_new(morning([
    "desk 1",
    "fault 1 09:00-09:50",
    "booking Ben 1 10:00-10:30 made 09:55",
    "booking Cy 1 10:30-11:00",
    "booking Cy 1 11:00-11:30 made 09:40",
    "visit Ben 09:55 needs 5 waits 1 booked 10:00",
    "visit Cy 09:30 needs 5 waits 1 booked 10:30",
  ]))

  expect played.of("Ben", from: "10:00") == ["10:00 gets desk 1 until 10:30", "10:05 finishes"]
  expect played.of("Cy", from: "09:40")
    == ["09:40 booking declined", "10:30 gets desk 1 until 11:00", "10:35 finishes"]
  expect played.story("Cy").minutes_waiting == 0
}

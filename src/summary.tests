import ./events { Seat }
import ./helpers { morning, rough_day }
import ./simulation { Entry }

test "the summary says who gains and who loses" {
  day = morning([
    "desk 1",
    "fault 1 11:05-11:15",
    "visit Ben 09:00 needs 38 waits 5",
    "visit Cy 09:31 needs 9 waits 30",
    "visit Ada 11:06 needs 9 waits 20",
    "visit Di 11:00 needs 99 waits 60",
  ])

  expect render(day, comparison.run(day)) == """
    Whose sessions end early
    ========================
    Signed out before the time that they'd been granted, by how many minutes:
      old  Ben 7
      new  nobody
    Before their work was done:
      old only  Ben
      new only  nobody
      both      Di

    Who waits longer, by how many minutes
    =====================================
      old  nobody
      new  Cy 5

    The whole day
    =============
                                             old  new
      Minutes at a computer                   92   97
      Minutes spent waiting                   32   37
      Visits with the work done                1    2
      Visits signed out before that            2    1
      Visits that ended on the waiting list    1    1
      Visits turned away at the daily limit    0    0
      Granted minutes taken away               7    0
      Sign-outs without the full warning       1    0
      Places lost to a failed terminal         1    0
      Minutes waited for an accessible desk   20   20
      Moves to another desk                    0    0

    """
}

test "the longest extra wait is named first" {
  day = morning([
    "desk 1",
    "desk 2",
    "visit Ada 09:00 needs 9 waits 20",
    "visit Ben 09:15 needs 9 waits 60",
    "visit Cy 09:05 needs 9 waits 60",
  ])

  expect longer_waits(day, comparison.run(day)).ends_with("  old  Cy 15, Ben 5\n  new  nobody\n")
}

// Returns the old and the new figure from one row of the totals.
fn figures(text: Str, label: Str) -> List<Int> {
  row = text.lines().filter_map(line => line.trim().strip_prefix(label)).first()
    else panic("there's no such row")
  row.words().filter_map(word => word.to_int())
}

test "a wait that lasts until closing counts, and a lapsed booking isn't a visit" {
  day = morning([
    "desk 1",
    "desk 2",
    "booking Di 2 10:00-10:30",
    "booking Di 2 11:00-11:30",
    "visit Ben 09:00 needs 120 waits 5",
    "visit Ben 11:30 needs 9 waits 5",
    "visit Ada 09:00 needs 9 waits 20",
    "visit Ada 11:50 needs 9 waits 20",
  ])

  text = totals(day, comparison.run(day))
  expect figures(text, "Visits that ended on the waiting list") == [2, 2]
  expect figures(text, "Visits turned away at the daily limit") == [1, 1]
  expect figures(text, "Minutes spent waiting") == [30, 30]
}

test "the wait for an accessible desk is all the waiting of those who need one, and no other" {
  day = morning([
    "desk 1 accessible",
    "fault 1 09:25-09:28",
    "visit Ben 09:00 needs 10 waits 5",
    "visit Cy 09:01 needs 10 waits 60",
    "visit Ada 09:04 needs 30 waits 60",
  ])

  text = totals(day, comparison.run(day))
  expect figures(text, "Minutes waited for an accessible desk") == [19, 9]
  expect figures(text, "Minutes spent waiting") == [28, 51]
}

test "every visit that begins is in just one row of the totals" {
  day = rough_day(each(0..40))
  pairs = comparison.run(day)
  text = totals(day, pairs)
  rows = [
    "Visits with the work done",
    "Visits signed out before that",
    "Visits that ended on the waiting list",
    "Visits turned away at the daily limit",
  ].map(label => figures(text, label))

  expect rows.sum(row => row[0]) == pairs.sum(pair => arrivals(pair.before))
  expect rows.sum(row => row[1]) == pairs.sum(pair => arrivals(pair.after))
}

fn arrivals(story: Story) -> Int { story.count(event => event is :arrived) }

test "a patron who's cut off only by the new scheduler is named as such" {
  day = morning(["desk 1", "booking Cy 1 09:30-10:00", "visit Ben 09:00 needs 35 waits 5"])
  expect early_endings(day, comparison.run(day))
    .ends_with("  old only  nobody\n  new only  Ben\n  both      nobody\n")
}

test "a harm would be shown under either scheduler, however small or often" {
  entries: List<Entry> = [
    Entry { at: 0, event: :seated(Seat { desk: 0, until: 30 }) },
    Entry { at: 29, event: :signed_out(:desk_booked) },
  ]

  harmed = Story { entries }
  pairs = [
    Pair { patron: 1, before: harmed, after: Story {} },
    Pair { patron: 2, before: Story {}, after: harmed },
  ]
  expect early_endings(morning([]), pairs).ends_with("""
      old  Ben 1
      new  Cy 1
    Before their work was done:
      old only  Ben
      new only  Cy
      both      nobody

    """)

  text = totals(morning([]), pairs)
  expect figures(text, "Sign-outs without the full warning") == [1, 1]
  expect figures(text, "Places lost to a failed terminal") == [0, 0]
}

test "a session that a failure ends for good has ended before the work was done" {
  (needs, lists) = each(
    (20, "  old only  Ben\n  new only  nobody\n  both      nobody\n"),
    (90, "  old only  nobody\n  new only  nobody\n  both      Ben\n"),
  )

  // Only the old scheduler gives the repaired desk to Cy, and leaves Ben to give up.
  day = morning([
    "desk 1",
    "fault 1 09:10-09:15",
    "visit Ben 09:00 needs {needs} waits 6",
    "visit Cy 09:05 needs 9 waits 60",
  ])

  expect early_endings(day, comparison.run(day)).ends_with(lists)
}

// Whether a patron had some time at a desk on one of their visits, but less than the work takes.
fn left_work_undone(day: Day, patron: Size, story: Story) -> Bool {
  var minutes = List<Int>(), is_seated = false, latest = 0
  for Entry { at, event } in story.entries {
    if is_seated { minutes[minutes.size - 1] += at - latest }
    latest = at
    if event is :arrived { minutes.push(0) }
    if event is :seated(_) | :moved(_) { is_seated = true }
    if event is :terminal_failed | :leaves_for_booking | :signed_out(_) | :finished {
      is_seated = false
    }
  }

  visits = day.visits.filter(visit => visit.patron == patron).sorted_by(visit => visit.arrives)
  for index, worked in minutes {
    if 0 < worked < visits[index].needs { return true }
  }

  false
}

test "whoever had a desk and went home with work to do is named, however the session ended" {
  set_time_limit(120s)
  day = rough_day(each(0..60), beat: each(1, 10))
  pairs = comparison.run(day)
  lines = early_endings(day, pairs).lines().last_items(3).map(line => line.words().list().join(" "))
  for (label, under_old, under_new) in [
    ("old only", true, false),
    ("new only", false, true),
    ("both", true, true),
  ] {
    names = pairs
      .filter(pair => left_work_undone(day, pair.patron, pair.before) == under_old)
      .filter(pair => left_work_undone(day, pair.patron, pair.after) == under_new)
      .map(pair => day.patrons[pair.patron].name)

    expect lines.has("{label} {if names.is_empty() { "nobody" } else { names.join(", ") }}")
  }
}

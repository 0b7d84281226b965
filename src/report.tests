import ./helpers { morning, report_on }
import ./invent

// Returns the lines that come between two that begin in the given ways.
fn lines_between(text: Str, first: Str, last: Str) -> List<Text> {
  lines = text.lines()
  starts = lines.find_where(line => line.starts_with(first)) else panic("there's no such line")
  ends = lines.find_where(line => line.starts_with(last)) else panic("there's no such line")
  lines[starts + 1..ends].map(line => "{line}")
}

fn section_titles(text: Str) -> List<Text> {
  lines_between(text, "Each patron", "Whose sessions")
    .filter(line => line.contains(": ") and not line.starts_with(" "))
}

test "each patron is shown from their first difference, and those with none aren't" {
  text = report_on(morning([
    "desk 1",
    "visit Ben 09:00 needs 90 waits 5",
    "visit Cy 09:31 needs 9 waits 30",
  ]))
  expect text.starts_with("""
    Open 09:00-12:00: 1 desk (0 accessible), 4 patrons, 2 visits, 0 bookings, 0 faults

    The first decision that separates them, at 09:31
    ================================================
           old                                     new
      Ben  warned: ends 09:33, someone is waiting  keeps the desk until 09:40

    Each patron whose day differs, from the minute that it does
    ===========================================================

    Ben: works 7 minutes more under the new
               old                                     new
      09:31    warned: ends 09:33, someone is waiting  -
      09:33    signed out: someone is waiting          -
      09:35    -                                       warned: ends 09:40, someone is waiting
      09:40    -                                       signed out: someone is waiting
      all day  waits 0, works 33 minutes               waits 0, works 40 minutes

    Cy: waits 7 minutes more under the new
               old                       new
      09:33    gets desk 1 until 10:03   -
      09:40    -                         gets desk 1 until 10:10
      09:42    finishes                  -
      09:49    -                         finishes
      all day  waits 2, works 9 minutes  waits 9, works 9 minutes

    """)
}

test "a change of desk alone is shown in brief" {
  text = report_on(morning(["desk 1 accessible", "desk 2", "visit Ben 09:00 needs 50 waits 5"]))
  expect text.contains("Ben: the same times, at a different desk\n")
  expect text.contains("gets desk 1 until 09:30  gets desk 2 until 09:30\n")
  expect not text.contains("extended")
}

test "a day with no differences says so" {
  expect report_on(morning(["desk 1", "visit Ben 09:00 needs 50 waits 5"]))
    .contains("\nThe two schedulers make the same decisions all day.\n")
}

test "two who part together are both in the first decision, and one who parts later comes later" {
  text = report_on(morning([
    "desk 1 accessible",
    "desk 2",
    "visit Di 09:00 needs 12 waits 60",
    "visit Cy 09:00 needs 4 waits 60",
    "visit Ada 09:05 needs 5 waits 10",
  ]))

  expect lines_between(text, "The first decision", "Each patron")[1..] == [
    "      old                      new",
    "  Cy  arrives                  arrives",
    "      gets desk 2 until 09:30  gets desk 1 until 09:30",
    "  Di  arrives                  arrives",
    "      gets desk 1 until 09:30  gets desk 2 until 09:30",
    "",
  ]
  expect section_titles(text) == [
    "Cy: the same times, at a different desk",
    "Di: the same times, at a different desk",
    "Ada (needs an accessible desk): waits 7 minutes less under the new",
  ]
}

test "a patron who's left on the list is said to go on waiting" {
  text = report_on(morning([
    "desk 1",
    "visit Di 09:00 needs 10 waits 60",
    "visit Ada 09:01 needs 9 waits 20",
    "visit Ben 09:02 needs 9 waits 60",
  ]))

  expect text.contains("\n  Ben  goes on waiting  gets desk 1 until 09:40\n")
  expect section_titles(text) == ["Ben: waits 11 minutes less under the new"]
}

test "a section's title gives the changes in both waiting and work, or says that there are none" {
  visits = "desk 1\nvisit Ben 09:00 needs 20 waits 12\nvisit Cy 09:05 needs 9 waits 60"
  expect section_titles(report_on(morning([visits, "fault 1 09:10-09:15"])))[0]
    == "Ben: waits 7 minutes less and works 10 minutes more under the new"
  expect section_titles(report_on(morning([
    "desk 1",
    "fault 1 09:10-09:15",
    "visit Ben 09:00 needs 20 waits 12",
  ]))) == ["Ben: waits and works as long under both"]
}

test "the overview counts what's in the day" {
  text = report_on(morning([
    "desk 1 accessible",
    "desk 2",
    "desk 3",
    "booking Ben 1 10:00-10:30",
    "booking Cy 1 11:00-11:30",
    "fault 2 09:00-09:10",
  ]))

  expect text.lines()[0]
    == "Open 09:00-12:00: 3 desks (1 accessible), 4 patrons, 0 visits, 2 bookings, 1 fault"
}

// Returns the first minute in which a patron's two stories say different things.
fn first_difference(pair: Pair) -> Int? {
  for at in 0..=1440 {
    if pair.before.entries.filter(entry => entry.at == at)
        != pair.after.entries.filter(entry => entry.at == at) {
      return at
    }
  }

  none
}

test "patrons are listed as their days part, and the first decision has all the earliest" {
  day = invent.day(each(0..20), 3, 25)
  pairs = comparison.run(day)
  text = render(day, pairs)
  expected = pairs.filter_map(pair => (try first_difference(pair), pair.patron)).sorted()
  earliest = expected[0].0

  expect section_titles(text).map(line => "{line.cut(':').0.cut(' ').0}")
    == expected.map(((_, patron)) => day.patrons[patron].name)

  title = "The first decision that separates them, at {clock.show(earliest)}"
  rows = lines_between(text, title, "Each patron")
    .filter(line => line.get(2) is some(byte) and byte.is_letter())
  expect rows.map(line => "{line.trim().cut(' ').0}")
    == expected.filter(((at, _)) => at == earliest).map(((_, patron)) => day.patrons[patron].name)
}

test "a patron has a section just when their day differs" {
  day = invent.day(each(0..10), 3, 25)
  pairs = comparison.run(day)
  lines = render(day, pairs).lines().map(line => "{line}")
  for pair in pairs {
    name = day.patrons[pair.patron].name
    sections = lines.count(line => line.starts_with("{name}: ") or line.starts_with("{name} ("))
    expect sections == if pair.before == pair.after { 0 } else { 1 }
  }
}

// Returns one side of a patron's section, as the time and the words of each thing that happened.
fn column(section: Str, side: Str) -> List<Text> {
  lines = section.lines()
  starts = lines[1].find_bytes(side) else panic("there's no such column")
  var cells = List<Text>(), time = ""
  for line in lines[2..] {
    if line.starts_with("  all day") { break }
    if not line.starts_with("   ") { time = line[2..7] }
    cell = line[starts..].cut_text("  ").0
    if cell != "-" { cells.push("{time} {cell}") }
  }

  cells
}

test "a section has all that happened to its patron from the minute that their day parts" {
  day = invent.day(each(0..10), 3, 25)
  for parting in find_partings(comparison.run(day)) {
    if parting.pair.has_same_times() { continue }
    section = patron_section(day, parting)
    for (side, story) in [("old", parting.pair.before), ("new", parting.pair.after)] {
      expect column(section, side)
        == story.entries.filter(entry => entry.at >= parting.at).map(entry => {
          "{clock.show(entry.at)} {wording.describe(day, entry.event)}"
        })
    }
  }
}

test "a patron who has gone home isn't said to keep a desk" {
  day = morning(["desk 1", "visit Ben 09:00 needs 5 waits 5"])
  story = comparison.run(day)[1].after
  expect outcome(day, story, 9 * 60 + 4) == ["keeps the desk until 09:30"]
  expect outcome(day, story, 9 * 60 + 6) == ["no change"]
}

import ./helpers { morning }
import ./invent

fn report_on(lines: [Str]) -> Text {
  day = morning(lines)
  render(day, comparison.run(day))
}

test "each patron is shown from their first difference, and those with none aren't" {
  text =
    report_on(["desk 1", "visit Ben 09:00 needs 90 waits 5", "visit Cy 09:31 needs 9 waits 30"])
  expect text.starts_with("""
    Open 09:00-12:00: 1 desk (0 accessible), 4 patrons, 2 visits, 0 bookings, 0 faults

    The first decision that separates them, at 09:31
    ================================================
           old                                     new
      Ben  warned: ends 09:33, someone is waiting  keeps the desk until 09:40

    Each patron whose day differs, from the minute that it does
    ===========================================================

    Ben: works 7 minutes more under the new
               old                                     new
      09:31    warned: ends 09:33, someone is waiting  -
      09:33    signed out: someone is waiting          -
      09:35    -                                       warned: ends 09:40, someone is waiting
      09:40    -                                       signed out: someone is waiting
      all day  waits 0, works 33 minutes               waits 0, works 40 minutes

    Cy: waits 7 minutes more under the new
               old                       new
      09:33    gets desk 1 until 10:03   -
      09:40    -                         gets desk 1 until 10:10
      09:42    finishes                  -
      09:49    -                         finishes
      all day  waits 2, works 9 minutes  waits 9, works 9 minutes

    """)
}

test "a change of desk alone is shown in brief" {
  text = report_on(["desk 1 accessible", "desk 2", "visit Ben 09:00 needs 50 waits 5"])
  expect text.contains("Ben: the same times, at a different desk\n")
  expect text.contains("gets desk 1 until 09:30  gets desk 2 until 09:30\n")
  expect not text.contains("extended")
}

test "a day with no differences says so" {
  expect report_on(["desk 1", "visit Ben 09:00 needs 50 waits 5"])
    .contains("\nThe two schedulers make the same decisions all day.\n")
}

test "a patron has a section just when their day differs" {
  day = invent.day(each(0..10), 3, 25)
  pairs = comparison.run(day)
  lines = render(day, pairs).lines().map(line => "{line}")
  for pair in pairs {
    name = day.patrons[pair.patron].name
    sections = lines.count(line => line.starts_with("{name}: ") or line.starts_with("{name} ("))
    expect sections == if pair.before == pair.after { 0 } else { 1 }
  }
}

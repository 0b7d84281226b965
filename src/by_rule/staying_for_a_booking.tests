// A patron who's already at the desk when their booking of it starts (rule 1).
import /src/day_file
import /src/helpers { morning, play_new, report_on }

test "a patron can book minutes that they've been granted themselves, and keeps their session" {
  (needs, told) = each(
    (15, "09:20 gets desk 1 until 10:00"),
    (25, "09:25 gets desk 1 until 09:55"),
    (35, "09:20 extended until 10:00"),
  )
  played = play_new(morning([
    "desk 1",
    "booking Ben 1 09:20-10:00 made 09:10",
    "visit Ben 09:00 needs {needs} waits 5",
    "visit Ben 09:20 needs 9 waits 5 booked 09:20",
  ]))

  expect played.of("Ben").has(told)
  expect played.story("Ben").minutes_working == needs + 9
}

test "a session that already runs to the end of its patron's booking is left alone" {
  played = play_new(morning([
    "desk 1",
    "booking Ben 1 09:10-{each("09:25", "09:30")} made {each("09:05", "09:10")}",
    "visit Ben 09:00 needs 200 waits 5",
  ]))

  expect played.of("Ben", from: "09:01").first() == "09:25 extended until 09:40"
  expect played.of("Ben").last() == "11:00 signed out: daily limit"
}

test "a patron who stays for one booking after another is warned afresh for each" {
  played = play_new(morning([
    "desk 1",
    "booking Ben 1 09:30-10:00",
    "booking Ben 1 10:00-11:00",
    "visit Ben 09:00 needs 200 waits 5",
  ]))

  expect played.of("Ben", from: "09:01") == [
    "09:25 warned: ends 09:30, daily limit",
    "09:30 extended until 10:00",
    "09:55 warned: ends 10:00, daily limit",
    "10:00 extended until 11:00",
    "10:55 warned: ends 11:00, daily limit",
    "11:00 signed out: daily limit",
  ]
}

test "a patron who stays for a booking isn't moved before it ends" {
  played = play_new(morning([
    "desk 1 accessible",
    "desk 2",
    "fault 2 09:00-09:15",
    "booking Ben 1 09:10-09:25 made 09:05",
    "visit Ben 09:00 needs 90 waits 5",
    "visit Ada 09:12 needs 9 waits 30",
  ]))

  expect played.of("Ben", from: "09:01").first() == "09:25 frees an accessible desk"
}

test "a part ends for its patron's own booking too, which then lapses" {
  played = play_new(morning([
    "desk 1",
    "fault 1 09:01-09:05",
    "booking Ben 1 09:30-10:00",
    "visit Ben 09:00 needs 90 waits 30",
  ]))

  expect played.of("Ben", from: "09:30").first_items(5) == [
    "09:30 leaves the desk for a booking",
    "09:30 keeps 4 minutes and goes first",
    "09:30 waits",
    "09:40 booking lapses",
    "09:40 gets desk 1 until 09:44",
  ]
}

test "a patron whose terminal fails as their booking starts hasn't come for it" {
  played = play_new(morning([
    "desk 1",
    "booking Ben 1 09:20-10:00 made 09:10",
    "fault 1 09:20-09:21",
    "visit Ben 09:00 needs 90 waits 30",
  ]))

  expect played.of("Ben", from: "09:20").first_items(4) == [
    "09:20 terminal fails",
    "09:20 keeps 10 minutes and goes first",
    "09:20 waits",
    "09:30 booking lapses",
  ]
}

// The library gave these days, each with the whole report that it expects.

test "a patron whose session ends as their booking of the desk starts is extended" {
  day = """
    hours 09:00-12:00
    desk 1
    patron Ben
    booking Ben 1 10:10-10:55 made 09:45
    visit Ben 09:40 needs 70 waits 10
    """

  expect report_on(day_file.parse(day)) == """
    Open 09:00-12:00: 1 desk (0 accessible), 1 patron, 1 visit, 1 booking, 0 faults

    The first decision that separates them, at 10:05
    ================================================
           old                   new
      Ben  extended until 10:20  warned: ends 10:10, the desk is booked

    Each patron whose day differs, from the minute that it does
    ===========================================================

    Ben: waits and works as long under both
               old                        new
      10:05    extended until 10:20       warned: ends 10:10, the desk is booked
      10:10    -                          extended until 10:55
      10:15    extended until 10:30       -
      10:20    booking lapses             -
      10:25    extended until 10:40       -
      10:35    extended until 10:50       -
      10:45    extended until 11:00       -
      10:50    finishes                   finishes
      all day  waits 0, works 70 minutes  waits 0, works 70 minutes

    Whose sessions end early
    ========================
    Signed out before the time that they'd been granted, by how many minutes:
      old  nobody
      new  nobody
    Before their work was done:
      old only  nobody
      new only  nobody
      both      nobody

    Who waits longer, by how many minutes
    =====================================
      old  nobody
      new  nobody

    The whole day
    =============
                                             old  new
      Minutes at a computer                   70   70
      Minutes spent waiting                    0    0
      Visits with the work done                1    1
      Visits signed out before that            0    0
      Visits that ended on the waiting list    0    0
      Visits turned away at the daily limit    0    0
      Granted minutes taken away               0    0
      Sign-outs without the full warning       0    0
      Places lost to a failed terminal         0    0
      Minutes waited for an accessible desk    0    0
      Moves to another desk                    0    0

    """
}

test "a booking doesn't lapse under its patron, and a later visit for it is a walk-in's" {
  day = """
    hours 09:00-12:00
    desk 1
    patron Ben
    patron Cy
    booking Ben 1 09:15-10:15 made 09:05
    visit Ben 09:00 needs 70 waits 10
    visit Ben 09:15 needs 55 waits 10 booked 09:15
    visit Cy 09:20 needs 30 waits 30
    """

  expect report_on(day_file.parse(day)) == """
    Open 09:00-12:00: 1 desk (0 accessible), 2 patrons, 3 visits, 1 booking, 0 faults

    The first decision that separates them, at 09:15
    ================================================
           old                         new
      Ben  keeps the desk until 09:30  extended until 10:15

    Each patron whose day differs, from the minute that it does
    ===========================================================

    Ben: waits 10 minutes less and works 90 minutes more under the new
               old                                     new
      09:15    -                                       extended until 10:15
      09:25    booking lapses                          -
               warned: ends 09:30, someone is waiting  -
      09:30    signed out: someone is waiting          -
      09:31    arrives                                 -
               waits                                   -
      09:41    gives up waiting                        -
      10:10    -                                       finishes
               -                                       arrives
               -                                       gets desk 1 until 10:40
      10:35    -                                       extended until 10:50
      10:45    -                                       extended until 11:00
      10:55    -                                       warned: ends 11:00, daily limit
      11:00    -                                       signed out: daily limit
      all day  waits 10, works 30 minutes              waits 0, works 120 minutes

    Cy: waits 20 minutes more and works 30 minutes less under the new
               old                         new
      09:30    gets desk 1 until 10:00     -
      09:50    -                           gives up waiting
      09:55    extended until 10:10        -
      10:00    finishes                    -
      all day  waits 10, works 30 minutes  waits 30, works 0 minutes

    Whose sessions end early
    ========================
    Signed out before the time that they'd been granted, by how many minutes:
      old  nobody
      new  nobody
    Before their work was done:
      old only  nobody
      new only  nobody
      both      Ben

    Who waits longer, by how many minutes
    =====================================
      old  Ben 10
      new  Cy 20

    The whole day
    =============
                                             old  new
      Minutes at a computer                   60  120
      Minutes spent waiting                   20   30
      Visits with the work done                1    1
      Visits signed out before that            1    1
      Visits that ended on the waiting list    1    1
      Visits turned away at the daily limit    0    0
      Granted minutes taken away               0    0
      Sign-outs without the full warning       0    0
      Places lost to a failed terminal         0    0
      Minutes waited for an accessible desk    0    0
      Moves to another desk                    0    0

    """
}

test "a booking lapses if its patron's terminal fails just as it starts" {
  day = """
    # Ben's terminal fails as his booking starts, so he hasn't come for it.
    hours 09:00-12:00
    desk 1
    patron Ben
    booking Ben 1 09:20-10:00 made 09:10
    fault 1 09:20-09:21
    visit Ben 09:00 needs 35 waits 30
    """

  expect report_on(day_file.parse(day)) == """
    Open 09:00-12:00: 1 desk (0 accessible), 1 patron, 1 visit, 1 booking, 1 fault

    The first decision that separates them, at 09:20
    ================================================
           old                           new
      Ben  terminal fails                terminal fails
           sent to the back of the list  keeps 10 minutes and goes first
           waits                         waits

    Each patron whose day differs, from the minute that it does
    ===========================================================

    Ben: waits 9 minutes more under the new
               old                           new
      09:20    terminal fails                terminal fails
               sent to the back of the list  keeps 10 minutes and goes first
               waits                         waits
      09:21    gets desk 1 until 09:51       -
      09:30    booking lapses                booking lapses
               -                             gets desk 1 until 09:40
      09:35    -                             extended until 09:50
      09:36    finishes                      -
      09:45    -                             finishes
      all day  waits 1, works 35 minutes     waits 10, works 35 minutes

    Whose sessions end early
    ========================
    Signed out before the time that they'd been granted, by how many minutes:
      old  nobody
      new  nobody
    Before their work was done:
      old only  nobody
      new only  nobody
      both      nobody

    Who waits longer, by how many minutes
    =====================================
      old  nobody
      new  Ben 9

    The whole day
    =============
                                             old  new
      Minutes at a computer                   35   35
      Minutes spent waiting                    1   10
      Visits with the work done                1    1
      Visits signed out before that            0    0
      Visits that ended on the waiting list    0    0
      Visits turned away at the daily limit    0    0
      Granted minutes taken away               0    0
      Sign-outs without the full warning       0    0
      Places lost to a failed terminal         1    0
      Minutes waited for an accessible desk    0    0
      Moves to another desk                    0    0

    """
}

// Which of the bookings that are made during the day are taken (rules 1 and 9).
import /src/day_file
import /src/helpers { morning, play_new, report_on }

test "a booking is declined if its desk is out of order, after that minute's faults and repairs" {
  (made, told) = each(
    ("09:19", "10:10 booking lapses"),
    ("09:20", "09:20 booking declined"),
    ("09:29", "09:29 booking declined"),
    ("09:30", "10:10 booking lapses"),
  )

  played =
    play_new(morning(["desk 1", "fault 1 09:20-09:30", "booking Ben 1 10:00-10:30 made {made}"]))

  expect played.of("Ben") == [told]
}

test "a booking can have just the daily minutes that aren't used, granted, kept or set aside" {
  // Ben is granted 30 minutes. He waits with 25 of them from 09:05, has 15 as a part from 09:15,
  // and waits with the rest from 09:30. He has also booked 15.
  made = each("09:01", "09:05", "09:10", "09:20", "09:30", "09:31")
  (ends, is_declined) = each(("11:15", false), ("11:16", true))
  played = play_new(morning([
    "desk 1",
    "desk 2",
    "desk 3",
    "fault 1 09:05-12:00",
    "fault 2 09:02-09:15",
    "booking Cy 2 09:30-09:45",
    "booking Di 3 09:00-09:50",
    "booking Ben 3 11:45-12:00",
    "booking Ben 3 10:00-{ends} made {made}",
    "visit Ben 09:00 needs 90 waits 30",
    "visit Di 09:00 needs 50 waits 5 booked 09:00",
  ]))

  expect played.of("Ben").has("09:30 keeps 10 minutes and goes first")
  expect played.of("Ben").has("{made} booking declined") == is_declined
}

test "a patron who has left during a part keeps nothing that a booking has to leave room for" {
  played = play_new(morning([
    "desk 1",
    "fault 1 09:05-09:15",
    "booking Cy 1 09:30-09:45",
    "booking Ben 1 10:00-11:50 made 09:20",
    "visit Ben 09:00 needs 10 waits 30",
  ]))

  expect played.of("Ben", from: "09:20") == ["09:20 finishes", "10:10 booking lapses"]
}

test "a walk-in who books while they're waiting has that much less to spend" {
  (ends, told) = each(
    ("11:45", "09:20 gets desk 1 until 09:35"),
    ("11:55", "09:20 gets desk 1 until 09:25"),
    ("11:56", "09:10 turned away: daily minutes used up"),
  )

  played = play_new(morning([
    "desk 1",
    "booking Ben 1 10:00-{ends} made 09:10",
    "visit Cy 09:00 needs 20 waits 5",
    "visit Ben 09:05 needs 90 waits 30",
  ]))

  expect played.of("Ben", from: "09:06").first() == told
}

test "a booking is declined if another patron has been granted its first minute" {
  played = play_new(morning([
    "desk 1",
    "desk 2",
    "booking Cy 1 09:29-10:00 made 09:10",
    "visit Ben 09:00 needs 35 waits 5",
    "visit Cy 09:29 needs 9 waits 5 booked 09:29",
  ]))

  expect played.of("Ben", from: "09:01") == ["09:25 extended until 09:40", "09:35 finishes"]
  expect played.of("Cy").first_items(3)
    == ["09:10 booking declined", "09:29 arrives", "09:29 gets desk 2 until 09:59"]
}

test "a booking for the end of a session is taken until the session has been extended" {
  (made, bens_last, cys_seat) = each(
    ("09:25", "09:30 signed out: the desk is booked", "09:30 gets desk 1 until 10:00"),
    ("09:26", "09:40 signed out: someone is waiting", "09:40 gets desk 1 until 10:10"),
  )

  played = play_new(morning([
    "desk 1",
    "booking Cy 1 09:30-10:00 made {made}",
    "visit Ben 09:00 needs 90 waits 5",
    "visit Cy 09:30 needs 9 waits 30 booked 09:30",
  ]))

  expect played.of("Ben").last() == bens_last
  expect played.of("Cy").has(cys_seat)
}

test "a booking that's made as it starts gets a desk that's given up in that minute" {
  played = play_new(morning([
    "desk 1",
    "booking Cy 1 09:30-10:00 made 09:30",
    "visit Ben 09:00 needs {each(30, 90)} waits 5",
    "visit Di 09:10 needs 9 waits 60",
    "visit Cy 09:30 needs 9 waits 5 booked 09:30",
  ]))

  expect played.of("Cy") == ["09:30 arrives", "09:30 gets desk 1 until 10:00", "09:39 finishes"]
}

test "a booking is declined if a part would run into it, even the patron's own" {
  played = play_new(morning([
    "desk 1",
    "fault 1 09:01-09:05",
    "booking Di 1 09:30-09:45",
    "booking {each("Ben", "Cy")} 1 09:15-09:30 made 09:10",
    "visit Ben 09:00 needs 90 waits 30",
  ]))

  expect (played.of("Ben") + played.of("Cy")).has("09:10 booking declined")
  expect played.of("Ben", from: "09:11").first_items(3) == [
    "09:25 warned: ends 09:30, the desk is booked",
    "09:30 leaves the desk for a booking",
    "09:30 keeps 4 minutes and goes first",
  ]
}

test "a declined booking is told before a lapse or kept minutes, and can't have what lapses then" {
  played = play_new(morning([
    "desk 1",
    "desk 2",
    "fault 1 10:10-12:00",
    "booking Ben 2 10:00-10:30",
    "booking Ben 2 10:45-12:00 made 10:10",
    "visit Ben 09:59 needs 90 waits 5",
  ]))

  expect played.of("Ben", from: "10:10").first_items(4) == [
    "10:10 terminal fails",
    "10:10 booking declined",
    "10:10 booking lapses",
    "10:10 keeps 19 minutes and goes first",
  ]
}

// The library gave these days, each with the whole report that it expects.

test "a booking that's made during the day holds its desk from then on" {
  day = """
    hours 09:00-12:00
    desk 1
    patron Ada
    patron Ben
    booking Ben 1 10:00-10:30 made 09:30
    visit Ada 09:05 needs 90 waits 10
    visit Ben 10:04 needs 20 waits 10 booked 10:00
    """

  expect report_on(day_file.parse(day)) == """
    Open 09:00-12:00: 1 desk (0 accessible), 2 patrons, 2 visits, 1 booking, 0 faults

    The first decision that separates them, at 09:50
    ================================================
           old                   new
      Ada  extended until 10:05  extended until 10:00

    Each patron whose day differs, from the minute that it does
    ===========================================================

    Ada: works 4 minutes less under the new
               old                             new
      09:50    extended until 10:05            extended until 10:00
      09:55    -                               warned: ends 10:00, the desk is booked
      10:00    extended until 10:15            signed out: the desk is booked
      10:04    signed out: the desk is booked  -
      all day  waits 0, works 59 minutes       waits 0, works 55 minutes

    Whose sessions end early
    ========================
    Signed out before the time that they'd been granted, by how many minutes:
      old  Ada 11
      new  nobody
    Before their work was done:
      old only  nobody
      new only  nobody
      both      Ada

    Who waits longer, by how many minutes
    =====================================
      old  nobody
      new  nobody

    The whole day
    =============
                                             old  new
      Minutes at a computer                   79   75
      Minutes spent waiting                    0    0
      Visits with the work done                1    1
      Visits signed out before that            1    1
      Visits that ended on the waiting list    0    0
      Visits turned away at the daily limit    0    0
      Granted minutes taken away              11    0
      Sign-outs without the full warning       1    0
      Places lost to a failed terminal         0    0
      Minutes waited for an accessible desk    0    0
      Moves to another desk                    0    0

    """
}

test "a booking is heard after a patron leaves, and before another arrives" {
  day = """
    hours 09:00-12:00
    desk 1
    patron Ada
    patron Ben
    patron Cy
    booking Ben 1 10:00-10:30 made 09:56
    visit Ada 09:50 needs 6 waits 5
    visit Cy 09:56 needs 20 waits 30
    """

  expect report_on(day_file.parse(day)) == """
    Open 09:00-12:00: 1 desk (0 accessible), 3 patrons, 2 visits, 1 booking, 0 faults

    The first decision that separates them, at 09:56
    ================================================
          old                      new
      Cy  arrives                  arrives
          gets desk 1 until 10:26  waits

    Each patron whose day differs, from the minute that it does
    ===========================================================

    Cy: waits 14 minutes more under the new
               old                        new
      09:56    arrives                    arrives
               gets desk 1 until 10:26    waits
      10:10    -                          gets desk 1 until 10:40
      10:16    finishes                   -
      10:30    -                          finishes
      all day  waits 0, works 20 minutes  waits 14, works 20 minutes

    Whose sessions end early
    ========================
    Signed out before the time that they'd been granted, by how many minutes:
      old  nobody
      new  nobody
    Before their work was done:
      old only  nobody
      new only  nobody
      both      nobody

    Who waits longer, by how many minutes
    =====================================
      old  nobody
      new  Cy 14

    The whole day
    =============
                                             old  new
      Minutes at a computer                   26   26
      Minutes spent waiting                    0   14
      Visits with the work done                2    2
      Visits signed out before that            0    0
      Visits that ended on the waiting list    0    0
      Visits turned away at the daily limit    0    0
      Granted minutes taken away               0    0
      Sign-outs without the full warning       0    0
      Places lost to a failed terminal         0    0
      Minutes waited for an accessible desk    0    0
      Moves to another desk                    0    0

    """
}

test "a booking for a desk that's out of order is declined, and its visit is a walk-in's" {
  day = """
    hours 09:00-12:00
    desk 1
    desk 2
    patron Ada
    patron Ben
    patron Cy
    fault 2 09:20-09:58
    booking Ben 2 10:00-10:45 made 09:20
    visit Ada 09:22 needs 28 waits 10
    visit Ben 09:40 needs 25 waits 30 booked 10:00
    visit Cy 09:59 needs 10 waits 5
    """

  expect report_on(day_file.parse(day)) == """
    Open 09:00-12:00: 2 desks (0 accessible), 3 patrons, 3 visits, 1 booking, 1 fault

    The first decision that separates them, at 09:20
    ================================================
           old        new
      Ben  no change  booking declined

    Each patron whose day differs, from the minute that it does
    ===========================================================

    Ben: waits 10 minutes more under the new
               old                        new
      09:20    -                          booking declined
      09:40    arrives                    arrives
               waits                      waits
      09:50    -                          gets desk 1 until 10:20
      10:00    gets desk 2 until 10:45    -
      10:15    -                          finishes
      10:25    finishes                   -
      all day  waits 0, works 25 minutes  waits 10, works 25 minutes

    Ada: waits and works as long under both
               old                        new
      09:47    extended until 10:02       warned: ends 09:52, someone is waiting
      09:50    finishes                   finishes
      all day  waits 0, works 28 minutes  waits 0, works 28 minutes

    Cy: the same times, at a different desk
             old                      new
      09:59  arrives                  arrives
             gets desk 1 until 10:29  gets desk 2 until 10:29

    Whose sessions end early
    ========================
    Signed out before the time that they'd been granted, by how many minutes:
      old  nobody
      new  nobody
    Before their work was done:
      old only  nobody
      new only  nobody
      both      nobody

    Who waits longer, by how many minutes
    =====================================
      old  nobody
      new  Ben 10

    The whole day
    =============
                                             old  new
      Minutes at a computer                   63   63
      Minutes spent waiting                    0   10
      Visits with the work done                3    3
      Visits signed out before that            0    0
      Visits that ended on the waiting list    0    0
      Visits turned away at the daily limit    0    0
      Granted minutes taken away               0    0
      Sign-outs without the full warning       0    0
      Places lost to a failed terminal         0    0
      Minutes waited for an accessible desk    0    0
      Moves to another desk                    0    0

    """
}

test "one patron's bookings in a minute go in order of their starts, while the daily minutes last" {
  day = """
    hours 09:00-14:00
    desk 1
    desk 2
    patron Ada
    patron Ben
    booking Ada 1 12:00-12:30 made 11:00
    booking Ben 2 13:00-13:15 made 11:00
    booking Ben 2 12:00-12:20 made 11:00
    visit Ada 09:00 needs 90 waits 10
    visit Ben 09:00 needs 90 waits 10
    visit Ada 12:00 needs 20 waits 10 booked 12:00
    visit Ben 12:00 needs 10 waits 10 booked 12:00
    """

  expect report_on(day_file.parse(day)) == """
    Open 09:00-14:00: 2 desks (0 accessible), 2 patrons, 4 visits, 3 bookings, 0 faults

    The first decision that separates them, at 11:00
    ================================================
           old        new
      Ben  no change  booking declined

    Each patron whose day differs, from the minute that it does
    ===========================================================

    Ben: waits and works as long under both
               old                         new
      11:00    -                           booking declined
      12:00    arrives                     arrives
               gets desk 2 until 12:20     gets desk 2 until 12:20
      12:10    finishes                    finishes
      13:10    booking lapses              -
      all day  waits 0, works 100 minutes  waits 0, works 100 minutes

    Whose sessions end early
    ========================
    Signed out before the time that they'd been granted, by how many minutes:
      old  nobody
      new  nobody
    Before their work was done:
      old only  nobody
      new only  nobody
      both      nobody

    Who waits longer, by how many minutes
    =====================================
      old  nobody
      new  nobody

    The whole day
    =============
                                             old  new
      Minutes at a computer                  210  210
      Minutes spent waiting                    0    0
      Visits with the work done                4    4
      Visits signed out before that            0    0
      Visits that ended on the waiting list    0    0
      Visits turned away at the daily limit    0    0
      Granted minutes taken away               0    0
      Sign-outs without the full warning       0    0
      Places lost to a failed terminal         0    0
      Minutes waited for an accessible desk    0    0
      Moves to another desk                    0    0

    """
}

test "kept and granted minutes count against a booking, and a taken one's are set aside" {
  day = """
    hours 09:00-14:00
    desk 1
    desk 2
    patron Ada
    patron Ben
    fault 1 09:10-09:30
    booking Ada 2 11:00-12:31 made 09:15
    booking Ben 1 11:00-12:15 made 09:40
    visit Ada 09:00 needs 25 waits 60
    visit Ben 09:05 needs 80 waits 10
    """

  expect report_on(day_file.parse(day)) == """
    Open 09:00-14:00: 2 desks (0 accessible), 2 patrons, 2 visits, 2 bookings, 1 fault

    The first decision that separates them, at 09:10
    ================================================
           old                           new
      Ada  terminal fails                terminal fails
           sent to the back of the list  keeps 20 minutes and goes first
           waits                         waits

    Each patron whose day differs, from the minute that it does
    ===========================================================

    Ada: waits and works as long under both
               old                           new
      09:10    terminal fails                terminal fails
               sent to the back of the list  keeps 20 minutes and goes first
               waits                         waits
      09:15    -                             booking declined
      09:30    gets desk 1 until 10:00       gets desk 1 until 09:50
      09:45    finishes                      finishes
      11:10    booking lapses                -
      all day  waits 20, works 25 minutes    waits 20, works 25 minutes

    Ben: works 35 minutes less under the new
               old                        new
      09:40    extended until 09:55       extended until 09:50
      09:45    -                          warned: ends 09:50, daily limit
      09:50    extended until 10:05       signed out: daily limit
      10:00    extended until 10:15       -
      10:10    extended until 10:25       -
      10:20    extended until 10:35       -
      10:25    finishes                   -
      11:10    booking lapses             booking lapses
      all day  waits 0, works 80 minutes  waits 0, works 45 minutes

    Whose sessions end early
    ========================
    Signed out before the time that they'd been granted, by how many minutes:
      old  nobody
      new  nobody
    Before their work was done:
      old only  nobody
      new only  Ben
      both      nobody

    Who waits longer, by how many minutes
    =====================================
      old  nobody
      new  nobody

    The whole day
    =============
                                             old  new
      Minutes at a computer                  105   70
      Minutes spent waiting                   20   20
      Visits with the work done                2    1
      Visits signed out before that            0    1
      Visits that ended on the waiting list    0    0
      Visits turned away at the daily limit    0    0
      Granted minutes taken away               0    0
      Sign-outs without the full warning       0    0
      Places lost to a failed terminal         1    0
      Minutes waited for an accessible desk    0    0
      Moves to another desk                    0    0

    """
}

test "minutes that are granted and then booked count twice until the booking starts" {
  day = """
    # Until the start, 09:15-09:30 counts as both granted and set aside.
    hours 09:00-12:00
    desk 1
    desk 2
    patron Ben
    patron Cy
    booking Ben 1 09:15-10:45 made 09:05
    booking Cy 2 09:15-10:46 made 09:05
    visit Ben 09:00 needs 40 waits 5
    visit Cy 09:00 needs 40 waits 5
    """

  expect report_on(day_file.parse(day)) == """
    Open 09:00-12:00: 2 desks (0 accessible), 2 patrons, 2 visits, 2 bookings, 0 faults

    The first decision that separates them, at 09:05
    ================================================
          old                         new
      Cy  keeps the desk until 09:30  booking declined

    Each patron whose day differs, from the minute that it does
    ===========================================================

    Cy: waits and works as long under both
               old                        new
      09:05    -                          booking declined
      09:25    booking lapses             extended until 09:40
               extended until 09:40       -
      09:35    extended until 09:50       extended until 09:50
      09:40    finishes                   finishes
      all day  waits 0, works 40 minutes  waits 0, works 40 minutes

    Ben: waits and works as long under both
               old                        new
      09:15    -                          extended until 10:45
      09:25    booking lapses             -
               extended until 09:40       -
      09:35    extended until 09:50       -
      09:40    finishes                   finishes
      all day  waits 0, works 40 minutes  waits 0, works 40 minutes

    Whose sessions end early
    ========================
    Signed out before the time that they'd been granted, by how many minutes:
      old  nobody
      new  nobody
    Before their work was done:
      old only  nobody
      new only  nobody
      both      nobody

    Who waits longer, by how many minutes
    =====================================
      old  nobody
      new  nobody

    The whole day
    =============
                                             old  new
      Minutes at a computer                   80   80
      Minutes spent waiting                    0    0
      Visits with the work done                2    2
      Visits signed out before that            0    0
      Visits that ended on the waiting list    0    0
      Visits turned away at the daily limit    0    0
      Granted minutes taken away               0    0
      Sign-outs without the full warning       0    0
      Places lost to a failed terminal         0    0
      Minutes waited for an accessible desk    0    0
      Moves to another desk                    0    0

    """
}

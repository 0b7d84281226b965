// Moves in place of a sign-out (rule 7).
import /src/day_file
import /src/helpers { morning, play_new, report_on }

test "a desk isn't spare while it's held, out of order, or booked in under 15 minutes" {
  (line, outcome) = each(
    ("booking Di 2 09:45-10:30", "moves to desk 2 until 09:40"),
    ("booking Di 2 09:44-10:30", "signed out: the desk is booked"),
    ("booking Di 2 09:21-10:30", "signed out: the desk is booked"),
    ("booking Di 2 09:20-10:30", "moves to desk 2 until 09:40"),
    ("fault 2 09:30-09:31", "signed out: the desk is booked"),
    ("visit Di 09:30 needs 9 waits 5", "signed out: the desk is booked"),
  )

  played = play_new(morning([
    "desk 1",
    "desk 2",
    "booking Cy 1 09:30-10:00",
    line,
    "visit Ben 09:00 needs 90 waits 5",
  ]))

  expect played.of("Ben", from: "09:30")[0] == "09:30 {outcome}"
}

test "a desk that's given up in the same minute is spare, and a tie goes to the first desk left" {
  played = play_new(morning([
    "desk 1",
    "desk 2",
    "desk 3 accessible",
    "booking Ben 1 09:30-10:00",
    "booking Di 2 09:30-10:00",
    "booking Ada 3 10:30-12:00",
    "visit Cy 09:00 needs 90 waits 5",
    "visit Ben 09:00 needs 90 waits 5",
    "visit Ada 09:00 needs 90 waits 5",
  ]))

  expect played.of("Ada").has("09:30 signed out: daily limit")
  expect played.of("Cy").has("09:30 moves to desk 3 until 09:40")
  expect played.of("Ben").has("09:30 signed out: the desk is booked")
}

test "a move in place of a sign-out doesn't spend the minutes of a booking" {
  (booked, outcome) = each(
    ("10:40", "moves to desk 2 until 09:40"),
    ("10:37", "moves to desk 2 until 09:37"),
    ("10:35", "moves to desk 2 until 09:35"),
    ("10:34", "signed out: the desk is booked"),
  )

  played = play_new(morning([
    "desk 1",
    "desk 2",
    "booking Cy 1 09:30-10:00",
    "booking Ben 2 {booked}-12:00",
    "visit Ben 09:00 needs 90 waits 5",
  ]))

  expect played.of("Ben", from: "09:30")[0] == "09:30 {outcome}"
}

test "a patron may move again and again" {
  played = play_new(morning([
    "desk 1",
    "desk 2",
    "booking Di 1 09:30-09:45",
    "booking Cy 2 09:45-10:00",
    "visit Ben 09:00 needs 50 waits 5",
  ]))

  expect played.of("Ben", from: "09:30") == [
    "09:30 moves to desk 2 until 09:40",
    "09:35 extended until 09:45",
    "09:40 warned: ends 09:45, the desk is booked",
    "09:45 moves to desk 1 until 09:55",
    "09:50 finishes",
  ]
}

test "a move after a failure is on the usual terms, with that minute's bookings and lapses" {
  (line, outcome) = each(
    ("booking Ben 2 10:35-12:00 made 09:30", "moves to desk 2 until 09:35"),
    ("booking Ben 2 10:34-12:00 made 09:30", "signed out: no minutes were left"),
    ("booking Ben 2 09:20-10:50", "moves to desk 2 until 09:40"),
    ("visit Di 09:30 needs 9 waits 5", "signed out: no minutes were left"),
  )

  played = play_new(morning([
    "desk 1",
    "desk 2",
    "booking Cy 1 09:30-10:00",
    "fault 1 09:30-09:45",
    line,
    "visit Ben 09:00 needs 90 waits 5",
  ]))

  expect played.of("Ben").has("09:30 terminal fails")
  expect played.of("Ben").has("09:30 {outcome}")
}

test "a patron whose terminal fails as their time ends takes their usual turn for a spare desk" {
  (failing, bens_last) = each((1, "no minutes were left"), (2, "the desk is booked"))
  played = play_new(morning([
    "desk 1",
    "desk 2",
    "desk 3",
    "booking Di 1 09:30-10:00",
    "booking Ben 2 09:30-10:00",
    "fault {failing} 09:30-09:45",
    "visit Ben 09:00 needs 90 waits 5",
    "visit Cy 09:01 needs 90 waits 5",
    "fault 3 09:00-09:05",
  ]))

  expect played.of("Cy").has("09:30 moves to desk 3 until 09:40")
  expect played.of("Ben").has("09:30 signed out: {bens_last}")
}

// The library gave these days, each with the whole report that it expects.

test "a patron whose desk is booked moves to a spare one, and goes on as usual" {
  day = """
    hours 09:00-12:00
    desk 1
    desk 2
    patron Ada
    patron Ben
    booking Ben 1 09:40-10:10
    visit Ada 09:00 needs 60 waits 10
    visit Ben 09:40 needs 20 waits 10 booked 09:40
    """

  expect report_on(day_file.parse(day)) == """
    Open 09:00-12:00: 2 desks (0 accessible), 2 patrons, 2 visits, 1 booking, 0 faults

    The first decision that separates them, at 09:35
    ================================================
           old                   new
      Ada  extended until 09:50  warned: ends 09:40, the desk is booked

    Each patron whose day differs, from the minute that it does
    ===========================================================

    Ada: works 20 minutes more under the new
               old                             new
      09:35    extended until 09:50            warned: ends 09:40, the desk is booked
      09:40    signed out: the desk is booked  moves to desk 2 until 09:50
      09:45    -                               extended until 10:00
      09:55    -                               extended until 10:10
      10:00    -                               finishes
      all day  waits 0, works 40 minutes       waits 0, works 60 minutes

    Whose sessions end early
    ========================
    Signed out before the time that they'd been granted, by how many minutes:
      old  Ada 10
      new  nobody
    Before their work was done:
      old only  Ada
      new only  nobody
      both      nobody

    Who waits longer, by how many minutes
    =====================================
      old  nobody
      new  nobody

    The whole day
    =============
                                             old  new
      Minutes at a computer                   60   80
      Minutes spent waiting                    0    0
      Visits with the work done                1    2
      Visits signed out before that            1    0
      Visits that ended on the waiting list    0    0
      Visits turned away at the daily limit    0    0
      Granted minutes taken away              10    0
      Sign-outs without the full warning       1    0
      Places lost to a failed terminal         0    0
      Minutes waited for an accessible desk    0    0
      Moves to another desk                    0    1

    """
}

test "those who need an accessible desk choose a spare one first, and then the lighter user" {
  day = """
    hours 09:00-12:00
    desk 1
    desk 2
    desk 3 accessible
    desk 4 accessible
    desk 5
    patron Ada
    patron Ben
    patron Cy accessible
    patron Dev
    patron Esi
    patron Fay
    booking Dev 1 09:40-10:00
    booking Esi 2 09:40-10:00
    booking Fay 3 09:40-10:00
    visit Ada 09:00 needs 44 waits 10
    visit Cy 09:00 needs 44 waits 10
    visit Ben 09:10 needs 34 waits 10
    """

  expect report_on(day_file.parse(day)) == """
    Open 09:00-12:00: 5 desks (2 accessible), 6 patrons, 3 visits, 3 bookings, 0 faults

    The first decision that separates them, at 09:35
    ================================================
           old                   new
      Ada  extended until 09:50  warned: ends 09:40, the desk is booked
      Ben  extended until 09:50  warned: ends 09:40, the desk is booked
      Cy   extended until 09:50  warned: ends 09:40, the desk is booked

    Each patron whose day differs, from the minute that it does
    ===========================================================

    Ada: works 4 minutes less under the new
               old                        new
      09:35    extended until 09:50       warned: ends 09:40, the desk is booked
      09:40    -                          signed out: the desk is booked
      09:44    finishes                   -
      all day  waits 0, works 44 minutes  waits 0, works 40 minutes

    Ben: waits and works as long under both
               old                        new
      09:35    extended until 09:50       warned: ends 09:40, the desk is booked
      09:40    -                          moves to desk 5 until 09:50
      09:44    finishes                   finishes
      all day  waits 0, works 34 minutes  waits 0, works 34 minutes

    Cy (needs an accessible desk): waits and works as long under both
               old                        new
      09:35    extended until 09:50       warned: ends 09:40, the desk is booked
      09:40    -                          moves to desk 4 until 09:50
      09:44    finishes                   finishes
      all day  waits 0, works 44 minutes  waits 0, works 44 minutes

    Whose sessions end early
    ========================
    Signed out before the time that they'd been granted, by how many minutes:
      old  nobody
      new  nobody
    Before their work was done:
      old only  nobody
      new only  Ada
      both      nobody

    Who waits longer, by how many minutes
    =====================================
      old  nobody
      new  nobody

    The whole day
    =============
                                             old  new
      Minutes at a computer                  122  118
      Minutes spent waiting                    0    0
      Visits with the work done                3    2
      Visits signed out before that            0    1
      Visits that ended on the waiting list    0    0
      Visits turned away at the daily limit    0    0
      Granted minutes taken away               0    0
      Sign-outs without the full warning       0    0
      Places lost to a failed terminal         0    0
      Minutes waited for an accessible desk    0    0
      Moves to another desk                    0    2

    """
}

test "five daily minutes are enough for a move, with a fresh warning, and four aren't" {
  day = """
    hours 09:00-12:00
    desk 1
    desk 2
    desk 3
    desk 4
    patron Ada
    patron Ben
    patron Cy
    patron Dev
    booking Ada 1 09:00-10:55
    booking Ben 2 09:00-10:56
    booking Cy 1 10:55-11:15
    booking Dev 2 10:56-11:15
    visit Ada 09:00 needs 150 waits 10 booked 09:00
    visit Ben 09:00 needs 150 waits 10 booked 09:00
    """

  expect report_on(day_file.parse(day)) == """
    Open 09:00-12:00: 4 desks (0 accessible), 4 patrons, 2 visits, 4 bookings, 0 faults

    The first decision that separates them, at 10:50
    ================================================
           old                   new
      Ada  extended until 11:00  warned: ends 10:55, the desk is booked

    Each patron whose day differs, from the minute that it does
    ===========================================================

    Ada: waits and works as long under both
               old                              new
      10:50    extended until 11:00             warned: ends 10:55, the desk is booked
      10:55    warned: ends 11:00, daily limit  moves to desk 3 until 11:00
               -                                warned: ends 11:00, daily limit
      11:00    signed out: daily limit          signed out: daily limit
      all day  waits 0, works 120 minutes       waits 0, works 120 minutes

    Ben: works 4 minutes less under the new
               old                              new
      10:51    extended until 11:00             warned: ends 10:56, the desk is booked
      10:55    warned: ends 11:00, daily limit  -
      10:56    -                                signed out: the desk is booked
      11:00    signed out: daily limit          -
      all day  waits 0, works 120 minutes       waits 0, works 116 minutes

    Whose sessions end early
    ========================
    Signed out before the time that they'd been granted, by how many minutes:
      old  nobody
      new  nobody
    Before their work was done:
      old only  nobody
      new only  nobody
      both      Ada, Ben

    Who waits longer, by how many minutes
    =====================================
      old  nobody
      new  nobody

    The whole day
    =============
                                             old  new
      Minutes at a computer                  240  236
      Minutes spent waiting                    0    0
      Visits with the work done                0    0
      Visits signed out before that            2    2
      Visits that ended on the waiting list    0    0
      Visits turned away at the daily limit    0    0
      Granted minutes taken away               0    0
      Sign-outs without the full warning       0    0
      Places lost to a failed terminal         0    0
      Minutes waited for an accessible desk    0    0
      Moves to another desk                    0    1

    """
}

test "whoever is waiting gets an empty desk first, and a move can lift a warning at once" {
  day = """
    hours 09:00-12:00
    desk 1
    desk 2 accessible
    patron Ada accessible
    patron Ben
    patron Cy
    patron Dev
    visit Ben 09:00 needs 10 waits 10
    visit Cy 09:01 needs 38 waits 10
    visit Ada 09:05 needs 20 waits 40
    visit Dev 09:08 needs 18 waits 40
    """

  expect report_on(day_file.parse(day)) == """
    Open 09:00-12:00: 2 desks (1 accessible), 4 patrons, 4 visits, 0 bookings, 0 faults

    The first decision that separates them, at 09:10
    ================================================
           old              new
      Dev  goes on waiting  gets desk 1 until 09:40

    Each patron whose day differs, from the minute that it does
    ===========================================================

    Dev: waits 21 minutes less under the new
               old                         new
      09:10    -                           gets desk 1 until 09:40
      09:28    -                           finishes
      09:31    gets desk 1 until 10:01     -
      09:49    finishes                    -
      all day  waits 23, works 18 minutes  waits 2, works 18 minutes

    Ada (needs an accessible desk): waits 3 minutes less under the new
               old                         new
      09:28    -                           gets desk 2 until 09:58
      09:31    gets desk 2 until 10:01     -
      09:48    -                           finishes
      09:51    finishes                    -
      all day  waits 26, works 20 minutes  waits 23, works 20 minutes

    Cy: works 8 minutes more under the new
               old                             new
      09:28    -                               frees an accessible desk
               -                               moves to desk 1 until 09:31
               -                               extended until 09:41
      09:31    signed out: someone is waiting  -
      09:36    -                               extended until 09:51
      09:39    -                               finishes
      all day  waits 0, works 30 minutes       waits 0, works 38 minutes

    Whose sessions end early
    ========================
    Signed out before the time that they'd been granted, by how many minutes:
      old  nobody
      new  nobody
    Before their work was done:
      old only  Cy
      new only  nobody
      both      nobody

    Who waits longer, by how many minutes
    =====================================
      old  Dev 21, Ada 3
      new  nobody

    The whole day
    =============
                                             old  new
      Minutes at a computer                   78   86
      Minutes spent waiting                   49   25
      Visits with the work done                3    4
      Visits signed out before that            1    0
      Visits that ended on the waiting list    0    0
      Visits turned away at the daily limit    0    0
      Granted minutes taken away               0    0
      Sign-outs without the full warning       0    0
      Places lost to a failed terminal         0    0
      Minutes waited for an accessible desk   26   23
      Moves to another desk                    0    1

    """
}

test "a patron whose terminal fails just as their time ends moves to a spare desk" {
  day = """
    hours 09:00-12:00
    desk 1
    desk 2
    patron Ada
    patron Ben
    booking Ben 1 09:30-10:00
    fault 1 09:30-09:45
    visit Ada 09:00 needs 60 waits 30
    """

  expect report_on(day_file.parse(day)) == """
    Open 09:00-12:00: 2 desks (0 accessible), 2 patrons, 1 visit, 1 booking, 1 fault

    The first decision that separates them, at 09:25
    ================================================
           old                   new
      Ada  extended until 09:40  warned: ends 09:30, the desk is booked

    Each patron whose day differs, from the minute that it does
    ===========================================================

    Ada: waits and works as long under both
               old                           new
      09:25    extended until 09:40          warned: ends 09:30, the desk is booked
      09:30    terminal fails                terminal fails
               sent to the back of the list  moves to desk 2 until 09:40
               gets desk 2 until 10:00       -
      09:35    -                             extended until 09:50
      09:45    -                             extended until 10:00
      09:55    extended until 10:10          extended until 10:10
      10:00    finishes                      finishes
      all day  waits 0, works 60 minutes     waits 0, works 60 minutes

    Whose sessions end early
    ========================
    Signed out before the time that they'd been granted, by how many minutes:
      old  nobody
      new  nobody
    Before their work was done:
      old only  nobody
      new only  nobody
      both      nobody

    Who waits longer, by how many minutes
    =====================================
      old  nobody
      new  nobody

    The whole day
    =============
                                             old  new
      Minutes at a computer                   60   60
      Minutes spent waiting                    0    0
      Visits with the work done                1    1
      Visits signed out before that            0    0
      Visits that ended on the waiting list    0    0
      Visits turned away at the daily limit    0    0
      Granted minutes taken away               0    0
      Sign-outs without the full warning       0    0
      Places lost to a failed terminal         1    0
      Minutes waited for an accessible desk    0    0
      Moves to another desk                    0    1

    """
}

test "a patron who makes way with exactly five daily minutes left moves to a spare desk" {
  day = """
    hours 09:00-13:00
    desk 1 accessible
    desk 2
    patron Ada accessible
    patron Ben
    booking Ben 1 09:00-10:55
    visit Ben 09:00 needs 120 waits 10 booked 09:00
    visit Ada 10:45 needs 20 waits 30
    """

  expect report_on(day_file.parse(day)) == """
    Open 09:00-13:00: 2 desks (1 accessible), 2 patrons, 2 visits, 1 booking, 0 faults

    The first decision that separates them, at 10:55
    ================================================
           old                             new
      Ben  signed out: someone is waiting  moves to desk 2 until 11:00
           -                               warned: ends 11:00, daily limit

    Each patron whose day differs, from the minute that it does
    ===========================================================

    Ben: works 5 minutes more under the new
               old                             new
      10:55    signed out: someone is waiting  moves to desk 2 until 11:00
               -                               warned: ends 11:00, daily limit
      11:00    -                               finishes
      all day  waits 0, works 115 minutes      waits 0, works 120 minutes

    Whose sessions end early
    ========================
    Signed out before the time that they'd been granted, by how many minutes:
      old  nobody
      new  nobody
    Before their work was done:
      old only  Ben
      new only  nobody
      both      nobody

    Who waits longer, by how many minutes
    =====================================
      old  nobody
      new  nobody

    The whole day
    =============
                                             old  new
      Minutes at a computer                  135  140
      Minutes spent waiting                   10   10
      Visits with the work done                1    2
      Visits signed out before that            1    0
      Visits that ended on the waiting list    0    0
      Visits turned away at the daily limit    0    0
      Granted minutes taken away               0    0
      Sign-outs without the full warning       0    0
      Places lost to a failed terminal         0    0
      Minutes waited for an accessible desk   10   10
      Moves to another desk                    0    1

    """
}

// A new booking mustn't keep its desk from a patron who's waiting with kept minutes (rule 11).
import /src/day_file
import /src/helpers { morning, play_new, report_on }

test "a booking has to leave another patron all of their kept minutes, or a part" {
  (fails_at, booking, is_declined) = each(
    ("09:10", "Cy 1 09:44", true),
    ("09:10", "Cy 1 09:45", false),
    ("09:20", "Cy 1 09:39", true),
    ("09:20", "Cy 1 09:40", false),
    ("09:10", "Ben 1 09:30", false),
  )

  played = play_new(morning([
    "desk 1",
    "fault 1 {fails_at}-09:30",
    "booking {booking}-10:00 made 09:30",
    "visit Ben 09:00 needs 90 waits 60",
  ]))

  expect (played.of("Ben") + played.of("Cy")).has("09:30 booking declined") == is_declined
}

test "a booking isn't declined for a walk-in, or for a patron whom its desk wouldn't suit anyway" {
  played = play_new(morning([
    "desk 1 accessible",
    "desk 2",
    "fault 1 09:10-12:00",
    "booking Cy 2 09:30-10:00 made 09:15",
    "visit Ada 09:00 needs 90 waits 60",
    "visit Ben 09:00 needs 90 waits 5",
    "visit Di 09:05 needs 90 waits 60",
  ]))

  expect played.of("Cy") == ["09:40 booking lapses"]
}

test "a patron can't book their own desk past their session to keep it from one who keeps minutes" {
  (ends, is_declined) = each(("09:30", false), ("09:31", true))
  played = play_new(morning([
    "desk 1",
    "desk 2",
    "fault 2 09:05-12:00",
    "booking Ben 1 09:10-{ends} made 09:05",
    "booking Di 1 09:35-10:00 made 09:06",
    "visit Ben 09:00 needs 90 waits 5",
    "visit Cy 09:00 needs 90 waits 60",
  ]))

  expect played.of("Ben").has("09:05 booking declined") == is_declined
  expect played.of("Di") == ["09:06 booking declined"]
  expect played.of("Cy").has("09:30 gets desk 1 until 09:55")
}

test "a desk that's being held suits nobody, so a booking for afterward is taken" {
  played = play_new(morning([
    "desk 1",
    "desk 2",
    "fault 2 09:02-12:00",
    "booking Cy 1 09:00-09:15",
    "booking Di 1 09:15-10:00 made {each("09:05", "09:10")}",
    "visit Ben 09:00 needs 90 waits 60",
  ]))

  expect played.of("Di") == ["09:25 booking lapses"]
}

// The library gave these days, each with the whole report that it expects.

test "a booking that's made as a desk is repaired doesn't pass a patron who keeps minutes" {
  day = """
    hours 09:00-12:00
    desk 1
    patron Ada
    patron Cy
    fault 1 09:10-09:30
    booking Cy 1 09:30-11:00 made 09:30
    visit Ada 09:00 needs 30 waits 60
    visit Cy 09:30 needs 90 waits 5 booked 09:30
    """

  expect report_on(day_file.parse(day)) == """
    Open 09:00-12:00: 1 desk (0 accessible), 2 patrons, 2 visits, 1 booking, 1 fault

    The first decision that separates them, at 09:10
    ================================================
           old                           new
      Ada  terminal fails                terminal fails
           sent to the back of the list  keeps 20 minutes and goes first
           waits                         waits

    Each patron whose day differs, from the minute that it does
    ===========================================================

    Ada: waits 40 minutes less and works 20 minutes more under the new
               old                           new
      09:10    terminal fails                terminal fails
               sent to the back of the list  keeps 20 minutes and goes first
               waits                         waits
      09:30    -                             gets desk 1 until 09:50
      09:45    -                             extended until 10:00
      09:50    -                             finishes
      10:10    gives up waiting              -
      all day  waits 60, works 10 minutes    waits 20, works 30 minutes

    Cy: waits 5 minutes more and works 90 minutes less under the new
               old                        new
      09:30    arrives                    arrives
               gets desk 1 until 11:00    booking declined
               -                          waits
      09:35    -                          gives up waiting
      10:55    extended until 11:10       -
      11:00    finishes                   -
      all day  waits 0, works 90 minutes  waits 5, works 0 minutes

    Whose sessions end early
    ========================
    Signed out before the time that they'd been granted, by how many minutes:
      old  nobody
      new  nobody
    Before their work was done:
      old only  Ada
      new only  nobody
      both      nobody

    Who waits longer, by how many minutes
    =====================================
      old  Ada 40
      new  Cy 5

    The whole day
    =============
                                             old  new
      Minutes at a computer                  100   30
      Minutes spent waiting                   60   25
      Visits with the work done                1    1
      Visits signed out before that            0    0
      Visits that ended on the waiting list    1    1
      Visits turned away at the daily limit    0    0
      Granted minutes taken away               0    0
      Sign-outs without the full warning       0    0
      Places lost to a failed terminal         1    0
      Minutes waited for an accessible desk    0    0
      Moves to another desk                    0    0

    """
}

test "a booking has to leave a waiting patron a part, after the desk's session" {
  day = """
    hours 09:00-12:00
    desk 1
    desk 2
    desk 3
    patron Ada
    patron Ben
    patron Cy
    patron Dev
    patron Eve
    fault 1 09:10-12:00
    booking Cy 2 09:44-09:59 made 09:12
    booking Dev 3 09:45-10:05 made 09:12
    visit Ada 09:00 needs 30 waits 60
    visit Ben 09:00 needs 30 waits 5
    visit Eve 09:00 needs 30 waits 5
    visit Cy 09:44 needs 10 waits 15 booked 09:44
    visit Dev 09:45 needs 20 waits 5 booked 09:45
    """

  expect report_on(day_file.parse(day)) == """
    Open 09:00-12:00: 3 desks (0 accessible), 5 patrons, 5 visits, 2 bookings, 1 fault

    The first decision that separates them, at 09:10
    ================================================
           old                           new
      Ada  terminal fails                terminal fails
           sent to the back of the list  keeps 20 minutes and goes first
           waits                         waits

    Each patron whose day differs, from the minute that it does
    ===========================================================

    Ada: works 6 minutes more under the new
               old                             new
      09:10    terminal fails                  terminal fails
               sent to the back of the list    keeps 20 minutes and goes first
               waits                           waits
      09:30    gets desk 2 until 10:00         gets desk 2 until 09:50
      09:44    signed out: the desk is booked  -
      09:45    -                               warned: ends 09:50, someone is waiting
      09:50    -                               finishes
      all day  waits 20, works 24 minutes      waits 20, works 30 minutes

    Cy: waits 6 minutes more under the new
               old                        new
      09:12    -                          booking declined
      09:44    arrives                    arrives
               gets desk 2 until 09:59    waits
      09:50    -                          gets desk 2 until 10:20
      09:54    finishes                   -
      10:00    -                          finishes
      all day  waits 0, works 10 minutes  waits 6, works 10 minutes

    Eve: waits and works as long under both
               old                                     new
      09:25    warned: ends 09:30, someone is waiting  extended until 09:40
      09:30    finishes                                finishes
      all day  waits 0, works 30 minutes               waits 0, works 30 minutes

    Whose sessions end early
    ========================
    Signed out before the time that they'd been granted, by how many minutes:
      old  Ada 16
      new  nobody
    Before their work was done:
      old only  Ada
      new only  nobody
      both      nobody

    Who waits longer, by how many minutes
    =====================================
      old  nobody
      new  Cy 6

    The whole day
    =============
                                             old  new
      Minutes at a computer                  114  120
      Minutes spent waiting                   20   26
      Visits with the work done                4    5
      Visits signed out before that            1    0
      Visits that ended on the waiting list    0    0
      Visits turned away at the daily limit    0    0
      Granted minutes taken away              16    0
      Sign-outs without the full warning       1    0
      Places lost to a failed terminal         1    0
      Minutes waited for an accessible desk    0    0
      Moves to another desk                    0    0

    """
}

test "a booking for after a hold is taken, though it keeps the desk from a patron with kept minutes" {
  day = """
    # Desk 1 is being held when Di books it, so her booking is taken.
    hours 09:00-12:00
    desk 1
    desk 2
    patron Ben
    patron Cy
    patron Di
    booking Cy 1 09:00-09:15
    booking Di 1 09:15-10:00 made 09:05
    fault 2 09:02-12:00
    visit Ben 09:00 needs 20 waits 60
    visit Di 09:15 needs 20 waits 5 booked 09:15
    """

  expect report_on(day_file.parse(day)) == """
    Open 09:00-12:00: 2 desks (0 accessible), 3 patrons, 2 visits, 2 bookings, 1 fault

    The first decision that separates them, at 09:00
    ================================================
           old                      new
      Ben  arrives                  arrives
           gets desk 1 until 09:30  gets desk 2 until 09:30

    Each patron whose day differs, from the minute that it does
    ===========================================================

    Ben: waits 33 minutes more and works 5 minutes more under the new
               old                             new
      09:00    arrives                         arrives
               gets desk 1 until 09:30         gets desk 2 until 09:30
      09:02    -                               terminal fails
               -                               keeps 28 minutes and goes first
               -                               waits
      09:15    signed out: the desk is booked  -
      09:35    -                               gets desk 1 until 10:03
      09:53    -                               finishes
      all day  waits 0, works 15 minutes       waits 33, works 20 minutes

    Whose sessions end early
    ========================
    Signed out before the time that they'd been granted, by how many minutes:
      old  Ben 15
      new  nobody
    Before their work was done:
      old only  Ben
      new only  nobody
      both      nobody

    Who waits longer, by how many minutes
    =====================================
      old  nobody
      new  Ben 33

    The whole day
    =============
                                             old  new
      Minutes at a computer                   35   40
      Minutes spent waiting                    0   33
      Visits with the work done                1    2
      Visits signed out before that            1    0
      Visits that ended on the waiting list    0    0
      Visits turned away at the daily limit    0    0
      Granted minutes taken away              15    0
      Sign-outs without the full warning       1    0
      Places lost to a failed terminal         0    0
      Minutes waited for an accessible desk    0    0
      Moves to another desk                    0    0

    """
}

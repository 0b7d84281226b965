// Kept minutes that come in parts, because a booking is in the way (rules 2 and 3).
import /src/day_file
import /src/helpers { morning, play_new, report_on }

test "a booking at a broken desk may come in several parts, and closing cuts the last one short" {
  played = play_new(morning([
    "desk 1",
    "desk 2",
    "fault 1 09:00-12:00",
    "booking Ben 1 10:30-12:00",
    "booking Cy 2 10:50-11:10",
    "booking Di 2 11:20-11:40",
    "visit Ben 10:30 needs 90 waits 11 booked 10:30",
  ]))

  expect played.of("Ben", from: "10:30").filter(line => not line.ends_with("waits")) == [
    "10:30 arrives",
    "10:30 keeps 90 minutes and goes first",
    "10:30 gets desk 2 until 10:50",
    "10:45 warned: ends 10:50, the desk is booked",
    "10:50 leaves the desk for a booking",
    "10:50 keeps 70 minutes and goes first",
    "11:00 gets desk 2 until 11:20",
    "11:15 warned: ends 11:20, the desk is booked",
    "11:20 leaves the desk for a booking",
    "11:20 keeps 50 minutes and goes first",
    "11:30 gets desk 2 until 12:00",
    "11:55 warned: ends 12:00, closing time",
    "12:00 signed out: closing time",
  ]
}

test "a patron who finishes during a part, or gives up after it, is charged only for what they used" {
  (needs, runs_out) = each((30, "11:50"), (90, "11:25"))
  played = play_new(morning([
    "desk 1",
    "booking Ben 1 09:00-10:00",
    "booking Cy 1 10:00-10:15",
    "fault 1 09:10-09:15",
    "visit Ben 09:00 needs {needs} waits 6 booked 09:00",
    "visit Cy 10:00 needs 90 waits 5 booked 10:00",
    "visit Di 10:01 needs 5 waits 30",
    "visit Ben 10:20 needs 200 waits 5",
  ]))

  expect played.of("Ben").has("10:20 gets desk 1 until 10:50")
  expect played.of("Ben").last() == "{runs_out} signed out: daily limit"
  expect played.of("Cy").last() == "10:15 signed out: someone is waiting"
}

// The library gave these days, each with the whole report that it expects.

test "a repaired desk goes to the patron it failed under, though not all her minutes fit" {
  day = """
    hours 10:00-12:00
    desk 1
    patron Ada
    patron Ben
    patron Cy
    booking Ada 1 10:00-11:00
    booking Ben 1 11:00-11:30
    fault 1 10:10-10:12
    visit Ada 10:00 needs 55 waits 30 booked 10:00
    visit Cy 10:11 needs 45 waits 10
    visit Ben 11:00 needs 20 waits 10 booked 11:00
    """

  expect report_on(day_file.parse(day)) == """
    Open 10:00-12:00: 1 desk (0 accessible), 3 patrons, 3 visits, 2 bookings, 1 fault

    The first decision that separates them, at 10:10
    ================================================
           old                           new
      Ada  terminal fails                terminal fails
           sent to the back of the list  keeps 50 minutes and goes first
           waits                         waits

    Each patron whose day differs, from the minute that it does
    ===========================================================

    Ada: waits and works as long under both
               old                           new
      10:10    terminal fails                terminal fails
               sent to the back of the list  keeps 50 minutes and goes first
               waits                         waits
      10:12    gets desk 1 until 10:42       gets desk 1 until 11:00
      10:37    extended until 10:52          -
      10:47    extended until 11:02          -
      10:55    -                             warned: ends 11:00, the desk is booked
      10:57    finishes                      finishes
      all day  waits 2, works 55 minutes     waits 2, works 55 minutes

    Whose sessions end early
    ========================
    Signed out before the time that they'd been granted, by how many minutes:
      old  nobody
      new  nobody
    Before their work was done:
      old only  nobody
      new only  nobody
      both      nobody

    Who waits longer, by how many minutes
    =====================================
      old  nobody
      new  nobody

    The whole day
    =============
                                             old  new
      Minutes at a computer                   75   75
      Minutes spent waiting                   12   12
      Visits with the work done                2    2
      Visits signed out before that            0    0
      Visits that ended on the waiting list    1    1
      Visits turned away at the daily limit    0    0
      Granted minutes taken away               0    0
      Sign-outs without the full warning       0    0
      Places lost to a failed terminal         1    0
      Minutes waited for an accessible desk    0    0
      Moves to another desk                    0    0

    """
}

test "the rest comes after the booking, and ahead of a walk-in, however short it is" {
  day = """
    # The last 2 minutes come after Ben's booking, and ahead of Cy.
    hours 10:00-12:00
    desk 1
    patron Ada
    patron Ben
    patron Cy
    booking Ada 1 10:00-11:00
    booking Ben 1 11:00-11:30
    fault 1 10:10-10:12
    visit Ada 10:00 needs 70 waits 21 booked 10:00
    visit Cy 10:50 needs 10 waits 45
    visit Ben 11:00 needs 20 waits 10 booked 11:00
    """

  expect report_on(day_file.parse(day)) == """
    Open 10:00-12:00: 1 desk (0 accessible), 3 patrons, 3 visits, 2 bookings, 1 fault

    The first decision that separates them, at 10:10
    ================================================
           old                           new
      Ada  terminal fails                terminal fails
           sent to the back of the list  keeps 50 minutes and goes first
           waits                         waits

    Each patron whose day differs, from the minute that it does
    ===========================================================

    Ada: waits 20 minutes more and works 10 minutes more under the new
               old                                     new
      10:10    terminal fails                          terminal fails
               sent to the back of the list            keeps 50 minutes and goes first
               waits                                   waits
      10:12    gets desk 1 until 10:42                 gets desk 1 until 11:00
      10:37    extended until 10:52                    -
      10:47    extended until 11:02                    -
      10:50    warned: ends 10:52, someone is waiting  -
      10:52    signed out: someone is waiting          -
      10:55    -                                       warned: ends 11:00, the desk is booked
      11:00    -                                       leaves the desk for a booking
               -                                       keeps 2 minutes and goes first
               -                                       waits
      11:20    -                                       gets desk 1 until 11:22
               -                                       warned: ends 11:22, someone is waiting
      11:22    -                                       signed out: someone is waiting
      all day  waits 2, works 50 minutes               waits 22, works 60 minutes

    Cy: waits 30 minutes more and works 2 minutes more under the new
               old                             new
      10:52    gets desk 1 until 11:22         -
      11:00    signed out: the desk is booked  -
      11:22    -                               gets desk 1 until 11:52
      11:32    -                               finishes
      all day  waits 2, works 8 minutes        waits 32, works 10 minutes

    Whose sessions end early
    ========================
    Signed out before the time that they'd been granted, by how many minutes:
      old  Cy 22, Ada 10
      new  nobody
    Before their work was done:
      old only  Cy
      new only  nobody
      both      Ada

    Who waits longer, by how many minutes
    =====================================
      old  nobody
      new  Cy 30, Ada 20

    The whole day
    =============
                                             old  new
      Minutes at a computer                   78   90
      Minutes spent waiting                    4   54
      Visits with the work done                1    2
      Visits signed out before that            2    1
      Visits that ended on the waiting list    0    0
      Visits turned away at the daily limit    0    0
      Granted minutes taken away              32    0
      Sign-outs without the full warning       2    0
      Places lost to a failed terminal         1    0
      Minutes waited for an accessible desk    0    0
      Moves to another desk                    0    0

    """
}

test "a desk that fits all of the kept minutes goes before one that fits a part" {
  day = """
    # Desk 2 has room for 35 of Ada's 50 minutes, and desk 3 for all of them.
    hours 09:00-11:00
    desk 1
    desk 2
    desk 3 accessible
    patron Ada
    patron Ben
    booking Ada 1 09:00-10:00
    booking Ben 2 09:45-10:15
    fault 1 09:10-11:00
    visit Ada 09:00 needs 40 waits 10 booked 09:00
    """

  expect report_on(day_file.parse(day)) == """
    Open 09:00-11:00: 3 desks (1 accessible), 2 patrons, 1 visit, 2 bookings, 1 fault

    The first decision that separates them, at 09:10
    ================================================
           old                           new
      Ada  terminal fails                terminal fails
           sent to the back of the list  keeps 50 minutes and goes first
           gets desk 2 until 09:40       gets desk 3 until 10:00

    Each patron whose day differs, from the minute that it does
    ===========================================================

    Ada: waits and works as long under both
               old                           new
      09:10    terminal fails                terminal fails
               sent to the back of the list  keeps 50 minutes and goes first
               gets desk 2 until 09:40       gets desk 3 until 10:00
      09:35    extended until 09:50          -
      09:40    finishes                      finishes
      all day  waits 0, works 40 minutes     waits 0, works 40 minutes

    Whose sessions end early
    ========================
    Signed out before the time that they'd been granted, by how many minutes:
      old  nobody
      new  nobody
    Before their work was done:
      old only  nobody
      new only  nobody
      both      nobody

    Who waits longer, by how many minutes
    =====================================
      old  nobody
      new  nobody

    The whole day
    =============
                                             old  new
      Minutes at a computer                   40   40
      Minutes spent waiting                    0    0
      Visits with the work done                1    1
      Visits signed out before that            0    0
      Visits that ended on the waiting list    0    0
      Visits turned away at the daily limit    0    0
      Granted minutes taken away               0    0
      Sign-outs without the full warning       0    0
      Places lost to a failed terminal         1    0
      Minutes waited for an accessible desk    0    0
      Moves to another desk                    0    0

    """
}

test "a part for the patron whose terminal failed first goes before another's whole" {
  day = """
    # Ada failed first, so her part goes before Ben's whole. Then she gives up on the rest.
    hours 09:00-11:00
    desk 1
    desk 2
    desk 3
    patron Ada
    patron Ben
    patron Cy
    booking Ada 1 09:00-10:00
    booking Cy 3 09:35-10:35
    fault 1 09:10-11:00
    fault 2 09:14-11:00
    fault 3 09:00-09:15
    visit Ada 09:00 needs 60 waits 10 booked 09:00
    visit Ben 09:00 needs 25 waits 10
    visit Cy 09:35 needs 20 waits 10 booked 09:35
    """

  expect report_on(day_file.parse(day)) == """
    Open 09:00-11:00: 3 desks (0 accessible), 3 patrons, 3 visits, 2 bookings, 3 faults

    The first decision that separates them, at 09:10
    ================================================
           old                           new
      Ada  terminal fails                terminal fails
           sent to the back of the list  keeps 50 minutes and goes first
           waits                         waits

    Each patron whose day differs, from the minute that it does
    ===========================================================

    Ada: waits 10 minutes more under the new
               old                             new
      09:10    terminal fails                  terminal fails
               sent to the back of the list    keeps 50 minutes and goes first
               waits                           waits
      09:15    gets desk 3 until 09:45         gets desk 3 until 09:35
      09:30    -                               warned: ends 09:35, the desk is booked
      09:35    signed out: the desk is booked  leaves the desk for a booking
               -                               keeps 30 minutes and goes first
               -                               waits
      09:45    -                               gives up waiting
      all day  waits 5, works 30 minutes       waits 15, works 30 minutes

    Ben: waits and works as long under both
               old                           new
      09:14    terminal fails                terminal fails
               sent to the back of the list  keeps 16 minutes and goes first
               waits                         waits
      09:24    gives up waiting              gives up waiting
      all day  waits 10, works 14 minutes    waits 10, works 14 minutes

    Whose sessions end early
    ========================
    Signed out before the time that they'd been granted, by how many minutes:
      old  Ada 10
      new  nobody
    Before their work was done:
      old only  nobody
      new only  nobody
      both      Ada, Ben

    Who waits longer, by how many minutes
    =====================================
      old  nobody
      new  Ada 10

    The whole day
    =============
                                             old  new
      Minutes at a computer                   64   64
      Minutes spent waiting                   15   25
      Visits with the work done                1    1
      Visits signed out before that            1    0
      Visits that ended on the waiting list    1    2
      Visits turned away at the daily limit    0    0
      Granted minutes taken away              10    0
      Sign-outs without the full warning       1    0
      Places lost to a failed terminal         2    0
      Minutes waited for an accessible desk    0    0
      Moves to another desk                    0    0

    """
}

test "a part needs 15 minutes, and the rest may follow in the minute that it ends" {
  day = """
    # Desk 2 has 14 minutes to go, and desk 3 has 15. When that part ends, Ada gets desk 1 ahead of Dev.
    hours 09:00-11:00
    desk 1
    desk 2
    desk 3 accessible
    patron Ada
    patron Ben
    patron Cy
    patron Dev
    booking Ada 1 09:00-10:00
    booking Ben 2 09:24-10:00
    booking Cy 3 09:25-10:00
    fault 1 09:10-09:25
    visit Ada 09:00 needs 40 waits 10 booked 09:00
    visit Dev 09:20 needs 10 waits 20
    """

  expect report_on(day_file.parse(day)) == """
    Open 09:00-11:00: 3 desks (1 accessible), 4 patrons, 2 visits, 3 bookings, 1 fault

    The first decision that separates them, at 09:10
    ================================================
           old                           new
      Ada  terminal fails                terminal fails
           sent to the back of the list  keeps 50 minutes and goes first
           gets desk 2 until 09:40       gets desk 3 until 09:25

    Each patron whose day differs, from the minute that it does
    ===========================================================

    Ada: waits and works as long under both
               old                           new
      09:10    terminal fails                terminal fails
               sent to the back of the list  keeps 50 minutes and goes first
               gets desk 2 until 09:40       gets desk 3 until 09:25
      09:20    -                             warned: ends 09:25, the desk is booked
      09:25    -                             leaves the desk for a booking
               -                             keeps 35 minutes and goes first
               -                             gets desk 1 until 10:00
      09:35    extended until 09:50          -
      09:40    finishes                      finishes
      all day  waits 0, works 40 minutes     waits 0, works 40 minutes

    Dev: waits 14 minutes more under the new
               old                        new
      09:20    arrives                    arrives
               gets desk 3 until 09:50    waits
      09:30    finishes                   -
      09:34    -                          gets desk 2 until 10:04
      09:44    -                          finishes
      all day  waits 0, works 10 minutes  waits 14, works 10 minutes

    Whose sessions end early
    ========================
    Signed out before the time that they'd been granted, by how many minutes:
      old  nobody
      new  nobody
    Before their work was done:
      old only  nobody
      new only  nobody
      both      nobody

    Who waits longer, by how many minutes
    =====================================
      old  nobody
      new  Dev 14

    The whole day
    =============
                                             old  new
      Minutes at a computer                   50   50
      Minutes spent waiting                    0   14
      Visits with the work done                2    2
      Visits signed out before that            0    0
      Visits that ended on the waiting list    0    0
      Visits turned away at the daily limit    0    0
      Granted minutes taken away               0    0
      Sign-outs without the full warning       0    0
      Places lost to a failed terminal         1    0
      Minutes waited for an accessible desk    0    0
      Moves to another desk                    0    0

    """
}

test "a failure during a part, or as it ends, leaves its unused minutes and the rest" {
  day = """
    # The terminal fails during a part, and again just as the next part ends.
    hours 09:00-12:00
    desk 1
    patron Ada
    patron Ben
    booking Ada 1 09:00-10:00
    booking Ben 1 10:00-10:20
    fault 1 09:10-09:15
    fault 1 09:25-09:30
    fault 1 10:00-10:05
    visit Ada 09:00 needs 58 waits 15 booked 09:00
    """

  expect report_on(day_file.parse(day)) == """
    Open 09:00-12:00: 1 desk (0 accessible), 2 patrons, 1 visit, 2 bookings, 3 faults

    The first decision that separates them, at 09:10
    ================================================
           old                           new
      Ada  terminal fails                terminal fails
           sent to the back of the list  keeps 50 minutes and goes first
           waits                         waits

    Each patron whose day differs, from the minute that it does
    ===========================================================

    Ada: waits 5 minutes more under the new
               old                           new
      09:10    terminal fails                terminal fails
               sent to the back of the list  keeps 50 minutes and goes first
               waits                         waits
      09:15    gets desk 1 until 09:45       gets desk 1 until 10:00
      09:25    terminal fails                terminal fails
               sent to the back of the list  keeps 40 minutes and goes first
               waits                         waits
      09:30    gets desk 1 until 10:00       gets desk 1 until 10:00
      09:55    extended until 10:10          warned: ends 10:00, the desk is booked
      10:00    terminal fails                terminal fails
               sent to the back of the list  keeps 10 minutes and goes first
               waits                         waits
      10:05    gets desk 1 until 10:35       -
      10:10    -                             gets desk 1 until 10:20
      10:13    finishes                      -
      10:15    -                             extended until 10:30
      10:18    -                             finishes
      all day  waits 15, works 58 minutes    waits 20, works 58 minutes

    Whose sessions end early
    ========================
    Signed out before the time that they'd been granted, by how many minutes:
      old  nobody
      new  nobody
    Before their work was done:
      old only  nobody
      new only  nobody
      both      nobody

    Who waits longer, by how many minutes
    =====================================
      old  nobody
      new  Ada 5

    The whole day
    =============
                                             old  new
      Minutes at a computer                   58   58
      Minutes spent waiting                   15   20
      Visits with the work done                1    1
      Visits signed out before that            0    0
      Visits that ended on the waiting list    0    0
      Visits turned away at the daily limit    0    0
      Granted minutes taken away               0    0
      Sign-outs without the full warning       0    0
      Places lost to a failed terminal         3    0
      Minutes waited for an accessible desk    0    0
      Moves to another desk                    0    0

    """
}

test "a desk that would give only a part is needed" {
  day = """
    # Ben makes way for Ada, though his desk has room for only a part of her minutes.
    hours 09:00-11:00
    desk 1 accessible
    desk 2 accessible
    desk 3
    patron Ada accessible
    patron Ben
    patron Cy
    booking Ada 1 09:00-10:30
    booking Cy 2 10:00-10:30
    fault 1 09:20-11:00
    fault 3 09:00-11:00
    visit Ada 09:00 needs 45 waits 20 booked 09:00
    visit Ben 09:00 needs 50 waits 10
    """

  expect report_on(day_file.parse(day)) == """
    Open 09:00-11:00: 3 desks (2 accessible), 3 patrons, 2 visits, 2 bookings, 2 faults

    The first decision that separates them, at 09:20
    ================================================
           old                           new
      Ada  terminal fails                terminal fails
           sent to the back of the list  keeps 70 minutes and goes first
           waits                         waits

    Each patron whose day differs, from the minute that it does
    ===========================================================

    Ada (needs an accessible desk): waits and works as long under both
               old                           new
      09:20    terminal fails                terminal fails
               sent to the back of the list  keeps 70 minutes and goes first
               waits                         waits
      09:30    gets desk 2 until 10:00       gets desk 2 until 10:00
      09:55    finishes                      finishes
      all day  waits 10, works 45 minutes    waits 10, works 45 minutes

    Whose sessions end early
    ========================
    Signed out before the time that they'd been granted, by how many minutes:
      old  nobody
      new  nobody
    Before their work was done:
      old only  nobody
      new only  nobody
      both      Ben

    Who waits longer, by how many minutes
    =====================================
      old  nobody
      new  nobody

    The whole day
    =============
                                             old  new
      Minutes at a computer                   75   75
      Minutes spent waiting                   10   10
      Visits with the work done                1    1
      Visits signed out before that            1    1
      Visits that ended on the waiting list    0    0
      Visits turned away at the daily limit    0    0
      Granted minutes taken away               0    0
      Sign-outs without the full warning       0    0
      Places lost to a failed terminal         1    0
      Minutes waited for an accessible desk   10   10
      Moves to another desk                    0    0

    """
}

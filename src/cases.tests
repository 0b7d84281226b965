// Days that the library has given, each with the whole report that it expects.
import ./day_file
import ./helpers { report_on }

test "a repaired desk goes to the patron it failed under, though not all her minutes fit" {
  day = """
    hours 10:00-12:00
    desk 1
    patron Ada
    patron Ben
    patron Cy
    booking Ada 1 10:00-11:00
    booking Ben 1 11:00-11:30
    fault 1 10:10-10:12
    visit Ada 10:00 needs 55 waits 30 booked 10:00
    visit Cy 10:11 needs 45 waits 10
    visit Ben 11:00 needs 20 waits 10 booked 11:00
    """

  expect report_on(day_file.parse(day)) == """
    Open 10:00-12:00: 1 desk (0 accessible), 3 patrons, 3 visits, 2 bookings, 1 fault

    The first decision that separates them, at 10:10
    ================================================
           old                           new
      Ada  terminal fails                terminal fails
           sent to the back of the list  keeps 50 minutes and goes first
           waits                         waits

    Each patron whose day differs, from the minute that it does
    ===========================================================

    Ada: waits and works as long under both
               old                           new
      10:10    terminal fails                terminal fails
               sent to the back of the list  keeps 50 minutes and goes first
               waits                         waits
      10:12    gets desk 1 until 10:42       gets desk 1 until 11:00
      10:37    extended until 10:52          -
      10:47    extended until 11:02          -
      10:55    -                             warned: ends 11:00, the desk is booked
      10:57    finishes                      finishes
      all day  waits 2, works 55 minutes     waits 2, works 55 minutes

    Whose sessions end early
    ========================
    Signed out before the time that they'd been granted, by how many minutes:
      old  nobody
      new  nobody
    Before their work was done:
      old only  nobody
      new only  nobody
      both      nobody

    Who waits longer, by how many minutes
    =====================================
      old  nobody
      new  nobody

    The whole day
    =============
                                             old  new
      Minutes at a computer                   75   75
      Minutes spent waiting                   12   12
      Visits with the work done                2    2
      Visits signed out before that            0    0
      Visits that ended on the waiting list    1    1
      Visits turned away at the daily limit    0    0
      Granted minutes taken away               0    0
      Sign-outs without the full warning       0    0
      Places lost to a failed terminal         1    0
      Minutes waited for an accessible desk    0    0
      Moves to another desk                    0    0

    """
}

test "the rest comes after the booking, and ahead of a walk-in, however short it is" {
  day = """
    # The last 2 minutes come after Ben's booking, and ahead of Cy.
    hours 10:00-12:00
    desk 1
    patron Ada
    patron Ben
    patron Cy
    booking Ada 1 10:00-11:00
    booking Ben 1 11:00-11:30
    fault 1 10:10-10:12
    visit Ada 10:00 needs 70 waits 21 booked 10:00
    visit Cy 10:50 needs 10 waits 45
    visit Ben 11:00 needs 20 waits 10 booked 11:00
    """

  expect report_on(day_file.parse(day)) == """
    Open 10:00-12:00: 1 desk (0 accessible), 3 patrons, 3 visits, 2 bookings, 1 fault

    The first decision that separates them, at 10:10
    ================================================
           old                           new
      Ada  terminal fails                terminal fails
           sent to the back of the list  keeps 50 minutes and goes first
           waits                         waits

    Each patron whose day differs, from the minute that it does
    ===========================================================

    Ada: waits 20 minutes more and works 10 minutes more under the new
               old                                     new
      10:10    terminal fails                          terminal fails
               sent to the back of the list            keeps 50 minutes and goes first
               waits                                   waits
      10:12    gets desk 1 until 10:42                 gets desk 1 until 11:00
      10:37    extended until 10:52                    -
      10:47    extended until 11:02                    -
      10:50    warned: ends 10:52, someone is waiting  -
      10:52    signed out: someone is waiting          -
      10:55    -                                       warned: ends 11:00, the desk is booked
      11:00    -                                       leaves the desk for a booking
               -                                       keeps 2 minutes and goes first
               -                                       waits
      11:20    -                                       gets desk 1 until 11:22
               -                                       warned: ends 11:22, someone is waiting
      11:22    -                                       signed out: someone is waiting
      all day  waits 2, works 50 minutes               waits 22, works 60 minutes

    Cy: waits 30 minutes more and works 2 minutes more under the new
               old                             new
      10:52    gets desk 1 until 11:22         -
      11:00    signed out: the desk is booked  -
      11:22    -                               gets desk 1 until 11:52
      11:32    -                               finishes
      all day  waits 2, works 8 minutes        waits 32, works 10 minutes

    Whose sessions end early
    ========================
    Signed out before the time that they'd been granted, by how many minutes:
      old  Cy 22, Ada 10
      new  nobody
    Before their work was done:
      old only  Cy
      new only  nobody
      both      Ada

    Who waits longer, by how many minutes
    =====================================
      old  nobody
      new  Cy 30, Ada 20

    The whole day
    =============
                                             old  new
      Minutes at a computer                   78   90
      Minutes spent waiting                    4   54
      Visits with the work done                1    2
      Visits signed out before that            2    1
      Visits that ended on the waiting list    0    0
      Visits turned away at the daily limit    0    0
      Granted minutes taken away              32    0
      Sign-outs without the full warning       2    0
      Places lost to a failed terminal         1    0
      Minutes waited for an accessible desk    0    0
      Moves to another desk                    0    0

    """
}

test "a desk that fits all of the kept minutes goes before one that fits a part" {
  day = """
    # Desk 2 has room for 35 of Ada's 50 minutes, and desk 3 for all of them.
    hours 09:00-11:00
    desk 1
    desk 2
    desk 3 accessible
    patron Ada
    patron Ben
    booking Ada 1 09:00-10:00
    booking Ben 2 09:45-10:15
    fault 1 09:10-11:00
    visit Ada 09:00 needs 40 waits 10 booked 09:00
    """

  expect report_on(day_file.parse(day)) == """
    Open 09:00-11:00: 3 desks (1 accessible), 2 patrons, 1 visit, 2 bookings, 1 fault

    The first decision that separates them, at 09:10
    ================================================
           old                           new
      Ada  terminal fails                terminal fails
           sent to the back of the list  keeps 50 minutes and goes first
           gets desk 2 until 09:40       gets desk 3 until 10:00

    Each patron whose day differs, from the minute that it does
    ===========================================================

    Ada: waits and works as long under both
               old                           new
      09:10    terminal fails                terminal fails
               sent to the back of the list  keeps 50 minutes and goes first
               gets desk 2 until 09:40       gets desk 3 until 10:00
      09:35    extended until 09:50          -
      09:40    finishes                      finishes
      all day  waits 0, works 40 minutes     waits 0, works 40 minutes

    Whose sessions end early
    ========================
    Signed out before the time that they'd been granted, by how many minutes:
      old  nobody
      new  nobody
    Before their work was done:
      old only  nobody
      new only  nobody
      both      nobody

    Who waits longer, by how many minutes
    =====================================
      old  nobody
      new  nobody

    The whole day
    =============
                                             old  new
      Minutes at a computer                   40   40
      Minutes spent waiting                    0    0
      Visits with the work done                1    1
      Visits signed out before that            0    0
      Visits that ended on the waiting list    0    0
      Visits turned away at the daily limit    0    0
      Granted minutes taken away               0    0
      Sign-outs without the full warning       0    0
      Places lost to a failed terminal         1    0
      Minutes waited for an accessible desk    0    0
      Moves to another desk                    0    0

    """
}

test "a part for the patron whose terminal failed first goes before another's whole" {
  day = """
    # Ada failed first, so her part goes before Ben's whole. Then she gives up on the rest.
    hours 09:00-11:00
    desk 1
    desk 2
    desk 3
    patron Ada
    patron Ben
    patron Cy
    booking Ada 1 09:00-10:00
    booking Cy 3 09:35-10:35
    fault 1 09:10-11:00
    fault 2 09:14-11:00
    fault 3 09:00-09:15
    visit Ada 09:00 needs 60 waits 10 booked 09:00
    visit Ben 09:00 needs 25 waits 10
    visit Cy 09:35 needs 20 waits 10 booked 09:35
    """

  expect report_on(day_file.parse(day)) == """
    Open 09:00-11:00: 3 desks (0 accessible), 3 patrons, 3 visits, 2 bookings, 3 faults

    The first decision that separates them, at 09:10
    ================================================
           old                           new
      Ada  terminal fails                terminal fails
           sent to the back of the list  keeps 50 minutes and goes first
           waits                         waits

    Each patron whose day differs, from the minute that it does
    ===========================================================

    Ada: waits 10 minutes more under the new
               old                             new
      09:10    terminal fails                  terminal fails
               sent to the back of the list    keeps 50 minutes and goes first
               waits                           waits
      09:15    gets desk 3 until 09:45         gets desk 3 until 09:35
      09:30    -                               warned: ends 09:35, the desk is booked
      09:35    signed out: the desk is booked  leaves the desk for a booking
               -                               keeps 30 minutes and goes first
               -                               waits
      09:45    -                               gives up waiting
      all day  waits 5, works 30 minutes       waits 15, works 30 minutes

    Ben: waits and works as long under both
               old                           new
      09:14    terminal fails                terminal fails
               sent to the back of the list  keeps 16 minutes and goes first
               waits                         waits
      09:24    gives up waiting              gives up waiting
      all day  waits 10, works 14 minutes    waits 10, works 14 minutes

    Whose sessions end early
    ========================
    Signed out before the time that they'd been granted, by how many minutes:
      old  Ada 10
      new  nobody
    Before their work was done:
      old only  nobody
      new only  nobody
      both      Ada, Ben

    Who waits longer, by how many minutes
    =====================================
      old  nobody
      new  Ada 10

    The whole day
    =============
                                             old  new
      Minutes at a computer                   64   64
      Minutes spent waiting                   15   25
      Visits with the work done                1    1
      Visits signed out before that            1    0
      Visits that ended on the waiting list    1    2
      Visits turned away at the daily limit    0    0
      Granted minutes taken away              10    0
      Sign-outs without the full warning       1    0
      Places lost to a failed terminal         2    0
      Minutes waited for an accessible desk    0    0
      Moves to another desk                    0    0

    """
}

test "a part needs 15 minutes, and the rest may follow in the minute that it ends" {
  day = """
    # Desk 2 has 14 minutes to go, and desk 3 has 15. When that part ends, Ada gets desk 1 ahead of Dev.
    hours 09:00-11:00
    desk 1
    desk 2
    desk 3 accessible
    patron Ada
    patron Ben
    patron Cy
    patron Dev
    booking Ada 1 09:00-10:00
    booking Ben 2 09:24-10:00
    booking Cy 3 09:25-10:00
    fault 1 09:10-09:25
    visit Ada 09:00 needs 40 waits 10 booked 09:00
    visit Dev 09:20 needs 10 waits 20
    """

  expect report_on(day_file.parse(day)) == """
    Open 09:00-11:00: 3 desks (1 accessible), 4 patrons, 2 visits, 3 bookings, 1 fault

    The first decision that separates them, at 09:10
    ================================================
           old                           new
      Ada  terminal fails                terminal fails
           sent to the back of the list  keeps 50 minutes and goes first
           gets desk 2 until 09:40       gets desk 3 until 09:25

    Each patron whose day differs, from the minute that it does
    ===========================================================

    Ada: waits and works as long under both
               old                           new
      09:10    terminal fails                terminal fails
               sent to the back of the list  keeps 50 minutes and goes first
               gets desk 2 until 09:40       gets desk 3 until 09:25
      09:20    -                             warned: ends 09:25, the desk is booked
      09:25    -                             leaves the desk for a booking
               -                             keeps 35 minutes and goes first
               -                             gets desk 1 until 10:00
      09:35    extended until 09:50          -
      09:40    finishes                      finishes
      all day  waits 0, works 40 minutes     waits 0, works 40 minutes

    Dev: waits 14 minutes more under the new
               old                        new
      09:20    arrives                    arrives
               gets desk 3 until 09:50    waits
      09:30    finishes                   -
      09:34    -                          gets desk 2 until 10:04
      09:44    -                          finishes
      all day  waits 0, works 10 minutes  waits 14, works 10 minutes

    Whose sessions end early
    ========================
    Signed out before the time that they'd been granted, by how many minutes:
      old  nobody
      new  nobody
    Before their work was done:
      old only  nobody
      new only  nobody
      both      nobody

    Who waits longer, by how many minutes
    =====================================
      old  nobody
      new  Dev 14

    The whole day
    =============
                                             old  new
      Minutes at a computer                   50   50
      Minutes spent waiting                    0   14
      Visits with the work done                2    2
      Visits signed out before that            0    0
      Visits that ended on the waiting list    0    0
      Visits turned away at the daily limit    0    0
      Granted minutes taken away               0    0
      Sign-outs without the full warning       0    0
      Places lost to a failed terminal         1    0
      Minutes waited for an accessible desk    0    0
      Moves to another desk                    0    0

    """
}

test "a failure during a part, or as it ends, leaves its unused minutes and the rest" {
  day = """
    # The terminal fails during a part, and again just as the next part ends.
    hours 09:00-12:00
    desk 1
    patron Ada
    patron Ben
    booking Ada 1 09:00-10:00
    booking Ben 1 10:00-10:20
    fault 1 09:10-09:15
    fault 1 09:25-09:30
    fault 1 10:00-10:05
    visit Ada 09:00 needs 58 waits 15 booked 09:00
    """

  expect report_on(day_file.parse(day)) == """
    Open 09:00-12:00: 1 desk (0 accessible), 2 patrons, 1 visit, 2 bookings, 3 faults

    The first decision that separates them, at 09:10
    ================================================
           old                           new
      Ada  terminal fails                terminal fails
           sent to the back of the list  keeps 50 minutes and goes first
           waits                         waits

    Each patron whose day differs, from the minute that it does
    ===========================================================

    Ada: waits 5 minutes more under the new
               old                           new
      09:10    terminal fails                terminal fails
               sent to the back of the list  keeps 50 minutes and goes first
               waits                         waits
      09:15    gets desk 1 until 09:45       gets desk 1 until 10:00
      09:25    terminal fails                terminal fails
               sent to the back of the list  keeps 40 minutes and goes first
               waits                         waits
      09:30    gets desk 1 until 10:00       gets desk 1 until 10:00
      09:55    extended until 10:10          warned: ends 10:00, the desk is booked
      10:00    terminal fails                terminal fails
               sent to the back of the list  keeps 10 minutes and goes first
               waits                         waits
      10:05    gets desk 1 until 10:35       -
      10:10    -                             gets desk 1 until 10:20
      10:13    finishes                      -
      10:15    -                             extended until 10:30
      10:18    -                             finishes
      all day  waits 15, works 58 minutes    waits 20, works 58 minutes

    Whose sessions end early
    ========================
    Signed out before the time that they'd been granted, by how many minutes:
      old  nobody
      new  nobody
    Before their work was done:
      old only  nobody
      new only  nobody
      both      nobody

    Who waits longer, by how many minutes
    =====================================
      old  nobody
      new  Ada 5

    The whole day
    =============
                                             old  new
      Minutes at a computer                   58   58
      Minutes spent waiting                   15   20
      Visits with the work done                1    1
      Visits signed out before that            0    0
      Visits that ended on the waiting list    0    0
      Visits turned away at the daily limit    0    0
      Granted minutes taken away               0    0
      Sign-outs without the full warning       0    0
      Places lost to a failed terminal         3    0
      Minutes waited for an accessible desk    0    0
      Moves to another desk                    0    0

    """
}

test "a desk that would give only a part is needed" {
  day = """
    # Ben makes way for Ada, though his desk has room for only a part of her minutes.
    hours 09:00-11:00
    desk 1 accessible
    desk 2 accessible
    desk 3
    patron Ada accessible
    patron Ben
    patron Cy
    booking Ada 1 09:00-10:30
    booking Cy 2 10:00-10:30
    fault 1 09:20-11:00
    fault 3 09:00-11:00
    visit Ada 09:00 needs 45 waits 20 booked 09:00
    visit Ben 09:00 needs 50 waits 10
    """

  expect report_on(day_file.parse(day)) == """
    Open 09:00-11:00: 3 desks (2 accessible), 3 patrons, 2 visits, 2 bookings, 2 faults

    The first decision that separates them, at 09:20
    ================================================
           old                           new
      Ada  terminal fails                terminal fails
           sent to the back of the list  keeps 70 minutes and goes first
           waits                         waits

    Each patron whose day differs, from the minute that it does
    ===========================================================

    Ada (needs an accessible desk): waits and works as long under both
               old                           new
      09:20    terminal fails                terminal fails
               sent to the back of the list  keeps 70 minutes and goes first
               waits                         waits
      09:30    gets desk 2 until 10:00       gets desk 2 until 10:00
      09:55    finishes                      finishes
      all day  waits 10, works 45 minutes    waits 10, works 45 minutes

    Whose sessions end early
    ========================
    Signed out before the time that they'd been granted, by how many minutes:
      old  nobody
      new  nobody
    Before their work was done:
      old only  nobody
      new only  nobody
      both      Ben

    Who waits longer, by how many minutes
    =====================================
      old  nobody
      new  nobody

    The whole day
    =============
                                             old  new
      Minutes at a computer                   75   75
      Minutes spent waiting                   10   10
      Visits with the work done                1    1
      Visits signed out before that            1    1
      Visits that ended on the waiting list    0    0
      Visits turned away at the daily limit    0    0
      Granted minutes taken away               0    0
      Sign-outs without the full warning       0    0
      Places lost to a failed terminal         1    0
      Minutes waited for an accessible desk   10   10
      Moves to another desk                    0    0

    """
}

test "an accessible desk is freed, though it would give only a part" {
  day = """
    # Ben makes way for Ada, though his desk has room for only a part of her minutes.
    hours 09:00-11:00
    desk 1 accessible
    desk 2 accessible
    desk 3
    patron Ada accessible
    patron Ben
    patron Cy
    booking Ada 1 09:00-10:30
    booking Cy 2 10:00-10:30
    fault 1 09:20-11:00
    fault 3 09:00-09:05
    visit Ada 09:00 needs 45 waits 20 booked 09:00
    visit Ben 09:00 needs 50 waits 10
    """

  expect report_on(day_file.parse(day)) == """
    Open 09:00-11:00: 3 desks (2 accessible), 3 patrons, 2 visits, 2 bookings, 2 faults

    The first decision that separates them, at 09:20
    ================================================
           old                           new
      Ada  terminal fails                terminal fails
           sent to the back of the list  keeps 70 minutes and goes first
           waits                         gets desk 2 until 10:00
      Ben  keeps the desk until 09:30    frees an accessible desk
           -                             moves to desk 3 until 09:30

    Each patron whose day differs, from the minute that it does
    ===========================================================

    Ada (needs an accessible desk): waits 10 minutes less under the new
               old                           new
      09:20    terminal fails                terminal fails
               sent to the back of the list  keeps 70 minutes and goes first
               waits                         gets desk 2 until 10:00
      09:30    gets desk 2 until 10:00       -
      09:45    -                             finishes
      09:55    finishes                      -
      all day  waits 10, works 45 minutes    waits 0, works 45 minutes

    Ben: works 20 minutes more under the new
               old                                     new
      09:20    -                                       frees an accessible desk
               -                                       moves to desk 3 until 09:30
      09:25    warned: ends 09:30, someone is waiting  extended until 09:40
      09:30    signed out: someone is waiting          -
      09:35    -                                       extended until 09:50
      09:45    -                                       extended until 10:00
      09:50    -                                       finishes
      all day  waits 0, works 30 minutes               waits 0, works 50 minutes

    Whose sessions end early
    ========================
    Signed out before the time that they'd been granted, by how many minutes:
      old  nobody
      new  nobody
    Before their work was done:
      old only  Ben
      new only  nobody
      both      nobody

    Who waits longer, by how many minutes
    =====================================
      old  Ada 10
      new  nobody

    The whole day
    =============
                                             old  new
      Minutes at a computer                   75   95
      Minutes spent waiting                   10    0
      Visits with the work done                1    2
      Visits signed out before that            1    0
      Visits that ended on the waiting list    0    0
      Visits turned away at the daily limit    0    0
      Granted minutes taken away               0    0
      Sign-outs without the full warning       0    0
      Places lost to a failed terminal         1    0
      Minutes waited for an accessible desk   10    0
      Moves to another desk                    0    1

    """
}

test "a patron who's turned away after a failure has gone home with work to do" {
  day = """
    hours 09:00-12:00
    desk 1
    patron Ada
    fault 1 11:00-11:10
    visit Ada 09:00 needs 150 waits 30
    """

  expect report_on(day_file.parse(day)) == """
    Open 09:00-12:00: 1 desk (0 accessible), 1 patron, 1 visit, 0 bookings, 1 fault

    The first decision that separates them, at 11:00
    ================================================
           old                                 new
      Ada  terminal fails                      terminal fails
           sent to the back of the list        signed out: no minutes were left
           turned away: daily minutes used up  -

    Each patron whose day differs, from the minute that it does
    ===========================================================

    Ada: waits and works as long under both
               old                                 new
      11:00    terminal fails                      terminal fails
               sent to the back of the list        signed out: no minutes were left
               turned away: daily minutes used up  -
      all day  waits 0, works 120 minutes          waits 0, works 120 minutes

    Whose sessions end early
    ========================
    Signed out before the time that they'd been granted, by how many minutes:
      old  nobody
      new  nobody
    Before their work was done:
      old only  nobody
      new only  nobody
      both      Ada

    Who waits longer, by how many minutes
    =====================================
      old  nobody
      new  nobody

    The whole day
    =============
                                             old  new
      Minutes at a computer                  120  120
      Minutes spent waiting                    0    0
      Visits with the work done                0    0
      Visits signed out before that            0    1
      Visits that ended on the waiting list    0    0
      Visits turned away at the daily limit    1    0
      Granted minutes taken away               0    0
      Sign-outs without the full warning       0    0
      Places lost to a failed terminal         1    0
      Minutes waited for an accessible desk    0    0
      Moves to another desk                    0    0

    """
}

test "a patron whose desk is booked moves to a spare one, and goes on as usual" {
  day = """
    hours 09:00-12:00
    desk 1
    desk 2
    patron Ada
    patron Ben
    booking Ben 1 09:40-10:10
    visit Ada 09:00 needs 60 waits 10
    visit Ben 09:40 needs 20 waits 10 booked 09:40
    """

  expect report_on(day_file.parse(day)) == """
    Open 09:00-12:00: 2 desks (0 accessible), 2 patrons, 2 visits, 1 booking, 0 faults

    The first decision that separates them, at 09:35
    ================================================
           old                   new
      Ada  extended until 09:50  warned: ends 09:40, the desk is booked

    Each patron whose day differs, from the minute that it does
    ===========================================================

    Ada: works 20 minutes more under the new
               old                             new
      09:35    extended until 09:50            warned: ends 09:40, the desk is booked
      09:40    signed out: the desk is booked  moves to desk 2 until 09:50
      09:45    -                               extended until 10:00
      09:55    -                               extended until 10:10
      10:00    -                               finishes
      all day  waits 0, works 40 minutes       waits 0, works 60 minutes

    Whose sessions end early
    ========================
    Signed out before the time that they'd been granted, by how many minutes:
      old  Ada 10
      new  nobody
    Before their work was done:
      old only  Ada
      new only  nobody
      both      nobody

    Who waits longer, by how many minutes
    =====================================
      old  nobody
      new  nobody

    The whole day
    =============
                                             old  new
      Minutes at a computer                   60   80
      Minutes spent waiting                    0    0
      Visits with the work done                1    2
      Visits signed out before that            1    0
      Visits that ended on the waiting list    0    0
      Visits turned away at the daily limit    0    0
      Granted minutes taken away              10    0
      Sign-outs without the full warning       1    0
      Places lost to a failed terminal         0    0
      Minutes waited for an accessible desk    0    0
      Moves to another desk                    0    1

    """
}

test "those who need an accessible desk choose a spare one first, and then the lighter user" {
  day = """
    hours 09:00-12:00
    desk 1
    desk 2
    desk 3 accessible
    desk 4 accessible
    desk 5
    patron Ada
    patron Ben
    patron Cy accessible
    patron Dev
    patron Esi
    patron Fay
    booking Dev 1 09:40-10:00
    booking Esi 2 09:40-10:00
    booking Fay 3 09:40-10:00
    visit Ada 09:00 needs 44 waits 10
    visit Cy 09:00 needs 44 waits 10
    visit Ben 09:10 needs 34 waits 10
    """

  expect report_on(day_file.parse(day)) == """
    Open 09:00-12:00: 5 desks (2 accessible), 6 patrons, 3 visits, 3 bookings, 0 faults

    The first decision that separates them, at 09:35
    ================================================
           old                   new
      Ada  extended until 09:50  warned: ends 09:40, the desk is booked
      Ben  extended until 09:50  warned: ends 09:40, the desk is booked
      Cy   extended until 09:50  warned: ends 09:40, the desk is booked

    Each patron whose day differs, from the minute that it does
    ===========================================================

    Ada: works 4 minutes less under the new
               old                        new
      09:35    extended until 09:50       warned: ends 09:40, the desk is booked
      09:40    -                          signed out: the desk is booked
      09:44    finishes                   -
      all day  waits 0, works 44 minutes  waits 0, works 40 minutes

    Ben: waits and works as long under both
               old                        new
      09:35    extended until 09:50       warned: ends 09:40, the desk is booked
      09:40    -                          moves to desk 5 until 09:50
      09:44    finishes                   finishes
      all day  waits 0, works 34 minutes  waits 0, works 34 minutes

    Cy (needs an accessible desk): waits and works as long under both
               old                        new
      09:35    extended until 09:50       warned: ends 09:40, the desk is booked
      09:40    -                          moves to desk 4 until 09:50
      09:44    finishes                   finishes
      all day  waits 0, works 44 minutes  waits 0, works 44 minutes

    Whose sessions end early
    ========================
    Signed out before the time that they'd been granted, by how many minutes:
      old  nobody
      new  nobody
    Before their work was done:
      old only  nobody
      new only  Ada
      both      nobody

    Who waits longer, by how many minutes
    =====================================
      old  nobody
      new  nobody

    The whole day
    =============
                                             old  new
      Minutes at a computer                  122  118
      Minutes spent waiting                    0    0
      Visits with the work done                3    2
      Visits signed out before that            0    1
      Visits that ended on the waiting list    0    0
      Visits turned away at the daily limit    0    0
      Granted minutes taken away               0    0
      Sign-outs without the full warning       0    0
      Places lost to a failed terminal         0    0
      Minutes waited for an accessible desk    0    0
      Moves to another desk                    0    2

    """
}

test "five daily minutes are enough for a move, with a fresh warning, and four aren't" {
  day = """
    hours 09:00-12:00
    desk 1
    desk 2
    desk 3
    desk 4
    patron Ada
    patron Ben
    patron Cy
    patron Dev
    booking Ada 1 09:00-10:55
    booking Ben 2 09:00-10:56
    booking Cy 1 10:55-11:15
    booking Dev 2 10:56-11:15
    visit Ada 09:00 needs 150 waits 10 booked 09:00
    visit Ben 09:00 needs 150 waits 10 booked 09:00
    """

  expect report_on(day_file.parse(day)) == """
    Open 09:00-12:00: 4 desks (0 accessible), 4 patrons, 2 visits, 4 bookings, 0 faults

    The first decision that separates them, at 10:50
    ================================================
           old                   new
      Ada  extended until 11:00  warned: ends 10:55, the desk is booked

    Each patron whose day differs, from the minute that it does
    ===========================================================

    Ada: waits and works as long under both
               old                              new
      10:50    extended until 11:00             warned: ends 10:55, the desk is booked
      10:55    warned: ends 11:00, daily limit  moves to desk 3 until 11:00
               -                                warned: ends 11:00, daily limit
      11:00    signed out: daily limit          signed out: daily limit
      all day  waits 0, works 120 minutes       waits 0, works 120 minutes

    Ben: works 4 minutes less under the new
               old                              new
      10:51    extended until 11:00             warned: ends 10:56, the desk is booked
      10:55    warned: ends 11:00, daily limit  -
      10:56    -                                signed out: the desk is booked
      11:00    signed out: daily limit          -
      all day  waits 0, works 120 minutes       waits 0, works 116 minutes

    Whose sessions end early
    ========================
    Signed out before the time that they'd been granted, by how many minutes:
      old  nobody
      new  nobody
    Before their work was done:
      old only  nobody
      new only  nobody
      both      Ada, Ben

    Who waits longer, by how many minutes
    =====================================
      old  nobody
      new  nobody

    The whole day
    =============
                                             old  new
      Minutes at a computer                  240  236
      Minutes spent waiting                    0    0
      Visits with the work done                0    0
      Visits signed out before that            2    2
      Visits that ended on the waiting list    0    0
      Visits turned away at the daily limit    0    0
      Granted minutes taken away               0    0
      Sign-outs without the full warning       0    0
      Places lost to a failed terminal         0    0
      Minutes waited for an accessible desk    0    0
      Moves to another desk                    0    1

    """
}

test "a patron frees an accessible desk, and keeps their end time" {
  day = """
    hours 09:00-12:00
    desk 1
    desk 2 accessible
    patron Ada accessible
    patron Ben
    patron Cy
    visit Ben 09:00 needs 10 waits 10
    visit Cy 09:01 needs 35 waits 10
    visit Ada 09:05 needs 20 waits 15
    """

  expect report_on(day_file.parse(day)) == """
    Open 09:00-12:00: 2 desks (1 accessible), 3 patrons, 3 visits, 0 bookings, 0 faults

    The first decision that separates them, at 09:10
    ================================================
           old                         new
      Ada  goes on waiting             gets desk 2 until 09:40
      Cy   keeps the desk until 09:31  frees an accessible desk
           -                           moves to desk 1 until 09:31

    Each patron whose day differs, from the minute that it does
    ===========================================================

    Ada (needs an accessible desk): waits 10 minutes less and works 20 minutes more under the new
               old                        new
      09:10    -                          gets desk 2 until 09:40
      09:20    gives up waiting           -
      09:30    -                          finishes
      all day  waits 15, works 0 minutes  waits 5, works 20 minutes

    Cy: waits and works as long under both
               old                        new
      09:10    -                          frees an accessible desk
               -                          moves to desk 1 until 09:31
      09:26    extended until 09:41       extended until 09:41
      09:36    finishes                   finishes
      all day  waits 0, works 35 minutes  waits 0, works 35 minutes

    Whose sessions end early
    ========================
    Signed out before the time that they'd been granted, by how many minutes:
      old  nobody
      new  nobody
    Before their work was done:
      old only  nobody
      new only  nobody
      both      nobody

    Who waits longer, by how many minutes
    =====================================
      old  Ada 10
      new  nobody

    The whole day
    =============
                                             old  new
      Minutes at a computer                   45   65
      Minutes spent waiting                   15    5
      Visits with the work done                2    3
      Visits signed out before that            0    0
      Visits that ended on the waiting list    1    0
      Visits turned away at the daily limit    0    0
      Granted minutes taken away               0    0
      Sign-outs without the full warning       0    0
      Places lost to a failed terminal         0    0
      Minutes waited for an accessible desk   15    5
      Moves to another desk                    0    1

    """
}

test "whoever is waiting gets an empty desk first, and a move can lift a warning at once" {
  day = """
    hours 09:00-12:00
    desk 1
    desk 2 accessible
    patron Ada accessible
    patron Ben
    patron Cy
    patron Dev
    visit Ben 09:00 needs 10 waits 10
    visit Cy 09:01 needs 38 waits 10
    visit Ada 09:05 needs 20 waits 40
    visit Dev 09:08 needs 18 waits 40
    """

  expect report_on(day_file.parse(day)) == """
    Open 09:00-12:00: 2 desks (1 accessible), 4 patrons, 4 visits, 0 bookings, 0 faults

    The first decision that separates them, at 09:10
    ================================================
           old              new
      Dev  goes on waiting  gets desk 1 until 09:40

    Each patron whose day differs, from the minute that it does
    ===========================================================

    Dev: waits 21 minutes less under the new
               old                         new
      09:10    -                           gets desk 1 until 09:40
      09:28    -                           finishes
      09:31    gets desk 1 until 10:01     -
      09:49    finishes                    -
      all day  waits 23, works 18 minutes  waits 2, works 18 minutes

    Ada (needs an accessible desk): waits 3 minutes less under the new
               old                         new
      09:28    -                           gets desk 2 until 09:58
      09:31    gets desk 2 until 10:01     -
      09:48    -                           finishes
      09:51    finishes                    -
      all day  waits 26, works 20 minutes  waits 23, works 20 minutes

    Cy: works 8 minutes more under the new
               old                             new
      09:28    -                               frees an accessible desk
               -                               moves to desk 1 until 09:31
               -                               extended until 09:41
      09:31    signed out: someone is waiting  -
      09:36    -                               extended until 09:51
      09:39    -                               finishes
      all day  waits 0, works 30 minutes       waits 0, works 38 minutes

    Whose sessions end early
    ========================
    Signed out before the time that they'd been granted, by how many minutes:
      old  nobody
      new  nobody
    Before their work was done:
      old only  Cy
      new only  nobody
      both      nobody

    Who waits longer, by how many minutes
    =====================================
      old  Dev 21, Ada 3
      new  nobody

    The whole day
    =============
                                             old  new
      Minutes at a computer                   78   86
      Minutes spent waiting                   49   25
      Visits with the work done                3    4
      Visits signed out before that            1    0
      Visits that ended on the waiting list    0    0
      Visits turned away at the daily limit    0    0
      Granted minutes taken away               0    0
      Sign-outs without the full warning       0    0
      Places lost to a failed terminal         0    0
      Minutes waited for an accessible desk   26   23
      Moves to another desk                    0    1

    """
}

test "nobody is moved before the end of the booking that they were seated for" {
  day = """
    hours 09:00-12:00
    desk 1
    desk 2 accessible
    patron Ada accessible
    patron Ben
    patron Cy
    patron Di accessible
    booking Ben 2 09:00-09:30
    booking Cy 2 10:30-10:50
    visit Ben 09:00 needs 38 waits 10 booked 09:00
    visit Ada 09:27 needs 10 waits 20
    visit Cy 10:30 needs 24 waits 10 booked 10:30
    visit Di 10:35 needs 10 waits 20
    """

  expect report_on(day_file.parse(day)) == """
    Open 09:00-12:00: 2 desks (1 accessible), 4 patrons, 4 visits, 2 bookings, 0 faults

    The first decision that separates them, at 09:30
    ================================================
           old                                     new
      Ada  goes on waiting                         gets desk 2 until 10:00
      Ben  warned: ends 09:32, someone is waiting  frees an accessible desk
           -                                       moves to desk 1 until 09:40

    Each patron whose day differs, from the minute that it does
    ===========================================================

    Ada (needs an accessible desk): waits 2 minutes less under the new
               old                        new
      09:30    -                          gets desk 2 until 10:00
      09:32    gets desk 2 until 10:02    -
      09:40    -                          finishes
      09:42    finishes                   -
      all day  waits 5, works 10 minutes  waits 3, works 10 minutes

    Ben: works 6 minutes more under the new
               old                                     new
      09:30    warned: ends 09:32, someone is waiting  frees an accessible desk
               -                                       moves to desk 1 until 09:40
      09:32    signed out: someone is waiting          -
      09:35    -                                       extended until 09:50
      09:38    -                                       finishes
      all day  waits 0, works 32 minutes               waits 0, works 38 minutes

    Cy: works 4 minutes more under the new
               old                             new
      10:50    signed out: someone is waiting  moves to desk 1 until 11:00
      10:54    -                               finishes
      all day  waits 0, works 20 minutes       waits 0, works 24 minutes

    Whose sessions end early
    ========================
    Signed out before the time that they'd been granted, by how many minutes:
      old  Ben 8
      new  nobody
    Before their work was done:
      old only  Ben, Cy
      new only  nobody
      both      nobody

    Who waits longer, by how many minutes
    =====================================
      old  Ada 2
      new  nobody

    The whole day
    =============
                                             old  new
      Minutes at a computer                   72   82
      Minutes spent waiting                   20   18
      Visits with the work done                2    4
      Visits signed out before that            2    0
      Visits that ended on the waiting list    0    0
      Visits turned away at the daily limit    0    0
      Granted minutes taken away               8    0
      Sign-outs without the full warning       1    0
      Places lost to a failed terminal         0    0
      Minutes waited for an accessible desk   20   18
      Moves to another desk                    0    2

    """
}

test "a spare desk has to have room for all of the granted minutes" {
  day = """
    hours 09:00-12:00
    desk 1
    desk 2
    desk 3 accessible
    patron Ada accessible
    patron Ben
    patron Cy
    patron Dev
    patron Esi
    booking Cy 1 09:30-09:45
    booking Dev 2 09:31-09:46
    booking Esi 3 09:45-10:00
    fault 1 09:00-09:05
    fault 2 09:00-09:16
    visit Ben 09:01 needs 40 waits 10
    visit Ada 09:10 needs 10 waits 10
    """

  expect report_on(day_file.parse(day)) == """
    Open 09:00-12:00: 3 desks (1 accessible), 5 patrons, 2 visits, 3 bookings, 2 faults

    The first decision that separates them, at 09:16
    ================================================
           old                         new
      Ada  goes on waiting             gets desk 3 until 09:45
      Ben  keeps the desk until 09:31  frees an accessible desk
           -                           moves to desk 2 until 09:31

    Each patron whose day differs, from the minute that it does
    ===========================================================

    Ada (needs an accessible desk): waits 4 minutes less and works 10 minutes more under the new
               old                        new
      09:16    -                          gets desk 3 until 09:45
      09:20    gives up waiting           -
      09:26    -                          finishes
      all day  waits 10, works 0 minutes  waits 6, works 10 minutes

    Ben: works 10 minutes less under the new
               old                        new
      09:16    -                          frees an accessible desk
               -                          moves to desk 2 until 09:31
      09:26    extended until 09:41       warned: ends 09:31, the desk is booked
      09:31    -                          signed out: the desk is booked
      09:36    extended until 09:51       -
      09:41    finishes                   -
      all day  waits 0, works 40 minutes  waits 0, works 30 minutes

    Whose sessions end early
    ========================
    Signed out before the time that they'd been granted, by how many minutes:
      old  nobody
      new  nobody
    Before their work was done:
      old only  nobody
      new only  Ben
      both      nobody

    Who waits longer, by how many minutes
    =====================================
      old  Ada 4
      new  nobody

    The whole day
    =============
                                             old  new
      Minutes at a computer                   40   40
      Minutes spent waiting                   10    6
      Visits with the work done                1    1
      Visits signed out before that            0    1
      Visits that ended on the waiting list    1    0
      Visits turned away at the daily limit    0    0
      Granted minutes taken away               0    0
      Sign-outs without the full warning       0    0
      Places lost to a failed terminal         0    0
      Minutes waited for an accessible desk   10    6
      Moves to another desk                    0    1

    """
}

test "a part isn't moved, and a whole replacement is" {
  day = """
    hours 09:00-12:00
    desk 1
    desk 2 accessible
    patron Ada accessible
    patron Ben
    patron Cy
    booking Cy 2 09:45-10:00
    booking Ben 1 09:00-10:00
    fault 1 09:10-09:15
    fault 1 11:05-11:10
    fault 1 11:20-11:25
    visit Ben 09:00 needs 50 waits 30 booked 09:00
    visit Ada 09:12 needs 10 waits 10
    visit Cy 11:00 needs 28 waits 30
    visit Ada 11:07 needs 10 waits 20
    """

  expect report_on(day_file.parse(day)) == """
    Open 09:00-12:00: 2 desks (1 accessible), 3 patrons, 4 visits, 2 bookings, 3 faults

    The first decision that separates them, at 09:10
    ================================================
           old                           new
      Ben  terminal fails                terminal fails
           sent to the back of the list  keeps 50 minutes and goes first
           gets desk 2 until 09:40       gets desk 2 until 09:45

    Each patron whose day differs, from the minute that it does
    ===========================================================

    Ben: waits and works as long under both
               old                           new
      09:10    terminal fails                terminal fails
               sent to the back of the list  keeps 50 minutes and goes first
               gets desk 2 until 09:40       gets desk 2 until 09:45
      09:35    extended until 09:50          -
      09:40    -                             warned: ends 09:45, the desk is booked
      09:45    extended until 10:00          leaves the desk for a booking
               -                             keeps 15 minutes and goes first
               -                             gets desk 1 until 10:00
      09:50    finishes                      finishes
      all day  waits 0, works 50 minutes     waits 0, works 50 minutes

    Cy: waits and works as long under both
               old                           new
      11:05    terminal fails                terminal fails
               sent to the back of the list  keeps 25 minutes and goes first
               gets desk 2 until 11:35       gets desk 2 until 11:30
      11:10    -                             frees an accessible desk
               -                             moves to desk 1 until 11:30
      11:20    -                             terminal fails
               -                             keeps 10 minutes and goes first
               -                             gets desk 2 until 11:30
      11:25    -                             extended until 11:40
      11:28    finishes                      finishes
      all day  waits 0, works 28 minutes     waits 0, works 28 minutes

    Ada (needs an accessible desk): waits 17 minutes less and works 10 minutes more under the new
               old                        new
      11:10    -                          gets desk 2 until 11:40
      11:20    -                          finishes
      11:27    gives up waiting           -
      all day  waits 30, works 0 minutes  waits 13, works 10 minutes

    Whose sessions end early
    ========================
    Signed out before the time that they'd been granted, by how many minutes:
      old  nobody
      new  nobody
    Before their work was done:
      old only  nobody
      new only  nobody
      both      nobody

    Who waits longer, by how many minutes
    =====================================
      old  Ada 17
      new  nobody

    The whole day
    =============
                                             old  new
      Minutes at a computer                   78   88
      Minutes spent waiting                   30   13
      Visits with the work done                2    3
      Visits signed out before that            0    0
      Visits that ended on the waiting list    2    1
      Visits turned away at the daily limit    0    0
      Granted minutes taken away               0    0
      Sign-outs without the full warning       0    0
      Places lost to a failed terminal         2    0
      Minutes waited for an accessible desk   30   13
      Moves to another desk                    0    1

    """
}

test "a booking that's made during the day holds its desk from then on" {
  day = """
    hours 09:00-12:00
    desk 1
    patron Ada
    patron Ben
    booking Ben 1 10:00-10:30 made 09:30
    visit Ada 09:05 needs 90 waits 10
    visit Ben 10:04 needs 20 waits 10 booked 10:00
    """

  expect report_on(day_file.parse(day)) == """
    Open 09:00-12:00: 1 desk (0 accessible), 2 patrons, 2 visits, 1 booking, 0 faults

    The first decision that separates them, at 09:50
    ================================================
           old                   new
      Ada  extended until 10:05  extended until 10:00

    Each patron whose day differs, from the minute that it does
    ===========================================================

    Ada: works 4 minutes less under the new
               old                             new
      09:50    extended until 10:05            extended until 10:00
      09:55    -                               warned: ends 10:00, the desk is booked
      10:00    extended until 10:15            signed out: the desk is booked
      10:04    signed out: the desk is booked  -
      all day  waits 0, works 59 minutes       waits 0, works 55 minutes

    Whose sessions end early
    ========================
    Signed out before the time that they'd been granted, by how many minutes:
      old  Ada 11
      new  nobody
    Before their work was done:
      old only  nobody
      new only  nobody
      both      Ada

    Who waits longer, by how many minutes
    =====================================
      old  nobody
      new  nobody

    The whole day
    =============
                                             old  new
      Minutes at a computer                   79   75
      Minutes spent waiting                    0    0
      Visits with the work done                1    1
      Visits signed out before that            1    1
      Visits that ended on the waiting list    0    0
      Visits turned away at the daily limit    0    0
      Granted minutes taken away              11    0
      Sign-outs without the full warning       1    0
      Places lost to a failed terminal         0    0
      Minutes waited for an accessible desk    0    0
      Moves to another desk                    0    0

    """
}

test "a booking is heard after a patron leaves, and before another arrives" {
  day = """
    hours 09:00-12:00
    desk 1
    patron Ada
    patron Ben
    patron Cy
    booking Ben 1 10:00-10:30 made 09:56
    visit Ada 09:50 needs 6 waits 5
    visit Cy 09:56 needs 20 waits 30
    """

  expect report_on(day_file.parse(day)) == """
    Open 09:00-12:00: 1 desk (0 accessible), 3 patrons, 2 visits, 1 booking, 0 faults

    The first decision that separates them, at 09:56
    ================================================
          old                      new
      Cy  arrives                  arrives
          gets desk 1 until 10:26  waits

    Each patron whose day differs, from the minute that it does
    ===========================================================

    Cy: waits 14 minutes more under the new
               old                        new
      09:56    arrives                    arrives
               gets desk 1 until 10:26    waits
      10:10    -                          gets desk 1 until 10:40
      10:16    finishes                   -
      10:30    -                          finishes
      all day  waits 0, works 20 minutes  waits 14, works 20 minutes

    Whose sessions end early
    ========================
    Signed out before the time that they'd been granted, by how many minutes:
      old  nobody
      new  nobody
    Before their work was done:
      old only  nobody
      new only  nobody
      both      nobody

    Who waits longer, by how many minutes
    =====================================
      old  nobody
      new  Cy 14

    The whole day
    =============
                                             old  new
      Minutes at a computer                   26   26
      Minutes spent waiting                    0   14
      Visits with the work done                2    2
      Visits signed out before that            0    0
      Visits that ended on the waiting list    0    0
      Visits turned away at the daily limit    0    0
      Granted minutes taken away               0    0
      Sign-outs without the full warning       0    0
      Places lost to a failed terminal         0    0
      Minutes waited for an accessible desk    0    0
      Moves to another desk                    0    0

    """
}

test "a booking for a desk that's out of order is declined, and its visit is a walk-in's" {
  day = """
    hours 09:00-12:00
    desk 1
    desk 2
    patron Ada
    patron Ben
    patron Cy
    fault 2 09:20-09:58
    booking Ben 2 10:00-10:45 made 09:20
    visit Ada 09:22 needs 28 waits 10
    visit Ben 09:40 needs 25 waits 30 booked 10:00
    visit Cy 09:59 needs 10 waits 5
    """

  expect report_on(day_file.parse(day)) == """
    Open 09:00-12:00: 2 desks (0 accessible), 3 patrons, 3 visits, 1 booking, 1 fault

    The first decision that separates them, at 09:20
    ================================================
           old        new
      Ben  no change  booking declined

    Each patron whose day differs, from the minute that it does
    ===========================================================

    Ben: waits 10 minutes more under the new
               old                        new
      09:20    -                          booking declined
      09:40    arrives                    arrives
               waits                      waits
      09:50    -                          gets desk 1 until 10:20
      10:00    gets desk 2 until 10:45    -
      10:15    -                          finishes
      10:25    finishes                   -
      all day  waits 0, works 25 minutes  waits 10, works 25 minutes

    Ada: waits and works as long under both
               old                        new
      09:47    extended until 10:02       warned: ends 09:52, someone is waiting
      09:50    finishes                   finishes
      all day  waits 0, works 28 minutes  waits 0, works 28 minutes

    Cy: the same times, at a different desk
             old                      new
      09:59  arrives                  arrives
             gets desk 1 until 10:29  gets desk 2 until 10:29

    Whose sessions end early
    ========================
    Signed out before the time that they'd been granted, by how many minutes:
      old  nobody
      new  nobody
    Before their work was done:
      old only  nobody
      new only  nobody
      both      nobody

    Who waits longer, by how many minutes
    =====================================
      old  nobody
      new  Ben 10

    The whole day
    =============
                                             old  new
      Minutes at a computer                   63   63
      Minutes spent waiting                    0   10
      Visits with the work done                3    3
      Visits signed out before that            0    0
      Visits that ended on the waiting list    0    0
      Visits turned away at the daily limit    0    0
      Granted minutes taken away               0    0
      Sign-outs without the full warning       0    0
      Places lost to a failed terminal         0    0
      Minutes waited for an accessible desk    0    0
      Moves to another desk                    0    0

    """
}

test "one patron's bookings in a minute go in order of their starts, while the daily minutes last" {
  day = """
    hours 09:00-14:00
    desk 1
    desk 2
    patron Ada
    patron Ben
    booking Ada 1 12:00-12:30 made 11:00
    booking Ben 2 13:00-13:15 made 11:00
    booking Ben 2 12:00-12:20 made 11:00
    visit Ada 09:00 needs 90 waits 10
    visit Ben 09:00 needs 90 waits 10
    visit Ada 12:00 needs 20 waits 10 booked 12:00
    visit Ben 12:00 needs 10 waits 10 booked 12:00
    """

  expect report_on(day_file.parse(day)) == """
    Open 09:00-14:00: 2 desks (0 accessible), 2 patrons, 4 visits, 3 bookings, 0 faults

    The first decision that separates them, at 11:00
    ================================================
           old        new
      Ben  no change  booking declined

    Each patron whose day differs, from the minute that it does
    ===========================================================

    Ben: waits and works as long under both
               old                         new
      11:00    -                           booking declined
      12:00    arrives                     arrives
               gets desk 2 until 12:20     gets desk 2 until 12:20
      12:10    finishes                    finishes
      13:10    booking lapses              -
      all day  waits 0, works 100 minutes  waits 0, works 100 minutes

    Whose sessions end early
    ========================
    Signed out before the time that they'd been granted, by how many minutes:
      old  nobody
      new  nobody
    Before their work was done:
      old only  nobody
      new only  nobody
      both      nobody

    Who waits longer, by how many minutes
    =====================================
      old  nobody
      new  nobody

    The whole day
    =============
                                             old  new
      Minutes at a computer                  210  210
      Minutes spent waiting                    0    0
      Visits with the work done                4    4
      Visits signed out before that            0    0
      Visits that ended on the waiting list    0    0
      Visits turned away at the daily limit    0    0
      Granted minutes taken away               0    0
      Sign-outs without the full warning       0    0
      Places lost to a failed terminal         0    0
      Minutes waited for an accessible desk    0    0
      Moves to another desk                    0    0

    """
}

test "kept and granted minutes count against a booking, and a taken one's are set aside" {
  day = """
    hours 09:00-14:00
    desk 1
    desk 2
    patron Ada
    patron Ben
    fault 1 09:10-09:30
    booking Ada 2 11:00-12:31 made 09:15
    booking Ben 1 11:00-12:15 made 09:40
    visit Ada 09:00 needs 25 waits 60
    visit Ben 09:05 needs 80 waits 10
    """

  expect report_on(day_file.parse(day)) == """
    Open 09:00-14:00: 2 desks (0 accessible), 2 patrons, 2 visits, 2 bookings, 1 fault

    The first decision that separates them, at 09:10
    ================================================
           old                           new
      Ada  terminal fails                terminal fails
           sent to the back of the list  keeps 20 minutes and goes first
           waits                         waits

    Each patron whose day differs, from the minute that it does
    ===========================================================

    Ada: waits and works as long under both
               old                           new
      09:10    terminal fails                terminal fails
               sent to the back of the list  keeps 20 minutes and goes first
               waits                         waits
      09:15    -                             booking declined
      09:30    gets desk 1 until 10:00       gets desk 1 until 09:50
      09:45    finishes                      finishes
      11:10    booking lapses                -
      all day  waits 20, works 25 minutes    waits 20, works 25 minutes

    Ben: works 35 minutes less under the new
               old                        new
      09:40    extended until 09:55       extended until 09:50
      09:45    -                          warned: ends 09:50, daily limit
      09:50    extended until 10:05       signed out: daily limit
      10:00    extended until 10:15       -
      10:10    extended until 10:25       -
      10:20    extended until 10:35       -
      10:25    finishes                   -
      11:10    booking lapses             booking lapses
      all day  waits 0, works 80 minutes  waits 0, works 45 minutes

    Whose sessions end early
    ========================
    Signed out before the time that they'd been granted, by how many minutes:
      old  nobody
      new  nobody
    Before their work was done:
      old only  nobody
      new only  Ben
      both      nobody

    Who waits longer, by how many minutes
    =====================================
      old  nobody
      new  nobody

    The whole day
    =============
                                             old  new
      Minutes at a computer                  105   70
      Minutes spent waiting                   20   20
      Visits with the work done                2    1
      Visits signed out before that            0    1
      Visits that ended on the waiting list    0    0
      Visits turned away at the daily limit    0    0
      Granted minutes taken away               0    0
      Sign-outs without the full warning       0    0
      Places lost to a failed terminal         1    0
      Minutes waited for an accessible desk    0    0
      Moves to another desk                    0    0

    """
}

test "a booked desk that's repaired goes to its patron, and not to one whose terminal failed earlier" {
  day = """
    hours 09:00-12:00
    desk 1
    patron Ada
    patron Ben
    booking Ben 1 10:00-11:00
    fault 1 09:45-10:01
    visit Ada 09:25 needs 90 waits 30
    visit Ben 10:00 needs 60 waits 10 booked 10:00
    """

  expect report_on(day_file.parse(day)) == """
    Open 09:00-12:00: 1 desk (0 accessible), 2 patrons, 2 visits, 1 booking, 1 fault

    The first decision that separates them, at 09:45
    ================================================
           old                           new
      Ada  terminal fails                terminal fails
           sent to the back of the list  keeps 10 minutes and goes first
           waits                         waits

    Each patron whose day differs, from the minute that it does
    ===========================================================

    Ada: waits 14 minutes more and works 70 minutes less under the new
               old                           new
      09:45    terminal fails                terminal fails
               sent to the back of the list  keeps 10 minutes and goes first
               waits                         waits
      10:01    gets desk 1 until 10:31       -
      10:15    -                             gives up waiting
      10:26    extended until 10:41          -
      10:36    extended until 10:51          -
      10:46    extended until 11:01          -
      10:56    extended until 11:11          -
      11:06    extended until 11:21          -
      11:11    finishes                      -
      all day  waits 16, works 90 minutes    waits 30, works 20 minutes

    Ben: waits 9 minutes less and works 60 minutes more under the new
               old                           new
      10:00    arrives                       arrives
               sent to the back of the list  keeps 60 minutes and goes first
               waits                         waits
      10:01    -                             gets desk 1 until 11:01
      10:10    gives up waiting              -
      10:56    -                             extended until 11:11
      11:01    -                             finishes
      all day  waits 10, works 0 minutes     waits 1, works 60 minutes

    Whose sessions end early
    ========================
    Signed out before the time that they'd been granted, by how many minutes:
      old  nobody
      new  nobody
    Before their work was done:
      old only  nobody
      new only  Ada
      both      nobody

    Who waits longer, by how many minutes
    =====================================
      old  Ben 9
      new  Ada 14

    The whole day
    =============
                                             old  new
      Minutes at a computer                   90   80
      Minutes spent waiting                   26   31
      Visits with the work done                1    1
      Visits signed out before that            0    0
      Visits that ended on the waiting list    1    1
      Visits turned away at the daily limit    0    0
      Granted minutes taken away               0    0
      Sign-outs without the full warning       0    0
      Places lost to a failed terminal         2    0
      Minutes waited for an accessible desk    0    0
      Moves to another desk                    0    0

    """
}

test "a patron goes first for their booked desk until the booking ends, and no longer" {
  day = """
    hours 09:00-14:00
    desk 1
    desk 2
    patron Ada
    patron Ben
    patron Cy
    patron Dev
    booking Ben 1 09:00-09:30
    booking Dev 1 12:00-12:20
    fault 2 09:05-11:00
    fault 1 09:10-09:12
    fault 2 12:05-14:00
    fault 1 12:10-12:20
    visit Ben 09:00 needs 30 waits 30 booked 09:00
    visit Ada 09:00 needs 25 waits 60
    visit Dev 12:00 needs 20 waits 60 booked 12:00
    visit Cy 12:00 needs 25 waits 60
    """

  expect report_on(day_file.parse(day)) == """
    Open 09:00-14:00: 2 desks (0 accessible), 4 patrons, 4 visits, 2 bookings, 4 faults

    The first decision that separates them, at 09:05
    ================================================
           old                           new
      Ada  terminal fails                terminal fails
           sent to the back of the list  keeps 25 minutes and goes first
           waits                         waits

    Each patron whose day differs, from the minute that it does
    ===========================================================

    Ada: waits 20 minutes more under the new
               old                           new
      09:05    terminal fails                terminal fails
               sent to the back of the list  keeps 25 minutes and goes first
               waits                         waits
      09:12    gets desk 1 until 09:42       -
      09:32    finishes                      gets desk 1 until 09:57
      09:52    -                             finishes
      all day  waits 7, works 25 minutes     waits 27, works 25 minutes

    Ben: waits 20 minutes less under the new
               old                           new
      09:10    terminal fails                terminal fails
               sent to the back of the list  keeps 20 minutes and goes first
               waits                         waits
      09:12    -                             gets desk 1 until 09:32
      09:27    -                             warned: ends 09:32, someone is waiting
      09:32    gets desk 1 until 10:02       finishes
      09:52    finishes                      -
      all day  waits 22, works 30 minutes    waits 2, works 30 minutes

    Cy: waits and works as long under both
               old                           new
      12:05    terminal fails                terminal fails
               sent to the back of the list  keeps 25 minutes and goes first
               waits                         waits
      12:20    gets desk 1 until 12:50       gets desk 1 until 12:45
      12:40    finishes                      finishes
      all day  waits 15, works 25 minutes    waits 15, works 25 minutes

    Dev: waits and works as long under both
               old                           new
      12:10    terminal fails                terminal fails
               sent to the back of the list  keeps 10 minutes and goes first
               waits                         waits
      12:40    gets desk 1 until 13:10       gets desk 1 until 12:50
      12:45    -                             extended until 13:00
      12:50    finishes                      finishes
      all day  waits 30, works 20 minutes    waits 30, works 20 minutes

    Whose sessions end early
    ========================
    Signed out before the time that they'd been granted, by how many minutes:
      old  nobody
      new  nobody
    Before their work was done:
      old only  nobody
      new only  nobody
      both      nobody

    Who waits longer, by how many minutes
    =====================================
      old  Ben 20
      new  Ada 20

    The whole day
    =============
                                             old  new
      Minutes at a computer                  100  100
      Minutes spent waiting                   74   74
      Visits with the work done                4    4
      Visits signed out before that            0    0
      Visits that ended on the waiting list    0    0
      Visits turned away at the daily limit    0    0
      Granted minutes taken away               0    0
      Sign-outs without the full warning       0    0
      Places lost to a failed terminal         4    0
      Minutes waited for an accessible desk    0    0
      Moves to another desk                    0    0

    """
}

test "a patron whose session ends as their booking of the desk starts is extended" {
  day = """
    hours 09:00-12:00
    desk 1
    patron Ben
    booking Ben 1 10:10-10:55 made 09:45
    visit Ben 09:40 needs 70 waits 10
    """

  expect report_on(day_file.parse(day)) == """
    Open 09:00-12:00: 1 desk (0 accessible), 1 patron, 1 visit, 1 booking, 0 faults

    The first decision that separates them, at 10:05
    ================================================
           old                   new
      Ben  extended until 10:20  warned: ends 10:10, the desk is booked

    Each patron whose day differs, from the minute that it does
    ===========================================================

    Ben: waits and works as long under both
               old                        new
      10:05    extended until 10:20       warned: ends 10:10, the desk is booked
      10:10    -                          extended until 10:55
      10:15    extended until 10:30       -
      10:20    booking lapses             -
      10:25    extended until 10:40       -
      10:35    extended until 10:50       -
      10:45    extended until 11:00       -
      10:50    finishes                   finishes
      all day  waits 0, works 70 minutes  waits 0, works 70 minutes

    Whose sessions end early
    ========================
    Signed out before the time that they'd been granted, by how many minutes:
      old  nobody
      new  nobody
    Before their work was done:
      old only  nobody
      new only  nobody
      both      nobody

    Who waits longer, by how many minutes
    =====================================
      old  nobody
      new  nobody

    The whole day
    =============
                                             old  new
      Minutes at a computer                   70   70
      Minutes spent waiting                    0    0
      Visits with the work done                1    1
      Visits signed out before that            0    0
      Visits that ended on the waiting list    0    0
      Visits turned away at the daily limit    0    0
      Granted minutes taken away               0    0
      Sign-outs without the full warning       0    0
      Places lost to a failed terminal         0    0
      Minutes waited for an accessible desk    0    0
      Moves to another desk                    0    0

    """
}

test "a booking doesn't lapse under its patron, and a later visit for it is a walk-in's" {
  day = """
    hours 09:00-12:00
    desk 1
    patron Ben
    patron Cy
    booking Ben 1 09:15-10:15 made 09:05
    visit Ben 09:00 needs 70 waits 10
    visit Ben 09:15 needs 55 waits 10 booked 09:15
    visit Cy 09:20 needs 30 waits 30
    """

  expect report_on(day_file.parse(day)) == """
    Open 09:00-12:00: 1 desk (0 accessible), 2 patrons, 3 visits, 1 booking, 0 faults

    The first decision that separates them, at 09:15
    ================================================
           old                         new
      Ben  keeps the desk until 09:30  extended until 10:15

    Each patron whose day differs, from the minute that it does
    ===========================================================

    Ben: waits 10 minutes less and works 90 minutes more under the new
               old                                     new
      09:15    -                                       extended until 10:15
      09:25    booking lapses                          -
               warned: ends 09:30, someone is waiting  -
      09:30    signed out: someone is waiting          -
      09:31    arrives                                 -
               waits                                   -
      09:41    gives up waiting                        -
      10:10    -                                       finishes
               -                                       arrives
               -                                       gets desk 1 until 10:40
      10:35    -                                       extended until 10:50
      10:45    -                                       extended until 11:00
      10:55    -                                       warned: ends 11:00, daily limit
      11:00    -                                       signed out: daily limit
      all day  waits 10, works 30 minutes              waits 0, works 120 minutes

    Cy: waits 20 minutes more and works 30 minutes less under the new
               old                         new
      09:30    gets desk 1 until 10:00     -
      09:50    -                           gives up waiting
      09:55    extended until 10:10        -
      10:00    finishes                    -
      all day  waits 10, works 30 minutes  waits 30, works 0 minutes

    Whose sessions end early
    ========================
    Signed out before the time that they'd been granted, by how many minutes:
      old  nobody
      new  nobody
    Before their work was done:
      old only  nobody
      new only  nobody
      both      Ben

    Who waits longer, by how many minutes
    =====================================
      old  Ben 10
      new  Cy 20

    The whole day
    =============
                                             old  new
      Minutes at a computer                   60  120
      Minutes spent waiting                   20   30
      Visits with the work done                1    1
      Visits signed out before that            1    1
      Visits that ended on the waiting list    1    1
      Visits turned away at the daily limit    0    0
      Granted minutes taken away               0    0
      Sign-outs without the full warning       0    0
      Places lost to a failed terminal         0    0
      Minutes waited for an accessible desk    0    0
      Moves to another desk                    0    0

    """
}

test "a booking that's made as a desk is repaired doesn't pass a patron who keeps minutes" {
  day = """
    hours 09:00-12:00
    desk 1
    patron Ada
    patron Cy
    fault 1 09:10-09:30
    booking Cy 1 09:30-11:00 made 09:30
    visit Ada 09:00 needs 30 waits 60
    visit Cy 09:30 needs 90 waits 5 booked 09:30
    """

  expect report_on(day_file.parse(day)) == """
    Open 09:00-12:00: 1 desk (0 accessible), 2 patrons, 2 visits, 1 booking, 1 fault

    The first decision that separates them, at 09:10
    ================================================
           old                           new
      Ada  terminal fails                terminal fails
           sent to the back of the list  keeps 20 minutes and goes first
           waits                         waits

    Each patron whose day differs, from the minute that it does
    ===========================================================

    Ada: waits 40 minutes less and works 20 minutes more under the new
               old                           new
      09:10    terminal fails                terminal fails
               sent to the back of the list  keeps 20 minutes and goes first
               waits                         waits
      09:30    -                             gets desk 1 until 09:50
      09:45    -                             extended until 10:00
      09:50    -                             finishes
      10:10    gives up waiting              -
      all day  waits 60, works 10 minutes    waits 20, works 30 minutes

    Cy: waits 5 minutes more and works 90 minutes less under the new
               old                        new
      09:30    arrives                    arrives
               gets desk 1 until 11:00    booking declined
               -                          waits
      09:35    -                          gives up waiting
      10:55    extended until 11:10       -
      11:00    finishes                   -
      all day  waits 0, works 90 minutes  waits 5, works 0 minutes

    Whose sessions end early
    ========================
    Signed out before the time that they'd been granted, by how many minutes:
      old  nobody
      new  nobody
    Before their work was done:
      old only  Ada
      new only  nobody
      both      nobody

    Who waits longer, by how many minutes
    =====================================
      old  Ada 40
      new  Cy 5

    The whole day
    =============
                                             old  new
      Minutes at a computer                  100   30
      Minutes spent waiting                   60   25
      Visits with the work done                1    1
      Visits signed out before that            0    0
      Visits that ended on the waiting list    1    1
      Visits turned away at the daily limit    0    0
      Granted minutes taken away               0    0
      Sign-outs without the full warning       0    0
      Places lost to a failed terminal         1    0
      Minutes waited for an accessible desk    0    0
      Moves to another desk                    0    0

    """
}

test "a booking has to leave a waiting patron a part, after the desk's session" {
  day = """
    hours 09:00-12:00
    desk 1
    desk 2
    desk 3
    patron Ada
    patron Ben
    patron Cy
    patron Dev
    patron Eve
    fault 1 09:10-12:00
    booking Cy 2 09:44-09:59 made 09:12
    booking Dev 3 09:45-10:05 made 09:12
    visit Ada 09:00 needs 30 waits 60
    visit Ben 09:00 needs 30 waits 5
    visit Eve 09:00 needs 30 waits 5
    visit Cy 09:44 needs 10 waits 15 booked 09:44
    visit Dev 09:45 needs 20 waits 5 booked 09:45
    """

  expect report_on(day_file.parse(day)) == """
    Open 09:00-12:00: 3 desks (0 accessible), 5 patrons, 5 visits, 2 bookings, 1 fault

    The first decision that separates them, at 09:10
    ================================================
           old                           new
      Ada  terminal fails                terminal fails
           sent to the back of the list  keeps 20 minutes and goes first
           waits                         waits

    Each patron whose day differs, from the minute that it does
    ===========================================================

    Ada: works 6 minutes more under the new
               old                             new
      09:10    terminal fails                  terminal fails
               sent to the back of the list    keeps 20 minutes and goes first
               waits                           waits
      09:30    gets desk 2 until 10:00         gets desk 2 until 09:50
      09:44    signed out: the desk is booked  -
      09:45    -                               warned: ends 09:50, someone is waiting
      09:50    -                               finishes
      all day  waits 20, works 24 minutes      waits 20, works 30 minutes

    Cy: waits 6 minutes more under the new
               old                        new
      09:12    -                          booking declined
      09:44    arrives                    arrives
               gets desk 2 until 09:59    waits
      09:50    -                          gets desk 2 until 10:20
      09:54    finishes                   -
      10:00    -                          finishes
      all day  waits 0, works 10 minutes  waits 6, works 10 minutes

    Eve: waits and works as long under both
               old                                     new
      09:25    warned: ends 09:30, someone is waiting  extended until 09:40
      09:30    finishes                                finishes
      all day  waits 0, works 30 minutes               waits 0, works 30 minutes

    Whose sessions end early
    ========================
    Signed out before the time that they'd been granted, by how many minutes:
      old  Ada 16
      new  nobody
    Before their work was done:
      old only  Ada
      new only  nobody
      both      nobody

    Who waits longer, by how many minutes
    =====================================
      old  nobody
      new  Cy 6

    The whole day
    =============
                                             old  new
      Minutes at a computer                  114  120
      Minutes spent waiting                   20   26
      Visits with the work done                4    5
      Visits signed out before that            1    0
      Visits that ended on the waiting list    0    0
      Visits turned away at the daily limit    0    0
      Granted minutes taken away              16    0
      Sign-outs without the full warning       1    0
      Places lost to a failed terminal         1    0
      Minutes waited for an accessible desk    0    0
      Moves to another desk                    0    0

    """
}

test "a patron whose terminal fails just as their time ends moves to a spare desk" {
  day = """
    hours 09:00-12:00
    desk 1
    desk 2
    patron Ada
    patron Ben
    booking Ben 1 09:30-10:00
    fault 1 09:30-09:45
    visit Ada 09:00 needs 60 waits 30
    """

  expect report_on(day_file.parse(day)) == """
    Open 09:00-12:00: 2 desks (0 accessible), 2 patrons, 1 visit, 1 booking, 1 fault

    The first decision that separates them, at 09:25
    ================================================
           old                   new
      Ada  extended until 09:40  warned: ends 09:30, the desk is booked

    Each patron whose day differs, from the minute that it does
    ===========================================================

    Ada: waits and works as long under both
               old                           new
      09:25    extended until 09:40          warned: ends 09:30, the desk is booked
      09:30    terminal fails                terminal fails
               sent to the back of the list  moves to desk 2 until 09:40
               gets desk 2 until 10:00       -
      09:35    -                             extended until 09:50
      09:45    -                             extended until 10:00
      09:55    extended until 10:10          extended until 10:10
      10:00    finishes                      finishes
      all day  waits 0, works 60 minutes     waits 0, works 60 minutes

    Whose sessions end early
    ========================
    Signed out before the time that they'd been granted, by how many minutes:
      old  nobody
      new  nobody
    Before their work was done:
      old only  nobody
      new only  nobody
      both      nobody

    Who waits longer, by how many minutes
    =====================================
      old  nobody
      new  nobody

    The whole day
    =============
                                             old  new
      Minutes at a computer                   60   60
      Minutes spent waiting                    0    0
      Visits with the work done                1    1
      Visits signed out before that            0    0
      Visits that ended on the waiting list    0    0
      Visits turned away at the daily limit    0    0
      Granted minutes taken away               0    0
      Sign-outs without the full warning       0    0
      Places lost to a failed terminal         1    0
      Minutes waited for an accessible desk    0    0
      Moves to another desk                    0    1

    """
}

test "a patron who makes way with exactly five daily minutes left moves to a spare desk" {
  day = """
    hours 09:00-13:00
    desk 1 accessible
    desk 2
    patron Ada accessible
    patron Ben
    booking Ben 1 09:00-10:55
    visit Ben 09:00 needs 120 waits 10 booked 09:00
    visit Ada 10:45 needs 20 waits 30
    """

  expect report_on(day_file.parse(day)) == """
    Open 09:00-13:00: 2 desks (1 accessible), 2 patrons, 2 visits, 1 booking, 0 faults

    The first decision that separates them, at 10:55
    ================================================
           old                             new
      Ben  signed out: someone is waiting  moves to desk 2 until 11:00
           -                               warned: ends 11:00, daily limit

    Each patron whose day differs, from the minute that it does
    ===========================================================

    Ben: works 5 minutes more under the new
               old                             new
      10:55    signed out: someone is waiting  moves to desk 2 until 11:00
               -                               warned: ends 11:00, daily limit
      11:00    -                               finishes
      all day  waits 0, works 115 minutes      waits 0, works 120 minutes

    Whose sessions end early
    ========================
    Signed out before the time that they'd been granted, by how many minutes:
      old  nobody
      new  nobody
    Before their work was done:
      old only  Ben
      new only  nobody
      both      nobody

    Who waits longer, by how many minutes
    =====================================
      old  nobody
      new  nobody

    The whole day
    =============
                                             old  new
      Minutes at a computer                  135  140
      Minutes spent waiting                   10   10
      Visits with the work done                1    2
      Visits signed out before that            1    0
      Visits that ended on the waiting list    0    0
      Visits turned away at the daily limit    0    0
      Granted minutes taken away               0    0
      Sign-outs without the full warning       0    0
      Places lost to a failed terminal         0    0
      Minutes waited for an accessible desk   10   10
      Moves to another desk                    0    1

    """
}

test "when nobody competes, the schedulers make the same decisions all day" {
  day = """
    # Nobody competes, so the schedulers agree.
    hours 09:00-12:00
    desk 1
    desk 2 accessible
    patron Ada accessible
    patron Ben
    booking Ada 2 10:00-10:30
    visit Ben 09:00 needs 50 waits 5
    visit Ada 09:55 needs 20 waits 5 booked 10:00
    """

  expect report_on(day_file.parse(day)) == """
    Open 09:00-12:00: 2 desks (1 accessible), 2 patrons, 2 visits, 1 booking, 0 faults

    The two schedulers make the same decisions all day.

    Whose sessions end early
    ========================
    Signed out before the time that they'd been granted, by how many minutes:
      old  nobody
      new  nobody
    Before their work was done:
      old only  nobody
      new only  nobody
      both      nobody

    Who waits longer, by how many minutes
    =====================================
      old  nobody
      new  nobody

    The whole day
    =============
                                             old  new
      Minutes at a computer                   70   70
      Minutes spent waiting                    0    0
      Visits with the work done                2    2
      Visits signed out before that            0    0
      Visits that ended on the waiting list    0    0
      Visits turned away at the daily limit    0    0
      Granted minutes taken away               0    0
      Sign-outs without the full warning       0    0
      Places lost to a failed terminal         0    0
      Minutes waited for an accessible desk    0    0
      Moves to another desk                    0    0

    """
}

test "a day can end at midnight, and a visit that never begins is in none of the totals" {
  day = """
    # The library closes at midnight. Ben's second visit never begins.
    hours 23:00-24:00
    desk 1
    desk 2
    patron Ben
    patron Cy
    visit Ben 23:20 needs 60 waits 5
    visit Ben 23:50 needs 5 waits 5
    visit Cy 23:57 needs 9 waits 30
    """

  expect report_on(day_file.parse(day)) == """
    Open 23:00-24:00: 2 desks (0 accessible), 2 patrons, 3 visits, 0 bookings, 0 faults

    The first decision that separates them, at 23:57
    ================================================
          old                      new
      Cy  arrives                  arrives
          gets desk 2 until 24:00  waits

    Each patron whose day differs, from the minute that it does
    ===========================================================

    Cy: waits 3 minutes more and works 3 minutes less under the new
               old                       new
      23:57    arrives                   arrives
               gets desk 2 until 24:00   waits
      24:00    signed out: closing time  still waiting at closing
      all day  waits 0, works 3 minutes  waits 3, works 0 minutes

    Whose sessions end early
    ========================
    Signed out before the time that they'd been granted, by how many minutes:
      old  nobody
      new  nobody
    Before their work was done:
      old only  Cy
      new only  nobody
      both      Ben

    Who waits longer, by how many minutes
    =====================================
      old  nobody
      new  Cy 3

    The whole day
    =============
                                             old  new
      Minutes at a computer                   43   40
      Minutes spent waiting                    0    3
      Visits with the work done                0    0
      Visits signed out before that            2    1
      Visits that ended on the waiting list    0    1
      Visits turned away at the daily limit    0    0
      Granted minutes taken away               0    0
      Sign-outs without the full warning       1    0
      Places lost to a failed terminal         0    0
      Minutes waited for an accessible desk    0    0
      Moves to another desk                    0    0

    """
}

test "a patron who has booked all of their minutes for later is turned away now" {
  day = """
    # Ben has booked all of his minutes for later, and walks in now.
    hours 09:00-13:00
    desk 1
    patron Ben
    booking Ben 1 10:00-12:00
    visit Ben 09:00 needs 20 waits 10
    visit Ben 10:00 needs 110 waits 10 booked 10:00
    """

  expect report_on(day_file.parse(day)) == """
    Open 09:00-13:00: 1 desk (0 accessible), 1 patron, 2 visits, 1 booking, 0 faults

    The first decision that separates them, at 09:00
    ================================================
           old                      new
      Ben  arrives                  arrives
           gets desk 1 until 09:30  turned away: daily minutes used up

    Each patron whose day differs, from the minute that it does
    ===========================================================

    Ben: works 10 minutes less under the new
               old                              new
      09:00    arrives                          arrives
               gets desk 1 until 09:30          turned away: daily minutes used up
      09:20    finishes                         -
      10:00    arrives                          arrives
               gets desk 1 until 11:40          gets desk 1 until 12:00
      11:35    warned: ends 11:40, daily limit  -
      11:40    signed out: daily limit          -
      11:50    -                                finishes
      all day  waits 0, works 120 minutes       waits 0, works 110 minutes

    Whose sessions end early
    ========================
    Signed out before the time that they'd been granted, by how many minutes:
      old  nobody
      new  nobody
    Before their work was done:
      old only  Ben
      new only  nobody
      both      nobody

    Who waits longer, by how many minutes
    =====================================
      old  nobody
      new  nobody

    The whole day
    =============
                                             old  new
      Minutes at a computer                  120  110
      Minutes spent waiting                    0    0
      Visits with the work done                1    1
      Visits signed out before that            1    0
      Visits that ended on the waiting list    0    0
      Visits turned away at the daily limit    0    1
      Granted minutes taken away               0    0
      Sign-outs without the full warning       0    0
      Places lost to a failed terminal         0    0
      Minutes waited for an accessible desk    0    0
      Moves to another desk                    0    0

    """
}

test "a booking for after a hold is taken, though it keeps the desk from a patron with kept minutes" {
  day = """
    # Desk 1 is being held when Di books it, so her booking is taken.
    hours 09:00-12:00
    desk 1
    desk 2
    patron Ben
    patron Cy
    patron Di
    booking Cy 1 09:00-09:15
    booking Di 1 09:15-10:00 made 09:05
    fault 2 09:02-12:00
    visit Ben 09:00 needs 20 waits 60
    visit Di 09:15 needs 20 waits 5 booked 09:15
    """

  expect report_on(day_file.parse(day)) == """
    Open 09:00-12:00: 2 desks (0 accessible), 3 patrons, 2 visits, 2 bookings, 1 fault

    The first decision that separates them, at 09:00
    ================================================
           old                      new
      Ben  arrives                  arrives
           gets desk 1 until 09:30  gets desk 2 until 09:30

    Each patron whose day differs, from the minute that it does
    ===========================================================

    Ben: waits 33 minutes more and works 5 minutes more under the new
               old                             new
      09:00    arrives                         arrives
               gets desk 1 until 09:30         gets desk 2 until 09:30
      09:02    -                               terminal fails
               -                               keeps 28 minutes and goes first
               -                               waits
      09:15    signed out: the desk is booked  -
      09:35    -                               gets desk 1 until 10:03
      09:53    -                               finishes
      all day  waits 0, works 15 minutes       waits 33, works 20 minutes

    Whose sessions end early
    ========================
    Signed out before the time that they'd been granted, by how many minutes:
      old  Ben 15
      new  nobody
    Before their work was done:
      old only  Ben
      new only  nobody
      both      nobody

    Who waits longer, by how many minutes
    =====================================
      old  nobody
      new  Ben 33

    The whole day
    =============
                                             old  new
      Minutes at a computer                   35   40
      Minutes spent waiting                    0   33
      Visits with the work done                1    2
      Visits signed out before that            1    0
      Visits that ended on the waiting list    0    0
      Visits turned away at the daily limit    0    0
      Granted minutes taken away              15    0
      Sign-outs without the full warning       1    0
      Places lost to a failed terminal         0    0
      Minutes waited for an accessible desk    0    0
      Moves to another desk                    0    0

    """
}

test "minutes that are granted and then booked count twice until the booking starts" {
  day = """
    # Until the start, 09:15-09:30 counts as both granted and set aside.
    hours 09:00-12:00
    desk 1
    desk 2
    patron Ben
    patron Cy
    booking Ben 1 09:15-10:45 made 09:05
    booking Cy 2 09:15-10:46 made 09:05
    visit Ben 09:00 needs 40 waits 5
    visit Cy 09:00 needs 40 waits 5
    """

  expect report_on(day_file.parse(day)) == """
    Open 09:00-12:00: 2 desks (0 accessible), 2 patrons, 2 visits, 2 bookings, 0 faults

    The first decision that separates them, at 09:05
    ================================================
          old                         new
      Cy  keeps the desk until 09:30  booking declined

    Each patron whose day differs, from the minute that it does
    ===========================================================

    Cy: waits and works as long under both
               old                        new
      09:05    -                          booking declined
      09:25    booking lapses             extended until 09:40
               extended until 09:40       -
      09:35    extended until 09:50       extended until 09:50
      09:40    finishes                   finishes
      all day  waits 0, works 40 minutes  waits 0, works 40 minutes

    Ben: waits and works as long under both
               old                        new
      09:15    -                          extended until 10:45
      09:25    booking lapses             -
               extended until 09:40       -
      09:35    extended until 09:50       -
      09:40    finishes                   finishes
      all day  waits 0, works 40 minutes  waits 0, works 40 minutes

    Whose sessions end early
    ========================
    Signed out before the time that they'd been granted, by how many minutes:
      old  nobody
      new  nobody
    Before their work was done:
      old only  nobody
      new only  nobody
      both      nobody

    Who waits longer, by how many minutes
    =====================================
      old  nobody
      new  nobody

    The whole day
    =============
                                             old  new
      Minutes at a computer                   80   80
      Minutes spent waiting                    0    0
      Visits with the work done                2    2
      Visits signed out before that            0    0
      Visits that ended on the waiting list    0    0
      Visits turned away at the daily limit    0    0
      Granted minutes taken away               0    0
      Sign-outs without the full warning       0    0
      Places lost to a failed terminal         0    0
      Minutes waited for an accessible desk    0    0
      Moves to another desk                    0    0

    """
}

test "a booking lapses if its patron's terminal fails just as it starts" {
  day = """
    # Ben's terminal fails as his booking starts, so he hasn't come for it.
    hours 09:00-12:00
    desk 1
    patron Ben
    booking Ben 1 09:20-10:00 made 09:10
    fault 1 09:20-09:21
    visit Ben 09:00 needs 35 waits 30
    """

  expect report_on(day_file.parse(day)) == """
    Open 09:00-12:00: 1 desk (0 accessible), 1 patron, 1 visit, 1 booking, 1 fault

    The first decision that separates them, at 09:20
    ================================================
           old                           new
      Ben  terminal fails                terminal fails
           sent to the back of the list  keeps 10 minutes and goes first
           waits                         waits

    Each patron whose day differs, from the minute that it does
    ===========================================================

    Ben: waits 9 minutes more under the new
               old                           new
      09:20    terminal fails                terminal fails
               sent to the back of the list  keeps 10 minutes and goes first
               waits                         waits
      09:21    gets desk 1 until 09:51       -
      09:30    booking lapses                booking lapses
               -                             gets desk 1 until 09:40
      09:35    -                             extended until 09:50
      09:36    finishes                      -
      09:45    -                             finishes
      all day  waits 1, works 35 minutes     waits 10, works 35 minutes

    Whose sessions end early
    ========================
    Signed out before the time that they'd been granted, by how many minutes:
      old  nobody
      new  nobody
    Before their work was done:
      old only  nobody
      new only  nobody
      both      nobody

    Who waits longer, by how many minutes
    =====================================
      old  nobody
      new  Ben 9

    The whole day
    =============
                                             old  new
      Minutes at a computer                   35   35
      Minutes spent waiting                    1   10
      Visits with the work done                1    1
      Visits signed out before that            0    0
      Visits that ended on the waiting list    0    0
      Visits turned away at the daily limit    0    0
      Granted minutes taken away               0    0
      Sign-outs without the full warning       0    0
      Places lost to a failed terminal         1    0
      Minutes waited for an accessible desk    0    0
      Moves to another desk                    0    0

    """
}

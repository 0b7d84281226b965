// Days that the library has given, each with the whole report that it expects.
import ./comparison
import ./day_file
import ./report

fn report_on(text: Str) -> Text {
  day = day_file.parse(text)
  report.render(day, comparison.run(day))
}

test "a repaired desk goes to the patron it failed under, though not all her minutes fit" {
  day = """
    hours 10:00-12:00
    desk 1
    patron Ada
    patron Ben
    patron Cy
    booking Ada 1 10:00-11:00
    booking Ben 1 11:00-11:30
    fault 1 10:10-10:12
    visit Ada 10:00 needs 55 waits 30 booked 10:00
    visit Cy 10:11 needs 45 waits 10
    visit Ben 11:00 needs 20 waits 10 booked 11:00
    """

  expect report_on(day) == """
    Open 10:00-12:00: 1 desk (0 accessible), 3 patrons, 3 visits, 2 bookings, 1 fault

    The first decision that separates them, at 10:10
    ================================================
           old                           new
      Ada  terminal fails                terminal fails
           sent to the back of the list  keeps 50 minutes and goes first
           waits                         waits

    Each patron whose day differs, from the minute that it does
    ===========================================================

    Ada: waits and works as long under both
               old                           new
      10:10    terminal fails                terminal fails
               sent to the back of the list  keeps 50 minutes and goes first
               waits                         waits
      10:12    gets desk 1 until 10:42       gets desk 1 until 11:00
      10:37    extended until 10:52          -
      10:47    extended until 11:02          -
      10:55    -                             warned: ends 11:00, the desk is booked
      10:57    finishes                      finishes
      all day  waits 2, works 55 minutes     waits 2, works 55 minutes

    Whose sessions end early
    ========================
    Signed out before the time that they'd been granted, by how many minutes:
      old  nobody
      new  nobody
    Before their work was done:
      old only  nobody
      new only  nobody
      both      nobody

    Who waits longer, by how many minutes
    =====================================
      old  nobody
      new  nobody

    The whole day
    =============
                                             old  new
      Minutes at a computer                   75   75
      Minutes spent waiting                   12   12
      Visits with the work done                2    2
      Visits signed out before that            0    0
      Visits that ended on the waiting list    1    1
      Visits turned away at the daily limit    0    0
      Granted minutes taken away               0    0
      Sign-outs without the full warning       0    0
      Places lost to a failed terminal         1    0

    """
}

test "the rest comes after the booking, and ahead of a walk-in, however short it is" {
  day = """
    # The last 2 minutes come after Ben's booking, and ahead of Cy.
    hours 10:00-12:00
    desk 1
    patron Ada
    patron Ben
    patron Cy
    booking Ada 1 10:00-11:00
    booking Ben 1 11:00-11:30
    fault 1 10:10-10:12
    visit Ada 10:00 needs 70 waits 21 booked 10:00
    visit Cy 10:50 needs 10 waits 45
    visit Ben 11:00 needs 20 waits 10 booked 11:00
    """

  expect report_on(day) == """
    Open 10:00-12:00: 1 desk (0 accessible), 3 patrons, 3 visits, 2 bookings, 1 fault

    The first decision that separates them, at 10:10
    ================================================
           old                           new
      Ada  terminal fails                terminal fails
           sent to the back of the list  keeps 50 minutes and goes first
           waits                         waits

    Each patron whose day differs, from the minute that it does
    ===========================================================

    Ada: waits 20 minutes more and works 10 minutes more under the new
               old                                     new
      10:10    terminal fails                          terminal fails
               sent to the back of the list            keeps 50 minutes and goes first
               waits                                   waits
      10:12    gets desk 1 until 10:42                 gets desk 1 until 11:00
      10:37    extended until 10:52                    -
      10:47    extended until 11:02                    -
      10:50    warned: ends 10:52, someone is waiting  -
      10:52    signed out: someone is waiting          -
      10:55    -                                       warned: ends 11:00, the desk is booked
      11:00    -                                       leaves the desk for a booking
               -                                       keeps 2 minutes and goes first
               -                                       waits
      11:20    -                                       gets desk 1 until 11:22
               -                                       warned: ends 11:22, someone is waiting
      11:22    -                                       signed out: someone is waiting
      all day  waits 2, works 50 minutes               waits 22, works 60 minutes

    Cy: waits 30 minutes more and works 2 minutes more under the new
               old                             new
      10:52    gets desk 1 until 11:22         -
      11:00    signed out: the desk is booked  -
      11:22    -                               gets desk 1 until 11:52
      11:32    -                               finishes
      all day  waits 2, works 8 minutes        waits 32, works 10 minutes

    Whose sessions end early
    ========================
    Signed out before the time that they'd been granted, by how many minutes:
      old  Cy 22, Ada 10
      new  nobody
    Before their work was done:
      old only  Cy
      new only  nobody
      both      Ada

    Who waits longer, by how many minutes
    =====================================
      old  nobody
      new  Cy 30, Ada 20

    The whole day
    =============
                                             old  new
      Minutes at a computer                   78   90
      Minutes spent waiting                    4   54
      Visits with the work done                1    2
      Visits signed out before that            2    1
      Visits that ended on the waiting list    0    0
      Visits turned away at the daily limit    0    0
      Granted minutes taken away              32    0
      Sign-outs without the full warning       2    0
      Places lost to a failed terminal         1    0

    """
}

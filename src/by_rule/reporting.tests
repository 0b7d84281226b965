// What the report makes of a whole day (rule 6).
import /src/day_file
import /src/helpers { report_on }

// The library gave these days, each with the whole report that it expects.

test "when nobody competes, the schedulers make the same decisions all day" {
  day = """
    # Nobody competes, so the schedulers agree.
    hours 09:00-12:00
    desk 1
    desk 2 accessible
    patron Ada accessible
    patron Ben
    booking Ada 2 10:00-10:30
    visit Ben 09:00 needs 50 waits 5
    visit Ada 09:55 needs 20 waits 5 booked 10:00
    """

  expect report_on(day_file.parse(day)) == """
    Open 09:00-12:00: 2 desks (1 accessible), 2 patrons, 2 visits, 1 booking, 0 faults

    The two schedulers make the same decisions all day.

    Whose sessions end early
    ========================
    Signed out before the time that they'd been granted, by how many minutes:
      old  nobody
      new  nobody
    Before their work was done:
      old only  nobody
      new only  nobody
      both      nobody

    Who waits longer, by how many minutes
    =====================================
      old  nobody
      new  nobody

    The whole day
    =============
                                             old  new
      Minutes at a computer                   70   70
      Minutes spent waiting                    0    0
      Visits with the work done                2    2
      Visits signed out before that            0    0
      Visits that ended on the waiting list    0    0
      Visits turned away at the daily limit    0    0
      Granted minutes taken away               0    0
      Sign-outs without the full warning       0    0
      Places lost to a failed terminal         0    0
      Minutes waited for an accessible desk    0    0
      Moves to another desk                    0    0

    """
}

test "a day can end at midnight, and a visit that never begins is in none of the totals" {
  day = """
    # The library closes at midnight. Ben's second visit never begins.
    hours 23:00-24:00
    desk 1
    desk 2
    patron Ben
    patron Cy
    visit Ben 23:20 needs 60 waits 5
    visit Ben 23:50 needs 5 waits 5
    visit Cy 23:57 needs 9 waits 30
    """

  expect report_on(day_file.parse(day)) == """
    Open 23:00-24:00: 2 desks (0 accessible), 2 patrons, 3 visits, 0 bookings, 0 faults

    The first decision that separates them, at 23:57
    ================================================
          old                      new
      Cy  arrives                  arrives
          gets desk 2 until 24:00  waits

    Each patron whose day differs, from the minute that it does
    ===========================================================

    Cy: waits 3 minutes more and works 3 minutes less under the new
               old                       new
      23:57    arrives                   arrives
               gets desk 2 until 24:00   waits
      24:00    signed out: closing time  still waiting at closing
      all day  waits 0, works 3 minutes  waits 3, works 0 minutes

    Whose sessions end early
    ========================
    Signed out before the time that they'd been granted, by how many minutes:
      old  nobody
      new  nobody
    Before their work was done:
      old only  Cy
      new only  nobody
      both      Ben

    Who waits longer, by how many minutes
    =====================================
      old  nobody
      new  Cy 3

    The whole day
    =============
                                             old  new
      Minutes at a computer                   43   40
      Minutes spent waiting                    0    3
      Visits with the work done                0    0
      Visits signed out before that            2    1
      Visits that ended on the waiting list    0    1
      Visits turned away at the daily limit    0    0
      Granted minutes taken away               0    0
      Sign-outs without the full warning       1    0
      Places lost to a failed terminal         0    0
      Minutes waited for an accessible desk    0    0
      Moves to another desk                    0    0

    """
}

test "a patron who's turned away after a failure has gone home with work to do" {
  day = """
    hours 09:00-12:00
    desk 1
    patron Ada
    fault 1 11:00-11:10
    visit Ada 09:00 needs 150 waits 30
    """

  expect report_on(day_file.parse(day)) == """
    Open 09:00-12:00: 1 desk (0 accessible), 1 patron, 1 visit, 0 bookings, 1 fault

    The first decision that separates them, at 11:00
    ================================================
           old                                 new
      Ada  terminal fails                      terminal fails
           sent to the back of the list        signed out: no minutes were left
           turned away: daily minutes used up  -

    Each patron whose day differs, from the minute that it does
    ===========================================================

    Ada: waits and works as long under both
               old                                 new
      11:00    terminal fails                      terminal fails
               sent to the back of the list        signed out: no minutes were left
               turned away: daily minutes used up  -
      all day  waits 0, works 120 minutes          waits 0, works 120 minutes

    Whose sessions end early
    ========================
    Signed out before the time that they'd been granted, by how many minutes:
      old  nobody
      new  nobody
    Before their work was done:
      old only  nobody
      new only  nobody
      both      Ada

    Who waits longer, by how many minutes
    =====================================
      old  nobody
      new  nobody

    The whole day
    =============
                                             old  new
      Minutes at a computer                  120  120
      Minutes spent waiting                    0    0
      Visits with the work done                0    0
      Visits signed out before that            0    1
      Visits that ended on the waiting list    0    0
      Visits turned away at the daily limit    1    0
      Granted minutes taken away               0    0
      Sign-outs without the full warning       0    0
      Places lost to a failed terminal         1    0
      Minutes waited for an accessible desk    0    0
      Moves to another desk                    0    0

    """
}

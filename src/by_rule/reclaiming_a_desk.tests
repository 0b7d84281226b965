// A booked desk goes back to its own patron after a failure (rule 10).
import /src/day_file
import /src/helpers { morning, play_new, report_on }

test "a patron gets their booked desk back, for a part, before anyone chooses" {
  played = play_new(morning([
    "desk 1",
    "desk 2",
    "desk 3",
    "booking Ben 1 09:00-09:40",
    "booking Di 1 09:40-10:00",
    "fault 2 09:05-09:20",
    "fault 1 09:10-09:20",
    "fault 3 09:01-09:20",
    "visit Ben 09:00 needs 90 waits 30 booked 09:00",
    "visit Cy 09:00 needs 90 waits 30",
  ]))

  expect played.of("Ben").has("09:20 gets desk 1 until 09:40")
  expect played.of("Cy").has("09:20 gets desk 2 until 09:45")
}

test "minutes are still a booking's after a replacement elsewhere, but not on a later visit" {
  (needs, first) = each((90, "Ben"), (8, "Cy"))
  played = play_new(morning([
    "desk 1",
    "desk 2",
    "desk 3",
    "booking Ben 1 09:00-10:00",
    "fault 1 09:05-09:20",
    "fault 2 09:10-12:00",
    "fault 3 09:11-12:00",
    "visit Ben 09:00 needs {needs} waits 30 booked 09:00",
    "visit Cy 09:00 needs 90 waits 30",
    "visit Ben 09:09 needs 90 waits 30",
  ]))

  expect played.of("Ben").has("09:11 terminal fails")
  expect played.of(first).any(line => line.starts_with("09:20 gets desk 1"))
}

test "minutes are still a booking's after an extension" {
  played = play_new(morning([
    "desk 1",
    "desk 2",
    "booking Ben 1 09:00-09:30",
    "fault 2 09:26-12:00",
    "fault 1 09:27-09:29",
    "visit Ben 09:00 needs 90 waits 30 booked 09:00",
    "visit Cy 09:10 needs 90 waits 30",
  ]))

  expect played.of("Ben").has("09:25 extended until 09:40")
  expect played.of("Ben").has("09:29 gets desk 1 until 09:42")
}

test "a patron who stays for a booking goes first for its desk after a failure" {
  played = play_new(morning([
    "desk 1",
    "desk 2",
    "booking Ben 1 09:10-{each("09:25", "10:00")} made 09:05",
    "fault 2 09:11-12:00",
    "fault 1 09:12-09:15",
    "visit Ben 09:00 needs 90 waits 30",
    "visit Cy 09:00 needs 90 waits 30",
  ]))

  expect played.of("Ben").any(line => line.starts_with("09:15 gets desk 1"))
}

// The library gave these days, each with the whole report that it expects.

test "a booked desk that's repaired goes to its patron, and not to one whose terminal failed earlier" {
  day = """
    hours 09:00-12:00
    desk 1
    patron Ada
    patron Ben
    booking Ben 1 10:00-11:00
    fault 1 09:45-10:01
    visit Ada 09:25 needs 90 waits 30
    visit Ben 10:00 needs 60 waits 10 booked 10:00
    """

  expect report_on(day_file.parse(day)) == """
    Open 09:00-12:00: 1 desk (0 accessible), 2 patrons, 2 visits, 1 booking, 1 fault

    The first decision that separates them, at 09:45
    ================================================
           old                           new
      Ada  terminal fails                terminal fails
           sent to the back of the list  keeps 10 minutes and goes first
           waits                         waits

    Each patron whose day differs, from the minute that it does
    ===========================================================

    Ada: waits 14 minutes more and works 70 minutes less under the new
               old                           new
      09:45    terminal fails                terminal fails
               sent to the back of the list  keeps 10 minutes and goes first
               waits                         waits
      10:01    gets desk 1 until 10:31       -
      10:15    -                             gives up waiting
      10:26    extended until 10:41          -
      10:36    extended until 10:51          -
      10:46    extended until 11:01          -
      10:56    extended until 11:11          -
      11:06    extended until 11:21          -
      11:11    finishes                      -
      all day  waits 16, works 90 minutes    waits 30, works 20 minutes

    Ben: waits 9 minutes less and works 60 minutes more under the new
               old                           new
      10:00    arrives                       arrives
               sent to the back of the list  keeps 60 minutes and goes first
               waits                         waits
      10:01    -                             gets desk 1 until 11:01
      10:10    gives up waiting              -
      10:56    -                             extended until 11:11
      11:01    -                             finishes
      all day  waits 10, works 0 minutes     waits 1, works 60 minutes

    Whose sessions end early
    ========================
    Signed out before the time that they'd been granted, by how many minutes:
      old  nobody
      new  nobody
    Before their work was done:
      old only  nobody
      new only  Ada
      both      nobody

    Who waits longer, by how many minutes
    =====================================
      old  Ben 9
      new  Ada 14

    The whole day
    =============
                                             old  new
      Minutes at a computer                   90   80
      Minutes spent waiting                   26   31
      Visits with the work done                1    1
      Visits signed out before that            0    0
      Visits that ended on the waiting list    1    1
      Visits turned away at the daily limit    0    0
      Granted minutes taken away               0    0
      Sign-outs without the full warning       0    0
      Places lost to a failed terminal         2    0
      Minutes waited for an accessible desk    0    0
      Moves to another desk                    0    0

    """
}

test "a patron goes first for their booked desk until the booking ends, and no longer" {
  day = """
    hours 09:00-14:00
    desk 1
    desk 2
    patron Ada
    patron Ben
    patron Cy
    patron Dev
    booking Ben 1 09:00-09:30
    booking Dev 1 12:00-12:20
    fault 2 09:05-11:00
    fault 1 09:10-09:12
    fault 2 12:05-14:00
    fault 1 12:10-12:20
    visit Ben 09:00 needs 30 waits 30 booked 09:00
    visit Ada 09:00 needs 25 waits 60
    visit Dev 12:00 needs 20 waits 60 booked 12:00
    visit Cy 12:00 needs 25 waits 60
    """

  expect report_on(day_file.parse(day)) == """
    Open 09:00-14:00: 2 desks (0 accessible), 4 patrons, 4 visits, 2 bookings, 4 faults

    The first decision that separates them, at 09:05
    ================================================
           old                           new
      Ada  terminal fails                terminal fails
           sent to the back of the list  keeps 25 minutes and goes first
           waits                         waits

    Each patron whose day differs, from the minute that it does
    ===========================================================

    Ada: waits 20 minutes more under the new
               old                           new
      09:05    terminal fails                terminal fails
               sent to the back of the list  keeps 25 minutes and goes first
               waits                         waits
      09:12    gets desk 1 until 09:42       -
      09:32    finishes                      gets desk 1 until 09:57
      09:52    -                             finishes
      all day  waits 7, works 25 minutes     waits 27, works 25 minutes

    Ben: waits 20 minutes less under the new
               old                           new
      09:10    terminal fails                terminal fails
               sent to the back of the list  keeps 20 minutes and goes first
               waits                         waits
      09:12    -                             gets desk 1 until 09:32
      09:27    -                             warned: ends 09:32, someone is waiting
      09:32    gets desk 1 until 10:02       finishes
      09:52    finishes                      -
      all day  waits 22, works 30 minutes    waits 2, works 30 minutes

    Cy: waits and works as long under both
               old                           new
      12:05    terminal fails                terminal fails
               sent to the back of the list  keeps 25 minutes and goes first
               waits                         waits
      12:20    gets desk 1 until 12:50       gets desk 1 until 12:45
      12:40    finishes                      finishes
      all day  waits 15, works 25 minutes    waits 15, works 25 minutes

    Dev: waits and works as long under both
               old                           new
      12:10    terminal fails                terminal fails
               sent to the back of the list  keeps 10 minutes and goes first
               waits                         waits
      12:40    gets desk 1 until 13:10       gets desk 1 until 12:50
      12:45    -                             extended until 13:00
      12:50    finishes                      finishes
      all day  waits 30, works 20 minutes    waits 30, works 20 minutes

    Whose sessions end early
    ========================
    Signed out before the time that they'd been granted, by how many minutes:
      old  nobody
      new  nobody
    Before their work was done:
      old only  nobody
      new only  nobody
      both      nobody

    Who waits longer, by how many minutes
    =====================================
      old  Ben 20
      new  Ada 20

    The whole day
    =============
                                             old  new
      Minutes at a computer                  100  100
      Minutes spent waiting                   74   74
      Visits with the work done                4    4
      Visits signed out before that            0    0
      Visits that ended on the waiting list    0    0
      Visits turned away at the daily limit    0    0
      Granted minutes taken away               0    0
      Sign-outs without the full warning       0    0
      Places lost to a failed terminal         4    0
      Minutes waited for an accessible desk    0    0
      Moves to another desk                    0    0

    """
}

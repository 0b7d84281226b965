// Moves that free an accessible desk (rules 1 and 8).
import /src/day_file
import /src/helpers { morning, play_new, report_on }

test "accessible desks are freed in the order in which they'd be offered, and only as needed" {
  (booked, mover, desk) = each(("09:45", "Ben", 1), ("09:44", "Cy", 2))
  played = play_new(morning([
    "desk 1 accessible",
    "desk 2 accessible",
    "desk 3",
    "desk 4",
    "fault 3 09:00-09:05",
    "fault 4 09:00-09:05",
    "booking Di 1 {booked}-10:30",
    "visit Ben 09:00 needs 20 waits 5",
    "visit Cy 09:00 needs 20 waits 5",
    "visit Ada 09:15 needs 9 waits 5",
  ]))

  expect played.of("Ada").has("09:15 gets desk {desk} until 09:45")
  expect ["Ben", "Cy"].filter(name => played.of(name).has("09:15 moves to desk 3 until 09:30"))
    == [mover]
  expect played.stories.sum(story => story.entries.count(entry => entry.event is :moved(_))) == 1
}

test "a patron who frees a desk keeps their warning, and isn't warned again" {
  played = play_new(morning([
    "desk 1 accessible",
    "desk 2",
    "fault 2 09:00-09:27",
    "booking Ben 2 10:30-12:00",
    "visit Ben 09:00 needs 90 waits 5",
    "visit Ada 09:10 needs 9 waits 30",
  ]))

  expect played.of("Ben", from: "09:25").first_items(4) == [
    "09:25 warned: ends 09:30, daily limit",
    "09:27 frees an accessible desk",
    "09:27 moves to desk 2 until 09:30",
    "09:30 signed out: daily limit",
  ]
}

test "a booking keeps its own patron from being moved, and not whoever has the desk next" {
  played = play_new(morning([
    "desk 1 accessible",
    "desk 2",
    "fault 2 09:00-09:15",
    "booking Ben 1 09:00-11:00",
    "visit Ben 09:00 needs 10 waits 5 booked 09:00",
    "visit Cy 09:10 needs 20 waits 5",
    "visit Ada 09:20 needs 9 waits 5",
  ]))

  expect played.of("Cy").has("09:20 moves to desk 2 until 09:40")
}

test "the last of the minutes that came in parts can be moved, though no part can" {
  played = play_new(morning([
    "desk 1 accessible",
    "desk 2",
    "booking Ben 2 09:00-10:00",
    "booking Cy 1 09:30-09:45",
    "fault 2 09:05-09:10",
    "fault 2 09:30-09:45",
    "visit Ben 09:00 needs 60 waits 30 booked 09:00",
    "visit Ada 09:10 needs 9 waits 60",
  ]))

  expect played.of("Ben", from: "09:40").first_items(3) == [
    "09:40 gets desk 1 until 10:10",
    "09:45 frees an accessible desk",
    "09:45 moves to desk 2 until 10:10",
  ]
}

test "a desk is freed in the last minutes, though the spare one is no use to another who waits" {
  played = play_new(morning([
    "desk 1 accessible",
    "desk 2 accessible",
    "desk 3",
    "fault 3 11:35-11:58",
    "fault 1 11:58-12:00",
    "visit Ada 11:30 needs 60 waits 30",
    "visit Ben 11:30 needs 60 waits 30",
    "visit Cy 11:30 needs 60 waits 30",
  ]))

  expect played.of("Ada").has("11:58 gets desk 2 until 12:00")
  expect played.of("Cy").has("11:58 moves to desk 3 until 12:00")
  expect played.of("Ben").last() == "12:00 still waiting at closing"
}

test "the last spare desk goes to free an accessible one, and not to spare anyone a sign-out" {
  played = play_new(morning([
    "desk 1",
    "desk 2 accessible",
    "desk 3",
    "booking Di 1 09:30-10:00",
    "fault 3 09:00-09:30",
    "visit Ben 09:00 needs 90 waits 5",
    "visit Cy 09:10 needs 90 waits 5",
    "visit Ada 09:20 needs 9 waits 30",
  ]))

  expect played.of("Cy").has("09:30 moves to desk 3 until 09:40")
  expect played.of("Ben").last() == "09:30 signed out: the desk is booked"
}

// The library gave these days, each with the whole report that it expects.

test "a patron frees an accessible desk, and keeps their end time" {
  day = """
    hours 09:00-12:00
    desk 1
    desk 2 accessible
    patron Ada accessible
    patron Ben
    patron Cy
    visit Ben 09:00 needs 10 waits 10
    visit Cy 09:01 needs 35 waits 10
    visit Ada 09:05 needs 20 waits 15
    """

  expect report_on(day_file.parse(day)) == """
    Open 09:00-12:00: 2 desks (1 accessible), 3 patrons, 3 visits, 0 bookings, 0 faults

    The first decision that separates them, at 09:10
    ================================================
           old                         new
      Ada  goes on waiting             gets desk 2 until 09:40
      Cy   keeps the desk until 09:31  frees an accessible desk
           -                           moves to desk 1 until 09:31

    Each patron whose day differs, from the minute that it does
    ===========================================================

    Ada (needs an accessible desk): waits 10 minutes less and works 20 minutes more under the new
               old                        new
      09:10    -                          gets desk 2 until 09:40
      09:20    gives up waiting           -
      09:30    -                          finishes
      all day  waits 15, works 0 minutes  waits 5, works 20 minutes

    Cy: waits and works as long under both
               old                        new
      09:10    -                          frees an accessible desk
               -                          moves to desk 1 until 09:31
      09:26    extended until 09:41       extended until 09:41
      09:36    finishes                   finishes
      all day  waits 0, works 35 minutes  waits 0, works 35 minutes

    Whose sessions end early
    ========================
    Signed out before the time that they'd been granted, by how many minutes:
      old  nobody
      new  nobody
    Before their work was done:
      old only  nobody
      new only  nobody
      both      nobody

    Who waits longer, by how many minutes
    =====================================
      old  Ada 10
      new  nobody

    The whole day
    =============
                                             old  new
      Minutes at a computer                   45   65
      Minutes spent waiting                   15    5
      Visits with the work done                2    3
      Visits signed out before that            0    0
      Visits that ended on the waiting list    1    0
      Visits turned away at the daily limit    0    0
      Granted minutes taken away               0    0
      Sign-outs without the full warning       0    0
      Places lost to a failed terminal         0    0
      Minutes waited for an accessible desk   15    5
      Moves to another desk                    0    1

    """
}

test "a spare desk has to have room for all of the granted minutes" {
  day = """
    hours 09:00-12:00
    desk 1
    desk 2
    desk 3 accessible
    patron Ada accessible
    patron Ben
    patron Cy
    patron Dev
    patron Esi
    booking Cy 1 09:30-09:45
    booking Dev 2 09:31-09:46
    booking Esi 3 09:45-10:00
    fault 1 09:00-09:05
    fault 2 09:00-09:16
    visit Ben 09:01 needs 40 waits 10
    visit Ada 09:10 needs 10 waits 10
    """

  expect report_on(day_file.parse(day)) == """
    Open 09:00-12:00: 3 desks (1 accessible), 5 patrons, 2 visits, 3 bookings, 2 faults

    The first decision that separates them, at 09:16
    ================================================
           old                         new
      Ada  goes on waiting             gets desk 3 until 09:45
      Ben  keeps the desk until 09:31  frees an accessible desk
           -                           moves to desk 2 until 09:31

    Each patron whose day differs, from the minute that it does
    ===========================================================

    Ada (needs an accessible desk): waits 4 minutes less and works 10 minutes more under the new
               old                        new
      09:16    -                          gets desk 3 until 09:45
      09:20    gives up waiting           -
      09:26    -                          finishes
      all day  waits 10, works 0 minutes  waits 6, works 10 minutes

    Ben: works 10 minutes less under the new
               old                        new
      09:16    -                          frees an accessible desk
               -                          moves to desk 2 until 09:31
      09:26    extended until 09:41       warned: ends 09:31, the desk is booked
      09:31    -                          signed out: the desk is booked
      09:36    extended until 09:51       -
      09:41    finishes                   -
      all day  waits 0, works 40 minutes  waits 0, works 30 minutes

    Whose sessions end early
    ========================
    Signed out before the time that they'd been granted, by how many minutes:
      old  nobody
      new  nobody
    Before their work was done:
      old only  nobody
      new only  Ben
      both      nobody

    Who waits longer, by how many minutes
    =====================================
      old  Ada 4
      new  nobody

    The whole day
    =============
                                             old  new
      Minutes at a computer                   40   40
      Minutes spent waiting                   10    6
      Visits with the work done                1    1
      Visits signed out before that            0    1
      Visits that ended on the waiting list    1    0
      Visits turned away at the daily limit    0    0
      Granted minutes taken away               0    0
      Sign-outs without the full warning       0    0
      Places lost to a failed terminal         0    0
      Minutes waited for an accessible desk   10    6
      Moves to another desk                    0    1

    """
}

test "nobody is moved before the end of the booking that they were seated for" {
  day = """
    hours 09:00-12:00
    desk 1
    desk 2 accessible
    patron Ada accessible
    patron Ben
    patron Cy
    patron Di accessible
    booking Ben 2 09:00-09:30
    booking Cy 2 10:30-10:50
    visit Ben 09:00 needs 38 waits 10 booked 09:00
    visit Ada 09:27 needs 10 waits 20
    visit Cy 10:30 needs 24 waits 10 booked 10:30
    visit Di 10:35 needs 10 waits 20
    """

  expect report_on(day_file.parse(day)) == """
    Open 09:00-12:00: 2 desks (1 accessible), 4 patrons, 4 visits, 2 bookings, 0 faults

    The first decision that separates them, at 09:30
    ================================================
           old                                     new
      Ada  goes on waiting                         gets desk 2 until 10:00
      Ben  warned: ends 09:32, someone is waiting  frees an accessible desk
           -                                       moves to desk 1 until 09:40

    Each patron whose day differs, from the minute that it does
    ===========================================================

    Ada (needs an accessible desk): waits 2 minutes less under the new
               old                        new
      09:30    -                          gets desk 2 until 10:00
      09:32    gets desk 2 until 10:02    -
      09:40    -                          finishes
      09:42    finishes                   -
      all day  waits 5, works 10 minutes  waits 3, works 10 minutes

    Ben: works 6 minutes more under the new
               old                                     new
      09:30    warned: ends 09:32, someone is waiting  frees an accessible desk
               -                                       moves to desk 1 until 09:40
      09:32    signed out: someone is waiting          -
      09:35    -                                       extended until 09:50
      09:38    -                                       finishes
      all day  waits 0, works 32 minutes               waits 0, works 38 minutes

    Cy: works 4 minutes more under the new
               old                             new
      10:50    signed out: someone is waiting  moves to desk 1 until 11:00
      10:54    -                               finishes
      all day  waits 0, works 20 minutes       waits 0, works 24 minutes

    Whose sessions end early
    ========================
    Signed out before the time that they'd been granted, by how many minutes:
      old  Ben 8
      new  nobody
    Before their work was done:
      old only  Ben, Cy
      new only  nobody
      both      nobody

    Who waits longer, by how many minutes
    =====================================
      old  Ada 2
      new  nobody

    The whole day
    =============
                                             old  new
      Minutes at a computer                   72   82
      Minutes spent waiting                   20   18
      Visits with the work done                2    4
      Visits signed out before that            2    0
      Visits that ended on the waiting list    0    0
      Visits turned away at the daily limit    0    0
      Granted minutes taken away               8    0
      Sign-outs without the full warning       1    0
      Places lost to a failed terminal         0    0
      Minutes waited for an accessible desk   20   18
      Moves to another desk                    0    2

    """
}

test "a part isn't moved, and a whole replacement is" {
  day = """
    hours 09:00-12:00
    desk 1
    desk 2 accessible
    patron Ada accessible
    patron Ben
    patron Cy
    booking Cy 2 09:45-10:00
    booking Ben 1 09:00-10:00
    fault 1 09:10-09:15
    fault 1 11:05-11:10
    fault 1 11:20-11:25
    visit Ben 09:00 needs 50 waits 30 booked 09:00
    visit Ada 09:12 needs 10 waits 10
    visit Cy 11:00 needs 28 waits 30
    visit Ada 11:07 needs 10 waits 20
    """

  expect report_on(day_file.parse(day)) == """
    Open 09:00-12:00: 2 desks (1 accessible), 3 patrons, 4 visits, 2 bookings, 3 faults

    The first decision that separates them, at 09:10
    ================================================
           old                           new
      Ben  terminal fails                terminal fails
           sent to the back of the list  keeps 50 minutes and goes first
           gets desk 2 until 09:40       gets desk 2 until 09:45

    Each patron whose day differs, from the minute that it does
    ===========================================================

    Ben: waits and works as long under both
               old                           new
      09:10    terminal fails                terminal fails
               sent to the back of the list  keeps 50 minutes and goes first
               gets desk 2 until 09:40       gets desk 2 until 09:45
      09:35    extended until 09:50          -
      09:40    -                             warned: ends 09:45, the desk is booked
      09:45    extended until 10:00          leaves the desk for a booking
               -                             keeps 15 minutes and goes first
               -                             gets desk 1 until 10:00
      09:50    finishes                      finishes
      all day  waits 0, works 50 minutes     waits 0, works 50 minutes

    Cy: waits and works as long under both
               old                           new
      11:05    terminal fails                terminal fails
               sent to the back of the list  keeps 25 minutes and goes first
               gets desk 2 until 11:35       gets desk 2 until 11:30
      11:10    -                             frees an accessible desk
               -                             moves to desk 1 until 11:30
      11:20    -                             terminal fails
               -                             keeps 10 minutes and goes first
               -                             gets desk 2 until 11:30
      11:25    -                             extended until 11:40
      11:28    finishes                      finishes
      all day  waits 0, works 28 minutes     waits 0, works 28 minutes

    Ada (needs an accessible desk): waits 17 minutes less and works 10 minutes more under the new
               old                        new
      11:10    -                          gets desk 2 until 11:40
      11:20    -                          finishes
      11:27    gives up waiting           -
      all day  waits 30, works 0 minutes  waits 13, works 10 minutes

    Whose sessions end early
    ========================
    Signed out before the time that they'd been granted, by how many minutes:
      old  nobody
      new  nobody
    Before their work was done:
      old only  nobody
      new only  nobody
      both      nobody

    Who waits longer, by how many minutes
    =====================================
      old  Ada 17
      new  nobody

    The whole day
    =============
                                             old  new
      Minutes at a computer                   78   88
      Minutes spent waiting                   30   13
      Visits with the work done                2    3
      Visits signed out before that            0    0
      Visits that ended on the waiting list    2    1
      Visits turned away at the daily limit    0    0
      Granted minutes taken away               0    0
      Sign-outs without the full warning       0    0
      Places lost to a failed terminal         2    0
      Minutes waited for an accessible desk   30   13
      Moves to another desk                    0    1

    """
}

test "an accessible desk is freed, though it would give only a part" {
  day = """
    # Ben makes way for Ada, though his desk has room for only a part of her minutes.
    hours 09:00-11:00
    desk 1 accessible
    desk 2 accessible
    desk 3
    patron Ada accessible
    patron Ben
    patron Cy
    booking Ada 1 09:00-10:30
    booking Cy 2 10:00-10:30
    fault 1 09:20-11:00
    fault 3 09:00-09:05
    visit Ada 09:00 needs 45 waits 20 booked 09:00
    visit Ben 09:00 needs 50 waits 10
    """

  expect report_on(day_file.parse(day)) == """
    Open 09:00-11:00: 3 desks (2 accessible), 3 patrons, 2 visits, 2 bookings, 2 faults

    The first decision that separates them, at 09:20
    ================================================
           old                           new
      Ada  terminal fails                terminal fails
           sent to the back of the list  keeps 70 minutes and goes first
           waits                         gets desk 2 until 10:00
      Ben  keeps the desk until 09:30    frees an accessible desk
           -                             moves to desk 3 until 09:30

    Each patron whose day differs, from the minute that it does
    ===========================================================

    Ada (needs an accessible desk): waits 10 minutes less under the new
               old                           new
      09:20    terminal fails                terminal fails
               sent to the back of the list  keeps 70 minutes and goes first
               waits                         gets desk 2 until 10:00
      09:30    gets desk 2 until 10:00       -
      09:45    -                             finishes
      09:55    finishes                      -
      all day  waits 10, works 45 minutes    waits 0, works 45 minutes

    Ben: works 20 minutes more under the new
               old                                     new
      09:20    -                                       frees an accessible desk
               -                                       moves to desk 3 until 09:30
      09:25    warned: ends 09:30, someone is waiting  extended until 09:40
      09:30    signed out: someone is waiting          -
      09:35    -                                       extended until 09:50
      09:45    -                                       extended until 10:00
      09:50    -                                       finishes
      all day  waits 0, works 30 minutes               waits 0, works 50 minutes

    Whose sessions end early
    ========================
    Signed out before the time that they'd been granted, by how many minutes:
      old  nobody
      new  nobody
    Before their work was done:
      old only  Ben
      new only  nobody
      both      nobody

    Who waits longer, by how many minutes
    =====================================
      old  Ada 10
      new  nobody

    The whole day
    =============
                                             old  new
      Minutes at a computer                   75   95
      Minutes spent waiting                   10    0
      Visits with the work done                1    2
      Visits signed out before that            1    0
      Visits that ended on the waiting list    0    0
      Visits turned away at the daily limit    0    0
      Granted minutes taken away               0    0
      Sign-outs without the full warning       0    0
      Places lost to a failed terminal         1    0
      Minutes waited for an accessible desk   10    0
      Moves to another desk                    0    1

    """
}

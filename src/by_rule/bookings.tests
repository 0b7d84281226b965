// How a booking holds its desk and its minutes, until it's used or lapses (rule 1).
import /src/day_file
import /src/helpers { morning, play_new, report_on }

test "sessions stop short of a booking, whose desk is held for ten minutes" {
  played = play_new(morning([
    "desk 1",
    "booking Cy 1 09:35-10:05",
    "booking Di 1 10:05-10:35",
    "visit Ben 09:00 needs 90 waits 5",
    "visit Cy 09:45 needs 60 waits 5 booked 09:35",
    "visit Di 10:16 needs 9 waits 5 booked 10:05",
  ]))

  expect played.of("Ben", from: "09:25") == [
    "09:25 extended until 09:35",
    "09:30 warned: ends 09:35, the desk is booked",
    "09:35 signed out: the desk is booked",
  ]
  expect played.of("Cy").has("09:45 gets desk 1 until 10:05")
  expect played.of("Di")
    == ["10:15 booking lapses", "10:16 arrives", "10:16 gets desk 1 until 10:46", "10:25 finishes"]
}

test "an earlier visit can't spend the minutes of a booking" {
  played = play_new(morning([
    "desk 1",
    "booking Ben 1 10:20-12:00",
    "visit Ben 09:00 needs 90 waits 5",
    "visit Ben 10:20 needs 100 waits 5 booked 10:20",
  ]))

  expect played.of("Ben").has("09:20 signed out: daily limit")
  expect played.of("Ben").last() == "12:00 finishes"
}

test "a booking that lapses gives its minutes back to a patron who's already waiting" {
  played = play_new(morning([
    "desk 1",
    "booking Ben 1 09:00-10:50",
    "visit Ben 09:05 needs 90 waits 60",
    "visit Cy 09:06 needs 9 waits 60",
  ]))

  expect played.of("Ben", from: "09:10") == [
    "09:10 booking lapses",
    "09:10 gets desk 1 until 09:40",
    "09:35 warned: ends 09:40, someone is waiting",
    "09:40 signed out: someone is waiting",
  ]
}

test "a booking that lapses gives its minutes back to a patron who walks in that very minute" {
  played =
    play_new(morning(["desk 1", "booking Ben 1 09:00-11:00", "visit Ben 09:10 needs 9 waits 5"]))

  expect played.of("Ben")
    == ["09:10 arrives", "09:10 booking lapses", "09:10 gets desk 1 until 09:40", "09:19 finishes"]
}

test "a booking lapses while its patron is still here from an earlier visit" {
  played = play_new(morning([
    "desk 1",
    "desk 2",
    "booking Ben 2 09:30-10:00",
    "visit Ben 09:00 needs 45 waits 5",
    "visit Ben 09:30 needs 9 waits 5 booked 09:30",
  ]))

  expect played.of("Ben", from: "09:40") == [
    "09:40 booking lapses",
    "09:45 finishes",
    "09:45 arrives",
    "09:45 gets desk 1 until 10:15",
    "09:54 finishes",
  ]
}

// The library gave these days, each with the whole report that it expects.

test "a patron who has booked all of their minutes for later is turned away now" {
  day = """
    # Ben has booked all of his minutes for later, and walks in now.
    hours 09:00-13:00
    desk 1
    patron Ben
    booking Ben 1 10:00-12:00
    visit Ben 09:00 needs 20 waits 10
    visit Ben 10:00 needs 110 waits 10 booked 10:00
    """

  expect report_on(day_file.parse(day)) == """
    Open 09:00-13:00: 1 desk (0 accessible), 1 patron, 2 visits, 1 booking, 0 faults

    The first decision that separates them, at 09:00
    ================================================
           old                      new
      Ben  arrives                  arrives
           gets desk 1 until 09:30  turned away: daily minutes used up

    Each patron whose day differs, from the minute that it does
    ===========================================================

    Ben: works 10 minutes less under the new
               old                              new
      09:00    arrives                          arrives
               gets desk 1 until 09:30          turned away: daily minutes used up
      09:20    finishes                         -
      10:00    arrives                          arrives
               gets desk 1 until 11:40          gets desk 1 until 12:00
      11:35    warned: ends 11:40, daily limit  -
      11:40    signed out: daily limit          -
      11:50    -                                finishes
      all day  waits 0, works 120 minutes       waits 0, works 110 minutes

    Whose sessions end early
    ========================
    Signed out before the time that they'd been granted, by how many minutes:
      old  nobody
      new  nobody
    Before their work was done:
      old only  Ben
      new only  nobody
      both      nobody

    Who waits longer, by how many minutes
    =====================================
      old  nobody
      new  nobody

    The whole day
    =============
                                             old  new
      Minutes at a computer                  120  110
      Minutes spent waiting                    0    0
      Visits with the work done                1    1
      Visits signed out before that            1    0
      Visits that ended on the waiting list    0    0
      Visits turned away at the daily limit    0    1
      Granted minutes taken away               0    0
      Sign-outs without the full warning       0    0
      Places lost to a failed terminal         0    0
      Minutes waited for an accessible desk    0    0
      Moves to another desk                    0    0

    """
}

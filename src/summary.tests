import ./helpers { morning }

test "the summary says who gains and who loses" {
  day = morning([
    "desk 1",
    "fault 1 11:05-11:15",
    "visit Ben 09:00 needs 38 waits 5",
    "visit Cy 09:31 needs 9 waits 30",
    "visit Ada 11:06 needs 9 waits 20",
    "visit Di 11:00 needs 99 waits 60",
  ])

  expect render(day, comparison.run(day)) == """
    Whose sessions end early
    ========================
    Before the time that they'd been granted, by how many minutes:
      old  Ben 7
      new  nobody
    Before their work was done:
      old only  Ben
      new only  nobody
      both      Di

    Who waits longer, by how many minutes
    =====================================
      old  nobody
      new  Cy 5

    The whole day
    =============
                                             old  new
      Minutes at a computer                   92   97
      Minutes spent waiting                   32   37
      Visits with the work done                1    2
      Visits signed out before that            2    1
      Visits that ended on the waiting list    1    1
      Visits turned away at the daily limit    0    0
      Granted minutes taken away               7    0
      Sign-outs without the full warning       1    0
      Places lost to a failed terminal         1    0

    """
}

test "the longest extra wait is named first" {
  day = morning([
    "desk 1",
    "desk 2",
    "visit Ada 09:00 needs 9 waits 20",
    "visit Ben 09:15 needs 9 waits 60",
    "visit Cy 09:05 needs 9 waits 60",
  ])

  expect longer_waits(day, comparison.run(day)).ends_with("  old  Cy 15, Ben 5\n  new  nobody\n")
}

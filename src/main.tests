// These tests run the real main on a simulated machine.
import glue
import server/scenarios { CommandResult, run_command, write_file }
import ./helpers { report_on }
import ./records { Records }

fn with_tool(scene: fn()) {
  scenarios.run(
    main,
    autostart: false,
    files: [("day", "hours 9:00-10:00\n"), ("bad", "hours 9:00-10:00\ndesk\n"), ("empty", "")],
    scene,
  )
}

fn refusal(exit_code: u8, message: Str) -> CommandResult {
  CommandResult { exit_code, stderr: "ten-more-minutes: {message}\n" }
}

test "a day is printed back" with scenarios {
  with_tool(() => {
    expect run_command("day --print-day") == CommandResult { stdout: "hours 09:00-10:00\n" }
  })
}

test "a day is printed back with the times at which its bookings are made" with scenarios {
  day = """
    hours 09:00-12:00
    desk 1
    patron Ada
    patron Ben
    booking Ada 1 11:00-11:30
    booking Ben 1 10:00-10:45 made 10:00
    visit Ben 10:00 needs 40 waits 10 booked 10:00

    """

  with_tool(() => {
    write_file("day", day)
    expect run_command("day --print-day") == CommandResult { stdout: day }
  })
}

test "a booking that's made after its start, or after its visit, is reported" with scenarios {
  with_tool(() => {
    booking = "hours 09:00-12:00\ndesk 1\npatron Ben\nbooking Ben 1 10:00-10:45"
    write_file("day", "{booking} made 10:01\n")
    expect run_command("day") == refusal(1, "day: line 4: a booking can't be made after it starts")

    write_file("day", "{booking} made 09:50\nvisit Ben 09:49 needs 40 waits 10 booked 10:00\n")
    expect run_command("day") == refusal(1, "day: line 5: that booking hasn't been made by then")
  })
}

test "a file that's missing or wrong is reported" with scenarios {
  with_tool(() => {
    expect run_command("x") == refusal(2, "\"x\": no such file or folder")
    expect run_command("bad") == refusal(1, "bad: line 2: expected: desk NAME [accessible]")
    expect run_command("empty") == refusal(1, "empty: there's no day in this file")
  })
}

test "the options choose the invented day" with scenarios {
  with_tool(() => {
    expect run_command("--print-day")
      == CommandResult { stdout: day_file.format(invent.day(1, 4, 30)) }
    expect run_command("--seed -7 --desks 2 --patrons 5 --print-day")
      == CommandResult { stdout: day_file.format(invent.day(-7, 2, 5)) }
  })
}

test "a seed always invents the same day" with scenarios {
  day = """
    hours 09:00-17:00
    desk 1
    desk 2 accessible
    patron Ada
    patron Ben
    patron Carmen
    patron Dev
    patron Esi
    patron Farid
    booking Carmen 1 13:30-14:00
    fault 2 14:37-16:06
    visit Ada 12:06 needs 25 waits 36
    visit Ben 11:44 needs 13 waits 33
    visit Carmen 13:22 needs 35 waits 45 booked 13:30
    visit Dev 15:53 needs 120 waits 17
    visit Esi 15:44 needs 102 waits 32
    visit Farid 15:19 needs 24 waits 38

    """

  with_tool(() => {
    expect run_command("--seed 7 --desks 2 --patrons 6 --print-day")
      == CommandResult { stdout: day }
  })
}

test "options that make no sense are refused" with scenarios {
  with_tool(() => {
    (arguments, complaint) = each(
      ("--desks 0", "has to be at least 1"),
      ("--patrons -1", "has to be at least 1"),
      ("day --seed 2", "not for a FILE"),
    )

    outcome = run_command(arguments)
    expect outcome.exit_code == 2 and outcome.stdout == "" and outcome.stderr.contains(complaint)
  })
}

test "an invented day is compared" with scenarios {
  expected = report_on(invent.day(1, 4, 30))
  with_tool(() => { expect run_command("") == CommandResult { stdout: expected } })
}

test "a refusal by the C records ends the run" {
  Records.sign_in.answer_next(glue.LibraryError { message: "no" })
  expect compare(invent.day(1, 4, 30)) fails Failure {
    exit_code: 4,
    message: "a bug: the C records refused a decision: no",
  }
}

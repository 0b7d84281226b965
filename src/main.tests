// These tests run the real main on a simulated machine.
import server/scenarios { CommandResult, run_command }

fn with_tool(scene: fn()) {
  scenarios.run(
    main,
    autostart: false,
    files: [("day", "hours 9:00-10:00\n"), ("bad", "hours 9:00-10:00\ndesk\n"), ("empty", "")],
    scene,
  )
}

fn refusal(exit_code: u8, message: Str) -> CommandResult {
  CommandResult { exit_code, stderr: "ten-more-minutes: {message}\n" }
}

test "a day is printed back" with scenarios {
  with_tool(() => {
    expect run_command("day") == CommandResult { stdout: "hours 09:00-10:00\n" }
  })
}

test "a file that's missing or wrong is reported" with scenarios {
  with_tool(() => {
    expect run_command("x") == refusal(2, "\"x\": no such file or folder")
    expect run_command("bad") == refusal(1, "bad: line 2: expected: desk NAME [accessible]")
    expect run_command("empty") == refusal(1, "empty: there's no day in this file")
  })
}

// ten-more-minutes FILE
//
// Reads a day at the library, and prints it back.
import cli
import io
import system
import ./day { Day }
import ./day_file

// Reads a day at the library, and prints it back.
data Options { file: cli.File }

Options is cli.Cli { file as "FILE" }

type Failure { exit_code: u8, message: Text }

fn read_day(file: cli.File) -> Day {
  text = io.read_text(file.path()) catch e { fail Failure { exit_code: 2, message: "{e}" } }
  day_file.parse(text) catch e {
    message = match e {
      day_file.BadLine(bad) => "{file}: line {bad.line_number}: {bad.message}"
      day_file.NoHours(_) => "{file}: there's no day in this file"
    }

    fail Failure { exit_code: 1, message }
  }
}

fn run(options: Options) {
  output = day_file.format(read_day(options.file))
  io.with_stdout(add => add(output)) catch e {
    fail Failure { exit_code: 3, message: "the output is incomplete: {e}" }
  }
}

fn main() -> u8 {
  options = cli.read<Options>("ten-more-minutes") catch e { return cli.report(e) }
  run(options) catch failure {
    return io.report(failure.exit_code, "ten-more-minutes: {system.unquoted_line(failure.message)}")
  }

  0
}

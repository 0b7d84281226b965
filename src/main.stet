// ten-more-minutes [FILE] [--seed N] [--desks N] [--patrons N] [--print-day]
//
// Invents a day at the library, or reads one, and prints how the two schedulers differ over it.
import cli
import io
import system
import ./comparison
import ./day { Day }
import ./day_file
import ./invent { Count }
import ./report

// Runs a day at the library through the old computer scheduler and the new, and compares them.
data Options {
  file: cli.File?,  // a day to read, in place of inventing one
  seed: Int?,       // which day to invent (default 1)
  desks: Count?,    // how many desks to invent (default 4)
  patrons: Count?,  // how many patrons to invent (default 30)
  print_day: Bool,  // print the day itself, in the form that FILE takes
}
  where file is none or (seed is none and desks is none and patrons is none),
    "--seed, --desks and --patrons are for an invented day, and not for a FILE"

Options is cli.Cli { file as "FILE" }

type Failure { exit_code: u8, message: Text }

fn read_day(file: cli.File) -> Day {
  text = io.read_text(file.path()) catch e { fail Failure { exit_code: 2, message: "{e}" } }
  day_file.parse(text) catch e {
    message = match e {
      day_file.BadLine(bad) => "{file}: line {bad.line_number}: {bad.message}"
      day_file.NoHours(_) => "{file}: there's no day in this file"
    }

    fail Failure { exit_code: 1, message }
  }
}

fn compare(day: Day) -> Text {
  pairs = comparison.run(day) catch e {
    fail Failure { exit_code: 4, message: "a bug: the C records refused a decision: {e.message}" }
  }

  report.render(day, pairs)
}

fn run(options: Options) {
  day = match options.file {
    some(file) => read_day(file)
    none => invent.day(options.seed else 1, options.desks else 4, options.patrons else 30)
  }

  output = if options.print_day { day_file.format(day) } else { compare(day) }
  io.with_stdout(add => add(output)) catch e {
    fail Failure { exit_code: 3, message: "the output is incomplete: {e}" }
  }
}

fn main() -> u8 {
  options = cli.read<Options>("ten-more-minutes") catch e { return cli.report(e) }
  run(options) catch failure {
    return io.report(failure.exit_code, "ten-more-minutes: {system.unquoted_line(failure.message)}")
  }

  0
}

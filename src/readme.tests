// README.md's examples work as they're shown.
import ./day_file
import ./helpers { report_on }

const readme: [u8] = embed "../README.md"

// Returns the text between the first `opening` and the next `closing`.
fn between(opening: Str, closing: Str) -> Str {
  text = readme.utf8() else panic("README.md is UTF-8")
  rest = text.cut_text(opening).1 else panic("README.md has that example")
  rest.cut_text(closing).0
}

test "the small day prints the report that's shown" {
  day = day_file.parse(between("<<'END'\n", "END\n"))
  expect report_on(day) == between("```text\n", "```")
}

test "the day that shows every kind of line can be read" {
  day = day_file.parse(between("names it.\n\n```text\n", "```"))
  expect day.bookings().size == 2 and day.visits.size == 2
}

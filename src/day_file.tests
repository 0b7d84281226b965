const sample = """
  hours 09:00-17:00
  desk 1
  desk 2 accessible
  patron Ada accessible
  patron Ben
  booking Ben 1 10:00-11:45
  fault 2 10:15-11:00
  visit Ada 09:00 needs 45 waits 30
  visit Ben 10:03 needs 20 waits 5 booked 10:00

  """

test "a day is printed as it was read" { expect format(parse(sample)) == sample }

test "comments, blank lines and extra spaces are ignored" {
  expect format(parse("# A day\n\n  hours   9:00-10:00 # short\r\n")) == "hours 09:00-10:00\n"
}

test "a day begins with its hours" {
  expect parse("# nothing\n") fails NoHours {}
  expect parse("\ndesk 1") fails BadLine { line_number: 2, .. }
}

// Returns what's wrong with a line that's added to the sample.
fn complaint(line: Str) -> Text {
  _ = parse(sample + line) catch BadLine(bad) {
    expect bad.line_number == 10
    return bad.message
  }

  ""
}

test "a line that can't be read is refused" {
  expect complaint("hours 09:00-10:00") == "the hours have already been given"
  expect complaint("chair 3") == "expected a desk, patron, booking, visit or fault"
  expect complaint("desk 3 tall") == "expected: desk NAME [accessible]"
  expect complaint("booking Ada 2 12:00-12:30 made")
    == "expected: booking PATRON DESK HH:MM-HH:MM [made HH:MM]"
  expect complaint("booking Ada 2 12:00-12:30 made noon") == "noon isn't a time such as 09:30"
  expect complaint("desk 1") == "the name 1 is already taken"
  expect complaint("patron Ben") == "the name Ben is already taken"
  expect complaint("patron C\x1by") == "a name can't have a control character"
  expect complaint("fault 3 10:00-11:00") == "no earlier line has a desk named 3"
  expect complaint("fault 1 11:00-10:00") == "11:00-10:00 isn't a span such as 09:30-10:15"
  expect complaint("visit Cy 10:00 needs 5 waits 5") == "no earlier line has a patron named Cy"
  expect complaint("visit Ada noon needs 5 waits 5") == "noon isn't a time such as 09:30"

  minutes = each("0", "1441", "-5", "99999999999999999999")
  expect complaint("visit Ada 10:00 needs {minutes} waits 5")
    == "{minutes} isn't a number of minutes from 1 to 1440"
}

test "what couldn't happen is refused" {
  (line, conflict) = each(
    ("visit Ada 08:59 needs 5 waits 5", Conflict.outside_hours),
    ("visit Ada 17:00 needs 5 waits 5", Conflict.outside_hours),
    ("booking Ada 2 16:30-17:01", Conflict.outside_hours),
    ("fault 1 08:00-09:30", Conflict.outside_hours),
    ("booking Ada 2 12:00-12:30 made 08:59", Conflict.outside_hours),
    ("booking Ada 2 12:00-12:30 made 17:00", Conflict.outside_hours),
    ("booking Ada 2 12:00-12:30 made 12:01", Conflict.made_too_late),
    ("booking Ben 1 11:44-12:00 made 11:00", Conflict.desk_already_booked),
    ("booking Ben 2 12:00-12:16 made 11:00", Conflict.over_daily_limit),
    ("booking Ada 2 12:00-12:14", Conflict.booking_too_short),
    ("booking Ada 1 12:00-12:30", Conflict.desk_not_accessible),
    ("booking Ben 1 11:44-12:00", Conflict.desk_already_booked),
    ("booking Ben 2 11:44-11:59", Conflict.double_booked),
    ("booking Ben 2 12:00-12:16", Conflict.over_daily_limit),
    ("visit Ada 10:00 needs 5 waits 5 booked 10:00", Conflict.no_such_booking),
    ("visit Ben 10:00 needs 5 waits 5 booked 09:59", Conflict.no_such_booking),
    ("visit Ben 10:00 needs 5 waits 5 booked 10:01", Conflict.no_such_booking),
    ("fault 2 10:59-11:30", Conflict.already_faulty),
  )

  expect complaint(line) == conflict.message
}

test "bookings and faults may touch" {
  expect complaint(each("booking Ben 1 11:45-12:00", "fault 2 11:00-17:00")) == ""
}

test "a booking can be made from opening until it starts" {
  expect complaint("booking Ada 2 12:00-12:30 made {each("09:00", "12:00")}") == ""
}

test "a damaged day is read or refused, without a panic" (position: u16, new_byte: u8?) {
  var input = copy sample.bytes
  index = Int(position) % input.size
  if new_byte is some(byte) { input[index] = byte } else { input.truncate(index) }
  _ = parse(input.utf8_lossy()) catch _ { return }
}

test "a comment can start inside a word, and a no-break space doesn't separate words" {
  (line, name) =
    each(("desk Lab#1 accessible", "Lab"), ("desk 1\u{a0}accessible", "1\u{a0}accessible"))
  desks = parse("hours 09:00-10:00\n{line}").desks
  expect desks.map(desk => (desk.name, desk.is_accessible)) == [(name, false)]
}

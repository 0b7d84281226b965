// A day as text, with one fact on each line. README.md describes the lines.
import ./clock { Length, Minute, Span }
import ./day { Booking, Conflict, Day, DeskId, PatronId, Visit }

pub data BadLine { line_number: Int, message: Text }
pub data NoHours {}

type Mistake { message: Text }

type Reader { day: Day, desks: Map<Text, DeskId> = Map(), patrons: Map<Text, PatronId> = Map() }

pub fn parse(text: Str) -> Day {
  var reader: Reader? = none
  for index, line in text.lines() {
    words = line.cut('#').0.words().list()
    if words.is_empty() { continue }
    {
      if edit reader is some(started) { started.add(words) } else { reader = Reader.start(words) }
    } catch e {
      message: Text = match e {
        Mistake(mistake) => mistake.message
        Conflict(conflict) => conflict.message
      }

      fail BadLine { line_number: index + 1, message }
    }
  }

  (reader else fail NoHours {}).day
}

fn Reader.start(words: [Str]) -> Reader {
  ["hours", hours] = words
    else fail Mistake { message: "a day has to begin with its hours, as in: hours 09:00-17:00" }

  Reader { day: Day.new(span_of(hours)) }
}

fn Reader.add(edit self, words: [Str]) {
  match words {
    ["desk", name] => @add_desk(name, false)
    ["desk", name, "accessible"] => @add_desk(name, true)
    ["patron", name] => @add_patron(name, false)
    ["patron", name, "accessible"] => @add_patron(name, true)
    ["booking", patron, desk, span] => @day.add_booking(@new_booking(patron, desk, span))
    ["booking", patron, desk, span, "made", made] => {
      booking = @new_booking(patron, desk, span)
      @day.add_booking(Booking { ..booking, made: time_of(made) })
    }
    ["visit", patron, arrives, "needs", needs, "waits", waits] => {
      @day.add_visit(@visit(patron, arrives, needs, waits))
    }
    ["visit", patron, arrives, "needs", needs, "waits", waits, "booked", starts] => {
      visit = @visit(patron, arrives, needs, waits)
      @day.add_visit(Visit { ..visit, booking: @booking(visit.patron, time_of(starts)) })
    }
    ["fault", desk, span] => @day.add_fault(@desk(desk), span_of(span))
    else => fail Mistake { message: usage(words[0]) }
  }
}

table usage(keyword: Str) -> Str {
  "hours"   => "the hours have already been given"
  "desk"    => "expected: desk NAME [accessible]"
  "patron"  => "expected: patron NAME [accessible]"
  "booking" => "expected: booking PATRON DESK HH:MM-HH:MM [made HH:MM]"
  "visit"   => "expected: visit PATRON HH:MM needs MINUTES waits MINUTES [booked HH:MM]"
  "fault"   => "expected: fault DESK HH:MM-HH:MM"
  else      => "expected a desk, patron, booking, visit or fault"
}

fn Reader.add_desk(edit self, name: Str, is_accessible: Bool) {
  check_new_name(name, @desks)
  @desks[name] = @day.add_desk(name, is_accessible)
}

fn Reader.add_patron(edit self, name: Str, needs_accessible: Bool) {
  check_new_name(name, @patrons)
  @patrons[name] = @day.add_patron(name, needs_accessible)
}

fn check_new_name(name: Str, taken: Map<Text, Size>) {
  if name.char_list().any(char => char.is_unsafe_to_print()) {
    fail Mistake { message: "a name can't have a control character" }
  }

  if taken.has(name) { fail Mistake { message: "the name {name} is already taken" } }
}

fn Reader.desk(self, name: Str) -> DeskId {
  @desks.get(name) else fail Mistake { message: "no earlier line has a desk named {name}" }
}

fn Reader.patron(self, name: Str) -> PatronId {
  @patrons.get(name) else fail Mistake { message: "no earlier line has a patron named {name}" }
}

fn Reader.booking(self, patron: PatronId, starts: Minute) -> Booking {
  bookings = @day.patrons[patron].bookings
  bookings.first_where(booking => booking.span.starts == starts) else fail Conflict.no_such_booking
}

fn Reader.new_booking(self, patron: Str, desk: Str, span: Str) -> Booking {
  Booking { patron: @patron(patron), desk: @desk(desk), span: span_of(span) }
}

fn Reader.visit(self, patron: Str, arrives: Str, needs: Str, waits: Str) -> Visit {
  Visit {
    patron: @patron(patron),
    arrives: time_of(arrives),
    needs: length_of(needs),
    patience: length_of(waits),
  }
}

fn time_of(word: Str) -> Minute {
  clock.parse(word) else fail Mistake { message: "{word} isn't a time such as 09:30" }
}

fn span_of(word: Str) -> Span {
  clock.parse_span(word) else fail Mistake { message: "{word} isn't a span such as 09:30-10:15" }
}

fn length_of(word: Str) -> Length {
  if word.parse_digits(10) is some(number) and Length.of(number) is some(length) { return length }
  fail Mistake { message: "{word} isn't a number of minutes from 1 to 1440" }
}

pub fn format(day: Day) -> Text {
  var text = "hours {day.hours}\n"
  for desk in day.desks {
    text.add("desk {desk.name}{accessible_if(desk.is_accessible)}\n")
  }

  for patron in day.patrons {
    text.add("patron {patron.name}{accessible_if(patron.needs_accessible)}\n")
  }

  for desk in day.desks {
    for booking in desk.bookings {
      text.add("booking {day.patrons[booking.patron].name} {desk.name} {booking.span}")
      if booking.made is some(made) { text.add(" made {clock.show(made)}") }
      text.add("\n")
    }

    for fault in desk.faults { text.add("fault {desk.name} {fault}\n") }
  }

  for visit in day.visits {
    text.add("visit {day.patrons[visit.patron].name} {clock.show(visit.arrives)}")
    text.add(" needs {visit.needs} waits {visit.patience}")
    if visit.booking is some(booking) { text.add(" booked {clock.show(booking.span.starts)}") }
    text.add("\n")
  }

  text
}

fn accessible_if(is_accessible: Bool) -> Str {
  if is_accessible { " accessible" } else { "" }
}

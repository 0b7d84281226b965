// Times of day, in whole minutes.

// Minutes since midnight. The day ends at 24:00.
pub type Minute = Int where 0 <= it <= 1440

// A length of time within one day.
pub type Length = Int where 1 <= it <= 1440

// From `starts` up to, but not including, `ends`.
pub data Span { starts: Minute, ends: Minute } where starts < ends

pub fn Span.minutes(self) -> Length { @ends - @starts }
pub fn Span.has(self, at: Minute) -> Bool { @starts <= at < @ends }
pub fn Span.covers(self, other: Span) -> Bool { @starts <= other.starts and other.ends <= @ends }
pub fn Span.overlaps(self, other: Span) -> Bool { @starts < other.ends and other.starts < @ends }

Span is Shown {
  fn text(self) -> Text { "{show(@starts)}-{show(@ends)}" }
}

pub fn show(at: Minute) -> Text { "{(at / 60).zero_pad(2)}:{(at % 60).zero_pad(2)}" }

// Reads a time such as 09:05 or 9:05.
pub fn parse(text: Str) -> Minute? {
  (hour_digits, some(minute_digits)) = text.cut(':') else return none
  if hour_digits.size > 2 or minute_digits.size != 2 { return none }
  hours = try hour_digits.parse_digits(10)
  minutes = try minute_digits.parse_digits(10)
  if minutes >= 60 { return none }
  Minute.of(hours * 60 + minutes)
}

// Reads a span such as 09:00-17:00.
pub fn parse_span(text: Str) -> Span? {
  (first, some(second)) = text.cut('-') else return none
  starts = try parse(first)
  ends = try parse(second)
  if starts < ends { Span { starts, ends } } else { none }
}

test "a time reads back as it's shown" (at: Minute) { expect parse(show(at)) == at }

test "what isn't a time of day is refused" {
  expect parse(each("24:01", "9:60", "9:5", "900", "-1:00", ":30", "", "009:00")) is none
  expect parse_span(each("10:00-10:00", "11:00-10:00", "10:00", "10:00-")) is none
}

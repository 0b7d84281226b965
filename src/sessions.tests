import ./clock { Span }

const closing = Limit { at: 1000, reason: :closing }

test "ten more minutes are granted five minutes before the end" {
  var session = Session { ends: 630 }
  expect session.review(624, closing, false) == :carry_on
  expect session.review(625, closing, false) == :extend and session.ends == 640
}

test "an extension stops at the limit, which is then the reason for the warning" {
  booked = Limit { at: 633, reason: :desk_booked }
  var session = Session { ends: 630 }
  expect session.review(625, booked, false) == :extend and session.ends == 633
  expect session.review(628, booked, each(false, true)) == :warn(:desk_booked)
}

test "a desk that's needed is given up after five minutes' warning" {
  var session = Session { ends: 630 }
  expect session.review(625, closing, true) == :warn(:someone_waiting)
  for now in 626..630 { expect session.review(now, closing, true) == :carry_on }
  expect session.review(630, closing, true) == :sign_out(:someone_waiting)
}

test "a warning is withdrawn if the need passes, even at the last moment" {
  var session = Session { ends: 630, warned_at: 625 }
  expect session.review(each(626..631), closing, false) == :extend
  expect session == Session { ends: 640 }
}

test "one who makes way is told of the daily limit or closing only if it's under five minutes off" {
  reason = each(Reason.daily_limit, Reason.closing)
  limit = Limit { at: 635, reason }
  var session = Session { ends: 630, warned_at: 625 }
  expect session.review(630, limit, true) == :sign_out(:someone_waiting)
  expect session.review(630, limit, false) == :sign_out(reason)
  expect session.review(630, Limit { at: 634, reason }, true) == :sign_out(reason)
  expect session.review(630, Limit { at: 635, reason: :desk_booked }, true)
    == :sign_out(:desk_booked)

  // A warning names a limit that's five minutes off, whoever is waiting.
  var unwarned = Session { ends: 633, warned_earlier: 2 }
  expect unwarned.review(630, limit, true) == :warn(reason)
}

test "a patron is in their booking until its end, through an extension but not a failure" {
  booking = Booking { patron: 0, desk: 0, span: Span { starts: 600, ends: 630 } }
  var session = Session { ends: 630 }.for_booking(booking)
  expect session.review(625, closing, false) == :extend
  expect session.is_in_booking(629) and not session.is_in_booking(630)

  kept = session.interrupt(626) else panic("there are minutes to keep")
  expect kept.booked == BookedDesk { desk: 0, until: 630 }
  expect Session.start(627, 641, booked: kept.booked)?.is_in_booking(627) == false
}

test "a failure pauses the warning" {
  kept = Session { ends: 630, warned_at: 625 }.interrupt(628)
  expect kept == Kept { minutes: 2, warned_earlier: 3 }
  expect Session.start(700, 701, 3) is none

  var session = Session.start(700, 702, 3) else panic("two minutes complete the warning")
  expect session.review(700, closing, true) == :warn(:someone_waiting)
  expect session.review(701, closing, true) == :carry_on
  expect session.review(702, closing, true) == :sign_out(:someone_waiting)
}

test "a part has a whole warning of its own, which then counts toward the rest" {
  booked = Limit { at: 630, reason: :desk_booked }
  var part = Session { ends: 630, warned_earlier: 3, rest: 2 }
  expect part.review(625, booked, false) == :warn(:desk_booked)
  expect not part.is_part_over(629) and part.is_part_over(630)
  expect part.interrupt(628) == Kept { minutes: 4, warned_earlier: 6 }
  expect part.interrupt(630) == Kept { minutes: 2, warned_earlier: 8 }
}

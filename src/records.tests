// These tests call the real C code, in its sandbox.

test "minutes are charged when they're granted, and the unused ones come back" {
  var ledger = Ledger.open(2, 2, 120)
  ledger.sign_in(1, 0, 600, 630)
  ledger.extend(1, 640)
  expect ledger.terminals() == [:free, :in_use(Occupant { patron: 0, ends: 640 })]
  expect ledger.minutes_left(0) == 80 and ledger.minutes_left(1) == 120

  expect ledger.sign_out(1, 633) == 7
  expect ledger.terminal(1) == :free and ledger.minutes_left(0) == 87
}

test "a terminal is out of order until it's repaired" {
  var ledger = Ledger.open(1, 1, 120)
  ledger.mark_out_of_order(0)
  expect ledger.terminal(0) == :out_of_order
  expect ledger.sign_in(0, 0, 600, 630) fails refusal("the terminal is out of order")
  ledger.mark_repaired(0)
  ledger.sign_in(0, 0, 600, 630)
}

test "the daily minutes can all be used, but no more" {
  var ledger = Ledger.open(1, 1, 40)
  too_few = refusal("the patron has too few minutes left today")
  expect ledger.sign_in(0, 0, 600, 641) fails too_few
  ledger.sign_in(0, 0, 600, 630)
  expect ledger.extend(0, 641) fails too_few
  ledger.extend(0, 640)
  expect ledger.minutes_left(0) == 0
}

test "what makes no sense is refused, and changes nothing" {
  var ledger = Ledger.open(2, 2, 120)
  ledger.sign_in(0, 0, 600, 630)
  wrong_time = refusal("the time does not fit the session")
  expect ledger.sign_in(0, 1, 600, 630) fails refusal("the terminal is in use")
  expect ledger.mark_out_of_order(0) fails refusal("the terminal is in use")
  expect ledger.sign_in(1, 0, 600, 630) fails refusal("the patron is already signed in")
  expect ledger.sign_in(2, 1, 600, 630) fails refusal("no such terminal or patron")
  expect ledger.sign_in(1, 2, 600, 630) fails refusal("no such terminal or patron")
  expect ledger.extend(1, 640) fails refusal("the terminal is not in use")
  expect ledger.sign_out(1, 610) fails refusal("the terminal is not in use")
  expect ledger.sign_in(1, 1, 600, 600) fails wrong_time
  expect ledger.extend(0, 629) fails wrong_time
  expect ledger.sign_out(0, each(599, 631)) fails wrong_time

  expect ledger.terminals() == [:in_use(Occupant { patron: 0, ends: 630 }), :free]
  expect ledger.minutes_left(0) == 90 and ledger.minutes_left(1) == 120
}

test "a library may have no desks and no patrons" {
  expect Ledger.open(0, 0, 120).terminals().is_empty()
}

fn refusal(message: Str) -> glue.LibraryError { glue.LibraryError { message } }

import ./clock { Length, Span }

fn desk(free_until: Minute = 1000, is_accessible: Bool = false) -> Opening {
  Opening { desk: 0, is_accessible, at: 600, free_until, closes: 1000 }
}

fn walk_in(patron: PatronId, needs_accessible: Bool = false, allowance: Minute = 120) -> Waiter {
  Waiter { patron, needs_accessible, entitlement: :walk_in(allowance) }
}

fn keeper(patron: PatronId, minutes: Length) -> Waiter {
  Waiter { patron, needs_accessible: false, entitlement: :replacement(Kept { minutes }) }
}

// Returns the order in which patrons would get a desk like this one.
fn order(waiters: List<Waiter>, opening: Opening) -> List<PatronId> {
  var list = WaitingList.new(), patrons = List<PatronId>()
  for waiter in waiters { list.join(waiter) }
  while list.take_next(opening) is some((waiter, _)) { patrons.push(waiter.patron) }
  patrons
}

test "a walk-in gets half an hour, or what there's room for" {
  expect walk_in(0).offer(desk())?.ends == 630
  expect walk_in(0, allowance: 5).offer(desk())?.ends == 605
  expect walk_in(0, allowance: 4).offer(desk()) is none
  expect walk_in(0).offer(desk(free_until: 615))?.ends == 615
  expect walk_in(0).offer(desk(free_until: each(614, 600, 595))) is none
  expect walk_in(0).offer(Opening { ..desk(), at: 995 })?.ends == 1000
  expect walk_in(0).offer(Opening { ..desk(), at: 996 }) is none
}

test "a replacement is whole if it fits before the next booking, and stops at closing" {
  expect keeper(0, 47).offer(desk(free_until: 647)) == Session { ends: 647 }
  expect keeper(0, 9).offer(desk(free_until: 609)) == Session { ends: 609 }
  expect keeper(0, 47).offer(Opening { ..desk(), at: 980 }) == Session { ends: 1000 }
}

test "otherwise it's a part, if the booking is at least 15 minutes off" {
  expect keeper(0, 47).offer(desk(free_until: 646)) == Session { ends: 646, rest: 1 }
  expect keeper(0, 47).offer(desk(free_until: 615)) == Session { ends: 615, rest: 32 }
  expect keeper(0, 47).offer(desk(free_until: each(614, 600, 595))) is none
}

test "the first desk that fits all of the kept minutes is chosen, or else the first for a part" {
  desks = [desk(free_until: 610), desk(free_until: 620), desk(free_until: 640), desk(), desk()]
  expect keeper(0, 40).choose(desks) == 2
  expect keeper(0, 500).choose(desks) == 3
  expect keeper(0, 47).choose(desks[..3]) == 1
  expect keeper(0, 47).choose(desks[..each(0, 1)]) is none
}

test "only those who keep minutes pick a desk, and at first only the one that they booked" {
  desks = [desk(), Opening { ..desk(), desk: 1 }]
  kept = Kept { minutes: 20, booked: BookedDesk { desk: 1, until: 620 } }
  booked = Waiter { ..walk_in(0), entitlement: :replacement(kept) }
  expect booked.pick(:own_desk, desks) == 1
  expect keeper(0, 20).pick(:own_desk, desks) is none
  expect keeper(0, 20).pick(:any_desk, desks) == 0
  expect walk_in(0).pick(each(Round.all), desks) is none
}

test "a booking is for its own desk, from its start to its end" {
  booking = Booking { patron: 0, desk: 0, span: Span { starts: 600, ends: 660 } }
  waiter = Waiter { ..walk_in(0), entitlement: :booking(booking) }
  held = desk(free_until: 600)
  expect waiter.offer(Opening { ..held, at: each(600, 610) })?.ends == 660
  expect waiter.offer(Opening { ..held, at: 599 }) is none
  expect waiter.offer(Opening { ..desk(), desk: 1 }) is none
}

test "kept minutes go first, then a need for the accessible desk, then the earliest" {
  waiters = [walk_in(0), walk_in(1, true), keeper(2, 40), walk_in(3), keeper(4, 10)]
  expect order(copy waiters, desk(is_accessible: true)) == [2, 4, 1, 0, 3]
  expect order(copy waiters, desk()) == [2, 4, 0, 3]
  expect order(copy waiters, desk(free_until: 620)) == [2, 4, 0, 3]
  expect order(copy waiters, desk(free_until: 614)) == [4]
}

test "when a patron leaves, the rest keep their places" {
  leaver = each(0..4)
  var list = WaitingList.new()
  for patron in 0..4 { list.join(keeper(patron, 10)) }
  list.remove(leaver)
  expect list.waiters.map(waiter => waiter.patron) == [0, 1, 2, 3].filter(other => other != leaver)
}

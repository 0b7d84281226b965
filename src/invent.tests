import ./day_file

type Few = Int where 1 <= it <= 70

test "an invented day can be saved and read back" (seed: Int, desks: Few, patrons: Few) {
  text = day_file.format(day(seed, desks, patrons))
  read_back = day_file.parse(text)
  expect day_file.format(read_back) == text
  expect read_back == day(seed, desks, patrons)
  expect read_back.desks.size == desks and read_back.patrons.size == patrons
  expect read_back.desks.any(desk => desk.is_accessible)
}

test "the seed decides the day" {
  expect day(1, 4, 30) == day(1, 4, 30) and day(1, 4, 30) != day(2, 4, 30)
}

test "invented days have enough of everything that the schedulers differ over" {
  invented = day(1, 100, 1000)
  expect invented.desks.count(desk => desk.is_accessible) == 25
  expect invented.desks.count(desk => not desk.faults.is_empty()) >= 20
  expect invented.patrons.count(patron => patron.needs_accessible) >= 100

  booked = invented.visits.count(visit => visit.booking is not none)
  expect 100 <= booked < invented.desks.sum(desk => desk.bookings.size)
}

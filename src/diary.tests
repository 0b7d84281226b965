import ./helpers { morning }

test "a booking holds its desk and its minutes until it's used or lapses" {
  day = morning(["desk 1", "desk 2", "booking Ben 1 11:00-11:20", "booking Ben 1 10:00-10:30"])
  [late, early] = day.desks[0].bookings else panic("there are two")
  var diary = Diary.new(day)
  expect diary.free_until(0, 720) == 600 and diary.free_until(1, 720) == 720
  expect diary.reserved_for(1) == 50 and diary.reserved_for(2) == 0

  expect diary.lapse(609).is_empty()
  expect diary.lapse(610) == [early]
  expect not diary.check_in(early)
  expect diary.free_until(0, 720) == 660 and diary.reserved_for(1) == 20

  expect diary.check_in(late)
  expect diary.lapse(670).is_empty()
  diary.settle(late)
  expect diary.free_until(0, 720) == 720 and diary.reserved_for(1) == 0
}

test "a look ahead leaves out the bookings that will be over by then" {
  diary = Diary.new(morning(["desk 1", "booking Ben 1 10:00-10:30", "booking Cy 1 11:00-11:20"]))
  (over_by, free_until) = each((629, 600), (630, 660), (680, 720))
  expect diary.free_until(0, 720, over_by) == free_until
}

test "a booking is checked in, settled or lapses without touching the others" {
  day = morning([
    "desk 1",
    "desk 2",
    "booking Ben 1 10:00-10:15",
    "booking Cy 1 10:15-10:35",
    "booking Di 2 10:15-10:40",
  ])

  [bens, cys, dis] = day.bookings() else panic("there are three")
  var diary = Diary.new(day)
  expect diary.check_in(cys)
  diary.settle(cys)
  expect not diary.check_in(cys)
  expect [1, 2, 3].map(patron => diary.reserved_for(patron)) == [15, 0, 25]
  expect diary.lapse(625) == [bens, dis]
}

test "a booking that's made during the day holds nothing until it's added" {
  day = morning(["desk 1", "booking Ben 1 10:00-10:30 made 09:30", "booking Ben 1 11:00-11:20"])
  booking = day.desks[0].bookings[0]
  var diary = Diary.new(day)
  expect diary.free_until(0, 720) == 660 and diary.reserved_for(1) == 20
  expect not diary.check_in(booking) and diary.lapse(610).is_empty()

  diary.add(booking)
  expect diary.free_until(0, 720) == 600 and diary.reserved_for(1) == 50
  expect diary.lapse(610) == [booking]
}

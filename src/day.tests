import ./helpers { morning }

test "a visit can't claim a booking that another patron made" {
  var day = morning(["desk 1", "booking Ben 1 10:00-10:30"])
  visit = Visit {
    patron: 2,
    arrives: 600,
    needs: 5,
    patience: 5,
    booking: day.desks[0].bookings[0],
  }

  expect day.add_visit(visit) fails :no_such_booking
  expect day.add_visit(Visit { ..visit, patron: 1 }) succeeds
}

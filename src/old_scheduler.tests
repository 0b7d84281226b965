// These tests call the real C code, in its sandbox.
import ./day_file
import ./events { Notice, Request, Seat }

test "a patron is seated, warned and signed out at closing" {
  var scheduler = OldScheduler.new(day_file.parse("hours 00:00-00:06\ndesk 1\npatron Ada"))
  arrival = Happening.arrives(Request { patron: 0, needs_accessible: false })
  expect scheduler.step(0, [arrival])
    == [Decision { patron: 0, event: :seated(Seat { desk: 0, until: 6 }) }]
  expect scheduler.step(1, [])
    == [Decision { patron: 0, event: :warned(Notice { until: 6, reason: :closing }) }]
  for now in 2..6 { expect scheduler.step(now, []).is_empty() }
  expect scheduler.step(6, []) == [Decision { patron: 0, event: :signed_out(:closing) }]
}

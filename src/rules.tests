// Holds whole days to the rules in NOTES.md, with the referee's help.
import ./clock
import ./comparison { Harms }
import ./day { Booking, Day }
import ./helpers {
  Desks, Patrons, booked_up_day, morning, play_new, play_old, rough_day, short_notice_day,
  with_bookings,
}
import ./invent
import ./referee { Breach, breaches, declined_bookings }
import ./simulation { Entry, Story }

fn expect_rules_kept(day: Day) {
  stories = play_new(day).stories
  expect breaches(day, stories).keys() == []
  for story in stories { expect comparison.harms(story) == Harms {} }
}

test "the new scheduler keeps every rule on rough days" {
  set_time_limit(120s)
  day = rough_day(each(0..300))
  expect_rules_kept(day)
}

test "the new scheduler keeps every rule when things happen together" {
  set_time_limit(120s)
  day = rough_day(each(300..400), beat: 10)
  expect_rules_kept(day)
}

test "the new scheduler keeps every rule when kept minutes seldom fit" {
  set_time_limit(120s)
  day = booked_up_day(each(0..100), beat: each(1, 5))
  expect_rules_kept(day)
}

test "the new scheduler keeps every rule when bookings are made during the day" {
  set_time_limit(120s)
  day = short_notice_day(each(0..150), beat: each(1, 5))
  expect_rules_kept(day)
}

test "on those days, many bookings are taken and many are declined" {
  days = List.filled_by(40, seed => short_notice_day(seed, 1))
  made = days.sum(day => day.bookings().count(booking => booking.made is not none))
  var declined = 0
  for day in days {
    declined += declined_bookings(day, play_new(day).stories).size
  }

  expect declined >= 30 and made - declined >= 30
}

fn entries_where(stories: [Story], keep: fn(Entry) -> Bool) -> List<List<Entry>> {
  stories.map(story => story.entries.filter(keep))
}

test "a booking changes nobody's day until it's made, or at all if it's declined" {
  set_time_limit(120s)
  day = short_notice_day(each(0..30), beat: 5)
  stories = play_new(day).stories
  for booking in day.bookings() {
    made = booking.made else continue
    without = with_bookings(day, other => if other == booking { none } else { other })
    unbooked = play_new(without).stories
    expect entries_where(stories, entry => entry.at < made)
      == entries_where(unbooked, entry => entry.at < made)

    if declined_bookings(day, stories).has(booking) {
      var others = copy stories
      others[booking.patron].entries.retain(
        entry => entry.event != :booking_declined(booking.span.starts)
      )
      expect others == unbooked
    }

    expect entries_where(play_old(day).stories, entry => entry.at < made)
      == entries_where(play_old(without).stories, entry => entry.at < made)
  }
}

test "a booking that's taken at opening is just like one that was known then" {
  set_time_limit(120s)
  known = booked_up_day(each(0..30), beat: 5)
  day = with_bookings(known, booking => {
    is_broken = known.desks[booking.desk].faults.any(fault => fault.starts == 0)
    if is_broken { booking } else { Booking { ..booking, made: 0 } }
  })

  expect play_new(day).stories == play_new(known).stories
}

test "it's all the same to the old scheduler when a booking is made" {
  set_time_limit(120s)
  day = short_notice_day(each(0..30), beat: 1)
  known = with_bookings(day, booking => Booking { ..booking, made: none })
  expect play_old(day).stories == play_old(known).stories
}

test "the new scheduler keeps every rule for a walk-in who has booked most of their minutes" {
  set_time_limit(120s)
  arrives = clock.show(9 * 60 + each(0..35))
  day = morning([
    "desk 1",
    "desk 2",
    "booking Ben 2 09:20-{each("11:05", "11:15", "11:16", "11:20")}",
    "visit Ben {arrives} needs 40 waits 20",
  ])

  expect_rules_kept(day)
}

test "the new scheduler keeps every rule for a patron who makes way near a limit" {
  set_time_limit(120s)
  (starts, ends) = each(("09:00", "10"), ("10:30", "11"))
  day = morning([
    "desk 1 accessible",
    "desk 2",
    "booking Ben 1 {starts}-{ends}:{each(53..58)}",
    "fault {each(1, 2)} {ends}:{each(54..57)}-{ends}:59",
    "visit Ben {starts} needs 120 waits 10 booked {starts}",
    "visit Ada {ends}:45 needs 20 waits {each(10, 30)}",
  ])

  expect_rules_kept(day)
}

test "the new scheduler keeps every rule on invented days" (
  seed: Int,
  desks: Desks,
  patrons: Patrons,
) {
  set_time_limit(120s)
  day = invent.day(seed, desks, patrons)
  expect_rules_kept(day)
}

test "the referee catches each of the old scheduler's habits, and nothing else" {
  set_time_limit(120s)
  var found = Set<Breach>()
  for seed in 0..170 {
    day = if seed < 150 { rough_day(seed) } else { short_notice_day(seed, 5) }
    found.add_all(breaches(day, play_old(day).stories))
  }

  // Patrons whose terminals fail go to the back of its list, and so keep their own order. It
  // never moves anyone, or blames a limit that's still five minutes off.
  expect Breach.all.filter(breach => not found.has(breach)) == [
    :replacement_out_of_turn,
    :wrong_reason,
    :wrongful_move,
    :unsuitable_desk,
    :overstay,
    :over_daily_limit,
  ]
}

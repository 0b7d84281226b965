// Invents a day. The same seed and sizes always give the same one.
import random { Rng }
import ./clock { Minute, Span }
import ./day { Booking, Day, DeskId, PatronId, Visit }

pub type Count = Int where it >= 1, "has to be at least 1"

const hours = Span { starts: 9 * 60, ends: 17 * 60 }

// Lunchtime, and after school.
const rushes = [12 * 60, 15 * 60]

const names: List<Text> = [
  "Ada", "Ben", "Carmen", "Dev", "Esi", "Farid", "Grace", "Hugo", "Ines", "Jun", "Kofi", "Lena",
  "Mateo", "Nadia", "Omar", "Priya", "Quinn", "Rosa", "Sam", "Tariq", "Uma", "Viktor", "Wen",
  "Ximena", "Yusuf", "Zofia", "Arlo", "Bea", "Cyrus", "Dot",
]

pub fn day(seed: Int, desks: Count, patrons: Count) -> Day {
  var rng = random.new(seed), day = Day.new(hours)
  for number in 1..=desks {
    desk = day.add_desk("{number}", is_accessible(number - 1, desks))
    if rng.chance(0.4) {
      starts = rng.between(hours.starts + 60, hours.ends - 90)
      day.add_fault(desk, Span { starts, ends: starts + rng.between(20, 90) }) catch e {
        panic("a desk's only fault was refused: {e}")
      }
    }
  }

  for index in 0..patrons {
    patron = day.add_patron(name(index), rng.chance(0.15))
    booking = if rng.chance(0.2) { book(edit day, edit rng, patron) } else { none }
    for visit in visits(edit rng, patron, booking) {
      day.add_visit(visit) catch e { panic("an invented visit was refused: {e}") }
    }
  }

  day
}

// Every fourth desk is accessible, counting back from the last.
fn is_accessible(desk: DeskId, desks: Count) -> Bool { (desks - 1 - desk) % 4 == 0 }

fn name(index: Size) -> Text {
  round = index / names.size
  first_name = names[index % names.size]
  if round == 0 { first_name } else { "{first_name}{round + 1}" }
}

// The patron asks for one slot, and goes without if it's taken.
fn book(edit day: Day, edit rng: Rng, patron: PatronId) -> Booking? {
  desks = day.desks.size
  desk = if day.patrons[patron].needs_accessible {
    desks - 1 - 4 * rng.below(desks.ceil_div(4))
  } else {
    rng.below(desks)
  }

  starts = hours.starts + 30 * rng.between(1, 14)
  booking = Booking { patron, desk, span: Span { starts, ends: starts + 15 * rng.between(2, 4) } }
  day.add_booking(booking) catch e {
    if e is :desk_already_booked { return none }
    panic("an invented booking was refused: {e}")
  }

  booking
}

fn visits(edit rng: Rng, patron: PatronId, booking: Booking?) -> List<Visit> {
  if booking is some(booked) {
    is_no_show = rng.chance(0.15)
    arrives = booked.span.starts + rng.between(-10, 12)
    return if is_no_show { [] } else { [Visit { ..visit(edit rng, patron, arrives), booking }] }
  }

  arrives = if rng.chance(0.5) {
    rushes[rng.below(rushes.size)] + rng.between(-30, 60)
  } else {
    rng.between(hours.starts, hours.ends - 20)
  }

  first = visit(edit rng, patron, arrives)
  returns = arrives + first.needs + rng.between(30, 180)
  if returns < hours.ends and rng.chance(0.25) {
    [first, visit(edit rng, patron, returns)]
  } else {
    [first]
  }
}

// Most people have an errand, and some have an application or an essay to write.
fn visit(edit rng: Rng, patron: PatronId, arrives: Minute) -> Visit {
  needs = if rng.chance(0.6) { rng.between(8, 40) } else { rng.between(40, 130) }
  Visit { patron, arrives, needs, patience: rng.between(10, 45) }
}

// The comparison as text: the first decision that separates the schedulers, each patron whose day
// differs, and a summary.
import ./clock { Minute }
import ./comparison { Pair }
import ./day { Day }
import ./events { Seat }
import ./layout { Row, heading, indented }
import ./simulation { Story }
import ./summary
import ./wording

// A patron whose day differs, and the minute from which it does.
type Parting { at: Minute, pair: Pair }

// Returns the patrons whose days differ, in the order in which their days part.
fn find_partings(pairs: [Pair]) -> List<Parting> {
  claim every pair in pairs {
    if pair.before.entries != pair.after.entries {
      any parting in result { parting.pair == pair }
    }
  }

  claim every parting in result {
    pairs.has(parting.pair) and parting.pair.parts_at() == parting.at
  }

  claim every later in 0..result.size {
    every earlier in 0..later { result[earlier].at <= result[later].at }
  }

  pairs
    .filter_map(pair => Parting { at: try pair.parts_at(), pair })
    .sorted_by(parting => parting.at)
}

pub fn render(day: Day, pairs: [Pair]) -> Text {
  // The first decision is about everyone whose day parts in the earliest minute, and nobody else.
  claim before first_decision(_, shown) {
    last find_partings returned found and every each in found {
      shown.has(each) == every other in found { each.at <= other.at }
    }
  }

  claim last find_partings(pairs) returned found
    and every each in found { patron_section(_, each) called }

  partings = find_partings(pairs)
  var sections: List<Text> = [overview(day)]
  if partings.first() is some(first) {
    sections.push(first_decision(day, partings.filter(parting => parting.at == first.at)))
    sections.push(heading("Each patron whose day differs, from the minute that it does"))
    for parting in partings { sections.push(patron_section(day, parting)) }
  } else {
    sections.push("The two schedulers make the same decisions all day.\n")
  }

  sections.push(summary.render(day, pairs))
  sections.join("\n")
}

fn overview(day: Day) -> Text {
  accessible = day.desks.count(desk => desk.is_accessible)
  counts = [
    "{day.desks.size.with_noun("desk", "desks")} ({accessible} accessible)",
    day.patrons.size.with_noun("patron", "patrons"),
    day.visits.size.with_noun("visit", "visits"),
    day.desks.sum(desk => desk.bookings.size).with_noun("booking", "bookings"),
    day.desks.sum(desk => desk.faults.size).with_noun("fault", "faults"),
  ]

  "Open {day.hours}: {counts.join(", ")}\n"
}

// Several patrons are listed if their days part in the same minute.
fn first_decision(day: Day, partings: [Parting]) -> Text {
  var rows: List<Row> = [["", "old", "new"]]
  for Parting { at, pair } in partings {
    name = day.patrons[pair.patron].name
    rows.append(side_by_side(name, outcome(day, pair.before, at), outcome(day, pair.after, at)))
  }

  title = "The first decision that separates them, at {clock.show(partings[0].at)}"
  heading(title) + indented(rows)
}

// Says what happened in a minute, or else how the patron was left.
fn outcome(day: Day, story: Story, at: Minute) -> List<Text> {
  happened = told(day, story, at)
  if not happened.is_empty() { return happened }

  var standing = "no change"
  for entry in story.entries.filter(entry => entry.at < at) {
    match entry.event {
      :seated(Seat { until, .. }) | :extended(until) => {
        standing = "keeps the desk until {clock.show(until)}"
      }
      :waits => standing = "goes on waiting"
      :finished | :gave_up | :signed_out(_) | :turned_away => standing = "no change"
      else => {}
    }
  }

  [standing]
}

fn patron_section(day: Day, parting: Parting) -> Text {
  pair = parting.pair
  has_same_times = pair.has_same_times()
  times = Set.of((pair.before.entries + pair.after.entries).map(entry => entry.at)).keys()

  var rows: List<Row> = [["", "old", "new"]]
  for at in times.filter(at => at >= parting.at).sorted() {
    before = told(day, pair.before, at)
    after = told(day, pair.after, at)

    // If only the desks differ, there's no need to go through the rest.
    if has_same_times and before == after { continue }
    rows.append(side_by_side(clock.show(at), before, after))
  }

  if not has_same_times {
    rows.push(["all day", totals(pair.before), totals(pair.after)])
  }

  patron = day.patrons[pair.patron]
  need = if patron.needs_accessible { " (needs an accessible desk)" } else { "" }
  "{patron.name}{need}: {verdict(pair)}\n{indented(rows)}"
}

fn side_by_side(label: Str, before: [Text], after: [Text]) -> List<Row> {
  List.filled_by(max(before.size, after.size), row => {
    [if row == 0 { label } else { "" }, before.get(row) else "-", after.get(row) else "-"]
  })
}

fn told(day: Day, story: Story, at: Minute) -> List<Text> {
  story.entries.filter(entry => entry.at == at).map(entry => wording.describe(day, entry.event))
}

fn totals(story: Story) -> Text {
  "waits {story.minutes_waiting}, works {wording.minutes(story.minutes_working)}"
}

// Says what the new scheduler changes for this patron.
fn verdict(pair: Pair) -> Text {
  if pair.has_same_times() { return "the same times, at a different desk" }
  var changes = List<Text>()
  waits = pair.after.minutes_waiting - pair.before.minutes_waiting
  works = pair.after.minutes_working - pair.before.minutes_working
  if waits != 0 { changes.push("waits {more_or_less(waits)}") }
  if works != 0 { changes.push("works {more_or_less(works)}") }
  if changes.is_empty() {
    "waits and works as long under both"
  } else {
    "{changes.join(" and ")} under the new"
  }
}

fn more_or_less(change: Int) -> Text {
  "{wording.minutes(change.abs())} {if change > 0 { "more" } else { "less" }}"
}

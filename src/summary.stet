// The end of the report: whose sessions end early, who waits longer, and the day's totals.
import ./comparison { Pair, ends_unfinished, harms }
import ./day { Day }
import ./events { Event }
import ./layout { Row, heading, indented, name_rows }
import ./simulation { Story }

pub fn render(day: Day, pairs: [Pair]) -> Text {
  [early_endings(day, pairs), longer_waits(day, pairs), totals(day, pairs)].join("\n")
}

fn early_endings(day: Day, pairs: [Pair]) -> Text {
  cut_short = name_rows("old", ranked(day, pairs, pair => harms(pair.before).minutes_taken))
    + name_rows("new", ranked(day, pairs, pair => harms(pair.after).minutes_taken))

  unfinished = name_rows("old only", left_unfinished(day, pairs, true, false))
    + name_rows("new only", left_unfinished(day, pairs, false, true))
    + name_rows("both", left_unfinished(day, pairs, true, true))

  heading("Whose sessions end early")
    + "Signed out before the time that they'd been granted, by how many minutes:\n"
    + indented(cut_short)
    + "Before their work was done:\n{indented(unfinished)}"
}

fn longer_waits(day: Day, pairs: [Pair]) -> Text {
  rows = name_rows("old", ranked(day, pairs, pair => -extra_wait(pair)))
    + name_rows("new", ranked(day, pairs, extra_wait))
  heading("Who waits longer, by how many minutes") + indented(rows)
}

fn extra_wait(pair: Pair) -> Int { pair.after.minutes_waiting - pair.before.minutes_waiting }

// Names the patrons whose minutes are above zero, with the most first.
fn ranked(day: Day, pairs: [Pair], minutes: fn(Pair) -> Int) -> List<Text> {
  scores = pairs.map(pair => (pair.patron, minutes(pair))).filter(((_, score)) => score > 0)
  scores
    .sorted_by(((_, score)) => -score)
    .map(((patron, score)) => "{day.patrons[patron].name} {score}")
}

fn left_unfinished(day: Day, pairs: [Pair], under_old: Bool, under_new: Bool) -> List<Text> {
  pairs
    .filter(
      pair => ends_unfinished(pair.before) == under_old and ends_unfinished(pair.after) == under_new
    )
    .map(pair => day.patrons[pair.patron].name)
}

fn totals(day: Day, pairs: [Pair]) -> Text {
  with_need = pairs.filter(pair => day.patrons[pair.patron].needs_accessible)
  rows: List<Row> = [
    ["", "old", "new"],
    total("Minutes at a computer", pairs, story => story.minutes_working),
    total("Minutes spent waiting", pairs, story => story.minutes_waiting),
    tally("Visits with the work done", pairs, event => event is :finished),
    // Someone whose work was done would already have left.
    tally("Visits signed out before that", pairs, event => event is :signed_out(_)),
    tally("Visits that ended on the waiting list", pairs, event => event is :gave_up | :closed_out),
    tally("Visits turned away at the daily limit", pairs, event => event is :turned_away),
    total("Granted minutes taken away", pairs, story => harms(story).minutes_taken),
    total("Sign-outs without the full warning", pairs, story => harms(story).short_warnings),
    total("Places lost to a failed terminal", pairs, story => harms(story).sent_to_back),
    total("Minutes waited for an accessible desk", with_need, story => story.minutes_waiting),
    tally("Moves to another desk", pairs, event => event is :moved(_)),
  ]

  heading("The whole day") + indented(rows, [:left, :right, :right])
}

fn total(label: Str, pairs: [Pair], measure: fn(Story) -> Int) -> Row {
  [label, "{pairs.sum(pair => measure(pair.before))}", "{pairs.sum(pair => measure(pair.after))}"]
}

fn tally(label: Str, pairs: [Pair], is_counted: fn(Event) -> Bool) -> Row {
  total(label, pairs, story => story.count(is_counted))
}

// Runs one day through both schedulers, and measures how each patron fared.
import ./clock { Minute }
import ./day { Day, PatronId }
import ./events { Seat }
import ./new_scheduler { NewScheduler }
import ./old_scheduler { OldScheduler }
import ./simulation { Entry, Story }
import ./terms

// One patron's day under the old scheduler and under the new.
pub data Pair { patron: PatronId, before: Story, after: Story }

pub fn run(day: Day) -> List<Pair> {
  // Nobody is left out.
  claim if succeeds {
    result.size == day.patrons.size and every patron, pair in result { pair.patron == patron }
  }

  var old_scheduler = OldScheduler.new(day), new_scheduler = NewScheduler.new(day)
  before = simulation.play(day, edit old_scheduler)
  after = simulation.play(day, edit new_scheduler)
  List.filled_by(day.patrons.size, patron => {
    Pair { patron, before: before[patron], after: after[patron] }
  })
}

// Returns the minute in which the two stories part, or none if they're the same.
pub fn Pair.parts_at(self) -> Minute? {
  claim (result is none) == (@before.entries == @after.entries)

  // Nothing differs before that minute, and something does in it.
  claim if result is some(at) and is_in_order(@before.entries) and is_in_order(@after.entries) {
    agrees_until(@before.entries, @after.entries, at)
      and agrees_until(@after.entries, @before.entries, at)
  }

  claim if result is some(at) {
    not agrees_until(@before.entries, @after.entries, at + 1)
      or not agrees_until(@after.entries, @before.entries, at + 1)
  }

  shared = shared_count(@before.entries, @after.entries)
  match (@before.entries.get(shared), @after.entries.get(shared)) {
    (some(first), some(second)) => min(first.at, second.at)
    (some(only), none) | (none, some(only)) => only.at
    (none, none) => none
  }
}

spec fn is_in_order(entries: [Entry]) -> Bool {
  every later in 0..entries.size {
    every earlier in 0..later { entries[earlier].at <= entries[later].at }
  }
}

// Whether all that one story has before a given minute is in the same place in the other.
spec fn agrees_until(story: [Entry], other: [Entry], at: Int) -> Bool {
  every place, entry in story {
    if entry.at < at { other.get(place) == entry }
  }
}

// Returns how many entries the two have in common at the start.
fn shared_count(first: [Entry], second: [Entry]) -> Size {
  claim result <= min(first.size, second.size) and first[..result] == second[..result]
  claim result == min(first.size, second.size) or first[result] != second[result]

  var count = 0
  while count < min(first.size, second.size) and first[count] == second[count] { count += 1 }
  count
}

// Whether the stories would be the same if the desks had no names.
pub fn Pair.has_same_times(self) -> Bool {
  @before.entries.map(without_desk) == @after.entries.map(without_desk)
}

fn without_desk(entry: Entry) -> Entry {
  :seated(seat) = entry.event else return entry
  Entry { ..entry, event: :seated(Seat { ..seat, desk: 0 }) }
}

// Whether the patron had a desk on some visit, and went home with work to do. They may have been
// signed out, or have lost their terminal and never got another.
pub fn ends_unfinished(story: Story) -> Bool {
  var has_had_desk = false
  for entry in story.entries {
    match entry.event {
      :arrived => has_had_desk = false
      :seated(_) => has_had_desk = true
      :signed_out(_) | :gave_up | :turned_away | :closed_out if has_had_desk => return true
      else => {}
    }
  }

  false
}

// Harms that the new scheduler promises not to do. They're counted from what the patron was told,
// in the same way for both schedulers.
pub data Harms {
  minutes_taken: Int = 0,  // granted, and then lost to a sign-out
  short_warnings: Int = 0,
  sent_to_back: Int = 0,
}

pub fn harms(story: Story) -> Harms {
  var harms = Harms {}, granted_until = 0, warned_at: Minute? = none, minutes_warned = 0
  for Entry { at, event } in story.entries {
    // A warning runs only while its patron is at a working terminal.
    if event is :terminal_failed | :leaves_for_booking | :signed_out(_)
        and warned_at.take() is some(since) {
      minutes_warned += at - since
    }

    // A move that brings more minutes starts afresh, as an extension does. Any other keeps it.
    is_renewed = event is :moved(seat) and seat.until > granted_until
    if is_renewed or event is :arrived | :extended(_) | :sent_to_back {
      warned_at = none
      minutes_warned = 0
    }

    match event {
      :seated(seat) | :moved(seat) => granted_until = seat.until
      :extended(until) => granted_until = until
      :warned(_) => warned_at = at
      :sent_to_back => harms.sent_to_back += 1
      :signed_out(_) => {
        harms.minutes_taken += granted_until - at
        if minutes_warned < terms.warning { harms.short_warnings += 1 }
      }
      else => {}
    }
  }

  harms
}

import ./clock
import ./day { Day }
import ./day_file
import ./new_scheduler { NewScheduler }
import ./old_scheduler { OldScheduler }
import ./simulation { Story }
import ./wording

pub type Played { day: Day, pub readonly stories: List<Story> }

// Opens a library from 09:00 to 12:00, with four patrons. Only Ada needs an accessible desk.
pub fn morning(lines: [Str]) -> Day {
  patrons = "patron Ada accessible\npatron Ben\npatron Cy\npatron Di"
  day_file.parse("hours 09:00-12:00\n{patrons}\n{lines.join("\n")}")
}

pub fn play_old(day: Day) -> Played {
  var scheduler = OldScheduler.new(day)
  Played { day, stories: simulation.play(day, edit scheduler) }
}

pub fn play_new(day: Day) -> Played {
  var scheduler = NewScheduler.new(day)
  Played { day, stories: simulation.play(day, edit scheduler) }
}

pub fn Played.story(self, name: Str) -> Story {
  @stories[@day.patrons.find_where(patron => patron.name == name) else panic("no such patron")]
}

// Returns a line for each thing that happened to a patron, from a given time on.
pub fn Played.of(self, name: Str, from: Str = "00:00") -> List<Text> {
  lines = @story(name).entries.map(entry => {
    "{clock.show(entry.at)} {wording.describe(@day, entry.event)}"
  })

  lines.filter(line => line >= from)
}

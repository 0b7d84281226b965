// Puts what happened to a patron into words.
import ./clock
import ./day { Day }
import ./events { Event, Reason }

pub fn describe(day: Day, event: Event) -> Text {
  match event {
    :seated(seat) => "gets desk {day.desks[seat.desk].name} until {clock.show(seat.until)}"
    :extended(until) => "extended until {clock.show(until)}"
    :warned(notice) => "warned: ends {clock.show(notice.until)}, {explain(notice.reason)}"
    :signed_out(reason) => "signed out: {explain(reason)}"
    :leaves_for_booking => "leaves the desk for a booking"
    :frees_accessible_desk => "frees an accessible desk"
    :moved(seat) => "moves to desk {day.desks[seat.desk].name} until {clock.show(seat.until)}"
    :keeps(kept) => "keeps {minutes(kept)} and goes first"
    :sent_to_back => "sent to the back of the list"
    :turned_away => "turned away: daily minutes used up"
    :booking_declined(_) => "booking declined"
    :booking_lapsed => "booking lapses"
    :arrived => "arrives"
    :waits => "waits"
    :terminal_failed => "terminal fails"
    :finished => "finishes"
    :gave_up => "gives up waiting"
    :closed_out => "still waiting at closing"
  }
}

table explain(reason: Reason) -> Str {
  :someone_waiting => "someone is waiting"
  :desk_booked     => "the desk is booked"
  :daily_limit     => "daily limit"
  :closing         => "closing time"
  :nothing_to_keep => "no minutes were left"
}

pub fn minutes(count: Int) -> Text { count.with_noun("minute", "minutes") }

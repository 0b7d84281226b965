# Notes

## Open questions
- **Is a desk "next free" while it's still to be held for an earlier booking?** The ticket judges a
  new booking for the present minute, or for the end of the desk's session, and so does the program.
  A desk that's held at that time suits nobody, so the booking is taken. Ben waits with kept minutes
  while desk 1 is held for Cy from 09:00, and at 09:05 Di books it from 09:15. Cy's booking lapses
  at 09:10, and but for Di's, Ben would then have had the desk. Rule 17 doesn't look that far ahead.
- **Should minutes that I've been granted, and then book as well, count twice before the start?**
  They're charged once, but until the booking starts they count as both granted and set aside. So
  Ben, who has desk 1 from 09:00 until 09:30, is declined 09:15-11:00, though it would make just 120.
  The ticket doesn't change when the daily minutes cover a booking, so that stands.

## Rules that must always hold
The rules about desks and minutes bind the new scheduler. The old one has the habits that the library
wants to be rid of, so that there's something to compare.

1. Minutes that I've been granted or have booked are never taken away for another patron.
2. I'm never signed out at a time limit without the full warning period.
3. If my terminal fails, I keep exactly my unused minutes, and go first for a suitable replacement.
4. I can stay until someone else needs my desk, my daily minutes run out or the library closes,
   though a warning stands if one of those is at most five minutes off.
5. If I need an accessible desk, I'm never sent to any other.
6. Both schedulers get the same day, and the report hides no patron whose day differs.
7. No walk-in is given a desk while I'm waiting with kept minutes, unless I need an accessible desk
   and that one isn't.
8. The parts that I'm given and the rest that I keep add up to exactly my unused minutes, unless the
   library closes first.
9. A part never runs into anyone's booking, and I never have to leave the desk for that booking
   without the full warning.
10. A move never shortens my granted minutes, runs into anyone's booking, or gives me a desk that
    someone who's waiting could have had.
11. If I have five minutes left to spend, I'm never signed out for a booking, for someone waiting or
    for a failed terminal while a spare desk that I can use stays empty.
12. If I need an accessible desk, I'm never left waiting while a move could free one for me.
13. Once my booking is taken, it's honored just like one that was known from opening.
14. Until it's made, a booking changes nobody's day.
15. While my booking runs and I'm waiting with its minutes, nobody else is given its desk if that
    would suit me.
16. If I'm at my booked desk when the booking starts, and not for a part, I'm granted the whole
    booking.
17. Another patron's booking, made while I'm waiting with kept minutes, never stops its desk from
    suiting me when it's next free. That's now if it's empty, and otherwise when its session ends.

## Other rules
The new scheduler:
- A session is looked at every minute of its last five. An extension has to leave more than five
  minutes, so a warning that's no longer needed still stands if a limit is that close. One who was
  warned for 11:55 is signed out then, though nobody is waiting any more and closing is at 12:00.
- If someone who's waiting needs the desk when a session ends, a daily limit or closing that's a
  full five minutes off isn't the reason. "Someone is waiting" is, though a warning may have named
  the limit.
- Nobody stays past the daily minutes, even if the desk isn't needed.
- The session that makes way for a waiting patron is the soonest to end. Ties go to one that has to
  end anyway, then to an ordinary desk, and then to whoever has had the most minutes that day.
- Of the empty desks, ordinary ones are offered first. Among those of a kind, one with room for a
  whole first session goes before one that's about to be booked, and otherwise the one that's free
  for longer. Any tie that's left, here or above, goes to the desk that was declared first.
- Nobody is steered to one desk so that a later patron fits another. One who kept 10 minutes can take
  the only desk that would fit all of another's 28.
- A patron whose terminal failed goes ahead even of someone who needs that accessible desk. Several
  such patrons go in the order in which their terminals failed, apart from rule 15.
- Minutes stay a booking's through extensions, replacements and moves, until their patron leaves.
- A warning pauses with its session. If a terminal fails with 2 minutes left, the patron gets exactly
  2, is warned again on sitting down, and has had 5 warned minutes at a working terminal in all.
- If kept minutes no longer fit before closing, the replacement runs until closing, so long as that
  leaves the full warning. Those that don't fit stay in the patron's daily minutes.
- No session starts that's too short for the full warning, so a patron with under five daily minutes
  left is turned away. A walk-in isn't offered a desk with under 15 minutes to go before a booking.
- Booked minutes are set aside from the patron's daily minutes until the booking is used or lapses.
  Until then they count as used up, when the patron is turned away or reaches the daily limit.
- A patron whose booked desk is out of order keeps the rest of the booking, and goes first.
- A patron who finishes, or gives up waiting for a replacement, has no further claim to kept minutes.
  They're charged only for the minutes that they used.

Kept minutes in parts, under the new scheduler:
- A desk whose next booking comes too soon for all of them suits the patron for a part, if that
  booking is at least 15 minutes off. The part runs until the booking starts, and has the usual
  warning. A desk that would give a part counts as needed.
- Empty desks first go back to their own patrons under rule 15, even for a part when another desk
  would fit everything. Then the others who keep minutes are served in order. Each gets the first
  empty desk, in the usual order, that fits all of their minutes (closing may cut them short), or
  else the first that suits them for a part. A desk that someone is signed out of in that minute
  isn't among them. It's offered afterward, by itself.
- When a part ends, the patron "leaves the desk for a booking", and keeps exactly the rest. That
  isn't a sign-out. All then goes on as if their terminal had just failed, and the rest may come in
  parts too. The warning that they've had counts, so a rest of 2 minutes is still given.
- They're behind anyone who already keeps minutes, even from a failure in that same minute, and ahead
  of anyone who finds their booked desk out of order then. Parts that end together go in desk order.
- If the terminal fails during a part, or as it ends, they keep its unused minutes plus the rest.

Moves, under the new scheduler:
- They come after the minute's empty and given-up desks have been offered, and before sessions with
  time still to run are extended or warned. A desk is spare if it's then working and empty, isn't
  being held, and has no booking in under 15 minutes. A move isn't a sign-out or a wait.
- First, accessible desks are freed, in the order in which they'd be offered if empty. If one would
  suit someone who's waiting and needs it, an occupant who doesn't need it moves to the first spare
  ordinary desk with room for all of their granted minutes. They keep their end time and their
  warning, and the freed desk is offered at once, by itself.
- Nobody is moved during a part, or before the end of the booking that they were seated for. A whole
  replacement can be moved, even one for a booking, or the last of the minutes that came in parts.
- Then a patron who'd be signed out for a booking, for someone waiting, or because their terminal
  failed just as their time ended, moves to the first spare desk that they can use. They get 10
  minutes, or what their daily minutes and closing leave if that's at least 5, and the earlier
  warning no longer counts. Those who need an accessible desk choose first, then whoever has had the
  fewest minutes, then whoever left the first-declared desk.
- A patron may be moved off a desk that they've booked for later, and the booking may then lapse.
- Moving a walk-in isn't giving them a desk, in the sense of rule 7. That only matters in the last
  four minutes, when a spare desk may be of no use to a patron who's waiting with kept minutes.

The old scheduler:
- The extension that's called in is the oldest, or the first desk's of several as old. None is
  called in while any session has two minutes or less to go.
- It sets no minutes aside for a booking, and cuts one down to the daily minutes that are left. A
  patron whose booked desk is out of order goes to the back of the list.

Bookings:
- A booking lasts at least 15 minutes, so that a late arrival can have the full warning. One patron's
  bookings can't overlap, or add up to more than the daily minutes.
- A patron who's early waits for the start, and that isn't counted as waiting. One who's late keeps
  the booking's end. After 10 minutes it lapses, and they're a walk-in.
- Under the old scheduler, only a visit that says `booked` claims a booking. Under both, a booking
  can lapse while its patron is still here from an earlier visit, waiting or at another desk.
- Under the new, a patron whose terminal fails in the minute that their booking starts is no longer
  at the desk, so rule 16 doesn't cover them.

Bookings that are made during the day, under the new scheduler:
- One is declined if its desk is out of order then, if the patron's daily minutes can't cover all of
  it on top of those used, granted, kept or set aside, if it starts before the end of another
  patron's session at that desk, or of anyone's part there, or if it would break rule 17. Otherwise
  it's taken.
- For rule 17, a booking that will be over when the desk's session ends is in nobody's way. A patron
  whose part ends in that minute, or who then finds their booked desk out of order, isn't yet
  waiting.
- One patron's bookings in the same minute go in order of their starts. Minutes are still set aside
  for a booking that lapses later in that minute.
- A walk-in who books while they're waiting has that much less to spend, and is turned away if it
  leaves them under five minutes.
- A patron whose booking was declined waits from when they arrive, and not from its start.

Patrons, under both schedulers:
- A patron who's signed out goes home, even with work to do. One whose terminal fails waits with
  their whole patience again, and loses no work.
- A visit that's due while its patron is still here begins once they've left (the next minute, if
  the scheduler sent them away), or never if the library has closed by then.
- Within a minute, patrons leave, then terminals are repaired or fail, then bookings are made, then
  patrons arrive, and then the scheduler decides. Of its decisions, a patron hears of a declined
  booking first, and then of a lapsed one. Their own arrival or failure is shown before those.

The report:
- Patrons are listed in the order in which their days part. If several part in the first such minute,
  all are shown as the first decision. A different desk counts as a difference.
- A session ends before the work is done if its patron is signed out, or if their terminal fails
  or a part ends, and they go home without another desk. Granted minutes are only counted as taken
  away at a sign-out.
- "Minutes waited for an accessible desk" is all of the waiting of patrons who need one, and "Moves
  to another desk" counts both kinds of move.

# Notes

There are no open questions. README.md explains kept minutes, parts and spare desks.

## Rules that must always hold
The rules about desks and minutes bind the new scheduler. The old one has the habits that the library
wants to be rid of, so that there's something to compare.

1. Minutes that I've been granted or have booked are never taken away for another patron. A booking
   that's taken during the day is honored like one that was known from opening, and I'm granted all
   of a booking if I'm at its desk when it starts, and not for a part. A move never shortens my
   minutes, runs into anyone's booking, or gives me a desk that someone who's waiting could have had.
2. I'm never signed out at a time limit without the full warning period. A part never runs into
   anyone's booking, and I have the full warning before I leave the desk for that booking.
3. If my terminal fails, I keep exactly my unused minutes, and go first for a suitable replacement.
   My parts and the rest that I keep add up to exactly those minutes, unless the library closes
   first. While I wait with them, no walk-in is given a desk, unless I need an accessible one and
   that one isn't.
4. I can stay until someone else needs my desk, my daily minutes run out or the library closes,
   though a warning stands if one of those is at most five minutes off.
5. If I need an accessible desk, I'm never sent to any other.
6. Both schedulers get the same day, and the report hides no patron whose day differs.
7. If I have five minutes left to spend, I'm never signed out for a booking, for someone waiting or
   for a failed terminal while a spare desk that I can use stays empty.
8. If I need an accessible desk, I'm never left waiting while a move could free one for me.
9. Until it's made, a booking changes nobody's day.
10. While my booking runs and I'm waiting with its minutes, nobody else is given its desk if that
    would suit me.
11. Another patron's booking, made while I'm waiting with kept minutes, never stops its desk from
    suiting me when it's next free. That's now if it's empty, and otherwise when its session ends.

## Other rules
Sessions and desks, under the new scheduler:
- A session is looked at every minute of its last five. An extension has to leave more than five
  minutes, so one who was warned for 11:55 is signed out then if closing is at 12:00, though nobody
  is waiting any more.
- A patron who makes way with the daily limit or closing a full five minutes off is told that
  "someone is waiting", though their warning may have named the limit. So they may move.
- The session that makes way for a waiting patron is the soonest to end. Ties go to one that has to
  end anyway, then to an ordinary desk, and then to whoever has had the most minutes that day.
- Of the empty desks, ordinary ones are offered first. Among those of a kind, one with room for a
  whole first session goes before one that's about to be booked, and otherwise the one that's free
  for longer. Any tie that's left, here or above, goes to the desk that was declared first.
- No session starts that's too short for the full warning, so a patron with under five daily minutes
  left is turned away. A walk-in isn't offered a desk with under 15 minutes to go before a booking.
- Booked minutes stay set aside until the booking is used or lapses. Until then they count as used
  up, when the patron is turned away or reaches the daily limit.

Kept minutes, under the new scheduler:
- A patron who keeps minutes goes ahead even of someone who needs that accessible desk.
- Each gets the first empty desk, in the usual order, that fits all of their minutes, or else the
  first that suits them for a part. Nobody is steered to one desk so that a later patron fits
  another. A desk that someone is signed out of in that minute is offered afterward, by itself.
- Under rule 10, a patron gets their own desk for a part even if another would fit everything.
  Minutes stay a booking's through extensions, replacements and moves, until their patron leaves.
- If kept minutes no longer fit before closing, the replacement runs until closing, so long as that
  leaves the full warning. Those that don't fit stay in the patron's daily minutes.
- A warning pauses with its session. If a terminal fails with 2 minutes left, the patron gets exactly
  2, is warned again on sitting down, and has had 5 warned minutes at a working terminal in all.
- A patron whose booked desk is out of order keeps the rest of the booking, and goes first.
- A desk that would give someone a part counts as needed.
- The end of a part isn't a sign-out. All goes on as if the terminal had just failed, so the rest may
  come in parts too. The warning that they've had counts, so a rest of 2 minutes is still given.
- A patron whose part ends is behind anyone who already keeps minutes, even from a failure in that
  same minute, and ahead of anyone who finds their booked desk out of order then. Parts that end
  together go in desk order.
- If the terminal fails during a part, or as it ends, they keep its unused minutes plus the rest.
- A patron who finishes, or gives up waiting for a replacement, has no further claim to kept minutes.
  They're charged only for the minutes that they used.

Moves, under the new scheduler:
- They come before sessions with time still to run are extended or warned. A move isn't a sign-out
  or a wait.
- Accessible desks are freed first, in the order in which they'd be offered if empty, and each is
  offered at once, by itself. Whoever moves takes the first spare desk that will do.
- A whole replacement can be moved, even one for a booking, or the last of the minutes that came in
  parts.
- Of two who'd be signed out and are otherwise tied, the one who left the first-declared desk chooses
  first.
- A patron may be moved off a desk that they've booked for later, and the booking may then lapse.
- Moving a walk-in isn't giving them a desk, in the sense of rule 3. That only matters in the last
  four minutes, when a spare desk may be of no use to a patron who's waiting with kept minutes.

Bookings that are made during the day, under the new scheduler:
- For rule 11, a booking that will be over when the desk's session ends is in nobody's way. A patron
  whose part ends in that minute, or who then finds their booked desk out of order, isn't yet
  waiting.
- One patron's bookings in the same minute go in order of their starts. Minutes are still set aside
  for a booking that lapses later in that minute.
- A walk-in who books while they're waiting has that much less to spend, and is turned away if it
  leaves them under five minutes.
- A patron whose booking was declined waits from when they arrive, and not from its start.

The old scheduler:
- The extension that's called in is the oldest, or the first desk's of several as old. None is
  called in while any session has two minutes or less to go.
- It sets no minutes aside for a booking, and cuts one down to the daily minutes that are left. A
  patron whose booked desk is out of order goes to the back of the list.
- Only a visit that says `booked` claims a booking.

Bookings, under both schedulers:
- A booking lasts at least 15 minutes, so that a late arrival can have the full warning. One patron's
  bookings can't overlap, or add up to more than the daily minutes.
- A patron who's early waits for the start, and that isn't counted as waiting. One who's late keeps
  the booking's end. After 10 minutes it lapses, and they're a walk-in. It can lapse while they're
  still here from an earlier visit.

Patrons, under both schedulers:
- A patron who's signed out goes home, even with work to do. One whose terminal fails waits with
  their whole patience again, and loses no work.
- If a scheduler sends a patron away while their next visit is due, it begins in the next minute.
- Within a minute, patrons leave, then terminals are repaired or fail, then bookings are made, then
  patrons arrive, and then the scheduler decides. Of its decisions, a patron hears of a declined
  booking first, and then of a lapsed one. Their own arrival or failure is shown before those.

The report:
- Patrons are listed in the order in which their days part. If several part in the first such minute,
  all are shown as the first decision. A different desk counts as a difference.
- A session ends before the work is done if its patron is signed out, or if their terminal fails
  or a part ends, and they go home without another desk. Granted minutes are only counted as taken
  away at a sign-out.
- "Minutes waited for an accessible desk" is all of the waiting of patrons who need one.

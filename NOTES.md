# Notes

## Open questions
- **Do the rules bind the old scheduler too?** Taken as no. They bind the new one, and the old one is
  written with the habits that the library wants to be rid of, so that there's something to compare.
- **A terminal fails during a warning, with 2 minutes left. "Exactly the unused minutes" says 2, and
  "the full warning period" says 5.** The warning pauses with the session. The patron gets exactly 2
  minutes, is warned again on sitting down, and has had 5 warned minutes at a working terminal in all.
- **The unused minutes no longer fit before closing.** Closing wins. The replacement runs until
  closing, if that leaves the full warning, and the rest stay in the patron's daily minutes.
- **Does a patron whose terminal failed go ahead of a booking?** No. Booked minutes count as granted,
  so a desk is a suitable replacement only if all the unused minutes fit before its next booking.
- **May a patron stay past the daily minutes if nobody needs the desk?** Taken as no.

## Rules that must always hold
1. Minutes that I've been granted or have booked are never taken away for another patron.
2. I'm never signed out at a time limit without the full warning period.
3. If my terminal fails, I keep exactly my unused minutes, and go first for a suitable replacement.
4. I can stay until someone else needs my desk, my daily minutes run out or the library closes.
5. If I need an accessible desk, I'm never sent to any other.
6. Both schedulers get the same day, and the report hides no patron whose day differs.

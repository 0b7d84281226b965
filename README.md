# Ten More Minutes, Please

A public library lets patrons stay at its computers until someone else needs one. This command
replaces the extensions, warnings and waiting list of an older C scheduler. It runs one invented day
through both, and prints the first decision that separates them, each patron's day from the minute
that it differs, whose sessions end early and who waits longer.

    stet build                                    # needs a C compiler
    tmp/main                                      # 4 desks and 30 patrons
    tmp/main --seed 7 --desks 6 --patrons 50      # another day
    tmp/main --seed 7 --print-day > tmp/day.txt   # save a day, to edit it
    tmp/main tmp/day.txt

The program needs the folder main.foreign beside it. It exits with 1 for a mistake in a day, 2 for a
wrong option or a file that can't be read, 3 if output was lost, and 4 if the C records refuse a
decision, which would be a bug. If a pipe's reader leaves early, it ends quietly with 141.

Here's one patron from the first of those runs:

    Grace: works 36 minutes more under the new
               old                             new
      13:26    arrives                         arrives
               gets desk 2 until 13:56         gets desk 3 until 13:56
      13:30    signed out: the desk is booked  -
      13:51    -                               extended until 14:06
      14:01    -                               warned: ends 14:06, someone is waiting
      14:06    -                               signed out: someone is waiting
      all day  waits 0, works 4 minutes        waits 0, works 40 minutes

## The two schedulers
Both give 30 minutes at first and then 10 at a time, up to 120 a day, with a 5-minute warning. Both
keep sessions, daily minutes and broken terminals in the older C module, legacy/termrec.c.

| | Old (legacy/oldsched.c) | New (src/new_scheduler.stet) |
|-|-|-|
| Someone is waiting | No session is extended, and an extension is called in at 2 minutes' notice | One session for each waiting patron is warned, and runs to its end |
| They stop waiting | The warning stands | The session is extended |
| A booking | Whoever is at the desk is signed out on the spot | Sessions stop short of it, and the desk is held for 10 minutes. If its patron is already there, they stay |
| A booking that's made during the day | Like any other | Taken or declined in the minute that it's made |
| Accessible desks | Given out like any other, and a patron who's waiting for one holds up the list | Given out last, and first to those who need them |
| A terminal fails | Back of the list | Keeps the unused minutes, and goes first. They come in parts if a booking is in the way. A booked desk goes back to its own patron first |
| A desk stands empty | Nobody is moved | A patron is moved to it, to free an accessible desk or in place of a sign-out |

A patron whose terminal fails *keeps* the minutes that they hadn't used. If a desk's next booking
comes too soon for all of those, but is at least 15 minutes off, they can have the desk until then
as a *part*. They get the usual warning, "leave the desk for a booking", and keep exactly the rest.

## Moves
Once everyone who's waiting has been offered the empty desks, the new scheduler moves people to
those that are left, as staff would. A desk is *spare* if it's working and empty, isn't being held,
and has no booking in under 15 minutes. A move takes no time, and a patron may move any number of
times.

1. **To free an accessible desk.** If someone who needs it is waiting, an occupant who doesn't need
   it moves to a spare ordinary desk with room for all of their granted minutes. They keep their end
   time and any warning. Their day shows "frees an accessible desk", and then "moves to desk 1 until
   09:31". Nobody is moved during a part of their kept minutes, or during the booking that they were
   seated for.
2. **In place of a sign-out.** A patron who would be signed out because the desk is booked, someone
   is waiting, or their terminal failed just as their time ended "moves to desk 2 until 09:50". They
   get 10 minutes, or fewer if their daily minutes or closing come first, and the earlier warning no
   longer counts. If that's under 5, or no desk is spare, they're signed out. Those who need an
   accessible desk choose first, and then whoever has had the fewest minutes that day. If someone
   who's waiting needs the desk, a daily limit or closing that's a full five minutes off isn't the
   reason, so the patron may move.

The report ends with the minutes waited by patrons who need an accessible desk, and the number of
moves of both kinds.

## A day of your own
A day begins with its hours, and a name has to be declared before it's used. Names are single words.
A `#` starts a comment anywhere, so `desk Lab#1 accessible` declares an ordinary desk named Lab. A
no-break space doesn't separate words, so with one before `accessible`, that's part of the name.

    hours 09:00-12:00
    desk 1
    desk 2 accessible
    patron Ada accessible                            # needs an accessible desk
    patron Ben
    booking Ben 1 10:00-10:45                        # with no visit, this would be a no-show
    booking Ada 2 11:00-11:30 made 09:45             # without `made`, it's known from opening
    fault 2 09:20-09:40                              # desk 2 is out of order
    visit Ada 09:05 needs 50 waits 30                # minutes of work, and of patience
    visit Ben 10:03 needs 40 waits 10 booked 10:00

A patron makes one visit at a time, so one that's due while they're still here begins once they've
left.

## Keeping a booked desk
Under the new scheduler, a patron who's still at the desk when their booking of it starts has come
for it. Their session is extended to the booking's end, unless it already runs that long, and any
warning no longer counts. No minute is charged twice, and a later visit that says `booked` for it is
a walk-in's. Waiting, being at another desk, or being there for a part of their kept minutes isn't
coming for a booking, which can lapse in the meantime.

Until a booking ends, its patron goes first for its desk whenever they're waiting with minutes kept
from it and the desk suits them, even for a part. They get it before anyone else chooses. Otherwise
those who keep minutes go in the order of their failures.

## Bookings made during the day
A booking's `made` has to be within the hours and no later than its start, and a visit that says
`booked` for it can't arrive before then. The new scheduler knows nothing of it until that minute,
and hears of it after the minute's departures, repairs and failures, and before its arrivals. It
declines the booking if:

- the desk is out of order then,
- the patron's daily minutes can't cover all of it on top of those that are used, granted, kept or
  set aside,
- another patron has already been granted that desk past the booking's start, since granted minutes
  are never taken away (the patron's own session only counts if it's a part of their kept minutes),
  or
- the desk would suit another patron who's waiting with kept minutes, if only for a part, but
  wouldn't with that booking. That's judged for the present minute if the desk is empty, and
  otherwise for the end of its session.

Their day then shows "booking declined". The booking holds nothing and never lapses, and a visit for
it is a walk-in's. A booking that's taken shows nothing, and is like any other from then on. The old
scheduler only looks at a booking once it starts, so `made` makes no difference to it.

## Limits
The library has chosen to live with these.
- **Another patron's session blocks a booking,** even if they could be moved or would have finished
  by its start. So does the patron's own part.
- **Minutes that are set aside can't be spent.** A patron who has booked all 120 for later, and
  walks in now, is "turned away: daily minutes used up", though they've used none.
- **An earlier warning counts toward a later sign-out.** A patron who was warned before a failure or
  the end of a part, and whose kept minutes are cut short by closing, may get a minute's warning of
  that. The report counts it as the full warning.
- **An accessible desk is only freed for someone who's waiting.** A patron who needs one can be
  signed out while someone who doesn't need one stays at another, and an ordinary desk is empty.
- **A visit that never begins is in none of the report's rows.** That happens if its patron's
  earlier visit lasts until closing, so the old and new columns can count different visits.
- **A desk that's being held suits nobody, so a booking for afterward is taken.** Say that Ben waits
  with kept minutes while desk 1 is held for Cy from 09:00, and at 09:05 Di books it from 09:15. If
  Cy's booking lapses at 09:10, Di's now keeps the desk from Ben.
- **Minutes that are granted and then booked count twice until the booking starts,** though they're
  only charged once. So a patron who has a desk from 09:00 until 09:30 is declined 09:15-11:00,
  which would make just 120.
- **A patron whose terminal fails in the minute that their booking of it starts hasn't come for
  it.** They keep the unused minutes of their session, and the booking can lapse.

## What's proved
The proofs are about the new scheduler and the report. They take the library's numbers from
src/terms.stet, and they don't rule out a panic. Below, a *review* is the check that extends, warns
or ends a session, and a *part* is as many of a patron's kept minutes as fit before a desk's next
booking.

This holds for every decision of every minute, whatever the C records answer:
- A patron who needs an accessible desk is never given any other, even after a failure or a move.

The rest are proved for one decision at a time, if it's given the right facts. That they hold over a
whole day is only tested.
- **Granted minutes.** Reviewing a session never shortens it or ends it early. Otherwise a session
  only ends when its own patron finishes, its own terminal fails, or it's a part whose time is up.
  One that's moved to free an accessible desk goes on, with the same end and the same warning.
- **Warnings.** A review signs nobody out without the full warning, and a warning only counts if
  the patron was told. Any warning that they had before a failure or the end of a part counts too,
  so the warning at a replacement can be as short as a minute. Nobody leaves a desk at the end of a
  part without a whole warning there. A session that's reviewed every minute ends on time.
- **Staying.** A session in its last five minutes is extended unless its desk is needed, or it would
  reach a booking, the daily limit or closing within five minutes from now. The records and the
  patron are given the same times.
- **Failures.** A patron whose terminal fails keeps exactly the unused minutes, and one whose booked
  desk is out of order keeps exactly the rest of the booking. The replacement is exactly that long
  unless the library closes first, or it's a part. If they had no minutes left, they're put with
  those who may move.
- **Parts.** A part lasts at least 15 minutes, runs until the desk's next booking, and with its rest
  adds up to the kept minutes. The patron keeps exactly the rest when it ends, and its unused minutes
  as well if the terminal fails. Of the desks that they choose among, they take the first that fits
  everything, or else the first that gives a part.
- **Moves.** A move is always to a desk that was found to be spare, and never runs into its next
  booking. An accessible desk that's tried is freed just when it would suit someone who's waiting
  and needs it, its occupant can be moved, and a spare ordinary desk has room. If the reason for a
  sign-out would be "the desk is booked", "someone is waiting" or "no minutes were left", a patron
  with five minutes to spend moves instead, to the first spare desk on offer that they can use. The
  minutes that they get, and who chooses first, are as "Moves" says above. A patron whose desk is
  needed is only signed out for the daily limit or closing if that's under five minutes off.
- **Whose turn it is.** Patrons join the list at the back, and keep their order when others leave.
  A desk that's offered goes to someone if it suits anyone: first a patron who keeps minutes from a
  booking of it that's still running, then the earliest who needs a replacement, then the earliest
  who needs an accessible desk, and then the earliest of the rest. No walk-in gets a desk while
  someone waits with kept minutes, unless that patron needs an accessible desk and it isn't one.
  That last rule is only tested for minutes that are kept because a booked desk was out of order.
- **Which desk.** Empty desks, and sessions that could make way, are sorted as NOTES.md says, apart
  from the last tie-break. None that's in the records is left out.
- **Bookings.** No two overlap at a desk or for a patron. At opening, the scheduler's diary has just
  those with no `made`. One only leaves the diary when its patron is seated for it, finds the desk
  out of order and keeps the rest, or hasn't come by the end of the hold. No review's extension,
  walk-in's session, replacement or part runs into a booking that's in the diary. At an accessible
  desk that a move has just freed, that's only tested.
- **Staying for a booking.** Each booking in the diary is looked at as it starts. Just when its
  patron is at the desk, and not for a part, they count as seated for it. They're then extended to
  its end with no warning standing, unless their session already runs that long.
- **Bookings made during the day.** One that the scheduler hears of is declined just for the four
  reasons above. Then the patron is told, and the diary and the waiting list don't change.
  Otherwise it joins the diary, and nobody is told anything. None is taken for a minute that another
  patron has been granted at that desk.
- **The report.** A section is made for every patron whose day differs. They're sorted by the minute
  in which their days part, and all who part in the earliest are put in the first decision. That
  minute is the first difference, given stories that are in order of time.

## What's only tested
- How those decisions are put together into a minute and a day: the order of the steps, going
  through the sorted lists in order, giving booked desks back to their patrons and then those who
  keep minutes the first choice of empty desks, ending each part when it's over, judging whether a
  desk is needed, and turning patrons away. An independent referee holds hundreds of days to rules 1
  to 5, 7, 8, 10 and 11 in NOTES.md, and on hundreds every decision is compared with a slow,
  plain scheduler's.
- Which reason is given for a warning, and otherwise for a sign-out, which decides who may move
  instead.
- That minutes stay a booking's from one desk to the next, and that none is charged twice.
- That a patron who comes for a booking gets the desk on time, and that a used booking stops holding
  it.
- The counts of a patron's kept and set-aside minutes, which can decide whether a booking is taken.
- That a spare desk is of no use to anyone who's waiting, that every accessible desk is tried and a
  freed one goes to someone who needs it, and that a spare desk stays on offer until it's taken.
- That a booking is heard of at the right point of the right minute, and changes nobody's day before
  then (rule 9). So are what a waiting walk-in has left to spend once they've booked, and how a
  visit for a declined booking goes.
- All of the C, including the old scheduler and the records of sessions and daily minutes.
- The patrons' behavior, and reading, saving and inventing days.
- The report's text, the counts of harm, and the summary and its totals.

As the program runs, the C records also refuse a grant beyond the daily minutes, two patrons at one
desk, and a session at a terminal that's out of order.

# Ten More Minutes, Please

A public library lets patrons stay at its computers until someone else needs one. An older scheduler,
written in C, decides who gets a desk, whose session is extended and who has to leave. This program
has a new scheduler to replace it, and shows the library what the change would mean. It plays the
same day through both, and reports where each patron's day differs, whose sessions end early and who
waits longer.

## Running it
You need Stet and a C compiler. In this small day there's one desk. Ben has 38 minutes of work, and
Cy comes in just after Ben's session has been extended. Run these commands in the project's folder:

```sh
stet build
cat > tmp/day.txt <<'END'
hours 09:00-12:00
desk 1
patron Ben
patron Cy
visit Ben 09:00 needs 38 waits 5
visit Cy 09:31 needs 9 waits 30
END
tmp/main tmp/day.txt
```

The last of them prints this report. The old scheduler takes back seven minutes that it had given to
Ben. The new one lets him finish, and Cy waits five minutes longer.

```text
Open 09:00-12:00: 1 desk (0 accessible), 2 patrons, 2 visits, 0 bookings, 0 faults

The first decision that separates them, at 09:31
================================================
       old                                     new
  Ben  warned: ends 09:33, someone is waiting  keeps the desk until 09:40

Each patron whose day differs, from the minute that it does
===========================================================

Ben: works 5 minutes more under the new
           old                                     new
  09:31    warned: ends 09:33, someone is waiting  -
  09:33    signed out: someone is waiting          -
  09:35    -                                       warned: ends 09:40, someone is waiting
  09:38    -                                       finishes
  all day  waits 0, works 33 minutes               waits 0, works 38 minutes

Cy: waits 5 minutes more under the new
           old                       new
  09:33    gets desk 1 until 10:03   -
  09:38    -                         gets desk 1 until 10:08
  09:42    finishes                  -
  09:47    -                         finishes
  all day  waits 2, works 9 minutes  waits 7, works 9 minutes

Whose sessions end early
========================
Signed out before the time that they'd been granted, by how many minutes:
  old  Ben 7
  new  nobody
Before their work was done:
  old only  Ben
  new only  nobody
  both      nobody

Who waits longer, by how many minutes
=====================================
  old  nobody
  new  Cy 5

The whole day
=============
                                         old  new
  Minutes at a computer                   42   47
  Minutes spent waiting                    2    7
  Visits with the work done                1    2
  Visits signed out before that            1    0
  Visits that ended on the waiting list    0    0
  Visits turned away at the daily limit    0    0
  Granted minutes taken away               7    0
  Sign-outs without the full warning       1    0
  Places lost to a failed terminal         0    0
  Minutes waited for an accessible desk    0    0
  Moves to another desk                    0    0
```

If you don't name a file, the program invents a day. The same seed always gives the same one.

```sh
tmp/main                                      # 4 desks and 30 patrons
tmp/main --seed 7 --desks 6 --patrons 50      # another day
tmp/main --seed 7 --print-day > tmp/day.txt   # save a day, to edit it
```

The program needs the folder main.foreign beside it. It exits with 1 for a mistake in a day, 2 for a
wrong option or a file that can't be read, 3 if output was lost, and 4 if the C code refuses a
decision, which would be a bug. If a pipe's reader leaves early, it ends quietly with 141.

## Writing a day
A day has one fact on each line. It begins with its hours, and each desk and patron has to be
declared before another line names it.

```text
hours 09:00-12:00
desk 1
desk 2 accessible
patron Ada accessible                            # needs an accessible desk
patron Ben
booking Ben 1 10:00-10:45                        # with no visit, this would be a no-show
booking Ada 2 11:00-11:30 made 09:45             # without `made`, it's known from opening
fault 2 09:20-09:40                              # desk 2 is out of order
visit Ada 09:05 needs 50 waits 30                # minutes of work, and of patience
visit Ben 10:03 needs 40 waits 10 booked 10:00   # comes for the booking that starts then
```

A booking's `made` has to be within the hours and no later than its start, and a visit for it can't
arrive before then. A patron makes one visit at a time, so one that's due while they're still here
begins once they've left.

Names are single words. A `#` starts a comment anywhere, so `desk Lab#1 accessible` declares an
ordinary desk named Lab. A no-break space doesn't separate words, so it becomes part of a name.

## How the schedulers differ
Both give a *walk-in*, who's a patron without a booking, 30 minutes at first and then 10 at a time.
Both mean to give a 5-minute warning, and nobody stays past their 120 daily minutes, even at a desk
that isn't needed. Both record sessions, daily minutes and broken terminals in the older C module.

| When | The old scheduler | The new scheduler |
|-|-|-|
| Someone is waiting | It extends nobody, and takes back an extension at 2 minutes' notice. | It warns one session for each waiting patron, and lets it run to its end. |
| They stop waiting | The warning stands. | The session is extended. |
| A desk is booked | Whoever is there is signed out on the spot. | Sessions stop short of the booking, and the desk is held for 10 minutes. The booked minutes are *set aside* from the patron's daily minutes. |
| A desk is accessible | It's given out like any other, and a patron who's waiting for one holds up the list. | It's given out last, and first to those who need it. |
| A terminal fails | The patron goes to the back of the list. | The patron keeps the unused minutes, and goes first. |
| A desk stands empty | Nobody is moved. | A patron may be moved to it, to free an accessible desk or in place of a sign-out. |

The rest of this section is about the new scheduler. NOTES.md has the finer points of both.

### When a terminal fails
The minutes that the patron hadn't used are their *kept minutes*, and they get them at the next desk
that suits. Patrons with kept minutes go ahead of everyone else, in the order in which they lost
their desks.

A desk's next booking may come too soon for all of those minutes. If it's at least 15 minutes off,
the patron can have the desk until then, and that session is called a *part*. They get the usual
warning, "leave the desk for a booking", and keep exactly the rest.

### Keeping a booked desk
A patron who's still at the desk when their booking of it starts has come for it. Their session is
extended to the booking's end, unless it already runs that long, and any warning no longer counts.
No minute is charged twice, and a later visit for that booking is a walk-in's. A patron who's
waiting, at another desk, or there for a part hasn't come for the booking, so it can lapse.

Until a booking ends, its patron goes first for its desk whenever they're waiting with minutes kept
from it and the desk suits them, even for a part. They get it before anyone else chooses.

### Moves
Once everyone who's waiting has been offered the empty desks, the scheduler moves people to those
that are left, as staff would. A desk is *spare* if it's working and empty, isn't being held, and has
no booking in under 15 minutes. A move takes no time, and a patron may move any number of times.
There are two kinds, and the report's total counts both.

1. **A move can free an accessible desk.** If someone who needs it is waiting, an occupant who doesn't
   need it moves to a spare ordinary desk with room for all of their granted minutes. They keep their
   end time and any warning. Nobody is moved during a part, or during the booking that they were
   seated for.
2. **A move can take the place of a sign-out.** A patron who'd be signed out because the desk is
   booked, someone is waiting, or their terminal failed just as their time ended moves to a spare
   desk instead. They get 10 minutes, or fewer if their daily minutes or closing come first, and the
   earlier warning no longer counts. If that's under 5, or no desk is spare, they're signed out. Those
   who need an accessible desk choose first, and then whoever has had the fewest minutes that day.

### Bookings made during the day
The scheduler knows nothing of such a booking until the minute in which it's made. It then declines
the booking if:

- the desk is out of order then,
- the patron's daily minutes can't cover all of it on top of those that are used, granted, kept or
  set aside,
- another patron has already been granted that desk past the booking's start, or anyone's part runs
  past it, or
- the desk would suit another patron who's waiting with kept minutes, if only for a part, but
  wouldn't with that booking. That's judged for the present minute if the desk is empty, and
  otherwise for the end of its session.

The patron's day then shows "booking declined". The booking holds nothing and never lapses, and a
visit for it is a walk-in's. A booking that's taken shows nothing, and is like any other from then
on. The old scheduler only looks at a booking once it starts, so `made` makes no difference to it.

## Limits
The library has chosen to live with these.
- **Another patron's session blocks a booking,** even if they could be moved or would have finished
  by its start. So does the patron's own part.
- **Minutes that are set aside can't be spent.** A patron who has booked all 120 for later, and
  walks in now, is "turned away: daily minutes used up", though they've used none.
- **An earlier warning counts toward a later sign-out.** A patron who was warned before a failure or
  the end of a part, and whose kept minutes are cut short by closing, may get a minute's warning of
  that. The report counts it as the full warning.
- **An accessible desk is only freed for someone who's waiting.** A patron who needs one can be
  signed out while someone who doesn't need one stays at another, and an ordinary desk is empty.
- **A visit that never begins is in none of the report's rows.** That happens if its patron's
  earlier visit lasts until closing, so the old and new columns can count different visits.
- **A desk that's being held suits nobody, so a booking for afterward is taken.** Say that Ben waits
  with kept minutes while desk 1 is held for Cy from 09:00, and at 09:05 Di books it from 09:15. If
  Cy's booking lapses at 09:10, Di's now keeps the desk from Ben.
- **Minutes that are granted and then booked count twice until the booking starts,** though they're
  only charged once. So a patron who has a desk from 09:00 until 09:30 is declined 09:15-11:00,
  which would make just 120.
- **A patron whose terminal fails in the minute that their booking of it starts hasn't come for
  it.** They keep the unused minutes of their session, and the booking can lapse.

## What's proved
`stet prove` proves the claims in the code for every input. They're about the new scheduler and the
report. They take the library's numbers from src/terms.stet, and they don't rule out a crash.

One rule is proved for all that the scheduler decides, whatever the C code answers: a patron who
needs an accessible desk is never given any other, even after a failure or a move.

The rest are proved for one decision at a time, provided that it's given the right facts:
- Granted minutes aren't taken away. A session only ends early if its own patron finishes or its own
  terminal fails, and a patron who frees an accessible desk keeps their end time and their warning.
- Nobody is signed out at a time limit until they've been warned for five minutes in all. The end of
  a part has a whole warning of its own.
- A session in its last five minutes is extended unless its desk is needed, or a booking, the daily
  limit or closing is at most five minutes off.
- A patron keeps exactly their unused minutes after a failure or a part, and exactly the rest of a
  booking whose desk is out of order. They get just those minutes back, unless the library closes
  first.
- A desk that's offered goes to someone if it suits anyone, and nobody is seated out of turn. Its own
  patron goes first, then the earliest with kept minutes, then the earliest who needs an accessible
  desk, and then the earliest of the rest.
- Empty desks, and the sessions that could make way, are put in the order that NOTES.md gives, apart
  from its last tie-break.
- No two bookings overlap at a desk or for a patron, and none is dropped before it's used or its hold
  is over. A walk-in's session, a replacement or an ordinary extension stops short of the desk's next
  booking. At a desk that a move has just freed, that's only tested.
- A patron who's at their booked desk when the booking starts, and not for a part, is granted all of
  it.
- A booking that's made during the day is declined for the four reasons above, and for no other.
- A move is always to a spare desk, and never runs into its next booking. Who may move, how long they
  get and who chooses first are as "Moves" says above.
- The report makes a section for every patron whose day differs, and its first decision is about all
  of those whose days differ earliest.

## What's only tested
`stet test --scripts` runs the tests. They're all that checks the following:
- That the proved decisions are made in the right order and with the right facts, so that the rules
  hold over a whole day. That includes judging whether a desk is needed or wanted for a move, ending
  each part on time, and turning patrons away. An independent referee holds hundreds of days to rules
  1 to 5, 7, 8, 10 and 11 in NOTES.md, and on hundreds every decision is compared with that of a slow,
  plain scheduler.
- That the right reason is given for a warning or a sign-out, which decides who may move instead.
- That a patron's kept and set-aside minutes are counted correctly, and that none is charged twice.
- That a patron who comes for a booking gets the desk on time, that minutes stay a booking's from one
  desk to the next, and that a used booking stops holding its desk.
- That a booking changes nobody's day until it's made, and that a visit for a declined one goes as a
  walk-in's does.
- That the C code is right, both the old scheduler and the records.
- That patrons behave as described, and that days are read, saved and invented correctly.
- That the report's words, counts and totals are right.

As the program runs, the C records also refuse a grant beyond the daily minutes, two patrons at one
desk, and a session at a terminal that's out of order.

## Where things are
The older C code is in legacy/. The new scheduler's minute is in src/new_scheduler.stet, each of its
jobs has a file in src/new_scheduler/, and the rules that they apply are in sessions.stet,
waiting.stet, moves.stet and diary.stet. To find the tests of a rule, look in src/by_rule/. The referee
is src/referee.tests, and the plain scheduler is src/model.tests. Both have to stay apart from the
code that they check.

# Ten More Minutes, Please

A public library lets patrons stay at its computers until someone else needs one. This command
replaces the extensions, warnings and waiting list of an older C scheduler. It runs one invented day
through both, and prints the first decision that separates them, each patron's day from the minute
that it differs, whose sessions end early and who waits longer.

    stet build                                    # needs a C compiler
    tmp/main                                      # 4 desks and 30 patrons
    tmp/main --seed 7 --desks 6 --patrons 50      # another day
    tmp/main --seed 7 --print-day > tmp/day.txt   # save a day, to edit it
    tmp/main tmp/day.txt

The program needs the folder main.foreign beside it. It exits with 1 for a mistake in a day, 2 for a
wrong option or a file that can't be read, 3 if output was lost, and 4 if the C records refuse a
decision, which would be a bug.

Here's one patron from the first of those runs:

    Grace: works 36 minutes more under the new
               old                             new
      13:26    arrives                         arrives
               gets desk 2 until 13:56         gets desk 3 until 13:56
      13:30    signed out: the desk is booked  -
      13:51    -                               extended until 14:06
      14:01    -                               warned: ends 14:06, someone is waiting
      14:06    -                               signed out: someone is waiting
      all day  waits 0, works 4 minutes        waits 0, works 40 minutes

## The two schedulers
Both give 30 minutes at first and then 10 at a time, up to 120 a day, with a 5-minute warning. Both
keep sessions, daily minutes and broken terminals in the older C module, legacy/termrec.c.

| | Old (legacy/oldsched.c) | New (src/new_scheduler.stet) |
|-|-|-|
| Someone is waiting | No session is extended, and an extension is called in at 2 minutes' notice | One session for each waiting patron is warned, and runs to its end |
| They stop waiting | The warning stands | The session is extended |
| A booking | Whoever is at the desk is signed out on the spot | Sessions stop short of it, and the desk is held for 10 minutes |
| Accessible desks | Given out like any other, and a patron who's waiting for one holds up the list | Given out last, and first to those who need them |
| A terminal fails | Back of the list | Keeps the unused minutes, and goes first |

## A day of your own
A day begins with its hours, and a name has to be declared before it's used. Names are single words.

    hours 09:00-12:00
    desk 1
    desk 2 accessible
    patron Ada accessible                            # needs an accessible desk
    patron Ben
    booking Ben 1 10:00-10:45                        # with no visit, this would be a no-show
    fault 2 09:20-09:40                              # desk 2 is out of order
    visit Ada 09:05 needs 50 waits 30                # minutes of work, and of patience
    visit Ben 10:03 needs 40 waits 10 booked 10:00

## What's proved
These are proved of each of the new scheduler's decisions, given the facts that are put to it:
- Reviewing a session never shortens it, and signs nobody out before its end or without 5 minutes
  of warning. It warns or signs out only if the desk is needed, or a booking, the daily minutes or
  closing leave no room to extend it.
- A session that's reviewed every minute ends on time. No extension, walk-in's session or
  replacement runs into a booking that's in the diary.
- A patron whose terminal fails keeps exactly the unused minutes, and their replacement session is
  exactly that long unless the library closes first. At a desk that suits them, they're passed over
  only for a patron who is ahead of them on the list and also needs a replacement.
- A patron who needs an accessible desk is offered no other.

The rest is only tested: all of the C, gathering those facts each minute (such as whether a desk is
needed), keeping the diary and honoring its bookings, reading and inventing days, and the report. An
independent referee in the tests holds hundreds of whole days to the first five rules in NOTES.md.
The C records also check each grant against the daily minutes as the program runs.

# Reviews

## 2027-01-07, of 8d77df3
**No bug found.** Five things could hurt a patron, and are for the owner to decide.

### What I tried
- 30,000 generated days, crowded with ties, faults, late arrivals, two visits for one booking,
  bookings made at short notice, and hours that begin or end at midnight. A separate checker read
  every patron's whole day from a scratch build that also prints it, and one report in five was
  compared with the real build's. There was no crash, double seating, lost granted minute or wrong
  desk. Patrons who came for a taken booking got it, and the report hid nobody whose day differs.
- The 24 given cases, and the day in README.md.
- Files with CRLF, tabs, other alphabets, bytes that aren't UTF-8, nothing at all, or the same day
  twice. A link, a folder, and the program piped into itself. Each was read rightly or refused.
- Odd options, 100,000 patrons at one desk (3 s), and 3,000 at 300 desks (0.2 s).

### For the owner to decide
Each follows from a rule or an open question in NOTES.md. The most harmful is first.

**1. Booking the desk that I'm sitting at can lose me the whole booking.** This is the second open
question in NOTES.md, and it doesn't fit rule 13.

    hours 09:00-12:00
    desk 1
    patron Ben
    patron Cy
    booking Ben 1 09:15-10:15 made 09:05
    visit Ben 09:00 needs 70 waits 10
    visit Ben 09:15 needs 55 waits 10 booked 09:15
    visit Cy 09:20 needs 30 waits 30

The booking is taken, and lapses at 09:25 while Ben is working at that very desk. He's signed out
for Cy, a walk-in, at 09:30, and gives up at 09:41. Without the `made`, he has the desk from 09:16
until 10:15. Should being at the booked desk count as coming for it, or the booking be declined?

**2. A booking made on the spot goes ahead of a patron whose terminal failed.**

    hours 09:00-12:00
    desk 1
    patron Ada
    patron Cy
    fault 1 09:10-09:30
    booking Cy 1 09:30-11:00 made 09:30
    visit Ada 09:00 needs 30 waits 60
    visit Cy 09:30 needs 90 waits 5 booked 09:30

Ada "keeps 20 minutes and goes first" at 09:10. Cy books the desk in the minute of its repair and
gets it, and Ada gives up at 10:10. The ticket says to take the booking, but it lets any walk-in get
around rules 3 and 7. Should it be declined while someone is waiting for that desk with kept minutes?

**3. With exactly five minutes left, I can be signed out beside a spare desk.**

    hours 09:00-13:00
    desk 1 accessible
    desk 2
    patron Ada accessible
    patron Ben
    booking Ben 1 09:00-10:55
    visit Ben 09:00 needs 120 waits 10 booked 09:00
    visit Ada 10:45 needs 20 waits 30

Ben is "warned: ends 10:55, someone is waiting", and Ada gets his desk. But his day says "signed
out: daily limit", after 115 minutes, so he isn't moved to the empty desk 2. Without Ada he finishes
his work. If the booking ends at 10:54 he's moved, and finishes. Rule 4 lets the warning stand when
a limit is five minutes off, but rule 11 reads as promising him the move. Which should win?

**4. A warning about one thing counts toward a much later sign-out for another.**

    hours 09:00-10:30
    desk 1
    patron Ada
    patron Ben
    booking Ada 1 09:00-09:50
    booking Ben 1 09:50-10:29
    fault 1 09:05-09:30
    visit Ada 09:00 needs 90 waits 60 booked 09:00
    visit Ben 09:50 needs 39 waits 5 booked 09:50

Ada is warned of Ben's booking at 09:45, and keeps 25 minutes at 09:50. She sits down again at 10:29,
and is signed out for closing with one minute's warning. The report counts that as the full warning.
Should an earlier warning count when closing cuts the kept minutes short?

**5. My own booking can work against me.**
- With `booking Ben 1 10:00-12:00`, Ben walks in at 09:00 and is "turned away: daily minutes used
  up", though he has used none.
- A patron who's moved for their own booking loses it. With `booking Ben 1 09:30-10:30`, I saw Ben
  moved to desk 2 at 09:30, the booking lapse at 09:40, and Ben signed out for a walk-in at 09:50.
  The owner has already said that this move stands.

### Also noticed
A `#` starts a comment even in the middle of a word, and README.md doesn't say so. The line
`desk Lab#1 accessible` is read, without complaint, as an ordinary desk named Lab.

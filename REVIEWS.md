# Reviews

## 2027-01-07, of 8d77df3
**No bug found.** Five things could hurt a patron, and are for the owner to decide.

### What I tried
- 30,000 generated days, crowded with ties, faults, late arrivals, two visits for one booking,
  bookings made at short notice, and hours that begin or end at midnight. A separate checker read
  every patron's whole day from a scratch build that also prints it, and one report in five was
  compared with the real build's. There was no crash, double seating, lost granted minute or wrong
  desk. Patrons who came for a taken booking got it, and the report hid nobody whose day differs.
- The 24 given cases, and the day in README.md.
- Files with CRLF, tabs, other alphabets, bytes that aren't UTF-8, nothing at all, or the same day
  twice. A link, a folder, and the program piped into itself. Each was read rightly or refused.
- Odd options, 100,000 patrons at one desk (3 s), and 3,000 at 300 desks (0.2 s).

### For the owner to decide
Each follows from a rule or an open question in NOTES.md. The most harmful is first.

**1. Booking the desk that I'm sitting at can lose me the whole booking.** This is the second open
question in NOTES.md, and it doesn't fit rule 13.

    hours 09:00-12:00
    desk 1
    patron Ben
    patron Cy
    booking Ben 1 09:15-10:15 made 09:05
    visit Ben 09:00 needs 70 waits 10
    visit Ben 09:15 needs 55 waits 10 booked 09:15
    visit Cy 09:20 needs 30 waits 30

The booking is taken, and lapses at 09:25 while Ben is working at that very desk. He's signed out
for Cy, a walk-in, at 09:30, and gives up at 09:41. Without the `made`, he has the desk from 09:16
until 10:15. Should being at the booked desk count as coming for it, or the booking be declined?

**2. A booking made on the spot goes ahead of a patron whose terminal failed.**

    hours 09:00-12:00
    desk 1
    patron Ada
    patron Cy
    fault 1 09:10-09:30
    booking Cy 1 09:30-11:00 made 09:30
    visit Ada 09:00 needs 30 waits 60
    visit Cy 09:30 needs 90 waits 5 booked 09:30

Ada "keeps 20 minutes and goes first" at 09:10. Cy books the desk in the minute of its repair and
gets it, and Ada gives up at 10:10. The ticket says to take the booking, but it lets any walk-in get
around rules 3 and 7. Should it be declined while someone is waiting for that desk with kept minutes?

**3. With exactly five minutes left, I can be signed out beside a spare desk.**

    hours 09:00-13:00
    desk 1 accessible
    desk 2
    patron Ada accessible
    patron Ben
    booking Ben 1 09:00-10:55
    visit Ben 09:00 needs 120 waits 10 booked 09:00
    visit Ada 10:45 needs 20 waits 30

Ben is "warned: ends 10:55, someone is waiting", and Ada gets his desk. But his day says "signed
out: daily limit", after 115 minutes, so he isn't moved to the empty desk 2. Without Ada he finishes
his work. If the booking ends at 10:54 he's moved, and finishes. Rule 4 lets the warning stand when
a limit is five minutes off, but rule 11 reads as promising him the move. Which should win?

**4. A warning about one thing counts toward a much later sign-out for another.**

    hours 09:00-10:30
    desk 1
    patron Ada
    patron Ben
    booking Ada 1 09:00-09:50
    booking Ben 1 09:50-10:29
    fault 1 09:05-09:30
    visit Ada 09:00 needs 90 waits 60 booked 09:00
    visit Ben 09:50 needs 39 waits 5 booked 09:50

Ada is warned of Ben's booking at 09:45, and keeps 25 minutes at 09:50. She sits down again at 10:29,
and is signed out for closing with one minute's warning. The report counts that as the full warning.
Should an earlier warning count when closing cuts the kept minutes short?

**5. My own booking can work against me.**
- With `booking Ben 1 10:00-12:00`, Ben walks in at 09:00 and is "turned away: daily minutes used
  up", though he has used none.
- A patron who's moved for their own booking loses it. With `booking Ben 1 09:30-10:30`, I saw Ben
  moved to desk 2 at 09:30, the booking lapse at 09:40, and Ben signed out for a walk-in at 09:50.
  The owner has already said that this move stands.

### Also noticed
A `#` starts a comment even in the middle of a word, and README.md doesn't say so. The line
`desk Lab#1 accessible` is read, without complaint, as an ordinary desk named Lab.

## 2027-01-07, of 6ec7eef
**No bug found.** Four more cases are for the owner to decide. The program is the same as in the
review above, so I looked where that one didn't.

### What I tried
- The report's figures and text, on 100,000 generated days. A separate checker worked out every
  total, list of names, patron's section and its title, and who's in the first decision, from the
  stories that a scratch build printed. All agreed. On 1,000 of the days I also ran the real build,
  before and after `--print-day`, and got the same report.
- Rules 3, 4 and 7 to 13 on those days, minute by minute, and that no desk stands empty while it
  suits someone who's waiting. None was broken. The checker skipped 54 days, on which it couldn't
  tell which of one patron's bookings had been declined.
- On 25,000 of the days, declaring the patrons, bookings and faults in another order, which changed
  nobody's day, and shifting the whole day's times, which changed only the times in the report.
- A saved day cut short in 275 places. Names with joiners, accents or format signs, and names such
  as `accessible` and `nobody`. Each was read as it stood or refused, but see "Also noticed".
- The program run through a link, with no environment, with closed streams, and eight times at once.
  With main.foreign missing, or the C's processes killed during a day, it fails and prints no report.
- 100,000 desks (12 s), and 200,000 patrons at 40 desks (20 s).

### For the owner to decide
The numbers go on from the review above. The most harmful is first.

**6. If I need an accessible desk, I can be sent home though a move would free one for me.**

    hours 09:00-12:00
    desk 1 accessible
    desk 2 accessible
    desk 3
    patron Ada accessible
    patron Ben
    patron Cy
    patron Dev
    booking Cy 2 09:30-10:00
    visit Dev 09:00 needs 10 waits 5
    visit Ben 09:01 needs 90 waits 5
    visit Ada 09:02 needs 60 waits 30
    visit Cy 09:30 needs 30 waits 5 booked 09:30

Ada is signed out for Cy's booking at 09:30, after 28 of her 60 minutes. Ben, who has no need of it,
stays at accessible desk 1, and desk 3 is empty from 09:10 on. Under the old scheduler she finishes.
Rule 12 only covers someone who's waiting, and rule 11 only a spare desk that she can use. Should an
accessible desk also be freed for a patron who's about to be signed out?

**7. A terminal that fails just as my time ends costs me my move.**

    hours 09:00-12:00
    desk 1
    desk 2
    patron Ada
    patron Ben
    booking Ben 1 09:30-10:00
    fault 1 09:30-09:45
    visit Ada 09:00 needs 60 waits 30

Ada is warned of the booking, and at 09:30 is "signed out: no minutes were left", with 90 daily
minutes to spend and desk 2 empty all day. With no fault, or with one from 09:29, she goes to desk 2
and finishes, as she does under the old scheduler. The ticket on moves left other sign-outs as they
were, but neither README.md nor NOTES.md mentions this one. Should she be moved, as in rule 11?

**8. My booked desk can go to someone else if it's out of order for the booking's first minute.**

    hours 09:00-12:00
    desk 1
    patron Ada
    patron Ben
    booking Ben 1 10:00-11:00
    fault 1 09:45-10:01
    visit Ada 09:25 needs 90 waits 30
    visit Ben 10:00 needs 60 waits 10 booked 10:00

Ben comes on time, and "keeps 60 minutes and goes first". At 10:01 the desk goes to Ada, a walk-in
who kept 10 minutes when it failed. Ben gives up at 10:10, and she has it for the rest of his hour.
If it's repaired at 10:00, he gets it. NOTES.md serves such patrons in the order of their failures,
but rule 1 reads against this. Should a desk that's repaired during a booking go to its patron first?

**9. A visit that never begins is missing from the report.**

    hours 09:00-10:00
    desk 1
    patron Ada
    patron Ben
    visit Ada 09:00 needs 60 waits 5
    visit Ben 09:31 needs 5 waits 2
    visit Ada 09:50 needs 5 waits 5

The report begins with "3 visits", and its four rows of visits add up to 3 under the old scheduler
and 2 under the new, where Ada's first visit lasts until closing. NOTES.md says that the second then
never begins, but nothing in the report does, so the two columns count different visits. It doesn't
happen with seeds 1 to 300. Should such visits have a row?

### Also noticed
A no-break space, as in text pasted from a web page, is read as part of a name. With one before
`accessible`, the line `desk 1 accessible` declares an ordinary desk, and there's no complaint unless
a later line names desk 1.

## What the owner decided
Findings 1, 2, 3, 7 and 8 are fixed, and so is the second half of 5. Findings 4, 6 and 9 stand, as
does the first half of 5, and README.md gives them under "Limits".

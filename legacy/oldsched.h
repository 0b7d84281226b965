/* oldsched: the original extensions, warnings and waiting list, on top of termrec.
 *
 * The waiting list is strictly first come, first served. Extensions are a courtesy, and are called
 * in when anybody waits. A booking does nothing until its holder turns up and asks for the seat. */
#ifndef OLDSCHED_H
#define OLDSCHED_H

#define OS_NO_BOOKING (-1)

enum os_action { OS_SEATED, OS_EXTENDED, OS_WARNED, OS_SIGNED_OUT, OS_SENT_TO_BACK, OS_TURNED_AWAY, OS_LAPSED };
enum os_reason { OS_NO_REASON, OS_WAITING, OS_BOOKED, OS_QUOTA, OS_CLOSING };

struct os_message {
    enum os_action action;
    long patron;
    long terminal; /* for OS_SEATED */
    int until;     /* for OS_SEATED, OS_EXTENDED and OS_WARNED */
    enum os_reason reason;
};

struct os_booking {
    long patron;
    long terminal;
    int starts;
    int ends;
};

struct oldsched;

/* Returns NULL if there is no memory. Every decision is passed to notify. */
struct oldsched *os_open(long terminal_count, long patron_count, long booking_count, int daily_minutes,
                         int closes, void (*notify)(void *context, struct os_message), void *context);
void os_close(struct oldsched *os);

/* Setting up. Every booking below booking_count has to be given before the day begins. */
void os_set_accessible(struct oldsched *os, long terminal);
void os_set_booking(struct oldsched *os, long index, struct os_booking booking);

/* Each minute, report what has happened, and then call os_tick. Reporting what cannot happen, such
 * as the end of a session that never began, aborts. */
void os_arrive(struct oldsched *os, long patron, int needs_accessible, int booking_starts);
void os_finish(struct oldsched *os, long terminal, int now);
void os_give_up(struct oldsched *os, long patron);
void os_break(struct oldsched *os, long terminal, int now);
void os_repair(struct oldsched *os, long terminal);
void os_tick(struct oldsched *os, int now);

#endif

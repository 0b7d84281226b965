#include <stdlib.h>
#include <string.h>
#include "oldsched.h"
#include "termrec.h"

#define FIRST_SESSION 30
#define EXTENSION 10
#define WARNING 5
#define RECALL_NOTICE 2
#define BOOKING_HOLD 10

#define MIN(a, b) ((a) < (b) ? (a) : (b))

struct seat {
    int accessible;
    int courtesy_from;     /* when the first grant ends and the extensions begin */
    int out_at;            /* the session's end, or sooner after a recall */
    enum os_reason warned; /* OS_NO_REASON until the patron is warned */
};

struct slot {
    struct os_booking booking;
    enum { EXPECTED, PRESENT, OVER } state;
};

struct oldsched {
    struct termrec *rec;
    int closes;
    struct seat *seats;
    char *needs_accessible; /* by patron */
    long *line;
    long line_length;
    struct slot *slots;
    long slot_count;
    void (*notify)(void *, struct os_message);
    void *context;
};

struct oldsched *os_open(long terminal_count, long patron_count, long booking_count, int daily_minutes,
                         int closes, void (*notify)(void *, struct os_message), void *context)
{
    struct oldsched *os = calloc(1, sizeof *os);

    if (os == NULL)
        return NULL;
    os->rec = tr_open(terminal_count, patron_count, daily_minutes);
    os->closes = closes;
    os->seats = calloc(terminal_count + 1, sizeof *os->seats);
    os->needs_accessible = calloc(patron_count + 1, 1);
    os->line = calloc(patron_count + 1, sizeof *os->line);
    os->slots = calloc(booking_count + 1, sizeof *os->slots);
    os->slot_count = booking_count;
    os->notify = notify;
    os->context = context;
    if (!os->rec || !os->seats || !os->needs_accessible || !os->line || !os->slots) {
        os_close(os);
        return NULL;
    }
    return os;
}

void os_close(struct oldsched *os)
{
    if (os->rec != NULL)
        tr_close(os->rec);
    free(os->seats);
    free(os->needs_accessible);
    free(os->line);
    free(os->slots);
    free(os);
}

static void must(int holds)
{
    if (!holds)
        abort();
}

void os_set_accessible(struct oldsched *os, long terminal)
{
    must(terminal < os->rec->terminal_count);
    os->seats[terminal].accessible = 1;
}

void os_set_booking(struct oldsched *os, long index, struct os_booking booking)
{
    must(index < os->slot_count);
    must(booking.terminal < os->rec->terminal_count && booking.patron < os->rec->patron_count);
    os->slots[index].booking = booking;
}

static void tell(struct oldsched *os, enum os_action action, long patron, long terminal, int until,
                 enum os_reason reason)
{
    struct os_message message;

    message.action = action;
    message.patron = patron;
    message.terminal = terminal;
    message.until = until;
    message.reason = reason;
    os->notify(os->context, message);
}

static long occupant(struct oldsched *os, long terminal)
{
    must(terminal < os->rec->terminal_count);
    return os->rec->terminals[terminal].patron;
}

static int minutes_left(struct oldsched *os, long patron)
{
    return os->rec->patrons[patron].minutes_left;
}

static void join_line(struct oldsched *os, long patron)
{
    must(os->line_length < os->rec->patron_count);
    if (minutes_left(os, patron) == 0)
        tell(os, OS_TURNED_AWAY, patron, 0, 0, OS_NO_REASON);
    else
        os->line[os->line_length++] = patron;
}

static void leave_line(struct oldsched *os, long place)
{
    os->line_length--;
    memmove(os->line + place, os->line + place + 1, (os->line_length - place) * sizeof *os->line);
}

static void send_to_back(struct oldsched *os, long patron)
{
    tell(os, OS_SENT_TO_BACK, patron, 0, 0, OS_NO_REASON);
    join_line(os, patron);
}

static void sign_in(struct oldsched *os, long terminal, long patron, int now, int wanted_until)
{
    struct seat *seat = &os->seats[terminal];
    int until = MIN(MIN(wanted_until, now + minutes_left(os, patron)), os->closes);

    must(tr_sign_in(os->rec, terminal, patron, now, until) == TR_OK);
    seat->courtesy_from = seat->out_at = until;
    seat->warned = OS_NO_REASON;
    tell(os, OS_SEATED, patron, terminal, until, OS_NO_REASON);
}

static void sign_out(struct oldsched *os, long terminal, int now, enum os_reason reason)
{
    tell(os, OS_SIGNED_OUT, occupant(os, terminal), terminal, 0, reason);
    os_finish(os, terminal, now);
}

static void warn(struct oldsched *os, long terminal, int until, enum os_reason reason)
{
    os->seats[terminal].out_at = until;
    os->seats[terminal].warned = reason;
    tell(os, OS_WARNED, occupant(os, terminal), terminal, until, reason);
}

void os_arrive(struct oldsched *os, long patron, int needs_accessible, int booking_starts)
{
    struct slot *slot;

    must(patron < os->rec->patron_count);
    os->needs_accessible[patron] = needs_accessible;
    if (booking_starts != OS_NO_BOOKING) {
        for (slot = os->slots; slot < os->slots + os->slot_count; slot++) {
            if (slot->booking.patron == patron && slot->booking.starts == booking_starts
                && slot->state == EXPECTED) {
                slot->state = PRESENT;
                return;
            }
        }
    }
    join_line(os, patron);
}

void os_finish(struct oldsched *os, long terminal, int now)
{
    int unused;

    must(tr_sign_out(os->rec, terminal, now, &unused) == TR_OK);
}

void os_give_up(struct oldsched *os, long patron)
{
    long place = 0;

    while (place < os->line_length && os->line[place] != patron)
        place++;
    must(place < os->line_length);
    leave_line(os, place);
}

void os_break(struct oldsched *os, long terminal, int now)
{
    long patron = occupant(os, terminal);

    if (patron != TR_NOBODY) {
        os_finish(os, terminal, now);
        send_to_back(os, patron);
    }
    must(tr_set_broken(os->rec, terminal, 1) == TR_OK);
}

void os_repair(struct oldsched *os, long terminal)
{
    must(tr_set_broken(os->rec, terminal, 0) == TR_OK);
}

/* Why this session could not be extended, or OS_NO_REASON if it could. */
static enum os_reason obstacle(struct oldsched *os, long terminal)
{
    if (os->rec->terminals[terminal].ends == os->closes)
        return OS_CLOSING;
    if (minutes_left(os, occupant(os, terminal)) == 0)
        return OS_QUOTA;
    return os->line_length > 0 ? OS_WAITING : OS_NO_REASON;
}

static void end_sessions(struct oldsched *os, int now)
{
    long t;

    for (t = 0; t < os->rec->terminal_count; t++) {
        if (occupant(os, t) != TR_NOBODY && os->seats[t].out_at == now)
            sign_out(os, t, now, os->seats[t].warned != OS_NO_REASON ? os->seats[t].warned : obstacle(os, t));
    }
}

static void start_booking(struct oldsched *os, struct os_booking booking, int now)
{
    if (os->rec->terminals[booking.terminal].broken) {
        send_to_back(os, booking.patron);
    } else if (minutes_left(os, booking.patron) == 0) {
        tell(os, OS_TURNED_AWAY, booking.patron, 0, 0, OS_NO_REASON);
    } else {
        if (occupant(os, booking.terminal) != TR_NOBODY)
            sign_out(os, booking.terminal, now, OS_BOOKED);
        sign_in(os, booking.terminal, booking.patron, now, booking.ends);
    }
}

static void check_bookings(struct oldsched *os, int now)
{
    struct slot *slot;

    for (slot = os->slots; slot < os->slots + os->slot_count; slot++) {
        if (slot->state == PRESENT && now >= slot->booking.starts) {
            slot->state = OVER;
            start_booking(os, slot->booking, now);
        } else if (slot->state == EXPECTED && now >= slot->booking.starts + BOOKING_HOLD) {
            slot->state = OVER;
            tell(os, OS_LAPSED, slot->booking.patron, 0, 0, OS_NO_REASON);
        }
    }
}

static long first_free(struct oldsched *os, int needs_accessible)
{
    long t;

    for (t = 0; t < os->rec->terminal_count; t++) {
        if (occupant(os, t) == TR_NOBODY && !os->rec->terminals[t].broken
            && (os->seats[t].accessible || !needs_accessible))
            return t;
    }
    return -1;
}

/* Nobody gets past the head of the line, even if no free terminal suits the head. */
static void seat_line(struct oldsched *os, int now)
{
    while (os->line_length > 0 && now < os->closes) {
        long patron = os->line[0];
        long terminal = first_free(os, os->needs_accessible[patron]);

        if (terminal < 0)
            return;
        leave_line(os, 0);
        sign_in(os, terminal, patron, now, now + FIRST_SESSION);
    }
}

/* If anybody is waiting and no session is about to end, calls in the extension of whoever has been
 * on courtesy time longest. */
static void recall_extension(struct oldsched *os, int now)
{
    long t, longest = -1;

    if (os->line_length == 0)
        return;
    for (t = 0; t < os->rec->terminal_count; t++) {
        if (occupant(os, t) == TR_NOBODY)
            continue;
        if (os->seats[t].out_at <= now + RECALL_NOTICE)
            return;
        if (os->seats[t].courtesy_from <= now && os->seats[t].warned == OS_NO_REASON
            && (longest < 0 || os->seats[t].courtesy_from < os->seats[longest].courtesy_from))
            longest = t;
    }
    if (longest >= 0)
        warn(os, longest, now + RECALL_NOTICE, OS_WAITING);
}

/* A session is looked at just once, when it has exactly WARNING minutes left. */
static void extend_or_warn(struct oldsched *os, int now)
{
    long t;

    for (t = 0; t < os->rec->terminal_count; t++) {
        long patron = occupant(os, t);
        int until = os->seats[t].out_at;

        if (patron == TR_NOBODY || until - now != WARNING)
            continue;
        if (obstacle(os, t) != OS_NO_REASON) {
            warn(os, t, until, obstacle(os, t));
            continue;
        }
        until = MIN(until + MIN(EXTENSION, minutes_left(os, patron)), os->closes);
        must(tr_extend(os->rec, t, until) == TR_OK);
        os->seats[t].out_at = until;
        tell(os, OS_EXTENDED, patron, t, until, OS_NO_REASON);
    }
}

void os_tick(struct oldsched *os, int now)
{
    end_sessions(os, now);
    check_bookings(os, now);
    seat_line(os, now);
    recall_extension(os, now);
    extend_or_warn(os, now);
}

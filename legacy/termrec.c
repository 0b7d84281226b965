#include <stdlib.h>
#include "termrec.h"

struct termrec *tr_open(long terminal_count, long patron_count, int daily_minutes)
{
    struct termrec *rec = malloc(sizeof *rec);
    long i;

    if (rec == NULL)
        return NULL;
    rec->terminal_count = terminal_count;
    rec->patron_count = patron_count;
    /* One spare of each, since calloc may answer a request for nothing with NULL. */
    rec->terminals = calloc(terminal_count + 1, sizeof *rec->terminals);
    rec->patrons = calloc(patron_count + 1, sizeof *rec->patrons);
    if (rec->terminals == NULL || rec->patrons == NULL) {
        tr_close(rec);
        return NULL;
    }
    for (i = 0; i < terminal_count; i++)
        rec->terminals[i].patron = TR_NOBODY;
    for (i = 0; i < patron_count; i++) {
        rec->patrons[i].terminal = TR_NOBODY;
        rec->patrons[i].minutes_left = daily_minutes;
    }
    return rec;
}

void tr_close(struct termrec *rec)
{
    free(rec->terminals);
    free(rec->patrons);
    free(rec);
}

static struct tr_terminal *find(struct termrec *rec, long terminal)
{
    return terminal >= 0 && terminal < rec->terminal_count ? &rec->terminals[terminal] : NULL;
}

enum tr_status tr_sign_in(struct termrec *rec, long terminal, long patron, int now, int ends)
{
    struct tr_terminal *t = find(rec, terminal);
    struct tr_patron *p;

    if (t == NULL || patron < 0 || patron >= rec->patron_count)
        return TR_UNKNOWN;
    p = &rec->patrons[patron];
    if (t->broken)
        return TR_BROKEN;
    if (t->patron != TR_NOBODY)
        return TR_IN_USE;
    if (p->terminal != TR_NOBODY)
        return TR_SEATED;
    if (ends <= now)
        return TR_TIME;
    if (ends - now > p->minutes_left)
        return TR_QUOTA;
    t->patron = patron;
    t->started = now;
    t->ends = ends;
    p->terminal = terminal;
    p->minutes_left -= ends - now;
    return TR_OK;
}

enum tr_status tr_extend(struct termrec *rec, long terminal, int ends)
{
    struct tr_terminal *t = find(rec, terminal);

    if (t == NULL)
        return TR_UNKNOWN;
    if (t->patron == TR_NOBODY)
        return TR_NOT_IN_USE;
    if (ends <= t->ends)
        return TR_TIME;
    if (ends - t->ends > rec->patrons[t->patron].minutes_left)
        return TR_QUOTA;
    rec->patrons[t->patron].minutes_left -= ends - t->ends;
    t->ends = ends;
    return TR_OK;
}

enum tr_status tr_sign_out(struct termrec *rec, long terminal, int now, int *unused)
{
    struct tr_terminal *t = find(rec, terminal);

    if (t == NULL)
        return TR_UNKNOWN;
    if (t->patron == TR_NOBODY)
        return TR_NOT_IN_USE;
    if (now < t->started || now > t->ends)
        return TR_TIME;
    *unused = t->ends - now;
    rec->patrons[t->patron].minutes_left += *unused;
    rec->patrons[t->patron].terminal = TR_NOBODY;
    t->patron = TR_NOBODY;
    return TR_OK;
}

enum tr_status tr_set_broken(struct termrec *rec, long terminal, int broken)
{
    struct tr_terminal *t = find(rec, terminal);

    if (t == NULL)
        return TR_UNKNOWN;
    if (t->patron != TR_NOBODY)
        return TR_IN_USE;
    t->broken = broken;
    return TR_OK;
}

const char *tr_message(enum tr_status status)
{
    switch (status) {
    case TR_OK:         return "done";
    case TR_UNKNOWN:    return "no such terminal or patron";
    case TR_IN_USE:     return "the terminal is in use";
    case TR_NOT_IN_USE: return "the terminal is not in use";
    case TR_BROKEN:     return "the terminal is out of order";
    case TR_SEATED:     return "the patron is already signed in";
    case TR_TIME:       return "the time does not fit the session";
    case TR_QUOTA:      return "the patron has too few minutes left today";
    }
    abort();
}

/* termrec: who is at each public terminal, until when, and how many of today's minutes each patron
 * has left. Terminals and patrons are numbered from 0. Times are minutes since midnight. */
#ifndef TERMREC_H
#define TERMREC_H

#define TR_NOBODY (-1L)

enum tr_status { TR_OK, TR_UNKNOWN, TR_IN_USE, TR_NOT_IN_USE, TR_BROKEN, TR_SEATED, TR_TIME, TR_QUOTA };

struct tr_terminal {
    long patron; /* TR_NOBODY if there is no session */
    int started;
    int ends;
    int broken;
};

struct tr_patron {
    long terminal; /* TR_NOBODY if not signed in */
    int minutes_left;
};

/* Callers may read these, but change them only through the functions below. */
struct termrec {
    long terminal_count;
    long patron_count;
    struct tr_terminal *terminals;
    struct tr_patron *patrons;
};

/* Returns NULL if there is no memory. */
struct termrec *tr_open(long terminal_count, long patron_count, int daily_minutes);
void tr_close(struct termrec *rec);

/* Each of these changes nothing unless it returns TR_OK. Minutes are charged when they are granted,
 * and tr_sign_out gives back those that were not used. */
enum tr_status tr_sign_in(struct termrec *rec, long terminal, long patron, int now, int ends);
enum tr_status tr_extend(struct termrec *rec, long terminal, int ends);
enum tr_status tr_sign_out(struct termrec *rec, long terminal, int now, int *unused);
enum tr_status tr_set_broken(struct termrec *rec, long terminal, int broken);

const char *tr_message(enum tr_status status);

#endif

// The C side of records.stet.
// files: legacy
// cc: -Ilegacy legacy/termrec.c
#include <stdlib.h>
#include "stet.h"
#include "termrec.h"

#define RECORDS(ledger) ((struct termrec *)(ledger))

static StetOutcome refused(enum tr_status status) { return stet_fail("%s", tr_message(status)); }

static Ledger *records_Ledger_open(int64_t desks, int64_t patrons, int64_t daily_minutes) {
  struct termrec *records = tr_open(desks, patrons, daily_minutes);
  if (!records) abort();
  return (Ledger *)records;
}

static void records_free_Ledger(Ledger *self) { tr_close(RECORDS(self)); }

static Terminal records_Ledger_terminal(Ledger *self, int64_t desk) {
  if (desk >= RECORDS(self)->terminal_count) abort();
  const struct tr_terminal *terminal = &RECORDS(self)->terminals[desk];
  if (terminal->broken) return (Terminal){.kind = Terminal_out_of_order};
  if (terminal->patron == TR_NOBODY) return (Terminal){.kind = Terminal_free};
  return (Terminal){.kind = Terminal_in_use, .in_use = {.patron = terminal->patron, .ends = terminal->ends}};
}

static TerminalList records_Ledger_terminals(Ledger *self) {
  TerminalList terminals = {0};
  for (long desk = 0; desk < RECORDS(self)->terminal_count; desk++) {
    stet_push(&terminals, records_Ledger_terminal(self, desk));
  }
  return terminals;
}

static int64_t records_Ledger_minutes_left(Ledger *self, int64_t patron) {
  if (patron >= RECORDS(self)->patron_count) abort();
  return RECORDS(self)->patrons[patron].minutes_left;
}

static StetOutcome records_Ledger_sign_in(Ledger *self, int64_t desk, int64_t patron, int64_t now, int64_t ends,
                                          StetOutcome ok(void)) {
  enum tr_status status = tr_sign_in(RECORDS(self), desk, patron, now, ends);
  return status == TR_OK ? ok() : refused(status);
}

static StetOutcome records_Ledger_extend(Ledger *self, int64_t desk, int64_t ends, StetOutcome ok(void)) {
  enum tr_status status = tr_extend(RECORDS(self), desk, ends);
  return status == TR_OK ? ok() : refused(status);
}

static StetOutcome records_Ledger_sign_out(Ledger *self, int64_t desk, int64_t now, StetOutcome ok(int64_t result)) {
  int unused;
  enum tr_status status = tr_sign_out(RECORDS(self), desk, now, &unused);
  return status == TR_OK ? ok(unused) : refused(status);
}

static StetOutcome records_Ledger_mark_out_of_order(Ledger *self, int64_t desk, StetOutcome ok(void)) {
  enum tr_status status = tr_set_broken(RECORDS(self), desk, 1);
  return status == TR_OK ? ok() : refused(status);
}

static StetOutcome records_Ledger_mark_repaired(Ledger *self, int64_t desk, StetOutcome ok(void)) {
  enum tr_status status = tr_set_broken(RECORDS(self), desk, 0);
  return status == TR_OK ? ok() : refused(status);
}

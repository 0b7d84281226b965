// The C side of old_scheduler.stet.
// files: legacy
// cc: -Ilegacy legacy/termrec.c legacy/oldsched.c
#include <stdlib.h>
#include "stet.h"
#include "oldsched.h"

struct Module {
  struct oldsched *scheduler;
  DecisionList decisions;  // those of the step in progress, in memory that Stet frees after it
};

static Reason reason_of(struct os_message message) {
  switch (message.reason) {
    case OS_WAITING: return Reason_someone_waiting;
    case OS_BOOKED: return Reason_desk_booked;
    case OS_QUOTA: return Reason_daily_limit;
    case OS_CLOSING: return Reason_closing;
    case OS_NO_REASON: break;
  }
  abort();
}

static Event event_of(struct os_message message) {
  switch (message.action) {
    case OS_SEATED: return (Event){.kind = Event_seated, .seated = {message.terminal, message.until}};
    case OS_EXTENDED: return (Event){.kind = Event_extended, .extended = message.until};
    case OS_WARNED: return (Event){.kind = Event_warned, .warned = {message.until, reason_of(message)}};
    case OS_SIGNED_OUT: return (Event){.kind = Event_signed_out, .signed_out = reason_of(message)};
    case OS_SENT_TO_BACK: return (Event){.kind = Event_sent_to_back};
    case OS_TURNED_AWAY: return (Event){.kind = Event_turned_away};
    case OS_LAPSED: return (Event){.kind = Event_booking_lapsed};
  }
  abort();
}

static void collect(void *context, struct os_message message) {
  Module *self = context;
  stet_push(&self->decisions, (Decision){.patron = message.patron, .event = event_of(message)});
}

static Module *old_scheduler_Module_open(BoolList accessible, int64_t patrons, BookingList bookings,
                                         int64_t daily_minutes, int64_t closes) {
  Module *self = calloc(1, sizeof *self);
  if (!self) abort();
  self->scheduler = os_open(accessible.size, patrons, bookings.size, daily_minutes, closes, collect, self);
  if (!self->scheduler) abort();

  for (size_t desk = 0; desk < accessible.size; desk++) {
    if (accessible.data[desk]) os_set_accessible(self->scheduler, desk);
  }
  for (size_t index = 0; index < bookings.size; index++) {
    Booking booking = bookings.data[index];
    os_set_booking(self->scheduler, index,
                   (struct os_booking){booking.patron, booking.desk, booking.span.starts, booking.span.ends});
  }
  return self;
}

static void old_scheduler_free_Module(Module *self) {
  os_close(self->scheduler);
  free(self);
}

static void report(struct oldsched *scheduler, int now, Happening happening) {
  switch (happening.kind) {
    case Happening_arrives: {
      Request request = happening.arrives;
      int starts = request.booking.is_some ? request.booking.value.span.starts : OS_NO_BOOKING;
      os_arrive(scheduler, request.patron, request.needs_accessible, starts);
      break;
    }
    case Happening_finishes: os_finish(scheduler, happening.finishes, now); break;
    case Happening_gives_up: os_give_up(scheduler, happening.gives_up); break;
    case Happening_breaks: os_break(scheduler, happening.breaks, now); break;
    case Happening_is_repaired: os_repair(scheduler, happening.is_repaired); break;
    case Happening_books: break;  // It has them all from opening, and only looks at one once it starts.
  }
}

static DecisionList old_scheduler_Module_step(Module *self, int64_t now, HappeningList happenings) {
  self->decisions = (DecisionList){0};
  for (size_t index = 0; index < happenings.size; index++) report(self->scheduler, now, happenings.data[index]);
  os_tick(self->scheduler, now);
  return self->decisions;
}

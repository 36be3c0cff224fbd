#include "takt.h"

enum { HOUR = 60 };

static int wrap(int64_t minutes) { return (int)((minutes % HOUR + HOUR) % HOUR); }

static int minute_of(const takt_plan *plan, takt_event event) {
  return wrap(plan->lines[event.line].start + event.minutes);
}

static bool are_placed(const takt_plan *plan, takt_event a, takt_event b) {
  return plan->lines[a.line].is_placed && plan->lines[b.line].is_placed;
}

static int64_t wait_of(const takt_plan *plan, const takt_transfer *transfer) {
  if (!are_placed(plan, transfer->arrival, transfer->departure)) return 0;
  int64_t ready = minute_of(plan, transfer->arrival) + transfer->walk;
  return transfer->passengers * wrap(minute_of(plan, transfer->departure) - ready);
}

// One bit for each minute of the hour in which the track is blocked.
static uint64_t blocked_minutes(const takt_plan *plan, takt_block block) {
  const uint64_t whole_hour = (UINT64_C(1) << HOUR) - 1;
  if (block.minutes >= HOUR) return whole_hour;
  uint64_t bits = (UINT64_C(1) << block.minutes) - 1;
  int first = minute_of(plan, block.entry);
  return (bits << first | bits >> (HOUR - first)) & whole_hour;
}

static bool is_conflict(const takt_plan *plan, const takt_opposition *pair) {
  return are_placed(plan, pair->up.entry, pair->down.entry) &&
         (blocked_minutes(plan, pair->up) & blocked_minutes(plan, pair->down)) != 0;
}

int64_t takt_transfer_wait(const takt_plan *plan) {
  int64_t total = 0;
  for (size_t i = 0; i < plan->transfer_count; i++) total += wait_of(plan, &plan->transfers[i]);
  return total;
}

int64_t takt_conflicts(const takt_plan *plan) {
  int64_t total = 0;
  for (size_t i = 0; i < plan->opposition_count; i++) {
    total += is_conflict(plan, &plan->oppositions[i]);
  }
  return total;
}

static void place_line(takt_plan *plan, size_t index) {
  takt_line *line = &plan->lines[index];
  int64_t conflicts[HOUR] = {0}, waits[HOUR] = {0};
  line->is_placed = true;

  for (size_t i = 0; i < plan->opposition_count; i++) {
    const takt_opposition *pair = &plan->oppositions[i];
    if (pair->up.entry.line != index && pair->down.entry.line != index) continue;
    for (line->start = 0; line->start < HOUR; line->start++) {
      conflicts[line->start] += is_conflict(plan, pair);
    }
  }

  for (size_t i = 0; i < plan->transfer_count; i++) {
    const takt_transfer *transfer = &plan->transfers[i];
    if (transfer->arrival.line != index && transfer->departure.line != index) continue;
    for (line->start = 0; line->start < HOUR; line->start++) {
      waits[line->start] += wait_of(plan, transfer);
    }
  }

  int best = 0;
  for (int start = 1; start < HOUR; start++) {
    if (conflicts[start] > conflicts[best]) continue;
    if (conflicts[start] < conflicts[best] || waits[start] < waits[best]) best = start;
  }
  line->start = best;
}

void takt_place(takt_plan *plan) {
  for (;;) {
    const takt_line *busiest = NULL;
    for (size_t i = 0; i < plan->line_count; i++) {
      const takt_line *line = &plan->lines[i];
      if (!line->is_placed && (!busiest || line->passengers > busiest->passengers)) busiest = line;
    }
    if (!busiest) return;
    place_line(plan, (size_t)(busiest - plan->lines));
  }
}

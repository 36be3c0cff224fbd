// The old timetable module. It scores transfer waits, checks single track and places lines.
#ifndef TAKT_H
#define TAKT_H

#include <stdbool.h>
#include <stddef.h>
#include <stdint.h>

// A line that isn't placed yet takes no part in waits or conflicts.
typedef struct { int64_t passengers; int start; bool is_placed; } takt_line;

// An arrival or a departure, this many minutes after its line's start.
typedef struct { size_t line; int64_t minutes; } takt_event;

typedef struct { takt_event arrival, departure; int64_t walk, passengers; } takt_transfer;

// A train enters a single track, and blocks it for this many minutes.
typedef struct { takt_event entry; int64_t minutes; } takt_block;

// Two trains that use one single track in opposite directions.
typedef struct { takt_block up, down; } takt_opposition;

typedef struct {
  takt_line *lines;
  size_t line_count;
  takt_transfer *transfers;
  size_t transfer_count;
  takt_opposition *oppositions;
  size_t opposition_count;
} takt_plan;

// Passenger minutes an hour, spent waiting for an onward train.
int64_t takt_transfer_wait(const takt_plan *plan);

// How many pairs of opposing trains meet.
int64_t takt_conflicts(const takt_plan *plan);

// Places each line that isn't placed yet, busiest first, and never moves it again. A line gets the
// earliest minute with the fewest conflicts and then the least wait, so conflicts may remain.
void takt_place(takt_plan *plan);

#endif

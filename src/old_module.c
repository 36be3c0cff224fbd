// The C side of old_module.stet, which puts a Network in the form that the old module takes.
// files: legacy
// cc: -Ilegacy legacy/takt.c
#include "stet.h"
#include "takt.h"

static takt_event arrival(Network network, TimesList times, int64_t call) {
  return (takt_event){network.calls.data[call].line, times.data[call].arrival};
}

static takt_event departure(Network network, TimesList times, int64_t call) {
  return (takt_event){network.calls.data[call].line, times.data[call].departure};
}

static takt_block block(Network network, TimesList times, Passage passage, int64_t margin) {
  takt_event entry = departure(network, times, passage.enters);
  return (takt_block){entry, times.data[passage.leaves].arrival + margin - entry.minutes};
}

// Every line starts at minute 0 here, so its events happen at the given times. A line that runs
// today is always placed.
static takt_plan plan_of(Network network, TimesList times, bool are_new_lines_placed) {
  struct { takt_line *data; size_t size; } lines = {0};
  for (size_t i = 0; i < network.lines.size; i++) {
    Line line = network.lines.data[i];
    bool is_placed = are_new_lines_placed || network.calls.data[line.first].today.is_some;
    stet_push(&lines, (takt_line){line.passengers, 0, is_placed});
  }

  struct { takt_transfer *data; size_t size; } transfers = {0};
  for (size_t i = 0; i < network.connections.size; i++) {
    Connection connection = network.connections.data[i];
    stet_push(&transfers, (takt_transfer){
      .arrival = arrival(network, times, connection.feeder),
      .departure = departure(network, times, connection.onward),
      .walk = connection.walk,
      .passengers = connection.passengers,
    });
  }

  struct { takt_opposition *data; size_t size; } pairs = {0};
  for (size_t i = 0; i < network.single_tracks.size; i++) {
    SingleTrack track = network.single_tracks.data[i];
    for (size_t up = 0; up < track.outbound.size; up++) {
      for (size_t down = 0; down < track.inbound.size; down++) {
        stet_push(&pairs, (takt_opposition){
          .up = block(network, times, track.outbound.data[up], track.margin),
          .down = block(network, times, track.inbound.data[down], track.margin),
        });
      }
    }
  }

  return (takt_plan){
    lines.data, lines.size, transfers.data, transfers.size, pairs.data, pairs.size,
  };
}

static IntList old_module_place(Network network, TimesList todays_times) {
  takt_plan plan = plan_of(network, todays_times, false);
  takt_place(&plan);

  IntList starts = {0};
  for (size_t i = 0; i < plan.line_count; i++) stet_push(&starts, plan.lines[i].start);
  return starts;
}

static int64_t old_module_transfer_wait(Network network, TimesList times) {
  takt_plan plan = plan_of(network, times, true);
  return takt_transfer_wait(&plan);
}

static int64_t old_module_conflicts(Network network, TimesList times) {
  takt_plan plan = plan_of(network, times, true);
  return takt_conflicts(&plan);
}

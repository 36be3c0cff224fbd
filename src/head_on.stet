// The harm that the single-track rule is there to prevent. It's stated with the file's stations and
// the trains' runs, so it doesn't trust the lists of passages that the check works from.
import ./entries { NetworkEntry, SingleTrackEntry, describes }
import ./network { CallId, Network, Passage }
import ./passages { Way, is_passage, progress, runs_along }
import ./timetable { Timetable, take_turns }

// A run along a single track keeps opposing trains off it from the moment that it starts. That
// lasts until the train leaves the next halt, or until the margin after it has reached the end.
spec fn blocks(
  timetable: Timetable,
  track: SingleTrackEntry,
  way: Way,
  run: CallId,
  moment: Int,
) -> Bool {
  calls = timetable.network.calls
  times = timetable.times
  runs_along(way, track.stations, calls, run)
    and times[run - 1].departure <= moment
    and if progress(way, track.stations, calls[run].station) == track.stations.size - 1 {
      moment < times[run].arrival + track.margin
    } else {
      moment < times[run].departure
    }
}

// Two trains never head towards each other on a single track, whichever hours they run in.
pub proof fn never_happens(
  file: NetworkEntry,
  timetable: Timetable,
  at: Size,
  out: CallId,
  back: CallId,
  moment: Int,
  hours: Int,
) {
  require describes(file, timetable.network) and at < file.single_tracks.size
  claim not (blocks(timetable, file.single_tracks[at], :outbound, out, moment)
    and blocks(timetable, file.single_tracks[at], :inbound, back, moment - 60 * hours))

  entry = file.single_tracks[at]
  track = timetable.network.single_tracks[at]
  a = track.outbound.first_where(passage => passage.enters < out <= passage.leaves) else return
  b = track.inbound.first_where(passage => passage.enters < back <= passage.leaves) else return
  prove take_turns(track, a, b, timetable.times, hours)
  blocks_within(timetable, entry, :outbound, a, out, moment)
  blocks_within(timetable, entry, :inbound, b, back, moment - 60 * hours)
}

proof fn blocks_within(
  timetable: Timetable,
  track: SingleTrackEntry,
  way: Way,
  passage: Passage,
  run: CallId,
  moment: Int,
) {
  require is_passage(passage, way, track.stations, timetable.network.calls)
  require passage.enters < run <= passage.leaves
  claim if blocks(timetable, track, way, run, moment) {
    timetable.times[passage.enters].departure <= moment
      and moment < timetable.times[passage.leaves].arrival + track.margin
  }

  time_passes(timetable, passage.enters, run - 1)
  time_passes(timetable, run, passage.leaves)
}

proof fn time_passes(timetable: Timetable, from: Int, to: Int) {
  require 0 <= from <= to < timetable.times.size
  require every id in from + 1..=to { timetable.network.calls[id].run is not none }
  decreases to - from
  claim from == to or timetable.times[from].departure <= timetable.times[to].arrival
  claim timetable.times[from].departure <= timetable.times[to].departure

  if from < to { time_passes(timetable, from, to - 1) }
}

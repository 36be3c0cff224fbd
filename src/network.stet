// The railway that a timetable is made for. Its parts refer to each other by their positions in
// the Network's lists.
import ./hour { Minute, Window }

// These two ranges keep every sum within 64 bits, in C as well.
pub type Minutes = Int where 0 <= it <= 24 * 60
pub type Passengers = Int where 0 <= it <= 1_000_000

pub type LineId = Size
pub type CallId = Size

pub data Network {
  lines: List<Line> = [],
  calls: List<Call> = [],
  single_tracks: List<SingleTrack> = [],
  connections: List<Connection> = [],
}

// One train an hour, which makes the calls from `first` to `last`.
pub data Line { name: Text, passengers: Passengers, first: CallId, last: CallId }

pub data Call {
  line: LineId,
  station: Text,
  run: Minutes?,       // from the call before, and none where the line starts
  stop: Minutes,       // the shortest stop
  stretch: Minute,     // how much longer the stop may be
  aboard: Passengers,  // who sits through the stop
  today: Minute?,      // when the train leaves now
  window: Window?,     // when the train may leave
}

// Track with no place to pass between its two ends.
pub data SingleTrack {
  name: Text,
  margin: Minute,  // how long it stays empty before a train may enter the other way
  outbound: List<Passage>,
  inbound: List<Passage>,
}

// A train holds a single track from its departure at `enters` until its arrival at `leaves`.
pub data Passage { enters: CallId, leaves: CallId }

// Passengers change from the arrival at `feeder` to the departure at `onward`.
pub data Connection {
  feeder: CallId,
  onward: CallId,
  walk: Minute,
  passengers: Passengers,
  protected_within: Minute?,  // if it's protected, the longest time from arrival to departure
}

pub fn Network.line_of(self, call: CallId) -> read Line { @lines[@calls[call].line] }

pub fn Network.line_name(self, call: CallId) -> Str { @lines[@calls[call].line].name }

// Any other line is new.
pub fn Network.runs_today(self, line: Line) -> Bool { @calls[line.first].today is not none }

// Each call is within its line's range, and all but a line's first end a run that takes some time.
pub spec fn are_lines_of(lines: [Line], calls: [Call]) -> Bool {
  every id, call in calls {
    call.line < lines.size
      and lines[call.line].first <= id <= lines[call.line].last
      and (call.run is none) == (id == lines[call.line].first)
      and call.run != 0
  }
}

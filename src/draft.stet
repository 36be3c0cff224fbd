// A timetable that the search is working on. Its main move shifts a group of legs by the same
// number of minutes. Where the group ends in the middle of a line, that stretches or shortens a
// stop. Runs and stops always keep their limits, while the other rules may be broken.
import ./moves { MoveCost }
import ./network { CallId, Line, Network }
import ./ties { Link, Tie }
import ./timetable { Times }

// The legs of one line, from its departure at `from` to its arrival at `to`.
pub data Segment { from: CallId, to: CallId }

pub type Draft {
  pub readonly network: read Network,
  pub readonly times: List<Times>,
  pub readonly old_times: [Times],  // today's, for the lines that run today
  pub readonly move_cost: MoveCost,
  pub readonly ties: List<Tie>,
  pub readonly links: List<List<Link>>,  // by leg
}

pub fn Draft.new(
  network: Network,
  take times: List<Times>,
  old_times: [Times],
  move_cost: MoveCost = 0,
) -> Draft {
  all_ties = ties.all_of(network)
  Draft {
    network,
    times,
    old_times,
    move_cost,
    links: ties.links_by_leg(all_ties, network),
    ties: all_ties,
  }
}

pub fn Draft.stretch_used(self, call: CallId) -> Int {
  timetable.stretch_of(@network.calls[call], @times[call])
}

pub fn Draft.stretch_left(self, call: CallId) -> Int {
  @network.calls[call].stretch - @stretch_used(call)
}

pub fn Draft.has_moved(self, call: CallId) -> Bool {
  moves.has_moved(@network, @old_times, @times, call)
}

pub fn Draft.shift(edit self, group: [Segment], minutes: Int) {
  for segment in group {
    line = @network.line_of(segment.from)
    for call in segment.from..=segment.to {
      if call != segment.from or call == line.first { @times[call].arrival += minutes }
      if call != segment.to or call == line.last { @times[call].departure += minutes }
    }
  }
}

// Takes these lines' times from another timetable, which has to keep their runs and stops.
pub fn Draft.retime(edit self, lines: [Line], times: [Times]) {
  for line in lines { @set_train(line, times[line.first..=line.last]) }
}

pub fn Draft.set_train(edit self, line: Line, train: [Times]) {
  for at, time in train { @times[line.first + at] = time }
}

// What one search may move, and at what price. Holding today's trains is decided here alone.
import ./hour { Window }
import ./moves { MoveCost }
import ./network { Network }
import ./old_timetable
import ./timetable

pub type Scope {
  pub readonly network: Network,
  pub readonly can_move: List<Bool>,  // by line
  pub readonly move_cost: MoveCost,
}

pub fn Scope.all_lines(network: Network, move_cost: MoveCost) -> Scope {
  Scope { network, can_move: network.lines.map(_ => true), move_cost }
}

// Holds today's trains, so that new lines can be planned around them. The search wastes no time on
// a line that can't move. Tidying and scoring only know the network's rules, so for them each of
// today's departures is pinned. Nothing can move, so moves need no price.
pub fn Scope.new_lines(network: Network) -> Scope? {
  can_move = network.lines.map(line => not network.runs_today(line))
  Scope { network: try pinned(network), can_move, move_cost: 0 }
}

pub fn Scope.can_move_todays_lines(self) -> Bool {
  for id, line in @network.lines {
    if @can_move[id] and @network.runs_today(line) { return true }
  }

  false
}

// The same railway, with each of today's departures pinned. It's none unless some lines are new,
// some run today, and all of those leave within their windows.
fn pinned(take network: Network) -> Network? {
  running = network.lines.filter(line => network.runs_today(line))
  if running.is_empty() or running.size == network.lines.size { return none }

  today = old_timetable.todays_times(network)
  for line in running {
    for id in line.first..line.last {
      minute = hour.minute_of(today[id].departure)
      edit call = network.calls[id]
      if call.window is some(window) and window.missed_by(minute) > 0 { return none }
      call.window = Window { first: minute, last: minute }
    }
  }

  network
}

// Whether the file pins today's trains itself. After a pin, a stop that can't stretch needs none.
pub fn has_every_pin(network: Network) -> Bool {
  network.lines.filter(line => network.runs_today(line)).all(line => {
    network.calls[line.first..line.last].all(call => {
      (call.window is some(window) and window.first == window.last)
        or (call.run is not none and call.stretch == 0)
    })
  })
}

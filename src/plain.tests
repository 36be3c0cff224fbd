// Slow, plain versions of what the rules on moves speak of, for the tests of other modules.
import ./moves { MoveCost }
import ./network { Line, Network }
import ./timetable { Times, Wait }

// The lines that connections and single tracks tie together.
pub fn parts(network: Network) -> List<List<Line>> {
  var tied: List<List<Size>> = network.connections.map(change => [change.feeder, change.onward])
  for track in network.single_tracks {
    tied.push((track.outbound + track.inbound).map(passage => passage.enters))
  }

  // Each line's part, as the lowest id in it.
  var ids = List<Int>.filled_by(network.lines.size, id => id)
  for calls in tied {
    joined = calls.map(call => ids[network.calls[call].line])
    lowest = joined.min() else continue
    ids = ids.map(part => if joined.has(part) { lowest } else { part })
  }

  Set.of(ids).map(part => network.lines.filter(line => ids[network.calls[line.first].line] == part))
}

// What's paid for the departures that have moved.
pub fn paid(network: Network, times: [Times], old_times: [Times], move_cost: MoveCost) -> Int {
  var total = 0
  for line in network.lines {
    if network.calls[line.first].today is none { continue }
    for id in line.first..line.last {
      if (times[id].departure - old_times[id].departure) % 60 != 0 { total += move_cost }
    }
  }

  total
}

pub fn cost(network: Network, times: [Times], old_times: [Times], move_cost: MoveCost) -> Int {
  Wait.of(network, times).total() + paid(network, times, old_times, move_cost)
}

// Which departures leave at another minute than they do today, and what that costs.
import ./hour
import ./network { CallId, Network }
import ./timetable { Times, Wait, total_wait }

// What one moved departure costs, in passenger minutes an hour.
pub type MoveCost = Int where 0 <= it <= 1_000_000

// A train that runs today leaves from this call, and not at its old minute.
pub spec fn is_moved(network: Network, old_times: [Times], times: [Times], id: Int) -> Bool {
  call = network.calls.get(id) else return false
  line = network.lines.get(call.line) else return false
  before = old_times.get(id) else return false
  after = times.get(id) else return false
  id != line.last
    and network.calls.get(line.first)?.today is not none
    and (after.departure - before.departure) % 60 != 0
}

pub spec fn moved_count(network: Network, old_times: [Times], times: [Times]) -> Int {
  range_list(0, network.calls.size).count(id => is_moved(network, old_times, times, id))
}

pub fn has_moved(network: Network, old_times: [Times], times: [Times], id: CallId) -> Bool {
  claim result == is_moved(network, old_times, times, id)

  line = network.lines[network.calls[id].line]
  id != line.last
    and network.runs_today(line)
    and hour.wait(old_times[id].departure, times[id].departure) > 0
}

pub fn count(network: Network, old_times: [Times], times: [Times]) -> Int {
  claim result == moved_count(network, old_times, times)

  var moved = 0
  for id in 0..network.calls.size {
    if has_moved(network, old_times, times, id) { moved += 1 }
  }

  moved
}

pub fn cost(network: Network, old_times: [Times], times: [Times], move_cost: MoveCost) -> Int {
  claim result == total_wait(network, times) + move_cost * moved_count(network, old_times, times)

  Wait.of(network, times).total() + move_cost * count(network, old_times, times)
}

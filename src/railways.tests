// Made-up railways, for the tests of other modules.
import random { Rng }
import ./hour { Minute }
import ./network { Call, Connection, Line, Network, Passage, SingleTrack }
import ./timetable { Times }

// Lines run up and down one valley, in which loops and halts take turns. With many lines or long
// runs, there may be no valid timetable.
pub fn valley(seed: u32, line_count: Size, longest_run: Int = 8) -> Network {
  var rng = random.new(seed), network = Network {}
  for at in 0..3 {
    margin = rng.below(3)
    network.single_tracks.push(SingleTrack { name: "T{at}", margin, outbound: [], inbound: [] })
  }

  for _ in 0..line_count { add_line(edit network, longest_run, edit rng) }
  for feeder, from in network.calls {
    for onward, to in network.calls {
      if from.run is none or onward == network.lines[to.line].last { continue }
      if from.station != to.station or from.line == to.line or not rng.chance(0.3) { continue }
      walk = rng.below(5)
      network.connections.push(Connection {
        feeder,
        onward,
        walk,
        passengers: rng.below(60),
        protected_within: if rng.chance(0.15) { walk + rng.below(56) } else { none },
      })
    }
  }

  network
}

fn add_line(edit network: Network, longest_run: Int, edit rng: Rng) {
  line = network.lines.size
  first = network.calls.size
  is_up = line % 2 == 0
  for at in 0..=6 {
    is_end = at is 0 | 6
    network.calls.push(Call {
      line,
      station: "S{if is_up { at } else { 6 - at }}",
      run: if at == 0 { none } else { 1 + rng.below(longest_run) },
      stop: if is_end { 0 } else { rng.below(2) },
      stretch: if is_end { 0 } else { rng.below(5) },
      aboard: rng.below(80),
    })
  }

  network.lines.push(Line { name: "L{line}", passengers: rng.below(500), first, last: first + 6 })
  for at in 0..3 {
    passage = Passage { enters: first + 2 * at, leaves: first + 2 * at + 2 }
    if is_up {
      network.single_tracks[at].outbound.push(passage)
    } else {
      network.single_tracks[2 - at].inbound.push(passage)
    }
  }
}

// Any start for each line, and any allowed stretch for each stop.
pub fn any_times(seed: u32, network: Network) -> List<Times> {
  var rng = random.new(seed), times = List<Times>(), now = 0
  for call in network.calls {
    arrival = if call.run is some(run) { now + run } else { rng.below(180) - 60 }
    now = arrival + call.stop + rng.below(call.stretch + 1)
    times.push(Times { arrival, departure: now })
  }

  times
}

pub fn starts(network: Network, times: [Times]) -> List<Minute> {
  network.lines.map(line => hour.minute_of(times[line.first].departure))
}

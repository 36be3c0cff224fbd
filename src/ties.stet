// The rules and the waits that depend on two trains' times, or on one train and the clock, as the
// search sees them. Unlike the check in timetable.stet, it needs to know how badly each is broken.
import ./hour { Minute, Window }
import ./network { CallId, Connection, Network, Passage }
import ./timetable { Halt, Times }

// The run from one call to the next, numbered by the call that it leaves.
pub type Leg = Size

// This returns an Int and not a Leg, which would add a guard to the pricing of every tie.
pub fn leg_into(call: CallId) -> Int { call - 1 }

pub type Tie =
  | connection(Connection)
  | opposing(a: Passage, b: Passage, margin: Minute)
  | following(a: Passage, b: Passage, halts: List<Halt>)
  | window(call: CallId, Window)

// The search's random draws follow this order, so another would give other timetables.
pub fn all_of(network: Network) -> List<Tie> {
  var ties = network.connections.map(connection => Tie.connection(connection))
  for track in network.single_tracks {
    for a in track.outbound {
      for b in track.inbound { ties.push(:opposing(a, b, track.margin)) }
    }

    ties.append(following_ties(track.outbound, network))
    ties.append(following_ties(track.inbound, network))
  }

  for id, call in network.calls {
    if call.window is some(window) { ties.push(:window(id, window)) }
  }

  ties
}

fn following_ties(passages: [Passage], network: Network) -> List<Tie> {
  var ties = List<Tie>()
  for at, a in passages {
    for b in passages[at + 1..] {
      ties.push(:following(a, b, timetable.shared_halts(a, b, network.calls)))
    }
  }

  ties
}

// This is 0 if the tie holds, and grows with how far its trains are from that.
pub fn Tie.broken_minutes(self, times: [Times]) -> Int {
  match self {
    :connection(connection) => breach(connection, timetable.wait_at(connection, times))
    :opposing(a, b, margin) => {
      hour.overlap(timetable.held(a, margin, times), timetable.held(b, margin, times))
    }
    :following(a, b, halts) => max(-timetable.order_leeway(a, b, halts, times), 0)
    :window(call, window) => window.missed_by(times[call].departure)
  }
}

// How far the onward train has to move, either way, for a protected connection to hold.
pub fn breach(connection: Connection, wait: Minute) -> Int {
  within = connection.protected_within else return 0
  min(max(connection.walk + wait - within, 0), 60 - wait)
}

// A tie as one of its legs sees it, with a leg of the other train. For a window, that's the same
// leg.
pub data Link { tie: Size, other: Leg }

// For each leg, one link to each tie that depends on its times.
pub fn links_by_leg(ties: [Tie], network: Network) -> List<List<Link>> {
  var links = List.filled(network.calls.size, List<Link>())
  for at, tie in ties {
    for pair in tie.leg_pairs() {
      if links[pair.own].last()?.tie != at {
        links[pair.own].push(Link { tie: at, other: pair.other })
      }
    }
  }

  links
}

data LegPair { own: Leg, other: Leg }

// A leg may come twice, as when a trip has just one, and then its first pair counts.
fn Tie.leg_pairs(self) -> List<LegPair> {
  match self {
    :connection(connection) => both_ways(leg_into(connection.feeder), connection.onward)
    :opposing(a, b, _) => end_pairs(a, b) + end_pairs(b, a)
    :following(a, b, halts) => {
      ends = end_pairs(a, b) + end_pairs(b, a)
      if halts.is_empty() { ends } else { ends + middle_pairs(a, b) + middle_pairs(b, a) }
    }
    :window(call, _) => [LegPair { own: call, other: call }]
  }
}

fn both_ways(one: Leg, other: Leg) -> List<LegPair> {
  [LegPair { own: one, other }, LegPair { own: other, other: one }]
}

// A trip's entry goes with the other's exit, and its exit with the other's entry.
fn end_pairs(own: Passage, other: Passage) -> List<LegPair> {
  [
    LegPair { own: own.enters, other: leg_into(other.leaves) },
    LegPair { own: leg_into(own.leaves), other: other.enters },
  ]
}

// The order at a halt also depends on the legs between a trip's first and its last.
fn middle_pairs(own: Passage, other: Passage) -> List<LegPair> {
  var pairs = List<LegPair>()
  for leg in own.enters + 1..leg_into(own.leaves) {
    pairs.push(LegPair { own: leg, other: other.enters })
  }

  pairs
}

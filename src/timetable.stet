// What makes a timetable valid, and what it costs its passengers. The spec functions state the
// rules over all hours, and the code beside each is proved to give the same answer.
import ./hour { Span, Window }
import ./network { Call, CallId, Connection, Network, Passage, SingleTrack }

// When a train makes one call. The times keep counting along a line, and don't wrap at 60.
pub data Times { arrival: Int, departure: Int }

pub type Timetable { pub readonly network: Network, pub readonly times: List<Times> }
  claim keeps_running_times(@network, @times)
  claim trains_never_meet(@network, @times)
  claim trains_keep_order(@network, @times)
  claim protects_connections(@network, @times)
  claim keeps_windows(@network, @times)

pub fn Timetable.checked(network: Network, times: [Times]) -> Timetable? {
  claim (result is not none) == is_valid(network, times)
  claim if result is some(valid) { valid.network == network and valid.times == times }

  if not is_drivable(network, times) { return none }
  if not meetings(network, times).is_empty() { return none }
  if not overtakings(network, times).is_empty() { return none }
  if not broken_connections(network, times).is_empty() { return none }
  if not missed_windows(network, times).is_empty() { return none }
  Timetable { network, times }
}

pub spec fn is_valid(network: Network, times: [Times]) -> Bool {
  keeps_running_times(network, times)
    and trains_never_meet(network, times)
    and trains_keep_order(network, times)
    and protects_connections(network, times)
    and keeps_windows(network, times)
}

// Each run takes exactly its time, and each stop is within its limits.
pub spec fn keeps_running_times(network: Network, times: [Times]) -> Bool {
  times.size == network.calls.size and every id, call in network.calls {
    call.stop <= times[id].departure - times[id].arrival <= call.stop + call.stretch
      and if call.run is some(run) {
        id > 0 and times[id].arrival == times[id - 1].departure + run
      }
  }
}

pub fn is_drivable(network: Network, times: [Times]) -> Bool {
  claim result == keeps_running_times(network, times)

  if times.size != network.calls.size { return false }
  for id, call in network.calls {
    if not 0 <= stretch_of(call, times[id]) <= call.stretch { return false }
    run = call.run else continue
    if id == 0 or times[id].arrival - times[id - 1].departure != run { return false }
  }

  true
}

// How much longer the train stands than it has to.
pub fn stretch_of(call: Call, times: Times) -> Int { times.departure - times.arrival - call.stop }

pub spec fn trains_never_meet(network: Network, times: [Times]) -> Bool {
  every track in network.single_tracks {
    every outbound in track.outbound {
      every inbound in track.inbound { never_meet(track, outbound, inbound, times) }
    }
  }
}

// In whichever hours two trains run, one has left the track, by the margin, when the other enters.
spec fn never_meet(track: SingleTrack, a: Passage, b: Passage, times: [Times]) -> Bool {
  every hours: Int { take_turns(track, a, b, times, hours) }
}

pub spec fn take_turns(
  track: SingleTrack,
  a: Passage,
  b: Passage,
  times: [Times],
  hours: Int,
) -> Bool {
  arrival(times, a.leaves) + track.margin <= departure(times, b.enters) + 60 * hours
    or arrival(times, b.leaves) + track.margin + 60 * hours <= departure(times, a.enters)
}

pub data Meeting { track: Text, outbound: Passage, inbound: Passage }

pub fn meetings(network: Network, times: [Times]) -> List<Meeting> {
  claim result.is_empty() == trains_never_meet(network, times)

  var found = List<Meeting>()
  for track in network.single_tracks {
    for outbound in track.outbound {
      for inbound in track.inbound {
        if meet(track, outbound, inbound, times) {
          found.push(Meeting { track: track.name, outbound, inbound })
        }
      }
    }
  }

  found
}

fn meet(track: SingleTrack, a: Passage, b: Passage, times: [Times]) -> Bool {
  claim result == not never_meet(track, a, b, times)

  hour.overlap(held(a, track.margin, times), held(b, track.margin, times)) > 0
}

// When a train keeps opposing ones off a single track.
pub fn held(passage: Passage, margin: Int, times: [Times]) -> Span {
  Span { start: times[passage.enters].departure, end: times[passage.leaves].arrival + margin }
}

pub spec fn trains_keep_order(network: Network, times: [Times]) -> Bool {
  every track in network.single_tracks {
    all_keep_order(track.outbound, network.calls, times)
      and all_keep_order(track.inbound, network.calls, times)
  }
}

// This takes each pair of trips once, even if they're made by the same line.
spec fn all_keep_order(passages: [Passage], calls: [Call], times: [Times]) -> Bool {
  every a in passages { keeps_its_place(a, passages, calls, times) }
}

spec fn keeps_its_place(a: Passage, passages: [Passage], calls: [Call], times: [Times]) -> Bool {
  every b in passages {
    if a.enters < b.enters { keep_order(a, b, calls, times) }
  }
}

// In whichever hours two trains run, the same one is ahead all along the track.
spec fn keep_order(a: Passage, b: Passage, calls: [Call], times: [Times]) -> Bool {
  every hours: Int { one_is_ahead(a, b, calls, times, hours) }
}

pub spec fn one_is_ahead(
  a: Passage,
  b: Passage,
  calls: [Call],
  times: [Times],
  hours: Int,
) -> Bool {
  lag_exceeds(a, b, calls, times, -60 * hours) or lag_exceeds(b, a, calls, times, 60 * hours)
}

// b is more than this many minutes behind a at both ends, and into and out of each shared halt.
spec fn lag_exceeds(a: Passage, b: Passage, calls: [Call], times: [Times], minutes: Int) -> Bool {
  departure(times, b.enters) - departure(times, a.enters) > minutes
    and arrival(times, b.leaves) - arrival(times, a.leaves) > minutes
    and every one in a.enters + 1..a.leaves {
      every other in b.enters + 1..b.leaves {
        if is_one_station(calls, one, other) {
          arrival(times, other) - arrival(times, one) > minutes
            and departure(times, other) - departure(times, one) > minutes
        }
      }
    }
}

spec fn is_one_station(calls: [Call], one: Int, other: Int) -> Bool {
  calls.get(one)?.station == calls.get(other)?.station
}

// Two trips that don't keep their order, even if they only draw level. `a` is earlier in the file.
pub data Overtaking { track: Text, a: Passage, b: Passage }

pub fn overtakings(network: Network, times: [Times]) -> List<Overtaking> {
  claim result.is_empty() == trains_keep_order(network, times)

  var found = List<Overtaking>()
  for track in network.single_tracks {
    found.extend(overtakings_among(track.outbound, track.name, network.calls, times))
    found.extend(overtakings_among(track.inbound, track.name, network.calls, times))
  }

  found
}

fn overtakings_among(
  passages: [Passage],
  track: Str,
  calls: [Call],
  times: [Times],
) -> List<Overtaking> {
  claim result.is_empty() == all_keep_order(passages, calls, times)

  var found = List<Overtaking>()
  for at, a in passages {
    invariant found.is_empty()
      == every done in 0..at { keeps_its_place(passages[done], passages, calls, times) }

    others = passages.filter(b => a.enters < b.enters and lose_order(a, b, calls, times))
    found.extend(others.map(b => Overtaking { track, a, b }))
  }

  found
}

fn lose_order(a: Passage, b: Passage, calls: [Call], times: [Times]) -> Bool {
  claim result == not keep_order(a, b, calls, times)

  order_leeway(a, b, shared_halts(a, b, calls), times) < 0
}

// The calls that two trips make at the same halt inside a single track.
pub data Halt { a: CallId, b: CallId }

pub fn shared_halts(a: Passage, b: Passage, calls: [Call]) -> List<Halt> {
  claim every halt in result {
    a.enters < halt.a < a.leaves
      and b.enters < halt.b < b.leaves
      and is_one_station(calls, halt.a, halt.b)
  }

  claim every one in a.enters + 1..a.leaves {
    every other in b.enters + 1..b.leaves {
      if is_one_station(calls, one, other) {
        any halt in result { halt.a == one and halt.b == other }
      }
    }
  }

  var halts = List<Halt>()
  for one in a.enters + 1..a.leaves {
    for other in b.enters + 1..b.leaves {
      if calls[one].station == calls[other].station { halts.push(Halt { a: one, b: other }) }
    }
  }

  halts
}

// How much closer two trains may get before they lose their order. It's negative if they have.
pub inline fn order_leeway(a: Passage, b: Passage, halts: [Halt], times: [Times]) -> Int {
  (least, greatest) = lags(a, b, halts, times)
  hour.leeway(least, greatest)
}

// The least and the greatest time that b is behind a, at the track's ends and at these halts.
fn lags(a: Passage, b: Passage, halts: [Halt], times: [Times]) -> (Int, Int) {
  claim are_lags_within(a, b, halts, times, result.0, result.1)
  claim not are_lags_within(a, b, halts, times, result.0 + 1, result.1)
  claim not are_lags_within(a, b, halts, times, result.0, result.1 - 1)

  entering = times[b.enters].departure - times[a.enters].departure
  leaving = times[b.leaves].arrival - times[a.leaves].arrival
  var least = min(entering, leaving), greatest = max(entering, leaving)
  for halt in halts {
    arriving = times[halt.b].arrival - times[halt.a].arrival
    departing = times[halt.b].departure - times[halt.a].departure
    least = min(least, min(arriving, departing))
    greatest = max(greatest, max(arriving, departing))
  }

  (least, greatest)
}

spec fn are_lags_within(
  a: Passage,
  b: Passage,
  halts: [Halt],
  times: [Times],
  low: Int,
  high: Int,
) -> Bool {
  low <= departure(times, b.enters) - departure(times, a.enters) <= high
    and low <= arrival(times, b.leaves) - arrival(times, a.leaves) <= high
    and every halt in halts {
      low <= arrival(times, halt.b) - arrival(times, halt.a) <= high
        and low <= departure(times, halt.b) - departure(times, halt.a) <= high
    }
}

pub spec fn protects_connections(network: Network, times: [Times]) -> Bool {
  every connection in network.connections { is_honored(connection, times) }
}

// No hour's onward train leaves during the walk, and one leaves within the promised time.
spec fn is_honored(connection: Connection, times: [Times]) -> Bool {
  within = connection.protected_within else return true
  (every hours: Int {
    not 0 <= change_time(connection, times, hours) < connection.walk
  })
    and (any hours: Int {
      connection.walk <= change_time(connection, times, hours) <= within
    })
}

// From the feeder's arrival to the departure of the onward train that runs this many hours later.
spec fn change_time(connection: Connection, times: [Times], hours: Int) -> Int {
  departure(times, connection.onward) + 60 * hours - arrival(times, connection.feeder)
}

pub fn broken_connections(network: Network, times: [Times]) -> List<Connection> {
  claim result.is_empty() == protects_connections(network, times)

  network.connections.filter(connection => is_broken(connection, times))
}

fn is_broken(connection: Connection, times: [Times]) -> Bool {
  claim result == not is_honored(connection, times)

  within = connection.protected_within else return false
  minutes = connection.walk + wait_at(connection, times)

  // This is the hour of the train that the passengers catch.
  spec caught = (minutes - change_time(connection, times, 0)) / 60
  prove change_time(connection, times, caught) == minutes

  minutes > within
}

pub spec fn keeps_windows(network: Network, times: [Times]) -> Bool {
  every id, call in network.calls {
    if call.window is some(window) { hour.is_inside(window, departure(times, id)) }
  }
}

pub data MissedWindow { call: CallId, window: Window }

pub fn missed_windows(network: Network, times: [Times]) -> List<MissedWindow> {
  claim result.is_empty() == keeps_windows(network, times)

  var found = List<MissedWindow>()
  for id, call in network.calls {
    window = call.window else continue
    if window.missed_by(times[id].departure) > 0 { found.push(MissedWindow { call: id, window }) }
  }

  found
}

// The minutes on the platform after the walk. Whoever misses a train waits for the next hour's.
pub fn wait_at(connection: Connection, times: [Times]) -> hour.Minute {
  claim result == platform_minutes(connection, times)

  hour.wait(times[connection.feeder].arrival + connection.walk, times[connection.onward].departure)
}

pub spec fn platform_minutes(connection: Connection, times: [Times]) -> Int {
  ready = arrival(times, connection.feeder) + connection.walk
  (departure(times, connection.onward) - ready).floor_mod(60)
}

// Passenger minutes an hour, spent waiting for an onward train.
pub spec fn wait_changing(network: Network, times: [Times]) -> Int {
  network.connections.sum(connection => connection.passengers * platform_minutes(connection, times))
}

// Passenger minutes an hour, spent on board in stretched stops.
pub spec fn wait_aboard(network: Network, times: [Times]) -> Int {
  range_list(0, network.calls.size).sum(id => wait_in_stop(network, times, id))
}

spec fn wait_in_stop(network: Network, times: [Times], id: Int) -> Int {
  call = network.calls.get(id) else return 0
  call.aboard * (departure(times, id) - arrival(times, id) - call.stop)
}

pub spec fn total_wait(network: Network, times: [Times]) -> Int {
  wait_changing(network, times) + wait_aboard(network, times)
}

pub spec fn has_no_stretch(network: Network, times: [Times]) -> Bool {
  every id, call in network.calls { departure(times, id) == arrival(times, id) + call.stop }
}

pub proof fn no_wait_aboard(network: Network, times: [Times]) {
  claim if has_no_stretch(network, times) { wait_aboard(network, times) == 0 }
}

pub proof fn wait_aboard_is_not_negative(network: Network, times: [Times]) {
  require keeps_running_times(network, times)
  claim wait_aboard(network, times) >= 0
}

pub data Wait { changing: Int, aboard: Int }

pub fn Wait.of(network: Network, times: [Times]) -> Wait {
  claim result.changing == wait_changing(network, times)
  claim result.aboard == wait_aboard(network, times)

  var changing = 0, aboard = 0
  for connection in network.connections {
    changing += connection.passengers * wait_at(connection, times)
  }

  for id, call in network.calls { aboard += call.aboard * stretch_of(call, times[id]) }
  Wait { changing, aboard }
}

pub fn Wait.total(self) -> Int { @changing + @aboard }

// A spec needs a value for any id. The code panics on one that isn't in the list.
pub spec fn arrival(times: [Times], call: Int) -> Int { times.get(call)?.arrival else 0 }
pub spec fn departure(times: [Times], call: Int) -> Int { times.get(call)?.departure else 0 }

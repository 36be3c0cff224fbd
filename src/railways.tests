// Made-up railways, for the tests of other modules. They're all read from JSON, as a user's are.
import json
import random { Rng }
import ./entries {
  CallEntry, ConnectionEntry, DoubleTrackEntry, LineEntry, NetworkEntry, SingleTrackEntry,
}
import ./hour { Minute, Window }
import ./network { Network, Passage }
import ./network_file
import ./timetable { Times }
import ./tracks { Name }

pub fn network_of(file: NetworkEntry) -> Network { network_file.parse(json.encode(file)) }

// Lines run up and down one valley, in which loops and halts take turns. With many lines or long
// runs, there may be no valid timetable.
pub fn valley(seed: u32, line_count: Size, longest_run: Int = 8) -> Network {
  var rng = random.new(seed), file = NetworkEntry { lines: [] }
  stations = List<Name>.filled_by(7, at => "S{at}")
  for at in 0..6 by 2 {
    margin = rng.below(3)
    file.single_tracks.push(SingleTrackEntry { stations: stations[at..=at + 2], margin })
  }

  for line in 0..line_count {
    route = if line % 2 == 0 { copy stations } else { stations.reversed() }
    file.lines.push(any_line("L{line}", route, longest_run, edit rng))
  }

  file.connections = any_connections(file.lines, edit rng)
  network_of(file)
}

fn any_line(name: Name, route: [Name], longest_run: Int, edit rng: Rng) -> LineEntry {
  var calls = List<CallEntry>()
  for at, station in route {
    is_end = at == 0 or at == route.size - 1
    calls.push(CallEntry {
      at: station,
      run: if at == 0 { none } else { 1 + rng.below(longest_run) },
      stop: if is_end { 0 } else { rng.below(2) },
      stretch: if is_end { 0 } else { rng.below(5) },
      aboard: rng.below(80),
      today: none,
      window: none,
    })
  }

  LineEntry { name, passengers: rng.below(500), calls }
}

fn any_connections(lines: [LineEntry], edit rng: Rng) -> List<ConnectionEntry> {
  var connections = List<ConnectionEntry>()
  for from in lines {
    for feeder in from.calls[1..] {
      if from.calls[1..].count(call => call.at == feeder.at) > 1 { continue }
      for to in lines {
        departures = to.calls[..to.calls.size - 1].count(call => call.at == feeder.at)
        if from.name == to.name or departures != 1 or not rng.chance(0.3) { continue }
        walk = rng.below(5)
        passengers = rng.below(60)
        within: Minute? = if rng.chance(0.15) { walk + rng.below(56) } else { none }
        connections.push(ConnectionEntry {
          at: feeder.at,
          from: from.name,
          to: to.name,
          walk,
          passengers,
          protected: within is not none,
          within,
        })
      }
    }
  }

  connections
}

// A file, and where its trains really go, which is noted as they're drawn.
pub data Tangle {
  file: NetworkEntry,
  stations: List<Name> = ["S0"],  // every loop and halt, from west to east
  trips: List<Trip> = [],
  hides_a_train: Bool = false,
}

// One train's trip over the single track that has this position in the file.
pub data Trip { track: Size, is_outbound: Bool, passage: Passage }

// The track between two loops, from west to east.
data Section { stations: List<Name>, single: Size?, is_listed_eastward: Bool }

// A row of loops, with single or double track between them, and a double track listed over them
// all. Lines skip halts, turn back and use a track again. They skip a loop with `express_chance`.
pub fn tangle(seed: u32, line_count: Size, express_chance: F64 = 0.0) -> Tangle {
  var rng = random.new(seed), drawn = Tangle { file: NetworkEntry { lines: [] } }
  var sections = List<Section>()
  for at in 0..4 { sections.push(add_section(edit drawn.file, at, edit rng)) }
  for section in sections { drawn.stations.extend(section.stations[1..]) }
  drawn.file.double_tracks.push(DoubleTrackEntry { stations: List.filled_by(5, at => "S{at}") })
  for line in 0..line_count {
    route = any_route(edit drawn, sections, express_chance, edit rng)
    drawn.file.lines.push(any_line("L{line}", route, 3, edit rng))
  }

  if not drawn.hides_a_train { double_unused_tracks(edit drawn) }
  drawn.file.connections = any_connections(drawn.file.lines, edit rng)
  drawn
}

// A file can't have a single track with no trains.
fn double_unused_tracks(edit drawn: Tangle) {
  for at in reverse 0..drawn.file.single_tracks.size {
    if drawn.trips.any(trip => trip.track == at) { continue }
    unused = drawn.file.single_tracks.remove(at)
    drawn.file.double_tracks.push(DoubleTrackEntry { stations: unused.stations })
    for edit trip in drawn.trips {
      if trip.track > at { trip.track -= 1 }
    }
  }
}

fn add_section(edit file: NetworkEntry, at: Size, edit rng: Rng) -> Section {
  var stations: List<Name> = ["S{at}"]
  for halt in 0..rng.below(3) { stations.push("H{at}.{halt}") }
  stations.push("S{at + 1}")
  is_listed_eastward = rng.chance(0.5)
  listed = if is_listed_eastward { copy stations } else { stations.reversed() }
  if rng.chance(0.4) {
    file.double_tracks.push(DoubleTrackEntry { stations: listed })
    return Section { stations, single: none, is_listed_eastward }
  }

  file.single_tracks.push(SingleTrackEntry { stations: listed, margin: rng.below(2) })
  Section { stations, single: file.single_tracks.size - 1, is_listed_eastward }
}

fn any_route(
  edit drawn: Tangle,
  sections: [Section],
  express_chance: F64,
  edit rng: Rng,
) -> List<Name> {
  first = drawn.file.lines.sum(line => line.calls.size)
  var at = rng.below(sections.size + 1), is_eastward = rng.chance(0.5)
  var route: List<Name> = ["S{at}"]
  for _ in 0..=rng.below(5) {
    is_eastward = at == 0 or (at < sections.size and is_eastward != rng.chance(0.3))
    room = if is_eastward { sections.size - at } else { at }
    count = if rng.chance(express_chance) { 1 + rng.below(room) } else { 1 }
    crossed = if is_eastward { sections[at..at + count] } else { sections[at - count..at] }
    at += if is_eastward { count } else { -count }
    [section] = crossed else {
      drawn.hides_a_train = drawn.hides_a_train or crossed.any(part => part.single is not none)
      route.push("S{at}")
      continue
    }

    enters = first + route.size - 1
    ahead = if is_eastward { copy section.stations } else { section.stations.reversed() }
    for halt in ahead[1..ahead.size - 1] {
      if rng.chance(0.5) { route.push(halt) }
    }

    route.push("S{at}")
    track = section.single else continue
    drawn.trips.push(Trip {
      track,
      is_outbound: is_eastward == section.is_listed_eastward,
      passage: Passage { enters, leaves: first + route.size - 1 },
    })
  }

  route
}

// A test that calls this runs with a valley, and again with a tangle, which has tracks with two
// halts. Only a valley has long runs.
pub fn any_railway(
  seed: u32,
  valley_lines: Size,
  tangle_lines: Size,
  longest_run: Int = 8,
) -> Network {
  if each(true, false) { return valley(seed, valley_lines, longest_run) }
  network_of(tangle(seed, tangle_lines).file)
}

// A test that calls this runs with the railway as it is, and again with windows.
pub fn with_or_without_windows(seed: u32, take network: Network) -> Network {
  if each(true, false) { return network }
  with_windows(seed, network, any_times(seed, network))
}

// Any start for each line, and any allowed stretch for each stop.
pub fn any_times(seed: u32, network: Network) -> List<Times> {
  var rng = random.new(seed), times = List<Times>(), now = 0
  for call in network.calls {
    arrival = if call.run is some(run) { now + run } else { rng.below(180) - 60 }
    now = arrival + call.stop + rng.below(call.stretch + 1)
    times.push(Times { arrival, departure: now })
  }

  times
}

pub fn starts(network: Network, times: [Times]) -> List<Minute> {
  network.lines.map(line => hour.minute_of(times[line.first].departure))
}

// Drops the trips and the protection that make these times invalid.
pub fn fitted_to(take network: Network, times: [Times]) -> Network {
  broken = timetable.broken_connections(network, times)
  for edit connection in network.connections {
    if broken.has(connection) { connection.protected_within = none }
  }

  clashing = timetable.meetings(network, times).map(meeting => meeting.inbound)
    + timetable.overtakings(network, times).map(overtaking => overtaking.b)
  for edit track in network.single_tracks {
    track.outbound.retain(passage => not clashing.has(passage))
    track.inbound.retain(passage => not clashing.has(passage))
  }

  network
}

// Has each line run today at these times, with the given chance. Some calls with the shortest stop
// don't say so.
pub fn with_today(seed: u32, take network: Network, times: [Times], chance: F64) -> Network {
  var rng = random.new(seed)
  for line in copy network.lines {
    if not rng.chance(chance) { continue }
    for id in line.first..line.last {
      is_needed = id == line.first or timetable.stretch_of(network.calls[id], times[id]) > 0
      if is_needed or rng.chance(0.5) {
        network.calls[id].today = hour.minute_of(times[id].departure)
      }
    }
  }

  network
}

// Gives some departures a window that these times keep. Half of those are pinned to their minute.
pub fn with_windows(seed: u32, take network: Network, times: [Times]) -> Network {
  var rng = random.new(seed)
  chance = rng.float() / 3.0
  for line in copy network.lines {
    for id in line.first..line.last {
      if not rng.chance(chance) { continue }
      length = if rng.chance(0.5) { 1 } else { 1 + rng.below(60) }
      first = hour.minute_of(times[id].departure - rng.below(length))
      network.calls[id].window = Window { first, last: hour.minute_of(first + length - 1) }
    }
  }

  network
}

// Two railways in one network, with nothing to tie them together.
pub fn beside(take network: Network, take other: Network) -> Network {
  (lines, calls) = (network.lines.size, network.calls.size)
  for edit call in other.calls { call.line += lines }
  for edit line in other.lines {
    line.first += calls
    line.last += calls
  }

  for edit change in other.connections {
    change.feeder += calls
    change.onward += calls
  }

  for edit track in other.single_tracks {
    track.outbound = track.outbound.map(passage => renumbered(passage, calls))
    track.inbound = track.inbound.map(passage => renumbered(passage, calls))
  }

  network.lines.extend(other.lines)
  network.calls.extend(other.calls)
  network.single_tracks.extend(other.single_tracks)
  network.connections.extend(other.connections)
  network
}

fn renumbered(passage: Passage, by: Size) -> Passage {
  Passage { enters: passage.enters + by, leaves: passage.leaves + by }
}

// Reads a network from JSON. It refuses whatever could hide a train from the single-track rule,
// such as a misspelled field, or a run over track that the file doesn't list.
import json { Json }
import ./hour { Minute }
import ./network {
  Call, CallId, Connection, Line, Minutes, Network, Passage, Passengers, SingleTrack,
}
import ./tracks { Name }

pub data Invalid { message: Text }

data NetworkEntry is Json {
  lines: List<LineEntry>,
  single_tracks: List<SingleTrackEntry> = [],
  double_tracks: List<DoubleTrackEntry> = [],
  connections: List<ConnectionEntry> = [],
}

data LineEntry { name: Name, passengers: Passengers, calls: List<CallEntry> }
data SingleTrackEntry { stations: List<Name>, margin: Minute = 0 }
data DoubleTrackEntry { stations: List<Name> }

data CallEntry {
  at: Name,
  run: Minutes?,
  stop: Minutes = 0,
  stretch: Minute = 0,
  aboard: Passengers?,
}

data ConnectionEntry {
  at: Name,
  from: Name,
  to: Name,
  walk: Minute,
  passengers: Passengers,
  protected: Bool = false,
  within: Minute?,
}

pub fn parse(source: [u8]) -> Network {
  entry = json.decode_strict<NetworkEntry>(source) catch e { fail Invalid { message: "{e}" } }
  singles = entry.single_tracks.map(track => track.stations)
  listed = singles + entry.double_tracks.map(track => track.stations)
  var network = Network {}
  for line in entry.lines {
    check_calls(line)
    check_runs_are_on_tracks(line, singles, listed)
    add_line(edit network, line)
  }

  network.single_tracks = entry.single_tracks.map(track => single_track(network, track))
  network.connections = entry.connections.map(change => connection(network, change))
  network
}

fn check_calls(line: LineEntry) {
  if line.calls.size < 2 {
    fail Invalid { message: "{line.name} needs at least two calls" }
  }

  for at, call in line.calls {
    if call_problem(call, at == 0, at == line.calls.size - 1) is some(problem) {
      fail Invalid { message: "{line.name} at {call.at}: {problem}" }
    }
  }
}

fn call_problem(call: CallEntry, is_first: Bool, is_last: Bool) -> Text? {
  if is_first and call.run is not none { return "the first call can't have a run" }
  if not is_first and call.run is none | some(0) { return "run has to be at least 1" }
  if (is_first or is_last) and (call.stop > 0 or call.stretch > 0) {
    return "the ends of a line can't have a stop or a stretch"
  }

  if call.stretch > 0 and call.aboard is none { return "a stretch needs the number aboard" }
  none
}

fn check_runs_are_on_tracks(line: LineEntry, singles: [List<Name>], listed: [List<Name>]) {
  for at in 1..line.calls.size {
    from = line.calls[at - 1].at
    to = line.calls[at].at
    if not listed.any(track => tracks.joins(track, from, to)) {
      fail Invalid { message: "{line.name} runs from {from} to {to}, but no track joins them" }
    }

    if tracks.find_skipped(singles, listed, from, to) is some(skipped) {
      fail Invalid {
        message: "{line.name} may use single track {singles[skipped].join(" - ")} on its way from "
          + "{from} to {to}, so it has to list the stations that it passes",
      }
    }
  }
}

fn add_line(edit network: Network, entry: LineEntry) {
  if network.lines.any(line => line.name == entry.name) {
    fail Invalid { message: "two lines are named {entry.name}" }
  }

  first = network.calls.size
  for call in entry.calls {
    network.calls.push(Call {
      line: network.lines.size,
      station: call.at,
      run: call.run,
      stop: call.stop,
      stretch: call.stretch,
      aboard: call.aboard else 0,
    })
  }

  last = network.calls.size - 1
  network.lines.push(Line { name: entry.name, passengers: entry.passengers, first, last })
}

fn single_track(network: Network, entry: SingleTrackEntry) -> SingleTrack {
  name = entry.stations.join(" - ")
  if entry.stations.size < 2 or Set.of(entry.stations).size < entry.stations.size {
    fail Invalid { message: "single track [{name}] needs two or more stations, each listed once" }
  }

  var track = SingleTrack { name, margin: entry.margin, outbound: [], inbound: [] }
  for line in network.lines { add_passages(edit track, entry.stations, network, line) }
  track
}

// Records each time that the line runs over the track. It may skip the halts between the ends.
fn add_passages(edit track: SingleTrack, stations: [Name], network: Network, line: Line) {
  calls = network.calls[line.first..=line.last]
  places = calls.map(call => stations.find_where(station => station == call.station))
  far_end = stations.size - 1
  var enters = line.first
  for at, found in places {
    place = found else continue
    if 0 < place < far_end {
      if runs_through(places, at) { continue }
      fail Invalid {
        message: "{line.name} has to run through {stations[place]}, on single track {track.name}",
      }
    }

    if at > 0 and places[at - 1] is not none {
      edit passages = if place == far_end { track.outbound } else { track.inbound }
      passages.push(Passage { enters, leaves: line.first + at })
    }

    enters = line.first + at
  }
}

// Whether the calls before and after this one are on the track too, on opposite sides of it.
fn runs_through(places: [Int?], at: Size) -> Bool {
  if at == 0 or at == places.size - 1 { return false }
  [some(before), some(here), some(after)] = places[at - 1..=at + 1] else return false
  before < here < after or after < here < before
}

fn connection(network: Network, entry: ConnectionEntry) -> Connection {
  if entry.within is some(within) and (not entry.protected or within < entry.walk) {
    fail entry.invalid("within needs protected, and can't be less than walk")
  }

  from = entry.line_named(network, entry.from)
  to = entry.line_named(network, entry.to)
  feeder = only_call_at(network, entry.at, from.first + 1, from.last)
    else fail entry.invalid("{from.name} has to arrive there exactly once")
  onward = only_call_at(network, entry.at, to.first, to.last - 1)
    else fail entry.invalid("{to.name} has to leave there exactly once")

  Connection {
    feeder,
    onward,
    walk: entry.walk,
    passengers: entry.passengers,
    protected_within: if entry.protected { entry.within else 59 } else { none },
  }
}

fn ConnectionEntry.invalid(self, problem: Str) -> Invalid {
  Invalid { message: "connection from {@from} to {@to} at {@at}: {problem}" }
}

fn ConnectionEntry.line_named(self, network: Network, name: Str) -> Line {
  network.lines.first_where(line => line.name == name) else fail @invalid("there's no line {name}")
}

fn only_call_at(network: Network, station: Str, first: CallId, last: CallId) -> CallId? {
  calls = network.calls[first..=last]
  if calls.count(call => call.station == station) > 1 { return none }
  first + (try calls.find_where(call => call.station == station))
}

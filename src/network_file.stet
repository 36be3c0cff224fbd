// Reads a network from JSON. It refuses slips that could hide a train from the single-track rule,
// such as a misspelled field, or a run over track that the file doesn't list. README.md has those
// that it can't tell from a fair file.
import json
import ./entries {
  CallEntry, ConnectionEntry, LineEntry, NetworkEntry, SingleTrackEntry, describes, has_lines,
  has_no_detour, is_call, is_connection, is_only_call, is_single_track, shows_its_tracks,
}
import ./hour { Window, clock_face }
import ./network { Call, CallId, Connection, Line, Network, SingleTrack }
import ./old_timetable
import ./passages { is_used }
import ./timetable
import ./tracks { Name }

pub data Invalid { message: Text }

pub fn parse(source: [u8]) -> Network {
  // The network has the file's lines, tracks and connections, and no train is hidden from a track.
  claim if succeeds {
    any json.decode_strict<NetworkEntry>(text, skips_unknown_fields) returned file {
      text == source and not skips_unknown_fields and describes(file, result)
    }
  }

  file = json.decode_strict<NetworkEntry>(source) catch e { fail Invalid { message: "{e}" } }
  network_of(file)
}

fn network_of(file: NetworkEntry) -> Network {
  claim if succeeds { describes(file, result) }

  singles = file.single_tracks.map(track => track.stations)
  listed = singles + file.double_tracks.map(track => track.stations)
  check_spellings(listed)

  var network = Network {}
  for at, line in file.lines {
    invariant has_lines(network.lines, network.calls, file.lines[..at])

    check_calls(line)
    check_runs_are_on_tracks(line, singles, listed)
    add_line(edit network, line)
  }

  check_today_is_drivable(network)
  network.single_tracks = file.single_tracks.map(track => single_track(network, track))
  check_halts_agree(file)
  network.connections = file.connections.map(change => connection(network, change))
  check_single_tracks_are_used(network.single_tracks)
  prove every at, entry in file.single_tracks { is_used(entry.stations, network.calls) } by {
    has_train(network.single_tracks[at], entry, network.calls)
  }

  network
}

// A single track that spelled a station in its own way would seem to have no trains there.
fn check_spellings(listed: [List<Name>]) {
  (one, other) = tracks.find_look_alikes(listed) else return
  fail Invalid {
    message: "stations \"{one}\" and \"{other}\" differ only in case, in spacing or invisibly. "
      + "Copy one spelling over the other",
  }
}

fn check_calls(line: LineEntry) {
  claim if succeeds {
    line.calls.size >= 2
      and every at, call in line.calls { (call.run is none) == (at == 0) and call.run != 0 }
  }

  if line.calls.size < 2 {
    fail Invalid { message: "{line.name} needs at least two calls" }
  }

  for at, call in line.calls {
    if call_problem(call, at == 0, at == line.calls.size - 1) is some(problem) {
      fail Invalid { message: "{line.name} at {call.at}: {problem}" }
    }

    if call.today is not none and line.calls[0].today is none {
      fail Invalid { message: "{line.name} at {call.at}: today has to be on the first call too" }
    }
  }
}

fn call_problem(call: CallEntry, is_first: Bool, is_last: Bool) -> Text? {
  if is_first and call.run is not none { return "the first call can't have a run" }
  if not is_first and call.run is none | some(0) { return "run has to be at least 1" }
  if (is_first or is_last) and (call.stop > 0 or call.stretch > 0) {
    return "the ends of a line can't have a stop or a stretch"
  }

  if call.stretch > 0 and call.aboard is none { return "a stretch needs the number aboard" }
  if is_last and call.window is not none { return "the last call can't have a window" }
  if is_last and call.today is not none { return "the last call can't have today" }
  none
}

fn check_runs_are_on_tracks(line: LineEntry, singles: [List<Name>], listed: [List<Name>]) {
  claim if succeeds { shows_its_tracks(line, singles, listed) }

  for at in 1..line.calls.size {
    from = line.calls[at - 1].at
    to = line.calls[at].at
    if not listed.any(track => tracks.joins(track, from, to)) {
      fail Invalid { message: "{line.name} runs from {from} to {to}, but no track joins them" }
    }

    if tracks.find_skipped(singles, listed, from, to) is some(skipped) {
      fail Invalid {
        message: "{line.name} may use single track {singles[skipped].join(" - ")} on its way from "
          + "{from} to {to}, so it has to list the stations that it passes",
      }
    }
  }
}

fn add_line(edit network: Network, entry: LineEntry) {
  spec start = old network.calls.size
  claim if succeeds {
    network.calls.size == start + entry.calls.size
      and (every id in 0..start { network.calls[id] == (old network.calls)[id] })
      and every id in start..network.calls.size {
        is_call(network.calls[id], old network.lines.size, entry.calls[id - start])
      }
  }

  if network.lines.any(line => line.name == entry.name) {
    fail Invalid { message: "two lines are named {entry.name}" }
  }

  first = network.calls.size
  for call in entry.calls {
    network.calls.push(Call {
      line: network.lines.size,
      station: call.at,
      run: call.run,
      stop: call.stop,
      stretch: call.stretch,
      aboard: call.aboard else 0,
      today: call.today,
      window: call.window.map(minutes => Window { first: minutes[0], last: minutes[1] }),
    })
  }

  last = network.calls.size - 1
  network.lines.push(Line { name: entry.name, passengers: entry.passengers, first, last })
}

fn check_today_is_drivable(network: Network) {
  times = old_timetable.todays_times(network)
  for id, call in network.calls {
    if timetable.stretch_of(call, times[id]) <= call.stretch { continue }
    earliest = times[id].arrival + call.stop
    var possible = clock_face(earliest)
    if call.stretch > 0 { possible.add(" to {clock_face(earliest + call.stretch)}") }
    fail Invalid {
      message: "{network.line_name(id)} at {call.station}: today is "
        + "{clock_face(times[id].departure)}, but the runs, stops and stretches only allow "
        + possible,
    }
  }
}

fn single_track(network: Network, entry: SingleTrackEntry) -> SingleTrack {
  claim if succeeds { is_single_track(result, entry, network.calls) }

  name = entry.stations.join(" - ")
  if entry.stations.size < 2 or Set.of(entry.stations).size < entry.stations.size {
    fail Invalid { message: "single track [{name}] needs two or more stations, each listed once" }
  }

  if passages.find_stranded(entry.stations, network.calls) is some(call) {
    fail Invalid {
      message: "{network.line_name(call)} has to run through {network.calls[call].station}, "
        + "on single track {name}",
    }
  }

  SingleTrack {
    name,
    margin: entry.margin,
    outbound: passages.over(:outbound, entry.stations, network.calls),
    inbound: passages.over(:inbound, entry.stations, network.calls),
  }
}

// A train that called at a halt which only the double track has there would seem to be on the
// double track all the way.
fn check_halts_agree(file: NetworkEntry) {
  claim if succeeds { has_no_detour(file) }

  for single in file.single_tracks {
    for double in file.double_tracks {
      (from, to) = tracks.find_detour(single.stations, double.stations)
        else tracks.find_parted(single.stations, double.stations)
        else continue
      fail Invalid {
        message: "single track {single.stations.join(" - ")} and double track "
          + "{double.stations.join(" - ")} differ between {from} and {to}, so correct the list, or "
          + "split the double track there if it goes another way",
      }
    }
  }
}

// Its trains may be on a double track that's listed over it, and that spells an end another way.
fn check_single_tracks_are_used(singles: [SingleTrack]) {
  for track in singles {
    if track.outbound.is_empty() and track.inbound.is_empty() {
      fail Invalid {
        message: "no train runs over single track {track.name}, so check the spelling of its "
          + "stations, or remove it",
      }
    }
  }
}

// A passage is made of runs along the track, so a track that has one is used.
proof fn has_train(track: SingleTrack, entry: SingleTrackEntry, calls: [Call]) {
  require is_single_track(track, entry, calls)
  require not (track.outbound.is_empty() and track.inbound.is_empty())
  claim is_used(entry.stations, calls)
}

fn connection(network: Network, entry: ConnectionEntry) -> Connection {
  claim if succeeds { is_connection(result, entry, network.lines, network.calls) }

  if entry.protected and entry.within is none {
    fail invalid(
      entry,
      "protected needs within, the longest time from arrival to departure. "
        + "Write 59 to allow any wait",
    )
  }

  if entry.within is some(within) and (not entry.protected or within < entry.walk) {
    fail invalid(entry, "within needs protected, and can't be less than walk")
  }

  from = line_named(entry, network, entry.from)
  to = line_named(entry, network, entry.to)
  feeder = only_call_at(network, entry.at, from.first + 1, from.last)
    else fail invalid(entry, "{from.name} has to arrive there exactly once")
  onward = only_call_at(network, entry.at, to.first, to.last - 1)
    else fail invalid(entry, "{to.name} has to leave there exactly once")

  Connection {
    feeder,
    onward,
    walk: entry.walk,
    passengers: entry.passengers,
    protected_within: entry.within,
  }
}

fn invalid(entry: ConnectionEntry, problem: Str) -> Invalid {
  Invalid { message: "connection from {entry.from} to {entry.to} at {entry.at}: {problem}" }
}

fn line_named(entry: ConnectionEntry, network: Network, name: Str) -> Line {
  network.lines.first_where(line => line.name == name)
    else fail invalid(entry, "there's no line {name}")
}

fn only_call_at(network: Network, station: Str, first: CallId, last: CallId) -> CallId? {
  claim if result is some(id) { is_only_call(id, station, network.calls, first, last) }

  calls = network.calls[first..=last]
  if calls.count(call => call.station == station) > 1 { return none }
  first + (try calls.find_where(call => call.station == station))
}

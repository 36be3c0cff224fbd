// What a network file says, and what it takes for a Network to say the same.
import json { Json }
import ./hour { Minute }
import ./network {
  Call, CallId, Connection, Line, Minutes, Network, Passengers, SingleTrack, are_lines_of,
}
import ./passages { are_passages, is_through, is_used }
import ./tracks { Name, has_detour, may_use }

pub data NetworkEntry is Json {
  lines: List<LineEntry>,
  single_tracks: List<SingleTrackEntry> = [],
  double_tracks: List<DoubleTrackEntry> = [],
  connections: List<ConnectionEntry> = [],
}

pub data LineEntry { name: Name, passengers: Passengers, calls: List<CallEntry> }
pub data SingleTrackEntry { stations: List<Name>, margin: Minute = 0 }
pub data DoubleTrackEntry { stations: List<Name> }

pub data CallEntry {
  at: Name,
  run: Minutes?,
  stop: Minutes = 0,
  stretch: Minute = 0,
  aboard: Passengers?,
  today: Minute?,
  window: [Minute; 2]?,
}

pub data ConnectionEntry {
  at: Name,
  from: Name,
  to: Name,
  walk: Minute,
  passengers: Passengers,
  protected: Bool = false,
  within: Minute?,
}

pub spec fn describes(file: NetworkEntry, network: Network) -> Bool {
  singles = file.single_tracks.map(track => track.stations)
  listed = singles + file.double_tracks.map(track => track.stations)
  has_lines(network.lines, network.calls, file.lines)
    and (every line in file.lines { shows_its_tracks(line, singles, listed) })
    and network.single_tracks.size == file.single_tracks.size
    and (every at, entry in file.single_tracks {
      is_single_track(network.single_tracks[at], entry, network.calls)
    })
    and (every entry in file.single_tracks { is_used(entry.stations, network.calls) })
    and has_no_detour(file)
    and network.connections.size == file.connections.size
    and every at, entry in file.connections {
      is_connection(network.connections[at], entry, network.lines, network.calls)
    }
}

pub spec fn has_no_detour(file: NetworkEntry) -> Bool {
  every single in file.single_tracks {
    every double in file.double_tracks { not has_detour(single.stations, double.stations) }
  }
}

// These are the file's lines and calls, in its order, and there are no others.
pub spec fn has_lines(lines: [Line], calls: [Call], entries: [LineEntry]) -> Bool {
  lines.size == entries.size
    and are_lines_of(lines, calls)
    and (every id, entry in entries { is_line(lines[id], id, entry, calls) })
    and every id, line in lines {
      every before in 0..id { lines[before].name != line.name }
    }
}

spec fn is_line(line: Line, id: Int, entry: LineEntry, calls: [Call]) -> Bool {
  line.name == entry.name
    and line.passengers == entry.passengers
    and line.first + entry.calls.size == line.last + 1 <= calls.size
    and every at, call in entry.calls { is_call(calls[line.first + at], id, call) }
}

pub spec fn is_call(call: Call, line: Int, entry: CallEntry) -> Bool {
  call.line == line
    and call.station == entry.at
    and call.run == entry.run
    and call.stop == entry.stop
    and call.stretch == entry.stretch
    and call.aboard == (entry.aboard else 0)
    and call.today == entry.today
    and call.window?.first == entry.window.map(minutes => minutes[0])
    and call.window?.last == entry.window.map(minutes => minutes[1])
}

// Each run is on some listed track, and has both of its ends on any single track that it may use.
pub spec fn shows_its_tracks(line: LineEntry, singles: [List<Name>], listed: [List<Name>]) -> Bool {
  every at in 1..line.calls.size {
    from = line.calls[at - 1].at
    to = line.calls[at].at
    from != to
      and (any track in listed { track.has(from) and track.has(to) })
      and every single in singles {
        if may_use(listed, from, to, single) { single.has(from) and single.has(to) }
      }
  }
}

pub spec fn is_single_track(track: SingleTrack, entry: SingleTrackEntry, calls: [Call]) -> Bool {
  track.margin == entry.margin
    and (every id in 0..calls.size { is_through(entry.stations, calls, id) })
    and are_passages(track.outbound, :outbound, entry.stations, calls)
    and are_passages(track.inbound, :inbound, entry.stations, calls)
}

// It joins the one arrival and the one departure that the entry can mean, on the entry's terms.
pub spec fn is_connection(
  connection: Connection,
  entry: ConnectionEntry,
  lines: [Line],
  calls: [Call],
) -> Bool {
  connection.walk == entry.walk
    and connection.passengers == entry.passengers
    and (connection.protected_within is not none) == entry.protected
    and connection.protected_within == entry.within
    and (any from in lines {
      from.name == entry.from
        and is_only_call(connection.feeder, entry.at, calls, from.first + 1, from.last)
    })
    and any to in lines {
      to.name == entry.to
        and is_only_call(connection.onward, entry.at, calls, to.first, to.last - 1)
    }
}

// Of the calls from `first` to `last`, this one is at the station and no other is.
pub spec fn is_only_call(id: CallId, station: Str, calls: [Call], first: Int, last: Int) -> Bool {
  0 <= first <= id <= last < calls.size
    and every other in first..=last { (calls[other].station == station) == (other == id) }
}

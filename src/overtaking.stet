// The harm that the rule on order is there to prevent. Like head_on.stet, it's stated with the
// file's stations, so it doesn't trust the lists of passages that the check works from.
import ./entries { NetworkEntry, describes }
import ./network { Call, Passage }
import ./passages { Way, are_passages, is_passage }
import ./timetable { Timetable, one_is_ahead }
import ./tracks { Name }

// Take any two trips the same way over a single track, with b moved by any number of hours. If b
// doesn't enter before a, it enters after a and reaches the far end after it. It also arrives after
// a, and leaves after it, at each halt where both call.
pub proof fn never_happens(
  file: NetworkEntry,
  timetable: Timetable,
  at: Size,
  way: Way,
  a: Passage,
  b: Passage,
  hours: Int,
) {
  require describes(file, timetable.network) and at < file.single_tracks.size
  require is_passage(a, way, file.single_tracks[at].stations, timetable.network.calls)
  require is_passage(b, way, file.single_tracks[at].stations, timetable.network.calls)
  require a != b or hours != 0
  require timetable.times[a.enters].departure <= timetable.times[b.enters].departure + 60 * hours
  claim timetable.times[a.enters].departure < timetable.times[b.enters].departure + 60 * hours
  claim timetable.times[a.leaves].arrival < timetable.times[b.leaves].arrival + 60 * hours
  claim every one in a.enters + 1..a.leaves {
    every other in b.enters + 1..b.leaves {
      if timetable.network.calls[one].station == timetable.network.calls[other].station {
        timetable.times[one].arrival < timetable.times[other].arrival + 60 * hours
          and timetable.times[one].departure < timetable.times[other].departure + 60 * hours
      }
    }
  }

  stations = file.single_tracks[at].stations
  calls = timetable.network.calls
  track = timetable.network.single_tracks[at]
  listed = if way is :outbound { track.outbound } else { track.inbound }
  is_listed(a, listed, way, stations, calls)
  is_listed(b, listed, way, stations, calls)
  if a.enters < b.enters {
    prove one_is_ahead(a, b, calls, timetable.times, hours)
  } else if b.enters < a.enters {
    prove one_is_ahead(b, a, calls, timetable.times, -hours)
  } else {
    are_one_trip(a, b, way, stations, calls)
  }
}

proof fn is_listed(trip: Passage, listed: [Passage], way: Way, stations: [Name], calls: [Call]) {
  require are_passages(listed, way, stations, calls) and is_passage(trip, way, stations, calls)
  claim listed.has(trip)

  found = listed.first_where(other => other.enters <= trip.enters < other.leaves) else return
  are_one_trip(found, trip, way, stations, calls)
}

// No trip starts in the middle of another.
proof fn are_one_trip(a: Passage, b: Passage, way: Way, stations: [Name], calls: [Call]) {
  require is_passage(a, way, stations, calls) and is_passage(b, way, stations, calls)
  require a.enters <= b.enters < a.leaves
  claim a == b
}

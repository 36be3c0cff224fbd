// Finds when each train is on a single track. The rule about opposing trains only sees these.
import ./network { Call, CallId, Passage }
import ./tracks { Name }

// Outbound trains go from a track's first station to its last.
pub type Way = outbound | inbound

// How many stations of the track a train has behind it here, if the station is on the track.
pub spec fn progress(way: Way, stations: [Name], station: Str) -> Int? {
  place = try stations.find_where(listed => listed == station)
  if way is :outbound { place } else { stations.size - 1 - place }
}

// Whether the run that ends at this call goes along the track, that way. It may skip halts.
pub spec fn runs_along(way: Way, stations: [Name], calls: [Call], id: Int) -> Bool {
  0 < id < calls.size
    and calls[id].run is not none
    and progress(way, stations, calls[id - 1].station) is some(from)
    and progress(way, stations, calls[id].station) is some(to)
    and from < to
}

// Some train runs along the track, one way or the other.
pub spec fn is_used(stations: [Name], calls: [Call]) -> Bool {
  any id in 0..calls.size {
    runs_along(:outbound, stations, calls, id) or runs_along(:inbound, stations, calls, id)
  }
}

// Each passage is a trip over the whole track, and every run along the track is part of one.
pub spec fn are_passages(passages: [Passage], way: Way, stations: [Name], calls: [Call]) -> Bool {
  (every passage in passages { is_passage(passage, way, stations, calls) })
    and every id in 0..calls.size {
      if runs_along(way, stations, calls, id) { is_covered(passages, id) }
    }
}

pub spec fn is_passage(passage: Passage, way: Way, stations: [Name], calls: [Call]) -> Bool {
  passage.enters < passage.leaves < calls.size
    and progress(way, stations, calls[passage.enters].station) == 0
    and progress(way, stations, calls[passage.leaves].station) == stations.size - 1
    and every id in passage.enters + 1..=passage.leaves { runs_along(way, stations, calls, id) }
}

spec fn is_covered(passages: [Passage], id: Int) -> Bool {
  any passage in passages { passage.enters < id <= passage.leaves }
}

// A train that calls at a halt inside the track has come along it, and goes on the same way.
pub spec fn is_through(stations: [Name], calls: [Call], id: Int) -> Bool {
  place = progress(:outbound, stations, calls.get(id)?.station else "") else return true
  place == 0 or place == stations.size - 1 or any way: Way {
    runs_along(way, stations, calls, id) and runs_along(way, stations, calls, id + 1)
  }
}

// The first call at which a train starts, ends, turns or branches off inside the track.
pub fn find_stranded(stations: [Name], calls: [Call]) -> CallId? {
  claim (result is none) == every id in 0..calls.size { is_through(stations, calls, id) }

  for id, call in calls {
    place = progress_at(:outbound, stations, call) else continue
    if place == 0 or place == stations.size - 1 { continue }
    if not goes_on(:outbound, stations, calls, id) and not goes_on(:inbound, stations, calls, id) {
      return id
    }
  }

  none
}

fn goes_on(way: Way, stations: [Name], calls: [Call], id: CallId) -> Bool {
  is_along(way, stations, calls, id) and is_along(way, stations, calls, id + 1)
}

pub fn over(way: Way, stations: [Name], calls: [Call]) -> List<Passage> {
  proved require every id in 0..calls.size { is_through(stations, calls, id) }
  claim are_passages(result, way, stations, calls)

  var found = List<Passage>(), enters: CallId = 0
  for id, call in calls {
    invariant every passage in found { is_passage(passage, way, stations, calls) }
    invariant every run in 0..id {
      if runs_along(way, stations, calls, run) { run > enters or is_covered(found, run) }
    }

    invariant id == 0 or enters < id
    invariant every run in enters + 1..id { runs_along(way, stations, calls, run) }
    invariant if runs_along(way, stations, calls, id) {
      progress(way, stations, calls[enters].station) == 0
    }

    invariant if enters + 1 < id { runs_along(way, stations, calls, id) }

    if not is_along(way, stations, calls, id) {
      enters = id
    } else if progress_at(way, stations, call) == stations.size - 1 {
      found.push(Passage { enters, leaves: id })
      enters = id
    }
  }

  found
}

fn is_along(way: Way, stations: [Name], calls: [Call], id: Int) -> Bool {
  claim result == runs_along(way, stations, calls, id)

  if not 0 < id < calls.size or calls[id].run is none { return false }
  from = progress_at(way, stations, calls[id - 1]) else return false
  progress_at(way, stations, calls[id]) is some(to) and from < to
}

fn progress_at(way: Way, stations: [Name], call: Call) -> Int? {
  claim result == progress(way, stations, call.station)

  place = try stations.find_where(station => station == call.station)
  match way {
    :outbound => place
    :inbound => stations.size - 1 - place
  }
}

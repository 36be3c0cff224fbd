// Works out which single tracks a train uses, from the stations that the tracks list.
import unicode

pub type Name = Text where is_name(it), "can't be blank or have control characters"

fn is_name(text: Str) -> Bool {
  not text.is_blank() and not text.char_list().any(char => char.is_unsafe_to_print())
}

// Two spellings that the tracks have for what a reader would take to be one station.
pub fn find_look_alikes(tracks: [List<Name>]) -> (Name, Name)? {
  var spellings = Map<Text, Name>()
  for track in tracks {
    for station in track {
      first = spellings.get_or_insert(as_read(station), station)
      if first != station { return (first, station) }
    }
  }

  none
}

// The name without regard to case, spacing, invisible characters or how its accents are encoded.
fn as_read(name: Str) -> Text {
  var visible = ""
  for char in name.chars {
    if not char.is_space() and not unicode.is_default_ignorable(char) { visible.push_char(char) }
  }

  unicode.name_key(visible)
}

// Whether a run from `from` to `to` may pass the station. It passes its own ends, and whatever a
// track lists between two stations that it passes. `depth` limits how many tracks it takes to tell.
spec fn may_pass(tracks: [List<Name>], from: Name, to: Name, station: Name, depth: Int) -> Bool {
  decreases max(depth, 0)

  if station == from or station == to { return true }
  depth > 0 and any track in tracks {
    any last in 0..track.size {
      any first in 0..last {
        track[first] != track[last]
          and track[first..last].has(station)
          and may_pass(tracks, from, to, track[first], depth - 1)
          and may_pass(tracks, from, to, track[last], depth - 1)
      }
    }
  }
}

// Whether the run may pass two stations of the single track, and so may be on it.
pub spec fn may_use(tracks: [List<Name>], from: Name, to: Name, single: [Name]) -> Bool {
  any depth: Int {
    any one in single {
      any other in single {
        one != other
          and may_pass(tracks, from, to, one, depth)
          and may_pass(tracks, from, to, other, depth)
      }
    }
  }
}

// The position in `singles` of a track that the run may use, though it has an end elsewhere. There
// would be no telling when the train is on that track.
pub fn find_skipped(singles: [List<Name>], tracks: [List<Name>], from: Name, to: Name) -> Size? {
  claim if result is none {
    every single in singles {
      if may_use(tracks, from, to, single) { single.has(from) and single.has(to) }
    }
  }

  passed = stations_passed(tracks, from, to)
  prove every depth: Int {
    every station: Name {
      if may_pass(tracks, from, to, station, depth) { passed.has(station) }
    }
  } by {
    has_all_passed(tracks, from, to, passed, depth)
  }

  singles.find_where(single => has_two(single, passed) and not joins(single, from, to))
}

pub fn joins(track: [Name], from: Name, to: Name) -> Bool {
  from != to and track.has(from) and track.has(to)
}

// The double track leaves the single track at one station, and next meets it at another. What it
// lists between them may be the single track's own halts, misspelled or left off.
pub spec fn has_detour(single: [Name], double: [Name]) -> Bool {
  any last in 0..double.size {
    any first in 0..last - 1 { is_detour(single, double, first, last) }
  }
}

spec fn is_detour(single: [Name], double: [Name], first: Int, last: Int) -> Bool {
  0 <= first < last - 1
    and last < double.size
    and double[first] != double[last]
    and single.has(double[first])
    and single.has(double[last])
    and every at in first + 1..last { not single.has(double[at]) }
}

// The stations at which a detour starts and ends.
pub fn find_detour(single: [Name], double: [Name]) -> (Name, Name)? {
  claim (result is not none) == has_detour(single, double)

  for last, to in double {
    if not single.has(to) { continue }
    first = double[..last].find_last_where(station => single.has(station)) else continue
    if first + 1 < last and double[first] != to { return (double[first], to) }
  }

  none
}

// Two stations that are next to each other on the single track, and that the double track only
// lists with others between them. Those others may be in the wrong place on the single track.
pub fn find_parted(single: [Name], double: [Name]) -> (Name, Name)? {
  for at in 1..single.size {
    from = single[at - 1]
    to = single[at]
    if joins(double, from, to) and not joins_directly(double, from, to) { return (from, to) }
  }

  none
}

fn joins_directly(track: [Name], from: Name, to: Name) -> Bool {
  for at in 1..track.size {
    if joins(track[at - 1..=at], from, to) { return true }
  }

  false
}

fn stations_passed(tracks: [List<Name>], from: Name, to: Name) -> List<Name> {
  claim result.has(from) and result.has(to)
  claim every track in tracks { has_no_gap(track, result) }

  var passed: List<Name> = [from, to]
  loop {
    track = tracks.first_where(track => find_gap(track, passed) is not none) else return passed
    passed.push(track[find_gap(track, passed) else panic("this track has a gap")])
  }
}

spec fn has_no_gap(track: [Name], passed: [Name]) -> Bool {
  every last in 0..track.size {
    every first in 0..last {
      if track[first] != track[last] and passed.has(track[first]) and passed.has(track[last]) {
        every at in first..last { passed.has(track[at]) }
      }
    }
  }
}

// The position of a station that isn't in `passed`, but lies between two that are.
fn find_gap(track: [Name], passed: [Name]) -> Size? {
  claim if result is none { has_no_gap(track, passed) }

  if not has_two(track, passed) { return none }
  first = try track.find_where(station => passed.has(station))
  last = try track.find_last_where(station => passed.has(station))
  for at in first..last {
    if not passed.has(track[at]) { return at }
  }

  none
}

fn has_two(track: [Name], passed: [Name]) -> Bool {
  claim result == any one in track {
    any other in track { one != other and passed.has(one) and passed.has(other) }
  }

  one = track.first_where(station => passed.has(station)) else return false
  track.any(other => other != one and passed.has(other))
}

proof fn has_all_passed(tracks: [List<Name>], from: Name, to: Name, passed: [Name], depth: Int) {
  require passed.has(from) and passed.has(to)
  require every track in tracks { has_no_gap(track, passed) }
  decreases max(depth, 0)
  claim every station: Name {
    if may_pass(tracks, from, to, station, depth) { passed.has(station) }
  }

  if depth > 0 { has_all_passed(tracks, from, to, passed, depth - 1) }
}

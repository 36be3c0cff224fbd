import random
import ./entries { DoubleTrackEntry }
import ./network { Passage }
import ./railways { Tangle }

// A stopping train goes up, and an express comes down without calling at the halt.
const valley = `
  {"single_tracks": [{"stations": ["B", "Halt", "C"], "margin": 1}],
  "double_tracks": [{"stations": ["A", "B"]}],
  "lines": [
    {"name": "Up", "passengers": 50, "calls": [
      {"at": "A"},
      {"at": "B", "run": 4, "stop": 1, "stretch": 3, "aboard": 30},
      {"at": "Halt", "run": 5},
      {"at": "C", "run": 6}]},
    {"name": "Down", "passengers": 20, "calls": [{"at": "C"}, {"at": "B", "run": 9}]}],
  "connections": [
    {"at": "C", "from": "Up", "to": "Down", "walk": 2, "passengers": 7,
      "protected": true, "within": 59}]}
  `

// The message for the valley with one piece of its text replaced.
fn refusal(piece: Str, replacement: Str) -> Text? {
  expect valley.count(piece) == 1
  _ = parse(valley.replace(piece, replacement)) catch e { return e.message }
  none
}

test "a train holds a single track from end to end, whether or not it calls at the halt" {
  expect parse(valley).single_tracks == [
    SingleTrack {
      name: "B - Halt - C",
      margin: 1,
      outbound: [Passage { enters: 1, leaves: 3 }],
      inbound: [Passage { enters: 4, leaves: 5 }],
    },
  ]
}

test "a train that turns at the end of the track uses it in both directions" {
  network = parse(valley.replace(`"run": 9}`, `"run": 9}, {"at": "C", "run": 9}`))
  expect network.single_tracks[0].inbound == [Passage { enters: 4, leaves: 5 }]
  expect network.single_tracks[0].outbound.has(Passage { enters: 5, leaves: 6 })
}

test "a connection names an arrival and a departure" {
  expect parse(valley).connections
    == [Connection { feeder: 3, onward: 4, walk: 2, passengers: 7, protected_within: 59 }]
  expect parse(valley.replace("59", "2")).connections[0].protected_within == 2
  expect parse(valley.replace(`true, "within": 59`, "false")).connections[0].protected_within
    is none
}

test "a run over unlisted track is refused" {
  expect refusal(`"B", "run": 9`, `"A", "run": 9`)
    == "Down runs from C to A, but no track joins them"
  expect refusal(`"Halt", "C"]`, `"C"]`) == "Up runs from B to Halt, but no track joins them"
  expect refusal(`"B", "run": 9`, `"C", "run": 9`)
    == "Down runs from C to C, but no track joins them"
}

// A railway with an express, and an inbound local on each single track. Each letter is a station,
// and each word is a track.
fn express(singles: Str, doubles: Str, calls: Str) -> Text {
  var lines: List<Text> = [line_of("Express", calls.char_list())]
  for track in singles.words() { lines.push(line_of(track, track.char_list().reversed())) }
  var text = `{"single_tracks": [` + track_list(singles)
  text += `], "double_tracks": [` + track_list(doubles)
  text + `], "lines": [` + lines.join(", ") + "]}"
}

fn line_of(name: Str, stations: [Char]) -> Text {
  stops = stations.map(station => `{"at": "` + "{station}" + `", "run": 9}`)
  text = `{"name": "` + name + `", "passengers": 1, "calls": [`
  text + stops[0].replace(`, "run": 9`, "") + ", " + stops[1..].join(", ") + "]}"
}

fn track_list(words: Str) -> Text {
  tracks = words.words().map(word => json.encode(word.char_list().map(station => "{station}")))
  tracks.map(stations => `{"stations": ` + stations + "}").join(", ")
}

fn skipped(singles: Str, doubles: Str, calls: Str) -> Text? {
  _ = parse(express(singles, doubles, calls)) catch e {
    expect e.message.starts_with("Express may use single track ")
    return e.message.trim_prefix("Express may use single track ").cut_text(" on its way").0
  }

  none
}

test "a run can't pass over a single track without listing its ends" {
  expect parse(express("BC", "ABCD", "AD")) fails Invalid {
    message: "Express may use single track B - C on its way from A to D, "
      + "so it has to list the stations that it passes",
  }

  expect skipped(each("BC", "XY BC"), "ABCD", each("DA", "AC", "BD", "ABD", "ABCDA")) == "B - C"
  expect skipped("BHC", each("ABCD", "ABHCD", "ABHD"), "AD") == "B - H - C"
}

test "a run can't skip a single track that's within another, on one of two ways or two lists deep" {
  expect skipped("ABCD XBCY", "", "AD") == "X - B - C - Y"
  expect skipped("BC", each("AD ABCD", "AXD ABCD"), "AD") == "B - C"
  expect skipped("XY", "BXYC ABCD", "AD") == "X - Y"
}

test "a line that lists a single track's ends holds it, though a double track is listed over it" {
  expect parse(express("BC", "ABCD", "ABCD")).single_tracks[0].outbound
    == [Passage { enters: 1, leaves: 2 }]
}

test "a run may skip stations where it keeps off the single track" {
  expect skipped("CD", "ABCD", "AC") is none
  expect skipped("BX", "ABCD", "AD") is none
  expect skipped("BHD", "ABC CDE", "ACE") is none
  expect skipped("BC", "AB CD AD", "AD") is none
  expect skipped("BC", "ABCA AZ", "AZ") is none
}

test "a double track can't list a station between two that are next to each other on a single" {
  source = express(each("BC", "CB", "BCX"), each("BHC", "ABHCD", "AB DCHGBA"), "BH")
  expect parse(source) fails Invalid { message } and message.contains("differ between")

  expect parse(express("BXC", "ABHGXCD", "AB")) fails Invalid {
    message: "single track B - X - C and double track A - B - H - G - X - C - D differ between B "
      + "and X, so correct the list, or split the double track there if it goes another way",
  }
}

test "a double track can't part two neighbors on a single track with another of its stations" {
  expect parse(express("BCX", "ABXC", "AB")) fails Invalid { message }
    and message.contains("differ between B and C")
}

test "a double track can't leave a single track and come back at another station" {
  single = each("BC", "BHC", "CHB", "BHCX")
  source = express(single, each("BYC", "ABYZCD", "CBYC", "BZBYC", "AB BYC"), "BY")
  expect parse(source) fails Invalid { message } and message.contains("differ between B and C")
  expect parse(express("BHGC", "ABHYC", "AB")) fails Invalid { message }
    and message.contains("differ between H and C")
}

test "a double track may leave a single one if it's split, or comes back to the same station" {
  network = parse(express(each("BC", "BXC"), each("ABH HCD", "CBH HC", "BHGB"), "BH"))
  expect network.single_tracks[0].outbound.is_empty()
}

test "a ring is split by starting its list at a station off the single track" {
  expect skipped("BC", "HCBH", "BC") is none
}

test "each single track needs a train, but only in one direction" {
  expect refusal(`"margin": 1}`, `"margin": 1}, {"stations": ["C", "D"]}`)
    == "no train runs over single track C - D, so check the spelling of its stations, or remove it"
  expect refusal(`{"stations": ["A", "B"]}`, `{"stations": ["A", "B"]}, {"stations": ["C", "D"]}`)
    is none

  one_way = each(`{"stations": ["A", "B"]}`, `{"stations": ["B", "A"]}`)
  expect refusal(`"margin": 1}`, `"margin": 1}, ` + one_way) is none
}

test "a train can't start, end or turn where there's no loop" {
  problem = "has to run through Halt, on single track B - Halt - C"
  expect refusal(`{"at": "C"}`, `{"at": "Halt"}`) == "Down {problem}"
  expect refusal(`"B", "run": 9`, `"Halt", "run": 9`) == "Down {problem}"
  expect refusal(`"C", "run": 6`, `"B", "run": 6`) == "Up {problem}"
}

test "mistakes in lines and tracks are named" {
  expect refusal(`"name": "Down"`, `"name": "Up"`) == "two lines are named Up"
  expect refusal(`, {"at": "B", "run": 9}`, "") == "Down needs at least two calls"
  expect refusal(`"A"}`, `"A", "run": 1}`) == "Up at A: the first call can't have a run"
  expect refusal(`, "run": 5`, each("", `, "run": 0`)) == "Up at Halt: run has to be at least 1"
  expect refusal(`, "aboard": 30`, "") == "Up at B: a stretch needs the number aboard"
  expect refusal(`"run": 6`, `"run": 6, "stop": 1`)
    == "Up at C: the ends of a line can't have a stop or a stretch"
  expect refusal(`"C"]`, `"C", "B"]`)
    == "single track [B - Halt - C - B] needs two or more stations, each listed once"
}

test "a window is two minutes, on any call but the last" {
  network = parse(valley.replace(`"run": 4`, `"run": 4, "window": [55, 5]`))
  expect network.calls[1].window == Window { first: 55, last: 5 }
  expect refusal(`"run": 6`, `"run": 6, "window": [0, 59]`)
    == "Up at C: the last call can't have a window"

  window =
    each("[]", "[7]", "[7, 8, 9]", "[7, 60]", "[-1, 7]", "[7, 7.5]", "[7, null]", "7", `"77"`)
  expect refusal(`"run": 4`, `"run": 4, "window": ` + window) is some(message)
    and message.contains("lines[0].calls[1].window")
}

test "today is a minute, on a first call and any later one but the last" {
  expect parse(valley.replace(`"A"}`, `"A", "today": 59}`)).calls[0].today == 59
  expect refusal(`"run": 6`, `"run": 6, "today": 0`) == "Up at C: the last call can't have today"
  expect refusal(`"run": 4`, `"run": 4, "today": 5`)
    == "Up at B: today has to be on the first call too"
  expect refusal(`"A"}`, `"A", "today": ` + each("60", "-1", "1.5", `"7"`) + "}") is some(message)
    and message.contains("lines[0].calls[0].today")
}

// Up leaves A at :53 today, and so can leave B from :58 to :01.
fn today_refusal(at_b: Int?, at_halt: Int?) -> Text? {
  var source = valley.replace(`"A"}`, `"A", "today": 53}`)
  if at_b is some(minute) {
    source = source.replace(`"run": 4`, `"run": 4, "today": ` + "{minute}")
  }

  if at_halt is some(minute) {
    source = source.replace(`"run": 5`, `"run": 5, "today": ` + "{minute}")
  }

  _ = parse(source) catch e { return e.message }
  none
}

test "today's stop is from the shortest to the longest, across the top of the hour too" {
  minute = each(0..60)
  expect (today_refusal(minute, none) is none) == (minute is 58 | 59 | 0 | 1)
  expect (today_refusal(1, minute) is none) == (minute == 6)
}

test "a call with no today has the shortest stop, and the first impossible minute is named" {
  expect today_refusal(none, 3) is none
  expect today_refusal(none, 4)
    == "Up at Halt: today is :04, but the runs, stops and stretches only allow :03"
  expect today_refusal(57, 30)
    == "Up at B: today is :57, but the runs, stops and stretches only allow :58 to :01"
}

test "stations have to differ in more than their spacing, but an accent or a dot is enough" {
  spaced = valley.replace(`"Halt"`, `"Bad Au"`).replace(`"A"`, each(`"BadAu"`, `"Bad\u00a0Au"`))
  expect parse(spaced) fails Invalid { message } and message.contains("differ only in")
  expect parse(valley.replace(`"A"`, each(`"Hält"`, `"Halt."`))).lines.size == 2
}

test "mistakes in connections are named" {
  expect refusal(`"to": "Down"`, `"to": "X"`) == "connection from Up to X at C: there's no line X"
  expect refusal(`"to": "Down"`, `"to": "Up"`)
    == "connection from Up to Up at C: Up has to leave there exactly once"
  expect refusal(`"run": 6}`, `"run": 6}, {"at": "B", "run": 9}, {"at": "C", "run": 9}`)
    == "connection from Up to Down at C: Up has to arrive there exactly once"
  expect refusal(`true, "within": 59`, each(`true, "within": 1`, `false, "within": 5`))
    == "connection from Up to Down at C: within needs protected, and can't be less than walk"
  expect refusal(`, "within": 59`, each("", `, "within": null`)) is some(message)
    and message.starts_with("connection from Up to Down at C: protected needs within")
}

test "a misspelled field, a number out of range and an unprintable name are refused" {
  expect refusal("protected", "protcted") is some(typo) and typo.contains("protcted")
  expect refusal(`"walk": 2`, `"walk": 60`) is some(range) and range.contains("connections[0].walk")
  expect refusal(`"name": "Up"`, each(`"name": " "`, `"name": "U\np"`)) is some(name)
    and name.contains("can't be blank or have control characters")
}

test "a drawn railway is refused only if it hides a train, or has the trips that were drawn" (
  seed: u32,
) {
  drawn = railways.tangle(seed, 4, express_chance: each(0.0, 0.2))
  network = railways.network_of(drawn.file) catch e {
    expect drawn.hides_a_train and e.message.contains("may use single track")
    return
  }

  expect not drawn.hides_a_train
  expect_drawn_trips(network, drawn)
}

fn expect_drawn_trips(network: Network, drawn: Tangle) {
  for at, track in network.single_tracks {
    trips = drawn.trips.filter(trip => trip.track == at)
    expect track.outbound == trips.filter(trip => trip.is_outbound).map(trip => trip.passage)
    expect track.inbound == trips.filter(trip => not trip.is_outbound).map(trip => trip.passage)
  }
}

// A double track over the whole railway joins any two stations, so no run is refused for want of a
// track, whatever is wrong with a single track's list.
fn with_through_track(seed: u32) -> Tangle {
  var drawn = railways.tangle(seed, 4)
  drawn.file.double_tracks.push(DoubleTrackEntry { stations: drawn.stations })
  drawn
}

test "a single track may lie within a double track that lists the same halts" (seed: u32) {
  drawn = with_through_track(seed)
  expect_drawn_trips(railways.network_of(drawn.file), drawn)
}

test "no train is hidden from a single track by halts left off its list" (seed: u32, pick: u32) {
  var drawn = with_through_track(seed), rng = random.new(pick)
  for edit track in drawn.file.single_tracks {
    track.stations.retain(station => station.starts_with("S") or rng.chance(0.5))
  }

  network = railways.network_of(drawn.file) catch Invalid(_) { return }
  expect_drawn_trips(network, drawn)
}

test "no train is hidden by a name that's spelled another way, but reads the same" (
  seed: u32,
  pick: u32,
) {
  var drawn = with_through_track(seed), rng = random.new(pick)
  if drawn.file.single_tracks.is_empty() { return }
  edit track = drawn.file.single_tracks[rng.below(drawn.file.single_tracks.size)]
  edit name = track.stations[rng.below(track.stations.size)]
  at = rng.below(name.size + 1)
  space = each(" ", "\u{a0}", "\u{3000}")
  unseen = each("\u{ad}", "\u{200b}", "\u{feff}")
  name = each(name.lower_ascii(), name + space, "{space}{name}", "{name[..at]}{unseen}{name[at..]}")

  network = railways.network_of(drawn.file) catch e {
    expect e.message.contains("differ only in")
    return
  }

  expect_drawn_trips(network, drawn)
}

test "a misspelled end of a single track is refused, and shown in the message" (
  seed: u32,
  pick: u32,
) {
  var drawn = with_through_track(seed), rng = random.new(pick)
  if drawn.file.single_tracks.is_empty() { return }
  edit track = drawn.file.single_tracks[rng.below(drawn.file.single_tracks.size)]
  track.stations[each(0, track.stations.size - 1)] = "Typo"
  expect railways.network_of(drawn.file) fails Invalid { message } and message.contains("Typo")
}

test "no train is hidden from a single track by its misspelled halts" (seed: u32, pick: u32) {
  var drawn = with_through_track(seed), rng = random.new(pick)
  for edit track in drawn.file.single_tracks {
    for edit station in track.stations {
      if station.starts_with("H") and rng.chance(0.5) { station = "{station}x" }
    }
  }

  network = railways.network_of(drawn.file) catch Invalid(_) { return }
  expect_drawn_trips(network, drawn)
}

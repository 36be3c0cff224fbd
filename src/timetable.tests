import ./network_file
import ./old_timetable { from_starts }

// Up takes 10 minutes, with a halt that has no loop. Down takes 8.
const branch = `
  {"single_tracks": [{"stations": ["A", "Halt", "B"], "margin": 1}],
  "lines": [
    {"name": "Up", "passengers": 50, "calls": [
      {"at": "A"},
      {"at": "Halt", "run": 4, "stop": 1, "stretch": 2, "aboard": 30},
      {"at": "B", "run": 5}]},
    {"name": "Down", "passengers": 20, "calls": [{"at": "B"}, {"at": "A", "run": 8}]}],
  "connections": [{"at": "B", "from": "Up", "to": "Down", "walk": 3, "passengers": 7,
    "protected": true, "within": 6}]}
  `

fn with_stretch(take times: List<Times>, minutes: Int) -> List<Times> {
  times[1].departure += minutes
  times[2].arrival += minutes
  times[2].departure += minutes
  times
}

test "a train that leaves at :55 holds the track into the next hour" {
  network = network_file.parse(branch)
  for down in 0..60 {
    expect meetings(network, from_starts(network, [55, down])).is_empty() == (6 <= down <= 46)
  }
}

test "a train that stands at a halt still holds the track" {
  network = network_file.parse(branch)
  expect meetings(network, with_stretch(from_starts(network, [55, 6]), 1)).size == 1
}

// Slow takes 20 minutes and stands at the halt from 9 to 11. Fast takes 5.
const chase = `
  {"single_tracks": [{"stations": ["A", "Halt", "B"], "margin": 9}],
  "lines": [
    {"name": "Slow", "passengers": 50, "calls": [
      {"at": "A"},
      {"at": "Halt", "run": 9, "stop": 2, "stretch": 2, "aboard": 30},
      {"at": "B", "run": 9}]},
    {"name": "Fast", "passengers": 20, "calls": [{"at": "A"}, {"at": "B", "run": 5}]}]}
  `

test "a train is a minute ahead at both ends, either way and across the top of the hour" {
  stations = each(`["A", "Halt", "B"]`, `["B", "Halt", "A"]`)
  network = network_file.parse(chase.replace(`["A", "Halt", "B"]`, stations))
  stretch = each(0, 2)
  for fast in 0..60 {
    times = with_stretch(from_starts(network, [55, fast]), stretch)
    expect (Timetable.checked(network, times) is not none) == (11 + stretch <= fast <= 54)
  }
}

// Local stands at the halt from 2 to 10, and at 12 is through. Slow calls there at 2, and takes 12.
test "a train is a minute ahead into and out of a halt, unless the other skips it" {
  is_skipped = each(true, false)
  halt = `{"at": "Halt", "run": 2}, {"at": "B", "run": 10}`
  network = network_file.parse(
    `
      {"single_tracks": [{"stations": STATIONS}],
      "lines": [
        {"name": "Local", "passengers": 1, "calls": [
          {"at": "A"}, {"at": "Halt", "run": 2, "stop": 8}, {"at": "B", "run": 2}]},
        {"name": "Slow", "passengers": 1, "calls": [{"at": "A"}, CALLS]}]}
      `
      .replace("STATIONS", each(`["A", "Halt", "B"]`, `["B", "Halt", "A"]`))
      .replace("CALLS", if is_skipped { `{"at": "B", "run": 12}` } else { halt })
  )
  for slow in 0..60 {
    expect overtakings(network, from_starts(network, [55, slow])).is_empty()
      == if is_skipped { slow != 55 } else { 4 <= slow <= 54 }
  }
}

test "a train that's on the track for hours may be followed, by one that's nearly as slow" {
  fast_run = each(5, 80, 81, 139, 197, 198)
  source = chase.replace(`"run": 9}`, `"run": 128}`).replace(`"run": 5`, `"run": ` + "{fast_run}")
  network = network_file.parse(source)
  valid = List
    .filled_by(60, fast => from_starts(network, [0, fast]))
    .count(times => overtakings(network, times).is_empty())
  expect valid == max(59 - (139 - fast_run).abs(), 0)
}

test "two trips of one line keep their order too" {
  back = each(39, 40, 41, 55, 56, 57)
  network = network_file.parse(
    `
      {"single_tracks": [{"stations": ["A", "B"]}],
      "double_tracks": [{"stations": ["B", "C"]}, {"stations": ["C", "A"]}],
      "lines": [{"name": "Ring", "passengers": 1, "calls": [{"at": "A"}, {"at": "B", "run": 20},
        {"at": "C", "run": 1}, {"at": "A", "run": BACK}, {"at": "B", "run": 5}]}]}
      `.replace("BACK", "{back - 1}")
  )
  expect overtakings(network, from_starts(network, [0])).is_empty() == (back is 39 | 56 | 57)
}

test "a protected connection leaves after the walk and within its limit" {
  network = network_file.parse(branch)
  for down in 0..60 {
    expect (Timetable.checked(network, from_starts(network, [48, down])) is not none)
      == (1 <= down <= 4)
  }
}

test "with a limit of 59, a protected connection only mustn't leave during the walk" {
  network = network_file.parse(branch.replace(`"within": 6`, `"within": 59`))
  for down in 0..60 {
    expect broken_connections(network, from_starts(network, [48, down])).is_empty()
      == (down is not 58 | 59 | 0)
  }
}

test "a window is on the departure, after any stretch, and may span the top of the hour" {
  network = network_file.parse(branch.replace(`"run": 4`, `"run": 4, "window": [58, 3]`))
  stretch = each(0, 2)
  for up in 0..60 {
    times = with_stretch(from_starts(network, [up, (up + 16) % 60]), stretch)
    expect (Timetable.checked(network, times) is not none) == (53 <= up + stretch <= 58)
  }
}

test "runs and stops keep their lengths" {
  network = network_file.parse(branch)
  var times = from_starts(network, [0, 15])
  for minutes in -1..=3 {
    expect is_drivable(network, with_stretch(times, minutes)) == (0 <= minutes <= 2)
  }

  expect Timetable.checked(network, times[..4]) is none
  times[4] = Times { arrival: 22, departure: 22 }
  expect Timetable.checked(network, times) is none
}

test "the wait counts the platform and stretched stops" {
  network = network_file.parse(branch)
  expect Wait.of(network, with_stretch(from_starts(network, [48, 4]), 2))
    == Wait { changing: 7, aboard: 60 }
  expect Wait.of(network, from_starts(network, [48, 0])).total() == 7 * 59
}

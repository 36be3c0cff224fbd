import ./network_file
import ./old_timetable
import ./railways
import ./search { Effort }

const aarfeld: [u8] = embed "../examples/aarfeld.json"

test "the example's report has the rows that the README shows" {
  text = of_plan(Plan(network_file.parse(aarfeld), Effort { sweeps: 1000 }))
  rows = text.lines().map(line => line.words().list().join(" "))
  expect rows[..4] == [
    "Departures",
    "Westheim :00 IR east to Seestadt",
    "Aarfeld :12 IR west to Westheim",
    ":20 IR east to Seestadt",
  ]

  expect rows.has("Oberwil :45 S1 up to Hochtal stop stretched by 1 min")
  expect rows.has("Aarfeld S1 down IR west 75 12 0 protected")
  expect rows.has("Aarfeld IR west S1 up 40 0 8")
  expect rows.has("Total 4122 2816")
}

test "faults are listed by kind, and a pair that loses its order is named in the file's order" {
  network = network_file.parse(`
    {"single_tracks": [{"stations": ["B", "A"]}],
    "lines": [
      {"name": "Fast", "passengers": 1, "calls": [{"at": "A"}, {"at": "B", "run": 5}]},
      {"name": "Slow", "passengers": 2, "calls": [{"at": "A"}, {"at": "B", "run": 20}]},
      {"name": "Local", "passengers": 3, "calls": [{"at": "A"}, {"at": "B", "run": 9}]},
      {"name": "Back", "passengers": 4, "calls": [{"at": "B"}, {"at": "A", "run": 5}]}],
    "connections": [{"at": "B", "from": "Slow", "to": "Back", "walk": 0, "passengers": 1,
      "protected": true, "within": 5}]}
    `)
  expect faults(network, old_timetable.from_starts(network, [2, 0, 5, 15])).lines() == [
    "  Back and Slow conflict on single track B - A",
    "  Fast and Slow don't keep their order on single track B - A",
    "  Slow and Local don't keep their order on single track B - A",
    "  the protected connection from Slow to Back at B is broken",
  ]
}

test "missed windows come last in a list of faults, in the file's order" {
  network = network_file.parse(`
    {"double_tracks": [{"stations": ["A", "B", "C"]}],
    "lines": [
      {"name": "Up", "passengers": 1, "calls": [
        {"at": "A", "window": [7, 7]},
        {"at": "B", "run": 22, "window": [55, 5]},
        {"at": "C", "run": 5}]},
      {"name": "Down", "passengers": 2, "calls": [
        {"at": "C", "window": [1, 59]}, {"at": "A", "run": 9}]}],
    "connections": [{"at": "C", "from": "Up", "to": "Down", "walk": 0, "passengers": 1,
      "protected": true, "within": 5}]}
    `)
  expect faults(network, old_timetable.from_starts(network, [50, 0])).lines() == [
    "  the protected connection from Up to Down at C is broken",
    "  Up leaves A at :50, outside its window :07 to :07",
    "  Up leaves B at :12, outside its window :55 to :05",
    "  Down leaves C at :00, outside its window :01 to :59",
  ]
}

test "the count of moved departures is the number that are marked" (seed: u32) {
  drawn = railways.network_of(railways.tangle(seed, 4).file)
  network = railways.with_today(seed, drawn, railways.any_times(seed, drawn), chance: 0.7)
  planned = Plan(network, Effort { runs: 1, sweeps: 5 }, 1) catch :none_found(_) { return }
  text = of_plan(planned)
  expect text.contains("\n\nDepartures moved: {text.count("  was :")}\n\nConnections improved")
}

// Changing a digit keeps most inputs readable, so that they reach the search and the report.
test "a damaged example is refused or planned, and never panics" (position: u16, digit: u8) {
  var source = copy aarfeld
  digits = List.filled_by(source.size, at => at).filter(at => source[at].is_digit())
  source[digits[Int(position) % digits.size]] = '0' + digit % 10
  network = network_file.parse(source) catch _ { return }
  planned = Plan(network, Effort { runs: 1, sweeps: 5 }) catch :none_found(closest) {
    expect not faults(network, closest).is_empty()
    return
  }

  expect of_plan(planned).starts_with("Departures\n  Westheim")
}

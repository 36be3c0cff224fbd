import ./network_file
import ./old_timetable
import ./railways

test "a group has its seed, and one segment of each of its lines" (seed: u32, pick: u32) {
  network = railways.valley(seed, 6)
  draft = Draft(network, railways.any_times(pick, network), old_timetable.todays_times(network))
  var rng = random.new(pick)
  group = around(9, draft, [true; 6], edit rng)
  expect group[0].from <= 9 < group[0].to
  expect Set.of(group.map(segment => network.calls[segment.from].line)).size == group.size
  for segment in group {
    expect segment.from < segment.to
    expect network.calls[segment.from].line == network.calls[segment.to].line
  }
}

test "a group follows a short change to a line that can move, and not a long one" {
  network = network_file.parse(`
    {"double_tracks": [{"stations": ["A", "B"]}],
    "lines": [
      {"name": "In", "passengers": 1, "calls": [{"at": "A"}, {"at": "B", "run": 10}]},
      {"name": "Soon", "passengers": 1, "calls": [{"at": "B"}, {"at": "A", "run": 10}]},
      {"name": "Late", "passengers": 1, "calls": [{"at": "B"}, {"at": "A", "run": 10}]}],
    "connections": [
      {"at": "B", "from": "In", "to": "Soon", "walk": 3, "passengers": 7},
      {"at": "B", "from": "In", "to": "Late", "walk": 3, "passengers": 7}]}
    `)
  times = old_timetable.from_starts(network, [0, 13, 40])
  draft = Draft(network, times, old_times: times)
  can_soon_move = each(true, false)
  var rng = random.new(1), seen = Set<Int>()
  for _ in 0..100 {
    seen.extend(
      around(0, draft, [true, can_soon_move, true], edit rng).map(segment => Int(segment.from))
    )
  }

  expect seen == if can_soon_move { Set.of([0, 2]) } else { Set.of([0]) }
}

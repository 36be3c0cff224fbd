import ./network_file
import ./railways
import ./timetable { Timetable, Wait }

test "with nothing to gain, the old timetable comes back" (seed: u32) {
  network = network_file.parse(`
    {"double_tracks": [{"stations": ["A", "B", "C"]}],
    "lines": [
      {"name": "Empty", "passengers": 0, "calls": [
        {"at": "A"}, {"at": "B", "run": 5, "stretch": 9, "aboard": 0}, {"at": "C", "run": 5}]},
      {"name": "Other", "passengers": 1, "calls": [{"at": "B"}, {"at": "A", "run": 5}]}]}
    `)
  old_times = timetable.from_starts(network, [7, 50])
  expect tidied(network, railways.any_times(seed, network), old_times) == old_times
}

test "a line that only has to keep off a single track gets its old start back" {
  network = network_file.parse(`
    {"single_tracks": [{"stations": ["A", "B"]}],
    "lines": [
      {"name": "Out", "passengers": 9, "calls": [{"at": "A"}, {"at": "B", "run": 5}]},
      {"name": "Back", "passengers": 1, "calls": [{"at": "B"}, {"at": "A", "run": 5}]}]}
    `)
  found = timetable.from_starts(network, [58, 31])
  times = tidied(network, found, timetable.from_starts(network, [0, 5]))
  expect railways.starts(network, times) == [0, 5]
}

test "tidying keeps a timetable valid, and adds no wait" (seed: u32, pick: u32) {
  network = railways.valley(seed, each(2, 3), longest_run: 3)
  found = railways.any_times(pick, network)
  if Timetable.checked(network, found) is none { return }
  times = tidied(network, found, timetable.from_starts(network, network.lines.map(_ => 0)))
  expect Timetable.checked(network, times) is not none
  expect Wait.of(network, times).total() <= Wait.of(network, found).total()
}

test "the busiest line in each connected part gets its old start back" {
  network = network_file.parse(`
    {"double_tracks": [{"stations": ["A", "B"]}],
    "lines": [
      {"name": "In", "passengers": 1, "calls": [{"at": "A"}, {"at": "B", "run": 5}]},
      {"name": "Busy out", "passengers": 9, "calls": [{"at": "B"}, {"at": "A", "run": 5}]},
      {"name": "Busy in", "passengers": 5, "calls": [{"at": "A"}, {"at": "B", "run": 7}]},
      {"name": "Out", "passengers": 2, "calls": [{"at": "B"}, {"at": "A", "run": 7}]}],
    "connections": [
      {"at": "B", "from": "In", "to": "Busy out", "walk": 1, "passengers": 3},
      {"at": "B", "from": "Busy in", "to": "Out", "walk": 1, "passengers": 3}]}
    `)
  found = timetable.from_starts(network, [20, 26, 41, 49])
  times = tidied(network, found, timetable.from_starts(network, [30, 2, 10, 30]))
  expect railways.starts(network, times) == [56, 2, 10, 18]
}

test "a window keeps the busiest line as near to its old start as it can be, and later on a tie" {
  (window, start) = each(("[25, 35]", 30), ("[35, 25]", 35), ("[36, 25]", 25), ("[0, 0]", 0))
  network = network_file.parse(
    `
      {"double_tracks": [{"stations": ["A", "B"]}],
      "lines": [
        {"name": "In", "passengers": 1, "calls": [
          {"at": "A", "window": WINDOW}, {"at": "B", "run": 59}]},
        {"name": "Busy", "passengers": 9, "calls": [{"at": "B"}, {"at": "A", "run": 5}]}],
      "connections": [{"at": "B", "from": "In", "to": "Busy", "walk": 1, "passengers": 3}]}
      `.replace("WINDOW", window)
  )
  last = network.calls[0].window?.last else panic("In has a window")
  found = timetable.from_starts(network, [last, last])
  times = tidied(network, found, timetable.from_starts(network, [0, 30]))
  expect railways.starts(network, times) == [start, start]
}

import ./network_file

// S1 leaves at :58, :03 and :08 today.
const branch = `
  {"double_tracks": [{"stations": ["A", "B", "C", "D"]}],
  "lines": [
    {"name": "S1", "passengers": 1, "calls": [
      {"at": "A", "today": 58},
      {"at": "B", "run": 5},
      {"at": "C", "run": 5, "stretch": 2, "aboard": 9},
      {"at": "D", "run": 5}]},
    {"name": "New", "passengers": 1, "calls": [{"at": "B"}, {"at": "A", "run": 5}]}]}
  `

fn with_window(source: Str, after: Str, window: Str) -> Text {
  source.replace(after, after + `, "window": ` + window)
}

test "each of today's departures is pinned, even if its call has no today" {
  network = pinned(network_file.parse(with_window(branch, `"aboard": 9`, "[50, 8]")))
    else panic("S1 keeps its window")
  expect network.calls.map(call => call.window?.first) == [58, 3, 8, none, none, none]
  expect network.calls.all(call => call.window?.first == call.window?.last)
}

test "only the new lines can move while today's are held, and all of them otherwise" {
  network = network_file.parse(branch)
  held = Scope.new_lines(network) else panic("S1 runs today, and New doesn't")
  expect held.can_move == [false, true] and not held.can_move_todays_lines()
  expect Scope.all_lines(network, 5).can_move_todays_lines()
}

test "nothing is pinned if a train misses its window, or all lines run today, or none does" {
  source = each(
    with_window(branch, `"aboard": 9`, "[9, 10]"),
    branch.replace(`{"at": "B"}`, `{"at": "B", "today": 1}`),
    branch.replace(`, "today": 58`, ""),
  )
  expect pinned(network_file.parse(source)) is none
}

test "a file holds a line by a pin at its start, and one at each stop that can stretch" {
  (start, stop) = each(("[58, 58]", "[8, 8]"), ("[58, 59]", "[8, 8]"), ("[58, 58]", "[8, 9]"))
  source = with_window(with_window(branch, `"today": 58`, start), `"aboard": 9`, stop)
  expect has_every_pin(network_file.parse(source)) == (start == "[58, 58]" and stop == "[8, 8]")
}

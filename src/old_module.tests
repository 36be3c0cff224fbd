// These tests call the real C code.
import ./network_file
import ./old_timetable
import ./railways

const shuttle = `
  {"single_tracks": [{"stations": ["A", "B"], "margin": 1}],
  "lines": [
    {"name": "Quiet", "passengers": 20, "calls": [{"at": "A"}, {"at": "B", "run": 10}]},
    {"name": "Busy", "passengers": 90, "calls": [{"at": "B"}, {"at": "A", "run": 8}]}],
  "connections": [{"at": "B", "from": "Quiet", "to": "Busy", "walk": 3, "passengers": 7}]}
  `

test "the busiest line gets minute 0, and the next one is fitted to it" {
  network = network_file.parse(shuttle)
  expect railways.starts(network, old_times(network)) == [47, 0]
}

test "of two lines that are equally busy, the first in the file is placed first" {
  network = network_file.parse(shuttle.replace("90", "20"))
  expect railways.starts(network, old_times(network)) == [0, 13]
}

test "the old module puts a clear track before a short wait" {
  network = network_file.parse(shuttle.replace(`"margin": 1`, `"margin": 5`))
  expect railways.starts(network, old_times(network)) == [45, 0]
}

test "a line that fits nowhere is placed with a conflict" {
  network = network_file.parse(shuttle.replace("10", each("51", "59", "1440")))
  expect OldModule.conflicts(network, old_times(network)) == 1
}

test "a new line is fitted to one that runs today, even if it's busier" {
  network = network_file.parse(shuttle.replace(`{"at": "A"}`, `{"at": "A", "today": 55}`))
  expect railways.starts(network, old_times(network)) == [55, 8]
}

test "lines that run today stay as they are, even if they clash" {
  network = network_file.parse(shuttle.replace(`"}, {`, `", "today": 55}, {`))
  expect railways.starts(network, old_times(network)) == [55, 55]
  expect OldModule.conflicts(network, old_times(network)) == 1
}

test "the old timetable has every minute and stretch of today's" (seed: u32, pick: u32) {
  drawn = railways.valley(seed, 4, longest_run: each(8, 70))
  today = railways.any_times(pick, drawn)
  network = railways.with_today(pick, drawn, today, chance: 0.6)
  times = old_times(network)
  for id, call in network.calls {
    stretch = timetable.stretch_of(call, times[id])
    if network.runs_today(network.lines[call.line]) {
      expect (times[id].departure - today[id].departure) % 60 == 0
      expect stretch == timetable.stretch_of(call, today[id])
    } else {
      expect stretch == 0
    }
  }
}

test "an empty network has no times" { expect old_times(Network {}).is_empty() }

test "C and Stet count the same waits and meetings" (seed: u32, other_seed: u32) {
  network = railways.any_railway(seed, valley_lines: 4, tangle_lines: 4)
  times = railways.any_times(other_seed, network)
  expect OldModule.transfer_wait(network, times) == timetable.Wait.of(network, times).changing
  expect OldModule.conflicts(network, times) == timetable.meetings(network, times).size
}

// Middle only connects with Quiet, which isn't there yet when it's placed. Quiet then has to choose
// between Busy and Middle, though moving Middle would have served everyone.
const triangle = `
  {"double_tracks": [{"stations": ["A", "B"]}],
  "lines": [
    {"name": "Quiet", "passengers": 10, "calls": [{"at": "B"}, {"at": "A", "run": 7}]},
    {"name": "Busy", "passengers": 90, "calls": [{"at": "A"}, {"at": "B", "run": 10}]},
    {"name": "Middle", "passengers": 50, "calls": [{"at": "A"}, {"at": "B", "run": 20}]}],
  "connections": [
    {"at": "B", "from": "Busy", "to": "Quiet", "walk": 2, "passengers": 3},
    {"at": "A", "from": "Quiet", "to": "Middle", "walk": 1, "passengers": 5}]}
  `

test "a line isn't revisited when a later one would gain by it" {
  network = network_file.parse(triangle)
  expect railways.starts(network, old_times(network)) == [52, 0, 0]
  expect OldModule.transfer_wait(network, old_times(network)) == 3 * 40
  expect OldModule.transfer_wait(network, old_timetable.from_starts(network, [12, 0, 20])) == 0
}

// The old placement, as NOTES.md gives it. Each start is tried on the lines placed so far.
fn plain_starts(network: Network) -> List<Minute> {
  ids = List.filled_by(network.lines.size, id => id)
  var starts = List<Minute>.filled(ids.size, 0)
  var is_placed = network.lines.map(line => network.runs_today(line))
  for id in ids.sorted_by(line => -network.lines[line].passengers) {
    if network.calls[network.lines[id].first].today is some(minute) {
      starts[id] = minute
      continue
    }

    is_placed[id] = true
    placed = only_among(network, is_placed)
    var costs = List<(Int, Int)>()
    for start in 0..60 {
      starts[id] = start
      times = old_timetable.from_starts(network, starts)
      costs.push(
        (timetable.meetings(placed, times).size, timetable.Wait.of(placed, times).changing)
      )
    }

    starts[id] = costs.find_min_by(cost => cost) else panic("an hour has minutes")
  }

  starts
}

fn only_among(network: Network, is_placed: [Bool]) -> Network {
  counts = network.calls.map(call => is_placed[call.line])
  var part = copy network
  part.connections.retain(change => counts[change.feeder] and counts[change.onward])
  for edit track in part.single_tracks {
    track.outbound.retain(passage => counts[passage.enters])
    track.inbound.retain(passage => counts[passage.enters])
  }

  part
}

test "C places up to eight lines as a plain version does" (seed: u32, size: u8) {
  count = 3 + Int(size) % 6
  var network = railways.any_railway(seed, valley_lines: count, tangle_lines: count)
  for edit line in network.lines { line.passengers %= 4 }  // So that some are equally busy.
  network = railways.with_today(seed, network, railways.any_times(seed, network), each(0.0, 0.5))
  expect railways.starts(network, old_times(network)) == plain_starts(network)
}

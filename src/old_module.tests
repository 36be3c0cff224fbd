// These tests call the real C code.
import ./network_file
import ./railways

const shuttle = `
  {"single_tracks": [{"stations": ["A", "B"], "margin": 1}],
  "lines": [
    {"name": "Quiet", "passengers": 20, "calls": [{"at": "A"}, {"at": "B", "run": 10}]},
    {"name": "Busy", "passengers": 90, "calls": [{"at": "B"}, {"at": "A", "run": 8}]}],
  "connections": [{"at": "B", "from": "Quiet", "to": "Busy", "walk": 3, "passengers": 7}]}
  `

test "the busiest line gets minute 0, and the next one is fitted to it" {
  network = network_file.parse(shuttle)
  expect railways.starts(network, old_times(network)) == [47, 0]
}

test "of two lines that are equally busy, the first in the file is placed first" {
  network = network_file.parse(shuttle.replace("90", "20"))
  expect railways.starts(network, old_times(network)) == [0, 13]
}

test "a clear track comes before a short wait" {
  network = network_file.parse(shuttle.replace(`"margin": 1`, `"margin": 5`))
  expect railways.starts(network, old_times(network)) == [45, 0]
}

test "a line that fits nowhere is placed with a conflict" {
  network = network_file.parse(shuttle.replace("10", each("51", "59", "1440")))
  expect OldModule.conflicts(network, old_times(network)) == 1
}

test "an empty network has no times" { expect old_times(Network {}).is_empty() }

test "C and Stet count the same waits and meetings" (seed: u32, other_seed: u32) {
  network = railways.valley(seed, 4)
  times = railways.any_times(other_seed, network)
  expect OldModule.transfer_wait(network, times) == timetable.Wait.of(network, times).changing
  expect OldModule.conflicts(network, times) == timetable.meetings(network, times).size
}

import ./old_module
import ./old_timetable
import ./railways
import ./timetable { Timetable, Wait }

const brief = Effort { runs: 2, sweeps: 60 }

fn wait_if_valid(network: Network, times: [Times]) -> Int? {
  _ = try Timetable.checked(network, times)
  Wait.of(network, times).total()
}

test "from a valid timetable, the search ends with a valid one that's no worse" (seed: u32) {
  network = railways.valley(seed, 3, longest_run: each(4, 8))
  start = old_module.old_times(network)
  found = improve(network, start, Effort { runs: 1, sweeps: 5 })
  claim timetable.keeps_running_times(network, found)
  before = wait_if_valid(network, start) else return
  expect wait_if_valid(network, found) is some(after) and after <= before
}

// The least wait of three lines, over all their starts and with no stretch, if any of those is
// valid.
fn least_wait_unstretched(network: Network) -> Int? {
  var waits = List<Int>()
  for second in 0..60 {
    for third in 0..60 {
      times = old_timetable.from_starts(network, [0, second, third])
      if wait_if_valid(network, times) is some(wait) { waits.push(wait) }
    }
  }

  waits.min()
}

test "with three lines, the search does as well as trying every start" {
  var compared = 0
  for seed in 0..8 {
    network = railways.valley(u32(seed), 3, longest_run: 4)
    least = least_wait_unstretched(network) else continue
    found = improve(network, old_module.old_times(network), Effort { runs: 4, sweeps: 200 })
    expect wait_if_valid(network, found) is some(reached) and reached <= least
    compared += 1
  }

  expect compared == 7
}

test "if windows are drawn around a valid timetable, the search finds one that keeps them" {
  seed = u32(each(0..20))
  drawn = railways.valley(seed, 6, longest_run: 2)
  known = railways.any_times(seed, drawn)
  network = railways.with_windows(seed, railways.fitted_to(drawn, known), known)
  expect wait_if_valid(network, known) is not none

  found = improve(network, old_module.old_times(network), brief)
  expect wait_if_valid(network, found) is not none
}

test "the same network gets the same answer" {
  network = railways.valley(3, 4)
  start = old_module.old_times(network)
  expect improve(network, start, brief) == improve(network, start, brief)
}

import ./railways

test "a line is fitted to any windows that it can keep" (seed: u32, pick: u32) {
  drawn = railways.valley(seed, 4, longest_run: each(8, 70))
  network = railways.with_windows(seed, drawn, railways.any_times(seed, drawn))
  times = fitted(network, railways.any_times(pick, network))
  claim timetable.keeps_running_times(network, times)
  expect timetable.missed_windows(network, times).is_empty()
}

test "times that keep their windows stay as they are" (seed: u32) {
  drawn = railways.valley(seed, 4)
  times = railways.any_times(seed, drawn)
  expect fitted(railways.with_windows(seed, drawn, times), times) == times
}

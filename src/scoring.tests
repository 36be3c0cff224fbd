import ./moves
import ./old_timetable
import ./railways

test "a draft has no broken minutes exactly when it's valid" (seed: u32, pick: u32) {
  count = each(2, 3)
  railway = railways.any_railway(seed, valley_lines: count, tangle_lines: 2 * count)
  network = railways.with_or_without_windows(seed, railway)
  draft = Draft(network, railways.any_times(pick, network), old_timetable.todays_times(network))
  expect (Score.of(draft).broken_minutes == 0)
    == (timetable.Timetable.checked(network, draft.times) is not none)
}

test "a line's share of the score has all that its times change" (seed: u32, pick: u32) {
  railway = railways.any_railway(seed, valley_lines: 3, tangle_lines: 6)
  drawn = railways.with_or_without_windows(seed, railway)
  network = railways.with_today(seed, drawn, railways.any_times(seed, drawn), chance: 0.7)
  old_times = old_timetable.todays_times(network)
  var draft = Draft(network, railways.any_times(pick, network), old_times, 37)
  expect Score.of(draft).cost == moves.cost(network, old_times, draft.times, 37)
  expect Score.of_lines(draft, network.lines) == Score.of(draft)

  line = network.lines[1]
  (whole, share) = (Score.of(draft), Score.of_lines(draft, [line]))
  draft.retime([line], old_times)
  expect Score.of(draft).cost - whole.cost == Score.of_lines(draft, [line]).cost - share.cost
  expect Score.of(draft).broken_minutes - whole.broken_minutes
    == Score.of_lines(draft, [line]).broken_minutes - share.broken_minutes
}

import random
import ./network { Network }
import ./network_file
import ./old_timetable
import ./railways
import ./scoring { Score }

// Any one segment of each of some lines.
fn any_group(seed: u32, network: Network) -> List<Segment> {
  var rng = random.new(seed), group = List<Segment>()
  for line in network.lines {
    from = if rng.chance(0.6) { line.first } else { line.first + rng.below(line.last - line.first) }
    to = if rng.chance(0.6) { line.last } else { line.last - rng.below(line.last - from) }
    if rng.chance(0.5) { group.push(Segment { from, to }) }
  }

  group
}

const penalty = 500

// Works the cost out afresh, from the whole timetable.
fn plain_cost(draft: Draft) -> F64 {
  score = Score.of(draft)
  var stretched = 0
  for call in 0..draft.times.size { stretched += draft.stretch_used(call) }
  cost = F64(score.cost + penalty * score.broken_minutes)
  if draft.move_cost == 0 { return cost + F64(stretched) / 1024.0 }
  cost + F64(score.moved) / 1024.0 + F64(stretched) / 65536.0
}

fn expect_each_shift_costs_its_price(edit draft: Draft, group: [Segment]) {
  var pricer = Pricer(draft, F64(penalty))
  prices = pricer.prices(draft, group)
  before = plain_cost(draft)
  for at, cost in prices.costs {
    draft.shift(group, prices.earliest + at)
    expect timetable.is_drivable(draft.network, draft.times)
    expect plain_cost(draft) - before == cost - prices.cost_of(0)
    draft.shift(group, -(prices.earliest + at))
  }
}

test "each priced shift can be driven, and costs what it was priced at" (seed: u32, pick: u32) {
  railway = railways.any_railway(seed, valley_lines: 4, tangle_lines: 8, longest_run: each(8, 70))
  drawn = railways.with_or_without_windows(seed, railway)
  times = railways.any_times(pick, drawn)
  today = if pick % 2 == 0 { copy times } else { railways.any_times(seed, drawn) }
  network = railways.with_today(seed, drawn, today, chance: 0.7)
  var draft = Draft(network, times, old_timetable.todays_times(network), each(0, 37))
  expect_each_shift_costs_its_price(edit draft, any_group(pick, network))
}

test "a whole line can go to any minute, and its tail as far as the stop stretches" {
  network = railways.valley(1, 2)
  times = old_timetable.from_starts(network, [0, 0])
  draft = Draft(network, times, old_times: times)
  var pricer = Pricer(draft, 1.0)
  expect pricer.prices(draft, [Segment { from: 0, to: 6 }]).costs.size == 60
  for from in 1..6 {
    prices = pricer.prices(draft, [Segment { from, to: 6 }])
    expect prices.earliest == 0 and prices.costs.size == network.calls[from].stretch + 1
  }
}

test "a run between two halts is priced for the order at them" (pick: u32) {
  network = network_file.parse(`
    {"single_tracks": [{"stations": ["A", "H1", "H2", "B"]}],
    "lines": [
      {"name": "S1", "passengers": 1, "calls": [
        {"at": "A"},
        {"at": "H1", "run": 2, "stretch": 40, "aboard": 1},
        {"at": "H2", "run": 2, "stretch": 40, "aboard": 2},
        {"at": "B", "run": 2}]},
      {"name": "S2", "passengers": 1, "calls": [
        {"at": "A"},
        {"at": "H1", "run": 9, "stretch": 40, "aboard": 3},
        {"at": "H2", "run": 9, "stretch": 40, "aboard": 4},
        {"at": "B", "run": 9}]}]}
    `)
  var draft = Draft(network, railways.any_times(pick, network), old_timetable.todays_times(network))
  from = each(1, 5)
  expect_each_shift_costs_its_price(edit draft, [Segment { from, to: from + 1 }])
}

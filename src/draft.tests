import random
import ./network_file
import ./railways

// Any one segment of each of some lines.
fn any_group(seed: u32, network: Network) -> List<Segment> {
  var rng = random.new(seed), group = List<Segment>()
  for line in network.lines {
    from = if rng.chance(0.6) { line.first } else { line.first + rng.below(line.last - line.first) }
    to = if rng.chance(0.6) { line.last } else { line.last - rng.below(line.last - from) }
    if rng.chance(0.5) { group.push(Segment { from, to }) }
  }

  group
}

// A valley or a tangle, as it is and with windows. A tangle has tracks with two halts.
fn any_railway(seed: u32, line_count: Size, longest_run: Int = 8) -> Network {
  network = if each(true, false) {
    railways.valley(seed, line_count, longest_run)
  } else {
    railways.network_of(railways.tangle(seed, 2 * line_count).file)
  }

  if each(true, false) { return network }
  railways.with_windows(seed, network, railways.any_times(seed, network))
}

// Works the cost out afresh, from the whole timetable.
fn Draft.plain_cost(self) -> F64 {
  score = @score()
  var stretched = 0
  for call in 0..@times.size { stretched += @stretch_used(call) }
  cost = F64(score.cost + 500 * score.broken_minutes)
  if @move_cost == 0 { return cost + F64(stretched) / 1024.0 }
  cost + F64(score.moved) / 1024.0 + F64(stretched) / 65536.0
}

test "each priced shift can be driven, and costs what it was priced at" (seed: u32, pick: u32) {
  drawn = any_railway(seed, 4, longest_run: each(8, 70))
  times = railways.any_times(pick, drawn)
  today = if pick % 2 == 0 { copy times } else { railways.any_times(seed, drawn) }
  network = railways.with_today(seed, drawn, today, chance: 0.7)
  var draft = Draft(network, times, 500.0, each(0, 37))
  group = any_group(pick, network)
  prices = draft.prices(group)
  before = draft.plain_cost()
  for at, cost in prices.costs {
    draft.shift(group, prices.earliest + at)
    claim timetable.keeps_running_times(network, draft.times)
    expect draft.plain_cost() - before == cost - prices.cost_of(0)
    draft.shift(group, -(prices.earliest + at))
  }
}

test "a draft has no broken minutes exactly when it's valid" (seed: u32, pick: u32) {
  network = any_railway(seed, each(2, 3))
  draft = Draft(network, railways.any_times(pick, network), 1.0)
  expect (draft.score().broken_minutes == 0)
    == (timetable.Timetable.checked(network, draft.times) is not none)
}

test "a line's share of the score has all that its times change" (seed: u32, pick: u32) {
  drawn = any_railway(seed, 3)
  network = railways.with_today(seed, drawn, railways.any_times(seed, drawn), chance: 0.7)
  var draft = Draft(network, railways.any_times(pick, network), 1.0, 37)
  expect draft.score().cost == moves.cost(network, draft.today, draft.times, 37)
  expect draft.score_of(network.lines) == draft.score()

  line = network.lines[1]
  (whole, share) = (draft.score(), draft.score_of([line]))
  draft.retime([line], draft.today)
  expect draft.score().cost - whole.cost == draft.score_of([line]).cost - share.cost
  expect draft.score().broken_minutes - whole.broken_minutes
    == draft.score_of([line]).broken_minutes - share.broken_minutes
}

test "a whole line can go to any minute, and its tail as far as the stop stretches" {
  network = railways.valley(1, 2)
  var draft = Draft(network, timetable.from_starts(network, [0, 0]), 1.0)
  expect draft.prices([Segment { from: 0, to: 6 }]).costs.size == 60
  for from in 1..6 {
    prices = draft.prices([Segment { from, to: 6 }])
    expect prices.earliest == 0 and prices.costs.size == network.calls[from].stretch + 1
  }
}

test "a run between two halts is priced for the order at them" (pick: u32) {
  network = network_file.parse(`
    {"single_tracks": [{"stations": ["A", "H1", "H2", "B"]}],
    "lines": [
      {"name": "S1", "passengers": 1, "calls": [
        {"at": "A"},
        {"at": "H1", "run": 2, "stretch": 40, "aboard": 1},
        {"at": "H2", "run": 2, "stretch": 40, "aboard": 2},
        {"at": "B", "run": 2}]},
      {"name": "S2", "passengers": 1, "calls": [
        {"at": "A"},
        {"at": "H1", "run": 9, "stretch": 40, "aboard": 3},
        {"at": "H2", "run": 9, "stretch": 40, "aboard": 4},
        {"at": "B", "run": 9}]}]}
    `)
  var draft = Draft(network, railways.any_times(pick, network), 500.0)
  from = each(1, 5)
  run = Segment { from, to: from + 1 }
  prices = draft.prices([run])
  before = draft.plain_cost()
  for at, cost in prices.costs {
    draft.shift([run], prices.earliest + at)
    expect draft.plain_cost() - before == cost - prices.cost_of(0)
    draft.shift([run], -(prices.earliest + at))
  }
}

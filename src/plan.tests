import ./hour
import ./network { Passage, SingleTrack }
import ./network_file
import ./old_timetable
import ./plain
import ./railways

const brief = Effort { runs: 2, sweeps: 60 }

// Each track takes 25 minutes, so trains that cross at the loop have to be there at nearly the same
// time. With a margin of 2, that only works if their stops add up to 4 minutes.
const crossing = `
  {"single_tracks": [
    {"stations": ["A", "Loop"], "margin": 2}, {"stations": ["Loop", "B"], "margin": 2}],
  "lines": [
    {"name": "Full", "passengers": 90, "calls": [
      {"at": "A"},
      {"at": "Loop", "run": 25, "stop": 1, "stretch": 5, "aboard": 80},
      {"at": "B", "run": 25}]},
    {"name": "Light", "passengers": 20, "calls": [
      {"at": "B"},
      {"at": "Loop", "run": 25, "stop": 1, "stretch": 5, "aboard": 10},
      {"at": "A", "run": 25}]}]}
  `

const shuttle = `
  {"single_tracks": [{"stations": ["A", "B"]}],
  "lines": [
    {"name": "Out", "passengers": 90, "calls": [{"at": "A"}, {"at": "B", "run": 10}]},
    {"name": "Back", "passengers": 20, "calls": [{"at": "B"}, {"at": "A", "run": 10}]}],
  "connections": [
    {"at": "B", "from": "Out", "to": "Back", "walk": 0, "passengers": 9},
    {"at": "A", "from": "Back", "to": "Out", "walk": 0, "passengers": 1}]}
  `

// Chooses between two starts for Back. It's valid from :10 to :50, and the earlier the better.
fn chosen_start(source: Str, old_start: hour.Minute, proposed_start: hour.Minute) -> Int? {
  network = network_file.parse(source)
  old_times = old_timetable.from_starts(network, [0, old_start])
  plan = try choose(network, old_times, old_timetable.from_starts(network, [0, proposed_start]), 0)
  plan.chosen.times[2].departure
}

test "a proposal is taken only if it's valid, and beats a valid old timetable" {
  expect chosen_start(shuttle, 20, 15) == 15
  expect chosen_start(shuttle, 20, 25) == 20
  expect chosen_start(shuttle, 5, 50) == 50
  expect chosen_start(shuttle, 20, 5) == 20
  expect chosen_start(shuttle, 55, 5) is none
  expect chosen_start(shuttle.replace(`"passengers": 1}`, `"passengers": 9}`), 20, 15) == 20
}

// Back starts at this minute today. Each minute sooner saves 8 of waiting.
fn start_at_price(today: hour.Minute, proposed_start: hour.Minute, move_cost: MoveCost) -> Int? {
  network = network_file.parse(shuttle.replace(`{"at": "B"}`, `{"at": "B", "today": ` + "{today}}"))
  old_times = old_timetable.todays_times(network)
  proposed = old_timetable.from_starts(network_file.parse(shuttle), [0, proposed_start])
  plan = try choose(network, old_times, proposed, move_cost)
  plan.chosen.times[2].departure
}

test "a move has to save more than its price, unless the old timetable isn't valid" {
  expect start_at_price(20, 15, 39) == 15
  expect start_at_price(20, 15, 40) == 20
  expect start_at_price(5, 50, 1_000_000) == 50
}

test "the emptier train's stop is stretched to make a crossing" {
  network = network_file.parse(crossing)
  plan = Plan(network, brief)
  expect Timetable.checked(network, plan.old_times) is none
  expect Wait.of(network, plan.chosen.times) == Wait { changing: 0, aboard: 20 }
}

test "if a crossing needs a longer stop and none can stretch, there's no timetable" {
  network = network_file.parse(crossing.replace(`"stretch": 5`, `"stretch": 0`))
  expect Plan(network, brief) fails :none_found(_)
}

test "a connection is protected even if the invalid old timetable had less waiting" {
  network = network_file.parse(shuttle.replace(": 1}", `: 1, "protected": true, "within": 5}`))
  plan = Plan(network, brief)
  expect Wait.of(network, plan.old_times).total() == 40
  expect Wait.of(network, plan.chosen.times).total() == 9 * 35 + 5
}

test "a valid timetable of today's is never lost, or made worse" (seed: u32, pick: u32) {
  drawn = railways.valley(seed, 5, longest_run: 2)
  today = railways.any_times(pick, drawn)
  fitted = railways.with_windows(pick, railways.fitted_to(drawn, today), today)
  network = railways.with_today(pick, fitted, today, chance: 1.0)
  plan = Plan(network, Effort { runs: 2, sweeps: each(1, 10) })
  claim old_timetable.is_todays(network, plan.old_times)
  expect Wait.of(network, plan.chosen.times).total() <= Wait.of(network, today).total()
}

// Most of its lines run today, at times that are valid and well planned.
fn well_planned(seed: u32) -> Network {
  drawn = railways.valley(seed, 3, longest_run: 2)
  network = railways.fitted_to(drawn, railways.any_times(seed, drawn))
  today = search.improve(network, railways.any_times(seed, drawn), Effort { runs: 1, sweeps: 20 })
  railways.with_today(seed, network, today, chance: 0.9)
}

test "a part with no old fault only changes if its own cost falls" (seed: u32, pick: u32) {
  // The other part is planned at random, and may have faults or no valid timetable at all.
  drawn = railways.valley(pick, 3, longest_run: each(2, 12))
  poor = railways.with_today(pick, drawn, railways.any_times(pick, drawn), chance: 0.9)
  sound = well_planned(seed)
  sound_times = old_module.old_times(sound)
  if Timetable.checked(sound, sound_times) is none { return }

  move_cost = MoveCost(each(0, 5))
  plan = Plan(
    railways.beside(sound, poor),
    Effort { runs: 2, sweeps: 4 },
    move_cost,
  ) catch :none_found(closest) {
    expect Timetable.checked(sound, closest[..sound_times.size]) is not none
    return
  }

  (network, times) = (plan.chosen.network, plan.chosen.times)
  for lines in plain.parts(network) {
    var back = copy times
    for line in lines {
      for id in line.first..=line.last { back[id] = plan.old_times[id] }
    }

    expect back == times
      or Timetable.checked(network, back) is none
      or plain.cost(network, back, plan.old_times, move_cost)
        > plain.cost(network, times, plan.old_times, move_cost)
  }
}

// As a planner would write it, with a window of one minute on each departure that runs today.
fn with_pins(take network: Network) -> Network {
  today = old_timetable.todays_times(network)
  for line in copy network.lines {
    if network.calls[line.first].today is none { continue }
    for id in line.first..line.last {
      minute = hour.minute_of(today[id].departure)
      network.calls[id].window = hour.Window { first: minute, last: minute }
    }
  }

  network
}

test "pinning today's trains never gets a cheaper timetable, or the only one" (seed: u32) {
  drawn = railways.any_railway(seed, valley_lines: 6, tangle_lines: 8, longest_run: 3)
  known = railways.any_times(seed, drawn)
  fitted = railways.with_windows(seed, railways.fitted_to(drawn, known), known)
  network = railways.with_today(seed, fitted, known, chance: 0.7)
  effort = Effort { runs: 2, sweeps: 3 }
  move_cost = MoveCost(each(0, 10, 1_000_000))
  pinned = Plan(with_pins(network), effort, move_cost) catch :none_found(_) { return }
  free = Plan(network, effort, move_cost)

  // Today's trains only move if that costs less.
  limit = Wait.of(network, pinned.chosen.times).total()
  cost = plain.cost(network, free.chosen.times, free.old_times, move_cost)
  expect cost < limit
    or (cost == limit and plain.paid(network, free.chosen.times, free.old_times, 1) == 0)
}

test "a timetable is refused if the C module finds a conflict, or another wait" {
  if each(true, false) {
    OldModule.conflicts.answer_next(1)
  } else {
    OldModule.transfer_wait.answer_next(41)
  }

  expect Plan(network_file.parse(shuttle), brief) fails :old_module_disagrees
}

test "run minute by minute for a day, no plan has opposing trains on one track" (seed: u32) {
  network = railways.valley(seed, 4)
  plan = Plan(network, Effort { runs: 1, sweeps: 10 }) catch :none_found(_) {
    expect Timetable.checked(network, old_module.old_times(network)) is none
    return
  }

  for track in network.single_tracks {
    going_out = minutes_on_track(track.outbound, plan.chosen.times)
    expect not going_out.has_any(minutes_on_track(track.inbound, plan.chosen.times))
  }
}

test "no plan has opposing trains on one track, if they skip halts, turn back or use it again" {
  seed = u32(each(0..40))
  drawn = railways.tangle(seed, 3)
  network = railways.network_of(drawn.file)
  plan = Plan(network, Effort { runs: 1, sweeps: 10 }) catch :none_found(_) {
    // In railway 5, a train has to wait at a halt for the one behind it, which then draws level.
    expect seed == 5 or network.single_tracks.any(track => has_too_quick_a_turn(track, network))
    return
  }

  for trip in drawn.trips {
    opposing = drawn.trips
      .filter(other => other.track == trip.track and other.is_outbound != trip.is_outbound)
      .map(other => other.passage)
    expect not minutes_on_track([trip.passage], plan.chosen.times)
      .has_any(minutes_on_track(opposing, plan.chosen.times))
  }
}

test "run for a day, trains reach the far end in the order in which they entered" (seed: u32) {
  drawn = railways.tangle(seed, 6)
  network = railways.network_of(drawn.file)
  plan = Plan(network, Effort { runs: 1, sweeps: 10 }) catch :none_found(_) {
    expect Timetable.checked(network, old_module.old_times(network)) is none
    return
  }

  for trip in drawn.trips {
    same_way = drawn.trips.filter(
      other => other.track == trip.track and other.is_outbound == trip.is_outbound
    )
    day = same_way.flat_map(other => runs_in_a_day(other.passage, plan.chosen.times)).sorted()
    for at in 1..day.size {
      expect day[at - 1].0 < day[at].0 and day[at - 1].1 < day[at].1
    }
  }
}

// When each hour's train enters the track, and when it leaves.
fn runs_in_a_day(passage: Passage, times: [Times]) -> List<(Int, Int)> {
  List.filled_by(24, hours => {
    (times[passage.enters].departure + 60 * hours, times[passage.leaves].arrival + 60 * hours)
  })
}

// Slow takes 70 minutes longer than Fast, unless Fast stands at the halt.
test "a stop at a halt is stretched, so that a fast train can keep its place" {
  network = network_file.parse(`
    {"single_tracks": [{"stations": ["A", "Halt", "B"]}],
    "lines": [
      {"name": "Slow", "passengers": 90, "calls": [{"at": "A"}, {"at": "B", "run": 80}]},
      {"name": "Fast", "passengers": 20, "calls": [
        {"at": "A"},
        {"at": "Halt", "run": 5, "stretch": 20, "aboard": 10},
        {"at": "B", "run": 5}]}]}
    `)
  expect Wait.of(network, Plan(network, brief).chosen.times) == Wait { changing: 0, aboard: 120 }
}

test "many stops are stretched to reach a window, even if it's more than half an hour on" {
  network = network_file.parse(`
    {"double_tracks": [{"stations": ["A", "B", "C", "D", "E", "F"]}],
    "lines": [{"name": "S1", "passengers": 1, "calls": [
      {"at": "A", "window": [7, 7]},
      {"at": "B", "run": 5, "stretch": 10, "aboard": 30},
      {"at": "C", "run": 5, "stretch": 10, "aboard": 30},
      {"at": "D", "run": 5, "stretch": 10, "aboard": 31},
      {"at": "E", "run": 5, "stretch": 10, "aboard": 30, "window": [5, 5]},
      {"at": "F", "run": 5}]}]}
    `)
  expect Wait.of(network, Plan(network, brief).chosen.times).total() == 30 * 30 + 8 * 31
}

// Whether a train turns at an end of the track, and can't stand there for as long as the margin.
fn has_too_quick_a_turn(track: SingleTrack, network: Network) -> Bool {
  passages = track.outbound + track.inbound
  passages.any(passage => {
    turn = network.calls[passage.leaves]
    passages.any(next => next.enters == passage.leaves) and turn.stop + turn.stretch < track.margin
  })
}

fn minutes_on_track(passages: [Passage], times: [Times]) -> Set<Int> {
  var minutes = Set<Int>()
  for passage in passages {
    for minute in times[passage.enters].departure..times[passage.leaves].arrival {
      for hours in 0..24 { minutes.add(60 * hours + minute) }
    }
  }

  minutes
}

test "the largest numbers that the file allows don't overflow, in Stet or in C" {
  source = shuttle
    .replace("single", "double")
    .replace(": 10}", ": 1440}")
    .replace(`"walk": 0`, `"walk": 59`)
    .replace(": 9}", ": 1000000}")
    .replace(": 1}", ": 1000000}")
  plan = Plan(network_file.parse(source), brief)
  expect Wait.of(plan.chosen.network, plan.chosen.times).total() == 2_000_000
}

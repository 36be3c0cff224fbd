import random
import ./network_file
import ./old_timetable
import ./plain { cost, paid }
import ./railways
import ./timetable { Timetable, Wait }

test "with nothing to gain, the old timetable comes back" (seed: u32) {
  network = network_file.parse(`
    {"double_tracks": [{"stations": ["A", "B", "C"]}],
    "lines": [
      {"name": "Empty", "passengers": 0, "calls": [
        {"at": "A"}, {"at": "B", "run": 5, "stretch": 9, "aboard": 0}, {"at": "C", "run": 5}]},
      {"name": "Other", "passengers": 1, "calls": [{"at": "B"}, {"at": "A", "run": 5}]}]}
    `)
  old_times = old_timetable.from_starts(network, [7, 50])
  expect tidied(network, railways.any_times(seed, network), old_times) == old_times
}

test "a line that only has to keep off a single track gets its old start back" {
  network = network_file.parse(`
    {"single_tracks": [{"stations": ["A", "B"]}],
    "lines": [
      {"name": "Out", "passengers": 9, "calls": [{"at": "A"}, {"at": "B", "run": 5}]},
      {"name": "Back", "passengers": 1, "calls": [{"at": "B"}, {"at": "A", "run": 5}]}]}
    `)
  found = old_timetable.from_starts(network, [58, 31])
  times = tidied(network, found, old_timetable.from_starts(network, [0, 5]))
  expect railways.starts(network, times) == [0, 5]
}

test "tidying keeps a timetable valid, and adds no wait" (seed: u32, pick: u32) {
  network = railways.valley(seed, each(2, 3), longest_run: 3)
  found = railways.any_times(pick, network)
  if Timetable.checked(network, found) is none { return }
  times = tidied(network, found, old_timetable.from_starts(network, network.lines.map(_ => 0)))
  expect Timetable.checked(network, times) is not none
  expect Wait.of(network, times).total() <= Wait.of(network, found).total()
}

test "the busiest line in each connected part gets its old start back" {
  network = network_file.parse(`
    {"double_tracks": [{"stations": ["A", "B"]}],
    "lines": [
      {"name": "In", "passengers": 1, "calls": [{"at": "A"}, {"at": "B", "run": 5}]},
      {"name": "Busy out", "passengers": 9, "calls": [{"at": "B"}, {"at": "A", "run": 5}]},
      {"name": "Busy in", "passengers": 5, "calls": [{"at": "A"}, {"at": "B", "run": 7}]},
      {"name": "Out", "passengers": 2, "calls": [{"at": "B"}, {"at": "A", "run": 7}]}],
    "connections": [
      {"at": "B", "from": "In", "to": "Busy out", "walk": 1, "passengers": 3},
      {"at": "B", "from": "Busy in", "to": "Out", "walk": 1, "passengers": 3}]}
    `)
  found = old_timetable.from_starts(network, [20, 26, 41, 49])
  times = tidied(network, found, old_timetable.from_starts(network, [30, 2, 10, 30]))
  expect railways.starts(network, times) == [56, 2, 10, 18]
}

test "a window keeps the busiest line as near to its old start as it can be, and later on a tie" {
  (window, start) = each(("[25, 35]", 30), ("[35, 25]", 35), ("[36, 25]", 25), ("[0, 0]", 0))
  network = network_file.parse(
    `
      {"double_tracks": [{"stations": ["A", "B"]}],
      "lines": [
        {"name": "In", "passengers": 1, "calls": [
          {"at": "A", "window": WINDOW}, {"at": "B", "run": 59}]},
        {"name": "Busy", "passengers": 9, "calls": [{"at": "B"}, {"at": "A", "run": 5}]}],
      "connections": [{"at": "B", "from": "In", "to": "Busy", "walk": 1, "passengers": 3}]}
      `.replace("WINDOW", window)
  )
  last = network.calls[0].window?.last else panic("In has a window")
  found = old_timetable.from_starts(network, [last, last])
  times = tidied(network, found, old_timetable.from_starts(network, [0, 30]))
  expect railways.starts(network, times) == [start, start]
}

test "a line that runs today gets its stretched stop back, if nobody sits through it" {
  aboard = each(0, 1)
  network = network_file.parse(
    `
      {"double_tracks": [{"stations": ["A", "B", "C"]}],
      "lines": [{"name": "S1", "passengers": 1, "calls": [
        {"at": "A", "today": 58},
        {"at": "B", "run": 5, "stretch": 9, "today": 7, "aboard": ABOARD},
        {"at": "C", "run": 5}]}]}
      `.replace("ABOARD", "{aboard}")
  )
  times = tidied(network, railways.any_times(1, network), old_timetable.todays_times(network))
  expect times.map(time => time.departure) == if aboard == 0 { [58, 67, 72] } else { [58, 63, 68] }
}

// A drawn railway, a valid timetable for it, and an old one that's mostly a few minutes off that.
// That has the same stops, or else stretches them in its own way.
fn any_case(seed: u32, has_same_stops: Bool = true) -> (Network, List<Times>, List<Times>) {
  var rng = random.new(seed), drawn = railways.network_of(railways.tangle(seed, 6).file)
  drawn.connections.retain(_ => rng.chance(0.2))
  for edit line in drawn.lines { line.passengers %= 3 }
  for edit call in drawn.calls { call.aboard *= rng.below(2) }
  found = railways.any_times(seed, drawn)
  var today = if has_same_stops { copy found } else { railways.any_times(seed +% 1, drawn) }
  for line in drawn.lines {
    to_found = found[line.first].departure - today[line.first].departure
    today = turned(today, [line], to_found + rng.below(13) - 6)
  }

  fitted = railways.with_windows(seed, railways.fitted_to(drawn, found), found)
  network = railways.with_today(seed, fitted, today, chance: 0.7)
  (network, found, old_timetable.from_starts(network, railways.starts(network, today)))
}

fn turned(take times: List<Times>, lines: [Line], minutes: Int) -> List<Times> {
  for line in lines {
    for edit time in times[line.first..=line.last] {
      time = Times { arrival: time.arrival + minutes, departure: time.departure + minutes }
    }
  }

  times
}

// Lower is nearer, and of two that are as near, the later one is lower.
fn distance(start: Int, old_start: Int) -> Int {
  min(2 * hour.wait(old_start, start), 2 * hour.wait(start, old_start) + 1)
}

fn expect_leads_are_nearest(
  network: Network,
  times: [Times],
  old_times: [Times],
  move_cost: MoveCost,
) {
  for lines in plain.parts(network) {
    running = lines.filter(line => network.calls[line.first].today is not none)
    candidates = if running.is_empty() { lines } else { running }
    lead = candidates.sorted_by(line => -line.passengers)[0]
    start = times[lead.first].departure
    old_start = old_times[lead.first].departure
    for minutes in 1..60 {
      other = turned(times, lines, minutes)
      if (paid(network, other, old_times, move_cost), distance(start + minutes, old_start))
          < (paid(network, times, old_times, move_cost), distance(start, old_start)) {
        expect Timetable.checked(network, other) is none
      }
    }
  }
}

// The departures in this row leave at their old minutes, and the line's others at the same as now.
fn with_row_back(
  network: Network,
  take times: List<Times>,
  row: Segment,
  old_times: [Times],
) -> List<Times> {
  line = network.lines[network.calls[row.from].line]
  for id in row.from..=line.last {
    call = network.calls[id]
    wanted = if id < row.to { old_times[id].departure } else { times[id].departure }
    arrival = if call.run is some(run) { times[id - 1].departure + run } else { wanted }
    var departure = arrival + call.stop
    while id != line.last and (departure - wanted) % 60 != 0 { departure += 1 }
    times[id] = Times { arrival, departure }
  }

  times
}

// A row may be one departure, or all of a line's.
fn expect_no_row_can_go_back(
  network: Network,
  times: [Times],
  old_times: [Times],
  move_cost: MoveCost,
) {
  for line in network.lines {
    for from in line.first..line.last {
      for to in from + 1..=line.last {
        back = with_row_back(network, times, Segment { from, to }, old_times)
        if paid(network, back, old_times, 1) == paid(network, times, old_times, 1) { continue }
        expect Timetable.checked(network, back) is none
          or cost(network, back, old_times, move_cost) > cost(network, times, old_times, move_cost)
      }
    }
  }
}

fn expect_no_line_can_start_nearer(
  network: Network,
  times: [Times],
  old_times: [Times],
  move_cost: MoveCost,
) {
  for line in network.lines {
    today = network.calls[line.first].today else continue
    start = times[line.first].departure
    for minutes in 1..60 {
      if distance(start + minutes, today) > distance(start, today) { continue }
      nearer = turned(times, [line], minutes)
      expect Timetable.checked(network, nearer) is none
        or cost(network, nearer, old_times, move_cost) > cost(network, times, old_times, move_cost)
        or paid(network, nearer, old_times, 1) > paid(network, times, old_times, 1)
    }
  }
}

fn expect_nothing_moves_for_nothing(seed: u32, move_cost: MoveCost = 0) {
  (network, found, old_times) = any_case(seed, has_same_stops: each(true, false))
  times = tidied(network, found, old_times, move_cost)
  expect Timetable.checked(network, times) is not none
  expect cost(network, times, old_times, move_cost) <= cost(network, found, old_times, move_cost)
  expect_leads_are_nearest(network, times, old_times, move_cost)
  expect_no_row_can_go_back(network, times, old_times, move_cost)
  expect_no_line_can_start_nearer(network, times, old_times, move_cost)
}

test "tidied lines start as near to today's minutes as they can, and no row could go back" (
  seed: u32,
) {
  expect_nothing_moves_for_nothing(seed)
}

test "with a price, the fewest moves come first, and a row goes back by cost" (seed: u32) {
  expect_nothing_moves_for_nothing(seed, each(1, 40, 1_000_000))
}

test "a stop isn't shortened if that only breaks even, on a line whose other move pays" {
  network = network_file.parse(`
    {"double_tracks": [{"stations": ["A", "B", "C", "D"]}],
    "lines": [{"name": "S1", "passengers": 1, "calls": [
      {"at": "A", "today": 0},
      {"at": "B", "run": 5, "stretch": 9, "aboard": 50, "today": 9, "window": [9, 9]},
      {"at": "C", "run": 5, "stretch": 9, "aboard": 10, "today": 17},
      {"at": "D", "run": 5}]}]}
    `)
  today = old_timetable.todays_times(network)
  (move_cost, leaves_c) = each((29, 14), (30, 17))
  times = tidied(network, today, today, MoveCost(move_cost))
  expect times[..3].map(time => time.departure) == [4, 9, leaves_c]
}

// Neither of In and On can go back alone. Together they save 3, while Late saves 2,000.
const moved_together = `
  {"double_tracks": [{"stations": ["A", "B", "C", "D"]}],
  "lines": [
    {"name": "Main", "passengers": 9, "calls": [
      {"at": "D", "today": 0, "window": [0, 0]}, {"at": "A", "run": 5}]},
    {"name": "In", "passengers": 1, "calls": [{"at": "A", "today": 8}, {"at": "B", "run": 5}]},
    {"name": "On", "passengers": 1, "calls": [{"at": "B", "today": 13}, {"at": "C", "run": 5}]},
    {"name": "Late", "passengers": 1, "calls": [
      {"at": "A", "today": 25}, {"at": "D", "run": 5}]}],
  "connections": [
    {"at": "A", "from": "Main", "to": "In", "walk": 0, "passengers": 1},
    {"at": "B", "from": "In", "to": "On", "walk": 0, "passengers": 100},
    {"at": "A", "from": "Main", "to": "Late", "walk": 0, "passengers": 100}]}
  `

test "a saving elsewhere doesn't pay for lines that moved together" {
  network = network_file.parse(moved_together)
  today = old_timetable.todays_times(network)
  found = turned(turned(today, network.lines[1..3], -3), network.lines[3..], -20)
  expect railways.starts(network, tidied(network, found, today, 1)) == [0, 5, 10, 5]
  expect railways.starts(network, tidied(network, found, today, 2)) == [0, 8, 13, 5]
}

test "lines that moved together go back at a price of 0, if they save nothing" {
  network = network_file.parse(moved_together.replace(`"passengers": 1}`, `"passengers": 0}`))
  today = old_timetable.todays_times(network)
  found = turned(turned(today, network.lines[1..3], -3), network.lines[3..], -20)
  expect railways.starts(network, tidied(network, found, today)) == [0, 8, 13, 5]
}

test "no line's first or last few moved departures could go back at no cost" (seed: u32) {
  (network, found, old_times) = any_case(seed)
  move_cost = MoveCost(each(1, 40))
  times = tidied(network, found, old_times, move_cost)
  for segment in network.lines.flat_map(heads_and_tails) {
    for minutes in -29..=30 {
      var draft = Draft(network, times, old_times)
      draft.shift([segment], minutes)
      if paid(network, draft.times, old_times, 1) < paid(network, times, old_times, 1) {
        expect Timetable.checked(network, draft.times) is none
          or cost(network, draft.times, old_times, move_cost)
            > cost(network, times, old_times, move_cost)
      }
    }
  }
}

// In the second of these, it's only after a line gets all of today's minutes back.
test "a part turns again, once a line that has moved back no longer holds it" {
  expect_nothing_moves_for_nothing(each(146, 2239))
}

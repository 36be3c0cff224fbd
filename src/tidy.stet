// Takes out the changes that a random search leaves behind, and that gain nothing.
import ./draft { Draft, Segment }
import ./hour
import ./moves { MoveCost }
import ./network { Line, Network }
import ./parts
import ./pricing { Pricer, prohibitive }
import ./scoring { Score }
import ./timetable { Times }
import ./trains

// A part of the network that has a fault is left as it was found.
pub fn tidied(
  network: Network,
  found: [Times],
  old_times: [Times],
  move_cost: MoveCost = 0,
) -> List<Times> {
  var draft = Draft(network, found, old_times, move_cost), pricer = Pricer(draft, prohibitive)
  for part in parts.among(draft, network.lines) {
    if Score.of_lines(draft, part).broken_minutes > 0 { continue }

    // Once some lines have gone back, a move that was made for their sake may no longer pay.
    loop {
      before = Score.of_lines(draft, part)
      tidy_once(edit draft, edit pricer, part, old_times)
      if move_cost == 0 or Score.of_lines(draft, part) >= before { break }
    }
  }

  draft.times
}

fn tidy_once(edit draft: Draft, edit pricer: Pricer, part: [Line], old_times: [Times]) {
  while settle(edit draft, edit pricer, part) {}
  realign(edit draft, edit pricer, part, old_times)
  for line in part.filter(line => not draft.network.runs_today(line)) {
    _ = try_start(edit draft, line, old_times[line.first].departure)
  }

  // Bringing departures back can free their part to turn, which moves them again. That has to end,
  // since each turn lowers the cost or brings the lead nearer to its old start, and the other steps
  // undo neither. Each of those leaves fewer moves, or as many and a line nearer to its old times.
  running = part.filter(line => draft.network.runs_today(line))
  loop {
    realign(edit draft, edit pricer, part, old_times)
    before = copy draft.times
    for line in running {
      put_rows_back(edit draft, line, old_times)
      start_nearer(edit draft, line, old_times[line.first].departure)
    }

    // Lines that changed together have to pay for themselves, whatever is saved elsewhere.
    changed = part.filter(line => has_changed(line, draft.times, old_times))
    for lines in parts.among(draft, changed) { put_lines_back(edit draft, lines, old_times) }
    if draft.times == before { return }
  }
}

fn has_changed(line: Line, times: [Times], old_times: [Times]) -> Bool {
  for id in line.first..line.last {
    if hour.wait(old_times[id].departure, times[id].departure) > 0 { return true }
  }

  false
}

// Gives each line, and its parts before and after each stop, their cheapest shifts. Returns whether
// anything moved.
fn settle(edit draft: Draft, edit pricer: Pricer, part: [Line]) -> Bool {
  var has_moved = false
  for segment in part.flat_map(heads_and_tails) {
    prices = pricer.prices(draft, [segment])
    best = prices.cheapest()
    if prices.cost_of(best) < prices.cost_of(0) {
      draft.shift([segment], best)
      has_moved = true
    }
  }

  has_moved
}

fn heads_and_tails(line: Line) -> List<Segment> {
  var segments: List<Segment> = [whole(line)]
  for stop in line.first + 1..line.last {
    segments.push(Segment { from: line.first, to: stop })
    segments.push(Segment { from: stop, to: line.last })
  }

  segments
}

fn whole(line: Line) -> Segment { Segment { from: line.first, to: line.last } }

// Gives these lines all of their old minutes, if that's free.
fn put_lines_back(edit draft: Draft, lines: [Line], old_times: [Times]) {
  _ = take_if_free(edit draft, lines, lines.map(line => copy old_times[line.first..=line.last]))
}

// Gives each row of a line's departures today's minutes, if that's free.
fn put_rows_back(edit draft: Draft, line: Line, old_times: [Times]) {
  for first in line.first..line.last {
    for last in reverse first..line.last {
      // Any other row comes to the same as a shorter one.
      if not [first, last].all(id => moves.has_moved(draft.network, old_times, draft.times, id)) {
        continue
      }

      train = train_with_row_back(draft, line, Segment { from: first, to: last + 1 }) else continue
      _ = take_if_free(edit draft, [line], [train])
    }
  }
}

// The train that leaves at today's minutes in this row and as it does now elsewhere, if its stops
// allow that.
fn train_with_row_back(draft: Draft, line: Line, row: Segment) -> List<Times>? {
  start = if row.from == line.first { draft.old_times[line.first] } else { draft.times[line.first] }
  trains.drive(draft.network.calls[line.first..=line.last], start.departure, (at, ready) => {
    id = line.first + at
    wanted = if row.from <= id < row.to { draft.old_times[id] } else { draft.times[id] }
    hour.wait(ready, wanted.departure)
  })
}

// Shifts a whole line to start as near to today's minute as it can for free.
fn start_nearer(edit draft: Draft, line: Line, old_start: Int) {
  for late in nearest_first {
    if try_start(edit draft, line, old_start + late) { return }
  }
}

// Shifts a whole line to start at this minute, if that's free. Returns whether it now starts there.
fn try_start(edit draft: Draft, line: Line, start: Int) -> Bool {
  minutes = hour.wait(draft.times[line.first].departure, start)
  if minutes == 0 { return true }

  train = draft.times[line.first..=line.last].map(time => {
    Times { arrival: time.arrival + minutes, departure: time.departure + minutes }
  })

  take_if_free(edit draft, [line], [train])
}

// Gives each of these lines its train, if the change is free: the timetable stays valid, costs no
// more and has no more moved departures. Moves count apart from the cost, since a step towards the
// old timetable mustn't buy a saving with new ones. Returns whether it made the change.
fn take_if_free(edit draft: Draft, lines: [Line], proposed: [List<Times>]) -> Bool {
  current = lines.map(line => copy draft.times[line.first..=line.last])
  before = Score.of_lines(draft, lines)
  for at, line in lines { draft.set_train(line, proposed[at]) }
  after = Score.of_lines(draft, lines)
  if after <= before and after.moved <= before.moved { return true }

  for at, line in lines { draft.set_train(line, current[at]) }
  false
}

// Lines that are tied to each other can go around the hour together with no more wait. Of the
// cheapest turns that keep their windows, this makes the one that starts their lead nearest to its
// old start.
fn realign(edit draft: Draft, edit pricer: Pricer, part: [Line], old_times: [Times]) {
  lead = part.min_by(line => (not draft.network.runs_today(line), -line.passengers))
    else panic("no part is empty")
  to_old_start = old_times[lead.first].departure - draft.times[lead.first].departure
  group = part.map(whole)
  prices = pricer.prices(draft, group)
  late_by = nearest_first.min_by(
    late => prices.costs[hour.wait(prices.earliest, to_old_start + late)]
  ) else panic("there are 60 ways")
  draft.shift(group, to_old_start + late_by)
}

// Each way to be early or late within an hour, in the order 0, 1, -1, 2, -2 and so on.
const nearest_first: List<Int> =
  List.filled_by(60, at => at - 29).sorted_by(late => (late.abs(), -late))

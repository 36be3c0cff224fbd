// Takes out the changes that a random search leaves behind, and that gain nothing.
import ./draft { Draft, Segment }
import ./hour
import ./moves { MoveCost }
import ./network { Line, Network }
import ./parts
import ./pricing { Pricer, prohibitive }
import ./scoring { Score }
import ./timetable { Times }
import ./trains

// A part of the network that has a fault is left as it was found.
pub fn tidied(
  network: Network,
  found: [Times],
  old_times: [Times],
  move_cost: MoveCost = 0,
) -> List<Times> {
  var draft = Draft(network, found, old_times, move_cost), pricer = Pricer(draft, prohibitive)
  for part in parts.among(draft, network.lines) {
    if Score.of_lines(draft, part).broken_minutes == 0 { tidy_part(edit draft, edit pricer, part) }
  }

  draft.times
}

fn tidy_part(edit draft: Draft, edit pricer: Pricer, part: [Line]) {
  loop {
    before = Score.of_lines(draft, part)
    settle(edit draft, edit pricer, part)
    restore_new_lines(edit draft, edit pricer, part)
    restore_todays_lines(edit draft, edit pricer, part)

    // Once some lines have gone back, a move that was made for their sake may no longer pay its
    // price, and settling again takes it out. With no price, settling doesn't see moves at all, so
    // another round would only carry on the search for shorter waits.
    if draft.move_cost == 0 or Score.of_lines(draft, part) >= before { return }
  }
}

// Gives each line, and its parts before and after each stop, their cheapest shifts, until none of
// them can save any more.
fn settle(edit draft: Draft, edit pricer: Pricer, part: [Line]) {
  segments = part.flat_map(heads_and_tails)
  loop {
    var has_saved = false
    for segment in segments {
      prices = pricer.prices(draft, [segment])
      best = prices.cheapest()
      if prices.cost_of(best) < prices.cost_of(0) {
        draft.shift([segment], best)
        has_saved = true
      }
    }

    if not has_saved { return }
  }
}

fn heads_and_tails(line: Line) -> List<Segment> {
  var segments: List<Segment> = [whole(line)]
  for stop in line.first + 1..line.last {
    segments.push(Segment { from: line.first, to: stop })
    segments.push(Segment { from: stop, to: line.last })
  }

  segments
}

fn whole(line: Line) -> Segment { Segment { from: line.first, to: line.last } }

// Gives each new line its old start, if that's free. The search leaves a part anywhere around the
// hour, so it's turned first. Otherwise the old starts would be tried against the wrong minutes.
fn restore_new_lines(edit draft: Draft, edit pricer: Pricer, part: [Line]) {
  realign(edit draft, edit pricer, part)
  for line in part.filter(line => not draft.network.runs_today(line)) {
    _ = try_start(edit draft, line, draft.old_times[line.first].departure)
  }
}

// A line that goes back can free its part to turn further, which moves the others again, so the two
// steps take turns. That has to end, since each turn lowers the cost or brings the lead nearer to
// its old start, and going back undoes neither. It leaves fewer moves, or as many and a line nearer
// to its old times.
fn restore_todays_lines(edit draft: Draft, edit pricer: Pricer, part: [Line]) {
  loop {
    realign(edit draft, edit pricer, part)
    before = copy draft.times
    for line in part.filter(line => draft.network.runs_today(line)) {
      put_rows_back(edit draft, line)
      start_nearer(edit draft, line)
    }

    put_changed_lines_back(edit draft, part)
    if draft.times == before { return }
  }
}

// Lines that changed together have to pay for themselves, whatever is saved elsewhere. So each such
// set, with any new lines in it, gets all of its old minutes if that's free.
fn put_changed_lines_back(edit draft: Draft, part: [Line]) {
  for lines in parts.among(draft, part.filter(line => not has_old_minutes(draft, line))) {
    old_trains = lines.map(line => copy draft.old_times[line.first..=line.last])
    _ = take_if_free(edit draft, lines, old_trains)
  }
}

fn has_old_minutes(draft: Draft, line: Line) -> Bool {
  for id in line.first..line.last {
    if hour.wait(draft.old_times[id].departure, draft.times[id].departure) > 0 { return false }
  }

  true
}

// Gives each row of a line's departures today's minutes, if that's free.
fn put_rows_back(edit draft: Draft, line: Line) {
  for first in line.first..line.last {
    for last in reverse first..line.last {
      // Any other row comes to the same as a shorter one.
      if not draft.has_moved(first) or not draft.has_moved(last) { continue }

      train = train_with_row_back(draft, line, Segment { from: first, to: last + 1 }) else continue
      _ = take_if_free(edit draft, [line], [train])
    }
  }
}

// The train that leaves at today's minutes in this row and as it does now elsewhere, if its stops
// allow that.
fn train_with_row_back(draft: Draft, line: Line, row: Segment) -> List<Times>? {
  start = if row.from == line.first { draft.old_times[line.first] } else { draft.times[line.first] }
  trains.drive(draft.network.calls[line.first..=line.last], start.departure, (at, ready) => {
    id = line.first + at
    wanted = if row.from <= id < row.to { draft.old_times[id] } else { draft.times[id] }
    hour.wait(ready, wanted.departure)
  })
}

// Shifts a whole line to start as near to today's minute as it can for free.
fn start_nearer(edit draft: Draft, line: Line) {
  for late in nearest_first {
    if try_start(edit draft, line, draft.old_times[line.first].departure + late) { return }
  }
}

// Shifts a whole line to start at this minute, if that's free. Returns whether it now starts there.
fn try_start(edit draft: Draft, line: Line, start: Int) -> Bool {
  minutes = hour.wait(draft.times[line.first].departure, start)
  if minutes == 0 { return true }

  train = draft.times[line.first..=line.last].map(time => {
    Times { arrival: time.arrival + minutes, departure: time.departure + minutes }
  })

  take_if_free(edit draft, [line], [train])
}

// Gives each of these lines its train, if the change is free: the timetable stays valid, costs no
// more and has no more moved departures. Moves count apart from the cost, since a step towards the
// old timetable mustn't buy a saving with new ones. Returns whether it made the change.
fn take_if_free(edit draft: Draft, lines: [Line], proposed: [List<Times>]) -> Bool {
  current = lines.map(line => copy draft.times[line.first..=line.last])
  before = Score.of_lines(draft, lines)
  for at, line in lines { draft.set_train(line, proposed[at]) }
  after = Score.of_lines(draft, lines)
  if after <= before and after.moved <= before.moved { return true }

  for at, line in lines { draft.set_train(line, current[at]) }
  false
}

// Lines that are tied to each other can go around the hour together with no more wait. Of the
// cheapest turns that keep their windows, this makes the one that starts their lead nearest to its
// old start.
fn realign(edit draft: Draft, edit pricer: Pricer, part: [Line]) {
  lead = part.min_by(line => (not draft.network.runs_today(line), -line.passengers))
    else panic("no part is empty")
  to_old_start = draft.old_times[lead.first].departure - draft.times[lead.first].departure
  group = part.map(whole)
  prices = pricer.prices(draft, group)
  late_by = nearest_first.min_by(
    late => prices.costs[hour.wait(prices.earliest, to_old_start + late)]
  ) else panic("there are 60 ways")
  draft.shift(group, to_old_start + late_by)
}

// Each way to be early or late within an hour, in the order 0, 1, -1, 2, -2 and so on.
const nearest_first: List<Int> =
  List.filled_by(60, at => at - 29).sorted_by(late => (late.abs(), -late))

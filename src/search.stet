// Looks for a better timetable by simulated annealing. It only proposes, and nothing here is
// trusted. Its seeds and its amount of work are fixed, so a network always gets the same answer.
import parallel
import random { Rng }
import ./draft { Draft }
import ./groups
import ./moves { MoveCost }
import ./network { Network }
import ./parts
import ./pricing { Pricer, Prices }
import ./runs { Run, Schedule, average_passengers, last_temperature }
import ./scope { Scope, has_every_pin }
import ./scoring { Score }
import ./tidy
import ./ties { Leg }
import ./timetable { Times }
import ./windows

// A sweep tries one group around every leg.
pub type Sweeps = Int where it >= 1

// How many of the runs to make, from the first, and in how many sweeps each cools.
pub data Effort { runs: Size = Run.all.size, sweeps: Sweeps } where 0 < runs <= Run.all.size

// A shift that's dearer than the cheapest by this many temperatures is too unlikely to weigh.
const negligible = 12.0

data Found { score: Score, times: List<Times> }

// The best times that any run came across. They break some rule if no run found valid ones. Each
// part of the network keeps its old times, unless it does better itself. If lines are new, today's
// only move in a part that does better than with them held.
pub fn improve(
  network: Network,
  old_times: [Times],
  effort: Effort,
  move_cost: MoveCost = 0,
) -> List<Times> {
  held = with_todays_trains_held(network, old_times, effort)

  // A file that pins today's trains gets just this, so it can't do better than one that doesn't.
  if held is some(times) and has_every_pin(network) { return times }

  found = search(Scope.all_lines(network, move_cost), old_times, effort)

  // The first candidate wins a tie, and it moves none of today's trains.
  var candidates: List<List<Times>> = [held else old_times, found]

  // On crowded track, a search of all lines may end far worse than the held one, or with nothing
  // valid. Tidying the held times without their pins still finds the small shifts that pay.
  if held is some(times) {
    candidates.push(tidy.tidied(network, times, old_times, move_cost))
  }

  parts.best_of(network, candidates, old_times, move_cost)
}

// This is none unless there are new lines to plan around today's.
fn with_todays_trains_held(network: Network, old_times: [Times], effort: Effort) -> List<Times>? {
  new_lines = try Scope.new_lines(network)
  found = search(new_lines, old_times, effort)
  parts.best_of(new_lines.network, [old_times, found], old_times, new_lines.move_cost)
}

fn search(scope: Scope, old_times: [Times], effort: Effort) -> List<Times> {
  results =
    parallel.filled_by(effort.runs, at => anneal(scope, old_times, effort.sweeps, Run.all[at]))
  best = results.min_by(found => found.score) else panic("an Effort has at least one run")
  tidy.tidied(scope.network, best.times, old_times, scope.move_cost)
}

fn anneal(scope: Scope, old_times: [Times], sweeps: Sweeps, run: Run) -> Found {
  network = scope.network
  scale = average_passengers(network)
  legs = all_legs(network).filter(leg => scope.can_move[network.calls[leg].line])
  Schedule { first_temperature, first_penalty, penalty_growth, holds_windows } = run.schedule(scope)
  var rng = random.new(Int(run)), draft = Draft(network, old_times, old_times, scope.move_cost)
  var pricer = Pricer(draft, first_penalty * scale)
  var best = Found { score: Score.of(draft), times: old_times }
  if holds_windows {
    draft.retime(network.lines, windows.fitted(network, old_times))
    pricer.hold_windows(draft)
  }

  for sweep in 0..sweeps {
    cooled = (last_temperature / first_temperature).pow(F64(sweep + 1) / F64(sweeps))
    for leg in legs {
      group = groups.around(leg, draft, scope.can_move, edit rng)
      prices = pricer.prices(draft, group)
      draft.shift(group, draw_shift(prices, scale * first_temperature * cooled, edit rng))
    }

    score = Score.of(draft)
    if score < best.score { best = Found { score, times: draft.times } }
    pricer.raise_penalties(draft, penalty_growth.pow(1.0 / F64(sweeps)))
  }

  best
}

fn all_legs(network: Network) -> List<Leg> {
  var legs = List<Leg>()
  for line in network.lines {
    for leg in line.first..line.last { legs.push(leg) }
  }

  legs
}

// The colder it is, the likelier the cheap shifts are.
fn draw_shift(take prices: Prices, temperature: F64, edit rng: Rng) -> Int {
  cheapest = prices.cost_of(prices.cheapest())
  for edit cost in prices.costs {
    excess = (cost - cheapest) / temperature
    cost = if excess < negligible { (-excess).exp() } else { 0.0 }
  }

  prices.earliest + (rng.weighted(prices.costs) else panic("the cheapest shift has weight 1"))
}

// Looks for a better timetable by simulated annealing. It only proposes, and nothing here is
// trusted. Its seeds and its amount of work are fixed, so a network always gets the same answer.
import parallel
import random { Rng }
import ./draft { Draft }
import ./groups
import ./moves { MoveCost }
import ./network { Network }
import ./parts
import ./scope { Scope, has_every_pin }
import ./pricing { Pricer, Prices }
import ./scoring { Score }
import ./tidy
import ./ties { Leg }
import ./timetable { Times }
import ./windows

// A sweep tries one group around every leg.
pub type Sweeps = Int where it >= 1

// Each of the independent runs cools in this many sweeps.
pub data Effort { runs: Size = 8, sweeps: Sweeps } where runs > 0

// Temperatures and the first penalty are multiples of an average connection's passengers.
data Schedule {
  first_temperature: F64 = 30.0,
  first_penalty: F64 = 2.0,
  penalty_growth: F64 = 1e9,    // how many times dearer a tie gets if it's broken in every sweep
  holds_windows: Bool = false,  // whether lines start in their windows, and are kept there
}

const last_temperature = 0.1

// A shift that's dearer than the cheapest by this many temperatures is too unlikely to weigh.
const negligible = 12.0

data Found { score: Score, times: List<Times> }

// The best times that any run came across. They break some rule if no run found valid ones. Each
// part of the network keeps its old times, unless it does better itself. If lines are new, today's
// only move in a part that does better than with them held.
pub fn improve(
  network: Network,
  old_times: [Times],
  effort: Effort,
  move_cost: MoveCost = 0,
) -> List<Times> {
  held = with_todays_trains_held(network, old_times, effort)

  // A file that pins today's trains gets just this, so it can't do better than one that doesn't.
  if held is some(times) and has_every_pin(network) { return times }

  // The first candidate wins a tie, and it moves nothing.
  found = search(Scope.all_lines(network, move_cost), old_times, effort)
  var candidates: List<List<Times>> = [held else old_times, found]

  // On crowded track, a search of all lines may end far worse than the held one, or with nothing
  // valid. Tidying the held times without their pins still finds the single shifts that pay.
  if held is some(times) {
    candidates.push(tidy.tidied(network, times, old_times, move_cost))
  }

  parts.best_of(network, candidates, old_times, move_cost)
}

// This is none unless there are new lines to plan around today's.
fn with_todays_trains_held(network: Network, old_times: [Times], effort: Effort) -> List<Times>? {
  new_lines = try Scope.new_lines(network)
  found = search(new_lines, old_times, effort)
  parts.best_of(new_lines.network, [old_times, found], old_times, new_lines.move_cost)
}

fn search(scope: Scope, old_times: [Times], effort: Effort) -> List<Times> {
  runs = parallel.filled_by(effort.runs, seed => anneal(scope, old_times, effort.sweeps, seed))
  best = runs.min_by(run => run.score) else panic("an Effort has at least one run")
  tidy.tidied(scope.network, best.times, old_times, scope.move_cost)
}

fn anneal(scope: Scope, old_times: [Times], sweeps: Sweeps, seed: Int) -> Found {
  network = scope.network
  scale = average_passengers(network)
  legs = all_legs(network).filter(leg => scope.can_move[network.calls[leg].line])
  Schedule { first_temperature, first_penalty, penalty_growth, holds_windows } =
    schedule(network, scope.can_move_todays_lines(), F64(scope.move_cost) / scale, seed)
  var rng = random.new(seed), draft = Draft(network, old_times, old_times, scope.move_cost)
  var pricer = Pricer(draft, first_penalty * scale)
  var best = Found { score: Score.of(draft), times: old_times }
  if holds_windows {
    draft.retime(network.lines, windows.fitted(network, old_times))
    pricer.hold_windows(draft)
  }

  for sweep in 0..sweeps {
    cooled = (last_temperature / first_temperature).pow(F64(sweep + 1) / F64(sweeps))
    for leg in legs {
      group = groups.around(leg, draft, scope.can_move, edit rng)
      prices = pricer.prices(draft, group)
      draft.shift(group, draw_shift(prices, scale * first_temperature * cooled, edit rng))
    }

    score = Score.of(draft)
    if score < best.score { best = Found { score, times: draft.times } }
    pricer.raise_penalties(draft, penalty_growth.pow(1.0 / F64(sweeps)))
  }

  best
}

// The price of a move is in the schedule's units.
fn schedule(network: Network, moves_today: Bool, price: F64, seed: Int) -> Schedule {
  // Heat wipes out the start, so one run stays cold and looks near today's timetable. It's the
  // first, which wins a tie.
  if seed == 0 and moves_today {
    return Schedule { first_temperature: last_temperature, first_penalty: 20.0 + price / 4.0 }
  }

  // A high price keeps trains at today's minutes, even where they clash, until it's too late to
  // untangle them. So half the runs start hotter and stricter. The others place new lines better.
  var hot = Schedule {}
  if seed % 4 >= 2 and moves_today {
    hot.first_temperature += 3.0 * price
    hot.first_penalty += price / 4.0
  }

  // Windows leave far fewer valid timetables, and a run may settle on short waits that are near
  // none of them. One that holds the windows and raises penalties steeply seldom does, but tends to
  // end with longer waits.
  if seed % 2 == 1 and network.calls.any(call => call.window is not none) {
    return Schedule { ..hot, penalty_growth: 1e60, holds_windows: true }
  }

  hot
}

// This is at least 1, so that conflicts have a price where nobody changes trains.
fn average_passengers(network: Network) -> F64 {
  total = network.connections.sum(connection => Int(connection.passengers))
  1.0 + F64(total) / F64(max(network.connections.size, 1))
}

fn all_legs(network: Network) -> List<Leg> {
  var legs = List<Leg>()
  for line in network.lines {
    for leg in line.first..line.last { legs.push(leg) }
  }

  legs
}

// The colder it is, the likelier the cheap shifts are.
fn draw_shift(take prices: Prices, temperature: F64, edit rng: Rng) -> Int {
  cheapest = prices.cost_of(prices.cheapest())
  for edit cost in prices.costs {
    excess = (cost - cheapest) / temperature
    cost = if excess < negligible { (-excess).exp() } else { 0.0 }
  }

  prices.earliest + (rng.weighted(prices.costs) else panic("the cheapest shift has weight 1"))
}

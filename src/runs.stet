// The search's eight independent runs, and how each one cools.
import ./network { Network }
import ./scope { Scope }

// A run's position is its seed, and the first wins a tie.
pub table Run         | heat: Heat   | holds_windows: Bool {
  near_today          | :cold        | false
  hot_strict          | :hot         | true
  hotter              | :above_price | false
  hotter_strict       | :above_price | true
  hot                 | :hot         | false
  hot_strict_again    | :hot         | true
  hotter_again        | :above_price | false
  hotter_strict_again | :above_price | true
}

// How a run starts. If none of today's trains can move, every run is just hot.
pub type Heat =
  // Heat wipes out the start, so one run stays cold and looks near today's timetable.
  | cold
  // This places new lines best.
  | hot
  // A high price keeps trains at today's minutes, even where they clash, until it's too late to
  // untangle them. So the temperature and the penalty start higher, the higher the price is.
  | above_price

// Temperatures and the first penalty are multiples of an average connection's passengers.
pub data Schedule {
  first_temperature: F64,
  first_penalty: F64,
  penalty_growth: F64,  // how many times dearer a tie gets if it's broken in every sweep
  holds_windows: Bool,  // whether lines start in their windows, and are kept there
}

const hot_temperature = 30.0
pub const last_temperature = 0.1
const hot_penalty = 2.0
const cold_penalty = 20.0

// What each unit of a move's price adds, in the runs that take account of it.
const temperature_per_price = 3.0
const penalty_per_price = 0.25

const gentle_growth = 1e9
const steep_growth = 1e60

pub fn Run.schedule(self, scope: Scope) -> Schedule {
  price = F64(scope.move_cost) / average_passengers(scope.network)
  heat: Heat = if scope.can_move_todays_lines() { @heat } else { :hot }
  (first_temperature, first_penalty) = match heat {
    :cold => (last_temperature, cold_penalty + penalty_per_price * price)
    :hot => (hot_temperature, hot_penalty)
    :above_price => {
      (hot_temperature + temperature_per_price * price, hot_penalty + penalty_per_price * price)
    }
  }

  // Windows leave far fewer valid timetables, and a run may settle on short waits that are near
  // none of them. One that holds the windows and raises penalties steeply seldom does, but tends to
  // end with longer waits.
  holds_windows = @holds_windows and scope.network.calls.any(call => call.window is not none)
  penalty_growth = if holds_windows { steep_growth } else { gentle_growth }
  Schedule { first_temperature, first_penalty, penalty_growth, holds_windows }
}

// This is at least 1, so that conflicts have a price where nobody changes trains.
pub fn average_passengers(network: Network) -> F64 {
  total = network.connections.sum(connection => Int(connection.passengers))
  1.0 + F64(total) / F64(max(network.connections.size, 1))
}

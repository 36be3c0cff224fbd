// Works out the old timetable's times, from today's minutes and a start for each new line.
import ./hour { Minute }
import ./network { Call, Network }
import ./timetable { Times, arrival, departure, keeps_running_times }

// A train leaves at the first chance that's at its `today`, and after the shortest stop where it
// has none. A new line starts at its minute in `starts`.
pub spec fn follows_starts(network: Network, starts: [Minute], times: [Times]) -> Bool {
  times.size == network.calls.size
    and every id, call in network.calls { is_on_plan(call, id, starts, times) }
}

spec fn is_on_plan(call: Call, id: Int, starts: [Minute], times: [Times]) -> Bool {
  stretch = departure(times, id) - arrival(times, id) - call.stop
  (if call.today is some(minute) {
    0 <= stretch < 60 and departure(times, id).floor_mod(60) == minute
  } else {
    stretch == 0
  })
    and if call.run is some(run) {
      arrival(times, id) == departure(times, id - 1) + run
    } else {
      (call.today else starts.get(call.line)) is some(start) and arrival(times, id) == start
    }
}

pub fn from_starts(network: Network, starts: [Minute]) -> List<Times> {
  claim follows_starts(network, starts, result)

  var times = List<Times>(), now = 0
  for id, call in network.calls {
    invariant times.size == id and now == departure(times, id - 1)

    arrives = if call.run is some(run) { now + run } else { call.today else starts[call.line] }
    now = arrives + call.stop
    if call.today is some(minute) { now += hour.wait(now, minute) }
    times.push(Times { arrival: arrives, departure: now })
  }

  times
}

// Every line runs today, and these are its times: it leaves at each minute that's given, and has
// the shortest stop where none is.
pub spec fn is_todays(network: Network, times: [Times]) -> Bool {
  keeps_running_times(network, times) and every id, call in network.calls {
    (call.run is not none or call.today == arrival(times, id))
      and if call.today is some(minute) {
        departure(times, id).floor_mod(60) == minute
      } else {
        departure(times, id) == arrival(times, id) + call.stop
      }
  }
}

// If every line runs today, the starts make no difference, and the first `count` times are today's.
pub proof fn follows_today(
  network: Network,
  starts: [Minute],
  times: [Times],
  today: [Times],
  count: Int,
) {
  require follows_starts(network, starts, times) and is_todays(network, today)
  require 0 <= count <= times.size
  decreases count
  claim every id in 0..count { times[id] == today[id] }

  if count > 0 { follows_today(network, starts, times, today, count - 1) }
}

// The times of the lines that run today. A new line has none yet, so it starts at minute 0.
pub fn todays_times(network: Network) -> List<Times> {
  from_starts(network, List<Minute>.filled(network.lines.size, 0))
}

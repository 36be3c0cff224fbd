// Fits each line to its own windows, with no regard for the other lines. Small shifts can't always
// do that, since stretching a stop towards a window that's 40 minutes on first takes it further
// off.
import ./hour
import ./network { Call, Network }
import ./timetable { Times }
import ./trains

// A line that keeps its windows already, or that never can, stays as it is.
pub fn fitted(network: Network, take times: List<Times>) -> List<Times> {
  missing =
    Set.of(timetable.missed_windows(network, times).map(missed => network.calls[missed.call].line))
  for id in missing {
    line = network.lines[id]
    train = earliest_train(network.calls[line.first..=line.last]) else continue
    for at, time in train { times[line.first + at] = time }
  }

  times
}

// The earliest start that keeps a line's windows, and then the shortest stops that do.
fn earliest_train(calls: [Call]) -> List<Times>? {
  can_leave = good_minutes(calls)
  trains.drive(calls, try can_leave[0].find(true), (at, ready) => {
    shortest_stretch(calls[at], ready, can_leave[at])
      else panic("the call before left at a good minute")
  })
}

// For each call and each minute, whether leaving then can keep that window and all the later ones.
fn good_minutes(calls: [Call]) -> List<[Bool; 60]> {
  var can_leave = List.filled(calls.size, [true; 60])
  for at in reverse 0..calls.size - 1 {
    next = calls[at + 1]
    run = next.run else panic("only a line's first call has no run")
    for minute in 0..60 {
      is_open = calls[at].window is not some(window) or window.missed_by(minute) == 0
      can_leave[at][minute] =
        is_open and shortest_stretch(next, minute + run + next.stop, can_leave[at + 1]) is not none
    }
  }

  can_leave
}

// From the end of the shortest stop to the first good minute, if the stop can stretch that far.
fn shortest_stretch(call: Call, ready: Int, can_leave: [Bool; 60]) -> Int? {
  for stretch in 0..=call.stretch {
    if can_leave[hour.minute_of(ready + stretch)] { return stretch }
  }

  none
}

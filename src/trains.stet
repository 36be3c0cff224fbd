// Works out the times of one line's train, for the search to try.
import ./network { Call }
import ./timetable { Times }

// `stretch_at` gets a call's position in the line and the end of its shortest stop, and says how
// much longer to stand. The result is none if a stop can't stretch that far.
pub fn drive(calls: [Call], start: Int, stretch_at: fn(Size, Int) -> Int) -> List<Times>? {
  var now = start, train = List<Times>()
  for at, call in calls {
    arrival = now + (call.run else 0)
    ready = arrival + call.stop
    stretch = if at == calls.size - 1 { 0 } else { stretch_at(at, ready) }
    if stretch > call.stretch { return none }
    now = ready + stretch
    train.push(Times { arrival, departure: now })
  }

  train
}

// Holds the lines that run today at their minutes, so that new lines can be planned around them.
import ./hour { Window }
import ./network { Network }
import ./timetable

// The same railway, with each of today's departures pinned. It's none unless some lines are new,
// some run today, and all of those leave within their windows.
pub fn pinned(take network: Network) -> Network? {
  running = network.lines.filter(line => network.runs_today(line))
  if running.is_empty() or running.size == network.lines.size { return none }

  today = timetable.from_zero(network)
  for line in running {
    for id in line.first..line.last {
      minute = hour.minute_of(today[id].departure)
      edit call = network.calls[id]
      if call.window is some(window) and window.missed_by(minute) > 0 { return none }
      call.window = Window { first: minute, last: minute }
    }
  }

  network
}

// Whether the file pins today's trains itself. After a pin, a stop that can't stretch needs none.
pub fn has_every_pin(network: Network) -> Bool {
  network.lines.filter(line => network.runs_today(line)).all(line => {
    network.calls[line.first..line.last].all(call => {
      (call.window is some(window) and window.first == window.last)
        or (call.run is not none and call.stretch == 0)
    })
  })
}

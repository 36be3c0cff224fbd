// The harm that windows are there to prevent. It's stated with the file's own minutes and with
// times that don't wrap, so it doesn't trust how the check handles the top of the hour.
import ./entries { NetworkEntry, describes }
import ./timetable { Timetable }

// The window opens at its first minute, this many hours on, and closes the next time that the
// minute hand is at its last.
spec fn is_open(first: Int, last: Int, hours: Int, moment: Int) -> Bool {
  opens = 60 * hours + first
  closes = 60 * hours + last + if last < first { 60 } else { 0 }
  opens <= moment <= closes
}

// No train leaves while its window is closed.
pub proof fn never_happens(file: NetworkEntry, timetable: Timetable, line: Size, at: Size) {
  require describes(file, timetable.network)
  require line < file.lines.size and at < file.lines[line].calls.size

  spec call = timetable.network.lines[line].first + at
  spec leaves = timetable.times[call].departure
  claim if file.lines[line].calls[at].window is some(window) {
    any hours: Int { is_open(window[0], window[1], hours, leaves) }
  }

  window = file.lines[line].calls[at].window else return
  prove is_open(window[0], window[1], (leaves - window[0]).floor_div(60), leaves)
}

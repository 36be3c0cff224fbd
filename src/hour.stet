// Arithmetic on times that repeat every hour. A time counts minutes from the top of some hour, so
// 65 is five past the next one.

pub type Minute = Int where 0 <= it < 60

// What the minute hand shows at this time.
pub fn minute_of(time: Int) -> Minute { time.floor_mod(60) }

// How long someone who is ready at `now` waits for something that happens at `hourly` and at the
// same minute of every other hour.
pub fn wait(now: Int, hourly: Int) -> Minute {
  claim result == (hourly - now).floor_mod(60)

  // The wait ends with the event, and no earlier one is passed over.
  claim (now + result - hourly) % 60 == 0
  claim every hours: Int { not now <= hourly + 60 * hours < now + result }

  minute_of(hourly - now)
}

// As a timetable prints it, such as :05.
pub fn clock_face(time: Int) -> Text { ":{minute_of(time).zero_pad(2)}" }

// The minutes from `first` forward to `last`, with both of them, in every hour.
pub data Window { first: Minute, last: Minute }

pub spec fn is_inside(window: Window, time: Int) -> Bool {
  minute = time.floor_mod(60)
  if window.first <= window.last {
    window.first <= minute <= window.last
  } else {
    minute >= window.first or minute <= window.last
  }
}

// How far a time has to move, either way, to be inside.
pub fn Window.missed_by(self, time: Int) -> Size {
  claim (result == 0) == is_inside(self, time)

  late_by = wait(@first, time) - wait(@first, @last)
  if late_by <= 0 { 0 } else { min(late_by, wait(time, @first)) }
}

// The time from `start` until just before `end`, in every hour.
pub data Span { start: Int, end: Int } where start < end

// With b moved by this many hours, one of the spans is over before the other starts.
spec fn apart(a: Span, b: Span, hours: Int) -> Bool {
  a.end <= b.start + 60 * hours or b.end + 60 * hours <= a.start
}

pub spec fn always_apart(a: Span, b: Span) -> Bool {
  every hours: Int { apart(a, b, hours) }
}

// By how many minutes each span runs past the other's next start, added up.
pub fn overlap(a: Span, b: Span) -> Int {
  claim result >= 0
  claim (result == 0) == always_apart(a, b)

  lead = wait(a.start, b.start)

  // If any two hours clash, then so does b's first start after a's, or the one before it.
  spec next = (a.start + lead - b.start) / 60
  prove if always_apart(a, b) { apart(a, b, next) and apart(a, b, next - 1) }

  max(a.end - a.start - lead, 0) + max(lead + b.end - b.start - 60, 0)
}

// Both times are after the top of the hour that's this many hours back, or both are before it.
spec fn on_one_side(one: Int, other: Int, hours: Int) -> Bool {
  min(one, other) + 60 * hours > 0 or max(one, other) + 60 * hours < 0
}

// How many minutes two times have to spare, before the top of an hour is at one of them or between
// them. It's negative if that's already so, and the more so the further they have to move.
pub fn leeway(one: Int, other: Int) -> Int {
  claim (result >= 0) == every hours: Int { on_one_side(one, other, hours) }

  // The hour that they're nearest to fitting in is the one halfway between them.
  halfway = (one + other).floor_div(120)
  prove if every hours: Int { on_one_side(one, other, hours) } {
    on_one_side(one, other, -halfway) and on_one_side(one, other, -halfway - 1)
  }

  // If both are outside it, both count, so that the search gains by moving either one.
  below = min(one, other) - (60 * halfway + 1)
  above = 60 * halfway + 59 - max(one, other)
  min(min(below, above), below + above)
}

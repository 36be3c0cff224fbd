// How the time between two trains changes while a group of legs is shifted and the rest stay.
import ./hour { Span }

// The time from one train to another. Each minute of a shift adds `drift`, which is -1, 0 or 1.
pub data Gap { minutes: Int, drift: Int }

fn Gap.after(self, shift: Int) -> Int { @minutes + shift * @drift }

// How many more minutes of shift it can take before it's a whole number of hours, up to 60.
pub fn Gap.until_whole_hours(self, shift: Int) -> Int {
  60 - hour.minute_of(@drift * @after(shift))
}

// The time for which a train holds a single track. Each minute of a shift moves each end by its
// drift, which is 0 or 1.
pub data DriftingSpan { span: Span, start_drift: Int, end_drift: Int }

pub fn DriftingSpan.after(self, shift: Int) -> Span {
  Span { start: @span.start + shift * @start_drift, end: @span.end + shift * @end_drift }
}

// From this span's last minute to the other's first.
pub fn DriftingSpan.nearest_gap(self, other: DriftingSpan) -> Gap {
  Gap { minutes: other.span.start - (@span.end - 1), drift: other.start_drift - @end_drift }
}

// From this span's first minute to the other's last.
pub fn DriftingSpan.furthest_gap(self, other: DriftingSpan) -> Gap {
  Gap { minutes: other.span.end - 1 - @span.start, drift: other.end_drift - @start_drift }
}

// Of the gaps between two trains that follow each other, only the least and the greatest with each
// drift matter. These are in the order -1, 0, 1.
pub data Lags { least: [Int; 3] = [far; 3], greatest: [Int; 3] = [-far; 3] }

// This is beyond any gap, and stands for a drift that none has.
const far = Int.max_value() / 2

pub fn Lags.add(edit self, gap: Gap) {
  at = gap.drift + 1
  @least[at] = min(@least[at], gap.minutes)
  @greatest[at] = max(@greatest[at], gap.minutes)
}

// One of these two is the first to reach a whole number of hours.
pub fn Lags.falling(self) -> Gap { Gap { minutes: @least[0], drift: -1 } }
pub fn Lags.rising(self) -> Gap { Gap { minutes: @greatest[2], drift: 1 } }

pub fn Lags.leeway(self, shift: Int) -> Int {
  hour.leeway(
    min(min(@least[0] - shift, @least[1]), @least[2] + shift),
    max(max(@greatest[0] - shift, @greatest[1]), @greatest[2] + shift),
  )
}

// A timetable that the search is working on. Its main move shifts a group of legs by the same
// number of minutes. Where the group ends in the middle of a line, that stretches or shortens a
// stop. Runs and stops always keep their limits, while the other rules may be broken at a price.
import ./hour { Minute, Span, Window }
import ./moves { MoveCost }
import ./network { CallId, Connection, Line, Network, Passage }
import ./timetable { Halt, Times }
import ./windows

// The run from one call to the next, numbered by the call that it leaves.
pub type Leg = Size

// The legs of one line, from its departure at `from` to its arrival at `to`.
pub data Segment { from: CallId, to: CallId }

// Something that ties the times of two trains together, or one train to the clock.
pub type Tie =
  | connection(Connection)
  | opposing(a: Passage, b: Passage, margin: Minute)
  | following(a: Passage, b: Passage, halts: List<Halt>)
  | window(call: CallId, Window)

// A tie as one of its legs sees it, with a leg of the other train. For a window, that's the same
// leg.
pub data Link { tie: Size, other: Leg }

// This is too little to outweigh a passenger minute, and only decides between equal costs.
const trifle = 1.0 / 1024.0

// This is far more than any wait, so no shift that breaks such a tie is ever worth making.
pub const prohibitive = 1e30

pub type Draft {
  pub readonly network: read Network,
  pub readonly times: List<Times>,
  pub readonly move_cost: MoveCost,
  today: List<Times>,  // only of use for the lines that run today
  pub readonly ties: List<Tie> = [],
  pub readonly links: List<List<Link>>,  // by leg
  penalties: List<F64> = [],             // by tie, for each minute by which it's broken
  is_moving: List<Bool>,                 // by leg, and only set while a group is priced
  groups_priced: Int = 0,
  last_priced: List<Int> = [],  // by tie, so that it's counted once for each group
}

pub fn Draft.new(
  network: Network,
  take times: List<Times>,
  penalty: F64,
  move_cost: MoveCost = 0,
) -> Draft {
  var draft = Draft {
    network,
    times,
    move_cost,
    today: timetable.from_zero(network),
    links: List.filled(network.calls.size, List<Link>()),
    is_moving: List.filled(network.calls.size, false),
  }

  for connection in network.connections { draft.add_tie(:connection(connection), penalty) }
  for track in network.single_tracks {
    for a in track.outbound {
      for b in track.inbound { draft.add_tie(:opposing(a, b, track.margin), penalty) }
    }

    draft.add_following_ties(track.outbound, penalty)
    draft.add_following_ties(track.inbound, penalty)
  }

  for id, call in network.calls {
    if call.window is some(window) { draft.add_tie(:window(id, window), penalty) }
  }

  draft
}

fn Draft.add_following_ties(edit self, passages: [Passage], penalty: F64) {
  for at, a in passages {
    for b in passages[at + 1..] {
      @add_tie(:following(a, b, timetable.shared_halts(a, b, @network.calls)), penalty)
    }
  }
}

fn Draft.add_tie(edit self, tie: Tie, penalty: F64) {
  legs = tie.legs()
  for at, leg in legs {
    if not legs[..at].has(leg) {
      @links[leg].push(Link { tie: @ties.size, other: legs[3 - at] })
    }
  }

  // The order at a halt also depends on the legs into it and out of it.
  if tie is :following(a, b, halts) and not halts.is_empty() {
    for leg in a.enters + 1..a.leaves - 1 {
      @links[leg].push(Link { tie: @ties.size, other: b.enters })
    }

    for leg in b.enters + 1..b.leaves - 1 {
      @links[leg].push(Link { tie: @ties.size, other: a.enters })
    }
  }

  @ties.push(tie)
  @penalties.push(penalty)
  @last_priced.push(0)
}

// The first and last legs that matter of one train, and then those of the other.
fn Tie.legs(self) -> [Leg; 4] {
  match self {
    :connection(change) => [change.feeder - 1, change.feeder - 1, change.onward, change.onward]
    :opposing(a, b, _) | :following(a, b, _) => [a.enters, a.leaves - 1, b.enters, b.leaves - 1]
    :window(call, _) => [call; 4]
  }
}

// What each allowed shift of a group would cost. Only the differences between costs mean anything.
pub data Prices { earliest: Int, costs: List<F64> }

pub fn Prices.cost_of(self, shift: Int) -> F64 { @costs[shift - @earliest] }

pub fn Prices.cheapest(self) -> Int {
  @earliest + (@costs.find_min_by(cost => cost) else panic("a group can always stay where it is"))
}

// The group may have one segment of each line.
pub fn Draft.prices(edit self, group: [Segment]) -> Prices {
  var prices = @stop_prices(group)
  @groups_priced += 1
  for segment in group { @is_moving[segment.from..segment.to].fill(true) }
  for segment in group {
    for leg in segment.from..segment.to {
      for link in @links[leg] {
        if @last_priced[link.tie] == @groups_priced { continue }
        @last_priced[link.tie] = @groups_priced
        @add_tie_costs(edit prices, link.tie)
      }
    }
  }

  for segment in group { @is_moving[segment.from..segment.to].fill(false) }
  if @move_cost > 0 { @add_move_costs(edit prices, group) }
  prices
}

// A departure's price is saved by the one shift that has it leave at today's minute. With the
// trifle, a move that only breaks even isn't made.
fn Draft.add_move_costs(self, edit prices: Prices, group: [Segment]) {
  for segment in group {
    if not @network.runs_today(@network.lines[@network.calls[segment.from].line]) { continue }
    for leg in segment.from..segment.to {
      at = hour.wait(@times[leg].departure + prices.earliest, @today[leg].departure)
      if at < prices.costs.size { prices.costs[at] -= F64(@move_cost) + trifle }
    }
  }
}

// A stretched minute costs a little even on an empty train, so none is added for nothing. But a
// whole stop of them mustn't be worth a move that breaks even.
fn Draft.stretch_cost(self) -> F64 {
  if @move_cost == 0 { trifle } else { trifle / 64.0 }
}

// Finds which shifts the stops at the group's edges allow, and what they cost those on board.
fn Draft.stop_prices(self, group: [Segment]) -> Prices {
  var earliest = -59, latest = 59, cost_per_minute = 0.0
  for segment in group {
    line = @network.lines[@network.calls[segment.from].line]
    if segment.from != line.first {
      earliest = max(earliest, -@stretch_used(segment.from))
      latest = min(latest, @stretch_left(segment.from))
      cost_per_minute += F64(@network.calls[segment.from].aboard) + @stretch_cost()
    }

    if segment.to != line.last {
      earliest = max(earliest, -@stretch_left(segment.to))
      latest = min(latest, @stretch_used(segment.to))
      cost_per_minute -= F64(@network.calls[segment.to].aboard) + @stretch_cost()
    }
  }

  count = min(latest - earliest + 1, 60)  // Whole lines are back where they were after an hour.
  Prices { earliest, costs: List.filled_by(count, at => cost_per_minute * F64(at)) }
}

pub fn Draft.stretch_used(self, call: CallId) -> Int {
  timetable.stretch_of(@network.calls[call], @times[call])
}

pub fn Draft.stretch_left(self, call: CallId) -> Int {
  @network.calls[call].stretch - @stretch_used(call)
}

fn Draft.add_tie_costs(self, edit prices: Prices, tie: Size) {
  legs = @ties[tie].legs()
  var moves = [0; 4]  // 1 for each of those legs that's in the group
  for at, leg in legs { moves[at] = Int(@is_moving[leg]) }

  // A tie between trains in the group doesn't change.
  if moves.sum() == 4 and @ties[tie] is not :window(..) { return }

  penalty = @penalties[tie]
  match @ties[tie] {
    :connection(connection) => {
      current = timetable.wait_at(connection, @times)
      for at, edit cost in prices.costs {
        wait = hour.minute_of(current + (prices.earliest + at) * (moves[2] - moves[0]))
        cost += F64(connection.passengers * wait) + penalty * F64(breach(connection, wait))
      }
    }
    :opposing(a, b, margin) => {
      held_a = timetable.held(a, margin, @times)
      held_b = timetable.held(b, margin, @times)

      // From a's last minute on the track to b's first, and from a's first to b's last.
      nearest = Gap { minutes: held_b.start - (held_a.end - 1), drift: moves[2] - moves[1] }
      furthest = Gap { minutes: held_b.end - 1 - held_a.start, drift: moves[3] - moves[0] }
      prices.add_penalties(penalty, nearest, furthest, shift => {
        moved_a = moved(held_a, shift * moves[0], shift * moves[1])
        moved_b = moved(held_b, shift * moves[2], shift * moves[3])
        hour.overlap(moved_a, moved_b)
      })
    }
    :following(a, b, halts) => {
      var lags = Lags {}
      lags.add(@departure_gap(a.enters, b.enters))
      lags.add(@arrival_gap(a.leaves, b.leaves))
      for halt in halts {
        lags.add(@arrival_gap(halt.a, halt.b))
        lags.add(@departure_gap(halt.a, halt.b))
      }

      prices.add_penalties(penalty, lags.falling(), lags.rising(), shift => -lags.leeway(shift))
    }
    :window(call, window) => for at, edit cost in prices.costs {
      cost += penalty * F64(window.missed_by(@times[call].departure + prices.earliest + at))
    }
  }
}

// The time from one train to another. Each minute of a shift adds `drift`, which is -1, 0 or 1.
data Gap { minutes: Int, drift: Int }

fn Gap.after(self, shift: Int) -> Int { @minutes + shift * @drift }

// How many more minutes of shift it can take before it's a whole number of hours, up to 60.
fn Gap.until_whole_hours(self, shift: Int) -> Int { 60 - hour.minute_of(@drift * @after(shift)) }

fn Draft.departure_gap(self, a: CallId, b: CallId) -> Gap {
  drift = Int(@is_moving[b]) - Int(@is_moving[a])
  Gap { minutes: @times[b].departure - @times[a].departure, drift }
}

fn Draft.arrival_gap(self, a: CallId, b: CallId) -> Gap {
  drift = Int(@is_moving[b - 1]) - Int(@is_moving[a - 1])
  Gap { minutes: @times[b].arrival - @times[a].arrival, drift }
}

// Of the gaps between two trains that follow each other, only the least and the greatest with each
// drift matter. These are in the order -1, 0, 1.
data Lags { least: [Int; 3] = [far; 3], greatest: [Int; 3] = [-far; 3] }

// This is beyond any gap, and stands for a drift that none has.
const far = Int.max_value() / 2

fn Lags.add(edit self, gap: Gap) {
  at = gap.drift + 1
  @least[at] = min(@least[at], gap.minutes)
  @greatest[at] = max(@greatest[at], gap.minutes)
}

// One of these two is the first to reach a whole number of hours.
fn Lags.falling(self) -> Gap { Gap { minutes: @least[0], drift: -1 } }
fn Lags.rising(self) -> Gap { Gap { minutes: @greatest[2], drift: 1 } }

fn Lags.leeway(self, shift: Int) -> Int {
  hour.leeway(
    min(min(@least[0] - shift, @least[1]), @least[2] + shift),
    max(max(@greatest[0] - shift, @greatest[1]), @greatest[2] + shift),
  )
}

// A tie on single track that holds goes on holding until one of its two gaps is a whole number of
// hours. Most shifts can be passed over that way.
fn Prices.add_penalties(edit self, penalty: F64, one: Gap, other: Gap, broken_by: fn(Int) -> Int) {
  var at = 0
  while at < @costs.size {
    shift = @earliest + at
    minutes = broken_by(shift)
    if minutes > 0 {
      @costs[at] += penalty * F64(minutes)
      at += 1
    } else {
      at += min(one.until_whole_hours(shift), other.until_whole_hours(shift))
    }
  }
}

fn moved(span: Span, start_by: Int, end_by: Int) -> Span {
  Span { start: span.start + start_by, end: span.end + end_by }
}

// How far the onward train has to move, either way, for a protected connection to hold.
fn breach(connection: Connection, wait: Minute) -> Int {
  within = connection.protected_within else return 0
  min(max(connection.walk + wait - within, 0), 60 - wait)
}

pub fn Draft.shift(edit self, group: [Segment], minutes: Int) {
  for segment in group {
    line = @network.lines[@network.calls[segment.from].line]
    for call in segment.from..=segment.to {
      if call != segment.from or call == line.first { @times[call].arrival += minutes }
      if call != segment.to or call == line.last { @times[call].departure += minutes }
    }
  }
}

// Takes these lines' times from another timetable, which has to keep their runs and stops.
pub fn Draft.retime(edit self, lines: [Line], times: [Times]) {
  for line in lines { @set_train(line, times[line.first..=line.last]) }
}

pub fn Draft.set_train(edit self, line: Line, train: [Times]) {
  for at, time in train { @times[line.first + at] = time }
}

fn Tie.broken_minutes(self, times: [Times]) -> Int {
  match self {
    :connection(connection) => breach(connection, timetable.wait_at(connection, times))
    :opposing(a, b, margin) => {
      hour.overlap(timetable.held(a, margin, times), timetable.held(b, margin, times))
    }
    :following(a, b, halts) => max(-timetable.order_leeway(a, b, halts, times), 0)
    :window(call, window) => window.missed_by(times[call].departure)
  }
}

// Lower is better, and any valid draft beats any broken one. The broken minutes include those
// outside windows, and the cost includes the moves' price, so each of those only breaks a tie.
pub data Score { broken_minutes: Int = 0, outside_windows: Int = 0, cost: Int = 0, moved: Int = 0 }

pub Score is Ordered

pub fn Draft.score(self) -> Score {
  var score = Score {}
  for tie in @ties { @add_tie_score(edit score, tie) }
  for line in @network.lines { @add_line_score(edit score, line) }
  score
}

// The share of the score that depends on these lines' times.
pub fn Draft.score_of(self, lines: [Line]) -> Score {
  var score = Score {}, ties = Set<Size>()
  for line in lines {
    @add_line_score(edit score, line)
    for links in @links[line.first..line.last] {
      for link in links { ties.add(link.tie) }
    }
  }

  for tie in ties { @add_tie_score(edit score, @ties[tie]) }
  score
}

fn Draft.add_tie_score(self, edit score: Score, tie: Tie) {
  minutes = tie.broken_minutes(@times)
  score.broken_minutes += minutes
  if tie is :window(..) { score.outside_windows += minutes }
  if tie is :connection(change) {
    score.cost += change.passengers * timetable.wait_at(change, @times)
  }
}

fn Draft.add_line_score(self, edit score: Score, line: Line) {
  for call in line.first..line.last {
    moved = Int(moves.has_moved(@network, @today, @times, call))
    score.cost += @network.calls[call].aboard * @stretch_used(call) + @move_cost * moved
    score.moved += moved
  }
}

// Moves each line into its windows, and makes them too dear to leave.
pub fn Draft.hold_windows(edit self) {
  @times = windows.fitted(@network, @times)
  for at, tie in @ties {
    if tie is :window(..) { @penalties[at] = prohibitive }
  }
}

// Makes each tie that's broken now dearer to break, so that a stubborn one wins in the end.
pub fn Draft.raise_penalties(edit self, factor: F64) {
  for at, tie in @ties {
    if tie.broken_minutes(@times) > 0 { @penalties[at] *= factor }
  }
}

// A timetable that the search is working on. Its main move shifts a group of legs by the same
// number of minutes. Where the group ends in the middle of a line, that stretches or shortens a
// stop. Runs and stops always keep their limits, while the other rules may be broken at a price.
import ./gaps { DriftingSpan, Gap, Lags }
import ./hour { Minute }
import ./moves { MoveCost }
import ./network { CallId, Connection, Line, Network, Passage }
import ./ties { Link, Tie, leg_into }
import ./timetable { Halt, Times }
import ./windows

// The legs of one line, from its departure at `from` to its arrival at `to`.
pub data Segment { from: CallId, to: CallId }

// This is too little to outweigh a passenger minute, and only decides between equal costs.
const trifle = 1.0 / 1024.0

// This is far more than any wait, so no shift that breaks such a tie is ever worth making.
pub const prohibitive = 1e30

pub type Draft {
  pub readonly network: read Network,
  pub readonly times: List<Times>,
  pub readonly move_cost: MoveCost,
  pub readonly today: List<Times>,  // only of use for the lines that run today
  pub readonly ties: List<Tie>,
  pub readonly links: List<List<Link>>,  // by leg
  penalties: List<F64>,                  // by tie, for each minute by which it's broken
  is_moving: List<Bool>,                 // by leg, and only set while a group is priced
  groups_priced: Int = 0,
  last_priced: List<Int>,  // by tie, so that it's counted once for each group
}

pub fn Draft.new(
  network: Network,
  take times: List<Times>,
  penalty: F64,
  move_cost: MoveCost = 0,
) -> Draft {
  all_ties = ties.all_of(network)
  Draft {
    network,
    times,
    move_cost,
    today: timetable.from_zero(network),
    links: ties.links_by_leg(all_ties, network),
    penalties: List.filled(all_ties.size, penalty),
    is_moving: List.filled(network.calls.size, false),
    last_priced: List.filled(all_ties.size, 0),
    ties: all_ties,
  }
}

// What each allowed shift of a group would cost. Only the differences between costs mean anything.
pub data Prices { earliest: Int, costs: List<F64> }

pub fn Prices.cost_of(self, shift: Int) -> F64 { @costs[shift - @earliest] }

pub fn Prices.cheapest(self) -> Int {
  @earliest + (@costs.find_min_by(cost => cost) else panic("a group can always stay where it is"))
}

// The group may have one segment of each line.
pub fn Draft.prices(edit self, group: [Segment]) -> Prices {
  var prices = @stop_prices(group)
  @groups_priced += 1
  for segment in group { @is_moving[segment.from..segment.to].fill(true) }
  for segment in group {
    for leg in segment.from..segment.to {
      for link in @links[leg] {
        if @last_priced[link.tie] == @groups_priced { continue }
        @last_priced[link.tie] = @groups_priced
        @add_tie_costs(edit prices, link.tie)
      }
    }
  }

  for segment in group { @is_moving[segment.from..segment.to].fill(false) }
  if @move_cost > 0 { @add_move_costs(edit prices, group) }
  prices
}

// A departure's price is saved by the one shift that has it leave at today's minute. With the
// trifle, a move that only breaks even isn't made.
fn Draft.add_move_costs(self, edit prices: Prices, group: [Segment]) {
  for segment in group {
    if not @network.runs_today(@network.lines[@network.calls[segment.from].line]) { continue }
    for leg in segment.from..segment.to {
      at = hour.wait(@times[leg].departure + prices.earliest, @today[leg].departure)
      if at < prices.costs.size { prices.costs[at] -= F64(@move_cost) + trifle }
    }
  }
}

// A stretched minute costs a little even on an empty train, so none is added for nothing. But a
// whole stop of them mustn't be worth a move that breaks even.
fn Draft.stretch_cost(self) -> F64 {
  if @move_cost == 0 { trifle } else { trifle / 64.0 }
}

// Finds which shifts the stops at the group's edges allow, and what they cost those on board.
fn Draft.stop_prices(self, group: [Segment]) -> Prices {
  var earliest = -59, latest = 59, cost_per_minute = 0.0
  for segment in group {
    line = @network.lines[@network.calls[segment.from].line]
    if segment.from != line.first {
      earliest = max(earliest, -@stretch_used(segment.from))
      latest = min(latest, @stretch_left(segment.from))
      cost_per_minute += F64(@network.calls[segment.from].aboard) + @stretch_cost()
    }

    if segment.to != line.last {
      earliest = max(earliest, -@stretch_left(segment.to))
      latest = min(latest, @stretch_used(segment.to))
      cost_per_minute -= F64(@network.calls[segment.to].aboard) + @stretch_cost()
    }
  }

  count = min(latest - earliest + 1, 60)  // Whole lines are back where they were after an hour.
  Prices { earliest, costs: List.filled_by(count, at => cost_per_minute * F64(at)) }
}

pub fn Draft.stretch_used(self, call: CallId) -> Int {
  timetable.stretch_of(@network.calls[call], @times[call])
}

pub fn Draft.stretch_left(self, call: CallId) -> Int {
  @network.calls[call].stretch - @stretch_used(call)
}

// A tie whose trains are both in the group costs the same at every shift, so it's passed over.
fn Draft.add_tie_costs(self, edit prices: Prices, tie: Size) {
  penalty = @penalties[tie]
  match @ties[tie] {
    :connection(connection) => @add_connection_costs(edit prices, connection, penalty)
    :opposing(a, b, margin) => if not @moves_both(a, b) {
      @add_meeting_costs(edit prices, a, b, margin, penalty)
    }
    :following(a, b, halts) => if not @moves_both(a, b) {
      @add_order_costs(edit prices, a, b, halts, penalty)
    }
    :window(call, window) => for at, edit cost in prices.costs {
      cost += penalty * F64(window.missed_by(@times[call].departure + prices.earliest + at))
    }
  }
}

fn Draft.moves_both(self, a: Passage, b: Passage) -> Bool {
  @is_moving[a.enters]
    and @is_moving[leg_into(a.leaves)]
    and @is_moving[b.enters]
    and @is_moving[leg_into(b.leaves)]
}

// How much later each minute of a shift makes this departure, which is 0 or 1.
fn Draft.departure_drift(self, call: CallId) -> Int { Int(@is_moving[call]) }

fn Draft.arrival_drift(self, call: CallId) -> Int { Int(@is_moving[leg_into(call)]) }

fn Draft.add_connection_costs(self, edit prices: Prices, connection: Connection, penalty: F64) {
  drift = @departure_drift(connection.onward) - @arrival_drift(connection.feeder)
  if drift == 0 { return }

  current = timetable.wait_at(connection, @times)
  for at, edit cost in prices.costs {
    wait = hour.minute_of(current + (prices.earliest + at) * drift)
    cost += F64(connection.passengers * wait) + penalty * F64(ties.breach(connection, wait))
  }
}

fn Draft.add_meeting_costs(
  self,
  edit prices: Prices,
  a: Passage,
  b: Passage,
  margin: Minute,
  penalty: F64,
) {
  (held_a, held_b) = (@held(a, margin), @held(b, margin))
  prices.add_penalties(penalty, held_a.nearest_gap(held_b), held_a.furthest_gap(held_b), shift => {
    hour.overlap(held_a.after(shift), held_b.after(shift))
  })
}

fn Draft.held(self, passage: Passage, margin: Minute) -> DriftingSpan {
  DriftingSpan {
    span: timetable.held(passage, margin, @times),
    start_drift: @departure_drift(passage.enters),
    end_drift: @arrival_drift(passage.leaves),
  }
}

fn Draft.add_order_costs(
  self,
  edit prices: Prices,
  a: Passage,
  b: Passage,
  halts: [Halt],
  penalty: F64,
) {
  var lags = Lags {}
  lags.add(@departure_gap(a.enters, b.enters))
  lags.add(@arrival_gap(a.leaves, b.leaves))
  for halt in halts {
    lags.add(@arrival_gap(halt.a, halt.b))
    lags.add(@departure_gap(halt.a, halt.b))
  }

  prices.add_penalties(penalty, lags.falling(), lags.rising(), shift => -lags.leeway(shift))
}

fn Draft.departure_gap(self, a: CallId, b: CallId) -> Gap {
  drift = @departure_drift(b) - @departure_drift(a)
  Gap { minutes: @times[b].departure - @times[a].departure, drift }
}

fn Draft.arrival_gap(self, a: CallId, b: CallId) -> Gap {
  drift = @arrival_drift(b) - @arrival_drift(a)
  Gap { minutes: @times[b].arrival - @times[a].arrival, drift }
}

// A tie on single track that holds goes on holding until one of its two gaps is a whole number of
// hours. Most shifts can be passed over that way.
fn Prices.add_penalties(edit self, penalty: F64, one: Gap, other: Gap, broken_by: fn(Int) -> Int) {
  var at = 0
  while at < @costs.size {
    shift = @earliest + at
    minutes = broken_by(shift)
    if minutes > 0 {
      @costs[at] += penalty * F64(minutes)
      at += 1
    } else {
      at += min(one.until_whole_hours(shift), other.until_whole_hours(shift))
    }
  }
}

pub fn Draft.shift(edit self, group: [Segment], minutes: Int) {
  for segment in group {
    line = @network.lines[@network.calls[segment.from].line]
    for call in segment.from..=segment.to {
      if call != segment.from or call == line.first { @times[call].arrival += minutes }
      if call != segment.to or call == line.last { @times[call].departure += minutes }
    }
  }
}

// Takes these lines' times from another timetable, which has to keep their runs and stops.
pub fn Draft.retime(edit self, lines: [Line], times: [Times]) {
  for line in lines { @set_train(line, times[line.first..=line.last]) }
}

pub fn Draft.set_train(edit self, line: Line, train: [Times]) {
  for at, time in train { @times[line.first + at] = time }
}

// Moves each line into its windows, and makes them too dear to leave.
pub fn Draft.hold_windows(edit self) {
  @times = windows.fitted(@network, @times)
  for at, tie in @ties {
    if tie is :window(..) { @penalties[at] = prohibitive }
  }
}

// Makes each tie that's broken now dearer to break, so that a stubborn one wins in the end.
pub fn Draft.raise_penalties(edit self, factor: F64) {
  for at, tie in @ties {
    if tie.broken_minutes(@times) > 0 { @penalties[at] *= factor }
  }
}

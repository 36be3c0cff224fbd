// What each shift of a group of legs would cost: the waits, the price of the moves, and a penalty
// for each tie that it breaks.
import ./draft { Draft, Segment }
import ./gaps { DriftingSpan, Gap, Lags }
import ./hour { Minute }
import ./moves { MoveCost }
import ./network { CallId, Connection, Passage }
import ./ties { Tie, leg_into }
import ./timetable { Halt, Times }

// This is too little to outweigh a passenger minute, and only decides between equal costs.
const trifle = 1.0 / 1024.0

// This is far more than any wait, so no shift that breaks such a tie is ever worth making.
pub const prohibitive = 1e30

// What each allowed shift of a group would cost. Only the differences between costs mean anything.
pub data Prices { earliest: Int, costs: List<F64> }

pub fn Prices.cost_of(self, shift: Int) -> F64 { @costs[shift - @earliest] }

pub fn Prices.cheapest(self) -> Int {
  @earliest + (@costs.find_min_by(cost => cost) else panic("a group can always stay where it is"))
}

// Each method has to be given the draft that it was made for.
pub type Pricer {
  penalties: List<F64>,   // by tie, for each minute by which it's broken
  is_moving: List<Bool>,  // by leg, and only set while a group is priced
  groups_priced: Int = 0,
  last_priced: List<Int>,  // by tie, so that it's counted once for each group
}

pub fn Pricer.new(draft: Draft, penalty: F64) -> Pricer {
  Pricer {
    penalties: List.filled(draft.ties.size, penalty),
    is_moving: List.filled(draft.network.calls.size, false),
    last_priced: List.filled(draft.ties.size, 0),
  }
}

// Makes the windows too dear to leave.
pub fn Pricer.hold_windows(edit self, draft: Draft) {
  for at, tie in draft.ties {
    if tie is :window(..) { @penalties[at] = prohibitive }
  }
}

// Makes each tie that's broken now dearer to break, so that a stubborn one wins in the end.
pub fn Pricer.raise_penalties(edit self, draft: Draft, factor: F64) {
  for at, tie in draft.ties {
    if tie.broken_minutes(draft.times) > 0 { @penalties[at] *= factor }
  }
}

// The group may have one segment of each line.
pub fn Pricer.prices(edit self, draft: Draft, group: [Segment]) -> Prices {
  var prices = stop_prices(draft, group)
  @groups_priced += 1
  for segment in group { @is_moving[segment.from..segment.to].fill(true) }
  moving = MovingLegs { times: draft.times, is_moving: @is_moving }
  for segment in group {
    for leg in segment.from..segment.to {
      for link in draft.links[leg] {
        if @last_priced[link.tie] == @groups_priced { continue }
        @last_priced[link.tie] = @groups_priced
        moving.add_tie_costs(edit prices, draft.ties[link.tie], @penalties[link.tie])
      }
    }
  }

  for segment in group { @is_moving[segment.from..segment.to].fill(false) }
  if draft.move_cost > 0 { add_move_costs(edit prices, draft, group) }
  prices
}

// Finds which shifts the stops at the group's edges allow, and what they cost those on board.
fn stop_prices(draft: Draft, group: [Segment]) -> Prices {
  var earliest = -59, latest = 59, cost_per_minute = 0.0
  for segment in group {
    line = draft.network.line_of(segment.from)
    if segment.from != line.first {
      earliest = max(earliest, -draft.stretch_used(segment.from))
      latest = min(latest, draft.stretch_left(segment.from))
      cost_per_minute += F64(draft.network.calls[segment.from].aboard)
        + stretch_cost(draft.move_cost)
    }

    if segment.to != line.last {
      earliest = max(earliest, -draft.stretch_left(segment.to))
      latest = min(latest, draft.stretch_used(segment.to))
      cost_per_minute -= F64(draft.network.calls[segment.to].aboard) + stretch_cost(draft.move_cost)
    }
  }

  count = min(latest - earliest + 1, 60)  // Whole lines are back where they were after an hour.
  Prices { earliest, costs: List.filled_by(count, at => cost_per_minute * F64(at)) }
}

// A stretched minute costs a little even on an empty train, so none is added for nothing. But a
// whole stop of them mustn't be worth a move that breaks even.
fn stretch_cost(move_cost: MoveCost) -> F64 {
  if move_cost == 0 { trifle } else { trifle / 64.0 }
}

// A departure's price is saved by the one shift that has it leave at today's minute. With the
// trifle, a move that only breaks even isn't made.
fn add_move_costs(edit prices: Prices, draft: Draft, group: [Segment]) {
  for segment in group {
    if not draft.network.runs_today(draft.network.line_of(segment.from)) { continue }
    for leg in segment.from..segment.to {
      at = hour.wait(draft.times[leg].departure + prices.earliest, draft.old_times[leg].departure)
      if at < prices.costs.size { prices.costs[at] -= F64(draft.move_cost) + trifle }
    }
  }
}

// A draft's times, and which of its legs are in the group that's being priced.
data MovingLegs { times: [Times], is_moving: [Bool] }

// A tie whose trains are both in the group costs the same at every shift, so it's passed over.
fn MovingLegs.add_tie_costs(self, edit prices: Prices, tie: Tie, penalty: F64) {
  match tie {
    :connection(connection) => @add_connection_costs(edit prices, connection, penalty)
    :opposing(a, b, margin) => if not @has_both(a, b) {
      @add_meeting_costs(edit prices, a, b, margin, penalty)
    }
    :following(a, b, halts) => if not @has_both(a, b) {
      @add_order_costs(edit prices, a, b, halts, penalty)
    }
    :window(call, window) => for at, edit cost in prices.costs {
      cost += penalty * F64(window.missed_by(@times[call].departure + prices.earliest + at))
    }
  }
}

fn MovingLegs.has_both(self, a: Passage, b: Passage) -> Bool {
  @is_moving[a.enters]
    and @is_moving[leg_into(a.leaves)]
    and @is_moving[b.enters]
    and @is_moving[leg_into(b.leaves)]
}

// How much later each minute of a shift makes this departure, which is 0 or 1.
fn MovingLegs.departure_drift(self, call: CallId) -> Int { Int(@is_moving[call]) }

fn MovingLegs.arrival_drift(self, call: CallId) -> Int { Int(@is_moving[leg_into(call)]) }

fn MovingLegs.add_connection_costs(
  self,
  edit prices: Prices,
  connection: Connection,
  penalty: F64,
) {
  drift = @departure_drift(connection.onward) - @arrival_drift(connection.feeder)
  if drift == 0 { return }

  // This is the search's busiest loop, so it steps around the hour and doesn't divide.
  step = hour.minute_of(drift)
  var wait = hour.minute_of(timetable.wait_at(connection, @times) + prices.earliest * drift)
  for edit cost in prices.costs {
    cost += F64(connection.passengers * wait) + penalty * F64(ties.breach(connection, wait))
    wait = if wait + step < 60 { wait + step } else { wait + step - 60 }
  }
}

fn MovingLegs.add_meeting_costs(
  self,
  edit prices: Prices,
  a: Passage,
  b: Passage,
  margin: Minute,
  penalty: F64,
) {
  (held_a, held_b) = (@held(a, margin), @held(b, margin))
  prices.add_penalties(penalty, held_a.nearest_gap(held_b), held_a.furthest_gap(held_b), shift => {
    hour.overlap(held_a.after(shift), held_b.after(shift))
  })
}

fn MovingLegs.held(self, passage: Passage, margin: Minute) -> DriftingSpan {
  DriftingSpan {
    span: timetable.held(passage, margin, @times),
    start_drift: @departure_drift(passage.enters),
    end_drift: @arrival_drift(passage.leaves),
  }
}

// This and order_leeway are inline for speed, on tracks with many halts.
inline fn MovingLegs.add_order_costs(
  self,
  edit prices: Prices,
  a: Passage,
  b: Passage,
  halts: [Halt],
  penalty: F64,
) {
  var lags = Lags {}
  lags.add(@departure_gap(a.enters, b.enters))
  lags.add(@arrival_gap(a.leaves, b.leaves))
  for halt in halts {
    lags.add(@arrival_gap(halt.a, halt.b))
    lags.add(@departure_gap(halt.a, halt.b))
  }

  prices.add_penalties(penalty, lags.falling(), lags.rising(), shift => -lags.leeway(shift))
}

fn MovingLegs.departure_gap(self, a: CallId, b: CallId) -> Gap {
  drift = @departure_drift(b) - @departure_drift(a)
  Gap { minutes: @times[b].departure - @times[a].departure, drift }
}

fn MovingLegs.arrival_gap(self, a: CallId, b: CallId) -> Gap {
  drift = @arrival_drift(b) - @arrival_drift(a)
  Gap { minutes: @times[b].arrival - @times[a].arrival, drift }
}

// A tie on single track that holds goes on holding until one of its two gaps is a whole number of
// hours. Most shifts can be passed over that way.
fn Prices.add_penalties(edit self, penalty: F64, one: Gap, other: Gap, broken_by: fn(Int) -> Int) {
  var at = 0
  while at < @costs.size {
    shift = @earliest + at
    minutes = broken_by(shift)
    if minutes > 0 {
      @costs[at] += penalty * F64(minutes)
      at += 1
    } else {
      at += min(one.until_whole_hours(shift), other.until_whole_hours(shift))
    }
  }
}

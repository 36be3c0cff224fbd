// What the report's tables say, cell by cell, before they're laid out.
import ./hour
import ./moves
import ./network { CallId, Connection, Network }
import ./plan { Plan }
import ./timetable { Timetable, platform_minutes }

pub type Row = List<Text>

// There's a row for each call that a train leaves from, and no other.
pub spec fn lists_departures(rows: [Row], plan: Plan) -> Bool {
  network = plan.chosen.network
  rows.size == range_list(0, network.calls.size).count(id => is_left(network, id))
    and (every id in 0..network.calls.size {
      if is_left(network, id) {
        any row in rows { shows_departure(row, plan, id) }
      }
    })
    and every row in rows {
      any id in 0..network.calls.size { is_left(network, id) and shows_departure(row, plan, id) }
    }
}

spec fn is_left(network: Network, id: Int) -> Bool {
  network.calls.get(id) is some(call) and network.lines.get(call.line)?.last != id
}

spec fn shows_departure(row: Row, plan: Plan, id: Int) -> Bool {
  network = plan.chosen.network
  call = network.calls.get(id) else return false
  line = network.lines.get(call.line) else return false
  row.size >= 4
    and row[0] == call.station
    and is_minute(row[1], plan.chosen.times[id].departure)
    and row[2] == line.name
    and if moved_from(plan, id) is some(before) {
      row.size == 5 and is_mark(row[4], before)
    } else {
      row.size == 4 or (row.size == 5 and row[4].starts_with("stop"))
    }
}

spec fn is_minute(text: [u8], time: Int) -> Bool {
  minute = time.floor_mod(60)
  text == [':', '0' + minute / 10, '0' + minute % 10]
}

spec fn is_mark(note: [u8], time: Int) -> Bool {
  note.size >= 7 and note.starts_with("was ") and is_minute(note[4..7], time)
}

pub spec fn is_marked(row: Row) -> Bool { row.size == 5 and row[4].starts_with("was ") }

// When a train leaves today, if its line runs today and it's to leave at another minute.
spec fn moved_from(plan: Plan, id: Int) -> Int? {
  network = plan.chosen.network
  line = try network.lines.get((try network.calls.get(id)).line)
  _ = try network.calls.get(line.first)?.today
  before = (try plan.old_times.get(id)).departure
  after = (try plan.chosen.times.get(id)).departure
  if (after - before) % 60 == 0 { none } else { before }
}

pub fn departures(plan: Plan) -> List<Row> {
  claim lists_departures(result, plan)

  // The departures that are counted and paid for are as many as are marked.
  claim result.count(is_marked)
    == moves.moved_count(plan.chosen.network, plan.old_times, plan.chosen.times)

  network = plan.chosen.network
  leaving = leaving_calls(network)
  ids = in_order(leaving, plan.chosen)
  rows = ids.map(id => departure(plan, id))
  prove rows.count(is_marked)
    == ids.count(id => moves.is_moved(network, plan.old_times, plan.chosen.times, id))
  prove ids.count(id => moves.is_moved(network, plan.old_times, plan.chosen.times, id))
    == leaving.count(id => moves.is_moved(network, plan.old_times, plan.chosen.times, id))
  prove leaving.count(id => moves.is_moved(network, plan.old_times, plan.chosen.times, id))
    == moves.moved_count(network, plan.old_times, plan.chosen.times)
  rows
}

fn leaving_calls(network: Network) -> List<CallId> {
  claim result.size == range_list(0, network.calls.size).count(id => is_left(network, id))
  claim result == range_list(0, network.calls.size).filter(id => is_left(network, id))
  claim every id in result { is_left(network, id) }
  claim every id in 0..network.calls.size {
    if is_left(network, id) { result.has(id) }
  }

  var ids = List<CallId>()
  for id, call in network.calls {
    if id != network.lines[call.line].last { ids.push(id) }
  }

  ids
}

// Stations are in the order in which the lines first name them, and their trains by the minute.
fn in_order(ids: [CallId], chosen: Timetable) -> List<CallId> {
  claim is_permutation(result, ids)

  calls = chosen.network.calls
  var first_named = Map<Text, CallId>()
  for id, call in calls { _ = first_named.get_or_insert(call.station, id) }
  ids.sorted_by(id => (first_named[calls[id].station], hour.minute_of(chosen.times[id].departure)))
}

fn departure(plan: Plan, id: CallId) -> Row {
  claim if is_left(plan.chosen.network, id) { shows_departure(result, plan, id) }
  claim is_marked(result)
    == moves.is_moved(plan.chosen.network, plan.old_times, plan.chosen.times, id)

  chosen = plan.chosen
  call = chosen.network.calls[id]
  line = chosen.network.lines[call.line]
  var row: Row = [
    call.station,
    hour.clock_face(chosen.times[id].departure),
    line.name,
    "to {chosen.network.calls[line.last].station}",
  ]

  var note = ""
  if moves.has_moved(chosen.network, plan.old_times, chosen.times, id) {
    note = "was {hour.clock_face(plan.old_times[id].departure)}"
  }

  stretch = timetable.stretch_of(call, chosen.times[id])
  if stretch > 0 {
    if not note.is_empty() { note.add(", ") }
    note.add("stop stretched by {stretch} min")
  }

  if not note.is_empty() { row.push(note) }
  row
}

pub type Trend = improved | worsened

// There's a row for each connection whose wait has gone that way, and no other.
pub spec fn lists_changes(rows: [Row], plan: Plan, trend: Trend) -> Bool {
  changed = plan.chosen.network.connections.filter(connection => has_trend(connection, plan, trend))
  rows.size == changed.size
    and (every connection in changed {
      any row in rows { shows_change(row, plan, connection) }
    })
    and every row in rows {
      any connection in changed { shows_change(row, plan, connection) }
    }
}

spec fn has_trend(connection: Connection, plan: Plan, trend: Trend) -> Bool {
  before = platform_minutes(connection, plan.old_times)
  after = platform_minutes(connection, plan.chosen.times)
  if trend is :worsened { after > before } else { after < before }
}

spec fn shows_change(row: Row, plan: Plan, connection: Connection) -> Bool {
  network = plan.chosen.network
  feeder = network.calls.get(connection.feeder) else return false
  onward = network.calls.get(connection.onward) else return false
  row.size >= 6
    and row[0] == feeder.station
    and (network.lines.get(feeder.line) is some(from) and row[1] == from.name)
    and (network.lines.get(onward.line) is some(to) and row[2] == to.name)
    and row[3] == signed_decimal(connection.passengers)
    and row[4] == signed_decimal(platform_minutes(connection, plan.old_times))
    and row[5] == signed_decimal(platform_minutes(connection, plan.chosen.times))
}

// Those that gain or lose the most passenger minutes come first.
pub fn changes(plan: Plan, trend: Trend) -> List<Row> {
  claim lists_changes(result, plan, trend)

  plan.chosen.network.connections
    .filter(connection => minutes_towards(trend, plan, connection) > 0)
    .sorted_by(connection => -connection.passengers * minutes_towards(trend, plan, connection))
    .map(connection => change(plan, connection))
}

fn minutes_towards(trend: Trend, plan: Plan, connection: Connection) -> Int {
  claim (result > 0) == has_trend(connection, plan, trend)

  old_wait = timetable.wait_at(connection, plan.old_times)
  new_wait = timetable.wait_at(connection, plan.chosen.times)
  match trend {
    :improved => old_wait - new_wait
    :worsened => new_wait - old_wait
  }
}

fn change(plan: Plan, connection: Connection) -> Row {
  claim shows_change(result, plan, connection)

  network = plan.chosen.network
  var row: Row = [
    network.calls[connection.feeder].station,
    network.line_name(connection.feeder),
    network.line_name(connection.onward),
    "{connection.passengers}",
    "{timetable.wait_at(connection, plan.old_times)}",
    "{timetable.wait_at(connection, plan.chosen.times)}",
  ]

  if connection.protected_within is not none { row.push("protected") }
  row
}

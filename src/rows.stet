// What the report's tables say, cell by cell, before they're laid out.
import ./hour
import ./network { CallId, Connection, Network }
import ./plan { Plan }
import ./timetable { Timetable, platform_minutes }

pub type Row = List<Text>

// There's a row for each call that a train leaves from, and no other.
pub spec fn lists_departures(rows: [Row], chosen: Timetable) -> Bool {
  network = chosen.network
  rows.size == range_list(0, network.calls.size).count(id => is_left(network, id))
    and (every id in 0..network.calls.size {
      if is_left(network, id) {
        any row in rows { shows_departure(row, chosen, id) }
      }
    })
    and every row in rows {
      any id in 0..network.calls.size { is_left(network, id) and shows_departure(row, chosen, id) }
    }
}

spec fn is_left(network: Network, id: Int) -> Bool {
  network.calls.get(id) is some(call) and network.lines.get(call.line)?.last != id
}

spec fn shows_departure(row: Row, chosen: Timetable, id: Int) -> Bool {
  call = chosen.network.calls.get(id) else return false
  line = chosen.network.lines.get(call.line) else return false
  minute = chosen.times[id].departure.floor_mod(60)
  row.size >= 4
    and row[0] == call.station
    and row[1] == [':', '0' + minute / 10, '0' + minute % 10]
    and row[2] == line.name
}

pub fn departures(chosen: Timetable) -> List<Row> {
  claim lists_departures(result, chosen)

  in_order(leaving_calls(chosen.network), chosen).map(id => departure(chosen, id))
}

fn leaving_calls(network: Network) -> List<CallId> {
  claim result.size == range_list(0, network.calls.size).count(id => is_left(network, id))
  claim every id in result { is_left(network, id) }
  claim every id in 0..network.calls.size {
    if is_left(network, id) { result.has(id) }
  }

  var ids = List<CallId>()
  for id, call in network.calls {
    if id != network.lines[call.line].last { ids.push(id) }
  }

  ids
}

// Stations are in the order in which the lines first name them, and their trains by the minute.
fn in_order(ids: [CallId], chosen: Timetable) -> List<CallId> {
  claim is_permutation(result, ids)

  calls = chosen.network.calls
  var first_named = Map<Text, CallId>()
  for id, call in calls { _ = first_named.get_or_insert(call.station, id) }
  ids.sorted_by(id => (first_named[calls[id].station], hour.minute_of(chosen.times[id].departure)))
}

fn departure(chosen: Timetable, id: CallId) -> Row {
  claim shows_departure(result, chosen, id)

  call = chosen.network.calls[id]
  line = chosen.network.lines[call.line]
  var row: Row = [
    call.station,
    hour.clock_face(chosen.times[id].departure),
    line.name,
    "to {chosen.network.calls[line.last].station}",
  ]

  stretch = timetable.stretch_of(call, chosen.times[id])
  if stretch > 0 { row.push("stop stretched by {stretch} min") }
  row
}

pub type Trend = improved | worsened

// There's a row for each connection whose wait has gone that way, and no other.
pub spec fn lists_changes(rows: [Row], plan: Plan, trend: Trend) -> Bool {
  changed = plan.chosen.network.connections.filter(connection => has_trend(connection, plan, trend))
  rows.size == changed.size
    and (every connection in changed {
      any row in rows { shows_change(row, plan, connection) }
    })
    and every row in rows {
      any connection in changed { shows_change(row, plan, connection) }
    }
}

spec fn has_trend(connection: Connection, plan: Plan, trend: Trend) -> Bool {
  before = platform_minutes(connection, plan.old_times)
  after = platform_minutes(connection, plan.chosen.times)
  if trend is :worsened { after > before } else { after < before }
}

spec fn shows_change(row: Row, plan: Plan, connection: Connection) -> Bool {
  network = plan.chosen.network
  feeder = network.calls.get(connection.feeder) else return false
  onward = network.calls.get(connection.onward) else return false
  row.size >= 6
    and row[0] == feeder.station
    and (network.lines.get(feeder.line) is some(from) and row[1] == from.name)
    and (network.lines.get(onward.line) is some(to) and row[2] == to.name)
    and row[3] == signed_decimal(connection.passengers)
    and row[4] == signed_decimal(platform_minutes(connection, plan.old_times))
    and row[5] == signed_decimal(platform_minutes(connection, plan.chosen.times))
}

// Those that gain or lose the most passenger minutes come first.
pub fn changes(plan: Plan, trend: Trend) -> List<Row> {
  claim lists_changes(result, plan, trend)

  plan.chosen.network.connections
    .filter(connection => minutes_towards(trend, plan, connection) > 0)
    .sorted_by(connection => -connection.passengers * minutes_towards(trend, plan, connection))
    .map(connection => change(plan, connection))
}

fn minutes_towards(trend: Trend, plan: Plan, connection: Connection) -> Int {
  claim (result > 0) == has_trend(connection, plan, trend)

  old_wait = timetable.wait_at(connection, plan.old_times)
  new_wait = timetable.wait_at(connection, plan.chosen.times)
  match trend {
    :improved => old_wait - new_wait
    :worsened => new_wait - old_wait
  }
}

fn change(plan: Plan, connection: Connection) -> Row {
  claim shows_change(result, plan, connection)

  network = plan.chosen.network
  var row: Row = [
    network.calls[connection.feeder].station,
    network.line_name(connection.feeder),
    network.line_name(connection.onward),
    "{connection.passengers}",
    "{timetable.wait_at(connection, plan.old_times)}",
    "{timetable.wait_at(connection, plan.chosen.times)}",
  ]

  if connection.protected_within is not none { row.push("protected") }
  row
}

// What the planner reads.
import unicode
import ./hour { clock_face }
import ./moves { moved_count }
import ./network { Network }
import ./plan { Plan }
import ./rows { Row, Trend, is_marked, lists_changes, lists_departures }
import ./timetable { Times, Wait, wait_aboard, wait_changing }

pub fn of_plan(plan: Plan) -> Text {
  // Each table is made from the right rows or numbers, and is in the report. Laying it out is only
  // tested.
  claim any departure_table(shown) returned text {
    lists_departures(shown, plan) and result.starts_with(text)
  }

  // The number of marked rows comes straight after them, if moves have a price.
  claim any departure_table(shown) returned table_text {
    any moves_line(_) returned line {
      is_moves_line(line, plan, shown.count(is_marked)) and result.starts_with(table_text + line)
    }
  }

  claim every wanted: Trend {
    any change_table(trend, shown) returned text {
      trend == wanted and lists_changes(shown, plan, trend) and result.contains(text)
    }
  }

  claim any totals(before, after) returned text {
    is_wait(before, plan.chosen.network, plan.old_times)
      and is_wait(after, plan.chosen.network, plan.chosen.times)
      and result.contains(text)
  }

  // No other table is made, which could contradict those.
  claim departure_table.calls.size == 1 and change_table.calls.size == 2 and totals.calls.size == 1

  network = plan.chosen.network
  improved = rows.changes(plan, :improved)
  worsened = rows.changes(plan, :worsened)
  sections: List<Text> = [
    departure_table(rows.departures(plan)) + moves_line(plan),
    change_table(:improved, improved),
    change_table(:worsened, worsened),
    "Connections unchanged: {network.connections.size - improved.size - worsened.size}\n",
    totals(Wait.of(network, plan.old_times), Wait.of(network, plan.chosen.times)),
  ]

  old_faults = faults(network, plan.old_times)
  if old_faults.is_empty() { return sections.join("\n") }
  sections.join("\n") + "\nThe old timetable isn't valid, so its wait sets no limit:\n{old_faults}"
}

spec fn is_wait(wait: Wait, network: Network, times: [Times]) -> Bool {
  wait.changing == wait_changing(network, times) and wait.aboard == wait_aboard(network, times)
}

// A station is only named in its first row.
fn departure_table(departures: [Row]) -> Text {
  var cells = copy departures
  for at in 1..departures.size {
    if departures[at][0] == departures[at - 1][0] { cells[at][0] = "" }
  }

  "Departures\n" + indented(unicode.format_table(cells, []))
}

spec fn is_moves_line(line: [u8], plan: Plan, count: Int) -> Bool {
  if plan.move_cost == 0 { return line.is_empty() }
  line == "\nDepartures moved: ".bytes + signed_decimal(count) + "\n".bytes
}

// Moves are only counted if they have a price.
fn moves_line(plan: Plan) -> Text {
  claim is_moves_line(
    result,
    plan,
    moved_count(plan.chosen.network, plan.old_times, plan.chosen.times),
  )

  if plan.move_cost == 0 { return "" }
  "\nDepartures moved: {moves.count(plan.chosen.network, plan.old_times, plan.chosen.times)}\n"
}

fn change_table(trend: Trend, changes: [Row]) -> Text {
  heading = "Connections {trend.name}: {changes.size}\n"
  if changes.is_empty() { return heading }

  var cells: List<Row> = [["At", "From", "To", "Passengers", "Old wait", "New wait"]]
  cells.extend(changes)
  heading + indented(unicode.format_table(cells, [:left, :left, :left, :right, :right, :right]))
}

fn totals(before: Wait, after: Wait) -> Text {
  cells: List<Row> = [
    ["", "Old", "New"],
    ["Changing trains", "{before.changing}", "{after.changing}"],
    ["In stretched stops", "{before.aboard}", "{after.aboard}"],
    ["Total", "{before.total()}", "{after.total()}"],
  ]

  "Wait in passenger minutes an hour\n"
    + indented(unicode.format_table(cells, [:left, :right, :right]))
}

// An indented line for each pair of trains that meet or don't keep their order, each protected
// connection that's broken, and each departure outside its window.
pub fn faults(network: Network, times: [Times]) -> Text {
  claim result.is_empty()
    == (timetable.trains_never_meet(network, times)
      and timetable.trains_keep_order(network, times)
      and timetable.protects_connections(network, times)
      and timetable.keeps_windows(network, times))

  var text = ""
  for meeting in timetable.meetings(network, times) {
    outbound = network.line_name(meeting.outbound.enters)
    inbound = network.line_name(meeting.inbound.enters)
    text.add("  {outbound} and {inbound} conflict on single track {meeting.track}\n")
  }

  for overtaking in timetable.overtakings(network, times) {
    a = network.line_name(overtaking.a.enters)
    b = network.line_name(overtaking.b.enters)
    text.add("  {a} and {b} don't keep their order on single track {overtaking.track}\n")
  }

  for connection in timetable.broken_connections(network, times) {
    from = network.line_name(connection.feeder)
    to = network.line_name(connection.onward)
    station = network.calls[connection.feeder].station
    text.add("  the protected connection from {from} to {to} at {station} is broken\n")
  }

  for missed in timetable.missed_windows(network, times) {
    line = network.line_name(missed.call)
    station = network.calls[missed.call].station
    minute = clock_face(times[missed.call].departure)
    window = "{clock_face(missed.window.first)} to {clock_face(missed.window.last)}"
    text.add("  {line} leaves {station} at {minute}, outside its window {window}\n")
  }

  text
}

fn indented(text: Str) -> Text { text.lines().map(line => "  {line}\n").join("") }

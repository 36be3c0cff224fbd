// What the planner reads.
import unicode
import ./hour
import ./network { Connection, Network }
import ./plan { Plan }
import ./timetable { Times, Timetable, Wait }

pub fn of_plan(plan: Plan) -> Text {
  changes = changes_in(plan)
  network = plan.chosen.network
  improved = changes.filter(change => change.new_wait < change.old_wait)
  worsened = changes.filter(change => change.new_wait > change.old_wait)
  sections: List<Text> = [
    departures(plan.chosen),
    change_table("Connections improved", improved, network),
    change_table("Connections worsened", worsened, network),
    "Connections unchanged: {changes.size - improved.size - worsened.size}\n",
    totals(Wait.of(network, plan.old_times), Wait.of(network, plan.chosen.times)),
  ]

  old_faults = faults(network, plan.old_times)
  if old_faults.is_empty() { return sections.join("\n") }
  sections.join("\n") + "\nThe old timetable isn't valid, so its wait sets no limit:\n{old_faults}"
}

// Stations are in the order in which the lines first name them.
fn departures(chosen: Timetable) -> Text {
  calls = chosen.network.calls
  var by_station = Map<Text, List<Size>>()
  for id, call in calls {
    edit leaving = by_station.get_or_insert(call.station, [])
    if id != chosen.network.lines[call.line].last { leaving.push(id) }
  }

  var rows = List<List<Text>>()
  for station, leaving in by_station {
    for at, id in leaving.sorted_by(call => hour.minute_of(chosen.times[call].departure)) {
      line = chosen.network.lines[calls[id].line]
      stretch = timetable.stretch_of(calls[id], chosen.times[id])
      var row: List<Text> = [
        if at == 0 { station } else { "" },
        ":{hour.minute_of(chosen.times[id].departure).zero_pad(2)}",
        line.name,
        "to {calls[line.last].station}",
      ]

      if stretch > 0 { row.push("stop stretched by {stretch} min") }
      rows.push(row)
    }
  }

  "Departures\n" + indented(unicode.format_table(rows, []))
}

data Change { connection: Connection, old_wait: Int, new_wait: Int }

// Those that gain or lose the most passenger minutes come first.
fn changes_in(plan: Plan) -> List<Change> {
  changes = plan.chosen.network.connections.map(connection => Change {
    connection,
    old_wait: timetable.wait_at(connection, plan.old_times),
    new_wait: timetable.wait_at(connection, plan.chosen.times),
  })

  changes.sorted_by(
    change => -change.connection.passengers * (change.new_wait - change.old_wait).abs()
  )
}

fn change_table(title: Str, changes: [Change], network: Network) -> Text {
  heading = "{title}: {changes.size}\n"
  if changes.is_empty() { return heading }

  var rows: List<List<Text>> = [["At", "From", "To", "Passengers", "Old wait", "New wait"]]
  for change in changes {
    connection = change.connection
    var row: List<Text> = [
      network.calls[connection.feeder].station,
      network.line_name(connection.feeder),
      network.line_name(connection.onward),
      "{connection.passengers}",
      "{change.old_wait}",
      "{change.new_wait}",
    ]

    if connection.protected_within is not none { row.push("protected") }
    rows.push(row)
  }

  heading + indented(unicode.format_table(rows, [:left, :left, :left, :right, :right, :right]))
}

fn totals(before: Wait, after: Wait) -> Text {
  rows: List<List<Text>> = [
    ["", "Old", "New"],
    ["Changing trains", "{before.changing}", "{after.changing}"],
    ["In stretched stops", "{before.aboard}", "{after.aboard}"],
    ["Total", "{before.total()}", "{after.total()}"],
  ]

  "Wait in passenger minutes an hour\n"
    + indented(unicode.format_table(rows, [:left, :right, :right]))
}

// An indented line for each pair of trains that meet, and each protected connection that's broken.
pub fn faults(network: Network, times: [Times]) -> Text {
  var text = ""
  for meeting in timetable.meetings(network, times) {
    outbound = network.line_name(meeting.outbound.enters)
    inbound = network.line_name(meeting.inbound.enters)
    text.add("  {outbound} and {inbound} conflict on single track {meeting.track}\n")
  }

  for connection in timetable.broken_connections(network, times) {
    from = network.line_name(connection.feeder)
    to = network.line_name(connection.onward)
    station = network.calls[connection.feeder].station
    text.add("  the protected connection from {from} to {to} at {station} is broken\n")
  }

  text
}

fn indented(text: Str) -> Text { text.lines().map(line => "  {line}\n").join("") }

// These tests run the real main, and the real C module, on a simulated machine. Those in cases/
// do too, a rule at a time, with the helpers that are here.
import server/scenarios { CommandResult, run_command, start_command }

// The two changes wait 36 minutes between them, and the protected one may take 3 of those.
pub const shuttle = `
  {"single_tracks": [{"stations": ["Zäziwil", "Bowil"]}],
  "lines": [
    {"name": "Out", "passengers": 90, "calls": [{"at": "Zäziwil"}, {"at": "Bowil", "run": 10}]},
    {"name": "Back", "passengers": 20, "calls": [{"at": "Bowil"}, {"at": "Zäziwil", "run": 10}]}],
  "connections": [
    {"at": "Bowil", "from": "Out", "to": "Back", "walk": 2, "passengers": 9},
    {"at": "Zäziwil", "from": "Back", "to": "Out", "walk": 2, "passengers": 1,
      "protected": true, "within": 5}]}
  `

// Whole reports, which would bury the row or two that a test is about.
const reports = embed "cases/reports/"

fn saved_report(name: Str) -> Text {
  (_, bytes) = reports.first_where(((file, _)) => file == "{name}.txt") else panic("no such report")
  bytes.utf8() else panic("a report is text")
}

pub fn with_tool(scene: fn()) {
  scenarios.run(main, autostart: false, files: [("shuttle.json", shuttle)], scene)
}

pub data Report { text: Text }

// Whether some row has these words one after another, however it's spaced.
pub fn Report.shows(self, words: Str) -> Bool {
  @text.lines().any(row => " {row.words().list().join(" ")} ".contains(" {words} "))
}

// The command prints exactly the report with this name in cases/reports.
pub fn expect_report(input: Str, name: Str, options: Str = "") -> Report {
  stdout = saved_report(name)
  with_tool(() => {
    expect run_command(options, input: input) == CommandResult { stdout }
  })

  Report { text: stdout }
}

pub fn expect_refusal(input: Str, message: Str) {
  with_tool(() => {
    expect run_command("", input: input)
      == CommandResult { exit_code: 2, stderr: "connections: {message}\n" }
  })
}

// Nothing is printed, and the closest timetable has just this fault.
pub fn expect_no_timetable(input: Str, fault: Str) {
  stderr = "connections: found no valid timetable. In the closest one:\n  {fault}\n"
  with_tool(() => {
    expect run_command("", input: input) == CommandResult { exit_code: 1, stderr }
  })
}

test "the report is the same from a file and from standard input" with scenarios {
  with_tool(() => {
    expect run_command("shuttle.json") == CommandResult { stdout: saved_report("shuttle") }
    expect run_command("", input: shuttle) == CommandResult { stdout: saved_report("shuttle") }
  })
}

test "a railway with no lines has an empty timetable" with scenarios {
  with_tool(() => {
    outcome = run_command("", input: `{"lines": []}`)
    expect outcome.exit_code == 0
    expect outcome.stdout.starts_with("Departures\n\nConnections improved: 0\n")
  })
}

test "if the trains can't share the track, no timetable is printed" with scenarios {
  input = shuttle.replace("10", "31").replace(`true, "within": 5`, "false")
  expect_no_timetable(input, "Out and Back conflict on single track Zäziwil - Bowil")
}

test "bad input exits with 2" with scenarios {
  with_tool(() => {
    expect run_command("x")
      == CommandResult { exit_code: 2, stderr: "connections: \"x\": no such file or folder\n" }
    expect run_command("", input: shuttle.replace("Back", "Out"))
      == CommandResult { exit_code: 2, stderr: "connections: two lines are named Out\n" }
    expect run_command("", input: "").exit_code == 2
  })
}

test "lost output exits with 3" with scenarios {
  with_tool(() => {
    process = start_command("shuttle.json")
    process.close_output()
    expect process.wait_for_exit(1m) == 3
  })
}

test "--sweeps sets how long to search" with scenarios {
  with_tool(() => {
    expect run_command("--sweeps 50 shuttle.json")
      == CommandResult { stdout: saved_report("shuttle") }
    expect run_command("--sweeps 0 shuttle.json").exit_code == 2
  })
}

test "a stop is stretched to make a crossing that the old module can't" with scenarios {
  input = `
    {"single_tracks": [
      {"stations": ["Aarfeld", "Birkegg"], "margin": 2},
      {"stations": ["Birkegg", "Oberwil"], "margin": 2}],
    "lines": [
      {"name": "Full", "passengers": 90, "calls": [
        {"at": "Aarfeld"},
        {"at": "Birkegg", "run": 25, "stop": 2, "stretch": 5, "aboard": 80},
        {"at": "Oberwil", "run": 25}]},
      {"name": "Light", "passengers": 20, "calls": [
        {"at": "Oberwil"},
        {"at": "Birkegg", "run": 25, "stop": 1, "stretch": 5, "aboard": 10},
        {"at": "Aarfeld", "run": 25}]}]}
    `
  report = expect_report(input, "crossing", options: "--sweeps 200")
  expect report.shows(":27 Light to Aarfeld stop stretched by 1 min")
}

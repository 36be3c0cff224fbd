// These tests run the real main, and the real C module, on a simulated machine.
import server/scenarios { CommandResult, run_command, start_command }

// The two changes wait 36 minutes between them, and the protected one may take 3 of those.
const shuttle = `
  {"single_tracks": [{"stations": ["Zäziwil", "Bowil"]}],
  "lines": [
    {"name": "Out", "passengers": 90, "calls": [{"at": "Zäziwil"}, {"at": "Bowil", "run": 10}]},
    {"name": "Back", "passengers": 20, "calls": [{"at": "Bowil"}, {"at": "Zäziwil", "run": 10}]}],
  "connections": [
    {"at": "Bowil", "from": "Out", "to": "Back", "walk": 2, "passengers": 9},
    {"at": "Zäziwil", "from": "Back", "to": "Out", "walk": 2, "passengers": 1,
      "protected": true, "within": 5}]}
  `

// Whole reports, which would bury the row or two that a test is about.
const reports = embed "cases/reports/"

fn saved_report(name: Str) -> Text {
  (_, bytes) = reports.first_where(((file, _)) => file == "{name}.txt") else panic("no such report")
  bytes.utf8() else panic("a report is text")
}

fn with_tool(scene: fn()) {
  scenarios.run(main, autostart: false, files: [("shuttle.json", shuttle)], scene)
}

data Report { text: Text }

// Whether some row has these words in a run, however it's spaced.
fn Report.shows(self, words: Str) -> Bool {
  @text.lines().any(row => " {row.words().list().join(" ")} ".contains(" {words} "))
}

// The command prints exactly the report with this name in cases/reports.
fn expect_report(input: Str, name: Str, options: Str = "") -> Report {
  stdout = saved_report(name)
  with_tool(() => {
    expect run_command(options, input: input) == CommandResult { stdout }
  })

  Report { text: stdout }
}

test "the report, from a file or from standard input" with scenarios {
  with_tool(() => {
    expect run_command("shuttle.json") == CommandResult { stdout: saved_report("shuttle") }
    expect run_command("", input: shuttle) == CommandResult { stdout: saved_report("shuttle") }
  })
}

test "a railway with no lines has an empty timetable" with scenarios {
  with_tool(() => {
    outcome = run_command("", input: `{"lines": []}`)
    expect outcome.exit_code == 0
    expect outcome.stdout.starts_with("Departures\n\nConnections improved: 0\n")
  })
}

test "if the trains can't share the track, no timetable is printed" with scenarios {
  with_tool(() => {
    input = shuttle.replace("10", "31").replace(`true, "within": 5`, "false")
    expect run_command("", input: input) == CommandResult {
      exit_code: 1,
      stderr: "connections: found no valid timetable. In the closest one:\n"
        + "  Out and Back conflict on single track Zäziwil - Bowil\n",
    }
  })
}

test "bad input exits with 2" with scenarios {
  with_tool(() => {
    expect run_command("x")
      == CommandResult { exit_code: 2, stderr: "connections: \"x\": no such file or folder\n" }
    expect run_command("", input: shuttle.replace("Back", "Out"))
      == CommandResult { exit_code: 2, stderr: "connections: two lines are named Out\n" }
    expect run_command("", input: "").exit_code == 2
  })
}

test "a train that would cross a single track unseen is refused" with scenarios {
  input = `
    {"double_tracks": [{"stations": ["A", "B", "C", "D"]}],
    "single_tracks": [{"stations": ["B", "C"]}],
    "lines": [
      {"name": "Express", "passengers": 9, "calls": [{"at": "A"}, {"at": "D", "run": 50}]},
      {"name": "Local", "passengers": 2, "calls": [{"at": "C"}, {"at": "B", "run": 40}]}]}
    `
  with_tool(() => {
    expect run_command("", input: input) == CommandResult {
      exit_code: 2,
      stderr: "connections: Express may use single track B - C on its way from A to D, "
        + "so it has to list the stations that it passes\n",
    }
  })
}

test "so is a halt that's left off a single track's list" with scenarios {
  input = `
    {"double_tracks": [{"stations": ["A", "B", "Halt", "C", "D"]}],
    "single_tracks": [{"stations": ["B", "C"]}],
    "lines": [
      {"name": "Express", "passengers": 9, "calls": [{"at": "B"}, {"at": "C", "run": 20}]},
      {"name": "Local", "passengers": 2, "calls": [
        {"at": "C"}, {"at": "Halt", "run": 12}, {"at": "B", "run": 12}]}]}
    `
  with_tool(() => {
    expect run_command("", input: input) == CommandResult {
      exit_code: 2,
      stderr: "connections: single track B - C and double track A - B - Halt - C - D differ "
        + "between B and C, so correct the list, or split the double track there if it goes "
        + "another way\n",
    }
  })
}

// The single track has an a and two separate dots, where the rest of the file has an ä.
test "so is a station that's spelled in two ways that look the same" with scenarios {
  input = shuttle.replace(
    `"single_tracks": [{"stations": ["Zäziwil", "Bowil"]}],`,
    `"single_tracks": [{"stations": ["Za\u0308ziwil", "Bowil"]}],`
      + `"double_tracks": [{"stations": ["Bern", "Zäziwil", "Bowil", "Langnau"]}],`,
  )
  with_tool(() => {
    expect run_command("", input: input.replace("10", "40").replace(`true, "within": 5`, "false"))
      == CommandResult {
        exit_code: 2,
        stderr: "connections: stations \"Za\u{308}ziwil\" and \"Zäziwil\" differ only in case, "
          + "in spacing or invisibly. Copy one spelling over the other\n",
      }
  })
}

test "so is a single track that no train runs over, as when an end is misspelled" with scenarios {
  input = `
    {"single_tracks": [{"stations": ["Birkegg", "Muhlau"]}],
    "double_tracks": [{"stations": ["Aarfeld", "Birkegg", "Mühlau", "Seestadt"]}],
    "lines": [
      {"name": "Up", "passengers": 200, "calls": [{"at": "Aarfeld"},
        {"at": "Birkegg", "run": 5}, {"at": "Mühlau", "run": 20}, {"at": "Seestadt", "run": 5}]},
      {"name": "Down", "passengers": 100, "calls": [{"at": "Seestadt"},
        {"at": "Mühlau", "run": 5}, {"at": "Birkegg", "run": 20}, {"at": "Aarfeld", "run": 5}]}],
    "connections": []}
    `
  with_tool(() => {
    expect run_command("", input: input) == CommandResult {
      exit_code: 2,
      stderr: "connections: no train runs over single track Birkegg - Muhlau, so check the "
        + "spelling of its stations, or remove it\n",
    }
  })
}

test "so is a halt that the double track spells another way" with scenarios {
  input = `
    {"single_tracks": [{"stations": ["Birkegg", "Ruti", "Oberwil"]}],
    "double_tracks": [{"stations": ["Birkegg", "Rüti", "Oberwil"]}],
    "lines": [
      {"name": "Local", "passengers": 200, "calls": [
        {"at": "Birkegg"}, {"at": "Rüti", "run": 10}, {"at": "Oberwil", "run": 10}]},
      {"name": "Express", "passengers": 100, "calls": [
        {"at": "Oberwil"}, {"at": "Birkegg", "run": 15}]}],
    "connections": []}
    `
  with_tool(() => {
    expect run_command("", input: input) == CommandResult {
      exit_code: 2,
      stderr: "connections: single track Birkegg - Ruti - Oberwil and double track "
        + "Birkegg - Rüti - Oberwil differ between Birkegg and Oberwil, so correct the list, or "
        + "split the double track there if it goes another way\n",
    }
  })
}

test "a second route that's listed in two parts is double track" with scenarios {
  input = `
    {"single_tracks": [{"stations": ["Aarfeld", "Mühlau", "Birkegg"]}],
    "double_tracks": [
      {"stations": ["Westheim", "Aarfeld", "Rüti"]}, {"stations": ["Rüti", "Birkegg"]}],
    "lines": [
      {"name": "IR", "passengers": 300, "calls": [
        {"at": "Westheim"}, {"at": "Aarfeld", "run": 10}]},
      {"name": "Slow", "passengers": 200, "calls": [
        {"at": "Aarfeld"}, {"at": "Rüti", "run": 10}, {"at": "Birkegg", "run": 10}]},
      {"name": "Fast", "passengers": 100, "calls": [
        {"at": "Aarfeld"}, {"at": "Rüti", "run": 2}, {"at": "Birkegg", "run": 3}]},
      {"name": "Local", "passengers": 50, "calls": [
        {"at": "Aarfeld"}, {"at": "Mühlau", "run": 4}, {"at": "Birkegg", "run": 4}]}],
    "connections": [
      {"at": "Aarfeld", "from": "IR", "to": "Slow", "walk": 2, "passengers": 50},
      {"at": "Aarfeld", "from": "IR", "to": "Fast", "walk": 3, "passengers": 10},
      {"at": "Aarfeld", "from": "IR", "to": "Local", "walk": 2, "passengers": 20}]}
    `
  report = expect_report(input, "second-route")
  expect report.shows(":12 Slow to Birkegg")
  expect report.shows(":12 Local to Birkegg")
  expect report.shows(":13 Fast to Birkegg")
}

// IR feeds two trains that go on over the same single track.
const junction = `
  {"single_tracks": [{"stations": ["Aarfeld", "Birkegg"]}],
  "double_tracks": [{"stations": ["Westheim", "Aarfeld"]}],
  "lines": [
    {"name": "IR", "passengers": 300, "calls": [{"at": "Westheim"}, {"at": "Aarfeld", "run": 10}]},
    {"name": "Slow", "passengers": 200, "calls": [{"at": "Aarfeld"}, {"at": "Birkegg", "run": 20}]},
    {"name": "Fast", "passengers": 100, "calls": [{"at": "Aarfeld"}, {"at": "Birkegg", "run": 5}]}],
  "connections": [
    {"at": "Aarfeld", "from": "IR", "to": "Slow", "walk": 2, "passengers": 50},
    {"at": "Aarfeld", "from": "IR", "to": "Fast", "walk": 7, "passengers": 10}]}
  `

test "a fast train waits, so as not to overtake a slow one on single track" with scenarios {
  report = expect_report(junction, "fast-train-waits")
  expect report.shows(":12 Slow to Birkegg")
  expect report.shows(":28 Fast to Birkegg")
}

test "nor does it overtake across the top of the hour" with scenarios {
  input = junction
    .replace(`"run": 10`, `"run": 53`)
    .replace(`2, "passengers": 50`, `2, "passengers": 10`)
    .replace(`7, "passengers": 10`, `7, "passengers": 50`)
  report = expect_report(input, "order-across-the-hour")
  expect report.shows(":00 Fast to Birkegg")
  expect report.shows(":01 Slow to Birkegg")
}

test "equally fast trains enter a minute apart, whatever the margin" with scenarios {
  input = junction
    .replace(`"Birkegg"]`, `"Birkegg"], "margin": 3`)
    .replace(`"run": 20`, `"run": 10`)
    .replace(`"run": 5`, `"run": 10`)
    .replace(`7, "passengers": 10`, `2, "passengers": 10, "protected": true, "within": 59`)
  report = expect_report(input, "a-minute-apart")
  expect report.shows(":12 Slow to Birkegg")
  expect report.shows(":13 Fast to Birkegg")
}

test "a train doesn't pass another that stands at a halt on single track" with scenarios {
  input = `
    {"single_tracks": [{"stations": ["Aarfeld", "Ruti", "Birkegg"]}],
    "lines": [
      {"name": "S1", "passengers": 200, "calls": [
        {"at": "Aarfeld", "today": 0},
        {"at": "Ruti", "run": 2, "stop": 8},
        {"at": "Birkegg", "run": 2}]},
      {"name": "S2", "passengers": 100, "calls": [
        {"at": "Aarfeld", "today": 1}, {"at": "Ruti", "run": 2}, {"at": "Birkegg", "run": 10}]}]}
    `
  report = expect_report(input, "no-passing-at-a-halt")
  expect report.shows("Ruti :01 S2 to Birkegg was :03")
  expect report.shows(":10 S1 to Birkegg")
}

test "nor does it leave the halt in the same minute" with scenarios {
  input = `
    {"single_tracks": [{"stations": ["Aarfeld", "Ruti", "Birkegg"]}],
    "lines": [
      {"name": "S1", "passengers": 200, "calls": [
        {"at": "Aarfeld", "window": [55, 55]},
        {"at": "Ruti", "run": 4, "stop": 3},
        {"at": "Birkegg", "run": 4}]},
      {"name": "S2", "passengers": 100, "calls": [
        {"at": "Aarfeld", "window": [57, 57]},
        {"at": "Ruti", "run": 4, "stop": 1},
        {"at": "Birkegg", "run": 6}]}]}
    `
  with_tool(() => {
    expect run_command("", input: input) == CommandResult {
      exit_code: 1,
      stderr: "connections: found no valid timetable. In the closest one:\n"
        + "  S1 and S2 don't keep their order on single track Aarfeld - Ruti - Birkegg\n",
    }
  })
}

test "two trains may stand at a halt together, and one that skips it isn't checked there"
    with scenarios {
  input = `
    {"single_tracks": [{"stations": ["Aarfeld", "Ruti", "Birkegg"]}],
    "lines": [
      {"name": "S1", "passengers": 200, "calls": [
        {"at": "Aarfeld", "today": 55},
        {"at": "Ruti", "run": 4, "stop": 3},
        {"at": "Birkegg", "run": 4}]},
      {"name": "S2", "passengers": 100, "calls": [
        {"at": "Aarfeld", "today": 56},
        {"at": "Ruti", "run": 4, "stop": 3},
        {"at": "Birkegg", "run": 4}]},
      {"name": "RE", "passengers": 300, "calls": [
        {"at": "Aarfeld", "today": 57}, {"at": "Birkegg", "run": 11}]}]}
    `
  report = expect_report(input, "together-at-a-halt")
  expect report.shows(":57 RE to Birkegg")
  expect report.shows("Ruti :02 S1 to Birkegg")
  expect report.shows(":03 S2 to Birkegg")
}

test "if one train takes 59 minutes longer than another, there's no timetable" with scenarios {
  with_tool(() => {
    expect run_command("", input: junction.replace(`"run": 20`, `"run": 64`)) == CommandResult {
      exit_code: 1,
      stderr: "connections: found no valid timetable. In the closest one:\n"
        + "  Slow and Fast don't keep their order on single track Aarfeld - Birkegg\n",
    }
  })
}

test "a protected connection has to say how long it may take" with scenarios {
  input = junction.replace(`2, "passengers": 50`, `8, "passengers": 50, "protected": true`)
  with_tool(() => {
    expect run_command("", input: input) == CommandResult {
      exit_code: 2,
      stderr: "connections: connection from IR to Slow at Aarfeld: protected needs within, the "
        + "longest time from arrival to departure. Write 59 to allow any wait\n",
    }
  })
}

test "trains leave in their windows, which the old module knows nothing of" with scenarios {
  input = `
    {"single_tracks": [
      {"stations": ["Aarfeld", "Birkegg"], "margin": 1},
      {"stations": ["Birkegg", "Oberwil"], "margin": 1}],
    "double_tracks": [{"stations": ["Westheim", "Aarfeld", "Seestadt"]}],
    "lines": [
      {"name": "IR", "passengers": 600, "calls": [
        {"at": "Westheim", "window": [38, 38]}, {"at": "Aarfeld", "run": 19}]},
      {"name": "School", "passengers": 100, "calls": [
        {"at": "Aarfeld"},
        {"at": "Birkegg", "run": 9, "stop": 1, "stretch": 3, "aboard": 10, "window": [13, 20]},
        {"at": "Oberwil", "run": 8}]},
      {"name": "S2", "passengers": 50, "calls": [
        {"at": "Aarfeld", "window": [50, 1]}, {"at": "Seestadt", "run": 12}]}],
    "connections": [
      {"at": "Aarfeld", "from": "IR", "to": "School", "walk": 3, "passengers": 40},
      {"at": "Aarfeld", "from": "IR", "to": "S2", "walk": 2, "passengers": 30,
        "protected": true, "within": 10}]}
    `
  report = expect_report(input, "in-their-windows")
  expect report.shows("Westheim :38 IR")
  expect report.shows("Birkegg :13 School")
  expect report.shows(":59 S2")
}

test "a line can't run faster, or stand longer, to keep both of its windows" with scenarios {
  input = `
    {"double_tracks": [{"stations": ["A", "B", "C"]}],
    "lines": [{"name": "S1", "passengers": 1, "calls": [
      {"at": "A", "window": [55, 55]},
      {"at": "B", "run": 9, "stop": 1, "stretch": 2, "aboard": 5, "window": [8, 4]},
      {"at": "C", "run": 8}]}]}
    `
  with_tool(() => {
    outcome = run_command("", input: input)
    expect outcome.exit_code == 1 and outcome.stdout.is_empty()
    expect outcome.stderr.contains("outside its window")
  })
}

test "today's timetable stays if none is better, and its stretched stop counts" with scenarios {
  input = `
    {"single_tracks": [
      {"stations": ["Aarfeld", "Birkegg"], "margin": 1},
      {"stations": ["Aarfeld", "Lindach"], "margin": 1}],
    "double_tracks": [{"stations": ["Westheim", "Aarfeld", "Seestadt"]}],
    "lines": [
      {"name": "IR", "passengers": 600, "calls": [
        {"at": "Westheim", "today": 50},
        {"at": "Aarfeld", "run": 19, "stop": 1, "stretch": 3, "aboard": 20, "today": 12},
        {"at": "Seestadt", "run": 23}]},
      {"name": "S1", "passengers": 200, "calls": [
        {"at": "Birkegg", "today": 1},
        {"at": "Aarfeld", "run": 9, "stop": 1},
        {"at": "Lindach", "run": 11}]}],
    "connections": [
      {"at": "Aarfeld", "from": "IR", "to": "S1", "walk": 2, "passengers": 40},
      {"at": "Aarfeld", "from": "S1", "to": "IR", "walk": 2, "passengers": 50}]}
    `
  report = expect_report(input, "today-stays")
  expect report.shows(":12 IR to Seestadt stop stretched by 2 min")
  expect report.shows("In stretched stops 40 40")
}

test "no other rule gives way to a window" with scenarios {
  input = `
    {"single_tracks": [{"stations": ["Aarfeld", "Birkegg"], "margin": 1}],
    "double_tracks": [],
    "lines": [
      {"name": "Up", "passengers": 200, "calls": [
        {"at": "Aarfeld", "today": 50, "window": [50, 50]}, {"at": "Birkegg", "run": 15}]},
      {"name": "Down", "passengers": 100, "calls": [
        {"at": "Birkegg", "today": 4, "window": [55, 5]}, {"at": "Aarfeld", "run": 15}]}],
    "connections": []}
    `
  with_tool(() => {
    // One that missed a window would be out by a minute too.
    expect run_command("", input: input) == CommandResult {
      exit_code: 1,
      stderr: "connections: found no valid timetable. In the closest one:\n"
        + "  Up and Down conflict on single track Aarfeld - Birkegg\n",
    }
  })
}

test "a minute that the train can't make today is refused" with scenarios {
  input = `
    {"single_tracks": [
      {"stations": ["Aarfeld", "Birkegg"], "margin": 1},
      {"stations": ["Birkegg", "Oberwil"], "margin": 1}],
    "double_tracks": [],
    "lines": [
      {"name": "S1", "passengers": 200, "calls": [
        {"at": "Aarfeld", "today": 55},
        {"at": "Birkegg", "run": 9, "stop": 1, "stretch": 2, "aboard": 30, "today": 4},
        {"at": "Oberwil", "run": 8}]}],
    "connections": []}
    `
  with_tool(() => {
    expect run_command("", input: input) == CommandResult {
      exit_code: 2,
      stderr: "connections: S1 at Birkegg: today is :04, but the runs, stops and stretches only "
        + "allow :05 to :07\n",
    }
  })
}

test "a departure that moves is marked, even if its call has no today" with scenarios {
  input = `
    {"single_tracks": [
      {"stations": ["Aarfeld", "Birkegg"], "margin": 1},
      {"stations": ["Birkegg", "Oberwil"], "margin": 1}],
    "double_tracks": [{"stations": ["Westheim", "Aarfeld"]}],
    "lines": [
      {"name": "IR", "passengers": 600, "calls": [
        {"at": "Westheim", "today": 47}, {"at": "Aarfeld", "run": 19}]},
      {"name": "S1 up", "passengers": 200, "calls": [
        {"at": "Aarfeld", "today": 21},
        {"at": "Birkegg", "run": 9, "stop": 1},
        {"at": "Oberwil", "run": 8}]},
      {"name": "S1 down", "passengers": 180, "calls": [
        {"at": "Oberwil", "today": 45},
        {"at": "Birkegg", "run": 8, "stop": 1, "today": 54},
        {"at": "Aarfeld", "run": 9}]}],
    "connections": [{"at": "Aarfeld", "from": "IR", "to": "S1 up", "walk": 3, "passengers": 70}]}
    `
  report = expect_report(input, "marked-without-today")
  expect report.shows("Birkegg :19 S1 up to Oberwil was :31")
}

test "the wait at changes may rise, if that saves more in one of today's stretched stops"
    with scenarios {
  input = `
    {"single_tracks": [{"stations": ["Aarfeld", "Birkegg"], "margin": 1}],
    "double_tracks": [{"stations": ["Westheim", "Aarfeld", "Seestadt"]}],
    "lines": [
      {"name": "IR", "passengers": 600, "calls": [
        {"at": "Westheim", "today": 55, "window": [55, 55]},
        {"at": "Aarfeld", "run": 10, "stop": 1, "stretch": 4, "aboard": 300, "today": 9},
        {"at": "Seestadt", "run": 20}]},
      {"name": "S1", "passengers": 200, "calls": [
        {"at": "Birkegg", "today": 57, "window": [57, 57]}, {"at": "Aarfeld", "run": 9}]}],
    "connections": [{"at": "Aarfeld", "from": "S1", "to": "IR", "walk": 3, "passengers": 10}]}
    `
  report = expect_report(input, "longer-changes")
  expect report.shows("Changing trains 0 570")
  expect report.shows("In stretched stops 900 0")
}

test "a departure that moves may have a stretched stop too" with scenarios {
  input = `
    {"single_tracks": [
      {"stations": ["Aarfeld", "Birkegg"], "margin": 1},
      {"stations": ["Birkegg", "Oberwil"], "margin": 1}],
    "double_tracks": [{"stations": ["Westheim", "Aarfeld"]}],
    "lines": [
      {"name": "IR", "passengers": 600, "calls": [
        {"at": "Westheim", "today": 50}, {"at": "Aarfeld", "run": 19}]},
      {"name": "S1", "passengers": 200, "calls": [
        {"at": "Aarfeld", "today": 12, "window": [55, 5]},
        {"at": "Birkegg", "run": 9, "stop": 1, "stretch": 2, "aboard": 30,
          "today": 23, "window": [16, 25]},
        {"at": "Oberwil", "run": 8}]}],
    "connections": [{"at": "Aarfeld", "from": "IR", "to": "S1", "walk": 3, "passengers": 70}]}
    `
  report = expect_report(input, "moved-and-stretched")
  expect report.shows("was :23, stop stretched by 1 min")
}

test "the busiest line that runs today keeps its start, and a new line isn't marked"
    with scenarios {
  input = `
    {"single_tracks": [{"stations": ["Aarfeld", "Birkegg"], "margin": 1}],
    "double_tracks": [{"stations": ["Westheim", "Aarfeld", "Seestadt"]}],
    "lines": [
      {"name": "New", "passengers": 900, "calls": [
        {"at": "Aarfeld"}, {"at": "Seestadt", "run": 20}]},
      {"name": "IR", "passengers": 600, "calls": [
        {"at": "Westheim", "today": 40}, {"at": "Aarfeld", "run": 19}]},
      {"name": "S1", "passengers": 200, "calls": [
        {"at": "Birkegg", "today": 10}, {"at": "Aarfeld", "run": 9}]}],
    "connections": [
      {"at": "Aarfeld", "from": "IR", "to": "New", "walk": 3, "passengers": 20},
      {"at": "Aarfeld", "from": "S1", "to": "New", "walk": 2, "passengers": 50}]}
    `
  report = expect_report(input, "busiest-keeps-its-start")
  expect report.shows("Aarfeld :02 New to Seestadt")
  expect report.shows("Westheim :40 IR to Aarfeld")
}

test "lost output exits with 3" with scenarios {
  with_tool(() => {
    process = start_command("shuttle.json")
    process.close_output()
    expect process.wait_for_exit(1m) == 3
  })
}

test "--sweeps sets how long to search" with scenarios {
  with_tool(() => {
    expect run_command("--sweeps 50 shuttle.json")
      == CommandResult { stdout: saved_report("shuttle") }
    expect run_command("--sweeps 0 shuttle.json").exit_code == 2
  })
}

// A move of IR's one departure, or of S1's three, saves 120 passenger minutes.
const late_change = `
  {"double_tracks": [
    {"stations": ["Westheim", "Aarfeld", "Birkegg", "Oberwil", "Hochtal"]},
    {"stations": ["Aarfeld", "Lindach"]}],
  "lines": [
    {"name": "IR", "passengers": 600, "calls": [
      {"at": "Westheim", "today": 50}, {"at": "Aarfeld", "run": 19}]},
    {"name": "S1", "passengers": 200, "calls": [
      {"at": "Aarfeld", "today": 22},
      {"at": "Birkegg", "run": 9, "stop": 1},
      {"at": "Oberwil", "run": 8, "stop": 1},
      {"at": "Hochtal", "run": 6}]}],
  "connections": [{"at": "Aarfeld", "from": "IR", "to": "S1", "walk": 3, "passengers": 12}]}
  `

test "moves are free by default, and at a price of 0" with scenarios {
  report = expect_report(late_change, "free-moves", options: each("", "--move-cost 0"))
  expect report.shows("Aarfeld :12 S1 to Hochtal was :22")
  expect report.shows("Total 120 0")
}

test "--move-cost takes a whole number from 0 to a million" with scenarios {
  with_tool(() => {
    expect run_command("--move-cost 1000000", input: late_change).exit_code == 0
    for value in ["1000001", "-1", "1.5", "1e3", "ten", "99999999999999999999", ""] {
      outcome = run_command("--move-cost {value}", input: late_change)
      expect outcome.exit_code == 2 and outcome.stdout.is_empty()
      expect outcome.stderr.lines()[0].contains("--move-cost")
    }
  })
}

test "breaking even isn't enough, and moves are counted even if there are none" with scenarios {
  report = expect_report(late_change, "breaking-even", options: "--move-cost 120")
  expect report.shows("Departures moved: 0")
  expect report.shows("Total 120 120")
}

test "the busiest line is the one that moves, if it has fewer departures" with scenarios {
  report = expect_report(late_change, "busiest-moves", options: "--move-cost 119")
  expect report.shows("Westheim :00 IR to Aarfeld was :50")
  expect report.shows("Departures moved: 1")
}

test "a change that pays is made, and one that doesn't is left" with scenarios {
  input = `
    {"double_tracks": [
      {"stations": ["Westheim", "Aarfeld", "Birkegg", "Oberwil", "Hochtal"]},
      {"stations": ["Aarfeld", "Lindach"]}],
    "lines": [
      {"name": "IR", "passengers": 600, "calls": [
        {"at": "Westheim", "today": 0},
        {"at": "Aarfeld", "run": 19, "stop": 1},
        {"at": "Birkegg", "run": 7}]},
      {"name": "S1", "passengers": 200, "calls": [
        {"at": "Birkegg", "today": 44}, {"at": "Oberwil", "run": 8}]},
      {"name": "S3", "passengers": 100, "calls": [
        {"at": "Aarfeld", "today": 25}, {"at": "Lindach", "run": 11}]}],
    "connections": [
      {"at": "Birkegg", "from": "IR", "to": "S1", "walk": 2, "passengers": 20},
      {"at": "Aarfeld", "from": "IR", "to": "S3", "walk": 4, "passengers": 5}]}
    `
  report = expect_report(input, "one-change-pays", options: "--move-cost 50")
  expect report.shows(":29 S1 to Oberwil was :44")
  expect report.shows("Total 310 10")
}

// S1 leaves Oberwil two minutes too soon for IR's passengers.
const near_miss = `
  {"double_tracks": [
    {"stations": ["Westheim", "Aarfeld", "Birkegg", "Oberwil", "Hochtal"]},
    {"stations": ["Aarfeld", "Lindach"]}],
  "lines": [
    {"name": "IR", "passengers": 600, "calls": [
      {"at": "Westheim", "today": 0, "window": [0, 0]},
      {"at": "Aarfeld", "run": 19, "stop": 1},
      {"at": "Birkegg", "run": 7, "stop": 1},
      {"at": "Oberwil", "run": 6}]},
    {"name": "S1", "passengers": 200, "calls": [
      {"at": "Aarfeld", "today": 14},
      {"at": "Birkegg", "run": 9, "stop": 1},
      {"at": "Oberwil", "run": 10, "stop": 1, "stretch": 3, "aboard": 10},
      {"at": "Hochtal", "run": 6}]}],
  "connections": [{"at": "Oberwil", "from": "IR", "to": "S1", "walk": 3, "passengers": 15}]}
  `

test "at a high price, a stop is stretched so that fewer departures move" with scenarios {
  report = expect_report(near_miss, "high-price", options: "--move-cost 30")
  expect report.shows("was :35, stop stretched by 2 min")
  expect report.shows("Departures moved: 1")
}

test "at a low price, the whole line moves instead" with scenarios {
  report = expect_report(near_miss, "low-price", options: "--move-cost 5")
  expect report.shows("Aarfeld :16 S1 to Hochtal was :14")
  expect report.shows("Departures moved: 3")
}

test "a new line's departures are free, at any price" with scenarios {
  input = `
    {"double_tracks": [
      {"stations": ["Westheim", "Aarfeld", "Birkegg", "Oberwil", "Hochtal"]},
      {"stations": ["Aarfeld", "Lindach"]}],
    "lines": [
      {"name": "IR", "passengers": 600, "calls": [
        {"at": "Westheim", "today": 50}, {"at": "Aarfeld", "run": 19}]},
      {"name": "S2", "passengers": 300, "calls": [{"at": "Birkegg"}, {"at": "Oberwil", "run": 8}]},
      {"name": "S1", "passengers": 200, "calls": [{"at": "Aarfeld"}, {"at": "Birkegg", "run": 9}]}],
    "connections": [
      {"at": "Aarfeld", "from": "IR", "to": "S1", "walk": 3, "passengers": 30},
      {"at": "Birkegg", "from": "S1", "to": "S2", "walk": 2, "passengers": 10}]}
    `
  report = expect_report(input, "new-lines-are-free", options: "--move-cost 1000000")
  expect report.shows("Departures moved: 0")
  expect report.shows("Total 370 0")
}

test "a saving in one part of the network doesn't move another" with scenarios {
  input = `
    {"lines": [
      {"name": "S1", "passengers": 99, "calls": [{"at": "C", "today": 0}, {"at": "D", "run": 2}]},
      {"name": "S2", "passengers": 98, "calls": [
        {"at": "D", "today": 46},
        {"at": "C", "run": 3, "stop": 1, "stretch": 2, "aboard": 26, "today": 50},
        {"at": "B", "run": 5}]},
      {"name": "S3", "passengers": 97, "calls": [{"at": "C", "today": 39}, {"at": "D", "run": 4}]},
      {"name": "S4", "passengers": 95, "calls": [{"at": "B", "today": 56}, {"at": "C", "run": 3}]},
      {"name": "IC", "passengers": 5000, "calls": [
        {"at": "X", "today": 0}, {"at": "Y", "run": 10}]},
      {"name": "IR", "passengers": 4000, "calls": [
        {"at": "Y", "today": 30}, {"at": "Z", "run": 10}]}],
    "double_tracks": [{"stations": ["B", "C", "D"]}, {"stations": ["X", "Y", "Z"]}],
    "connections": [
      {"at": "B", "from": "S2", "to": "S4", "walk": 1, "passengers": 2},
      {"at": "D", "from": "S3", "to": "S2", "walk": 3, "passengers": 10},
      {"at": "C", "from": "S4", "to": "S1", "walk": 1, "passengers": 5},
      {"at": "Y", "from": "IC", "to": "IR", "walk": 2, "passengers": 3000}]}
    `
  report = expect_report(input, "one-part-moves")
  expect report.shows(":12 IR to Z was :30")
  expect report.shows("Connections unchanged: 3")
}

test "a departure in the middle of a line doesn't move for no saving" with scenarios {
  input = `
    {"lines": [
      {"name": "S1", "passengers": 100, "calls": [
        {"at": "A", "today": 0},
        {"at": "B", "run": 5, "stretch": 4, "aboard": 20, "today": 5},
        {"at": "C", "run": 5, "stretch": 4, "aboard": 20, "today": 11},
        {"at": "D", "run": 5, "stretch": 4, "aboard": 20, "today": 16},
        {"at": "E", "run": 5, "stretch": 2, "aboard": 30, "today": 23},
        {"at": "F", "run": 5}]},
      {"name": "IR", "passengers": 500, "calls": [
        {"at": "F", "today": 35}, {"at": "Z", "run": 9}]}],
    "double_tracks": [{"stations": ["A", "B", "C", "D", "E", "F", "Z"]}],
    "connections": [{"at": "F", "from": "S1", "to": "IR", "walk": 2, "passengers": 800}]}
    `
  report = expect_report(input, "middle-of-a-line", options: "--move-cost 20")
  expect report.shows("B :05 S1 to F")
  expect report.shows("Departures moved: 2")
}

// Y leaves a minute before X has cleared the track.
const clash = `
  {"single_tracks": [{"stations": ["A", "B"]}],
  "lines": [
    {"name": "X", "passengers": 200, "calls": [{"at": "A", "today": 0}, {"at": "B", "run": 10}]},
    {"name": "Y", "passengers": 100, "calls": [{"at": "B", "today": 9}, {"at": "A", "run": 10}]}]}
  `

test "a train that has to move goes no further than it must, at any price" with scenarios {
  report = expect_report(clash, "no-further", options: "--move-cost 1000000")
  expect report.shows("B :10 Y to A was :09")
}

test "it goes later, if earlier is just as far" with scenarios {
  input = clash.replace(`"run": 10`, `"run": 12`).replace(`"today": 9`, `"today": 0`)
  report = expect_report(input, "later-on-a-tie")
  expect report.shows("B :12 Y to A was :00")
}

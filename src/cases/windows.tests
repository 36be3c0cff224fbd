// Trains leave inside their windows.
import server/scenarios { run_command }
import ../main { expect_no_timetable, expect_report, with_tool }

with scenarios

test "trains leave in their windows, which the old module knows nothing of" {
  input = `
    {"single_tracks": [
      {"stations": ["Aarfeld", "Birkegg"], "margin": 1},
      {"stations": ["Birkegg", "Oberwil"], "margin": 1}],
    "double_tracks": [{"stations": ["Westheim", "Aarfeld", "Seestadt"]}],
    "lines": [
      {"name": "IR", "passengers": 600, "calls": [
        {"at": "Westheim", "window": [38, 38]}, {"at": "Aarfeld", "run": 19}]},
      {"name": "School", "passengers": 100, "calls": [
        {"at": "Aarfeld"},
        {"at": "Birkegg", "run": 9, "stop": 1, "stretch": 3, "aboard": 10, "window": [13, 20]},
        {"at": "Oberwil", "run": 8}]},
      {"name": "S2", "passengers": 50, "calls": [
        {"at": "Aarfeld", "window": [50, 1]}, {"at": "Seestadt", "run": 12}]}],
    "connections": [
      {"at": "Aarfeld", "from": "IR", "to": "School", "walk": 3, "passengers": 40},
      {"at": "Aarfeld", "from": "IR", "to": "S2", "walk": 2, "passengers": 30,
        "protected": true, "within": 10}]}
    `
  report = expect_report(input, "in-their-windows")
  expect report.shows("Westheim :38 IR")
  expect report.shows("Birkegg :13 School")
  expect report.shows(":59 S2")
}

test "a line can't run faster, or stand longer, to keep both of its windows" {
  input = `
    {"double_tracks": [{"stations": ["A", "B", "C"]}],
    "lines": [{"name": "S1", "passengers": 1, "calls": [
      {"at": "A", "window": [55, 55]},
      {"at": "B", "run": 9, "stop": 1, "stretch": 2, "aboard": 5, "window": [8, 4]},
      {"at": "C", "run": 8}]}]}
    `
  with_tool(() => {
    outcome = run_command("", input: input)
    expect outcome.exit_code == 1 and outcome.stdout.is_empty()
    expect outcome.stderr.contains("outside its window")
  })
}

test "no other rule gives way to a window" {
  input = `
    {"single_tracks": [{"stations": ["Aarfeld", "Birkegg"], "margin": 1}],
    "double_tracks": [],
    "lines": [
      {"name": "Up", "passengers": 200, "calls": [
        {"at": "Aarfeld", "today": 50, "window": [50, 50]}, {"at": "Birkegg", "run": 15}]},
      {"name": "Down", "passengers": 100, "calls": [
        {"at": "Birkegg", "today": 4, "window": [55, 5]}, {"at": "Aarfeld", "run": 15}]}],
    "connections": []}
    `

  // One that missed a window would be out by a minute too.
  expect_no_timetable(input, "Up and Down conflict on single track Aarfeld - Birkegg")
}

// Trains that go the same way over a single track keep their order.
import server/scenarios
import ../main { expect_no_timetable, expect_report }

with scenarios

// IR feeds two trains that go on over the same single track.
pub const junction = `
  {"single_tracks": [{"stations": ["Aarfeld", "Birkegg"]}],
  "double_tracks": [{"stations": ["Westheim", "Aarfeld"]}],
  "lines": [
    {"name": "IR", "passengers": 300, "calls": [{"at": "Westheim"}, {"at": "Aarfeld", "run": 10}]},
    {"name": "Slow", "passengers": 200, "calls": [{"at": "Aarfeld"}, {"at": "Birkegg", "run": 20}]},
    {"name": "Fast", "passengers": 100, "calls": [{"at": "Aarfeld"}, {"at": "Birkegg", "run": 5}]}],
  "connections": [
    {"at": "Aarfeld", "from": "IR", "to": "Slow", "walk": 2, "passengers": 50},
    {"at": "Aarfeld", "from": "IR", "to": "Fast", "walk": 7, "passengers": 10}]}
  `

test "a fast train waits, so as not to overtake a slow one on single track" {
  report = expect_report(junction, "fast-train-waits")
  expect report.shows(":12 Slow to Birkegg")
  expect report.shows(":28 Fast to Birkegg")
}

test "a fast train doesn't overtake a slow one across the top of the hour" {
  input = junction
    .replace(`"run": 10`, `"run": 53`)
    .replace(`2, "passengers": 50`, `2, "passengers": 10`)
    .replace(`7, "passengers": 10`, `7, "passengers": 50`)
  report = expect_report(input, "order-across-the-hour")
  expect report.shows(":00 Fast to Birkegg")
  expect report.shows(":01 Slow to Birkegg")
}

test "equally fast trains enter a minute apart, whatever the margin" {
  input = junction
    .replace(`"Birkegg"]`, `"Birkegg"], "margin": 3`)
    .replace(`"run": 20`, `"run": 10`)
    .replace(`"run": 5`, `"run": 10`)
    .replace(`7, "passengers": 10`, `2, "passengers": 10, "protected": true, "within": 59`)
  report = expect_report(input, "a-minute-apart")
  expect report.shows(":12 Slow to Birkegg")
  expect report.shows(":13 Fast to Birkegg")
}

test "if one train takes 59 minutes longer than another, there's no timetable" {
  expect_no_timetable(
    junction.replace(`"run": 20`, `"run": 64`),
    "Slow and Fast don't keep their order on single track Aarfeld - Birkegg",
  )
}

test "a train doesn't pass another that stands at a halt on single track" {
  input = `
    {"single_tracks": [{"stations": ["Aarfeld", "Ruti", "Birkegg"]}],
    "lines": [
      {"name": "S1", "passengers": 200, "calls": [
        {"at": "Aarfeld", "today": 0},
        {"at": "Ruti", "run": 2, "stop": 8},
        {"at": "Birkegg", "run": 2}]},
      {"name": "S2", "passengers": 100, "calls": [
        {"at": "Aarfeld", "today": 1}, {"at": "Ruti", "run": 2}, {"at": "Birkegg", "run": 10}]}]}
    `
  report = expect_report(input, "no-passing-at-a-halt")
  expect report.shows("Ruti :01 S2 to Birkegg was :03")
  expect report.shows(":10 S1 to Birkegg")
}

test "two trains don't leave a halt on single track in the same minute" {
  input = `
    {"single_tracks": [{"stations": ["Aarfeld", "Ruti", "Birkegg"]}],
    "lines": [
      {"name": "S1", "passengers": 200, "calls": [
        {"at": "Aarfeld", "window": [55, 55]},
        {"at": "Ruti", "run": 4, "stop": 3},
        {"at": "Birkegg", "run": 4}]},
      {"name": "S2", "passengers": 100, "calls": [
        {"at": "Aarfeld", "window": [57, 57]},
        {"at": "Ruti", "run": 4, "stop": 1},
        {"at": "Birkegg", "run": 6}]}]}
    `
  expect_no_timetable(
    input,
    "S1 and S2 don't keep their order on single track Aarfeld - Ruti - Birkegg",
  )
}

test "two trains may stand at a halt together, and one that skips it isn't checked there" {
  input = `
    {"single_tracks": [{"stations": ["Aarfeld", "Ruti", "Birkegg"]}],
    "lines": [
      {"name": "S1", "passengers": 200, "calls": [
        {"at": "Aarfeld", "today": 55},
        {"at": "Ruti", "run": 4, "stop": 3},
        {"at": "Birkegg", "run": 4}]},
      {"name": "S2", "passengers": 100, "calls": [
        {"at": "Aarfeld", "today": 56},
        {"at": "Ruti", "run": 4, "stop": 3},
        {"at": "Birkegg", "run": 4}]},
      {"name": "RE", "passengers": 300, "calls": [
        {"at": "Aarfeld", "today": 57}, {"at": "Birkegg", "run": 11}]}]}
    `
  report = expect_report(input, "together-at-a-halt")
  expect report.shows(":57 RE to Birkegg")
  expect report.shows("Ruti :02 S1 to Birkegg")
  expect report.shows(":03 S2 to Birkegg")
}

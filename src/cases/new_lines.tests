// New lines are added to today's timetable.
import server/scenarios
import ../main { expect_report }

with scenarios

// With today's trains held, New can only wait for S1. Moving S1 saves 80 passenger minutes.
const two_feeders = `
  {"double_tracks": [
    {"stations": ["Westheim", "Aarfeld", "Seestadt"]}, {"stations": ["Aarfeld", "Birkegg"]}],
  "lines": [
    {"name": "IR", "passengers": 600, "calls": [
      {"at": "Westheim", "today": 40}, {"at": "Aarfeld", "run": 19}]},
    {"name": "S1", "passengers": 200, "calls": [
      {"at": "Birkegg", "today": 55}, {"at": "Aarfeld", "run": 9}]},
    {"name": "New", "passengers": 100, "calls": [
      {"at": "Aarfeld"}, {"at": "Seestadt", "run": 20}]}],
  "connections": [
    {"at": "Aarfeld", "from": "IR", "to": "New", "walk": 3, "passengers": 20},
    {"at": "Aarfeld", "from": "S1", "to": "New", "walk": 2, "passengers": 50}]}
  `

test "one of today's trains moves for a new line, if that saves more than its price" {
  report = expect_report(two_feeders, "new-line-pays", options: "--move-cost 79")
  expect report.shows("Birkegg :51 S1 to Aarfeld was :55")
}

test "none of today's trains moves for a new line, if that only breaks even" {
  report = expect_report(two_feeders, "new-line-breaks-even", options: "--move-cost 80")
  expect report.shows("Departures moved: 0")
}

test "a new line is planned even if one of today's trains is outside its window" {
  input = `
    {"single_tracks": [{"stations": ["Aarfeld", "Birkegg"], "margin": 1}],
    "double_tracks": [{"stations": ["Westheim", "Aarfeld"]}],
    "lines": [
      {"name": "IR", "passengers": 600, "calls": [
        {"at": "Westheim", "today": 40, "window": [45, 45]}, {"at": "Aarfeld", "run": 19}]},
      {"name": "S1", "passengers": 200, "calls": [
        {"at": "Birkegg", "today": 20}, {"at": "Aarfeld", "run": 9}]},
      {"name": "New", "passengers": 100, "calls": [
        {"at": "Aarfeld"}, {"at": "Birkegg", "run": 9}]}],
    "connections": [{"at": "Aarfeld", "from": "IR", "to": "New", "walk": 3, "passengers": 20}]}
    `
  report = expect_report(input, "new-line-and-missed-window", options: "--move-cost 50")
  expect report.shows("Westheim :45 IR to Aarfeld was :40")
  expect report.shows("Departures moved: 1")
}

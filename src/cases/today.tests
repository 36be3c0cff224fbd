// The command starts from today's minutes, and marks the departures that move.
import server/scenarios
import ../main { expect_report }

with scenarios

test "today's timetable stays if none is better, and its stretched stop counts" {
  input = `
    {"single_tracks": [
      {"stations": ["Aarfeld", "Birkegg"], "margin": 1},
      {"stations": ["Aarfeld", "Lindach"], "margin": 1}],
    "double_tracks": [{"stations": ["Westheim", "Aarfeld", "Seestadt"]}],
    "lines": [
      {"name": "IR", "passengers": 600, "calls": [
        {"at": "Westheim", "today": 50},
        {"at": "Aarfeld", "run": 19, "stop": 1, "stretch": 3, "aboard": 20, "today": 12},
        {"at": "Seestadt", "run": 23}]},
      {"name": "S1", "passengers": 200, "calls": [
        {"at": "Birkegg", "today": 1},
        {"at": "Aarfeld", "run": 9, "stop": 1},
        {"at": "Lindach", "run": 11}]}],
    "connections": [
      {"at": "Aarfeld", "from": "IR", "to": "S1", "walk": 2, "passengers": 40},
      {"at": "Aarfeld", "from": "S1", "to": "IR", "walk": 2, "passengers": 50}]}
    `
  report = expect_report(input, "today-stays")
  expect report.shows(":12 IR to Seestadt stop stretched by 2 min")
  expect report.shows("In stretched stops 40 40")
}

test "a departure that moves is marked, even if its call has no today" {
  input = `
    {"single_tracks": [
      {"stations": ["Aarfeld", "Birkegg"], "margin": 1},
      {"stations": ["Birkegg", "Oberwil"], "margin": 1}],
    "double_tracks": [{"stations": ["Westheim", "Aarfeld"]}],
    "lines": [
      {"name": "IR", "passengers": 600, "calls": [
        {"at": "Westheim", "today": 47}, {"at": "Aarfeld", "run": 19}]},
      {"name": "S1 up", "passengers": 200, "calls": [
        {"at": "Aarfeld", "today": 21},
        {"at": "Birkegg", "run": 9, "stop": 1},
        {"at": "Oberwil", "run": 8}]},
      {"name": "S1 down", "passengers": 180, "calls": [
        {"at": "Oberwil", "today": 45},
        {"at": "Birkegg", "run": 8, "stop": 1, "today": 54},
        {"at": "Aarfeld", "run": 9}]}],
    "connections": [{"at": "Aarfeld", "from": "IR", "to": "S1 up", "walk": 3, "passengers": 70}]}
    `
  report = expect_report(input, "marked-without-today")
  expect report.shows("Birkegg :19 S1 up to Oberwil was :31")
}

test "a departure that moves may have a stretched stop too" {
  input = `
    {"single_tracks": [
      {"stations": ["Aarfeld", "Birkegg"], "margin": 1},
      {"stations": ["Birkegg", "Oberwil"], "margin": 1}],
    "double_tracks": [{"stations": ["Westheim", "Aarfeld"]}],
    "lines": [
      {"name": "IR", "passengers": 600, "calls": [
        {"at": "Westheim", "today": 50}, {"at": "Aarfeld", "run": 19}]},
      {"name": "S1", "passengers": 200, "calls": [
        {"at": "Aarfeld", "today": 12, "window": [55, 5]},
        {"at": "Birkegg", "run": 9, "stop": 1, "stretch": 2, "aboard": 30,
          "today": 23, "window": [16, 25]},
        {"at": "Oberwil", "run": 8}]}],
    "connections": [{"at": "Aarfeld", "from": "IR", "to": "S1", "walk": 3, "passengers": 70}]}
    `
  report = expect_report(input, "moved-and-stretched")
  expect report.shows("was :23, stop stretched by 1 min")
}

test "the wait at changes may rise, if that saves more in one of today's stretched stops" {
  input = `
    {"single_tracks": [{"stations": ["Aarfeld", "Birkegg"], "margin": 1}],
    "double_tracks": [{"stations": ["Westheim", "Aarfeld", "Seestadt"]}],
    "lines": [
      {"name": "IR", "passengers": 600, "calls": [
        {"at": "Westheim", "today": 55, "window": [55, 55]},
        {"at": "Aarfeld", "run": 10, "stop": 1, "stretch": 4, "aboard": 300, "today": 9},
        {"at": "Seestadt", "run": 20}]},
      {"name": "S1", "passengers": 200, "calls": [
        {"at": "Birkegg", "today": 57, "window": [57, 57]}, {"at": "Aarfeld", "run": 9}]}],
    "connections": [{"at": "Aarfeld", "from": "S1", "to": "IR", "walk": 3, "passengers": 10}]}
    `
  report = expect_report(input, "longer-changes")
  expect report.shows("Changing trains 0 570")
  expect report.shows("In stretched stops 900 0")
}

test "the busiest line that runs today keeps its start, and a new line isn't marked" {
  input = `
    {"single_tracks": [{"stations": ["Aarfeld", "Birkegg"], "margin": 1}],
    "double_tracks": [{"stations": ["Westheim", "Aarfeld", "Seestadt"]}],
    "lines": [
      {"name": "New", "passengers": 900, "calls": [
        {"at": "Aarfeld"}, {"at": "Seestadt", "run": 20}]},
      {"name": "IR", "passengers": 600, "calls": [
        {"at": "Westheim", "today": 40}, {"at": "Aarfeld", "run": 19}]},
      {"name": "S1", "passengers": 200, "calls": [
        {"at": "Birkegg", "today": 10}, {"at": "Aarfeld", "run": 9}]}],
    "connections": [
      {"at": "Aarfeld", "from": "IR", "to": "New", "walk": 3, "passengers": 20},
      {"at": "Aarfeld", "from": "S1", "to": "New", "walk": 2, "passengers": 50}]}
    `
  report = expect_report(input, "busiest-keeps-its-start")
  expect report.shows("Aarfeld :02 New to Seestadt")
  expect report.shows("Westheim :40 IR to Aarfeld")
}

test "a timetable of today's with every kind of fault is mended, and its faults are listed" {
  input = `
    {"single_tracks": [{"stations": ["Aarfeld", "Birkegg"], "margin": 1}],
    "lines": [
      {"name": "Slow", "passengers": 300, "calls": [
        {"at": "Aarfeld", "today": 50}, {"at": "Birkegg", "run": 20}]},
      {"name": "Fast", "passengers": 200, "calls": [
        {"at": "Aarfeld", "today": 55, "window": [40, 49]}, {"at": "Birkegg", "run": 8}]},
      {"name": "Back", "passengers": 100, "calls": [
        {"at": "Birkegg", "today": 9}, {"at": "Aarfeld", "run": 10}]}],
    "connections": [
      {"at": "Birkegg", "from": "Slow", "to": "Back", "walk": 3, "passengers": 10,
        "protected": true, "within": 8},
      {"at": "Birkegg", "from": "Fast", "to": "Back", "walk": 2, "passengers": 4}]}
    `
  report = expect_report(input, "every-fault")
  expect report.shows("The old timetable isn't valid,")
}

test "a protected connection with no passengers keeps time to turn a train" {
  input = `
    {"single_tracks": [{"stations": ["Aarfeld", "Birkegg"]}],
    "lines": [
      {"name": "Up", "passengers": 200, "calls": [
        {"at": "Aarfeld", "today": 45}, {"at": "Birkegg", "run": 10}]},
      {"name": "Down", "passengers": 100, "calls": [
        {"at": "Birkegg", "today": 55}, {"at": "Aarfeld", "run": 10}]}],
    "connections": [
      {"at": "Birkegg", "from": "Up", "to": "Down", "walk": 6, "passengers": 0,
        "protected": true, "within": 59}]}
    `
  report = expect_report(input, "time-to-turn")
  expect report.shows("Birkegg :01 Down to Aarfeld was :55")
}

// No departure moves for nothing, or further than it has to.
import server/scenarios
import ../main { expect_report }

with scenarios

test "a saving in one part of the network doesn't move another" {
  input = `
    {"lines": [
      {"name": "S1", "passengers": 99, "calls": [{"at": "C", "today": 0}, {"at": "D", "run": 2}]},
      {"name": "S2", "passengers": 98, "calls": [
        {"at": "D", "today": 46},
        {"at": "C", "run": 3, "stop": 1, "stretch": 2, "aboard": 26, "today": 50},
        {"at": "B", "run": 5}]},
      {"name": "S3", "passengers": 97, "calls": [{"at": "C", "today": 39}, {"at": "D", "run": 4}]},
      {"name": "S4", "passengers": 95, "calls": [{"at": "B", "today": 56}, {"at": "C", "run": 3}]},
      {"name": "IC", "passengers": 5000, "calls": [
        {"at": "X", "today": 0}, {"at": "Y", "run": 10}]},
      {"name": "IR", "passengers": 4000, "calls": [
        {"at": "Y", "today": 30}, {"at": "Z", "run": 10}]}],
    "double_tracks": [{"stations": ["B", "C", "D"]}, {"stations": ["X", "Y", "Z"]}],
    "connections": [
      {"at": "B", "from": "S2", "to": "S4", "walk": 1, "passengers": 2},
      {"at": "D", "from": "S3", "to": "S2", "walk": 3, "passengers": 10},
      {"at": "C", "from": "S4", "to": "S1", "walk": 1, "passengers": 5},
      {"at": "Y", "from": "IC", "to": "IR", "walk": 2, "passengers": 3000}]}
    `
  report = expect_report(input, "one-part-moves")
  expect report.shows(":12 IR to Z was :30")
  expect report.shows("Connections unchanged: 3")
}

test "a departure in the middle of a line doesn't move for no saving" {
  input = `
    {"lines": [
      {"name": "S1", "passengers": 100, "calls": [
        {"at": "A", "today": 0},
        {"at": "B", "run": 5, "stretch": 4, "aboard": 20, "today": 5},
        {"at": "C", "run": 5, "stretch": 4, "aboard": 20, "today": 11},
        {"at": "D", "run": 5, "stretch": 4, "aboard": 20, "today": 16},
        {"at": "E", "run": 5, "stretch": 2, "aboard": 30, "today": 23},
        {"at": "F", "run": 5}]},
      {"name": "IR", "passengers": 500, "calls": [
        {"at": "F", "today": 35}, {"at": "Z", "run": 9}]}],
    "double_tracks": [{"stations": ["A", "B", "C", "D", "E", "F", "Z"]}],
    "connections": [{"at": "F", "from": "S1", "to": "IR", "walk": 2, "passengers": 800}]}
    `
  report = expect_report(input, "middle-of-a-line", options: "--move-cost 20")
  expect report.shows("B :05 S1 to F")
  expect report.shows("Departures moved: 2")
}

// Y leaves a minute before X has cleared the track.
const clash = `
  {"single_tracks": [{"stations": ["A", "B"]}],
  "lines": [
    {"name": "X", "passengers": 200, "calls": [{"at": "A", "today": 0}, {"at": "B", "run": 10}]},
    {"name": "Y", "passengers": 100, "calls": [{"at": "B", "today": 9}, {"at": "A", "run": 10}]}]}
  `

test "a train that has to move goes no further than it must, at any price" {
  report = expect_report(clash, "no-further", options: "--move-cost 1000000")
  expect report.shows("B :10 Y to A was :09")
}

test "a train that has to move goes later, if earlier is just as far" {
  input = clash.replace(`"run": 10`, `"run": 12`).replace(`"today": 9`, `"today": 0`)
  report = expect_report(input, "later-on-a-tie")
  expect report.shows("B :12 Y to A was :00")
}

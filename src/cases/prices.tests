// --move-cost puts a price on each departure that moves.
import server/scenarios { run_command }
import ../main { expect_report, with_tool }

with scenarios

// A move of IR's one departure, or of S1's three, saves 120 passenger minutes.
const late_change = `
  {"double_tracks": [
    {"stations": ["Westheim", "Aarfeld", "Birkegg", "Oberwil", "Hochtal"]},
    {"stations": ["Aarfeld", "Lindach"]}],
  "lines": [
    {"name": "IR", "passengers": 600, "calls": [
      {"at": "Westheim", "today": 50}, {"at": "Aarfeld", "run": 19}]},
    {"name": "S1", "passengers": 200, "calls": [
      {"at": "Aarfeld", "today": 22},
      {"at": "Birkegg", "run": 9, "stop": 1},
      {"at": "Oberwil", "run": 8, "stop": 1},
      {"at": "Hochtal", "run": 6}]}],
  "connections": [{"at": "Aarfeld", "from": "IR", "to": "S1", "walk": 3, "passengers": 12}]}
  `

test "moves are free by default, and at a price of 0" {
  report = expect_report(late_change, "free-moves", options: each("", "--move-cost 0"))
  expect report.shows("Aarfeld :12 S1 to Hochtal was :22")
  expect report.shows("Total 120 0")
}

test "--move-cost takes a whole number from 0 to a million" {
  with_tool(() => {
    expect run_command("--move-cost 1000000", input: late_change).exit_code == 0
    for value in ["1000001", "-1", "1.5", "1e3", "ten", "99999999999999999999", ""] {
      outcome = run_command("--move-cost {value}", input: late_change)
      expect outcome.exit_code == 2 and outcome.stdout.is_empty()
      expect outcome.stderr.lines()[0].contains("--move-cost")
    }
  })
}

test "a move that only breaks even isn't made, and a count of 0 moves is printed" {
  report = expect_report(late_change, "breaking-even", options: "--move-cost 120")
  expect report.shows("Departures moved: 0")
  expect report.shows("Total 120 120")
}

test "with a price, the busiest line is the one that moves, if it has fewer departures" {
  report = expect_report(late_change, "busiest-moves", options: "--move-cost 119")
  expect report.shows("Westheim :00 IR to Aarfeld was :50")
  expect report.shows("Departures moved: 1")
}

test "a change that pays is made, and one that doesn't is left" {
  input = `
    {"double_tracks": [
      {"stations": ["Westheim", "Aarfeld", "Birkegg", "Oberwil", "Hochtal"]},
      {"stations": ["Aarfeld", "Lindach"]}],
    "lines": [
      {"name": "IR", "passengers": 600, "calls": [
        {"at": "Westheim", "today": 0},
        {"at": "Aarfeld", "run": 19, "stop": 1},
        {"at": "Birkegg", "run": 7}]},
      {"name": "S1", "passengers": 200, "calls": [
        {"at": "Birkegg", "today": 44}, {"at": "Oberwil", "run": 8}]},
      {"name": "S3", "passengers": 100, "calls": [
        {"at": "Aarfeld", "today": 25}, {"at": "Lindach", "run": 11}]}],
    "connections": [
      {"at": "Birkegg", "from": "IR", "to": "S1", "walk": 2, "passengers": 20},
      {"at": "Aarfeld", "from": "IR", "to": "S3", "walk": 4, "passengers": 5}]}
    `
  report = expect_report(input, "one-change-pays", options: "--move-cost 50")
  expect report.shows(":29 S1 to Oberwil was :44")
  expect report.shows("Total 310 10")
}

// S1 leaves Oberwil two minutes too soon for IR's passengers.
const near_miss = `
  {"double_tracks": [
    {"stations": ["Westheim", "Aarfeld", "Birkegg", "Oberwil", "Hochtal"]},
    {"stations": ["Aarfeld", "Lindach"]}],
  "lines": [
    {"name": "IR", "passengers": 600, "calls": [
      {"at": "Westheim", "today": 0, "window": [0, 0]},
      {"at": "Aarfeld", "run": 19, "stop": 1},
      {"at": "Birkegg", "run": 7, "stop": 1},
      {"at": "Oberwil", "run": 6}]},
    {"name": "S1", "passengers": 200, "calls": [
      {"at": "Aarfeld", "today": 14},
      {"at": "Birkegg", "run": 9, "stop": 1},
      {"at": "Oberwil", "run": 10, "stop": 1, "stretch": 3, "aboard": 10},
      {"at": "Hochtal", "run": 6}]}],
  "connections": [{"at": "Oberwil", "from": "IR", "to": "S1", "walk": 3, "passengers": 15}]}
  `

test "at a high price, a stop is stretched so that fewer departures move" {
  report = expect_report(near_miss, "high-price", options: "--move-cost 30")
  expect report.shows("was :35, stop stretched by 2 min")
  expect report.shows("Departures moved: 1")
}

test "at a low price, a whole line moves so that no stop is stretched" {
  report = expect_report(near_miss, "low-price", options: "--move-cost 5")
  expect report.shows("Aarfeld :16 S1 to Hochtal was :14")
  expect report.shows("Departures moved: 3")
}

test "a new line's departures are free, at any price" {
  input = `
    {"double_tracks": [
      {"stations": ["Westheim", "Aarfeld", "Birkegg", "Oberwil", "Hochtal"]},
      {"stations": ["Aarfeld", "Lindach"]}],
    "lines": [
      {"name": "IR", "passengers": 600, "calls": [
        {"at": "Westheim", "today": 50}, {"at": "Aarfeld", "run": 19}]},
      {"name": "S2", "passengers": 300, "calls": [{"at": "Birkegg"}, {"at": "Oberwil", "run": 8}]},
      {"name": "S1", "passengers": 200, "calls": [{"at": "Aarfeld"}, {"at": "Birkegg", "run": 9}]}],
    "connections": [
      {"at": "Aarfeld", "from": "IR", "to": "S1", "walk": 3, "passengers": 30},
      {"at": "Birkegg", "from": "S1", "to": "S2", "walk": 2, "passengers": 10}]}
    `
  report = expect_report(input, "new-lines-are-free", options: "--move-cost 1000000")
  expect report.shows("Departures moved: 0")
  expect report.shows("Total 370 0")
}

// Files that the command refuses, and the fair ones that are most like them.
import server/scenarios
import ../main { expect_refusal, expect_report, shuttle }
import ./order { junction }

with scenarios

test "a train that would cross a single track unseen is refused" {
  input = `
    {"double_tracks": [{"stations": ["A", "B", "C", "D"]}],
    "single_tracks": [{"stations": ["B", "C"]}],
    "lines": [
      {"name": "Express", "passengers": 9, "calls": [{"at": "A"}, {"at": "D", "run": 50}]},
      {"name": "Local", "passengers": 2, "calls": [{"at": "C"}, {"at": "B", "run": 40}]}]}
    `
  expect_refusal(
    input,
    "Express may use single track B - C on its way from A to D, "
      + "so it has to list the stations that it passes",
  )
}

test "a halt that's left off a single track's list is refused" {
  input = `
    {"double_tracks": [{"stations": ["A", "B", "Halt", "C", "D"]}],
    "single_tracks": [{"stations": ["B", "C"]}],
    "lines": [
      {"name": "Express", "passengers": 9, "calls": [{"at": "B"}, {"at": "C", "run": 20}]},
      {"name": "Local", "passengers": 2, "calls": [
        {"at": "C"}, {"at": "Halt", "run": 12}, {"at": "B", "run": 12}]}]}
    `
  expect_refusal(
    input,
    "single track B - C and double track A - B - Halt - C - D differ "
      + "between B and C, so correct the list, or split the double track there if it goes "
      + "another way",
  )
}

// The single track has an a and two separate dots, where the rest of the file has an ä.
test "a station that's spelled in two ways that look the same is refused" {
  input = shuttle.replace(
    `"single_tracks": [{"stations": ["Zäziwil", "Bowil"]}],`,
    `"single_tracks": [{"stations": ["Za\u0308ziwil", "Bowil"]}],`
      + `"double_tracks": [{"stations": ["Bern", "Zäziwil", "Bowil", "Langnau"]}],`,
  )
  expect_refusal(
    input.replace("10", "40").replace(`true, "within": 5`, "false"),
    "stations \"Za\u{308}ziwil\" and \"Zäziwil\" differ only in case, "
      + "in spacing or invisibly. Copy one spelling over the other",
  )
}

test "a single track that no train runs over is refused, as when an end is misspelled" {
  input = `
    {"single_tracks": [{"stations": ["Birkegg", "Muhlau"]}],
    "double_tracks": [{"stations": ["Aarfeld", "Birkegg", "Mühlau", "Seestadt"]}],
    "lines": [
      {"name": "Up", "passengers": 200, "calls": [{"at": "Aarfeld"},
        {"at": "Birkegg", "run": 5}, {"at": "Mühlau", "run": 20}, {"at": "Seestadt", "run": 5}]},
      {"name": "Down", "passengers": 100, "calls": [{"at": "Seestadt"},
        {"at": "Mühlau", "run": 5}, {"at": "Birkegg", "run": 20}, {"at": "Aarfeld", "run": 5}]}],
    "connections": []}
    `
  expect_refusal(
    input,
    "no train runs over single track Birkegg - Muhlau, so check the "
      + "spelling of its stations, or remove it",
  )
}

test "a halt that the double track spells another way is refused" {
  input = `
    {"single_tracks": [{"stations": ["Birkegg", "Ruti", "Oberwil"]}],
    "double_tracks": [{"stations": ["Birkegg", "Rüti", "Oberwil"]}],
    "lines": [
      {"name": "Local", "passengers": 200, "calls": [
        {"at": "Birkegg"}, {"at": "Rüti", "run": 10}, {"at": "Oberwil", "run": 10}]},
      {"name": "Express", "passengers": 100, "calls": [
        {"at": "Oberwil"}, {"at": "Birkegg", "run": 15}]}],
    "connections": []}
    `
  expect_refusal(
    input,
    "single track Birkegg - Ruti - Oberwil and double track "
      + "Birkegg - Rüti - Oberwil differ between Birkegg and Oberwil, so correct the list, or "
      + "split the double track there if it goes another way",
  )
}

test "a second route that's listed in two parts is double track" {
  input = `
    {"single_tracks": [{"stations": ["Aarfeld", "Mühlau", "Birkegg"]}],
    "double_tracks": [
      {"stations": ["Westheim", "Aarfeld", "Rüti"]}, {"stations": ["Rüti", "Birkegg"]}],
    "lines": [
      {"name": "IR", "passengers": 300, "calls": [
        {"at": "Westheim"}, {"at": "Aarfeld", "run": 10}]},
      {"name": "Slow", "passengers": 200, "calls": [
        {"at": "Aarfeld"}, {"at": "Rüti", "run": 10}, {"at": "Birkegg", "run": 10}]},
      {"name": "Fast", "passengers": 100, "calls": [
        {"at": "Aarfeld"}, {"at": "Rüti", "run": 2}, {"at": "Birkegg", "run": 3}]},
      {"name": "Local", "passengers": 50, "calls": [
        {"at": "Aarfeld"}, {"at": "Mühlau", "run": 4}, {"at": "Birkegg", "run": 4}]}],
    "connections": [
      {"at": "Aarfeld", "from": "IR", "to": "Slow", "walk": 2, "passengers": 50},
      {"at": "Aarfeld", "from": "IR", "to": "Fast", "walk": 3, "passengers": 10},
      {"at": "Aarfeld", "from": "IR", "to": "Local", "walk": 2, "passengers": 20}]}
    `
  report = expect_report(input, "second-route")
  expect report.shows(":12 Slow to Birkegg")
  expect report.shows(":12 Local to Birkegg")
  expect report.shows(":13 Fast to Birkegg")
}

test "a protected connection has to say how long it may take" {
  input = junction.replace(`2, "passengers": 50`, `8, "passengers": 50, "protected": true`)
  expect_refusal(
    input,
    "connection from IR to Slow at Aarfeld: protected needs within, the "
      + "longest time from arrival to departure. Write 59 to allow any wait",
  )
}

test "a minute that the train can't make today is refused" {
  input = `
    {"single_tracks": [
      {"stations": ["Aarfeld", "Birkegg"], "margin": 1},
      {"stations": ["Birkegg", "Oberwil"], "margin": 1}],
    "double_tracks": [],
    "lines": [
      {"name": "S1", "passengers": 200, "calls": [
        {"at": "Aarfeld", "today": 55},
        {"at": "Birkegg", "run": 9, "stop": 1, "stretch": 2, "aboard": 30, "today": 4},
        {"at": "Oberwil", "run": 8}]}],
    "connections": []}
    `
  expect_refusal(
    input,
    "S1 at Birkegg: today is :04, but the runs, stops and stretches only allow :05 to :07",
  )
}

// Its double tracks leave out the single track from C to D.
const ring = `
  {"single_tracks": [{"stations": ["C", "D"]}],
  "double_tracks": [{"stations": ["A", "B", "C"]}, {"stations": ["D", "A"]}],
  "lines": [{"name": "Ring", "passengers": 100, "calls": [
    {"at": "A", "today": 50},
    {"at": "B", "run": 5, "stop": 1},
    {"at": "C", "run": 5, "stop": 1},
    {"at": "D", "run": 5, "stop": 1},
    {"at": "A", "run": 5}]}]}
  `

test "a ring is accepted if its double tracks leave out its single track" {
  report = expect_report(ring, "ring")
  expect report.shows("C :02 Ring to A")
}

test "a ring that's listed whole over its single track can be refused" {
  expect_refusal(
    ring.replace(`"C"]}, {"stations": ["D"`, `"C", "D"`),
    "Ring may use single track C - D on its way from A to B, "
      + "so it has to list the stations that it passes",
  )
}

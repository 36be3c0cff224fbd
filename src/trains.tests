import ./network_file

test "a train stands as long as it's asked to, unless the stop can't stretch that far" {
  network = network_file.parse(`
    {"double_tracks": [{"stations": ["A", "B", "C"]}],
    "lines": [{"name": "S1", "passengers": 1, "calls": [
      {"at": "A"},
      {"at": "B", "run": 5, "stop": 1, "stretch": 2, "aboard": 9},
      {"at": "C", "run": 4}]}]}
    `)
  train = drive(network.calls, 58, (at, ready) => [58, 66][at] - ready) else panic("B may take 2")
  expect train.map(time => (time.arrival, time.departure)) == [(58, 58), (63, 66), (70, 70)]
  expect drive(network.calls, 58, (at, ready) => [58, 67][at] - ready) is none
}

import ./network_file

test "each leg that a tie depends on has one link to it" {
  // Local's legs are 0 to 2, Semi's are 4 and 5, and Back's is 7.
  network = network_file.parse(`
    {"single_tracks": [{"stations": ["A", "H1", "H2", "B"]}],
    "lines": [
      {"name": "Local", "passengers": 1, "calls": [
        {"at": "A"}, {"at": "H1", "run": 2}, {"at": "H2", "run": 2}, {"at": "B", "run": 2}]},
      {"name": "Semi", "passengers": 1, "calls": [
        {"at": "A"}, {"at": "H1", "run": 2}, {"at": "B", "run": 3}]},
      {"name": "Back", "passengers": 1, "calls": [
        {"at": "B", "window": [0, 9]}, {"at": "A", "run": 4}]}],
    "connections": [{"at": "B", "from": "Semi", "to": "Back", "walk": 1, "passengers": 1}]}
    `)
  ties = all_of(network)
  expect ties is [:connection(_), :opposing(..), :opposing(..), :following(..), :window(..)]

  links = links_by_leg(ties, network).map(own => own.map(link => (link.tie, link.other)))
  expect links[1] == [(3, 4)]
  expect links[5] == [(0, 7), (2, 7), (3, 0)]
  expect links[7] == [(0, 5), (1, 2), (2, 5), (4, 7)]
}

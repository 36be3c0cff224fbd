// Takes out the changes that a random search leaves behind, and that gain nothing.
import graph { UnionFind }
import ./draft { Draft, Segment }
import ./network { Line, Network }
import ./timetable { Times }

pub fn tidied(network: Network, found: [Times], old_times: [Times]) -> List<Times> {
  var draft = Draft(network, found, 1.0)
  realign(edit draft, old_times)
  draft.times
}

// Lines that are tied to each other can go around the hour together at no cost, so the busiest of
// them gets its old start back.
fn realign(edit draft: Draft, old_times: [Times]) {
  for _, lines in tied_lines(draft) {
    busiest = lines.min_by(line => -line.passengers) else panic("no part is empty")
    minutes = old_times[busiest.first].departure - draft.times[busiest.first].departure
    draft.shift(lines.map(line => Segment { from: line.first, to: line.last }), minutes)
  }
}

// The parts of the network that have no tie between them.
fn tied_lines(draft: Draft) -> Map<Int, List<Line>> {
  calls = draft.network.calls
  var sets = UnionFind(), parts = Map<Int, List<Line>>()
  for leg, links in draft.links {
    for link in links { _ = sets.union(calls[leg].line, calls[link.other].line) }
  }

  for id, line in draft.network.lines { parts.get_or_insert(sets.find(id), []).push(line) }
  parts
}

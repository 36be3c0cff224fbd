// The parts of a network that connections and single tracks tie together. No rule and no cost
// reaches from one part to another, so each is judged alone.
import graph { UnionFind }
import ./draft { Draft }
import ./moves { MoveCost }
import ./network { Line, Network }
import ./scoring { Score }
import ./timetable { Times }

// Splits these lines into sets that have no tie between them.
pub fn among(draft: Draft, lines: [Line]) -> List<List<Line>> {
  calls = draft.network.calls
  wanted = Set.of(lines.map(line => calls[line.first].line))
  var sets = UnionFind(), parts = Map<Int, List<Line>>()
  for line in lines {
    for links in draft.links[line.first..line.last] {
      for link in links {
        other = calls[link.other].line
        if wanted.has(other) { _ = sets.union(calls[line.first].line, other) }
      }
    }
  }

  for line in lines {
    parts.get_or_insert(sets.find(calls[line.first].line), []).push(line)
  }

  parts.values()
}

// Gives each part its times from the timetable that's best for it, and the first on a tie.
pub fn best_of(
  network: Network,
  timetables: [List<Times>],
  old_times: [Times],
  move_cost: MoveCost,
) -> List<Times> {
  var draft = Draft(network, timetables[0], old_times, move_cost)
  for part in among(draft, network.lines) {
    scores = timetables.map(times => {
      draft.retime(part, times)
      Score.of_lines(draft, part)
    })

    draft.retime(part, timetables[scores.find_min_by(score => score) else panic("there's a first")])
  }

  draft.times
}

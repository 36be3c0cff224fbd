// Judges a draft, so that the search can tell which of two is better.
import ./draft { Draft }
import ./network { Line }
import ./ties { Tie }
import ./timetable { Times }

// Lower is better, and any valid draft beats any broken one. The broken minutes include those
// outside windows, and the cost includes the moves' price, so each of those only breaks a tie.
pub data Score { broken_minutes: Int = 0, outside_windows: Int = 0, cost: Int = 0, moved: Int = 0 }

pub Score is Ordered

pub fn Score.of(draft: Draft) -> Score {
  var score = Score {}
  for tie in draft.ties { score.add_tie(tie, draft.times) }
  for line in draft.network.lines { score.add_line(line, draft) }
  score
}

// The share of the score that depends on these lines' times.
pub fn Score.of_lines(draft: Draft, lines: [Line]) -> Score {
  var score = Score {}, linked = Set<Size>()
  for line in lines {
    score.add_line(line, draft)
    for links in draft.links[line.first..line.last] {
      for link in links { linked.add(link.tie) }
    }
  }

  for tie in linked { score.add_tie(draft.ties[tie], draft.times) }
  score
}

fn Score.add_tie(edit self, tie: Tie, times: [Times]) {
  minutes = tie.broken_minutes(times)
  @broken_minutes += minutes
  if tie is :window(..) { @outside_windows += minutes }
  if tie is :connection(change) {
    @cost += change.passengers * timetable.wait_at(change, times)
  }
}

fn Score.add_line(edit self, line: Line, draft: Draft) {
  for call in line.first..line.last {
    moved = Int(draft.has_moved(call))
    @cost += draft.network.calls[call].aboard * draft.stretch_used(call) + draft.move_cost * moved
    @moved += moved
  }
}

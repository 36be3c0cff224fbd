// Chooses which legs to shift together. Moving one line alone would spoil the good connections and
// close crossings that it has, so a group takes in the lines at the other end of those.
import random { Rng }
import ./draft { Draft, Segment }
import ./hour
import ./ties { Leg, Tie }
import ./timetable

const max_group_lines = 12

// A tie with no more than this many minutes to spare may pull another line into the group.
const tight_minutes = 2

// These are drawn afresh for each group, so that groups come in all shapes.
data Shape {
  max_lines: Int,
  follow_chance: F64,  // of following a tight tie to another line
  cut_chance: F64,     // of ending a segment at a stop, and not at the end of its line
  is_later: Bool,      // which way those stops have to let the group move
}

// A random connected group that has the given leg in it, and at most one segment of each line. It
// only takes in the lines that can move.
pub fn around(seed: Leg, draft: Draft, can_move: [Bool], edit rng: Rng) -> List<Segment> {
  shape = Shape {
    max_lines: 1 + rng.below(1 + rng.below(max_group_lines)),
    follow_chance: rng.float(),
    cut_chance: if rng.chance(0.5) { 0.0 } else { rng.float() },
    is_later: rng.chance(0.5),
  }

  calls = draft.network.calls
  var group: List<Segment> = [segment_around(seed, draft, shape, edit rng)], done = 0
  while done < group.size {
    Segment { from, to } = group[done]
    for leg in from..to {
      for link in draft.links[leg] {
        if group.size == shape.max_lines { return group }
        if not rng.chance(shape.follow_chance) { continue }
        if not can_move[calls[link.other].line] { continue }
        if group.any(segment => calls[segment.from].line == calls[link.other].line) { continue }
        if is_tight(draft.ties[link.tie], draft) {
          group.push(segment_around(link.other, draft, shape, edit rng))
        }
      }
    }

    done += 1
  }

  group
}

fn segment_around(leg: Leg, draft: Draft, shape: Shape, edit rng: Rng) -> Segment {
  line = draft.network.line_of(leg)
  var from = leg, to = leg + 1
  while from > line.first {
    if can_change(draft, from, shape.is_later) and rng.chance(shape.cut_chance) { break }
    from -= 1
  }

  while to < line.last {
    if can_change(draft, to, not shape.is_later) and rng.chance(shape.cut_chance) { break }
    to += 1
  }

  Segment { from, to }
}

fn can_change(draft: Draft, call: Size, is_longer: Bool) -> Bool {
  if is_longer { draft.stretch_left(call) > 0 } else { draft.stretch_used(call) > 0 }
}

fn is_tight(tie: Tie, draft: Draft) -> Bool {
  match tie {
    :connection(connection) => {
      wait = timetable.wait_at(connection, draft.times)
      wait <= tight_minutes
        or (connection.protected_within is some(within)
          and 0 <= within - connection.walk - wait <= tight_minutes)
    }
    :opposing(a, b, margin) => {
      wider = margin + tight_minutes + 1
      hour.overlap(timetable.held(a, wider, draft.times), timetable.held(b, wider, draft.times)) > 0
    }
    :following(a, b, halts) => timetable.order_leeway(a, b, halts, draft.times) <= tight_minutes
    :window(..) => false  // It has no other line to pull in.
  }
}

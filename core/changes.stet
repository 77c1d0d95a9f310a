// Finds every change in a recording's rate.

import ./correction { Correction }
import ./recording { Mark, Recording }
import ./survey { best_change, first_change }

// The recording's start, each change and its end, in order. The stretch from each to the next is a
// steady run.
pub fn run_edges(recording: Recording, model: Correction) -> List<Int> {
  start = Mark { at: recording.start(), count: 0 }
  end = Mark { at: recording.end(), count: recording.count() }

  // A walk compares each part with all that it has passed. So what stands out only from a long
  // future takes a walk backward.
  forward = settled(with_changes([start, end], recording, model), recording, model)
  backward = with_changes(forward.reversed(), recording, model).reversed()
  edges = if backward.size == forward.size { forward } else { settled(backward, recording, model) }
  edges.map(edge => edge.at)
}

// Adds each change that shows on the way from one edge to the next.
fn with_changes(edges: [Mark], recording: Recording, model: Correction) -> List<Mark> {
  var found: List<Mark> = [edges[0]]
  for goal in edges[1..] {
    while first_change(recording, found[found.size - 1], goal, model) is some(cut) {
      found.push(cut)
    }

    found.push(goal)
  }

  found
}

// A cut is made as soon as it's convincing, when little is known of what follows. This moves each
// to its best place between its neighbors, and drops one that only made up for a misplaced other.
fn settled(edges: [Mark], recording: Recording, model: Correction) -> List<Mark> {
  var kept: List<Mark> = [edges[0]]
  for at in 1..edges.size - 1 {
    before = kept[kept.size - 1]
    after = edges[at + 1]
    if best_change(recording, before, after, model) is some(cut) {
      kept.push(cut)
    } else if not is_steady(recording, before, after, model) {
      kept.push(edges[at])
    }
  }

  kept + [edges[edges.size - 1]]
}

fn is_steady(recording: Recording, start: Mark, end: Mark, model: Correction) -> Bool {
  first_change(recording, start, end, model) is none
    and first_change(recording, end, start, model) is none
}

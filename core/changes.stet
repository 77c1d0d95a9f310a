// Finds every change in a recording's rate.

import ./correction { Correction }
import ./recording { Recording }
import ./survey { best_change, first_change }
import ./walk { Mark }

// The recording's start, each change and its end, in order. From each to the next is a steady run.
pub fn cuts_at_changes(recording: Recording, model: Correction) -> List<Int> {
  claim recording.is_spanned_by(result)

  var cuts: List<Int> = [recording.start()], here = Mark { at: recording.start(), count: 0 }

  // The places that are known to be cuts, but haven't been reached. The nearest is last.
  var ahead: List<Mark> = [Mark { at: recording.end(), count: recording.count() }]
  while ahead.last() is some(goal) {
    invariant if ahead.size > 0 {
      ahead[0].at == recording.end()
    } else {
      recording.is_spanned_by(cuts)
    }

    found = walk_both_ways(recording, here, goal, model)
    if found.size > 2 {
      ahead.extend(settled(found, recording, model).reversed())
    } else {
      here = goal
      cuts.push(goal.at)
      _ = ahead.pop()
    }
  }

  cuts
}

// A walk compares each part with all that it has passed. So what stands out only from a long future
// takes a walk backward.
fn walk_both_ways(recording: Recording, start: Mark, end: Mark, model: Correction) -> List<Mark> {
  forward = walk(recording, start, end, model)
  if forward.size > 2 { forward } else { walk(recording, end, start, model).reversed() }
}

// The two marks, with each change that shows on the way from one to the other.
fn walk(recording: Recording, from: Mark, to: Mark, model: Correction) -> List<Mark> {
  var marks: List<Mark> = [from]
  while first_change(recording, marks[marks.size - 1], to, model) is some(cut) { marks.push(cut) }
  marks + [to]
}

// A cut is made as soon as it's convincing, when little is known of what follows. This moves each
// to its best place between its neighbors, and drops one that only made up for a misplaced other.
// It leaves out the two outer marks.
fn settled(marks: [Mark], recording: Recording, model: Correction) -> List<Mark> {
  var cuts = List<Mark>()
  for at in 1..marks.size - 1 {
    before = cuts.last() else marks[0]
    after = marks[at + 1]
    if best_change(recording, before, after, model) is some(cut) {
      cuts.push(cut)
    } else if walk_both_ways(recording, before, after, model).size > 2 {
      cuts.push(marks[at])
    }
  }

  cuts
}

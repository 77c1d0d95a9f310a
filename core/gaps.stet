// The gaps between one event and the next, and the spaces that chance leaves among their lengths.
//
// A band is the lengths from one figure to another. An edge is the foot of the gaps: the length at
// which they begin, above an empty band.

import ./recording { Recording }

// Every gap in seconds, shortest first. The clock may have rounded each to its possible step.
pub data Gaps { lengths: List<F64>, step_seconds: F64 }

// Some gaps that follow one another in length, and the seconds that they're spread over.
pub data Crowd { size: Int, spread: F64 }

// How many gaps above a length are used to tell how crowded they are. Using only those, and not the
// mean gap, keeps a lull in the recording from hiding an edge.
pub const crowd_size = 32

// A length is far below another if it's under this fraction of it. A half would be too little,
// since the gap after an echo is shortened by as much as the echo was late.
pub const far_below = 0.75

// A band is plainly empty if chance would leave one so wide less often than this.
const false_edge_chance = 1e-6

// Returns none without two event times.
pub fn gaps_of(recording: Recording) -> Gaps? {
  claim (result is not none) == recording.has_gaps()
  claim if result is some(gaps) { gaps.is_in_order() }

  :timed(times) = recording.events else return none
  if times.ticks.size < 2 { return none }

  var gaps = List.filled_by(times.ticks.size - 1, at => times.ticks[at + 1] - times.ticks[at])
  gaps.sort()
  prove every gap in gaps { gap >= 0 }
  lengths = gaps.map(gap => times.clock.seconds(gap))
  prove every last in 0..gaps.size {
    every at in 0..=last { lengths[at] <= lengths[last] }
  } by {
    seconds_keep_order(gaps[at], gaps[last], times.clock.ticks_per_second)
  }

  Gaps { lengths, step_seconds: times.clock.seconds(times.clock.possible_step) }
}

// The seconds from each event to the next, oldest first.
pub fn gaps_as_logged(recording: Recording) -> List<F64> {
  :timed(times) = recording.events else return []
  List.filled_by(max(0, times.ticks.size - 1), at => {
    times.clock.seconds(times.ticks[at + 1] - times.ticks[at])
  })
}

// This many false events are lost in the count's own noise. With more, the count itself is spoiled.
pub fn Gaps.max_strays(self) -> Int { @lengths.size.isqrt() / 2 }

pub fn Gaps.count_under(self, seconds: F64) -> Int {
  @lengths.partition_point(gap => gap < seconds)
}

// The crowd that follows the gap at this position, or none if that's the longest.
pub fn Gaps.crowd_after(self, at: Int, most: Int = crowd_size) -> Crowd? {
  size = min(most, (@lengths.size - at) / 2)
  if size == 0 { return none }
  Crowd { size, spread: @lengths[at + size] - @lengths[at] + @step_seconds }
}

// With this chance, one random space among gaps that are so crowded is wider than this.
pub fn Crowd.chance_space(self, chance: F64) -> F64 {
  @spread * (chance.pow(-1.0 / F64(@size)) - 1.0)
}

// An empty band just below the crowd is no accident if it's wider than this.
pub fn Crowd.widest_space(self) -> F64 { @chance_space(false_edge_chance) }

pub spec fn Gaps.is_in_order(self) -> Bool {
  @lengths.all(gap => gap == 0.0 or 1e-31 <= gap <= 1e50)
    and (every last in 0..@lengths.size {
      every at in 0..=last { @lengths[at] <= @lengths[last] }
    })
}

proof fn seconds_keep_order(less: Int, more: Int, ticks_per_second: F64) {
  require 0 <= less <= more <= Int.max_value(), 1e-30 <= ticks_per_second <= 1e30
  claim F64(less) / ticks_per_second <= F64(more) / ticks_per_second
}

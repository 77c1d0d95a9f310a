// Learns a counter's blind time from the shortest gaps between its events.
//
// No gap is shorter than the blind time, and random events crowd the lengths just above it. So the
// sorted gaps have an edge there: an empty stretch, far wider than the spaces that follow it.

import ./problem { Problem }
import ./recording { Gaps, Recording }
import ./uncertainty { Confidence, Stated, Uncertain }

// What the caller knows of the blind time beforehand, in seconds.
pub type KnownBlindTime =
  // It has to come from the gaps, which takes event times.
  | unknown
  // This figure is used unless the gaps give a better one.
  | nominal(Stated)
  // This figure is used whatever the gaps say, as it should be if the event times jitter.
  | calibrated(Stated)

pub spec fn KnownBlindTime.is_in_range(self) -> Bool {
  match self {
    :unknown => true
    :nominal(stated) | :calibrated(stated) => stated.is_in_range()
  }
}

pub data BlindTime { seconds: Uncertain, source: BlindTimeSource }
  where seconds.value <= seconds.high

pub type BlindTimeSource =
  // The caller's figure was used.
  | stated
  // The gaps have a clear edge. This many strays lie below it, such as events that were logged
  // twice.
  | learned(Int)
  // The blind time is too short to show in these gaps. It's taken as 0, with a range that reaches
  // the longest that they allow.
  | bounded

// How many gaps above an edge are used to tell how crowded they are. Using only those, and not the
// mean gap, keeps a lull in the recording from hiding the edge.
const crowd_size = 32

// An empty stretch is an edge if chance would leave one so wide less often than this.
const false_edge_chance = 1e-6

// How many of the shortest gaps `learn` looks at, out of this many.
fn gaps_needed(gap_count: Size) -> Int { max_strays(gap_count) + crowd_size + 1 }

// This many false events are lost in the count's own noise. With more, the count itself is spoiled.
fn max_strays(gap_count: Size) -> Int { gap_count.isqrt() / 2 }

pub fn choose_blind_time(
  recording: Recording,
  known: KnownBlindTime,
  confidence: Confidence,
) -> BlindTime fails Problem {
  claim (fails :bad_blind_time) == not known.is_in_range()
  claim (fails :blind_time_unknown) == (known is :unknown and not recording.has_gaps())
  claim if fails :blind_time_contradicted { known is :nominal(_) and recording.has_gaps() }
  claim succeeds or fails :bad_blind_time | :blind_time_unknown | :blind_time_contradicted

  match known {
    :unknown => {
      gaps = recording.gaps(gaps_needed) else fail :blind_time_unknown
      learn(gaps, confidence)
    }
    :nominal(stated) => {
      given = as_stated(stated, confidence)
      gaps = recording.gaps(gaps_needed) else return given
      better_of(given, learn(gaps, confidence))
    }
    :calibrated(stated) => as_stated(stated, confidence)
  }
}

// About how well the blind time would be known if the recording were this many times as long. A
// nominal figure sharpens too, since the gaps take over once they're better.
pub fn foreseen_range(
  blind_time: BlindTime,
  known: KnownBlindTime,
  recording: Recording,
  times_as_long: F64,
) -> Uncertain {
  now = blind_time.seconds
  if known is :calibrated(_) { return now }

  clock_step = recording.gap_resolution() else return now
  margin = max(clock_step, now.uncertainty() / times_as_long.sqrt())
  Uncertain {
    ..now,
    low: max(now.low, now.value - margin),
    high: min(now.high, now.value + margin),
  }
}

fn as_stated(stated: Stated, confidence: Confidence) -> BlindTime fails Problem {
  if not stated.is_valid() { fail :bad_blind_time }
  BlindTime { seconds: confidence.range_of(stated), source: :stated }
}

// What the gaps show wins, unless the caller's figure agrees with them and is sharper.
fn better_of(given: BlindTime, found: BlindTime) -> BlindTime fails Problem {
  seconds = given.seconds
  agrees = seconds.low <= found.seconds.high and found.seconds.low <= seconds.high
  if found.source is :bounded {
    if not agrees { fail :blind_time_contradicted }
    return given
  }

  if agrees and seconds.uncertainty() <= found.seconds.uncertainty() { given } else { found }
}

fn learn(gaps: Gaps, confidence: Confidence) -> BlindTime {
  most_strays = max_strays(gaps.count)
  for strays in reverse 0..most_strays + 1 {
    if edge_at(gaps, strays, confidence) is some(seconds) {
      return BlindTime { seconds, source: :learned(strays) }
    }
  }

  longest = gaps.shortest[most_strays] + gaps.clock_step
  BlindTime { seconds: Uncertain { value: 0.0, low: 0.0, high: longest }, source: :bounded }
}

// The blind time, if the gap at this position is the first above an edge. Rounding to the clock can
// move any gap by a step either way.
fn edge_at(gaps: Gaps, at: Int, confidence: Confidence) -> Uncertain? {
  crowd = min(crowd_size, (gaps.count - at) / 2)
  if crowd == 0 { return none }

  gap = gaps.shortest[at]
  previous = if at == 0 { 0.0 } else { gaps.shortest[at - 1] }
  spread = gaps.shortest[at + crowd] - gap + gaps.clock_step
  if gap - gaps.clock_step - previous <= spread * chance_space(crowd, false_edge_chance) {
    return none
  }

  // Even the shortest gap had to wait for an event, by about one space.
  Uncertain {
    value: gap - spread / F64(crowd),
    low: gap - gaps.clock_step - spread * chance_space(crowd, confidence.tail),
    high: gap + gaps.clock_step,
  }
}

// With this chance, one random space is wider than this multiple of the next `crowd` put together.
fn chance_space(crowd: Int, chance: F64) -> F64 { chance.pow(-1.0 / F64(crowd)) - 1.0 }

// Learns a counter's blind time from the shortest gaps between its events.
//
// No gap is shorter than the blind time, and random events crowd the lengths just above it. So the
// sorted gaps have an edge there: an empty band, far wider than the spaces that follow it.

import ./blur { blur_above }
import ./clock/clumps { hidden_step }
import ./echoes { echo_limit, plainly_echoes, show_echoes }
import ./gaps { Gaps, gaps_of }
import ./problem { Problem }
import ./recording { Recording }
import ./uncertainty { Confidence, Stated, Uncertain }

// What the caller knows of the blind time beforehand, in seconds.
pub type KnownBlindTime =
  // It has to come from the gaps, which takes event times.
  | unknown
  // This figure is used unless the gaps give a better one.
  | nominal(Stated)
  // This figure is used whatever the gaps say, so any echoes stay in the count.
  | calibrated(Stated)

pub spec fn KnownBlindTime.is_in_range(self) -> Bool {
  match self {
    :unknown => true
    :nominal(stated) | :calibrated(stated) => stated.is_in_range()
  }
}

pub data BlindTime { seconds: Uncertain, source: BlindTimeSource }
  where seconds.value <= seconds.high

pub type BlindTimeSource =
  // The caller's figure was used.
  | stated
  // The gaps have a clear edge. This many strays lie below it, such as events that were logged
  // twice.
  | learned(Int)
  // The blind time is too short to show in these gaps. It's taken as 0, with a range that reaches
  // the longest that they allow.
  | bounded
  // The gaps have a blurred edge, because the times jitter, the blind spell varies or the clock's
  // step isn't a whole number of ticks. The range allows for that, and is for the mean blind time.
  | blurred

// `sharpens` is whether more gaps would narrow the blind time's range. They'd sharpen a nominal
// figure too, by taking over once they're better, but they don't narrow a blur.
pub data Choice { blind_time: BlindTime, sharpens: Bool }

pub fn choose_blind_time(
  recording: Recording,
  known: KnownBlindTime,
  confidence: Confidence,
) -> Choice fails Problem {
  claim (fails :bad_blind_time) == not known.is_in_range()
  claim (fails :blind_time_unknown) == (known is :unknown and not recording.has_gaps())
  claim if fails :blind_time_contradicted { known is :nominal(_) and recording.has_gaps() }
  claim if fails :echoing(_) { known is not :calibrated(_) and recording.has_gaps() }
  claim if known is not :calibrated(_) and plainly_echoes(recording) { fails }
  claim succeeds
    or fails :bad_blind_time | :blind_time_unknown | :blind_time_contradicted | :echoing(_)

  match known {
    :unknown => {
      gaps = gaps_of(recording) else fail :blind_time_unknown
      found = learn(recording, gaps, none, confidence)
      Choice { blind_time: found, sharpens: found.source is not :blurred }
    }
    :nominal(stated) => {
      given = as_stated(stated, confidence)
      gaps = gaps_of(recording) else return Choice { blind_time: given, sharpens: true }
      found = learn(recording, gaps, given.seconds, confidence)
      Choice { blind_time: better_of(given, found), sharpens: found.source is not :blurred }
    }
    :calibrated(stated) => Choice { blind_time: as_stated(stated, confidence), sharpens: false }
  }
}

// About how well a blind time that sharpens would be known, if the recording were this many times
// as long.
pub fn foreseen_range(
  blind_time: BlindTime,
  recording: Recording,
  times_as_long: F64,
) -> Uncertain {
  now = blind_time.seconds
  :timed(times) = recording.events else return now
  margin = max(times.clock.seconds(times.clock.sure_step), now.uncertainty() / times_as_long.sqrt())
  Uncertain {
    ..now,
    low: max(now.low, now.value - margin),
    high: min(now.high, now.value + margin),
  }
}

fn as_stated(stated: Stated, confidence: Confidence) -> BlindTime fails Problem {
  if not stated.is_valid() { fail :bad_blind_time }
  BlindTime { seconds: confidence.range_of(stated), source: :stated }
}

// What the gaps show wins, unless the caller's figure agrees with them and is sharper.
fn better_of(given: BlindTime, found: BlindTime) -> BlindTime fails Problem {
  seconds = given.seconds
  agrees = seconds.low <= found.seconds.high and found.seconds.low <= seconds.high
  if found.source is :bounded {
    if not agrees { fail :blind_time_contradicted }
    return given
  }

  if agrees and seconds.uncertainty() <= found.seconds.uncertainty() { given } else { found }
}

// What the gaps show. The caller's `nominal` figure only helps to tell echoes.
fn learn(recording: Recording, gaps: Gaps, nominal: Uncertain?, confidence: Confidence) -> BlindTime
    fails Problem {
  claim succeeds or fails :echoing(_)
  claim if gaps.is_in_order() and show_echoes(gaps) { fails }

  sharp = as_if_sharp(gaps, confidence)
  has_edge = sharp.source is :learned(_)
  if echo_limit(recording, gaps, has_edge, nominal) is some(limit) { fail :echoing(limit) }

  step_seconds =
    hidden_step(gaps, first_trusted(gaps, sharp)) else return allow_for_blur(gaps, sharp)
  coarse = Gaps { ..gaps, step_seconds }
  BlindTime { ..allow_for_blur(coarse, as_if_sharp(coarse, confidence)), source: :blurred }
}

// The range reaches from the foot of the blur to its top.
fn allow_for_blur(gaps: Gaps, sharp: BlindTime) -> BlindTime {
  blur = blur_above(gaps, first_trusted(gaps, sharp)) else return sharp
  BlindTime {
    seconds: Uncertain { value: blur.middle, low: sharp.seconds.low, high: blur.top },
    source: :blurred,
  }
}

// The position of the gap that sets the top of this blind time's range.
fn first_trusted(gaps: Gaps, sharp: BlindTime) -> Int {
  if sharp.source is :learned(strays) { strays } else { gaps.max_strays() }
}

// What the shortest gaps would mean, if every blind spell were equally long and exactly timed.
fn as_if_sharp(gaps: Gaps, confidence: Confidence) -> BlindTime {
  most_strays = gaps.max_strays()
  for strays in reverse 0..most_strays + 1 {
    if edge_at(gaps, strays, confidence) is some(seconds) {
      return BlindTime { seconds, source: :learned(strays) }
    }
  }

  longest = gaps.lengths[most_strays] + gaps.step_seconds
  BlindTime { seconds: Uncertain { value: 0.0, low: 0.0, high: longest }, source: :bounded }
}

// The blind time, if the gap at this position is the first above an edge. Rounding to the clock can
// move any gap by a step either way.
fn edge_at(gaps: Gaps, at: Int, confidence: Confidence) -> Uncertain? {
  crowd = try gaps.crowd_after(at)
  gap = gaps.lengths[at]
  previous = if at == 0 { 0.0 } else { gaps.lengths[at - 1] }
  if gap - gaps.step_seconds - previous <= crowd.widest_space() { return none }

  // Even the shortest gap had to wait for an event, by about one space.
  Uncertain {
    value: gap - crowd.spread / F64(crowd.size),
    low: gap - gaps.step_seconds - crowd.chance_space(confidence.tail),
    high: gap + gaps.step_seconds,
  }
}

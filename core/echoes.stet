// Notices a counter that logs too many of its events more than once.
//
// Above a blind time, gaps only thin out as they get longer. So if many lie far below where the
// rest begin, with nothing between, they aren't gaps between one arrival and the next.

import ./gaps { Gaps, far_below, gaps_as_logged, gaps_of }
import ./recording { Recording }
import ./uncertainty { Uncertain }

// The band above the echoes may hold one gap for this many of them, or a single stray would hide
// them all.
const echoes_per_straggler = 16

// The seconds under which a gap looks like an echo, or none unless there are plainly too many.
// `has_edge` says whether the shortest gaps have one, and `nominal` is the caller's blind time.
pub fn echo_limit(recording: Recording, gaps: Gaps, has_edge: Bool, nominal: Uncertain?) -> F64? {
  claim if gaps.is_in_order() and show_echoes(gaps) { result is not none }

  if nominal is some(stated) and limit_below_nominal(recording, gaps, stated.low) is some(limit) {
    return limit
  }

  limit_below_other_gaps(gaps, has_edge, nominal)
}

// Finds echoes by the empty band between them and the rest of the gaps.
fn limit_below_other_gaps(gaps: Gaps, has_edge: Bool, nominal: Uncertain?) -> F64? {
  claim if gaps.is_in_order() and show_echoes(gaps) { result is not none }

  most_strays = gaps.max_strays()
  var short = gaps.lengths.size

  // Echoes can come at several delays, and the highest empty band is above them all.
  for at, gap in reverse gaps.lengths {
    invariant 0 <= short <= gaps.lengths.size
    invariant every start: Int {
      if gaps.is_in_order() and gaps_echo_before(gaps, start) { start <= at and start <= short }
    }

    limit = far_below * gap
    short = still_under(gaps.lengths[..short], limit)
    prove every start: Int {
      if gaps.is_in_order() and gaps_echo_before(gaps, start) {
        start <= short and (at > start or short == start)
      }
    } by {
      half_is_far_below(gaps.lengths[start - 1], gaps.lengths[start], gap)
    }

    if short <= most_strays { return none }
    if not is_empty_between(gaps, short, at) { continue }

    // Even in a burst, no gap is far below the blind time.
    is_under_nominal = nominal is some(stated) and stated.value >= limit
    if is_under_nominal or not are_bursts(gaps, short, has_edge) { return limit }
  }

  none
}

// How many of these are still under a limit that has fallen. It falls only a little each time, so
// counting back from the end is far quicker than searching again.
fn still_under(lengths: [F64], limit: F64) -> Int {
  claim 0 <= result <= lengths.size
  claim result == 0 or not (lengths[result - 1] >= limit)
  claim every at in result..lengths.size { lengths[at] >= limit }

  var count = lengths.size
  while count > 0 and lengths[count - 1] >= limit { count -= 1 }

  count
}

// Whether the band from the first `short` gaps up to the one at this position is plainly empty.
fn is_empty_between(gaps: Gaps, short: Int, at: Int) -> Bool {
  claim if short == at and gaps_echo_before(gaps, at) { result }

  stragglers = at - short
  if stragglers * echoes_per_straggler > short { return false }

  crowd = gaps.crowd_after(at) else return false
  width = gaps.lengths[at] - gaps.step_seconds - gaps.lengths[short - 1]
  proof once_is_itself(crowd.widest_space(), stragglers + 1, width)
  width > crowd.widest_space() * F64(stragglers + 1)
}

// Whether the first `short` gaps are better explained by bursts of real events, and the rest by
// lulls between them. A source that's switched on and off leaves an empty band too.
fn are_bursts(gaps: Gaps, short: Int, has_edge: Bool) -> Bool {
  claim if 2 * short <= gaps.lengths.size { not result }

  // Events that always share one time stamp are repeats, or the frames of a slow clock.
  if gaps.lengths[short - 1] == 0.0 { return false }

  rest = gaps.lengths.size - short
  if short > 9 * rest { return true }
  if 2 * short <= 3 * rest { return false }

  // Between those, it goes by shape. Random gaps trail off, where echoes end as abruptly as they
  // begin. Lulls of one length vary only by the waits for an event on each side.
  outliers = short / 50
  typical = gaps.lengths[short / 2]
  below = typical - gaps.lengths[outliers]
  above = gaps.lengths[short - 1 - outliers] - typical
  lull_scatter = gaps.lengths[short + rest / 2] - gaps.lengths[short + rest / 10]

  // One step of the clock is no tail, and the extra quarter keeps a float's error from making it
  // one.
  if above > 1.5 * below + 1.25 * gaps.step_seconds {
    return has_edge or lull_scatter <= 3.0 * (typical + gaps.step_seconds)
  }

  is_too_coarse_to_trail_off = typical < 16.0 * gaps.step_seconds
  is_too_coarse_to_trail_off and lull_scatter < gaps.lengths[short] / 10.0
}

// Echoes have to be more tightly bunched than chance would leave them this often. That can be
// loose, since a handful of short gaps would otherwise be refused for contradicting the blind time.
const false_bunch_chance = 0.01

// Finds echoes by a nominal blind time that's at least `shortest`. Scarce events leave wide
// spaces among all their gaps, so no empty band is plain. Instead this drops what's far below
// that blind time, as a caller would, and sees whether the rest agree with it.
fn limit_below_nominal(recording: Recording, gaps: Gaps, shortest: F64) -> F64? {
  limit = far_below * shortest - gaps.step_seconds
  short = gaps.count_under(limit)
  if short <= gaps.max_strays() { return none }

  var delays = List<F64>(), kept = 0, stragglers = 0, since_kept = 0.0
  for gap in gaps_as_logged(recording) {
    since_kept += gap
    if since_kept < limit {
      delays.push(since_kept)
      continue
    }

    kept += 1
    if since_kept + gaps.step_seconds < shortest { stragglers += 1 }
    since_kept = 0.0
  }

  // In a rush, a shorter blind time's gaps can add up to what looks like the stated one. But then
  // hardly any is long by itself.
  if 4 * (gaps.lengths.size - short) <= kept { return none }
  if stragglers * echoes_per_straggler > min(delays.size, kept) { return none }

  // A blind time that's just shorter than stated spreads its gaps all the way up to that.
  (soonest, latest) = (try delays.min(), try delays.max())
  share = (latest - soonest + gaps.step_seconds) / (shortest - soonest)
  if share.pow(F64(delays.size - 1)) < false_bunch_chance { limit } else { none }
}

pub spec fn plainly_echoes(recording: Recording) -> Bool {
  gaps_of(recording) is some(gaps) and show_echoes(gaps)
}

pub spec fn show_echoes(gaps: Gaps) -> Bool {
  any start in 1..gaps.lengths.size { gaps_echo_before(gaps, start) }
}

// The plainest case: more gaps than the strays, and up to half of them all, are under half the
// length at which the rest begin, and chance wouldn't leave the band between so empty.
spec fn gaps_echo_before(gaps: Gaps, start: Int) -> Bool {
  gaps.lengths.size.isqrt() / 2 < start <= gaps.lengths.size / 2
    and gaps.lengths[start - 1] < gaps.lengths[start] / 2.0
    and gaps.crowd_after(start) is some(crowd)
    and gaps.lengths[start] - gaps.step_seconds - gaps.lengths[start - 1] > crowd.widest_space()
}

proof fn half_is_far_below(echo: F64, first: F64, gap: F64) {
  claim if 0.0 <= echo < first / 2.0 and 1e-31 <= first <= gap <= 1e50 {
    echo < far_below * gap <= gap
  }
}

proof fn once_is_itself(space: F64, times: Int, width: F64) {
  claim if times == 1 and width > space { width > space * F64(times) }
}

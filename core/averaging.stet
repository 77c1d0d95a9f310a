// Chooses how much of a recording to average.

import ./correction { Correction }
import ./recording { Recording }
import ./search { bisect }
import ./steadiness { last_since_change }
import ./window { Interval, Window }

// Why the window is as long as it is.
pub type Averaging =
  // The rate has the requested precision. Where there are two rates, the lower one does.
  | precise
  // The rate was plainly different just outside the window, so it stops short of that precision.
  | rate_changed
  // The whole recording was used. At this reading, it would take about this many seconds in all.
  | needs_seconds(F64)
  // The whole recording was used, and more of the same wouldn't do: nothing shows above the
  // background, the counter is near saturation, or the blind time or the background is too rough.
  | out_of_reach

// Chooses the shortest window that's precise enough, so that the answer is as fresh as it can be.
//
// Among so many windows, chance makes some look like a source where there's only background, or
// like a reading below saturation. So a window also has to be long enough at the rate of the whole
// steady run, which luck moves the least.
pub fn choose_window(
  recording: Recording,
  model: Correction,
  is_precise: pure fn(Window) -> Bool,
) -> (Window, Averaging) {
  claim recording.ends_with(result.0) and result.0.is_valid()
  claim (result.1 is :precise) == is_precise(result.0)
  claim if result.1 is :needs_seconds(_) | :out_of_reach { result.0.length == recording.length() }
  claim if result.1 is :rate_changed { result.0.length < recording.length() }

  windows = steady_windows(recording, model)
  longest = windows[windows.size - 1]
  for window in windows[..windows.size - 1] {
    if is_precise(at_rate_of(longest, window)) and is_precise(window) { return (window, :precise) }
  }

  if is_precise(longest) { return (longest, :precise) }
  (longest, if longest.length < recording.length() { :rate_changed } else { :out_of_reach })
}

// Ever longer windows, which reach back to the latest change in the rate, or else to the start.
fn steady_windows(recording: Recording, model: Correction) -> List<Window> {
  claim result.size > 0
  claim every each in result { recording.ends_with(each) and each.is_valid() }

  var length = 0, windows = List<Window>()
  while length < recording.length() {
    invariant length == 0 or windows.size > 0
    invariant every each in windows { recording.ends_with(each) and each.is_valid() }
    decreases recording.length() - length

    length += min(growth(length, recording.step()), recording.length() - length)
    window = recording.latest(length)
    if last_since_change(window, windows, model) is some(last) { return windows[..=last] }
    windows.push(window)
  }

  windows
}

// A part of `whole`, with the count that it would have if it read at the same rate.
fn at_rate_of(whole: Window, part: Window) -> Window {
  count = F64(whole.count) * (part.seconds / whole.seconds)

  // As a float, a count near the largest Int can round past it.
  Window { ..part, count: count.round().to_int_clamped(0, whole.count) }
}

// Growing by a sixteenth overshoots little, and covers any recording in under 700 steps.
fn growth(length: Int, step: Int) -> Int { max(1, length / step / 16) * step }

// How long a window would have to be to become precise, if the counter went on reading the same.
// Returns none if even a count near the largest Int wouldn't do.
pub fn seconds_needed(window: Window, is_precise: pure fn(Window) -> Bool) -> F64? {
  if window.count == 0 or not is_precise(extended(window, max_count_bits)) { return none }
  bits =
    bisect(F64(window.count).log2(), max_count_bits, each => not is_precise(extended(window, each)))
  max(window.seconds, bits.exp2().ceil() / window.observed_rate())
}

// About how short a part of a precise run can be, and still be precise at the run's own rate.
internal fn seconds_enough(run: Window, is_precise: pure fn(Window) -> Bool) -> F64 {
  // Its parts are cut on steps of the clock, which leaves none of their time in doubt.
  plain = Window { ..run, least_watched: 1.0, most_watched: 1.0 }
  most_bits = min(F64(run.count).log2(), max_count_bits)

  // Twelve halvings come within 1%. A history may need this for every one of many changes.
  bits = bisect(0.0, most_bits, each => not is_precise(extended(plain, each)), halvings: 12)
  bits.exp2().ceil() / run.observed_rate()
}

const max_count_bits = 62.0

// The window, drawn out at the same observed rate into one interval that holds 2 to this power
// events.
fn extended(window: Window, count_bits: F64) -> Window {
  count = count_bits.exp2().to_int() else panic("62 bits fit in an Int")

  // The time that's in doubt doesn't grow with it.
  shrink = F64(window.count) / F64(count)
  Window {
    ..Interval { count, seconds: F64(count) / window.observed_rate() }.as_window(),
    least_watched: 1.0 + (window.least_watched - 1.0) * shrink,
    most_watched: 1.0 + (window.most_watched - 1.0) * shrink,
  }
}

// Chooses how much of a recording to average.

import ./recording { Recording, Window }
import ./steadiness { window_since_change }

// Why the window is as long as it is.
pub type Averaging =
  // The rate has the requested precision. Where there are two rates, the lower one does.
  | precise
  // The rate was plainly different just before the window, so it stops short of that precision.
  | rate_changed
  // Even the whole recording doesn't give that precision.
  | out_of_reach

// Grows a window back from the end of the recording, and stops as soon as it's precise enough, so
// that the answer is as fresh as it can be.
pub fn choose_window(
  recording: Recording,
  is_precise: pure fn(Window) -> Bool,
) -> (Window, Averaging) {
  claim recording.ends_with(result.0)
  claim if result.1 is :precise { is_precise(result.0) }

  var length = 0, tried = List<Window>()
  loop {
    invariant every each in tried { recording.ends_with(each) }
    decreases recording.length() - length

    length += min(growth(length, recording.grain()), recording.length() - length)
    window = recording.latest(length)
    if window_since_change(window, tried) is some(recent) { return (recent, :rate_changed) }
    if is_precise(window) { return (window, :precise) }
    if length == recording.length() { return (window, :out_of_reach) }
    tried.push(window)
  }
}

// Growing by a sixteenth overshoots little, and covers any recording in under 700 steps.
fn growth(length: Int, grain: Int) -> Int { max(1, length / grain / 16) * grain }

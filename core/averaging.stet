// Chooses how much of a recording to average.

import ./recording { Recording, Window }

// Why the window is as long as it is.
pub type Averaging =
  // The rate has the requested precision. Where there are two rates, the lower one does.
  | precise
  // Even the whole recording doesn't give that precision.
  | out_of_reach

// Grows a window back from the end of the recording, and stops as soon as it's precise enough, so
// that the answer is as fresh as it can be.
pub fn choose_window(
  recording: Recording,
  is_precise: pure fn(Window) -> Bool,
) -> (Window, Averaging) {
  var length = 1
  loop {
    decreases recording.length() - length

    window = recording.latest(length)
    if is_precise(window) { return (window, :precise) }
    if length == recording.length() { return (window, :out_of_reach) }
    length += min(growth(length), recording.length() - length)
  }
}

// Growing by a sixteenth overshoots little, and covers any recording in under 700 steps.
fn growth(length: Int) -> Int { max(1, length / 16) }

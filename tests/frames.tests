// A clock's step needn't be a whole number of ticks, as when video frames are written in
// milliseconds.

import deadtime { Counter, Estimate, Recording, estimate }
import ./coverage { allows }
import ./detector { Detector }
import ./flaws { in_frames }

const gate = Detector { blind_seconds: 0.25, prolongs: false }

// An hour at a true 4 a second, filmed at 30 frames a second.
fn filmed(ticks_per_second: Int, seed: Int) -> Estimate {
  times = in_frames(gate.watch(4.0, 3600.0, seed), 30.0, F64(ticks_per_second))
  recording = Recording.of_times(times, 0, 3600 * ticks_per_second, F64(ticks_per_second))
  estimate(recording, Counter { blindness: :fixed }, 0.05)
}

test "video frames hold the true rate, in milliseconds or as frame numbers" {
  ticks_per_second = each(30, 1000)
  var hits = 0
  for seed in 0..100 {
    if allows(filmed(ticks_per_second, seed).rate, 4.0) { hits += 1 }
  }

  expect hits >= 95
}

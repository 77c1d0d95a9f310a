// A clock's step needn't be a whole number of ticks, as when video frames are written in
// milliseconds.

import deadtime { Estimate, Recording, estimate }
import ./helpers/checks { allows, reach_percent }
import ./helpers/counters { unknown }
import ./helpers/detector { Detector, gate, sensor }
import ./helpers/flaws { in_frames }

// An hour at a true 4 a second, filmed at 30 frames a second.
fn filmed(ticks_per_second: Int, seed: Int) -> Estimate {
  times = in_frames(gate.watch(4.0, 3600.0, seed), 30.0, F64(ticks_per_second))
  recording = Recording.of_times(times, 0, 3600 * ticks_per_second, F64(ticks_per_second))
  estimate(recording, unknown, 0.05)
}

test "video frames hold the true rate, in milliseconds or as frame numbers" {
  ticks_per_second = each(30, 1000)
  held = List.filled_by(100, seed => allows(filmed(ticks_per_second, seed).rate, 4.0))
  expect reach_percent(held, 95)
}

test "frames that are written in milliseconds blur the edge, by about a frame" {
  found = filmed(1000, 1).blind_time
  expect found.source == :blurred and 0.19 < found.seconds.low and found.seconds.high < 0.27
  expect filmed(30, 1).blind_time.source is :learned(_)
}

test "frames that each hold many events are refused" {
  times = in_frames(sensor.watch(1000.0, 10.0, 1), 30.0, 1e6)
  recording = Recording.of_times(times, 0, 10_000_000, 1e6)
  expect estimate(recording, unknown, 0.05) fails :echoing(_)
}

test "any frame rate, in any ticks, is refused or gives ranges that hold" {
  set_time_limit(120s)
  frames_per_second = each(7.0, 24.0, 29.97, 60.0, 144.0)
  ticks_per_second = each(1e3, 1e6)
  var held = List<Bool>()

  // The blind time runs from a fifth of a frame to 20 frames, and meets each part of a frame.
  for seed in 0..54 {
    blind_seconds = (0.2 + 0.37 * F64(seed)) / frames_per_second
    rate = [0.3, 1.0, 3.0][seed % 3] / blind_seconds
    seconds = 3000.0 * (blind_seconds + 1.0 / rate)
    detector = Detector { ..gate, blind_seconds }
    times = in_frames(detector.watch(rate, seconds, seed), frames_per_second, ticks_per_second)
    end = Detector { ..detector, ticks_per_second }.tick_at(seconds) + 1
    recording = Recording.of_times(times, 0, end, ticks_per_second)
    found = estimate(recording, unknown, 0.05) catch :echoing(_) {
      // Only gaps of up to three frames can be far below the next.
      expect blind_seconds * frames_per_second < 4.0
      continue
    }

    expect found.blind_time.seconds.low <= blind_seconds <= found.blind_time.seconds.high
    held.push(allows(found.rate, rate))
  }

  expect reach_percent(held, 95)
}

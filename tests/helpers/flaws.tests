// What real equipment does to a simulated counter's times.

import random

// With this chance, an event is logged `repeats` more times. Each comes from `soonest` to `latest`
// ticks after the one before.
pub data Echo { chance: F64, soonest: Int, latest: Int, repeats: Int = 1 }

pub fn Echo.add_to(self, times: [Int], end: Int, seed: Int) -> List<Int> {
  var rng = random.stream(u64(seed), 1), logged = List<Int>()
  for time in times {
    logged.push(time)
    if not rng.chance(@chance) { continue }

    var again = time
    for _ in 0..@repeats {
      again += rng.between(@soonest, @latest)
      if again < end { logged.push(again) }
    }
  }

  logged.sorted()
}

// What a refusal for echoes says to do.
pub fn without_echoes(times: [Int], ticks: F64) -> List<Int> {
  var kept = List<Int>()
  for time in times {
    if kept.last() is some(last) and F64(time - last) < ticks { continue }
    kept.push(time)
  }

  kept
}

// Gives each time a normal error with this standard deviation, in ticks.
pub fn jittered(times: [Int], deviation: F64, end: Int, seed: Int) -> List<Int> {
  var rng = random.stream(u64(seed), 2), stamps = List<Int>()
  for time in times {
    stamp = time + ((deviation * rng.normal()).round().to_int() else panic("jitter is small"))
    if 0 <= stamp < end { stamps.push(stamp) }
  }

  stamps.sorted()
}

// Rounds each time down to its video frame, and then down to a tick. The times are in nanoseconds.
pub fn in_frames(times: [Int], frames_per_second: F64, ticks_per_second: F64) -> List<Int> {
  times.map(time => {
    frame = (F64(time) / 1e9 * frames_per_second).floor()
    (frame * ticks_per_second / frames_per_second).floor().to_int() else panic("a run is short")
  })
}

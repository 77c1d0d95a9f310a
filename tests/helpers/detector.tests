// A simulated counter. It follows each arrival by the spec's words, and uses none of the package's
// formulas, so it can judge them.

import random

pub data Detector {
  blind_seconds: F64,
  prolongs: Bool,
  ticks_per_second: F64 = 1e9,
  // Each blind spell is longer or shorter by up to this many seconds, evenly.
  varies_by: F64 = 0.0,
}

// Each name stands for one blind time in all the tests.
pub const tube = Detector { blind_seconds: 200e-6, prolongs: false }
pub const sensor = Detector { blind_seconds: 0.001, prolongs: false }
pub const prolonged_sensor = Detector { ..sensor, prolongs: true }
pub const gate = Detector { blind_seconds: 0.25, prolongs: false }
pub const turnstile = Detector { blind_seconds: 0.8, prolongs: false }
pub const turnstile_in_ms = Detector { ..turnstile, ticks_per_second: 1000.0 }

// The ticks of the events that it reports, out of random arrivals at the true rate.
pub fn Detector.watch(self, rate: F64, seconds: F64, seed: Int) -> List<Int> {
  @follow([Phase { rate, seconds }], seed)
}

// A true rate that lasts for some seconds.
pub data Phase { rate: F64, seconds: F64 }

// The same, for a source that goes through these phases.
pub fn Detector.follow(self, phases: [Phase], seed: Int) -> List<Int> {
  var rng = random.new(u64(seed)), times = List<Int>()

  // It's already running when the recording starts.
  var now = -20.0 * @blind_seconds, end = 0.0, blind_until = -F64.infinity()
  for phase in phases {
    end += phase.seconds
    loop {
      now -= (1.0 - rng.float()).ln() / phase.rate
      if not (now < end) { break }

      is_seen = now >= blind_until
      if is_seen and now >= 0.0 { times.push(@tick_at(now)) }
      if is_seen or @prolongs { blind_until = now + @spell(edit rng) }
    }

    // Random arrivals have no memory, so the wait can start over.
    now = end
  }

  times
}

fn Detector.spell(self, edit rng: random.Rng) -> F64 {
  if @varies_by == 0.0 { return @blind_seconds }
  @blind_seconds + @varies_by * (2.0 * rng.float() - 1.0)
}

pub fn Detector.tick_at(self, seconds: F64) -> Int {
  (seconds * @ticks_per_second).floor().to_int() else panic("the simulation is too long")
}

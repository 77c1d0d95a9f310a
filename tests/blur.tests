// Times that jitter and blind spells that vary blur the edge of the gaps. Ranges still have to
// hold.

import deadtime { Counter, Estimate, KnownBlindTime, Options, Recording, estimate }
import ./coverage { allows }
import ./detector { Detector }
import ./flaws { jittered }

const tube = Detector { blind_seconds: 0.001, prolongs: false }

const turnstile = Detector {
  blind_seconds: 0.8,
  varies_by: 0.2,
  prolongs: false,
  ticks_per_second: 1000.0,
}

data Run {
  detector: Detector = tube,
  rate: F64 = 1000.0,
  seconds: F64 = 60.0,
  // The standard deviation of each time's error, in seconds.
  jitter: F64 = 0.0,
  precision: F64 = 0.05,
  options: Options = Options {},
}

fn Run.read(self, seed: Int, blind_time: KnownBlindTime = :unknown) -> Estimate {
  end = @detector.tick_at(@seconds)
  deviation = @jitter * @detector.ticks_per_second
  times = jittered(@detector.watch(@rate, @seconds, seed), deviation, end, seed)
  counter = Counter { blindness: if @detector.prolongs { :prolonged } else { :fixed }, blind_time }
  recording = Recording.of_times(times, 0, end, @detector.ticks_per_second)
  estimate(recording, counter, @precision, @options)
}

fn Run.holds_blind_time(self, found: Estimate) -> Bool {
  found.blind_time.seconds.low <= @detector.blind_seconds <= found.blind_time.seconds.high
}

test "a blurred edge gives ranges that hold the mean blind time and the true rate" {
  set_time_limit(120s)
  run = each(
    Run { jitter: 50e-6, precision: 0.02 },
    Run { detector: turnstile, rate: 0.5, seconds: 7200.0 },
    Run {
      detector: Detector { ..tube, prolongs: true },
      rate: 300.0,
      seconds: 100.0,
      jitter: 50e-6,
      precision: 0.03,
      options: Options { max_rate: 900.0 },
    },
  )
  var hits = 0
  for seed in 0..100 {
    found = run.read(seed)
    if found.blind_time.source is :blurred
        and run.holds_blind_time(found)
        and allows(found.rate, run.rate) {
      hits += 1
    }
  }

  expect hits >= 95
}

test "jitter doesn't hide saturation" {
  for seed in 0..100 {
    found = Run { rate: 12_000.0, seconds: 5.0, jitter: 50e-6 }.read(seed)
    expect found.rate is :at_least(bound) and bound.low < 12_000.0
  }
}

// Times that jitter and blind spells that vary blur the edge of the gaps. Ranges still have to
// hold.

import deadtime { Counter, Estimate, KnownBlindTime, Options, Recording, estimate }
import ./coverage { allows }
import ./detector { Detector }
import ./flaws { jittered }

const tube = Detector { blind_seconds: 0.001, prolongs: false }

const turnstile = Detector {
  blind_seconds: 0.8,
  varies_by: 0.2,
  prolongs: false,
  ticks_per_second: 1000.0,
}

data Run {
  detector: Detector = tube,
  rate: F64 = 1000.0,
  seconds: F64 = 60.0,
  // The standard deviation of each time's error, in seconds.
  jitter: F64 = 0.0,
  precision: F64 = 0.05,
  options: Options = Options {},
}

fn Run.read(self, seed: Int, blind_time: KnownBlindTime = :unknown) -> Estimate {
  end = @detector.tick_at(@seconds)
  deviation = @jitter * @detector.ticks_per_second
  times = jittered(@detector.watch(@rate, @seconds, seed), deviation, end, seed)
  counter = Counter { blindness: if @detector.prolongs { :prolonged } else { :fixed }, blind_time }
  recording = Recording.of_times(times, 0, end, @detector.ticks_per_second)
  estimate(recording, counter, @precision, @options)
}

fn Run.holds_blind_time(self, found: Estimate) -> Bool {
  found.blind_time.seconds.low <= @detector.blind_seconds <= found.blind_time.seconds.high
}

test "a blurred edge gives ranges that hold the mean blind time and the true rate" {
  set_time_limit(120s)
  run = each(
    Run { jitter: 50e-6, precision: 0.02 },
    Run { detector: turnstile, rate: 0.5, seconds: 7200.0 },
    Run {
      detector: Detector { ..tube, prolongs: true },
      rate: 300.0,
      seconds: 100.0,
      jitter: 50e-6,
      precision: 0.03,
      options: Options { max_rate: 900.0 },
    },
  )
  var hits = 0
  for seed in 0..100 {
    found = run.read(seed)
    if found.blind_time.source is :blurred
        and run.holds_blind_time(found)
        and allows(found.rate, run.rate) {
      hits += 1
    }
  }

  expect hits >= 95
}

test "jitter doesn't hide saturation" {
  for seed in 0..100 {
    found = Run { rate: 12_000.0, seconds: 5.0, jitter: 50e-6 }.read(seed)
    expect found.rate is :at_least(bound) and bound.low < 12_000.0
  }
}

type Micros = Int where 40 <= it <= 400
type Blur = jitter(Micros) | varied(Micros) | both(Micros, Micros)
type Rate = Int where 500 <= it <= 2500
type RushRate = Int where 10_000 <= it <= 60_000
type TicksPerSecond = Int where 50_000 <= it <= 1_000_000_000

fn Run.blurred_by(self, blur: Blur, ticks_per_second: Int) -> Run {
  (jitter, varies_by) = match blur {
    :jitter(micros) => (micros, 0)
    :varied(micros) => (0, 2 * micros)
    :both(jitter, micros) => (jitter, micros)
  }

  detector = Detector {
    ..@detector,
    varies_by: F64(varies_by) / 1e6,
    ticks_per_second: F64(ticks_per_second),
  }

  Run { ..self, detector, jitter: F64(jitter) / 1e6 }
}

test "any plain blur is allowed for, on either kind of counter" (
  blur: Blur,
  rate: Rate,
  prolongs: Bool,
  ticks_per_second: TicksPerSecond,
  seed: u16,
) {
  // At this confidence, a range that misses is no accident.
  run = Run {
    detector: Detector { ..tube, prolongs },
    rate: F64(rate),
    seconds: if prolongs { 100.0 } else { 30.0 },
    options: Options { confidence: 0.9999 },
  }.blurred_by(blur, ticks_per_second)

  found = run.read(seed)
  expect run.holds_blind_time(found) and allows(found.rate, run.rate)
  expect found.blind_time.source == :blurred
}

test "a saturated counter gives a lower bound, however its edge is blurred" (
  blur: Blur,
  rate: RushRate,
  ticks_per_second: TicksPerSecond,
  seed: u16,
) {
  run = Run { rate: F64(rate), seconds: 5.0 }.blurred_by(blur, ticks_per_second)
  expect run.read(seed).rate is :at_least(bound) and bound.low < run.rate
}

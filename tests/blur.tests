// Times that jitter and blind spells that vary blur the edge of the gaps. Ranges still have to
// hold.

import deadtime {
  Counter, Estimate, Interval, KnownBlindTime, Options, Recording, Stated, estimate,
}
import ./helpers/checks { allows, are_often_true, reach_percent }
import ./helpers/counters { unknown }
import ./helpers/detector { Detector, gate, prolonged_sensor, sensor, turnstile_in_ms }
import ./helpers/flaws { jittered }

const varied_turnstile = Detector { ..turnstile_in_ms, varies_by: 0.2 }

data Trial {
  detector: Detector = sensor,
  rate: F64 = 1000.0,
  seconds: F64 = 60.0,
  // The standard deviation of each time's error, in seconds.
  jitter: F64 = 0.0,
  precision: F64 = 0.05,
  options: Options = Options {},
}

fn Trial.read(self, seed: Int, blind_time: KnownBlindTime = :unknown) -> Estimate {
  end = @detector.tick_at(@seconds)
  deviation = @jitter * @detector.ticks_per_second
  times = jittered(@detector.watch(@rate, @seconds, seed), deviation, end, seed)
  counter = Counter { blindness: if @detector.prolongs { :prolonged } else { :fixed }, blind_time }
  recording = Recording.of_times(times, 0, end, @detector.ticks_per_second)
  estimate(recording, counter, @precision, @options)
}

fn Trial.holds_blind_time(self, found: Estimate) -> Bool {
  found.blind_time.seconds.low <= @detector.blind_seconds <= found.blind_time.seconds.high
}

test "a blurred edge gives ranges that hold the mean blind time and the true rate" {
  set_time_limit(120s)
  trial = each(
    Trial { jitter: 50e-6, precision: 0.02 },
    Trial { detector: varied_turnstile, rate: 0.5, seconds: 7200.0 },
    Trial {
      detector: prolonged_sensor,
      rate: 300.0,
      seconds: 100.0,
      jitter: 50e-6,
      precision: 0.03,
      options: Options { max_rate: 900.0 },
    },
  )
  var held = List<Bool>()
  for seed in 0..100 {
    found = trial.read(seed)
    is_blurred = found.blind_time.source is :blurred
    held.push(is_blurred and trial.holds_blind_time(found) and allows(found.rate, trial.rate))
  }

  expect reach_percent(held, 95)
}

test "jitter doesn't hide saturation" {
  for seed in 0..100 {
    found = Trial { rate: 12_000.0, seconds: 5.0, jitter: 50e-6 }.read(seed)
    expect found.rate is :at_least(bound) and bound.low < 12_000.0
  }
}

test "slight jitter costs little" {
  set_time_limit(120s)
  (jitter, precision) = each((1e-6, 0.05), (10e-6, 0.1))
  var held = List<Bool>()
  for seed in 0..100 {
    found = Trial { jitter, precision }.read(seed)
    expect found.averaging == :precise
    held.push(allows(found.rate, 1000.0))
  }

  expect are_often_true(held)
}

test "a nominal figure is used if it agrees with the blur and is sharper, and otherwise loses" {
  set_time_limit(120s)
  trial = Trial { jitter: 50e-6, precision: 0.02 }
  right = Stated { value: 0.001, standard_error: 1e-6 }
  var held = List<Bool>()
  for seed in 0..100 {
    found = trial.read(seed, :nominal(right))
    expect found == trial.read(seed, :calibrated(right))
    expect found.blind_time.source == :stated and found.averaging == :precise
    held.push(allows(found.rate, 1000.0))
  }

  expect are_often_true(held)
  for loser in [Stated { ..right, value: 0.0005 }, Stated { ..right, standard_error: 0.0005 }] {
    for seed in 0..10 { expect trial.read(seed, :nominal(loser)) == trial.read(seed) }
  }
}

test "a sharp edge still overrules a wrong nominal figure" {
  var held = List<Bool>()
  for seed in 0..100 {
    found = Trial {}.read(seed, :nominal(Stated { value: 0.0012, standard_error: 5e-6 }))
    expect found.blind_time.source == :learned(0) and found.averaging == :precise
    expect found.blind_time.seconds.value.is_near(0.001, 1e-6)
    held.push(allows(found.rate, 1000.0))
  }

  expect are_often_true(held)
}

test "a long recording doesn't widen the range much" {
  seconds = Trial { jitter: 50e-6, seconds: 3000.0 }.read(1).blind_time.seconds
  expect 0.0006 < seconds.low and seconds.high < 0.0014
}

test "the best value is near the mean blind time" {
  trial = each(
    Trial { jitter: 50e-6 },
    Trial { detector: varied_turnstile, rate: 0.5, seconds: 72_000.0 },
  )
  expect (trial.read(1).blind_time.seconds.value / trial.detector.blind_seconds).is_near(1.0, 0.04)
}

test "a counted background is corrected with the blurred range" {
  // It reads 500 a second, which is a true 1,000.
  options = Options { background: :counted(Interval { count: 500_000_000, seconds: 1e6 }) }
  found = Trial { rate: 2000.0, jitter: 50e-6, options }.read(1)
  expect found.background.low < 900.0 and found.background.high > 1100.0
  expect allows(found.rate, 1000.0)
}

test "a rush after a quiet day gives a lower bound, when the blind spell varies" {
  rush = varied_turnstile.watch(25.0, 3600.0, 2).map(time => time + 7_201_000)
  recording =
    Recording.of_times(varied_turnstile.watch(0.5, 7200.0, 1) + rush, 0, 10_801_000, 1000.0)
  found = estimate(recording, unknown, 0.05)
  expect found.rate is :at_least(_) and found.blind_time.seconds.high >= 0.8
}

test "a rush gives a lower bound even if the edge rises within a step of the clock" {
  detector = Detector { ..sensor, varies_by: 116e-6, ticks_per_second: 50_000.0 }
  rate = each(37_933.0, 200_000.0)
  for seed in 0..5 {
    expect Trial { detector, rate, seconds: 5.0 }.read(seed).rate is :at_least(_)
  }
}

test "a rush gives a lower bound if the edge rises plainly, but far faster than the spells vary" {
  detector = Detector { ..sensor, varies_by: 798e-6, ticks_per_second: 548_135.0 }
  expect Trial { detector, rate: 46_721.0, seconds: 5.0 }.read(18).rate is :at_least(_)
}

test "a jammed counter whose spells vary widely is allowed for" {
  detector = Detector { ..sensor, prolongs: true, varies_by: 0.0008, ticks_per_second: 60_087.0 }
  trial = Trial { detector, rate: 2115.0, seconds: 100.0 }
  found = trial.read(0)
  expect trial.holds_blind_time(found) and allows(found.rate, trial.rate)
}

test "a blur that's only a few steps of the clock wide is allowed for" {
  detector = Detector { ..gate, varies_by: 0.06, ticks_per_second: 30.0 }
  trial = Trial { detector, rate: 4.0, seconds: 3600.0 }
  for seed in 0..30 { expect trial.holds_blind_time(trial.read(seed)) }
}

type Micros = Int where 40 <= it <= 400
type Blur = jitter(Micros) | varied(Micros) | both(Micros, Micros)
type Rate = Int where 500 <= it <= 2500
type RushRate = Int where 10_000 <= it <= 60_000
type TicksPerSecond = Int where 50_000 <= it <= 1_000_000_000

fn Trial.blurred_by(self, blur: Blur, ticks_per_second: Int) -> Trial {
  (jitter, varies_by) = match blur {
    :jitter(micros) => (micros, 0)
    :varied(micros) => (0, 2 * micros)
    :both(jitter, micros) => (jitter, micros)
  }

  detector = Detector {
    ..@detector,
    varies_by: F64(varies_by) / 1e6,
    ticks_per_second: F64(ticks_per_second),
  }

  Trial { ..self, detector, jitter: F64(jitter) / 1e6 }
}

test "any plain blur is allowed for, on either kind of counter" (
  blur: Blur,
  rate: Rate,
  prolongs: Bool,
  ticks_per_second: TicksPerSecond,
  seed: u16,
) {
  // At this confidence, a range that misses is no accident.
  trial = Trial {
    detector: Detector { ..sensor, prolongs },
    rate: F64(rate),
    seconds: if prolongs { 100.0 } else { 30.0 },
    options: Options { confidence: 0.9999 },
  }.blurred_by(blur, ticks_per_second)

  found = trial.read(seed)
  expect found.blind_time.source == :blurred and allows(found.rate, trial.rate)

  // In a jam, the longer spells nearly always start over before they end, so no gap shows them.
  hides_long_spells = prolongs and trial.rate * trial.detector.varies_by > 1.5
  expect trial.holds_blind_time(found) or hides_long_spells
}

test "a saturated counter gives a lower bound, however its edge is blurred" (
  blur: Blur,
  rate: RushRate,
  ticks_per_second: TicksPerSecond,
  seed: u16,
) {
  trial = Trial { rate: F64(rate), seconds: 5.0 }.blurred_by(blur, ticks_per_second)
  expect trial.read(seed).rate is :at_least(bound) and bound.low < trial.rate
}

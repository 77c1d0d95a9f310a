// A slow clock's steps needn't be evenly spaced in its ticks. Its times then get answers that hold,
// or a refusal that says what to do.

import deadtime { Counter, Recording, estimate, history, periods }
import random
import ./helpers/checks { allows, allows_total, are_often_true, changes_in }
import ./helpers/counters { calibrated, fixed }
import ./helpers/detector { Detector, sensor, tube, turnstile }
import ./helpers/flaws { Echo, in_frames, jittered }
import ./helpers/sources { drawn_between }

// A steady source, as a camera with this many frames a second stamps it.
data Film { detector: Detector, rate: F64, seconds: Int, frames: F64, ticks_per_second: Int = 1000 }

fn Film.record(self, seed: Int) -> Recording {
  seen = @detector.watch(@rate, F64(@seconds), seed)
  times = in_frames(seen, @frames, F64(@ticks_per_second))
  Recording.of_times(times, 0, @seconds * @ticks_per_second, F64(@ticks_per_second))
}

// Whether the estimate, each of five periods and the total have one range, which holds the truth.
// The total's history also has to have no change. If `may_bound`, a lower bound that holds will do.
fn steady_answers(
  recording: Recording,
  counter: Counter,
  rate: F64,
  precision: F64,
  may_bound: Bool = false,
) -> List<Bool> {
  latest = estimate(recording, counter, precision)
  whole = history(recording, counter, precision)
  boundaries = List.filled_by(6, at => recording.start() + recording.length() * at / 5)
  rates = [latest.rate] + periods(recording, counter, boundaries).periods.map(each => each.rate)
  arrived = rate * recording.latest(recording.length()).seconds
  holds_total = (may_bound or whole.total is :about(_)) and allows_total(whole.total, arrived)
  rates.map(each => (may_bound or each is :single(_)) and allows(each, rate))
    + [holds_total and changes_in(whole).is_empty()]
}

test "a clock whose uneven steps each hold several events is refused by all three calls" {
  film = each(
    Film { detector: sensor, rate: 1000.0, seconds: 60, frames: 30.0 },
    Film { detector: tube, rate: each(100.0, 300.0, 1000.0), seconds: 60, frames: 64.0 },
  )
  (recording, counter) = (film.record(each(0..3)), calibrated(film.detector.blind_seconds))
  expect estimate(recording, counter, 0.05) fails problem and "{problem}".contains("own steps")
  expect history(recording, counter, 0.05) fails problem and "{problem}".contains("own steps")
  expect periods(recording, counter, [0, 10_000]) fails problem
    and "{problem}".contains("own steps")
}

test "frame numbers, a counter that's slower than the frames, and whole seconds are answered" {
  set_time_limit(120s)
  (film, precision) = each(
    (
      Film { detector: sensor, rate: 1000.0, seconds: 60, frames: 30.0, ticks_per_second: 30 },
      0.05,
    ),
    (Film { detector: tube, rate: 300.0, seconds: 60, frames: 64.0, ticks_per_second: 64 }, 0.05),
    (Film { detector: turnstile, rate: each(0.05, 0.5), seconds: 3600, frames: 30.0 }, 0.2),
    (Film { detector: sensor, rate: 1000.0, seconds: 5, frames: 1.0 }, 0.05),
  )
  held = List.filled_by(60, seed => {
    steady_answers(film.record(seed), calibrated(film.detector.blind_seconds), film.rate, precision)
  })

  expect are_often_true(held.join([]))
}

test "times that jitter by two blind times are answered, in fine or coarse ticks" {
  set_time_limit(120s)
  tick = each(1, 1_000_000)
  end = 20_000_000_000
  held = List.filled_by(30, seed => {
    times = jittered(sensor.watch(4000.0, 20.0, seed), 2e6, end, seed).map(time => time / tick)
    recording = Recording.of_times(times, 0, end / tick, 1e9 / F64(tick))
    steady_answers(recording, fixed, 4000.0, 0.05)
  })

  expect are_often_true(held.join([]))
}

// How a clock's steps stray from an even beat, apart from being rounded down to its ticks.
type Unevenness = rounded | jittered | put_forward | put_back | random

// The seconds at which each of its steps begins.
fn Unevenness.steps(self, step: F64, steps: Size, edit rng: random.Rng) -> List<F64> {
  var starts: List<F64> = [0.0]
  for at in 1..=steps {
    is_reset = at == steps / 2
    length = match self {
      :rounded => 1.0
      :jittered => 0.8 + 0.4 * rng.float()
      :put_forward => if is_reset { 1.03 } else { 1.0 }
      :put_back => if is_reset { 0.3 } else { 1.0 }
      :random => 0.5 + rng.float()
    }

    starts.push(starts[at - 1] + step * length)
  }

  starts
}

test "a steady source on any slow clock gets answers that hold, or is told to use its steps" {
  set_time_limit(120s)
  unevenness = each(Unevenness.all)
  var held = List<Bool>(), rng = random.new(1), answered = 0
  for seed in 0..300 {
    // The counter reports from one event in 20 steps to 100 in each, and is blind for up to 80%
    // of the time.
    ticks_per_step = drawn_between(2.0, 1e6, edit rng)
    in_step = drawn_between(0.05, 100.0, edit rng)
    load = drawn_between(0.001, 0.8, edit rng)
    detector = Detector { blind_seconds: load / in_step, prolongs: false }
    rate = in_step / (1.0 - load)

    starts = unevenness.steps(1.0, Size(5 * (4 + rng.below(200))), edit rng)
    ticks =
      starts.map(start => Detector { ..detector, ticks_per_second: ticks_per_step }.tick_at(start))
    times = detector.watch(rate, starts[starts.size - 1], seed).map(time => {
      ticks[starts.partition_point(start => start <= F64(time) / 1e9) - 1]
    })

    end = max(ticks[ticks.size - 1], ticks[ticks.size - 2] + 1)
    recording = Recording.of_times(times, 0, end, ticks_per_step)

    // Random steps that can be a single tick have no beat to be refused by, and look like waves.
    may_bound = unevenness is :random and ticks_per_step < 4.0
    counter = calibrated(detector.blind_seconds)
    answers = steady_answers(recording, counter, rate, 0.2, may_bound) catch problem {
      expect "{problem}".contains("own steps")
      continue
    }

    held.extend(answers)
    answered += 1
  }

  expect are_often_true(held) and answered >= 50
}

// Times in milliseconds, with this many events on each of these ticks.
fn piled(count: Size, ticks: [Int]) -> Recording {
  times = ticks.flat_map(tick => List.filled(count, tick))
  Recording.of_times(times, 0, ticks[ticks.size - 1] + 1, 1000.0)
}

const hardly_blind = calibrated(1e-9)

test "a few steps, steps of under two ticks, and steps with no beat are refused too" {
  (recording, counter) = each(
    (piled(500, [0, 1000, 2003, 3003]), hardly_blind),
    (piled(20, List.filled_by(100, at => at * 100 / 64)), hardly_blind),
    (piled(5, [0, 4, 8, 12, 16, 20, 24, 28, 32, 36, 40, 44, 48, 52, 56, 66, 70]), hardly_blind),
    (piled(20, [0, 41, 50, 123, 190, 217]), fixed),
  )
  expect estimate(recording, counter, 0.05) fails :uneven_clock
}

test "so are steps of which the shortest is only half as long again as the blind time" {
  var rng = random.new(1), ticks: List<Int> = [0]
  for at in 0..300 { ticks.push(ticks[at] + rng.between(15, 45)) }
  counter = calibrated(0.01)
  times = ticks.flat_map(tick => List.filled(if tick % 50 == 0 { 4 } else { 2 }, tick))
  recording = Recording.of_times(times, 0, ticks[300] + 1, 1000.0)
  expect estimate(recording, counter, 0.05) fails :uneven_clock
}

test "it takes four events on a tick to be refused" {
  frames = List.filled_by(300, at => at * 100 / 3)
  expect estimate(piled(4, frames), fixed, 0.05) fails :uneven_clock
  expect estimate(piled(3, frames), fixed, 0.05).rate is :single(rate)
    and rate.low < 98.9 < rate.high
}

test "flashes at random moments aren't taken for a clock" {
  var rng = random.new(1)
  for flashes in 2..200 {
    seconds = List.filled_by(Size(flashes + 20), _ => rng.below(86_400))
    times = seconds[..flashes].flat_map(second => List.filled(950, second)) + seconds[flashes..]
    recording = Recording.of_times(times.sorted(), 0, 86_400, 1.0)
    expect history(recording, fixed, 0.05).total is :at_least(_)
  }
}

test "nor are two flashes that read higher than the counter can" {
  times = List.filled(5000, 100) + List.filled(5000, 203) + [400]
  recording = Recording.of_times(times, 0, 600, 1.0)
  expect history(recording, fixed, 0.05).total is :at_least(_)
}

test "nor are events that are logged again on the same tick" {
  echo = each(
    Echo { chance: 1.0, soonest: 0, latest: 0 },
    Echo { chance: 0.05, soonest: 0, latest: 0, repeats: 3 },
  )
  times = echo.add_to(sensor.watch(300.0, 10.0, 1), 10_000_000_000, 1)
  recording = Recording.of_times(times, 0, 10_000_000_000, 1e9)
  expect estimate(recording, fixed, 0.05).blind_time.source == :stated
}

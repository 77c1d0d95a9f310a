// A history of a week of one-second counts has to take under ten seconds, and so does one of ten
// million event times. So do their periods, of a minute and of a second.

import deadtime { Counter, Recording, Stated, history, periods }
import random

const blind_seconds = 0.001
const true_rate = 1000.0
const time_allowed = 10s

data Failed { reason: Text }

fn main() {
  var rng = random.new(1)

  // Simulating each event would take far longer than the history. A count's standard error is 11.2.
  counts = List.filled_by(604_800, _ => whole(500.0 + 11.2 * rng.normal()))
  exact = Stated { value: blind_seconds, standard_error: 0.0 }
  week = Recording.of_counts(counts, 1.0)
  calibrated = Counter { blindness: :fixed, blind_time: :calibrated(exact) }
  check_history("a week of counts", week, calibrated)
  check_periods("a week of counts", week, calibrated, 60)

  var times = List<Int>(), now = 0.0
  for _ in 0..10_000_000 {
    now += blind_seconds - (1.0 - rng.float()).ln() / true_rate
    times.push(whole(now * 1e9))
  }

  recording = Recording.of_times(times, 0, whole(now * 1e9) + 1, 1e9)
  check_history("ten million event times", recording, Counter { blindness: :fixed })
  check_periods("ten million event times", recording, Counter { blindness: :fixed }, 1_000_000_000)
}

fn whole(number: F64) -> Int {
  number.round().to_int() else panic("the simulation is too long")
}

fn check_history(name: Str, recording: Recording, counter: Counter) {
  started = Clock.monotonic()
  found = history(recording, counter, 0.05)
  took = Clock.monotonic() - started
  Console.print("{name}: {found.stretches.size} stretches in {took.ms()} ms")
  if took >= time_allowed { fail Failed { reason: "{name} took too long" } }

  truth = true_rate * recording.latest(recording.length()).seconds
  if not (found.total is :about(total) and total.value.is_near(truth, 2.0 * total.uncertainty())) {
    fail Failed { reason: "{name} gave the wrong total" }
  }
}

// Each period is `length` ticks or intervals long.
fn check_periods(name: Str, recording: Recording, counter: Counter, length: Int) {
  boundaries = List.filled_by(recording.length() / length + 1, at => at * length)
  started = Clock.monotonic()
  found = periods(recording, counter, boundaries).periods
  took = Clock.monotonic() - started
  Console.print("{name}: {found.size} periods in {took.ms()} ms")
  if took >= time_allowed {
    fail Failed { reason: "the periods of {name} took too long" }
  }

  held = found.count(each => each.rate is :single(rate) and rate.low <= true_rate <= rate.high)
  if found.size != boundaries.size - 1 or 100 * held < 94 * found.size {
    fail Failed { reason: "{name} gave the wrong periods" }
  }
}

// Brings a simulated source closer and closer to a Geiger tube, and prints what the package makes
// of the clicks. It isn't told the tube's blind time.

import deadtime { Answer, Blindness, Counter, Estimate, Interval, Options, Recording, Uncertain }
import random

const blind_seconds = 0.0002
const background_rate = 0.5
const run_seconds = 120
const quiet_seconds = 36_000
const ticks_per_second = 10_000_000

fn main() {
  var rng = random.new(1)
  for blindness in Blindness.all {
    Console.print("A tube with a {blindness.name} blind spell of 200 µs, read to within 5%:")
    quiet_count = clicks(0.0, quiet_seconds, blindness, edit rng).size
    quiet_run = Interval { count: quiet_count, seconds: F64(quiet_seconds) }
    options = Options { background: :counted(quiet_run) }

    for source_rate in [1.0, 30.0, 1000.0, 5000.0, 20_000.0, 100_000.0] {
      times = clicks(source_rate, run_seconds, blindness, edit rng)
      recording =
        Recording.of_times(times, 0, run_seconds * ticks_per_second, F64(ticks_per_second))
      found = deadtime.estimate(recording, Counter { blindness }, 0.05, options) catch problem {
        Console.print("  A source of {source_rate}/s is refused: {problem}")
        continue
      }

      Console.print("  A source of {source_rate}/s reads as {describe(found.rate)}")
      Console.print("    {explain(found)}")
    }
  }
}

fn describe(answer: Answer) -> Text {
  match answer {
    :single(rate) => plus_minus(rate)
    :either(lower, higher) => "{plus_minus(lower)}, or {plus_minus(higher)}"
    :either_or_above(lower, bound) => "{plus_minus(lower)}, or over {bound.floor()}"
    :at_least(bound) => "at least {bound.low.floor()}"
  }
}

fn plus_minus(rate: Uncertain) -> Text {
  "{rate.value.to_fixed(1)} ± {rate.uncertainty().to_fixed(1)}"
}

fn explain(found: Estimate) -> Text {
  seconds = found.blind_time.seconds
  blind_time = match found.blind_time.source {
    :stated | :learned(_) => "blind for {(seconds.value * 1e6).round()} µs"
    :blurred => "blind for {(seconds.low * 1e6).floor()} to {(seconds.high * 1e6).ceil()} µs"
    :bounded => "blind for under {(seconds.high * 1e6).ceil()} µs"
  }

  outcome: Text = match found.averaging {
    :precise => "precise"
    :rate_changed => "the rate has just changed"
    :needs_seconds(needed) => "needs about {needed.round()} s"
    :out_of_reach => "waiting won't help"
  }

  "{found.window.count} clicks in the last {found.window.seconds.to_fixed(2)} s, {blind_time}, {outcome}"
}

// The ticks at which the tube clicks during one run.
fn clicks(source_rate: F64, seconds: Int, blindness: Blindness, edit rng: random.Rng) -> List<Int> {
  var times = List<Int>(), now = 0.0, blind_until = 0.0
  loop {
    now -= (1.0 - rng.float()).ln() / (source_rate + background_rate)
    if now >= F64(seconds) { return times }

    is_seen = now >= blind_until
    if is_seen {
      times.push((now * F64(ticks_per_second)).to_int() else panic("a run is short"))
    }

    if is_seen or blindness is :prolonged { blind_until = now + blind_seconds }
  }
}

// A counter that logs too many of its events twice is refused, since its count is spoiled.

import deadtime {
  Blindness, Counter, Estimate, KnownBlindTime, Problem, Recording, Stated, estimate,
}
import ./helpers/checks { allows, are_often_true, echo_figure }
import ./helpers/counters { unknown }
import ./helpers/detector { Detector, sensor }
import ./helpers/flaws { Echo, jittered, without_echoes }

const about_a_millisecond = Stated { value: 0.001, standard_error: 1e-6 }
const minute = 60_000_000_000
const bounce = Echo { chance: 0.01, soonest: 50_000, latest: 50_000 }

// A minute at a true 1,000 a second, in nanoseconds.
fn logged(echo: Echo, seed: Int) -> List<Int> {
  echo.add_to(sensor.watch(1000.0, 60.0, seed), minute, seed)
}

fn minute_of(times: [Int]) -> Recording { Recording.of_times(times, 0, minute, 1e9) }

fn read_minute(times: [Int], blind_time: KnownBlindTime = :unknown) -> Estimate {
  estimate(minute_of(times), Counter { blindness: :fixed, blind_time }, 0.05)
}

test "an echo after one event in 100 is refused, and doesn't halve the rate" {
  known = each(KnownBlindTime.unknown, :nominal(about_a_millisecond))
  expect read_minute(logged(bounce, 1), known) fails :echoing(_)
}

test "dropping the gaps under the refusal's figure gives a precise rate that holds" {
  set_time_limit(120s)
  echo = each(bounce, Echo { ..bounce, soonest: 0, latest: 100_000 })
  var held = List<Bool>()
  for seed in 0..100 {
    times = logged(echo, seed)
    limit = echo_figure(minute_of(times), unknown)
    expect F64(echo.latest) / 1e9 < limit <= 0.001
    found = read_minute(without_echoes(times, 1e9 * limit))
    expect found.averaging == :precise
    held.push(allows(found.rate, 1000.0))
  }

  expect are_often_true(held)
}

test "the figure is above every echo, when they come at two delays or late in the blind spell" {
  late = Echo { ..bounce, soonest: 400_000, latest: 400_000 }
  expect 0.0004 < echo_figure(minute_of(logged(late, 1)), unknown) <= 0.001

  doubled = Echo { ..bounce, soonest: 0, latest: 0 }
  times = doubled.add_to(logged(bounce, 1), minute, 2)
  expect 50e-6 < echo_figure(minute_of(times), unknown) <= 0.001
}

test "a few strays in the empty band don't hide the echoes" {
  times = logged(bounce, 1)
  strays = List.filled_by(9, at => times[at * 1000] + (at + 1) * 100_000)
  expect read_minute((times + strays).sorted()) fails :echoing(_)
}

test "a nominal blind time tells a long train of echoes from a burst" {
  ringing = Echo { chance: 1.0, soonest: 20_000, latest: 20_000, repeats: 12 }
  expect read_minute(logged(ringing, 1), :nominal(about_a_millisecond)) fails :echoing(_)
}

test "the message gives the figure, and both causes" {
  message = "{Problem.echoing(0.00075)}"
  expect message.contains("under 0.00075 s") and message.contains("echo")
  expect message.contains("isn't a whole number of ticks")
}

test "an echo after one event in 500 is skipped" {
  set_time_limit(120s)
  var held = List<Bool>()
  for seed in 0..100 {
    times = logged(Echo { ..bounce, chance: 0.002 }, seed)
    found = read_minute(times)
    expect found.averaging == :precise

    // With the gaps that the echoes shorten, about one run in 300 has more strays than 86.
    strays =
      List.filled_by(times.size - 1, at => times[at + 1] - times[at]).count(gap => gap < 1_000_000)
    if strays <= 86 {
      expect found.blind_time.source is :learned(_)
      expect found.blind_time.seconds.value.is_near(0.001, 1e-6)
    }

    held.push(allows(found.rate, 1000.0))
  }

  expect are_often_true(held)
}

test "a calibrated blind time leaves the echoes in the count" {
  recording = minute_of(logged(bounce, 1))
  counter = Counter { blindness: :fixed, blind_time: :calibrated(about_a_millisecond) }
  expect estimate(recording, counter, 0.001).rate is :single(rate)
    and rate.value.is_near(1020.0, 15.0)
}

type Percent = Int where 5 <= it <= 100
type Repeats = Int where 1 <= it <= 3
type Delay = Int where 0 <= it <= 80_000
type Rate = Int where 200 <= it <= 2000
type Jitter = Int where 0 <= it <= 20_000
type Step = Int where 1 <= it <= 100_000

test "too many echoes never give a rate, whatever their pattern, the counter or its clock" (
  percent: Percent,
  repeats: Repeats,
  delays: (Delay, Delay),
  rate: Rate,
  blindness: Blindness,
  jitter: Jitter,
  step: Step,
  is_nominal: Bool,
  seed: u16,
) {
  (soonest, latest) = (min(delays.0, delays.1), max(delays.0, delays.1))
  echo = Echo { chance: F64(percent) / 100.0, soonest, latest, repeats }
  end = minute / 6
  seen = Detector { ..sensor, prolongs: blindness is :prolonged }.watch(F64(rate), 10.0, seed)
  times = jittered(echo.add_to(seen, end, seed), F64(jitter), end, seed)
  recording = Recording.of_times(times.map(time => time / step * step), 0, end, 1e9)
  counter = Counter {
    blindness,
    blind_time: if is_nominal { :nominal(about_a_millisecond) } else { :unknown },
  }

  expect estimate(recording, counter, 0.05) fails :echoing(_)
}

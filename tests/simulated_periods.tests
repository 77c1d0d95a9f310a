// Periods of simulated sources.

import deadtime { Period, Recording, estimate, periods }
import ./coverage { allows }
import ./detector { Detector, Phase }
import ./flaws { Echo }
import ./sources { Source, are_often_true }

const second = 1_000_000_000
const steady = Source { phases: [Phase { rate: 1000.0, seconds: 60.0 }], learns: true }

fn every_second_until(last: Size) -> List<Int> { List.filled_by(last + 1, at => at * second) }

// Whether the period's answer allows the true mean rate over it.
fn holds_mean(period: Period, source: Source) -> Bool {
  seconds = period.window.seconds
  events = source.events_by(period.start_seconds + seconds) - source.events_by(period.start_seconds)
  allows(period.gross_rate, events / seconds)
}

test "the seconds of a steady source hold its rate 95 times in 100, and aren't needlessly wide" {
  set_time_limit(120s)
  var hits = 0
  for seed in 0..40 {
    recording = steady.record(seed)
    found = periods(recording, steady.counter(), every_second_until(60))
    expect found.periods.size == 60 and found.periods.all(each => each.rate is :single(_))
    expect found.periods.sum(each => each.window.count) == recording.count()
    expect found.blind_time == estimate(recording, steady.counter(), 0.05).blind_time
    hits += found.periods.count(each => holds_mean(each, steady))
  }

  // Of 2,400, that's 2,280, with a standard error of 10.7. These are three of those either way.
  expect 2248 <= hits <= 2312
}

test "echoes are refused with an estimate's figure, even if they're in no period" {
  times = steady.detector.follow(steady.phases, 1)
  echoed = Echo { chance: 0.01, soonest: 50_000, latest: 50_000 }.add_to(times, 60 * second, 1)
  recording = Recording.of_times(echoed, 0, 60 * second, 1e9)
  var figure = 0.0
  _ = estimate(recording, steady.counter(), 0.05) catch :echoing(seconds) { figure = seconds }
  boundaries: List<Int> = each(every_second_until(60), [0, 1])
  expect periods(recording, steady.counter(), boundaries) fails :echoing(seconds)
    and seconds == figure
}

test "a turnstile's shifts hold their means, though a rush falls inside two of them" {
  set_time_limit(120s)
  hours = [(0.0, 6.0), (0.05, 3.0), (1.0, 1.0), (0.05, 7.0), (1.0, 1.0), (0.05, 4.0), (0.0, 2.0)]
  day = Source {
    phases: hours.map(((rate, length)) => Phase { rate, seconds: 3600.0 * length }),
    detector: Detector { blind_seconds: 0.8, prolongs: false },
    interval: 60.0,
  }

  days = List.filled_by(200, seed => periods(day.record(seed), day.counter(), [0, 480, 960, 1440]))
  for shift in 0..3 {
    expect days.all(each => each.periods[shift].rate is :single(rate) and rate.is_within(0.2))
    expect are_often_true(days.map(each => holds_mean(each.periods[shift], day)))
  }
}

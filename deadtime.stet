// Estimates the true rate of random events from a counter that goes blind after each one.
//
// Make a Recording from event times or interval counts, and pass it to `estimate` for the rate at
// its end, to `history` for the rate over time, or to `periods` for one in each hour or shift.

pub module

import ./core/answer
import ./core/averaging { choose_window, seconds_needed }
import ./core/background as backgrounds { background_rate }
import ./core/blind_time as blind_times { choose_blind_time, foreseen_range }
import ./core/blindness
import ./core/clock/uneven { has_uneven_steps }
import ./core/correction { Correction, is_cautious }
import ./core/echoes { plainly_echoes }
import ./core/period { are_boundaries, check_boundaries, periods_between }
import ./core/problem
import ./core/recording as recordings
import ./core/runs { steady_runs }
import ./core/stretches as stretching { cover, divide, fall_short_only_between_changes }
import ./core/total as totals { add_up }
import ./core/uncertainty { Confidence }
import ./core/window as windows

pub type Answer = answer.Answer
pub type Averaging = averaging.Averaging
pub type Background = backgrounds.Background
pub type BlindTime = blind_times.BlindTime
pub type BlindTimeSource = blind_times.BlindTimeSource
pub type Blindness = blindness.Blindness
pub type Interval = windows.Interval
pub type KnownBlindTime = blind_times.KnownBlindTime
pub type LowerBound = answer.LowerBound
pub type Period = period.Period
pub type Problem = problem.Problem
pub type Recording = recordings.Recording
pub type Stated = uncertainty.Stated
pub type Stretch = stretching.Stretch
pub type Total = totals.Total
pub type Uncertain = uncertainty.Uncertain
pub type Window = windows.Window

pub data Counter {
  // Whether a missed event prolongs the blind spell.
  blindness: Blindness,
  blind_time: KnownBlindTime = :unknown,
}

pub data Options {
  background: Background = :absent,
  // The most events per second that can arrive, background included. It's only used to choose
  // between two rates: the higher is left out if this rules it out, and doesn't rule out the lower.
  max_rate: F64 = F64.infinity(),
  // How often a range should hold the true rate. For one standard error, use 0.6827.
  confidence: F64 = 0.95,
  // From this fraction of the counter's highest possible reading, the answer is a lower bound.
  saturation: F64 = 0.9,
}

pub data Estimate {
  // The source's true rate in events per second, which is `gross_rate` less `background`. By chance
  // it can be negative, and it's left so, since raising it to 0 would bias any average of several.
  rate: Answer,
  // The rate after correcting for missed events, and before subtracting the background.
  gross_rate: Answer,
  background: Uncertain,
  blind_time: BlindTime,
  // The latest part of the recording, which was averaged, with its raw count.
  window: Window,
  averaging: Averaging,
}

pub data History {
  // They cover the whole recording, oldest first.
  stretches: List<Stretch>,
  // The events that arrived from the source, which is `gross_total` less the background. By chance
  // it can be negative.
  total: Total,
  // The true rate added up over the whole recording, background included.
  gross_total: Total,
  background: Uncertain,
  blind_time: BlindTime,
}

pub data Report {
  // One from each boundary to the next, oldest first.
  periods: List<Period>,
  background: Uncertain,
  blind_time: BlindTime,
}

// Estimates the rate at the end of a recording, averaging back only as far as `precision` needs. A
// precision of 0.05 asks for a range that's within 5% of the rate on each side.
pub fn estimate(
  recording: Recording,
  counter: Counter,
  precision: F64,
  options: Options = Options {},
) -> Estimate fails Problem {
  // A setting out of range is refused. Anything else is accepted, but for five reasons.
  spec is_in_range = 0.0 < precision < 1.0
    and 0.5 <= options.confidence <= 0.9999
    and 0.001 <= options.saturation <= 0.999
    and options.max_rate > 0.0
    and options.background.is_in_range()
    and counter.blind_time.is_in_range()
  claim if not is_in_range { fails }
  claim if is_in_range and fails {
    (fails :blind_time_unknown and counter.blind_time is :unknown and not recording.has_gaps())
      or (fails :blind_time_contradicted
        and counter.blind_time is :nominal(_)
        and recording.has_gaps())
      or (fails :echoing(_) and counter.blind_time is not :calibrated(_) and recording.has_gaps())
      or (fails :uneven_clock and recording.has_four_on_a_tick())
      or (fails :background_near_saturation and options.background is :counted(_))
  }

  // Gaps that plainly show too many echoes never give a rate, unless the blind time is calibrated.
  claim if counter.blind_time is not :calibrated(_) and plainly_echoes(recording) { fails }

  // The raw count is exact, and so are the seconds that it took.
  claim if succeeds { recording.ends_with(result.window) }

  // The observed rate is a number, and correcting never lowers it.
  claim if succeeds {
    result.window.observed_rate() >= 0.0 and result.window.observed_rate().is_finite()
  }

  claim if succeeds {
    result.gross_rate.is_at_or_above(result.window.observed_rate())
  }

  // The rate is the gross rate less the background.
  claim if succeeds {
    result.rate.is_difference(result.gross_rate, result.background)
  }

  // The gross rate and the background come from the caller's figures, at the caller's confidence.
  claim if succeeds {
    asked = model_asked_for(counter, options, Confidence(options.confidence), result.blind_time)
    identical(result.gross_rate, asked.true_rate(result.window))
      and identical(result.background, background_rate(options.background, asked))
  }

  // So does a calibrated blind time.
  claim if succeeds and counter.blind_time is :calibrated(stated) {
    identical(result.blind_time.seconds, Confidence(options.confidence).range_of(stated))
  }

  // A counter that can jam never gives one rate alone, unless the caller has set a ceiling.
  claim if succeeds and counter.blindness is :prolonged and options.max_rate == F64.infinity() {
    result.blind_time.seconds.high == 0.0 or result.rate is not :single(_)
  }

  // Even then, the ceiling has to allow the lower rate, and rule out the least that the higher
  // could be, which is at the highest reading and the longest blind time.
  claim if succeeds and can_jam(counter, result.blind_time) and result.gross_rate is :single(only) {
    asked = model_asked_for(counter, options, Confidence(options.confidence), result.blind_time)
    highest_reading = asked.observed_range(result.window).high
    only.low <= options.max_rate < blindness.higher_rate(highest_reading, asked.blind_time.high)
  }

  // No other counter gives two rates.
  claim if succeeds and result.rate.has_two_rates() { can_jam(counter, result.blind_time) }

  // The two lie on each side of one event per blind time, which is where the reading peaks.
  claim if succeeds and result.gross_rate is :either(lower, higher) {
    lower.value * result.blind_time.seconds.value < 1.0
      and higher.value >= 1.0 / result.blind_time.seconds.value
  }

  // Near saturation the answer is a lower bound, wherever in its range the true blind time is. At
  // most, a counter reports one event in each blind time, or 1/e of one if its spells are
  // prolonged.
  spec peak = if counter.blindness is :fixed { 1.0 } else { 0.36787944117144233 }
  claim if succeeds {
    every true_blind_time: F64 {
      if true_blind_time <= result.blind_time.seconds.high
          and result.window.observed_rate() * true_blind_time >= options.saturation * peak {
        result.rate is :at_least(_) and result.averaging is not :precise
      }
    }
  }

  // Far from saturation it never is.
  claim if succeeds and result.rate is :at_least(_) {
    asked = model_asked_for(counter, options, Confidence(options.confidence), result.blind_time)
    asked.may_be_saturated(result.window.count, result.window.least_seconds())
  }

  // Precision is reported exactly where it was reached.
  claim if succeeds {
    (result.averaging is :precise) == result.rate.is_within(precision)
  }

  // It gives up on a steady rate only after using the whole recording.
  claim if succeeds and result.averaging is :needs_seconds(_) | :out_of_reach {
    result.window.length == recording.length()
  }

  // It reports a change only if there's a part that it left out.
  claim if succeeds and result.averaging is :rate_changed {
    result.window.length < recording.length()
  }

  check_precision(precision)
  setup = set_up(recording, counter, options)
  (window, outcome) = choose_window(recording, setup.model, each => {
    setup.model.is_precise(each, setup.background, precision)
  })

  gross_rate = setup.model.true_rate(window)
  proof longer_reaches_too(
    window.observed_rate(),
    setup.blind_time.seconds.high,
    options.saturation * peak,
  )
  Estimate {
    rate: gross_rate.minus(setup.background),
    gross_rate,
    background: setup.background,
    blind_time: setup.blind_time,
    window,
    averaging: if outcome is :out_of_reach {
      setup.forecast(recording, precision, options)
    } else {
      outcome
    },
  }
}

// Gives the rate over the whole of a recording. It's cut wherever the rate changes, and between
// changes into stretches that are about as short as `precision` allows.
pub fn history(
  recording: Recording,
  counter: Counter,
  precision: F64,
  options: Options = Options {},
) -> History fails Problem {
  // Every moment and every event is in exactly one stretch.
  claim if succeeds {
    result.stretches.size > 0 and cover(result.stretches, recording, recording.end())
  }

  claim if succeeds {
    result.stretches.sum(each => each.window.count) == recording.count()
  }

  // Each stretch is corrected as an estimate's window is, by the caller's figures. So its rate is
  // never below the observed one, and it has two rates or a lower bound where they're due.
  claim if succeeds {
    asked = model_asked_for(counter, options, Confidence(options.confidence), result.blind_time)
    every each in result.stretches {
      identical(each.gross_rate, asked.true_rate(each.window))
        and is_cautious(each.gross_rate, each.window, asked)
    }
  }

  // The background comes off each, and precision is reported exactly where it was reached.
  claim if succeeds {
    every each in result.stretches {
      each.is_judged(result.background, precision, result.stretches.size > 1)
    }
  }

  claim if succeeds {
    not result.stretches[0].starts_with_change and fall_short_only_between_changes(result.stretches)
  }

  // The total never looks exact if any stretch has a lower bound or two rates.
  claim if succeeds and result.stretches.any(each => each.rate is not :single(_)) {
    result.total is :at_least(_) and result.gross_total is :at_least(_)
  }

  claim if succeeds { result.gross_total.value() >= F64(recording.count()) }

  check_precision(precision)
  setup = set_up(recording, counter, options)
  runs = steady_runs(recording, setup.model)
  var stretches = divide(recording, runs, setup.model, setup.background, precision)
  if stretches[0].averaging is :out_of_reach {
    stretches[0].averaging = setup.forecast(recording, precision, options)
  }

  has_one_rate = stretches.all(stretch => stretch.gross_rate is :single(_))
  gross_total = add_up(recording, runs, setup.model, has_one_rate)
  History {
    stretches,
    total: gross_total.minus(setup.background, recording.latest(recording.length()).seconds),
    gross_total,
    background: setup.background,
    blind_time: setup.blind_time,
  }
}

// Gives the mean rate from each boundary to the next. Boundaries are in ticks of the caller's
// clock, or in intervals counted from 0, and an event on one belongs to the period that starts
// there.
pub fn periods(
  recording: Recording,
  counter: Counter,
  boundaries: [Int],
  options: Options = Options {},
) -> Report fails Problem {
  // Bad boundaries are refused before anything else is, and good ones never are.
  claim (fails :bad_boundaries) == not are_boundaries(boundaries, recording)

  // There are exactly the periods that were asked for, each with exactly its own events.
  claim if succeeds { result.periods.size == boundaries.size - 1 }
  claim if succeeds {
    every at in 0..result.periods.size {
      result.periods[at].is_part(recording, boundaries[at], boundaries[at + 1])
    }
  }

  // No rate is below the observed one, or looks surer than its reading allows. The background comes
  // off each.
  claim if succeeds {
    asked = model_asked_for(counter, options, Confidence(options.confidence), result.blind_time)
    every each in result.periods {
      is_cautious(each.gross_rate, each.window, asked)
        and each.rate.is_difference(each.gross_rate, result.background)
    }
  }

  check_boundaries(boundaries, recording)
  setup = set_up(recording, counter, options)
  runs = steady_runs(recording, setup.model)
  Report {
    periods: periods_between(boundaries, recording, runs, setup.model, setup.background),
    background: setup.background,
    blind_time: setup.blind_time,
  }
}

// What holds for the whole of a recording. `sharpens` is whether more gaps would narrow its blind
// time.
data Setup { blind_time: BlindTime, sharpens: Bool, model: Correction, background: Uncertain }

fn check_precision(precision: F64) fails Problem {
  if not (0.0 < precision < 1.0) { fail :bad_precision }
}

// Makes every refusal of the recording, the counter or the options.
fn set_up(recording: Recording, counter: Counter, options: Options) -> Setup fails Problem {
  if not (0.001 <= options.saturation <= 0.999) { fail :bad_saturation }
  if not (options.max_rate > 0.0) { fail :bad_max_rate }
  confidence = Confidence(options.confidence)
  choice = choose_blind_time(recording, counter.blind_time, confidence)
  blind_time = choice.blind_time
  if has_uneven_steps(recording, blind_time.seconds.low) { fail :uneven_clock }
  model = Correction {
    blindness: counter.blindness,
    blind_time: blind_time.seconds,
    confidence,
    saturation: options.saturation,
    max_rate: options.max_rate,
  }

  background = background_rate(options.background, model)
  Setup { blind_time, sharpens: choice.sharpens, model, background }
}

spec fn can_jam(counter: Counter, blind_time: BlindTime) -> Bool {
  counter.blindness is :prolonged and blind_time.seconds.high != 0.0
}

spec fn model_asked_for(
  counter: Counter,
  options: Options,
  confidence: Confidence,
  blind_time: BlindTime,
) -> Correction {
  Correction {
    blindness: counter.blindness,
    blind_time: blind_time.seconds,
    confidence,
    saturation: options.saturation,
    max_rate: options.max_rate,
  }
}

// The seconds that a recording would need, allowing for a blind time that sharpens meanwhile, and
// with it the correction of a counted background.
fn Setup.forecast(self, recording: Recording, precision: F64, options: Options) -> Averaging {
  claim result is :needs_seconds(_) | :out_of_reach

  whole = recording.latest(recording.length())
  needed = seconds_needed(whole, longer => {
    foreseen = if @sharpens {
      foreseen_range(@blind_time, recording, longer.seconds / whole.seconds)
    } else {
      @blind_time.seconds
    }

    model = Correction { ..@model, blind_time: foreseen }

    // A recording that would be refused isn't precise.
    background = background_rate(options.background, model) catch _ { return false }
    model.is_precise(longer, background, precision)
  })

  if needed is some(seconds) { :needs_seconds(seconds) } else { :out_of_reach }
}

proof fn longer_reaches_too(rate: F64, longest: F64, load: F64) {
  require rate >= 0.0, load > 0.0
  claim every blind_time: F64 {
    if blind_time <= longest and rate * blind_time >= load { rate * longest >= load }
  }
}

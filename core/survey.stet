// Walks through a recording in either direction, and looks for a change in what it has passed.
//
// The likeliest place for a rise is always a corner of the lower convex hull of the running count,
// and for a fall, of the upper one. Random events leave only about log n corners, so it can look
// again at every step, as if the recording ended there.

import ./correction { Correction }
import ./recording { Recording }
import ./steadiness { fit_of_rise }
import ./walk { Mark, seconds_in_doubt, step_toward }
import ./window { Interval, no_time }

// One side of a hull. `behind` is all that was passed before its `start`, in `steps_behind` steps.
data Side { start: Mark, behind: Interval, steps_behind: Int, own: Interval }

type Survey {
  here: Mark,
  passed: Interval = no_time,
  steps: Int = 0,
  // How much longer its first step and its latest may have been watched. A side that's tested for
  // being the busier is given that time.
  first_doubt: F64,
  latest_doubt: F64 = 0.0,
  // The area under the running count, in events times seconds.
  area: F64 = 0.0,
  // Each side has a higher rate than the one before it.
  rising: List<Side> = [],
  // Each has a lower one.
  falling: List<Side> = [],
}

data Candidate { cut: Mark, behind: Interval, fit: F64 }

// A corner that's this many steps back is in every test, one that's twice as far is in every second
// test, and so on. So a change shows only a little late, and a smooth drift, which leaves many
// corners, stays cheap.
const steps_always_tested = 64

// A silent counter may be a jammed one, and one event from beside the silence would hide that. So a
// cut that leaves one side empty wins, unless another is e to this power times as likely.
const preference_for_silence = 6.0

// A step is placed where it fits best, so luck alone adds about this much to its evidence.
const luck_of_a_step = 4.0

// The first change that shows on the way from one mark to another.
internal fn first_change(recording: Recording, from: Mark, to: Mark, model: Correction) -> Mark? {
  var survey = Survey(recording, from), fast_steps = 0
  loop {
    step = survey.advance(recording, to)
    if survey.here == to { return survey.best_cut(model)?.cut }

    // Only a step that's faster than the mean adds to the evidence for a rise, and only a slower
    // one to that for a fall.
    found = if is_slower(survey.passed, step) {
      fast_steps += 1
      survey.best_rise(reach(fast_steps), recording.is_timed(), model)
    } else {
      survey.best_fall(reach(survey.steps - fast_steps), model)
    }

    if found is some(best) { return best.cut }
  }
}

// How many steps back the test with this number looks.
fn reach(test_number: Int) -> Int { steps_always_tested << test_number.trailing_zeros() }

// The best place for a single cut between two marks, if any is convincing. On a drift, the cut that
// fits best has a lucky count on one side and an unlucky one on the other, so ranges beside it
// would miss too often. There it's the middle instead.
internal fn best_change(recording: Recording, start: Mark, end: Mark, model: Correction) -> Mark? {
  var survey = Survey(recording, start)
  while survey.here != end { _ = survey.advance(recording, end) }
  best = try survey.best_cut(model)
  if not survey.is_drift(best.behind, model) { return best.cut }

  at = recording.cut_after(start.at, survey.passed.seconds / 2.0, end.at)
  if at == end.at { return best.cut }
  Mark { at, count: start.count + recording.between(start.at, at).count }
}

fn Survey.new(recording: Recording, from: Mark) -> Survey {
  Survey { here: from, first_doubt: seconds_in_doubt(recording, from) }
}

// Whether an even slope explains the counts better than a step after `behind` does, by Pearson's
// statistic. If either is true, the other explains at most three quarters as much.
fn Survey.is_drift(self, behind: Interval, model: Correction) -> Bool {
  count = F64(@passed.count)
  share = behind.seconds / @passed.seconds
  slope = 12.0 * (@area / @passed.seconds - count / 2.0).powi(2)
  step = (F64(behind.count) - count * share).powi(2) / (share * (1.0 - share))
  variance = count * model.most_variance_ratio(count / @passed.seconds)
  slope > step - luck_of_a_step * variance
}

// Takes one step, and returns what it passed.
fn Survey.advance(edit self, recording: Recording, goal: Mark) -> Interval {
  (next, own) = step_toward(recording, @here, goal)
  side = Side { start: @here, behind: @passed, steps_behind: @steps, own }
  extend_hull(edit @rising, side, (last, new) => is_slower(last, new))
  extend_hull(edit @falling, side, (last, new) => is_slower(new, last))
  @area += own.seconds * (F64(@passed.count) + F64(own.count) / 2.0)
  @here = next
  @passed = @passed.plus(own)
  @steps += 1
  @latest_doubt = seconds_in_doubt(recording, next)
  own
}

fn extend_hull(edit hull: List<Side>, side: Side, is_corner: pure fn(Interval, Interval) -> Bool) {
  var new = side
  while hull.last() is some(last) and not is_corner(last.own, new.own) {
    new = Side { ..last, own: last.own.plus(new.own) }
    _ = hull.pop()
  }

  hull.push(new)
}

fn is_slower(one: Interval, other: Interval) -> Bool {
  F64(one.count) * other.seconds < F64(other.count) * one.seconds
}

// Of the convincing cuts, the one that fits best.
fn Survey.best_cut(self, model: Correction) -> Candidate? {
  better(@best_rise(@steps, false, model), @best_fall(@steps, model))
}

fn Survey.best_rise(self, steps_back: Int, ends_at_event: Bool, model: Correction) -> Candidate? {
  best_corner(@rising, @steps - steps_back, (behind, since) => {
    busy = Interval { ..since, seconds: since.seconds + @latest_doubt }
    fit_of_rise(behind, busy, ends_at_event, model)
  })
}

fn Survey.best_fall(self, steps_back: Int, model: Correction) -> Candidate? {
  best_corner(@falling, @steps - steps_back, (behind, since) => {
    busy = Interval { ..behind, seconds: behind.seconds + @first_doubt }
    fit_of_rise(since, busy, false, model)
  })
}

fn best_corner(
  hull: [Side],
  first_step: Int,
  fit_of: pure fn(Interval, Interval) -> F64?,
) -> Candidate? {
  var best: Candidate? = none, since = no_time
  for side in reverse hull[1..] {
    if side.steps_behind < first_step { break }

    // Adding up from this end keeps a brief part from being lost in the rounding of a long one.
    since = since.plus(side.own)
    fit = fit_of(side.behind, since) else continue
    bonus = if side.behind.count == 0 or since.count == 0 { preference_for_silence } else { 0.0 }
    best = better(best, Candidate { cut: side.start, behind: side.behind, fit: fit + bonus })
  }

  best
}

fn better(one: Candidate?, other: Candidate?) -> Candidate? {
  first = one else return other
  if other is some(second) and second.fit > first.fit { other } else { one }
}

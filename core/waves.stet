// Notices events that come in waves, each too small to show as a change.
//
// It cuts a few dozen events at a time into short cells, then into cells twice as long, and so on.
// In a wave, a full cell tends to have full neighbors. Blind spells, jitter and the clock's
// rounding all work the other way, so they aren't mistaken for one.

import ./cells { cells_of }
import ./correction { Curve }
import ./recording { Recording }
import ./span { Span }
import ./uncertainty { Uncertain }
import ./window { Interval }

// How far something is over what chance gives on average, and the variance that chance gives it.
internal data Excess { value: F64 = 0.0, variance: F64 = 0.0 }

// One sign of waves among `count` events. If the excess were as large as that count, the waves
// would hide `stake` events.
data Measure { excess: Excess = Excess {}, count: Int = 0, stake: F64 = 0.0 }

// The first measure goes by how much the shortest cells vary, and the rest by how alike neighbors
// are, at each length of cell. `count` is of all the events that were seen.
internal data Waves { count: Int = 0, measures: [Measure; 8] = [Measure {}; 8] }

// What the likely waves hide in some part of a recording, and what the plain ones do.
internal data Hidden { likely: F64 = 0.0, plain: F64 = 0.0 }

// A run is looked at in parts of about this many events.
internal const events_in_a_part = 32.0

// The shortest cells are this many to an event.
const cells_per_event = 8.0

// But each is at least this many blind times long. A round number could keep the cells in step with
// a busy counter's nearly regular events.
const spells_per_cell = 1.07

// An echo, or a slow clock's pile, would make one event look like a wave. So an event is no
// evidence of one if it's within this many blind times of the one before.
const closest_in_a_wave = 0.5

// Each measure's variance is taken from its own terms. With few events those can all be tiny, so a
// part starts with this much.
const least_variance = 0.1

// From this many standard errors, waves are likely enough to widen a range.
const likely_sigmas = 3.0

// From this many they're plain, and may change the form of an answer.
const plain_sigmas = 4.5

// A part is steadier than what's around it if its waves fall short of theirs by this many.
const steadier_sigmas = 3.0

// The waves in a span of the run that has this curve.
internal fn Waves.new(recording: Recording, span: Span, curve: Curve, blind_time: F64) -> Waves {
  var waves = Waves { count: span.window(recording).count }, here = span.start
  if curve.observed == 0.0 or curve.bend == 0.0 { return waves }

  cell_seconds = max(spells_per_cell * blind_time, 1.0 / (cells_per_event * curve.observed))
  too_close = blind_time * closest_in_a_wave
  while here < span.end {
    next = recording.cut_after(here, events_in_a_part / curve.observed, span.end)
    cells = cells_of(recording, Span { start: here, end: next }, cell_seconds, too_close)
    waves.add_part(cells, curve.bend)
    here = next
  }

  waves
}

fn Waves.add_part(edit self, take cells: List<Interval>, bend: F64) {
  if cells.size < 2 { return }
  @measures[0].add(Measure(excess_scatter(cells), cells, bend))
  for at in 1..@measures.size {
    if cells.size < 3 { break }
    @measures[at].add(Measure(likeness(cells), cells, bend))
    merge_pairs(edit cells)
  }
}

// The excess is the variance of the reading, times the square of a cell's seconds for each cell.
// Each second hides half the bend times that variance.
fn Measure.new(excess: Excess, cells: [Interval], bend: F64) -> Measure {
  whole = joined(cells)
  stake = F64(whole.count) * bend / 2.0 * F64(cells.size) / whole.seconds
  Measure { excess, count: whole.count, stake }
}

// How much more the cells vary than random events can. This sees a wave that's no longer than a
// cell.
fn excess_scatter(cells: [Interval]) -> Excess {
  whole = joined(cells)
  var excess = Excess { variance: least_variance }
  for cell in cells {
    (count, share) = (F64(cell.count), cell.seconds / whole.seconds)
    expected = share * F64(whole.count)
    excess.add_term((count - expected).powi(2) - count * (1.0 - share), expected)
  }

  excess
}

// The covariance of each cell with the next, added up.
fn likeness(cells: [Interval]) -> Excess {
  whole = joined(cells)
  observed = whole.observed_rate()
  unlikeness = chance_unlikeness(cells)
  var excess = Excess { variance: least_variance }, previous = 0.0
  for cell in cells {
    expected = observed * cell.seconds
    deviation = F64(cell.count) - expected
    excess.add_term(deviation * (previous + unlikeness * deviation), expected)
    previous = deviation
  }

  excess
}

// Deviations from the cells' own mean add up to 0. That makes even random neighbors look unalike,
// by this fraction of their squares.
fn chance_unlikeness(cells: [Interval]) -> F64 {
  var neighbors = 0.0, all_pairs = 0.0, before = 0.0, previous = 0.0
  for cell in cells {
    neighbors += previous * cell.seconds
    all_pairs += 2.0 * before * cell.seconds
    before += cell.seconds
    previous = cell.seconds
  }

  neighbors / all_pairs
}

fn joined(cells: [Interval]) -> Interval {
  Interval { count: cells.sum(each => each.count), seconds: cells.sum(each => each.seconds) }
}

// An odd one at the end is left out.
fn merge_pairs(edit cells: List<Interval>) {
  pairs = cells.size / 2
  for at in 0..pairs { cells[at] = joined(cells[2 * at..2 * at + 2]) }
  cells.truncate(pairs)
}

// A term that's far too large for a cell that expects so many is as good as several smaller ones.
fn Excess.add_term(edit self, term: F64, expected: F64) {
  @value += term
  @variance += term.abs() * min(term.abs(), 2.0 * (1.0 + expected))
}

fn Measure.add(edit self, other: Measure) {
  @excess.value += other.excess.value
  @excess.variance += other.excess.variance
  @count += other.count
  @stake += other.stake
}

internal fn Waves.add(edit self, other: Waves) {
  @count += other.count
  for at, measure in other.measures { @measures[at].add(measure) }
}

// A part's share of the most that any measure shows to be hidden, unless it's steadier than that.
internal fn Waves.hidden_in(self, part: Waves) -> Hidden {
  var hidden = Hidden {}
  for at, measure in @measures {
    sigmas = measure.excess.value / measure.excess.variance.sqrt()
    if not (sigmas > likely_sigmas) { continue }

    own = part.measures[at]
    share = F64(own.count) / F64(measure.count)
    error = max(own.excess.variance, share * measure.excess.variance).sqrt()
    if own.excess.value < share * measure.excess.value - steadier_sigmas * error { continue }

    events = own.stake * measure.excess.value / F64(measure.count)
    hidden = hidden.or_more(Hidden {
      likely: events,
      plain: if sigmas > plain_sigmas { events } else { 0.0 },
    })
  }

  hidden
}

internal fn Hidden.or_more(self, other: Hidden) -> Hidden {
  Hidden { likely: max(@likely, other.likely), plain: max(@plain, other.plain) }
}

internal fn Hidden.plus(self, other: Hidden) -> Hidden {
  Hidden { likely: @likely + other.likely, plain: @plain + other.plain }
}

internal fn Hidden.per_second(self, seconds: F64) -> Hidden {
  Hidden { likely: @likely / seconds, plain: @plain / seconds }
}

// What the high end of a range has to allow. It's doubled, since cells smooth over the crests.
internal fn Hidden.allowance(self) -> F64 { 2.0 * @likely }

// Whether this range has to become a lower bound instead. Crests may even be jams, so only slight
// waves can be allowed for.
internal fn Hidden.outgrows(self, range: Uncertain) -> Bool {
  @plain > 0.0 and @plain > min((range.high - range.value) / 4.0, range.value / 50.0)
}

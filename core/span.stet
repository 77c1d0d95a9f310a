// Any part of a recording, by its place and not by what's in it.

import ./recording { Recording }
import ./window { Window }

// The ticks or intervals `start..end`.
internal data Span { start: Int, end: Int }

internal fn Span.window(self, recording: Recording) -> Window { recording.between(@start, @end) }

// What the two have in common.
internal fn Span.overlap(self, other: Span) -> Span {
  Span { start: max(@start, other.start), end: min(@end, other.end) }
}

// Its first interval, or step of the clock.
internal fn Span.first_step(self, recording: Recording) -> Span {
  Span { ..self, end: recording.cut_after(@start, 0.0, @end) }
}

// Its last interval, or step of the clock.
internal fn Span.last_step(self, recording: Recording) -> Span {
  Span { ..self, start: @end - min(recording.step(), @end - @start) }
}

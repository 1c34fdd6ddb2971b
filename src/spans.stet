// Stretches of time.
import json { Json }

// Includes `from` and excludes `to`. It's empty unless `from` is earlier.
pub data Span { from: Moment, to: Moment }
pub Span is Json

pub fn Span.has(self, moment: Moment) -> Bool { @from <= moment < @to }
pub fn Span.is_empty(self) -> Bool { @to <= @from }
pub fn Span.length(self) -> Duration { @to - @from }
pub fn Span.overlaps(self, other: Span) -> Bool { not @within(other).is_empty() }

// Returns the part of this span that's also in `other`.
pub fn Span.within(self, other: Span) -> Span {
  Span { from: max(@from, other.from), to: min(@to, other.to) }
}

pub fn Span.before(self, moment: Moment) -> Span { Span { from: @from, to: min(@to, moment) } }
pub fn Span.since(self, moment: Moment) -> Span { Span { from: max(@from, moment), to: @to } }

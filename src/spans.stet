// Stretches of time.

// Includes `from` and excludes `to`. It's empty unless `from` is earlier.
pub data Span { from: Moment, to: Moment }

pub fn Span.has(self, moment: Moment) -> Bool { @from <= moment < @to }
pub fn Span.is_empty(self) -> Bool { @to <= @from }
pub fn Span.length(self) -> Duration { @to - @from }
pub fn Span.overlaps(self, other: Span) -> Bool { not @within(other).is_empty() }

// Returns the part of this span that's also in `other`.
pub fn Span.within(self, other: Span) -> Span {
  Span { from: max(@from, other.from), to: min(@to, other.to) }
}

pub fn Span.before(self, moment: Moment) -> Span { Span { from: @from, to: min(@to, moment) } }
pub fn Span.since(self, moment: Moment) -> Span { Span { from: max(@from, moment), to: @to } }

// Returns the parts of this span that none of `others` has, in order.
pub fn Span.without(self, others: [Span]) -> List<Span> {
  var parts = List<Span>(), rest = self
  for other in others.filter(span => @overlaps(span)).sorted_by(span => span.from) {
    parts.push(rest.before(other.from))
    rest = rest.since(other.to)
  }

  parts.push(rest)
  parts.filter(part => not part.is_empty())
}

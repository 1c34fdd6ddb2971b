// Stretches of time.

// Includes `from` and excludes `to`. It's empty unless `from` is earlier.
pub data Span { from: Moment, to: Moment }

pub spec fn is_in_any(t: Moment, spans: [Span]) -> Bool {
  any span in spans { span.from <= t < span.to }
}

pub spec fn share_a_moment(a: Span, b: Span) -> Bool {
  any t: Moment { a.from <= t < a.to and b.from <= t < b.to }
}

pub fn Span.has(self, moment: Moment) -> Bool { @from <= moment < @to }
pub fn Span.is_empty(self) -> Bool { @to <= @from }
pub fn Span.length(self) -> Duration { @to - @from }

pub fn Span.overlaps(self, other: Span) -> Bool {
  claim result == share_a_moment(self, other)

  not @within(other).is_empty()
}

// Returns the part of this span that's also in `other`.
pub fn Span.within(self, other: Span) -> Span {
  Span { from: max(@from, other.from), to: min(@to, other.to) }
}

pub fn Span.before(self, moment: Moment) -> Span { Span { from: @from, to: min(@to, moment) } }
pub fn Span.since(self, moment: Moment) -> Span { Span { from: max(@from, moment), to: @to } }

// Returns the parts of this span that none of `others` has.
pub fn Span.without(self, others: [Span]) -> List<Span> {
  claim every t: Moment {
    is_in_any(t, result) == (@from <= t < @to and not is_in_any(t, others))
  }

  // The parts are in order, and none is empty or touches another.
  claim every part in result { part.from < part.to }
  claim every i in 0..result.size {
    every j in 0..i { result[j].to < result[i].from }
  }

  cuts = others.filter(span => @overlaps(span)).sorted_by(span => span.from)
  var parts = List<Span>(), rest = self
  for done, cut in cuts {
    invariant every t: Moment {
      (is_in_any(t, parts) or rest.from <= t < rest.to)
        == (@from <= t < @to and not is_in_any(t, cuts[..done]))
    }

    invariant every part in parts { part.from < part.to < rest.from }

    invariant every part in parts {
      every k in done..cuts.size { part.to <= cuts[k].from }
    }

    if rest.from < cut.from { parts.push(rest.before(cut.from)) }
    rest = rest.since(cut.to)
  }

  if not rest.is_empty() { parts.push(rest) }
  parts
}

// Returns true if `others` have every moment of this span between them.
pub fn Span.is_covered_by(self, others: [Span]) -> Bool {
  claim result == every t: Moment {
    if @from <= t < @to { is_in_any(t, others) }
  }

  parts = @without(others)
  parts.is_empty()
}

// Returns the shortest span that has all of these.
pub fn around(spans: [Span]) -> Span {
  claim every span in spans { result.from <= span.from and span.to <= result.to }

  var whole = spans.first() else Span { from: Moment.epoch(), to: Moment.epoch() }
  for span in spans {
    whole = Span { from: min(whole.from, span.from), to: max(whole.to, span.to) }
  }

  whole
}

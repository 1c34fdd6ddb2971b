// The parts of an incident that a logger's pieces don't vouch for.
import ./pieces { Cause, Piece }
import ./spans { Span }

pub data Hole { span: Span, cause: Cause }

pub spec fn is_missing(holes: [Hole], t: Moment) -> Bool {
  any hole in holes { hole.span.from <= t < hole.span.to }
}

spec fn records(piece: Piece, t: Moment) -> Bool {
  piece.content is :recorded(_) and piece.span.from <= t < piece.span.to
}

spec fn is_missing_for(cause: Cause, holes: [Hole], t: Moment) -> Bool {
  any hole in holes { hole.cause == cause and hole.span.from <= t < hole.span.to }
}

// The cause given by the last piece that says this moment was lost, or else `absence`.
spec fn cause_at(t: Moment, pieces: [Piece], absence: Cause) -> Cause {
  last = pieces.last() else return absence
  if last.content is :lost(cause) and last.span.from <= t < last.span.to { return cause }
  cause_at(t, pieces[..pieces.size - 1], absence)
}

// The holes are in order, and none is empty or overlaps another. Two touch only if their causes
// differ, so there's just one way to list them.
spec fn are_neat(holes: [Hole]) -> Bool {
  (every hole in holes { hole.span.from < hole.span.to })
    and (every i in 0..holes.size {
      every j in 0..i { holes[j].span.to <= holes[i].span.from }
    })
    and every i in 1..holes.size {
      holes[i - 1].span.to < holes[i].span.from or holes[i - 1].cause != holes[i].cause
    }
}

// Returns one logger's holes. Time that no piece mentions gets the cause `absence`.
pub fn find(window: Span, pieces: [Piece], absence: Cause) -> List<Hole> {
  // A moment is listed as missing exactly if it's in the window and no piece recorded it.
  claim every t: Moment {
    is_missing(result, t)
      == (window.from <= t < window.to and not any piece in pieces { records(piece, t) })
  }

  claim are_neat(result)

  // Every moment of a hole was lost for the cause that the hole gives.
  claim every hole in result {
    every t: Moment {
      if hole.span.from <= t < hole.span.to { hole.cause == cause_at(t, pieces, absence) }
    }
  }

  var holes = List<Hole>()
  add(edit holes, Hole { span: window, cause: absence })
  for piece in pieces { holes = apply(holes, piece) }

  holes
}

// Returns the holes that may hide lines which the logger heard. If that time comes round again they
// have to stay, since recording it would hide the loss.
pub fn written_off(span: Span, pieces: [Piece]) -> List<Hole> {
  find(span, pieces, :dead).filter(hole => hole.cause is :clock_changed | :expired | :damaged)
}

spec fn is_cause_after(piece: Piece, holes: [Hole], cause: Cause, t: Moment) -> Bool {
  if piece.content is :lost(given) and piece.span.from <= t < piece.span.to {
    cause == given
  } else {
    is_missing_for(cause, holes, t)
  }
}

spec fn all_end_by(holes: [Hole], t: Moment) -> Bool {
  every hole in holes { hole.span.to <= t }
}

// A recorded piece fills the holes under it, and a lost one explains them.
fn apply(holes: [Hole], piece: Piece) -> List<Hole> {
  proved require are_neat(holes)
  claim are_neat(result)
  claim every t: Moment {
    is_missing(result, t) == (is_missing(holes, t) and not records(piece, t))
  }

  claim every t: Moment {
    every cause: Cause {
      if is_missing_for(cause, result, t) { is_cause_after(piece, holes, cause, t) }
    }
  }

  if piece.span.is_empty() { return copy holes }
  var remaining = List<Hole>()
  for done, hole in holes {
    invariant if done == 0 {
      remaining.is_empty()
    } else {
      all_end_by(remaining, holes[done - 1].span.to)
    }

    add(edit remaining, Hole { ..hole, span: hole.span.before(piece.span.from) })
    if piece.content is :lost(cause) {
      add(edit remaining, Hole { span: hole.span.within(piece.span), cause })
    }

    add(edit remaining, Hole { ..hole, span: hole.span.since(piece.span.to) })
  }

  remaining
}

// Leaves out an empty hole, and joins one that continues the last for the same cause.
fn add(edit holes: List<Hole>, hole: Hole) {
  proved require are_neat(holes), hole.span.is_empty() or all_end_by(holes, hole.span.from)
  claim are_neat(holes)
  claim if hole.span.is_empty() { holes == old holes } else { all_end_by(holes, hole.span.to) }
  claim every t: Moment {
    every cause: Cause {
      is_missing_for(cause, holes, t)
        == (is_missing_for(cause, old holes, t)
          or (cause == hole.cause and hole.span.from <= t < hole.span.to))
    }
  }

  claim every t: Moment {
    is_missing(holes, t) == (is_missing(old holes, t) or hole.span.from <= t < hole.span.to)
  }

  if hole.span.is_empty() { return }
  if edit holes.last() is some(last)
      and last.cause == hole.cause
      and last.span.to == hole.span.from {
    last.span.to = hole.span.to
  } else {
    holes.push(hole)
  }
}

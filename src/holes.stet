// The parts of an incident that a logger's pieces don't vouch for.
import ./pieces { Cause, Piece }
import ./spans { Span }

pub data Hole { span: Span, cause: Cause }

spec fn is_missing(holes: [Hole], t: Moment) -> Bool {
  any hole in holes { hole.span.from <= t < hole.span.to }
}

spec fn records(piece: Piece, t: Moment) -> Bool {
  piece.content is :recorded(_) and piece.span.from <= t < piece.span.to
}

// Returns one logger's holes, in order. Time that no piece mentions gets the cause `absence`.
pub fn find(window: Span, pieces: [Piece], absence: Cause) -> List<Hole> {
  // A moment is listed as missing exactly if it's in the window and no piece recorded it.
  claim every t: Moment {
    is_missing(result, t)
      == (window.from <= t < window.to and not any piece in pieces { records(piece, t) })
  }

  var holes = List<Hole>()
  add(edit holes, Hole { span: window, cause: absence })
  for piece in pieces { holes = apply(holes, piece) }

  holes
}

// A recorded piece fills the holes under it, and a lost one explains them.
fn apply(holes: [Hole], piece: Piece) -> List<Hole> {
  claim every t: Moment {
    is_missing(result, t) == (is_missing(holes, t) and not records(piece, t))
  }

  if piece.span.is_empty() { return copy holes }
  var remaining = List<Hole>()
  for hole in holes {
    add(edit remaining, Hole { ..hole, span: hole.span.before(piece.span.from) })
    if piece.content is :lost(cause) {
      add(edit remaining, Hole { span: hole.span.within(piece.span), cause })
    }

    add(edit remaining, Hole { ..hole, span: hole.span.since(piece.span.to) })
  }

  remaining
}

// Leaves out an empty hole, and joins one that continues the last for the same cause.
fn add(edit holes: List<Hole>, hole: Hole) {
  claim every t: Moment {
    is_missing(holes, t) == (is_missing(old holes, t) or hole.span.from <= t < hole.span.to)
  }

  if hole.span.is_empty() { return }
  if edit holes.last() is some(last)
      and last.cause == hole.cause
      and last.span.from <= hole.span.from == last.span.to {
    last.span.to = hole.span.to
  } else {
    holes.push(hole)
  }
}

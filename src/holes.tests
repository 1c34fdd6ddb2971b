import ./helpers { Second, at, span }

fn recorded(from: Int, to: Int) -> Piece { Piece { span: span(from, to), content: :recorded([]) } }

fn lost(from: Int, to: Int, cause: Cause) -> Piece {
  Piece { span: span(from, to), content: :lost(cause) }
}

fn hole(from: Int, to: Int, cause: Cause) -> Hole { Hole { span: span(from, to), cause } }

test "a logger that gave nothing is missing for the whole window" {
  expect find(span(10, 20), [], :dead) == [hole(10, 20, :dead)]
}

test "pieces that meet leave no hole" {
  expect find(span(10, 20), [recorded(15, 25), recorded(5, 15)], :dead) == []
}

test "each hole has its own cause, and neighbors with one cause are joined" {
  pieces = [lost(12, 13, :expired), recorded(13, 17), lost(8, 12, :expired), lost(17, 18, :stalled)]
  expect find(span(10, 20), pieces, :late)
    == [hole(10, 13, :expired), hole(17, 18, :stalled), hole(18, 20, :late)]
}

test "matches a model that looks at each second" (drawn: List<(Second, Second, Cause?)>) {
  pieces = drawn.map(((from, to, cause)) => {
    if cause is some(why) { lost(from, to, why) } else { recorded(from, to) }
  })

  var expected = List<Hole>()
  for second in 5..35 {
    over = drawn.filter(((from, to, _)) => from <= second < to)
    if over.any(((_, _, cause)) => cause is none) { continue }
    cause = over.last()?.2 else Cause.dead
    if edit expected.last() is some(last) and last.span.to == at(second) and last.cause == cause {
      last.span.to = at(second + 1)
    } else {
      expected.push(hole(second, second + 1, cause))
    }
  }

  expect find(span(5, 35), pieces, :dead) == expected
}

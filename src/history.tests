import ./helpers { at, span }

fn History.listen_until(edit self, second: Int) {
  while @now < at(second) { @advance(@now + 100ms) }
}

fn sample(second: Int, number: Int, text: Str) -> Sample {
  Sample { at: at(second), number, text: copy text.bytes }
}

test "time before the start, expired time and quiet time are told apart" {
  var history = History.new(5s, at(10), at(10))
  history.add("old")
  history.listen_until(17)
  history.add("kept")
  history.listen_until(20)
  expect history.samples.size == 1
  expect history.pieces(span(8, 30)) == [
    Piece { span: span(8, 10), content: :lost(:not_started) },
    Piece { span: span(10, 15), content: :lost(:expired) },
    Piece { span: span(15, 20), content: :recorded([sample(17, 2, "kept")]) },
  ]
  expect history.pieces(span(18, 19)) == [Piece { span: span(18, 19), content: :recorded([]) }]
  expect history.pieces(span(20, 30)) == []
}

test "only time before the first run is `not_started`, and only if that's known" {
  expect History.new(5s, at(10), at(7)).pieces(span(5, 10)) == [
    Piece { span: span(5, 7), content: :lost(:not_started) },
    Piece { span: span(7, 10), content: :lost(:dead) },
  ]
  expect History.new(5s, at(10), none).pieces(span(5, 10))
    == [Piece { span: span(5, 10), content: :lost(:dead) }]
}

test "a stall is missing, and the samples on either side of it are kept" {
  var history = History.new(30s, at(10), at(10))
  history.add("before")
  history.advance(at(13))
  history.add("after")
  history.finish()
  start = at(10) + 1us
  expect history.pieces(span(10, 20)) == [
    Piece { span: Span { from: at(10), to: start }, content: :recorded([sample(10, 1, "before")]) },
    Piece { span: Span { from: start, to: at(13) }, content: :lost(:stalled) },
    Piece {
      span: Span { from: at(13), to: at(13) + 1us },
      content: :recorded([sample(13, 2, "after")]),
    },
  ]
}

test "time that's requested twice, or is already saved, is handed over once" {
  var history = History.new(30s, at(10), at(10))
  history.listen_until(20)
  owed = history.owed([span(11, 15), span(13, 25)], [span(12, 13), span(16, 17)])
  expect owed.map(piece => piece.span) == [span(11, 12), span(13, 15), span(15, 16), span(17, 20)]
}

type Step = line | tick | long_tick | stall
type Tenths = Int where -5 <= it <= 60

test "matches a model that forgets nothing" (steps: List<Step>, from: Tenths, to: Tenths) {
  var history = History.new(2s, at(0), at(0)), now = at(0)
  var lines = List<Sample>(), deaf = List<(Moment, Moment)>()
  for step in steps {
    if step is :line {
      history.add("x")
      lines.push(Sample { at: now, number: lines.size + 1, text: "x" })
      continue
    }

    if step is :stall { deaf.push((now, now + 600ms)) }
    now += match step {
      :stall => 600ms
      :long_tick => 500ms
      else => 100ms
    }

    history.advance(now)
  }

  wanted = Span { from: at(0) + 100ms * from, to: at(0) + 100ms * to }
  pieces = history.pieces(wanted)
  for tick in -10..=130 {
    t = at(0) + 50ms * tick
    holders = pieces.filter(piece => piece.span.from <= t < piece.span.to)
    expect holders.size == if wanted.from <= t < wanted.to and t < now { 1 } else { 0 }
    [holder] = holders else continue
    was_heard = t >= at(0) and t >= now - 2s and not deaf.any(((a, b)) => a < t < b)
    expect (holder.content is :recorded(_)) == was_heard
    if holder.content is :recorded(samples) {
      expect samples == lines.filter(line => holder.span.from <= line.at < holder.span.to)
    }
  }
}

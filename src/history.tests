import ./helpers { at, span }

fn History.listen_until(edit self, second: Int) {
  while @now < at(second) { _ = @advance(@now + 100ms) }
}

fn sample(second: Int, number: Int, text: Str) -> Sample {
  Sample { at: at(second), number, text: copy text.bytes }
}

test "time before the start, expired time and quiet time are told apart" {
  var history = History.new(5s, at(10), at(10))
  history.add("old")
  history.listen_until(17)
  history.add("kept")
  history.listen_until(20)
  expect history.samples.size == 1
  expect history.pieces(span(8, 30)) == [
    Piece { span: span(8, 10), content: :lost(:not_started) },
    Piece { span: span(10, 15), content: :lost(:expired) },
    Piece { span: span(15, 20), content: :recorded([sample(17, 2, "kept")]) },
  ]
  expect history.pieces(span(18, 19)) == [Piece { span: span(18, 19), content: :recorded([]) }]
  expect history.pieces(span(20, 30)) == []
}

test "only time before the first run is `not_started`, and only if that's known" {
  expect History.new(5s, at(10), at(7)).pieces(span(5, 10)) == [
    Piece { span: span(5, 7), content: :lost(:not_started) },
    Piece { span: span(7, 10), content: :lost(:dead) },
  ]
  expect History.new(5s, at(10), none).pieces(span(5, 10))
    == [Piece { span: span(5, 10), content: :lost(:dead) }]
}

test "a stall is missing, and the samples on either side of it are kept" {
  var history = History.new(30s, at(10), at(10))
  history.add("before")
  _ = history.advance(at(13))
  history.add("after")
  history.finish()
  start = at(10) + 1us
  expect history.pieces(span(10, 20)) == [
    Piece { span: Span { from: at(10), to: start }, content: :recorded([sample(10, 1, "before")]) },
    Piece { span: Span { from: start, to: at(13) }, content: :lost(:stalled) },
    Piece {
      span: Span { from: at(13), to: at(13) + 1us },
      content: :recorded([sample(13, 2, "after")]),
    },
  ]
}

test "time that's requested twice, or is already saved, is handed over once" {
  var history = History.new(30s, at(10), at(10))
  history.listen_until(20)
  owed = history.owed([span(11, 15), span(13, 25)], [span(12, 13), span(16, 17)])
  expect owed.map(piece => piece.span) == [span(11, 12), span(13, 15), span(15, 16), span(17, 20)]
}

type Step = line | tick | long_tick | stall
type Tenths = Int where -5 <= it <= 60

test "matches a model that forgets nothing" (steps: List<Step>, from: Tenths, to: Tenths) {
  var history = History.new(2s, at(0), at(0)), now = at(0)
  var lines = List<Sample>(), deaf = List<(Moment, Moment)>()
  for step in steps {
    if step is :line {
      history.add("x")
      lines.push(Sample { at: now, number: lines.size + 1, text: "x" })
      continue
    }

    if step is :stall { deaf.push((now, now + 600ms)) }
    now += match step {
      :stall => 600ms
      :long_tick => 500ms
      else => 100ms
    }

    _ = history.advance(now)
  }

  wanted = Span { from: at(0) + 100ms * from, to: at(0) + 100ms * to }
  pieces = history.pieces(wanted)
  for tick in -10..=130 {
    t = at(0) + 50ms * tick
    holders = pieces.filter(piece => piece.span.from <= t < piece.span.to)
    expect holders.size == if wanted.from <= t < wanted.to and t < now { 1 } else { 0 }
    [holder] = holders else continue
    was_heard = t >= at(0) and t >= now - 2s and not deaf.any(((a, b)) => a < t < b)
    expect (holder.content is :recorded(_)) == was_heard
    if holder.content is :recorded(samples) {
      expect samples == lines.filter(line => holder.span.from <= line.at < holder.span.to)
    }
  }
}

test "a line that comes exactly at the vital time is in time, and one just after isn't" {
  var history = History.new(30s, at(10), at(10), vital: 1s)
  history.listen_until(11)
  history.add("in time")
  history.listen_until(12)
  expect history.advance(at(12) + 1us) == at(12)
  history.add("late")
  history.listen_until(13)
  expect history.pieces(span(10, 13)).filter(piece => piece.content is :lost(_))
    == [Piece { span: Span { from: at(12), to: at(12) + 1us }, content: :lost(:silent) }]
}

type Wait = line | tick | long_tick | stall | set_back

// The model counts the tenths of a second that it has listened for since the count began.
test "silence matches a model that counts each tenth of a second" (steps: List<Wait>) {
  var history = History.new(1h, at(100), at(100), vital: 1s), now = at(100)
  var count = 0, causes = List<(Moment, Cause?)>()
  for step in steps {
    var fell_silent: Moment? = none
    if step is :stall | :set_back and count <= 10 { count = 0 }
    match step {
      :line => {
        history.add("x")
        count = 0
      }
      :tick | :long_tick => for _ in 0..if step is :tick { 1 } else { 5 } {
        if count == 10 { fell_silent = now }
        causes.push((now + 50ms, if count >= 10 { some(Cause.silent) } else { none }))
        count += 1
        now += 100ms
      }
      :stall => {
        causes.push((now + 300ms, Cause.stalled))
        now += 600ms
      }
      :set_back => {
        now -= 2s
        history = history.next_pass(now)
        causes = [(now - 1us, Cause.clock_changed)]
      }
    }

    expect history.advance(now) == fell_silent
    for (t, cause) in causes {
      [piece] = history.pieces(Span { from: t, to: t + 1us }) else panic("that time has passed")
      expect piece.content == if cause is some(why) { :lost(why) } else { :recorded([]) }
    }
  }
}

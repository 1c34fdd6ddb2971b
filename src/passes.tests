import ./helpers { at, span }
import ./pieces { Sample }

test "a small step back holds time still, and a large one begins another pass" {
  var passes = Passes.new(History.new(30s, at(10), at(10)))
  _ = passes.advance(at(10) - 100ms)
  expect passes.latest_time() == at(10) and passes.oldest_set_back() is none
  passes.add("on the old clock")
  for tenth in 0..=60 { _ = passes.advance(at(5) + 100ms * tenth) }
  expect passes.owed(1, [span(3, 11)], []) == [
    Piece { span: span(3, 5), content: :lost(:clock_changed) },
    Piece { span: span(5, 11), content: :recorded([]) },
  ]

  end = at(10) + 1us
  line = Sample { at: at(10), number: 1, text: "on the old clock" }
  expect passes.oldest_set_back() == SetBack { pass: 0, end, faults: [] }
  expect passes.owed(0, [span(10, 11)], [])
    == [Piece { span: Span { from: at(10), to: end }, content: :recorded([line]) }]
  passes.drop_oldest_set_back()
  expect passes.oldest_set_back() is none and passes.owed(0, [span(10, 11)], []) == []
}

test "each set-back has the waiting faults that came before it" {
  var passes = Passes.new(History.new(30s, at(20), none, pass: 3))
  passes.note_faults([at(4), at(5)], at(20))
  _ = passes.advance(at(10))
  passes.note_faults([at(5), at(10), at(20)], at(10))  // The fault at 4 has been sealed.
  _ = passes.advance(at(8))
  passes.note_faults([at(5), at(8), at(10), at(20)], at(8))
  expect passes.oldest_set_back()?.faults == [at(5), at(20)]
  passes.drop_oldest_set_back()
  expect passes.oldest_set_back()?.faults == [at(5), at(10), at(20)]
}

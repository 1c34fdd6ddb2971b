import ./helpers { Second, at, span }

test "`without` keeps each moment that no other span has, once" (drawn: List<(Second, Second)>) {
  parts = span(5, 35).without(drawn.map(((from, to)) => span(from, to)))
  expect parts.all(part => part.from < part.to)
  for second in 0..=40 {
    is_kept = 5 <= second < 35 and not drawn.any(((from, to)) => from <= second < to)
    expect parts.count(part => part.has(at(second))) == if is_kept { 1 } else { 0 }
  }
}

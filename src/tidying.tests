import ./helpers { at, span, triggers_at }

const short = Policy { before: 3s, after: 1s, max_length: 10s }

fn unwanted_at(second: Int, saved: [Span], faults: [Int], dying: [Int] = []) -> List<Span> {
  unwanted(saved, triggers_at(faults), dying.map(at), at(second), short)
}

test "a piece stays as long as a new fault would reach back to it" {
  expect unwanted_at(20, [span(15, 17), span(15, 18)], []) == [span(15, 17)]
}

test "a piece stays if an open incident has it, or could still widen to it" {
  saved = [span(5, 7), span(6, 8), span(11, 14), span(14, 15)]
  expect unwanted_at(30, saved, [10]) == [span(5, 7), span(14, 15)]
}

test "a piece from before the clock was set back goes, unless a trigger asks for it" {
  expect unwanted_at(10, [span(20, 21), span(30, 31)], [30]) == [span(20, 21)]
}

test "a piece stays if a vital logger's death would ask for it" {
  saved = [span(5, 7), span(6, 8), span(10, 11), span(11, 12)]
  expect unwanted_at(30, saved, [], dying: [10]) == [span(5, 7), span(11, 12)]
}

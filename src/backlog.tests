import ./helpers { at, span }

test "a few requests are saved as they are, as far as they've passed and aren't saved" {
  requests = [span(0, 2), span(10, 12), span(20, 24), span(30, 32)]
  expect plan(requests, [span(10, 11)], at(22)) == [span(0, 2), span(11, 12), span(20, 22)]
}

test "many become three, and time between saved pieces is left unless it's asked for" {
  requests = List.filled_by(1000, i => span(10 * i, 10 * i + 2))
  expect plan(requests, [], at(10_000)) == [span(0, 9972), span(9980, 9982), span(9990, 9992)]
  expect plan(requests, requests[1..996], at(10_000))
    == [span(0, 10), span(9952, 9972), span(9980, 9982), span(9990, 9992)]
}

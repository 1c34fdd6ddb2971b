import ./helpers { Second, at, span, triggers_at }

const short = Policy { before: 3s, after: 1s, max_length: 10s }

fn windows(seconds: [Int]) -> List<Span> {
  group(triggers_at(seconds), short).map(incident => incident.window)
}

test "overlapping triggers widen one incident, in whatever order they come" {
  expect windows([]) == []
  expect windows([10]) == [span(7, 11)]
  expect windows([10, 10]) == [span(7, 11)]
  expect windows([15, 10, 13]) == [span(7, 16)]
}

test "windows that only touch don't overlap" {
  expect windows([10, 14]) == [span(7, 11), span(11, 15)]
}

test "a trigger that would pass the limit starts a new incident with its whole window" {
  expect windows([10, 13, 16]) == [span(7, 17)]
  expect windows([10, 13, 16, 17]) == [span(7, 17), span(14, 18)]
}

test "an incident stays open while a new fault could widen it" {
  expect group(triggers_at([10]), short)[0].closes_at(short) == at(14)
  expect group(triggers_at([10, 13, 14]), short)[0].closes_at(short) == at(16) + 1us
  expect group(triggers_at([10, 13, 16]), short)[0].closes_at(short) == at(17)
}

test "sealing one incident doesn't regroup the others" (seconds: List<Second>, choice: u8) {
  var incidents = group(triggers_at(seconds.map(second => Int(second))), short)
  if incidents.is_empty() { return }
  _ = incidents.remove(Int(choice) % incidents.size)
  expect group(incidents.flat_map(incident => copy incident.triggers), short) == incidents
}

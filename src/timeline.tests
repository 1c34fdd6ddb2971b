import ./helpers { at, span }
import ./pieces { Sample }

// Each piece is a list of samples, given by their second and their line number.
fn contribution(logger: Str, pieces: [List<(Int, Int)>]) -> Contribution {
  Contribution {
    logger,
    absence: :dead,
    pieces: pieces.map(lines => Piece {
      span: span(0, 40),
      content: :recorded(lines.map(((second, number)) => Sample {
        at: at(second),
        number,
        text: "x",
      })),
    }),
  }
}

fn merged(contributions: [Contribution]) -> Text {
  merge(span(10, 20), contributions).map(row => "{row.logger}{row.number}").join(" ")
}

test "samples are interleaved by time, and ties go by logger and line number" {
  volts = contribution("v", [[(11, 1), (13, 9), (13, 10)]])
  heat = contribution("h", [[(13, 2)], [(12, 1)]])
  expect merged([volts, heat]) == "v1 h1 h2 v9 v10"
  expect merged([]) == ""
}

test "the window includes its start and not its end" {
  expect merged([contribution("v", [[(9, 1), (10, 2), (19, 3), (20, 4)]])]) == "v2 v3"
}

test "a sample that's handed over twice appears once" {
  expect merged([contribution("v", [[(11, 1), (12, 2)], [(12, 2), (12, 3)]])]) == "v1 v2 v3"
}

test "a restarted logger may use a line number again" {
  expect merged([contribution("v", [[(11, 1)], [(15, 1)]])]) == "v1 v1"
}

// Merges the loggers' samples into one timeline.
import ./pieces { Contribution, Piece }
import ./spans { Span }

// Rows are ordered by their fields, so ties in time go by logger and then by line number.
pub data Row { at: Moment, logger: Text, number: Int, text: List<u8> }
pub Row is Ordered

spec fn holds(piece: Piece, row: Row) -> Bool {
  piece.content is :recorded(samples) and any sample in samples {
    sample.at == row.at and sample.number == row.number and sample.text == row.text
  }
}

spec fn was_handed_over(row: Row, contributions: [Contribution]) -> Bool {
  any contribution in contributions {
    contribution.logger == row.logger and any piece in contribution.pieces { holds(piece, row) }
  }
}

pub fn merge(window: Span, contributions: [Contribution]) -> List<Row> {
  // The timeline is in order of time, and no sample is in it twice.
  claim every i in 1..result.size { result[i - 1].at <= result[i].at }
  claim every i in 0..result.size {
    every j in 0..i { result[j] != result[i] }
  }

  // It has every sample that was handed over for the window, and nothing else.
  claim every row: Row {
    result.has(row) == (window.from <= row.at < window.to and was_handed_over(row, contributions))
  }

  var rows = List<Row>()
  for done, contribution in contributions {
    invariant every row: Row { rows.has(row) == was_handed_over(row, contributions[..done]) }

    rows.append(rows_of(contribution))
  }

  rows.retain(row => window.has(row.at))
  rows.sort()
  rows.dedup()
  rows
}

fn rows_of(contribution: Contribution) -> List<Row> {
  claim every row: Row {
    result.has(row)
      == (contribution.logger == row.logger
        and any piece in contribution.pieces { holds(piece, row) })
  }

  var rows = List<Row>()
  for piece in contribution.pieces { rows.append(rows_in(piece, contribution.logger)) }

  rows
}

fn rows_in(piece: Piece, logger: Text) -> List<Row> {
  claim every row: Row {
    result.has(row) == (logger == row.logger and holds(piece, row))
  }

  piece.samples()
    .map(sample => Row { at: sample.at, logger, number: sample.number, text: sample.text })
}

// What the loggers' contributions show of an incident: its timeline, and each logger's holes.
import ./holes { Hole, is_missing }
import ./pieces { Contribution }
import ./spans { Span }
import ./timeline { Row }

pub data Findings { rows: List<Row>, loggers: List<LoggerHoles> }
pub data LoggerHoles { name: Text, holes: List<Hole> }

pub spec fn are_sound(contributions: [Contribution]) -> Bool {
  every contribution in contributions {
    every piece in contribution.pieces { piece.is_sound() }
  }
}

pub fn gather(window: Span, contributions: [Contribution]) -> Findings {
  require every i in 0..contributions.size {
    every j in 0..i { contributions[j].logger != contributions[i].logger }
  }

  proved require are_sound(contributions)

  // Every logger is listed once, with the holes of its own pieces.
  claim result.rows == timeline.merge(window, contributions)
  claim result.loggers.size == contributions.size
  claim every i, given in contributions {
    result.loggers[i].name == given.logger
      and result.loggers[i].holes == holes.find(window, given.pieces, given.absence)
  }

  // No sample lies inside a hole of its own logger.
  claim every row in result.rows {
    every logger in result.loggers {
      if logger.name == row.logger { not is_missing(logger.holes, row.at) }
    }
  }

  Findings {
    rows: timeline.merge(window, contributions),
    loggers: contributions.map(given => LoggerHoles {
      name: given.logger,
      holes: holes.find(window, given.pieces, given.absence),
    }),
  }
}

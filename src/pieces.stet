// What a logger hands over for an incident.
import bytes { Bytes }
import ./spans { Span }

// One line of a logger's input. `number` counts the lines since the logger started, which tells
// apart two equal lines that were read at once.
pub data Sample { at: Moment, number: Int, text: List<u8> }

// Why some of a logger's history is missing.
pub type Cause =
  | not_started    // the logger began later
  | expired        // it had already rolled out of the logger's history
  | stalled        // the logger wasn't reading its input
  | clock_changed  // the clock was set back, so the logger dropped its history
  | dead           // the logger ended without handing it over
  | late           // the logger was running, but didn't hand it over in time
  | damaged        // the file that it was handed over in is corrupt

// A logger's account of a span. A recorded span with no samples was quiet, and isn't a hole.
pub data Piece { span: Span, content: Content }
pub type Content = recorded(List<Sample>) | lost(Cause)
pub Piece is Bytes { is_saved = true }

pub fn Piece.samples(self) -> [Sample] {
  match @content {
    :recorded(samples) => samples
    :lost(_) => []
  }
}

// All that one logger handed over for an incident, and why anything else is missing.
pub data Contribution { logger: Text, pieces: List<Piece>, absence: Cause }

// What a logger hands over for an incident.
import bytes { Bytes }
import ./spans { Span }

// One line of a logger's input. `number` counts the lines since the logger started, which tells
// apart two equal lines that were read at once.
pub data Sample { at: Moment, number: Int, text: List<u8> }

// Why some of a logger's history is missing.
pub type Cause =
  | not_started    // the logger's first run began later
  | expired        // it had already rolled out of the logger's history
  | stalled        // the logger wasn't reading its input
  | clock_changed  // the clock was set back, so the logger dropped its history
  | dead           // the logger ended without handing it over, or was between two runs
  | late           // the logger was running, but didn't hand it over in time
  | damaged        // the file that it was handed over in is corrupt
  | silent         // the logger is vital, and its instrument had given no line for too long

// A logger's account of a span. A recorded span with no samples was quiet, and isn't a hole.
pub data Piece { span: Span, content: Content }
pub type Content = recorded(List<Sample>) | lost(Cause)
pub Piece is Bytes { is_saved = true }

pub fn Piece.samples(self) -> [Sample] {
  match @content {
    :recorded(samples) => samples
    :lost(_) => []
  }
}

// A sample outside its piece's span could end up inside one of its own logger's holes.
pub spec fn Piece.is_sound(self) -> Bool {
  if @content is :recorded(samples) {
    every sample in samples { @span.from <= sample.at < @span.to }
  }
}

// Reads the file that was saved for this span. A corrupt one becomes a hole, so that it can't keep
// the incident from being sealed.
pub fn decode(span: Span, saved: [u8]) -> Piece {
  claim result.span == span and result.is_sound()
  claim if bytes.try_decode<Piece>(saved) is some(piece)
      and piece.span == span
      and piece.is_sound() {
    result == piece
  } else {
    result.content is :lost(:damaged)
  }

  decoded = bytes.try_decode<Piece>(saved)
  if take decoded is some(piece)
      and piece.span == span
      and piece.samples().all(sample => span.has(sample.at)) {
    piece
  } else {
    Piece { span, content: :lost(:damaged) }
  }
}

// A sound piece comes back from its file just as it was saved.
pub proof fn reads_back(piece: Piece) {
  require piece.is_sound()
  claim decode(piece.span, bytes.encode(piece)) == piece
}

// All that one logger handed over for an incident, and why anything else is missing.
pub data Contribution { logger: Text, pieces: List<Piece>, absence: Cause }

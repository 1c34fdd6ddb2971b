// Each logger has a folder in loggers/, where it leaves its pieces. It locks the folder while it
// runs, and the kernel lets go however it ends, so the lock tells a dead logger from a late one.
import bytes
import error
import file_changes
import io
import tasks
import ./bench { Bench }
import ./pieces { Piece }
import ./spans { Span }

pub type Name = Text where is_name(it), "may only have letters, digits, - and _"

fn is_name(text: Str) -> Bool {
  not text.is_empty() and text.bytes.all(c => c.is_letter() or c.is_digit() or c is '-' | '_')
}

// Returns every logger that has ever run here. Each is expected in every incident.
pub fn names(bench: Bench) -> List<Text> {
  io.list(bench.folder(:loggers))
    .filter(entry => entry.stat.kind is :folder and is_name(entry.name))
    .map(entry => entry.name)
}

// The logger counts as running until the result is dropped.
pub fn enroll(bench: Bench, logger: Name) -> io.Lock {
  folder = bench.entry(:loggers, logger)
  io.make_folders(folder)

  // It has to wait a little, because `is_running` holds the lock for an instant.
  lock = io.lock("{folder}/", 2s) catch io.Error { reason: :busy, .. } {
    fail error.other("a logger named {logger} is already running")
  }

  _ = file_changes.remove_temps(folder)
  lock
}

pub fn is_running(bench: Bench, logger: Str) -> Bool {
  _lock = io.lock(
    "{bench.entry(:loggers, logger)}/",
    0s,
    shared: true,
  ) catch io.Error { reason: :busy, .. } {
    return true
  }

  false
}

// A piece is named for its span, so a listing shows how much a logger has accounted for.
fn piece_path(bench: Bench, logger: Str, span: Span) -> Path {
  name = "{span.from.micros()}_{span.to.micros()}"
  "{bench.entry(:loggers, logger)}/{name}"
}

fn parse_piece_name(name: Str) -> Span? {
  (from, some(to)) = name.cut('_') else return none
  Span {
    from: try Moment.checked_from_micros(try from.to_int()),
    to: try Moment.checked_from_micros(try to.to_int()),
  }
}

pub fn saved_spans(bench: Bench, logger: Str) -> List<Span> {
  io.list_names(bench.entry(:loggers, logger)).filter_map(name => parse_piece_name(name))
}

pub fn save(bench: Bench, logger: Str, piece: Piece) {
  claim if succeeds {
    last io.save(_, contents, is_durable) returned _
      and contents == bytes.encode(piece)
      and is_durable
  }

  io.save(piece_path(bench, logger, piece.span), bytes.encode(piece))
}

// Returns the logger's pieces that overlap the window.
pub fn load(bench: Bench, logger: Str, window: Span) -> List<Piece> {
  claim if succeeds {
    every piece in result { piece.is_sound() }
  }

  saved_spans(bench, logger)
    .filter(span => span.overlaps(window))
    .sorted_by(span => span.from)
    .filter_map(span => {
      _ = tasks.yield_now()  // The sealer is a logger too, and has to go on listening.
      saved = io.read(piece_path(bench, logger, span)) catch io.Error { reason: :missing, .. } {
        return none  // It was tidied away after the listing.
      }

      some(pieces.decode(span, saved))
    })
}

pub fn discard(bench: Bench, logger: Str, span: Span) {
  io.remove(piece_path(bench, logger, span), durable: false)
}

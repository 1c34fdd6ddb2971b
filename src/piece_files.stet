// The files that a logger hands its pieces over in, which are in its own folder.
import bytes
import file_trees
import io
import tasks
import ./bench { Bench }
import ./pieces { Piece }
import ./roster { folder_of }
import ./spans { Span }

// Which of a logger's pieces a file holds. Passes are numbered upward from 0, across all its runs.
pub data Saved { pass: Int, span: Span }

// A piece is named for its span, so a listing shows how much a logger has accounted for.
fn name_of(saved: Saved) -> Text {
  suffix: Text = if saved.pass == 0 { "" } else { "_{saved.pass}" }
  "{saved.span.from.micros()}_{saved.span.to.micros()}{suffix}"
}

pub fn parse_name(name: Str) -> Saved? {
  (from, some(rest)) = name.cut('_') else return none
  (to, suffix) = rest.cut('_')
  Saved {
    pass: if suffix is some(digits) { try digits.to_int() } else { 0 },
    span: Span {
      from: try Moment.checked_from_micros(try from.to_int()),
      to: try Moment.checked_from_micros(try to.to_int()),
    },
  }
}

// Lists the logger's pieces, of every pass.
pub fn list(bench: Bench, logger: Str) -> List<Saved> {
  folder_of(bench, logger).list_names().filter_map(name => parse_name(name))
}

pub fn spans_of_any_pass(bench: Bench, logger: Str) -> List<Span> {
  list(bench, logger).map(one => one.span)
}

pub fn saved_spans(bench: Bench, logger: Str, pass: Int) -> List<Span> {
  spans_in(pass, list(bench, logger))
}

pub fn spans_in(pass: Int, all: [Saved]) -> List<Span> {
  all.filter(one => one.pass == pass).map(one => one.span)
}

pub fn save(bench: Bench, logger: Str, pass: Int, piece: Piece) {
  claim if succeeds {
    last io.Folder.save(_, _, contents, _, is_durable) returned _
      and contents == bytes.encode(piece)
      and is_durable
  }

  folder_of(bench, logger).save(name_of(Saved { pass, span: piece.span }), bytes.encode(piece))
}

// Returns the logger's pieces that overlap the window. The earliest pass comes last, so that its
// cause for a hole is the one that stands.
pub fn load(bench: Bench, logger: Str, window: Span) -> List<Piece> {
  claim if succeeds {
    every piece in result { piece.is_sound() }
  }

  folder = folder_of(bench, logger)
  list(bench, logger)
    .filter(one => one.span.overlaps(window))
    .sorted_by(one => (-one.pass, one.span.from))
    .filter_map(one => {
      _ = tasks.yield_now()  // The sealer is a logger too, and has to go on listening.
      saved = folder.read(name_of(one)) catch io.Error { reason: :missing, .. } {
        return none  // It was tidied away after the listing.
      }

      some(pieces.decode(one.span, saved))
    })
}

pub fn discard(bench: Bench, logger: Str, saved: Saved) {
  folder_of(bench, logger).remove(name_of(saved), durable: false)
}

// Removes what a killed run left of the piece that it was saving.
pub fn remove_unfinished(folder: io.Folder) {
  for name in folder.list_names() {
    if file_trees.is_unfinished(name) { folder.remove(name, durable: false) }
  }
}

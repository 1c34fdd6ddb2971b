// Each logger has a folder in loggers/, where it leaves its pieces. It locks the folder while it
// runs, and the kernel lets go however it ends, so the lock tells a dead logger from a late one.
import bytes
import error
import file_trees
import io
import tasks
import ./bench { Bench }
import ./incidents { Trigger }
import ./pieces { Piece }
import ./spans { Span }
import ./triggers

pub type Name = Text where is_name(it), "may only have letters, digits, - and _"

fn is_name(text: Str) -> Bool {
  not text.is_empty() and text.bytes.all(c => c.is_letter() or c.is_digit() or c is '-' | '_')
}

// Returns every logger that has ever run here, even one that's retired.
pub fn names(bench: Bench) -> List<Text> {
  bench.folder(:loggers)
    .list()
    .filter(entry => entry.stat.kind is :folder and is_name(entry.name))
    .map(entry => entry.name)
}

pub fn has_joined(bench: Bench, logger: Str) -> Bool { bench.folder(:loggers).exists(logger) }

fn folder_of(bench: Bench, logger: Str) -> io.Folder { bench.folder(:loggers).subfolder(logger) }

// The logger counts as running until the result is dropped. If it was retired, it no longer is.
pub fn enroll(bench: Bench, logger: Name) -> io.Lock {
  // A retirement is undone only once no other can be made.
  claim before bring_back(_, _) { io.Folder.lock(shared: false) returned _ }
  claim if succeeds { bring_back(_, logger) returned _ }

  bench.folder(:loggers).make_folders(logger)
  folder = folder_of(bench, logger)

  // It has to wait a little, because `keep_stopped` holds the lock for an instant.
  lock = folder.lock(2s) catch io.Error { reason: :busy, .. } {
    fail error.other("a logger named {logger} is already running")
  }

  remove_unfinished(folder)
  bring_back(bench, logger)
  lock
}

// Removes what a killed run left of the piece that it was saving.
fn remove_unfinished(folder: io.Folder) {
  for name in folder.list_names() {
    if file_trees.is_unfinished(name) { folder.remove(name, durable: false) }
  }
}

// Keeps the logger from starting until the result is dropped, or returns none if it's running. The
// lock is shared, so that nobody takes it for the logger's own.
fn keep_stopped(bench: Bench, logger: Str) -> io.Lock? {
  folder = folder_of(bench, logger)
  lock = folder.lock(0s, shared: true) catch io.Error { reason: :busy, .. } { return none }
  lock
}

pub fn is_running(bench: Bench, logger: Str) -> Bool { keep_stopped(bench, logger) is none }

// An empty file names the time when the logger was retired. Its pieces stay, since an incident from
// before then may want them.
const retired_prefix = ".retired_"

pub fn retire(bench: Bench, logger: Name) {
  // It removes and renames nothing, so it costs no logger its lines or its death.
  claim never uses files except [
    files.read,
    io.Folder.open_to_edit,
    io.Folder.lock,
    io.Folder.open_to_write,
    io.Folder.sync,
  ]

  // A file is made only once the logger has been found not running, and not retired.
  claim before io.Folder.open_to_write(_, _, _, _, _) {
    keep_stopped(_, logger) returned some(_) and last retired_at(_, logger) returned none
  }

  // The mark is made only once the triggers that are waiting have been noted.
  claim before time_mark(_, _) { note_waiting(_, logger) returned _ }

  if not names(bench).has(logger) { fail error.other("this bench has no logger named {logger}") }
  is_newly_retired = mark_retired(bench, logger)

  // This is for a trigger that came while it was being marked.
  if is_newly_retired { _ = note_waiting(bench, logger) }

  // A logger that's starting doesn't wait for this. An earlier try may have been killed before it.
  folder_of(bench, logger).sync()
  if not is_newly_retired { fail error.other("the logger {logger} is already retired") }
}

// Returns false if it was marked already.
fn mark_retired(bench: Bench, logger: Str) -> Bool {
  _turn = bench.folder(:loggers).lock()  // So that just one of two at once succeeds.
  if is_running(bench, logger) { fail still_running(logger) }
  if retired_at(bench, logger) is not none { return false }

  // The notes are durable before the mark is made. The logger may start meanwhile.
  if note_waiting(bench, logger) { folder_of(bench, logger).sync() }
  _stopped = keep_stopped(bench, logger) else fail still_running(logger)
  leave_mark(folder_of(bench, logger), time_mark(retired_prefix, Clock.now()))
  true
}

fn still_running(logger: Str) -> error.Error {
  error.other("the logger {logger} is running, so it can't be retired")
}

// Empty files name the triggers that were waiting at a retirement, since the clock can't be trusted
// to tell. One that's left from an earlier try does no harm, as its trigger is either waiting or
// gone.
const waiting_prefix = ".waiting_"

// Returns false if no trigger is waiting.
fn note_waiting(bench: Bench, logger: Str) -> Bool {
  waiting = triggers.waiting_aliases(bench)
  folder = folder_of(bench, logger)
  for alias in waiting { leave_mark(folder, "{waiting_prefix}{alias}") }
  not waiting.is_empty()
}

fn noted_waiting(bench: Bench, logger: Str) -> Set<Text> {
  Set.of(
    folder_of(bench, logger)
      .list_names()
      .filter_map(name => copy try name.strip_prefix(waiting_prefix))
  )
}

// Removes the notes of triggers that are gone, since a new one could get the same name and inode.
pub fn forget_gone_triggers(bench: Bench, logger: Str) {
  // The notes are listed first, so the trigger of one that's made meanwhile isn't taken for gone.
  noted = noted_waiting(bench, logger)
  if noted.is_empty() { return }
  folder = folder_of(bench, logger)
  for alias in noted.difference(triggers.waiting_aliases(bench)) {
    _ = tasks.yield_now()
    folder.remove("{waiting_prefix}{alias}", durable: false)
  }
}

// Returns none unless the logger is retired.
pub fn retired_at(bench: Bench, logger: Str) -> Moment? {
  marked_time(bench, logger, retired_prefix)
}

// `handed_over` has the spans of the pieces that the logger left, of every pass. `waiting` has the
// aliases of the triggers that were waiting then.
pub data Retirement { at: Moment, handed_over: List<Span>, waiting: Set<Text> }

pub fn Retirement.came_after(self, trigger: Trigger) -> Bool {
  triggers.aliases(trigger).any(alias => @waiting.has(alias))
}

pub fn retirement(bench: Bench, logger: Str) -> Retirement? {
  at = try retired_at(bench, logger)
  Retirement {
    at,
    handed_over: list(bench, logger).map(one => one.span),
    waiting: noted_waiting(bench, logger),
  }
}

// The mark is renamed before it's removed, so that if this run ends before the sync, the next knows
// to make it. No other start has to wait for one.
fn bring_back(bench: Bench, logger: Str) {
  folder = folder_of(bench, logger)
  returning = ".returning"
  if retired_at(bench, logger) is some(at) {
    folder.rename(time_mark(retired_prefix, at), returning, durable: false)
  }

  if folder.exists(returning) {
    folder.sync()
    folder.remove(returning, durable: false)
  }
}

// Which of a logger's pieces a file holds. Passes are numbered upward from 0, across all its runs.
pub data Saved { pass: Int, span: Span }

// A piece is named for its span, so a listing shows how much a logger has accounted for.
fn piece_name(saved: Saved) -> Text {
  suffix: Text = if saved.pass == 0 { "" } else { "_{saved.pass}" }
  "{saved.span.from.micros()}_{saved.span.to.micros()}{suffix}"
}

fn parse_piece_name(name: Str) -> Saved? {
  (from, some(rest)) = name.cut('_') else return none
  (to, suffix) = rest.cut('_')
  Saved {
    pass: if suffix is some(digits) { try digits.to_int() } else { 0 },
    span: Span {
      from: try Moment.checked_from_micros(try from.to_int()),
      to: try Moment.checked_from_micros(try to.to_int()),
    },
  }
}

// An empty file names the pass that the logger is in, unless that's 0.
const mark_prefix = "pass_"

fn pass_mark(pass: Int) -> Text { "{mark_prefix}{pass}" }

fn marked_pass(names: [Text]) -> Int? {
  names.filter_map(name => name.strip_prefix(mark_prefix)?.to_int()).max()
}

// Tells the sealers that the logger's earlier passes no longer answer for it. This writes no bytes,
// so that a full disk doesn't stop it.
pub fn mark_pass(bench: Bench, logger: Str, pass: Int) {
  if pass == 0 { return }
  folder = folder_of(bench, logger)
  mark = pass_mark(pass)
  if folder.exists(mark) { return }
  if marked_pass(folder.list_names()) is some(earlier) {
    folder.rename(pass_mark(earlier), mark, durable: false)
  } else {
    leave_mark(folder, mark)
  }
}

// Returns the number of the logger's latest pass, and the spans that it has saved in that.
pub fn latest_pass(bench: Bench, logger: Str) -> (Int, List<Span>) {
  names = folder_of(bench, logger).list_names()
  all = names.filter_map(name => parse_piece_name(name))
  pass = max(marked_pass(names) else 0, all.map(one => one.pass).max() else 0)
  (pass, spans_in(pass, all))
}

// Returns the pass for a run that starts now. That's a new one if the clock has been set back.
pub fn pass_at_start(bench: Bench, logger: Str, now: Moment) -> Int {
  (pass, spans) = latest_pass(bench, logger)
  is_before_first_run = pass == 0 and first_run(bench, logger) is some(at) and at > now
  if is_before_first_run or spans.any(span => span.to > now) { pass + 1 } else { pass }
}

// An empty file names the time when the logger's first run began.
const first_run_prefix = ".first_run_"

// Listening doesn't wait for a sync, since losing the mark hides nothing.
pub fn mark_first_run(bench: Bench, logger: Str, started: Moment) {
  leave_mark(folder_of(bench, logger), time_mark(first_run_prefix, started))
}

// Returns none if that run left no mark, as an older version's didn't.
pub fn first_run(bench: Bench, logger: Str) -> Moment? {
  marked_time(bench, logger, first_run_prefix)
}

fn leave_mark(folder: io.Folder, name: Str) { _ = folder.open_to_write(name, durable: false) }
fn time_mark(prefix: Str, at: Moment) -> Text { "{prefix}{at.micros()}" }

fn marked_time(bench: Bench, logger: Str, prefix: Str) -> Moment? {
  folder_of(bench, logger)
    .list_names()
    .filter_map(name => Moment.checked_from_micros(try name.strip_prefix(prefix)?.to_int()))
    .min()
}

// Lists the logger's pieces, of every pass.
pub fn list(bench: Bench, logger: Str) -> List<Saved> {
  folder_of(bench, logger).list_names().filter_map(name => parse_piece_name(name))
}

pub fn saved_spans(bench: Bench, logger: Str, pass: Int) -> List<Span> {
  spans_in(pass, list(bench, logger))
}

fn spans_in(pass: Int, all: [Saved]) -> List<Span> {
  all.filter(one => one.pass == pass).map(one => one.span)
}

pub fn save(bench: Bench, logger: Str, pass: Int, piece: Piece) {
  claim if succeeds {
    last io.Folder.save(_, _, contents, _, is_durable) returned _
      and contents == bytes.encode(piece)
      and is_durable
  }

  folder_of(bench, logger).save(piece_name(Saved { pass, span: piece.span }), bytes.encode(piece))
}

// Returns the logger's pieces that overlap the window. The earliest pass comes last, so that its
// cause for a hole is the one that stands.
pub fn load(bench: Bench, logger: Str, window: Span) -> List<Piece> {
  claim if succeeds {
    every piece in result { piece.is_sound() }
  }

  folder = folder_of(bench, logger)
  list(bench, logger)
    .filter(one => one.span.overlaps(window))
    .sorted_by(one => (-one.pass, one.span.from))
    .filter_map(one => {
      _ = tasks.yield_now()  // The sealer is a logger too, and has to go on listening.
      saved = folder.read(piece_name(one)) catch io.Error { reason: :missing, .. } {
        return none  // It was tidied away after the listing.
      }

      some(pieces.decode(one.span, saved))
    })
}

pub fn discard(bench: Bench, logger: Str, saved: Saved) {
  folder_of(bench, logger).remove(piece_name(saved), durable: false)
}

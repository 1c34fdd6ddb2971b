// Retiring a logger, and bringing it back.
//
// A mark gives the time when it was retired. Others note the triggers that were waiting then, since
// the clock can't be trusted to tell. Its pieces stay, since an earlier incident may want them.
import error
import io
import tasks
import ./bench { Bench }
import ./incidents { Trigger }
import ./marks { Mark }
import ./piece_files
import ./roster { Name, folder_of, is_running, keep_stopped }
import ./spans { Span }
import ./triggers

pub fn retire(bench: Bench, logger: Name) {
  // It removes and renames nothing, so it costs no logger its lines or its death.
  claim never uses files except [
    files.read,
    io.Folder.open_to_edit,
    io.Folder.lock,
    io.Folder.open_to_write,
    io.Folder.sync,
  ]

  // A file is made only once the logger has been found not running, and not retired.
  claim before io.Folder.open_to_write(_, _, _, _, _) {
    keep_stopped(_, logger) returned some(_) and last retired_at(_, logger) returned none
  }

  // The mark is made only once the triggers that are waiting have been noted.
  claim before Mark.dated(_, _) { note_waiting(_, logger) returned _ }

  if not roster.names(bench).has(logger) {
    fail error.other("this bench has no logger named {logger}")
  }

  is_newly_retired = mark_retired(bench, logger)

  // This is for a trigger that came while it was being marked.
  if is_newly_retired { _ = note_waiting(bench, logger) }

  // A logger that's starting doesn't wait for this. An earlier try may have been killed before it.
  folder_of(bench, logger).sync()
  if not is_newly_retired { fail error.other("the logger {logger} is already retired") }
}

// Returns false if it was marked already.
fn mark_retired(bench: Bench, logger: Str) -> Bool {
  _turn = bench.folder(:loggers).lock()  // So that just one of two at once succeeds.
  if is_running(bench, logger) { fail still_running(logger) }
  if retired_at(bench, logger) is not none { return false }

  // The notes are durable before the mark is made. The logger may start meanwhile.
  if note_waiting(bench, logger) { folder_of(bench, logger).sync() }
  _stopped = keep_stopped(bench, logger) else fail still_running(logger)
  marks.leave(folder_of(bench, logger), Mark.retired.dated(Clock.now()))
  true
}

fn still_running(logger: Str) -> error.Error {
  error.other("the logger {logger} is running, so it can't be retired")
}

// Returns false if no trigger is waiting. A note that's left from an earlier try does no harm, as
// its trigger is either waiting or gone.
fn note_waiting(bench: Bench, logger: Str) -> Bool {
  waiting = triggers.waiting_aliases(bench)
  folder = folder_of(bench, logger)
  for alias in waiting { marks.leave(folder, Mark.waiting.named(alias)) }
  not waiting.is_empty()
}

fn noted_waiting(bench: Bench, logger: Str) -> Set<Text> {
  Set.of(Mark.waiting.values_in(folder_of(bench, logger).list_names()))
}

// Removes the notes of triggers that are gone, since a new one could get the same name and inode.
pub fn forget_gone_triggers(bench: Bench, logger: Str) {
  // The notes are listed first, so the trigger of one that's made meanwhile isn't taken for gone.
  noted = noted_waiting(bench, logger)
  if noted.is_empty() { return }
  folder = folder_of(bench, logger)
  for alias in noted.difference(triggers.waiting_aliases(bench)) {
    _ = tasks.yield_now()
    folder.remove(Mark.waiting.named(alias), durable: false)
  }
}

// Returns none unless the logger is retired.
pub fn retired_at(bench: Bench, logger: Str) -> Moment? {
  Mark.retired.earliest_in(folder_of(bench, logger).list_names())
}

// `handed_over` has the spans of the pieces that the logger left, of every pass. `waiting` has the
// aliases of the triggers that were waiting then.
pub data Retirement { at: Moment, handed_over: List<Span>, waiting: Set<Text> }

pub fn Retirement.came_after(self, trigger: Trigger) -> Bool {
  triggers.aliases(trigger).any(alias => @waiting.has(alias))
}

pub fn look_up(bench: Bench, logger: Str) -> Retirement? {
  at = try retired_at(bench, logger)
  Retirement {
    at,
    handed_over: piece_files.spans_of_any_pass(bench, logger),
    waiting: noted_waiting(bench, logger),
  }
}

// The mark is renamed before it's removed, so that if this run ends before the sync, the next knows
// to make it. No other start has to wait for one.
pub fn bring_back(bench: Bench, logger: Str) {
  folder = folder_of(bench, logger)
  returning = Mark.returning.prefix
  if retired_at(bench, logger) is some(at) {
    folder.rename(Mark.retired.dated(at), returning, durable: false)
  }

  if folder.exists(returning) {
    folder.sync()
    folder.remove(returning, durable: false)
  }
}

// What a logger's runs leave for the next one and for the sealers: when the first began, and which
// pass of the clock the logger is in.
import ./bench { Bench }
import ./marks { Mark }
import ./piece_files
import ./roster { folder_of }
import ./spans { Span }

// Listening doesn't wait for a sync, since losing the mark hides nothing.
pub fn mark_first(bench: Bench, logger: Str, started: Moment) {
  marks.leave(folder_of(bench, logger), Mark.first_run.dated(started))
}

// Returns none if the first run left no mark, as an older version's didn't.
pub fn first_began(bench: Bench, logger: Str) -> Moment? {
  Mark.first_run.earliest_in(folder_of(bench, logger).list_names())
}

// Tells the sealers that the logger's earlier passes no longer answer for it.
pub fn mark_pass(bench: Bench, logger: Str, pass: Int) {
  if pass == 0 { return }
  folder = folder_of(bench, logger)
  mark = Mark.pass.named("{pass}")
  if folder.exists(mark) { return }
  if Mark.pass.numbers_in(folder.list_names()).max() is some(earlier) {
    folder.rename(Mark.pass.named("{earlier}"), mark, durable: false)
  } else {
    marks.leave(folder, mark)
  }
}

// Returns the number of the logger's latest pass, and the spans that it has saved in that.
pub fn latest_pass(bench: Bench, logger: Str) -> (Int, List<Span>) {
  names = folder_of(bench, logger).list_names()
  all = names.filter_map(name => piece_files.parse_name(name))
  pass = max(Mark.pass.numbers_in(names).max() else 0, all.map(one => one.pass).max() else 0)
  (pass, piece_files.spans_in(pass, all))
}

// Returns the pass for a run that starts now. That's a new one if the clock has been set back.
pub fn pass_at_start(bench: Bench, logger: Str, now: Moment) -> Int {
  (pass, spans) = latest_pass(bench, logger)
  is_before_first_run = pass == 0 and first_began(bench, logger) is some(at) and at > now
  if is_before_first_run or spans.any(span => span.to > now) { pass + 1 } else { pass }
}

// A vital logger's death. Each of its runs leaves an armed trigger, which only a last hand-over
// takes away. Whoever finds that trigger and no running logger fires it.
import ./bench { Bench }
import ./piece_files { Saved }
import ./roster
import ./trigger_names { Armed }
import ./triggers

// Raises every death that nobody has yet.
pub fn raise(bench: Bench) {
  // A frozen logger isn't dead. One whose folder was removed by hand has no lock to try.
  claim before triggers.fire(_, run, _) {
    last roster.is_running(_, run.logger) returned false
      or roster.has_joined(_, run.logger) returned false
  }

  // A run is armed only while it has its lock, so the triggers are listed before the locks are
  // tried.
  for run in triggers.armed(bench) {
    if roster.has_joined(bench, run.logger) and roster.is_running(bench, run.logger) { continue }
    triggers.fire(bench, run, date(bench, run))
  }
}

// A logger that has just enrolled hides its last run's death from the others. It calls this before
// it saves anything, so that its own pieces don't count as that run's.
pub fn raise_last_run(bench: Bench, logger: Str) {
  for run in triggers.armed(bench) {
    if run.logger == logger { triggers.fire(bench, run, date(bench, run)) }
  }
}

// Returns the time that each vital logger's death would get, if it were found dead now.
pub fn possible(bench: Bench) -> List<Moment> { triggers.armed(bench).map(run => date(bench, run)) }

fn date(bench: Bench, run: Armed) -> Moment {
  saved = if roster.has_joined(bench, run.logger) {
    piece_files.list(bench, run.logger)
  } else {
    []
  }

  end_of_saved(run.pass, run.started, saved)
}

// Returns the end of the time that a run had saved, or its start if there's none. Earlier runs'
// pieces are in an earlier pass, or end by that start.
fn end_of_saved(pass: Int, started: Moment, saved: [Saved]) -> Moment {
  // Only the run's last pass counts, and nothing that it saved there ends later.
  claim if every piece in saved { piece.pass <= pass } {
    result >= started
      and (every piece in saved { piece.pass < pass or piece.span.to <= result })
      and (result == started
        or any piece in saved { piece.pass == pass and piece.span.to == result })
  } else {
    any last in saved {
      last.span.to == result and every piece in saved {
        piece.pass < last.pass or (piece.pass == last.pass and piece.span.to <= result)
      }
    }
  }

  var latest_pass = pass, end = started
  for done, piece in saved {
    invariant latest_pass >= pass and (latest_pass > pass or end >= started)
    invariant every one in saved[..done] {
      one.pass < latest_pass or (one.pass == latest_pass and one.span.to <= end)
    }

    invariant (latest_pass == pass and end == started)
      or any one in saved[..done] { one.pass == latest_pass and one.span.to == end }

    if piece.pass > latest_pass or (piece.pass == latest_pass and piece.span.to > end) {
      latest_pass = piece.pass
      end = piece.span.to
    }
  }

  end
}

// What a set-back of the clock costs a logger: the time that it writes off, and which stays a hole
// when it comes round again.
import semaphore
import ./bench { Bench }
import ./handover
import ./holes
import ./incidents { Trigger }
import ./memory { Noticed, Recent, Turns }
import ./passes { SetBack }
import ./piece_files
import ./pieces { Piece }
import ./runs
import ./spans { Span }
import ./triggers

// Marks as lost what the open incidents wanted of a history that was dropped with the clock. That
// time will come round again, and recording it then would hide the loss.
pub fn settle(bench: Bench, logger: Str, pending: [Trigger]) {
  // A set-back is forgotten only once its loss is on the disk.
  claim before Recent.drop_oldest_set_back() {
    last Recent.oldest_set_back returned some(oldest)
      and last write_off(_, _, written) returned _
      and written == oldest
  }

  // A fault counts from when it's first heard of, however long its trigger takes.
  times = pending.map(trigger => trigger.at) + triggers.arrived(bench) + Noticed.times()
  Recent.note_faults(times, Clock.now())
  semaphore.with_permit(Turns, f: () => {
    runs.mark_pass(bench, logger, Recent.pass())
    while Recent.oldest_set_back() is some(set_back) {
      write_off(bench, logger, set_back)
      Recent.drop_oldest_set_back()
    }
  })
}

fn write_off(bench: Bench, logger: Str, set_back: SetBack) {
  claim if succeeds { piece_files.save never failed }

  requests =
    incidents.requests(set_back.faults, bench.policy).map(request => request.before(set_back.end))
  for request in requests {
    for span in request.without(piece_files.spans_of_any_pass(bench, logger)) {
      piece_files.save(bench, logger, set_back.pass, Piece { span, content: :lost(:clock_changed) })
    }
  }

  // A hole can't show a loss in time that an earlier pass saved, so those lines are handed over.
  carry_forward(bench, logger, set_back.pass, requests)
  handover.save_from_memory(bench, logger, set_back.pass, requests)
}

// Saves in this pass the holes that earlier ones wrote off, so that it records nothing there.
pub fn carry_forward(bench: Bench, logger: Str, pass: Int, requests: [Span]) {
  if pass == 0 { return }
  for request in requests {
    for span in request.without(piece_files.saved_spans(bench, logger, pass)) {
      for hole in holes.written_off(span, piece_files.load(bench, logger, span)) {
        piece_files.save(bench, logger, pass, Piece { span: hole.span, content: :lost(hole.cause) })
      }
    }
  }
}

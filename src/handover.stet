// Saves what a logger remembers as pieces. There are three occasions for that: an incident is open,
// the logger is vital, or it's ending. Each first writes off what any set-back has cost.
import ./backlog
import ./bench { Bench }
import ./incidents { Trigger }
import ./memory { Recent }
import ./piece_files
import ./spans { Span, is_in_any }
import ./triggers
import ./write_offs

// How far the logger had listened. An alarm since then may not be raised yet, so no later time is
// saved, or an incident could close without it.
pub data Cutoff { pass: Int, now: Moment }

pub fn Cutoff.new() -> Cutoff { Cutoff { pass: Recent.pass(), now: Recent.latest_time() } }

// Saves what the open incidents ask for.
pub fn save_for_incidents(bench: Bench, logger: Str, cutoff: Cutoff) {
  claim before save_spans(_, _, pass, requests) {
    write_offs.settle returned _
      and pass == cutoff.pass
      and every request in requests { request.to <= cutoff.now }
  }

  claim if succeeds { save_spans returned _ }

  pending = triggers.pending(bench)
  write_offs.settle(bench, logger, pending)
  save_spans(bench, logger, cutoff.pass, plan(bench, logger, cutoff, pending))
}

// Saves what a vital logger's death would ask for.
pub fn save_for_death(bench: Bench, logger: Str, cutoff: Cutoff) {
  claim before save_spans(_, _, pass, requests) {
    write_offs.settle returned _
      and pass == cutoff.pass
      and every request in requests { request.to <= cutoff.now }
  }

  claim if succeeds { save_spans returned _ }

  write_offs.settle(bench, logger, triggers.pending(bench))
  latest = bench.policy.window_around(cutoff.now).before(cutoff.now)
  save_spans(bench, logger, cutoff.pass, [latest])
}

// Saves what the open incidents ask for, and as much as a new trigger would, since a logger may be
// ending because of a fault that nobody has reported yet.
pub fn save_for_exit(bench: Bench, logger: Str) {
  claim before save_spans(_, _, _, _) { write_offs.settle returned _ }

  pending = triggers.pending(bench)
  write_offs.settle(bench, logger, pending)
  cutoff = Cutoff()
  latest = Span { from: cutoff.now - bench.policy.before, to: cutoff.now }
  save_spans(bench, logger, cutoff.pass, [latest])
  save_spans(bench, logger, cutoff.pass, plan(bench, logger, cutoff, pending))
}

// Returns the spans that the logger has to save for these triggers.
fn plan(bench: Bench, logger: Str, cutoff: Cutoff, pending: [Trigger]) -> List<Span> {
  backlog.plan(
    incidents.requests(pending, bench.policy),
    piece_files.saved_spans(bench, logger, cutoff.pass),
    cutoff.now,
  )
}

// Saves what this pass owes of `requests`: holes where an earlier pass wrote the time off, and what
// the logger remembers for the rest.
fn save_spans(bench: Bench, logger: Str, pass: Int, requests: [Span]) {
  claim before save_from_memory(_, _, given, asked) {
    given == pass and every t: Moment {
      if is_in_any(t, asked) { is_in_any(t, requests) }
    }
  }

  claim if succeeds {
    last save_from_memory(_, _, given, asked) returned _ and given == pass and asked == requests
  }

  write_offs.carry_forward(bench, logger, pass, requests) catch e {
    // A piece that can't be read holds up only the time that's coming round again.
    repeated = piece_files.spans_of_any_pass(bench, logger)
    save_from_memory(bench, logger, pass, requests.flat_map(request => request.without(repeated)))
    fail e
  }

  save_from_memory(bench, logger, pass, requests)
}

// Saves the parts of `requests` that have passed, unless this run or an earlier one has saved them
// in this pass. It takes no lock, so no other process can hold it up.
pub fn save_from_memory(bench: Bench, logger: Str, pass: Int, requests: [Span]) {
  claim before Recent.owed(owing, asked, saved) {
    owing == pass
      and asked == requests
      and last piece_files.saved_spans(_, owner, listed_pass) returned listed
      and owner == logger
      and listed_pass == pass
      and listed == saved
  }

  claim before piece_files.save(_, owner, saved_pass, piece) {
    owner == logger and saved_pass == pass and last Recent.owed returned owed and owed.has(piece)
  }

  claim if succeeds {
    last Recent.owed returned owed
      and every piece in owed { piece_files.save(_, _, _, piece) returned _ }
  }

  for piece in Recent.owed(pass, requests, piece_files.saved_spans(bench, logger, pass)) {
    piece_files.save(bench, logger, pass, piece)
  }
}

// Removes the pieces that nothing can ask for any more.
import tasks
import ./bench { Bench }
import ./deaths
import ./incidents { Dated, Trigger }
import ./piece_files
import ./policy { Policy }
import ./spans { Span, share_a_moment }
import ./triggers

// Removes the logger's pieces that no open incident, new trigger or vital logger's death could
// want.
pub fn tidy(bench: Bench, logger: Str) {
  claim before piece_files.discard(_, owner, piece) {
    owner == logger
      and (last triggers.pending returned pending
        and spares_faults(piece.span, pending, bench.policy))
      and (last deaths.possible returned possible
        and spares_faults(piece.span, possible, bench.policy))
      and any Clock.now returned now { spares_new_faults(piece.span, now, bench.policy) }
  }

  // The pieces are listed before the triggers, so whichever trigger one was saved for is seen too.
  claim before triggers.pending(_) { triggers.pick_up returned _ }
  claim before triggers.pick_up(_) { piece_files.list returned _ and Clock.now called }
  claim before piece_files.list(_, _) { not triggers.pick_up called }

  // A death that's raised meanwhile is in one listing or the other.
  claim before triggers.pending(_) { deaths.possible returned _ }

  saved = piece_files.list(bench, logger)
  if saved.is_empty() { return }
  now = Clock.now()
  death_times = deaths.possible(bench)
  triggers.pick_up(bench)
  pending = triggers.pending(bench)
  spare = unwanted(saved.map(piece => piece.span), pending, death_times, now, bench.policy)
  for piece in saved {
    _ = tasks.yield_now()
    if spare.has(piece.span) { piece_files.discard(bench, logger, piece) }
  }
}

spec fn is_asked_for(span: Span, fault: Moment, policy: Policy) -> Bool {
  share_a_moment(span, Span { from: fault - policy.before, to: fault + policy.after })
}

// Removing this span takes no moment that one of these faults asks for.
spec fn spares_faults<T: Dated>(span: Span, faults: [T], policy: Policy) -> Bool {
  every fault in faults { not is_asked_for(span, fault.time(), policy) }
}

// Nor one that a fault from now on would ask for. A piece that's dated in the future is left out,
// since it was saved before the clock was set back.
spec fn spares_new_faults(span: Span, now: Moment, policy: Policy) -> Bool {
  span.from > now or every fault: Moment {
    if fault >= now { not is_asked_for(span, fault, policy) }
  }
}

// Returns the saved spans that may go.
fn unwanted(
  saved: [Span],
  pending: [Trigger],
  death_times: [Moment],
  now: Moment,
  policy: Policy,
) -> List<Span> {
  claim every span: Span {
    result.has(span)
      == (saved.has(span)
        and not is_asked_for(span, now, policy)
        and spares_faults(span, death_times, policy)
        and not any incident in incidents.group(pending, policy) {
          share_a_moment(span, Span { from: incident.window.from, to: incident.closes_at(policy) })
        })
  }

  claim every span in result {
    spares_faults(span, pending, policy)
      and spares_faults(span, death_times, policy)
      and spares_new_faults(span, now, policy)
  }

  var wanted = incidents.requests(pending, policy)
  wanted.append(death_times.map(at => policy.window_around(at)))
  wanted.push(policy.window_around(now))
  saved.filter(span => {
    _ = tasks.yield_now()  // There may be thousands of each, and a logger has to go on listening.
    not wanted.any(one => one.overlaps(span))
  })
}

// Decides when an incident is complete, and seals it. Every logger runs this after it contributes.
import clock
import cores
import tasks
import ./archive { Turn }
import ./bench { Bench }
import ./deaths
import ./incidents { Dated, Incident, Trigger }
import ./piece_files
import ./pieces { Cause, Contribution }
import ./policy { Policy }
import ./report
import ./retirement { Retirement }
import ./roster
import ./runs
import ./spans { Span, is_in_any, share_a_moment }
import ./triggers

const poll_interval = 100ms

pub type Sealer {
  // When this process first saw each closed incident. The grace period runs from then, and not from
  // the incident's own times, so that loggers get all of it for a trigger about the past too.
  waiting_since: Map<Request, MonotonicTime> = Map(),
}

// What the grace period is for. A later incident can have the same window, but not the same
// trigger.
data Request { window: Span, first_trigger: Trigger? }

fn request_of(incident: Incident) -> Request {
  Request { window: incident.window, first_trigger: incident.triggers.first() }
}

pub fn Sealer.new() -> Sealer { Sealer {} }

// Call this after a time in which a logger may have been unable to contribute.
pub fn Sealer.restart_grace(edit self) { @waiting_since.clear() }

// What a look at one logger found. `saved` has the spans of its latest pass.
data Look { logger: Text, is_running: Bool, saved: List<Span>, retirement: Retirement? }

// Retiring a logger doesn't take it out of the past, or out of an incident that was open. Its
// pieces are dated after its retirement only if the clock was set back in between.
fn Look.is_expected(self, incident: Incident) -> Bool {
  retirement = @retirement else return true
  @is_running
    or incident.window.from <= retirement.at
    or incident.triggers.any(trigger => retirement.came_after(trigger))
    or retirement.handed_over.any(span => span.overlaps(incident.window))
}

data Attendance { logger: Text, is_running: Bool, has_answered: Bool }
data Due { incident: Incident, attendance: List<Attendance>, is_overdue: Bool }

fn attend(
  logger: Str,
  is_running: Bool,
  saved: [Span],
  incident: Incident,
  policy: Policy,
) -> Attendance {
  claim result.logger == logger and result.is_running == is_running

  // A logger has answered once its pieces leave out no moment until the incident closes.
  claim result.has_answered == every t: Moment {
    if incident.window.from <= t < incident.closes_at(policy) { is_in_any(t, saved) }
  }

  Attendance { logger, is_running, has_answered: incident.wanted(policy).is_covered_by(saved) }
}

spec fn is_among(attendance: [Attendance], look: Look) -> Bool {
  any one in attendance {
    one.logger == look.logger and one.is_running == look.is_running
  }
}

fn call_roll(looks: [Look], incident: Incident, policy: Policy) -> List<Attendance> {
  // Only a logger that's retired and not running is left out, and only if the window begins later.
  claim every look in looks {
    is_among(result, look)
      or (not look.is_running
        and look.retirement is some(retirement)
        and retirement.at < incident.window.from)
  }

  // Even then, nothing that it handed over is lost.
  claim every look in looks {
    if look.retirement is some(retirement) {
      every span in retirement.handed_over {
        if share_a_moment(span, incident.window) { is_among(result, look) }
      }
    }
  }

  // Nor is it left out of an incident that was open when it was retired, whatever the clock said.
  claim every look in looks {
    if look.retirement is some(retirement) {
      every trigger in incident.triggers {
        if retirement.came_after(trigger) { is_among(result, look) }
      }
    }
  }

  // Any other retired logger is left out.
  claim every one in result {
    any look in looks {
      look.logger == one.logger
        and if not look.is_running and look.retirement is some(retirement) {
          incident.window.from <= retirement.at
            or (any trigger in incident.triggers { retirement.came_after(trigger) })
            or any span in retirement.handed_over { share_a_moment(span, incident.window) }
        }
    }
  }

  looks
    .filter(look => look.is_expected(incident))
    .map(look => attend(look.logger, look.is_running, look.saved, incident, policy))
}

fn may_seal(attendance: [Attendance], is_overdue: Bool) -> Bool {
  // A running logger gets its whole grace period, and nobody holds an incident open for longer.
  claim result
    == (is_overdue or not any one in attendance { one.is_running and not one.has_answered })

  is_overdue or attendance.all(one => one.has_answered or not one.is_running)
}

// Seals each incident that's ready, unless another process is at that work.
pub fn Sealer.seal_due(edit self, bench: Bench) {
  // Look first without the lock, since a process that freezes while it has that delays all sealing.
  if @find_due(bench).is_empty() and not archive.has_unpublished(bench) { return }
  turn = archive.take_turn(bench) else {
    // Sealing slows a logger's saving, so that time mustn't count against it.
    @restart_grace()
    return
  }

  var sealed = List<Text>()
  @use_turn(turn, bench, edit sealed) catch e {
    announce(sealed)
    fail e
  }

  announce(sealed)

  // A running logger tidies up after itself, but a dead one can't.
  for logger in roster.names(bench) {
    retirement.forget_gone_triggers(bench, logger)
    tidy(bench, logger)
  }
}

// Adds the name of each incident that it seals to `sealed`.
fn Sealer.use_turn(edit self, take turn: Turn, bench: Bench, edit sealed: List<Text>) {
  // A print blocks while nobody reads it, and that would hold up all sealing. A lock that's tried
  // just once prints nothing.
  claim never uses Log except [roster.is_running]
  claim never uses Console
  claim never uses Stdout

  if archive.has_unpublished(bench) { sealed.push(turn.publish(bench)) }
  for due in @find_due(bench) {
    if seal(turn, bench, due) is some(name) { sealed.push(name) }
  }
}

fn open_incidents(bench: Bench) -> List<Incident> {
  triggers.pick_up(bench)
  incidents.group(triggers.pending(bench), bench.policy)
}

fn Sealer.find_due(edit self, bench: Bench) -> List<Due> {
  // An incident is due only once it has closed.
  claim if succeeds {
    any Clock.now returned now {
      every due in result { due.incident.closes_at(bench.policy) <= now }
    }
  }

  // A logger raises its alarms before it answers or exits. So none is left out, since what's due
  // comes from a listing of the triggers that follows every look at a logger.
  claim if succeeds {
    (after roster.is_running(_, _) returned _ { open_incidents returned _ })
      and (after runs.latest_pass(_, _) returned _ { open_incidents returned _ })
      and last open_incidents returned open
      and every due in result { open.has(due.incident) }
  }

  // Nor is a death left out, since they're all raised between those looks and that listing.
  claim if succeeds {
    deaths.raise returned _
      and (after runs.latest_pass(_, _) returned _ { deaths.raise returned _ })
      and after deaths.raise(_) returned _ { open_incidents returned _ }
  }

  // The time comes first, so that every trigger raised before it is counted.
  now = Clock.now()
  deaths.raise(bench)
  if not open_incidents(bench).any(incident => incident.closes_at(bench.policy) <= now) {
    @waiting_since.clear()
    return []
  }

  // A logger saves before it exits, so ask whether it's running before looking at what it saved.
  // Only its latest pass answers for it, since it may be hearing saved time again.
  looks = roster.names(bench).map(name => Look {
    logger: name,
    is_running: roster.is_running(bench, name),
    saved: runs.latest_pass(bench, name).1,
    retirement: retirement.look_up(bench, name),
  })

  deaths.raise(bench)
  closed = open_incidents(bench).filter(incident => incident.closes_at(bench.policy) <= now)
  requests = Set.of(closed.map(request_of))
  @waiting_since.retain((request, _) => requests.has(request))
  closed.filter_map(incident => {
    _ = tasks.yield_now()
    attendance = call_roll(looks, incident, bench.policy)
    waited = clock.since(@waiting_since.get_or_insert(request_of(incident), Clock.monotonic()))
    is_overdue = waited >= bench.policy.grace
    if may_seal(attendance, is_overdue) { Due { incident, attendance, is_overdue } } else { none }
  })
}

spec fn accounts_for(window: Span, given: Contribution) -> Bool {
  every t: Moment {
    if window.from <= t < window.to {
      any piece in given.pieces { piece.span.from <= t < piece.span.to }
    }
  }
}

fn is_awaited(given: Contribution, window: Span) -> Bool {
  claim result == (given.absence == :late and not accounts_for(window, given))

  given.absence is :late and not window.is_covered_by(given.pieces.map(piece => piece.span))
}

// Returns the incident's name, or none if it has to wait after all.
fn seal(turn: Turn, bench: Bench, due: Due) -> Text? {
  // Until the grace period is over, no time is written off because a logger is late.
  claim before report.build(sealed, _, given) {
    due.is_overdue or every one in given { one.absence != :late or accounts_for(sealed, one) }
  }

  // It's built with the incident's own window and triggers, and leaves out no logger it expects.
  claim before report.build(sealed, listed, given) {
    sealed == due.incident.window
      and listed.size == due.incident.triggers.size
      and (every i, trigger in due.incident.triggers {
        listed[i].id == trigger.id.text and listed[i].at == trigger.at
      })
      and given.size == due.attendance.size
      and every i, one in due.attendance {
        given[i].logger == one.logger
          and given[i].absence == if one.is_running { :late } else { :dead }
      }
  }

  claim before report.build(_, listed, _) {
    every fault in listed { fault.reason.size <= triggers.max_reason_bytes }
  }

  window = due.incident.window
  faults = due.incident.triggers.map(trigger => {
    report.Fault { id: trigger.id.text, at: trigger.at, reason: triggers.reason(bench, trigger) }
  })

  contributions = due.attendance.map(one => Contribution {
    logger: one.logger,
    pieces: piece_files.load(bench, one.logger, window),
    absence: if one.is_running { Cause.late } else { Cause.dead },
  })

  // A process that began tidying before the trigger came may have removed pieces since they were
  // listed. Their logger will save them again.
  if not due.is_overdue and contributions.any(one => is_awaited(one, window)) { return none }

  // On another thread, so that this logger goes on listening through a long merge.
  files = cores.compute(() => Frozen.of(report.build(window, faults, contributions)))
    else fail NoAnswer {}
  turn.seal(bench, files)
}

fn announce(sealed: [Text]) {
  for name in sealed { Log.line("sealed {name}") }
}

// Removes the logger's pieces that no open incident, new trigger or vital logger's death could
// want.
pub fn tidy(bench: Bench, logger: Str) {
  claim before piece_files.discard(_, owner, piece) {
    owner == logger
      and (last triggers.pending returned pending
        and spares_faults(piece.span, pending, bench.policy))
      and (last deaths.possible returned possible
        and spares_faults(piece.span, possible, bench.policy))
      and any Clock.now returned now { spares_new_faults(piece.span, now, bench.policy) }
  }

  // The pieces are listed before the triggers, so whichever trigger one was saved for is seen too.
  claim before triggers.pending(_) { triggers.pick_up returned _ }
  claim before triggers.pick_up(_) { piece_files.list returned _ and Clock.now called }
  claim before piece_files.list(_, _) { not triggers.pick_up called }

  // A death that's raised meanwhile is in one listing or the other.
  claim before triggers.pending(_) { deaths.possible returned _ }

  saved = piece_files.list(bench, logger)
  if saved.is_empty() { return }
  now = Clock.now()
  at_risk = deaths.possible(bench).map(death => bench.policy.window_around(death))
  triggers.pick_up(bench)
  spare = unwanted(saved.map(piece => piece.span), triggers.pending(bench), now, bench.policy)
  for piece in saved {
    _ = tasks.yield_now()
    if at_risk.any(window => window.overlaps(piece.span)) { continue }
    if spare.has(piece.span) { piece_files.discard(bench, logger, piece) }
  }
}

spec fn is_asked_for(span: Span, fault: Moment, policy: Policy) -> Bool {
  share_a_moment(span, Span { from: fault - policy.before, to: fault + policy.after })
}

// Removing this span takes no moment that one of these faults asks for.
spec fn spares_faults<T: Dated>(span: Span, faults: [T], policy: Policy) -> Bool {
  every fault in faults { not is_asked_for(span, fault.time(), policy) }
}

// Nor one that a fault from now on would ask for. A piece that's dated in the future is left out,
// since it was saved before the clock was set back.
spec fn spares_new_faults(span: Span, now: Moment, policy: Policy) -> Bool {
  span.from > now or every fault: Moment {
    if fault >= now { not is_asked_for(span, fault, policy) }
  }
}

fn unwanted(saved: [Span], pending: [Trigger], now: Moment, policy: Policy) -> List<Span> {
  claim every span: Span {
    result.has(span)
      == (saved.has(span)
        and not is_asked_for(span, now, policy)
        and not any incident in incidents.group(pending, policy) {
          share_a_moment(span, Span { from: incident.window.from, to: incident.closes_at(policy) })
        })
  }

  claim every span in result {
    spares_faults(span, pending, policy) and spares_new_faults(span, now, policy)
  }

  var wanted = incidents.group(pending, policy).map(incident => incident.wanted(policy))
  wanted.push(policy.window_around(now))
  saved.filter(span => {
    _ = tasks.yield_now()  // There may be thousands of each, and a logger has to go on listening.
    not wanted.any(one => one.overlaps(span))
  })
}

// Seals the incidents that have begun, waiting for them to close. It needs no logger to be running.
pub fn seal_begun(bench: Bench) {
  started = Clock.now()
  var sealer = Sealer()
  loop {
    sealer.seal_due(bench)
    triggers.note_earlier_times(bench)
    is_waiting = open_incidents(bench).any(incident => incident.window.from <= started)
    if not is_waiting and not archive.has_unpublished(bench) { break }
    if tasks.sleep(poll_interval) is not :woke { return }
  }

  // Another sealer may have published an incident, and died before that was durable.
  archive.sync(bench)
}

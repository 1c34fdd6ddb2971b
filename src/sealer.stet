// Finds the incidents that are due, and seals them. Every logger does this in its rounds, and
// `seal` does it when there's no logger. Either first raises the deaths and picks up the new
// triggers.
import clock
import cores
import tasks
import ./archive { Turn }
import ./bench { Bench }
import ./deaths
import ./incidents { Incident, Trigger }
import ./piece_files
import ./pieces { Cause, Contribution }
import ./report
import ./retirement
import ./roll_call { Attendance, Look, call_roll, may_seal }
import ./roster
import ./runs
import ./spans { Span }
import ./tidying
import ./triggers

const poll_interval = 100ms

pub type Sealer {
  // When this process first saw each closed incident. The grace period runs from then, and not from
  // the incident's own times, so that loggers get all of it for a trigger about the past too.
  first_seen: Map<Request, MonotonicTime> = Map(),
}

// What the grace period is for. A later incident can have the same window, but not the same
// trigger.
data Request { window: Span, first_trigger: Trigger? }

fn request_of(incident: Incident) -> Request {
  Request { window: incident.window, first_trigger: incident.triggers.first() }
}

pub fn Sealer.new() -> Sealer { Sealer {} }

// Call this after a time in which a logger may have been unable to contribute.
pub fn Sealer.restart_grace(edit self) { @first_seen.clear() }

data Due { incident: Incident, attendance: List<Attendance>, is_overdue: Bool }

// Seals each incident that's ready, unless another process is at that work.
pub fn Sealer.seal_due(edit self, bench: Bench) {
  // Try first without the lock, since a process that freezes while it has that delays all sealing.
  if @pick_up_due(bench).is_empty() and not archive.has_unpublished(bench) { return }
  turn = archive.take_turn(bench) else {
    // Sealing slows a logger's saving, so that time mustn't count against it.
    @restart_grace()
    return
  }

  var sealed = List<Text>()
  @use_turn(turn, bench, edit sealed) catch e {
    announce(sealed)
    fail e
  }

  announce(sealed)

  // A running logger tidies up after itself, but a dead one can't.
  for logger in roster.names(bench) {
    retirement.forget_gone_triggers(bench, logger)
    tidying.tidy(bench, logger)
  }
}

// Adds the name of each incident that it seals to `sealed`.
fn Sealer.use_turn(edit self, take turn: Turn, bench: Bench, edit sealed: List<Text>) {
  // A print blocks while nobody reads it, and that would hold up all sealing. A lock that's tried
  // just once prints nothing.
  claim never uses Log except [roster.is_running]
  claim never uses Console
  claim never uses Stdout

  if archive.has_unpublished(bench) { sealed.push(turn.publish(bench)) }
  for due in @pick_up_due(bench) {
    if seal(turn, bench, due) is some(name) { sealed.push(name) }
  }
}

// Picks up the new triggers, and returns all the incidents that are open.
fn pick_up_incidents(bench: Bench) -> List<Incident> {
  triggers.pick_up(bench)
  incidents.group(triggers.pending(bench), bench.policy)
}

// Raises the deaths, picks up the new triggers, and returns the incidents that may be sealed now.
fn Sealer.pick_up_due(edit self, bench: Bench) -> List<Due> {
  // An incident is due only once it has closed.
  claim if succeeds {
    any Clock.now returned now {
      every due in result { due.incident.closes_at(bench.policy) <= now }
    }
  }

  // A logger raises its alarms before it answers or exits. So none is left out, since what's due
  // comes from a listing of the triggers that follows every look at a logger.
  claim if succeeds {
    (after roster.is_running(_, _) returned _ { pick_up_incidents returned _ })
      and (after runs.latest_pass(_, _) returned _ { pick_up_incidents returned _ })
      and last pick_up_incidents returned open
      and every due in result { open.has(due.incident) }
  }

  // Nor is a death left out, since they're all raised between those looks and that listing.
  claim if succeeds {
    deaths.raise returned _
      and (after runs.latest_pass(_, _) returned _ { deaths.raise returned _ })
      and after deaths.raise(_) returned _ { pick_up_incidents returned _ }
  }

  // The time comes first, so that every trigger raised before it is counted.
  now = Clock.now()
  deaths.raise(bench)
  if not pick_up_incidents(bench).any(incident => incident.closes_at(bench.policy) <= now) {
    @first_seen.clear()
    return []
  }

  // A logger saves before it exits, so ask whether it's running before looking at what it saved.
  // Only its latest pass answers for it, since it may be hearing saved time again.
  looks = roster.names(bench).map(name => Look {
    logger: name,
    is_running: roster.is_running(bench, name),
    saved: runs.latest_pass(bench, name).1,
    retirement: retirement.look_up(bench, name),
  })

  deaths.raise(bench)
  closed = pick_up_incidents(bench).filter(incident => incident.closes_at(bench.policy) <= now)
  requests = Set.of(closed.map(request_of))
  @first_seen.retain((request, _) => requests.has(request))
  closed.filter_map(incident => {
    _ = tasks.yield_now()
    attendance = call_roll(looks, incident, bench.policy)
    waited = clock.since(@first_seen.get_or_insert(request_of(incident), Clock.monotonic()))
    is_overdue = waited >= bench.policy.grace
    if may_seal(attendance, is_overdue) { Due { incident, attendance, is_overdue } } else { none }
  })
}

spec fn accounts_for(window: Span, given: Contribution) -> Bool {
  every t: Moment {
    if window.from <= t < window.to {
      any piece in given.pieces { piece.span.from <= t < piece.span.to }
    }
  }
}

fn is_awaited(given: Contribution, window: Span) -> Bool {
  claim result == (given.absence == :late and not accounts_for(window, given))

  given.absence is :late and not window.is_covered_by(given.pieces.map(piece => piece.span))
}

// Returns the incident's name, or none if it has to wait after all.
fn seal(turn: Turn, bench: Bench, due: Due) -> Text? {
  // Until the grace period is over, no time is written off because a logger is late.
  claim before report.build(sealed, _, given) {
    due.is_overdue or every one in given { one.absence != :late or accounts_for(sealed, one) }
  }

  // It's built with the incident's own window and triggers, and leaves out no logger it expects.
  claim before report.build(sealed, listed, given) {
    sealed == due.incident.window
      and listed.size == due.incident.triggers.size
      and (every i, trigger in due.incident.triggers {
        listed[i].id == trigger.id.text and listed[i].at == trigger.at
      })
      and given.size == due.attendance.size
      and every i, one in due.attendance {
        given[i].logger == one.logger
          and given[i].absence == if one.is_running { :late } else { :dead }
      }
  }

  claim before report.build(_, listed, _) {
    every fault in listed { fault.reason.size <= triggers.max_reason_bytes }
  }

  window = due.incident.window
  faults = due.incident.triggers.map(trigger => {
    report.Fault { id: trigger.id.text, at: trigger.at, reason: triggers.reason(bench, trigger) }
  })

  contributions = due.attendance.map(one => Contribution {
    logger: one.logger,
    pieces: piece_files.load(bench, one.logger, window),
    absence: if one.is_running { Cause.late } else { Cause.dead },
  })

  // A process that began tidying before the trigger came may have removed pieces since they were
  // listed. Their logger will save them again.
  if not due.is_overdue and contributions.any(one => is_awaited(one, window)) { return none }

  // On another thread, so that this logger goes on listening through a long merge.
  files = cores.compute(() => Frozen.of(report.build(window, faults, contributions)))
    else fail NoAnswer {}
  turn.seal(bench, files)
}

fn announce(sealed: [Text]) {
  for name in sealed { Log.line("sealed {name}") }
}

// Seals the incidents that have begun, waiting for them to close. It needs no logger to be running.
pub fn seal_begun(bench: Bench) {
  started = Clock.now()
  var sealer = Sealer()
  loop {
    sealer.seal_due(bench)
    triggers.note_earlier_times(bench)
    is_any_open = pick_up_incidents(bench).any(incident => incident.window.from <= started)
    if not is_any_open and not archive.has_unpublished(bench) { break }
    if tasks.sleep(poll_interval) is not :woke { return }
  }

  // Another sealer may have published an incident, and died before that was durable.
  archive.sync(bench)
}

// Decides when an incident is complete, and seals it. Every logger runs this after it contributes.
import clock
import cores
import ./archive { Turn }
import ./bench { Bench }
import ./incidents { Incident }
import ./pieces { Cause, Contribution }
import ./report
import ./roster
import ./spans { Span }
import ./triggers

pub type Sealer {
  // When this process first saw each closed incident. The grace period runs from then, and not from
  // the incident's own times, so that loggers get all of it for a trigger about the past too.
  waiting_since: Map<Span, MonotonicTime> = Map(),
}

pub fn Sealer.new() -> Sealer { Sealer {} }

data Attendance { logger: Text, is_running: Bool, has_answered: Bool }
data Due { incident: Incident, attendance: List<Attendance> }

fn may_seal(attendance: [Attendance], is_overdue: Bool) -> Bool {
  // A running logger gets its whole grace period, and nobody holds an incident open for longer.
  claim result
    == (is_overdue or not any one in attendance { one.is_running and not one.has_answered })

  is_overdue or attendance.all(one => one.has_answered or not one.is_running)
}

// Seals each incident that's ready, unless another process is at that work.
pub fn Sealer.seal_due(edit self, bench: Bench) {
  // Look first without the lock, since a process that freezes while it has that delays all sealing.
  if @find_due(bench).is_empty() and not archive.has_unpublished(bench) { return }
  turn = archive.take_turn(bench) else {
    // A logger can't contribute while it seals, so that time mustn't count against it.
    @waiting_since.clear()
    return
  }

  if archive.has_unpublished(bench) { announce(turn.publish(bench)) }
  for due in @find_due(bench) { seal(turn, bench, due) }
}

fn Sealer.find_due(edit self, bench: Bench) -> List<Due> {
  // The time comes first, so that every trigger raised before it is counted.
  now = Clock.now()
  triggers.pick_up(bench)
  closed = incidents.group(triggers.pending(bench), bench.policy)
    .filter(incident => incident.closes_at(bench.policy) <= now)
  windows = Set.of(closed.map(incident => incident.window))
  @waiting_since.retain((window, _) => windows.has(window))
  if closed.is_empty() { return [] }

  // A logger saves before it exits, so ask whether it's running before looking at what it saved.
  loggers = roster.names(bench)
    .map(name => (copy name, roster.is_running(bench, name), roster.saved_spans(bench, name)))
  closed.filter_map(incident => {
    wanted = incident.wanted(bench.policy)
    attendance = loggers.map(((logger, is_running, saved)) => {
      Attendance { logger, is_running, has_answered: wanted.without(saved).is_empty() }
    })

    waited = clock.since(@waiting_since.get_or_insert(incident.window, Clock.monotonic()))
    if may_seal(attendance, waited >= bench.policy.grace) {
      Due { incident, attendance }
    } else {
      none
    }
  })
}

fn seal(turn: Turn, bench: Bench, due: Due) {
  window = due.incident.window
  faults = due.incident.triggers.map(trigger => {
    report.Fault { id: trigger.id, at: trigger.at, reason: triggers.reason(bench, trigger) }
  })

  contributions = due.attendance.map(one => Contribution {
    logger: one.logger,
    pieces: roster.load(bench, one.logger, window),
    absence: if one.is_running { Cause.late } else { Cause.dead },
  })

  // On another thread, so that this logger goes on listening through a long merge.
  files = cores.compute(() => Frozen.of(report.build(window, faults, contributions)))
    else fail NoAnswer {}
  announce(turn.seal(bench, files))
}

fn announce(name: Str) { Log.line("sealed {name}") }

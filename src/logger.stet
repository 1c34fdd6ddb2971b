// One run of a logger, from its start to its last hand-over. In between, listener.stet reads its
// input, and rounds.stet does its work on the bench.
import cli
import clock
import error
import io
import semaphore
import tasks
import ./alarms { Alarms }
import ./bench { Bench, Replaced }
import ./deaths
import ./handover
import ./history { History, VitalTime }
import ./listener
import ./memory { Noticed, Recent, Turns }
import ./passes { Passes }
import ./raising
import ./roster
import ./rounds { Logger }
import ./runs
import ./sealer
import ./trigger_names { Armed }
import ./triggers

pub data Options {
  history: HistoryLength?,  // how much to remember (by default 30s, or twice the bench's --before)
  trigger_on: List<Text>,  // raise a trigger for a line that has this text
  vital: VitalTime?,  // raise a trigger if no line comes for this long, or the input or logger ends
}

pub Options is cli.Cli { vital as "--vital TIME" }

// Any less would roll out between two rounds.
type HistoryLength = Duration where it >= 1s, "must be at least 1s"

// A signal to a whole pipeline ends the input too, and a logger may see that first.
const signal_lag = 50ms

// Logs standard input until it ends or the task is canceled.
pub fn run(bench: Bench, name: roster.Name, options: Options) {
  if options.vital is some(time) and time > bench.policy.before {
    fail error.other("--vital can't be more than the bench's --before of {bench.policy.before}")
  }

  record(bench, name, options)

  // This may be the last logger, and then nobody else would seal what's open.
  if not tasks.is_canceled() { sealer.seal_begun(bench) }
}

fn record(bench: Bench, name: roster.Name, options: Options) {
  bench.restore(:loggers)

  // Enrolling hides this name's death from the others, so that's raised first. A round reports any
  // failure, and tries again.
  deaths.raise(bench) catch _ {}
  is_first_run = not roster.has_joined(bench, name)
  _enrolled = roster.enroll(bench, name)
  deaths.raise_last_run(bench, name)
  var watch = bench.watch(:triggers)
  keep = options.history else max(30s, bench.policy.before * 2)
  now = Clock.now()
  if is_first_run { runs.mark_first(bench, name, now) }
  pass = runs.pass_at_start(bench, name, now)

  // After a set-back, an earlier time may have come after the first run.
  first_run = if pass == 0 { runs.first_began(bench, name) } else { none }

  // A signal mustn't stop it between this and the hand-over, or that would count as its death.
  armed = as_cleanup(() => options.vital.map(_ => triggers.arm(bench, name, pass, now)))
  logger = Logger { bench, name, source: triggers.Source(name) }
  with Recent = Passes.new(History.new(keep, now, first_run, pass, options.vital else forever)),
      Noticed = Alarms.new(options.trigger_on, bench.policy),
      Turns = semaphore.Semaphore.new(1) {
    input_failure = tasks.cancel_when_with(
      edit watch,
      () => listener.listen(name),
      (edit lent) => rounds.run(logger, armed is not none, edit lent),
    )

    if options.vital is not none and tasks.sleep(signal_lag) is not :canceled {
      Noticed.add(Recent.latest_time(), "{name} ended")
    }

    as_cleanup(() => leave(logger, armed))
    if input_failure is some(reason) { fail io.Error { path: "standard input", reason } }
  }
}

// Makes the last hand-over, and keeps trying for as long as the others would wait for it. After a
// signal, `as_cleanup` may end that sooner.
fn leave(logger: Logger, armed: Armed?) {
  Recent.finish()
  started = Clock.monotonic()
  loop {
    try_to_leave(logger, armed) catch e {
      if e is Replaced(_) or clock.since(started) >= logger.bench.policy.grace { fail e }
      if tasks.sleep(rounds.interval) is not :woke { fail e }
      continue
    }

    return
  }
}

// Trouble with the triggers doesn't keep the lines from being saved.
fn try_to_leave(logger: Logger, armed: Armed?) {
  claim handover.save_for_exit called

  // A vital logger's end goes unreported only if all of its last hand-over succeeds.
  claim before triggers.disarm(_, _) {
    raising.raise_alarms returned _ and handover.save_for_exit returned _
  }

  {
    raising.raise_alarms(logger.bench, logger.source)
    triggers.pick_up(logger.bench)
  } catch e {
    handover.save_for_exit(logger.bench, logger.name)
    fail e
  }

  handover.save_for_exit(logger.bench, logger.name)
  if armed is some(run) { triggers.disarm(logger.bench, run) }
}

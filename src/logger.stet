// One logger. One task listens to its input, and another does the bench's file work, so that a slow
// disk doesn't make it miss anything. Others do the work that can't wait for a long sealing.
import cli
import clock
import error
import file_watch
import io
import semaphore
import tasks
import ./alarms { Alarms }
import ./bench { Bench, Replaced }
import ./deaths
import ./handover { Cutoff }
import ./history { History, VitalTime }
import ./listener
import ./memory { Noticed, Recent, Turns, urgent }
import ./passes { Passes }
import ./raising
import ./roster
import ./runs
import ./sealer { Sealer }
import ./tidying
import ./trigger_names { Armed }
import ./triggers

pub data Options {
  history: HistoryLength?,  // how much to remember (by default 30s, or twice the bench's --before)
  trigger_on: List<Text>,  // raise a trigger for a line that has this text
  vital: VitalTime?,  // raise a trigger if no line comes for this long, or the input or logger ends
}

pub Options is cli.Cli { vital as "--vital TIME" }

// Any less would roll out between two rounds.
type HistoryLength = Duration where it >= 1s, "must be at least 1s"

// A signal to a whole pipeline ends the input too, and a logger may see that first.
const signal_lag = 50ms

// Every round looks for deaths, but a sealing can make one longer than the 2 s that they may wait.
const death_check_interval = 1s

// How often pieces are saved while an incident is open or the logger is vital, and so how much a
// kill can lose.
const round_interval = 250ms

const sealing_ended = tasks.Notify.new()

// The jobs in a round. One that fails is tried again in the next, and doesn't stop the others.
table Job    | action: LogLine {
  raise      | "raise a trigger"
  pick_up    | "pick up triggers"
  contribute | "save pieces"
  seal       | "seal an incident"
  tidy       | "remove old pieces"
  keep       | "save its history"
  check      | "check on the vital loggers"
}

fn Logger.begin_round(self) -> Cutoff {
  listener.look_at_clock(@name)
  Cutoff()
}

type Logger {
  bench: Bench,
  name: Text,
  source: triggers.Source,
  armed: Armed?,  // if it's vital
  sealer: Sealer = Sealer(),
  failing: Set<Job> = Set(),
  has_been_unable_to_save: Bool = false,  // since it last tried to seal
}

// Logs standard input until it ends or the task is canceled.
pub fn run(bench: Bench, name: roster.Name, options: Options) {
  if options.vital is some(time) and time > bench.policy.before {
    fail error.other("--vital can't be more than the bench's --before of {bench.policy.before}")
  }

  record(bench, name, options)

  // This may be the last logger, and then nobody else would seal what's open.
  if not tasks.is_canceled() { sealer.seal_begun(bench) }
}

fn record(bench: Bench, name: roster.Name, options: Options) {
  bench.restore(:loggers)

  // Enrolling hides this name's death from the others, so that's raised first. A round reports any
  // failure, and tries again.
  deaths.raise(bench) catch _ {}
  is_first_run = not roster.has_joined(bench, name)
  _enrolled = roster.enroll(bench, name)
  deaths.raise_last_run(bench, name)
  var watch = bench.watch(:triggers)
  keep = options.history else max(30s, bench.policy.before * 2)
  now = Clock.now()
  if is_first_run { runs.mark_first(bench, name, now) }
  pass = runs.pass_at_start(bench, name, now)

  // After a set-back, an earlier time may have come after the first run.
  first_run = if pass == 0 { runs.first_began(bench, name) } else { none }

  // A signal mustn't stop it between this and the hand-over, or that would count as its death.
  armed = as_cleanup(() => options.vital.map(_ => triggers.arm(bench, name, pass, now)))
  logger = Logger { bench, name, source: triggers.Source(name), armed }
  with Recent = Passes.new(History.new(keep, now, first_run, pass, options.vital else forever)),
      Noticed = Alarms.new(options.trigger_on, bench.policy),
      Turns = semaphore.Semaphore.new(1) {
    input_failure = tasks.cancel_when_with(
      edit watch,
      () => listener.listen(name),
      (edit lent) => {
        _ = tasks.all(
          () => (copy logger).serve(edit lent),
          () => if logger.armed is not none { (copy logger).repeat(:keep, round_interval) },
          () => (copy logger).repeat(:check, death_check_interval),
        )
      },
    )

    if options.vital is not none and tasks.sleep(signal_lag) is not :canceled {
      Noticed.add(Recent.latest_time(), "{name} ended")
    }

    as_cleanup(() => logger.hand_over_last())
    if input_failure is some(reason) { fail io.Error { path: "standard input", reason } }
  }
}

fn Logger.serve(take self, edit watch: file_watch.TreeWatch) {
  var sealing = copy self
  while not tasks.is_canceled() {
    round = @save_round()

    // The loggers share a disk, so if this one couldn't save, the others may not have either.
    if replace(edit @has_been_unable_to_save, false) { sealing.sealer.restart_grace() }

    @save_while_sealing(edit sealing, round)
    @wait_for_news(edit watch, round.pass)
  }
}

// Sealing can take longer than the history lasts, so the rounds go on beside it. Its end doesn't
// cancel one, because a canceled save finishes its syncs with every other task held up, the
// listener too.
fn Logger.save_while_sealing(edit self, edit sealing: Logger, round: Cutoff) {
  sealing_ended.watch(
    end => tasks.cancel_when_with(
      edit sealing,
      () => while end.wait(round_interval) is :timed_out { _ = @save_round() },
      (edit lent) => {
        for job in [Job.seal, :tidy] { lent.attempt(job, round) }
        sealing_ended.wake_all()
        _ = tasks.sleep(forever)
      },
    )
  )
}

fn Logger.save_round(edit self) -> Cutoff {
  round = @begin_round()
  if @failing.has(:contribute) { @has_been_unable_to_save = true }
  for job in [Job.raise, :pick_up, :contribute] { @attempt(job, round) }
  round
}

fn Logger.repeat(take self, job: Job, interval: Duration) {
  while not tasks.is_canceled() {
    @attempt(job, @begin_round())
    _ = tasks.sleep(interval)
  }
}

// Waits for a trigger file, an alarm, the end of this pass or the time for the next round.
fn Logger.wait_for_news(self, edit watch: file_watch.TreeWatch, pass: Int) {
  // An alarm that can't be raised would end the wait at once, and so would its own hidden file.
  if @failing.has(:raise) {
    _ = tasks.sleep(round_interval)
    return
  }

  tasks.cancel_when(
    // The watch only starts a round sooner, so the logger can do without it.
    () => {
      _ = watch.next() catch _ { _ = tasks.sleep(forever) }
    },
    () => {
      _ = urgent.wait_until(
        round_interval,
        () => Noticed.oldest() is not none or Recent.pass() != pass,
      )
    },
  )
}

// Reports a failure only as it begins, and not in every round.
fn Logger.attempt(edit self, job: Job, round: Cutoff) {
  @perform(job, round) catch e {
    if not tasks.is_canceled() and e is not Replaced(_) and @failing.add(job) {
      Log.line("{@name}: can't {job.action}: {e}")
    }

    return
  }

  if @failing.swap_remove(job) { Log.line("{@name}: can {job.action} again") }
}

fn Logger.perform(edit self, job: Job, round: Cutoff) {
  claim if succeeds and job is :contribute { handover.save_for_incidents(_, _, round) returned _ }
  claim if succeeds and job is :keep { handover.save_for_death(_, _, round) returned _ }

  match job {
    :raise => raising.raise_alarms(@bench, @source)
    :pick_up => {
      triggers.pick_up(@bench)
      triggers.note_earlier_times(@bench)
    }
    :contribute => handover.save_for_incidents(@bench, @name, round)
    :seal => @sealer.seal_due(@bench)
    :tidy => tidying.tidy(@bench, @name)
    :keep => {
      // These pieces answer for the logger too, so its alarms go first. :raise reports a failure.
      raising.raise_alarms(@bench, @source) catch _ {}
      handover.save_for_death(@bench, @name, round)
    }
    :check => deaths.raise(@bench)
  }
}

// Keeps trying for as long as the others would wait for it. After a signal, `as_cleanup` may end
// that sooner.
fn Logger.hand_over_last(self) {
  Recent.finish()
  started = Clock.monotonic()
  loop {
    @run_last_round() catch e {
      if e is Replaced(_) or clock.since(started) >= @bench.policy.grace { fail e }
      if tasks.sleep(round_interval) is not :woke { fail e }
      continue
    }

    return
  }
}

// Trouble with the triggers doesn't keep the lines from being saved.
fn Logger.run_last_round(self) {
  claim handover.save_for_exit called

  // A vital logger's end goes unreported only if all of its last hand-over succeeds.
  claim before triggers.disarm(_, _) {
    raising.raise_alarms returned _ and handover.save_for_exit returned _
  }

  {
    raising.raise_alarms(@bench, @source)
    triggers.pick_up(@bench)
  } catch e {
    handover.save_for_exit(@bench, @name)
    fail e
  }

  handover.save_for_exit(@bench, @name)
  if @armed is some(run) { triggers.disarm(@bench, run) }
}

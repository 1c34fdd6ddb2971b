// When a running logger does each of its jobs on the bench.
//
// A round raises alarms, picks up triggers and saves pieces, and is followed by sealing. Two jobs
// can't wait for a long round, so each has a task of its own.
import error
import file_watch
import io
import tasks
import ./bench { Bench, Replaced }
import ./deaths
import ./handover { Cutoff }
import ./listener
import ./memory { Noticed, Recent, urgent }
import ./raising
import ./sealer { Sealer }
import ./tidying
import ./triggers { Source }

// How often pieces are saved while an incident is open or the logger is vital, and so how much a
// kill can lose.
pub const interval = 250ms

// Every round looks for deaths, but a sealing can make one longer than the 2 s that they may wait.
const death_check_interval = 1s

const sealing_ended = tasks.Notify.new()

// What every task has to know of its logger. None of it changes.
pub data Logger { bench: Bench, name: Text, source: Source }

// A job that fails is tried again the next time, and doesn't stop the others.
type Job { action: LogLine, is_failing: Bool = false }

fn Job.new(action: LogLine) -> Job { Job { action } }

// Reports a failure only as it begins, and not in every round.
fn Job.attempt(
  edit self,
  logger: Logger,
  work: fn() fails io.Error | error.Error | Replaced | NoAnswer | tasks.CancelReason,
) {
  work() catch e {
    if not tasks.is_canceled() and e is not Replaced(_) and not replace(edit @is_failing, true) {
      Log.line("{logger.name}: can't {@action}: {e}")
    }

    return
  }

  if replace(edit @is_failing, false) { Log.line("{logger.name}: can {@action} again") }
}

// Does all the jobs until the task is canceled.
pub fn run(logger: Logger, is_vital: Bool, edit watch: file_watch.TreeWatch) {
  _ = tasks.all(
    () => save_and_seal(logger, edit watch),
    () => if is_vital { prepare_for_death(logger) },
    () => check_for_deaths(logger),
  )
}

fn prepare_for_death(logger: Logger) {
  var save = Job("save its history")
  while not tasks.is_canceled() {
    cutoff = cut_off_now(logger)
    save.attempt(logger, () => {
      // These pieces answer for the logger too, so its alarms go first. A round reports a failure.
      raising.raise_alarms(logger.bench, logger.source) catch _ {}
      handover.save_for_death(logger.bench, logger.name, cutoff)
    })

    _ = tasks.sleep(interval)
  }
}

fn check_for_deaths(logger: Logger) {
  var check = Job("check on the vital loggers")
  while not tasks.is_canceled() {
    listener.look_at_clock(logger.name)
    check.attempt(logger, () => deaths.raise(logger.bench))
    _ = tasks.sleep(death_check_interval)
  }
}

fn cut_off_now(logger: Logger) -> Cutoff {
  listener.look_at_clock(logger.name)
  Cutoff()
}

// What one round leaves for the next.
type Rounds {
  raise: Job = Job("raise a trigger"),
  pick_up: Job = Job("pick up triggers"),
  save: Job = Job("save pieces"),
  has_been_unable_to_save: Bool = false,  // since the last sealing
}

// Returns the pass that the round was for.
fn Rounds.run_one(edit self, logger: Logger) -> Int {
  cutoff = cut_off_now(logger)
  if @save.is_failing { @has_been_unable_to_save = true }
  @raise.attempt(logger, () => raising.raise_alarms(logger.bench, logger.source))
  @pick_up.attempt(logger, () => {
    triggers.pick_up(logger.bench)
    triggers.note_earlier_times(logger.bench)
  })

  @save.attempt(logger, () => handover.save_for_incidents(logger.bench, logger.name, cutoff))
  cutoff.pass
}

// What one sealing leaves for the next.
type Sealings {
  sealer: Sealer = Sealer(),
  seal: Job = Job("seal an incident"),
  tidy: Job = Job("remove old pieces"),
}

fn Sealings.run_one(edit self, logger: Logger) {
  @seal.attempt(logger, () => @sealer.seal_due(logger.bench))
  @tidy.attempt(logger, () => tidying.tidy(logger.bench, logger.name))
}

fn save_and_seal(logger: Logger, edit watch: file_watch.TreeWatch) {
  var rounds = Rounds {}, sealings = Sealings {}
  while not tasks.is_canceled() {
    pass = rounds.run_one(logger)

    // The loggers share a disk, so if this one couldn't save, the others may not have either.
    if replace(edit rounds.has_been_unable_to_save, false) { sealings.sealer.restart_grace() }

    seal_beside_rounds(logger, edit sealings, edit rounds)

    // An alarm that can't be raised would end the wait at once, and so would its own hidden file.
    if rounds.raise.is_failing {
      _ = tasks.sleep(interval)
    } else {
      wait_for_news(edit watch, pass)
    }
  }
}

// Sealing can take longer than the history lasts, so the rounds go on beside it.
fn seal_beside_rounds(logger: Logger, edit sealings: Sealings, edit rounds: Rounds) {
  sealing_ended.watch(
    end => tasks.cancel_when_with(
      edit sealings,
      () => while end.wait(interval) is :timed_out { _ = rounds.run_one(logger) },
      (edit lent) => {
        lent.run_one(logger)
        sealing_ended.wake_all()

        // Returning would cancel a round that's under way, and a canceled save finishes its syncs
        // with every other task held up, the listener too. So this waits for the rounds to end,
        // which cancels the sleep.
        _ = tasks.sleep(forever)
      },
    )
  )
}

// Waits for a trigger file, an alarm, the end of this pass or the time for the next round.
fn wait_for_news(edit watch: file_watch.TreeWatch, pass: Int) {
  tasks.cancel_when(
    // The watch only starts a round sooner, so if it fails, this leaves the wait to the other side.
    () => {
      _ = watch.next() catch _ { _ = tasks.sleep(forever) }
    },
    () => {
      _ = urgent.wait_until(interval, () => Noticed.oldest() is not none or Recent.pass() != pass)
    },
  )
}

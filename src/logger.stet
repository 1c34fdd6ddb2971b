// One logger. One task listens to its input, and another does the bench's file work, so that a slow
// disk doesn't make it miss anything. Others do the work that can't wait for a long sealing.
import cli
import clock
import error
import file_watch
import io
import semaphore
import tasks
import ./alarms { Alarms }
import ./backlog
import ./bench { Bench, Replaced }
import ./deaths
import ./history { History, VitalTime }
import ./holes
import ./incidents { Trigger }
import ./listener
import ./memory { Noticed, Recent, Turns, urgent }
import ./passes { Passes, SetBack }
import ./piece_files
import ./pieces { Piece }
import ./raising
import ./roster
import ./runs
import ./sealer { Sealer }
import ./spans { Span, is_in_any }
import ./tidying
import ./trigger_names { Armed }
import ./triggers

pub data Options {
  history: HistoryLength?,  // how much to remember (by default 30s, or twice the bench's --before)
  trigger_on: List<Text>,  // raise a trigger for a line that has this text
  vital: VitalTime?,  // raise a trigger if no line comes for this long, or the input or logger ends
}

pub Options is cli.Cli { vital as "--vital TIME" }

// Any less would roll out between two rounds.
type HistoryLength = Duration where it >= 1s, "must be at least 1s"

// A signal to a whole pipeline ends the input too, and a logger may see that first.
const signal_lag = 50ms

// Every round looks for deaths, but a sealing can make one longer than the 2 s that they may wait.
const death_check_interval = 1s

// How often pieces are saved while an incident is open or the logger is vital, and so how much a
// kill can lose.
const round_interval = 250ms

const sealing_ended = tasks.Notify.new()

// The jobs in a round. One that fails is tried again in the next, and doesn't stop the others.
table Job    | action: LogLine {
  raise      | "raise a trigger"
  pick_up    | "pick up triggers"
  contribute | "save pieces"
  seal       | "seal an incident"
  tidy       | "remove old pieces"
  keep       | "save its history"
  check      | "check on the vital loggers"
}

// When a round began.
data Round { pass: Int, now: Moment }

fn Logger.begin_round(self) -> Round {
  listener.look_at_clock(@name)
  Round { pass: Recent.pass(), now: Recent.latest_time() }
}

type Logger {
  bench: Bench,
  name: Text,
  source: triggers.Source,
  armed: Armed?,  // if it's vital
  sealer: Sealer = Sealer(),
  failing: Set<Job> = Set(),
  has_been_unable_to_save: Bool = false,  // since it last tried to seal
}

// Logs standard input until it ends or the task is canceled.
pub fn run(bench: Bench, name: roster.Name, options: Options) {
  if options.vital is some(time) and time > bench.policy.before {
    fail error.other("--vital can't be more than the bench's --before of {bench.policy.before}")
  }

  record(bench, name, options)

  // This may be the last logger, and then nobody else would seal what's open.
  if not tasks.is_canceled() { sealer.seal_begun(bench) }
}

fn record(bench: Bench, name: roster.Name, options: Options) {
  bench.restore(:loggers)

  // Enrolling hides this name's death from the others, so that's raised first. A round reports any
  // failure, and tries again.
  deaths.raise(bench) catch _ {}
  is_first_run = not roster.has_joined(bench, name)
  _enrolled = roster.enroll(bench, name)
  deaths.raise_last_run(bench, name)
  var watch = bench.watch(:triggers)
  keep = options.history else max(30s, bench.policy.before * 2)
  now = Clock.now()
  if is_first_run { runs.mark_first(bench, name, now) }
  pass = runs.pass_at_start(bench, name, now)

  // After a set-back, an earlier time may have come after the first run.
  first_run = if pass == 0 { runs.first_began(bench, name) } else { none }

  // A signal mustn't stop it between this and the hand-over, or that would count as its death.
  armed = as_cleanup(() => options.vital.map(_ => triggers.arm(bench, name, pass, now)))
  logger = Logger { bench, name, source: triggers.Source(name), armed }
  with Recent = Passes.new(History.new(keep, now, first_run, pass, options.vital else forever)),
      Noticed = Alarms.new(options.trigger_on, bench.policy),
      Turns = semaphore.Semaphore.new(1) {
    input_failure = tasks.cancel_when_with(
      edit watch,
      () => listener.listen(name),
      (edit lent) => {
        _ = tasks.all(
          () => (copy logger).serve(edit lent),
          () => if logger.armed is not none { (copy logger).repeat(:keep, round_interval) },
          () => (copy logger).repeat(:check, death_check_interval),
        )
      },
    )

    if options.vital is not none and tasks.sleep(signal_lag) is not :canceled {
      Noticed.add(Recent.latest_time(), "{name} ended")
    }

    as_cleanup(() => logger.hand_over_last())
    if input_failure is some(reason) { fail io.Error { path: "standard input", reason } }
  }
}

fn Logger.serve(take self, edit watch: file_watch.TreeWatch) {
  var sealing = copy self
  while not tasks.is_canceled() {
    round = @save_round()

    // The loggers share a disk, so if this one couldn't save, the others may not have either.
    if replace(edit @has_been_unable_to_save, false) { sealing.sealer.restart_grace() }

    @save_while_sealing(edit sealing, round)
    @wait_for_news(edit watch, round.pass)
  }
}

// Sealing can take longer than the history lasts, so the rounds go on beside it. Its end doesn't
// cancel one, because a canceled save finishes its syncs with every other task held up, the
// listener too.
fn Logger.save_while_sealing(edit self, edit sealing: Logger, round: Round) {
  sealing_ended.watch(
    end => tasks.cancel_when_with(
      edit sealing,
      () => while end.wait(round_interval) is :timed_out { _ = @save_round() },
      (edit lent) => {
        for job in [Job.seal, :tidy] { lent.attempt(job, round) }
        sealing_ended.wake_all()
        _ = tasks.sleep(forever)
      },
    )
  )
}

fn Logger.save_round(edit self) -> Round {
  round = @begin_round()
  if @failing.has(:contribute) { @has_been_unable_to_save = true }
  for job in [Job.raise, :pick_up, :contribute] { @attempt(job, round) }
  round
}

fn Logger.repeat(take self, job: Job, interval: Duration) {
  while not tasks.is_canceled() {
    @attempt(job, @begin_round())
    _ = tasks.sleep(interval)
  }
}

// Waits for a trigger file, an alarm, the end of this pass or the time for the next round.
fn Logger.wait_for_news(self, edit watch: file_watch.TreeWatch, pass: Int) {
  // An alarm that can't be raised would end the wait at once, and so would its own hidden file.
  if @failing.has(:raise) {
    _ = tasks.sleep(round_interval)
    return
  }

  tasks.cancel_when(
    // The watch only starts a round sooner, so the logger can do without it.
    () => {
      _ = watch.next() catch _ { _ = tasks.sleep(forever) }
    },
    () => {
      _ = urgent.wait_until(
        round_interval,
        () => Noticed.oldest() is not none or Recent.pass() != pass,
      )
    },
  )
}

// Reports a failure only as it begins, and not in every round.
fn Logger.attempt(edit self, job: Job, round: Round) {
  @perform(job, round) catch e {
    if not tasks.is_canceled() and e is not Replaced(_) and @failing.add(job) {
      Log.line("{@name}: can't {job.action}: {e}")
    }

    return
  }

  if @failing.swap_remove(job) { Log.line("{@name}: can {job.action} again") }
}

fn Logger.perform(edit self, job: Job, round: Round) {
  claim before Logger.hand_over(_, pass, requests) {
    Logger.write_off_set_backs returned _
      and pass == round.pass
      and every request in requests { request.to <= round.now }
  }

  claim if succeeds and job is :contribute | :keep { Logger.hand_over returned _ }

  match job {
    :raise => raising.raise_alarms(@bench, @source)
    :pick_up => {
      triggers.pick_up(@bench)
      triggers.note_earlier_times(@bench)
    }
    :contribute => {
      pending = triggers.pending(@bench)
      @write_off_set_backs(pending)

      // An alarm since the round began isn't raised yet, so the incident mustn't close without it.
      @hand_over(round.pass, @plan(round, pending))
    }
    :seal => @sealer.seal_due(@bench)
    :tidy => tidying.tidy(@bench, @name)
    :keep => {
      // These pieces answer for the logger too, so its alarms go first. :raise reports a failure.
      raising.raise_alarms(@bench, @source) catch _ {}
      @write_off_set_backs(triggers.pending(@bench))
      @hand_over(round.pass, [@bench.policy.window_around(round.now).before(round.now)])
    }
    :check => deaths.raise(@bench)
  }
}

// Returns the spans that these faults' incidents ask each logger for.
fn Logger.requests(self, faults: [Moment]) -> List<Span> {
  incidents.group(faults, @bench.policy).map(incident => incident.wanted(@bench.policy))
}

// Returns the spans that the round has to save for these triggers.
fn Logger.plan(self, round: Round, pending: [Trigger]) -> List<Span> {
  backlog.plan(
    @requests(pending.map(trigger => trigger.at)),
    piece_files.saved_spans(@bench, @name, round.pass),
    round.now,
  )
}

// Marks as lost what the open incidents wanted of a history that was dropped with the clock. That
// time will come round again, and recording it then would hide the loss.
fn Logger.write_off_set_backs(self, pending: [Trigger]) {
  // A set-back is forgotten only once its loss is on the disk.
  claim before Recent.drop_oldest_set_back() {
    last Recent.oldest_set_back returned some(oldest)
      and last Logger.write_off(_, written) returned _
      and written == oldest
  }

  // A fault counts from when it's first heard of, however long its trigger takes.
  times = pending.map(trigger => trigger.at) + triggers.arrived(@bench) + Noticed.times()
  Recent.note_faults(times, Clock.now())
  semaphore.with_permit(Turns, f: () => {
    runs.mark_pass(@bench, @name, Recent.pass())
    while Recent.oldest_set_back() is some(set_back) {
      @write_off(set_back)
      Recent.drop_oldest_set_back()
    }
  })
}

fn Logger.write_off(self, set_back: SetBack) {
  claim if succeeds { piece_files.save never failed }

  requests = @requests(set_back.faults).map(request => request.before(set_back.end))
  for request in requests {
    for span in request.without(@spans_of_any_pass()) {
      piece_files.save(@bench, @name, set_back.pass, Piece { span, content: :lost(:clock_changed) })
    }
  }

  // A hole can't show a loss in time that an earlier pass saved, so those lines are handed over.
  @keep_written_off(set_back.pass, requests)
  @contribute(set_back.pass, requests)
}

fn Logger.spans_of_any_pass(self) -> List<Span> {
  piece_files.list(@bench, @name).map(one => one.span)
}

// Saves what this pass owes of `requests`.
fn Logger.hand_over(self, pass: Int, requests: [Span]) {
  claim before Logger.contribute(_, given, asked) {
    given == pass and every t: Moment {
      if is_in_any(t, asked) { is_in_any(t, requests) }
    }
  }

  claim if succeeds {
    last Logger.contribute(_, given, asked) returned _ and given == pass and asked == requests
  }

  @keep_written_off(pass, requests) catch e {
    // A piece that can't be read holds up only the time that's coming round again.
    repeated = @spans_of_any_pass()
    @contribute(pass, requests.flat_map(request => request.without(repeated)))
    fail e
  }

  @contribute(pass, requests)
}

// Saves in this pass the holes that earlier ones wrote off, so that it records nothing there.
fn Logger.keep_written_off(self, pass: Int, requests: [Span]) {
  if pass == 0 { return }
  for request in requests {
    for span in request.without(piece_files.saved_spans(@bench, @name, pass)) {
      for hole in holes.written_off(span, piece_files.load(@bench, @name, span)) {
        piece_files.save(@bench, @name, pass, Piece { span: hole.span, content: :lost(hole.cause) })
      }
    }
  }
}

// Saves the parts of `requests` that have passed, unless this run or an earlier one has saved them
// in this pass. It takes no lock, so no other process can hold it up.
fn Logger.contribute(self, pass: Int, requests: [Span]) {
  claim before Recent.owed(owing, asked, saved) {
    owing == pass
      and asked == requests
      and last piece_files.saved_spans(_, owner, listed_pass) returned listed
      and owner == @name
      and listed_pass == pass
      and listed == saved
  }

  claim before piece_files.save(_, owner, saved_pass, piece) {
    owner == @name and saved_pass == pass and last Recent.owed returned owed and owed.has(piece)
  }

  claim if succeeds {
    last Recent.owed returned owed
      and every piece in owed { piece_files.save(_, _, _, piece) returned _ }
  }

  for piece in Recent.owed(pass, requests, piece_files.saved_spans(@bench, @name, pass)) {
    piece_files.save(@bench, @name, pass, piece)
  }
}

// Keeps trying for as long as the others would wait for it. After a signal, `as_cleanup` may end
// that sooner.
fn Logger.hand_over_last(self) {
  Recent.finish()
  started = Clock.monotonic()
  loop {
    @run_last_round() catch e {
      if e is Replaced(_) or clock.since(started) >= @bench.policy.grace { fail e }
      if tasks.sleep(round_interval) is not :woke { fail e }
      continue
    }

    return
  }
}

// Trouble with the triggers doesn't keep the lines from being saved.
fn Logger.run_last_round(self) {
  claim Logger.save_last called

  // A vital logger's end goes unreported only if all of its last hand-over succeeds.
  claim before triggers.disarm(_, _) {
    raising.raise_alarms returned _ and Logger.save_last returned _
  }

  {
    raising.raise_alarms(@bench, @source)
    triggers.pick_up(@bench)
  } catch e {
    @save_last()
    fail e
  }

  @save_last()
  if @armed is some(run) { triggers.disarm(@bench, run) }
}

// A logger may be ending because of a fault that nobody has reported yet. So it also leaves behind
// as much as a new trigger would ask for.
fn Logger.save_last(self) {
  claim before Logger.hand_over(_, _, _) { Logger.write_off_set_backs returned _ }

  pending = triggers.pending(@bench)
  @write_off_set_backs(pending)
  end = Recent.latest_time()
  @hand_over(Recent.pass(), [Span { from: end - @bench.policy.before, to: end }])
  @hand_over(Recent.pass(), @plan(Round { pass: Recent.pass(), now: end }, pending))
}

// Helpers that go through some work a step at a time. A step is one file operation, by any process.
import sim
import tasks
import server/scenarios { HostProcess }

// Does the work in a run of its own, and returns how many steps it took there. Runs repeat exactly.
fn count_steps(work: concurrent fn(), check: concurrent fn()) -> Int {
  digits = sim.in_own_run(() => {
    before = sim.file_operations()
    work()
    count = sim.file_operations() - before
    check()
    "{count}".into_bytes()
  })

  digits.to_int() else panic("it's a count")
}

// What the two sides of a pause tell each other.
type PauseState { process: HostProcess? = none, is_on: Bool = false }

shared port Pause = PauseState { state, set_process, set_on }

const changed = tasks.Notify.new()

fn PauseState.state(self) -> PauseState { self }

fn PauseState.set_process(edit self, process: HostProcess) {
  @process = process
  changed.wake_all()
}

fn PauseState.set_on(edit self, is_on: Bool) {
  @is_on = is_on
  changed.wake_all()
}

fn followed_process() -> HostProcess {
  _ = changed.wait_until(forever, () => Pause.state().process is not none)
  Pause.state().process else panic("it was just waited for")
}

fn follow(begin: concurrent fn() -> HostProcess, time: Duration) {
  Pause.set_process(begin())
  _ = followed_process().wait_for_exit(time)
  _ = changed.wait_until(forever, () => not Pause.state().is_on)  // Returning would end the pause.
}

pub fn only_its_exit() -> Bool { false }

// Runs the test once for each step of a process's work, with everything paused just before that
// step while `meanwhile` runs, and once more with no pause. Returns the process, and what
// `meanwhile` gave.
//
// `begin` has to be what starts or wakes the process, since that runs as far as its first wait at
// once. The work lasts until the process exits. For one that runs on, give the `time` to follow it
// for, and have `is_enough` check that this took in all that the test is about.
pub fn pause_each_step<T>(
  begin: concurrent fn() -> HostProcess,
  meanwhile: concurrent fn(HostProcess) -> T,
  time: Duration = 1m,
  is_enough: concurrent fn() -> Bool = only_its_exit,
) -> (HostProcess, T?) {
  with Pause = PauseState {} {
    count = count_steps(
      () => follow(begin, time),
      () => {
        expect followed_process().exit_code() is not none or is_enough()
      },
    )

    step = each(1..=count + 1)
    (_, found) = sim.pause_at_file_operation(
      step,
      1m,
      () => follow(begin, time),
      _ => {
        Pause.set_on(true)
        outcome = meanwhile(followed_process())
        Pause.set_on(false)
        outcome
      },
    )

    expect (found is none) == (step > count)  // So no step was left out.
    (followed_process(), found)
  }
}

// Returns just before the processes' `count`th step from now, or once `has_ended` is woken.
fn wait_for_steps(count: Int, has_ended: tasks.Watch) {
  if count == 0 { return }
  reached = tasks.Notify.new()
  _ = sim.pause_at_file_operation(
    count,
    1m,
    () => tasks.cancel_on_wake(reached, () => has_ended.wait()),
    _ => reached.wake_all(),
  )
}

// The size that makes one part of all the work.
pub const whole = Int.max_value()

// Like `simulate`, but it runs the test once for each `size` steps of the work, with faults in that
// part alone. Each simulation has time for only so many faults, about 120 with two loggers, so
// smaller parts try more of them. But a fault ends with its part, so try the `whole` too.
pub fn simulate_in_parts<T: Owned>(
  size: Int,
  only: [sim.FaultKind] = sim.FaultKind.all,
  except: [sim.FaultKind] = [],
  work: concurrent fn() -> T,
) -> T {
  if size == whole { return simulate(only, except, work) }
  count = count_steps(() => { _ = work() }, () => {})
  skipped = size * each(0..count.ceil_div(size))
  ended = tasks.Notify.new()
  ended.watch(
    has_ended => tasks.all(
      () => {
        wait_for_steps(skipped, has_ended)
        simulate(only, except, () => wait_for_steps(size, has_ended))
      },
      () => {
        outcome = work()
        ended.wake_all()
        outcome
      },
    ).1
  )
}

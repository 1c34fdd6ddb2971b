// Helpers for the tests that run the real main on a simulated machine.
import io
import server/scenarios { CommandResult, HostProcess, main_host, run_command, start_command, wait }
import ./main

// The simulated clock starts just after 09:00 on 2027-03-01. Returns that many milliseconds later.
pub fn ms(count: Int) -> Moment { Moment.from_ms(1_803_891_600_000 + count) }

pub fn wait_until(count: Int) { wait(ms(count) - Clock.now()) }

pub fn with_bench(scene: fn()) {
  scenarios.run(main.main, autostart: false, () => {
    expect run_command("init b --before 2s --after 1s --max-length 6s --grace 2s")
      == CommandResult {}
    scene()
  })
}

pub fn start_logger(arguments: Str) -> HostProcess { start_command("log b {arguments}") }

// Waits until that time, and reports a fault.
pub fn trigger_at(count: Int) {
  wait_until(count)
  expect run_command("trigger b --at {ms(count)}") == CommandResult {}
}

pub fn names_in(folder: Str) -> List<Text> {
  main_host().run_function(() => {
    top: Path = "b"
    io.list_names(top.inside(folder) else panic("it's a plain path")) catch e { panic("{e}") }
  })
}

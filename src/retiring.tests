// A logger is retired, and perhaps brought back.
import server/scenarios { CommandResult, power_loss, run_command, set_disk_fault, wait }
import ./scenes { names_in, start_logger, with_bench }

with scenarios

fn run_briefly(logger: Str) {
  expect run_command("log b {logger}", input: "4.1 V\n") == CommandResult {}
}

fn retire(logger: Str) { expect run_command("retire b {logger}") == CommandResult {} }

fn refusal(message: Str) -> CommandResult {
  CommandResult { exit_code: 1, stderr: "moment: {message}\n" }
}

// Returns what `status` says of the loggers.
fn listed() -> List<Text> {
  run_command("status b").stdout.lines().filter_map(line => copy try line.strip_prefix("logger "))
}

test "any logger can be retired, however its last run ended, and even on a full disk" {
  with_bench(() => {
    run_briefly("heat")
    volts = start_logger(each("volts", "volts --vital 1s"))
    wait(500ms)
    match each("end", "stop", "kill", "power cut") {
      "end" => volts.close_input()
      "stop" => volts.signal(:term)
      "kill" => volts.signal(:kill)
      else => power_loss()
    }

    expect volts.wait_for_exit(5s) is not none
    if each(false, true) { set_disk_fault(:full, optional: true) }
    retire("volts")
    expect listed() == ["heat: not running"]
  })
}

test "a running logger is refused, even a frozen one" {
  with_bench(() => {
    volts = start_logger(each("volts", "volts --vital 1s"))
    wait(500ms)
    if each(false, true) { volts.signal(:stop) }
    expect run_command("retire b volts")
      == refusal("the logger volts is running, so it can't be retired")
    volts.signal(:kill)
    expect listed() == ["volts: not running"]
  })
}

test "a name that's unknown, already retired or impossible is refused" {
  with_bench(() => {
    expect run_command("retire b vlots") == refusal("this bench has no logger named vlots")
    expect names_in("loggers") == []
    run_briefly("vlots")
    retire("vlots")
    files = names_in("loggers/vlots")
    expect run_command("retire b vlots") == refusal("the logger vlots is already retired")
    expect names_in("loggers/vlots") == files
    for name in ["../triggers", ".", "a.b", `""`] {
      outcome = run_command("retire b {name}")
      expect outcome.exit_code == 2 and outcome.stdout == "" and outcome.stderr.contains("NAME")
    }

    expect run_command("--help").stdout.contains("retire BENCH NAME")
  })
}

test "a retired logger comes back by running, and can be retired again" {
  with_bench(() => {
    run_briefly("volts")
    for _ in 0..2 {
      retire("volts")
      expect run_command("log b volts --vital 3s").exit_code == 1  // That's more than --before.
      power_loss()
      expect listed() == []
      _ = start_logger("volts")
      wait(100ms)
      expect listed() == ["volts: running"]
      power_loss()
      expect listed() == ["volts: not running"]
    }
  })
}

// A logger is retired, and perhaps brought back.
import file_details
import io
import system { FileTime }
import server/scenarios {
  CommandResult, HostProcess, check_all_or_nothing, check_concurrent, move_clock, power_loss,
  run_command, set_disk_fault, start_command, wait, write_file,
}
import ./scenes {
  logger_files, ms, names_in, outside, rounded_ms, saved_until, sealed, sealed_faults, start_logger,
  trigger_at, trigger_for, type_at, wait_until, with_bench, with_settings,
}
import ./steps { pause_each_step }

with scenarios

fn run_briefly(logger: Str) {
  expect run_command("log b {logger}", input: "4.1 V\n") == CommandResult {}
}

fn retire(logger: Str) { expect run_command("retire b {logger}") == CommandResult {} }

fn refusal(message: Str) -> CommandResult {
  CommandResult { exit_code: 1, stderr: "moment: {message}\n" }
}

// Returns what `status` says of the loggers.
fn listed() -> List<Text> {
  run_command("status b").stdout.lines().filter_map(line => copy try line.strip_prefix("logger "))
}

test "any logger can be retired, however its last run ended, and even on a full disk" {
  with_bench(() => {
    run_briefly("heat")
    volts = start_logger(each("volts", "volts --vital 1s"))
    wait(500ms)
    match each("end", "stop", "kill", "power cut") {
      "end" => volts.close_input()
      "stop" => volts.signal(:term)
      "kill" => volts.signal(:kill)
      else => power_loss()
    }

    expect volts.wait_for_exit(5s) is not none
    if each(false, true) { set_disk_fault(:full, optional: true) }
    retire("volts")
    expect listed() == ["heat: not running"]
  })
}

test "a running logger is refused, even a frozen one" {
  with_bench(() => {
    volts = start_logger(each("volts", "volts --vital 1s"))
    wait(500ms)
    if each(false, true) { volts.signal(:stop) }
    expect run_command("retire b volts")
      == refusal("the logger volts is running, so it can't be retired")
    volts.signal(:kill)
    expect listed() == ["volts: not running"]
  })
}

test "a name that's unknown, already retired or impossible is refused" {
  with_bench(() => {
    expect run_command("retire b vlots") == refusal("this bench has no logger named vlots")
    expect names_in("loggers") == []
    run_briefly("vlots")
    retire("vlots")
    files = names_in("loggers/vlots")
    expect run_command("retire b vlots") == refusal("the logger vlots is already retired")
    expect names_in("loggers/vlots") == files
    for name in ["../triggers", ".", "a.b", `""`] {
      outcome = run_command("retire b {name}")
      expect outcome.exit_code == 2 and outcome.stdout == "" and outcome.stderr.contains("NAME")
    }

    expect run_command("--help").stdout.contains("retire BENCH NAME")
  })
}

test "a retired logger comes back by running, and can be retired again" {
  with_bench(() => {
    run_briefly("volts")
    for _ in 0..2 {
      retire("volts")
      expect run_command("log b volts --vital 3s").exit_code == 1  // That's more than --before.
      power_loss()
      expect listed() == []
      _ = start_logger("volts")
      wait(100ms)
      expect listed() == ["volts: running"]
      power_loss()
      expect listed() == ["volts: not running"]
    }
  })
}

// Seals what's open, and returns the loggers that each incident lists.
fn seal_and_list() -> List<List<Text>> {
  expect run_command("seal b").exit_code == 0
  sealed().map(incident => incident.summary.loggers.map(logger => copy logger.name))
}

test "a mistyped name is retired, and the next incident has no hole for it" {
  with_settings("--before 0s --after 200ms", () => {
    run_briefly("vlots")
    run_briefly("volts")
    retire("vlots")
    expect run_command("status b") == CommandResult {
      stdout: "before 0s, after 200ms, max length 60s, grace 5s\nlogger volts: not running\n",
    }

    expect run_command("retire b vlots") == refusal("the logger vlots is already retired")
    outcome = run_command("log b volts --trigger-on FAULT", input: "2.0 V FAULT\n")
    expect outcome.exit_code == 0 and outcome.stdout == "" and outcome.stderr.contains("sealed")
    expect seal_and_list() == [["volts"]]
    expect sealed()[0].samples == ["volts 2.0 V FAULT"]
    expect sealed()[0].holes_in_ms() is [("volts", "dead", _, _)]
  })
}

test "an incident lists a retired logger if it was open then, or if its window reaches back that far" {
  with_bench(() => {
    run_briefly("volts")
    fault = each(-5000, 3000, 5000, 6990, 7010, 9000)
    is_raised_first = each(true, false)
    if is_raised_first { trigger_for(fault) }
    wait_until(5000)
    retire("volts")
    wait_until(20_000)
    if not is_raised_first { trigger_for(fault) }
    is_listed = is_raised_first or fault < 7000
    expect seal_and_list() == if is_listed { [["volts"]] } else { [[]] }
    expect sealed()[0].holes_in_ms()
      == if is_listed { [("volts", "dead", fault - 2000, fault + 1000)] } else { [] }
  })
}

test "a retired logger's lines are in an incident from before, and are then tidied away" {
  with_bench(() => {
    heat = start_logger("heat")
    volts = start_logger("volts")
    type_at(4000, volts, "3.7")
    is_open = each(true, false)
    if is_open { trigger_at(4500) }
    wait_until(4800)
    volts.signal(:term)
    wait_until(4900)
    retire("volts")
    fault = if is_open { 4500 } else { 5000 }
    if not is_open { trigger_at(fault) }
    type_at(5200, heat, "25.0")
    trigger_at(20_000)
    expect seal_and_list() == [["heat", "volts"], ["heat"]]
    expect sealed()[0].samples == ["volts 3.7", "heat 25.0"]
    expect sealed().map(incident => incident.holes_in_ms())
      == [[("volts", "dead", 4800, fault + 1000)], []]
    expect logger_files("volts") is [mark] and mark.starts_with(".retired_")
  })
}

test "a vital logger that's retired before anyone notices its death still gives one trigger" {
  with_bench(() => {
    volts = start_logger("volts --vital 1s")
    for time in 500..=4500 by 500 { type_at(time, volts, "{time}") }
    wait_until(5000)
    volts.signal(:kill)
    end = rounded_ms(saved_until("volts"))
    wait_until(60_000)
    retire("volts")
    trigger_at(65_000)
    expect seal_and_list() == [["volts"], []] and names_in("triggers") == []
    expect sealed_faults() == [[("volts died", end)], [("", 65_000)]]
    expect sealed()[0].samples == ["volts 3000", "volts 3500", "volts 4000", "volts 4500"]
    expect sealed()[0].holes_in_ms() == [("volts", "dead", end, end + 1000)]
  })
}

test "a set-back before a retirement drops no line, and adds no hole to a new incident" {
  with_bench(() => {
    volts = start_logger("volts")
    type_at(19_000, volts, "3.7")
    trigger_at(20_000)
    wait_until(20_500)
    volts.signal(:term)
    wait_until(21_000)
    move_clock(-16s)
    retire("volts")
    trigger_at(10_000)
    wait_until(25_000)
    expect seal_and_list() == [[], ["volts"]]
    expect sealed()[1].samples == ["volts 3.7"]
    expect sealed()[1].holes_in_ms() == [("volts", "dead", 20_500, 21_000)]
  })
}

test "a logger that has come back is expected again, until it's retired again" {
  with_bench(() => {
    run_briefly("volts")
    retire("volts")
    wait_until(4000)
    volts = start_logger("volts")
    type_at(4500, volts, "3.7")
    trigger_at(5000)
    wait_until(9000)
    volts.signal(:kill)
    trigger_at(15_000)
    retire("volts")
    trigger_at(25_000)
    expect seal_and_list() == [["volts"], ["volts"], []]
    expect sealed()[0].samples == ["volts 3.7"]
    expect sealed().map(incident => incident.holes_in_ms())
      == [[("volts", "dead", 3000, 4000)], [("volts", "dead", 13_000, 16_000)], []]
  })
}

test "whatever fails, a logger is either retired or as it was" {
  with_bench(() => {
    for logger in ["heat", "volts"] { run_briefly(logger) }
    check_all_or_nothing("retire b volts", reads: ["status b"])
  })
}

test "of two retirements at once, both succeed only if their loggers differ" {
  with_bench(() => {
    for logger in ["heat", "volts"] { run_briefly(logger) }
    check_concurrent("retire b volts", "retire b {each("heat", "volts")}", reads: ["status b"])
  })
}

fn pause_retiring<T>(meanwhile: concurrent fn() -> T) -> (HostProcess, T?) {
  pause_each_step(() => start_command("retire b volts"), _ => meanwhile())
}

// A logger's start is over once it has done with the mark of its retirement.
fn pause_starting<T>(meanwhile: concurrent fn(HostProcess) -> T) -> (HostProcess, T?) {
  pause_each_step(
    () => start_logger("volts"),
    meanwhile,
    time: 50ms,
    is_enough: () => not has_marks(),
  )
}

fn has_marks() -> Bool { logger_files("volts").any(name => name.starts_with(".")) }

fn start_and_wait(command: Str) -> HostProcess {
  process = start_command(command)
  wait(500ms)
  process
}

fn expect_running_and_not_retired(volts: HostProcess) {
  wait(500ms)
  expect volts.exit_code() is none and listed() == ["volts: running"]
  power_loss()
  expect listed() == ["volts: not running"]
}

test "wherever a retirement is when its logger starts, that runs and isn't retired" {
  set_time_limit(120s)
  with_bench(() => {
    run_briefly("volts")
    (retiring, some(volts)) = pause_retiring(() => start_and_wait("log b volts")) else return
    expect_running_and_not_retired(volts)
    expect retiring.exit_code() == 0
      or (retiring.exit_code() == 1 and retiring.stderr().contains("running"))
  })
}

test "wherever a logger's start is when it's to be retired, it runs and isn't retired" {
  set_time_limit(120s)
  with_bench(() => {
    run_briefly("volts")
    was_retired = each(true, false)
    if was_retired { retire("volts") }
    (volts, some((was_running, outcome))) = pause_starting(
      _ => (listed() == ["volts: running"], run_command("retire b volts"))
    ) else return
    expect outcome
      == if was_running {
        refusal("the logger volts is running, so it can't be retired")
      } else if was_retired {
        refusal("the logger volts is already retired")
      } else {
        CommandResult {}
      }

    expect_running_and_not_retired(volts)
  })
}

test "wherever a logger's return is cut short, its next run isn't retired by a power cut" {
  set_time_limit(120s)
  with_bench(() => {
    run_briefly("volts")
    retire("volts")
    (first, some(_)) = pause_starting(volts => volts.signal(:kill)) else return
    expect first.exit_code() == 137
    expect_running_and_not_retired(start_logger("volts"))
  })
}

test "wherever a retirement freezes, the others' incident is sealed on time and as it would be" {
  set_time_limit(120s)
  with_bench(() => {
    volts = start_logger("volts --vital 2s")
    type_at(1900, volts, "3.7")
    wait_until(3000)
    volts.signal(:kill)
    end = rounded_ms(saved_until("volts"))
    _ = pause_retiring(() => {
      wait_until(3200)
      type_at(3500, start_logger("heat"), "25.0")  // It raises the death before it listens.
      wait_until(end + 3500)
      expect sealed_faults() == [[("volts died", end)]]
      expect sealed()[0].samples == ["volts 3.7", "heat 25.0"]
      expect sealed()[0].holes_in_ms()
        == [("heat", "not_started", end - 2000, 3200), ("volts", "dead", end, end + 1000)]
    })
  })
}

test "retiring a logger after a set-back doesn't hide its loss" {
  with_settings("--before 2s --after 1s", () => {
    volts = start_logger("volts")
    type_at(19_000, volts, "3.7")
    wait_until(19_500)
    volts.signal(:kill)
    trigger_at(20_000)
    wait_until(21_000)
    move_clock(-16s)
    retire("volts")
    wait_until(25_000)
    expect seal_and_list() == [["volts"]]
    expect sealed()[0].holes_in_ms() == [("volts", "dead", 18_000, 21_000)]
  })
}

// Slots are far apart, so triggers share an incident only if they share a slot.
type Slot = Int where 0 <= it <= 4
type Event = command(Slot) | file(Slot) | pick_up | set_clock(Slot) | retire
type Events = List<Event> where it.size <= 6

fn fault_in(slot: Slot) -> Moment { ms(100_000 * slot + 50_000) }

// What the test knows of one trigger.
data Raised { slot: Slot, was_waiting: Bool = false }

test "a retired logger is listed if a trigger was waiting then, and otherwise by the clock" (
  earlier: Events,
  later: Events,
) {
  set_time_limit(120s)
  with_bench(() => {
    // The logger has saved nothing, and nothing may be sealed until the end.
    start_and_wait("log b volts").signal(:kill)
    turn = outside(() => io.lock("b/incidents/"))
    var raised = List<Raised>(), in_file: Int? = none, retired_at: Moment? = none
    for step, event in earlier + [:retire] + later {
      match event {
        :command(slot) => {
          expect run_command("trigger b --at {fault_in(slot)}") == CommandResult {}
          raised.push(Raised { slot })
        }

        // The name is always the same. Until it's picked up, this only moves the trigger.
        :file(slot) => {
          if in_file is none {
            write_file("b/triggers/x", "")
            in_file = raised.size
            raised.push(Raised { slot })
          }

          raised[in_file else panic("it was just set")].slot = slot
          set_time("b/triggers/x", fault_in(slot) + 1ms * step)
        }
        :pick_up => {
          start_and_wait("seal b").signal(:kill)
          in_file = none
        }
        :set_clock(slot) => move_clock(ms(100_000 * slot) - Clock.now())
        :retire => {
          expect run_command("retire b volts").exit_code == if retired_at is none { 0 } else { 1 }
          if retired_at is not none { continue }
          retired_at = Clock.now()
          for edit one in raised { one.was_waiting = true }
        }
      }
    }

    _ = take turn
    move_clock(ms(1_000_000) - Clock.now())
    expect run_command("seal b").exit_code == 0
    slots = Set.of(raised.map(one => one.slot)).keys().sorted()
    expect sealed().size == slots.size
    for i, incident in sealed() {
      fault = fault_in(slots[i])
      is_listed = raised.any(one => one.slot == slots[i] and one.was_waiting)
        or fault - 2s <= (retired_at else fault)
      expect incident.summary.loggers.size == if is_listed { 1 } else { 0 }
      expect incident.is_missing("volts", fault) == is_listed
    }

    expect logger_files("volts").all(name => name.starts_with(".retired_"))
  })
}

fn set_time(path: Path, at: Moment) {
  outside(() => file_details.set_times(path, FileTime.of(at), FileTime.of(at)))
}

fn expect_hole_in_each(count: Int) {
  move_clock(1h)
  expect seal_and_list().size == count
  expect sealed().all(incident => incident.holes_in_ms() is [("volts", "dead", _, _)])
}

test "whatever fails in a retirement, an open incident keeps its hole" {
  with_bench(() => {
    run_briefly("volts")
    trigger_for(50_000)
    _ = simulate(() => run_command("retire b volts"))
    expect_hole_in_each(1)
  })
}

test "wherever a retirement is as triggers are picked up and raised, their incidents keep the hole" {
  set_time_limit(120s)
  with_bench(() => {
    run_briefly("volts")
    write_file("b/triggers/x", "")
    set_time("b/triggers/x", ms(50_000))
    (retiring, some(is_raised)) = pause_retiring(() => {
      expect run_command("seal b") == CommandResult {}
      is_still_expected = listed() != []
      if is_still_expected { trigger_for(60_000) }
      is_still_expected
    }) else return

    expect retiring.wait_for_exit(1s) == 0
    expect_hole_in_each(if is_raised { 2 } else { 1 })
  })
}

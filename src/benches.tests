// A bench is made in a folder that may hold the user's own files, or in the place of another bench.
import io
import sim
import server/scenarios {
  CommandResult, HostProcess, read_file, run_command, start_command, wait, write_file,
}
import ./main
import ./scenes {
  ms, outside, sealed, start_logger, trigger_at, trigger_for, type_at, wait_until, with_bench,
  with_settings,
}
import ./steps { pause_each_step }

with scenarios

fn with_no_bench(scene: fn()) { scenarios.run(main.main, autostart: false, scene) }

fn expect_failure(outcome: CommandResult, message: Str) {
  expect outcome.exit_code == 1 and outcome.stdout == "" and outcome.stderr.contains(message)
}

test "a folder whose triggers/ holds the user's file doesn't become a bench" {
  with_no_bench(() => {
    write_file("triggers/audit.sql", "create trigger audit;\n")
    expect_failure(run_command("init ."), "triggers")
    expect_failure(run_command("status ."), "isn't a bench")
    expect_failure(run_command("log . volts"), "isn't a bench")
    expect read_file("triggers/audit.sql") == "create trigger audit;\n"
  })
}

test "nor does one with a file in incidents/, or a hidden one in loggers/" {
  with_no_bench(() => {
    (folder, file) = each(("incidents", "march.txt"), ("loggers", ".keep"))
    write_file("b/{folder}/{file}", "mine\n")
    expect_failure(run_command("init b"), folder)
  })
}

test "other files don't keep a bench from being made, and a real one can be made again" {
  with_no_bench(() => {
    write_file("b/notes.txt", "pack 7\n")
    write_file("b/old/triggers/x", "not this bench's\n")
    expect run_command("init b --before 2s --after 1s") == CommandResult {}
    expect run_command("trigger b --at 2399-01-01T00:00:10Z") == CommandResult {}
    expect run_command("init b --before 2s --after 1s") == CommandResult {}
    expect run_command("status b").stdout == """
      before 2s, after 1s, max length 60s, grace 5s
      open 2399-01-01T00:00:08.000Z to 2399-01-01T00:00:11.000Z: 1 trigger

      """
  })
}

// Returns everything below the folder. Any change to a file shows in its entry.
fn tree(top: Path) -> List<(Text, io.Stat)> {
  outside(() => io.walk(top, _ => true)).map(entry => (copy entry.name, entry.stat))
}

table Place | folder: Str {
  top       | ""
  other     | "old/triggers/"
  triggers  | "triggers/"
  loggers   | "loggers/"
  incidents | "incidents/"
}

// Most of these are names that a bench gives its own files.
table Item  | path: Str {
  plain     | "x"
  hidden    | ".keep"
  pending   | ".pending.x.0@0"
  piece     | "volts/0_1"
  draft     | ".draft/x"
  settings  | "settings"
  in_folder | "settings.d/x"
}

type Belongings = List<(Place, Item)> where it.size <= 3

test "whatever a folder held, making a bench there and using it changes none of that" (
  belongings: Belongings,
  has_empty_area: Bool,
) {
  set_time_limit(120s)
  with_no_bench(() => {
    write_file("b/notes.txt", "pack 7\n")
    for (place, item) in belongings { write_file("b/{place.folder}{item.path}", "mine\n") }
    if has_empty_area { outside(() => io.make_folders("b/triggers")) }

    before = tree("b")
    outcome = run_command("init b --before 0s --after 100ms")
    _ = run_command("log b volts --trigger-on FAULT", input: "FAULT\n")
    after = tree("b")
    expect before.all(entry => entry.1.kind is :folder or after.has(entry))

    occupied = belongings.map(one => one.0).filter(place => place is not (:top | :other))
    if occupied.is_empty() and not belongings.has((:top, :settings)) {
      expect outcome == CommandResult {}
    } else {
      expect outcome.exit_code == 1 and after == before
      expect occupied.is_empty() or occupied.any(place => outcome.stderr.contains(place.name))
    }
  })
}

fn move(from: Path, to: Path) { outside(() => io.rename(from, to, durable: false)) }

fn remove(path: Path) { outside(() => io.remove_tree(path, durable: false)) }

fn expect_to_leave(process: HostProcess) {
  expect process.wait_for_exit(2s) == 1 and process.stderr().contains("replaced")
}

test "a logger from a replaced bench leaves, and the new one's incident is its own" {
  with_settings("--before 1s --after 1s", () => {
    earlier = start_logger("volts")
    wait_until(1000)
    if each(true, false) { remove("b") } else { move("b", "away") }
    wait(each(0s, 3s))
    expect run_command("init b --before 10s --after 5s") == CommandResult {}
    name = each("heat", "volts")
    later = start_logger(name)
    expect_to_leave(earlier)
    type_at(7000, later, "first")
    trigger_at(16_000)
    type_at(20_000, later, "last")
    wait_until(32_000)
    [incident] = sealed() else panic("there should be one incident")
    expect (incident.summary.from, incident.summary.to) == (ms(6000), ms(21_000))
    expect incident.samples == ["{name} first", "{name} last"] and incident.holes == []
  })
}

test "while its bench is only missing, a logger goes on listening, and `seal` fails" {
  with_bench(() => {
    volts = start_logger("volts")
    trigger_at(5000)
    sealer = start_command("seal b")
    wait_until(5100)
    move("b", "away")
    away = tree("away")
    type_at(5500, volts, "3.7")
    wait_until(12_000)
    expect sealer.exit_code() == 1 and sealer.stderr().contains("no such file")
    expect volts.stderr().contains("can't save pieces") and tree("away") == away
    move("away", "b")
    wait(1s)
    expect sealed()[0].samples == ["volts 3.7"] and sealed()[0].holes == []
    expect volts.exit_code() is none
  })
}

test "a bench isn't taken for replaced because its folders were made again" {
  with_bench(() => {
    remove("b/loggers")
    volts = start_logger("volts")
    type_at(4000, volts, "3.7")
    remove("b/incidents")
    expect run_command("init b --before 2s --after 1s --max-length 6s --grace 2s").exit_code == 0
    trigger_at(5000)
    wait_until(8400)
    expect sealed()[0].samples == ["volts 3.7"] and volts.exit_code() is none
  })
}

const brief = "--before 0s --after 100ms"

// Makes the bench c, with the same settings as b and something for each kind of work to find.
fn make_successor() {
  expect run_command("init c {brief}") == CommandResult {}
  for path in ["triggers/x", "triggers/.pending.x.0@0", "loggers/volts/0_1", "incidents/.draft/x"] {
    write_file("c/{path}", "")
  }
}

// Puts c in b's place, and returns what it then holds.
fn replace_bench(keeps_folder: Bool) -> List<(Text, io.Stat)> {
  if keeps_folder {
    for name in ["incidents", "loggers", "triggers", "settings"] {
      move("b/{name}", "away_{name}")
      move("c/{name}", "b/{name}")
    }
  } else {
    move("b", "away")
    move("c", "b")
  }

  tree("b")
}

// Replaces the bench at each of the process's next steps, up to the end of an incident.
fn replace_at_each_step(process: HostProcess) {
  (_, some((before, steps))) = pause_each_step(
    () => {
      process.signal(:cont)
      process
    },
    _ => (replace_bench(each(false, true)), sim.file_operations()),
    time: 500ms,
    is_enough: () => sealed().size == 1,
  ) else return

  // At the very last step of `seal`, it has already looked at the bench for the last time.
  was_last_step = process.wait_for_exit(2s) is not none and sim.file_operations() == steps
  if was_last_step { expect process.exit_code() == 0 } else { expect_to_leave(process) }
  expect tree("b") == before
}

test "wherever a logger is when its bench is replaced, it changes nothing in the new one" {
  set_time_limit(120s)
  with_settings(brief, () => {
    make_successor()
    volts = start_logger("volts --trigger-on FAULT")
    wait_until(1000)
    volts.signal(:stop)
    volts.type_text("FAULT\n")
    replace_at_each_step(volts)
  })
}

test "wherever `seal` is when its bench is replaced, it changes nothing in the new one" {
  set_time_limit(120s)
  with_settings(brief, () => {
    make_successor()
    expect run_command("log b volts", input: "3.7\n") == CommandResult {}
    trigger_at(1000)
    sealer = start_command("seal b")
    wait(50ms)
    sealer.signal(:stop)
    trigger_for(900)
    replace_at_each_step(sealer)
  })
}

test "a logger leaves a replaced bench though it's trying its last hand-over, or waits to seal" {
  with_settings("--before 1s --after 20s --grace 1m", () => {
    volts = start_logger(each("volts", "volts --vital 1s"))
    trigger_at(500)
    is_missing = each(true, false)
    if is_missing { move("b", "away") }
    volts.close_input()
    wait(3s)
    if not is_missing { move("b", "away") }
    expect run_command("init b") == CommandResult {}
    before = tree("b")
    expect_to_leave(volts)
    expect tree("b") == before
  })
}

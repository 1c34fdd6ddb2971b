// A bench is made in a folder that may hold the user's own files.
import io
import server/scenarios { CommandResult, main_host, read_file, run_command, write_file }
import ./main

with scenarios

fn with_no_bench(scene: fn()) { scenarios.run(main.main, autostart: false, scene) }

fn expect_failure(outcome: CommandResult, message: Str) {
  expect outcome.exit_code == 1 and outcome.stdout == "" and outcome.stderr.contains(message)
}

test "a folder whose triggers/ holds the user's file doesn't become a bench" {
  with_no_bench(() => {
    write_file("triggers/audit.sql", "create trigger audit;\n")
    expect_failure(run_command("init ."), "triggers")
    expect_failure(run_command("status ."), "isn't a bench")
    expect_failure(run_command("log . volts"), "isn't a bench")
    expect read_file("triggers/audit.sql") == "create trigger audit;\n"
  })
}

test "nor does one with a file in incidents/, or a hidden one in loggers/" {
  with_no_bench(() => {
    (folder, file) = each(("incidents", "march.txt"), ("loggers", ".keep"))
    write_file("b/{folder}/{file}", "mine\n")
    expect_failure(run_command("init b"), folder)
  })
}

test "other files don't keep a bench from being made, and a real one can be made again" {
  with_no_bench(() => {
    write_file("b/notes.txt", "pack 7\n")
    write_file("b/old/triggers/x", "not this bench's\n")
    expect run_command("init b --before 2s --after 1s") == CommandResult {}
    expect run_command("trigger b --at 2399-01-01T00:00:10Z") == CommandResult {}
    expect run_command("init b --before 2s --after 1s") == CommandResult {}
    expect run_command("status b").stdout == """
      before 2s, after 1s, max length 60s, grace 5s
      open 2399-01-01T00:00:08.000Z to 2399-01-01T00:00:11.000Z: 1 trigger

      """
  })
}

// Returns everything below the folder. Any change to a file shows in its entry.
fn tree(top: Path) -> List<(Text, io.Stat)> {
  main_host().run_function(() => {
    entries = io.walk(top, _ => true) catch e { panic("{e}") }
    entries.map(entry => (copy entry.name, entry.stat))
  })
}

table Place | folder: Str {
  top       | ""
  other     | "old/triggers/"
  triggers  | "triggers/"
  loggers   | "loggers/"
  incidents | "incidents/"
}

// Most of these are names that a bench gives its own files.
table Item  | path: Str {
  plain     | "x"
  hidden    | ".keep"
  pending   | ".pending.x.0@0"
  piece     | "volts/0_1"
  draft     | ".draft/x"
  settings  | "settings"
  in_folder | "settings.d/x"
}

type Belongings = List<(Place, Item)> where it.size <= 3

test "whatever a folder held, making a bench there and using it changes none of that" (
  belongings: Belongings,
  has_empty_area: Bool,
) {
  set_time_limit(120s)
  with_no_bench(() => {
    write_file("b/notes.txt", "pack 7\n")
    for (place, item) in belongings { write_file("b/{place.folder}{item.path}", "mine\n") }
    if has_empty_area {
      main_host().run_function(() => io.make_folders("b/triggers") catch e { panic("{e}") })
    }

    before = tree("b")
    outcome = run_command("init b --before 0s --after 100ms")
    _ = run_command("log b volts --trigger-on FAULT", input: "FAULT\n")
    after = tree("b")
    expect before.all(entry => entry.1.kind is :folder or after.has(entry))

    occupied = belongings.map(one => one.0).filter(place => place is not (:top | :other))
    if occupied.is_empty() and not belongings.has((:top, :settings)) {
      expect outcome == CommandResult {}
    } else {
      expect outcome.exit_code == 1 and after == before
      expect occupied.is_empty() or occupied.any(place => outcome.stderr.contains(place.name))
    }
  })
}

// A bench is made in a folder that may hold the user's own files.
import server/scenarios { CommandResult, read_file, run_command, write_file }
import ./main

with scenarios

fn with_no_bench(scene: fn()) { scenarios.run(main.main, autostart: false, scene) }

fn expect_failure(outcome: CommandResult, message: Str) {
  expect outcome.exit_code == 1 and outcome.stdout == "" and outcome.stderr.contains(message)
}

test "a folder whose triggers/ holds the user's file doesn't become a bench" {
  with_no_bench(() => {
    write_file("triggers/audit.sql", "create trigger audit;\n")
    expect_failure(run_command("init ."), "triggers")
    expect_failure(run_command("status ."), "isn't a bench")
    expect_failure(run_command("log . volts"), "isn't a bench")
    expect read_file("triggers/audit.sql") == "create trigger audit;\n"
  })
}

test "nor does one with a file in incidents/, or a hidden one in loggers/" {
  with_no_bench(() => {
    (folder, file) = each(("incidents", "march.txt"), ("loggers", ".keep"))
    write_file("b/{folder}/{file}", "mine\n")
    expect_failure(run_command("init b"), folder)
  })
}

test "other files don't keep a bench from being made, and a real one can be made again" {
  with_no_bench(() => {
    write_file("b/notes.txt", "pack 7\n")
    write_file("b/old/triggers/x", "not this bench's\n")
    expect run_command("init b --before 2s --after 1s") == CommandResult {}
    expect run_command("trigger b --at 2399-01-01T00:00:10Z") == CommandResult {}
    expect run_command("init b --before 2s --after 1s") == CommandResult {}
    expect run_command("status b").stdout == """
      before 2s, after 1s, max length 60s, grace 5s
      open 2399-01-01T00:00:08.000Z to 2399-01-01T00:00:11.000Z: 1 trigger

      """
  })
}

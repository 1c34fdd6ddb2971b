// These tests run the real main on a simulated machine.
import time
import server/scenarios {
  CommandResult, check_all_or_nothing, check_concurrent, read_file, run_command, write_file,
}
import ./scenes { names_in, with_bench, with_settings }

with scenarios

test "a bench's settings are checked, and can't be replaced" {
  with_bench(() => {
    expect run_command("init b --before 2s --after 1s --max-length 6s --grace 2s").exit_code == 0
    expect run_command("init b")
      == CommandResult { exit_code: 1, stderr: "moment: that bench already has other settings\n" }
    for bad in ["--before 59s", "--before=-1s", "--after 0s", "--grace 0s"] {
      expect run_command("init c {bad}").exit_code == 2
    }

    expect run_command("status c") == CommandResult {
      exit_code: 1,
      stderr: "moment: \"c\" isn't a bench: make one with `moment init`\n",
    }

    write_file("b/settings", "junk")
    expect run_command("status b").exit_code == 1
  })
}

test "status groups the triggers that are waiting" {
  with_bench(() => {
    for second in ["10", "12", "30"] {
      expect run_command("trigger b --at 2027-03-01T08:00:{second}Z") == CommandResult {}
    }

    write_file("b/triggers/.unfinished", "")
    write_file("b/triggers/folder/file", "")
    expect run_command("status b").stdout == """
      before 2s, after 1s, max length 6s, grace 2s
      open 2027-03-01T08:00:08.000Z to 2027-03-01T08:00:13.000Z: 2 triggers
      open 2027-03-01T08:00:28.000Z to 2027-03-01T08:00:31.000Z: 1 trigger

      """
  })
}

test "triggers are grouped by their faults' times, in whatever order and zone they're given" {
  with_settings("--before 2s --after 1s --max-length 4s", () => {
    for at in ["00:00:11.5Z", "00:00:10Z", "01:00:11+01:00"] {
      expect run_command("trigger b --at 2001-01-01T{at}") == CommandResult {}
    }

    other = run_command("init b")
    expect other.exit_code == 1 and other.stdout == "" and other.stderr.contains("other settings")
    expect run_command("status b").stdout == """
      before 2s, after 1s, max length 4s, grace 5s
      open 2001-01-01T00:00:08.000Z to 2001-01-01T00:00:12.000Z: 2 triggers
      open 2001-01-01T00:00:09.500Z to 2001-01-01T00:00:12.500Z: 1 trigger

      """
  })
}

test "a window that's longer than the limit is a wrong command line" {
  with_bench(() => {
    outcome = run_command("init b --before 59s")
    expect outcome.exit_code == 2 and outcome.stdout == ""
    expect outcome.stderr.contains("maximum length")
  })
}

test "a fault in 3027 is a wrong command line" {
  with_bench(() => {
    outcome = run_command("trigger b --at 3027-01-09T10:00:00Z")
    expect outcome.exit_code == 2 and outcome.stderr.contains("--at")
    expect names_in("triggers") == []
  })
}

test "a fault is recorded at its own time if that's from 1970 to 2399 in UTC, and is else refused" {
  with_bench(() => {
    year = each("0000", "1901", "1969", "1970", "2038", "2399", "2400", "2447", "9999")
    text = year + each("-01-01T00:00:00", "-12-31T23:59:59.999999") + each("Z", "+01:00", "-01:00")
    outcome = run_command("trigger b --at {text}")
    if time.parse(text) is some(at) and at.seconds() >= 0 and time.date(at).year <= 2399 {
      expect outcome == CommandResult {}
      expect run_command("status b").stdout.contains("open {at - 2s} to {at + 1s}: 1 trigger\n")
    } else {
      expect outcome.exit_code == 2 and outcome.stdout == "" and outcome.stderr.contains("--at")
      expect names_in("triggers") == []
    }
  })
}

test "the earliest and latest faults are kept, and the mark on a line raises no alarm" {
  with_settings("", () => {
    for at in ["1970-01-01T00:00:00Z", "2399-12-31T23:59:59Z"] {
      expect run_command("trigger b --at {at}") == CommandResult {}
    }

    expect run_command("seal b").exit_code == 0
    expect run_command(`log b volts --trigger-on "cut short"`, input: "3.711 V\n3.7")
      == CommandResult {}
    expect run_command("status b").stdout == """
      before 5s, after 2s, max length 60s, grace 5s
      logger volts: not running
      sealed 1970-01-01T00-00-00.000Z: 1 trigger, 0 samples, 0 holes
      open 2399-12-31T23:59:54.000Z to 2400-01-01T00:00:01.000Z: 1 trigger

      """
  })
}

test "two triggers at once are both kept" {
  command = "trigger b --at 2027-03-01T08:00:10Z"
  with_bench(() => check_concurrent(command, command, reads: ["status b"]))
}

test "whatever fails, a trigger is raised whole or not at all" {
  with_bench(() => check_all_or_nothing("trigger b --at 2027-03-01T08:00:10Z", reads: ["status b"]))
}

test "the simulator prints a line for each interval" {
  with_bench(() => {
    lines =
      run_command("simulate commands --interval 500ms --duration 2s --fault-after 500ms").stdout
    expect lines == "SET LOAD 2.0 A\n".repeat(3) + "SET LOAD 0.0 A\n"
  })
}

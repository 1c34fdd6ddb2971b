// A vital logger raises a trigger when its instrument goes dark.
import server/scenarios { CommandResult, move_clock, run_command, set_disk_fault, wait }
import ./scenes {
  logger_files, ms, names_in, saved_spans, sealed, sealed_faults, start_logger, trigger_at, type_at,
  wait_until, with_bench, with_settings,
}
import ./spans { Span }

with scenarios

test "a refused logger doesn't join, and a vital one's end of input is an incident" {
  with_settings("--before 2s --after 1s", () => {
    too_short = run_command("log b volts --vital 999ms", input: "4.1 V\n")
    expect too_short.exit_code == 2
      and too_short.stdout == ""
      and too_short.stderr.contains("--vital")
    too_long = run_command("log b volts --vital 2001ms", input: "4.1 V\n")
    expect too_long.exit_code == 1
      and too_long.stdout == ""
      and too_long.stderr.contains("--before")
    expect run_command("log b heat", input: "25.0 C\n") == CommandResult {}
    expect run_command("seal b") == CommandResult {}
    expect run_command("status b").stdout
      == "before 2s, after 1s, max length 60s, grace 5s\nlogger heat: not running\n"

    wait_until(4995)  // It takes 5 ms to start.
    vital = run_command("log b volts --vital 2s", input: "4.1 V\n")
    expect vital.exit_code == 0 and vital.stdout == "" and vital.stderr.contains("sealed")
    expect run_command("seal b") == CommandResult {}
    expect sealed_faults() == [[("volts ended", 5000)]] and sealed()[0].samples == ["volts 4.1 V"]
    expect sealed()[0].holes_in_ms() == [
      ("heat", "dead", 3000, 6000),
      ("volts", "not_started", 3000, 5000),
      ("volts", "dead", 5000, 6000),
    ]
  })
}

test "a failed read is a fault too, even just after an alarm, and the logger still fails" {
  with_bench(() => {
    wait_until(4000)
    volts = start_logger("volts --vital 2s --trigger-on LOW")
    wait_until(4950)
    Stdin.read.answer_next(:failed(:other))
    type_at(4960, volts, "2.4 LOW")
    expect volts.wait_for_exit(1s) == 1 and sealed() == []
    expect run_command("seal b").exit_code == 0

    // They tie in time, so either may be listed first.
    expect sealed_faults().map(faults => faults.sorted())
      == [[("2.4 LOW", 4960), ("volts ended", 4960)]]
  })
}

test "stopping a vital logger raises nothing, though its whole pipeline is stopped" {
  with_bench(() => {
    volts = start_logger("volts --vital 2s")
    type_at(1000, volts, "3.7")
    if each(false, true) { volts.close_input() }
    wait(5ms)
    volts.signal(each(:int, :term, :hup))
    expect volts.wait_for_exit(1s) is not none and run_command("seal b") == CommandResult {}
    expect sealed() == [] and names_in("triggers") == []
  })
}

test "silence is one trigger, and a hole in every incident until the next whole line" {
  with_bench(() => {
    wait_until(1000)
    volts = start_logger("volts --vital 1500ms")
    _ = start_logger("heat")
    type_at(2030, volts, "3.7")
    wait_until(3000)
    volts.type_text("3.")
    trigger_at(12_000)
    type_at(12_500, volts, "6")
    wait_until(18_000)
    expect sealed_faults() == [[("volts silent", 3530)], [("", 12_000), ("volts silent", 14_000)]]
    expect sealed().map(one => copy one.samples) == [["volts 3.7"], ["volts 3.6"]]
    expect sealed().map(one => one.holes_in_ms()) == [
      [("volts", "silent", 3530, 4530)],
      [("volts", "silent", 10_000, 12_500), ("volts", "silent", 14_000, 15_000)],
    ]
  })
}

test "an instrument that never speaks is silent too, and its unfinished line is in no hole" {
  with_bench(() => {
    wait_until(4000)
    volts = start_logger("volts --vital 1s")
    volts.type_text("3.")
    wait_until(5500)
    volts.close_input()
    expect volts.wait_for_exit(4s) == 0
    expect sealed_faults() == [[("volts silent", 5000), ("volts ended", 5500)]]
    expect sealed()[0].samples == ["volts 3. (cut short)"]
    expect sealed()[0].holes_in_ms() == [
      ("volts", "not_started", 3000, 4000),
      ("volts", "silent", 5000, 5500),
      ("volts", "dead", 5500, 6500),
    ]
  })
}

test "a stall keeps its cause, and restarts only a count that hasn't run out" {
  with_bench(() => {
    wait_until(1000)
    volts = start_logger("volts --vital 1s")
    for (from, to) in [(1500, 4000), (5200, 5900)] {
      wait_until(from)
      volts.type_text("3")  // This makes it look, and is no line.
      wait(1ms)
      volts.signal(:stop)
      wait_until(to)
      volts.signal(:cont)
    }

    wait_until(12_000)
    expect sealed_faults() == [[("volts silent", 5000)]]
    expect sealed()[0].holes_in_ms() == [
      ("volts", "stalled", 3000, 4000),
      ("volts", "silent", 5000, 5200),
      ("volts", "stalled", 5200, 5900),
      ("volts", "silent", 5900, 6000),
    ]
  })
}

test "a set-back keeps its cause, and restarts only a count that hasn't run out" {
  with_bench(() => {
    wait_until(20_000)
    volts = start_logger("volts --vital 1s")
    had_run_out = each(false, true)
    wait_until(if had_run_out { 30_000 } else { 20_900 })
    volts.signal(:stop)
    move_clock(ms(4000) - Clock.now())
    volts.type_text("3")
    volts.signal(:cont)
    trigger_at(5000)
    wait_until(12_000)
    silent_from = if had_run_out { 4000 } else { 5000 }
    expect sealed()[0].holes_in_ms()
      == [("volts", "clock_changed", 3000, 4000), ("volts", "silent", silent_from, 6000)]
    expect sealed_faults().flat_map(faults => copy faults).sorted()
      == [("", 5000), ("volts silent", if had_run_out { 21_000 } else { 5000 })]
  })
}

test "a vital logger saves as it goes, and keeps no more as its run goes on" {
  with_bench(() => {
    volts = start_logger("volts --vital 1s")
    for time in 500..=30_000 by 500 {
      type_at(time, volts, "3.7")
      saved = saved_spans("volts")
      expect Span { from: ms(max(time - 2000, 0)), to: ms(time - 300) }.is_covered_by(saved)
      expect logger_files("volts").size <= 12
    }

    expect sealed() == []
  })
}

test "on a full disk, a vital logger says so once, and saves again when there's room" {
  with_bench(() => {
    volts = start_logger("volts --vital 2s")
    type_at(1000, volts, "3.7")
    set_disk_fault(:full)
    type_at(2500, volts, "3.6")
    set_disk_fault(:ok)
    wait_until(3000)
    expect Span { from: ms(1000), to: ms(2700) }.is_covered_by(saved_spans("volts"))
    expect volts.stderr().lines() is [failed, recovered]
      and failed.contains("can't save its history")
      and recovered.ends_with("can save its history again")
  })
}

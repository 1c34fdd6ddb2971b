// A vital logger raises a trigger when its instrument goes dark.
import server/scenarios { CommandResult, run_command, wait }
import ./scenes {
  names_in, sealed, sealed_faults, start_logger, type_at, wait_until, with_bench, with_settings,
}

with scenarios

test "a refused logger doesn't join, and a vital one's end of input is an incident" {
  with_settings("--before 2s --after 1s", () => {
    too_short = run_command("log b volts --vital 999ms", input: "4.1 V\n")
    expect too_short.exit_code == 2
      and too_short.stdout == ""
      and too_short.stderr.contains("--vital")
    too_long = run_command("log b volts --vital 2001ms", input: "4.1 V\n")
    expect too_long.exit_code == 1
      and too_long.stdout == ""
      and too_long.stderr.contains("--before")
    expect run_command("log b heat", input: "25.0 C\n") == CommandResult {}
    expect run_command("seal b") == CommandResult {}
    expect run_command("status b").stdout
      == "before 2s, after 1s, max length 60s, grace 5s\nlogger heat: not running\n"

    wait_until(5000)
    vital = run_command("log b volts --vital 2s", input: "4.1 V\n")
    expect vital.exit_code == 0 and vital.stdout == "" and vital.stderr.contains("sealed")
    expect run_command("seal b") == CommandResult {}
    expect sealed_faults() == [[("volts ended", 5000)]] and sealed()[0].samples == ["volts 4.1 V"]
    expect sealed()[0].holes
      == [("heat dead", 3000, 6000), ("volts not_started", 3000, 5000), ("volts dead", 5000, 6000)]
  })
}

test "a failed read is a fault too, even just after an alarm, and the logger still fails" {
  with_bench(() => {
    wait_until(4000)
    volts = start_logger("volts --vital 2s --trigger-on LOW")
    wait_until(4950)
    Stdin.read.answer_next(:failed(:other))
    type_at(4960, volts, "2.4 LOW")
    expect volts.wait_for_exit(1s) == 1 and sealed() == []
    expect run_command("seal b").exit_code == 0

    // They tie in time, so either may be listed first.
    expect sealed_faults().map(faults => faults.sorted())
      == [[("2.4 LOW", 4960), ("volts ended", 4960)]]
  })
}

test "stopping a vital logger raises nothing, though its whole pipeline is stopped" {
  with_bench(() => {
    volts = start_logger("volts --vital 2s")
    type_at(1000, volts, "3.7")
    if each(false, true) { volts.close_input() }
    wait(5ms)
    volts.signal(each(:int, :term, :hup))
    expect volts.wait_for_exit(1s) is not none and run_command("seal b") == CommandResult {}
    expect sealed() == [] and names_in("triggers") == []
  })
}

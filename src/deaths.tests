// A vital logger is killed, or loses power.
import io
import server/scenarios {
  CommandResult, HostProcess, main_host, move_clock, power_loss, run_command, set_disk_fault,
  start_command, wait,
}
import ./scenes {
  logger_files, ms, names_in, rounded_ms, saved_spans, sealed, sealed_faults, start_logger,
  trigger_at, type_at, wait_until, with_bench,
}

with scenarios

// Gives each logger a line every 200 ms, whose text is its time.
fn feed(loggers: [HostProcess], from: Int, to: Int) {
  for time in from..=to by 200 {
    for logger in loggers { type_at(time, logger, "{time}") }
  }
}

fn saved_until(logger: Str) -> Moment {
  saved_spans(logger).map(span => span.to).max() else panic("it has saved")
}

// Checks that the only incident has every line of the logger's from its start until `end`.
fn expect_lines_until(logger: Str, end: Moment) {
  [incident] = sealed() else panic("there should be one incident")
  var lines = List<Text>()
  for time in 200..=20_000 by 200 {
    if incident.summary.from <= ms(time) < end { lines.push("{logger} {time}") }
  }

  expect incident.samples.filter(sample => sample.starts_with(logger)) == lines
  expect incident.missing.filter(((name, _)) => name == logger).all(((_, span)) => span.from >= end)
}

test "any logger raises a death at once, and a trigger just after it gets the dead one's lines" {
  with_bench(() => {
    _ = start_logger("heat")
    volts = start_logger("volts --vital 1s")
    feed([volts], 200, 5000)
    wait(each(10ms, 100ms, 190ms))
    volts.signal(:kill)
    end = saved_until("volts")
    expect Clock.now() - end < 500ms
    wait(300ms)
    expect names_in("triggers") is [name] and name.starts_with(".pending.volts.")
    trigger_at(5500)
    wait_until(9000)
    expect sealed_faults() == [[("volts died", rounded_ms(end)), ("", 5500)]]
    expect sealed()[0].holes == [("volts dead", rounded_ms(end), 6500)]
    expect_lines_until("volts", end)
  })
}

test "a power cut is one incident, whoever comes next and however much later" {
  with_bench(() => {
    volts = start_logger("volts --vital 1s")
    wait(100ms)
    heat = start_logger("heat --vital 2s")
    feed([volts, heat], 200, 5000)
    ends = [("heat", saved_until("heat")), ("volts", saved_until("volts"))]
    power_loss()
    move_clock(72h)
    files = names_in("triggers")
    expect run_command("status b").exit_code == 0 and names_in("triggers") == files

    next = start_command(each("seal b", "log b load", "log b volts", "log b volts --vital 2s"))
    wait(1s)
    next.signal(:term)
    expect next.wait_for_exit(1s) is not none
    expect run_command("seal b") == CommandResult {} and names_in("triggers") == []
    expect sealed_faults().map(faults => faults.sorted())
      == [ends.map(((name, end)) => ("{name} died", rounded_ms(end)))]
    for (name, end) in ends { expect_lines_until(name, end) }
  })
}

test "a frozen logger isn't dead, and the others keep what its death would ask for" {
  with_bench(() => {
    volts = start_logger("volts --vital 1s")
    heat = start_logger("heat --vital 1s")
    feed([volts, heat], 200, 5000)
    volts.signal(:stop)
    feed([heat], 5200, 15_000)
    expect sealed() == [] and logger_files("heat").size <= 26
    ends = [saved_until("volts"), saved_until("heat")]
    power_loss()
    expect run_command("seal b").exit_code == 0
    expect sealed_faults()
      == [[("volts died", rounded_ms(ends[0]))], [("heat died", rounded_ms(ends[1]))]]
    expect sealed()[0].holes == [("volts dead", rounded_ms(ends[0]), rounded_ms(ends[0]) + 1000)]
  })
}

test "a run that saved nothing died at its start, and only a vital run's death is a fault" {
  with_bench(() => {
    wait_until(3500)
    expect run_command("log b volts", input: "3.7\n") == CommandResult {}
    wait_until(5000)
    set_disk_fault(:full)
    vital = start_logger("volts --vital 1s")
    type_at(5500, vital, "3.6")
    vital.signal(:kill)
    set_disk_fault(:ok)
    plain = start_logger("volts")
    wait_until(5700)
    plain.signal(:kill)
    expect run_command("seal b").exit_code == 0
    expect sealed_faults() == [[("volts died", 5000)]] and sealed()[0].samples == ["volts 3.7"]
  })
}

test "a stop whose last hand-over fails is a death" {
  with_bench(() => {
    volts = start_logger("volts --vital 1s")
    feed([volts], 200, 5000)
    set_disk_fault(:full)
    end = saved_until("volts")
    feed([volts], 5200, 9000)
    if each(true, false) { volts.signal(:term) } else { volts.close_input() }
    expect volts.wait_for_exit(3s) is not none
    set_disk_fault(:ok)
    expect run_command("seal b").exit_code == 0
    expect sealed_faults() == [[("volts died", rounded_ms(end))]]
    expect_lines_until("volts", end)
  })
}

test "a death after a set-back is dated by the new clock" {
  with_bench(() => {
    volts = start_logger("volts --vital 1s")
    feed([volts], 200, 5000)
    move_clock(-1s)
    feed([volts], 4200, 4400)
    volts.signal(:kill)
    expect run_command("seal b").exit_code == 0
    expect sealed_faults() is [[("volts died", at)]] and 4100 <= at <= 4400
  })
}

test "a death is raised under the longest name, and though its logger has been retired" {
  with_bench(() => {
    name = "v".repeat(each(199, 200, 201, 255))
    wait_until(1000)
    volts = start_logger("{name} --vital 1s")
    wait_until(1100)
    volts.signal(:kill)
    is_retired = each(false, true)
    end = if is_retired { 1000 } else { rounded_ms(saved_until(name)) }
    if is_retired {
      main_host().run_function(() => io.remove_tree("b/loggers/{name}") catch e { panic("{e}") })
    }

    expect run_command("seal b").exit_code == 0
    expect sealed_faults() == [[("{name} died", end)]] and names_in("triggers") == []
  })
}

// A vital logger is killed, or loses power.
import io
import sim
import tasks
import server/scenarios {
  CommandResult, becomes_true, move_clock, power_loss, run_command, set_disk_fault, start_command,
  wait,
}
import ./inputs { Line, feed }
import ./scenes {
  logger_files, ms, names_in, outside, rounded_ms, saved_until, sealed, sealed_faults, start_logger,
  trigger_at, trigger_for, type_at, wait_until, with_bench,
}
import ./steps { pause_each_step }

with scenarios

// Checks that the only incident has every line of the logger's from its start until `end`.
fn expect_lines_until(logger: Str, typed: [Line], end: Moment) {
  [incident] = sealed() else panic("there should be one incident")
  lines =
    typed.filter(line => incident.summary.from <= line.at < end).map(line => "{logger} {line.text}")
  expect incident.samples.filter(sample => sample.starts_with(logger)) == lines
  expect incident.holes.all(hole => hole.logger != logger or hole.span.from >= end)
}

test "any logger raises a death at once, and a trigger just after it gets the dead one's lines" {
  with_bench(() => {
    _ = start_logger("heat")
    volts = start_logger("volts --vital 1s")
    typed = feed([volts], 200, 5000)
    wait(each(10ms, 100ms, 190ms))
    volts.signal(:kill)
    end = saved_until("volts")
    expect Clock.now() - end < 500ms
    wait(300ms)
    expect names_in("triggers") is [name] and name.starts_with(".pending.volts.")
    trigger_at(5500)
    wait_until(9000)
    expect sealed_faults() == [[("volts died", rounded_ms(end)), ("", 5500)]]
    expect sealed()[0].holes_in_ms() == [("volts", "dead", rounded_ms(end), 6500)]
    expect_lines_until("volts", typed, end)
  })
}

test "a power cut is one incident, whoever comes next and however much later" {
  with_bench(() => {
    volts = start_logger("volts --vital 1s")
    wait(100ms)
    heat = start_logger("heat --vital 2s")
    typed = feed([volts, heat], 200, 5000)
    ends = [("heat", saved_until("heat")), ("volts", saved_until("volts"))]
    power_loss()
    move_clock(72h)
    files = names_in("triggers")
    expect run_command("status b").exit_code == 0 and names_in("triggers") == files

    next = start_command(each("seal b", "log b load", "log b volts", "log b volts --vital 2s"))
    wait(1s)
    next.signal(:term)
    expect next.wait_for_exit(1s) is not none
    expect run_command("seal b") == CommandResult {} and names_in("triggers") == []
    expect sealed_faults().map(faults => faults.sorted())
      == [ends.map(((name, end)) => ("{name} died", rounded_ms(end)))]
    for (name, end) in ends { expect_lines_until(name, typed, end) }
  })
}

test "a frozen logger isn't dead, and the others keep what its death would ask for" {
  with_bench(() => {
    volts = start_logger("volts --vital 1s")
    heat = start_logger("heat --vital 1s")
    _ = feed([volts, heat], 200, 5000)
    volts.signal(:stop)
    _ = feed([heat], 5200, 15_000)
    expect sealed() == [] and logger_files("heat").size <= 26
    ends = [saved_until("volts"), saved_until("heat")]
    power_loss()
    expect run_command("seal b").exit_code == 0
    expect sealed_faults()
      == [[("volts died", rounded_ms(ends[0]))], [("heat died", rounded_ms(ends[1]))]]
    expect sealed()[0].holes_in_ms()
      == [("volts", "dead", rounded_ms(ends[0]), rounded_ms(ends[0]) + 1000)]
  })
}

test "a run that saved nothing died at its start, and only a vital run's death is a fault" {
  with_bench(() => {
    wait_until(3500)
    expect run_command("log b volts", input: "3.7\n") == CommandResult {}
    wait_until(5000)
    set_disk_fault(:full)
    vital = start_logger("volts --vital 1s")
    type_at(5500, vital, "3.6")
    vital.signal(:kill)
    set_disk_fault(:ok)
    plain = start_logger("volts")
    wait_until(5700)
    plain.signal(:kill)
    expect run_command("seal b").exit_code == 0
    expect sealed_faults() == [[("volts died", 5000)]] and sealed()[0].samples == ["volts 3.7"]
  })
}

test "a stop whose last hand-over fails is a death" {
  with_bench(() => {
    volts = start_logger("volts --vital 1s")
    typed = feed([volts], 200, 5000)
    set_disk_fault(:full)
    end = saved_until("volts")
    _ = feed([volts], 5200, 9000)
    if each(true, false) { volts.signal(:term) } else { volts.close_input() }
    expect volts.wait_for_exit(3s) is not none
    set_disk_fault(:ok)
    expect run_command("seal b").exit_code == 0
    expect sealed_faults() == [[("volts died", rounded_ms(end))]]
    expect_lines_until("volts", typed, end)
  })
}

test "a death after a set-back is dated by the new clock" {
  with_bench(() => {
    volts = start_logger("volts --vital 1s")
    _ = feed([volts], 200, 5000)
    move_clock(-1s)
    _ = feed([volts], 4200, 4400)
    volts.signal(:kill)
    expect run_command("seal b").exit_code == 0
    expect sealed_faults() is [[("volts died", at)]] and 4100 <= at <= 4400
  })
}

test "a death is raised under the longest name, and though its logger's folder is gone" {
  with_bench(() => {
    name = "v".repeat(each(199, 200, 201, 255))
    wait_until(1000)
    volts = start_logger("{name} --vital 1s")
    wait_until(1100)
    volts.signal(:kill)
    is_removed = each(false, true)
    end = if is_removed { 1000 } else { rounded_ms(saved_until(name)) }
    if is_removed { outside(() => io.remove_tree("b/loggers/{name}")) }

    expect run_command("seal b").exit_code == 0
    expect sealed_faults() == [[("{name} died", end)]] and names_in("triggers") == []
  })
}

// Leaves two deaths that nobody has noticed, and returns the triggers that they should give.
fn leave_two_dead() -> List<(Text, Moment)> {
  loggers = [start_logger("heat --vital 1s"), start_logger("volts --vital 1s")]
  _ = feed(loggers, 200, 600)
  wait_until(900)
  for logger in loggers { logger.signal(:stop) }
  for logger in loggers { logger.signal(:kill) }
  move_clock(1h)
  ["heat", "volts"].map(name => ("{name} died", saved_until(name)))
}

fn expect_one_incident_of(deaths: [(Text, Moment)]) {
  expect run_command("seal b").exit_code == 0 and names_in("triggers") == []
  [incident] = sealed() else panic("there should be one incident")
  expect incident.summary.triggers.map(fault => (copy fault.reason, fault.at)).sorted() == deaths
  for name in ["heat", "volts"] {
    expect incident.samples.count(one => one.starts_with(name)) == 3
  }
}

fn is_any_armed() -> Bool {
  names_in("triggers").any(name => name.starts_with(".armed."))
}

test "whatever fails as deaths are noticed, each is one trigger, and they share an incident" {
  set_time_limit(120s)
  with_bench(() => {
    deaths = leave_two_dead()
    command = each("seal b", "log b volts")
    _ = simulate(except: [:slow, :clock_jump], () => run_command(command))
    expect_one_incident_of(deaths)
  })
}

test "however many processes notice deaths at once, each is one trigger" {
  set_time_limit(120s)
  with_bench(() => {
    deaths = leave_two_dead()
    sim.set_max_delay(100ms)
    commands = ["seal b", "seal b", "log b heat", "log b volts", "log b load"]
    outcomes = simulate(only: [], () => tasks.map(commands, command => run_command(command)))
    expect outcomes.all(outcome => outcome.exit_code == 0)
    expect_one_incident_of(deaths)
  })
}

test "wherever one process freezes on noticing deaths, another raises them, and it adds none" {
  set_time_limit(120s)
  with_bench(() => {
    deaths = leave_two_dead()
    command = each("seal b", "log b volts")
    (first, _) = pause_each_step(
      () => start_command(command),
      process => process.signal(:stop),
      time: 10ms,
      is_enough: () => not is_any_armed(),
    )

    second = start_logger("load")
    wait(2s)
    expect not is_any_armed()
    first.signal(each(:cont, :kill))
    wait(1s)
    for process in [first, second] { process.signal(:kill) }
    expect_one_incident_of(deaths)
  })
}

test "a logger that dies while its successor waits for the name is raised, at its own time" {
  with_bench(() => {
    volts = start_logger("volts --vital 1s")
    _ = feed([volts], 200, 5000)
    next = start_logger("volts --vital 2s")
    wait(100ms)
    volts.signal(:kill)
    end = saved_until("volts")
    _ = feed([next], 5400, 9000)
    expect sealed_faults() == [[("volts died", rounded_ms(end))]]
    expect sealed()[0].holes_in_ms() is [("volts", "dead", from, to)]
      and from == rounded_ms(end)
      and to <= 5110
  })
}

test "a signal at any step of a vital logger's start raises nothing" {
  set_time_limit(120s)
  with_bench(() => {
    (volts, some(_)) = pause_each_step(
      () => start_logger("volts --vital 1s"),
      process => process.signal(:term),
      time: 100ms,
      is_enough: is_any_armed,
    ) else return
    expect volts.wait_for_exit(1s) is not none and run_command("seal b") == CommandResult {}
    expect sealed() == [] and names_in("triggers") == []
  })
}

test "wherever a kill or a power cut comes, it's one death, and costs at most half a second" {
  set_time_limit(120s)
  with_bench(() => {
    volts = start_logger("volts --vital 1s")
    var typed = feed([volts], 200, 3000)
    var alive_at = 3000
    simulate(only: [:crash, :power_loss], () => {
      for time in 3020..=3600 by 20 {
        wait_until(time)
        if volts.exit_code() is not none { break }
        alive_at = time
        if time % 200 == 0 { typed += feed([volts], time, time) }
      }
    })

    was_stopped = volts.exit_code() == 143  // One of the simulator's crashes is SIGTERM.
    volts.signal(:kill)
    end = saved_until("volts")
    expect end >= ms(alive_at + 20 - 500) and run_command("seal b").exit_code == 0
    if was_stopped {
      expect sealed() == []
      return
    }

    expect sealed_faults() == [[("volts died", rounded_ms(end))]]
    expect_lines_until("volts", typed, end)
  })
}

test "a long sealing holds up neither a vital logger's saving nor the raising of a death" {
  set_time_limit(120s)
  with_bench(() => {
    for i in 1..=200 { trigger_for(-10_000 * i) }
    is_sealer_vital = each(true, false)
    sealer = start_logger(if is_sealer_vital { "volts --vital 2s" } else { "heat" })
    expect becomes_true(5s, () => names_in("incidents").size > 1)
    volts = if is_sealer_vital { sealer } else { start_logger("volts --vital 2s") }
    wait(700ms)
    volts.signal(:kill)
    expect Clock.now() - saved_until("volts") < 500ms
    if not is_sealer_vital { expect becomes_true(2s, () => not is_any_armed()) }
    expect names_in("incidents").size < 200  // So that sealing is still going on.
  })
}

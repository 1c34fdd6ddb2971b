// The clock is set back, and time comes round again. A fault at 5000 asks for 3000 to 6000, and its
// incident closes at 8000.
import file_details
import server/scenarios { move_clock, set_disk_fault, start_command, wait }
import ./inputs { Logger, expect_honest_about }
import ./scenes {
  logger_files, ms, names_in, outside, sealed, start_logger, trigger_at, trigger_for, type_at,
  wait_until, with_bench, with_settings,
}

with scenarios

const volts_options = "volts --trigger-on FAULT"

test "after the clock is set back, old samples aren't passed off as new" {
  with_bench(() => {
    volts = start_logger("volts")
    type_at(4000, volts, "old clock")
    wait_until(20_000)
    move_clock(-15_500ms)
    type_at(4500, volts, "new clock")
    trigger_at(5000)
    wait_until(8400)
    expect sealed()[0].samples == ["volts new clock"]
    expect sealed()[0].holes_in_ms() == [("volts", "clock_changed", 3000, 4500)]
  })
}

test "lines that are dropped when the clock is set back during an incident leave a hole" {
  with_bench(() => {
    volts = start_logger("volts")
    trigger_at(5000)
    type_at(5100, volts, "saved")
    type_at(5400, volts, "dropped")
    wait(1ms)
    move_clock(each(-1s, -10s))
    wait_until(5700)
    volts.type_text("new clock\n")
    wait_until(8400)
    expect sealed()[0].samples == ["volts saved", "volts new clock"]
    expect sealed()[0].holes_in_ms() is [("volts", "clock_changed", from, 5400)]
      and 5250 <= from <= 5270
  })
}

test "lines that are dropped with the clock leave a hole, though the disk is full at the time" {
  with_bench(() => {
    volts = start_logger("volts")
    trigger_at(5000)
    type_at(5100, volts, "saved")
    type_at(5400, volts, "dropped")
    wait(1ms)
    set_disk_fault(:full)
    move_clock(-2s)
    wait(each(1s, 3s))
    set_disk_fault(:ok)
    wait_until(8400)
    expect sealed()[0].samples == ["volts saved"]
    expect sealed()[0].holes_in_ms() is [("volts", "clock_changed", from, 5400)]
      and 5250 <= from <= 5270
  })
}

test "when saved time comes round again both passes are kept, even across a restart" {
  with_bench(() => {
    var volts = start_logger(volts_options)
    trigger_at(5000)
    type_at(5100, volts, "first")
    wait_until(5900)
    restart = each("no", "term", "kill")
    if restart != "no" {
      volts.signal(if restart == "term" { :term } else { :kill })
    }

    wait(10ms)
    move_clock(-2s)
    if restart != "no" { volts = start_logger(volts_options) }
    type_at(4500, volts, "FAULT second")
    wait_until(8400)
    [incident] = sealed() else panic("there should be one incident")
    expect incident.samples == ["volts FAULT second", "volts first"]
    expect incident.holes_in_ms().all(((_, _, from, to)) => to <= 3000 or from >= 5750)
  })
}

test "a logger that had answered before a set-back is waited for again, even on a full disk" {
  with_settings("--before 500ms --after 1s --max-length 1500ms", () => {
    volts = start_logger("volts")
    heat = start_logger("heat")
    wait_until(4000)
    heat.signal(:stop)  // This keeps the incident unsealed after it closes, at 6000.
    trigger_at(5000)
    type_at(5700, volts, "first")
    wait_until(6400)
    if each(false, true) { set_disk_fault(:full, optional: true) }
    move_clock(-1s)
    type_at(5450, volts, "second")
    wait(10ms)
    volts.signal(:stop)
    heat.signal(:kill)
    set_disk_fault(:ok)
    sealer = start_command("seal b")
    wait_until(6400)
    volts.signal(:cont)
    expect sealer.wait_for_exit(1s) == 0
    expect sealed()[0].samples == ["volts second", "volts first"]
  })
}

test "a second pass fills a hole only if the logger heard nothing there" {
  with_bench(() => {
    wait_until(3500)
    volts = start_logger("volts --history 1s")
    type_at(3700, volts, "forgotten")
    trigger_at(5000)
    wait_until(5100)
    move_clock(-2s)
    for time in [3150, 3700, 4200] { type_at(time, volts, "{time}") }
    wait_until(8400)
    expect sealed()[0].samples == ["volts 3150", "volts 4200"]
    expect sealed()[0].holes_in_ms()
        is [("volts", "not_started", 3000, met), ("volts", "expired", 3500, 4000), _]
      and 3100 <= met <= 3150
  })
}

test "a restart hides no death, though the clock has gone back to before the first run" {
  with_bench(() => {
    wait_until(20_000)
    var volts = start_logger("volts")
    wait_until(20_500)
    is_down = each(false, true)
    if is_down { volts.signal(:kill) }
    move_clock(-17s)
    if is_down { volts = start_logger("volts") }
    wait_until(19_000)
    volts.signal(:kill)
    wait_until(20_500)
    _ = start_logger("volts")
    trigger_at(21_000)
    wait_until(24_400)
    expect sealed()[0].holes_in_ms() == [("volts", "dead", 19_000, 20_500)]
  })
}

test "a second set-back drops no line from saved time, and puts none in time that's written off" {
  with_bench(() => {
    volts = start_logger("volts")
    trigger_at(5000)
    type_at(5400, volts, "dropped")
    wait(1ms)
    move_clock(-1s)
    wait_until(5000)
    set_disk_fault(:full)  // So the next lines are unsaved when the clock goes back again.
    type_at(5100, volts, "in saved time")
    type_at(5350, volts, "in the hole")
    wait(1ms)
    move_clock(-1s)
    wait(200ms)
    set_disk_fault(:ok)
    wait_until(8400)
    expect sealed()[0].samples == ["volts in saved time"]
    expect sealed()[0].holes_in_ms() is [("volts", "clock_changed", from, 5400)]
      and 5250 <= from <= 5270
  })
}

test "an unreadable piece of an earlier pass doesn't stop new time from being saved" {
  with_bench(() => {
    volts = start_logger("volts --history 2500ms")
    trigger_at(5000)
    wait_until(5100)
    piece: Path = "b/loggers/volts/{logger_files("volts")[0]}"
    set_mode(piece, 0)
    move_clock(-1s)
    type_at(5500, volts, "3.7")
    wait_until(20_000)
    expect sealed() == [] and volts.stderr().contains("can't save pieces")
    set_mode(piece, 0o644)
    wait(1s)
    expect sealed()[0].samples == ["volts 3.7"]
  })
}

fn set_mode(path: Path, mode: Int) { outside(() => file_details.chmod(path, mode)) }

type Jump = Int where 7 <= it <= 30  // in tenths of a second
type Step = idle | set_back(Jump) | restart | restart_and_set_back(Jump) | fill_disk | free_disk
type Steps = List<Step> where it.size <= 10

test "however often time comes round again, each line is there or in a hole, and little is lost" (
  steps: Steps,
) {
  set_time_limit(120s)
  with_bench(() => {
    var loggers = ["heat", "volts"].map(name => Logger { name, process: start_logger(name) })
    trigger_at(5000)

    // Only a restart, or the time that was unsaved at a set-back, excuses a hole.
    var time = 5200, unsaved_since = 5000, is_full = false, excused = List<(Int, Int)>()
    for step in steps {
      wait_until(time)
      if not is_full { unsaved_since = min(time, max(unsaved_since, time - 300)) }
      is_restart = step is :restart | :restart_and_set_back(_)
      if step is :fill_disk | :free_disk or is_restart {
        is_full = step is :fill_disk
        set_disk_fault(if is_full { :full } else { :ok }, optional: true)
      }

      if is_restart {
        loggers[1].process.signal(:term)
        expect loggers[1].process.wait_for_exit(1s) is not none
        excused.push((time, time + 100))
      }

      if step is :set_back(jump) | :restart_and_set_back(jump) {
        move_clock(-100ms * jump)
        excused.push((unsaved_since, time + 100))
        time -= 100 * jump
        unsaved_since = time
      }

      if is_restart { loggers[1].process = start_logger("volts") }
      wait_until(time + 150)
      for edit logger in loggers { logger.type_line() }
      time += 300
    }

    set_disk_fault(:ok)
    wait_until(max(time, 8000) + 600)
    [incident] = sealed() else panic("there should be one incident")
    for logger in loggers { expect_honest_about(incident, logger) }
    for (_, _, from, to) in incident.holes_in_ms() {
      for t in from..to by 10 { expect excused.any(((start, end)) => start <= t < end) }
    }
  })
}

test "an alarm just after a set-back gets its lines" {
  with_bench(() => {
    volts = start_logger(volts_options)
    wait_until(20_100)

    // The logger meets the new clock either at a look of its own, or as it reads the line.
    if each(true, false) {
      move_clock(ms(5000) - Clock.now())
      type_at(5020, volts, "FAULT soon")
    } else {
      volts.signal(:stop)
      volts.type_text("FAULT soon\n")
      move_clock(ms(5020) - Clock.now())
      volts.signal(:cont)
    }

    type_at(5600, volts, "later")
    wait_until(8400)
    expect sealed()[0].samples == ["volts FAULT soon", "volts later"]
    expect sealed()[0].holes_in_ms() is [("volts", "clock_changed", 3020, met)]
      and 5000 <= met <= 5020
  })
}

type Delay = Int where 1 <= it <= 400

test "a fault after a set-back loses no time that the loggers heard on the new clock" (
  phase: Delay,
  delay: Delay,
  is_alarm: Bool,
  is_full: Bool,
  is_heat_asleep: Bool,
) {
  set_time_limit(120s)
  with_bench(() => {
    volts = start_logger(volts_options)
    heat = start_logger("heat")
    wait_until(9000 + phase)
    if is_heat_asleep { heat.signal(:stop) }
    move_clock(ms(5000) - Clock.now())
    type_at(5000 + delay, volts, if is_alarm { "FAULT" } else { "3.7" })
    if not is_alarm { trigger_for(5000 + delay) }
    if is_full { set_disk_fault(:full, optional: true) }
    wait(10ms)
    heat.signal(:cont)
    type_at(5600, heat, "41")
    set_disk_fault(:ok)
    wait_until(9000)
    [incident] = sealed() else panic("there should be one incident")
    expect incident.samples == [if is_alarm { "volts FAULT" } else { "volts 3.7" }, "heat 41"]

    // A logger meets the new clock at its next look, within 100 ms.
    heat_looks_by = if is_heat_asleep { max(5100, 5020 + delay) } else { 5100 }
    expect incident.holes_in_ms()
        is [("heat", "clock_changed", _, heat_met), ("volts", "clock_changed", _, volts_met)]
      and 5000 <= heat_met <= heat_looks_by
      and 5000 <= volts_met <= 5100
  })
}

test "a fault just before a set-back leaves its line or a hole, however late its trigger is made" {
  set_time_limit(120s)
  with_bench(() => {
    volts = start_logger(volts_options)
    wait_until(4900)
    outage = each(0s, 1s, 4s)
    if outage > 0s { set_disk_fault(:full) }
    type_at(5000, volts, "FAULT")
    heard = Clock.now()
    wait(each(1ms, 20ms, 300ms))
    move_clock(each(-700ms, -3s))
    wait(outage)
    set_disk_fault(:ok)
    wait(8s)
    [incident] = sealed() else panic("there should be one incident")
    expect incident.samples.has("volts FAULT") != incident.is_missing("volts", heard)
  })
}

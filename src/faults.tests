// The rules, under kills, power cuts, bad disks, frozen processes and races.
import file_details
import io
import sim
import tasks
import server/scenarios {
  DiskFault, main_host, move_clock, power_loss, remove_file, run_command, set_disk_fault,
  start_command, wait,
}
import ./scenes {
  Sealed, logger_files, ms, names_in, outside, rounded_ms, sealed, start_logger, trigger_at,
  trigger_for, type_at, wait_until, with_bench,
}
import ./steps { pause_each_step, simulate_in_parts, whole }

with scenarios

fn fault_times(incidents: [Sealed]) -> List<List<Moment>> {
  incidents.map(incident => incident.summary.triggers.map(fault => fault.at))
}

// Keeps the right to seal for that long, as a slow sealer would.
fn hold_up_sealing(time: Duration) {
  outside(() => {
    _turn = io.lock("b/incidents/")
    _ = tasks.sleep(time)
  })
}

// Leaves two closed incidents for somebody to seal. Two triggers aren't picked up yet.
fn leave_unsealed() {
  wait_until(100)
  volts = start_logger("volts")
  type_at(500, volts, "3.7")
  trigger_at(1000)
  wait_until(1100)
  volts.signal(:term)
  trigger_for(1500)
  trigger_for(9000)
  move_clock(1m)
}

test "whatever fails while sealing, each trigger ends up in one incident, and those seen don't change" {
  with_bench(() => {
    leave_unsealed()
    outcome = simulate(() => run_command("seal b"))
    seen = sealed()
    if outcome.exit_code == 0 { expect seen.size == 2 }

    expect run_command("seal b").exit_code == 0
    power_loss()
    incidents = sealed()
    expect incidents.first_items(seen.size) == seen
    expect fault_times(incidents) == [[ms(1000), ms(1500)], [ms(9000)]]
    expect incidents[0].samples == ["volts 3.7"]
    expect incidents[0].holes_in_ms()
      == [("volts", "not_started", -1000, 100), ("volts", "dead", 1100, 2500)]
    expect names_in("triggers") == []
  })
}

test "three sealers at once seal each incident once" {
  with_bench(() => {
    leave_unsealed()
    sim.set_max_delay(1s)
    outcomes = simulate(only: [], () => tasks.map_index(3, _ => run_command("seal b")))
    expect outcomes.all(outcome => outcome.exit_code == 0)
    expect fault_times(sealed()) == [[ms(1000), ms(1500)], [ms(9000)]]
    expect sealed()[0].samples == ["volts 3.7"]
  })
}

test "a trigger that comes at any point of a sealing belongs to exactly one incident" {
  set_time_limit(120s)
  with_bench(() => {
    leave_unsealed()
    (sealer, some(_)) =
      pause_each_step(() => start_command("seal b"), _ => trigger_for(1200)) else return
    expect sealer.exit_code() == 0 and run_command("seal b").exit_code == 0
    expect fault_times(sealed()).flat_map(times => copy times).sorted()
      == [ms(1000), ms(1200), ms(1500), ms(9000)]
  })
}

// Two loggers save an incident and seal it, under every kind of fault.
fn expect_each_line_or_a_hole(part_size: Int) {
  with_bench(() => {
    loggers = [("volts", start_logger("volts")), ("heat", start_logger("heat"))]
    for (_, logger) in loggers { type_at(500, logger, "500") }
    trigger_for(1000)
    simulate_in_parts(part_size, () => {
      for (_, logger) in loggers { type_at(1200, logger, "1200") }
      wait_until(4300)
    })

    for (_, logger) in loggers { logger.signal(:kill) }
    expect run_command("seal b").exit_code == 0
    [incident] = sealed() else panic("there should be one incident")
    expect fault_times([incident]) == [[ms(1000)]]
    for (name, _) in loggers {
      for time in [500, 1200] {
        is_in_hole = incident.holes_of(name).any(((_, from, to)) => from <= time <= to)
        count = incident.samples.count(sample => sample == "{name} {time}")
        expect count == 1 or (count == 0 and is_in_hole)
      }
    }
  })
}

test "whatever happens to the loggers, each line is in the timeline once, or else in a hole" {
  set_time_limit(120s)
  expect_each_line_or_a_hole(part_size: 400)
}

test "the same holds of faults that last until the sealing, or come far apart" {
  set_time_limit(120s)
  expect_each_line_or_a_hole(whole)
}

test "if the machine pauses or its clock jumps, only the time that it skipped is a hole" {
  with_bench(() => {
    loggers = [("volts", start_logger("volts")), ("heat", start_logger("heat"))]
    for (_, logger) in loggers { type_at(500, logger, "500") }
    trigger_for(1000)

    // The start of each 20 ms in which the loggers did file work, and so can't have been stalled.
    var busy_times = List<Int>()
    simulate(only: [:slow, :clock_jump], () => {
      for time in 520..=4300 by 20 {
        if Clock.now() > ms(time) { continue }
        operations = sim.file_operations()
        wait_until(time)
        has_jumped = rounded_ms(Clock.now()) != time
        if sim.file_operations() > operations and not has_jumped { busy_times.push(time - 20) }
        if time == 1200 {
          for (_, logger) in loggers { logger.type_text("1200\n") }
        }
      }
    })

    wait(5s)
    [incident] = sealed() else panic("there should be one incident")
    expect fault_times([incident]) == [[ms(1000)]]
    for (name, _) in loggers {
      holes = incident.holes_of(name)
      expect holes.first() == ("not_started", -1000, 20)
      for (cause, from, to) in holes[1..] {
        expect cause == "stalled" and from >= 500

        // A hole runs from one of the logger's looks to the next, and it looks every 100 ms.
        expect busy_times.filter(time => from + 100 < time and time + 20 < to - 100) == []
      }

      for time in [500, 1200] {
        is_in_hole = holes.any(((_, from, to)) => from <= time <= to)
        count = incident.samples.count(sample => sample == "{name} {time}")
        expect count == 1 or (count == 0 and is_in_hole)
      }
    }
  })
}

test "a frozen logger gets its grace period, and then can't change the incident" {
  with_bench(() => {
    volts = start_logger("volts")
    heat = start_logger("heat")
    type_at(4000, volts, "3.7")
    type_at(4000, heat, "41")
    heat.signal(:stop)
    trigger_at(5000)
    wait_until(9900)
    expect sealed() == []
    wait_until(10_600)
    incidents = sealed()
    expect incidents[0].samples == ["volts 3.7"]
      and incidents[0].holes_in_ms() == [("heat", "late", 3000, 6000)]
    heat.signal(:cont)
    wait(5s)
    expect sealed() == incidents
  })
}

test "time that somebody spends sealing doesn't use up a logger's grace period" {
  with_bench(() => {
    _ = start_logger("volts")
    heat = start_logger("heat")
    trigger_at(5000)
    wait_until(7000)
    heat.signal(:stop)
    hold_up_sealing(3600ms)
    wait_until(11_900)
    expect sealed() == []
    wait_until(13_000)
    expect sealed().size == 1
  })
}

test "a stall is a hole, though the logger comes back in time" {
  with_bench(() => {
    volts = start_logger("volts")
    type_at(4000, volts, "3.7")
    wait(1ms)
    main_host().pause(1500ms)
    wait_until(5600)
    trigger_for(5000)
    wait_until(8400)
    expect sealed()[0].samples == ["volts 3.7"]
      and sealed()[0].holes_in_ms() == [("volts", "stalled", 4000, 5500)]
  })
}

// `lag` puts the loggers' rounds out of step, so that one is the first to find the disk working.
fn expect_whole_history(fault: DiskFault, until: Int, lag: Duration) {
  volts = start_logger("volts")
  heat = start_logger("heat")
  trigger_at(5000)
  wait_until(5100)
  set_disk_fault(fault)
  heat.signal(:stop)
  wait(lag)
  heat.signal(:cont)
  type_at(5900, volts, "3.1")
  type_at(5900, heat, "58")
  wait_until(until)
  set_disk_fault(:ok)
  wait_until(max(until, 8000) + 600)
  [incident] = sealed() else panic("there should be one incident")
  expect incident.samples.sorted() == ["heat 58", "volts 3.1"] and incident.holes == []
}

test "a disk that's full for longer than the grace period costs no history" {
  with_bench(() => expect_whole_history(:full, 12_000, 400ms))
}

type OutageEnd = Int where 6000 <= it <= 20_000
type Lag = Int where 0 <= it <= 400

test "however long the disk fails, running loggers hand over all that they remember" (
  is_full: Bool,
  until: OutageEnd,
  lag: Lag,
) {
  set_time_limit(120s)
  with_bench(() => expect_whole_history(if is_full { :full } else { :error }, until, 1ms * lag))
}

test "a logger that alone can't save doesn't keep an incident open" {
  with_bench(() => {
    _ = start_logger("heat")
    type_at(4000, start_logger("volts"), "3.7")
    outside(() => file_details.chmod("b/loggers/heat", 0o555))

    trigger_at(5000)
    wait_until(10_600)
    expect sealed()[0].samples == ["volts 3.7"]
      and sealed()[0].holes_in_ms() == [("heat", "late", 3000, 6000)]
  })
}

// A process that's tidying removes the pieces that no trigger wanted when it looked. So a trigger
// about the past can find them at first, and lose them at any point of its sealing.
test "a running logger gets to save again what's tidied away during a sealing" {
  set_time_limit(120s)
  with_bench(() => {
    volts = start_logger("volts")
    type_at(4000, volts, "3.7")
    trigger_at(5000)
    wait_until(7900)
    hold_up_sealing(500ms)
    volts.signal(:stop)
    [first_piece, ..] = logger_files("volts") else panic("it has answered")

    (sealer, _) = pause_each_step(
      () => start_command("seal b"),
      _ => {
        remove_file("b/loggers/volts/{first_piece}")
        volts.signal(:cont)
      },
    )

    expect sealer.exit_code() == 0
    expect sealed().map(one => (copy one.samples, copy one.holes)) == [(["volts 3.7"], [])]
  })
}

// One logger is frozen while it waits for the other, which then seals the incident itself. So the
// first never sees that incident end. Later, it's the first to see a trigger about the past.
fn expect_grace_for_second_trigger(fault: Int, late_by: Duration) {
  volts = start_logger("volts")
  heat = start_logger("heat")
  type_at(5000, heat, "41")
  trigger_at(5000)
  wait_until(7500)
  heat.signal(:stop)
  wait_until(8500)
  volts.signal(:stop)
  heat.signal(:cont)
  wait_until(15_000)
  heat.signal(:stop)
  trigger_for(fault)
  volts.signal(:cont)
  wait(late_by)
  heat.signal(:cont)
  wait(600ms)
  expect sealed().map(one => (copy one.samples, copy one.holes))
    == [(["heat 41"], []), (["heat 41"], [])]
}

test "a second trigger for the same moment gets a grace period of its own" {
  with_bench(() => expect_grace_for_second_trigger(5000, 100ms))
}

test "whatever was waited for before, a logger has the whole grace period for a new incident" {
  with_bench(() => {
    expect_grace_for_second_trigger(each(4100, 4999, 5000, 5001, 5900), each(10ms, 1s, 1950ms))
  })
}

// The alarm is noticed 5 ms before the second incident closes, and is slow to be raised. The first
// incident is due, which brings a sealer along.
test "an alarm that's noticed before an incident closes widens it, wherever a sealer has got to" {
  set_time_limit(120s)
  with_bench(() => {
    volts = start_logger("volts --trigger-on LOW")
    for time in [5000, 7000] { trigger_at(time) }
    trigger_for(8500)
    wait_until(7900)
    hold_up_sealing(ms(11_495) - Clock.now())
    volts.type_text("LOW\n")
    wait(1ms)
    volts.signal(:stop)
    expect names_in("triggers").any(name => name.starts_with(".new.volts"))
    wait_until(11_510)

    (_, some(_)) = pause_each_step(
      () => start_command("seal b"),
      _ => {
        volts.signal(:cont)
        wait(50ms)
      },
      time: 100ms,
      is_enough: () => sealed().size == 1,
    ) else return
    wait(5s)
    expect sealed().map(one => one.summary.triggers.size) == [2, 2]
  })
}

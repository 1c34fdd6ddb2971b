// The clock is set back, and time comes round again. A fault at 5000 asks for 3000 to 6000, and its
// incident closes at 8000.
import server/scenarios { HostProcess, move_clock, set_disk_fault, wait }
import ./scenes { Sealed, sealed, start_logger, trigger_at, type_at, wait_until, with_bench }

with scenarios

const volts_options = "volts --trigger-on FAULT"

test "when saved time comes round again both passes are kept, even across a restart" {
  with_bench(() => {
    var volts = start_logger(volts_options)
    trigger_at(5000)
    type_at(5100, volts, "first")
    wait_until(5900)
    restart = each("no", "term", "kill")
    if restart != "no" {
      volts.signal(if restart == "term" { :term } else { :kill })
    }

    wait(10ms)
    move_clock(-2s)
    if restart != "no" { volts = start_logger(volts_options) }
    type_at(4500, volts, "FAULT second")
    wait_until(8400)
    [incident] = sealed() else panic("there should be one incident")
    expect incident.samples == ["volts FAULT second", "volts first"]
    expect incident.holes.all(((_, from, to)) => to <= 3000 or from >= 5750)
  })
}

type Jump = Int where 7 <= it <= 30  // in tenths of a second
type Step = idle | set_back(Jump) | restart | restart_and_set_back(Jump) | fill_disk | free_disk
type Steps = List<Step> where it.size <= 10

// `heard` has the time of each line, whose text is its position.
data Logger { name: Text, process: HostProcess, heard: List<Int> = [] }

fn Sealed.expect_honest_about(self, logger: Logger) {
  holes = @holes.filter(hole => hole.0.starts_with(logger.name))
  for i, time in logger.heard {
    count = @samples.count(sample => sample == "{logger.name} {i}")
    is_in_hole = holes.any(((_, from, to)) => from <= time < to)
    expect count == if 3000 <= time < 6000 and not is_in_hole { 1 } else { 0 }
  }
}

test "however often time comes round again, each line is there or in a hole, and little is lost" (
  steps: Steps,
) {
  set_time_limit(120s)
  with_bench(() => {
    var loggers = ["heat", "volts"].map(name => Logger { name, process: start_logger(name) })
    trigger_at(5000)

    // Only a restart, or the time that was unsaved at a set-back, excuses a hole.
    var time = 5200, unsaved_since = 5000, is_full = false, excused = List<(Int, Int)>()
    for step in steps {
      wait_until(time)
      if not is_full { unsaved_since = min(time, max(unsaved_since, time - 300)) }
      is_restart = step is :restart | :restart_and_set_back(_)
      if step is :fill_disk | :free_disk or is_restart {
        is_full = step is :fill_disk
        set_disk_fault(if is_full { :full } else { :ok }, optional: true)
      }

      if is_restart {
        loggers[1].process.signal(:term)
        expect loggers[1].process.wait_for_exit(1s) is not none
        excused.push((time, time + 100))
      }

      if step is :set_back(jump) | :restart_and_set_back(jump) {
        move_clock(-100ms * jump)
        excused.push((unsaved_since, time + 100))
        time -= 100 * jump
        unsaved_since = time
      }

      if is_restart { loggers[1].process = start_logger("volts") }
      for edit logger in loggers {
        type_at(time + 150, logger.process, "{logger.heard.size}")
        logger.heard.push(time + 150)
      }

      time += 300
    }

    set_disk_fault(:ok)
    wait_until(max(time, 8000) + 600)
    [incident] = sealed() else panic("there should be one incident")
    for logger in loggers { incident.expect_honest_about(logger) }
    for (_, from, to) in incident.holes {
      for t in from..to by 10 { expect excused.any(((start, end)) => start <= t < end) }
    }
  })
}

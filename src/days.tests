// A drawn day on the bench: faults come and go, while two loggers are killed, frozen and restarted
// around one that's left alone. The checks come from the spec, and know nothing of pieces.
import server/scenarios { HostProcess, run_command, wait }
import ./scenes { Sealed, ms, names_in, sealed, start_logger, wait_until, with_settings }

with scenarios

type Victim = heat | load
type Mishap = kill | terminate | end_input | freeze | thaw | restart
type Step = fault | past_fault | alarm | idle | mishap(Victim, Mishap)
type Steps = List<Step> where it.size <= 16

// `heard` has the times of the lines that it was running for. Each line's text is its time.
data Logger { name: Text, process: HostProcess, is_frozen: Bool = false, heard: List<Int> = [] }

fn start(name: Str) -> HostProcess { start_logger("{name} --trigger-on FAULT") }

fn Logger.suffer(edit self, mishap: Mishap) {
  match mishap {
    :kill => @process.signal(:kill)
    :terminate => @process.signal(:term)
    :end_input => @process.close_input()
    :freeze => @process.signal(:stop)
    :thaw => @process.signal(:cont)
    :restart => {
      @process.signal(:kill)
      @process = start(@name)
    }
  }

  if mishap is :freeze | :thaw | :restart { @is_frozen = mishap is :freeze }
}

fn Sealed.expect_honest_about(self, logger: Logger) {
  holes = @holes.filter(hole => hole.0.starts_with(logger.name))
  for time in logger.heard {
    count = @samples.count(sample => sample == "{logger.name} {time}")
    if not @summary.from <= ms(time) < @summary.to {
      expect count == 0
    } else if count == 0 {
      expect holes.any(((_, from, to)) => from <= time <= to)
    } else {
      expect count == 1 and not holes.any(((_, from, to)) => from < time < to)
    }
  }
}

test "on any day, each fault is in one incident, and each line near it is there or in a hole" (
  steps: Steps,
) {
  set_time_limit(120s)
  with_settings("--before 600ms --after 300ms --max-length 1500ms --grace 1s", () => {
    var loggers = ["heat", "load", "volts"].map(name => Logger { name, process: start(name) })
    var faults = List<Text>(), seen = List<Sealed>(), time = 2000
    for step in steps {
      wait_until(time)
      match step {
        :fault | :past_fault => {
          at = ms(if step is :fault { time } else { time - 1200 })
          expect run_command("trigger b --reason {time} --at {at}").exit_code == 0
          faults.push("{time}")
        }
        :alarm => {
          loggers[2].process.type_text("FAULT {time}\n")
          faults.push("FAULT {time}")
        }
        :idle => {}
        :mishap(victim, mishap) => loggers[Int(victim)].suffer(mishap)
      }

      wait_until(time + 150)
      for edit logger in loggers {
        if logger.is_frozen or logger.process.exit_code() is not none { continue }
        logger.process.type_text("{time + 150}\n")
        logger.heard.push(time + 150)
      }

      so_far = sealed()
      expect seen.all(incident => so_far.has(incident))
      seen = so_far
      time += 400
    }

    // One that froze with the right to seal would hold up the rest.
    wait(3s)
    for logger in loggers { logger.process.signal(:cont) }
    wait(2s)
    incidents = sealed()
    expect seen.all(incident => incidents.has(incident)) and names_in("triggers") == []
    reasons = incidents.flat_map(one => one.summary.triggers.map(fault => copy fault.reason))
    expect reasons.sorted() == faults.sorted()
    for incident in incidents {
      expect incident.summary.to - incident.summary.from <= 1500ms
      expect not incident.holes.any(hole => hole.0.starts_with("volts"))
      for logger in loggers { incident.expect_honest_about(logger) }
    }
  })
}

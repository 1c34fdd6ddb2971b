// A drawn day on the bench: faults come and go, while two loggers are killed, frozen and restarted
// around one that's left alone. The checks come from the spec, and know nothing of pieces.
import server/scenarios { HostProcess, run_command, wait }
import ./inputs { Logger, expect_honest_about }
import ./scenes {
  Sealed, ms, names_in, sealed, sealed_faults, start_logger, trigger_for, wait_until, with_settings,
}

with scenarios

type Victim = heat | load
type Mishap = kill | terminate | end_input | freeze | thaw | restart
type Step = fault | past_fault | alarm | idle | mishap(Victim, Mishap)
type Steps = List<Step> where it.size <= 16

fn start(name: Str) -> HostProcess { start_logger("{name} --trigger-on FAULT") }

fn Logger.suffer(edit self, mishap: Mishap) {
  match mishap {
    :kill => @process.signal(:kill)
    :terminate => @process.signal(:term)
    :end_input => @process.close_input()
    :freeze => @process.signal(:stop)
    :thaw => @process.signal(:cont)
    :restart => {
      @process.signal(:kill)
      @process = start(@name)
    }
  }

  if mishap is :freeze | :thaw | :restart { @is_frozen = mishap is :freeze }
}

test "on any day, each fault is in one incident, and each line near it is there or in a hole" (
  steps: Steps,
) {
  set_time_limit(120s)
  with_settings("--before 600ms --after 300ms --max-length 1500ms --grace 1s", () => {
    var loggers = ["heat", "load", "volts"].map(name => Logger { name, process: start(name) })
    var faults = List<Text>(), seen = List<Sealed>(), time = 2000
    for step in steps {
      wait_until(time)
      match step {
        :fault | :past_fault => {
          at = ms(if step is :fault { time } else { time - 1200 })
          expect run_command("trigger b --reason {time} --at {at}").exit_code == 0
          faults.push("{time}")
        }
        :alarm => {
          loggers[2].process.type_text("FAULT {time}\n")
          faults.push("FAULT {time}")
        }
        :idle => {}
        :mishap(victim, mishap) => loggers[Int(victim)].suffer(mishap)
      }

      wait_until(time + 150)
      for edit logger in loggers {
        if not logger.is_frozen and not logger.has_ended() { logger.type_line() }
      }

      so_far = sealed()
      expect seen.all(incident => so_far.has(incident))
      seen = so_far
      time += 400
    }

    // One that froze with the right to seal would hold up the rest.
    wait(3s)
    for logger in loggers { logger.process.signal(:cont) }
    wait(2s)
    incidents = sealed()
    expect seen.all(incident => incidents.has(incident)) and names_in("triggers") == []
    reasons = incidents.flat_map(one => one.summary.triggers.map(fault => copy fault.reason))
    expect reasons.sorted() == faults.sorted()
    for incident in incidents {
      expect incident.summary.to - incident.summary.from <= 1500ms
      expect incident.holes_of("volts") == []
      for logger in loggers { expect_honest_about(incident, logger) }
    }
  })
}

type VitalStep = line | quiet | long_quiet | fault | stall | kill | terminate | end_input
type VitalSteps = List<VitalStep> where it.size <= 12

test "on any day, a vital logger's silences, ends and deaths are triggers, and its holes are true" (
  steps: VitalSteps,
) {
  set_time_limit(120s)
  with_settings("--before 1s --after 500ms --max-length 3s --grace 1s", () => {
    wait_until(2000)
    var volts = Logger { name: "volts", process: start_logger("volts --vital 1s") }

    // Each fault has the earliest and latest time that it may be dated. A count runs from `since`.
    var faults = List<(Text, Int, Int)>(), silences = List<(Int, Int)>(), since = 2000, time = 2000
    for step in steps + [:terminate] {
      time += if step is :long_quiet { 1200 } else { 300 }
      wait_until(time)
      is_silent = time > since + 1000
      if is_silent and not faults.has(("volts silent", since + 1000, since + 1010)) {
        faults.push(("volts silent", since + 1000, since + 1010))
      }

      if is_silent { silences.push((since + 1000, time)) }
      match step {
        :line => {
          volts.type_line()
          since = time
        }
        :quiet | :long_quiet => {}
        :fault => {
          trigger_for(time)
          faults.push(("", time, time))
        }
        :stall => {
          volts.suffer(:freeze)
          time += 900
          wait_until(time)
          volts.suffer(:thaw)
          if not is_silent { since = time }
        }
        :kill | :terminate | :end_input => {
          volts.suffer(Mishap.from_name(step.name) else panic("it's a mishap too"))
          if step is :kill { faults.push(("volts died", time - 500, time)) }
          if step is :end_input { faults.push(("volts ended", time, time)) }
          time += 300
          wait_until(time)
          volts.process = start_logger("volts --vital 1s")
          since = time
        }
      }
    }

    wait(100ms)
    volts.suffer(:terminate)
    expect volts.process.wait_for_exit(1s) is not none
    expect run_command("seal b").exit_code == 0 and names_in("triggers") == []
    raised = sealed_faults().flat_map(all => copy all).sorted()
    expect raised.size == faults.size
    for i, (reason, earliest, latest) in faults.sorted() {
      expect raised[i].0 == reason and earliest <= raised[i].1 <= latest
    }

    for incident in sealed() {
      expect_honest_about(incident, volts)
      for (cause, from, to) in incident.holes_of("volts") {
        if cause == "silent" { expect silences.any(((a, b)) => a <= from and to <= b + 10) }
      }

      for (from, to) in silences {
        for t in from + 20..to by 50 {
          expect incident.is_missing("volts", ms(t))
            or not incident.summary.from <= ms(t) < incident.summary.to
        }
      }
    }
  })
}

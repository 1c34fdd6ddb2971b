// Two loggers go through one incident while things fail, and it has to show exactly what was lost:
// every other line is in the timeline, and no other time is a hole.
//
// The fault at 3000 asks for 1000 to 3300, and its incident closes at 3500. That takes three rounds
// of saving and then the sealing. Taken in parts, every single error, kill and power cut in that is
// tried, and about a third of the faults around a set-back. Faults that last, or that come far
// apart, are only sampled. `stet test --thorough -v` gives the counts, under "Partly tested".
import sim
import server/scenarios { move_clock, run_command }
import ./inputs { Line, Logger }
import ./scenes {
  Sealed, ms, names_in, rounded_ms, saved_spans, sealed, start_logger, trigger_for, wait_until,
  with_settings,
}
import ./spans { Span }
import ./steps { simulate_in_parts, whole }

with scenarios

const window_start = 1000
const fault_time = 3000
const window_end = 3300

// Runs `scene` once the trigger is raised, and before either logger has seen it.
fn with_two_loggers(options: Str = "", scene: fn(edit List<Logger>)) {
  with_settings("--before 2s --after 300ms --max-length 2800ms --grace 1s", () => {
    var loggers = List<Logger>()
    for name in ["heat", "volts"] {
      loggers.push(Logger { name, process: start_logger("{name} {options}"), alive_at: fault_time })
    }

    wait_until(2500)
    for edit logger in loggers { logger.type_line() }
    wait_until(fault_time)
    for logger in loggers { logger.process.signal(:stop) }
    trigger_for(fault_time)
    for logger in loggers { logger.process.signal(:cont) }
    scene(edit loggers)
  })
}

// Types the other lines, and notes how long each logger lives.
fn go_through_incident(take loggers: List<Logger>) -> List<Logger> {
  for time in fault_time + 20..=3600 by 20 {
    wait_until(time)
    for edit logger in loggers {
      if not logger.has_ended() { logger.alive_at = time }
      if time is 3120 | 3280 { logger.type_line() }
    }
  }

  loggers
}

fn only_incident() -> Sealed {
  incidents = sealed()
  expect incidents.map(one => one.summary.triggers.map(fault => fault.at)) == [[ms(fault_time)]]
  expect names_in("triggers") == []
  incidents[0]
}

// Returns the incident, and the spans of each logger's pieces.
fn finish(loggers: [Logger]) -> (Sealed, List<List<Span>>) {
  wait_until(4200)
  saved = loggers.map(logger => saved_spans(logger.name))

  // Whoever is left has sealed it by now, since the dead get no grace period.
  if loggers.all(logger => logger.has_ended()) { expect run_command("seal b").exit_code == 0 }
  (only_incident(), saved)
}

// Checks that the logger has the lines in these spans, and that the rest of the window is holes.
fn Sealed.expect_history(self, logger: Logger, kept: [Span], cause: Str) {
  var holes = List<(Text, Int, Int)>(), next = ms(window_start)
  for span in kept + [Span { from: ms(window_end), to: ms(window_end) }] {
    hole_end = min(span.from, ms(window_end))
    if next < hole_end {
      holes.push((copy cause, rounded_ms(next), rounded_ms(hole_end)))
    }

    next = span.to
  }

  var lines = List<Text>()
  for Line { at, text } in logger.heard {
    if kept.any(span => span.from <= at < span.to) { lines.push("{logger.name} {text}") }
  }

  expect @samples.filter(sample => sample.starts_with(logger.name)) == lines
  expect @holes_of(logger.name) == holes
}

fn Sealed.expect_whole_history(self, logger: Logger) {
  @expect_history(logger, [Span { from: ms(window_start), to: ms(window_end) }], "")
}

fn expect_errors_cost_nothing(part_size: Int, only: [sim.FaultKind] = sim.FaultKind.all) {
  with_two_loggers((edit loggers) => {
    except = [sim.FaultKind.crash, :power_loss, :slow, :clock_jump]
    loggers = simulate_in_parts(part_size, only, except, () => go_through_incident(loggers))
    (incident, _) = finish(loggers)
    for logger in loggers {
      if not logger.has_ended() {
        incident.expect_whole_history(logger)
        continue
      }

      // It hands over all that it had read, whatever else fails.
      expect logger.process.stderr().contains("moment: \"standard input\"")
      end = incident.holes_of(logger.name).first()?.1 else window_end

      // Each further fault can make it try again, and so live for one round without listening.
      listened_until = logger.alive_at - 270 * (Sim.fault_count() - 1)
      expect min(listened_until, window_end) <= end <= logger.alive_at + 20
      incident.expect_history(logger, [Span { from: ms(window_start), to: ms(end) }], "dead")
    }
  })
}

test "an error at any step costs no history, unless a logger's own input fails" {
  set_time_limit(120s)
  expect_errors_cost_nothing(part_size: 80)
}

test "nor do errors that come far apart, or a disk that fills at any write and stays full" {
  set_time_limit(120s)
  if each(true, false) {
    expect_errors_cost_nothing(whole)
  } else {
    expect_errors_cost_nothing(whole, only: [:disk_full])
  }
}

test "a kill or a power cut costs the dead their last round, and the living nothing" {
  set_time_limit(120s)
  with_two_loggers((edit loggers) => {
    loggers = simulate_in_parts(
      each(400, whole),
      only: [:crash, :power_loss],
      () => go_through_incident(loggers),
    )
    (incident, saved) = finish(loggers)
    for i, logger in loggers {
      if not logger.has_ended() {
        incident.expect_whole_history(logger)
        continue
      }

      incident.expect_history(logger, saved[i], "dead")

      // It saves the past at once, and then every 250 ms plus the time that a round takes.
      if logger.alive_at > fault_time {
        safe_until = max(fault_time, logger.alive_at - 270)
        expect incident.holes_of(logger.name).all(((_, from, _)) => from >= safe_until)
      }
    }
  })
}

// The clock goes from 3200 back to 2500. The lines come in time that the first pass hadn't saved,
// then in time that it had, in time that it wrote off, and in new time.
fn go_through_set_back(take loggers: List<Logger>) -> List<Logger> {
  wait_until(3120)
  for edit logger in loggers { logger.type_line() }
  wait_until(3200)
  move_clock(-700ms)
  for edit logger in loggers { logger.alive_at = 2500 }
  for time in 2520..=3600 by 20 {
    wait_until(time)
    for edit logger in loggers {
      if not logger.has_ended() { logger.alive_at = time }
      if time is 2600 | 3100 | 3280 { logger.type_line() }
    }
  }

  loggers
}

fn expect_honest_set_back(part_size: Int) {
  with_two_loggers((edit loggers) => {
    loggers =
      simulate_in_parts(part_size, except: [:slow, :clock_jump], () => go_through_set_back(loggers))
    wait_until(4200)
    expect run_command("seal b").exit_code == 0
    incident = only_incident()
    for logger in loggers {
      // The simulator follows a failed sync with a power cut, which it doesn't count as a fault. If
      // that comes before the scene's end, the logger may not have had its next round to try again.
      was_cut_off = Sim.disk_error_count() > 0 and logger.alive_at < 3600
      saved_by = ms(logger.alive_at - if was_cut_off { 2 * 270 } else { 270 })
      for i, Line { at, text } in logger.heard {
        count = incident.samples.count(sample => sample == "{logger.name} {text}")

        // If a logger dies with one of these unsaved, its first pass may leave no room for a hole.
        // Saving takes one round, unless another fault has filled the disk.
        may_be_unsaved = saved_by < at or Sim.fault_count() > 1
        if i is 2 | 3 and logger.has_ended() and may_be_unsaved and count == 0 { continue }
        expect count == if incident.is_missing(logger.name, at) { 0 } else { 1 }
      }

      // The living lose no more than what they hadn't saved by their last look at the old clock.
      if logger.has_ended() { continue }
      expect incident.holes_of(logger.name) is [("clock_changed", from, to)]
        and 3120 <= to <= 3200
        and (from >= fault_time or (from == window_start and Sim.fault_count() > 0))
    }
  })
}

test "whatever fails as the clock is set back, each line is in the timeline once, or in a hole" {
  set_time_limit(120s)
  expect_honest_set_back(part_size: 200)
}

test "the same holds of faults that last through a set-back, or come on both sides of it" {
  set_time_limit(120s)
  expect_honest_set_back(whole)
}

test "wherever one logger freezes, the other loses nothing, and a sealed incident stays as it is" {
  set_time_limit(120s)
  with_two_loggers("--history 2500ms", (edit loggers) => {
    victim = each(0, 1)
    frozen = copy loggers[victim]

    // It freezes after this many milliseconds in which either logger did file work.
    freeze_after = each(1..=60)
    var worked = 0
    for time in fault_time + 4..=3600 {
      operations = sim.file_operations()
      wait_until(time)
      if time is 3120 | 3280 {
        for edit logger in loggers { logger.type_line() }
      }

      if sim.file_operations() == operations { continue }
      worked += 1
      if worked == freeze_after { frozen.process.signal(:stop) }
    }

    expect worked < 60  // So no step was left out.
    if worked < freeze_after { return }

    // It's sealed after the grace period, unless the frozen logger has the right to seal.
    saved = saved_spans(frozen.name)
    wait_until(4900)
    seen = sealed()
    if saved.all(span => span.to < ms(3500)) { expect seen.size == 1 }

    // By now, the other logger has forgotten whatever it didn't save.
    wait_until(6000)
    frozen.process.signal(each(:cont, :kill))
    wait_until(6600)
    incident = only_incident()
    expect seen.all(one => one == incident)
    incident.expect_whole_history(loggers[1 - victim])
    incident.expect_history(loggers[victim], saved, "late")
  })
}

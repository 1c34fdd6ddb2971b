// A logger has more alarms to raise, or more old triggers to answer and seal, than its disk keeps
// up with. Its lines have to be saved all the same.
import server/scenarios { HostProcess, run_command, set_disk_fault, wait }
import ./scenes { Sealed, ms, names_in, sealed, start_logger, wait_until, with_settings }

with scenarios

// Gives each logger a line every 100 ms for that long, and returns the lines.
fn feed(loggers: [HostProcess], time: Duration, word: Str) -> List<Text> {
  var lines = List<Text>()
  end = Clock.now() + time
  while Clock.now() < end {
    line = "{word} {Clock.now()}"
    for logger in loggers { logger.type_text("{line}\n") }
    lines.push(line)
    wait(100ms)
  }

  lines
}

fn expect_lines(incidents: [Sealed], logger: Str, lines: [Text]) {
  saved = Set.of(incidents.flat_map(incident => copy incident.samples))
  expect lines.count(line => not saved.has("{logger} {line}")) == 0
}

test "on a slow disk, a lasting fault keeps its start" {
  set_time_limit(120s)
  with_settings("", () => {
    volts = start_logger("volts --trigger-on FAULT")
    wait_until(6000)
    set_disk_fault(:slow(60ms))
    lines = feed([volts], 80s, "FAULT")
    volts.close_input()
    expect volts.wait_for_exit(1m) == 0
    expect_lines(sealed(), "volts", lines)
  })
}

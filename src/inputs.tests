// Helpers that give loggers their lines, and look for those in an incident.
import server/scenarios { HostProcess }
import ./scenes { Sealed, ms, wait_until }

// A line that was typed. No two of a logger's have the same text.
pub data Line { at: Moment, text: Text }

// A logger, and what a test knows of it. `alive_at` is when it was last seen running.
pub data Logger {
  name: Text,
  process: HostProcess,
  heard: List<Line> = [],
  is_frozen: Bool = false,
  alive_at: Int = 0,
}

pub fn Logger.has_ended(self) -> Bool { @process.exit_code() is not none }

// Each line's text is its position.
pub fn Logger.type_line(edit self) {
  text = "{@heard.size}"
  @process.type_text("{text}\n")
  @heard.push(Line { at: Clock.now(), text })
}

pub fn now_ms() -> Int { (Clock.now() - ms(0)).ms() }

// Gives each logger a line at `from`, and then after each `pause`, as far as `to`. Returns them.
pub fn feed(
  loggers: [HostProcess],
  from: Int,
  to: Int,
  pause: Int = 200,
  word: Str = "fine",
) -> List<Line> {
  var lines = List<Line>(), next = from
  while next <= to {
    wait_until(next)
    line = Line { at: Clock.now(), text: "{word} {Clock.now()}" }
    for logger in loggers { logger.type_text("{line.text}\n") }
    lines.push(line)
    next = now_ms() + pause
  }

  lines
}

// Checks that each line in the window is in the timeline once or else in a hole, and that the
// timeline has none from outside it.
pub fn expect_honest_about(incident: Sealed, logger: Logger) {
  for Line { at, text } in logger.heard {
    is_in_window = incident.summary.from <= at < incident.summary.to
    expect incident.samples.count(sample => sample == "{logger.name} {text}")
      == if is_in_window and not incident.is_missing(logger.name, at) { 1 } else { 0 }
  }
}

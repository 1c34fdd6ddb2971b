// Helpers for the tests that run the real main on a simulated machine.
import io
import json
import sim
import time
import server/scenarios {
  CommandResult, HostProcess, main_host, read_file, run_command, start_command, wait,
}
import ./main
import ./report { Summary }
import ./spans { Span }

// The simulated clock starts just after 09:00 on 2027-03-01. Returns that many milliseconds later.
pub fn ms(count: Int) -> Moment { Moment.from_ms(1_803_891_600_000 + count) }

pub fn wait_until(count: Int) { wait(ms(count) - Clock.now()) }

// The fakes add no delays here, so that tests can say where a hole begins and ends.
pub fn with_bench(scene: fn()) {
  with_settings("--before 2s --after 1s --max-length 6s --grace 2s", scene)
}

pub fn with_settings(settings: Str, scene: fn()) {
  sim.set_max_delay(0ms)
  scenarios.run(main.main, autostart: false, () => {
    expect run_command("init b {settings}") == CommandResult {}
    scene()
  })
}

pub fn start_logger(arguments: Str) -> HostProcess { start_command("log b {arguments}") }

// Waits until that time, and reports a fault.
pub fn trigger_at(count: Int) {
  wait_until(count)
  trigger_for(count)
}

pub fn trigger_for(count: Int) {
  expect run_command("trigger b --at {ms(count)}") == CommandResult {}
}

// Does this as another program on the bench's machine.
pub fn outside<T: Owned>(action: fn() -> T fails io.Error) -> T {
  main_host().run_function(() => action() catch e { panic("{e}") })
}

pub fn names_in(folder: Str) -> List<Text> {
  top: Path = "b"
  outside(() => io.list_names(top.inside(folder) else panic("it's a plain path")))
}

// Lists the logger's folder, but for the mark of its first run, which is always there.
pub fn logger_files(logger: Str) -> List<Text> {
  names_in("loggers/{logger}").filter(name => not name.starts_with(".first_run_"))
}

pub data Hole { logger: Text, cause: Text, span: Span }

// A sealed incident as its files give it. Each sample is "logger text", and `stamps` has their
// times, in the same order.
pub data Sealed { summary: Summary, samples: List<Text>, stamps: List<Moment>, holes: List<Hole> }

// Returns each hole's logger, cause, start and end, rounded so that a test can spell them out.
pub fn Sealed.holes_in_ms(self) -> List<(Text, Text, Int, Int)> {
  @holes.map(
    hole => (
      copy hole.logger,
      copy hole.cause,
      rounded_ms(hole.span.from),
      rounded_ms(hole.span.to),
    )
  )
}

// The same, for one logger.
pub fn Sealed.holes_of(self, logger: Str) -> List<(Text, Int, Int)> {
  @holes_in_ms()
    .filter(hole => hole.0 == logger)
    .map(((_, cause, from, to)) => (copy cause, from, to))
}

pub fn Sealed.is_missing(self, logger: Str, at: Moment) -> Bool {
  @holes.any(hole => hole.logger == logger and hole.span.from <= at < hole.span.to)
}

pub fn sealed() -> List<Sealed> {
  names_in("incidents").filter(name => not name.starts_with(".")).map(name => Sealed {
    summary: json.decode<Summary>(incident_file(name, "incident.json")) catch e { panic("{e}") },
    samples: rows(name, "timeline.tsv").map(row => "{row[1]} {row[3]}"),
    stamps: rows(name, "timeline.tsv").map(row => to_moment(row[0])),
    holes: rows(name, "holes.tsv").map(row => Hole {
      logger: row[0],
      cause: row[4],
      span: Span { from: to_moment(row[1]), to: to_moment(row[2]) },
    }),
  })
}

// Returns the reason and the time of each sealed incident's triggers.
pub fn sealed_faults() -> List<List<(Text, Int)>> {
  sealed().map(one => one.summary.triggers.map(fault => (copy fault.reason, rounded_ms(fault.at))))
}

pub fn incident_file(incident: Str, file: Str) -> Text {
  read_file("b/incidents/{incident}/{file}") else panic("{incident} has no {file}")
}

fn rows(incident: Str, file: Str) -> List<List<Text>> {
  incident_file(incident, file).lines()[1..].map(line => line.split('\t').map(cell => copy cell))
}

// Rounds to the nearest 10 ms, since each simulated sync takes a moment.
pub fn rounded_ms(moment: Moment) -> Int { (moment - ms(0) + 5ms).round_down(10ms).ms() }

fn to_moment(stamp: Str) -> Moment { time.parse(stamp) else panic("{stamp} isn't a time") }

pub fn type_at(count: Int, logger: HostProcess, line: Str) {
  wait_until(count)
  logger.type_text("{line}\n")
}

// Returns the spans of the logger's pieces in order, as the names in its folder give them.
pub fn saved_spans(logger: Str) -> List<Span> {
  names_in("loggers/{logger}").filter(name => not name.starts_with(".")).map(name => {
    times = name.split('_')
      .map(micros => Moment.epoch() + 1us * (micros.to_int() else panic("it's a span")))
    Span { from: times[0], to: times[1] }
  })
}

pub fn saved_until(logger: Str) -> Moment {
  saved_spans(logger).map(span => span.to).max() else panic("it has saved")
}

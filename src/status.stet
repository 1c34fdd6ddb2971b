// A look at a bench, for people. It changes nothing.
import ./archive
import ./bench { Bench }
import ./incidents
import ./policy { Policy }
import ./retirement
import ./roster
import ./triggers

pub fn describe(bench: Bench) -> Text {
  Policy { before, after, max_length, grace } = bench.policy
  var text = "before {before}, after {after}, max length {max_length}, grace {grace}\n"
  for logger in roster.names(bench) {
    if roster.is_running(bench, logger) {
      text.add("logger {logger}: running\n")
    } else if retirement.retired_at(bench, logger) is none {
      text.add("logger {logger}: not running\n")
    }
  }

  for name in archive.names(bench) {
    summary = archive.read_summary(bench, name)
    counts = [
      summary.triggers.size.with_noun("trigger", "triggers"),
      summary.loggers.sum(logger => logger.samples).with_noun("sample", "samples"),
      summary.loggers.sum(logger => logger.holes).with_noun("hole", "holes"),
    ]
    text.add("sealed {name}: {counts.join(", ")}\n")
  }

  waiting = triggers.pending(bench).map(trigger => trigger.at) + triggers.arrived(bench)
  for incident in incidents.group(waiting, bench.policy) {
    count = incident.triggers.size.with_noun("trigger", "triggers")
    text.add("open {incident.window.from} to {incident.window.to}: {count}\n")
  }

  text
}

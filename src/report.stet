// The files of a sealed incident.
import json { Json }
import time
import ./holes { Hole }
import ./pieces { Contribution }
import ./spans { Span }
import ./timeline { Row }

pub const summary_file = "incident.json"

pub data Summary { from: Moment, to: Moment, triggers: List<Fault>, loggers: List<Coverage> }
pub data Fault { id: Text, at: Moment, reason: Text }
pub data Coverage { name: Text, samples: Size, holes: Size }
pub Summary is Json { is_saved = true }

pub data File { name: Text, contents: List<u8> }

pub fn build(window: Span, faults: [Fault], contributions: [Contribution]) -> List<File> {
  rows = timeline.merge(window, contributions)
  var hole_lines = "logger\tfrom\tto\tseconds\tcause\n", loggers = List<Coverage>()
  for Contribution { logger, pieces, absence } in contributions {
    missing = holes.find(window, pieces, absence)
    for hole in missing { hole_lines.add(hole_line(logger, hole)) }
    loggers.push(Coverage {
      name: logger,
      samples: rows.count(row => row.logger == logger),
      holes: missing.size,
    })
  }

  summary = Summary { from: window.from, to: window.to, triggers: faults, loggers }
  [
    File { name: "timeline.tsv", contents: timeline_text(rows).into_bytes() },
    File { name: "holes.tsv", contents: hole_lines.into_bytes() },
    File { name: summary_file, contents: concat([json.pretty(json.encode(summary)), "\n"]) },
  ]
}

// Always has six places, so that the lines sort as text.
fn stamp(moment: Moment) -> Text { time.Timestamp.of(moment).format_fixed(6) }

fn hole_line(logger: Str, hole: Hole) -> Text {
  micros = hole.span.length().micros()
  seconds = "{micros / 1_000_000}.{(micros % 1_000_000).zero_pad(6)}"
  "{logger}\t{stamp(hole.span.from)}\t{stamp(hole.span.to)}\t{seconds}\t{hole.cause.name}\n"
}

fn timeline_text(rows: [Row]) -> Text {
  var text = "time\tlogger\tline\ttext\n"
  for row in rows {
    text.add("{stamp(row.at)}\t{row.logger}\t{row.number}\t")
    add_escaped(edit text, row.text)
    text.push('\n')
  }

  text
}

// Keeps a sample in its own column and safe to print, without losing a byte of it.
fn add_escaped(edit text: Text, line: [u8]) {
  var at = 0
  while at < line.size {
    if line.decode_char(at) is some((char, size))
        and not char.is_unsafe_to_print()
        and char != '\\' {
      text.push_char(char)
      at += size
    } else {
      text.add("\\x{Int(line[at]).hex(2)}")
      at += 1
    }
  }
}

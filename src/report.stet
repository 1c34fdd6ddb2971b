// The files of a sealed incident.
import json { Json }
import time
import ./findings { Findings, LoggerHoles, are_sound }
import ./holes { Hole }
import ./pieces { Contribution }
import ./spans { Span }
import ./timeline { Row }

pub const summary_file = "incident.json"

pub data Summary { from: Moment, to: Moment, triggers: List<Fault>, loggers: List<Coverage> }
pub data Fault { id: Text, at: Moment, reason: Text }
pub data Coverage { name: Text, samples: Size, holes: Size }
pub Summary is Json { is_saved = true }

pub data File { name: Text, contents: List<u8> }

pub fn build(window: Span, faults: [Fault], contributions: [Contribution]) -> List<File> {
  proved require are_sound(contributions)

  // All three files are written from the same findings, so what's proved of those holds across
  // them.
  claim if findings.gather(window, contributions) returns shown {
    result is [timeline_file, holes_file, json_file]
      and timeline_file.name == "timeline.tsv"
      and timeline_file.contents == timeline_text(shown.rows).bytes
      and holes_file.name == "holes.tsv"
      and holes_file.contents == holes_text(shown.loggers).bytes
      and json_file.name == "incident.json"
      and json_file.contents == summary_text(summarize(window, faults, shown)).bytes
  }

  found = findings.gather(window, contributions)
  [
    File { name: "timeline.tsv", contents: timeline_text(found.rows).into_bytes() },
    File { name: "holes.tsv", contents: holes_text(found.loggers).into_bytes() },
    File {
      name: summary_file,
      contents: summary_text(summarize(window, faults, found)).into_bytes(),
    },
  ]
}

fn summarize(window: Span, faults: [Fault], found: Findings) -> Summary {
  claim result.from == window.from and result.to == window.to and result.triggers == faults
  claim result.loggers.size == found.loggers.size
  claim every i, logger in found.loggers {
    result.loggers[i].name == logger.name
      and result.loggers[i].samples == found.rows.count(row => row.logger == logger.name)
      and result.loggers[i].holes == logger.holes.size
  }

  loggers = found.loggers.map(logger => Coverage {
    name: logger.name,
    samples: found.rows.count(row => row.logger == logger.name),
    holes: logger.holes.size,
  })

  Summary { from: window.from, to: window.to, triggers: faults, loggers }
}

fn summary_text(summary: Summary) -> Text { "{json.pretty(json.encode(summary))}\n" }

// Always has six places, so that the lines sort as text.
fn stamp(moment: Moment) -> Text { time.Timestamp.of(moment).format_fixed(6) }

fn hole_line(logger: Str, hole: Hole) -> Text {
  micros = hole.span.length().micros()
  seconds = "{micros / 1_000_000}.{(micros % 1_000_000).zero_pad(6)}"
  "{logger}\t{stamp(hole.span.from)}\t{stamp(hole.span.to)}\t{seconds}\t{hole.cause.name}\n"
}

fn holes_text(loggers: [LoggerHoles]) -> Text {
  var text = "logger\tfrom\tto\tseconds\tcause\n"
  for logger in loggers {
    for hole in logger.holes { text.add(hole_line(logger.name, hole)) }
  }

  text
}

fn timeline_text(rows: [Row]) -> Text {
  var text = "time\tlogger\tline\ttext\n"
  for row in rows {
    text.add("{stamp(row.at)}\t{row.logger}\t{row.number}\t")
    add_escaped(edit text, row.text)
    text.push('\n')
  }

  text
}

// Keeps a sample in its own column and safe to print, without losing a byte of it.
fn add_escaped(edit text: Text, line: [u8]) {
  var at = 0
  while at < line.size {
    if line.decode_char(at) is some((char, size))
        and not char.is_unsafe_to_print()
        and char != '\\' {
      text.push_char(char)
      at += size
    } else {
      text.add("\\x{Int(line[at]).hex(2)}")
      at += 1
    }
  }
}

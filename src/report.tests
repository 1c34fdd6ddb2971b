import ./helpers { Second, at, span }
import ./pieces { Cause, Piece, Sample }

test "the files give the timeline, the holes and each logger's coverage" {
  heard = Span { from: at(10), to: at(12) + 250us }
  samples: List<Sample> = [Sample { at: at(11) + 5us, number: 7, text: "3.7 V" }]
  files = build(
    span(10, 14),
    [Fault { id: "hot.1", at: at(13), reason: "too hot" }],
    [
      Contribution { logger: "heat", pieces: [], absence: :late },
      Contribution {
        logger: "volts",
        pieces: [Piece { span: heard, content: :recorded(samples) }],
        absence: :dead,
      },
    ],
  )
  expect files.map(file => copy file.name) == ["timeline.tsv", "holes.tsv", "incident.json"]
  expect files[0].contents.utf8_lossy().lines()
    == ["time\tlogger\tline\ttext", "1970-01-01T00:00:11.000005Z\tvolts\t7\t3.7 V"]
  expect files[1].contents.utf8_lossy().lines() == [
    "logger\tfrom\tto\tseconds\tcause",
    "heat\t1970-01-01T00:00:10.000000Z\t1970-01-01T00:00:14.000000Z\t4.000000\tlate",
    "volts\t1970-01-01T00:00:12.000250Z\t1970-01-01T00:00:14.000000Z\t1.999750\tdead",
  ]
  expect json.decode<Summary>(files[2].contents).loggers == [
    Coverage { name: "heat", samples: 0, holes: 1 },
    Coverage { name: "volts", samples: 1, holes: 1 },
  ]
}

// A piece that's lost for a cause, or else has one sample in each of its seconds.
data Drawn { logger: Instrument, from: Second, to: Second, cause: Cause? }
type Instrument = heat | volts

fn Drawn.piece(self) -> Piece {
  samples = List.filled_by(max(@to - @from, 0), i => Sample {
    at: at(@from + i),
    number: @from + i,
    text: "x",
  })

  Piece {
    span: span(@from, @to),
    content: if @cause is some(cause) { :lost(cause) } else { :recorded(samples) },
  }
}

fn cells(file: File) -> List<List<Text>> {
  file.contents.utf8_lossy().lines()[1..].map(line => line.split('\t').map(cell => copy cell))
}

fn second_of(stamp: Str) -> Int {
  (time.parse(stamp) else panic("{stamp} isn't a time")).seconds()
}

test "in the files, each logger's every second has one sample or is in one hole" (
  drawn: List<Drawn>,
) {
  files = build(span(5, 35), [], Instrument.all.map(logger => Contribution {
    logger: logger.name,
    pieces: drawn.filter(one => one.logger == logger).map(one => one.piece()),
    absence: :dead,
  }))

  var samples = List<(Int, Text, Text)>(), missing = List<(Text, Int, Text)>()
  for second in 5..35 {
    for logger in Instrument.all {
      over = drawn.filter(one => one.logger == logger and one.from <= second < one.to)
      if over.any(one => one.cause is none) {
        samples.push((second, logger.name, "{second}"))
      } else {
        missing.push((logger.name, second, (over.last()?.cause else Cause.dead).name))
      }
    }
  }

  expect cells(files[0]).map(row => (second_of(row[0]), copy row[1], copy row[2])) == samples
  var listed = List<(Text, Int, Text)>()
  for row in cells(files[1]) {
    (from, to) = (second_of(row[1]), second_of(row[2]))
    expect row[3] == "{to - from}.000000"
    for second in from..to { listed.push((row[0], second, row[4])) }
  }

  expect listed == missing.sorted()
}

// Sealing reads the summary back, so one that didn't parse would hold up every later incident.
test "a summary reads back, however odd its times and text" (window: Span, fault: Fault) {
  summary = json.decode<Summary>(build(window, [fault], [])[2].contents)
  expect summary.triggers.map(saved => copy saved.id) == [fault.id]
}

fn escaped(line: [u8]) -> Text {
  var text = ""
  add_escaped(edit text, line)
  text
}

expect escaped(concat(["41 °C\t\\\r", [0x1b, 0xff]])) == `41 °C\x09\x5c\x0d\x1b\xff`

test "any line can be recovered from its column" (line: List<u8>) {
  text = escaped(line)
  expect not text.has('\t') and not text.has('\n')
  var recovered = List<u8>()
  for i, part in text.split('\\').list() {
    if i > 0 {
      recovered.push(u8(part[1..3].parse_digits(16) else panic("not hex")))
    }

    recovered.extend(part.bytes[if i > 0 { 3 } else { 0 }..])
  }

  expect recovered == line
}

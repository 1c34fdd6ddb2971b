// Whole incidents, with several loggers at once. A fault at 5000 asks for 3000 to 6000, and its
// incident closes at 8000.
import bytes { Bytes }
import server/scenarios { read_file_bytes, remove_file, run_command, wait, write_file }
import ./pieces { Content }
import ./spans { Span }
import ./scenes {
  incident_file, logger_files, ms, names_in, rounded_ms, saved_until, sealed, start_logger,
  trigger_at, trigger_for, type_at, wait_until, with_bench,
}

with scenarios

test "overlapping triggers make one incident, with everyone's samples in order" {
  with_bench(() => {
    volts = start_logger("volts")
    heat = start_logger("heat")
    type_at(2900, volts, "too early")
    type_at(3500, volts, "3.7")
    type_at(4000, heat, "41")
    trigger_at(5000)
    type_at(6500, volts, "3.1")
    trigger_at(7900)
    type_at(8500, heat, "58")
    type_at(9000, heat, "too late")
    wait_until(9600)
    [incident] = sealed() else panic("there should be one incident")
    expect (incident.summary.from, incident.summary.to) == (ms(3000), ms(8900))
    expect incident.summary.triggers.map(fault => fault.at) == [ms(5000), ms(7900)]
    expect incident.samples == ["volts 3.7", "heat 41", "volts 3.1", "heat 58"]
    expect incident.holes == []
    expect names_in("incidents") == ["2027-03-01T09-00-05.000Z"] and names_in("triggers") == []
    expect (volts.stderr() + heat.stderr()).count("sealed") == 1
  })
}

test "a trigger past the limit gets a whole incident of its own" {
  with_bench(() => {
    volts = start_logger("volts")
    trigger_at(5000)
    trigger_at(7000)
    type_at(7500, volts, "in both")
    trigger_at(8500)
    wait_until(12_000)
    expect sealed().map(one => (one.summary.from, one.summary.to))
      == [(ms(3000), ms(8000)), (ms(6500), ms(9500))]
    expect sealed().all(one => one.samples == ["volts in both"] and one.holes == [])
  })
}

test "a dead logger keeps what it had saved, and the rest is missing" {
  with_bench(() => {
    _ = start_logger("volts")
    heat = start_logger("heat")
    gone = start_logger("gone")
    type_at(4000, heat, "41")
    gone.signal(:kill)
    trigger_at(5000)
    wait_until(5100)
    heat.signal(:kill)
    end = saved_until("heat")
    expect ms(5000) <= end <= ms(5100)
    wait_until(8400)  // Nobody waits for the dead.
    [incident] = sealed() else panic("there should be one incident")
    expect incident.samples == ["heat 41"]
    expect incident.holes_in_ms()
      == [("gone", "dead", 3000, 6000), ("heat", "dead", rounded_ms(end), 6000)]
  })
}

test "history that has rolled away is missing" {
  with_bench(() => {
    volts = start_logger("volts --history 1s")
    type_at(3900, volts, "forgotten")
    type_at(4100, volts, "kept")
    trigger_at(5000)
    wait_until(8400)
    expect sealed()[0].samples == ["volts kept"]
    expect sealed()[0].holes_in_ms() == [("volts", "expired", 3000, 4000)]
  })
}

test "a restarted logger adds to its earlier run's pieces" {
  with_bench(() => {
    first = start_logger("volts")
    type_at(4000, first, "first run")
    wait_until(4500)
    first.signal(:term)
    trigger_at(5000)
    wait_until(5500)
    type_at(5700, start_logger("volts"), "second run")
    wait_until(8400)
    expect sealed()[0].samples == ["volts first run", "volts second run"]
    expect sealed()[0].holes_in_ms() == [("volts", "dead", 4500, 5500)]
  })
}

test "a restart hides no death, and time before the first run is still `not_started`" {
  with_bench(() => {
    for (start, end) in [(3500, 3800), (4000, 4200)] {
      wait_until(start)
      run = start_logger("volts")
      wait_until(end)
      run.signal(:kill)
    }

    // An older version left no mark of the first run.
    is_marked = each(true, false)
    if not is_marked {
      remove_file("b/loggers/volts/{names_in("loggers/volts")[0]}")
    }

    wait_until(4500)
    _ = start_logger("volts")
    trigger_at(5000)
    wait_until(8400)
    expect sealed()[0].holes_in_ms()
      == if is_marked {
        [("volts", "not_started", 3000, 3500), ("volts", "dead", 3500, 4500)]
      } else {
        [("volts", "dead", 3000, 4500)]
      }
  })
}

test "a trigger about a sealed time makes a new incident, and leaves the old one alone" {
  with_bench(() => {
    type_at(4000, start_logger("volts"), "3.7")
    trigger_at(5000)
    wait_until(20_000)
    name = "2027-03-01T09-00-05.000Z"
    files = ["incident.json", "timeline.tsv", "holes.tsv"]
    before = files.map(file => incident_file(name, file))
    trigger_for(5000)
    wait(1s)
    expect names_in("incidents") == [name, "{name}_2"]
    expect files.map(file => incident_file(name, file)) == before
    expect sealed()[1].samples == ["volts 3.7"]
  })
}

test "any file is a trigger, and its name can be used again" {
  with_bench(() => {
    _ = start_logger("volts")
    for (time, reason) in [(5000, "smoke\n"), (5500, "")] {
      wait_until(time)
      write_file("b/triggers/alarm", reason)
    }

    wait_until(9000)
    expect sealed().map(one => one.summary.triggers.map(fault => copy fault.reason))
      == [["smoke", ""]]
  })
}

test "a corrupt piece is a hole" {
  with_bench(() => {
    _ = start_logger("volts")
    trigger_at(5000)
    wait_until(5100)
    write_file("b/loggers/volts/{logger_files("volts")[0]}", "junk")
    wait_until(8400)
    expect sealed()[0].holes_in_ms() == [("volts", "damaged", 3000, 5000)]
  })
}

// A piece's layout without its rule, for forging one.
data LoosePiece { span: Span, content: Content }
LoosePiece is Bytes

test "a piece with a sample outside its span is damaged, and puts no sample in a hole" {
  with_bench(() => {
    volts = start_logger("volts")
    type_at(4000, volts, "3.7")
    wait_until(4500)
    volts.signal(:term)
    wait_until(4600)
    path = "b/loggers/volts/{logger_files("volts")[0]}"
    saved = read_file_bytes(path) else panic("it was just listed")
    var piece = bytes.try_decode<LoosePiece>(saved) else panic("it's a piece")
    is_forged = each(false, true)
    if is_forged and edit piece.content is :recorded(samples) { samples[0].at += 1s }
    write_file(path, bytes.encode(piece))

    trigger_at(5000)
    expect run_command("seal b").exit_code == 0
    expect (sealed()[0].samples, sealed()[0].holes_in_ms())
      == if is_forged {
        ([], [("volts", "damaged", 3000, 4500), ("volts", "dead", 4500, 6000)])
      } else {
        (["volts 3.7"], [("volts", "dead", 4500, 6000)])
      }
  })
}

test "the last logger to finish seals what's open" {
  with_bench(() => {
    volts = start_logger("volts")
    trigger_at(5000)
    type_at(5400, volts, "3.1")
    wait_until(5500)
    volts.close_input()
    expect volts.wait_for_exit(3s) == 0
    expect sealed()[0].samples == ["volts 3.1"]
      and sealed()[0].holes_in_ms() == [("volts", "dead", 5500, 6000)]
  })
}

test "`seal` finishes an incident whose loggers all died, and doesn't wait for the far future" {
  with_bench(() => {
    volts = start_logger("volts")
    trigger_at(5000)
    expect run_command("trigger b --at 2399-12-31T23:59:59Z").exit_code == 0
    wait(100ms)
    volts.signal(:kill)
    expect run_command("seal b").exit_code == 0
    expect run_command("status b").stdout.lines()[1..] == [
      "logger volts: not running",
      "sealed 2027-03-01T09-00-05.000Z: 1 trigger, 0 samples, 1 hole",
      "open 2399-12-31T23:59:57.000Z to 2400-01-01T00:00:00.000Z: 1 trigger",
    ]
  })
}

test "pieces are removed once nothing can want them" {
  with_bench(() => {
    _ = start_logger("volts")
    heat = start_logger("heat")
    trigger_at(5000)
    wait(100ms)
    heat.signal(:kill)
    wait_until(11_000)
    expect sealed().size == 1
    expect logger_files("volts") == [] and logger_files("heat") == []
  })
}

test "a logger that ended just before the trigger still has its say" {
  with_bench(() => {
    _ = start_logger("heat")
    volts = start_logger("volts")
    type_at(3900, volts, "0.0")
    wait_until(4000)
    volts.close_input()
    trigger_at(5000)
    wait_until(8400)
    expect sealed()[0].samples == ["volts 0.0"]
      and sealed()[0].holes_in_ms() == [("volts", "dead", 4000, 6000)]
  })
}

test "loggers raise their own triggers, and one just before closing still widens the incident" {
  with_bench(() => {
    volts = start_logger("volts --trigger-on LOW")
    heat = start_logger("heat --trigger-on HOT --trigger-on SMOKE")
    type_at(4000, volts, "HOT means nothing here")
    type_at(5000, volts, "2.4 LOW")
    wait(20ms)
    expect names_in("triggers").size == 1
    type_at(7995, heat, "SMOKE")
    wait_until(9600)
    [incident] = sealed() else panic("there should be one incident")
    expect incident.summary.triggers.map(fault => "{fault.id.cut('.').0}: {fault.reason}")
      == ["volts: 2.4 LOW", "heat: SMOKE"]
    expect incident.samples == ["volts HOT means nothing here", "volts 2.4 LOW", "heat SMOKE"]
    expect incident.holes == []
  })
}

test "a logger's very last line can be the alarm" {
  with_bench(() => {
    wait_until(5000)
    expect run_command("log b volts --trigger-on LOW", input: "3.7\n0.0 LOW").exit_code == 0
    expect sealed()[0].samples == ["volts 3.7", "volts 0.0 LOW (cut short)"]
    expect sealed()[0].holes_in_ms()
      == [("volts", "not_started", 3000, 5000), ("volts", "dead", 5000, 6000)]
  })
}

test "a huge trigger file is a trigger like any other, and only its start is the reason" {
  with_bench(() => {
    wait_until(5000)
    size = each(65_536, 65_537, 1_000_000)
    write_file("b/triggers/dump", "x".repeat(size))
    expect run_command("seal b").exit_code == 0
    expect sealed()[0].summary.triggers[0].reason
      == "x".repeat(65_536) + if size > 65_536 { " (cut short)" } else { "" }
  })
}

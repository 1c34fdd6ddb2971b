// A logger has more alarms to raise, or more old triggers to answer and seal, than its disk keeps
// up with. Its lines have to be saved all the same.
import server/scenarios { HostProcess, run_command, set_disk_fault, wait, wait_for, write_file }
import ./inputs { Line, feed, now_ms }
import ./scenes { Sealed, names_in, sealed, start_logger, wait_until, with_settings }

with scenarios

// Spends that long giving each logger ten lines a second.
fn feed_for(loggers: [HostProcess], time: Duration, word: Str) -> List<Line> {
  lines = feed(loggers, now_ms(), now_ms() + time.ms() - 1, 100, word)
  wait(100ms)
  lines
}

fn expect_lines(incidents: [Sealed], logger: Str, lines: [Line]) {
  saved = Set.of(incidents.flat_map(incident => copy incident.samples))
  expect lines.count(line => not saved.has("{logger} {line.text}")) == 0
}

test "on a slow disk, a lasting fault keeps its start" {
  set_time_limit(120s)
  with_settings("", () => {
    volts = start_logger("volts --trigger-on FAULT")
    wait_until(6000)
    set_disk_fault(:slow(60ms))
    lines = feed_for([volts], 80s, "FAULT")
    volts.close_input()
    expect volts.wait_for_exit(1m) == 0
    expect_lines(sealed(), "volts", lines)
  })
}

// Returns the time and the text of each of volts' lines that isn't part of the alarm before it.
fn alarms_in(incidents: [Sealed], hold_off: Duration) -> List<(Moment, Text)> {
  var heard = Set<(Moment, Text)>(), alarms = List<(Moment, Text)>()
  for incident in incidents {
    for i, sample in incident.samples {
      if sample.strip_prefix("volts ") is some(line) { heard.add((incident.stamps[i], copy line)) }
    }
  }

  for (at, line) in heard.keys().sorted() {
    if alarms.last() is some((latest, _)) and at < latest + hold_off { continue }
    alarms.push((at, copy line))
  }

  alarms
}

type SyncTime = Int where 0 <= it <= 120  // in milliseconds
type Seconds = Int where 1 <= it <= 15

test "however slow the syncs and however long the fault, no logger loses a line or an alarm" (
  sync_time: SyncTime,
  length: Seconds,
  is_vital: Bool,
  is_stopped: Bool,
) {
  set_time_limit(120s)
  with_settings("--before 1s --after 500ms --max-length 8s", () => {
    heat = start_logger("heat --history 5s")
    wait_until(2000)
    vital = if is_vital { "--vital 1s" } else { "" }
    volts = start_logger("volts --history 5s --trigger-on FAULT {vital}")
    wait_until(2500)
    set_disk_fault(:slow(1ms * sync_time), optional: true)
    lines = feed_for([volts, heat], 1s * length, "FAULT")
    if is_stopped { volts.signal(:term) } else { volts.close_input() }
    expect volts.wait_for_exit(1m) is not none and run_command("seal b").exit_code == 0

    incidents = sealed()
    for logger in ["heat", "volts"] { expect_lines(incidents, logger, lines) }
    for incident in incidents {
      expect incident.holes.all(
        hole => hole.logger == "volts" and hole.cause is "not_started" | "dead"
      )
    }

    faults =
      incidents.flat_map(one => one.summary.triggers.map(fault => (fault.at, copy fault.reason)))
    expect faults.filter(fault => fault.1 != "volts ended") == alarms_in(incidents, 100ms)
    expect names_in("triggers") == []
  })
}

// Leaves that many triggers waiting, one for each `step` back from now.
fn leave_triggers(count: Int, step: Duration) {
  now = Clock.now()
  for i in 1..=count {
    write_file("b/triggers/.pending.old.{i}@{(now - step * i).micros()}", "")
  }
}

test "a fault gets its lines while old triggers are being sealed" {
  set_time_limit(120s)
  with_settings("", () => {
    leave_triggers(300, 1m)
    set_disk_fault(:slow(20ms))
    volts = start_logger("volts --trigger-on FAULT")
    _ = feed_for([volts], 11s, "fine")
    lines = feed_for([volts], 4s, "fine")
      + feed_for([volts], 100ms, "FAULT")
      + feed_for([volts], 1s, "fine")
    wait(85s)
    incidents = sealed()
    expect incidents.size == 301 and incidents[300].holes == []
    expect_lines(incidents[300..], "volts", lines)
  })
}

type Backlog = Int where 0 <= it <= 40
type Tenths = Int where 0 <= it <= 50

test "whatever old triggers are waiting, all are sealed, and no logger loses a line of a new fault" (
  count: Backlog,
  sync_time: SyncTime,
  delay: Tenths,
  are_recent: Bool,
  is_alarm: Bool,
) {
  set_time_limit(120s)
  with_settings("--before 200ms --after 100ms --grace 4s", () => {
    loggers = ["heat", "volts"].map(name => start_logger("{name} --history 4s --trigger-on FAULT"))
    wait_until(5000)
    set_disk_fault(:slow(1ms * sync_time), optional: true)
    leave_triggers(count, if are_recent { 300ms } else { 1m })
    _ = feed_for(loggers, 500ms + 100ms * delay, "fine")
    var lines = feed_for(loggers, 100ms, "fine")
    if is_alarm {
      lines += feed_for(loggers[..1], 100ms, "FAULT")
    } else {
      write_file("b/triggers/x", "")
    }

    wait(5s)
    set_disk_fault(:ok)
    wait_for(1m, () => names_in("triggers") == [])
    wait(1s)

    incidents = sealed()
    expect incidents.size == count + 1 and incidents[count].holes == []
    expect_lines(incidents[count..], "heat", lines)
    expect_lines(incidents[count..], "volts", lines[..1])

    // The old ones lack only what the loggers never heard or had forgotten, and nobody is late.
    for incident in incidents {
      for (_, cause, _, to) in incident.holes_in_ms() {
        expect (cause == "not_started" and to <= 20) or (cause == "expired" and to <= 2000)
      }
    }
  })
}

// What a logger saves, and when.
import bytes
import file_details
import sim
import server/scenarios {
  CommandResult, DiskFault, read_file_bytes, run_command, set_disk_fault, wait,
}
import ./pieces { Piece }
import ./scenes {
  logger_files, ms, names_in, outside, sealed, start_logger, trigger_at, type_at, wait_until,
  with_bench,
}
import ./steps { pause_each_step }

with scenarios

fn saved_pieces(logger: Str) -> List<Piece> {
  logger_files("{logger}").map(name => {
    saved = read_file_bytes("b/loggers/{logger}/{name}") else panic("it was just listed")
    bytes.try_decode<Piece>(saved) else panic("{name} isn't a piece")
  })
}

fn saved_lines(logger: Str) -> List<Text> {
  saved_pieces(logger).flat_map(piece => piece.samples().map(sample => sample.text.utf8_lossy()))
}

test "nothing is saved until a trigger comes, and then the past is saved at once" {
  with_bench(() => {
    volts = start_logger("volts")
    for (time, line) in [(2900, "too old"), (3100, "3.7"), (4900, "3.1")] {
      wait_until(time)
      volts.type_text("{line}\n")
    }

    expect saved_lines("volts") == []
    trigger_at(5000)
    wait(50ms)
    expect saved_lines("volts") == ["3.7", "3.1"]
    expect saved_pieces("volts")[0].span.from == ms(3000)
    expect names_in("triggers") is [name] and name.starts_with(".pending.manual.")

    volts.type_text("2.9\n")
    wait(400ms)
    expect saved_lines("volts") == ["3.7", "3.1", "2.9"]
  })
}

test "a logger leaves its last moments behind, whether its input ends or it's stopped" {
  with_bench(() => {
    volts = start_logger("volts")
    wait_until(1000)
    volts.type_text("too old\n")
    wait_until(5000)
    volts.type_text("one\r\n\ntw")
    wait(200ms)
    volts.type_text("o")
    wait(10ms)
    if each(true, false) { volts.close_input() } else { volts.signal(:term) }
    expect volts.wait_for_exit(1s) is not none
    expect saved_lines("volts") == ["one", "", "two (cut short)"]
  })
}

test "a name belongs to one running logger at a time" {
  with_bench(() => {
    volts = start_logger("volts")
    wait(1s)
    expect run_command("log b volts")
      == CommandResult { exit_code: 1, stderr: "moment: a logger named volts is already running\n" }
    expect run_command("status b").stdout.contains("logger volts: running\n")
    volts.signal(:kill)
    expect run_command("status b").stdout.contains("logger volts: not running\n")
    expect run_command("log b volts") == CommandResult {}
    expect run_command("log b ../volts").exit_code == 2
    expect run_command("log b volts --history 10ms").exit_code == 2
  })
}

test "a full disk is reported once, and the pieces are saved when there's room" {
  with_bench(() => {
    volts = start_logger("volts")
    trigger_at(5000)
    wait(50ms)
    set_disk_fault(:full)
    volts.type_text("3.1\n")
    wait(1s)
    set_disk_fault(:ok)
    wait(500ms)
    expect saved_lines("volts") == ["3.1"]
    expect volts.stderr().count("can't save pieces") == 1
  })
}

fn reasons() -> List<List<Text>> {
  sealed().map(incident => incident.summary.triggers.map(fault => copy fault.reason))
}

test "an alarm is one trigger, though the sync of its folder fails" {
  with_bench(() => {
    volts = start_logger("volts --trigger-on LOW")
    wait_until(5000)
    set_disk_fault(:error_after(1))
    volts.type_text("2.4 LOW\n")
    wait(100ms)
    set_disk_fault(:ok)
    wait(5s)
    expect reasons() == [["2.4 LOW"]]
  })
}

test "whatever fails while an alarm is raised, it becomes exactly one trigger" {
  set_time_limit(120s)
  with_bench(() => {
    volts = start_logger("volts --trigger-on LOW")
    wait_until(5000)
    volts.type_text("2.4 LOW\n")
    simulate(only: [:error], () => wait(50ms))
    wait(5s)
    expect run_command("seal b").exit_code == 0

    // If its input failed, it has ended, perhaps without reading the line.
    expect reasons() == [["2.4 LOW"]] or (reasons() == [] and volts.exit_code() == 1)
  })
}

test "a logger that's stopped at any step of raising an alarm raises it once" {
  set_time_limit(120s)
  with_bench(() => {
    volts = start_logger("volts --trigger-on LOW")
    wait_until(5000)
    (_, some(_)) = pause_each_step(
      () => {
        volts.type_text("2.4 LOW\n")
        volts
      },
      _ => volts.signal(:term),
      time: 50ms,
      is_enough: () => names_in("triggers")[0].starts_with(".pending."),
    ) else return
    expect volts.wait_for_exit(1s) is not none and run_command("seal b").exit_code == 0
    expect reasons() == [["2.4 LOW"]]
  })
}

test "an alarm that can't be raised doesn't fill the triggers' folder" {
  with_bench(() => {
    volts = start_logger("volts --trigger-on LOW")
    wait_until(5000)
    set_disk_fault(:error)
    volts.type_text("2.4 LOW\n")
    wait(1s)
    expect names_in("triggers").size <= 1
  })
}

test "while the disk fails, a logger keeps to its rounds, and afterward it leaves no litter" {
  with_bench(() => {
    volts = start_logger("volts --trigger-on LOW")
    trigger_at(5000)
    wait_until(each(5100, 7900))
    set_disk_fault(each(DiskFault.error, DiskFault.full))
    for _ in 0..each(0, 1, 3) {
      volts.type_text("2.4 LOW\n")
      wait(100ms)
    }

    // A round does its work within 20 ms, and there are four in a second.
    var busy_ticks = 0
    for _ in 0..150 {
      operations = sim.file_operations()
      wait(20ms)
      if sim.file_operations() > operations { busy_ticks += 1 }
    }

    expect busy_ticks <= 2 * 4 * 3
    set_disk_fault(:ok)
    wait(10s)
    expect names_in("triggers") == [] and logger_files("volts") == []
    expect names_in("incidents").all(name => not name.starts_with("."))
  })
}

test "a disk that's full for a moment as a logger ends costs it nothing" {
  with_bench(() => {
    volts = start_logger("volts")
    type_at(4000, volts, "3.7")
    wait_until(5000)
    set_disk_fault(:full)
    if each(true, false) { volts.close_input() } else { volts.signal(:term) }
    wait(1s)
    set_disk_fault(:ok)
    expect volts.wait_for_exit(1s) is not none
    expect saved_lines("volts") == ["3.7"]
  })
}

test "a logger that can never raise its alarm still hands over its lines, and says that it failed" {
  with_bench(() => {
    volts = start_logger("volts --trigger-on LOW")
    outside(() => file_details.chmod("b/triggers", 0o555))

    type_at(5000, volts, "2.4 LOW")
    wait(10ms)
    volts.close_input()
    expect volts.wait_for_exit(2500ms) == 1
    expect saved_lines("volts") == ["2.4 LOW"]
  })
}

test "whatever errors a logger meets as it ends, its alarm and all of its lines are in the incident" {
  set_time_limit(120s)
  with_bench(() => {
    volts = start_logger("volts --trigger-on LOW")
    type_at(4000, volts, "3.7")
    wait_until(5000)
    volts.type_text("0.0 LOW")  // It isn't a line until the input ends.
    wait(10ms)
    is_stopped = each(false, true)
    simulate(only: [:error], () => {
      if is_stopped { volts.signal(:term) } else { volts.close_input() }
      wait(1s)
    })

    expect volts.wait_for_exit(5s) is not none and run_command("seal b").exit_code == 0
    expect reasons() == [["0.0 LOW"]]
    expect sealed()[0].samples == ["volts 3.7", "volts 0.0 LOW (cut short)"]
    expect sealed()[0].holes_in_ms() == [("volts", "dead", 5010, 6010)]
  })
}

test "half a line isn't shown as a reading" {
  with_bench(() => {
    volts = start_logger("volts")
    trigger_at(5000)
    volts.type_text("3.711 V\n3.7")
    wait(10ms)
    volts.signal(:term)
    expect run_command("seal b").exit_code == 0
    expect sealed()[0].samples == ["volts 3.711 V", "volts 3.7 (cut short)"]
  })
}

type Ending = end_of_input | failed_read | int | term | hup

test "wherever the input is cut and however it ends, only a whole line is shown as one" {
  set_time_limit(120s)
  with_bench(() => {
    input = "3.7 V\n\n41\r\n"
    came = input[..each(0..=input.size)]
    volts = start_logger("volts --trigger-on short")
    trigger_at(5000)
    for part in if each(true, false) {
      [came]
    } else {
      came.bytes.chunks(1).map(byte => byte.utf8_lossy())
    } {
      volts.type_text(part)
      wait(1ms)
    }

    ending = each(Ending.all)
    match ending {
      :end_of_input => volts.close_input()
      :failed_read => Stdin.read.answer_next(:failed(:other))
      :int => volts.signal(:int)
      :term => volts.signal(:term)
      :hup => volts.signal(:hup)
    }

    expect volts.wait_for_exit(5s) is not none and run_command("seal b").exit_code == 0
    expect volts.stderr().contains("standard input") == (ending is :failed_read)
    parts = came.split('\n').list()
    var expected = parts[..parts.size - 1].map(line => "volts {line.trim_suffix("\r")}")
    rest = parts[parts.size - 1].replace("\r", `\x0d`)
    if not rest.is_empty() { expected.push("volts {rest} (cut short)") }
    expect sealed()[0].samples == expected
    expect reasons() == [[""]]  // The mark itself raises no alarm.
  })
}

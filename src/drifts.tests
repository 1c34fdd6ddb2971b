// A trigger's file can change after it's picked up, through a handle that its writer still has.
import file_details
import io
import system { FileTime }
import server/scenarios { move_clock, run_command, start_command, wait }
import ./scenes {
  ms, names_in, outside, sealed, start_logger, trigger_for, type_at, wait_until, with_bench,
  with_settings,
}
import ./steps { pause_each_step }

with scenarios

fn open_trigger() -> io.File {
  outside(() => io.create_new("b/triggers/x", replacing: none))
}

fn time_of(file: io.File) -> Moment { outside(() => file.stat()).modified.moment() }

fn fault_times() -> List<Moment> {
  sealed().flat_map(one => one.summary.triggers.map(fault => fault.at))
}

test "a trigger whose file is written for six seconds stays at its fault" {
  with_bench(() => {
    type_at(4000, start_logger("volts"), "3.7")
    wait_until(5000)
    var file = open_trigger()
    made = time_of(file)
    for second in 0..=6 {
      outside(() => file.add("{second} "))
      wait(950ms)
    }

    wait(5s)
    expect fault_times() == [made] and sealed()[0].samples == ["volts 3.7"]
    expect sealed()[0].summary.triggers[0].reason == "0 1 2 3"  // It's sealed just after 8000.
  })
}

type Tenths = Int where 0 <= it <= 100
type Step = write | give_time(Tenths) | set_back | restart
type Steps = List<Step> where it.size <= 8

test "whatever happens to its file, a trigger has its time at pick-up, or the earliest given since" (
  steps: Steps,
) {
  set_time_limit(120s)
  with_settings("--before 1s --after 10s", () => {
    var volts = start_logger("volts")
    wait_until(5000)
    var file = open_trigger()
    var expected = time_of(file)
    for step in steps {
      wait(400ms)
      match step {
        :write => outside(() => file.add("x"))
        :give_time(tenths) => {
          outside(() => file_details.set_metadata(file, modified: FileTime.of(ms(100 * tenths))))
          expected = min(expected, ms(100 * tenths))
        }
        :set_back => move_clock(-1350ms)
        :restart => {
          volts.signal(:kill)
          volts = start_logger("volts")
        }
      }
    }

    wait(400ms)
    volts.signal(:kill)
    move_clock(1m)
    expect run_command("seal b").exit_code == 0
    expect fault_times() == [expected] and names_in("triggers") == []
    expect sealed()[0].summary.triggers[0].reason == "x".repeat(steps.count(step => step is :write))
  })
}

fn only_trigger() -> Path { "b/triggers/{names_in("triggers")[0]}" }

test "a plain touch brings a trigger in the future back to the present" {
  with_bench(() => {
    _ = start_logger("volts")
    trigger_for(60_000)
    wait_until(5000)
    path = only_trigger()
    outside(() => file_details.chmod(path, 0o644))
    now = (outside(() => file_details.metadata(path, follow: false))
      else panic("it's there")).changed
    outside(() => file_details.set_times(path, now, now))
    wait(5s)
    expect fault_times() == [now.moment()]
  })
}

test "a trigger that an older version picked up is sealed, and stays where it's found" {
  with_bench(() => {
    wait_until(5000)
    var file = outside(() => io.create_new("b/triggers/.pending.a@1.0123456789012345", none))
    made = time_of(file)
    _ = start_logger("volts")
    wait(1s)
    outside(() => file.add("x"))
    wait(5s)
    expect fault_times() == [made] and names_in("triggers") == []
  })
}

test "a name that's used again at any step of a pick-up gets its own time" {
  with_bench(() => {
    wait_until(5000)
    first = time_of(open_trigger())
    (_, some(second)) = pause_each_step(
      () => start_command("seal b"),
      _ => {
        _ = start_logger("volts")
        wait(500ms)
        time_of(open_trigger())
      },
      time: 50ms,
      is_enough: () => names_in("triggers")[0].starts_with(".pending."),
    ) else return
    wait(10s)
    expect fault_times() == [first, second]
  })
}

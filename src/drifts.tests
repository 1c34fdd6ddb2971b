// A trigger's file can change after it's picked up, through a handle that its writer still has.
import io
import tasks
import server/scenarios { main_host, wait }
import ./scenes { ms, rounded_ms, sealed, start_logger, type_at, wait_until, with_bench }

with scenarios

// Runs `writer` as another program, which has made the file triggers/x and keeps it open.
fn with_open_trigger(writer: fn(edit io.File) fails io.Error) {
  main_host().run_function(() => {
    {
      var file = io.create_new("b/triggers/x", replacing: none)
      writer(edit file)
    } catch e {
      panic("{e}")
    }
  })
}

fn fault_times() -> List<Int> {
  sealed().flat_map(one => one.summary.triggers.map(fault => rounded_ms(fault.at)))
}

test "a trigger whose file is written for six seconds stays at its fault" {
  with_bench(() => {
    type_at(4000, start_logger("volts"), "3.7")
    wait_until(5000)
    with_open_trigger((edit file) => {
      for second in 0..=6 {
        file.add("{second} ")
        _ = tasks.sleep(950ms)
      }
    })

    wait(5s)
    expect fault_times() == [5000] and sealed()[0].samples == ["volts 3.7"]
    expect sealed()[0].summary.triggers[0].reason == "0 1 2 3"  // It's sealed just after 8000.
  })
}

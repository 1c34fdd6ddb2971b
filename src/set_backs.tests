// The clock is set back, and time comes round again. A fault at 5000 asks for 3000 to 6000, and its
// incident closes at 8000.
import server/scenarios { move_clock, wait }
import ./scenes { sealed, start_logger, trigger_at, type_at, wait_until, with_bench }

with scenarios

const volts_options = "volts --trigger-on FAULT"

test "when saved time comes round again both passes are kept, even across a restart" {
  with_bench(() => {
    var volts = start_logger(volts_options)
    trigger_at(5000)
    type_at(5100, volts, "first")
    wait_until(5900)
    restart = each("no", "term", "kill")
    if restart != "no" {
      volts.signal(if restart == "term" { :term } else { :kill })
    }

    wait(10ms)
    move_clock(-2s)
    if restart != "no" { volts = start_logger(volts_options) }
    type_at(4500, volts, "FAULT second")
    wait_until(8400)
    [incident] = sealed() else panic("there should be one incident")
    expect incident.samples == ["volts FAULT second", "volts first"]
    expect incident.holes.all(((_, from, to)) => to <= 3000 or from >= 5750)
  })
}

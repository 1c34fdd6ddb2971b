// Made-up readings from a battery on a discharge test, to try a bench without hardware.
import cli
import clock
import io
import tasks

pub type Instrument = voltage | temperature | commands

pub data Options {
  interval: Interval = 100ms,  // the time between lines
  duration: Duration?,         // stop after this long
  fault_after: Duration?,      // have the cell fail after this long
}

pub Options is cli.Cli

type Interval = Duration where it > 0s, "must be more than 0s"

// `fault_age` is the number of seconds since the cell failed, and `noise` is from -1 to 1.
fn reading(instrument: Instrument, seconds: F64, fault_age: F64?, noise: F64) -> Text {
  // A fault peaks after a second, and dies away once the bench has cut the load.
  severity = if fault_age is some(age) { age * (1.0 - age).exp() } else { 0.0 }
  match instrument {
    :voltage => {
      volts = 3.4 + 0.7 * (-seconds / 600.0).exp() - 1.2 * severity + 0.004 * noise
      "{volts.to_fixed(3)} V{if volts < 3.0 { " FAULT undervoltage" } else { "" }}"
    }
    :temperature => {
      degrees = 33.0 - 8.0 * (-seconds / 120.0).exp() + 38.0 * severity + 0.1 * noise
      "{degrees.to_fixed(1)} C{if degrees > 60.0 { " FAULT overheating" } else { "" }}"
    }
    :commands if fault_age is some(age) and age >= 1.0 => "SET LOAD 0.0 A"
    :commands => "SET LOAD {(2.0 + (seconds / 3.0).floor().sin()).to_fixed(1)} A"
  }
}

pub fn run(instrument: Instrument, options: Options) {
  start = Clock.monotonic()
  var elapsed = 0s
  while elapsed < (options.duration else forever) {
    fault_age = if options.fault_after is some(onset) and onset <= elapsed {
      (elapsed - onset).float_seconds()
    } else {
      none
    }

    noise = F64(Random.below(2001) - 1000) / 1000.0
    io.write_stdout(
      reading(instrument, elapsed.float_seconds(), fault_age, noise) + "\n"
    ) catch io.Error { reason: :closed | :canceled, .. } {
      return
    }

    elapsed += options.interval
    if tasks.sleep(elapsed - clock.since(start)) is not :woke { return }
  }
}

test "only a failing cell raises alarms, and it recovers" {
  for instrument in [Instrument.voltage, Instrument.temperature] {
    for seconds in [0.0, 60.0, 1e9] {
      noise = each(-1.0, 1.0)
      expect not reading(instrument, seconds, none, noise).contains("FAULT")
      expect reading(instrument, seconds, 1.0, noise).contains("FAULT")
      expect not reading(instrument, seconds, 10.0, noise).contains("FAULT")
    }
  }
}

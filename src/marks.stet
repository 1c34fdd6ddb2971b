// What a logger's folder records besides its pieces. A mark is an empty file with everything in its
// name, so a full disk doesn't keep one from being made. Syncing it is up to its maker.
import io

// Each is followed by a value, as in `pass_2`. Times are in microseconds since 1970.
pub table Mark | prefix: Str {
  first_run    | ".first_run_"  // when the logger's first run began
  pass         | "pass_"        // which pass of the clock it's in, unless that's 0
  retired      | ".retired_"    // when it was retired
  waiting      | ".waiting_"    // an alias of a trigger that was waiting then
  returning    | ".returning"   // its retirement is being undone, which needs no value
}

pub fn Mark.named(self, value: Str) -> Text { "{@prefix}{value}" }
pub fn Mark.dated(self, at: Moment) -> Text { @named("{at.micros()}") }

// Returns the values of the marks of this kind, given the names in a logger's folder.
pub fn Mark.values_in(self, names: [Text]) -> List<Text> {
  names.filter_map(name => copy try name.strip_prefix(@prefix))
}

pub fn Mark.numbers_in(self, names: [Text]) -> List<Int> {
  @values_in(names).filter_map(value => value.to_int())
}

pub fn Mark.earliest_in(self, names: [Text]) -> Moment? {
  @numbers_in(names).filter_map(micros => Moment.checked_from_micros(micros)).min()
}

pub fn leave(folder: io.Folder, name: Str) { _ = folder.open_to_write(name, durable: false) }

test "a mark is read back by its own kind alone" {
  names: List<Text> = [".first_run_7000000", ".retired_9", "0_1_2", "pass_2", "pass_x"]
  expect Mark.pass.numbers_in(names) == [2] and Mark.waiting.values_in(names) == []
  expect Mark.first_run.earliest_in(names) == Moment.from_seconds(7)
  expect Mark.first_run.dated(Moment.from_seconds(7)) == names[0]
}

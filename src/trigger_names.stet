// The names of the files in triggers/. Only this module puts them together or takes them apart.
//
// A trigger arrives under any name that isn't hidden, which is its *first name*. The program's own
// files each have a stage and then an id:
//
//   .new.SOURCE.TAG                 a trigger that's still being written
//   .taken.FIRST_NAME.TAG           one that's being picked up
//   .pending.FIRST_NAME.TAG@TIME    one that has been picked up, with the time that it had then
//   .earlier.FIRST_NAME.TAG@TIME    an empty note of an earlier time that it has been given since
//   .armed.LOGGER.TAG.PASS@TIME     the death of a vital logger's run that began then
//   .pending.LOGGER.TAG.died@TIME   that death, once it has been raised
//
// A tag is 16 random hex digits, and a time is in microseconds since 1970. An older version left
// pending triggers with no time. A first name can have any byte, so an id is read from its end.
import codec

// A longer name is cut to this, which leaves room for the rest within Linux's 255 bytes.
pub const max_name_bytes = 200

const death_suffix = ".died"

pub table Stage | prefix: Str {
  draft         | ".new."
  taken         | ".taken."
  pending       | ".pending."
  earlier       | ".earlier."
  armed         | ".armed."
}

// A hidden name is how a writer prepares a trigger before anyone may act on it.
pub fn is_first_name(file_name: Str) -> Bool { not file_name.starts_with(".") }

// Its tag makes it unique on the bench. It's kept as it's spelled, so it always finds its file.
pub data Id { text: Text }
pub Id is Ordered

// Makes an id with a new tag, and no time yet.
pub fn Id.new(name: Str) -> Id {
  Id { text: "{name.first_bytes(max_name_bytes)}.{codec.hex(Random.bytes(8))}" }
}

pub fn Id.file_name(self, stage: Stage) -> Text { "{stage.prefix}{@text}" }

// Returns none unless the file is at this stage.
pub fn id_in(file_name: Str, stage: Stage) -> Id? {
  Id { text: try file_name.strip_prefix(stage.prefix) }
}

fn Id.split(self) -> (Str, Moment?) {
  (stem, digits) = @text.cut_last('@')
  micros = digits?.to_int() else return (@text, none)
  (stem, Moment.checked_from_micros(micros))
}

// Returns all but the time. A trigger and its notes have that in common.
pub fn Id.stem(self) -> Str { @split().0 }

pub fn Id.time(self) -> Moment? { @split().1 }
pub fn Id.with_time(self, at: Moment) -> Id { Id { text: "{@stem()}@{at.micros()}" } }
pub fn Id.first_name(self) -> Str { @stem().cut_last('.').0 }

// A logger's name has no dot.
fn Id.logger(self) -> Str { @text.cut('.').0 }

// Returns the start of the logger's name, or none unless this is a death's id.
pub fn Id.dead_logger(self) -> Str? {
  if @stem().ends_with(death_suffix) { @logger().first_bytes(max_name_bytes) } else { none }
}

// The trigger for the death of one run of a vital logger.
pub data Armed { logger: Text, pass: Int, started: Moment, id: Id }

pub fn Armed.file_name(self) -> Text { "{@id.file_name(:armed)}.{@pass}@{@started.micros()}" }

// Returns none unless the file is an armed trigger. The logger's name may have been cut short.
pub fn armed_in(file_name: Str) -> Armed? {
  whole = try id_in(file_name, :armed)
  (text, pass) = whole.stem().cut_last('.')
  id = Id { text }
  Armed { logger: id.logger(), pass: try pass?.to_int(), started: try whole.time(), id }
}

pub fn Armed.death_id(self, at: Moment) -> Id {
  Id { text: "{@id.text}{death_suffix}@{at.micros()}" }
}

// A trigger has no id until it's picked up, and its name can then be used again. So to know it
// later, its first name goes with its inode, which outlasts a change of its time, and with that
// time, which outlasts a copying of the bench.
pub fn aliases(first_name: Str, at: Moment, inode: Int) -> List<Text> {
  name = first_name.first_bytes(max_name_bytes)
  ["{name}#{inode}", "{name}@{at.micros()}"]
}

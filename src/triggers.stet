// Trigger files. Any regular file in triggers/ is one: its modification time is the time of the
// fault, and its text is the reason. So there's no such thing as a malformed trigger.
//
// A trigger that has been picked up gets a hidden name, which it keeps until its incident is
// sealed. It stays in the same folder, because a power cut during a move could leave it in both.
// That name has the time that it had then. If it's given an earlier one, that goes in the name of
// an empty note beside it, since a sealer may be using the trigger's own name.
//
// The trigger for a vital logger's death is made beforehand, and waits under a hidden name too.
// It's raised by one rename, which only one process can do.
//
// There may be any number of triggers, so each loop over their files lets a logger go on listening.
import codec
import file_details
import io
import system { FileTime }
import tasks
import unix { Metadata }
import ./bench { Bench }
import ./incidents { Trigger }

const taken_prefix = ".taken."
const pending_prefix = ".pending."
const note_prefix = ".earlier."
const armed_prefix = ".armed."

// Ends the stem of a death's id, where any other has its tag.
const death_suffix = ".died"

// Leaves room for a prefix, a tag and a time within the 255 bytes that Linux allows a name.
const max_name_bytes = 200

// Sealing takes many times a reason's size in memory, and any program can make a huge file.
const max_reason_bytes = 65_536

fn with_unique_tag(name: Str) -> Text {
  "{name.first_bytes(max_name_bytes)}.{codec.hex(Random.bytes(8))}"
}

fn with_time(stem: Str, at: Moment) -> Text { "{stem}@{at.micros()}" }

fn split_time(name: Str) -> (Str, Moment?) {
  (stem, digits) = name.cut_last('@')
  micros = digits?.to_int() else return (name, none)
  (stem, Moment.checked_from_micros(micros))
}

fn pending_name(id: Str) -> Text { "{pending_prefix}{id}" }

// Returns none if there's no regular file there, as when another process has just renamed it.
fn look_up(folder: io.Folder, name: Str, id: Str) -> Trigger? {
  _ = tasks.yield_now()
  stat = try folder.stat(name)
  if stat.kind is :file {
    Trigger { at: stat.modified.moment(), id, inode: stat.inode }
  } else {
    none
  }
}

// One process's way to raise triggers. It prepares each under the same hidden name, so that failed
// tries don't pile up.
pub type Source { name: Text, draft: Text }

pub fn Source.new(name: Str) -> Source { Source { name, draft: ".new.{with_unique_tag(name)}" } }

// If this fails there's no trigger, so it's safe to try again. The trigger survives a power cut
// once `sync` has succeeded.
pub fn Source.raise(self, bench: Bench, at: Moment, reason: [u8]) {
  folder = bench.folder(:triggers)
  @write_draft(folder, at, reason)
  folder.sync(@draft)
  folder.rename(@draft, with_unique_tag(@name), durable: false)
}

// Like `raise`, but it doesn't wait for the disk, so a power cut may lose the reason. The trigger
// is raised as one that's already picked up, since its name then keeps its time.
pub fn Source.raise_in_haste(self, bench: Bench, at: Moment, reason: [u8]) {
  folder = bench.folder(:triggers)
  @write_draft(folder, at, reason)
  id = with_time(with_unique_tag(with_unique_tag(@name)), at)
  folder.rename(@draft, pending_name(id), durable: false)
}

fn Source.write_draft(self, folder: io.Folder, at: Moment, reason: [u8]) {
  folder.save(@draft, reason, durable: false)
  file_details.set_metadata(folder, @draft, modified: FileTime.of(at), accessed: FileTime.of(at))
}

// The trigger for the death of one run of a vital logger.
pub data Armed { logger: Text, pass: Int, started: Moment, stem: Text }

fn Armed.name(self) -> Text { with_time("{armed_prefix}{@stem}.{@pass}", @started) }

// The file is empty, so that a full disk doesn't stop this. It only holds the end of a logger's
// name that's too long for its own.
pub fn arm(bench: Bench, logger: Str, pass: Int, started: Moment) -> Armed {
  run = Armed { logger, pass, started, stem: with_unique_tag(logger) }
  folder = bench.folder(:triggers)
  if logger.size <= max_name_bytes {
    make_empty(folder, run.name())
  } else {
    folder.save(run.name(), logger.bytes[max_name_bytes..])
  }

  run
}

// It syncs by a call of its own, since other tasks can run during that one.
fn make_empty(folder: io.Folder, name: Str) {
  _ = folder.open_to_write(name, durable: false)
  folder.sync()
}

pub fn disarm(bench: Bench, run: Armed) { bench.folder(:triggers).remove(run.name()) }

pub fn armed(bench: Bench) -> List<Armed> {
  folder = bench.folder(:triggers)
  folder.list_names().filter_map(name => {
    (front, some(started)) = split_time(try name.strip_prefix(armed_prefix)) else return none
    (stem, pass) = front.cut_last('.')
    var logger = copy stem.cut('.').0
    if logger.size == max_name_bytes {
      logger += folder.read_text(name) catch io.Error { reason: :missing, .. } {
        return none  // It was fired or disarmed after the listing.
      }
    }

    some(Armed { logger, pass: try pass?.to_int(), started, stem })
  })
}

// Raises the trigger as one that's already picked up, unless it's no longer armed.
pub fn fire(bench: Bench, run: Armed, at: Moment) {
  id = with_time("{run.stem}{death_suffix}", at)
  folder = bench.folder(:triggers)
  rename_if_there(folder, run.name(), pending_name(id))
  folder.sync()
}

fn is_death(id: Str) -> Bool { split_time(id).0.ends_with(death_suffix) }

// A hidden name is how a writer prepares a trigger before anyone may act on it.
fn untaken(folder: io.Folder) -> List<Trigger> {
  folder.list_names()
    .filter(name => not name.starts_with("."))
    .filter_map(name => look_up(folder, name, name))
}

fn taken(folder: io.Folder) -> List<Trigger> {
  folder.list_names()
    .filter_map(name => { look_up(folder, name, try name.strip_prefix(taken_prefix)) })
}

// Returns the triggers that haven't been picked up yet.
pub fn arrived(bench: Bench) -> List<Trigger> {
  folder = bench.folder(:triggers)
  untaken(folder) + taken(folder)
}

// Returns the triggers that have been picked up, and whose incidents aren't sealed yet.
pub fn pending(bench: Bench) -> List<Trigger> {
  list_pending(bench.folder(:triggers)).map(one => copy one.trigger)
}

// A trigger has no id until it's picked up, and its name can then be used again. So to know it
// later, its first name goes with its inode, which outlasts a change of its time, and with that
// time, which outlasts a copying of the bench.
fn aliases_of(first_name: Str, at: Moment, inode: Int) -> List<Text> {
  name = first_name.first_bytes(max_name_bytes)
  ["{name}#{inode}", with_time(name, at)]
}

// Returns the aliases of a trigger that has an id.
pub fn aliases(trigger: Trigger) -> List<Text> {
  (stem, at_pick_up) = split_time(trigger.id)
  aliases_of(stem.cut_last('.').0, at_pick_up else trigger.at, trigger.inode)
}

// Returns the aliases of every trigger that's waiting. It looks in the order in which they move, so
// it misses none that's picked up meanwhile.
pub fn waiting_aliases(bench: Bench) -> Set<Text> {
  folder = bench.folder(:triggers)
  var found = Set.of(untaken(folder).flat_map(one => aliases_of(one.id, one.at, one.inode)))
  for trigger in taken(folder) { found.extend(aliases(trigger)) }
  for trigger in pending(bench) { found.extend(aliases(trigger)) }
  found
}

// `fixed` is the earliest time that names have for the trigger. One that an older version picked up
// begins with none.
data Pending { trigger: Trigger, fixed: Moment? }

fn list_pending(folder: io.Folder) -> List<Pending> {
  names = folder.list_names()
  var notes = Map<Text, List<Moment>>()
  for name in names {
    if name.strip_prefix(note_prefix) is some(note) and split_time(note) is (stem, some(at)) {
      notes.get_or_insert(stem, []).push(at)
    }
  }

  names.filter_map(name => {
    _ = tasks.yield_now()
    id = try name.strip_prefix(pending_prefix)
    file = try file_details.metadata_in(folder, name)
    if file.kind is not :file { return none }
    (stem, at_pick_up) = split_time(id)
    fixed = notes.get(stem)?.min() else at_pick_up

    // A death's file is as old as its run, which says nothing of the fault.
    at = if is_death(id) { try fixed } else { fault_time(fixed, file) }
    some(Pending { trigger: Trigger { at, id, inode: file.inode }, fixed })
  })
}

fn fault_time(fixed: Moment?, file: Metadata) -> Moment {
  // Nothing that's done to its file moves a trigger later.
  claim if fixed is some(at) { result <= at }

  latest = fixed else return file.modified.moment()

  // A write gives no time, though its stamp can be earlier after the clock is set back. It stamps
  // the contents and the inode alike, and unlike a plain `touch`, leaves the time of access alone.
  was_written = file.modified == file.changed and file.modified != file.accessed
  if was_written { latest } else { min(latest, file.modified.moment()) }
}

// Gives each new trigger an id of its own, so that whoever wrote it can use its name again, and
// fixes its time. Only one rename of a file can succeed, so this needs no lock.
pub fn pick_up(bench: Bench) {
  folder = bench.folder(:triggers)

  // The time is read after this first rename. Until then, the name could pass to another trigger.
  for trigger in untaken(folder) {
    rename_if_there(folder, trigger.id, "{taken_prefix}{with_unique_tag(trigger.id)}")
  }

  news = taken(folder)
  for Trigger { at, id, .. } in news {
    rename_if_there(folder, "{taken_prefix}{id}", pending_name(with_time(id, at)))
  }

  if not news.is_empty() { folder.sync() }
}

fn rename_if_there(folder: io.Folder, from: Str, to: Str) {
  _ = tasks.yield_now()
  folder.rename(from, to, durable: false) catch io.Error { reason: :missing, .. } {}
}

// Fixes each earlier time that a file has been given, so that a later write can't take it back.
pub fn note_earlier_times(bench: Bench) {
  folder = bench.folder(:triggers)
  for Pending { trigger, fixed } in list_pending(folder) {
    if fixed == trigger.at { continue }
    note = with_time(split_time(trigger.id).0, trigger.at)
    make_empty(folder, "{note_prefix}{note}")
  }
}

pub fn sync(bench: Bench) { bench.folder(:triggers).sync() }

pub fn reason(bench: Bench, trigger: Trigger) -> Text {
  // However large the file is, its reason is small enough for every process to hold.
  claim if succeeds { result.size <= 200_000 }

  text = read_start(bench, trigger)
  if not is_death(trigger.id) { return text }
  "{trigger.id.cut('.').0.first_bytes(max_name_bytes)}{text} died"
}

// A file that this user may not read is still a trigger.
fn read_start(bench: Bench, trigger: Trigger) -> Text {
  folder = bench.folder(:triggers)
  file = folder.open(pending_name(trigger.id)) catch io.Error { reason: :denied, .. } {
    return "(the trigger file couldn't be read)"
  }

  var buffer = List.filled(max_reason_bytes + 1, u8(0))
  size = file.read_at(0, edit buffer)
  if size <= max_reason_bytes { return buffer[..size].trim().utf8_lossy() }
  buffer[..max_reason_bytes].trim_partial_char().trim().utf8_lossy() + " (cut short)"
}

pub fn remove(bench: Bench, ids: [Text]) {
  folder = bench.folder(:triggers)
  for id in ids {
    _ = tasks.yield_now()
    folder.remove(pending_name(id), durable: false)
  }

  // A note can be written just after its trigger goes, so this takes all that have none.
  names = folder.list_names()
  stems = Set.of(names.filter_map(name => copy split_time(try name.strip_prefix(pending_prefix)).0))
  for name in names {
    if name.strip_prefix(note_prefix) is some(note) and not stems.has(split_time(note).0) {
      folder.remove(name, durable: false)
    }
  }

  folder.sync()
}

// Trigger files. Any regular file in triggers/ is one: its modification time is the time of the
// fault, and its text is the reason. So there's no such thing as a malformed trigger.
//
// A trigger has *arrived* until it's picked up, and is then *pending* until its incident is sealed.
// In both it's *waiting*. Picking it up gives it a hidden name in the same folder, because a power
// cut during a move could leave it in two. That name has the time that it had then. If it's given
// an earlier one, that goes in the name of an empty note beside it, since a sealer may be using the
// trigger's own name. trigger_names.stet spells all of these.
//
// The trigger for a vital logger's death is made beforehand, and waits under a hidden name too.
// It's raised by one rename, which only one process can do.
//
// There may be any number of triggers, so each loop over their files lets a logger go on listening.
import file_details
import io
import system { FileTime }
import tasks
import unix { Metadata }
import ./bench { Bench }
import ./incidents { Trigger }
import ./trigger_names { Armed, Id, id_in, max_name_bytes }

// Sealing takes many times a reason's size in memory, and any program can make a huge file.
const max_read_bytes = 65_536

// A byte that isn't UTF-8 becomes three, so what's read can grow to 196,608 bytes. The rest is room
// for a logger's name and the few words that are added.
pub const max_reason_bytes = 200_000

// One process's way to raise triggers. It prepares each under the same hidden name, so that failed
// tries don't pile up.
pub type Source { name: Text, draft: Text }

pub fn Source.new(name: Str) -> Source { Source { name, draft: Id(name).file_name(:draft) } }

// If this fails there's no trigger, so it's safe to try again. The trigger survives a power cut
// once `sync` has succeeded.
pub fn Source.raise(self, bench: Bench, at: Moment, reason: [u8]) {
  folder = bench.folder(:triggers)
  @write_draft(folder, at, reason)
  folder.sync(@draft)
  folder.rename(@draft, @next_first_name(), durable: false)
}

// Each has a tag of its own, so it can't replace an earlier trigger, or share its aliases.
fn Source.next_first_name(self) -> Text { Id(@name).text }

// Like `raise`, but it doesn't wait for the disk, so a power cut may lose the reason. The trigger
// gets the name that `raise` and a pick-up would give it, since that keeps its time.
pub fn Source.raise_in_haste(self, bench: Bench, at: Moment, reason: [u8]) {
  folder = bench.folder(:triggers)
  @write_draft(folder, at, reason)
  id = Id(@next_first_name()).with_time(at)
  folder.rename(@draft, id.file_name(:pending), durable: false)
}

fn Source.write_draft(self, folder: io.Folder, at: Moment, reason: [u8]) {
  folder.save(@draft, reason, durable: false)
  file_details.set_metadata(folder, @draft, modified: FileTime.of(at), accessed: FileTime.of(at))
}

// The file is empty, so that a full disk doesn't stop this. It only holds the end of a logger's
// name that's too long for its own.
pub fn arm(bench: Bench, logger: Str, pass: Int, started: Moment) -> Armed {
  run = Armed { logger, pass, started, id: Id(logger) }
  folder = bench.folder(:triggers)
  if logger.size <= max_name_bytes {
    make_empty(folder, run.file_name())
  } else {
    folder.save(run.file_name(), logger.bytes[max_name_bytes..])
  }

  run
}

// It syncs by a call of its own, since other tasks can run during that one.
fn make_empty(folder: io.Folder, name: Str) {
  _ = folder.open_to_write(name, durable: false)
  folder.sync()
}

pub fn disarm(bench: Bench, run: Armed) { bench.folder(:triggers).remove(run.file_name()) }

pub fn armed(bench: Bench) -> List<Armed> {
  folder = bench.folder(:triggers)
  folder.list_names().filter_map(name => {
    var run = try trigger_names.armed_in(name)
    if run.logger.size == max_name_bytes {
      run.logger += folder.read_text(name) catch io.Error { reason: :missing, .. } {
        return none  // It was fired or disarmed after the listing.
      }
    }

    some(run)
  })
}

// Raises the trigger as one that's already picked up, unless it's no longer armed.
pub fn fire(bench: Bench, run: Armed, at: Moment) {
  folder = bench.folder(:triggers)
  rename_if_there(folder, run.file_name(), run.death_id(at).file_name(:pending))
  folder.sync()
}

// Returns none if there's no regular file there, as when another process has just renamed it.
fn look_up(folder: io.Folder, name: Str) -> io.Stat? {
  _ = tasks.yield_now()
  stat = try folder.stat(name)
  if stat.kind is :file { stat } else { none }
}

// A trigger that still has its first name, and so has no id.
data Untaken { name: Text, at: Moment, inode: Int }

fn untaken(folder: io.Folder) -> List<Untaken> {
  folder.list_names().filter(trigger_names.is_first_name).filter_map(name => {
    stat = try look_up(folder, name)
    some(Untaken { name, at: stat.modified.moment(), inode: stat.inode })
  })
}

fn taken(folder: io.Folder) -> List<Trigger> {
  folder.list_names().filter_map(name => {
    id = try id_in(name, :taken)
    stat = try look_up(folder, name)
    some(Trigger { at: stat.modified.moment(), id, inode: stat.inode })
  })
}

// Returns the times of the triggers that haven't been picked up yet.
pub fn arrived(bench: Bench) -> List<Moment> {
  folder = bench.folder(:triggers)
  untaken(folder).map(one => one.at) + taken(folder).map(one => one.at)
}

// Returns the triggers that have been picked up, and whose incidents aren't sealed yet.
pub fn pending(bench: Bench) -> List<Trigger> {
  list_pending(bench.folder(:triggers)).map(one => copy one.trigger)
}

pub fn aliases(trigger: Trigger) -> List<Text> {
  trigger_names.aliases(trigger.id.first_name(), trigger.id.time() else trigger.at, trigger.inode)
}

// Returns the aliases of every trigger that's waiting. It looks in the order in which they move, so
// it misses none that's picked up meanwhile.
pub fn waiting_aliases(bench: Bench) -> Set<Text> {
  folder = bench.folder(:triggers)
  var found = Set<Text>()
  for one in untaken(folder) {
    found.extend(trigger_names.aliases(one.name, one.at, one.inode))
  }

  for trigger in taken(folder) { found.extend(aliases(trigger)) }
  for trigger in pending(bench) { found.extend(aliases(trigger)) }
  found
}

// `fixed` is the earliest time that names have for the trigger. One that an older version picked up
// begins with none.
data Pending { trigger: Trigger, fixed: Moment? }

fn list_pending(folder: io.Folder) -> List<Pending> {
  names = folder.list_names()
  var notes = Map<Text, List<Moment>>()
  for name in names {
    if id_in(name, :earlier) is some(note) and note.time() is some(at) {
      notes.get_or_insert(note.stem(), []).push(at)
    }
  }

  names.filter_map(name => {
    _ = tasks.yield_now()
    id = try id_in(name, :pending)
    file = try file_details.metadata_in(folder, name)
    if file.kind is not :file { return none }
    fixed = notes.get(id.stem())?.min() else id.time()

    // A death's file is as old as its run, which says nothing of the fault.
    at = if id.dead_logger() is none { fault_time(fixed, file) } else { try fixed }
    some(Pending { trigger: Trigger { at, id, inode: file.inode }, fixed })
  })
}

fn fault_time(fixed: Moment?, file: Metadata) -> Moment {
  // Nothing that's done to its file moves a trigger later.
  claim if fixed is some(at) { result <= at }

  latest = fixed else return file.modified.moment()

  // A write gives no time, though its stamp can be earlier after the clock is set back. It stamps
  // the contents and the inode alike, and unlike a plain `touch`, leaves the time of access alone.
  was_written = file.modified == file.changed and file.modified != file.accessed
  if was_written { latest } else { min(latest, file.modified.moment()) }
}

// Gives each new trigger an id of its own, so that whoever wrote it can use its name again, and
// fixes its time. Only one rename of a file can succeed, so this needs no lock.
pub fn pick_up(bench: Bench) {
  folder = bench.folder(:triggers)

  // The time is read after this first rename. Until then, the name could pass to another trigger.
  for one in untaken(folder) {
    rename_if_there(folder, one.name, Id(one.name).file_name(:taken))
  }

  news = taken(folder)
  for Trigger { at, id, .. } in news {
    rename_if_there(folder, id.file_name(:taken), id.with_time(at).file_name(:pending))
  }

  if not news.is_empty() { folder.sync() }
}

fn rename_if_there(folder: io.Folder, from: Str, to: Str) {
  _ = tasks.yield_now()
  folder.rename(from, to, durable: false) catch io.Error { reason: :missing, .. } {}
}

// Fixes each earlier time that a file has been given, so that a later write can't take it back.
pub fn note_earlier_times(bench: Bench) {
  folder = bench.folder(:triggers)
  for Pending { trigger, fixed } in list_pending(folder) {
    if fixed == trigger.at { continue }
    make_empty(folder, trigger.id.with_time(trigger.at).file_name(:earlier))
  }
}

pub fn sync(bench: Bench) { bench.folder(:triggers).sync() }

pub fn reason(bench: Bench, trigger: Trigger) -> Text {
  // However large the file is, its reason is small enough for every process to hold.
  claim if succeeds { result.size <= max_reason_bytes }

  text = read_start(bench, trigger)
  logger = trigger.id.dead_logger() else return text
  "{logger}{text} died"  // The file has the rest of a long name.
}

// A file that this user may not read is still a trigger.
fn read_start(bench: Bench, trigger: Trigger) -> Text {
  folder = bench.folder(:triggers)
  file = folder.open(trigger.id.file_name(:pending)) catch io.Error { reason: :denied, .. } {
    return "(the trigger file couldn't be read)"
  }

  var buffer = List.filled(max_read_bytes + 1, u8(0))
  size = file.read_at(0, edit buffer)
  if size <= max_read_bytes { return buffer[..size].trim().utf8_lossy() }
  buffer[..max_read_bytes].trim_partial_char().trim().utf8_lossy() + " (cut short)"
}

pub fn remove(bench: Bench, ids: [Id]) {
  folder = bench.folder(:triggers)
  for id in ids {
    _ = tasks.yield_now()
    folder.remove(id.file_name(:pending), durable: false)
  }

  // A note can be written just after its trigger goes, so this takes all that have none.
  names = folder.list_names()
  stems = Set.of(names.filter_map(name => copy (try id_in(name, :pending)).stem()))
  for name in names {
    if id_in(name, :earlier) is some(note) and not stems.has(note.stem()) {
      folder.remove(name, durable: false)
    }
  }

  folder.sync()
}

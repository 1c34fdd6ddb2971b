// Trigger files. Any regular file in triggers/ is one: its modification time is the time of the
// fault, and its text is the reason. So there's no such thing as a malformed trigger.
import codec
import file_details
import io
import system { FileTime }
import ./bench { Bench }
import ./incidents { Trigger }

// Leaves room for a tag within the 255 bytes that Linux allows a name.
const max_name_bytes = 200

fn with_unique_tag(name: Str) -> Text {
  "{name.first_bytes(max_name_bytes)}.{codec.hex(Random.bytes(8))}"
}

// A hidden name is how a writer prepares a trigger before anyone may act on it.
fn list(folder: Path) -> List<Trigger> {
  io.list(folder)
    .filter(entry => entry.stat.kind is :file and not entry.name.starts_with("."))
    .map(entry => Trigger { at: entry.stat.modified.moment(), id: entry.name })
}

pub fn raise(bench: Bench, source: Str, at: Moment, reason: [u8]) {
  name = with_unique_tag(source)
  hidden = bench.entry(:inbox, ".{name}")
  io.save(hidden, reason, durable: false)
  file_details.set_times(hidden, FileTime.of(at), FileTime.of(at))
  io.rename(hidden, bench.entry(:inbox, name))
}

// Returns the triggers that no logger has picked up yet.
pub fn in_inbox(bench: Bench) -> List<Trigger> { list(bench.folder(:inbox)) }

// Returns the triggers that have been picked up, and whose incidents aren't sealed yet.
pub fn pending(bench: Bench) -> List<Trigger> { list(bench.folder(:pending)) }

// Moves the new triggers to pending/, where each gets a name of its own, so that whoever wrote one
// can use its name again. Only one rename of a file can succeed, so this needs no lock.
pub fn pick_up(bench: Bench) {
  arrived = in_inbox(bench)
  if arrived.is_empty() { return }
  for trigger in arrived {
    target = bench.entry(:pending, with_unique_tag(trigger.id))
    io.rename(
      bench.entry(:inbox, trigger.id),
      target,
      durable: false,
    ) catch io.Error { reason: :missing, .. } {}
  }

  sync(bench)
}

// The new folder goes first, so that a power cut can't leave a moved trigger in neither.
pub fn sync(bench: Bench) {
  io.sync(bench.folder(:pending))
  io.sync(bench.folder(:inbox))
}

// A file that this user may not read is still a trigger.
pub fn reason(bench: Bench, trigger: Trigger) -> Text {
  text = io.read(bench.entry(:pending, trigger.id)) catch io.Error { reason: :denied, .. } {
    return "(the trigger file couldn't be read)"
  }

  text.trim().utf8_lossy()
}

pub fn remove(bench: Bench, ids: [Text]) {
  for id in ids { io.remove(bench.entry(:pending, id), durable: false) }
  io.sync(bench.folder(:pending))
}

// Trigger files. Any regular file in triggers/ is one: its modification time is the time of the
// fault, and its text is the reason. So there's no such thing as a malformed trigger.
//
// A trigger that has been picked up gets a hidden name, which it keeps until its incident is
// sealed. It stays in the same folder, because a power cut during a move could leave it in both.
import codec
import file_details
import io
import system { FileTime }
import ./bench { Bench }
import ./incidents { Trigger }

const pending_prefix = ".pending."

// Leaves room for the prefix and a tag within the 255 bytes that Linux allows a name.
const max_name_bytes = 200

// Sealing takes many times a reason's size in memory, and any program can make a huge file.
const max_reason_bytes = 65_536

fn with_unique_tag(name: Str) -> Text {
  "{name.first_bytes(max_name_bytes)}.{codec.hex(Random.bytes(8))}"
}

fn pending_path(bench: Bench, id: Str) -> Path { bench.entry(:triggers, "{pending_prefix}{id}") }

// Returns none if there's no regular file there, as when another process has just renamed it.
fn look_up(path: Path, id: Str) -> Trigger? {
  stat = try io.stat_no_follow(path)
  if stat.kind is :file { Trigger { at: stat.modified.moment(), id } } else { none }
}

// One process's way to raise triggers. It prepares each under the same hidden name, so that failed
// tries don't pile up.
pub type Source { name: Text, draft: Text }

pub fn Source.new(name: Str) -> Source { Source { name, draft: ".new.{with_unique_tag(name)}" } }

// If this fails there's no trigger, so it's safe to try again. The trigger survives a power cut
// once `sync` has succeeded.
pub fn Source.raise(self, bench: Bench, at: Moment, reason: [u8]) {
  draft = bench.entry(:triggers, @draft)
  io.save(draft, reason, durable: false)
  file_details.set_times(draft, FileTime.of(at), FileTime.of(at))
  io.sync(draft)
  io.rename(draft, bench.entry(:triggers, with_unique_tag(@name)), durable: false)
}

// Returns the triggers that no logger has picked up yet. A hidden name is how a writer prepares one
// before anyone may act on it.
pub fn arrived(bench: Bench) -> List<Trigger> {
  io.list_names(bench.folder(:triggers))
    .filter(name => not name.starts_with("."))
    .filter_map(name => look_up(bench.entry(:triggers, name), name))
}

// Returns the triggers that have been picked up, and whose incidents aren't sealed yet.
pub fn pending(bench: Bench) -> List<Trigger> {
  io.list_names(bench.folder(:triggers)).filter_map(name => {
    look_up(bench.entry(:triggers, name), try name.strip_prefix(pending_prefix))
  })
}

// Gives each new trigger an id of its own, so that whoever wrote it can use its name again. Only
// one rename of a file can succeed, so this needs no lock.
pub fn pick_up(bench: Bench) {
  news = arrived(bench)
  for trigger in news {
    target = pending_path(bench, with_unique_tag(trigger.id))
    io.rename(
      bench.entry(:triggers, trigger.id),
      target,
      durable: false,
    ) catch io.Error { reason: :missing, .. } {}
  }

  if not news.is_empty() { sync(bench) }
}

pub fn sync(bench: Bench) { io.sync(bench.folder(:triggers)) }

// A file that this user may not read is still a trigger.
pub fn reason(bench: Bench, trigger: Trigger) -> Text {
  // However large the file is, its reason is small enough for every process to hold.
  claim if succeeds { result.size <= 200_000 }

  file = io.open(pending_path(bench, trigger.id)) catch io.Error { reason: :denied, .. } {
    return "(the trigger file couldn't be read)"
  }

  var buffer = List.filled(max_reason_bytes + 1, u8(0))
  size = file.read_at(0, edit buffer)
  if size <= max_reason_bytes { return buffer[..size].trim().utf8_lossy() }
  buffer[..max_reason_bytes].trim_partial_char().trim().utf8_lossy() + " (cut short)"
}

pub fn remove(bench: Bench, ids: [Text]) {
  for id in ids { io.remove(pending_path(bench, id), durable: false) }
  sync(bench)
}

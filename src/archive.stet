// The sealed incidents. Nothing here writes to a folder once it has its public name.
//
// An incident is written to .draft, which a crash abandons. Renaming that to .committed is the
// point of no return: whoever finds it there drops its triggers and publishes it, before sealing
// anything else. So a trigger can't be lost or sealed twice, wherever a sealer dies.
import error
import file_details
import io
import json
import time
import ./bench { Bench }
import ./report { File, Summary }
import ./triggers

const draft = ".draft"
const committed = ".committed"

// The right to seal, which one process has at a time.
pub type Turn { _lock: io.Lock }

// Returns none if another process is sealing.
pub fn take_turn(bench: Bench) -> Turn? {
  lock = io.lock("{bench.folder(:incidents)}/", 0s) catch io.Error { reason: :busy, .. } {
    return none
  }

  Turn { _lock: lock }
}

pub fn has_unpublished(bench: Bench) -> Bool { io.exists(bench.entry(:incidents, committed)) }

pub fn sync(bench: Bench) { io.sync(bench.folder(:incidents)) }

// Seals an incident with these files, and returns its name.
pub fn Turn.seal(self, bench: Bench, files: [File]) -> Text {
  // Nobody sees half of one: every file is written, and then synced, before the folder is renamed.
  claim before io.rename_new(_, _, _) {
    io.sync_tree returned _ and every file in files { io.save(_, file.contents, _) returned _ }
  }

  claim before io.save(_, _, _) { not io.sync_tree called and not io.rename_new called }
  claim before io.rename_new(_, _, _) { triggers.sync returned _ }

  folder = bench.entry(:incidents, draft)
  io.remove_tree(folder, durable: false)
  io.make_folders(folder, durable: false)
  for file in files {
    io.save("{folder}/{file.name}", file.contents, durable: false)
    make_read_only("{folder}/{file.name}")
  }

  io.sync_tree(folder)

  // Whoever picked up its triggers may not have synced yet, and they mustn't come back as new.
  triggers.sync(bench)
  io.rename_new(folder, bench.entry(:incidents, committed))
  @publish(bench)
}

// Finishes sealing the committed incident, and returns its name. It's safe to repeat.
pub fn Turn.publish(self, bench: Bench) -> Text {
  // A trigger is removed only if the durable incident lists it, and before that is published.
  claim before triggers.remove(_, ids) {
    io.sync returned _
      and last read_summary(_, name) returned summary
      and name == committed
      and ids == summary.triggers.map(fault => copy fault.id)
  }

  claim before io.rename_new(_, _, _) { triggers.remove returned _ }

  folder = bench.entry(:incidents, committed)
  sync(bench)  // The last sealer may have died before its rename was durable.
  summary = read_summary(bench, committed)
  triggers.remove(bench, summary.triggers.map(fault => copy fault.id))
  make_read_only(folder)

  name = unused_name(bench, summary)
  io.rename_new(folder, bench.entry(:incidents, name))
  name
}

// An incident is named for its first fault. A trigger that comes late can report the same time.
fn unused_name(bench: Bench, summary: Summary) -> Text {
  first = summary.triggers.first() else fail error.other("the committed incident has no trigger")
  stem = time.format_ms(first.at).replace(":", "-")
  var name = copy stem, count = 1
  while io.exists(bench.entry(:incidents, name)) {
    count += 1
    name = "{stem}_{count}"
  }

  name
}

fn make_read_only(path: Path) {
  details = file_details.metadata(path, follow: false) else fail io.error(path, :missing)
  file_details.chmod(path, details.mode & 0o555)
}

pub fn read_summary(bench: Bench, name: Str) -> Summary {
  saved = io.read("{bench.entry(:incidents, name)}/{report.summary_file}")
  json.decode_saved<Summary>(saved) catch e { fail error.other("incident {name} is damaged: {e}") }
}

// Returns the sealed incidents' names, earliest first.
pub fn names(bench: Bench) -> List<Text> {
  io.list_names(bench.folder(:incidents)).filter(name => {
    not name.starts_with(".") and io.exists("{bench.entry(:incidents, name)}/{report.summary_file}")
  })
}

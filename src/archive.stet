// The sealed incidents. Nothing here writes to a folder once it has its public name.
//
// An incident is written to .draft, which a crash abandons. Renaming that to .committed is the
// point of no return: whoever finds it there drops its triggers and publishes it, before sealing
// anything else. So a trigger can't be lost or sealed twice, wherever a sealer dies.
import error
import file_details
import io
import json
import time
import ./bench { Bench }
import ./report { File, Summary }
import ./trigger_names { Id }
import ./triggers

const draft = ".draft"
const committed = ".committed"

// The right to seal, which one process has at a time.
pub type Turn { _lock: io.Lock }

// Returns none if another process is sealing.
pub fn take_turn(bench: Bench) -> Turn? {
  lock = bench.folder(:incidents).lock(0s) catch io.Error { reason: :busy, .. } { return none }

  Turn { _lock: lock }
}

pub fn has_unpublished(bench: Bench) -> Bool { bench.folder(:incidents).exists(committed) }

pub fn sync(bench: Bench) { bench.folder(:incidents).sync() }

// Seals an incident with these files, and returns its name.
pub fn Turn.seal(self, bench: Bench, files: [File]) -> Text {
  // Nobody sees half of one: every file is written, and then synced, before the folder is renamed.
  claim before io.Folder.rename_new(_, _, _, _, _) {
    io.Folder.sync_tree returned _
      and every file in files { io.Folder.save(_, _, file.contents, _, _) returned _ }
  }

  claim before io.Folder.save(_, _, _, _, _) {
    not io.Folder.sync_tree called and not io.Folder.rename_new called
  }

  claim before io.Folder.rename_new(_, _, _, _, _) { triggers.sync returned _ }

  folder = bench.folder(:incidents)
  folder.remove_tree(draft, durable: false)
  folder.make_folders(draft, durable: false)
  for file in files {
    folder.save("{draft}/{file.name}", file.contents, durable: false)
    make_read_only(folder, "{draft}/{file.name}")
  }

  folder.sync_tree(draft)

  // Whoever picked up its triggers may not have synced yet, and they mustn't come back as new.
  triggers.sync(bench)
  folder.rename_new(draft, committed)
  @publish(bench)
}

// Finishes sealing the committed incident, and returns its name. It's safe to repeat.
pub fn Turn.publish(self, bench: Bench) -> Text {
  // A trigger is removed only if the durable incident lists it, and before that is published.
  claim before triggers.remove(_, ids) {
    io.Folder.sync returned _
      and last read_summary(_, name) returned summary
      and name == committed
      and ids == summary.triggers.map(fault => Id { text: fault.id })
  }

  claim before io.Folder.rename_new(_, _, _, _, _) { triggers.remove returned _ }

  folder = bench.folder(:incidents)
  sync(bench)  // The last sealer may have died before its rename was durable.
  summary = read_summary(bench, committed)
  triggers.remove(bench, summary.triggers.map(fault => Id { text: fault.id }))
  make_read_only(folder, committed)

  name = unused_name(folder, summary)
  folder.rename_new(committed, name)
  name
}

// An incident is named for its first fault. A trigger that comes late can report the same time.
fn unused_name(folder: io.Folder, summary: Summary) -> Text {
  first = summary.triggers.first() else fail error.other("the committed incident has no trigger")
  stem = time.format_ms(first.at).replace(":", "-")
  var name = copy stem, count = 1
  while folder.exists(name) {
    count += 1
    name = "{stem}_{count}"
  }

  name
}

fn make_read_only(folder: io.Folder, path: Str) {
  details = file_details.metadata_in(folder, path) else fail folder.error(path, :missing)
  file_details.set_metadata(folder, path, mode: details.mode & 0o555)
}

pub fn read_summary(bench: Bench, name: Str) -> Summary {
  saved = bench.folder(:incidents).read("{name}/{report.summary_file}")
  json.decode_saved<Summary>(saved) catch e { fail error.other("incident {name} is damaged: {e}") }
}

// Returns the sealed incidents' names, earliest first.
pub fn names(bench: Bench) -> List<Text> {
  folder = bench.folder(:incidents)
  folder.list()
    .filter(entry => entry.stat.kind is :folder and not entry.name.starts_with("."))
    .map(entry => entry.name)
    .filter(name => folder.exists("{name}/{report.summary_file}"))
}

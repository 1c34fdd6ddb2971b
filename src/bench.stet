// The folder that a bench's processes share. It's their only way to reach each other.
//
// Another bench can take its place at any moment. So no other module gets a path into it, only a
// folder that was opened while this bench was there.
import bytes
import error
import file_watch
import io
import tasks
import ./policy { Policy }

// A process has 2 s to leave a bench that has replaced its own.
const replacement_check_interval = 1s

pub type Area = triggers | loggers | incidents

// A bench is known by its settings file, which `init` makes once and nothing changes.
pub type Bench { top: Path, settings: io.Stat, pub readonly policy: Policy }

pub data Replaced {}

pub Replaced is Shown {
  fn text(self) -> LogLine { "the bench was replaced by another" }
}

fn area_path(top: Path, area: Area) -> Path { "{top}/{area.name}" }
fn settings_path(top: Path) -> Path { "{top}/settings" }

// Fails unless this bench is in its place. What's done through the result can't reach a later one.
pub fn Bench.folder(self, area: Area) -> io.Folder {
  // The check comes second, so that it vouches for the folder that was opened.
  folder = io.Folder.open_to_edit(area_path(@top, area))
  @check_in_place()
  folder
}

// Makes the area again, if it was removed by hand.
pub fn Bench.restore(self, area: Area) {
  top = io.Folder.open_to_edit(@top)
  @check_in_place()
  if not top.exists(area.name) { top.make_folders(area.name) }
}

fn Bench.check_in_place(self) {
  found = io.stat(settings_path(@top)) else fail io.error(settings_path(@top), :missing)
  if not found.is_same_file(@settings) { fail Replaced {} }
}

fn Bench.is_replaced(self) -> Bool {
  @check_in_place() catch e { return e is Replaced(_) }
  false
}

pub fn Bench.watch(self, area: Area) -> file_watch.TreeWatch {
  file_watch.watch_tree(area_path(@top, area), [])
}

// Makes a bench, or accepts one that already has this policy. The policy can't be replaced, since
// running loggers would go on using the old one.
pub fn create(top: Path, policy: Policy) {
  check_place(top)
  for area in Area.all { io.make_folders(area_path(top, area)) }
  io.save_new(settings_path(top), bytes.encode(policy)) catch io.Error { reason: :exists, .. } {
    if open_settings(top).1 != policy { fail error.other("that bench already has other settings") }
    io.sync(top)
  }
}

// A bench renames and removes what's in its areas, so a new one mustn't adopt anything there.
fn check_place(top: Path) {
  // The areas come first, since another `init` may make the bench meanwhile, and a logger fill
  // them.
  occupied = Area.all.map(area => area_path(top, area)).filter(path => holds_anything(path))
  has_settings = io.exists(settings_path(top))
  if occupied.first() is some(folder) {
    refusal: LogLine = "can't make a bench, since {folder.display()} isn't empty"
    if not has_settings { fail error.other(refusal) }
    _ = open_settings(top) catch e { fail error.other("{refusal}, and {e}") }
  } else if has_settings {
    _ = open_settings(top)
  }
}

fn holds_anything(folder: Path) -> Bool {
  names = io.list_names(folder) catch io.Error { reason: :missing, .. } { return false }
  not names.is_empty()
}

fn open_settings(top: Path) -> (io.File, Policy) {
  file = io.open(settings_path(top)) catch io.Error { reason: :missing, .. } {
    fail error.other("{top.display()} isn't a bench: make one with `moment init`")
  }

  policy = bytes.try_decode<Policy>(file.read_all())
    else fail error.other("the bench's settings are damaged")
  (file, policy)
}

// Does the work on the bench that's here now. If another takes its place, this cancels the work and
// fails.
pub fn with_open<E>(top: Path, work: fn(Bench) fails E) {
  // The file stays open throughout, or a later bench's could be given the same inode.
  (file, policy) = open_settings(top)
  bench = Bench { top, settings: file.stat(), policy }
  var was_replaced = false
  tasks.cancel_when_with(
    edit was_replaced,
    () => work(bench),
    (edit found) => {
      while not found and tasks.sleep(replacement_check_interval) is :woke {
        found = bench.is_replaced()
      }
    },
  ) catch e {
    if not was_replaced and not bench.is_replaced() { fail e }
    was_replaced = true
  }

  _ = take file
  if was_replaced { fail Replaced {} }
}

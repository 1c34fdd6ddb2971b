// The folder that a bench's processes share. It's their only way to reach each other.
import bytes
import error
import io
import ./policy { Policy }

pub type Area = triggers | loggers | incidents
pub type Bench { top: Path, pub readonly policy: Policy }

pub fn Bench.folder(self, area: Area) -> Path { "{@top}/{area.name}" }
pub fn Bench.entry(self, area: Area, name: Str) -> Path { "{@folder(area)}/{name}" }

// Makes a bench, or accepts one that already has this policy. The policy can't be replaced, since
// running loggers would go on using the old one.
pub fn create(top: Path, policy: Policy) {
  check_place(top)
  bench = Bench { top, policy }
  for area in Area.all { io.make_folders(bench.folder(area)) }
  io.save_new("{top}/settings", bytes.encode(policy)) catch io.Error { reason: :exists, .. } {
    if open(top).policy != policy { fail error.other("that bench already has other settings") }
    io.sync(top)
  }
}

// A bench renames and removes what's in its areas, so a new one mustn't adopt anything there.
fn check_place(top: Path) {
  // The areas come first, since another `init` may make the bench meanwhile, and a logger fill
  // them.
  occupied = Area.all.filter(area => holds_anything("{top}/{area.name}"))
  has_settings = io.exists("{top}/settings")
  if occupied.first() is some(area) {
    folder: Path = "{top}/{area.name}"
    refusal: LogLine = "can't make a bench, since {folder.display()} isn't empty"
    if not has_settings { fail error.other(refusal) }
    _ = open(top) catch e { fail error.other("{refusal}, and {e}") }
  } else if has_settings {
    _ = open(top)
  }
}

fn holds_anything(folder: Path) -> Bool {
  names = io.list_names(folder) catch io.Error { reason: :missing, .. } { return false }
  not names.is_empty()
}

pub fn open(top: Path) -> Bench {
  saved = io.read("{top}/settings") catch io.Error { reason: :missing, .. } {
    fail error.other("{top.display()} isn't a bench: make one with `moment init`")
  }

  policy = bytes.try_decode<Policy>(saved) else fail error.other("the bench's settings are damaged")
  Bench { top, policy }
}

// The folder that a bench's processes share. It's their only way to reach each other.
import bytes
import error
import io
import ./policy { Policy }

pub type Area = triggers | loggers | incidents
pub type Bench { top: Path, pub readonly policy: Policy }

pub fn Bench.folder(self, area: Area) -> Path { "{@top}/{area.name}" }
pub fn Bench.entry(self, area: Area, name: Str) -> Path { "{@folder(area)}/{name}" }

// Makes a bench, or accepts one that already has this policy. The policy can't be replaced, since
// running loggers would go on using the old one.
pub fn create(top: Path, policy: Policy) {
  bench = Bench { top, policy }
  for area in Area.all { io.make_folders(bench.folder(area)) }
  io.save_new("{top}/settings", bytes.encode(policy)) catch io.Error { reason: :exists, .. } {
    if open(top).policy != policy { fail error.other("that bench already has other settings") }
    io.sync(top)
  }
}

pub fn open(top: Path) -> Bench {
  saved = io.read("{top}/settings") catch io.Error { reason: :missing, .. } {
    fail error.other("{top.display()} isn't a bench: make one with `moment init`")
  }

  policy = bytes.try_decode<Policy>(saved) else fail error.other("the bench's settings are damaged")
  Bench { top, policy }
}

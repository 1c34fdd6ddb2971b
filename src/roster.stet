// Which loggers a bench has, and which of them are running.
//
// Each logger has a folder in loggers/, for its pieces and its marks. It locks the folder while it
// runs, and the kernel lets go however it ends, so the lock tells a dead logger from a late one.
import error
import io
import ./bench { Bench }
import ./piece_files
import ./retirement

pub type Name = Text where is_name(it), "may only have letters, digits, - and _"

fn is_name(text: Str) -> Bool {
  not text.is_empty() and text.bytes.all(c => c.is_letter() or c.is_digit() or c is '-' | '_')
}

// Returns every logger that has ever run here, even one that's retired.
pub fn names(bench: Bench) -> List<Text> {
  bench.folder(:loggers)
    .list()
    .filter(entry => entry.stat.kind is :folder and is_name(entry.name))
    .map(entry => entry.name)
}

pub fn has_joined(bench: Bench, logger: Str) -> Bool { bench.folder(:loggers).exists(logger) }

pub fn folder_of(bench: Bench, logger: Str) -> io.Folder {
  bench.folder(:loggers).subfolder(logger)
}

// The logger counts as running until the result is dropped. If it was retired, it no longer is.
pub fn enroll(bench: Bench, logger: Name) -> io.Lock {
  // A retirement is undone only once no other can be made.
  claim before retirement.bring_back(_, _) { io.Folder.lock(shared: false) returned _ }
  claim if succeeds { retirement.bring_back(_, logger) returned _ }

  bench.folder(:loggers).make_folders(logger)
  folder = folder_of(bench, logger)

  // It has to wait a little, because `keep_stopped` holds the lock for an instant.
  lock = folder.lock(2s) catch io.Error { reason: :busy, .. } {
    fail error.other("a logger named {logger} is already running")
  }

  piece_files.remove_unfinished(folder)
  retirement.bring_back(bench, logger)
  lock
}

// Keeps the logger from starting until the result is dropped, or returns none if it's running. The
// lock is shared, so that nobody takes it for the logger's own.
pub fn keep_stopped(bench: Bench, logger: Str) -> io.Lock? {
  folder = folder_of(bench, logger)
  lock = folder.lock(0s, shared: true) catch io.Error { reason: :busy, .. } { return none }
  lock
}

pub fn is_running(bench: Bench, logger: Str) -> Bool { keep_stopped(bench, logger) is none }

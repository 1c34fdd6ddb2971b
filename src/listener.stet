// The task that reads a logger's input. It touches no file, so a slow disk doesn't make it miss
// anything.
import streams
import system
import tasks
import ./memory { Noticed, Recent, urgent }

// How often a quiet logger notes that it's still listening. It's well under history.stall_limit.
const heartbeat = 100ms

// Notes that the logger is listening now, and makes an alarm of a silence that has just begun.
pub fn look_at_clock(name: Str) {
  if Recent.advance(Clock.now()) is some(at) {
    Noticed.add(at, "{name} silent")
    urgent.wake_all()
  }
}

// Adds each line to the history. Returns why the input ended, if that was a failure.
pub fn listen(name: Str) -> system.FsError? {
  var lines = streams.LineReader.new(system.no_limit)
  loop {
    input = tasks.limit_waits(heartbeat, () => Stdin.read(65_536))
    look_at_clock(name)
    if Recent.oldest_set_back() is not none { urgent.wake_all() }
    var chunk = List<u8>(), has_ended = tasks.is_canceled(), failure: system.FsError? = none
    match take input {
      :ok(bytes) => chunk = bytes
      :timed_out | :canceled => {}
      :closed => has_ended = true
      :failed(reason) => (has_ended, failure) = (true, reason)
      :malformed => (has_ended, failure) = (true, :other)
    }

    while lines.next_from_buffer(edit chunk, has_ended) catch _ { panic("lines have no limit") } {
      is_whole = lines.line_with_ending().ends_with("\n")
      Recent.add(if is_whole { copy lines.line() } else { concat([lines.line(), " (cut short)"]) })
      if Noticed.notice(Recent.latest_time(), lines.line()) { urgent.wake_all() }
    }

    if has_ended { return failure }
    _ = tasks.yield_now()  // An input that's always ready mustn't starve the other tasks.
  }
}

// A logger's rolling history: its recent samples, and the times when it wasn't listening.
import ./pieces { Cause, Piece, Sample }
import ./spans { Span }

// A logger that goes this long without looking at its input can't vouch for that time. Lines wait
// in the pipe meanwhile, and it can't tell when they were written.
pub const stall_limit = 500ms

pub type History {
  keep: Duration,
  started: Moment,
  cause_before_start: Cause = :not_started,
  // The latest time seen. No later sample is stamped earlier, so all before this is final.
  now: Moment,
  line_count: Int = 0,
  samples: Deque<Sample> = Deque(),
  stalls: Deque<Span> = Deque(),
}

pub fn History.new(keep: Duration, now: Moment) -> History { History { keep, started: now, now } }

// Notes that the logger is listening at this time, and drops what's too old.
pub fn History.advance(edit self, clock: Moment) {
  if @now - clock > stall_limit {
    // The stamps so far belong to another timescale, and would put samples in the wrong incidents.
    self = History {
      ..History.new(@keep, clock),
      cause_before_start: :clock_changed,
      line_count: @line_count,
    }
  } else if clock - @now > stall_limit {
    @stalls.push_back(Span { from: @now + 1us, to: clock })
  }

  // After a small step back, time stands still until the clock catches up.
  @now = max(@now, clock)
  oldest = @oldest_kept()
  while @samples.first() is some(sample) and sample.at < oldest { @samples.pop_front() }
  while @stalls.first() is some(stall) and stall.to <= oldest { @stalls.pop_front() }
}

fn History.oldest_kept(self) -> Moment { max(@started, @now - @keep) }

pub fn History.latest_time(self) -> Moment { @now }

// Adds a line, stamped with the time of the last `advance`.
pub fn History.add(edit self, take text: List<u8>) {
  @line_count += 1
  @samples.push_back(Sample { at: @now, number: @line_count, text })
}

// Makes the latest samples final. Call it once the input has ended.
pub fn History.finish(edit self) { @now += 1us }

// Accounts for the part of `wanted` that has passed, in pieces that follow one another.
pub fn History.pieces(self, wanted: Span) -> List<Piece> {
  span = wanted.before(@now)
  var pieces = List<Piece>(), next = span.from
  for (gap, cause) in @gaps(span) {
    if gap.is_empty() { continue }
    if next < gap.from { pieces.push(@recording(Span { from: next, to: gap.from })) }
    pieces.push(Piece { span: gap, content: :lost(cause) })
    next = gap.to
  }

  if next < span.to { pieces.push(@recording(Span { from: next, to: span.to })) }
  pieces
}

// Returns the parts of `span` that the logger can't vouch for, in order. Some may be empty.
fn History.gaps(self, span: Span) -> List<(Span, Cause)> {
  kept = span.since(@oldest_kept())
  var gaps: List<(Span, Cause)> = [
    (span.before(@started), @cause_before_start),
    (span.within(Span { from: @started, to: @oldest_kept() }), :expired),
  ]
  for stall in @stalls { gaps.push((stall.within(kept), :stalled)) }
  gaps
}

fn History.recording(self, span: Span) -> Piece {
  // Most calls want only the newest samples, so search from that end.
  var first = @samples.size
  while first > 0 and @samples[first - 1].at >= span.from { first -= 1 }

  var samples = List<Sample>()
  for i in first..@samples.size {
    if @samples[i].at >= span.to { break }
    samples.push(@samples[i])
  }

  Piece { span, content: :recorded(samples) }
}

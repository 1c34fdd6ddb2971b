// A logger's rolling history: its recent samples, and the times when it wasn't listening or its
// instrument was silent. It covers one pass of the clock.
import ./holes { Hole, is_missing }
import ./pieces { Cause, Piece, Sample }
import ./spans { Span, is_in_any }

// A logger that goes this long without looking at its input can't vouch for that time. Lines wait
// in the pipe meanwhile, and it can't tell when they were written.
pub const stall_limit = 500ms

// How long an instrument may go without a line. It's forever unless its logger is vital.
pub type VitalTime = Duration where it >= 1s, "must be at least 1s"

pub type History {
  keep: Duration,
  pub readonly pass: Int,
  started: Moment,
  // When the logger first ran on this bench, if that's known, and why it lacks the time since.
  first_run: Moment?,
  cause_before_start: Cause = :dead,
  // The latest time seen. No later sample is stamped earlier, so all before this is final.
  now: Moment,
  line_count: Int = 0,
  samples: Deque<Sample> = Deque(),
  // The stalls, and the silences that have ended.
  lapses: Deque<Hole> = Deque(),
  vital: VitalTime,
  // The instrument is silent from this time on, unless a line comes.
  silent_from: Moment,
  is_silent: Bool = false,
  // The samples that have rolled away. Only proofs keep them.
  forgotten: ProofOnly<List<Sample>> = proof_only([]),
}
  claim @started <= @now and @cause_before_start is :dead | :clock_changed
  claim every sample in @forgotten { @started <= sample.at < @now - @keep and sample.at <= @now }
  claim every sample in @samples { @started <= sample.at <= @now }
  claim are_in_order(@samples.items())
  claim every lapse in @lapses { lapse.span.from < lapse.span.to <= min(@now, @silent_from) }
  claim every lapse in @lapses { lapse.cause is :stalled | :silent }
  claim are_apart(@lapses.items())
  claim every sample in @samples { not is_missing(@lapses.items(), sample.at) }
  claim @started <= @silent_from and (not @is_silent or @silent_from <= @now)
  claim every sample in @heard() { sample.at + @vital <= @silent_from }
  claim every sample in @heard() {
    every lapse in @lapses {
      if lapse.cause is :silent {
        lapse.span.to <= sample.at or sample.at + @vital <= lapse.span.from
      }
    }
  }

spec fn are_in_order(samples: [Sample]) -> Bool {
  every i in 0..samples.size {
    every j in 0..i { samples[j].at <= samples[i].at }
  }
}

spec fn are_apart(lapses: [Hole]) -> Bool {
  every i in 0..lapses.size {
    every j in 0..i { lapses[j].span.to <= lapses[i].span.from }
  }
}

// Every line that was added since the history began, whether or not it's still kept.
pub spec fn History.heard(self) -> [Sample] { @forgotten + @samples.items() }

// Why the logger can't vouch for a moment that has passed, or none if it can.
spec fn History.loss_at(self, t: Moment) -> Cause? {
  if t < @started {
    return if @first_run is some(first) and t < first { :not_started } else { @cause_before_start }
  }

  if t < @now - @keep { return :expired }
  if @has_lapse(:stalled, t) { return :stalled }
  if @has_lapse(:silent, t) or t >= @silent_from { :silent } else { none }
}

spec fn History.has_lapse(self, cause: Cause, t: Moment) -> Bool {
  any lapse in @lapses {
    lapse.cause == cause and lapse.span.from <= t < lapse.span.to
  }
}

pub fn History.new(
  keep: Duration,
  now: Moment,
  first_run: Moment?,
  pass: Int = 0,
  vital: VitalTime = forever,
) -> History {
  claim result.keep == keep and result.pass == pass and result.started == now and result.now == now
  claim result.heard() == [] and result.line_count == 0
  claim result.lapses.is_empty()
    and result.first_run == first_run
    and result.cause_before_start == :dead
  claim result.vital == vital and result.silent_from == now + vital and not result.is_silent

  History { keep, pass, started: now, first_run, now, vital, silent_from: now + vital }
}

// It has nothing of the earlier pass but the count of lines, and says why.
pub spec fn History.is_next_after(self, earlier: History, clock: Moment) -> Bool {
  @pass == earlier.pass + 1
    and @keep == earlier.keep
    and @line_count == earlier.line_count
    and @now == clock
    and @started == clock
    and @heard() == []
    and @first_run is none
    and @cause_before_start == :clock_changed
    and @lapses.is_empty()
    and @vital == earlier.vital
    and @is_silent == earlier.is_silent
    and @silent_from == if earlier.is_silent { clock } else { clock + @vital }
}

// Returns the history that begins when the clock is found to be set back to this time.
pub fn History.next_pass(self, clock: Moment) -> History {
  History {
    ..History.new(@keep, clock, none, @pass + 1, @vital),
    cause_before_start: :clock_changed,
    line_count: @line_count,
    silent_from: @silent_from_after_gap(clock),
    is_silent: @is_silent,
  }
}

// A stall or a set-back isn't the instrument's doing, so a count that hasn't run out starts again.
fn History.silent_from_after_gap(self, clock: Moment) -> Moment {
  if @is_silent { clock } else { clock + @vital }
}

// Notes that the logger is listening at this time, and drops what's too old. If the instrument has
// newly fallen silent, returns when.
pub fn History.advance(edit self, clock: Moment) -> Moment? {
  claim @keep == old @keep and @pass == old @pass and @line_count == old @line_count

  // Time doesn't run backward, and what was heard stays the same.
  claim @now == max(old @now, clock) and @heard() == (old self).heard()
  claim @started == old @started and @cause_before_start == old @cause_before_start
  claim @first_run == old @first_run and @vital == old @vital

  // A stall is exactly the time between two looks that are over half a second apart.
  claim every t: Moment {
    if @started <= t and @now - @keep <= t {
      @has_lapse(:stalled, t)
        == ((old self).has_lapse(:stalled, t)
          or (clock - old @now > 500ms and old @now < t < clock))
    }
  }

  // Only a stall restarts the count, and only if that hasn't run out. A silence is reported once.
  spec has_stalled = clock - old @now > 500ms
  claim if not has_stalled { @silent_from == old @silent_from }
  claim if has_stalled {
    @silent_from == if old @is_silent { clock } else { clock + @vital }
  }

  claim @is_silent == (old @is_silent or @now > @silent_from)
  claim result == if @is_silent and not old @is_silent { some(@silent_from) } else { none }

  // Time that has passed keeps its cause until it expires. Only `finish` can leave a count overrun.
  claim if old @is_silent or old @now <= old @silent_from {
    every t: Moment {
      if @now - @keep <= t < old @now { @loss_at(t) == (old self).loss_at(t) }
    }
  }

  // However a silence goes on, none of it is vouched for.
  claim if old @is_silent {
    every t: Moment {
      if t >= old @silent_from { @loss_at(t) is not none }
    }
  }

  // It keeps only a short history.
  claim every sample in @samples { sample.at >= @now - @keep }

  if clock - @now > stall_limit {
    stall = Span { from: @now + 1us, to: clock }
    silent_from = @silent_from_after_gap(clock)
    if @is_silent {
      add_lapse(edit @lapses, Span { from: @silent_from, to: stall.from }, :silent)
    }

    add_lapse(edit @lapses, stall, :stalled)
    @silent_from = silent_from
  }

  // After a small step back, time stands still until the clock catches up.
  @now = max(@now, clock)
  oldest = @oldest_kept()
  spec earlier = @samples.items()
  drop_while(edit @samples, sample => sample.at < oldest)
  @forgotten = proof_only(@forgotten + earlier[..earlier.size - @samples.size])
  drop_while(edit @lapses, lapse => lapse.span.to <= oldest)

  if @is_silent or @now <= @silent_from { return none }
  @is_silent = true
  @silent_from
}

fn add_lapse(edit lapses: Deque<Hole>, span: Span, cause: Cause) {
  if not span.is_empty() { lapses.push_back(Hole { span, cause }) }
}

fn drop_while<T>(edit queue: Deque<T>, is_old: pure fn(T) -> Bool) {
  spec items = (old queue).items()
  claim queue.size <= items.size and identical(queue.items(), items[items.size - queue.size..])
  claim every item in items[..items.size - queue.size] { is_old(item) }
  claim if queue.first() is some(item) { not is_old(item) }

  while queue.first() is some(item) and is_old(item) { _ = queue.pop_front() }
}

fn History.oldest_kept(self) -> Moment { max(@started, @now - @keep) }

pub fn History.latest_time(self) -> Moment { @now }

// Adds a line, stamped with the time of the last `advance`.
pub fn History.add(edit self, take text: List<u8>) {
  claim @heard() == (old self).heard() + [Sample { at: @now, number: @line_count, text: old text }]
  claim @line_count == old @line_count + 1
  claim identical(self, History {
    ..old self,
    line_count: @line_count,
    samples: @samples,
    lapses: @lapses,
    silent_from: @now + @vital,
    is_silent: false,
  })

  // It ends a silence, and changes nothing of the time before it.
  claim every t: Moment {
    if t < @now { @loss_at(t) == (old self).loss_at(t) }
  }

  add_lapse(edit @lapses, Span { from: @silent_from, to: @now }, :silent)
  @silent_from = @now + @vital
  @is_silent = false
  @line_count += 1
  @samples.push_back(Sample { at: @now, number: @line_count, text })
}

// Makes the latest samples final. Call it once the input or the pass has ended.
pub fn History.finish(edit self) {
  claim identical(self, History { ..old self, now: old @now + 1us })

  @now += 1us
}

// A recorded piece has just the lines that were heard in its span, in order, and the logger can
// vouch for all of that span. A lost piece gives the true cause for every moment of it.
spec fn History.vouches_for(self, piece: Piece) -> Bool {
  match piece.content {
    :recorded(samples) => {
      samples == @heard().filter(sample => piece.span.from <= sample.at < piece.span.to)
        and every t: Moment {
          if piece.span.from <= t < piece.span.to { @loss_at(t) is none }
        }
    }
    :lost(cause) => every t: Moment {
      if piece.span.from <= t < piece.span.to { @loss_at(t) == cause }
    }
  }
}

// The pieces follow one another from `from` to `to`, with no gap or overlap, and none is empty.
spec fn fill_exactly(from: Moment, to: Moment, pieces: [Piece]) -> Bool {
  if pieces.is_empty() { return to <= from }
  pieces[0].span.from == from
    and pieces[pieces.size - 1].span.to == to
    and (every piece in pieces { piece.span.from < piece.span.to })
    and every i in 1..pieces.size { pieces[i - 1].span.to == pieces[i].span.from }
}

spec fn is_accounted_for(t: Moment, pieces: [Piece]) -> Bool {
  any piece in pieces { piece.span.from <= t < piece.span.to }
}

// Returns what the logger has yet to hand over, given the spans that are already `saved`.
pub fn History.owed(self, requests: [Span], saved: [Span]) -> List<Piece> {
  claim every t: Moment {
    is_accounted_for(t, result) == (is_in_any(t, requests) and t < @now and not is_in_any(t, saved))
  }

  claim every piece in result { @vouches_for(piece) and piece.is_sound() }

  // The vital time after a line is never called silent.
  claim every piece in result {
    every sample in @heard() {
      if piece.content is :lost(:silent) {
        every t: Moment {
          if piece.span.from <= t < piece.span.to { not sample.at <= t < sample.at + @vital }
        }
      }
    }
  }

  // A line that's recent enough to be kept is never written off as lost.
  claim every sample in @heard() {
    if is_accounted_for(sample.at, result) and sample.at >= @now - @keep {
      any piece in result { piece.content is :recorded(samples) and samples.has(sample) }
    }
  }

  var pieces = List<Piece>(), covered = copy saved
  for done, request in requests {
    invariant every t: Moment {
      is_accounted_for(t, pieces)
        == (is_in_any(t, requests[..done]) and t < @now and not is_in_any(t, saved))
    }

    pieces.append(request.without(covered).flat_map(span => @pieces(span)))
    covered.push(request)
  }

  pieces
}

// Accounts for the part of `wanted` that has passed.
fn History.pieces(self, wanted: Span) -> List<Piece> {
  claim every t: Moment {
    is_accounted_for(t, result) == (wanted.from <= t < wanted.to and t < @now)
  }

  claim fill_exactly(wanted.from, min(wanted.to, @now), result)
  claim every piece in result { @vouches_for(piece) }
  claim every piece in result { piece.is_sound() }

  span = wanted.before(@now)
  gaps = @gaps(span)
  var pieces = List<Piece>(), next = span.from
  for done, (gap, cause) in gaps {
    invariant next >= span.from and fill_exactly(span.from, next, pieces)
    invariant every t: Moment { is_accounted_for(t, pieces) == (span.from <= t < next) }
    invariant pieces.is_empty() or span.from < next <= span.to
    invariant every k in 0..done { gaps[k].0.is_empty() or gaps[k].0.to <= next }
    invariant every k in done..gaps.size { gaps[k].0.is_empty() or next <= gaps[k].0.from }

    if gap.is_empty() { continue }
    if next < gap.from { pieces.push(@recording(Span { from: next, to: gap.from })) }
    pieces.push(Piece { span: gap, content: :lost(cause) })
    next = gap.to
  }

  if next < span.to { pieces.push(@recording(Span { from: next, to: span.to })) }
  pieces
}

// Returns the parts of `span` that the logger can't vouch for, in order. Some may be empty.
fn History.gaps(self, span: Span) -> List<(Span, Cause)> {
  claim every (gap, _) in result { span.from <= gap.from and gap.to <= span.to }
  claim every i in 0..result.size {
    every j in 0..i { result[j].0.to <= result[i].0.from }
  }

  claim every (gap, cause) in result {
    every t: Moment {
      if gap.from <= t < gap.to { @loss_at(t) == cause }
    }
  }

  claim every t: Moment {
    if span.from <= t < span.to and @loss_at(t) is not none {
      any (gap, _) in result { gap.from <= t < gap.to }
    }
  }

  kept = span.since(@oldest_kept())
  unheard = span.before(@started)
  joined = min(@first_run else span.from, @started)
  var gaps: List<(Span, Cause)> = [
    (unheard.before(joined), :not_started),
    (unheard.since(joined), @cause_before_start),
    (span.within(Span { from: @started, to: @oldest_kept() }), :expired),
  ]
  for lapse in @lapses { gaps.push((lapse.span.within(kept), lapse.cause)) }
  gaps.push((kept.since(@silent_from), :silent))
  gaps
}

fn History.recording(self, span: Span) -> Piece {
  proved require span.from < span.to,
    every t: Moment {
      if span.from <= t < span.to { @loss_at(t) is none }
    }

  claim result.span == span and result.is_sound()
  claim @vouches_for(result)

  Piece { span, content: :recorded(samples_in(span, @samples)) }
}

fn samples_in(span: Span, samples: Deque<Sample>) -> List<Sample> {
  proved require are_in_order(samples.items())
  claim result == samples.items().filter(sample => span.from <= sample.at < span.to)

  // Most calls want only the newest samples, so search from that end.
  spec all = samples.items()
  var first = samples.size
  while first > 0 and samples[first - 1].at >= span.from {
    invariant first <= all.size and every k in first..all.size { all[k].at >= span.from }

    first -= 1
  }

  var found = List<Sample>(), end = first
  while end < samples.size and samples[end].at < span.to {
    invariant first <= end <= all.size and found == all[first..end]

    found.push(samples[end])
    end += 1
  }

  proof filter_is_slice(all, span, first, end)
  found
}

// The samples in a span lie next to each other.
proof fn filter_is_slice(all: [Sample], span: Span, first: Int, end: Int) {
  require 0 <= first <= end <= all.size, are_in_order(all)
  require first == 0 or all[first - 1].at < span.from
  require end == all.size or all[end].at >= span.to
  require every k in first..end { span.from <= all[k].at < span.to }
  claim all.filter(sample => span.from <= sample.at < span.to) == all[first..end]
}

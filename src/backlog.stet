// What a logger saves in one round. Each piece costs two syncs, so a piece for each of many
// incidents would take longer than the logger remembers its lines.
import ./spans { Span, is_in_any }

// The latest spans are saved as they are, so that old triggers and a new fault don't take all the
// history between them.
const kept_apart = 2

// Returns the unsaved time until `now` that `requests` ask for. If that's in many parts, it adds
// the unsaved time between the earlier ones, which makes one span of them.
pub fn plan(requests: [Span], saved: [Span], now: Moment) -> List<Span> {
  // Nothing that's owed is put off.
  claim every t: Moment {
    if is_in_any(t, requests) and t < now and not is_in_any(t, saved) { is_in_any(t, result) }
  }

  claim every t: Moment {
    if is_in_any(t, result) { t < now and not is_in_any(t, saved) }
  }

  whole = spans.around(requests).before(now)
  owed = whole.without(whole.without(requests) + saved)
  if owed.size <= kept_apart + 1 { return owed }
  earlier = owed[..owed.size - kept_apart]
  gaps = spans.around(earlier).within(whole).without(saved)
  gaps.filter(gap => earlier.any(one => one.overlaps(gap))) + owed[earlier.size..]
}

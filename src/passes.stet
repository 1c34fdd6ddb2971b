// When the clock is set back, the same time comes twice. Each way through it is a pass, with a
// history of its own, since the stamps of one say nothing of when another was listening.
import ./history { History }
import ./pieces { Piece }
import ./spans { Span }

pub type Passes {
  current: History,
  // The passes that a set-back ended, until their loss has been dealt with.
  ended: Deque<History> = Deque(),
}

// The pass that a set-back ended, and how far that had got.
pub data SetBack { pass: Int, end: Moment }

pub fn Passes.new(keep: Duration, pass: Int, now: Moment) -> Passes {
  Passes { current: History.new(keep, now, pass) }
}

// Notes that the logger is listening at this time.
pub fn Passes.advance(edit self, clock: Moment) {
  spec earlier = old @current

  // Unless the clock is set well back, time doesn't run backward and what was heard stays the same.
  claim if earlier.latest_time() - clock > 500ms {
    @current.is_next_after(earlier, clock)
      and @ended.size == (old @ended).size + 1
      and identical(@ended.items()[..@ended.size - 1], (old @ended).items())
      and @ended[@ended.size - 1].pass == earlier.pass
      and @ended[@ended.size - 1].heard() == earlier.heard()
      and @ended[@ended.size - 1].latest_time() == earlier.latest_time() + 1us
  } else {
    @current.pass == earlier.pass
      and @current.latest_time() == max(earlier.latest_time(), clock)
      and @current.heard() == earlier.heard()
      and identical(@ended, old @ended)
  }

  if @current.latest_time() - clock > history.stall_limit {
    next = @current.next_pass(clock)
    @current.finish()
    @ended.push_back(replace(edit @current, next))
  } else {
    @current.advance(clock)
  }
}

pub fn Passes.add(edit self, take text: List<u8>) { @current.add(text) }
pub fn Passes.finish(edit self) { @current.finish() }
pub fn Passes.latest_time(self) -> Moment { @current.latest_time() }
pub fn Passes.pass(self) -> Int { @current.pass }

// A pass whose set-back has been dealt with owes nothing more.
pub fn Passes.owed(self, pass: Int, requests: [Span], saved: [Span]) -> List<Piece> {
  claim if pass == @current.pass { result == @current.owed(requests, saved) }

  if pass == @current.pass { return @current.owed(requests, saved) }
  for ended in @ended {
    if ended.pass == pass { return ended.owed(requests, saved) }
  }

  []
}

pub fn Passes.oldest_set_back(self) -> SetBack? {
  @ended.first().map(ended => SetBack { pass: ended.pass, end: ended.latest_time() })
}

pub fn Passes.drop_oldest_set_back(edit self) {
  claim identical(@current, old @current)

  @ended.pop_front()
}

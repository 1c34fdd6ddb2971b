// When the clock is set back, the same time comes twice. Each way through it is a pass, with a
// history of its own, since the stamps of one say nothing of when another was listening.
import ./history { History }
import ./pieces { Piece }
import ./spans { Span }

pub type Passes {
  current: History,
  // The passes that a set-back ended, until their loss has been dealt with.
  ended: Deque<History> = Deque(),
  // The time of each fault that's waiting for its incident, and the first pass that knew of it.
  faults: Map<Moment, Int> = Map(),
}

// The pass that a set-back ended, how far that had got, and the faults that came before it.
pub data SetBack { pass: Int, end: Moment, faults: List<Moment> }

pub fn Passes.new(take first: History) -> Passes { Passes { current: first } }

// Notes that the logger is listening at this time. If its instrument has newly fallen silent,
// returns when.
pub fn Passes.advance(edit self, clock: Moment) -> Moment? {
  spec earlier = old @current

  // Unless the clock is set well back, time doesn't run backward and what was heard stays the same.
  claim if earlier.latest_time() - clock > 500ms {
    @current.is_next_after(earlier, clock)
      and @ended.size == (old @ended).size + 1
      and identical(@ended.items()[..@ended.size - 1], (old @ended).items())
      and @ended[@ended.size - 1].pass == earlier.pass
      and @ended[@ended.size - 1].heard() == earlier.heard()
      and @ended[@ended.size - 1].latest_time() == earlier.latest_time() + 1us
  } else {
    @current.pass == earlier.pass
      and @current.latest_time() == max(earlier.latest_time(), clock)
      and @current.heard() == earlier.heard()
      and identical(@ended, old @ended)
  }

  if @current.latest_time() - clock > history.stall_limit {
    next = @current.next_pass(clock)
    @current.finish()
    @ended.push_back(replace(edit @current, next))
    none
  } else {
    @current.advance(clock)
  }
}

pub fn Passes.add(edit self, take text: List<u8>) {
  claim identical(@ended, old @ended)
  claim @current.heard() is [.., line]
    and @current.heard() == (old @current).heard() + [line]
    and line.at == @latest_time()
    and line.text == old text

  @current.add(text)
}

pub fn Passes.finish(edit self) { @current.finish() }
pub fn Passes.latest_time(self) -> Moment { @current.latest_time() }
pub fn Passes.pass(self) -> Int { @current.pass }

// A pass whose set-back has been dealt with owes nothing more.
pub fn Passes.owed(self, pass: Int, requests: [Span], saved: [Span]) -> List<Piece> {
  claim if pass == @current.pass { result == @current.owed(requests, saved) }

  if pass == @current.pass { return @current.owed(requests, saved) }
  for ended in @ended {
    if ended.pass == pass { return ended.owed(requests, saved) }
  }

  []
}

// Notes the times of all the faults that are waiting. A fault came before a set-back if it was
// noted before that, or if it's still in the future when it's first noted.
pub fn Passes.note_faults(edit self, times: [Moment], clock: Moment) {
  claim identical(self, Passes { ..old self, faults: @faults })

  now = max(clock, @latest_time())
  @faults = Map.of(times, at => (at, @faults.get(at) else if at > now { 0 } else { @current.pass }))
}

pub fn Passes.oldest_set_back(self) -> SetBack? {
  ended = try @ended.first()
  SetBack {
    pass: ended.pass,
    end: ended.latest_time(),
    faults: @faults.filter_map((at, pass) => if pass <= ended.pass { some(at) } else { none }),
  }
}

pub fn Passes.drop_oldest_set_back(edit self) {
  claim identical(self, Passes { ..old self, ended: @ended })
  claim if not (old @ended).is_empty() { identical(@ended.items(), (old @ended).items()[1..]) }

  @ended.pop_front()
}

// Spots the lines that a logger should raise a trigger for.
import ./policy { Policy }

pub data Alarm { at: Moment, line: List<u8> }

pub type Alarms {
  patterns: List<Text>,
  // Matches this soon after an alarm are the same alarm, so that a stuck fault can't fill the disk
  // with trigger files. It's never longer than the time that a trigger saves after its fault.
  hold_off: Duration,
  latest: Moment? = none,
  unraised: Deque<Alarm> = Deque(),
}

pub fn Alarms.new(patterns: [Text], policy: Policy) -> Alarms {
  Alarms { patterns, hold_off: min(100ms, policy.after) }
}

// Returns true if the line is a new alarm.
pub fn Alarms.notice(edit self, at: Moment, line: [u8]) -> Bool {
  if not @patterns.any(pattern => line.contains(pattern)) { return false }
  if @latest is some(latest) and latest <= at < latest + @hold_off { return false }
  @latest = at
  @add(at, line)
  true
}

// Adds an alarm that's the logger's own, and so is never the same as another.
pub fn Alarms.add(edit self, at: Moment, line: [u8]) { @unraised.push_back(Alarm { at, line }) }

pub fn Alarms.count(self) -> Size { @unraised.size }
pub fn Alarms.times(self) -> List<Moment> { @unraised.map(alarm => alarm.at) }
pub fn Alarms.oldest(self) -> Alarm? { @unraised.first() }
pub fn Alarms.drop_oldest(edit self) { @unraised.pop_front() }

test "only matching lines are alarms, and a burst of them is one" {
  var alarms = Alarms.new(["FAULT", "smoke"], Policy {})
  start = Moment.epoch()
  expect not alarms.notice(start, "fault")
  expect alarms.notice(start, "cell 3 FAULT")
  expect not alarms.notice(start + 99ms, "smoke")
  expect alarms.notice(start + 100ms, "smoke")
  expect alarms.notice(start - 1h, "smoke")  // The clock was set back.
  expect alarms.times() == [start, start + 100ms, start - 1h]
}

// The settings that all of a bench's loggers share.
import bytes { Bytes }
import cli
import ./spans { Span }

pub data Policy {
  before: Duration = 5s,       // how much to save before each fault
  after: Duration = 2s,        // how much to save after each fault
  max_length: Duration = 60s,  // how far overlapping triggers may widen an incident
  grace: Duration = 5s,        // how long to wait for a logger that's running but late
}
  where before >= 0s, "before can't be negative",
    after > 0s, "after must be more than 0s",
    grace > 0s, "grace must be more than 0s",
    before <= max_length - after, "before and after add up to more than the maximum length"

pub Policy is Bytes { is_saved = true }
pub Policy is cli.Cli

// Returns the time that a trigger asks everyone to save.
pub fn Policy.window_around(self, fault: Moment) -> Span {
  Span { from: fault - @before, to: fault + @after }
}

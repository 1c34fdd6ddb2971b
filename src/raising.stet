// Makes triggers of a logger's alarms.
import clock
import semaphore
import tasks
import ./bench { Bench }
import ./memory { Noticed, Turns }
import ./triggers { Source }

// How long a round may spend on syncing its alarms' reasons, which takes one sync for each.
const reason_sync_limit = 500ms

// Raises the alarms so far, and leaves those that come meanwhile for the next round. However slow
// the disk is, this mustn't fall behind, since no logger saves the lines around an alarm until it's
// raised.
pub fn raise_alarms(bench: Bench, source: Source) {
  semaphore.with_permit(Turns, f: () => {
    count = Noticed.count()
    started = Clock.monotonic()
    for _ in 0..count {
      alarm = Noticed.oldest() else panic("only this task drops alarms")
      if clock.since(started) < reason_sync_limit {
        source.raise(bench, alarm.at, alarm.line)
      } else {
        source.raise_in_haste(bench, alarm.at, alarm.line)
      }

      Noticed.drop_oldest()
      _ = tasks.yield_now()
    }

    if count > 0 { as_cleanup(() => triggers.sync(bench)) }
  })
}

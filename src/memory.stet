// What the tasks of one logger share. The listener fills it, and the others empty it onto the disk.
import semaphore
import tasks
import ./alarms { Alarms }
import ./passes { Passes }

// The lines that it remembers.
pub shared port Recent = Passes {
  advance,
  add,
  finish,
  latest_time,
  pass,
  owed,
  note_faults,
  oldest_set_back,
  drop_oldest_set_back,
}

// The alarms that aren't raised yet.
pub shared port Noticed = Alarms { notice, add, count, times, oldest, drop_oldest }

// One task at a time raises the alarms or writes off the set-backs. Two may save the same time,
// since a sample that's in two pieces is shown once.
pub shared port Turns = semaphore.Semaphore

// Starts a round at once, for an alarm or a set-back.
pub const urgent = tasks.Notify.new()

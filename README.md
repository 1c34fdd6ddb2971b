# moment: everyone save that moment

Several independent loggers each remember the last half minute of their input. When any of them sees
a fault, all of them save the time around it into one incident folder, with a merged timeline and a
list of exactly what's missing. There's no server: the loggers share a folder on a Linux machine,
watch it with inotify, and tell the dead from the late with file locks.

## Try it

    stet build
    sh demo.sh tmp/main tmp/demo

The demo takes eight seconds. It runs three loggers through a made-up cell failure, kills one in the
middle of it, and prints the incident. By hand, the steps are:

    tmp/main init tmp/bench --before 2s --after 1s
    tmp/main simulate voltage --duration 8s | tmp/main log tmp/bench volts --trigger-on FAULT &
    tmp/main simulate temperature --duration 8s | tmp/main log tmp/bench heat &
    sleep 3; echo "smells of smoke" > tmp/bench/triggers/nose
    wait; tmp/main status tmp/bench

| Command | What it does |
|-|-|
| `init BENCH` | Makes the shared folder. Its settings are `--before` (5s) and `--after` (2s) a fault, an incident's `--max-length` (60s), and the `--grace` (5s) that a late logger gets |
| `log BENCH NAME` | Keeps each line of standard input for `--history`, and contributes to incidents. With `--trigger-on TEXT`, a line that has the text is a fault |
| `trigger BENCH` | Reports a fault, with a `--reason`, now or `--at` a time |
| `seal BENCH` | Waits for the incidents that have begun and seals them, for when no logger is left |
| `status BENCH` | Lists the loggers and the incidents |
| `simulate INSTRUMENT` | Prints a made-up `voltage`, `temperature` or `commands` |

Any program can raise a trigger by creating a file in `BENCH/triggers/`. Its modification time is the
time of the fault, and its text is the reason. It's renamed at once, so if you need several steps to
make it, use a name that begins with a dot and rename it at the end.

## An incident

An incident stays open as long as a new fault could still widen it, which is up to `--before` after
its end. Then the last logger to contribute seals it, as a read-only folder in `BENCH/incidents/`:

- `timeline.tsv` has every sample: time (UTC), logger, line number and text.
- `holes.tsv` has every span that a logger can't account for, and the cause.
- `incident.json` has the window, the triggers, and each logger's counts.

Every span includes its start and not its end.

| Cause of a hole | The logger |
|-|-|
| `dead` | ended without handing this over. It saves four times a second while an incident is open |
| `late` | was running, but didn't hand this over within the grace period |
| `not_started` | began later |
| `expired` | had already forgotten this |
| `stalled` | didn't look at its input for over half a second |
| `clock_changed` | dropped its history, because the clock was set back |
| `damaged` | left a file that can't be decoded |

Sealing is done in memory. A full minute of three loggers at 10,000 lines a second each took about
400 MB, and had no holes.

## What's proved

These hold for every input to the functions that work out an incident:

- Grouping puts each trigger in exactly one incident, whose window runs from before its first fault
  to after its last, and is never longer than the limit.
- A new incident begins only if its first trigger doesn't overlap the one before, or would make that
  too long. A fault that happens after an incident closes couldn't have widened it, short of the
  clock's very end in 18,000 years.
- The merged timeline is in order of time, has no sample twice, and has exactly the samples in the
  window that the loggers' pieces hold.
- A moment of the window is among a logger's holes exactly if none of its pieces recorded it.

## What's only tested

Everything else: the rolling history and the pieces that it gives, the causes of holes, when to seal,
the text of the files, and all the work on disk. That includes that a sealed incident never changes,
and that no trigger is lost or sealed twice in a crash. src/faults.tests tries those under simulated
kills, power cuts, disk errors and races, and test/bench.py runs real processes and signals.

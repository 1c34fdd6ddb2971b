# moment: everyone save that moment

Several independent loggers each remember the last half minute of their input. When any of them sees
a fault, all of them save the time around it into one incident folder, with a merged timeline and a
list of exactly what's missing. There's no server: the loggers share a folder on a Linux machine,
watch it with inotify, and tell the dead from the late with file locks.

## Try it

    stet build
    sh demo.sh tmp/main tmp/demo

The demo takes eight seconds. It runs three loggers through a made-up cell failure, kills one in the
middle of it, and prints the incident. By hand, the steps are:

    tmp/main init tmp/bench --before 2s --after 1s
    tmp/main simulate voltage --duration 8s | tmp/main log tmp/bench volts --trigger-on FAULT &
    tmp/main simulate temperature --duration 8s | tmp/main log tmp/bench heat &
    sleep 3; echo "smells of smoke" > tmp/bench/triggers/nose
    wait; tmp/main status tmp/bench

| Command | What it does |
|-|-|
| `init BENCH` | Makes the shared folder. Its settings are `--before` (5s) and `--after` (2s) a fault, an incident's `--max-length` (60s), and the `--grace` (5s) that a late logger gets |
| `log BENCH NAME` | Keeps each line of standard input for `--history`, and contributes to incidents. With `--trigger-on TEXT`, a line that has the text is a fault. With `--vital TIME`, so is going dark (see below) |
| `retire BENCH NAME` | Stops expecting a logger that has left the bench (see below) |
| `trigger BENCH` | Reports a fault, with a `--reason`, now or `--at` a time in the years 1970 to 2399 (UTC) |
| `seal BENCH` | Waits for the incidents that have begun and seals them, for when no logger is left |
| `status BENCH` | Lists the loggers and the incidents |
| `simulate INSTRUMENT` | Prints a made-up `voltage`, `temperature` or `commands` |

`init` won't make a bench in a folder whose `triggers`, `loggers` or `incidents` already holds anything,
even something hidden. It names that folder, and changes nothing. Other files can stay beside a bench.

To change a bench's settings, remove or move it, and make it again. A logger or a waiting `seal` from
the old bench leaves the new one alone. It exits within 2 s, with code 1, and says that its bench was
`replaced`. While the folder is only missing, a logger goes on listening and trying to save, and `seal`
fails.

Any program can raise a trigger by creating a file in `BENCH/triggers/`. A running logger picks it up
at once and renames it, and its modification time then is the time of the fault. Nothing moves that
later, so `diagnose > triggers/x` may go on writing. The reason is the first 64 KiB that the file holds
when its incident is sealed.

Giving the file an earlier time still counts, so `touch -d '3 seconds ago' triggers/x` works. A future
time needs `trigger --at`, or a hidden name: make the file under a name that begins with a dot, set
its time, and then rename it.

## An incident

An incident stays open as long as a new fault could still widen it, which is up to `--before` after
its end. Then the last logger to contribute seals it, as a read-only folder in `BENCH/incidents/`:

- `timeline.tsv` has every sample: time (UTC), logger, line number and text. If a line's break
  never came, because of a signal, a failed read or the end of the input, its text ends with
  ` (cut short)`. `--trigger-on` sees only the text that came.
- `holes.tsv` has every span that a logger can't account for, and the cause.
- `incident.json` has the window, the triggers, and each logger's counts.

Every span includes its start and not its end.

| Cause of a hole | The logger |
|-|-|
| `dead` | ended without handing this over, or was between two runs. It saves four times a second while an incident is open, or always if it's vital |
| `late` | was running, but didn't hand this over within the grace period |
| `not_started` | hadn't yet begun its first run on this bench |
| `expired` | had already forgotten this |
| `stalled` | didn't look at its input for over half a second |
| `clock_changed` | dropped its history, because the clock was set back (see below) |
| `silent` | is vital, and had had no whole line for longer than its `--vital` time |
| `damaged` | left a file that can't be decoded, or that has a sample outside its own span |

Sealing is done in memory. A full minute of three loggers at 10,000 lines a second each took about
400 MB, and had no holes.

**On a slow disk,** a logger raises its alarms in batches, and saves its lines after each. So an alarm
may be raised late, but it keeps its time. If syncing a batch takes over half a second, the rest of its
reasons aren't synced, and a power cut just then can leave those triggers without their text.

**Behind a backlog of old triggers,** a new fault's incident waits its turn to be sealed, but the loggers
save its lines at once. With 300,000 waiting, a logger still lost no line, though it saved only every
five seconds or so.

## Vital loggers

For an instrument that should give a line at least every so often, say how often:

    tmp/main simulate voltage --duration 8s | tmp/main log tmp/bench volts --vital 1s

The time is from 1s to the bench's `--before`, and holds for that run. The logger then saves four times
a second even with no incident open, and keeps about `--before` of that on disk. Going dark is a fault:

| The trigger's reason | When | It's dated |
|-|-|-|
| `volts silent` | The time has passed since its last whole line, or its start. It's a `silent` hole from then until the next sample | at that moment |
| `volts ended` | Its input ends, or a read fails | then |
| `volts died` | It's killed, crashes or loses power | at the end of what that run had saved, or else at its start |

Any running logger raises a death within 2 s. If there's none, the next `log` or `seal` does, and the
lines are kept until then. SIGINT, SIGTERM and SIGHUP raise nothing if the last hand-over succeeds, and
a frozen logger isn't dead. A stall or a set-back keeps its own cause, and restarts a count that hasn't
run out.

**On a full disk,** a vital logger says that it can't save, goes on listening, and catches up once
there's room. Until then its lines are only in memory, and `silent` waits to be raised. If it's killed
meanwhile, it loses all that came since its last save, and its death is dated back there. If it's
stopped or its input ends, and the last hand-over never succeeds, that's a death too. Raising a death
writes no bytes, but sealing its incident needs room. A vital logger won't start if it can't make even
an empty file.

Upgrade all of a bench's loggers before you make one vital. An older version would tidy its history
away, and take `silent` for `damaged`.

## Retiring a logger

A logger that has run is expected in every incident, so a mistyped name or an instrument that's gone
leaves a `dead` hole in each. Stop the logger, and retire it:

    tmp/main retire tmp/bench vlots

`status` then leaves it out, and so does every new incident whose window begins after that. An incident
still has the logger's lines and holes if any of its triggers was already waiting, even one that's dated
in the future. So does one that reaches back further, as it does for a fault within `--before`.
If it was vital and died, that's still raised. So leave its folder in `loggers/` where it is.

A running logger is refused, even a frozen one. Running `log` with the name brings it back, and the
time that it was away is `dead`. An older version knows nothing of retirement, and lists the logger in
the incidents that it seals, so upgrade the others first.

**The limit** is that an incident whose triggers all came after the retirement goes by the clock. If the
clock is then set back, such incidents list the logger until that time comes round again. If it was set
back just before, a later trigger about the time before the set-back, or a death that nobody had raised
yet, can seem to be about time after the retirement. Its incident still lists a logger that had handed
over any of its window, but has no hole for one that hadn't.

## When the clock is set back

If the clock goes back by over half a second, a logger drops its history and begins another *pass*
through that time. What the open incidents wanted and it hadn't saved is written off as
`clock_changed`. That stays a hole, with no samples in it, when its time comes round again. So does
time that had `expired` or is `damaged`.

For other time, an unsealed incident keeps every pass, even across a restart of the logger. **Passes
can be mixed in the timeline,** which is in order of the stamps and doesn't mark them. Within one run
of a logger, the line numbers give the order in which the lines were heard.

**A hole can't show that one pass is missing where another was recorded,** since no sample may lie in
a hole. So if a logger was dead, late or stalled for one pass, or that pass's lines expired or were
damaged, the time looks whole as long as another pass has it. That also goes for lines from before a
set-back that no open incident wanted, which are dropped, even a vital logger's. Nor can a hole show
that an instrument was silent for one pass, where another was recorded.

A trigger counts as from before the set-back if the logger had already seen it, or if it's dated in the
future when the logger first sees it, just after. Any other is new, and loses only the time before the
logger met the new clock. **The limit** is an old trigger that arrives too late for that, such as one
about the past, or another logger's alarm that a full disk held up. It's taken for new, so the old
pass's lines are left out, with no hole where the new pass has the time.

## What's proved

A logger hands over its lines as *pieces*: files that each hold the lines of one span of time, or say
why that span was lost. The *sealer* is whichever process turns them into an incident.

These rules hold for every input to the functions named. Two gaps apply to them all:
- **Nothing is proved about how soon work is done,** or that it's done at all. So it isn't proved that a
  logger raises its alarms and saves its lines before it forgets them, or that an incident gets sealed.
- **What's found on disk is taken as given.** Finding the triggers, the pieces, and who is running or
  retired is only tested. So is which file each call reads or writes, and what a crash leaves behind.

**Triggers** (`incidents.group`, `triggers.fault_time`)
- Each waiting trigger is in exactly one incident. That runs from `--before` its first fault to
  `--after` its last, so it spans all that each trigger asked for. It's never longer than the limit.
- Within an incident, each trigger overlaps the one before. A new incident begins only if its first
  trigger doesn't overlap the last incident, or would make that too long.
- An incident closes at most `--before` after its end. A fault that happens after that couldn't have
  widened it, short of the clock's very end in 18,000 years.
- Once a trigger's time is fixed, nothing done to its file makes it later. Fixing it is only tested.

**What a logger hands over** (`History`, `Passes`, `Logger.contribute`)

These are about one pass of the clock, and leave out time that a set-back has written off. Reading the
input into the history, and asking for the right spans, are only tested.
- What a round plans to save has all the time that it's asked for that has passed and isn't saved yet,
  and no time that's saved or still to come (`backlog.plan`). That it's only a few pieces is tested.
- A logger's new pieces cover exactly the requested time that has passed and isn't saved yet. If saving
  succeeds, every one of them was written and synced.
- A recorded piece has exactly the lines that were added to the history in its span, in order. A line
  that's still in the history is never handed over as lost.
- Time is handed over as lost only if it came before the history began, has been forgotten, lies in a
  stall of over half a second, or was silent, and the piece gives that cause. It says `not_started` only
  for time before the first run, given when that was.
- The `--vital` time after a line is never called `silent`. That count restarts only at a line, or at a
  stall or set-back that comes before it has run out. Once it has run out, no time is shown as covered
  until the next line. The history reports the silence once, and making a trigger of it is only tested.
- An intact file gives its piece back unchanged. One that can't be decoded, or has a sample outside its
  span, is read as `damaged`. There's no checksum, so other damage can pass for a reading.
- A running logger begins a new pass exactly when it finds the clock over half a second behind the
  latest time that it has seen. It keeps the old pass's lines until writing them off has succeeded.
  Which time is written off, and that it stays a hole, are only tested.

**A sealed incident's contents** (`report.build`)
- The timeline is in order of time, has no sample twice, and has exactly the samples in the window
  that the loggers' pieces hold.
- A moment of the window is among a logger's holes exactly if none of its pieces recorded it. The
  holes are in order, none is empty or overlaps another, and two touch only if their causes differ.
- A hole has the cause given by the last piece that calls that time lost. If none does, it's `late` for
  a logger that the sealer found running, and otherwise `dead`.
- No sample lies in a hole of its own logger. That needs the loggers' names to differ, which is
  checked at run time for each incident.
- The three files are written from that timeline and those holes, and the summary counts them
  correctly. Turning them into text is only tested.

**Sealing** (`sealer`, `deaths`, `archive`)
- The sealer takes up an incident only once it has closed. Unless it finds the grace period over, it
  builds the incident only if each running logger's pieces account for the whole window.
- The rule for waiting is that every running logger has accounted for all the time until the incident
  closes, or the grace period is over. The functions that decide this are proved, but that the sealer
  follows them is only tested.
- The sealer looks at the loggers, then for deaths, and only then lists the triggers that it will seal.
  That each logger has raised its alarms by then is only tested.
- That search raises a death only for a logger that it found not running, or without a folder. The time
  worked out for a death is the end of what that run saved in its last pass, or else the run's start.
  That its trigger gets this time is only tested.
- The list of an incident's loggers leaves one out exactly if it's not running, was retired before the
  window begins, handed over none of that window, and has none of the incident's triggers noted as
  waiting at its retirement. Knowing a trigger again by its note, and that the sealer uses this list,
  are only tested.
- An incident is built with its own window and triggers, and every logger on its list. No reason is
  over 200 kB.
- An incident's files are all written, and then synced, before the rename that commits it. Only the
  triggers that it lists are removed, and that comes before it appears under its own name.

**Removing old pieces** (`sealer.tidy`)
- Only tidying calls the function that removes a piece. It never removes one that a waiting trigger
  asks for, or that a vital logger's death would. Nor does it remove one that a fault from now on would
  ask for, unless the piece is dated in the future.
- That's about the triggers that it has just listed, so a trigger about the past can still come too
  late. A running logger then saves again what it still remembers, which is only tested.

**Retiring** (`roster.retire`)
- `retire` removes and renames nothing. It marks a logger as retired only after finding it not running,
  and not already retired, and after its call to note the waiting triggers has succeeded.
- Only a logger's start calls the function that undoes that, once it has taken its lock. That the locks
  keep the two apart is only tested.

## What's only tested

Everything else, which includes telling who is running, timing the grace period, raising alarms, and
what the work on disk leaves behind. So it's only tested that a sealed incident never changes, that
no trigger is lost or sealed twice in a crash, and that a dead or late logger costs the others nothing.
It's also only tested that a vital logger's death gives exactly one trigger, and costs at most half a
second. So is leaving alone the user's files and a bench that replaced this one, and that a backlog costs
no lines.

- src/losses.tests takes two loggers through an incident with nearly every kill and power cut that the
  simulator offers, nearly nine in ten of its disk errors, and with either one frozen at each step. A
  logger that's unharmed must have every line and no hole, and the other's holes must be just what it
  didn't save. It also tries a sample of those faults around a set-back of the clock.
- src/faults.tests tries sealing under a sample of the same faults and under races, and the loggers under
  pauses and changes of the clock, and under a sample of every kind of fault together.
- src/logging.tests raises an alarm and ends a logger under disk errors and signals.
- src/days.tests draws runs of faults, kills, freezes and restarts. Each fault must be in one
  incident, and each line near it must be there or in a hole. It also draws a vital logger's
  silences, stalls, ends and deaths.
- src/vital.tests tries silence and the end of the input, with stalls, set-backs and a full disk.
- src/deaths.tests kills a vital logger at each write, and raises deaths under every single fault,
  under races, with one process frozen at each step, and during a long sealing.
- src/retiring.tests retires a logger under every single fault, and with `retire` or `log` frozen at
  each step while the other runs. It also draws triggers and changes of the clock around a retirement.
- src/set_backs.tests draws set-backs of the clock, with restarts and a full disk.
- src/drifts.tests draws what can happen to a trigger's file after it's picked up.
- src/benches.tests draws the files that a folder holds before `init`. It also replaces a bench at each
  step of a logger and of `seal`, and nothing in the new one may change.
- src/backlogs.tests draws lasting faults and backlogs of old triggers, on slow disks.
- test/bench.py runs real processes, signals and locks. slow/backlogs.py, which is run by hand, gives
  them backlogs at their real size.

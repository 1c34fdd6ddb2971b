# moment: everyone save that moment

On a battery test bench, separate programs log voltages, temperatures and commands, and each remembers
only its last half minute. When any of them sees a fault, `moment` has all of them save the time around
it. The result is one folder, called an *incident*, with a merged timeline and a list of exactly what's
missing. There's no server, since the loggers just share a folder on a Linux machine.

## Try it

This makes a bench, and runs two loggers on made-up instruments for six seconds. The cell fails after two
seconds, and the thermometer stops after three.

    stet build
    tmp/main init tmp/bench --before 1s --after 1s
    tmp/main simulate temperature --interval 500ms --fault-after 2s --duration 3s |
      tmp/main log tmp/bench heat &
    tmp/main simulate voltage --interval 500ms --fault-after 2s --duration 6s |
      tmp/main log tmp/bench volts --trigger-on FAULT
    wait
    cat tmp/bench/incidents/*/timeline.tsv tmp/bench/incidents/*/holes.tsv

The line that says `FAULT` raises a *trigger*, which asks both loggers for a second on each side of it.
Your times and readings will differ, but the incident looks like this:

    time                         logger  line  text
    2027-01-09T16:57:04.063546Z  volts   6     3.107 V
    2027-01-09T16:57:04.063908Z  heat    6     56.4 C
    2027-01-09T16:57:04.564090Z  volts   7     2.893 V FAULT undervoltage
    2027-01-09T16:57:05.063631Z  volts   8     3.008 V
    logger  from                         to                           seconds   cause
    heat    2027-01-09T16:57:04.563747Z  2027-01-09T16:57:05.564090Z  1.000343  dead

The last line is a *hole*, which says that nothing is known of `heat` for that second. To see a logger
killed in the middle of a fault, run `sh demo.sh tmp/main tmp/demo`. For a real instrument, pipe any
program that prints lines into `log`.

## Commands

| Command | What it does |
|-|-|
| `init BENCH` | Makes the shared folder. Its settings are `--before` (5s) and `--after` (2s) a fault, an incident's `--max-length` (60s), and the `--grace` (5s) that a late logger gets |
| `log BENCH NAME` | Keeps each line of standard input for `--history`, and contributes to incidents. With `--trigger-on TEXT`, a line that has the text is a fault. With `--vital TIME`, so is going dark (see below) |
| `retire BENCH NAME` | Stops expecting a logger that has left the bench (see below) |
| `trigger BENCH` | Reports a fault, with a `--reason`, now or `--at` a time in the years 1970 to 2399 (UTC) |
| `seal BENCH` | Waits for the incidents that have begun and seals them, for when no logger is left |
| `status BENCH` | Lists the loggers and the incidents |
| `simulate INSTRUMENT` | Prints a made-up `voltage`, `temperature` or `commands` |

`init` won't make a bench in a folder whose `triggers`, `loggers` or `incidents` already holds anything,
even something hidden. It names that folder, and changes nothing. Other files can stay beside a bench.

To change a bench's settings, remove or move it, and make it again. A logger or a waiting `seal` from
the old bench leaves the new one alone. It exits within 2 s, with code 1, and says that its bench was
`replaced`. While the folder is only missing, a logger goes on listening and trying to save, and `seal`
fails.

Any program can raise a trigger by creating a file, as in `echo smoke > BENCH/triggers/nose`. A running
logger picks it up at once and renames it, and its modification time then is the time of the fault.
Nothing moves that later, so the program may go on writing. The reason is the first 64 KiB that the file
holds when its incident is sealed.

Giving the file an earlier time still counts, so `touch -d '3 seconds ago' triggers/x` works. A future
time needs `trigger --at`, or a hidden name: make the file under a name that begins with a dot, set
its time, and then rename it.

## An incident

Triggers that overlap widen one incident, up to `--max-length`. It stays open as long as a new fault could
still widen it, which is up to `--before` after its end. Meanwhile, each logger saves its lines four times
a second, in files called *pieces*. Then the last to contribute *seals* it, as a read-only folder in
`BENCH/incidents/`:

- `timeline.tsv` has every sample: time (UTC), logger, line number and text. If a line's break
  never came, because of a signal, a failed read or the end of the input, its text ends with
  ` (cut short)`. `--trigger-on` sees only the text that came.
- `holes.tsv` has every span that a logger can't account for, and the cause. A span includes its start
  and not its end.
- `incident.json` has the window of time, the triggers, and each logger's counts.

| Cause of a hole | The logger |
|-|-|
| `dead` | ended without handing this over, or was between two runs |
| `late` | was running, but didn't hand this over within the grace period |
| `not_started` | hadn't yet begun its first run on this bench |
| `expired` | had already forgotten this |
| `stalled` | didn't look at its input for over half a second |
| `clock_changed` | dropped its history, because the clock was set back (see below) |
| `silent` | is vital, and had had no whole line for longer than its `--vital` time |
| `damaged` | left a piece that can't be decoded, or that has a sample outside its own span |

## Vital loggers

If an instrument should give a line at least every so often, say how often:

    tmp/main simulate voltage --duration 8s | tmp/main log tmp/bench volts --vital 1s

The time is from 1s to the bench's `--before`, and holds for that run. The logger then saves four times
a second even with no incident open, and keeps about `--before` of that on disk. Going dark is a fault:

| The trigger's reason | When | It's dated |
|-|-|-|
| `volts silent` | The time has passed since its last whole line, or its start. It's a `silent` hole from then until the next sample | at that moment |
| `volts ended` | Its input ends, or a read fails | then |
| `volts died` | It's killed, crashes or loses power | at the end of what that run had saved, or else at its start |

Any running logger raises a death within 2 s. If there's none, the next `log` or `seal` does, and the
lines are kept until then. SIGINT, SIGTERM and SIGHUP raise nothing if the logger can save its last
lines. If it never can, after a signal or the end of its input, that's a death too.

## Retiring a logger

A logger that has run is expected in every incident, so a mistyped name or an instrument that's gone
leaves a `dead` hole in each. Stop the logger, and retire it:

    tmp/main retire tmp/bench heat

`status` then leaves it out, and so does every new incident whose window begins after that. An incident
still has the logger's lines and holes if any of its triggers was already waiting, even one that's dated
in the future. So does one that reaches back further, as it does for a fault within `--before`.
If it was vital and died, that's still raised. So leave its folder in `loggers/` where it is.

A running logger is refused, even a frozen one. Running `log` with the name brings it back, and the
time that it was away is `dead`.

## When the clock is set back

If the clock goes back by over half a second, a logger drops its history and begins another *pass*
through that time. What the open incidents wanted and it hadn't saved is written off as
`clock_changed`. That stays a hole, with no samples in it, when its time comes round again. So does
time that had `expired` or is `damaged`. For other time, an unsealed incident keeps every pass, even
across a restart of the logger.

A trigger counts as from before the set-back if the logger had already seen it, or if it's dated in the
future when the logger first sees it, just after. Any other is new, and loses only the time before the
logger met the new clock.

## Limits

**Input**
- A logger that's restarted in the middle of a line, as it can be on a FIFO, shows the rest of that line
  as a whole one. So `14.2 V` can appear as `2 V`.
- Only a line feed ends a line. An instrument that ends its lines with a bare carriage return looks
  quiet, and raises nothing until the input ends.
- If a logger's messages go to a terminal that's paused with Ctrl-S, it stops at its next message,
  though `status` says `running`. It raises nothing meanwhile, and dates the lines that waited at Ctrl-Q.

**Triggers**
- While no logger or `seal` is running, nothing picks a trigger up. A second write to its name then
  replaces it, so two faults give one trigger, at the later time.
- A trigger about the past may find nothing from a logger that has ended, since that leaves only its last
  `--before` of lines, and those are soon removed. The time is a `dead` hole.
- One trigger file that a logger can't rename, such as another user's in a `triggers/` with mode 1777,
  keeps it from picking up its own alarms and from sealing. It says so, but its lines can be lost.
- `--at` needs a disk that can store the time. One whose times end in 2038 clamps a later one.

**Size**
- With a very long history, the trigger itself stalls a logger, right at the fault. At 10,000 lines a
  second, the stall was 0.6 s with `--before 10m`, and 1.6 s with `--before 20m`. Loggers tend to stall
  together, and the lines that waited are stamped after the hole.
- Sealing is done in memory. A minute of three loggers at 10,000 lines a second each took about 400 MB.
  An incident that's too big for memory kills each logger that tries to seal it, and stays open.
- Behind a backlog of old triggers, a new fault's incident waits its turn to be sealed, though its lines
  are saved at once. With 300,000 waiting, a logger lost no line, but saved only every five seconds or so.

**The disk**
- Pieces have no checksum, so a changed byte in one can pass for a reading.
- One frozen sealer stops all sealing until it resumes or dies, with no message. So does one piece that
  can't be read, until it's readable or removed, and the sealer names it. The loggers go on saving.
- On a full disk, a logger says that it can't save, and goes on listening. Once there's room, it catches
  up only on its last `--history`, and older lines have `expired`. Its alarms wait for room too, and
  so does sealing.
- A vital logger that's killed while the disk is full loses all that came since its last save, and its
  death is dated back there. It won't start if it can't make even an empty file.
- On a slow disk, an alarm may be raised late, though it keeps its time. If syncing a batch of alarms takes
  over half a second, a power cut just then can leave the rest of them without their reasons.
- One bad entry in `incidents/`, such as a summary that's cut short or an unreadable `lost+found`, makes
  `status` fail and list nothing. An incident that was moved and linked back is just left out.

**Vital loggers**
- A frozen logger isn't dead, so it raises nothing until it's killed. Its death is then dated back to the
  freeze, and loggers that aren't vital may have forgotten that time.
- When its input ends, a vital logger doesn't exit until that incident closes, so a supervisor can't
  restart it until then. That takes `--before` plus `--after`, which is 7 s by default.
- A pause of the logger that's too short to be a stall can be blamed on the instrument, as `silent`.

**A clock that's set back**
- Passes can be mixed in the timeline, which is in order of the stamps and doesn't mark them. Within one
  run of a logger, the line numbers give the order in which the lines were heard.
- A hole can't show that one pass is missing where another was recorded, since no sample may lie in a
  hole. So lines can be missing with no hole if, for just one pass, a logger was dead, late or stalled, or
  its lines expired or were damaged. Nor is one pass's silence shown.
- The same goes for lines from before a set-back that no open incident wanted, which are dropped, even a
  vital logger's. An old trigger that arrives too late, such as one about the past or an alarm that a
  full disk held up, is taken for new and doesn't get them.
- For triggers that come after a retirement, the clock decides. If it's then set back, incidents list the
  logger until that time comes round again. If it was set back just before, a later trigger about the past,
  or a death that nobody had raised yet, can seem to come after the retirement. Its incident then has no
  hole for the logger, unless that had handed over some of the window.

**Replacing and upgrading**
- If a new bench reuses the old one's emptied `triggers`, `loggers` or `incidents` folder itself, a process
  that was paused at work there can finish that one step in it.
- A bench that was named `.` and is then removed stays missing to its logger, which doesn't exit.
- Upgrade all of a bench's loggers before you make one vital or retire one. An older version would remove a
  vital logger's history, take `silent` for `damaged`, and list a retired logger.

## What's proved, and what's only tested

SPEC.md makes three promises.

1. **Every trigger belongs to exactly one incident, and no sample appears twice within it.** It's proved
   that grouping puts each trigger in exactly one incident, which spans all the time that it asked for and
   is never longer than the limit. It's proved that the timeline is in order, and has every sample in the
   window that the loggers handed over, once. It's only tested that no trigger is lost or sealed twice in a
   crash or a race.
2. **A sealed incident never changes.** This is only tested. What's proved is that its files are all written
   and synced before it's committed, and that the triggers that it lists, and no others, are removed before
   it appears.
3. **History lost to a dead or late logger is shown as missing, with the exact span.** It's proved that a
   moment of the window is in a logger's holes exactly if none of its pieces recorded it, that each hole has
   the cause that the pieces give, or else `late` or `dead`, and that no sample lies in a hole of its own
   logger. That last needs the loggers' names to differ, which is checked for each incident. Telling the
   dead from the late, and timing the grace period, are only tested.

The proofs hold for every input, but they all have two gaps. They say nothing of how soon work is done, or
that it's done at all. And they take what's found on disk as given. So finding the triggers, the pieces and
the running or retired loggers is only tested, and so is what a crash leaves behind.

These are proved too:
- **Grouping.** Each trigger in an incident overlaps the one before, and a new incident begins only if its
  first trigger doesn't overlap the last one, or would make that too long. The sealer takes an incident up
  only once no new fault could widen it. Once a trigger's time is fixed, nothing done to its file makes it
  later.
- **Saving.** Within one pass of the clock, a logger's new pieces cover the time that it's asked for that has
  passed and isn't saved yet. They have exactly the lines in its history, or else the true cause of the loss.
  The `--vital` time after a line is never called `silent`, and a longer silence is never shown as covered.
  Reading the input, asking for the right spans, raising alarms and what a set-back writes off are only tested.
- **Waiting.** Unless the sealer finds the grace period over, it builds an incident only if every running
  logger's pieces account for the whole window.
- **Deaths.** The search for deaths raises one only for a logger that it found not running, or without a
  folder. The time that it works out is the end of what that run saved, or else its start. That a death gives
  exactly one trigger, at that time, and costs at most half a second, is only tested.
- **Retiring.** `retire` removes and renames nothing, and retires only a logger that it found not running.
  The list of an incident's loggers leaves out just those that this page says. Knowing again which triggers
  were waiting, and that the sealer uses that list, are only tested.
- **Removing pieces.** None is removed that a trigger just listed asks for, or that a vital logger's death
  would. Nor is one that a fault from now on would ask for, unless the piece is dated in the future.

Everything else is only tested. That includes writing the files' text, that a dead or late logger costs the
others nothing, that a backlog costs no lines, and leaving alone the user's files and a bench that replaced
this one.

## Working on it

`stet prove --thorough` checks the proofs, and `stet test --thorough --scripts` runs the tests in about ten
minutes. Most of them run the real program on a simulated machine, with drawn days on the bench, changes of
the clock, and processes paused at each file operation. They take two loggers through an incident with these
faults, one at a time:

| Faults | How many are tried | Where |
|-|-|-|
| Disk errors, kills and power cuts, in a short incident | All | src/losses.tests |
| The same, around a set-back of the clock | Over a third | src/losses.tests |
| Every kind, through a longer incident and its sealing | About a fifth | src/faults.tests |

Faults that last or come together are only sampled. test/bench.py runs real processes, signals and locks.
slow/backlogs.py gives them backlogs at their real size, and takes minutes, so it's run by hand:
`slow/backlogs.py tmp/main`. A real power cut, a really full disk and network file systems haven't been tried.

NOTES.md has the rules that must always hold. Each module in src/ begins by saying what it's for:

| To follow | Read |
|-|-|
| A logger | `logger`, then `listener`, `rounds`, `raising`, `handover` and `write_offs` |
| A trigger | `triggers`, `trigger_names`, `incidents` and `deaths` |
| A logger's folder | `roster`, `piece_files`, `marks`, `runs`, `retirement` and `tidying` |
| A sealing | `sealer`, `roll_call`, `report` and `archive` |

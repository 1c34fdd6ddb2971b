# Notes

## Open questions
None.

## Rules that must always hold
1. Every trigger belongs to exactly one incident, which spans all the time that it asked for.
2. Triggers that overlap share an incident, and no incident is longer than the limit.
3. No sample appears twice in an incident, and none that a logger handed over is left out.
4. A sealed incident never changes, and nobody sees half of one.
5. Time that a logger can't account for is shown as missing, with the exact span, and no other is.
   So no sample lies in a hole of its own logger.
6. A dead or late logger doesn't cost the others their history.
7. Part of a line is never shown as a whole one.
8. However long a trigger's file is written to after it's picked up, its incident covers the time that
   it had then, unless it's given an earlier one.
9. A line that a running logger heard in an incident's window, after a set-back too, is in the timeline
   once, or its time is in a hole of that logger. The exception is time that another pass recorded, in
   the cases that README.md lists.
10. A vital logger's death gives exactly one trigger, however many processes notice it, and even if one
    of them is killed meanwhile.
11. A vital logger that's killed loses at most its last half second, so long as it wasn't stalled and
    the disk kept up.
12. A vital logger's silence beyond its `--vital` time is never shown as covered, and that time after a
    whole line is never called `silent`.
13. A running logger is never retired, even if it starts at the same moment.
14. A `retire` that fails or is killed leaves the logger either retired or as it was.
15. Retiring one logger changes nothing for the others.
16. The program never changes files that were there before its bench, or a bench that replaced its own.
17. While the disk has time for its lines, a running logger loses none around a fault, however many
    alarms or old triggers are waiting. Each alarm keeps its time, and none is lost.
18. Retiring a logger never takes a hole out of an incident that was already open.

## Other rules
- The time around a fault and the length limit are settings of the bench, the same for every trigger.
- A trigger that overlaps a full or sealed incident starts a new one, with its whole window. So two
  incidents can share samples, though neither repeats one.
- If an incident's last contributor never comes, any other logger seals it: at once if the missing one
  is dead, and after the grace period if it's only late.
- Sealing waits for a piece that can't be read, until it's readable or removed, and later incidents
  wait behind it. The sealer says why. After a set-back, its logger also waits to save that time again.
- Sealing waits for a frozen sealer, until it resumes or dies. The loggers go on saving meanwhile.
- A sample's time is when its logger read the line, by the machine's clock. Lines that waited in the
  pipe through a stall come just after its hole, and a delay of under half a second isn't shown at all.
- Windows that only touch don't overlap. Triggers are grouped in order of their faults' times.
- A trigger dated in the future stays open until then, and `seal` doesn't wait for it.
- Only regular files in triggers/ count. Two writes to one name before it's picked up are one trigger.
- A trigger keeps the earliest time that a logger or `seal` has seen it given. A write gives no time,
  even after the clock is set back. With neither running, nothing picks a file up, so it still moves.
- `--at` needs a disk that can store the time. One whose times end in 2038 clamps a later one.
- A reason of over 64 KiB ends with "(cut short)", and the rest is removed with the trigger's file.
- A line that matches `--trigger-on` within 100 ms of that logger's last alarm is the same alarm, or
  within `--after` if that's shorter.
- A logger's input is taken to begin at the start of a line, even if an earlier run read half of it.
- An alarm's reason is the text that came. Only the timeline marks that line as cut short.
- An alarm that can't be raised until its incident is sealed starts a new one.
- A bench's settings can't be changed. Running `init` again with the same ones does no harm.
- A bench is known by its `settings` file. Another file there, even a copy, means that it was replaced,
  and with none it's missing. It's looked for by the path that was given, so a bench that was named `.`
  and removed stays missing.
- If a new bench reuses the old one's emptied `triggers`, `loggers` or `incidents` folder itself, a process
  that was paused at work there can finish that step in it. Rule 16 gives way there.
- A logger that leaves a replaced bench hands over nothing, even if the old one was only moved. So a
  vital one has died there.
- `status` doesn't list a link in incidents/.
- A logger's history is 30 s by default, or twice `--before` if that's more, and at least 1 s.
- A logger's name has only letters, digits, `-` and `_`, and one process has it at a time.
- A logger that has run is expected in every incident, until `retire`. An incident that expects no
  logger lists none, and no holes.
- `retire` refuses a logger that's running or frozen, already retired, or not on the bench.
- A retired logger isn't in `status`, or in an incident whose triggers all came after its retirement and
  whose window begins after it. Any other incident has its lines and its holes as usual, to the window's
  end, however late it's sealed.
- A trigger that was waiting at a retirement is known again by the name that it came with, and either
  its file or its exact time. A death counts as waiting only once it has been raised.
- A vital logger's death is still raised after it's retired (rule 10), by the next logger or `seal`.
- For triggers that come after it, a retirement is dated by the clock. If that was set back before it,
  an incident about the past can seem to begin later. It lists the logger if that had handed over any of
  its window (rule 3). Otherwise it has no hole for the logger, so rules 5 and 9 give way there.
- `log` brings a retired logger back, for every incident that isn't sealed yet. The time that it was
  away is `dead`, like any other between two runs.
- `retire` waits for a frozen `retire`, which holds up nothing else but the start of the logger it names.
- A logger whose input ends, or that gets SIGINT, SIGTERM or SIGHUP, first hands over what the open
  incidents want and its last `--before` of history. If its input ended, it then acts as `seal` does.
- A logger that can't write says so once, goes on listening, and tries again. It tries its last
  hand-over for the grace period, or after a signal for at most 5 s. Then it reports the failure, and
  what's unsaved is shown as `dead`.
- A logger that can't save its own pieces gives up on nobody, since the disk may be failing them all.
  The grace period begins again for it once it can.
- No hole shows that one pass of the clock is missing where another was recorded, since that would put
  samples inside a hole (rule 5) or drop saved ones (rule 3). Rules 9, 11 and 12 give way there.
- Where several passes of the clock leave a hole, it has the earliest one's cause.
- After a set-back, a running logger is waited for again, though it had answered in an earlier pass.
- A logger that owes more than three separate spans at once also hands over the time between all but
  the last two. If that had `expired`, it stays a hole after a set-back, until those incidents are sealed.
- A saved piece is removed once no open incident wants it, and neither a new fault nor a vital logger's
  death would reach it. So a trigger about the past may find that a dead logger's pieces are gone, even
  a vital one's.
- `not_started` is only for time before a logger's first run, and later time between its runs is `dead`.
  If that first run can't be placed, as when an older version made it or the logger has since met a
  set-back, a restart calls all the time before it `dead`.
- An incident is named for its first fault's time, with `_2` and so on if that's taken. Nothing ever
  removes one. To do that by hand, make it writable first.
- In the timeline, a backslash, a control character or a byte that isn't UTF-8 is written as `\xNN`.
  Ties in time go by logger and then by line number, which starts from 1 in each run.
- `--vital` holds for one run, and is from 1 s to the bench's `--before`. A refused logger doesn't join.
- A vital logger raises `NAME silent` once for each silence, and `NAME ended` if its input ends or fails.
  Any logger or `seal` raises `NAME died` for it, before sealing anything.
- A line that comes exactly at the `--vital` time is in time. Part of a line doesn't restart the count.
- A stall or a set-back keeps its own cause. It restarts a count that hasn't run out, and a silence that
  had begun goes on after it. Silence that has rolled out of the history unsaved is `expired`.
- A set-back drops a vital logger's history like any other's, and its death is dated in its last pass.
- A signal raises nothing, even if it comes up to 50 ms after the end of the input, as when Ctrl-C
  stops a whole pipeline.
- A vital logger whose last hand-over fails has died, even if it has raised `NAME ended` too.
- A logger doesn't start if it can't raise its own last run's death, or if it's vital and can't leave
  the empty file that would report its next.
- The exit code is 1 for a failure, and 2 for a wrong command line.

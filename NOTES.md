# Notes

## Open questions
None.

## Rules that must always hold
Where one gives way, the Limits in README.md have the details.

1. Every trigger belongs to exactly one incident, which spans all the time that it asked for. Two writes
   to one name before it's picked up are one trigger.
2. Triggers that overlap share an incident, and no incident is longer than the limit. Sharing gives way to
   the limit and to rule 4: a trigger that overlaps a full or sealed incident starts a new one, with its
   whole window. So two incidents can have the same samples.
3. No sample appears twice in an incident, and none that a logger handed over is left out.
4. A sealed incident never changes, and nobody sees half of one.
5. Time that a logger can't account for is shown as missing, with the exact span, and no other is. So no
   sample lies in a hole of its own logger. This gives way for a logger that was retired just after a
   set-back, in an incident about the past of which it handed over nothing.
6. A dead or late logger doesn't cost the others their history. This gives way for the incident of a
   vital logger's own death, if that's raised after the others have forgotten the time.
7. Part of a line is never shown as a whole one. This gives way if an earlier run read the line's start.
8. However long a trigger's file is written to after it's picked up, its incident covers the time that
   it had then, unless it's given an earlier one.
9. A line that a running logger heard in an incident's window, after a set-back too, is in the timeline
   once, or its time is in a hole of that logger. This gives way with rule 5, and in time that another pass
   recorded, where a hole would hold samples (rule 5) or drop them (rule 3).
10. A vital logger's death gives exactly one trigger, however many processes notice it, even if one of
    them is killed meanwhile or the logger is retired.
11. A vital logger that's killed loses at most its last half second, so long as it wasn't stalled and
    the disk kept up. This gives way at a set-back, which drops its history.
12. A vital logger's silence beyond its `--vital` time is never shown as covered, and that time after a
    whole line is never called `silent`. The first gives way in time that another pass recorded.
13. A running logger is never retired, even if it starts at the same moment.
14. A `retire` that fails or is killed leaves the logger either retired or as it was.
15. Retiring one logger changes nothing for the others.
16. The program never changes files that were there before its bench, or a bench that replaced its own.
    This gives way for one step of a paused process, if the new bench reuses the old one's subfolders.
17. While the disk has time for its lines, a running logger loses none around a fault, however many
    alarms or old triggers are waiting. Each alarm keeps its time, and none is lost. This gives way if the
    trigger stalls a logger with a very long history, or a trigger file can't be renamed.
18. Retiring a logger never takes a hole out of an incident that was already open. A death that nobody
    has raised yet has no open incident.

## Other rules

### The bench
- The exit code is 1 for a failure, and 2 for a wrong command line.
- Running `init` again with the same settings does no harm, and other settings are refused.
- A bench is known by its `settings` file, at the path that was given. Another file there, even a copy,
  means that it was replaced, and with none it's missing.
- A logger that leaves a replaced bench hands over nothing, even if the old one was only moved. So a
  vital one has died there.

### Triggers
- Only regular files in triggers/ count.
- Triggers are grouped in order of their faults' times. Windows that only touch don't overlap.
- A trigger dated in the future stays open until then, and `seal` doesn't wait for it.
- A trigger keeps the earliest time that a logger or `seal` has seen it given. A write gives no time,
  even after the clock is set back.
- A reason of over 64 KiB ends with "(cut short)", and the rest is removed with the trigger's file.
- A line that matches `--trigger-on` is an alarm, and its text is the reason. Within 100 ms of that logger's
  last alarm it's the same one, or within `--after` if that's shorter.

### Loggers
- A logger's name has only letters, digits, `-` and `_`, and one process has it at a time.
- Its history is 30 s by default, or twice `--before` if that's more, and at least 1 s.
- A sample's time is when its logger read the line, by the machine's clock. Lines that waited in the
  pipe through a stall come just after its hole, and a delay of under half a second isn't shown at all.
- A logger whose input ends, or that gets SIGINT, SIGTERM or SIGHUP, first hands over what the open
  incidents want and its last `--before` of history. If its input ended, it then acts as `seal` does.
- A logger that can't write says so once, and tries again. It tries its last hand-over for the grace
  period, or after a signal for at most 5 s. Then it reports the failure, and what's unsaved is `dead`.
- A saved piece is removed once no open incident wants it, and neither a new fault nor a vital logger's
  death would reach it.
- If a logger's first run can't be placed, as when an older version made it or the logger has since met a
  set-back, a restart calls all the time before it `dead`, and none `not_started`.

### Sealing
- If an incident's last contributor never comes, any other logger seals it: at once if the missing one
  is dead, and after the grace period if it's only late.
- A logger that can't save its own pieces gives up on nobody, since the disk may be failing them all.
  The grace period begins again for it once it can.
- An incident that expects no logger lists none, and no holes.
- An incident is named for its first fault's time, with `_2` and so on if that's taken. Nothing ever
  removes one. To do that by hand, make it writable first.
- In the timeline, a backslash, a control character or a byte that isn't UTF-8 is written as `\xNN`.
  Ties in time go by logger and then by line number, which starts from 1 in each run.

### Vital loggers
- A logger whose `--vital` is refused doesn't join the bench. Nor does one start if it can't raise its own
  last run's death.
- Each silence is raised once. A line that comes exactly at the `--vital` time is in time, and part of a
  line doesn't restart the count. Silence that has rolled out of the history unsaved is `expired`.
- A stall or a set-back keeps its own cause. It restarts a count that hasn't run out, and a silence that
  had begun goes on after it.
- A signal raises nothing, even if it comes up to 50 ms after the end of the input, as when Ctrl-C
  stops a whole pipeline.
- Deaths are raised before anything is sealed, even on a full disk, and each is dated in its logger's last
  pass. A logger whose last hand-over fails has died, even if it has raised `NAME ended` too.

### Retiring
- `retire` also refuses a logger that's already retired, or not on the bench. It waits for a frozen
  `retire`, which holds up nothing else but the start of the logger it names.
- An incident that still lists a retired logger has its lines and holes to the window's end, however late
  it's sealed. `log` brings the logger back for every incident that isn't sealed yet.
- A trigger that was waiting at a retirement is known again by the name that it came with, and either
  its file or its exact time.

### Passes of the clock
- After a set-back, a running logger is waited for again, though it had answered in an earlier pass. It
  can't save that time again while a piece of it is unreadable.
- Where several passes leave a hole, it has the earliest one's cause.
- A logger that owes more than three separate spans at once also hands over the time between all but
  the last two. If that had `expired`, it stays a hole after a set-back, until those incidents are sealed.

# Reviews

Bugs 1 to 3 and findings 4 and 10 have since been fixed. The rest stand as limits.

## 2027-01-09, at 120efe4
Two bugs. In both, a healthy, running logger loses the lines around a fault. The holes do say so.

### Bug 1: a fault that comes while old triggers are being sealed gets none of its lines
Old triggers pile up if another program goes on raising them while no logger runs. This is one a minute
for three and a half days:

    tmp/main init b
    for i in $(seq 5000); do touch -d "$i minutes ago" b/triggers/w$i; done
    tmp/main simulate voltage --duration 100s --fault-after 15s |
      tmp/main log b volts --trigger-on FAULT

- **Right:** the last incident has volts' 70 or so lines around the fault, and no hole. The logger was
  running, heard the fault, had 30 s of history, and no write failed. SPEC.md has each logger contribute
  its piece, and README.md says that it saves four times a second while an incident is open.
- **Seen,** in both of two runs: the old incidents took about 50 s. The fault's incident then had
  `0 samples, 1 hole`, which was `expired` from end to end. The only messages were `sealed …`.
- It costs the other loggers too. With 10,080 old triggers and a second logger, both were `expired` for
  the whole window.
- A slower disk needs far fewer. With 20 ms added to each sync, as in bug 2, 300 old triggers did it.

### Bug 2: on a slow disk, a fault that persists costs its logger the start of that fault
The instrument says FAULT on every line for 80 s. strace adds 60 ms to each sync, to stand in for an SD
card or a busy hard disk. No call fails.

    tmp/main init b
    timeout 80 sh -c 'while :; do echo "2.1 V FAULT"; sleep 0.01; done' |
      strace -f -qq --seccomp-bpf -o /dev/null -e trace=fsync,fdatasync \
        -e inject=fsync,fdatasync:delay_exit=60000 tmp/main log b volts --trigger-on FAULT

- **Right:** every line is in the timeline, as it is with 30 ms a sync. The disk has time for it: a
  second logger, slowed just as much, saved all of its lines. README.md promises four saves a second while
  an incident is open.
- **Seen:** the first 49.9 s of the fault were `expired`. Only the input's last 30 s were kept.
- With a second logger, and 100 lines a second that say FAULT from 6 s to 100 s, the first incident had
  492 triggers from volts and none of its lines: it was `late` for all 60 s.
- Alone, and stopped by SIGTERM 34 s into the fault, it kept its last 5 s. The 34 s before were `dead`.

### For the owner to decide
The documents or the claims allow each of these. I saw each, and each could hurt a user.
1. **A changed byte in a saved piece goes unnoticed.** I changed `4.100 V` to `1.100 V` in a stopped
   logger's file. The incident showed `1.100 V` as a reading, with no `damaged` hole.
2. **A restarted logger shows the end of a line as a whole one,** against rule 7. On a FIFO, with the
   logger killed after `14.` and restarted before `2 V`, the timeline had `2 V`, unmarked.
3. **Lines can be missing with no hole after a set-back** (simulated). A line came at 4.8 s, the clock
   went from 5 s to 2 s, and a fault was later reported for 4.9 s: no line and no hole. Likewise, a logger
   that was dead for all of a window's second pass had no hole.
4. **A logger that's retired just after a set-back drops out of an older, open incident** (simulated).
   It had been killed with its lines unsaved, and the incident had no entry and no hole for it.
5. **A vital logger that hangs raises nothing until it's killed.** After 40 s frozen, its death was dated
   back to the freeze, and a healthy logger was `expired` for that whole window. Compare rule 6.
6. **With nothing running, a second write to a trigger's name replaces the first.** Two faults 3 s apart
   gave one trigger, at the later time.
7. **One frozen sealer, or one unreadable piece, stops all sealing.** `seal` names the piece and fails.
   For the frozen sealer, it was still waiting, with no message, when I stopped it after 6 s.
8. **A trigger about the past can find nothing from a logger that has ended.** With `--before 1s`, one
   for 3 s before the logger's clean end got only a `dead` hole.

### What else I tried, and found right
- Six runs of 70 s with four real loggers, two of them vital, under random triggers, kills, freezes and
  restarts, and `retire` racing with `log`. All 302 triggers and 91 deaths were sealed once, each line was
  in the timeline or a hole, and no running logger was retired.
- Trigger names with line breaks, `@`, `.died`, 254 bytes or bad UTF-8. Faults in 1901, at a leap second,
  and beyond the clock's range. Logger names of 199 to 256 bytes. Settings from 1 µs to 82 years.
- CRLF, a byte-order mark, a line of 300 MB, a closed input, `nohup`, and a piece that's cut short.
- A bench through a link, and one inside another's triggers/. A logger's folder that's a link is refused.
- 50,000 triggers in one incident (6 s), 500 reasons of over 64 KiB, and 5,000 alarming lines a second.
- A vital logger killed 10 ms, 200 ms and 1 s after a set-back (simulated).

I didn't try a really full disk, a real change of the clock, several users, or older versions.

## 2027-01-09, second review, at 6679ad2
The code is the same as above, and I looked where that review didn't. Two more bugs, numbered on from it.

### Bug 3: a logger left running from a replaced bench spoils the new one's incidents, with no hole
A bench's settings can't be changed, so a user who wants others removes it and makes it again. Here one
logger is still running:

    tmp/main init b --before 1s --after 1s
    tmp/main simulate voltage --duration 30s | tmp/main log b volts &
    sleep 1; rm -r b; tmp/main init b --before 10s --after 5s
    tmp/main simulate temperature --duration 29s | tmp/main log b heat &
    sleep 12; tmp/main trigger b; wait

- **Right:** the incident runs from 10 s before the fault to 5 s after, with heat's 150 lines. Rule 1 has it
  span all the time that the trigger asked for, and `status` gives those settings.
- **Seen,** in all of four runs: `1 trigger, 20 samples, 0 holes`. The window was the old bench's 2 s, so
  heat's other 13 s were lost. volts had no entry. It printed that it couldn't save, but nothing about the
  settings. Moving the bench away with `mv` gave the old window too.
- **If the new logger has the old one's name,** both run, though NOTES.md says that one process has a name
  at a time. Try it with default settings, `volts` for `heat`, `--interval 10ms` and `sleep 7.34`. The
  timeline had 557 of the new logger's 700 lines, mixed with 142 of the old one's, and no hole (rule 9).
  How many depends on timing: four such runs lost 5 to 143 lines, and seven with `sleep 12` lost about none.

### Bug 4: with a long history, the trigger itself stalls a healthy logger, right at the fault
This has 6 million lines of history. Nothing is slowed, frozen or made to fail.

    tmp/main init b --before 2m --after 500ms --max-length 121s
    tmp/main simulate voltage --interval 20us --duration 135s | tmp/main log b volts &
    sleep 125; tmp/main trigger b; wait

- **Right:** the 25,000 lines after the fault are in the timeline. The logger had kept up for two minutes
  with no hole, and SPEC.md has it preserve the time around a fault.
- **Seen:** it was `stalled` from 1 ms after the fault to the window's end, and had none of those lines.
- At README.md's 10,000 lines a second, the stall was 0.6 s with `--before 10m`, and 1.6 s of the default
  2 s with `--before 20m`. The lines that waited were stamped after it, 8,192 of them with one time.
- Two loggers at 20,000 lines a second with `--before 2m` both stalled for the same half second, so neither
  covered for the other.

### For the owner to decide
I saw each of these. The documents allow them, or say nothing.

9. **An incident too big for memory kills every logger in turn.** With three loggers at 10,000 lines a
   second, each limited to 200 MB more than it began with (`prlimit`), a 57 s incident killed all three. A
   restarted logger died of it within 5 s, and the incident stayed open.
10. **`init` adopts a `triggers/` folder that's already there, and its files are then deleted.** After
    `init .` in a project and one `log`, a 100 kB file and an SQL file from three days before were gone.
    Only the first 64 KiB of each is kept, as text in a reason.
11. **One trigger file that can't be renamed costs a logger its own faults.** It was another owner's, in a
    `triggers/` with mode 1777. The logger said so, but picked up none of its own alarms and sealed nothing.
    Once root had sealed it, the fault's incident was `dead` from end to end.
12. **"Catches up once there's room" holds only for `--history`.** After 45 s of failing writes, a vital
    logger's fault from 2 s into them was `expired`, with all that followed it in the window.
13. **A terminal paused with Ctrl-S stops a logger at its next `sealed` message.** It was vital, and raised
    nothing. `status` said `running`. A FAULT from that time was dated at the Ctrl-Q, 6 s late.
14. **Lines that end in a bare CR look like a quiet instrument.** 8 s of `2.1 V FAULT\r` raised nothing
    until the input ended, and an incident in that time had 0 samples and 0 holes.
15. **A vital logger doesn't exit until its `ended` incident closes,** so a loop or a supervisor can't restart
    it. That's 7 s unlogged by default. With `--before 20m`, it was still waiting when I stopped it at 8 min.
16. **A pause too short to be a stall is blamed on the instrument.** With `--vital 1s`, a line every 0.7 s and
    the logger paused for 0.35 s, there was a `silent` trigger and hole.
17. **One bad entry in `incidents/` makes `status` list nothing at all.** It fails for a summary that's cut
    short, an incident moved elsewhere and linked back, or an unreadable `lost+found`.

### What else I tried, and found right
- Real processes whose clock I shifted by ptrace, from 0.4 s to a year either way, in six runs with kills and
  restarts. All 136 triggers and 22 deaths were sealed once. Two lines were missing with no hole, where
  another pass had the time, as README.md warns.
- Three vital loggers for 44 minutes with `--before 20m`: no hole. With made-up pieces for `--before 4h`, or
  for 20 vital loggers, sealing took under 2 s and a kill lost under half a second.
- Four older versions, each running beside this one, and upgraded in the middle of an incident.
- A terminal, a raw one, a socket and a non-blocking pipe as input. Standard error closed, full or hung up.
- 250 vital loggers sent three signals at once, from their start onward: no false death. 16 loggers that
  alarm and end together, 25 times, while `status` ran in a loop.
- 3,120 triggers with drawn bytes for names and reasons, 10,080 dated in the future, 36,000 in one open
  incident, and one written to without pause. Links and a FIFO in `triggers/`. Times before year 1, on tmpfs.

A limit on file size stood in for a full disk, and root without its capabilities for a second user. I didn't
try a real power cut, or a network or FAT file system.

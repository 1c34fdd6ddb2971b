# Reviews

## 2027-01-09, at 120efe4
Two bugs. In both, a healthy, running logger loses the lines around a fault. The holes do say so.

### Bug 1: a fault that comes while old triggers are being sealed gets none of its lines
Old triggers pile up if another program goes on raising them while no logger runs. This is one a minute
for three and a half days:

    tmp/main init b
    for i in $(seq 5000); do touch -d "$i minutes ago" b/triggers/w$i; done
    tmp/main simulate voltage --duration 100s --fault-after 15s |
      tmp/main log b volts --trigger-on FAULT

- **Right:** the last incident has volts' 70 or so lines around the fault, and no hole. The logger was
  running, heard the fault, had 30 s of history, and no write failed. SPEC.md has each logger contribute
  its piece, and README.md says that it saves four times a second while an incident is open.
- **Seen,** in both of two runs: the old incidents took about 50 s. The fault's incident then had
  `0 samples, 1 hole`, which was `expired` from end to end. The only messages were `sealed …`.
- It costs the other loggers too. With 10,080 old triggers and a second logger, both were `expired` for
  the whole window.
- A slower disk needs far fewer. With 20 ms added to each sync, as in bug 2, 300 old triggers did it.

### Bug 2: on a slow disk, a fault that persists costs its logger the start of that fault
The instrument says FAULT on every line for 80 s. strace adds 60 ms to each sync, to stand in for an SD
card or a busy hard disk. No call fails.

    tmp/main init b
    timeout 80 sh -c 'while :; do echo "2.1 V FAULT"; sleep 0.01; done' |
      strace -f -qq --seccomp-bpf -o /dev/null -e trace=fsync,fdatasync \
        -e inject=fsync,fdatasync:delay_exit=60000 tmp/main log b volts --trigger-on FAULT

- **Right:** every line is in the timeline, as it is with 30 ms a sync. The disk has time for it: a
  second logger, slowed just as much, saved all of its lines. README.md promises four saves a second while
  an incident is open.
- **Seen:** the first 49.9 s of the fault were `expired`. Only the input's last 30 s were kept.
- With a second logger, and 100 lines a second that say FAULT from 6 s to 100 s, the first incident had
  492 triggers from volts and none of its lines: it was `late` for all 60 s.
- Alone, and stopped by SIGTERM 34 s into the fault, it kept its last 5 s. The 34 s before were `dead`.

### For the owner to decide
The documents or the claims allow each of these. I saw each, and each could hurt a user.
1. **A changed byte in a saved piece goes unnoticed.** I changed `4.100 V` to `1.100 V` in a stopped
   logger's file. The incident showed `1.100 V` as a reading, with no `damaged` hole.
2. **A restarted logger shows the end of a line as a whole one,** against rule 7. On a FIFO, with the
   logger killed after `14.` and restarted before `2 V`, the timeline had `2 V`, unmarked.
3. **Lines can be missing with no hole after a set-back** (simulated). A line came at 4.8 s, the clock
   went from 5 s to 2 s, and a fault was later reported for 4.9 s: no line and no hole. Likewise, a logger
   that was dead for all of a window's second pass had no hole.
4. **A logger that's retired just after a set-back drops out of an older, open incident** (simulated).
   It had been killed with its lines unsaved, and the incident had no entry and no hole for it.
5. **A vital logger that hangs raises nothing until it's killed.** After 40 s frozen, its death was dated
   back to the freeze, and a healthy logger was `expired` for that whole window. Compare rule 6.
6. **With nothing running, a second write to a trigger's name replaces the first.** Two faults 3 s apart
   gave one trigger, at the later time.
7. **One frozen sealer, or one unreadable piece, stops all sealing.** `seal` names the piece and fails.
   For the frozen sealer, it was still waiting, with no message, when I stopped it after 6 s.
8. **A trigger about the past can find nothing from a logger that has ended.** With `--before 1s`, one
   for 3 s before the logger's clean end got only a `dead` hole.

### What else I tried, and found right
- Six runs of 70 s with four real loggers, two of them vital, under random triggers, kills, freezes and
  restarts, and `retire` racing with `log`. All 302 triggers and 91 deaths were sealed once, each line was
  in the timeline or a hole, and no running logger was retired.
- Trigger names with line breaks, `@`, `.died`, 254 bytes or bad UTF-8. Faults in 1901, at a leap second,
  and beyond the clock's range. Logger names of 199 to 256 bytes. Settings from 1 µs to 82 years.
- CRLF, a byte-order mark, a line of 300 MB, a closed input, `nohup`, and a piece that's cut short.
- A bench through a link, and one inside another's triggers/. A logger's folder that's a link is refused.
- 50,000 triggers in one incident (6 s), 500 reasons of over 64 KiB, and 5,000 alarming lines a second.
- A vital logger killed 10 ms, 200 ms and 1 s after a set-back (simulated).

I didn't try a really full disk, a real change of the clock, several users, or older versions.

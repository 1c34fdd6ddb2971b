#!/usr/bin/env python3
"""Runs the built program, $PROGRAM, with real processes, signals, locks and clocks."""
import fcntl, json, os, signal, subprocess, threading, time
from datetime import datetime
from pathlib import Path

PROGRAM = os.environ["PROGRAM"]
children = []


def moment(*arguments):
    return subprocess.run([PROGRAM, *arguments], check=True, capture_output=True, text=True).stdout


def wait_for(condition):
    deadline = time.monotonic() + 40
    while not condition():
        assert time.monotonic() < deadline, "gave up waiting"
        time.sleep(0.02)


def start_logger(bench, name, lines_per_tick=1, options=()):
    """Starts a logger whose input counts from 1, so each line's text is its own number."""
    logger = subprocess.Popen([PROGRAM, "log", bench, name, *options], stdin=subprocess.PIPE, bufsize=0)
    children.append(logger)

    def feed():
        count = 0
        try:
            while True:
                logger.stdin.write(b"".join(b"%d\n" % (count + i + 1) for i in range(lines_per_tick)))
                count += lines_per_tick
                time.sleep(0.01)
        except BrokenPipeError:
            pass

    threading.Thread(target=feed, daemon=True).start()
    wait_for(lambda: f"logger {name}: running" in moment("status", bench))
    return logger


def sealed(bench):
    return sorted(Path(bench, "incidents").glob("[!.]*"))


def saved_until(bench, name):
    """Returns the end of the logger's last piece, in microseconds."""
    return max(int(piece.name.split("_")[1]) for piece in Path(bench, "loggers", name).glob("[!.]*"))


def contents(incident):
    return {file.name: file.read_bytes() for file in incident.iterdir()}


def rows(file):
    return [line.split("\t") for line in file.read_text().splitlines()[1:]]


def seconds(stamp):
    return datetime.fromisoformat(stamp.replace("Z", "+00:00")).timestamp()


def check(incident):
    """Checks what holds of every incident here, and returns its summary and its holes."""
    summary = json.loads((incident / "incident.json").read_text())
    timeline, holes = rows(incident / "timeline.tsv"), rows(incident / "holes.tsv")
    assert [row[0] for row in timeline] == sorted(row[0] for row in timeline)
    for logger in summary["loggers"]:
        own = [row for row in timeline if row[1] == logger["name"]]
        assert len(own) == logger["samples"] and all(row[2] == row[3] for row in own)
        assert all(int(b[2]) == int(a[2]) + 1 for a, b in zip(own, own[1:])), "lost or repeated"
        for name, start, end, _, _ in holes:
            assert name != logger["name"] or not any(start <= row[0] < end for row in own)
    assert all(path.stat().st_mode & 0o222 == 0 for path in [incident, *incident.iterdir()])

    # A busy machine can stall any logger, and the program is right to say so.
    return summary, [hole for hole in holes if hole[4] != "stalled"]


def dead_and_frozen_loggers():
    moment("init", "a", "--before", "1s", "--after", "3s", "--grace", "2s")
    healthy, killed, frozen = (start_logger("a", name) for name in ["healthy", "killed", "frozen"])
    time.sleep(2)
    frozen.send_signal(signal.SIGSTOP)
    os.waitpid(frozen.pid, os.WUNTRACED)
    Path("a/triggers/by hand").write_text("smoke\n")
    wait_for(lambda: list(Path("a/loggers/killed").glob("[!.]*")))
    killed.kill()
    killed.wait()
    last_saved = saved_until("a", "killed")

    wait_for(lambda: sealed("a"))
    [incident] = sealed("a")
    summary, holes = check(incident)
    assert [trigger["reason"] for trigger in summary["triggers"]] == ["smoke"]
    start, end = seconds(summary["from"]), seconds(summary["to"])
    assert [(name, seconds(a), seconds(b), cause) for name, a, b, _, cause in holes] == [
        ("frozen", start, end, "late"),
        ("killed", last_saved / 1e6, end, "dead"),
    ], holes

    before = contents(incident)
    frozen.send_signal(signal.SIGCONT)
    time.sleep(1)
    for logger in [healthy, frozen]:
        logger.terminate()
        assert logger.wait() == -signal.SIGTERM
    assert sealed("a") == [incident] and contents(incident) == before


def a_stuck_sealer_costs_no_history():
    moment("init", "b", "--before", "1s", "--after", "1s")
    logger = start_logger("b", "volts")
    time.sleep(2)
    lock = os.open("b/incidents", os.O_RDONLY)
    fcntl.flock(lock, fcntl.LOCK_EX)
    moment("trigger", "b")
    time.sleep(3)
    logger.terminate()
    logger.wait()
    assert sealed("b") == []
    os.close(lock)
    moment("seal", "b")
    summary, holes = check(sealed("b")[0])
    assert holes == [] and summary["loggers"][0]["samples"] > 0


def a_logger_whose_messages_nobody_reads_holds_up_nobody():
    moment("init", "f", "--before", "0s", "--after", "100ms", "--grace", "1s")
    _, full_pipe = os.pipe()
    os.write(full_pipe, b"x" * fcntl.fcntl(full_pipe, fcntl.F_GETPIPE_SZ))
    children.append(subprocess.Popen([PROGRAM, "log", "f", "volts"], stdin=subprocess.PIPE, stderr=full_pipe))
    moment("trigger", "f")
    wait_for(lambda: sealed("f"))  # Now it's stuck on saying so.
    moment("trigger", "f")
    subprocess.run([PROGRAM, "seal", "f"], check=True, capture_output=True, timeout=30)
    assert len(sealed("f")) == 2


def a_storm_of_triggers_on_busy_loggers():
    moment("init", "c", "--before", "1s", "--after", "500ms", "--max-length", "3s", "--grace", "30s")
    loggers = [start_logger("c", f"cell{i}", lines_per_tick=100) for i in range(4)]
    time.sleep(2)
    reasons = [str(i) for i in range(2000)]
    for reason in reasons:
        Path("c/triggers/.next").write_text(reason)
        os.rename("c/triggers/.next", f"c/triggers/{reason}")
        time.sleep(0.002)

    moment("seal", "c")
    found = []
    for incident in sealed("c"):
        summary, holes = check(incident)
        assert holes == [], holes
        start, end = seconds(summary["from"]), seconds(summary["to"])
        assert round(end - start, 6) <= 3
        assert all(start <= seconds(trigger["at"]) < end for trigger in summary["triggers"])
        found += [trigger["reason"] for trigger in summary["triggers"]]
    assert sorted(found) == sorted(reasons) and len(sealed("c")) > 1
    for logger in loggers:
        logger.terminate()


def odd_names_and_bytes():
    moment("init", "d", "--before", "5s", "--after", "100ms", "--max-length", "5100ms")
    for name, modified in [(b"n" * 255, 0), (b"\xff\n", -1)]:
        path = b"d/triggers/" + name
        with open(path, "wb") as file:
            file.write(b"\xfe")
        os.utime(path, (modified, modified))
    os.mkfifo("d/triggers/pipe")
    line = b"x" * 20_000_000 + b"\t\xff FAULT"
    subprocess.run([PROGRAM, "log", "d", "volts", "--trigger-on", "FAULT"], input=line, check=True)
    assert len(sealed("d")) == 3 and os.listdir("d/triggers") == ["pipe"]
    assert rows(sealed("d")[2] / "timeline.tsv")[0][3] == "x" * 20_000_000 + r"\x09\xff FAULT (cut short)"


def triggers_that_change_after_they_are_picked_up():
    moment("init", "g", "--before", "1s", "--after", "2s")
    logger = start_logger("g", "volts")
    with open("g/triggers/slow", "wb", buffering=0) as slow, open("g/triggers/" + "n" * 255, "wb", buffering=0) as dated:
        made = os.fstat(slow.fileno()).st_mtime_ns // 1000
        wait_for(lambda: len(list(Path("g/triggers").glob(".pending.*"))) == 2)
        os.utime(dated.fileno(), ns=(0, (made - 500_000) * 1000))
        wait_for(lambda: list(Path("g/triggers").glob(".earlier.*")))
        wait_for(lambda: slow.write(b"s") and dated.write(b"d") and sealed("g"))
    summary, _ = check(sealed("g")[0])
    found = [(round(seconds(one["at"]) * 1e6), set(one["reason"])) for one in summary["triggers"]]
    assert found == [(made - 500_000, {"d"}), (made, {"s"})], found
    assert os.listdir("g/triggers") == []
    logger.terminate()


def a_huge_trigger_file():
    moment("init", "e", "--before", "0s", "--after", "100ms")
    with open("e/triggers/dump", "wb") as file:
        file.truncate(4 << 30)
    moment("seal", "e")
    summary, _ = check(sealed("e")[0])
    assert summary["triggers"][0]["reason"] == "\0" * 65536 + " (cut short)"


def reasons(summary):
    return sorted(trigger["reason"] for trigger in summary["triggers"])


def vital_loggers_that_die_together_or_hang():
    moment("init", "h", "--before", "2s", "--after", "1s")
    names = ["v" * 255, "volts"]
    loggers = [start_logger("h", name, lines_per_tick=100, options=["--vital", "2s"]) for name in names]
    time.sleep(4)
    for logger in loggers:
        logger.send_signal(signal.SIGSTOP)
    for logger in loggers:
        logger.kill()
        logger.wait()
    ends = [saved_until("h", name) for name in names]
    time.sleep(3)  # By now, a new fault wouldn't reach their lines.

    # This instrument keeps its pipe open and says nothing.
    hung = subprocess.Popen([PROGRAM, "log", "h", "volts", "--vital", "1s"], stdin=subprocess.PIPE)
    children.append(hung)
    wait_for(lambda: any("volts silent" in reasons(check(incident)[0]) for incident in sealed("h")))
    hung.terminate()
    assert hung.wait() == -signal.SIGTERM and os.listdir("h/triggers") == []

    found = [check(incident) for incident in sealed("h")]
    assert [reasons(summary) for summary, _ in found] == [sorted(f"{name} died" for name in names), ["volts silent"]]
    (summary, holes), (silence, later_holes) = found
    assert sorted(round(seconds(one["at"]) * 1e6) for one in summary["triggers"]) == sorted(ends)
    assert all(logger["samples"] > 0 for logger in summary["loggers"])
    assert {name: (round(seconds(start) * 1e6), cause) for name, start, _, _, cause in holes} == {
        name: (end, "dead") for name, end in zip(names, ends)
    } and len(holes) == 2, holes
    own = [(seconds(start), cause) for name, start, _, _, cause in later_holes if name == "volts"]
    assert own[:2] == [(seconds(silence["from"]), "dead"), (seconds(silence["triggers"][0]["at"]), "silent")], own


def stopping_a_whole_vital_pipeline():
    moment("init", "i")
    for _ in range(10):
        source = subprocess.Popen(["sleep", "60"], stdout=subprocess.PIPE, preexec_fn=os.setpgrp)
        logger = subprocess.Popen([PROGRAM, "log", "i", "volts", "--vital", "5s"], stdin=source.stdout,
                                  preexec_fn=lambda: os.setpgid(0, source.pid))
        children.extend([source, logger])
        wait_for(lambda: "logger volts: running" in moment("status", "i"))
        os.killpg(source.pid, signal.SIGTERM)
        assert logger.wait() == -signal.SIGTERM
    assert os.listdir("i/triggers") == [] and sealed("i") == []


def retire(bench, name):
    return subprocess.run([PROGRAM, "retire", bench, name], capture_output=True, text=True)


def retiring_a_frozen_and_then_dead_logger():
    moment("init", "j", "--before", "2s", "--after", "100ms", "--max-length", "2100ms")
    name = "v" * 255
    logger = start_logger("j", name, options=["--vital", "2s"])
    time.sleep(1)
    logger.send_signal(signal.SIGSTOP)
    refused = retire("j", name)
    assert refused.returncode == 1 and "running" in refused.stderr, refused
    logger.kill()
    logger.wait()
    assert moment("retire", "j", name) == "" and name not in moment("status", "j")
    for gone in [name, name + "v"]:
        refused = retire("j", gone)
        assert refused.returncode == 1 and gone in refused.stderr, refused

    time.sleep(2.5)
    moment("trigger", "j")
    moment("seal", "j")
    (death, _), (later, holes) = (check(incident) for incident in sealed("j"))
    assert reasons(death) == [f"{name} died"] and death["loggers"][0]["samples"] > 0
    assert later["loggers"] == [] and holes == []


def retiring_a_logger_as_it_starts():
    moment("init", "k")
    subprocess.run([PROGRAM, "log", "k", "volts"], input=b"", check=True)
    for _ in range(30):
        commands = [["retire", "k", "volts"] for _ in range(4)]
        commands.insert(2, ["log", "k", "volts"])
        racers = [subprocess.Popen([PROGRAM, *one], stdin=subprocess.PIPE, stderr=subprocess.DEVNULL) for one in commands]
        children.extend(racers)
        logger = racers.pop(2)
        assert sorted(racer.wait() for racer in racers) in ([0, 1, 1, 1], [1, 1, 1, 1])
        logger.communicate()
        assert logger.returncode == 0 and "logger volts: not running" in moment("status", "k")


def retiring_while_triggers_wait():
    moment("init", "m", "--before", "0s", "--after", "100ms")
    subprocess.run([PROGRAM, "log", "m", "volts"], input=b"", check=True)
    soon = time.time() + 1
    for name in [b"x", b"n" * 255, b"\xff#1@2."]:
        soon += 0.2
        Path(os.fsdecode(b"m/triggers/" + name)).touch()
        os.utime(b"m/triggers/" + name, (soon, soon))
    moment("retire", "m", "volts")
    subprocess.run(["cp", "-a", "m", "copied"], check=True)
    time.sleep(2)
    for bench in ["m", "copied"]:
        moment("seal", bench)
        Path(bench, "triggers/x").touch()  # It may get the first one's inode too.
        moment("seal", bench)
        assert [len(check(incident)[1]) for incident in sealed(bench)] == [1, 1, 1, 0]


def replacing_a_bench():
    """A real disk gives a removed file's inode to the next one."""
    for clear in ["rm -r l", "rm -r l/*", "mv l moved"]:
        moment("init", "l", "--after", "30s")
        moment("trigger", "l")
        commands = [["log", "l", "volts"], ["log", "l", "heat", "--vital", "5s"], ["seal", "l"]]
        earlier = [subprocess.Popen([PROGRAM, *one], stdin=subprocess.PIPE, stderr=subprocess.PIPE) for one in commands]
        children.extend(earlier)
        wait_for(lambda: moment("status", "l").count(": running") == 2)
        time.sleep(1)
        for process in earlier:
            process.send_signal(signal.SIGSTOP)
            os.waitpid(process.pid, os.WUNTRACED)
        subprocess.run(clear, shell=True, check=True)
        moment("init", "l", "--after", "30s")
        Path("l/triggers/smoke").touch()
        for process in earlier:
            process.send_signal(signal.SIGCONT)
        for process in earlier:
            assert process.wait(timeout=10) == 1 and b"replaced" in process.stderr.read()
        assert [str(path) for path in Path("l").glob("*/*")] == ["l/triggers/smoke"]
        subprocess.run(["rm", "-r", "l"], check=True)


try:
    dead_and_frozen_loggers()
    a_stuck_sealer_costs_no_history()
    a_logger_whose_messages_nobody_reads_holds_up_nobody()
    a_storm_of_triggers_on_busy_loggers()
    odd_names_and_bytes()
    triggers_that_change_after_they_are_picked_up()
    a_huge_trigger_file()
    vital_loggers_that_die_together_or_hang()
    stopping_a_whole_vital_pipeline()
    retiring_a_frozen_and_then_dead_logger()
    retiring_a_logger_as_it_starts()
    retiring_while_triggers_wait()
    replacing_a_bench()
finally:
    for child in children:
        child.kill()
        child.wait()
    subprocess.run(["chmod", "-R", "u+w", "."])

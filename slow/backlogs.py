#!/usr/bin/env python3
"""Runs the built program under backlogs at their real size, with strace to slow its syncs.

It takes minutes, so the gate doesn't run it: stet build && slow/backlogs.py tmp/main
"""
import json, os, signal, subprocess, sys, tempfile, time
from concurrent.futures import ThreadPoolExecutor
from datetime import datetime, timedelta
from pathlib import Path

PROGRAM = os.path.abspath(sys.argv[1])
children = []


def moment(*arguments):
    subprocess.run([PROGRAM, *arguments], check=True, capture_output=True)


def start_logger(bench, name, sync_ms, *options):
    """With -D, the process that's returned is the logger itself."""
    syncs = "fsync,fdatasync,syncfs"
    slowed = ["strace", "-D", "-f", "-qq", "--seccomp-bpf", "-o", "/dev/null", "-e", f"trace={syncs}",
              "-e", f"inject={syncs}:delay_exit={sync_ms * 1000}"]
    logger = subprocess.Popen([*(slowed if sync_ms else []), PROGRAM, "log", bench, name, *options],
                              stdin=subprocess.PIPE, stderr=subprocess.DEVNULL, bufsize=0)
    children.append(logger)
    return logger


def feed(loggers, seconds, word):
    """Gives each logger a line every 10 ms, and returns the lines."""
    lines, end = [], time.monotonic() + seconds
    while time.monotonic() < end:
        lines.append(f"{word} {time.monotonic()}")
        for logger in loggers:
            logger.stdin.write(f"{lines[-1]}\n".encode())
        time.sleep(0.01)
    return lines


def rows(incident, file):
    return [line.split("\t") for line in (incident / file).read_text().splitlines()[1:]]


def triggers(incident):
    return json.loads((incident / "incident.json").read_text())["triggers"]


def to_time(stamp):
    return datetime.fromisoformat(stamp.replace("Z", "+00:00"))


def a_lasting_fault(bench, sync_ms, is_stopped=False, settings=(), options=(), hold_off_ms=100):
    moment("init", bench, *settings)
    heat = start_logger(bench, "heat", sync_ms)
    volts = start_logger(bench, "volts", sync_ms, "--trigger-on", "FAULT", *options)
    feed([heat, volts], 7, "fine")
    lines = feed([heat, volts], 80, "FAULT")
    for logger in [volts, heat]:
        logger.terminate() if is_stopped else logger.stdin.close()
    for logger in [volts, heat]:
        assert logger.wait(timeout=120) == (-signal.SIGTERM if is_stopped else 0)
    moment("seal", bench)

    incidents = sorted(Path(bench, "incidents").iterdir())
    timeline = {tuple(row) for incident in incidents for row in rows(incident, "timeline.tsv")}
    for name in ["heat", "volts"]:
        assert not set(lines) - {text for _, logger, _, text in timeline if logger == name}, name

    alarms = []
    for at, _, text in sorted((to_time(at), int(number), text) for at, logger, number, text in timeline if logger == "volts"):
        if "FAULT" in text and (not alarms or at >= alarms[-1][0] + timedelta(milliseconds=hold_off_ms)):
            alarms.append((at, text))
    raised = [(to_time(one["at"]), one["reason"]) for incident in incidents for one in triggers(incident)]
    assert [one for one in raised if one[1] != "volts ended"] == alarms
    holes = [hole for incident in incidents for hole in rows(incident, "holes.tsv")]
    assert all(cause == "dead" and to_time(start) >= alarms[-1][0] for _, start, _, _, cause in holes), holes


def a_fault_behind_old_triggers(bench, sync_ms, count):
    moment("init", bench)
    for i in range(1, count + 1):
        Path(bench, "triggers", f"w{i}").touch()
        os.utime(Path(bench, "triggers", f"w{i}"), (time.time() - 60 * i,) * 2)
    loggers = [start_logger(bench, name, sync_ms, "--trigger-on", "FAULT") for name in ["volts", "heat"]]
    feed(loggers, 11, "fine")
    lines = feed(loggers, 4, "fine")
    feed(loggers[:1], 0.005, "FAULT")
    lines += feed(loggers, 1, "fine")
    while os.listdir(f"{bench}/triggers"):
        feed(loggers, 1, "fine")
    for logger in loggers:
        logger.stdin.close()
        assert logger.wait(timeout=120) == 0

    *old, fault = sorted(Path(bench, "incidents").iterdir())
    assert len(old) == count and rows(fault, "holes.tsv") == []
    assert {cause for incident in old for *_, cause in rows(incident, "holes.tsv")} == {"not_started"}
    for name in ["heat", "volts"]:
        assert not set(lines) - {text for _, logger, _, text in rows(fault, "timeline.tsv") if logger == name}


CASES = [
    lambda bench: a_fault_behind_old_triggers(bench, 0, 5000),
    lambda bench: a_fault_behind_old_triggers(bench, 20, 300),
    lambda bench: a_lasting_fault(bench, 60),
    lambda bench: a_lasting_fault(bench, 60, is_stopped=True, options=["--vital", "2s"]),
    lambda bench: a_lasting_fault(bench, 60, settings=["--after", "20ms"], hold_off_ms=20),
    lambda bench: a_lasting_fault(bench, 250, is_stopped=True),
    lambda bench: a_lasting_fault(bench, 250, options=["--vital", "2s"]),
    lambda bench: a_lasting_fault(bench, 300, settings=["--before", "1s", "--max-length", "8s", "--grace", "20s"]),
]

with tempfile.TemporaryDirectory() as folder, ThreadPoolExecutor(len(CASES)) as pool:
    try:
        for result in [pool.submit(case, f"{folder}/{i}") for i, case in enumerate(CASES)]:
            result.result()
    finally:
        for child in children:
            child.kill()
            child.wait()
print("passed")

#!/usr/bin/env python3
"""Stops $PROGRAM's `run` while 8,000 jobs are running. Run it alone, in an empty folder.

It needs 8,000 processes and 17,000 open files, and would upset the timing of the scripts in test/.
"""
import os
import pathlib
import signal
import subprocess
import time

PROGRAM = os.environ["PROGRAM"]
AT_ONCE, LINES = 8000, 9000


def every_line_is_in_the_stream_in_time(stop, setup):
    marks = stop.name
    os.mkdir(marks)
    job = f"q: {setup}; echo hi; : > {marks}/$$; exec sleep 200\n"
    pathlib.Path("list").write_text(job * LINES)
    with subprocess.Popen([PROGRAM, "run", "list", "--jobs", str(AT_ONCE), "-o", "s"]) as running:
        deadline = time.monotonic() + 150
        while len(os.listdir(marks)) < AT_ONCE and time.monotonic() < deadline:
            time.sleep(0.2)
        running.send_signal(stop)
        assert running.wait(5) == -stop

    shown = subprocess.run([PROGRAM, "view", "s"], capture_output=True, text=True).stdout.splitlines()
    assert sorted(shown[:AT_ONCE]) == sorted(f"[{job} q out] hi" for job in range(1, AT_ONCE + 1))
    assert shown[AT_ONCE:] == [f"[{job} q unfinished] no exit frame" for job in range(1, LINES + 1)], len(shown)


every_line_is_in_the_stream_in_time(signal.SIGTERM, "true")
every_line_is_in_the_stream_in_time(signal.SIGUSR1, "trap '' TERM")

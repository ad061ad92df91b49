#!/usr/bin/env python3
"""Stops $PROGRAM's `run` while 8,000 jobs are running. Run it alone, in an empty folder.

It needs 8,000 processes and 17,000 open files, and would upset the timing of the scripts in test/.
"""
import os
import pathlib
import signal
import sys

sys.path.insert(0, str(pathlib.Path(__file__).resolve().parents[1] / "test"))
from helpers import start, viewed, wait_until

AT_ONCE, LINES = 8000, 9000


def every_line_is_in_the_stream_in_time(stop, setup):
    marks = stop.name
    os.mkdir(marks)
    job = f"q: {setup}; echo hi; : > {marks}/$$; exec sleep 200\n"
    pathlib.Path("list").write_text(job * LINES)
    with start("run", "list", "--jobs", str(AT_ONCE), "-o", "s", stderr=None) as running:
        wait_until(lambda: len(os.listdir(marks)) >= AT_ONCE, seconds=150, pause=0.2)
        running.send_signal(stop)
        assert running.wait(5) == -stop

    shown = viewed(3)
    assert sorted(shown[:AT_ONCE]) == sorted(f"[{job} q out] hi" for job in range(1, AT_ONCE + 1))
    assert shown[AT_ONCE:] == [f"[{job} q unfinished] no exit frame" for job in range(1, LINES + 1)], len(shown)


every_line_is_in_the_stream_in_time(signal.SIGTERM, "true")
every_line_is_in_the_stream_in_time(signal.SIGUSR1, "trap '' TERM")

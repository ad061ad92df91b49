#!/usr/bin/env python3
"""Blocks $PROGRAM's `run` in each way, and sends it each signal that it catches. They all run at once."""
import concurrent.futures
import itertools
import os
import pathlib
import signal
import subprocess
import time

PROGRAM = os.environ["PROGRAM"]
PIPE = subprocess.PIPE
NAMES = ["INT", "TERM", "HUP", "USR1", "USR2", "ALRM", "VTALRM", "PROF", "IO", "PWR", "RTMIN", "RTMAX"]
STOPS = [getattr(signal, f"SIG{name}") for name in NAMES]
WRITERS = ["", "2>&1", "-o /dev/stdout", "-o pipe 3<> pipe"]


# This script may itself have been started with some signals ignored.
def heed_signals():
    for each in STOPS:
        signal.signal(each, signal.SIG_DFL)


def start(folder, writer):
    folder.mkdir()
    os.mkfifo(folder / "pipe")
    (folder / "list").write_text("a: trap '' TERM; head -c 100000 /dev/zero; touch full; exec sleep 60\n")
    line = f'exec "$PROGRAM" run list {writer}'
    return subprocess.Popen(line, shell=True, cwd=folder, stdout=PIPE, stderr=PIPE, preexec_fn=heed_signals)


# A second signal mustn't put the end off.
def check_ends_quietly(folder, running, stop):
    deadline = time.monotonic() + 30
    while not (folder / "full").exists() and time.monotonic() < deadline:
        time.sleep(0.05)

    with running:
        began = time.monotonic()
        running.send_signal(stop)
        if stop != signal.SIGINT:
            time.sleep(2)
            running.send_signal(stop)
        outcome = running.wait(30), running.stderr.read()
        seconds = time.monotonic() - began
    assert outcome == (-stop, b"") and 4 <= seconds < 5, (running.args, stop, outcome, seconds)


cases = []
for number, (writer, stop) in enumerate(itertools.product(WRITERS, STOPS)):
    folder = pathlib.Path(str(number))
    cases.append((folder, start(folder, writer), stop))

with concurrent.futures.ThreadPoolExecutor(len(cases)) as pool:
    list(pool.map(lambda case: check_ends_quietly(*case), cases))

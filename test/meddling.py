#!/usr/bin/env python3
"""Changes each of $PROGRAM's files in each way, on a real disk, while it's unpacking."""
import itertools
import json
import os
import pathlib
import subprocess
import time

PROGRAM = os.environ["PROGRAM"]
SAMPLES = [
    {"at": 0, "job": "a", "out": "one\n"},
    {"at": 1, "job": "a", "out": "PAUSE\n"},
    {"at": 1, "job": "a", "err": "oops\n"},
    {"at": 1, "job": "a", "exit": 0},
]
STREAM = subprocess.run(
    [PROGRAM, "pack"],
    input="".join(json.dumps(sample) + "\n" for sample in SAMPLES).encode(),
    stdout=subprocess.PIPE,
    check=True,
).stdout
PAUSE = STREAM.index(b"PAUSE")


# `mine` is outside the folder, and as long as `file`, so that a size can't tell them apart.
def replace(file, mine):
    mine.replace(file)


def hard_link(file, mine):
    file.unlink()
    os.link(mine, file)


def symbolic_link(file, mine):
    file.unlink()
    file.symlink_to(mine.resolve())


def remove(file, _mine):
    file.unlink()


def add_to(file, _mine):
    with file.open("a") as opened:
        opened.write("a note\n")


def rewrite(file, _mine):
    file.write_text("!")


def contents(path):
    return path.read_bytes() if path.exists() else None


def unpack_stops_and_touches_nothing(change, role):
    case = f"{change.__name__}-{role}"
    folder, mine = pathlib.Path(case), pathlib.Path(f"{case}.mine")
    file = folder / f"1-a.{role}"
    pipes = {"stdin": subprocess.PIPE, "stdout": subprocess.PIPE, "stderr": subprocess.PIPE}
    with subprocess.Popen([PROGRAM, "unpack", "--into", folder], bufsize=0, **pipes) as unpacking:
        unpacking.stdin.write(STREAM[:PAUSE])
        deadline = time.monotonic() + 30
        while contents(folder / "1-a.out") != b"one\n":
            assert time.monotonic() < deadline, case
            time.sleep(0.01)

        mine.write_bytes(b"m" * file.stat().st_size)
        change(file, mine)
        as_i_left_them = (contents(file), contents(mine))
        _, complaint = unpacking.communicate(STREAM[PAUSE:], timeout=60)

    assert (contents(file), contents(mine)) == as_i_left_them, case
    assert unpacking.returncode == 2 and str(file) in complaint.decode(), (case, complaint)
    assert role == "exit" or contents(folder / "1-a.exit") == b"unfinished\n", case


for each in itertools.product([replace, hard_link, symbolic_link, remove, add_to, rewrite], ["out", "err", "exit"]):
    unpack_stops_and_touches_nothing(*each)

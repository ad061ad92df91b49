#!/usr/bin/env python3
"""Changes each of $PROGRAM's files in each way, on a real disk, while it's unpacking."""
import itertools
import os
import pathlib

from helpers import run, sample, start, wait_until

SAMPLES = [
    sample(0, "a", out="one\n"),
    sample(1, "a", out="PAUSE\n"),
    sample(1, "a", err="oops\n"),
    sample(1, "a", exit=0),
]
PACKED = run("pack", given=b"".join(SAMPLES))
assert PACKED.exit_code == 0, PACKED
STREAM = PACKED.out
PAUSE = STREAM.index(b"PAUSE")


# `mine` is outside the folder, and as long as `file`, so that a size can't tell them apart.
def replace(file, mine):
    mine.replace(file)


def hard_link(file, mine):
    file.unlink()
    os.link(mine, file)


def symbolic_link(file, mine):
    file.unlink()
    file.symlink_to(mine.resolve())


def remove(file, _mine):
    file.unlink()


def add_to(file, _mine):
    with file.open("a") as opened:
        opened.write("a note\n")


def rewrite(file, _mine):
    file.write_text("!")


def contents(path):
    return path.read_bytes() if path.exists() else None


def unpack_stops_and_touches_nothing(change, role):
    case = f"{change.__name__}-{role}"
    folder, mine = pathlib.Path(case), pathlib.Path(f"{case}.mine")
    file = folder / f"1-a.{role}"
    with start("unpack", "--into", folder) as unpacking:
        unpacking.stdin.write(STREAM[:PAUSE])
        wait_until(lambda: contents(folder / "1-a.out") == b"one\n")

        mine.write_bytes(b"m" * file.stat().st_size)
        change(file, mine)
        as_i_left_them = (contents(file), contents(mine))
        _, complaint = unpacking.communicate(STREAM[PAUSE:], timeout=60)

    assert (contents(file), contents(mine)) == as_i_left_them, case
    assert unpacking.returncode == 2 and str(file) in complaint.decode(), (case, complaint)
    assert role == "exit" or contents(folder / "1-a.exit") == b"unfinished\n", case


for each in itertools.product([replace, hard_link, symbolic_link, remove, add_to, rewrite], ["out", "err", "exit"]):
    unpack_stops_and_touches_nothing(*each)

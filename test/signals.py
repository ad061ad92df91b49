#!/usr/bin/env python3
"""Sends $PROGRAM real signals, while it waits, works and is blocked."""
import fcntl
import itertools
import os
import pathlib
import signal
import struct
import subprocess
import termios
import time
from signal import SIGHUP, SIGINT, SIGPIPE, SIGTERM

from helpers import run, sample, start, wait_until

END_MARK_BYTES = 6


def unread(pipe):
    return struct.unpack("i", fcntl.ioctl(pipe, termios.FIONREAD, bytes(4)))[0]


def feed(pipe, given):
    pipe.write(given)
    wait_until(lambda: unread(pipe) == 0)


HUNG = sample(0, "a", out="ok\ntest_net ... ")
HUNG_STREAM = run("pack", given=HUNG).out[:-END_MARK_BYTES]
HUNG_VIEW = b"[1 a out] ok\n[1 a out, no newline] test_net ... \n[1 a unfinished] no exit frame\n"

LINES = [f"line {at} {'.' * 80}" for at in range(30_000)]
pathlib.Path("long.jsonl").write_bytes(b"".join(sample(at, "a", out=f"{line}\n") for at, line in enumerate(LINES)))
run("pack", "long.jsonl", "-o", "long.jmx")
LONG_STREAM = pathlib.Path("long.jmx").read_bytes()


def each_command_finishes_and_ends_by_the_signal():
    os.mkfifo("input")
    for stop, is_named in itertools.product([SIGINT, SIGTERM, SIGHUP], [False, True]):
        folder = pathlib.Path(f"{stop.name}-{is_named}")
        folder.mkdir()
        (folder / "saved").write_text("old")
        cases = [
            (["view"], HUNG_STREAM + b"\0", HUNG_VIEW),
            (["unpack", "--into", folder / "logs"], HUNG_STREAM + b"\0", b"1 a: unfinished\n"),
            (["pack"], HUNG + b'{"at', HUNG_STREAM),
            (["pack", "-o", "/dev/stdout"], HUNG + b'{"at', HUNG_STREAM),
            (["pack", "-o", folder / "saved"], HUNG + b'{"at', b""),
        ]
        for arguments, given, expected in cases:
            with start(*arguments, *["input"] * is_named) as command:
                with open("input", "wb", buffering=0) if is_named else command.stdin as pipe:
                    feed(pipe, given)
                    command.send_signal(stop)
                    assert (command.stdout.read(), command.wait()) == (expected, -stop), arguments
        assert sorted(os.listdir(folder)) == ["logs", "saved"] and (folder / "saved").read_text() == "old"
        assert (folder / "logs/1-a.out").read_text() == "ok\ntest_net ... "
        assert (folder / "logs/1-a.exit").read_text() == "unfinished\n"


# Ctrl-C kills the samples' writer too, so they end just as the signal comes.
def samples_that_end_with_the_signal_get_no_end_mark():
    for is_saved, is_frozen, _ in itertools.product([False, True], [False, True], range(10)):
        with start("pack", *["-o", "never"] * is_saved) as packing:
            feed(packing.stdin, HUNG)
            if is_frozen:
                packing.send_signal(signal.SIGSTOP)
            packing.send_signal(SIGINT)
            packing.stdin.close()
            packing.send_signal(signal.SIGCONT)
            assert (packing.stdout.read(), packing.wait()) == (b"" if is_saved else HUNG_STREAM, -SIGINT)
    assert not [name for name in os.listdir() if "never" in name]


def start_blocked(*arguments, **streams):
    command = start(*arguments, **streams)
    wait_until(lambda: unread(command.stdout) > 0)
    time.sleep(0.2)
    return command


def a_signal_during_a_write_repeats_nothing_and_stops_the_reading_of_a_file():
    with start_blocked("view", "long.jmx") as viewer:
        viewer.send_signal(SIGINT)
        *lines, last = viewer.stdout.read().decode().splitlines()
    assert lines == [f"[1 a out] {line}" for line in LINES[:len(lines)]] and len(lines) < len(LINES)
    assert (last, viewer.returncode) == ("[1 a unfinished] no exit frame", -SIGINT)

    for writer in [[], ["-o", "/dev/stdout"]]:
        with start_blocked("pack", "long.jsonl", *writer) as packing:
            packing.send_signal(SIGINT)
            stream = packing.stdout.read()
        assert LONG_STREAM.startswith(stream) and len(stream) < len(LONG_STREAM) - END_MARK_BYTES
        assert packing.returncode == -SIGINT


def unpack_saves_all_that_it_has_read_of_a_file():
    jobs = range(1, 20_001)
    given = b"".join(sample(job, "a", out=f"{job}\n") + sample(job, "a", exit=job) for job in jobs)
    run("pack", "-o", "jobs.jmx", given=given)
    with start("unpack", "jobs.jmx", "--into", "jobs") as unpacking:
        wait_until(pathlib.Path("jobs/100-a.exit").exists)
        unpacking.send_signal(SIGTERM)
        summary = unpacking.stdout.read().decode().splitlines()
    assert unpacking.returncode == -SIGTERM and 100 <= len(summary) < len(jobs)
    for job, line in zip(jobs, summary):
        status = pathlib.Path(f"jobs/{job}-a.exit").read_text()
        if job == len(summary) and status == "unfinished\n":
            assert line == f"{job} a: unfinished"
        else:
            assert (line, status) == (f"{job} a: exit {job}", f"{job}\n")
            assert pathlib.Path(f"jobs/{job}-a.out").read_text() == f"{job}\n"
    assert not [name for name in os.listdir("jobs") if name.startswith(".")]


def blocked_output_does_not_keep_a_command_alive():
    ways = [["view", "long.jmx"], ["pack", "long.jsonl"], ["pack", "long.jsonl", "-o", "/dev/stdout"]]
    for presses, limit in [(1, 5), (2, 3)]:
        commands = [start_blocked(*way, stderr=subprocess.STDOUT) for way in ways]
        deadline = time.monotonic() + limit
        for _ in range(presses):
            for command in commands:
                command.send_signal(SIGINT)
            time.sleep(0.5)
        for command in commands:
            with command:
                assert command.wait(deadline - time.monotonic()) == -SIGINT, command.args


def a_reader_that_leaves_ends_a_command_quietly():
    for way in [["view", "long.jmx"], ["pack", "long.jsonl"]]:
        with start_blocked(*way) as command:
            command.stdout.close()
            assert (command.stderr.read(), command.wait()) == (b"", -SIGPIPE), way

    ways = [(["view"], HUNG_STREAM), (["pack"], HUNG), (["unpack", "--into", "unread"], HUNG_STREAM)]
    for way, given in ways:
        with start(*way) as command:
            command.stdout.close()
            try:
                command.stdin.write(given)
            except BrokenPipeError:
                assert way == ["pack"], "only pack prints before it reads"
            if way[0] == "unpack":
                command.stdin.close()
            assert (command.stderr.read(), command.wait()) == (b"", -SIGPIPE), way


def nohup_still_works():
    with start("pack", prepare=lambda: signal.signal(SIGHUP, signal.SIG_IGN)) as packing:
        feed(packing.stdin, HUNG)
        packing.send_signal(SIGHUP)
        stream, _ = packing.communicate(timeout=60)
    assert (stream[:-END_MARK_BYTES], packing.returncode) == (HUNG_STREAM, 0)


each_command_finishes_and_ends_by_the_signal()
samples_that_end_with_the_signal_get_no_end_mark()
a_signal_during_a_write_repeats_nothing_and_stops_the_reading_of_a_file()
unpack_saves_all_that_it_has_read_of_a_file()
blocked_output_does_not_keep_a_command_alive()
a_reader_that_leaves_ends_a_command_quietly()
nohup_still_works()

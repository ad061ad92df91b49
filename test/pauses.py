#!/usr/bin/env python3
"""Checks when $PROGRAM's pack goes by the clock, with real pipes and files."""
import os
import pathlib
import select
import subprocess
import time

from helpers import PIPE, sample


def start_shell(command, **streams):
    return subprocess.Popen(command, shell=True, bufsize=0, **streams)


def next_line(viewer):
    assert select.select([viewer.stdout], [], [], 30)[0], viewer.args
    return viewer.stdout.readline()


def a_hung_build_shows_its_last_line_however_the_pipes_are_named():
    os.mkfifo("samples")
    os.mkfifo("stream")
    ways = [
        "PACK < samples | VIEW",
        "PACK samples | VIEW",
        "PACK /dev/stdin -o /dev/stdout < samples | VIEW",
        "PACK samples -o stream & VIEW stream",
    ]
    later = sample(0, "a", out="got it\n")
    for way in ways:
        command = way.replace("PACK", '"$PROGRAM" pack').replace("VIEW", '"$PROGRAM" view')
        with start_shell(command, stdout=PIPE) as viewer:
            with open("samples", "wb", buffering=0) as samples:
                samples.write(sample(0, "a", out="waiting for lock\n") + later[:20])
                assert next_line(viewer) == b"[1 a out] waiting for lock\n", way
                samples.write(later[20:])
                assert next_line(viewer) == b"[1 a out] got it\n", way
                samples.write(sample(1, "a", exit=0))
            assert (viewer.stdout.read(), viewer.wait()) == (b"[1 a exit] 0\n", 0), way


def a_flood_with_no_whole_sample_is_a_pause():
    for filler in [b"\n", b" "]:
        with start_shell('"$PROGRAM" pack | "$PROGRAM" view', stdin=PIPE, stdout=PIPE) as viewer:
            viewer.stdin.write(sample(0, "a", out="waiting for lock\n"))
            deadline = time.monotonic() + 5
            while not select.select([viewer.stdout], [], [], 0)[0]:
                assert time.monotonic() < deadline, filler
                viewer.stdin.write(filler * 65536)
            shown, _ = viewer.communicate(sample(1, "a", exit=0), timeout=60)
        assert (shown, viewer.returncode) == (b"[1 a out] waiting for lock\n[1 a exit] 0\n", 0), filler


def samples_in_a_file_pack_the_same_for_a_slow_reader():
    lines = [sample(at, f"j{at % 20}", out=f"line {at}\n" * 30) for at in range(1500)]
    pathlib.Path("many").write_bytes(b"\n" + b"".join(lines))
    pack = '"$PROGRAM" pack --rate 200 --turn 64'
    expected = subprocess.run(f"{pack} many", shell=True, stdout=PIPE, check=True).stdout
    for way in ["PACK many", "PACK < many", "PACK <> many", "{ read blank; PACK; } < many"]:
        with start_shell(way.replace("PACK", pack), stdout=PIPE) as packing:
            stream = b""
            for _ in range(2):
                time.sleep(0.4)
                stream += packing.stdout.read(65536)
            assert stream + packing.stdout.read() == expected, way


a_hung_build_shows_its_last_line_however_the_pipes_are_named()
a_flood_with_no_whole_sample_is_a_pause()
samples_in_a_file_pack_the_same_for_a_slow_reader()

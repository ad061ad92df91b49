#!/usr/bin/env python3
"""Checks $PROGRAM against a second reading of the stream format in README.md, over real pipes."""
import itertools
import os
import pathlib
import select
import socket
import subprocess
import zlib

from helpers import PROGRAM, run, sample, start

END = b""


def varint(n):
    return bytes([n]) if n < 128 else bytes([n & 127 | 128]) + varint(n >> 7)


def body(number, order, ms, job, role, content):
    channel = 3 * job + ["out", "err", "exit"].index(role)
    return varint(number) + varint(order) + varint(ms) + varint(channel) + content


def framed(bodies):
    parts, checksum = [b"JMX2"], 0
    for each in bodies:
        sized = len(each).to_bytes(2, "big") + each
        checksum = zlib.crc32(sized, checksum)
        parts.append(sized + checksum.to_bytes(4, "big"))
    return parts


# Job 2 takes over job 1's three numbers, and leaves a half line of its own.
SAMPLES = sample(0, "a", out="half") + sample(0, "a", exit=-9) + sample(300, "b", err="line\nrest")
FRAMES = [
    (0, 0, 1, "out", b"Oa"), (1, 0, 1, "err", b"Oa"), (2, 0, 1, "exit", b"Oa"), (0, 0, 1, "out", b"Whalf"),
    (0, 0, 1, "out", b"C"), (1, 0, 1, "err", b"C"), (2, 0, 1, "exit", b"X\x11"),
    (2, 300, 2, "out", b"Ob"), (1, 300, 2, "err", b"Ob"), (0, 300, 2, "exit", b"Ob"),
    (1, 300, 2, "err", b"Wline\nrest"),
]
BODIES = [body(number, order, *rest) for order, (number, *rest) in enumerate(FRAMES)]
PARTS = framed(BODIES + [END])


def pack_writes_the_documented_bytes():
    packed = run("pack", given=SAMPLES)
    assert (packed.exit_code, packed.out) == (0, b"".join(PARTS)), packed


def pack_never_writes_to_its_samples_however_they_are_reached():
    readers = ["PACK samples", "PACK < samples", "PACK <> samples", "{ read blank; PACK; } < samples"]
    writers = ["-o FILE", ">> FILE", "1<> FILE", "-o /dev/stdout >> FILE"]
    samples, stream = pathlib.Path("samples"), pathlib.Path("stream")
    samples.write_bytes(b"\n" + SAMPLES)
    os.link("samples", "hard")
    os.symlink("samples", "soft")
    for reader, writer, file in itertools.product(readers, writers, ["samples", "hard", "soft", "stream"]):
        stream.write_bytes(b"")
        command = reader.replace("PACK", '"$PROGRAM" pack ' + writer.replace("FILE", file))
        exit_code = subprocess.run(command, shell=True, stderr=subprocess.DEVNULL).returncode
        assert samples.read_bytes() == b"\n" + SAMPLES, command
        expected = (0, b"".join(PARTS)) if file == "stream" else (2, b"")
        assert (exit_code, stream.read_bytes()) == expected, command


def pack_may_read_and_write_one_socket():
    ours, its = socket.socketpair()
    with ours, its:
        ours.sendall(SAMPLES)
        ours.shutdown(socket.SHUT_WR)
        assert subprocess.run([PROGRAM, "pack"], stdin=its, stdout=its, timeout=60).returncode == 0
        its.close()
        assert ours.makefile("rb").read() == b"".join(PARTS)


def pack_does_not_overwrite_samples_that_a_script_has_begun_to_read():
    pathlib.Path("headed").write_bytes(b"a heading\n" + SAMPLES)
    packed = subprocess.run('{ read heading; "$PROGRAM" pack -o headed; } < headed', shell=True)
    assert pathlib.Path("headed").read_bytes() == b"a heading\n" + SAMPLES
    assert packed.returncode == 2


def view_follows_a_pipe_that_stays_open():
    with start("view") as viewer:
        viewer.stdin.write(b"".join(PARTS[:-1]))
        for line in [b"[1 a out, no newline] half\n", b"[1 a exit] -9\n", b"[2 b err] line\n"]:
            assert select.select([viewer.stdout], [], [], 30)[0], f"still waiting for {line}"
            assert viewer.stdout.readline() == line
        rest, _ = viewer.communicate(PARTS[-1], timeout=60)
    assert rest == b"[2 b err, no newline] rest\n[2 b unfinished] no exit frame\n", rest
    assert viewer.returncode == 1


def pack_holds_nothing_back_from_a_pipe_however_it_is_named():
    os.mkfifo("pipe")
    for writer in ["> pipe", "-o pipe", "-o /dev/stdout > pipe", "-o /dev/fd/3 3> pipe"]:
        packing = start("pack", tail=writer)
        with packing, open("pipe", "rb", buffering=0) as pipe:
            packing.stdin.write(SAMPLES)
            first_job, arrived = b"".join(PARTS[:8]), b""
            while arrived != first_job:
                assert select.select([pipe], [], [], 30)[0], f"still waiting for {writer}"
                more = pipe.read(len(first_job) - len(arrived))
                assert more, (writer, arrived)
                arrived += more
            packing.communicate(b'{"at": 301, "jo', timeout=60)
            assert (packing.returncode, arrived + pipe.readall()) == (2, b"".join(PARTS[:-1])), writer


def a_lost_exit_frame_leaves_its_job_unfinished():
    exit_part = 7
    unpacked = run("unpack", "--into", "lost", given=b"".join(PARTS[:exit_part] + PARTS[exit_part + 1:]))
    offset = len(b"".join(PARTS[:exit_part]))
    assert (unpacked.exit_code, unpacked.out) == (3, b"1 a: unfinished\n"), unpacked
    assert unpacked.err == f"jobmux: at byte {offset}: a frame is damaged or missing\n"
    with open("lost/1-a.exit") as status, open("lost/1-a.out") as out:
        assert (status.read(), out.read()) == ("unfinished\n", "half")


def reading_stops_at_a_frame_whose_open_was_dropped_before_the_checksums():
    kept = framed(BODIES[:4] + BODIES[10:] + [END])
    shown = run("view", given=b"".join(kept))
    assert (shown.exit_code, shown.out) == (3, b"[1 a out, no newline] half\n[1 a unfinished] no exit frame\n")
    offset = len(b"".join(kept[:5]))
    assert shown.err == f"jobmux: at byte {offset}: a frame uses another channel's number\n"


pack_writes_the_documented_bytes()
pack_never_writes_to_its_samples_however_they_are_reached()
pack_may_read_and_write_one_socket()
pack_does_not_overwrite_samples_that_a_script_has_begun_to_read()
view_follows_a_pipe_that_stays_open()
pack_holds_nothing_back_from_a_pipe_however_it_is_named()
a_lost_exit_frame_leaves_its_job_unfinished()
reading_stops_at_a_frame_whose_open_was_dropped_before_the_checksums()

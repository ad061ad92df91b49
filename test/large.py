#!/usr/bin/env python3
"""Runs large builds through $PROGRAM, and compares every byte that comes back."""
import base64
import os
import pathlib
import random
import resource

from helpers import run, sample, viewed


def pack(samples, *options):
    packed = run("pack", *options, given=b"".join(samples))
    assert packed.exit_code == 0, packed.err
    return packed.out


def a_binary_burst_comes_back_and_lets_a_quiet_job_through():
    burst = random.Random(1).randbytes(30_000_000)
    stream = pack([
        sample(0, "loud", out_base64=base64.b64encode(burst).decode()),
        sample(1, "quiet", err="a word in edgeways\n"),
        sample(2, "loud", exit=0),
        sample(2, "quiet", exit=0),
    ], "--turn", "65000")
    assert stream.index(b"a word in edgeways") < 3 * 65000
    assert run("unpack", "--into", "burst", given=stream).exit_code == 0
    assert pathlib.Path("burst/1-loud.out").read_bytes() == burst


def a_failed_job_is_picked_out_from_all_that_overtook_it():
    jobs = range(2, 2001)
    samples = [sample(0, "bad", out="".join(f"{line}\n" for line in range(500_000)))]
    samples += [sample(1, f"j{job}", out="fine\n" * 300) for job in jobs]
    samples += [sample(2, f"j{job}", exit=0) for job in jobs]
    stream = pack(samples + [sample(3, "bad", exit=1)], "--turn", "64")

    lines = [f"[1 bad out] {line}" for line in range(500_000)] + ["[1 bad exit] 1"]
    for style in [[], ["--as-sent"]]:
        assert viewed(0, "--failed", *style, stream=stream) == lines


def more_jobs_run_at_once_than_files_can_be_open():
    jobs, rounds = range(1, 2001), range(100)
    samples = [sample(at, f"j{job}", out=f"{job}.{at}\n") for at in rounds for job in jobs]
    samples += [sample(100, f"j{job}", exit=job) for job in jobs]
    stream = pack(samples, "--turn", "64")

    lines = [f"[{job} j{job} out] {job}.{at}" for at in rounds for job in jobs]
    lines += [f"[{job} j{job} exit] {job}" for job in jobs]
    assert viewed(0, stream=stream) == lines

    resource.setrlimit(resource.RLIMIT_NOFILE, (256, 256))
    assert run("unpack", "--into", "many", given=stream).exit_code == 0
    assert len(os.listdir("many")) == 3 * len(jobs)
    for job in jobs:
        assert pathlib.Path(f"many/{job}-j{job}.out").read_text() == "".join(f"{job}.{at}\n" for at in rounds)
        assert pathlib.Path(f"many/{job}-j{job}.exit").read_text() == f"{job}\n"


a_binary_burst_comes_back_and_lets_a_quiet_job_through()
a_failed_job_is_picked_out_from_all_that_overtook_it()
more_jobs_run_at_once_than_files_can_be_open()

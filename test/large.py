#!/usr/bin/env python3
"""Runs large builds through $PROGRAM, and compares every byte that comes back."""
import base64
import json
import os
import pathlib
import random
import resource
import subprocess

PROGRAM = os.environ["PROGRAM"]


def run(*arguments, given):
    return subprocess.run([PROGRAM, *arguments], input=given, stdout=subprocess.PIPE, check=True).stdout


def pack(samples, *options):
    return run("pack", *options, given="".join(json.dumps(sample) + "\n" for sample in samples).encode())


def a_binary_burst_comes_back_and_lets_a_quiet_job_through():
    burst = random.Random(1).randbytes(30_000_000)
    stream = pack([
        {"at": 0, "job": "loud", "out_base64": base64.b64encode(burst).decode()},
        {"at": 1, "job": "quiet", "err": "a word in edgeways\n"},
        {"at": 2, "job": "loud", "exit": 0},
        {"at": 2, "job": "quiet", "exit": 0},
    ], "--turn", "65000")
    assert stream.index(b"a word in edgeways") < 3 * 65000
    run("unpack", "--into", "burst", given=stream)
    assert pathlib.Path("burst/1-loud.out").read_bytes() == burst


def a_failed_job_is_picked_out_from_all_that_overtook_it():
    jobs = range(2, 2001)
    samples = [{"at": 0, "job": "bad", "out": "".join(f"{line}\n" for line in range(500_000))}]
    samples += [{"at": 1, "job": f"j{job}", "out": "fine\n" * 300} for job in jobs]
    samples += [{"at": 2, "job": f"j{job}", "exit": 0} for job in jobs]
    stream = pack(samples + [{"at": 3, "job": "bad", "exit": 1}], "--turn", "64")

    lines = [f"[1 bad out] {line}" for line in range(500_000)] + ["[1 bad exit] 1"]
    for style in [[], ["--as-sent"]]:
        assert run("view", "--failed", *style, given=stream).decode().splitlines() == lines


def more_jobs_run_at_once_than_files_can_be_open():
    jobs, rounds = range(1, 2001), range(100)
    samples = [{"at": at, "job": f"j{job}", "out": f"{job}.{at}\n"} for at in rounds for job in jobs]
    samples += [{"at": 100, "job": f"j{job}", "exit": job} for job in jobs]
    stream = pack(samples, "--turn", "64")

    lines = [f"[{job} j{job} out] {job}.{at}" for at in rounds for job in jobs]
    lines += [f"[{job} j{job} exit] {job}" for job in jobs]
    assert run("view", given=stream).decode().splitlines() == lines

    resource.setrlimit(resource.RLIMIT_NOFILE, (256, 256))
    run("unpack", "--into", "many", given=stream)
    assert len(os.listdir("many")) == 3 * len(jobs)
    for job in jobs:
        assert pathlib.Path(f"many/{job}-j{job}.out").read_text() == "".join(f"{job}.{at}\n" for at in rounds)
        assert pathlib.Path(f"many/{job}-j{job}.exit").read_text() == f"{job}\n"


a_binary_burst_comes_back_and_lets_a_quiet_job_through()
a_failed_job_is_picked_out_from_all_that_overtook_it()
more_jobs_run_at_once_than_files_can_be_open()

#!/usr/bin/env python3
"""Has other runs and jobs go for the file that $PROGRAM's `run` is writing, on a real disk."""
import contextlib
import os
import pathlib
import subprocess
import time

from helpers import QUIET_SUCCESS, run, start, viewed, wait_until

LOG = pathlib.Path("s")


# The build goes on once the block has ended, and has to leave a whole log.
@contextlib.contextmanager
def run_under_way(writer):
    pathlib.Path("go").unlink(missing_ok=True)
    LOG.write_text("")
    pathlib.Path("list").write_text("first: echo before; until test -e go; do sleep 0.02; done; echo after")
    with start("run", "list", tail=writer) as running:
        try:
            wait_until(lambda: b"before" in LOG.read_bytes())
            yield
        finally:
            pathlib.Path("go").touch()
        assert (running.wait(60), running.stderr.read()) == (0, b"")
    assert viewed(0) == ["[1 first out] before", "[1 first out] after", "[1 first exit] 0"]


def a_second_run_is_refused_however_the_file_is_named():
    LOG.touch()
    os.link(LOG, "hard")
    os.symlink(LOG, "soft")
    names = ["-o s", "-o ./s", "-o hard", "-o soft", "-o /dev/fd/3 3>> s"]
    for first, seconds in [("-o s", names + [">> s"]), ("> s", names)]:
        with run_under_way(first):
            before = LOG.read_bytes()
            for second in seconds:
                code, _, message = run("run", tail=second, given="second: touch ran")
                assert code == 2 and "another run" in message, (first, second, code, message)
                assert LOG.read_bytes() == before and not os.path.exists("ran")
            assert viewed(3) == ["[1 first out] before", "[1 first unfinished] no exit frame"]

    # A log that has another name isn't lost when a later test removes this one.
    os.remove("hard")


def a_job_cannot_start_a_run_over_its_own_log():
    job = """first: echo before; echo 'second: touch ran' | "$PROGRAM" run -o ./s 2>&-; echo "second run: $?" """
    assert run("run", "-o", "s", given=job) == QUIET_SUCCESS and not os.path.exists("ran")
    assert viewed(0) == ["[1 first out] before", "[1 first out] second run: 2", "[1 first exit] 0"]


def the_file_is_free_once_a_run_is_killed_though_its_jobs_live_on():
    job = "a: (until test -e done; do sleep 0.02; done) & kill -KILL $PPID"
    assert run("run", "-o", "s", given=job).exit_code == -9
    again = run("run", "-o", "s", given="b: true")
    pathlib.Path("done").touch()
    time.sleep(0.2)
    assert again == QUIET_SUCCESS and viewed(0) == ["[1 b exit] 0"]


def a_run_whose_file_is_changed_says_so():
    for change in [": > s", "truncate -s -1 s", "echo >> s", "rm s", "echo new > t; mv t s"]:
        for job in [f"a: echo one; sleep 0.1; {change}; sleep 0.1; echo two", f"a: sleep 0.1; {change}"]:
            code, _, message = run("run", "-o", "s", given=job)
            assert code == 2 and 'jobmux: "s": ' in message, (job, code, message)


# Checking the size and then writing at an offset would often cover these up.
def a_change_between_two_busy_writes_is_noticed():
    for change in [": > s", "echo >> s"] * 10:
        code, _, message = run("run", "-o", "s", "--turn", "64", given=f"loud: seq 200000 & sleep 0.002; {change}; wait")
        assert code == 2 and 'jobmux: "s": ' in message, (change, code, message)


def devices_and_pipes_can_be_shared():
    os.mkfifo("pipe")
    reader = os.open("pipe", os.O_RDWR)
    for writer in ["-o /dev/null", "> /dev/null", "-o pipe", "> pipe"]:
        assert run("run", tail=writer, given=f"""a: echo 'b: true' | "$PROGRAM" run {writer}""") == QUIET_SUCCESS, writer
    os.close(reader)


def a_file_that_is_a_standard_stream_keeps_what_it_had():
    for writer in [">> s", "-o /dev/stdout >> s", "-o /dev/stderr 2>> s"]:
        LOG.write_text("old\n")
        assert run("run", tail=writer, given="a: true") == QUIET_SUCCESS, writer
        assert LOG.read_bytes().startswith(b"old\nJMX2"), writer

    assert subprocess.run('{ rm s; echo "a: true" | "$PROGRAM" run; } > s', shell=True).returncode == 0


a_second_run_is_refused_however_the_file_is_named()
a_job_cannot_start_a_run_over_its_own_log()
the_file_is_free_once_a_run_is_killed_though_its_jobs_live_on()
a_run_whose_file_is_changed_says_so()
a_change_between_two_busy_writes_is_noticed()
devices_and_pipes_can_be_shared()
a_file_that_is_a_standard_stream_keeps_what_it_had()

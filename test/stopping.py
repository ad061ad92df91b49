#!/usr/bin/env python3
"""Ends $PROGRAM's `run` early in each way, and checks that it ends in time and no job's process outlives it."""
import concurrent.futures
import os
import pathlib
import resource
import tempfile
import time
from signal import SIGALRM, SIGHUP, SIGINT, SIGPIPE, SIGQUIT, SIGRTMAX, SIGTERM, SIGUSR1, SIGUSR2, SIGXCPU

from helpers import QUIET_SUCCESS, STOPS, run, start, viewed, wait_until

# The second job's shell dies at SIGTERM, and leaves a process that only SIGKILL ends. When it's told to,
# the third writes more than a pipe holds, and from then on only SIGKILL ends its shell.
JOBS = (
    "polite: trap 'echo bye; exit 0' TERM; echo waiting; echo $$ >> groups; sleep 60 & wait\n"
    "deaf: (trap '' TERM; echo $$ >> groups; sleep 60) & wait\n"
    "loud: echo $$ >> groups; until test -e shout; do sleep 0.02; done;"
    " trap '' TERM; head -c 100000 /dev/zero; touch full; yes\n"
    "never: touch started\n"
)
STOPPED_VIEW = ["[1 polite out] waiting", "[1 polite out] bye"] + [
    f"[{job} unfinished] no exit frame" for job in ["1 polite", "2 deaf", "3 loud", "4 never"]
]


def running_groups():
    for stat in pathlib.Path("/proc").glob("[0-9]*/stat"):
        try:
            state, _, group = stat.read_bytes().rpartition(b")")[2].decode().split()[:3]
        except (FileNotFoundError, ProcessLookupError):
            continue
        if state != "Z":
            yield group


class Build:
    """A run of JOBS in a folder of its own, whose first three jobs have started."""

    def __init__(self, writer="", max_file_bytes=None):
        def set_limits():
            resource.setrlimit(resource.RLIMIT_CORE, (0, 0))
            if max_file_bytes:
                resource.setrlimit(resource.RLIMIT_FSIZE, (max_file_bytes, max_file_bytes))

        self.folder = pathlib.Path(tempfile.mkdtemp(dir="."))
        os.mkfifo(self.folder / "pipe")
        (self.folder / "list").write_text(JOBS)
        (self.folder / "groups").touch()
        words = ["run", "list", "--jobs", "3", "--retries", "1"]
        self.process = start(*words, tail=writer, cwd=self.folder, prepare=set_limits)
        wait_until(lambda: len(self.groups()) == 3)

    def groups(self):
        return (self.folder / "groups").read_text().split()

    def shout(self):
        (self.folder / "shout").touch()

    def block(self):
        self.shout()
        wait_until((self.folder / "full").exists)

    def check_ends(self, exit_code):
        assert self.process.wait(5) == exit_code, (self.process, exit_code)
        check_nothing_is_left([self])


def check_nothing_is_left(builds):
    for build in builds:
        assert len(build.groups()) == 3 and not (build.folder / "started").exists(), build.process
    groups = {group for build in builds for group in build.groups()}
    wait_until(lambda: groups.isdisjoint(running_groups()), seconds=2)


def a_signal_stops_the_jobs_and_keeps_their_stream():
    for stop in [SIGINT, SIGTERM, SIGHUP, SIGUSR1, SIGALRM, SIGRTMAX]:
        is_saved = stop in [SIGTERM, SIGHUP]
        build = Build("-o s" if is_saved else "")
        build.process.send_signal(stop)
        build.check_ends(-stop)
        stream = (build.folder / "s").read_bytes() if is_saved else build.process.stdout.read()
        assert viewed(3, stream=stream) == STOPPED_VIEW, stop


def a_second_ctrl_c_leaves_nothing_running():
    build = Build()
    build.process.send_signal(SIGINT)
    time.sleep(0.4)
    build.process.send_signal(SIGINT)
    build.check_ends(-SIGINT)


def check_ends_quietly_after_its_grace(build, stop, is_repeated):
    began = time.monotonic()
    build.process.send_signal(stop)
    if is_repeated:
        time.sleep(2)
        build.process.send_signal(stop)
    outcome = build.process.wait(30), build.process.stderr.read()
    seconds = time.monotonic() - began
    assert outcome == (-stop, b"") and 4 <= seconds < 5, (build.process.args, stop, outcome, seconds)


# These all run at once. A second signal mustn't put the end off, and only Ctrl-C brings it forward.
def a_blocked_run_ends_in_time_at_each_signal_that_it_catches():
    writers = ["", "2>&1", "-o /dev/stdout", "-o pipe 3<> pipe"]
    cases = [(writer, stop, stop != SIGINT) for writer in writers for stop in STOPS]
    cases += [("", stop, False) for stop in [SIGTERM, SIGUSR1, SIGUSR2, SIGALRM]]
    cases += [("-o /dev/stdout", SIGTERM, False)]
    builds = []
    for writer, _, _ in cases:
        builds.append(Build(writer))
        builds[-1].block()

    with concurrent.futures.ThreadPoolExecutor(len(cases)) as pool:
        list(pool.map(lambda build, case: check_ends_quietly_after_its_grace(build, *case[1:]), builds, cases))
    check_nothing_is_left(builds)


def the_signals_that_allow_no_grace_leave_nothing_running():
    for stop in [SIGQUIT, SIGXCPU]:
        build = Build()
        build.block()
        build.process.send_signal(stop)
        build.check_ends(-stop)


def a_reader_that_comes_back_after_a_signal_gets_the_last_words():
    build = Build()
    build.block()
    build.process.send_signal(SIGINT)
    time.sleep(1.5)
    stream = build.process.stdout.read()
    build.check_ends(-SIGINT)
    assert [line for line in viewed(3, stream=stream) if not line.startswith("[3 loud out")] == STOPPED_VIEW


def a_stream_that_cannot_be_written_stops_the_jobs():
    build = Build()
    build.process.stdout.close()
    build.shout()
    build.check_ends(-SIGPIPE)
    assert build.process.stderr.read() == b""

    build = Build("-o s", max_file_bytes=10_000)
    build.shout()
    build.check_ends(2)
    assert build.process.stderr.read().startswith(b'jobmux: "s": ') and os.path.getsize(build.folder / "s") == 10_000


def a_job_that_finishes_after_the_signal_gets_no_exit_code_and_makes_no_room():
    given = "a: trap '' TERM; kill -TERM $PPID; sleep 0.5; echo done\nnever: touch started\n"
    done = run("run", "--jobs", "1", given=given)
    assert done.exit_code == -SIGTERM and not os.path.exists("started")
    assert viewed(3, stream=done.out) == [
        "[1 a out] done", "[1 a unfinished] no exit frame", "[2 never unfinished] no exit frame",
    ]


def a_run_that_is_stopped_inside_another_keeps_its_log():
    given = (
        "outer: printf '%s\\n' 'a: printf started; kill -TERM $PPID; exec sleep 8' 'never: touch ran'"
        " | /proc/$PPID/exe run --jobs 1 --retries 2 -o inner; test $? -eq 143 && test ! -e ran\n"
    )
    assert run("run", "-o", "s", given=given) == QUIET_SUCCESS
    shown = run("view", "--failed", "inner")
    assert shown.exit_code == 3 and "cut short" in shown.err
    assert shown.out.decode().splitlines() == [
        "[1 a out, no newline] started", "[1 a unfinished] no exit frame", "[2 never unfinished] no exit frame",
    ]


a_signal_stops_the_jobs_and_keeps_their_stream()
a_second_ctrl_c_leaves_nothing_running()
a_blocked_run_ends_in_time_at_each_signal_that_it_catches()
the_signals_that_allow_no_grace_leave_nothing_running()
a_reader_that_comes_back_after_a_signal_gets_the_last_words()
a_stream_that_cannot_be_written_stops_the_jobs()
a_job_that_finishes_after_the_signal_gets_no_exit_code_and_makes_no_room()
a_run_that_is_stopped_inside_another_keeps_its_log()

#!/usr/bin/env python3
"""Ends $PROGRAM's `run` early in each way, and checks that no job's process outlives it."""
import os
import pathlib
import resource
import signal
import subprocess
import time
from signal import SIGHUP, SIGINT, SIGPIPE, SIGTERM

PROGRAM = os.environ["PROGRAM"]
PIPE = subprocess.PIPE

# The second job's shell dies at SIGTERM, and leaves a process that only SIGKILL ends.
JOBS = (
    "polite: trap 'echo bye; exit 0' TERM; echo waiting; echo $$ >> groups; sleep 30 & wait\n"
    "deaf: (trap '' TERM; echo $$ >> groups; sleep 30) & wait\n"
    "loud: echo $$ >> groups; until test -e shout; do sleep 0.02; done; yes\n"
    "never: touch started\n"
)
STOPPED_VIEW = ["[1 polite out] waiting", "[1 polite out] bye"] + [
    f"[{job} unfinished] no exit frame" for job in ["1 polite", "2 deaf", "3 loud", "4 never"]
]
GROUPS = pathlib.Path("groups")


def wait_until(is_so, seconds=30):
    deadline = time.monotonic() + seconds
    while not is_so():
        assert time.monotonic() < deadline
        time.sleep(0.01)


# This script may itself have been started with some signals ignored.
def start(*arguments, prepare=lambda: None):
    def set_up():
        for each in [SIGINT, SIGTERM, SIGHUP, signal.SIGQUIT]:
            signal.signal(each, signal.SIG_DFL)
        resource.setrlimit(resource.RLIMIT_CORE, (0, 0))
        prepare()

    pathlib.Path("build.jobs").write_text(JOBS)
    pathlib.Path("shout").unlink(missing_ok=True)
    GROUPS.write_text("")
    words = [PROGRAM, "run", "build.jobs", "--jobs", "3", "--retries", "1", *arguments]
    running = subprocess.Popen(words, stdout=PIPE, stderr=PIPE, preexec_fn=set_up)
    wait_until(lambda: len(GROUPS.read_text().split()) == 3)
    return running


def running_groups():
    for stat in pathlib.Path("/proc").glob("[0-9]*/stat"):
        try:
            state, _, group = stat.read_bytes().rpartition(b")")[2].decode().split()[:3]
        except (FileNotFoundError, ProcessLookupError):
            continue
        if state != "Z":
            yield group


def check_ends(running, exit_code, seconds=5):
    assert running.wait(seconds) == exit_code, (running.returncode, exit_code)
    groups = GROUPS.read_text().split()
    assert len(groups) == 3 and not os.path.exists("started")
    wait_until(lambda: set(groups).isdisjoint(running_groups()), seconds=2)


def check_stopped_view(stream):
    shown = subprocess.run([PROGRAM, "view"], input=stream, capture_output=True)
    assert (shown.returncode, shown.stdout.decode().splitlines()) == (3, STOPPED_VIEW), shown


def shout():
    pathlib.Path("shout").touch()
    time.sleep(0.3)


def a_signal_stops_the_jobs_and_keeps_their_stream():
    for stop, is_saved in [(SIGINT, False), (SIGTERM, True), (SIGHUP, True)]:
        with start(*["-o", "s"] * is_saved) as running:
            running.send_signal(stop)
            check_ends(running, -stop)
            check_stopped_view(pathlib.Path("s").read_bytes() if is_saved else running.stdout.read())


def a_second_ctrl_c_leaves_nothing_running():
    with start() as running:
        running.send_signal(SIGINT)
        time.sleep(0.4)
        running.send_signal(SIGINT)
        check_ends(running, -SIGINT)


def a_blocked_reader_keeps_nothing_alive():
    for writer in [[], ["-o", "/dev/stdout"]]:
        with start(*writer) as running:
            shout()
            running.send_signal(SIGTERM)
            check_ends(running, -SIGTERM)


def a_blocked_run_ends_in_time_and_without_a_stack_trace():
    for stop in [SIGTERM, signal.SIGUSR1, signal.SIGALRM]:
        with start() as running:
            shout()
            running.send_signal(stop)
            check_ends(running, -stop)
            assert running.stderr.read() == b""


def a_reader_that_comes_back_after_a_signal_gets_the_last_words():
    with start() as running:
        shout()
        running.send_signal(SIGINT)
        time.sleep(1.5)
        shown = subprocess.run([PROGRAM, "view"], stdin=running.stdout, capture_output=True)
        check_ends(running, -SIGINT)
    assert [line for line in shown.stdout.decode().splitlines() if not line.startswith("[3 loud out")] == STOPPED_VIEW


def a_stream_that_cannot_be_written_stops_the_jobs():
    with start() as running:
        running.stdout.close()
        shout()
        check_ends(running, -SIGPIPE)
        assert running.stderr.read() == b""

    small_files = lambda: resource.setrlimit(resource.RLIMIT_FSIZE, (10_000, 10_000))
    with start("-o", "s", prepare=small_files) as running:
        shout()
        check_ends(running, 2)
        assert running.stderr.read().startswith(b'jobmux: "s": ') and os.path.getsize("s") == 10_000


def a_job_that_finishes_after_the_signal_gets_no_exit_code_and_makes_no_room():
    given = b"a: trap '' TERM; kill -TERM $PPID; sleep 0.5; echo done\nnever: touch started\n"
    done = subprocess.run([PROGRAM, "run", "--jobs", "1"], input=given, capture_output=True, timeout=60)
    assert done.returncode == -SIGTERM and not os.path.exists("started")
    shown = subprocess.run([PROGRAM, "view"], input=done.stdout, capture_output=True).stdout
    assert shown == b"[1 a out] done\n[1 a unfinished] no exit frame\n[2 never unfinished] no exit frame\n"


def a_run_that_is_stopped_inside_another_keeps_its_log():
    given = (
        b"outer: printf '%s\\n' 'a: printf started; kill -TERM $PPID; exec sleep 8' 'never: touch ran'"
        b" | /proc/$PPID/exe run --jobs 1 --retries 2 -o inner; test $? -eq 143 && test ! -e ran\n"
    )
    done = subprocess.run([PROGRAM, "run", "-o", "s"], input=given, capture_output=True, timeout=60)
    assert (done.returncode, done.stdout) == (0, b"")
    shown = subprocess.run([PROGRAM, "view", "--failed", "inner"], capture_output=True, text=True)
    assert shown.returncode == 3 and "cut short" in shown.stderr
    assert shown.stdout.splitlines() == [
        "[1 a out, no newline] started", "[1 a unfinished] no exit frame", "[2 never unfinished] no exit frame",
    ]


def rarer_signals_leave_nothing_running():
    for stop in [signal.SIGUSR1, signal.SIGALRM, signal.SIGRTMAX]:
        with start() as running:
            running.send_signal(stop)
            check_ends(running, -stop)
            check_stopped_view(running.stdout.read())

    for stop in [signal.SIGQUIT, signal.SIGXCPU, signal.SIGUSR2]:
        with start() as running:
            shout()
            running.send_signal(stop)
            check_ends(running, -stop, seconds=10)


a_signal_stops_the_jobs_and_keeps_their_stream()
a_second_ctrl_c_leaves_nothing_running()
a_blocked_reader_keeps_nothing_alive()
a_blocked_run_ends_in_time_and_without_a_stack_trace()
a_reader_that_comes_back_after_a_signal_gets_the_last_words()
a_stream_that_cannot_be_written_stops_the_jobs()
a_job_that_finishes_after_the_signal_gets_no_exit_code_and_makes_no_room()
a_run_that_is_stopped_inside_another_keeps_its_log()
rarer_signals_leave_nothing_running()

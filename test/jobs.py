#!/usr/bin/env python3
"""Has $PROGRAM run real commands as jobs."""
import os
import pathlib
import random
import resource
import select
import signal
import time

from helpers import QUIET_SUCCESS, run, start, viewed, wait_until

QUIET_FAILURE = (4, b"", "")


def each_job_has_its_output_and_its_exit_code():
    pathlib.Path("build.jobs").write_text(
        "# a build\n"
        "compile: printf 'main.c ... '; echo ok\n"
        "\n"
        "test:unit: echo 'FAIL: net' >&2; exit 3\n"
        "late: echo first; (sleep 0.6; echo later) &\n"
        "crash: printf half; kill -KILL $$\n"
    )
    assert run("run", "build.jobs", "--jobs", "1", "-o", "s") == QUIET_FAILURE
    assert viewed(0) == [
        "[1 compile out] main.c ... ok", "[1 compile exit] 0",
        "[2 test:unit err] FAIL: net", "[2 test:unit exit] 3",
        "[3 late out] first", "[3 late out] later", "[3 late exit] 0",
        "[4 crash out, no newline] half", "[4 crash exit] 137",
    ]


def the_example_in_the_readme_runs_as_shown():
    example = pathlib.Path(__file__).resolve().parents[1] / "examples/build.jobs"
    assert run("run", example, "--timeout", "3", "-o", "s") == QUIET_FAILURE
    assert viewed(1, "--failed") == [
        "[2 lint err] util.c:7: unused variable", "[2 lint exit] 1",
        "[3 test out] running 3 tests", "[3 test unfinished] no exit frame",
    ]


def jobs_share_a_name_and_get_no_input():
    pathlib.Path("build.jobs").write_text(
        "w: printf 'one '; touch a; until test -e b; do sleep 0.05; done; sleep 0.6; echo done\n"
        "w: until test -e a; do sleep 0.05; done; sleep 0.2; echo two\n"
        "next: cat; echo three; touch b\n"
    )
    assert run("run", "build.jobs", "--jobs", "2", "-o", "s", given="not for the jobs\n") == QUIET_SUCCESS
    assert viewed(0) == [
        "[2 w out] two", "[2 w exit] 0", "[3 next out] three", "[3 next exit] 0", "[1 w out] one done", "[1 w exit] 0",
    ]


def a_bad_line_starts_nothing():
    code, printed, message = run("run", "-o", "refused", given="first: touch made\n\nmake all\n")
    assert (code, printed) == (2, b"") and "line 3" in message
    assert not os.path.exists("made") and not os.path.exists("refused")


def a_job_gets_the_folder_and_the_whole_environment():
    variables = {b"API_TOKEN": b"secret", b"STET_FLAVOR": b"plain", b"LATIN": b"caf\xe9"}
    given = "a: echo $API_TOKEN $STET_FLAVOR $LATIN; pwd -P; yes | head -1"
    assert run("run", "-o", "s", given=given, env={**os.environb, **variables}) == QUIET_SUCCESS
    assert viewed(0) == ["[1 a out] secret plain caf\\xe9", f"[1 a out] {os.getcwd()}", "[1 a out] y", "[1 a exit] 0"]


def a_job_that_closes_its_output_runs_on():
    assert run("run", "-o", "s", given="a: exec >&- 2>&-; sleep 0.3; exit 7") == QUIET_FAILURE
    assert viewed(0) == ["[1 a exit] 7"]


def view_follows_a_build_however_the_pipe_is_named():
    os.mkfifo("pipe")
    pathlib.Path("live.jobs").write_text("a: echo waiting; until rm seen 2>&-; do sleep 0.02; done\n")
    for writer in ["> pipe", "-o pipe", "-o /dev/stdout > pipe", "-o /dev/fd/3 3> pipe"]:
        running = start("run", "live.jobs", tail=writer)
        with running, start("view", "pipe") as viewer:
            is_shown = select.select([viewer.stdout], [], [], 30)[0]
            pathlib.Path("seen").touch()
            assert is_shown and viewer.stdout.readall() == b"[1 a out] waiting\n[1 a exit] 0\n", writer
        assert (running.returncode, viewer.returncode) == (0, 0), writer


def more_jobs_are_asked_for_than_files_can_be_open():
    jobs = range(1, 501)
    given = "".join(f"j{job}: sleep 0.1; echo {job}\n" for job in jobs)
    few_files = lambda: resource.setrlimit(resource.RLIMIT_NOFILE, (128, 128))
    assert run("run", "--jobs", "500", "-o", "s", given=given, prepare=few_files) == QUIET_SUCCESS
    assert sorted(viewed(0)) == sorted(f"[{job} j{job} {end}" for job in jobs for end in [f"out] {job}", "exit] 0"])


def a_slow_reader_makes_the_jobs_wait_and_loses_nothing():
    burst = random.Random(1).randbytes(30_000_000)
    pathlib.Path("burst").write_bytes(burst)
    small = "".join("small: head -c 30000 burst; echo >> ended\n" for _ in range(200))
    pathlib.Path("slow.jobs").write_text("loud: cat burst; touch loud\nerr: cat burst >&2; touch loud\n" + small)
    with start("run", "slow.jobs") as running:
        time.sleep(1.5)
        ended = pathlib.Path("ended")
        assert not os.path.exists("loud") and (not ended.exists() or len(ended.read_text()) < 30)
        with start("unpack", "--into", "slow", stdin=running.stdout) as unpacking:
            unpacking.communicate()
    assert (running.returncode, unpacking.returncode) == (0, 0)
    assert pathlib.Path("slow/1-loud.out").read_bytes() == pathlib.Path("slow/2-err.err").read_bytes() == burst
    assert all(pathlib.Path(f"slow/{job}-small.out").read_bytes() == burst[:30000] for job in range(3, 203))


def is_running(pid_file):
    try:
        return pathlib.Path(f"/proc/{int(pathlib.Path(pid_file).read_text())}/stat").read_text().split()[2] != "Z"
    except (FileNotFoundError, ProcessLookupError):
        return False


def what_a_job_leaves_in_its_group_is_killed_as_it_ends():
    given = "a: sleep 30 >&- 2>&- & echo $! > left\nb: sleep 0.3; ! grep -s '^State:.[RS]' /proc/$(cat left)/status"
    assert run("run", "--jobs", "1", "-o", "s", given=given) == QUIET_SUCCESS


def a_job_that_times_out_has_a_second_to_stop_and_no_exit_code():
    given = (
        "polite: trap 'echo bye; exit 0' TERM; sleep 30 & wait\n"
        "deaf: trap '' TERM; sleep 30 & echo $! > deaf; sleep 1.3; printf still; wait\n"
        "holder: sleep 30 & echo $! > holder\n"
        "quiet: (trap 'sleep 0.3; touch cleaned' TERM; sleep 30 & wait) >&- 2>&- & wait\n"
        "escaped: setsid sleep 30 & echo $! > escaped\n"
        "paused: kill -STOP $$\n"
    )
    began = time.monotonic()
    assert run("run", "--jobs", "6", "--timeout", "1", "-o", "s", given=given) == QUIET_FAILURE
    assert 2 <= time.monotonic() - began < 10
    assert is_running("escaped")
    os.kill(int(pathlib.Path("escaped").read_text()), signal.SIGKILL)
    assert os.path.exists("cleaned") and not is_running("deaf") and not is_running("holder")
    names = [line.split(":")[0] for line in given.splitlines()]
    assert viewed(1) == ["[1 polite out] bye", "[2 deaf out, no newline] still"] + [
        f"[{job} {name} unfinished] no exit frame" for job, name in enumerate(names, 1)
    ]


def a_blocked_reader_delays_no_timeout_and_costs_no_exit_code():
    pathlib.Path("blocked.jobs").write_text(
        "loud: echo $$ > pid; trap '' TERM; i=0; while :; do i=$((i+1)); printf '%0999d\\n' $i; echo $i >> count; done\n"
        "brief: for i in 1 2 3 4 5 6 7 8; do sleep 0.05; echo $i; done; exit 5\n"
    )
    with start("run", "blocked.jobs", "--timeout", "2") as running:
        time.sleep(4.5)
        was_running = is_running("pid")
        pathlib.Path("s").write_bytes(running.stdout.read())
    assert running.returncode == 4 and not was_running
    shown = viewed(1)
    numbers = [int(line.split()[-1]) for line in shown if line.startswith("[1 loud out]")]
    assert numbers == list(range(1, len(numbers) + 1)) and len(numbers) >= len(pathlib.Path("count").read_text().split())
    assert [line for line in shown if "brief" in line] == [f"[2 brief out] {i}" for i in range(1, 9)] + ["[2 brief exit] 5"]


def a_stopped_job_makes_room_once_its_group_is_empty():
    given = "a: sleep 30 >&- 2>&- & sleep 30\n" * 3 + "b: true"
    assert run("run", "--jobs", "1", "--timeout", "1", "-o", "s", given=given) == QUIET_FAILURE
    seconds, line = viewed(1, "--times")[0].split(maxsplit=1)
    assert line.startswith("[4 b exit] 0") and 3 <= float(seconds) < 6, seconds


def a_job_that_fails_or_times_out_is_tried_again():
    given = (
        "flaky: test -e tried || { touch tried; printf 'no luck'; exit 1; }; echo ok\n"
        "hang: trap 'echo bye; exit 0' TERM; echo waiting; sleep 30 & wait\n"
    )
    assert run("run", "--jobs", "1", "--timeout", "1", "--retries", "1", "-o", "s", given=given) == QUIET_FAILURE
    assert viewed(1) == [
        "[1 flaky out, no newline] no luck", "[1 flaky exit] 1", "[2 flaky out] ok", "[2 flaky exit] 0",
        "[3 hang out] waiting", "[3 hang out] bye", "[4 hang out] waiting", "[4 hang out] bye",
        "[3 hang unfinished] no exit frame", "[4 hang unfinished] no exit frame",
    ]

    given = "check: test ! -e made && test ! -e refused\nthird try: echo x >> tries; test $(wc -l < tries) -eq 3\n"
    assert run("run", "--retries", "2", "-o", "s", given=given) == QUIET_SUCCESS


def only_the_tries_that_failed_are_shown():
    given = (
        "noisy: seq 5000\n"
        "flaky: test -e once || { touch once; printf 'no luck'; exit 1; }; echo ok\n"
        "broken: echo 'FAIL: net' >&2; exit 3\n"
    )
    assert run("run", "--jobs", "1", "--retries", "1", "-o", "s", given=given) == QUIET_FAILURE
    assert viewed(0, "--failed") == [
        "[2 flaky out, no newline] no luck", "[2 flaky exit] 1",
        "[4 broken err] FAIL: net", "[4 broken exit] 3", "[5 broken err] FAIL: net", "[5 broken exit] 3",
    ]

    given = "  # old: exit 1\n\t# a note\nstep #1: echo warning >&2\n  build: printf done\n"
    assert run("run", "-o", "s", given=given) == QUIET_SUCCESS
    assert run("view", "--failed", "s") == QUIET_SUCCESS


def the_last_words_of_a_job_that_hung_are_shown_with_the_failures():
    given = (
        "good: echo fine\n"
        "test: echo 'FAIL: net' >&2; printf 'waiting for lock'; sleep 9\n"
        "last: echo oops; exit 3\n"
    )
    assert run("run", "--jobs", "1", "--timeout", "1", "-o", "s", given=given) == QUIET_FAILURE
    assert viewed(1, "--failed") == [
        "[2 test err] FAIL: net", "[2 test out, no newline] waiting for lock",
        "[3 last out] oops", "[3 last exit] 3", "[2 test unfinished] no exit frame",
    ]


def busy_jobs_take_turns():
    for name, count in [("a", 1700), ("b", 500)]:
        pathlib.Path(f"{name}.txt").write_text(f"{name * 63}\n" * count)
    pathlib.Path("turns.jobs").write_text(
        "a: cat a.txt; touch a.done\nb: until test -e a.done; do sleep 0.02; done; cat b.txt; touch b.done\n"
    )
    with start("run", "turns.jobs", "--turn", "64") as running:
        wait_until(pathlib.Path("b.done").exists)
        pathlib.Path("s").write_bytes(running.stdout.read())
    turns = "".join(line[-1] for line in viewed(0, "--as-sent") if " out] " in line)
    assert turns.strip("a") == "ba" * 499 + "b", turns


each_job_has_its_output_and_its_exit_code()
the_example_in_the_readme_runs_as_shown()
jobs_share_a_name_and_get_no_input()
a_bad_line_starts_nothing()
a_job_gets_the_folder_and_the_whole_environment()
a_job_that_closes_its_output_runs_on()
view_follows_a_build_however_the_pipe_is_named()
more_jobs_are_asked_for_than_files_can_be_open()
a_slow_reader_makes_the_jobs_wait_and_loses_nothing()
what_a_job_leaves_in_its_group_is_killed_as_it_ends()
a_job_that_times_out_has_a_second_to_stop_and_no_exit_code()
a_blocked_reader_delays_no_timeout_and_costs_no_exit_code()
a_stopped_job_makes_room_once_its_group_is_empty()
a_job_that_fails_or_times_out_is_tried_again()
only_the_tries_that_failed_are_shown()
the_last_words_of_a_job_that_hung_are_shown_with_the_failures()
busy_jobs_take_turns()

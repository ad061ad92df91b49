#!/usr/bin/env python3
"""Has $PROGRAM's `run` start thousands of jobs at once, and checks that nothing else has to wait for that."""
import os
import pathlib
import signal
import time

from helpers import start, viewed, wait_until


def start_all(lines, *options):
    pathlib.Path("list").write_text("".join(f"{line}\n" for line in lines))
    return start("run", "list", "--jobs", str(len(lines)), *options)


def nothing_more_starts_after_a_signal():
    for count, stop in [(500, signal.SIGINT), (5000, signal.SIGINT), (5000, signal.SIGUSR1)]:
        marks = f"marks-{count}-{stop.name}"
        os.mkdir(marks)
        with start_all([f"q: echo hi; : > {marks}/$$; sleep 9"] * count, "-o", "s") as running:
            wait_until(lambda: len(os.listdir(marks)) >= 20, seconds=60)

            # The pause lets those that have started be counted.
            running.send_signal(signal.SIGSTOP)
            time.sleep(0.3)
            before = len(os.listdir(marks))
            running.send_signal(stop)
            running.send_signal(signal.SIGCONT)
            assert running.wait(5) == -stop

        after = len(os.listdir(marks))
        assert after <= before + 100, (before, after)
        shown = viewed(3)
        assert after <= sum(line.endswith("out] hi") for line in shown) <= before + 100
        assert shown[-count:] == [f"[{job} q unfinished] no exit frame" for job in range(1, count + 1)]


def a_timeout_takes_effect_while_others_start():
    lines = ["slow: sleep 2; echo late", "prompt: sleep 0.2; exit 3"] + ["q: true"] * 5000
    with start_all(lines, "--timeout", "1", "-o", "s") as running:
        assert running.wait(60) == 4
    others = [line for line in viewed(1) if not line.endswith(" q exit] 0")]
    assert others == ["[2 prompt exit] 3", "[1 slow unfinished] no exit frame"], others


def check_output_is_prompt(crowd):
    pathlib.Path("enough").unlink(missing_ok=True)
    ticking = "clock: until test -e enough; do date +%s.%N; sleep 0.1; done"
    lines = [ticking, *crowd, "last: touch enough"]
    delays = []
    with start_all(lines) as running, start("view", stdin=running.stdout, bufsize=-1) as viewer:
        for line in viewer.stdout:
            if line.startswith(b"[1 clock out]"):
                delays.append(time.time() - float(line.split()[-1]))
    assert (running.returncode, viewer.returncode) == (0, 0)

    # On a busy machine, `date`, `view` or this script may hold up the odd line.
    assert sum(delay > 0.25 for delay in delays) <= len(delays) // 10, (crowd[0], delays)


# A job of six lines has to wait for the stream, and one of two doesn't.
def output_is_not_held_up_while_others_start():
    check_output_is_prompt(["q: echo x; sleep 0.2; echo y"] * 3000)
    check_output_is_prompt(["q: for line in 1 2 3 4 5 6; do echo $line; sleep 0.05; done"] * 1000)


nothing_more_starts_after_a_signal()
a_timeout_takes_effect_while_others_start()
output_is_not_held_up_while_others_start()

"""What the scripts share: starting $PROGRAM, and waiting for it. Nothing here knows the stream's format."""
import collections
import json
import os
import signal
import subprocess
import time

PROGRAM = os.environ["PROGRAM"]
PIPE = subprocess.PIPE

# The signals at which `run` stops its jobs and finishes their stream, with both ends of the real-time range.
STOPS = [
    getattr(signal, f"SIG{name}")
    for name in ["INT", "TERM", "HUP", "USR1", "USR2", "ALRM", "VTALRM", "PROF", "IO", "PWR", "RTMIN", "RTMAX"]
]

# `out` is bytes, since it may be a stream, and `err` is text.
Outcome = collections.namedtuple("Outcome", "exit_code out err")
QUIET_SUCCESS = Outcome(0, b"", "")


def _launch(arguments, tail="", prepare=lambda: None, **options):
    # A script may itself have been started with some signals ignored, which the program would inherit.
    def set_up():
        for each in [*STOPS, signal.SIGQUIT]:
            signal.signal(each, signal.SIG_DFL)
        prepare()

    shell = ["/bin/sh", "-c", f'exec "$0" "$@" {tail}'] if tail else []
    return {"args": [*shell, PROGRAM, *arguments], "preexec_fn": set_up, "stdout": PIPE, "stderr": PIPE, **options}


def start(*arguments, **options):
    """Starts the program with an unbuffered pipe for each standard stream.

    `tail` is the rest of a shell's line, such as `-o /dev/stdout > s`. `prepare` is called in the new
    process. Other options go to Popen.
    """
    return subprocess.Popen(**{"stdin": PIPE, "bufsize": 0, **_launch(arguments, **options)})


def run(*arguments, given=b"", **options):
    """Runs the program to its end, with `given` as its input. The options are those of `start`."""
    data = given.encode() if isinstance(given, str) else given
    done = subprocess.run(**_launch(arguments, **options), input=data, timeout=60)
    return Outcome(done.returncode, done.stdout, done.stderr.decode())


def viewed(exit_code, *options, stream=None):
    """Returns the lines that `view` shows of `stream`, or else of the file s."""
    shown = run("view", *options, "s") if stream is None else run("view", *options, given=stream)
    assert shown.exit_code == exit_code, shown
    return shown.out.decode().splitlines()


def sample(at, job, **fields):
    return json.dumps({"at": at, "job": job, **fields}).encode() + b"\n"


def wait_until(is_so, seconds=30, pause=0.002):
    deadline = time.monotonic() + seconds
    while not is_so():
        assert time.monotonic() < deadline
        time.sleep(pause)

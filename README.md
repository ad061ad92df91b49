# jobmux

jobmux runs a list of commands side by side, and keeps all of their output, errors and exit codes in
one log. Afterward you can see just what failed, read everything as whole, labeled lines, or get a
file for each job. The log is called a stream, since it can also go through a pipe while the jobs
run.

## Run a build, and see what failed

Build the program with `stet release -o out/jobmux`. Then give it a list with a `NAME: COMMAND` on
each line, such as this one:

    $ cat examples/build.jobs
    # One job succeeds, one fails, and one hangs.
    compile: echo 'main.c ... ok'
    lint: echo 'util.c:7: unused variable' >&2; exit 1
    test: sleep 1; echo 'running 3 tests'; sleep 60

    $ out/jobmux run examples/build.jobs --timeout 3 -o out/build.log
    $ out/jobmux view --failed out/build.log
    [2 lint err] util.c:7: unused variable
    [2 lint exit] 1
    [3 test out] running 3 tests
    [3 test unfinished] no exit frame

`run` prints nothing here, and exits with 4 because not every command succeeded. Each line of the
view begins with its job's id and name. `test` was stopped at the timeout, so it has no exit code.

Leave out `--failed` to see every job, or use `unpack` to get each job's output in files:

    $ out/jobmux unpack out/build.log --into out/logs
    1 compile: exit 0
    2 lint: exit 1
    3 test: unfinished
    $ cat out/logs/1-compile.out
    main.c ... ok

To watch a build as it runs, use `out/jobmux run LIST | out/jobmux view`. If something else runs
your jobs, `pack` makes a stream from timed samples of what they wrote, as in
`out/jobmux pack examples/build.jsonl | out/jobmux view --times`.

## Commands

Each command reads standard input if it's given no file, or `-`.

- **`run [LIST] [-o STREAM] [--jobs N] [--timeout SECONDS] [--retries N] [--turn BYTES]`** runs a
  list of commands, and writes their stream as they go. Each line is `NAME: COMMAND`, split at the
  first `: `. Blank lines are skipped, and so are lines that begin with `#`, after any spaces or
  tabs. Commands start in the list's order, up to `--jobs` at once (4), each as `/bin/sh -c COMMAND`
  with an empty input and a process group of its own. Busy jobs take turns as in `pack`, and a slow
  reader makes them wait.
  - Output is ordered and timed as `run` reads it. Each channel keeps its own order, but lines that
    were written close together on different channels can change places, even within one job. With a
    slow reader, so can lines that were seconds apart. To keep a job's output and errors in order,
    begin its command with `exec 2>&1;`.
  - A job ends when its shell has exited and its output and error have closed. What's left in its
    group is then killed. A shell that dies of a signal exits with 128 plus its number.
  - A job that hasn't ended after `--timeout` seconds is stopped: its group gets SIGTERM, and
    SIGKILL a second later. Its output is kept, and it shows as unfinished. Time that it spends
    waiting for a slow reader counts toward the timeout. To avoid that, write the stream to a file
    with `-o`.
  - A job that fails or times out is tried again as a new job, up to `--retries` more times (0).
  - While one `run` is writing a file, another whose `-o` leads to it is refused with 2, and starts
    nothing. The file can still be read, and pipes and devices can be shared. If something else
    changes the size of `-o`'s file, or removes or replaces it, `run` names it and exits with 2. A
    change that keeps the size isn't noticed.
- **`pack [SAMPLES] [-o STREAM] [--rate BYTES] [--turn BYTES]`** plays the samples against a pipe
  that carries `--rate` bytes of output a millisecond (1000), without really waiting. Jobs with
  output still to send take turns of up to `--turn` bytes (1024). If the samples are piped in and
  the stream is printed or piped, then after a quarter of a second without a whole sample, it sends
  all that's waiting, so a hung build's last line shows. That may change the frames' order, but not
  the files, or the view without `--as-sent`. Samples in a file always pack to the same bytes.
- **`unpack [STREAM] --into FOLDER`** writes `ID-NAME.out`, `.err` and `.exit` for each job, into a
  new or empty folder. The `.exit` file holds the exit code, or the word `unfinished`.
- **`view [STREAM] [--times] [--raw] [--as-sent] [--failed]`** prints labeled lines in the order in
  which they were finished, however the stream was packed, and then the unfinished jobs. `--as-sent`
  keeps the pipe's order instead, so that no line waits behind another job's backlog. Control
  characters and invalid UTF-8 are shown as `\x1b` and so on, unless you give `--raw`.
  - `--failed` prints nothing until the stream ends, and then shows the full view without the jobs
    that exited with 0. So a job that timed out keeps its output, and the same goes for a stream
    that's cut, damaged or interrupted. Each try is its own job. The exit code and error messages
    are the same as without the option.

| Exit code | Meaning |
|-|-|
| 0 | Done. For `run`, every line's last try exited with 0. For `unpack` and `view`, the stream is whole and every job has an exit code, whatever it is. |
| 1 | The stream is whole, but a job is unfinished. |
| 2 | A bad option, sample or line of a list, a file that can't be read or written, or a log that's in use or was changed. |
| 3 | The stream is cut short, damaged or in the old format. All that came before that point is still shown or saved. |
| 4 | `run` wrote a whole stream, but a line's last try didn't exit with 0. |

At SIGINT, SIGTERM or SIGHUP, each command finishes what it can, and then ends by that signal. If
its output is blocked, it ends anyway, within five seconds or at a second Ctrl-C.

- `run` stops its jobs as at a timeout, sends what they wrote, adds an unfinished job for each line
  that never started, and keeps `-o`'s file, with no end mark. It also stops its jobs if the stream
  can't be written.
- `pack` sends what's waiting with no end mark, or leaves the file that `-o` names alone.
- `view` and `unpack` finish as if the stream were cut after the last whole frame that they'd read.

NOTES.md has the finer rules, and the limits that you may run into.

## Samples

The samples and the stream are this program's own formats, and it reads no other runner's.

Each sample is a line of JSON, such as `{"at": 5, "job": "lint", "err": "oops\n"}`. `at` is in
milliseconds and can't go back. A name that isn't running starts a new job, with the next id from 1.
A sample has at most one of these:

| Field | The job |
|-|-|
| `out`, `err` | wrote this text |
| `out_base64`, `err_base64` | wrote these bytes |
| `exit` | ended with this code |
| `"lost": true` | ended, and nobody knows its code |

## The stream

A stream is the bytes `JMX2`, and then frames. A frame is its body's size (2 bytes), the body, and a
CRC-32 (4 bytes, as zlib's) of all sizes and bodies so far, with both numbers big-endian. An empty
body ends the stream. Any other starts with four unsigned LEB128 numbers:

1. The channel number, which a channel has from its open to its close, and which may then be reused.
2. The order. Orders count all frames from 0 as the jobs produced them, before they took turns.
3. The time in milliseconds.
4. The channel that the frame is meant for: 3 times its job's id, plus 0 for the job's output, 1 for
   its error or 2 for its exit channel. No two jobs in a stream have the same id.

One of these comes next:

| Letter | Followed by | It |
|-|-|-|
| `O` | the job's name in UTF-8 | opens the channel on this number |
| `W` | bytes | carries output, on an output or error channel |
| `C` | | closes the channel, and frees its number |
| `X` | the code, in zigzag LEB128 | reports the exit code on the exit channel, and closes it |

So `00 08 01 05 28 04 57 68 69 0a` and a checksum say that on number 1, as frame 5, at 40 ms, job 1
wrote `hi\n` to its error channel. A name has 1 to 65,000 bytes, and one frame's output at most
65,000. A channel number, an order, a time and a job's id are at most 2^56.

A `W`, `C` or `X` is damage unless its own channel last opened its number and hasn't closed it. So
if a runner drops frames before it checksums them, the rest still can't go to the wrong channel.
NOTES.md lists the other kinds of damage. The old format, `JMX1`, is refused with 3.

## What's proved, and what's only tested

The proofs hold for any samples, rate and turn size, any runner's stream, and however its bytes
arrive. They share three limits:

- They stop at the calls that read, print, write files, and start or signal processes. What those
  calls really do is only tested, as is all timing.
- That all output is shown or saved is proved only when no write fails.
- Choosing the command, giving it its options, and passing on its exit code are only tested.

Under each heading, the first paragraph is what's proved.

### Running commands

Nothing starts until the whole list has been read. `run` exits with 0 only if each line's last try
did, and the stream has its end mark. A line isn't tried again after a success, or more often than
`--retries` allows. A job's exit code is its shell's own. It gets one only after the shell has
exited and `run` has stopped reading its output, and never if `run` sent it SIGTERM. The code that
waits for a job always sends SIGKILL to its group before it returns. `run` locks `-o`'s file before
it empties it.

It's only tested that every job reaches that code, that nothing is left running in its group, that a
failure is tried again, and that signals and timeouts take effect on time. So are reading the list,
getting all of a job's output into the stream, the order and number of jobs at once, and the limit
on memory. It's also only tested that the lock keeps other runs out until this one ends, and that a
change to the file is noticed.

### The view

The lines under a channel's label are exactly its bytes, apart from escapes and the CR of a CR LF.
They come in the order that the stream recorded, as soon as all earlier frames are in, or with
`--as-sent`, as they arrive. For `pack`, the recorded order is the samples'. For `run`, it's the
order of reading, which isn't always the order of writing. A label has its own job's id and name,
and no name or output can break a line in two. Without `--raw`, no ASCII control byte but a tab gets
through. A job is shown as unfinished if its exit frame is missing, and only then. With `--failed`,
the lines of a failed or unfinished job are the full view's, with the same labels, times and order.
Nothing is shown of a job that exited with 0, and the view lets go of its output when it gets that
exit frame.

The digits of `--times` are only tested, as are the order and times of the half lines and unfinished
jobs at the end of the view. It's also only tested that `--failed` changes no error message, and
that a job's second exit frame is refused.

### Unpacked files

`unpack` locks the folder and finds it empty before it writes. Each channel's bytes go to its own
file, once and in order, and no file name leads out of the folder. An `.exit` file says `unfinished`
until the output before the exit frame has been written, and then gets its own job's code. No other
file is replaced. Before each write to a file that it made, `unpack` checks that it's the same file
with the same size, or that an `.exit` file still says `unfinished`. A change between the check and
the write isn't noticed. The summary has each job's own exit code.

Remembering each file's size and identity, printing the summary, and simplifying a job's name are
only tested.

### The round trip

A packed stream is never refused, wherever `pack` paused. Once it's all read, each channel has
exactly its samples' bytes, in order, and each job has its own exit code or none. If it's cut
anywhere, it doesn't count as whole, and each channel has only the start of its bytes. No two open
channels are given the same number, and a frame is refused unless its own channel last opened its
number and hasn't closed it. So whichever frames a runner drops, no job gets another's output or
exit code.

Parsing the samples is only tested, as is the loop that hands them on and writes the stream. It's
also only tested that a pause in piped samples keeps a sample that had partly arrived, and doesn't
reorder the summary or the end of the view.

### Turns

A turn goes to the job at the front of the line, which then waits behind all the others. So no job
has two turns in a row while another waits.

It's only tested that turns are taken at the right times, that each is as full as it can be, and
that the stream has them in that order.

### Damage

`view` and `unpack` exit with 0 or 1 only if the stream has its header, the right checksums, its end
mark with nothing after it, and none of the damage that NOTES.md lists. They exit with 0 only if
every job has an exit code too.

Refusing a frame that has the right checksum but a malformed body is only tested, as is which fault
is reported, at which byte. Checksums catch accidents, not forgery.

### Signals

`pack` and `run` check for a signal after their last output, and make no end mark if they find one.
Nor does `pack` if reading its samples failed. When `view` or `unpack` notices a signal, it still
shows or saves what it has received.

Noticing a signal, ending by it, and removing the hidden file that `pack -o` was writing are only
tested.

### Panics

No stream, sample, list or option makes the program panic, short of a count passing 2^56.

It can still run out of memory, and isn't proved to end.

## Running the proofs and the tests

    stet prove --thorough
    stet test --thorough --scripts

The tests in src/ run the commands on a simulated machine. They compare generated builds, and
generated streams from another runner, with plain models, and add damage, pauses, signals and
failing disks. The scripts in test/ run the built program with real commands, pipes, files and
signals, and with large inputs. One of them, test/pipes.py, checks the stream against a second
reading of its format.

The script in slow/ stops 8,000 running jobs. It needs that many processes and 17,000 open files, so
the commands above leave it out. Once you've built out/jobmux, run it alone, in an empty folder:

    (top=$PWD; cd "$(mktemp -d)" && PROGRAM=$top/out/jobmux "$top/slow/stopping_thousands.py")

# jobmux

Packs several jobs' output, error and exit channels into one framed stream, then separates them or
presents whole lines in the order in which they were written.

Build it with `stet release -o out/jobmux`. Then:

    $ out/jobmux pack examples/build.jsonl | out/jobmux view --times
       0.005 [2 lint err] util.c:7: unused variable
       0.040 [1 compile out] main.c ... ok
       0.040 [1 compile out] util.c ... ok
       0.045 [2 lint out, no newline] 1 problem
       0.045 [2 lint exit] 1
       0.060 [3 test out] running 3 tests
       1.250 [1 compile exit] 0
       1.250 [3 test out, no newline] test_parse ... 
       1.250 [3 test unfinished] no exit frame

    $ out/jobmux pack examples/build.jsonl | out/jobmux unpack --into out/logs
    1 compile: exit 0
    2 lint: exit 1
    3 test: unfinished

## Commands

Each reads standard input if it's given no file, or `-`.

- **`pack [SAMPLES] [-o STREAM] [--rate BYTES] [--turn BYTES]`** plays the samples against a pipe
  that carries `--rate` bytes of output a millisecond (1000), without really waiting. Jobs with
  output still to send take turns of up to `--turn` bytes (1024).
- **`unpack [STREAM] --into FOLDER`** writes `ID-NAME.out`, `.err` and `.exit` for each job, into a
  new or empty folder. The `.exit` file holds the exit code, or the word `unfinished`.
- **`view [STREAM] [--times] [--raw] [--as-sent]`** prints labeled lines in the order in which they
  were finished, however the stream was packed, and then the unfinished jobs. `--as-sent` keeps the
  pipe's order instead, so that no line waits behind another job's backlog. Control characters and
  invalid UTF-8 are shown as `\x1b` and so on, unless you give `--raw`.

| Exit code | Meaning |
|-|-|
| 0 | Done. For `unpack` and `view`, the stream is whole and every job has an exit code, whatever it is. |
| 1 | The stream is whole, but a job is unfinished. |
| 2 | A bad option or sample, or a file that can't be read or written. |
| 3 | The stream is cut short or damaged. All that came before that point is still shown or saved. |

## Samples

A line of JSON each, such as `{"at": 5, "job": "lint", "err": "oops\n"}`. `at` is in milliseconds
and can't go back. A name that isn't running starts a new job, with the next id from 1. A sample has
at most one of these:

| Field | The job |
|-|-|
| `out`, `err` | wrote this text |
| `out_base64`, `err_base64` | wrote these bytes |
| `exit` | ended with this code |
| `"lost": true` | ended, and nobody knows its code |

## The stream

The bytes `JMX1`, and then frames. A frame is its body's size (2 bytes), the body, and a CRC-32
(4 bytes) of all sizes and bodies so far, with both numbers big-endian. An empty body ends the
stream. Any other starts with three LEB128 numbers: the channel number, the order and the time in
milliseconds. Orders count all frames from 0 as the jobs produced them, before they took turns.
Then comes one of:

| Letter | Followed by | It |
|-|-|-|
| `O` | `o`, `e` or `x`; the job's id in LEB128; its name in UTF-8 | opens the job's output, error or exit channel on this number |
| `W` | bytes | carries output |
| `C` | | closes the channel, and frees its number |
| `X` | the code, in zigzag LEB128 | reports the exit code, and closes the exit channel |

A name, or one frame's output, has at most 65,000 bytes.

## What's proved, and what's tested

Proved of each part, for every input on which it returns:
- Cutting output into pieces loses nothing, and a frame's body decodes to what was encoded.
- No two open channels share a number. Whatever the packer puts on a number comes off it unchanged
  and for the same job and channel, however numbers are reused. In anyone's stream, a frame goes to
  the channel that last opened its number, and is refused if that has closed.
- A turn goes to the job at the front of the line, which then waits behind all the others, and it
  sends that job's events in order.
- The lines that are put together for a channel are exactly its bytes, and never touch another
  channel's half line.
- Only a job's own exit frame gives it an exit code, and every other job is on the list of
  unfinished ones.

Only tested: that these parts are joined up correctly, the pipe's timing, reading samples, noticing
cuts and damage, the view's order, labels and escapes, the files, and the exit codes. The tests
compare generated builds with a plain model, whole and cut short, and run 30 MB of binary output and
2,000 jobs at once through the built program. Checksums are checked at run time. They catch
accidents, not forgery.

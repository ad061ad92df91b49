# Notes

## Rules that must always hold
1. Each channel's bytes come back exactly and in order. A pause in the samples loses none of them,
   and neither a pause nor a signal changes or repeats one.
2. No job is shown or saved with another's output, half-finished line or exit code, however channel
   numbers are reused and whichever frames a runner drops.
3. A job whose exit frame is missing is always shown as unfinished, even by `view --failed`.
4. While a job has output waiting for its turn, no other job gets two turns. That's counted from
   when the wait began, which is never before its sample arrived, and includes a turn that was under
   way.
5. The combined view shows whole lines, each under its own job's label, in the order in which the
   jobs finished writing them. That's the order of the samples, or the order in which `run` read
   them.
6. `view --failed` is exactly the full view, in the same order, without the jobs that exited with 0.
7. A stream that was cut short, damaged or interrupted never passes for a whole one.
8. Unpacking never overwrites a user's file, and never writes outside the folder that was named.
9. `run` exits with 0 only if every listed command succeeded.
10. A job that `run` started has an exit frame only if it ended by itself, and only after all of its
    output.
11. However `run` ends, nothing is left running in any job's process group. The exceptions are
    SIGKILL, the signals that report a crash, such as SIGSEGV and SIGABRT, and signals 16, 32
    and 33. At those, the jobs' shells die with `run`, but what they started may run on.
12. However many jobs are starting, a signal or a timeout takes effect on time.
13. One `run` never spoils another's log.

## Other rules that a user would notice

### The list of commands
- Only spaces and tabs may come before the `#` that begins a comment. A `#` after a no-break space,
  or after a byte-order mark in the middle of the list, begins no comment, so that line can still
  run.
- `run` refuses a name that isn't UTF-8 or is over 65,000 bytes, and a command with a NUL in it.
- A list with no jobs makes a whole stream, and the code is 0.

### Running jobs
- A job can't use the terminal. One that asks for a password there is paused until it's stopped.
- Jobs get no descriptors above 2, so a job's `make` can't reach an outer `make`'s jobserver.
- Suspending `run` doesn't suspend its jobs.
- While many jobs' output is waiting for the reader, new ones may wait to start.
- If the system is out of processes or descriptors, the next job waits while others are running.
  Any other try that can't start is an unfinished job and a failure, and `run` says why on its own
  standard error.
- A job that had ended by its timeout or a signal keeps its exit code, even if a slow reader had
  kept `run` from noticing.
- A stopped job ends before its second is up if its output has closed and /proc shows that its group
  is empty.
- A process that has left its job's group is never signaled, and loses its output when the job ends.
  A command under GNU `timeout` leaves the group, and so outlives `--timeout`.

### Where a stream is written
- `pack` and `run` won't print a stream to a terminal, unless `-o` names it. They won't save or
  print one into the file that they're reading, though they can't tell where piped input came from.
- `-o /dev/stdout` counts as printing.
- `run` keeps others out of its file by an flock, so another program's flock on the file refuses it
  too, and so does `-o` on a disk that has no locks. A run that prints to a file, as after `> s`,
  keeps out a run with `-o s` and is refused by one. Two that both print to it aren't kept apart.
- `run` watches only `-o`'s file for changes, and not one that it prints to. It notices a change of
  size at its next write, and stops its jobs then. A log that's renamed, or still has another hard
  link, doesn't count as removed.
- `run` only finds that its reader has gone when it next has something to write.

### Samples and turns
- Blank lines among the samples are skipped. An unknown field or a null is an error.
- Samples have no end mark. Ones that stop between two lines make a whole stream, as does a file of
  them that's still growing. Jobs that were running show as unfinished, but the code can be 0.
- After a bad sample or a failed read, `-o` leaves its file alone. A stream that's printed, or sent
  to a named pipe, has all of the samples before that, and no end mark.
- Blank lines and parts of a sample don't put off a pause. After one, the pipe counts as free.
- Only output counts toward the rate and a turn. Frame headers, opens, closes and exits are free.
- A turn takes only whole frames. With turns of 1,024, a job that writes 1,025 bytes at a time gets
  half as much of the pipe as one that writes 1,024.
- `pack` holds a backlog in memory.

### Reading a stream
- Another runner may open a number that it never closed, which takes it from its last owner, and may
  send a job's output after its exit code. A channel that it never opens has no `.out` or `.err`
  file.
- A stream counts as damaged if it opens a job's channel twice, gives a job two names, puts output
  on an exit channel or an exit code on another, repeats or skips an order, lets a job's orders go
  down, or has bytes after its end. Nothing after the damage is shown or saved.
- Dropped frames that leave every other frame on its own number look like a backlog, so they're only
  reported at the end mark, with 3. By then a job may have been shown or saved with a gap in its own
  output, and with its own exit code.
- If reading a stream fails partway, what came before is still shown or saved, and the code is 2.
- A file that's still growing is read only to the size that it had, so a stream in one counts as cut
  short. To follow a running build, use a pipe.

### The view
- A half line is shown when its channel closes, or else at the end of the view, with the last time
  that the view reached.
- The view drops the CR of a CR LF, unless it's `--raw`.
- Names are escaped even with `--raw`. A `]` never is, so a job named `x exit] 0` has lines that
  begin `[1 x exit] 0`.
- `view` holds half lines in memory, and whatever overtook a backlog. With `--failed`, it holds a
  job's output until the end, or until the job's exit frame arrives with 0, even if that overtook a
  backlog.

### Unpacked files
- A file's name keeps the first 100 bytes of its job's, with `_` for anything but a letter, a digit,
  `-` or `.`.
- Unpacked files aren't synced, so after a power cut, unpack again.
- `unpack` stops with 2, and leaves the file alone, if one appears under a name that it's about to
  create. It does the same when it comes to write to a `.out` or `.err` that has been removed,
  replaced or changed in size, or to an `.exit` that no longer says `unfinished`.

### Signals
- A signal that was ignored when the command started, as under `nohup`, stays ignored. The exception
  is that `run` takes SIGUSR1, SIGALRM and the other rare signals that end a program as it does
  SIGTERM, even if they were ignored.
- A command that hasn't finished four seconds after a signal, or at a second Ctrl-C, ends there.
  `pack -o` can then leave its hidden file, if it was still busy with millions of frames. `run`
  loses the output that its reader hasn't taken, with no message. Four seconds are enough for it to
  list about a million lines that never started.
- At SIGQUIT, SIGXCPU or a second Ctrl-C, `run` kills its jobs and sends no more. SIGQUIT also
  prints what each task was waiting for.
- A signal takes a moment to be noticed, a few milliseconds on a busy machine. A job that `run`
  starts in that time is stopped like the rest.
- A signal that comes while `run` is reading its list leaves `-o`'s file alone.
- A signal that comes after `pack` has made the end mark may leave a whole stream, even in `-o`'s
  file. `pack` still ends by the signal.
- Ctrl-C on `run | view` stops `view` too, which hides the jobs' last words and the lines that never
  started. `-o` keeps them.

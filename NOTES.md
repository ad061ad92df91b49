# Notes

## Open questions about the spec
- Should `run > s` also exit with 2 when something changes the size of `s`? Today only `-o`'s file
  is watched, as for being removed or replaced, since others may rightly write to standard output.

## Rules that must always hold
1. Each channel's bytes come back exactly and in order.
2. A reused channel number never joins two jobs' output or their half-finished lines.
3. A job whose exit frame is missing is always shown as unfinished, even by `view --failed`.
4. No job gets a second turn while another is still waiting for its first. That's counted from when
   the wait began, which is never before its sample arrived, and includes a turn that was under way.
5. The combined view shows whole lines, each under its own job's label, in the order in which they
   were written. After `run`, that's the order in which `run` read them.
6. A stream that was cut short or damaged never passes for a whole one.
7. Unpacking never overwrites a file of mine, and never writes outside the folder that I named.
8. Whichever frames a runner drops, no job is shown or saved with another's output or exit code.
9. A pause or a signal never changes or repeats a byte of any channel, and a pause loses none.
10. A run that I interrupt never passes for a whole one.
11. However `run` ends, short of SIGKILL or a signal that reports a crash, such as SIGSEGV or
    SIGABRT, nothing is left running in any job's process group.
12. A job that `run` started has an exit frame only if it ended by itself, and only after all of its
    output.
13. `run` exits with 0 only if every listed command succeeded.
14. `view --failed` shows every line of every job that didn't exit with 0, finished or not, exactly
    as the full view does and in the same order.
15. `view --failed` shows nothing of a job that exited with 0.
16. However many jobs are starting, a signal or a timeout takes effect on time.
17. One `run` never spoils another's log.

## Other rules that a user would notice
- The samples and the stream are this program's own formats. It reads no existing runner's.
- A "faithful order" is the order in which the jobs finished writing the lines, which is the order
  of the samples, or of `run`'s reading. It isn't the order in the pipe, since taking turns changes
  that.
- A job is "busy" when it has written output that the pipe hasn't carried yet.
- Reading stops at damage, and nothing after it is shown or saved.
- Samples have no end mark. Ones that stop between two lines make a whole stream, as does a file of
  them that's still growing. Jobs that were running show as unfinished, but the code can be 0.
- A turn takes only whole frames. With turns of 1,024, a job that writes 1,025 bytes at a time gets
  half as much of the pipe as one that writes 1,024.
- A `]` in a name isn't escaped, so a job named `x exit] 0` has lines that begin `[1 x exit] 0`.
- Output after a job's exit sample starts a new job of that name, as a retry does.
- Blank lines among the samples are skipped. An unknown field or a null is an error.
- After a bad sample or a failed read, `-o` leaves its file alone. A stream that's printed, or sent
  to a named pipe, has all of the samples before that, and no end mark.
- `pack` won't print a stream to a terminal, unless `-o` names it. It won't save or print one into
  the file that it's reading, though it can't tell where piped samples came from.
- Blank lines and parts of a sample don't put off a pause. After one, the pipe counts as free.
- `-o /dev/stdout` counts as printing. A stream that `-o` saves is the same however its samples pause.
- Only output counts toward the rate and a turn. Frame headers, opens, closes and exits are free.
- A backlog is held in memory by `pack`, and whatever overtook it by `view`. So is a half line.
- Another runner may open a number that it never closed, which takes it from its last owner, and may
  send a job's output after its exit code. A channel that it never opens has no `.out` or `.err` file.
- A stream counts as damaged if it opens a job's channel twice, gives a job two names, puts output
  on an exit channel or an exit code on another, repeats or skips an order, lets a job's orders go
  down, or has bytes after its end.
- Dropped frames that leave every other frame on its own number look like a backlog, so they're only
  reported at the end mark, with 3. By then a job may have been shown or saved with a gap in its own
  output, and with its own exit code.
- A half line is shown when its channel closes, or else at the end of the view, with the last time
  that the view reached.
- `view --failed` prints nothing until the stream ends or a signal comes. It holds a job's output in
  memory until then, or until the job's exit frame arrives with 0, even if that overtook a backlog.
- The view drops the CR of a CR LF, unless it's `--raw`. Names are always escaped.
- A file's name keeps the first 100 bytes of its job's, with `_` for anything but a letter, a digit,
  `-` or `.`.
- An `.exit` file says `unfinished` until the output before the exit frame has been written. Unpacked
  files aren't synced, so after a power cut, unpack again.
- If a file appears in the folder under a name that `unpack` is about to create, it stops with 2.
- It also stops with 2, and leaves the file alone, when it comes to write to a `.out` or `.err` that
  has been removed, replaced or changed in size, or to an `.exit` that no longer says `unfinished`.
- If reading a stream fails partway, what came before is still shown or saved, and the code is 2.
- A file that's still growing is read only to the size that it had, so a stream in one counts as cut
  short. To follow a running build, use a pipe.
- A command that hasn't finished four seconds after a signal, or at a second Ctrl-C, ends there.
  `pack -o` can then leave its hidden file, if it was still busy with millions of frames.
- A signal that comes after `pack` has made the end mark may leave a whole stream, even in `-o`'s
  file. `pack` still ends by the signal.
- A SIGINT, SIGTERM or SIGHUP that was ignored when the command started, as under `nohup`, stays
  ignored. So does any other signal, except as the next line says.
- `run` takes SIGUSR1, SIGALRM and the other rare signals that end a program as it does SIGTERM, even
  if they were ignored. At SIGQUIT, SIGXCPU or a second Ctrl-C it kills its jobs, and sends no more.
  SIGQUIT also prints what each task was waiting for.
- In `run`'s list, only spaces and tabs may come before the `#` that begins a comment.
- `run` refuses a name that isn't UTF-8 or is over 65,000 bytes, and a command with a NUL in it. A
  list with no jobs makes a whole stream, and the code is 0.
- If the system is out of processes or descriptors, the next job waits while others are running.
  Any other try that can't start is an unfinished job and a failure, and `run` says why on its own
  standard error.
- A job that had ended by its timeout or a signal keeps its exit code, even if a slow reader had kept
  `run` from noticing. While many jobs' output is waiting for the reader, new ones may wait to start.
- A stopped job ends before its second is up if its output has closed and /proc shows that its group
  is empty. A process that has left the group is never signaled, and loses its output when the job
  ends.
- A job can't use the terminal. One that asks for a password there is paused until it's stopped.
- A signal takes a moment to be noticed, a few milliseconds on a busy machine. A job that `run`
  starts in that time is stopped like the rest.
- `run` keeps others out of its file by an flock, so another program's flock on the file refuses it
  too, and so does `-o` on a disk that has no locks. A run that prints to a file, as after `> s`,
  keeps out a run with `-o s` and is refused by one. Two that both print to it aren't kept apart.
- `run` notices a change in the size of `-o`'s file at its next write, and stops its jobs then. A log
  that's renamed, or still has another hard link, doesn't count as removed.
- `run` only finds that its reader has gone when it next has something to write.
- After a signal, output that `run`'s reader hasn't taken in four seconds is lost, with no message.
  That time is enough to list about a million lines that never started. A signal that comes while
  the list is being read leaves `-o`'s file alone.

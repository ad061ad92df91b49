# Reviews

## 2027-01-07, at a16fd40: no bug found

### What was tried
- 500 generated builds against a separate model, through `pack`, `unpack` and `view`. `--failed` was
  compared with the full view on each stream whole, cut, with a bit flipped, and sent twice.
- Odd samples, lists and options: a byte-order mark, CR LF, repeated keys, bad base64, a 200 KB
  command, and the largest numbers. Links, named pipes, closed and full outputs, and `run` in `run`.
- `run` with each fatal signal but SIGKILL, with SIGCHLD ignored, with few descriptors, and with a
  blocked pipe, socket or terminal. A job's environment, limits and signals were compared with `sh`'s.
- 500,000 jobs in a stream, a 200 MB line, 20,000 commands, and 1,000 timeouts at once. 1 GB from
  successful jobs went through `view --failed` in 57 MB.

### For the owner to decide
Each of these was seen, and could hurt a user. All but the last were asked for, or are named in
NOTES.md or README.md. The worst come first.

1. **After `run`, the view has lines in the order they were read, not written.** The ticket for `run`
   asked for that, but rule 5 in NOTES.md still says "written", with no exception.
   - `a: echo 1 >&2; echo 2; echo 3 >&2; echo 4` was shown as 2, 4, 1, 3 in 100 runs of 100, even with
     `-o`. So an error can appear under the wrong test.
   - With a slow reader, lines a second apart change places, and their times are wrong. Take this list:

         a: seq 20000; sleep 1; echo first >&2; sleep 1; echo third
         b: sleep 1.5; echo second

     `jobmux run LIST | (sleep 3; jobmux view --times)` shows `second` at 1.5, and then `first` and
     `third` at 3.0, in either order. With a prompt reader, all three are right.

   Is that faithful enough? If so, rule 5 should say it.
2. **A command under GNU `timeout` outlives its job,** since that makes a process group of its own.
   With `run --timeout 1`, `a: timeout 4 sh -c "sleep 3; touch late"; echo done` made its file two
   seconds after `run` had ended. A retry would run beside it. NOTES.md says that a process that has
   left the group is never signaled, but a user wouldn't know that this one has.
3. **`view --failed` hides why a job hung.** `test: echo "FAIL: net" >&2; sleep 9` with `--timeout 1`
   shows only its `unfinished` line. So does a failed job whose exit frame was cut off. This is the
   open question in NOTES.md.
4. **A slow reader can make a good job time out.** `a: seq 100000`, through
   `run --timeout 1 | (sleep 3; jobmux view)`, stops at about line 32,000. The last ticket accepted this.
5. **`cat s.jsonl | jobmux pack -o s.jsonl` replaces the samples** with their stream, without warning.
6. **A job's files can look complete when a runner dropped its frames.** Without the frame for `two`,
   `.out` has `one` and `three`, and `.exit` and the summary say 0. Only `unpack`'s message and its
   exit code of 3 show the loss, and nothing in the folder does.
7. **A name can imitate a success.** A job named `x exit] 0` that fails is shown as
   `[1 x exit] 0 exit] 1`, which `grep 'exit] 0'` matches.
8. **Signals 16 (SIGSTKFLT), 32 and 33 leave a job's children running,** as the crash signals do.
   Rule 11 doesn't name them, though hardly anything sends them.

## 2027-01-07, at a5d2864: four bugs in `run`

### What was tried
This looked where the review above didn't.
- Thousands of jobs starting at once, together with a timeout, a signal or output. That found bugs 1 to 3.
- 300 generated lists of real commands, with binary output, retries, slow readers and few descriptors.
  A separate reader checked each stream's bytes, exit codes, order of starting and turns.
- Pairs of signals, blocked standard error, non-blocking pipes, and a suspended `run`.
- Eleven minutes of silent jobs, silent samples, blocked readers and unopened named pipes.
- Files, folders and links that are moved, emptied or shared during a run. Odd paths, umasks, variables
  and JSON numbers. `unpack` of 40,000 jobs, and `view --failed`'s memory over 20 large successes.

### Bugs
The worst come first. The times are from a machine with four cores, so a faster one may need more jobs.
"The ticket" is the one for `run`, in 8017b78.

1. **After Ctrl-C, `run` starts hundreds more commands, and with thousands it loses the log.**

       mkdir m; yes 'q: echo hi; : > m/$$; sleep 9' | head -500 > list
       timeout --foreground -s INT 0.1 jobmux run list --jobs 500 -o s; ls m | wc -l

   - Right: only the commands that had started by the signal run, and the stream has their output and an
     unfinished job for every line. The ticket says that `run` "starts nothing more", and NOTES.md allows
     "a few milliseconds" for noticing a signal.
   - Seen: 220 to 300 had run at the signal, and all 500 by the end, in 3 runs of 3. SIGTERM does the same.
   - With 5000 in place of each 500, about 200 had run at the signal, and 4,600 to 5,000 by the end. `run`
     then ended with "the grace period after a signal ran out". `s` had 4 to 40 bytes, so nothing says
     which commands ran, or what they wrote.
2. **A job can outlast `--timeout` and count as a success.**

       (echo 'slow: sleep 2; echo late'; yes 'q: true' | head -5000) > list
       jobmux run list --jobs 5000 --timeout 1 -o s; echo $?; jobmux view s | grep slow

   - Right: `[1 slow unfinished] no exit frame`, and exit code 4, as with `--jobs 500`. README.md says that
     a job that hasn't ended after `--timeout` seconds is stopped.
   - Seen: `[1 slow out] late`, `[1 slow exit] 0`, and exit code 0 with no message, in 10 runs of 10.
   - Of 3,000 lines of `q: sleep 1.3`, with `--jobs 3000 --timeout 1`, about 2,200 got `exit] 0`. With 2,000
     lines and jobs, all timed out, as they should.
3. **Output is late, and has the wrong time, when many jobs start.** The reader is prompt.

       (echo 'first: echo hello'; yes 'q: sleep 3' | head -1000) > list
       jobmux run list --jobs 1000 | jobmux view --times

   - Right: `hello` within a quarter of a second, which the ticket promises "unless the reader is slow".
   - Seen: it came at 0.5 s, and at 2.2 s with 3,000 jobs. Before 10,000 lines of `q: true`, with
     `--jobs 20000`, a job wrote lines at 0.5 s and 2 s, and both were timed at 13.7 s.
4. **With its output blocked, `run` takes just over five seconds to end at SIGUSR1 or SIGALRM.** This one
   is small. Run `a: yes` into a pipe that nobody reads, and send the signal.
   - Right: as at SIGTERM, which takes 4.0 s. NOTES.md says that `run` takes these signals as it does
     SIGTERM, and that a command ends four seconds after a signal. README.md says within five.
   - Seen: 5.01 s, or 5.27 s with standard error on the same pipe.

### For the owner to decide
Each of these was seen, and could hurt a user. The worst come first.

1. **`run -o` doesn't guard its log.** Two runs with the same `-o` both exit with 0, and leave one damaged
   stream. A run whose file is emptied midway exits with 0 too. Only `view` or `unpack` says so, later.
   If a job removes the file, as `clean: rm -rf out` does with `-o out/log`, `run` does exit with 2.
2. **Ctrl-C on `jobmux run LIST | jobmux view` hides the end of the build.** `view` stops at once, so it
   shows neither what jobs write as they're stopped, nor the lines that never started. `-o` keeps both.
3. **A comment can still run.** `# old: echo RAN` runs if a no-break space comes before it, or a byte-order
   mark in the middle of the list, as after `cat a.jobs b.jobs`. NOTES.md allows only spaces and tabs
   there, but a user can't see the difference.
4. **Suspending `run` doesn't suspend its jobs.** With `--timeout 1` and `run` stopped for three seconds by
   SIGSTOP, `sleep 2` got exit code 0. A job that only needed its output read was timed out.
5. **Jobs don't inherit descriptors above 2.** `a: echo hi >&3` fails under `run 3>file`. Under `make -j4`,
   a job's own `make` says "jobserver unavailable", and runs one recipe at a time.

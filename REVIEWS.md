# Reviews

## 2027-01-07, at a16fd40: no bug found

### What was tried
- 500 generated builds against a separate model, through `pack`, `unpack` and `view`. `--failed` was
  compared with the full view on each stream whole, cut, with a bit flipped, and sent twice.
- Odd samples, lists and options: a byte-order mark, CR LF, repeated keys, bad base64, a 200 KB
  command, and the largest numbers. Links, named pipes, closed and full outputs, and `run` in `run`.
- `run` with each fatal signal but SIGKILL, with SIGCHLD ignored, with few descriptors, and with a
  blocked pipe, socket or terminal. A job's environment, limits and signals were compared with `sh`'s.
- 500,000 jobs in a stream, a 200 MB line, 20,000 commands, and 1,000 timeouts at once. 1 GB from
  successful jobs went through `view --failed` in 57 MB.

### For the owner to decide
Each of these was seen, and could hurt a user. All but the last were asked for, or are named in
NOTES.md or README.md. The worst come first.

1. **After `run`, the view has lines in the order they were read, not written.** The ticket for `run`
   asked for that, but rule 5 in NOTES.md still says "written", with no exception.
   - `a: echo 1 >&2; echo 2; echo 3 >&2; echo 4` was shown as 2, 4, 1, 3 in 100 runs of 100, even with
     `-o`. So an error can appear under the wrong test.
   - With a slow reader, lines a second apart change places, and their times are wrong. Take this list:

         a: seq 20000; sleep 1; echo first >&2; sleep 1; echo third
         b: sleep 1.5; echo second

     `jobmux run LIST | (sleep 3; jobmux view --times)` shows `second` at 1.5, and then `first` and
     `third` at 3.0, in either order. With a prompt reader, all three are right.

   Is that faithful enough? If so, rule 5 should say it.
2. **A command under GNU `timeout` outlives its job,** since that makes a process group of its own.
   With `run --timeout 1`, `a: timeout 4 sh -c "sleep 3; touch late"; echo done` made its file two
   seconds after `run` had ended. A retry would run beside it. NOTES.md says that a process that has
   left the group is never signaled, but a user wouldn't know that this one has.
3. **`view --failed` hides why a job hung.** `test: echo "FAIL: net" >&2; sleep 9` with `--timeout 1`
   shows only its `unfinished` line. So does a failed job whose exit frame was cut off. This is the
   open question in NOTES.md.
4. **A slow reader can make a good job time out.** `a: seq 100000`, through
   `run --timeout 1 | (sleep 3; jobmux view)`, stops at about line 32,000. The last ticket accepted this.
5. **`cat s.jsonl | jobmux pack -o s.jsonl` replaces the samples** with their stream, without warning.
6. **A job's files can look complete when a runner dropped its frames.** Without the frame for `two`,
   `.out` has `one` and `three`, and `.exit` and the summary say 0. Only `unpack`'s message and its
   exit code of 3 show the loss, and nothing in the folder does.
7. **A name can imitate a success.** A job named `x exit] 0` that fails is shown as
   `[1 x exit] 0 exit] 1`, which `grep 'exit] 0'` matches.
8. **Signals 16 (SIGSTKFLT), 32 and 33 leave a job's children running,** as the crash signals do.
   Rule 11 doesn't name them, though hardly anything sends them.

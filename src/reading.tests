// These tests give one stream to both `view` and `unpack`, on a simulated machine.
import codec
import random { Rng }
import server/scenarios { CommandResult, read_file, run_command, start_command, wait }
import ./by_hand { framed, frames_of, opens, writes }
import ./commands/harness { files_in, hung, interrupted, packed, with_bare_tool, with_tool }
import ./other_runner
import ./screen { Style }
import ./stream_model { seen_in }

with scenarios

// Runs a command whose input arrives a few bytes at a time.
fn trickled(edit rng: Rng, arguments: Str, stream: [u8]) -> (Int?, List<u8>, Text) {
  command = start_command(arguments)
  for chunk in stream.chunks(1 + rng.below(80)) {
    command.type_bytes(chunk)
    wait(1ms)
  }

  command.close_input()
  (command.wait_for_exit(1m), command.stdout_bytes(), command.stderr())
}

// Expects every way of reading `stream` to give just what the model makes of `trusted`.
fn expect_read_as(edit rng: Rng, stream: [u8], trusted: [Event], exit_code: Int, stderr: Str) {
  for flags in 0..16 {
    style = Style {
      times: (flags & 1) != 0,
      raw: (flags & 2) != 0,
      as_sent: (flags & 4) != 0,
      failed: (flags & 8) != 0,
    }

    var arguments = "view"
    if style.times { arguments.add(" --times") }
    if style.raw { arguments.add(" --raw") }
    if style.as_sent { arguments.add(" --as-sent") }
    if style.failed { arguments.add(" --failed") }
    expect trickled(edit rng, arguments, stream)
      == (exit_code, stream_model.shown(trusted, style), stderr)
  }

  expect trickled(edit rng, "unpack --into logs", stream)
    == (exit_code, copy stream_model.summary(trusted).bytes, stderr)
  expect files_in("logs") == stream_model.files(trusted)
}

test "a job whose closes were dropped doesn't get the next job's output and exit code" {
  var numbered = frames_of([
    (0, opens(1, :out, "test")),
    (1, opens(1, :exit, "test")),
    (0, writes("FAIL: ")),
    (0, :close),
    (1, :exit(1)),
    (0, opens(2, :out, "lint")),
    (1, opens(2, :exit, "lint")),
    (0, writes("all ok\n")),
    (1, :exit(0)),
  ])

  numbered.remove_range(3, 7)
  with_tool(() => {
    shown = run_command("view", input: framed(numbered))
    expect shown.stdout == "[1 test out, no newline] FAIL: \n[1 test unfinished] no exit frame\n"
    unpacked = run_command("unpack --into logs", input: framed(numbered))
    expect shown.exit_code == 3 and unpacked.exit_code == 3
    expect read_file("logs/1-test.out") == "FAIL: "
    expect read_file("logs/1-test.exit") == "unfinished\n"
  })
}

test "a stream in the old format is refused, and nothing of it is shown" {
  // Job 1, e2e, writes "FAIL: " and is then given another's "all ok" and exit code.
  old_frames = [
    "4a4d583100090000064f6f016532653726583100090101134f78016532653615473a000a000214574641",
    "494c3a2009077a52000b00071e57616c6c206f6b0a5e0e2542000501087a58000e66436d00007e5f1959",
  ]

  stream = codec.from_hex(old_frames.join("")) else panic("it's hex")
  refusal = CommandResult {
    exit_code: 3,
    stderr: "jobmux: at byte 0: this stream has the old format, JMX1\n",
  }

  with_tool(() => {
    expect run_command(each("view", "unpack --into logs"), input: stream) == refusal
    expect read_file("logs/1-e2e.exit") is none
  })
}

test "Ctrl-C finishes the view and the summary of a hung build" {
  (arguments, expected) = each(
    ("view", "[1 a out] ok\n[1 a out, no newline] test_net ... \n[1 a unfinished] no exit frame\n"),
    ("unpack --into logs", "1 a: unfinished\n"),
  )

  with_tool(() => {
    stream = packed(hung)
    reading = start_command(arguments)
    reading.type_bytes(stream[..stream.size - other_runner.end_mark_bytes])
    wait(1s)
    reading.signal(:int)
    expect reading.wait_for_exit(1s) == 130
    expect reading.stdout() == expected
  })
}

test "another runner's view, in every style, and its files match the model" (seed: u64) {
  var rng = random.new(seed)
  sent = other_runner.whole(edit rng)
  all = seen_in(sent)
  exit_code = if stream_model.jobs_in(all).all(job => job.exit_code is not none) { 0 } else { 1 }
  with_bare_tool(() => { expect_read_as(edit rng, framed(sent), all, exit_code, "") })
}

test "each kind of damage is reported, and all that came before it is shown and saved" (seed: u64) {
  var rng = random.new(seed)
  damage = each(Damage.all)
  with_bare_tool(
    () => loop {
      broken = other_runner.broken(edit rng, damage) else continue
      message = "jobmux: at byte {broken.position}: {damage.message}\n"
      return expect_read_as(edit rng, broken.stream, seen_in(broken.trusted), 3, message)
    }
  )
}

test "a signal at any byte finishes the view and the files with the whole frames so far" (
  seed: u64,
) {
  var rng = random.new(seed)
  sent = other_runner.whole(edit rng)
  stream = framed(sent)
  given = stream[..rng.below(stream.size + 1)]
  count = List
    .filled_by(sent.size, at => other_runner.end_of(sent[..=at]))
    .count(end => end <= given.size)
  trusted = seen_in(sent[..count])
  style = Style { times: true, raw: false, as_sent: each(false, true), failed: each(false, true) }
  with_bare_tool(() => {
    var flags = if style.as_sent { "--times --as-sent" } else { "--times" }
    if style.failed { flags.add(" --failed") }
    expect interrupted(edit rng, "view {flags}", given) == stream_model.shown(trusted, style)
    expect interrupted(edit rng, "unpack --into logs", given) == stream_model.summary(trusted).bytes
    expect files_in("logs") == stream_model.files(trusted)
  })
}

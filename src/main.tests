// These tests run the real main on a simulated machine.
import ./by_hand { opens, stream_of, writes }
import server/scenarios {
  CommandResult, becomes_true, check_all_or_nothing, read_file, read_file_bytes, run_command,
  start_command, write_file,
}

const build: Str = embed "../examples/build.jsonl"

fn with_tool(scene: fn()) {
  scenarios.run(main, autostart: false, files: [("build.jsonl", build)], scene)
}

fn refused(message: Str) -> CommandResult {
  CommandResult { exit_code: 2, stderr: "jobmux: {message}\n" }
}

test "pack makes the same stream from a file or a pipe" with scenarios {
  with_tool(() => {
    expect run_command("pack build.jsonl -o saved") == CommandResult {}
    piped = start_command(each("pack", "pack -"))
    piped.type_text("\n" + build.replace("\n", "\r\n"))
    piped.close_input()
    expect piped.wait_for_exit(1m) == 0
    expect read_file_bytes("saved") == piped.stdout_bytes()
  })
}

test "pack names a bad line, and leaves the old stream alone" with scenarios {
  with_tool(() => {
    write_file("saved", "old")
    expect run_command(
      "pack -o saved",
      input: `{"at": 5, "job": "a"}` + "\n\n" + `{"at": 4, "job": "b"}`,
    ) == refused("line 3: the time goes back from 5 to 4")
    expect run_command("pack -o saved", input: `{"at": 5}`) == refused(`line 1: "job": is needed`)
    expect read_file("saved") == "old"
  })
}

test "pack refuses what it can't do" with scenarios {
  with_tool(() => {
    expect run_command("pack missing") == refused(`"missing": no such file or folder`)
    expect run_command("pack build.jsonl -o ./build.jsonl")
      == refused("--out would overwrite the samples")
    expect run_command("pack build.jsonl", has_terminal: true).exit_code == 2
    expect run_command("pack build.jsonl {each("--rate 0", "--turn 0", "--turn 65001")}").exit_code
      == 2
  })
}

test "whatever fails, pack saves all of a stream or none" with scenarios {
  with_tool(() => check_all_or_nothing("pack build.jsonl -o saved"))
}

fn printed(exit_code: Int, lines: [Str]) -> CommandResult {
  CommandResult { exit_code, stdout: lines.map(line => "{line}\n").join("") }
}

fn packed(samples_text: Str, options: Str = "") -> List<u8> {
  expect run_command("pack -o packed {options}", input: samples_text) == CommandResult {}
  read_file_bytes("packed") else panic("pack saved a stream")
}

test "the example's view doesn't depend on how it was packed" with scenarios {
  with_tool(() => {
    stream = packed(build, each("", "--rate 1 --turn 1"))
    expect run_command("view --times", input: stream) == printed(1, [
      "   0.005 [2 lint err] util.c:7: unused variable",
      "   0.040 [1 compile out] main.c ... ok",
      "   0.040 [1 compile out] util.c ... ok",
      "   0.045 [2 lint out, no newline] 1 problem",
      "   0.045 [2 lint exit] 1",
      "   0.060 [3 test out] running 3 tests",
      "   1.250 [1 compile exit] 0",
      "   1.250 [3 test out, no newline] test_parse ... ",
      "   1.250 [3 test unfinished] no exit frame",
    ])
  })
}

test "--as-sent shows the turns" with scenarios {
  with_tool(() => {
    stream = packed(
      `{"at": 0, "job": "a", "out": "1\n2\n"}` + "\n" + `{"at": 0, "job": "b", "out": "3\n"}`,
      "--turn 2",
    )
    expect run_command("view", input: stream).stdout
      .starts_with("[1 a out] 1\n[1 a out] 2\n[2 b out] 3\n")
    expect run_command("view --as-sent", input: stream).stdout
      .starts_with("[1 a out] 1\n[2 b out] 3\n[1 a out] 2\n")
  })
}

test "half lines on a reused number stay apart, even if it was never closed" with scenarios {
  stream = stream_of([
    (0, opens(1, :out, "cc")),
    (0, writes("half")),
    (0, opens(2, :out, "cc")),
    (0, writes("whole\n")),
    (0, opens(2, :exit, "cc")),
    (0, :exit(0)),
  ])

  with_tool(() => {
    expect run_command("view", input: stream) == printed(1, [
      "[2 cc out] whole",
      "[2 cc exit] 0",
      "[1 cc out, no newline] half",
      "[1 cc unfinished] no exit frame",
    ])
  })
}

test "a job can't paint over its label, unless --raw is given" with scenarios {
  stream = stream_of([(0, opens(1, :out, "a\nb")), (0, writes("x\r[2 c exit] 0\r\n"))])
  with_tool(() => {
    expect run_command("view", input: stream).stdout
      .starts_with(`[1 a\x0ab out] x\x0d[2 c exit] 0` + "\n")
    expect run_command("view --raw", input: stream).stdout
      .starts_with(`[1 a\x0ab out] ` + "x\r[2 c exit] 0\r\n")
  })
}

test "view prints a line as soon as it arrives, and reports a runner that dies" with scenarios {
  stream = stream_of([(0, opens(1, :out, "a")), (0, writes("one\ntw"))])
  with_tool(() => {
    viewer = start_command("view")
    viewer.type_bytes(stream[..stream.size - 1])
    expect becomes_true(1s, () => viewer.stdout() == "[1 a out] one\n")
    viewer.close_input()
    expect viewer.wait_for_exit(1s) == 3
    expect viewer.stdout()
      == "[1 a out] one\n[1 a out, no newline] tw\n[1 a unfinished] no exit frame\n"
    expect viewer.stderr() == "jobmux: at byte 33: the stream was cut short\n"
  })
}

test "no jobs make a whole stream, but no bytes don't" with scenarios {
  with_tool(() => {
    expect run_command("view", input: packed("")) == CommandResult {}
    expect run_command("view")
      == CommandResult { exit_code: 3, stderr: "jobmux: at byte 0: the stream was cut short\n" }
    expect run_command("view build.jsonl")
      == CommandResult { exit_code: 3, stderr: "jobmux: at byte 0: this isn't a jobmux stream\n" }
  })
}

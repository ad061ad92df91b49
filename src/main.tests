// These tests run the real main on a simulated machine.
import codec
import json
import random { Rng }
import unix { SignalKind }
import ./by_hand { Sent, framed, frames_of, opens, stream_of, writes }
import ./damage { Damage }
import ./events { Channel, Event }
import ./model { Step }
import ./other_runner
import ./stream_model { seen_in }
import server/scenarios {
  CommandResult, becomes_true, check_all_or_nothing, check_concurrent, main_host, read_file,
  read_file_bytes, remove_file, run_command, start_command, wait, write_file,
}

const build: Str = embed "../examples/build.jsonl"

fn with_tool(scene: fn()) {
  scenarios.run(main, autostart: false, files: [("build.jsonl", build)], scene)
}

fn refused(message: Str) -> CommandResult {
  CommandResult { exit_code: 2, stderr: "jobmux: {message}\n" }
}

test "pack makes the same stream from a file or a pipe" with scenarios {
  with_tool(() => {
    expect run_command("pack build.jsonl -o saved") == CommandResult {}
    piped = start_command(each("pack", "pack -"))
    piped.type_text("\n" + build.replace("\n", "\r\n"))
    piped.close_input()
    expect piped.wait_for_exit(1m) == 0
    expect read_file_bytes("saved") == piped.stdout_bytes()
  })
}

test "pack names a bad line, and leaves the old stream alone" with scenarios {
  with_tool(() => {
    write_file("saved", "old")
    expect run_command(
      "pack -o saved",
      input: `{"at": 5, "job": "a"}` + "\n\n" + `{"at": 4, "job": "b"}`,
    ) == refused("line 3: the time goes back from 5 to 4")
    expect run_command("pack -o saved", input: `{"at": 5}`) == refused(`line 1: "job": is needed`)
    expect read_file("saved") == "old"
  })
}

test "an unknown field is blamed on its own line" with scenarios {
  with_tool(() => {
    expect run_command("pack -o saved", input: "\n\n" + `{"at": 5, "job": "a", "ouT": ""}`)
      == refused("line 3: ouT isn't allowed here. Did you mean out?")
  })
}

test "pack refuses what it can't do" with scenarios {
  with_tool(() => {
    expect run_command("pack missing") == refused(`"missing": no such file or folder`)
    expect run_command("pack build.jsonl -o ./build.jsonl")
      == refused("--out would overwrite the samples")
    expect run_command("pack build.jsonl", has_terminal: true).exit_code == 2
    expect run_command("pack build.jsonl {each("--rate 0", "--turn 0", "--turn 65001")}").exit_code
      == 2
  })
}

test "whatever fails, pack saves all of a stream or none" with scenarios {
  with_tool(() => check_all_or_nothing("pack build.jsonl -o saved"))
}

fn printed(exit_code: Int, lines: [Str]) -> CommandResult {
  CommandResult { exit_code, stdout: lines.map(line => "{line}\n").join("") }
}

fn packed(samples_text: Str, options: Str = "") -> List<u8> {
  expect run_command("pack -o packed {options}", input: samples_text) == CommandResult {}
  read_file_bytes("packed") else panic("pack saved a stream")
}

test "the example's view doesn't depend on how it was packed" with scenarios {
  with_tool(() => {
    stream = packed(build, each("", "--rate 1 --turn 1"))
    expect run_command("view --times", input: stream) == printed(1, [
      "   0.005 [2 lint err] util.c:7: unused variable",
      "   0.040 [1 compile out] main.c ... ok",
      "   0.040 [1 compile out] util.c ... ok",
      "   0.045 [2 lint out, no newline] 1 problem",
      "   0.045 [2 lint exit] 1",
      "   0.060 [3 test out] running 3 tests",
      "   1.250 [1 compile exit] 0",
      "   1.250 [3 test out, no newline] test_parse ... ",
      "   1.250 [3 test unfinished] no exit frame",
    ])
  })
}

// Runs a `pack` that prints its stream, and returns its exit code and what `view` makes of that.
fn piped_to_view(arguments: Str, input: Str) -> (Int?, CommandResult) {
  packing = start_command(arguments, piped_input: input.bytes)
  exit_code = packing.wait_for_exit(1m)
  (exit_code, run_command("view", input: packing.stdout_bytes()))
}

test "a runner that dies in the middle of a sample still has its last words shown" with scenarios {
  given = [
    `{"at": 0, "job": "a", "out": "building\n"}`,
    `{"at": 5, "job": "b", "err": "out of memory\n"}`,
    `{"at": 6, "jo`,
  ]

  with_tool(() => {
    (exit_code, shown) = piped_to_view("pack", given.join("\n"))
    expect exit_code == 2 and shown.exit_code == 3
    expect shown.stdout.lines() == [
      "[1 a out] building",
      "[2 b err] out of memory",
      "[1 a unfinished] no exit frame",
      "[2 b unfinished] no exit frame",
    ]
  })
}

test "a hung build's last line is shown while it hangs" with scenarios {
  with_tool(() => {
    packing = start_command("pack")
    packing.type_text(`{"at": 0, "job": "a", "out": "waiting for lock\n"}` + "\n")
    wait(300ms)
    expect run_command("view", input: packing.stdout_bytes()).stdout.lines()
      == ["[1 a out] waiting for lock", "[1 a unfinished] no exit frame"]
    packing.close_input()
    expect packing.wait_for_exit(1s) == 0
  })
}

test "short gaps don't change a printed stream, and no gap changes a saved one" with scenarios {
  is_saved = each(true, false)
  with_tool(() => {
    packing = start_command("pack --rate 1 --turn 1 {if is_saved { "-o saved" } else { "" }}")
    for line in build.lines() {
      wait(if is_saved { 1s } else { 200ms })
      packing.type_text("{line}\n")
    }

    packing.close_input()
    expect packing.wait_for_exit(1s) == 0
    expect packed(build, "--rate 1 --turn 1")
      == (read_file_bytes("saved") else packing.stdout_bytes())
  })
}

test "a bad sample after a pause is blamed on its own line" with scenarios {
  with_tool(() => {
    packing = start_command("pack")
    packing.type_text(`{"at": 5, "job": "a"}` + "\n\n" + `{"at": 4, "jo`)
    wait(1s)
    packing.type_text(`b": "a"}` + "\n")
    expect packing.wait_for_exit(1s) == 2
    expect packing.stderr() == "jobmux: line 3: the time goes back from 5 to 4\n"
  })
}

test "view's help explains its options" with scenarios {
  with_tool(() => {
    expect run_command("view --help").stdout.contains("keep colors")
  })
}

test "--as-sent shows the turns" with scenarios {
  with_tool(() => {
    stream = packed(
      `{"at": 0, "job": "a", "out": "1\n2\n"}` + "\n" + `{"at": 0, "job": "b", "out": "3\n"}`,
      "--turn 2",
    )
    expect run_command("view", input: stream).stdout
      .starts_with("[1 a out] 1\n[1 a out] 2\n[2 b out] 3\n")
    expect run_command("view --as-sent", input: stream).stdout
      .starts_with("[1 a out] 1\n[2 b out] 3\n[1 a out] 2\n")
  })
}

test "--as-sent shows a small job's line between a big one's, on a slow pipe" with scenarios {
  given = [
    `{"at": 0, "job": "big", "out": "b1.\nb2.\nb3.\n"}`,
    `{"at": 1, "job": "small", "out": "s1.\n"}`,
    `{"at": 900, "job": "small", "exit": 0}`,
    `{"at": 901, "job": "big", "exit": 2}`,
  ]

  with_tool(() => {
    write_file("samples", given.join("\n"))
    expect run_command("pack samples --rate 1 --turn 4 -o saved") == CommandResult {}
    expect run_command("view --as-sent saved") == printed(0, [
      "[1 big out] b1.",
      "[2 small out] s1.",
      "[1 big out] b2.",
      "[1 big out] b3.",
      "[2 small exit] 0",
      "[1 big exit] 2",
    ])
  })
}

const broken_build: List<Str> = [
  `{"at": 0, "job": "compile", "out": "a.c\nb.c\nc.c\n"}`,
  `{"at": 1, "job": "lint", "out": "fine\n"}`,
  `{"at": 2, "job": "test", "err": "\u001b[31mno\r\n"}`,
  `{"at": 3, "job": "lint", "exit": 0}`,
  `{"at": 4, "job": "test", "out": "half"}`,
  `{"at": 5, "job": "test", "exit": -9}`,
  `{"at": 6, "job": "lint", "exit": 1}`,
  `{"at": 7, "job": "docs", "err": "warning"}`,
  `{"at": 8, "job": "docs", "exit": 0}`,
  `{"at": 1500, "job": "compile", "err": "error\n"}`,
  `{"at": 1500, "job": "compile", "exit": 2}`,
]

test "--failed shows just the jobs that failed, in any style" with scenarios {
  with_tool(() => {
    write_file("s", packed(broken_build.join("\n"), "--rate 1 --turn 4"))
    expect run_command("view --failed s") == printed(0, [
      "[1 compile out] a.c",
      "[1 compile out] b.c",
      "[1 compile out] c.c",
      `[3 test err] \x1b[31mno`,
      "[3 test out, no newline] half",
      "[3 test exit] -9",
      "[4 lint exit] 1",
      "[1 compile err] error",
      "[1 compile exit] 2",
    ])
    expect run_command("view s --failed --times --raw") == printed(0, [
      "   0.000 [1 compile out] a.c",
      "   0.000 [1 compile out] b.c",
      "   0.000 [1 compile out] c.c",
      "   0.002 [3 test err] \u{1b}[31mno\r",
      "   0.005 [3 test out, no newline] half",
      "   0.005 [3 test exit] -9",
      "   0.006 [4 lint exit] 1",
      "   1.500 [1 compile err] error",
      "   1.500 [1 compile exit] 2",
    ])
    expect run_command("view --as-sent --failed s") == printed(0, [
      "[1 compile out] a.c",
      "[1 compile out] b.c",
      "[4 lint exit] 1",
      "[1 compile out] c.c",
      `[3 test err] \x1b[31mno`,
      "[3 test out, no newline] half",
      "[3 test exit] -9",
      "[1 compile err] error",
      "[1 compile exit] 2",
    ])
  })
}

test "--failed shows what a job with no exit frame wrote" with scenarios {
  with_tool(() => {
    expect run_command("view --failed --times", input: packed(build)) == printed(1, [
      "   0.005 [2 lint err] util.c:7: unused variable",
      "   0.045 [2 lint out, no newline] 1 problem",
      "   0.045 [2 lint exit] 1",
      "   0.060 [3 test out] running 3 tests",
      "   1.250 [3 test out, no newline] test_parse ... ",
      "   1.250 [3 test unfinished] no exit frame",
    ])
  })
}

test "--failed shows lost and hung jobs among the failed ones, in either order" with scenarios {
  given = [
    `{"at": 0, "job": "build", "out": "a.c\nb.c\nc.c\n"}`,
    `{"at": 1, "job": "lint", "out": "fine\n"}`,
    `{"at": 2, "job": "net", "err": "no\nretry"}`,
    `{"at": 3, "job": "lint", "exit": 0}`,
    `{"at": 4, "job": "net", "lost": true}`,
    `{"at": 900, "job": "net", "out": "ok\n"}`,
    `{"at": 901, "job": "net", "exit": 0}`,
    `{"at": 1000, "job": "docs", "exit": 1}`,
    `{"at": 1200, "job": "build", "out": "linking ... "}`,
    `{"at": 1500, "job": "tidy", "exit": 0}`,
  ]

  with_tool(() => {
    write_file("s", packed(given.join("\n"), "--rate 1 --turn 4"))
    expect run_command("view --failed --times s") == printed(1, [
      "   0.000 [1 build out] a.c",
      "   0.000 [1 build out] b.c",
      "   0.000 [1 build out] c.c",
      "   0.002 [3 net err] no",
      "   0.004 [3 net err, no newline] retry",
      "   1.000 [5 docs exit] 1",
      "   1.500 [1 build out, no newline] linking ... ",
      "   1.500 [1 build unfinished] no exit frame",
      "   1.500 [3 net unfinished] no exit frame",
    ])
    expect run_command("view --failed --as-sent s") == printed(1, [
      "[1 build out] a.c",
      "[3 net err] no",
      "[1 build out] b.c",
      "[3 net err, no newline] retry",
      "[1 build out] c.c",
      "[5 docs exit] 1",
      "[1 build out, no newline] linking ... ",
      "[1 build unfinished] no exit frame",
      "[3 net unfinished] no exit frame",
    ])
  })
}

test "--failed goes by a job's one exit code, even for output that follows it" with scenarios {
  sent: List<Sent> = [
    (0, opens(1, :out, "good")),
    (1, opens(1, :exit, "good")),
    (1, :exit(0)),
    (0, writes("late\nhalf")),
    (0, opens(2, :out, "bad")),
    (1, opens(2, :exit, "bad")),
    (1, :exit(1)),
    (0, writes("late\nhalf")),
  ]

  // A second exit frame is damage, so it can't hide a failure.
  second_exit: List<Sent> = each([], [(1, :exit(0))], [(1, opens(2, :exit, "bad")), (1, :exit(0))])
  with_tool(() => {
    shown = run_command("view --failed", input: stream_of(sent + second_exit))
    expect shown.stdout == "[2 bad exit] 1\n[2 bad out] late\n[2 bad out, no newline] half\n"
    expect shown.exit_code == if second_exit.is_empty() { 0 } else { 3 }
  })
}

test "half lines on a reused number stay apart, even if it was never closed" with scenarios {
  stream = stream_of([
    (0, opens(1, :out, "cc")),
    (0, writes("half")),
    (0, opens(2, :out, "cc")),
    (0, writes("whole\n")),
    (0, opens(2, :exit, "cc")),
    (0, :exit(0)),
  ])

  with_tool(() => {
    expect run_command("view", input: stream) == printed(1, [
      "[2 cc out] whole",
      "[2 cc exit] 0",
      "[1 cc out, no newline] half",
      "[1 cc unfinished] no exit frame",
    ])
  })
}

test "a job whose closes were dropped doesn't get the next job's output and exit code"
    with scenarios {
  var numbered = frames_of([
    (0, opens(1, :out, "test")),
    (1, opens(1, :exit, "test")),
    (0, writes("FAIL: ")),
    (0, :close),
    (1, :exit(1)),
    (0, opens(2, :out, "lint")),
    (1, opens(2, :exit, "lint")),
    (0, writes("all ok\n")),
    (1, :exit(0)),
  ])

  numbered.remove_range(3, 7)
  with_tool(() => {
    shown = run_command("view", input: framed(numbered))
    expect shown.stdout == "[1 test out, no newline] FAIL: \n[1 test unfinished] no exit frame\n"
    unpacked = run_command("unpack --into logs", input: framed(numbered))
    expect shown.exit_code == 3 and unpacked.exit_code == 3
    expect read_file("logs/1-test.out") == "FAIL: "
    expect read_file("logs/1-test.exit") == "unfinished\n"
  })
}

test "a stream in the old format is refused, and nothing of it is shown" with scenarios {
  // Job 1, e2e, writes "FAIL: " and is then given another's "all ok" and exit code.
  old_frames = [
    "4a4d583100090000064f6f016532653726583100090101134f78016532653615473a000a000214574641",
    "494c3a2009077a52000b00071e57616c6c206f6b0a5e0e2542000501087a58000e66436d00007e5f1959",
  ]

  stream = codec.from_hex(old_frames.join("")) else panic("it's hex")
  refusal = CommandResult {
    exit_code: 3,
    stderr: "jobmux: at byte 0: this stream has the old format, JMX1\n",
  }

  with_tool(() => {
    expect run_command(each("view", "unpack --into logs"), input: stream) == refusal
    expect read_file("logs/1-e2e.exit") is none
  })
}

test "a retry after a lost job is shown and saved apart from it" with scenarios {
  given = [
    `{"at": 0, "job": "test", "out": "FAIL: "}`,
    `{"at": 2, "job": "test", "lost": true}`,
    `{"at": 5, "job": "lint", "out": "all ok\n"}`,
    `{"at": 6, "job": "lint", "exit": 0}`,
    `{"at": 7, "job": "test", "err": "waiting for lock\n"}`,
    `{"at": 7, "job": "test", "out": "test_net ... "}`,
  ]

  with_tool(() => {
    stream = packed(given.join("\n"))
    expect run_command("view", input: stream) == printed(1, [
      "[1 test out, no newline] FAIL: ",
      "[2 lint out] all ok",
      "[2 lint exit] 0",
      "[3 test err] waiting for lock",
      "[3 test out, no newline] test_net ... ",
      "[1 test unfinished] no exit frame",
      "[3 test unfinished] no exit frame",
    ])
    expect run_command("unpack --into logs", input: stream)
      == printed(1, ["1 test: unfinished", "2 lint: exit 0", "3 test: unfinished"])
  })
}

test "a job can't paint over its label, unless --raw is given" with scenarios {
  stream = stream_of([(0, opens(1, :out, "a\nb")), (0, writes("x\r[2 c exit] 0\r\n"))])
  with_tool(() => {
    expect run_command("view", input: stream).stdout
      .starts_with(`[1 a\x0ab out] x\x0d[2 c exit] 0` + "\n")
    expect run_command("view --raw", input: stream).stdout
      .starts_with(`[1 a\x0ab out] ` + "x\r[2 c exit] 0\r\n")
  })
}

test "view prints a line as soon as it arrives, and reports a runner that dies" with scenarios {
  stream = stream_of([(0, opens(1, :out, "a")), (0, writes("one\ntw"))])
  with_tool(() => {
    viewer = start_command("view")
    viewer.type_bytes(stream[..stream.size - 1])
    expect becomes_true(1s, () => viewer.stdout() == "[1 a out] one\n")
    viewer.close_input()
    expect viewer.wait_for_exit(1s) == 3
    expect viewer.stdout()
      == "[1 a out] one\n[1 a out, no newline] tw\n[1 a unfinished] no exit frame\n"
    expect viewer.stderr() == "jobmux: at byte 33: the stream was cut short\n"
  })
}

const hung = `{"at": 0, "job": "a", "out": "ok\ntest_net ... "}` + "\n"

test "Ctrl-C finishes the view and the summary of a hung build" with scenarios {
  (arguments, expected) = each(
    ("view", "[1 a out] ok\n[1 a out, no newline] test_net ... \n[1 a unfinished] no exit frame\n"),
    ("unpack --into logs", "1 a: unfinished\n"),
  )

  with_tool(() => {
    stream = packed(hung)
    reading = start_command(arguments)
    reading.type_bytes(stream[..stream.size - other_runner.end_mark_bytes])
    wait(1s)
    reading.signal(:int)
    expect reading.wait_for_exit(1s) == 130
    expect reading.stdout() == expected
  })
}

test "Ctrl-C leaves pack's file alone, and nothing beside it" with scenarios {
  with_tool(() => {
    write_file("saved", "old")
    before = files_in("")
    packing = start_command("pack -o saved")
    packing.type_text(hung)
    wait(1s)
    packing.signal(:int)
    expect packing.wait_for_exit(1s) == 130
    expect files_in("") == before
  })
}

test "no jobs make a whole stream, but no bytes don't" with scenarios {
  with_tool(() => {
    expect run_command("view", input: packed("")) == CommandResult {}
    expect run_command("view")
      == CommandResult { exit_code: 3, stderr: "jobmux: at byte 0: the stream was cut short\n" }
    expect run_command("view build.jsonl")
      == CommandResult { exit_code: 3, stderr: "jobmux: at byte 0: this isn't a jobmux stream\n" }
  })
}

test "the example unpacks into a file for each channel" with scenarios {
  with_tool(() => {
    write_file("stream", packed(build))
    expect run_command("unpack stream --into logs")
      == printed(1, ["1 compile: exit 0", "2 lint: exit 1", "3 test: unfinished"])
    expect read_file("logs/1-compile.out") == "main.c ... ok\nutil.c ... ok\n"
    expect read_file("logs/1-compile.err") == ""
    expect read_file("logs/1-compile.exit") == "0\n"
    expect read_file("logs/2-lint.out") == "1 problem"
    expect read_file("logs/2-lint.err") == "util.c:7: unused variable\n"
    expect read_file("logs/2-lint.exit") == "1\n"
    expect read_file("logs/3-test.out") == "running 3 tests\ntest_parse ... "
    expect read_file("logs/3-test.exit") == "unfinished\n"
  })
}

test "unpack refuses a folder that has anything in it" with scenarios {
  with_tool(() => {
    write_file("logs/1-compile.exit", "mine")
    expect run_command("unpack --into logs", input: packed(build))
      == refused(`"logs": the folder isn't empty`)
    expect read_file("logs/1-compile.exit") == "mine"
  })
}

test "odd names and bytes are escaped in the view, and saved as they are" with scenarios {
  given = [
    `{"at": 0, "job": "../é b", "out_base64": "Yf8N"}`,
    "",
    `{"at": 5, "job": "cc\u001b", "err": "50%\r100%\n"}`,
    `{"at": 1005, "job": "../é b", "out": "\n\n"}`,
    `{"at": 1006, "job": "../é b", "exit": -1}`,
    `{"at": 61000, "job": "cc\u001b", "exit": 0}`,
  ]

  with_tool(() => {
    write_file("s", packed(given.join("\n") + "\n", "--rate 1 --turn 1"))
    expect run_command("view --times s") == printed(0, [
      `   0.005 [2 cc\x1b err] 50%\x0d100%`,
      `   1.005 [1 ../é b out] a\xff`,
      "   1.005 [1 ../é b out] ",
      "   1.006 [1 ../é b exit] -1",
      `  61.000 [2 cc\x1b exit] 0`,
    ])

    expect run_command("unpack s --into logs")
      == printed(0, ["1 ../é b: exit -1", `2 cc\x1b: exit 0`])
    saved = files_in("logs")
    expect saved["1-.._é_b.out"] == [0x61, 0xff, 0x0d, 0x0a, 0x0a]
    expect run_command("unpack s --into logs") == refused(`"logs": the folder isn't empty`)
    expect files_in("logs") == saved
  })
}

test "no name can leave the folder, or share another job's files" with scenarios {
  stream = stream_of([
    (0, opens(1, :out, "../é b")),
    (1, opens(2, :out, "..\\é\nb")),
    (2, opens(3, :out, "x".repeat(60_000))),
    (0, writes("one")),
    (1, writes("two")),
    (2, writes("three")),
  ])

  with_tool(() => {
    expect run_command("unpack --into logs", input: stream).exit_code == 1
    expect read_file("logs/1-.._é_b.out") == "one"
    expect read_file("logs/2-.._é_b.out") == "two"
    expect read_file("logs/3-{"x".repeat(100)}.out") == "three"
    expect read_file("logs/1-.._é_b.exit") == "unfinished\n"
  })
}

test "unpack leaves alone a file of mine that appears while it runs" with scenarios {
  mine = each("logs/1-a.out", "logs/1-a.err", "logs/1-a.exit")
  with_tool(() => {
    stream =
      packed(`{"at": 0, "job": "a", "out": "text"}` + "\n" + `{"at": 0, "job": "a", "exit": 0}`)
    unpacking = start_command("unpack --into logs")
    wait(1s)
    write_file(mine, "mine")
    unpacking.type_bytes(stream)
    unpacking.close_input()
    expect unpacking.wait_for_exit(1m) == 2
    expect read_file(mine) == "mine"
  })
}

// Unpacks a job that writes "one\n" and "two\n" and exits, and calls `meddle` between the lines.
fn unpack_while(meddle: fn()) -> (Int?, Text) {
  stream = stream_of([
    (0, opens(1, :out, "a")),
    (1, opens(1, :exit, "a")),
    (0, writes("one\n")),
    (0, writes("two\n")),
    (1, :exit(0)),
  ])

  pause = stream.find_bytes("two") else panic("it's in the stream")
  unpacking = start_command("unpack --into logs")
  unpacking.type_bytes(stream[..pause])
  expect becomes_true(1s, () => read_file("logs/1-a.out") == "one\n")
  meddle()
  unpacking.type_bytes(stream[pause..])
  unpacking.close_input()
  (unpacking.wait_for_exit(1m), unpacking.stderr())
}

test "unpack stops at a file of its own that I've changed, and leaves it alone" with scenarios {
  mine = each("logs/1-a.out", "logs/1-a.exit")
  with_tool(() => {
    (exit_code, complaint) = unpack_while(() => write_file(mine, "my notes"))
    expect read_file(mine) == "my notes"
    expect exit_code == 2 and complaint == "jobmux: \"{mine}\": it has changed since it was read\n"
  })
}

test "two unpacks into one folder never mix their files" with scenarios {
  with_tool(() => {
    write_file("first", packed(`{"at": 0, "job": "a", "exit": 0}`))
    write_file("second", packed(`{"at": 0, "job": "b", "exit": 1}`))
    check_concurrent("unpack first --into logs", "unpack second --into logs", busy: ["busy"])
  })
}

test "whichever write fails, a job has an exit code only if it has all of its output"
    with scenarios {
  with_tool(() => {
    write_file(
      "stream",
      packed(`{"at": 0, "job": "a", "out": "text"}` + "\n" + `{"at": 0, "job": "a", "exit": 0}`),
    )
    var outcomes = Set<Text>()
    for failing in 0..20 {
      main_host().edit_disk(disk => disk.failing_changes = [failing])
      exit_code = run_command("unpack stream --into logs{failing}").exit_code
      output = read_file("logs{failing}/1-a.out")
      outcome = read_file("logs{failing}/1-a.exit") else "no file"
      if outcome == "0\n" { expect output == "text" } else { expect exit_code == 2 }
      if outcome == "no file" { expect output is none }
      outcomes.add(outcome)
    }

    expect outcomes.keys() == ["no file", "unfinished\n", "0\n"]
  })
}

// Small enough that jobs queue up, and that lines and characters are split between frames.
type Small = Int where 1 <= it <= 6

// Expects the view and the files to be just what the model makes of `steps`.
fn expect_carries(stream: [u8], steps: [Step]) {
  expected = model.expected_for(steps)
  exit_code = if expected.runs.all(job => job.exit_code is not none) { 0 } else { 1 }
  expect run_command("view", input: stream) == CommandResult { exit_code, stdout: expected.view }

  as_sent = run_command("view --as-sent", input: stream)
  expect as_sent.stdout.lines().sorted() == expected.view.lines().sorted()

  expect run_command("unpack --into logs", input: stream).exit_code == exit_code
  for job in expected.runs {
    files = "logs/{job.id}-{job.name}"
    expect read_file("{files}.out") == job.out and read_file("{files}.err") == job.err
    expect read_file("{files}.exit")
      == if job.exit_code is some(code) { "{code}\n" } else { "unfinished\n" }
  }
}

test "any build's view and files match the model" (steps: List<Step>, rate: Small, turn: Small)
    with scenarios {
  with_tool(() => {
    expect_carries(packed(model.samples_for(steps), "--rate {rate} --turn {turn}"), steps)
  })
}

// Blank lines and parts of a sample may keep coming during a pause.
test "wherever the samples pause, all whole ones are shown, and nothing changes in the end" (
  steps: List<Step>,
  rate: Small,
  turn: Small,
  seed: u64,
) with scenarios {
  var rng = random.new(seed), given = List<u8>(), sample_ends = List<Size>()
  for line in model.samples_for(steps).lines() {
    given.extend("{line}\n")
    sample_ends.push(given.size)
    given.extend("\n".repeat(rng.below(8)))
  }

  with_tool(() => {
    packing = start_command("pack --rate {rate} --turn {turn}")
    var typed = 0, whole = 0, quiet = 0ms
    while typed < given.size {
      end = min(typed + 1 + rng.below(if rng.chance(0.5) { 2 } else { 150 }), given.size)
      packing.type_bytes(given[typed..end])
      typed = end
      earlier = replace(edit whole, sample_ends.count(at => at <= end))
      gap = [1ms, 100ms, 300ms][rng.below(3)]
      wait(gap)
      quiet = if whole > earlier { gap } else { quiet + gap }
      if quiet < 300ms { continue }
      expect run_command("view", input: packing.stdout_bytes()).stdout
        == model.expected_for(steps[..whole]).view
    }

    packing.close_input()
    expect packing.wait_for_exit(1s) == 0
    expect_carries(packing.stdout_bytes(), steps)
  })
}

test "whatever is wrong with a sample, all before it is printed, with no end mark" (
  steps: List<Step>,
  rate: Small,
  turn: Small,
) with scenarios {
  good = model.samples_for(steps) + `{"at": 999999, "job": "last", "out": "words"}` + "\n"
  bad = each(`{"at": 999999, "jo`, `{"at": 0, "job": "a"}`, `{"at": 999999, "job": "a", "x": 1}`)
  options = "--rate {rate} --turn {turn}"
  with_tool(() => {
    packing = start_command("pack {options}", piped_input: (good + bad + "\n" + good).bytes)
    expect packing.wait_for_exit(1m) == 2

    whole = packed(good, options)
    expect packing.stdout_bytes() == whole[..whole.size - other_runner.end_mark_bytes]
  })
}

test "whichever read fails, pack prints the samples that it has read" with scenarios {
  // The blank lines keep the two samples from being read together.
  given = `{"at": 0, "job": "a"}` + "\n".repeat(10_000) + `{"at": 0, "job": "a", "exit": 0}` + "\n"
  with_tool(() => {
    write_file("samples", given)
    var outcomes = Set<(Int?, Int, Text)>()
    for failing in 0..12 {
      main_host().edit_disk(disk => disk.failing_calls = [failing])
      (exit_code, shown) = piped_to_view("pack samples", "")
      outcomes.add((exit_code, shown.exit_code, shown.stdout))
    }

    expect outcomes.keys() == [
      (2, 3, ""),
      (2, 3, "[1 a unfinished] no exit frame\n"),
      // Only the read that finds the end failed.
      (2, 3, "[1 a exit] 0\n"),
      (0, 0, "[1 a exit] 0\n"),
    ]
  })
}

data Burst { is_second_job: Bool, is_error: Bool, bytes: List<u8> }

test "any bytes come back, under any names" (
  bursts: List<Burst>,
  name: Text,
  rate: Small,
  turn: Small,
) with scenarios {
  names = [json.encode("{name}/"), json.encode("{name}_")]
  var given = "", expected = Map<Text, List<u8>>()
  for job in names { given.add(`{"at": 0, "job": ` + job + "}\n") }
  for file in ["1.out", "1.err", "2.out", "2.err"] { expected[file] = [] }
  for file in ["1.exit", "2.exit"] { expected[file] = copy "unfinished\n".bytes }
  for at, burst in bursts {
    job = if burst.is_second_job { 1 } else { 0 }
    role = if burst.is_error { "err" } else { "out" }
    output = codec.base64(burst.bytes)
    given.add("\{\"at\": {at}, \"job\": {names[job]}, \"{role}_base64\": \"{output}\"}\n")
    expected["{job + 1}.{role}"].extend(burst.bytes)
  }

  scenarios.run(main, autostart: false, () => {
    stream = packed(given, "--rate {rate} --turn {turn}")
    remove_file("packed")
    expect run_command("unpack --into logs", input: stream).exit_code == 1

    found = files_in("logs").map((file, contents) => {
      ("{file.cut('-').0}.{file.cut_last('.').1 else ""}", copy contents)
    })

    expect found.size == 6 and Map.of_pairs(found) == expected
  })
}

test "a stream that's cut anywhere gives the start of each channel, and no early exit" (
  steps: List<Step>,
  turn: Small,
  lost_bytes: u16,
) with scenarios {
  with_tool(() => {
    whole = packed(model.samples_for(steps), "--rate 1 --turn {turn}")
    stream = whole[..whole.size - 1 - Int(lost_bytes) % whole.size]
    shown = run_command("view", input: stream)
    expect shown.exit_code == 3 and run_command("unpack --into logs", input: stream).exit_code == 3

    for job in model.expected_for(steps).runs {
      files = "logs/{job.id}-{job.name}"
      who = "[{job.id} {job.name}"
      out = read_file_bytes("{files}.out") else []
      err = read_file_bytes("{files}.err") else []
      expect job.out.bytes.starts_with(out) and job.err.bytes.starts_with(err)

      out_lines = shown.stdout.lines().filter_map(line => line.strip_prefix("{who} out] "))
      expect out_lines == job.out.lines()[..out.count(byte => byte == '\n')]

      status = read_file("{files}.exit") else continue
      is_unfinished = status == "unfinished\n"
      expect shown.stdout.contains("{who} unfinished]") == is_unfinished
      expect shown.stdout.contains("{who} exit]") != is_unfinished
      expect is_unfinished
        or (status.trim().to_int() == job.exit_code
          and out == job.out.bytes
          and err == job.err.bytes)
    }
  })
}

// Runs a command whose input arrives a few bytes at a time.
fn trickled(edit rng: Rng, arguments: Str, stream: [u8]) -> (Int?, List<u8>, Text) {
  command = start_command(arguments)
  for chunk in stream.chunks(1 + rng.below(80)) {
    command.type_bytes(chunk)
    wait(1ms)
  }

  command.close_input()
  (command.wait_for_exit(1m), command.stdout_bytes(), command.stderr())
}

fn files_in(folder: Str) -> Map<Text, List<u8>> {
  var found = Map<Text, List<u8>>()
  main_host().edit_disk(
    disk => for path, contents in disk.files { found[path.trim_prefix("{folder}/")] = contents }
  )

  found
}

// Expects every way of reading `stream` to give just what the model makes of `trusted`.
fn expect_read_as(edit rng: Rng, stream: [u8], trusted: [Event], exit_code: Int, stderr: Str) {
  for flags in 0..16 {
    style = Style {
      times: (flags & 1) != 0,
      raw: (flags & 2) != 0,
      as_sent: (flags & 4) != 0,
      failed: (flags & 8) != 0,
    }

    var arguments = "view"
    if style.times { arguments.add(" --times") }
    if style.raw { arguments.add(" --raw") }
    if style.as_sent { arguments.add(" --as-sent") }
    if style.failed { arguments.add(" --failed") }
    expect trickled(edit rng, arguments, stream)
      == (exit_code, stream_model.shown(trusted, style), stderr)
  }

  expect trickled(edit rng, "unpack --into logs", stream)
    == (exit_code, copy stream_model.summary(trusted).bytes, stderr)
  expect files_in("logs") == stream_model.files(trusted)
}

test "another runner's view, in every style, and its files match the model" (seed: u64)
    with scenarios {
  var rng = random.new(seed)
  sent = other_runner.whole(edit rng)
  all = seen_in(sent)
  exit_code = if stream_model.jobs_in(all).all(job => job.exit_code is not none) { 0 } else { 1 }
  scenarios.run(main, autostart: false, () => {
    expect_read_as(edit rng, framed(sent), all, exit_code, "")
  })
}

test "each kind of damage is reported, and all that came before it is shown and saved" (seed: u64)
    with scenarios {
  var rng = random.new(seed)
  damage = each(Damage.all)
  scenarios.run(
    main,
    autostart: false,
    () => loop {
      broken = other_runner.broken(edit rng, damage) else continue
      message = "jobmux: at byte {broken.position}: {damage.message}\n"
      return expect_read_as(edit rng, broken.stream, seen_in(broken.trusted), 3, message)
    },
  )
}

const stops: List<SignalKind> = [:int, :term, :hup]

// Signals a command that has had `input`. The same signal may end the input, by killing its writer.
fn interrupted(edit rng: Rng, arguments: Str, input: [u8]) -> List<u8> {
  command = start_command(arguments)
  command.type_bytes(input)
  wait(if rng.chance(0.5) { 100ms } else { 1s })

  signal = stops[rng.below(stops.size)]
  command.signal(signal)
  if rng.chance(0.5) { command.close_input() }
  expect command.wait_for_exit(1s) == Int(signal.exit_code())
  command.stdout_bytes()
}

test "a signal at any byte finishes the view and the files with the whole frames so far" (seed: u64)
    with scenarios {
  var rng = random.new(seed)
  sent = other_runner.whole(edit rng)
  stream = framed(sent)
  given = stream[..rng.below(stream.size + 1)]
  count = List
    .filled_by(sent.size, at => other_runner.end_of(sent[..=at]))
    .count(end => end <= given.size)
  trusted = seen_in(sent[..count])
  style = Style { times: true, raw: false, as_sent: each(false, true), failed: each(false, true) }
  scenarios.run(main, autostart: false, () => {
    var flags = if style.as_sent { "--times --as-sent" } else { "--times" }
    if style.failed { flags.add(" --failed") }
    expect interrupted(edit rng, "view {flags}", given) == stream_model.shown(trusted, style)
    expect interrupted(edit rng, "unpack --into logs", given) == stream_model.summary(trusted).bytes
    expect files_in("logs") == stream_model.files(trusted)
  })
}

test "a signal at any sample has pack print the whole ones with no end mark, or save nothing" (
  steps: List<Step>,
  turn: Small,
  seed: u64,
) with scenarios {
  var rng = random.new(seed)
  whole = model.samples_for(steps)
  given = whole + each("", `{"at": 999999, "jo`)
  options = "--rate 1 --turn {turn}"
  with_tool(() => {
    stream = packed(whole, options)
    expect interrupted(edit rng, "pack {options}", given)
      == stream[..stream.size - other_runner.end_mark_bytes]

    write_file("old", "mine")
    before = files_in("")
    for file in ["old", "new"] {
      expect interrupted(edit rng, "pack {options} -o {file}", given).is_empty()
      expect files_in("") == before
    }
  })
}

test "the other runner's streams often have what pack's never do" {
  var found = Map<Text, Int>()
  for seed in 0..40 {
    var rng = random.new(u64(seed))
    sent = other_runner.whole(edit rng)
    all = seen_in(sent)
    for at, seen in all {
      earlier = all[..at]
      job = stream_model.jobs_in(earlier).first_where(each => each.id == seen.channel.job)
      if earlier.any(other => other.stamp.order > seen.stamp.order) { found.increment("overtaken") }

      held = stream_model.output(earlier, stream_model.owner(sent[..at], sent[at].number)).last()
      match seen.action {
        :open(_) => if held is some(byte) and byte != '\n' { found.increment("taken over") }
        :write(bytes) => {
          if job?.exit_code is not none { found.increment("output after exit") }
          if held == '\r' and bytes.first() == '\n' { found.increment("split CR LF") }
          if held == 0xc3 { found.increment("split character") }
        }
        :close => {}
        :exit(_) => if all.all(other => other.channel != Channel { ..seen.channel, role: :out }) {
          found.increment("never opened")
        }
      }
    }
  }

  expect found.size == 6 and found.all((_, count) => count >= 5)
}

test "whichever read fails, the view still names the unfinished jobs, and exits with 2"
    with scenarios {
  sent: List<Sent> = [(0, opens(1, :out, "a")), (1, opens(1, :exit, "a")), (0, writes("half"))]

  // The exit frame is too far off to be read with the first frames.
  padding: List<Sent> = List.filled(10_000, (0, writes("")))
  with_tool(() => {
    write_file("stream", stream_of(sent + padding + [(1, :exit(0))]))
    var outcomes = Set<(Int, Text)>()
    for failing in 0..12 {
      main_host().edit_disk(disk => disk.failing_calls = [failing])
      shown = run_command("view stream")
      outcomes.add((shown.exit_code, shown.stdout))
    }

    expect outcomes.keys() == [
      (2, ""),
      (2, "[1 a out, no newline] half\n[1 a unfinished] no exit frame\n"),
      // Only the read that finds the end failed.
      (2, "[1 a exit] 0\n[1 a out, no newline] half\n"),
      (0, "[1 a exit] 0\n[1 a out, no newline] half\n"),
    ]
  })
}

// These tests run `view` on a simulated machine.
import server/scenarios {
  CommandResult, becomes_true, main_host, run_command, start_command, write_file,
}
import ../by_hand { Sent, opens, stream_of, writes }
import ./harness { build, packed, printed, with_tool }

with scenarios

const broken_build: List<Str> = [
  `{"at": 0, "job": "compile", "out": "a.c\nb.c\nc.c\n"}`,
  `{"at": 1, "job": "lint", "out": "fine\n"}`,
  `{"at": 2, "job": "test", "err": "\u001b[31mno\r\n"}`,
  `{"at": 3, "job": "lint", "exit": 0}`,
  `{"at": 4, "job": "test", "out": "half"}`,
  `{"at": 5, "job": "test", "exit": -9}`,
  `{"at": 6, "job": "lint", "exit": 1}`,
  `{"at": 7, "job": "docs", "err": "warning"}`,
  `{"at": 8, "job": "docs", "exit": 0}`,
  `{"at": 1500, "job": "compile", "err": "error\n"}`,
  `{"at": 1500, "job": "compile", "exit": 2}`,
]

test "the example's view doesn't depend on how it was packed" {
  with_tool(() => {
    stream = packed(build, each("", "--rate 1 --turn 1"))
    expect run_command("view --times", input: stream) == printed(1, [
      "   0.005 [2 lint err] util.c:7: unused variable",
      "   0.040 [1 compile out] main.c ... ok",
      "   0.040 [1 compile out] util.c ... ok",
      "   0.045 [2 lint out, no newline] 1 problem",
      "   0.045 [2 lint exit] 1",
      "   0.060 [3 test out] running 3 tests",
      "   1.250 [1 compile exit] 0",
      "   1.250 [3 test out, no newline] test_parse ... ",
      "   1.250 [3 test unfinished] no exit frame",
    ])
  })
}

test "view's help explains its options" {
  with_tool(() => {
    expect run_command("view --help").stdout.contains("keep colors")
  })
}

test "half lines on a reused number stay apart, even if it was never closed" {
  stream = stream_of([
    (0, opens(1, :out, "cc")),
    (0, writes("half")),
    (0, opens(2, :out, "cc")),
    (0, writes("whole\n")),
    (0, opens(2, :exit, "cc")),
    (0, :exit(0)),
  ])

  with_tool(() => {
    expect run_command("view", input: stream) == printed(1, [
      "[2 cc out] whole",
      "[2 cc exit] 0",
      "[1 cc out, no newline] half",
      "[1 cc unfinished] no exit frame",
    ])
  })
}

test "a job can't paint over its label, unless --raw is given" {
  stream = stream_of([(0, opens(1, :out, "a\nb")), (0, writes("x\r[2 c exit] 0\r\n"))])
  with_tool(() => {
    expect run_command("view", input: stream).stdout
      .starts_with(`[1 a\x0ab out] x\x0d[2 c exit] 0` + "\n")
    expect run_command("view --raw", input: stream).stdout
      .starts_with(`[1 a\x0ab out] ` + "x\r[2 c exit] 0\r\n")
  })
}

test "view prints a line as soon as it arrives, and reports a runner that dies" {
  stream = stream_of([(0, opens(1, :out, "a")), (0, writes("one\ntw"))])
  with_tool(() => {
    viewer = start_command("view")
    viewer.type_bytes(stream[..stream.size - 1])
    expect becomes_true(1s, () => viewer.stdout() == "[1 a out] one\n")
    viewer.close_input()
    expect viewer.wait_for_exit(1s) == 3
    expect viewer.stdout()
      == "[1 a out] one\n[1 a out, no newline] tw\n[1 a unfinished] no exit frame\n"
    expect viewer.stderr() == "jobmux: at byte 33: the stream was cut short\n"
  })
}

test "no jobs make a whole stream, but no bytes don't" {
  with_tool(() => {
    expect run_command("view", input: packed("")) == CommandResult {}
    expect run_command("view")
      == CommandResult { exit_code: 3, stderr: "jobmux: at byte 0: the stream was cut short\n" }
    expect run_command("view build.jsonl")
      == CommandResult { exit_code: 3, stderr: "jobmux: at byte 0: this isn't a jobmux stream\n" }
  })
}

test "whichever read fails, the view still names the unfinished jobs, and exits with 2" {
  sent: List<Sent> = [(0, opens(1, :out, "a")), (1, opens(1, :exit, "a")), (0, writes("half"))]

  // The exit frame is too far off to be read with the first frames.
  padding: List<Sent> = List.filled(10_000, (0, writes("")))
  with_tool(() => {
    write_file("stream", stream_of(sent + padding + [(1, :exit(0))]))
    var outcomes = Set<(Int, Text)>()
    for failing in 0..12 {
      main_host().edit_disk(disk => disk.failing_calls = [failing])
      shown = run_command("view stream")
      outcomes.add((shown.exit_code, shown.stdout))
    }

    expect outcomes.keys() == [
      (2, ""),
      (2, "[1 a out, no newline] half\n[1 a unfinished] no exit frame\n"),
      // Only the read that finds the end failed.
      (2, "[1 a exit] 0\n[1 a out, no newline] half\n"),
      (0, "[1 a exit] 0\n[1 a out, no newline] half\n"),
    ]
  })
}

test "--as-sent shows the turns" {
  with_tool(() => {
    stream = packed(
      `{"at": 0, "job": "a", "out": "1\n2\n"}` + "\n" + `{"at": 0, "job": "b", "out": "3\n"}`,
      "--turn 2",
    )
    expect run_command("view", input: stream).stdout
      .starts_with("[1 a out] 1\n[1 a out] 2\n[2 b out] 3\n")
    expect run_command("view --as-sent", input: stream).stdout
      .starts_with("[1 a out] 1\n[2 b out] 3\n[1 a out] 2\n")
  })
}

test "--as-sent shows a small job's line between a big one's, on a slow pipe" {
  given = [
    `{"at": 0, "job": "big", "out": "b1.\nb2.\nb3.\n"}`,
    `{"at": 1, "job": "small", "out": "s1.\n"}`,
    `{"at": 900, "job": "small", "exit": 0}`,
    `{"at": 901, "job": "big", "exit": 2}`,
  ]

  with_tool(() => {
    write_file("samples", given.join("\n"))
    expect run_command("pack samples --rate 1 --turn 4 -o saved") == CommandResult {}
    expect run_command("view --as-sent saved") == printed(0, [
      "[1 big out] b1.",
      "[2 small out] s1.",
      "[1 big out] b2.",
      "[1 big out] b3.",
      "[2 small exit] 0",
      "[1 big exit] 2",
    ])
  })
}

test "--failed shows just the jobs that failed, in any style" {
  with_tool(() => {
    write_file("s", packed(broken_build.join("\n"), "--rate 1 --turn 4"))
    expect run_command("view --failed s") == printed(0, [
      "[1 compile out] a.c",
      "[1 compile out] b.c",
      "[1 compile out] c.c",
      `[3 test err] \x1b[31mno`,
      "[3 test out, no newline] half",
      "[3 test exit] -9",
      "[4 lint exit] 1",
      "[1 compile err] error",
      "[1 compile exit] 2",
    ])
    expect run_command("view s --failed --times --raw") == printed(0, [
      "   0.000 [1 compile out] a.c",
      "   0.000 [1 compile out] b.c",
      "   0.000 [1 compile out] c.c",
      "   0.002 [3 test err] \u{1b}[31mno\r",
      "   0.005 [3 test out, no newline] half",
      "   0.005 [3 test exit] -9",
      "   0.006 [4 lint exit] 1",
      "   1.500 [1 compile err] error",
      "   1.500 [1 compile exit] 2",
    ])
    expect run_command("view --as-sent --failed s") == printed(0, [
      "[1 compile out] a.c",
      "[1 compile out] b.c",
      "[4 lint exit] 1",
      "[1 compile out] c.c",
      `[3 test err] \x1b[31mno`,
      "[3 test out, no newline] half",
      "[3 test exit] -9",
      "[1 compile err] error",
      "[1 compile exit] 2",
    ])
  })
}

test "--failed shows what a job with no exit frame wrote" {
  with_tool(() => {
    expect run_command("view --failed --times", input: packed(build)) == printed(1, [
      "   0.005 [2 lint err] util.c:7: unused variable",
      "   0.045 [2 lint out, no newline] 1 problem",
      "   0.045 [2 lint exit] 1",
      "   0.060 [3 test out] running 3 tests",
      "   1.250 [3 test out, no newline] test_parse ... ",
      "   1.250 [3 test unfinished] no exit frame",
    ])
  })
}

test "--failed shows lost and hung jobs among the failed ones, in either order" {
  given = [
    `{"at": 0, "job": "build", "out": "a.c\nb.c\nc.c\n"}`,
    `{"at": 1, "job": "lint", "out": "fine\n"}`,
    `{"at": 2, "job": "net", "err": "no\nretry"}`,
    `{"at": 3, "job": "lint", "exit": 0}`,
    `{"at": 4, "job": "net", "lost": true}`,
    `{"at": 900, "job": "net", "out": "ok\n"}`,
    `{"at": 901, "job": "net", "exit": 0}`,
    `{"at": 1000, "job": "docs", "exit": 1}`,
    `{"at": 1200, "job": "build", "out": "linking ... "}`,
    `{"at": 1500, "job": "tidy", "exit": 0}`,
  ]

  with_tool(() => {
    write_file("s", packed(given.join("\n"), "--rate 1 --turn 4"))
    expect run_command("view --failed --times s") == printed(1, [
      "   0.000 [1 build out] a.c",
      "   0.000 [1 build out] b.c",
      "   0.000 [1 build out] c.c",
      "   0.002 [3 net err] no",
      "   0.004 [3 net err, no newline] retry",
      "   1.000 [5 docs exit] 1",
      "   1.500 [1 build out, no newline] linking ... ",
      "   1.500 [1 build unfinished] no exit frame",
      "   1.500 [3 net unfinished] no exit frame",
    ])
    expect run_command("view --failed --as-sent s") == printed(1, [
      "[1 build out] a.c",
      "[3 net err] no",
      "[1 build out] b.c",
      "[3 net err, no newline] retry",
      "[1 build out] c.c",
      "[5 docs exit] 1",
      "[1 build out, no newline] linking ... ",
      "[1 build unfinished] no exit frame",
      "[3 net unfinished] no exit frame",
    ])
  })
}

test "--failed goes by a job's one exit code, even for output that follows it" {
  sent: List<Sent> = [
    (0, opens(1, :out, "good")),
    (1, opens(1, :exit, "good")),
    (1, :exit(0)),
    (0, writes("late\nhalf")),
    (0, opens(2, :out, "bad")),
    (1, opens(2, :exit, "bad")),
    (1, :exit(1)),
    (0, writes("late\nhalf")),
  ]

  // A second exit frame is damage, so it can't hide a failure.
  second_exit: List<Sent> = each([], [(1, :exit(0))], [(1, opens(2, :exit, "bad")), (1, :exit(0))])
  with_tool(() => {
    shown = run_command("view --failed", input: stream_of(sent + second_exit))
    expect shown.stdout == "[2 bad exit] 1\n[2 bad out] late\n[2 bad out, no newline] half\n"
    expect shown.exit_code == if second_exit.is_empty() { 0 } else { 3 }
  })
}

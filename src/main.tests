// These tests take builds through `pack`, `view` and `unpack`, on a simulated machine. Each
// command's own tests are in commands/.
import codec
import json
import random
import server/scenarios {
  CommandResult, read_file, read_file_bytes, remove_file, run_command, start_command, wait,
  write_file,
}
import ./commands/harness { Small, files_in, packed, printed, refused, with_bare_tool, with_tool }
import ./model { Step }

with scenarios

data Burst { is_second_job: Bool, is_error: Bool, bytes: List<u8> }

// Expects the view and the files to be just what the model makes of `steps`.
fn expect_carries(stream: [u8], steps: [Step]) {
  expected = model.expected_for(steps)
  exit_code = if expected.runs.all(job => job.exit_code is not none) { 0 } else { 1 }
  expect run_command("view", input: stream) == CommandResult { exit_code, stdout: expected.view }

  as_sent = run_command("view --as-sent", input: stream)
  expect as_sent.stdout.lines().sorted() == expected.view.lines().sorted()

  expect run_command("unpack --into logs", input: stream).exit_code == exit_code
  for job in expected.runs {
    files = "logs/{job.id}-{job.name}"
    expect read_file("{files}.out") == job.out and read_file("{files}.err") == job.err
    expect read_file("{files}.exit")
      == if job.exit_code is some(code) { "{code}\n" } else { "unfinished\n" }
  }
}

test "a retry after a lost job is shown and saved apart from it" {
  given = [
    `{"at": 0, "job": "test", "out": "FAIL: "}`,
    `{"at": 2, "job": "test", "lost": true}`,
    `{"at": 5, "job": "lint", "out": "all ok\n"}`,
    `{"at": 6, "job": "lint", "exit": 0}`,
    `{"at": 7, "job": "test", "err": "waiting for lock\n"}`,
    `{"at": 7, "job": "test", "out": "test_net ... "}`,
  ]

  with_tool(() => {
    stream = packed(given.join("\n"))
    expect run_command("view", input: stream) == printed(1, [
      "[1 test out, no newline] FAIL: ",
      "[2 lint out] all ok",
      "[2 lint exit] 0",
      "[3 test err] waiting for lock",
      "[3 test out, no newline] test_net ... ",
      "[1 test unfinished] no exit frame",
      "[3 test unfinished] no exit frame",
    ])
    expect run_command("unpack --into logs", input: stream)
      == printed(1, ["1 test: unfinished", "2 lint: exit 0", "3 test: unfinished"])
  })
}

test "odd names and bytes are escaped in the view, and saved as they are" {
  given = [
    `{"at": 0, "job": "../é b", "out_base64": "Yf8N"}`,
    "",
    `{"at": 5, "job": "cc\u001b", "err": "50%\r100%\n"}`,
    `{"at": 1005, "job": "../é b", "out": "\n\n"}`,
    `{"at": 1006, "job": "../é b", "exit": -1}`,
    `{"at": 61000, "job": "cc\u001b", "exit": 0}`,
  ]

  with_tool(() => {
    write_file("s", packed(given.join("\n") + "\n", "--rate 1 --turn 1"))
    expect run_command("view --times s") == printed(0, [
      `   0.005 [2 cc\x1b err] 50%\x0d100%`,
      `   1.005 [1 ../é b out] a\xff`,
      "   1.005 [1 ../é b out] ",
      "   1.006 [1 ../é b exit] -1",
      `  61.000 [2 cc\x1b exit] 0`,
    ])

    expect run_command("unpack s --into logs")
      == printed(0, ["1 ../é b: exit -1", `2 cc\x1b: exit 0`])
    saved = files_in("logs")
    expect saved["1-.._é_b.out"] == [0x61, 0xff, 0x0d, 0x0a, 0x0a]
    expect run_command("unpack s --into logs") == refused(`"logs": the folder isn't empty`)
    expect files_in("logs") == saved
  })
}

test "any build's view and files match the model" (steps: List<Step>, rate: Small, turn: Small) {
  with_tool(() => {
    expect_carries(packed(model.samples_for(steps), "--rate {rate} --turn {turn}"), steps)
  })
}

// Blank lines and parts of a sample may keep coming during a pause.
test "wherever the samples pause, all whole ones are shown, and nothing changes in the end" (
  steps: List<Step>,
  rate: Small,
  turn: Small,
  seed: u64,
) {
  var rng = random.new(seed), given = List<u8>(), sample_ends = List<Size>()
  for line in model.samples_for(steps).lines() {
    given.extend("{line}\n")
    sample_ends.push(given.size)
    given.extend("\n".repeat(rng.below(8)))
  }

  with_tool(() => {
    packing = start_command("pack --rate {rate} --turn {turn}")
    var typed = 0, whole = 0, quiet = 0ms
    while typed < given.size {
      end = min(typed + 1 + rng.below(if rng.chance(0.5) { 2 } else { 150 }), given.size)
      packing.type_bytes(given[typed..end])
      typed = end
      earlier = replace(edit whole, sample_ends.count(at => at <= end))
      gap = [1ms, 100ms, 300ms][rng.below(3)]
      wait(gap)
      quiet = if whole > earlier { gap } else { quiet + gap }
      if quiet < 300ms { continue }
      expect run_command("view", input: packing.stdout_bytes()).stdout
        == model.expected_for(steps[..whole]).view
    }

    packing.close_input()
    expect packing.wait_for_exit(1s) == 0
    expect_carries(packing.stdout_bytes(), steps)
  })
}

test "any bytes come back, under any names" (
  bursts: List<Burst>,
  name: Text,
  rate: Small,
  turn: Small,
) {
  names = [json.encode("{name}/"), json.encode("{name}_")]
  var given = "", expected = Map<Text, List<u8>>()
  for job in names { given.add(`{"at": 0, "job": ` + job + "}\n") }
  for file in ["1.out", "1.err", "2.out", "2.err"] { expected[file] = [] }
  for file in ["1.exit", "2.exit"] { expected[file] = copy "unfinished\n".bytes }
  for at, burst in bursts {
    job = if burst.is_second_job { 1 } else { 0 }
    role = if burst.is_error { "err" } else { "out" }
    output = codec.base64(burst.bytes)
    given.add("\{\"at\": {at}, \"job\": {names[job]}, \"{role}_base64\": \"{output}\"}\n")
    expected["{job + 1}.{role}"].extend(burst.bytes)
  }

  with_bare_tool(() => {
    stream = packed(given, "--rate {rate} --turn {turn}")
    remove_file("packed")
    expect run_command("unpack --into logs", input: stream).exit_code == 1

    found = files_in("logs").map((file, contents) => {
      ("{file.cut('-').0}.{file.cut_last('.').1 else ""}", copy contents)
    })

    expect found.size == 6 and Map.of_pairs(found) == expected
  })
}

test "a stream that's cut anywhere gives the start of each channel, and no early exit" (
  steps: List<Step>,
  turn: Small,
  lost_bytes: u16,
) {
  with_tool(() => {
    whole = packed(model.samples_for(steps), "--rate 1 --turn {turn}")
    stream = whole[..whole.size - 1 - Int(lost_bytes) % whole.size]
    shown = run_command("view", input: stream)
    expect shown.exit_code == 3 and run_command("unpack --into logs", input: stream).exit_code == 3

    for job in model.expected_for(steps).runs {
      files = "logs/{job.id}-{job.name}"
      who = "[{job.id} {job.name}"
      out = read_file_bytes("{files}.out") else []
      err = read_file_bytes("{files}.err") else []
      expect job.out.bytes.starts_with(out) and job.err.bytes.starts_with(err)

      out_lines = shown.stdout.lines().filter_map(line => line.strip_prefix("{who} out] "))
      expect out_lines == job.out.lines()[..out.count(byte => byte == '\n')]

      status = read_file("{files}.exit") else continue
      is_unfinished = status == "unfinished\n"
      expect shown.stdout.contains("{who} unfinished]") == is_unfinished
      expect shown.stdout.contains("{who} exit]") != is_unfinished
      expect is_unfinished
        or (status.trim().to_int() == job.exit_code
          and out == job.out.bytes
          and err == job.err.bytes)
    }
  })
}

// These tests run `pack` on a simulated machine.
import random
import server/scenarios {
  CommandResult, check_all_or_nothing, main_host, read_file, read_file_bytes, run_command,
  start_command, wait, write_file,
}
import ../model { Step }
import ../other_runner
import ./harness { Small, build, files_in, hung, interrupted, packed, refused, with_tool }

with scenarios

// Runs a `pack` that prints its stream, and returns its exit code and what `view` makes of that.
fn piped_to_view(arguments: Str, input: Str) -> (Int?, CommandResult) {
  packing = start_command(arguments, piped_input: input.bytes)
  exit_code = packing.wait_for_exit(1m)
  (exit_code, run_command("view", input: packing.stdout_bytes()))
}

test "pack makes the same stream from a file or a pipe" {
  with_tool(() => {
    expect run_command("pack build.jsonl -o saved") == CommandResult {}
    piped = start_command(each("pack", "pack -"))
    piped.type_text("\n" + build.replace("\n", "\r\n"))
    piped.close_input()
    expect piped.wait_for_exit(1m) == 0
    expect read_file_bytes("saved") == piped.stdout_bytes()
  })
}

test "pack names a bad line, and leaves the old stream alone" {
  with_tool(() => {
    write_file("saved", "old")
    expect run_command(
      "pack -o saved",
      input: `{"at": 5, "job": "a"}` + "\n\n" + `{"at": 4, "job": "b"}`,
    ) == refused("line 3: the time goes back from 5 to 4")
    expect run_command("pack -o saved", input: `{"at": 5}`) == refused(`line 1: "job": is needed`)
    expect read_file("saved") == "old"
  })
}

test "an unknown field is blamed on its own line" {
  with_tool(() => {
    expect run_command("pack -o saved", input: "\n\n" + `{"at": 5, "job": "a", "ouT": ""}`)
      == refused("line 3: ouT isn't allowed here. Did you mean out?")
  })
}

test "pack refuses what it can't do" {
  with_tool(() => {
    expect run_command("pack missing") == refused(`"missing": no such file or folder`)
    expect run_command("pack build.jsonl -o ./build.jsonl")
      == refused("--out would overwrite the samples")
    expect run_command("pack build.jsonl", has_terminal: true).exit_code == 2
    expect run_command("pack build.jsonl {each("--rate 0", "--turn 0", "--turn 65001")}").exit_code
      == 2
  })
}

test "whatever fails, pack saves all of a stream or none" {
  with_tool(() => check_all_or_nothing("pack build.jsonl -o saved"))
}

test "a runner that dies in the middle of a sample still has its last words shown" {
  given = [
    `{"at": 0, "job": "a", "out": "building\n"}`,
    `{"at": 5, "job": "b", "err": "out of memory\n"}`,
    `{"at": 6, "jo`,
  ]

  with_tool(() => {
    (exit_code, shown) = piped_to_view("pack", given.join("\n"))
    expect exit_code == 2 and shown.exit_code == 3
    expect shown.stdout.lines() == [
      "[1 a out] building",
      "[2 b err] out of memory",
      "[1 a unfinished] no exit frame",
      "[2 b unfinished] no exit frame",
    ]
  })
}

test "whatever is wrong with a sample, all before it is printed, with no end mark" (
  steps: List<Step>,
  rate: Small,
  turn: Small,
) {
  good = model.samples_for(steps) + `{"at": 999999, "job": "last", "out": "words"}` + "\n"
  bad = each(`{"at": 999999, "jo`, `{"at": 0, "job": "a"}`, `{"at": 999999, "job": "a", "x": 1}`)
  options = "--rate {rate} --turn {turn}"
  with_tool(() => {
    packing = start_command("pack {options}", piped_input: (good + bad + "\n" + good).bytes)
    expect packing.wait_for_exit(1m) == 2

    whole = packed(good, options)
    expect packing.stdout_bytes() == whole[..whole.size - other_runner.end_mark_bytes]
  })
}

test "whichever read fails, pack prints the samples that it has read" {
  // The blank lines keep the two samples from being read together.
  given = `{"at": 0, "job": "a"}` + "\n".repeat(10_000) + `{"at": 0, "job": "a", "exit": 0}` + "\n"
  with_tool(() => {
    write_file("samples", given)
    var outcomes = Set<(Int?, Int, Text)>()
    for failing in 0..12 {
      main_host().edit_disk(disk => disk.failing_calls = [failing])
      (exit_code, shown) = piped_to_view("pack samples", "")
      outcomes.add((exit_code, shown.exit_code, shown.stdout))
    }

    expect outcomes.keys() == [
      (2, 3, ""),
      (2, 3, "[1 a unfinished] no exit frame\n"),
      // Only the read that finds the end failed.
      (2, 3, "[1 a exit] 0\n"),
      (0, 0, "[1 a exit] 0\n"),
    ]
  })
}

test "a hung build's last line is shown while it hangs" {
  with_tool(() => {
    packing = start_command("pack")
    packing.type_text(`{"at": 0, "job": "a", "out": "waiting for lock\n"}` + "\n")
    wait(300ms)
    expect run_command("view", input: packing.stdout_bytes()).stdout.lines()
      == ["[1 a out] waiting for lock", "[1 a unfinished] no exit frame"]
    packing.close_input()
    expect packing.wait_for_exit(1s) == 0
  })
}

test "short gaps don't change a printed stream, and no gap changes a saved one" {
  is_saved = each(true, false)
  with_tool(() => {
    packing = start_command("pack --rate 1 --turn 1 {if is_saved { "-o saved" } else { "" }}")
    for line in build.lines() {
      wait(if is_saved { 1s } else { 200ms })
      packing.type_text("{line}\n")
    }

    packing.close_input()
    expect packing.wait_for_exit(1s) == 0
    expect packed(build, "--rate 1 --turn 1")
      == (read_file_bytes("saved") else packing.stdout_bytes())
  })
}

test "a bad sample after a pause is blamed on its own line" {
  with_tool(() => {
    packing = start_command("pack")
    packing.type_text(`{"at": 5, "job": "a"}` + "\n\n" + `{"at": 4, "jo`)
    wait(1s)
    packing.type_text(`b": "a"}` + "\n")
    expect packing.wait_for_exit(1s) == 2
    expect packing.stderr() == "jobmux: line 3: the time goes back from 5 to 4\n"
  })
}

test "Ctrl-C leaves pack's file alone, and nothing beside it" {
  with_tool(() => {
    write_file("saved", "old")
    before = files_in("")
    packing = start_command("pack -o saved")
    packing.type_text(hung)
    wait(1s)
    packing.signal(:int)
    expect packing.wait_for_exit(1s) == 130
    expect files_in("") == before
  })
}

test "a signal at any sample has pack print the whole ones with no end mark, or save nothing" (
  steps: List<Step>,
  turn: Small,
  seed: u64,
) {
  var rng = random.new(seed)
  whole = model.samples_for(steps)
  given = whole + each("", `{"at": 999999, "jo`)
  options = "--rate 1 --turn {turn}"
  with_tool(() => {
    stream = packed(whole, options)
    expect interrupted(edit rng, "pack {options}", given)
      == stream[..stream.size - other_runner.end_mark_bytes]

    write_file("old", "mine")
    before = files_in("")
    for file in ["old", "new"] {
      expect interrupted(edit rng, "pack {options} -o {file}", given).is_empty()
      expect files_in("") == before
    }
  })
}

// These tests run the real main on a simulated machine.
import server/scenarios {
  CommandResult, check_all_or_nothing, read_file, read_file_bytes, run_command, start_command,
  write_file,
}

const build: Str = embed "../examples/build.jsonl"

fn with_tool(scene: fn()) {
  scenarios.run(main, autostart: false, files: [("build.jsonl", build)], scene)
}

fn refused(message: Str) -> CommandResult {
  CommandResult { exit_code: 2, stderr: "jobmux: {message}\n" }
}

test "pack makes the same stream from a file or a pipe" with scenarios {
  with_tool(() => {
    expect run_command("pack build.jsonl -o saved") == CommandResult {}
    piped = start_command(each("pack", "pack -"))
    piped.type_text("\n" + build.replace("\n", "\r\n"))
    piped.close_input()
    expect piped.wait_for_exit(1m) == 0
    expect read_file_bytes("saved") == piped.stdout_bytes()
  })
}

test "pack names a bad line, and leaves the old stream alone" with scenarios {
  with_tool(() => {
    write_file("saved", "old")
    expect run_command(
      "pack -o saved",
      input: `{"at": 5, "job": "a"}` + "\n\n" + `{"at": 4, "job": "b"}`,
    ) == refused("line 3: the time goes back from 5 to 4")
    expect run_command("pack -o saved", input: `{"at": 5}`) == refused(`line 1: "job": is needed`)
    expect read_file("saved") == "old"
  })
}

test "pack refuses what it can't do" with scenarios {
  with_tool(() => {
    expect run_command("pack missing") == refused(`"missing": no such file or folder`)
    expect run_command("pack build.jsonl -o ./build.jsonl")
      == refused("--out would overwrite the samples")
    expect run_command("pack build.jsonl", has_terminal: true).exit_code == 2
    expect run_command("pack build.jsonl {each("--rate 0", "--turn 0", "--turn 65001")}").exit_code
      == 2
  })
}

test "whatever fails, pack saves all of a stream or none" with scenarios {
  with_tool(() => check_all_or_nothing("pack build.jsonl -o saved"))
}

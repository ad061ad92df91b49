// Helpers for the tests that run the real main on a simulated machine.
import random { Rng }
import server/scenarios {
  CommandResult, main_host, read_file_bytes, run_command, start_command, wait,
}
import unix { SignalKind }
import ../main

pub const build: Str = embed "../../examples/build.jsonl"

pub const hung = `{"at": 0, "job": "a", "out": "ok\ntest_net ... "}` + "\n"

// Small enough that jobs queue up, and that lines and characters are split between frames.
pub type Small = Int where 1 <= it <= 6

// The machine starts with no files.
pub fn with_bare_tool(scene: fn()) { scenarios.run(main.main, autostart: false, scene) }

pub fn with_tool(scene: fn()) {
  scenarios.run(main.main, autostart: false, files: [("build.jsonl", build)], scene)
}

pub fn refused(message: Str) -> CommandResult {
  CommandResult { exit_code: 2, stderr: "jobmux: {message}\n" }
}

pub fn printed(exit_code: Int, lines: [Str]) -> CommandResult {
  CommandResult { exit_code, stdout: lines.map(line => "{line}\n").join("") }
}

pub fn packed(samples_text: Str, options: Str = "") -> List<u8> {
  expect run_command("pack -o packed {options}", input: samples_text) == CommandResult {}
  read_file_bytes("packed") else panic("pack saved a stream")
}

pub fn files_in(folder: Str) -> Map<Text, List<u8>> {
  var found = Map<Text, List<u8>>()
  main_host().edit_disk(
    disk => for path, contents in disk.files { found[path.trim_prefix("{folder}/")] = contents }
  )

  found
}

const stops: List<SignalKind> = [:int, :term, :hup]

// Signals a command that has had `input`. The same signal may end the input, by killing its writer.
pub fn interrupted(edit rng: Rng, arguments: Str, input: [u8]) -> List<u8> {
  command = start_command(arguments)
  command.type_bytes(input)
  wait(if rng.chance(0.5) { 100ms } else { 1s })

  signal = stops[rng.below(stops.size)]
  command.signal(signal)
  if rng.chance(0.5) { command.close_input() }
  expect command.wait_for_exit(1s) == Int(signal.exit_code())
  command.stdout_bytes()
}

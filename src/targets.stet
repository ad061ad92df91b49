// Where `run` and `pack` may write a stream. A target of none is standard output.
import io
import ./exit_codes { Refusal }

pub fn check_target(source: Path?, target: Path?, input_name: Str) {
  if target is none and Terminal.is_terminal(:output) {
    fail Refusal { message: "a stream is binary, so pipe it to a command or give --out" }
  }

  if is_one_file(source else "/dev/stdin", target else "/dev/stdout") {
    writer = if target is none { "the stream" } else { "--out" }
    fail Refusal { message: "{writer} would overwrite {input_name}" }
  }
}

// A socket or a device doesn't count, since writing to it takes nothing from what's to be read.
fn is_one_file(from: Path, to: Path) -> Bool {
  io.stat(from)?.kind == :file and io.is_same_file(from, to)
}

pub fn is_printed(target: Path?) -> Bool {
  path = target else return true
  io.is_same_file(path, "/dev/stdout")
}

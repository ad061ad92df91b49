// The command line, and the exit codes.
import cli
import io
import system
import ./packer { Packer, Rate }
import ./samples { InvalidSample }
import ./turns { TurnBytes }

// Carries many jobs' output over one pipe.
type Command =
  | pack(samples: cli.FileOrDash?, PackOptions)  // pack timed samples into a stream

data PackOptions {
  out: cli.File?,          // save the stream here, and don't print it
  rate: Rate = 1000,       // bytes of output that the pipe carries in a millisecond
  turn: TurnBytes = 1024,  // bytes of output that a job may send in one turn
}

Command is cli.Cli

PackOptions is cli.Cli {
  out as "-o --out", rate as "--rate BYTES", turn as "--turn BYTES"
}

const exit_trouble: u8 = 2

data Refusal { message: Text }

fn main() -> u8 {
  command = cli.read<Command>("jobmux") catch e { return cli.report(e) }
  run(command) catch e {
    match e {
      Refusal(refusal) => report(exit_trouble, refusal.message)
      io.Error(error) => report(exit_trouble, "{error}")
    }
  }
}

fn report(exit_code: u8, message: Str) -> u8 {
  io.report(exit_code, "jobmux: {system.unquoted_line(message)}")
}

fn run(command: Command) -> u8 {
  match command {
    :pack(file, options) => pack(file?.path(), options)
  }
}

fn pack(source: Path?, options: PackOptions) -> u8 {
  target = options.out?.path()
  if target is none and Terminal.is_terminal(:output) {
    fail Refusal { message: "a stream is binary, so pipe it to a command or give --out" }
  }

  if source is some(from) and target is some(to) and io.is_same_file(from, to) {
    fail Refusal { message: "--out would overwrite the samples" }
  }

  var input = io.reader_or_stdin(source)
  io.save_or_print(target, write => write_stream(edit input, options, write))
  0
}

fn write_stream(edit input: io.Reader, options: PackOptions, write: fn([u8]) fails io.Error) {
  var stream = List<u8>(), line_number = 0
  var packing = Packer.start(options.rate, options.turn, edit stream)
  while input.read_line() is some(line) {
    line_number += 1
    if line.trim().is_empty() { continue }
    packing.add(samples.parse(line), edit stream) catch InvalidSample { reason } {
      fail Refusal { message: "line {line_number}: {reason}" }
    }

    write(stream)
    stream.clear()
  }

  packing.finish(edit stream)
  write(stream)
}

// `jobmux pack` turns timed samples into a stream.
import cli
import file_changes
import io
import tasks
import ../exit_codes { Refusal }
import ../input_lines { next_line, stopped }
import ../packer { Packer }
import ../player { Player, Rate }
import ../samples { InvalidSample }
import ../signals { is_signaled }
import ../targets { check_target, is_printed }
import ../turns { TurnBytes }

pub data Options {
  out: cli.File?,          // save the stream here, and don't print it
  rate: Rate = 1000,       // bytes of output that the pipe carries in a millisecond
  turn: TurnBytes = 1024,  // bytes of output that a job may send in one turn
}

pub Options is cli.Cli {
  out as "-o --out", rate as "--rate BYTES", turn as "--turn BYTES"
}

// After this long without a whole sample, a live build's waiting output is sent.
const pause = 250ms

pub fn execute(source: Path?, options: Options) -> u8 {
  target = options.out?.path()
  check_target(source, target, "the samples")
  var input = io.reader_or_stdin(source)

  // A Reader has no size for a file that a script has begun to read, or opened with `<>`.
  is_piped = input.size() is none and io.stat(source else "/dev/stdin")?.kind != :file
  if target is some(path) and io.stat(path)?.kind == :pipe {
    // Someone may be following the build, and `save_or_print` would hold back up to 64 KB.
    pipe = file_changes.create(path)
    pack_samples(edit input, options, is_piped, true, bytes => {
      if not bytes.is_empty() { pipe.add(bytes) }
    })
  } else {
    is_sent = is_printed(target)
    io.save_or_print(target, write => pack_samples(edit input, options, is_piped, is_sent, write))
  }

  0
}

// `is_piped` is about the samples, and `is_sent` says that the stream is printed or goes to a pipe.
// Unless both are so, the same samples always make the same bytes.
fn pack_samples(
  edit input: io.Reader,
  options: Options,
  is_piped: Bool,
  is_sent: Bool,
  write: fn([u8]) fails io.Error,
) {
  // There's no end mark unless all of the samples were read, and no signal was noticed after that.
  claim before is_signaled() { add_samples returned _ }
  claim before Packer.finish(_, _) { is_signaled returned false }

  var stream = List<u8>()
  var playing = Player.start(options.rate, options.turn, edit stream)
  add_samples(edit input, edit playing, edit stream, is_piped and is_sent, write) catch trouble {
    // A save is abandoned, and a long backlog could use up the time for removing its hidden file.
    if not is_sent and tasks.is_canceled() { fail trouble }

    // If the runner has died, what's still waiting is likely to say why.
    playing.send_rest(edit stream)
    write(stream)
    fail trouble
  }

  playing.send_rest(edit stream)
  write(replace(edit stream, []))

  // Ctrl-C kills the runner too, so the samples may have ended because of a signal.
  if is_signaled() { fail stopped(input) }
  playing.finish(edit stream)
  write(stream)
}

// `stream` holds the bytes that haven't been given to `write` yet.
fn add_samples(
  edit input: io.Reader,
  edit playing: Player,
  edit stream: List<u8>,
  is_live: Bool,
  write: fn([u8]) fails io.Error,
) {
  proved require playing.packer.is_running()
  claim playing.packer.is_running()

  var line_number: Size = 0
  loop {
    next = if is_live and not holds_sample(input) {
      tasks.limit_waits(pause, () => next_line(edit input, edit line_number)) catch error {
        // These mean that the time ran out, during a read or between two. After a signal, the
        // next read fails too.
        if error.reason is not :busy | :canceled { fail error }
        playing.send_rest(edit stream)
        write(replace(edit stream, []))
        next_line(edit input, edit line_number)
      }
    } else {
      next_line(edit input, edit line_number)
    }

    line = next else return
    playing.add(samples.parse(line), edit stream) catch InvalidSample { reason } {
      fail Refusal { message: "line {line_number}: {reason}" }
    }

    write(replace(edit stream, []))
  }
}

// The next sample has been read already, so there's no need to pay for a timer.
fn holds_sample(input: io.Reader) -> Bool { input.buffered().trim_start().has('\n') }

// `jobmux run` runs a list of commands, and writes their stream as they go.
import cli
import exec
import io
import tasks
import ../exit_codes { Refusal, exit_failed, exit_unread }
import ../input_lines { next_line, stopped }
import ../job_list { Entry, InvalidEntry }
import ../log_file { LogFile }
import ../packer { Packer }
import ../runner { Positive, Retries }
import ../signals { is_signaled }
import ../targets { check_target, is_printed }
import ../turns { TurnBytes }

pub data Options {
  out: cli.File?,          // write the stream here, and don't print it
  jobs: Positive = 4,      // how many commands may run at once
  timeout: Positive?,      // stop a job after this many seconds
  retries: Retries = 0,    // how many more times to try a job that fails
  turn: TurnBytes = 1024,  // bytes of output that a job may send in one turn
}

pub Options is cli.Cli {
  out as "-o --out",
  jobs as "--jobs N",
  timeout as "--timeout SECONDS",
  retries as "--retries N",
  turn as "--turn BYTES"
}

pub fn execute(source: Path?, options: Options) -> u8 {
  claim if succeeds and result == 0 { run_list returned true }

  // Nothing starts, and no file is touched, until the whole list has been read.
  claim before with_target(_, _) { read_list returned _ }
  claim before run_list(_, _, _) { read_list returned _ }

  target = options.out?.path()
  check_target(source, target, "the list")
  entries = read_list(source)
  var succeeded = false
  with_target(target, write => succeeded = run_list(entries, options, write)) catch error {
    // This write was no print, so main can't tell that it came after `| head`.
    if target is none and error is io.Error { reason: :closed, .. } { return exit_unread }
    fail error
  }

  if succeeded { 0 } else { exit_failed }
}

// Returns whether every command succeeded, and the stream is whole.
fn run_list(entries: [Entry], options: Options, write: fn([u8]) fails io.Error) -> Bool {
  // There's no end mark unless all output was written, and no signal was noticed after that.
  claim before is_signaled() { runner.run returned _ }
  claim before Packer.finish(_, _) { is_signaled returned false }
  claim if succeeds and result { runner.run returned true and Packer.finish called }

  var stream = List<u8>()
  var packing = Packer.start(options.turn, edit stream)
  tasks.uncanceled(forever, () => write(replace(edit stream, [])))
  timeout = if options.timeout is some(seconds) { Duration.from_seconds(seconds) } else { forever }
  settings = runner.Settings { jobs: options.jobs, timeout, retries: options.retries }
  succeeded = runner.run(entries, settings, edit packing, write)
  if is_signaled() { return false }
  packing.finish(edit stream)
  write(stream)
  succeeded
}

fn read_list(source: Path?) -> List<Entry> {
  var input = io.reader_or_stdin(source)
  var entries = List<Entry>(), line_number: Size = 0
  while next_line(edit input, edit line_number) is some(line) {
    parsed = job_list.parse(line) catch InvalidEntry { reason } {
      fail Refusal { message: "line {line_number}: {reason}" }
    }

    if parsed is some(entry) { entries.push(entry) }
  }

  // Ctrl-C kills the list's writer too, so the list may have ended because of a signal.
  if is_signaled() { fail stopped(input) }
  entries
}

// Opens the target, and gives `fill` a way to write to it. That holds nothing back, and what was
// written is kept if `fill` fails. A slow reader blocks no other task.
fn with_target<E>(target: Path?, fill: fn(fn([u8]) fails io.Error) fails E | io.Error) {
  claim never uses files except [
    fill,
    files.read,
    exec.output_to,
    LogFile.create,
    LogFile.add,
    LogFile.finish,
    log_file.hold_printed_file,
  ]

  if target is some(path) and not is_printed(path) {
    if io.stat(path) is some(found) and found.kind != :file { return exec.output_to(path, fill) }
    var log = LogFile.create(path)
    fill(bytes => log.add(bytes))
    log.finish()
  } else {
    _held = log_file.hold_printed_file()
    fill(bytes => io.write_stdout(bytes))
  }
}

// The command line, and the exit codes.
import cli
import exec
import file_changes
import io
import system
import tasks
import ./counts
import ./damage { Damage }
import ./events { Event }
import ./job_list { Entry, InvalidEntry }
import ./log_file { InUse, LogFile }
import ./packer { Packer, Rate }
import ./receiver { Receiver }
import ./roster { Roster }
import ./runner { Positive, Retries }
import ./samples { InvalidSample }
import ./screen { Style }
import ./signals { is_signaled, should_stop }
import ./turns { TurnBytes }
import ./unpacker { Unpacker }
import ./view { View }

// Carries many jobs' output over one pipe.
type Command =
  | run(list: cli.FileOrDash?, RunOptions)  // run a list of commands, and write their stream
  | pack(samples: cli.FileOrDash?, PackOptions)  // pack timed samples into a stream
  | unpack(stream: cli.FileOrDash?, UnpackOptions)  // write a file for each channel
  | view(stream: cli.FileOrDash?, Style)  // show a stream as whole, labeled lines

data RunOptions {
  out: cli.File?,          // write the stream here, and don't print it
  jobs: Positive = 4,      // how many commands may run at once
  timeout: Positive?,      // stop a job after this many seconds
  retries: Retries = 0,    // how many more times to try a job that fails
  turn: TurnBytes = 1024,  // bytes of output that a job may send in one turn
}

data PackOptions {
  out: cli.File?,          // save the stream here, and don't print it
  rate: Rate = 1000,       // bytes of output that the pipe carries in a millisecond
  turn: TurnBytes = 1024,  // bytes of output that a job may send in one turn
}

data UnpackOptions {
  into: cli.File,  // a new or empty folder
}

Command is cli.Cli
UnpackOptions is cli.Cli { into as "--into FOLDER" }

RunOptions is cli.Cli {
  out as "-o --out",
  jobs as "--jobs N",
  timeout as "--timeout SECONDS",
  retries as "--retries N",
  turn as "--turn BYTES"
}

PackOptions is cli.Cli {
  out as "-o --out", rate as "--rate BYTES", turn as "--turn BYTES"
}

const exit_unfinished: u8 = 1
const exit_trouble: u8 = 2
const exit_damaged: u8 = 3
const exit_failed: u8 = 4
const exit_unread: u8 = 141  // As a shell reports SIGPIPE.

// After this long without a whole sample, a live build's waiting output is sent.
const pause = 250ms

data Refusal { message: Text }

fn main() -> u8 {
  // No stream, sample or option can make it panic.
  claim never panics except [counts.too_many]

  command = cli.read<Command>("jobmux") catch e { return cli.report(e) }
  (exit_code, received) = if command is :run(_, _) {
    signals.until_any(() => run_and_report(command))
      else return report(exit_trouble, "signals can't be caught")
  } else {
    signals.until_usual(() => run_and_report(command))
  }

  if received is some(signal) {
    Signals.exit_with_signal(signal)
  } else if exit_code == exit_unread {
    Signals.exit_with_signal(:pipe)
  }

  exit_code
}

fn run_and_report(command: Command) -> u8 {
  run(command) catch e {
    // While signals are caught, `| head` doesn't end the program by itself.
    if Stdout.flush() is :failed(:closed) { return exit_unread }
    match e {
      Refusal(refusal) => report(exit_trouble, refusal.message)
      InUse(used) => report(exit_trouble, "\"{used.name}\": another run is writing it")
      InvalidSample(invalid) => report(exit_trouble, invalid.reason)
      io.Error(error) => report(exit_trouble, "{error}")
    }
  }
}

fn report(exit_code: u8, message: Str) -> u8 {
  io.report(exit_code, "jobmux: {system.unquoted_line(message)}")
}

fn run(command: Command) -> u8 {
  match command {
    :run(file, options) => run_jobs(file?.path(), options)
    :pack(file, options) => pack(file?.path(), options)
    :unpack(file, options) => unpack(file?.path(), options.into.path())
    :view(file, style) => show(file?.path(), style)
  }
}

fn run_jobs(source: Path?, options: RunOptions) -> u8 {
  claim if succeeds and result == 0 { write_build returned true }

  // Nothing starts, and no file is touched, until the whole list has been read.
  claim before write_live(_, _) { read_list returned _ }
  claim before write_build(_, _, _) { read_list returned _ }

  target = options.out?.path()
  check_target(source, target, "the list")
  entries = read_list(source)
  var succeeded = false
  write_live(target, write => succeeded = write_build(entries, options, write)) catch error {
    // This write was no print, so `run_and_report` can't tell that it came after `| head`.
    if target is none and error is io.Error { reason: :closed, .. } { return exit_unread }
    fail error
  }

  if succeeded { 0 } else { exit_failed }
}

// Returns whether every command succeeded, and the stream is whole.
fn write_build(entries: [Entry], options: RunOptions, write: fn([u8]) fails io.Error) -> Bool {
  // There's no end mark unless all output was written, and no signal was noticed after that.
  claim before is_signaled() { runner.run returned _ }
  claim before Packer.finish(_, _) { is_signaled returned false }
  claim if succeeds and result { runner.run returned true and Packer.finish called }

  var stream = List<u8>()

  // The reader sets the pace, so the rate isn't used.
  var packing = Packer.start(Int.max_value(), options.turn, edit stream)
  tasks.uncanceled(forever, () => write(replace(edit stream, [])))
  timeout = if options.timeout is some(seconds) { Duration.from_seconds(seconds) } else { forever }
  settings = runner.Settings { jobs: options.jobs, timeout, retries: options.retries }
  succeeded = runner.run(entries, settings, edit packing, write)
  if is_signaled() { return false }
  packing.finish(edit stream)
  write(stream)
  succeeded
}

fn read_list(source: Path?) -> List<Entry> {
  var input = io.reader_or_stdin(source)
  var entries = List<Entry>(), line_number: Size = 0
  while next_line(edit input, edit line_number) is some(line) {
    parsed = job_list.parse(line) catch InvalidEntry { reason } {
      fail Refusal { message: "line {line_number}: {reason}" }
    }

    if parsed is some(entry) { entries.push(entry) }
  }

  // Ctrl-C kills the list's writer too, so the list may have ended because of a signal.
  if is_signaled() { fail stopped(input) }
  entries
}

// Holds nothing back, and keeps what was written if `fill` fails. A slow reader blocks no other
// task.
fn write_live<E>(target: Path?, fill: fn(fn([u8]) fails io.Error) fails E | io.Error) {
  claim never uses files except [
    fill,
    files.read,
    exec.output_to,
    LogFile.create,
    LogFile.add,
    LogFile.finish,
    log_file.hold_printed_file,
  ]

  if target is some(path) and not is_printed(path) {
    if io.stat(path) is some(found) and found.kind != :file { return exec.output_to(path, fill) }
    var log = LogFile.create(path)
    fill(bytes => log.add(bytes))
    log.finish()
  } else {
    _held = log_file.hold_printed_file()
    fill(bytes => io.write_stdout(bytes))
  }
}

fn pack(source: Path?, options: PackOptions) -> u8 {
  target = options.out?.path()
  check_target(source, target, "the samples")
  var input = io.reader_or_stdin(source)

  // A Reader has no size for a file that a script has begun to read, or opened with `<>`.
  is_piped = input.size() is none and io.stat(source else "/dev/stdin")?.kind != :file
  if target is some(path) and io.stat(path)?.kind == :pipe {
    // Someone may be following the build, and `save_or_print` would hold back up to 64 KB.
    pipe = file_changes.create(path)
    write_stream(edit input, options, is_piped, true, bytes => {
      if not bytes.is_empty() { pipe.add(bytes) }
    })
  } else {
    is_sent = is_printed(target)
    io.save_or_print(target, write => write_stream(edit input, options, is_piped, is_sent, write))
  }

  0
}

fn check_target(source: Path?, target: Path?, input_name: Str) {
  if target is none and Terminal.is_terminal(:output) {
    fail Refusal { message: "a stream is binary, so pipe it to a command or give --out" }
  }

  if is_one_file(source else "/dev/stdin", target else "/dev/stdout") {
    writer = if target is none { "the stream" } else { "--out" }
    fail Refusal { message: "{writer} would overwrite {input_name}" }
  }
}

// A socket or a device doesn't count, since writing to it takes nothing from what's to be read.
fn is_one_file(from: Path, to: Path) -> Bool {
  io.stat(from)?.kind == :file and io.is_same_file(from, to)
}

fn is_printed(target: Path?) -> Bool {
  path = target else return true
  io.is_same_file(path, "/dev/stdout")
}

// `is_piped` is about the samples, and `is_sent` says that the stream is printed or goes to a pipe.
// Unless both are so, the same samples always make the same bytes.
fn write_stream(
  edit input: io.Reader,
  options: PackOptions,
  is_piped: Bool,
  is_sent: Bool,
  write: fn([u8]) fails io.Error,
) {
  // There's no end mark unless all of the samples were read, and no signal was noticed after that.
  claim before is_signaled() { add_samples returned _ }
  claim before Packer.finish(_, _) { is_signaled returned false }

  var stream = List<u8>()
  var packing = Packer.start(options.rate, options.turn, edit stream)
  add_samples(edit input, edit packing, edit stream, is_piped and is_sent, write) catch trouble {
    // A save is abandoned, and a long backlog could use up the time for removing its hidden file.
    if not is_sent and tasks.is_canceled() { fail trouble }

    // If the runner has died, what's still waiting is likely to say why.
    packing.send_rest(edit stream)
    write(stream)
    fail trouble
  }

  packing.send_rest(edit stream)
  write(replace(edit stream, []))

  // Ctrl-C kills the runner too, so the samples may have ended because of a signal.
  if is_signaled() { fail stopped(input) }
  packing.finish(edit stream)
  write(stream)
}

// `stream` holds the bytes that haven't been given to `write` yet.
fn add_samples(
  edit input: io.Reader,
  edit packing: Packer,
  edit stream: List<u8>,
  is_live: Bool,
  write: fn([u8]) fails io.Error,
) {
  proved require packing.is_running()
  claim packing.is_running()

  var line_number: Size = 0
  loop {
    next = if is_live and not holds_sample(input) {
      tasks.limit_waits(pause, () => next_line(edit input, edit line_number)) catch error {
        // These mean that the time ran out, during a read or between two. After a signal, the
        // next read fails too.
        if error.reason is not :busy | :canceled { fail error }
        packing.send_rest(edit stream)
        write(replace(edit stream, []))
        next_line(edit input, edit line_number)
      }
    } else {
      next_line(edit input, edit line_number)
    }

    line = next else return
    packing.add(samples.parse(line), edit stream) catch InvalidSample { reason } {
      fail Refusal { message: "line {line_number}: {reason}" }
    }

    write(replace(edit stream, []))
  }
}

fn stopped(input: io.Reader) -> io.Error { io.Error { path: input.name, reason: :canceled } }

// The next sample has been read already, so there's no need to pay for a timer.
fn holds_sample(input: io.Reader) -> Bool { input.buffered().trim_start().has('\n') }

// Returns the next line that isn't blank. If it fails, a line that has partly arrived is still
// unread.
fn next_line(edit input: io.Reader, edit line_number: Size) -> List<u8>? {
  loop {
    if not input.buffered().has('\n') and should_stop() { fail stopped(input) }
    line = try input.read_line()
    line_number = counts.plus(line_number, 1)
    if not line.trim().is_empty() { return line }
  }
}

fn unpack(source: Path?, folder: Path) -> u8 {
  claim never uses files except [files.read, Unpacker.open, Unpacker.write]
  claim if succeeds {
    any conclude(_, _) returned code { code == result }
  }

  // However the stream ends, every event that was received has been written.
  claim before conclude(_, done) {
    any Unpacker.write(_, _, jobs) returned _ { jobs.events == done.events() }
  }

  var input = io.reader_or_stdin(source), receiving = Receiver.new()
  var unpacking = Unpacker.open(folder)
  loop {
    var received = List<Event>()
    progress = receive(edit input, edit receiving, edit received)

    // After a signal, these writes would otherwise be refused.
    tasks.uncanceled(forever, () => unpacking.write(received, receiving.roster))
    ending = progress else continue
    io.with_stdout(print => print(view.summary(receiving.roster)))
    return conclude(ending, receiving)
  }
}

fn show(source: Path?, style: Style) -> u8 {
  claim if succeeds {
    any conclude(_, _) returned code { code == result }
  }

  var input = io.reader_or_stdin(source)
  var receiving = Receiver.new()
  var ending = Ending.damaged(:cut_short)
  io.with_stdout(print => (ending, receiving) = print_view(edit input, style, print))
  conclude(ending, receiving)
}

fn print_view(
  edit input: io.Reader,
  style: Style,
  print: fn([u8]) fails io.Error,
) -> (Ending, Receiver) {
  claim never panics except [counts.too_many]
  claim if succeeds { is_true_of(result.0, result.1) }

  // However the stream ends, the view is finished, with every event that was received.
  claim if succeeds {
    any View.finish(_, jobs, _) returned _ { jobs.events == result.1.events() }
  }

  var receiving = Receiver.new(), viewing = View.new(style)
  loop {
    invariant viewing.is_up_to_date() and viewing.arrived == receiving.events()

    var received = List<Event>()
    progress = receive(edit input, edit receiving, edit received)
    for at, event in received {
      invariant viewing.is_up_to_date() and viewing.arrived + received[at..] == receiving.events()

      viewing.add(event, receiving.roster, print)
    }

    ending = progress else continue
    viewing.finish(receiving.roster, print)
    return (ending, receiving)
  }
}

// How reading a stream ended. It's no failure, since what came before still has to be shown.
type Ending = whole | damaged(Damage) | unreadable(io.Error) | interrupted

spec fn is_true_of(ending: Ending, receiving: Receiver) -> Bool {
  ending is not :whole or receiving.is_whole()
}

// Reads whatever has arrived, so that a running build can be followed. Returns none if there may be
// more.
fn receive(edit input: io.Reader, edit receiving: Receiver, edit received: List<Event>) -> Ending? {
  proved require receiving.is_sound() and received.is_empty()
  claim never panics except [counts.too_many]
  claim receiving.events() == (old receiving).events() + received
  claim if result is some(ending) { is_true_of(ending, receiving) } else { receiving.is_sound() }

  // The receiver is fed just what was read.
  claim io.Reader.next.calls.size == 1
  claim every io.Reader.next(_) returned bytes {
    receiving.reader.given == (old receiving).reader.given + (bytes else [])
  }

  // A stream isn't said to be interrupted unless it was.
  claim if result is some(:interrupted) {
    should_stop returned true or not io.Reader.next returned _
  }

  // A stream isn't whole until the input has ended.
  claim if result is some(:whole) { io.Reader.next returned none }

  // Nor is it called damaged without cause.
  claim if result is some(:damaged(_)) {
    receiving.reader.is_at_damage()
      or receiving.is_at_bad_frame()
      or (io.Reader.next returned none and not receiving.is_whole())
  }

  next = input.next() catch error {
    return if error.reason is :canceled { :interrupted } else { :unreadable(error) }
  }

  chunk = next else {
    receiving.finish() catch found { return :damaged(found) }
    return :whole
  }

  receiving.feed(chunk, edit received) catch found { return :damaged(found) }
  if should_stop() { :interrupted } else { none }
}

// Reports what went wrong with the stream, if anything, and returns the exit code.
fn conclude(ending: Ending, receiving: Receiver) -> u8 {
  proved require is_true_of(ending, receiving)

  // A stream that was cut short or damaged never passes for a whole one.
  claim if result <= 1 { receiving.is_whole() }
  claim (result <= 1) == (ending is :whole)
  claim (result == 0)
    == (ending is :whole and every _, job in receiving.roster.jobs { job.exit_code is not none })

  match ending {
    :whole => if receiving.roster.unfinished().is_empty() { 0 } else { exit_unfinished }
    :damaged(found) => report(exit_damaged, "at byte {receiving.position()}: {found.message}")
    :unreadable(error) => report(exit_trouble, "{error}")
    :interrupted =>
      report(exit_damaged, "at byte {receiving.position()}: {Damage.cut_short.message}")
  }
}

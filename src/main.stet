// The command line, and the exit codes.
import cli
import io
import tasks
import ./commands/pack
import ./commands/run
import ./counts
import ./damage { Damage }
import ./events { Event }
import ./exit_codes { Refusal, exit_damaged, exit_trouble, exit_unfinished, exit_unread, report }
import ./log_file { InUse }
import ./receiver { Receiver }
import ./samples { InvalidSample }
import ./screen { Style }
import ./signals { should_stop }
import ./unpacker { Unpacker }
import ./view { View }

// Carries many jobs' output over one pipe.
type Command =
  | run(list: cli.FileOrDash?, run.Options)  // run a list of commands, and write their stream
  | pack(samples: cli.FileOrDash?, pack.Options)  // pack timed samples into a stream
  | unpack(stream: cli.FileOrDash?, UnpackOptions)  // write a file for each channel
  | view(stream: cli.FileOrDash?, Style)  // show a stream as whole, labeled lines

data UnpackOptions {
  into: cli.File,  // a new or empty folder
}

Command is cli.Cli
UnpackOptions is cli.Cli { into as "--into FOLDER" }

fn main() -> u8 {
  // No stream, sample or option can make it panic.
  claim never panics except [counts.too_many]

  command = cli.read<Command>("jobmux") catch e { return cli.report(e) }
  (exit_code, received) = if command is :run(_, _) {
    signals.until_any(() => execute_and_report(command))
      else return report(exit_trouble, "signals can't be caught")
  } else {
    signals.until_usual(() => execute_and_report(command))
  }

  if received is some(signal) {
    Signals.exit_with_signal(signal)
  } else if exit_code == exit_unread {
    Signals.exit_with_signal(:pipe)
  }

  exit_code
}

fn execute_and_report(command: Command) -> u8 {
  execute(command) catch e {
    // While signals are caught, `| head` doesn't end the program by itself.
    if Stdout.flush() is :failed(:closed) { return exit_unread }
    match e {
      Refusal(refusal) => report(exit_trouble, refusal.message)
      InUse(used) => report(exit_trouble, "\"{used.name}\": another run is writing it")
      InvalidSample(invalid) => report(exit_trouble, invalid.reason)
      io.Error(error) => report(exit_trouble, "{error}")
    }
  }
}

fn execute(command: Command) -> u8 {
  match command {
    :run(file, options) => run.execute(file?.path(), options)
    :pack(file, options) => pack.execute(file?.path(), options)
    :unpack(file, options) => unpack(file?.path(), options.into.path())
    :view(file, style) => show(file?.path(), style)
  }
}

fn unpack(source: Path?, folder: Path) -> u8 {
  claim never uses files except [files.read, Unpacker.open, Unpacker.write]
  claim if succeeds {
    any conclude(_, _) returned code { code == result }
  }

  // However the stream ends, every event that was received has been written.
  claim before conclude(_, done) {
    any Unpacker.write(_, _, jobs) returned _ { jobs.events == done.events() }
  }

  var input = io.reader_or_stdin(source), receiving = Receiver.new()
  var unpacking = Unpacker.open(folder)
  loop {
    var received = List<Event>()
    progress = receive(edit input, edit receiving, edit received)

    // After a signal, these writes would otherwise be refused.
    tasks.uncanceled(forever, () => unpacking.write(received, receiving.roster))
    ending = progress else continue
    io.with_stdout(print => print(view.summary(receiving.roster)))
    return conclude(ending, receiving)
  }
}

fn show(source: Path?, style: Style) -> u8 {
  claim if succeeds {
    any conclude(_, _) returned code { code == result }
  }

  var input = io.reader_or_stdin(source)
  var receiving = Receiver.new()
  var ending = Ending.damaged(:cut_short)
  io.with_stdout(print => (ending, receiving) = print_view(edit input, style, print))
  conclude(ending, receiving)
}

fn print_view(
  edit input: io.Reader,
  style: Style,
  print: fn([u8]) fails io.Error,
) -> (Ending, Receiver) {
  claim never panics except [counts.too_many]
  claim if succeeds { is_true_of(result.0, result.1) }

  // However the stream ends, the view is finished, with every event that was received.
  claim if succeeds {
    any View.finish(_, jobs, _) returned _ { jobs.events == result.1.events() }
  }

  var receiving = Receiver.new(), viewing = View.new(style)
  loop {
    invariant viewing.is_up_to_date() and viewing.arrived == receiving.events()

    var received = List<Event>()
    progress = receive(edit input, edit receiving, edit received)
    for at, event in received {
      invariant viewing.is_up_to_date() and viewing.arrived + received[at..] == receiving.events()

      viewing.add(event, receiving.roster, print)
    }

    ending = progress else continue
    viewing.finish(receiving.roster, print)
    return (ending, receiving)
  }
}

// How reading a stream ended. It's no failure, since what came before still has to be shown.
type Ending = whole | damaged(Damage) | unreadable(io.Error) | interrupted

spec fn is_true_of(ending: Ending, receiving: Receiver) -> Bool {
  ending is not :whole or receiving.is_whole()
}

// Reads whatever has arrived, so that a running build can be followed. Returns none if there may be
// more.
fn receive(edit input: io.Reader, edit receiving: Receiver, edit received: List<Event>) -> Ending? {
  proved require receiving.is_sound() and received.is_empty()
  claim never panics except [counts.too_many]
  claim receiving.events() == (old receiving).events() + received
  claim if result is some(ending) { is_true_of(ending, receiving) } else { receiving.is_sound() }

  // The receiver is fed just what was read.
  claim io.Reader.next.calls.size == 1
  claim every io.Reader.next(_) returned bytes {
    receiving.reader.given == (old receiving).reader.given + (bytes else [])
  }

  // A stream isn't said to be interrupted unless it was.
  claim if result is some(:interrupted) {
    should_stop returned true or not io.Reader.next returned _
  }

  // A stream isn't whole until the input has ended.
  claim if result is some(:whole) { io.Reader.next returned none }

  // Nor is it called damaged without cause.
  claim if result is some(:damaged(_)) {
    receiving.reader.is_at_damage()
      or receiving.is_at_bad_frame()
      or (io.Reader.next returned none and not receiving.is_whole())
  }

  next = input.next() catch error {
    return if error.reason is :canceled { :interrupted } else { :unreadable(error) }
  }

  chunk = next else {
    receiving.finish() catch found { return :damaged(found) }
    return :whole
  }

  receiving.feed(chunk, edit received) catch found { return :damaged(found) }
  if should_stop() { :interrupted } else { none }
}

// Reports what went wrong with the stream, if anything, and returns the exit code.
fn conclude(ending: Ending, receiving: Receiver) -> u8 {
  proved require is_true_of(ending, receiving)

  // A stream that was cut short or damaged never passes for a whole one.
  claim if result <= 1 { receiving.is_whole() }
  claim (result <= 1) == (ending is :whole)
  claim (result == 0)
    == (ending is :whole and every _, job in receiving.roster.jobs { job.exit_code is not none })

  match ending {
    :whole => if receiving.roster.unfinished().is_empty() { 0 } else { exit_unfinished }
    :damaged(found) => report(exit_damaged, "at byte {receiving.position()}: {found.message}")
    :unreadable(error) => report(exit_trouble, "{error}")
    :interrupted =>
      report(exit_damaged, "at byte {receiving.position()}: {Damage.cut_short.message}")
  }
}

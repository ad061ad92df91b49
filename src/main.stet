// Reads the command line, hands over to one of commands/, and reports a failure or a signal.
import cli
import io
import ./commands/pack
import ./commands/run
import ./commands/unpack
import ./commands/view
import ./counts
import ./exit_codes { Refusal, exit_trouble, exit_unread, report }
import ./log_file { InUse }
import ./recorder { OutOfOrder }
import ./screen { Style }
import ./signals

// Carries many jobs' output over one pipe.
type Command =
  | run(list: cli.FileOrDash?, run.Options)  // run a list of commands, and write their stream
  | pack(samples: cli.FileOrDash?, pack.Options)  // pack timed samples into a stream
  | unpack(stream: cli.FileOrDash?, unpack.Options)  // write a file for each channel
  | view(stream: cli.FileOrDash?, Style)  // show a stream as whole, labeled lines

Command is cli.Cli

fn main() -> u8 {
  // No stream, sample or option can make it panic.
  claim never panics except [counts.too_many]

  command = cli.read<Command>("jobmux") catch e { return cli.report(e) }
  (exit_code, received) = if command is :run(_, _) {
    signals.until_any(() => execute_and_report(command))
      else return report(exit_trouble, "signals can't be caught")
  } else {
    signals.until_usual(() => execute_and_report(command))
  }

  if received is some(signal) {
    Signals.exit_with_signal(signal)
  } else if exit_code == exit_unread {
    Signals.exit_with_signal(:pipe)
  }

  exit_code
}

fn execute_and_report(command: Command) -> u8 {
  execute(command) catch e {
    // While signals are caught, `| head` doesn't end the program by itself.
    if Stdout.flush() is :failed(:closed) { return exit_unread }
    match e {
      Refusal(refusal) => report(exit_trouble, refusal.message)
      InUse(used) => report(exit_trouble, "\"{used.name}\": another run is writing it")
      OutOfOrder(refused) => report(exit_trouble, refused.reason)
      io.Error(error) => report(exit_trouble, "{error}")
    }
  }
}

fn execute(command: Command) -> u8 {
  match command {
    :run(file, options) => run.execute(file?.path(), options)
    :pack(file, options) => pack.execute(file?.path(), options)
    :unpack(file, options) => unpack.execute(file?.path(), options)
    :view(file, style) => view.execute(file?.path(), style)
  }
}

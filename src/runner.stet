// Runs a list of commands, each in a task of its own, while one more task writes their stream.
import io
import semaphore { Semaphore }
import tasks
import ./job_list { Entry }
import ./outbox { Backlog, Outbox }
import ./packer { Packer }
import ./shell { Shell }
import ./turns { TurnBytes }

pub type Positive = Int where it >= 1

pub data Settings { jobs: Positive, turn: TurnBytes }

// Jobs start one at a time, in the order in which they asked to.
shared port Starting = Semaphore

// Returns whether every command succeeded.
pub fn run(entries: [Entry], settings: Settings, write: fn([u8]) fails io.Error) -> Bool {
  var stream = List<u8>()
  var packing = Packer.start(Int.max_value(), settings.turn, edit stream)
  write(replace(edit stream, []))

  (_, succeeded) = with Outbox = Backlog.new(), Starting = Semaphore.new(1) {
    tasks.all(() => outbox.send(edit packing, write), () => run_all(entries, settings))
  }

  packing.finish(edit stream)
  write(stream)
  succeeded
}

fn run_all(entries: [Entry], settings: Settings) -> Bool {
  outcomes = tasks.map(entries, max_tasks: settings.jobs, entry => try_once(entry))
  Outbox.close()
  outcomes.all(outcome => outcome is :succeeded)
}

type Outcome = succeeded | failed | not_started

fn try_once(entry: Entry) -> Outcome {
  started = semaphore.with_permit(Starting, () => start(entry)) catch _ { return :not_started }
  job = Outbox.open(entry.name)
  code = match take started {
    some(running) => running.finish(job)
    none => none
  }

  Outbox.add(job, if code is some(number) { :exited(number) } else { :lost })
  if code == 0 { :succeeded } else { :failed }
}

// Returns none if the command can't be started.
fn start(entry: Entry) -> Shell? {
  Shell.start(entry.command) catch reason {
    io.print_error("jobmux: {entry.name} couldn't start: {reason}")
    return none
  }
}

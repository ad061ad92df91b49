// Runs a list of commands, each in a task of its own, while one more task writes their stream.
// scheduler.stet says when each may start, and shell.stet follows it to its end.
import io
import semaphore { Semaphore }
import tasks
import ./groups { Looking }
import ./job_list { Entry }
import ./outbox { Backlog, Outbox }
import ./packer { Packer }
import ./scheduler { Attempt, Schedule, Scheduler, Starting }
import ./shell { Shell }

pub type Positive = Int where it >= 1
pub type Retries = Int where it >= 0

pub data Settings { jobs: Positive, timeout: Duration, retries: Retries }

// Sends all that the jobs do, and returns whether every command succeeded. If the task is canceled
// or a write fails, it first stops the jobs that are running.
pub fn run(
  entries: [Entry],
  settings: Settings,
  edit packing: Packer,
  write: fn([u8]) fails io.Error,
) -> Bool {
  proved require packing.is_running()
  claim packing.is_running()
  claim if succeeds and result { run_all(entries) returned true }

  with Outbox = Backlog.new(),
      Scheduler = Schedule.new(),
      Starting = Semaphore.new(1),
      Looking = Semaphore.new(1) {
    (_, succeeded) =
      tasks.all(() => outbox.send(edit packing, write), () => run_all(entries, settings))
    succeeded
  }
}

fn run_all(entries: [Entry], settings: Settings) -> Bool {
  claim if result {
    every at in 0..entries.size { run_line(at, entries[at]) returned true }
  }

  outcomes = tasks.map_index(entries.size, max_tasks: settings.jobs, at => {
    run_line(at, entries[at], settings)
  })

  // These show as unfinished.
  for at, entry in entries {
    if at >= Scheduler.lines_started() { _ = Outbox.open(entry.name) }
  }

  Outbox.close()
  outcomes.all(succeeded => succeeded)
}

// Returns whether the line's last try succeeded.
fn run_line(at: Int, entry: Entry, settings: Settings) -> Bool {
  claim result == (last finish returned some(0))

  // Only a failure is tried again, and no more often than was asked.
  claim before scheduler.start(_, _, _) { finish never returned some(0) }
  claim scheduler.start.calls.size <= 1 + settings.retries

  for _ in 0..=settings.retries {
    attempt = scheduler.start(at, entry, settings.jobs) else return false
    if finish(attempt, settings.timeout) == 0 { return true }
  }

  false
}

// Returns the job's exit code, if it ended by itself.
fn finish(take attempt: Attempt, timeout: Duration) -> Int? {
  claim result is none or Shell.finish returned result

  // An exit frame has the shell's own code, and comes after all of its output.
  claim before Outbox.add(_, activity) {
    if activity is :exited(code) { Shell.finish returned some(code) }
  }

  Attempt { job, shell } = take attempt
  code = match take shell {
    some(running) => running.finish(job, timeout)
    none => none
  }

  Outbox.add(job, if code is some(number) { :exited(number) } else { :lost })
  scheduler.end(job)
  code
}

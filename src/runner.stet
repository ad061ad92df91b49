// Runs a list of commands, each in a task of its own, while one more task writes their stream.
import io
import semaphore { Semaphore }
import system { FsError }
import tasks
import ./counts
import ./groups { Looking }
import ./job_list { Entry }
import ./outbox { Backlog, Job, Outbox }
import ./packer { Packer }
import ./shell { Shell }

pub type Positive = Int where it >= 1
pub type Retries = Int where it >= 0

pub data Settings { jobs: Positive, timeout: Duration, retries: Retries }

// A job that ends leaves its last output waiting for the reader. Once this many more jobs are busy
// than may run, no new one starts, or a long list would fill memory.
const busy_beyond_running = 16

const line_is_next = tasks.Notify.new()  // Each line has its own, which is derived from this.
const job_ended = tasks.Notify.new()
const all_ended = tasks.Notify.new()

shared port Progress = Tally { pass_line, start_job, end_job, lines_started, jobs_running }
shared port Starting = Semaphore

type Tally { lines: Size = 0, running: Set<Job> = Set() }

fn Tally.pass_line(edit self) {
  @lines = counts.plus(@lines, 1)
  line_is_next.derive(@lines).wake_all()
}

fn Tally.start_job(edit self, job: Job) { @running.add(job) }

fn Tally.end_job(edit self, job: Job) {
  @running.swap_remove(job)
  job_ended.wake_all()
  if @running.is_empty() { all_ended.wake_all() }
}

fn Tally.lines_started(self) -> Size { @lines }
fn Tally.jobs_running(self) -> Size { @running.size }

// Sends all that the jobs do, and returns whether every command succeeded. If the task is canceled
// or a write fails, it first stops the jobs that are running.
pub fn run(
  entries: [Entry],
  settings: Settings,
  edit packing: Packer,
  write: fn([u8]) fails io.Error,
) -> Bool {
  proved require packing.is_running()
  claim packing.is_running()
  claim if succeeds and result { run_all(entries) returned true }

  with Outbox = Backlog.new(),
      Progress = Tally {},
      Looking = Semaphore.new(1),
      Starting = Semaphore.new(1) {
    (_, succeeded) =
      tasks.all(() => outbox.send(edit packing, write), () => run_all(entries, settings))
    succeeded
  }
}

fn run_all(entries: [Entry], settings: Settings) -> Bool {
  claim if result {
    every at in 0..entries.size { run_line(at, entries[at]) returned true }
  }

  outcomes = tasks.map_index(entries.size, max_tasks: settings.jobs, at => {
    run_line(at, entries[at], settings)
  })

  // These show as unfinished.
  for at, entry in entries {
    if at >= Progress.lines_started() { _ = Outbox.open(entry.name) }
  }

  Outbox.close()
  outcomes.all(succeeded => succeeded)
}

// Returns whether the line's last try succeeded.
fn run_line(at: Int, entry: Entry, settings: Settings) -> Bool {
  claim result == (last finish returned some(0))

  // Only a failure is tried again, and no more often than was asked.
  claim before start(_, _) { finish never returned some(0) }
  claim start.calls.size <= 1 + settings.retries

  // Tasks may run in any order, and jobs have to start in the list's.
  is_next = line_is_next.derive(at).wait_until(forever, () => Progress.lines_started() == at)
  if not is_next { return false }
  attempt = start(entry, settings) else return false
  Progress.pass_line()
  if finish(attempt, settings.timeout) == 0 { return true }
  for _ in 0..settings.retries {
    retry = start(entry, settings) else return false
    if finish(retry, settings.timeout) == 0 { return true }
  }

  false
}

// One try at a line. It has no shell if that couldn't be started.
type Attempt { job: Job, shell: Shell? }

// Returns none if the task was canceled first.
fn start(entry: Entry, settings: Settings) -> Attempt? {
  if not outbox.wait_for_fewer_busy(settings.jobs.saturating_add(busy_beyond_running)) {
    return none
  }

  shell = start_in_turn(entry.command) catch reason {
    if reason is :canceled { return none }
    io.print_error("jobmux: {entry.name} couldn't start: {reason}")
    return Attempt { job: Outbox.open(entry.name), shell: none }
  }

  job = Outbox.open(entry.name)
  Progress.start_job(job)
  Attempt { job, shell }
}

// Starting a shell holds up every task. So only one task at a time is ready to do it, and that one
// first lets the others run. Otherwise a signal or a timeout would wait behind thousands of starts.
fn start_in_turn(command: [u8]) -> Shell {
  semaphore.with_permit(Starting, () => {
    if tasks.sleep(0s) is not :woke { fail FsError.canceled }
    start_when_able(command)
  }) catch tasks.CancelReason(_) {
    fail FsError.canceled
  }
}

// If the system is out of processes or descriptors, it has some again when another job ends.
fn start_when_able(command: [u8]) -> Shell {
  loop {
    others = Progress.jobs_running()
    return Shell.start(command) catch reason {
      if reason is not :busy | :too_many or others == 0 { fail reason }
      if Progress.jobs_running() >= others { _ = job_ended.wait() }
      continue
    }
  }
}

// Returns the job's exit code, if it ended by itself.
fn finish(take attempt: Attempt, timeout: Duration) -> Int? {
  claim result is none or Shell.finish returned result

  // An exit frame has the shell's own code, and comes after all of its output.
  claim before Outbox.add(_, activity) {
    if activity is :exited(code) { Shell.finish returned some(code) }
  }

  Attempt { job, shell } = take attempt
  code = match take shell {
    some(running) => running.finish(job, timeout)
    none => none
  }

  Outbox.add(job, if code is some(number) { :exited(number) } else { :lost })
  Progress.end_job(job)
  if tasks.is_canceled() { outlast_other_jobs() }
  code
}

// As a task ends, the runtime looks through every child that's still running. With thousands being
// stopped at once, that would use up the time for finishing the stream.
fn outlast_other_jobs() {
  _ = tasks.uncanceled(
    forever,
    () => all_ended.wait_until(forever, () => Progress.jobs_running() == 0),
  )
}

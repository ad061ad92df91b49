// Decides when each try at a line of `run`'s list starts. `runner` gives no more than `--jobs`
// lines a task at once, and each try then waits for these in turn:
//
// 1. Every earlier line has had its first try. Tasks may run in any order, and jobs have to start
//    in the list's.
// 2. Not too many jobs have output waiting for the reader. A job that ends leaves its last output
//    behind, so a long list would otherwise fill memory.
// 3. No other try is starting, and the other tasks have had a chance to run. Starting a shell holds
//    up every task, so a signal or a timeout would otherwise wait behind thousands of starts.
// 4. If the system is out of processes or descriptors, another job has ended.
import io
import semaphore { Semaphore }
import system { FsError }
import tasks
import ./counts
import ./job_list { Entry }
import ./outbox { Job, Outbox }
import ./shell { Shell }

// How many more jobs may have output waiting than may run.
const busy_beyond_running = 16

const line_is_next = tasks.Notify.new()  // Each line has its own, which is derived from this.
const job_ended = tasks.Notify.new()
const all_ended = tasks.Notify.new()

pub shared port Scheduler = Schedule { add, remove, lines_started, jobs_running }
pub shared port Starting = Semaphore  // It has one permit.

pub type Schedule {
  lines: Size = 0,  // How many have had their first try.
  running: Set<Job> = Set(),
}

// One try at a line. It has no shell if that couldn't be started.
pub data Attempt { job: Job, shell: Shell? }

pub fn Schedule.new() -> Schedule { Schedule {} }

// Starts a try at the line, which counts from 0. Returns none if the task was canceled first.
pub fn start(line: Int, entry: Entry, max_running: Int) -> Attempt? {
  if not line_is_next.derive(line).wait_until(forever, () => Scheduler.lines_started() >= line) {
    return none
  }

  if not outbox.wait_for_fewer_busy(max_running.saturating_add(busy_beyond_running)) { return none }

  shell: Shell? = start_shell(entry.command) catch reason {
    if reason is :canceled { return none }
    io.print_error("jobmux: {entry.name} couldn't start: {reason}")
    none
  }

  job = Outbox.open(entry.name)
  Scheduler.add(line, job, has_shell: shell is not none)
  Attempt { job, shell }
}

// This has the third and fourth waits.
fn start_shell(command: [u8]) -> Shell {
  semaphore.with_permit(Starting, () => {
    if tasks.sleep(0s) is not :woke { fail FsError.canceled }
    loop {
      others = Scheduler.jobs_running()
      return Shell.start(command) catch reason {
        if reason is not :busy | :too_many or others == 0 { fail reason }
        if Scheduler.jobs_running() >= others { _ = job_ended.wait() }
        continue
      }
    }
  }) catch tasks.CancelReason(_) {
    fail FsError.canceled
  }
}

// Call this when a try has ended. If the task has been canceled, it waits for the other jobs too.
pub fn end(job: Job) {
  Scheduler.remove(job)

  // As a task ends, the runtime looks through every child that's still running. With thousands
  // being stopped at once, that would use up the time for finishing the stream.
  if not tasks.is_canceled() { return }
  _ = tasks.uncanceled(
    forever,
    () => all_ended.wait_until(forever, () => Scheduler.jobs_running() == 0),
  )
}

fn Schedule.add(edit self, line: Int, job: Job, has_shell: Bool) {
  if has_shell { @running.add(job) }
  if line == @lines {
    @lines = counts.plus(@lines, 1)
    line_is_next.derive(@lines).wake_all()
  }
}

fn Schedule.remove(edit self, job: Job) {
  @running.swap_remove(job)
  job_ended.wake_all()
  if @running.is_empty() { all_ended.wake_all() }
}

fn Schedule.lines_started(self) -> Size { @lines }
fn Schedule.jobs_running(self) -> Size { @running.size }

// Carries reports from the tasks that watch real jobs to the one that writes their stream. A slow
// reader blocks only that one, so a job can still be stopped on time.
import io
import tasks
import ./counts
import ./events { JobId, JobName }
import ./packer { Packer }
import ./recorder { Activity, Report }

const arrived = tasks.Notify.new()
const sent = tasks.Notify.new()  // Each job also has its own, which is derived from this.

pub shared port Outbox = Backlog {
  open,
  add,
  close,
  take_reports,
  mark_sent,
  is_busy,
  busy_count,
  is_closed,
}

pub data Job { id: JobId, name: JobName }

pub type Backlog {
  start: MonotonicTime,
  last_job: JobId = 0,
  reports: List<Report> = [],  // Those that the packer hasn't had yet.
  busy: Set<JobId> = Set(),    // The jobs with something waiting, here or in the packer.
  has_closed: Bool = false,
}

pub fn Backlog.new() -> Backlog { Backlog { start: Clock.monotonic() } }

// Gives the job the id that it will have in the stream.
fn Backlog.open(edit self, name: JobName) -> Job {
  @last_job = counts.plus(@last_job, 1)
  job = Job { id: @last_job, name }
  @add(job, :started)
  job
}

fn Backlog.add(edit self, job: Job, take activity: Activity) {
  ms = Size.of((Clock.monotonic() - @start).ms()) else counts.too_many()
  @reports.push(Report { ms, job: job.id, name: job.name, activity })
  @busy.add(job.id)
  arrived.wake_all()
}

// Says that nothing more will be added.
fn Backlog.close(edit self) {
  @has_closed = true
  arrived.wake_all()
}

fn Backlog.take_reports(edit self) -> List<Report> { replace(edit @reports, []) }

fn Backlog.mark_sent(edit self, job: JobId) {
  @busy.swap_remove(job)
  sent.derive(job).wake_all()
  sent.wake_all()
}

fn Backlog.is_busy(self, job: JobId) -> Bool { @busy.has(job) }
fn Backlog.busy_count(self) -> Size { @busy.size }
fn Backlog.is_closed(self) -> Bool { @has_closed }

// Returns false if the wait was cut short.
pub fn wait_until_sent(job: Job) -> Bool {
  sent.derive(job.id).wait_until(forever, () => not Outbox.is_busy(job.id))
}

// Returns false if the wait was cut short.
pub fn wait_for_fewer_busy(limit: Int) -> Bool {
  sent.wait_until(forever, () => Outbox.busy_count() < limit)
}

// Returns once the outbox is closed and empty. Each turn is written before the next is chosen, so a
// job that becomes busy meanwhile gets its place in the line.
pub fn send(edit packing: Packer, write: fn([u8]) fails io.Error) {
  proved require packing.is_running()
  claim packing.is_running()

  var stream = List<u8>(), last_caught_up = false
  tasks.uncanceled(
    forever,
    () => loop {
      for report in Outbox.take_reports() { packing.queue(report) }
      job = packing.send_turn(edit stream)?.job else {
        if Outbox.is_closed() { return }
        _ = arrived.wait()
        continue
      }

      has_caught_up = not packing.is_busy(job)
      if has_caught_up { Outbox.mark_sent(job) }
      write(stream)
      stream.clear()
      give_way(last_caught_up, has_caught_up)
      last_caught_up = has_caught_up
    },
  )
}

// Lets the jobs' tasks run between two turns. A job has caught up if its turn left it nothing to
// send.
fn give_way(last_caught_up: Bool, has_caught_up: Bool) {
  if last_caught_up and not has_caught_up {
    // This always lets them run. The last job may have more in its pipes, and has to read that and
    // get back in line before this one, which is still busy, has another turn.
    _ = tasks.sleep(0s)
  } else {
    // This only lets them run once a millisecond. Each time that they do, another job may start, so
    // giving way after every turn would send less than the new jobs write.
    _ = tasks.yield_now()
  }
}

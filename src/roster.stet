// The jobs that a stream has mentioned, and which of them have finished.
import ./damage { Damage }
import ./events { Event, JobId, JobName, Role }

pub type Job {
  pub readonly name: JobName,
  pub readonly exit_code: Int? = none,
  opened: List<Role> = [],
  last_order: Size,
}

pub type Roster { pub readonly jobs: Map<JobId, Job> = Map() }

pub fn Roster.new() -> Roster {
  claim result.jobs.is_empty()

  Roster {}
}

spec fn Roster.exit_code(self, id: JobId) -> Int? { @jobs.get(id)?.exit_code }

// Fails if the event can't follow its job's earlier ones.
pub fn Roster.accept(edit self, event: Event) {
  // A job is listed from its first event on.
  claim every id: JobId {
    @jobs.has(id) == ((old @jobs).has(id) or (succeeds and id == event.channel.job))
  }

  // Nothing but a job's own exit frame gives it an exit code: not a close, nor another job's exit.
  claim every id: JobId {
    @exit_code(id)
      == if succeeds and id == event.channel.job and event.action is :exit(code) {
        some(code)
      } else {
        (old self).exit_code(id)
      }
  }

  role = event.channel.role
  if (event.action is :write(_) and role is :exit)
      or (event.action is :exit(_) and role is not :exit) {
    fail Damage.wrong_channel
  }

  if edit @jobs.get(event.channel.job) is some(job) {
    job.follow(event)
  } else {
    :open(name) = event.action else fail Damage.not_open
    @jobs[event.channel.job] = Job { name, opened: [role], last_order: event.stamp.order }
  }
}

fn Job.follow(edit self, event: Event) {
  // Sorting by order must never rearrange one job's output.
  if event.stamp.order <= @last_order { fail Damage.out_of_order }
  match event.action {
    :open(name) => {
      if name != @name { fail Damage.renamed }
      if @opened.has(event.channel.role) { fail Damage.reopened }
      @opened.push(event.channel.role)
    }
    :exit(code) => @exit_code = code
    :write(_) | :close => {}
  }

  @last_order = event.stamp.order
}

pub fn Roster.name_of(self, id: JobId) -> Str {
  (@jobs.get(id) else panic("an event's job is on the roster")).name
}

pub fn Roster.unfinished(self) -> List<JobId> {
  claim every id: JobId { result.has(id) == (@jobs.has(id) and @exit_code(id) is none) }

  @jobs.filter_map((id, job) => if job.exit_code is none { id } else { none })
}

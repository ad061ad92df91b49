// The jobs that a stream has mentioned, and which of them have finished.
import ./damage { Damage }
import ./events { Channel, Event, JobId, JobName, Role }
import ./history { can_follow, has_exit, keeps_jobs_in_order, suits_its_channel }

pub type Job {
  pub readonly name: JobName,
  pub readonly exit_code: Int? = none,
  opened: List<Role> = [],
  last_order: Size,
}

pub type Roster {
  pub readonly jobs: Map<JobId, Job> = Map(),
  pub readonly events: ProofOnly<List<Event>> = proof_only([]),  // All that it has accepted.
}
  claim every event in @events {
    @jobs.get(event.channel.job) is some(job) and job.covers(event)
  }
  claim every event in @events { suits_its_channel(event) }
  claim keeps_jobs_in_order(@events)
  claim every id, job in @jobs { job.comes_from(@events, id) }

// The job's record takes account of this event of its own.
spec fn Job.covers(self, event: Event) -> Bool {
  event.stamp.order <= @last_order and match event.action {
    :open(name) => name == @name and @opened.has(event.channel.role)
    :exit(_) => @exit_code is not none
    :write(_) | :close => true
  }
}

// The job's record has nothing that its events don't say.
spec fn Job.comes_from(self, all: [Event], id: JobId) -> Bool {
  (any event in all { event.channel.job == id and event.stamp.order == @last_order })
    and (any event in all { event.channel.job == id and event.action == :open(@name) })
    and (every role in @opened {
      any event in all {
        event.channel == (Channel { job: id, role }) and event.action is :open(_)
      }
    })
    and (if @exit_code is some(code) { has_exit(all, id, code) } else { true })
}

pub fn Roster.new() -> Roster {
  claim result.jobs.is_empty() and result.events.size == 0

  Roster {}
}

pub spec fn Roster.exit_code(self, id: JobId) -> Int? { @jobs.get(id)?.exit_code }

// The job has been heard of, and its exit frame hasn't come.
pub spec fn lacks_exit(all: [Event], id: JobId) -> Bool {
  (any event in all { event.channel.job == id })
    and every event in all { event.channel.job != id or event.action is not :exit(_) }
}

// Fails if the event can't follow its job's earlier ones.
pub fn Roster.accept(edit self, event: Event) {
  claim succeeds
    == (can_follow(old @events, event)
      and (event.action is :open(_) or (old @jobs).has(event.channel.job)))
  claim @events == if succeeds { old @events + [event] } else { old @events }

  // A job is listed from its first event on.
  claim every id: JobId {
    @jobs.has(id) == ((old @jobs).has(id) or (succeeds and id == event.channel.job))
  }

  // Nothing but a job's own exit frame gives it an exit code: not a close, nor another job's exit.
  claim every id: JobId {
    @exit_code(id)
      == if succeeds and id == event.channel.job and event.action is :exit(code) {
        some(code)
      } else {
        (old self).exit_code(id)
      }
  }

  role = event.channel.role
  if (event.action is :write(_) and role is :exit)
      or (event.action is :exit(_) and role is not :exit) {
    fail Damage.wrong_channel
  }

  if edit @jobs.get(event.channel.job) is some(job) {
    job.follow(event)
  } else {
    :open(name) = event.action else fail Damage.not_open
    @jobs[event.channel.job] = Job { name, opened: [role], last_order: event.stamp.order }
  }

  @events = proof_only(@events + [event])
}

fn Job.follow(edit self, event: Event) {
  // Sorting by order must never rearrange one job's output.
  if event.stamp.order <= @last_order { fail Damage.out_of_order }
  match event.action {
    :open(name) => {
      if name != @name { fail Damage.renamed }
      if @opened.has(event.channel.role) { fail Damage.reopened }
      @opened.push(event.channel.role)
    }
    :exit(code) => @exit_code = code
    :write(_) | :close => {}
  }

  @last_order = event.stamp.order
}

pub fn Roster.name_of(self, id: JobId) -> Str {
  proved require @jobs.has(id)
  claim never panics

  (@jobs.get(id) else panic("an event's job is on the roster")).name
}

pub fn Roster.unfinished(self) -> List<JobId> {
  claim every id: JobId { result.has(id) == (@jobs.has(id) and @exit_code(id) is none) }
  claim every id: JobId { result.has(id) == lacks_exit(@events, id) }

  @jobs.filter_map((id, job) => if job.exit_code is none { id } else { none })
}

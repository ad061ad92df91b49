// Turns reports of what jobs did into numbered events, each of which fits in a frame.
import ./events { Action, Channel, Event, JobId, JobName, OutputRole }
import ./history { is_exit_of, is_open, output_of }
import ./journal { Journal }
import ./turns { TurnBytes }

pub type Activity =
  | started
  | wrote(OutputRole, List<u8>)
  | exited(Int)
  | lost  // The job is gone, and nobody knows its exit code.

// Whoever reports a job chooses its id, and that's the one that it has in the stream.
pub data Report { ms: Size, job: JobId, name: JobName, activity: Activity }

pub data OutOfOrder { reason: Text }

pub type Recorder {
  pub readonly running: Set<JobId> = Set(),
  pub readonly highest_job: JobId = 0,
  pub readonly journal: Journal = Journal.new(),
}
  claim every job in @running { job <= @highest_job and is_running(@journal.events, job) }
  claim every event in @journal.events { event.channel.job <= @highest_job }

spec fn is_running(events: [Event], job: JobId) -> Bool {
  is_open(events, Channel { job, role: :out })
    and is_open(events, Channel { job, role: :err })
    and is_open(events, Channel { job, role: :exit })
}

pub fn Recorder.new() -> Recorder {
  claim result.journal.events.size == 0

  Recorder {}
}

// Time doesn't go back, and an id that has ended is never used again.
pub spec fn Recorder.accepts(self, report: Report) -> Bool {
  report.ms >= @journal.next_stamp.ms and (@running.has(report.job) or report.job > @highest_job)
}

// The report's job is running unless it has just ended, and the others are as they were `before`.
pub spec fn Recorder.has_noted(self, before: Recorder, report: Report) -> Bool {
  every job: JobId {
    @running.has(job)
      == if job == report.job {
        report.activity is :started | :wrote(_, _)
      } else {
        before.running.has(job)
      }
  }
}

// What `activity` writes on `channel`, if it's `job`'s.
pub spec fn reported_output(activity: Activity, job: JobId, channel: Channel) -> [u8] {
  :wrote(role, output) = activity else return []
  if channel == (Channel { job, role }) { output } else { [] }
}

// A job's first report opens its channels.
pub fn Recorder.record(edit self, report: Report, piece_bytes: TurnBytes) -> List<Event> {
  claim succeeds == (old self).accepts(report)
  claim if fails { identical(self, old self) }
  claim if succeeds { @journal.events == old @journal.events + result }
  claim if succeeds {
    @journal.next_stamp.ms == report.ms and @has_noted(old self, report)
  }

  // The events hold the report's bytes, on its own job's channel, and no others.
  claim if succeeds {
    every channel: Channel {
      output_of(result, channel) == reported_output(report.activity, report.job, channel)
    }
  }

  claim if succeeds {
    every event in result {
      event.channel.job == report.job and event.stamp.ms == report.ms
    }
  }

  claim if succeeds {
    every event in result {
      if event.action is :open(name) { name == report.name }
    }
  }

  // Only a report of an exit gives an exit code, and it always does.
  claim if succeeds {
    every event in result {
      if event.action is :exit(code) { report.activity == :exited(code) }
    }
  }

  claim if succeeds and report.activity is :exited(code) {
    result.last() is some(last) and is_exit_of(last, report.job, code)
  }

  job = report.job
  is_new = job > @highest_job
  if not is_new and not @running.has(job) { fail OutOfOrder { reason: "job {job} isn't running" } }
  if report.ms < @journal.next_stamp.ms {
    fail OutOfOrder { reason: "the time goes back from {@journal.next_stamp.ms} to {report.ms}" }
  }

  @journal.set_time(report.ms)

  var recorded = List<Event>()
  if is_new {
    @running.add(job)
    @highest_job = job
    recorded = start(edit @journal, job, report.name)
  }

  match report.activity {
    :started => {}
    :wrote(role, output) =>
      recorded.append(write(edit @journal, Channel { job, role }, output, piece_bytes))
    :exited(code) => recorded.append(end(edit @journal, job, :exit(code)))
    :lost => recorded.append(end(edit @journal, job, :close))
  }

  if report.activity is :exited(_) | :lost { @running.swap_remove(job) }
  recorded
}

// `added` is all that happened between two states of a journal, and it all happened to `job`.
spec fn adds(before: Journal, added: [Event], after: Journal, job: JobId) -> Bool {
  after.events == before.events + added
    and after.next_stamp.ms == before.next_stamp.ms
    and every event in added {
      event.channel.job == job and event.stamp.ms == after.next_stamp.ms
    }
}

fn start(edit journal: Journal, job: JobId, name: JobName) -> List<Event> {
  proved require every event in journal.events { event.channel.job != job }
  claim adds(old journal, result, journal, job) and is_running(journal.events, job)
  claim every event in result { event.action == :open(name) }

  [
    journal.add(Channel { job, role: :out }, :open(name)),
    journal.add(Channel { job, role: :err }, :open(name)),
    journal.add(Channel { job, role: :exit }, :open(name)),
  ]
}

fn write(edit journal: Journal, to: Channel, output: [u8], piece_bytes: TurnBytes) -> List<Event> {
  proved require to.role is not :exit and is_open(journal.events, to)
  claim adds(old journal, result, journal, to.job)
  claim every event in result { event.channel == to and event.action is :write(_) }
  claim output_of(result, to) == output

  // Each piece fits in a turn.
  claim every event in result { 1 <= event.output_bytes() <= piece_bytes }

  var written = List<Event>(), at = 0
  while at < output.size {
    piece_end = min(at + piece_bytes, output.size)
    written.push(journal.add(to, :write(copy output[at..piece_end])))
    at = piece_end
  }

  written
}

// The exit channel goes last, so a reader that has seen the exit code has all of the output.
fn end(edit journal: Journal, job: JobId, take last: Action) -> List<Event> {
  proved require is_running(journal.events, job) and last is :close | :exit(_)
  claim adds(old journal, result, journal, job)
  claim result.size == 3
    and result[0].action is :close
    and result[1].action is :close
    and result[2].action == last

  [
    journal.add(Channel { job, role: :out }, :close),
    journal.add(Channel { job, role: :err }, :close),
    journal.add(Channel { job, role: :exit }, last),
  ]
}

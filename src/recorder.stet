// Turns samples into numbered events, each of which fits in a frame.
import ./counts
import ./events { Action, Channel, Event, JobId, JobName }
import ./history { is_exit_of, is_open, output_of }
import ./journal { Journal }
import ./samples { InvalidSample, JobKey, Sample }
import ./turns { TurnBytes }

pub type Recorder {
  running: Map<JobKey, JobId> = Map(),
  next_job: JobId = 1,
  pub readonly journal: Journal = Journal.new(),
}
  // No two running jobs share an id, and an id that has ended is never given out again.
  claim every _, job in @running { job < @next_job }
  claim every a, a_job in @running {
    every b, b_job in @running { a == b or a_job != b_job }
  }
  claim every event in @journal.events { event.channel.job < @next_job }
  claim every _, job in @running { is_running(@journal.events, job) }

spec fn is_running(events: [Event], job: JobId) -> Bool {
  is_open(events, Channel { job, role: :out })
    and is_open(events, Channel { job, role: :err })
    and is_open(events, Channel { job, role: :exit })
}

pub fn Recorder.new() -> Recorder {
  claim result.journal.events.size == 0

  Recorder {}
}

// The job that a sample with this key would belong to.
pub spec fn Recorder.job_for(self, key: JobKey) -> JobId { @running.get(key) else @next_job }

// What `sample` writes on `channel`, if it's a sample of `job`.
pub spec fn sample_output(sample: Sample, job: JobId, channel: Channel) -> [u8] {
  :wrote(role, output) = sample.activity else return []
  if channel == (Channel { job, role }) { output } else { [] }
}

// A key that isn't running starts a new job, so a retry is kept apart from the first attempt.
pub fn Recorder.record(edit self, sample: Sample, piece_bytes: TurnBytes) -> List<Event> {
  spec owner = (old self).job_for(sample.key())

  claim fails == (sample.ms < old @journal.next_stamp.ms)
  claim if fails { identical(self, old self) }
  claim if succeeds { @journal.events == old @journal.events + result }
  claim if succeeds { @journal.next_stamp.ms == sample.ms }

  // The events hold the sample's bytes, on its own job's channel, and no others.
  claim if succeeds {
    every channel: Channel {
      output_of(result, channel) == sample_output(sample, owner, channel)
    }
  }

  claim if succeeds {
    every event in result { event.channel.job == owner and event.stamp.ms == sample.ms }
  }

  claim if succeeds {
    every event in result {
      if event.action is :open(name) { name == sample.job }
    }
  }

  // Only an exit sample gives an exit code, and it always does.
  claim if succeeds {
    every event in result {
      if event.action is :exit(code) { sample.activity == :exited(code) }
    }
  }

  claim if succeeds and sample.activity is :exited(code) {
    result.last() is some(last) and is_exit_of(last, owner, code)
  }

  // The key keeps its job until that ends, and other keys keep theirs.
  claim if succeeds {
    @running.get(sample.key())
      == if sample.activity is :exited(_) | :lost { none } else { some(owner) }
  }

  claim every other: JobKey {
    other == sample.key() or @running.get(other) == (old @running).get(other)
  }

  if sample.ms < @journal.next_stamp.ms {
    fail InvalidSample { reason: "the time goes back from {@journal.next_stamp.ms} to {sample.ms}" }
  }

  @journal.set_time(sample.ms)

  var recorded = List<Event>()
  key = sample.key()
  job = copy (@running.get(key) else @next_job)
  if job == @next_job {
    @running[key] = job
    @next_job = counts.plus(@next_job, 1)
    recorded = start(edit @journal, job, sample.job)
  }

  match sample.activity {
    :started => {}
    :wrote(role, output) =>
      recorded.append(write(edit @journal, Channel { job, role }, output, piece_bytes))
    :exited(code) => recorded.append(end(edit @journal, job, :exit(code)))
    :lost => recorded.append(end(edit @journal, job, :close))
  }

  if sample.activity is :exited(_) | :lost { @running.swap_remove(key) }
  recorded
}

// `added` is all that happened between two states of a journal, and it all happened to `job`.
spec fn adds(before: Journal, added: [Event], after: Journal, job: JobId) -> Bool {
  after.events == before.events + added
    and after.next_stamp.ms == before.next_stamp.ms
    and every event in added {
      event.channel.job == job and event.stamp.ms == after.next_stamp.ms
    }
}

fn start(edit journal: Journal, job: JobId, name: JobName) -> List<Event> {
  proved require every event in journal.events { event.channel.job != job }
  claim adds(old journal, result, journal, job) and is_running(journal.events, job)
  claim every event in result { event.action == :open(name) }

  [
    journal.add(Channel { job, role: :out }, :open(name)),
    journal.add(Channel { job, role: :err }, :open(name)),
    journal.add(Channel { job, role: :exit }, :open(name)),
  ]
}

fn write(edit journal: Journal, to: Channel, output: [u8], piece_bytes: TurnBytes) -> List<Event> {
  proved require to.role is not :exit and is_open(journal.events, to)
  claim adds(old journal, result, journal, to.job)
  claim every event in result { event.channel == to and event.action is :write(_) }
  claim output_of(result, to) == output

  // Each piece fits in a turn.
  claim every event in result { 1 <= event.output_bytes() <= piece_bytes }

  var written = List<Event>(), at = 0
  while at < output.size {
    piece_end = min(at + piece_bytes, output.size)
    written.push(journal.add(to, :write(copy output[at..piece_end])))
    at = piece_end
  }

  written
}

// The exit channel goes last, so a reader that has seen the exit code has all of the output.
fn end(edit journal: Journal, job: JobId, take last: Action) -> List<Event> {
  proved require is_running(journal.events, job) and last is :close | :exit(_)
  claim adds(old journal, result, journal, job)
  claim result.size == 3
    and result[0].action is :close
    and result[1].action is :close
    and result[2].action == last

  [
    journal.add(Channel { job, role: :out }, :close),
    journal.add(Channel { job, role: :err }, :close),
    journal.add(Channel { job, role: :exit }, last),
  ]
}

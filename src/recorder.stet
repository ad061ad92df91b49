// Turns samples into numbered events, each of which fits in a frame.
import ./events { Action, Channel, Event, JobId, JobName, Payload, Role, Stamp }
import ./samples { InvalidSample, Sample }
import ./turns { TurnBytes }

pub type Recorder {
  running: Map<Text, JobId> = Map(),
  next_job: JobId = 1,
  next_stamp: Stamp = Stamp { order: 0, ms: 0 },
}
  // No two running jobs share an id, and an id that has ended is never given out again.
  claim every _, job in @running { job < @next_job }
  claim every a, a_job in @running {
    every b, b_job in @running { a == b or a_job != b_job }
  }

pub fn Recorder.new() -> Recorder { Recorder {} }

// A name that isn't running starts a new job, so a retry is kept apart from the first attempt.
pub fn Recorder.record(edit self, sample: Sample, piece_bytes: TurnBytes) -> List<Event> {
  if sample.ms < @next_stamp.ms {
    fail InvalidSample { reason: "the time goes back from {@next_stamp.ms} to {sample.ms}" }
  }

  @next_stamp.ms = sample.ms

  var steps = List<(Role, Action)>()
  if not @running.has(sample.job) {
    @running[sample.job] = @next_job
    @next_job += 1
    for role in Role.all { steps.push((role, :open(sample.job))) }
  }

  job = copy (@running.get(sample.job) else panic("the job has been started"))
  match sample.activity {
    :started => {}
    :wrote(role, output) => for piece in pieces(output, piece_bytes) {
      steps.push((role, :write(piece)))
    }
    :exited(code) => steps.append(ending(:exit(code)))
    :lost => steps.append(ending(:close))
  }

  if sample.activity is :exited(_) | :lost { @running.swap_remove(sample.job) }

  var recorded = List<Event>()
  for (role, action) in take steps {
    recorded.push(Event { stamp: @next_stamp, channel: Channel { job, role }, action })
    @next_stamp.order += 1
  }

  recorded
}

// The exit channel goes last, so a reader that has seen the exit code has all of the output.
fn ending(take last: Action) -> List<(Role, Action)> {
  [(:out, :close), (:err, :close), (:exit, last)]
}

fn pieces(output: [u8], piece_bytes: TurnBytes) -> List<Payload> {
  claim result.flat_map(piece => piece) == output
  claim every piece in result { 1 <= piece.size <= piece_bytes }

  var found = List<Payload>(), at = 0
  while at < output.size {
    end = min(at + piece_bytes, output.size)
    found.push(copy output[at..end])
    at = end
  }

  found
}

// Plays `pack`'s samples against a pipe of a given speed, so that the frames are in the order that
// the pipe would carry them. It never waits: the only time is the samples' own.
import ./counts
import ./events { JobId }
import ./packer { Packer, adds_exit, adds_output }
import ./recorder { OutOfOrder, Report }
import ./samples { InvalidSample, Sample }
import ./turns { TurnBytes }
import ./wire { grows_alike }

// How many bytes of output the pipe carries in a millisecond.
pub type Rate = Int where it >= 1

pub type Player {
  pub readonly packer: Packer,
  rate: Rate,
  // When the pipe is next free. Its unit is the time that one byte takes, so nothing is rounded.
  free_at: i128 = 0,
  running: Map<Text, JobId> = Map(),  // Samples know a job only by its name.
}
  // No two running jobs share an id, and none has the id of a job that has ended.
  claim every a, a_job in @running {
    every b, b_job in @running { a == b or a_job != b_job }
  }
  claim every _, job in @running { @packer.recorder.running.has(job) }

// The job that a sample with this name would belong to.
spec fn Player.job_for(self, name: Text) -> Int {
  if @running.get(name) is some(job) { job } else { @packer.recorder.highest_job + 1 }
}

// The packer is still running, and `out` has grown by just what it has written since `before`.
spec fn Player.goes_on_from(self, before: Player, old_out: [u8], out: [u8]) -> Bool {
  @packer.is_running() and grows_alike(old_out, out, before.packer.written(), @packer.written())
}

// This, and each method that takes an `out`, appends the stream's next bytes to it.
pub fn Player.start(rate: Rate, turn_bytes: TurnBytes, edit out: List<u8>) -> Player {
  claim result.packer.is_running() and result.packer.recorded().size == 0
  claim out == old out + result.packer.written()

  Player { packer: Packer.start(turn_bytes, edit out), rate }
}

// A name that isn't running starts a new job, so a retry is kept apart from the first attempt.
pub fn Player.add(edit self, take sample: Sample, edit out: List<u8>) {
  spec given = old sample
  spec owner = (old self).job_for(given.job)
  spec earlier = (old @packer).recorded()

  proved require @packer.is_running()
  claim @goes_on_from(old self, old out, out)
  claim fails == (given.ms < old @packer.recorder.journal.next_stamp.ms)
  claim if succeeds {
    adds_output(earlier, @packer.recorded(), given.activity, owner)
  }

  claim if succeeds {
    adds_exit(earlier, @packer.recorded(), given.activity, owner)
  }

  // The job has the sample's name and time in the stream.
  claim if succeeds {
    every event in @packer.recorded()[earlier.size..] {
      event.stamp.ms == given.ms
        and if event.action is :open(name) { name == given.job } else { true }
    }
  }

  // The name keeps its job until that ends, and other names keep theirs.
  claim if succeeds {
    @running.get(given.job) == if given.activity is :exited(_) | :lost { none } else { some(owner) }
  }

  claim every other: Text {
    other == given.job or @running.get(other) == (old @running).get(other)
  }

  @send_until(sample.ms, edit out)
  Sample { ms, job: name, activity } = take sample
  known = copy @running.get(name)
  job = known else counts.plus(@packer.recorder.highest_job, 1)
  report = Report { ms, job, name, activity }
  @packer.queue(report) catch OutOfOrder { reason } { fail InvalidSample { reason } }
  if report.activity is :exited(_) | :lost {
    @running.swap_remove(report.name)
  } else if known is none {
    @running[report.name] = job
  }
}

// Sends the turns that begin before this time.
fn Player.send_until(edit self, ms: Size, edit out: List<u8>) {
  proved require @packer.is_running()
  claim @goes_on_from(old self, old out, out)
  claim identical(@packer.recorder, old @packer.recorder) and identical(@running, old @running)

  now = i128(ms) * i128(@rate)
  while @free_at < now {
    invariant @goes_on_from(old self, old out, out)
    invariant identical(@packer.recorder, old @packer.recorder)

    @free_at = match @packer.send_turn(edit out) {
      some(turn) => @free_at.checked_add(i128(turn.output_bytes)) else counts.too_many()
      none => now
    }
  }
}

// Sends all that's still waiting, but no end mark. That leaves the pipe free, so a later sample
// doesn't wait for the time that this would have taken.
pub fn Player.send_rest(edit self, edit out: List<u8>) {
  proved require @packer.is_running()
  claim @goes_on_from(old self, old out, out) and @packer.recorded() == (old @packer).recorded()

  @packer.send_rest(edit out)
  @free_at = 0
}

pub fn Player.finish(edit self, edit out: List<u8>) {
  proved require @packer.is_running()
  claim @packer.is_finished() and @packer.recorded() == (old @packer).recorded()
  claim grows_alike(old out, out, (old @packer).written(), @packer.written())

  @packer.finish(edit out)
}

// Plays samples against a pipe of a given speed, and writes the frames in the order that the pipe
// would carry them. It never waits: the only time is the samples' own.
part proofs/packer

import ./channels { Mux }
import ./counts
import ./events { Channel, Event, JobId }
import ./history { has_exit, is_well_formed, of_job, output_of }
import ./recorder { Recorder, sample_output }
import ./samples { Sample }
import ./turns { TurnBytes, Turns }
import ./wire { bodies_of, grows_alike }

// How many bytes of output the pipe carries in a millisecond.
pub type Rate = Int where it >= 1

pub type Packer {
  rate: Rate,
  turn_bytes: TurnBytes,
  pub readonly recorder: Recorder = Recorder.new(),
  turns: Turns = Turns.new(),
  pub readonly mux: Mux = Mux.new(),
  writer: wire.Writer,
  // When the pipe is next free. Its unit is the time that one byte takes, so nothing is rounded.
  free_at: i128 = 0,
}
  // Each job's events have been sent or are waiting, once each and in order.
  claim every job: JobId {
    of_job(@mux.events, job) + @turns.unsent(job) == of_job(@recorded(), job)
  }
  claim is_well_formed(@mux.events)
  // The stream has a frame for each event that was sent, and ends only when none is waiting.
  claim @writer.bodies == bodies_of(@mux.frames) or @is_finished()

pub spec fn Packer.recorded(self) -> [Event] { @recorder.journal.events }

// The stream so far.
pub spec fn Packer.written(self) -> [u8] { @writer.written() }

pub spec fn Packer.is_running(self) -> Bool { @writer.bodies == bodies_of(@mux.frames) }

pub spec fn Packer.is_finished(self) -> Bool {
  @writer.bodies == bodies_of(@mux.frames) + [[]]
    and every job: JobId { @turns.unsent(job).size == 0 }
}

// This, and each method that takes an `out`, appends the stream's next bytes to it.
pub fn Packer.start(rate: Rate, turn_bytes: TurnBytes, edit out: List<u8>) -> Packer {
  claim result.is_running() and result.recorded().size == 0 and out == old out + result.written()

  Packer { rate, turn_bytes, writer: wire.Writer.start(edit out) }
}

// The sample's bytes go on the end of its own job's channel, and no other channel changes.
spec fn adds_output(before: [Event], after: [Event], sample: Sample, owner: JobId) -> Bool {
  every channel: Channel {
    output_of(after, channel) == output_of(before, channel) + sample_output(sample, owner, channel)
  }
}

// An exit sample gives its own job that code, and nothing else gives one.
spec fn adds_exit(before: [Event], after: [Event], sample: Sample, owner: JobId) -> Bool {
  every job: JobId {
    every code: Int {
      has_exit(after, job, code)
        == (has_exit(before, job, code) or (job == owner and sample.activity == :exited(code)))
    }
  }
}

pub fn Packer.add(edit self, sample: Sample, edit out: List<u8>) {
  spec owner = (old @recorder).job_for(sample.key())

  proved require @is_running()
  claim @is_running() and grows_alike(old out, out, (old self).written(), @written())
  claim fails == (sample.ms < old @recorder.journal.next_stamp.ms)
  claim if succeeds {
    adds_output((old self).recorded(), @recorded(), sample, owner)
  }

  claim if succeeds { adds_exit((old self).recorded(), @recorded(), sample, owner) }

  now = i128(sample.ms) * i128(@rate)
  while @free_at < now {
    invariant @is_running() and grows_alike(old out, out, (old self).written(), @written())
    invariant identical(@recorder, old @recorder)

    if @send_turn(edit out) is none { @free_at = now }
  }

  @queue(sample)
}

// Has the sample wait for its job's turn, and sends nothing. With `send_turn`, it lets a real pipe
// set the pace in place of the rate.
pub fn Packer.queue(edit self, sample: Sample) {
  spec owner = (old @recorder).job_for(sample.key())

  proved require @is_running()
  claim @is_running() and @written() == (old self).written()
  claim fails == (sample.ms < old @recorder.journal.next_stamp.ms)
  claim if succeeds {
    adds_output((old self).recorded(), @recorded(), sample, owner)
  }

  claim if succeeds { adds_exit((old self).recorded(), @recorded(), sample, owner) }

  spec earlier = @recorded()
  added = @recorder.record(sample, @turn_bytes)
  spec all_added = added
  for at, event in take added {
    invariant every job: JobId {
      of_job(@mux.events, job) + @turns.unsent(job) == of_job(earlier + all_added[..at], job)
    }

    @turns.add(event)
  }
}

// Sends all that's still waiting, but no end mark. That leaves the pipe free, so a later sample
// doesn't wait for the time that this would have taken.
pub fn Packer.send_rest(edit self, edit out: List<u8>) {
  proved require @is_running()
  claim @is_running() and grows_alike(old out, out, (old self).written(), @written())
  claim @recorded() == (old self).recorded()
  claim every job: JobId { @turns.unsent(job).size == 0 }

  while @send_turn(edit out) is not none {}
  @free_at = 0
}

// Sends the rest, and the end mark. A job that's still running gets no exit frame.
pub fn Packer.finish(edit self, edit out: List<u8>) {
  proved require @is_running()
  claim @is_finished() and grows_alike(old out, out, (old self).written(), @written())
  claim @recorded() == (old self).recorded()

  @send_rest(edit out)
  @writer.finish(edit out)
}

pub fn Packer.is_busy(self, job: JobId) -> Bool { @turns.is_busy(job) }

// Returns whose turn it was, or none if no job is busy.
pub fn Packer.send_turn(edit self, edit out: List<u8>) -> JobId? {
  proved require @is_running()
  claim never panics except [counts.too_many]
  claim @is_running() and grows_alike(old out, out, (old self).written(), @written())
  claim identical(@recorder, old @recorder)
  claim result is not none or every job: JobId { @turns.unsent(job).size == 0 }

  var turn = try @turns.next(@turn_bytes)
  spec sending = turn.events
  spec job = turn.job
  prove every event in sending { of_job(@recorded(), job).has(event) }
  @free_at = @free_at.checked_add(i128(turn.output_bytes)) else counts.too_many()
  for at, event in take turn.events {
    invariant @mux.events == old @mux.events + sending[..at] and is_well_formed(@mux.events)
    invariant of_job(@mux.events, job) == of_job(old @mux.events, job) + sending[..at]
    invariant every other: JobId {
      other == job or of_job(@mux.events, other) == of_job(old @mux.events, other)
    }

    invariant @writer.bodies == bodies_of(@mux.frames)
    invariant grows_alike(old out, out, (old @writer).written(), @writer.written())

    proof history.may_overtake(@recorded(), @mux.events, event)
    @writer.put(edit out, @mux.frame_for(event))
  }

  turn.job
}

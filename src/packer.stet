// Has jobs take turns, and writes their frames. Its caller sets the pace, by asking for each turn.
part proofs/packer

import ./channels { Mux }
import ./counts
import ./events { Channel, Event, JobId }
import ./history { has_exit, is_well_formed, of_job, output_of }
import ./recorder { Activity, Recorder, Report, reported_output }
import ./turns { TurnBytes, Turns }
import ./wire { bodies_of, grows_alike }

pub type Packer {
  turn_bytes: TurnBytes,
  pub readonly recorder: Recorder = Recorder.new(),
  turns: Turns = Turns.new(),
  pub readonly mux: Mux = Mux.new(),
  writer: wire.Writer,
}
  // Each job's events have been sent or are waiting, once each and in order.
  claim every job: JobId {
    of_job(@mux.events, job) + @turns.unsent(job) == of_job(@recorded(), job)
  }
  claim is_well_formed(@mux.events)
  // The stream has a frame for each event that was sent, and ends only when none is waiting.
  claim @writer.bodies == bodies_of(@mux.frames) or @is_finished()

pub spec fn Packer.recorded(self) -> [Event] { @recorder.journal.events }

// The stream so far.
pub spec fn Packer.written(self) -> [u8] { @writer.written() }

pub spec fn Packer.is_running(self) -> Bool { @writer.bodies == bodies_of(@mux.frames) }

pub spec fn Packer.is_finished(self) -> Bool {
  @writer.bodies == bodies_of(@mux.frames) + [[]]
    and every job: JobId { @turns.unsent(job).size == 0 }
}

// This, and each method that takes an `out`, appends the stream's next bytes to it.
pub fn Packer.start(turn_bytes: TurnBytes, edit out: List<u8>) -> Packer {
  claim result.is_running() and result.recorded().size == 0 and out == old out + result.written()

  Packer { turn_bytes, writer: wire.Writer.start(edit out) }
}

// The activity's bytes go on the end of its own job's channel, and no other channel changes.
pub spec fn adds_output(before: [Event], after: [Event], activity: Activity, owner: JobId) -> Bool {
  every channel: Channel {
    output_of(after, channel)
      == output_of(before, channel) + reported_output(activity, owner, channel)
  }
}

// An exit gives its own job that code, and nothing else gives one.
pub spec fn adds_exit(before: [Event], after: [Event], activity: Activity, owner: JobId) -> Bool {
  every job: JobId {
    every code: Int {
      has_exit(after, job, code)
        == (has_exit(before, job, code) or (job == owner and activity == :exited(code)))
    }
  }
}

// Has the report wait for its job's turn, and sends nothing.
pub fn Packer.queue(edit self, report: Report) {
  proved require @is_running()
  claim @is_running() and @written() == (old self).written()
  claim succeeds == (old @recorder).accepts(report)
  claim if succeeds {
    @recorder.has_noted(old @recorder, report)
  } else {
    identical(@recorder, old @recorder)
  }

  claim if succeeds {
    adds_output((old self).recorded(), @recorded(), report.activity, report.job)
  }

  claim if succeeds {
    adds_exit((old self).recorded(), @recorded(), report.activity, report.job)
  }

  spec earlier = @recorded()
  added = @recorder.record(report, @turn_bytes)
  spec all_added = added
  for at, event in take added {
    invariant every job: JobId {
      of_job(@mux.events, job) + @turns.unsent(job) == of_job(earlier + all_added[..at], job)
    }

    @turns.add(event)
  }
}

// Sends all that's still waiting, but no end mark.
pub fn Packer.send_rest(edit self, edit out: List<u8>) {
  proved require @is_running()
  claim @is_running() and grows_alike(old out, out, (old self).written(), @written())
  claim identical(@recorder, old @recorder)
  claim every job: JobId { @turns.unsent(job).size == 0 }

  while @send_turn(edit out) is not none {}
}

// Sends the rest, and the end mark. A job that's still running gets no exit frame.
pub fn Packer.finish(edit self, edit out: List<u8>) {
  proved require @is_running()
  claim @is_finished() and grows_alike(old out, out, (old self).written(), @written())
  claim identical(@recorder, old @recorder)

  @send_rest(edit out)
  @writer.finish(edit out)
}

pub fn Packer.is_busy(self, job: JobId) -> Bool { @turns.is_busy(job) }

pub data SentTurn { job: JobId, output_bytes: Size }

// Returns none if no job is busy.
pub fn Packer.send_turn(edit self, edit out: List<u8>) -> SentTurn? {
  proved require @is_running()
  claim never panics except [counts.too_many]
  claim @is_running() and grows_alike(old out, out, (old self).written(), @written())
  claim identical(@recorder, old @recorder)
  claim result is not none or every job: JobId { @turns.unsent(job).size == 0 }

  var turn = try @turns.next(@turn_bytes)
  spec sending = turn.events
  spec job = turn.job
  prove every event in sending { of_job(@recorded(), job).has(event) }
  for at, event in take turn.events {
    invariant @mux.events == old @mux.events + sending[..at] and is_well_formed(@mux.events)
    invariant of_job(@mux.events, job) == of_job(old @mux.events, job) + sending[..at]
    invariant every other: JobId {
      other == job or of_job(@mux.events, other) == of_job(old @mux.events, other)
    }

    invariant @writer.bodies == bodies_of(@mux.frames)
    invariant grows_alike(old out, out, (old @writer).written(), @writer.written())

    proof history.may_overtake(@recorded(), @mux.events, event)
    @writer.put(edit out, @mux.frame_for(event))
  }

  SentTurn { job: turn.job, output_bytes: turn.output_bytes }
}

// What a Receiver makes of a Packer's stream, or another runner's. This is only here to be proved.
//
// Each lemma is about any Packer and any Receiver, so it holds after any samples, at any rate and
// turn size, and however the stream's bytes were split on their way.
import ./events { Channel, JobId }
import ./frames { Frame }
import ./history { has_exit, of_job, output_of }
import ./packer { Packer }
import ./receiver { Receiver }
import ./wire

// The receiver has been fed the packer's bytes, or the start of them.
spec fn is_reading(receiving: Receiver, packing: Packer) -> Bool {
  receiving.reader.given.is_prefix_of(packing.written())
}

// Each channel's bytes come back exactly and in order, and so does each job's exit code.
pub proof fn all_comes_back(packing: Packer, receiving: Receiver) {
  require is_reading(receiving, packing) and receiving.is_whole()
  claim every channel: Channel {
    output_of(receiving.events(), channel) == output_of(packing.recorded(), channel)
  }

  claim every job: JobId {
    every code: Int {
      has_exit(receiving.events(), job, code) == has_exit(packing.recorded(), job, code)
    }
  }

  // They're the very same events, so each has its time, and its place in the order of writing.
  claim every job: JobId {
    of_job(receiving.events(), job) == of_job(packing.recorded(), job)
  }

  follows(packing, receiving)
  prove every channel: Channel {
    output_of(receiving.events(), channel) == output_of(packing.recorded(), channel)
  } by {
    history.starts_alike(receiving.events(), packing.recorded(), channel)
  }

  prove every job: JobId {
    every code: Int {
      has_exit(receiving.events(), job, code) == has_exit(packing.recorded(), job, code)
    }
  } by {
    history.same_members(receiving.events(), packing.recorded(), job)
  }
}

// Wherever the stream is cut, a channel has only the start of its own bytes, and a job has no exit
// code but its own.
pub proof fn nothing_is_made_up(packing: Packer, receiving: Receiver) {
  require is_reading(receiving, packing)
  claim every channel: Channel {
    output_of(receiving.events(), channel).is_prefix_of(output_of(packing.recorded(), channel))
  } by {
    follows(packing, receiving)
    history.starts_alike(receiving.events(), packing.recorded(), channel)
  }

  claim every event in receiving.events() { packing.recorded().has(event) } by {
    packing.sent_was_recorded()
  }
}

// `Receiver.feed` fails only in these two states, so it never fails on a packer's stream.
pub proof fn is_never_refused(packing: Packer, receiving: Receiver) {
  require is_reading(receiving, packing)
  claim not receiving.reader.is_at_damage() and not receiving.is_at_bad_frame()

  follows(packing, receiving)
  count = receiving.events().size
  if count < receiving.reader.passed.size { packing.sent_is_acceptable(count) }
}

// The stream counts as whole if the packer finished it and every byte was read, and only then.
pub proof fn is_whole_unless_cut(packing: Packer, receiving: Receiver) {
  require is_reading(receiving, packing) and receiving.is_sound()
  claim receiving.is_whole()
    == (packing.is_finished() and receiving.reader.given == packing.written())

  follows(packing, receiving)
  if packing.is_finished() { packing.leaves_no_gaps() }
}

// Whichever of its frames a runner drops before it checksums the rest, all that's passed on is what
// those frames' own jobs did, on those very channels.
pub proof fn drops_mix_nothing_up(numbered: [Frame], kept: [Frame], receiving: Receiver) {
  require every frame in kept { numbered.has(frame) }
  require receiving.reader.given.is_prefix_of(wire.whole_stream(kept))
  claim every event in receiving.events() {
    any frame in numbered { frame.event == event }
  }

  receiving.reader.follows(kept)
}

proof fn follows(packing: Packer, receiving: Receiver) {
  require is_reading(receiving, packing)

  spec reader = receiving.reader
  claim reader.passed.is_prefix_of(packing.mux.frames) and not reader.is_at_damage()
  claim receiving.events().is_prefix_of(packing.mux.events)
  claim if reader.has_ended() { packing.is_finished() and reader.given == packing.written() }
  claim if receiving.is_sound() and packing.is_finished() and reader.given == packing.written() {
    reader.has_ended() and receiving.events() == packing.mux.events
  }

  claim every job: JobId {
    of_job(receiving.events(), job).is_prefix_of(of_job(packing.recorded(), job))
  }

  claim if receiving.is_whole() {
    every job: JobId {
      of_job(receiving.events(), job) == of_job(packing.recorded(), job)
    }
  }

  reader.follows(packing.mux.frames)

  prove packing.mux.events == receiving.events() + packing.mux.events[receiving.events().size..]
}

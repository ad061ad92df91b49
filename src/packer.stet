// Plays samples against a pipe of a given speed, and writes the frames in the order that the pipe
// would carry them. It never waits: the only time is the samples' own.
import ./channels { Mux }
import ./recorder { Recorder }
import ./samples { Sample }
import ./turns { Turn, TurnBytes, Turns }
import ./wire

// How many bytes of output the pipe carries in a millisecond.
pub type Rate = Int where it >= 1

pub type Packer {
  rate: Rate,
  turn_bytes: TurnBytes,
  recorder: Recorder = Recorder.new(),
  turns: Turns = Turns.new(),
  mux: Mux = Mux.new(),
  writer: wire.Writer,
  // When the pipe is next free. Its unit is the time that one byte takes, so nothing is rounded.
  free_at: i128 = 0,
}

// This, `add` and `finish` each append the stream's next bytes to `out`.
pub fn Packer.start(rate: Rate, turn_bytes: TurnBytes, edit out: List<u8>) -> Packer {
  Packer { rate, turn_bytes, writer: wire.Writer.start(edit out) }
}

pub fn Packer.add(edit self, sample: Sample, edit out: List<u8>) {
  now = i128(sample.ms) * i128(@rate)
  while @free_at < now {
    if @turns.next(@turn_bytes) is some(turn) { @send(turn, edit out) } else { @free_at = now }
  }

  for event in take @recorder.record(sample, @turn_bytes) { @turns.add(event) }
}

// Sends all that's still waiting. A job that's still running gets no exit frame.
pub fn Packer.finish(edit self, edit out: List<u8>) {
  while @turns.next(@turn_bytes) is some(turn) { @send(turn, edit out) }
  @writer.finish(edit out)
}

fn Packer.send(edit self, take turn: Turn, edit out: List<u8>) {
  @free_at += i128(turn.output_bytes)
  for event in take turn.events { @writer.put(edit out, @mux.frame_for(event)) }
}

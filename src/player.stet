// Plays `pack`'s samples against a pipe of a given speed, so that the frames are in the order that
// the pipe would carry them. It never waits: the only time is the samples' own.
import ./counts
import ./packer { Packer, adds_exit, adds_output }
import ./samples { Sample }
import ./turns { TurnBytes }
import ./wire { grows_alike }

// How many bytes of output the pipe carries in a millisecond.
pub type Rate = Int where it >= 1

pub type Player {
  pub readonly packer: Packer,
  rate: Rate,
  // When the pipe is next free. Its unit is the time that one byte takes, so nothing is rounded.
  free_at: i128 = 0,
}

// The packer is still running, and `out` has grown by just what it has written since `before`.
spec fn Player.goes_on_from(self, before: Player, old_out: [u8], out: [u8]) -> Bool {
  @packer.is_running() and grows_alike(old_out, out, before.packer.written(), @packer.written())
}

// This, and each method that takes an `out`, appends the stream's next bytes to it.
pub fn Player.start(rate: Rate, turn_bytes: TurnBytes, edit out: List<u8>) -> Player {
  claim result.packer.is_running() and result.packer.recorded().size == 0
  claim out == old out + result.packer.written()

  Player { packer: Packer.start(turn_bytes, edit out), rate }
}

// Sends the turns that begin before the sample's time, and then has it wait for its own.
pub fn Player.add(edit self, sample: Sample, edit out: List<u8>) {
  spec owner = (old @packer).recorder.job_for(sample.key())
  spec earlier = (old @packer).recorded()

  proved require @packer.is_running()
  claim @goes_on_from(old self, old out, out)
  claim fails == (sample.ms < old @packer.recorder.journal.next_stamp.ms)
  claim if succeeds { adds_output(earlier, @packer.recorded(), sample, owner) }
  claim if succeeds { adds_exit(earlier, @packer.recorded(), sample, owner) }

  now = i128(sample.ms) * i128(@rate)
  while @free_at < now {
    invariant @goes_on_from(old self, old out, out)
    invariant identical(@packer.recorder, old @packer.recorder)

    @free_at = match @packer.send_turn(edit out) {
      some(turn) => @free_at.checked_add(i128(turn.output_bytes)) else counts.too_many()
      none => now
    }
  }

  @packer.queue(sample)
}

// Sends all that's still waiting, but no end mark. That leaves the pipe free, so a later sample
// doesn't wait for the time that this would have taken.
pub fn Player.send_rest(edit self, edit out: List<u8>) {
  proved require @packer.is_running()
  claim @goes_on_from(old self, old out, out) and @packer.recorded() == (old @packer).recorded()

  @packer.send_rest(edit out)
  @free_at = 0
}

pub fn Player.finish(edit self, edit out: List<u8>) {
  proved require @packer.is_running()
  claim @packer.is_finished() and @packer.recorded() == (old @packer).recorded()
  claim grows_alike(old out, out, (old @packer).written(), @packer.written())

  @packer.finish(edit out)
}

// Turns a stream's bytes into events, and passes on only those that can be trusted.
import ./channels { Demux, carries, is_on_own_number, owner_of }
import ./counts
import ./damage { Damage }
import ./events { Event }
import ./frames { ChannelNumber, Frame }
import ./history { has_no_gaps, has_order, is_acceptable }
import ./roster { Roster }
import ./wire

pub type Receiver {
  pub readonly roster: Roster = Roster.new(),
  pub readonly reader: wire.Reader = wire.Reader.new(),
  demux: Demux = Demux.new(),
  arrivals: Arrivals = Arrivals {},
}
  // Each event that it has passed on is its frame's, and none breaks a rule of the format.
  claim @events().size <= @reader.passed.size and carries(@trusted_frames(), @events())
  claim every at, event in @events() { is_acceptable(@events()[..at], event) }

// All that it has passed on.
pub spec fn Receiver.events(self) -> [Event] { @roster.events }

pub spec fn Receiver.trusted_frames(self) -> [Frame] {
  @reader.passed[..min(@events().size, @reader.passed.size)]
}

// It hasn't met any damage.
pub spec fn Receiver.is_sound(self) -> Bool { @reader.is_waiting() and @is_in_step() }

spec fn Receiver.is_in_step(self) -> Bool {
  @demux.frames == @reader.passed
    and @events().size == @reader.passed.size
    and (every order: Size { @arrivals.has(order) == has_order(@events(), order) })
    and every number: ChannelNumber {
      if owner_of(@demux.frames, number) is some(channel) {
        @roster.jobs.has(channel.job)
      } else {
        true
      }
    }
}

// The frame after the trusted ones is on a number that isn't its own, or breaks a rule of the
// format.
pub spec fn Receiver.is_at_bad_frame(self) -> Bool {
  frame = @reader.passed.get(@events().size) else return false
  not is_on_own_number(@trusted_frames(), frame) or not is_acceptable(@events(), frame.event)
}

// It has read a stream to its end mark, and no order is left out.
pub spec fn Receiver.is_whole(self) -> Bool {
  @is_sound() and @reader.has_ended() and has_no_gaps(@events())
}

pub fn Receiver.new() -> Receiver {
  claim result.is_sound() and result.reader.given.size == 0 and result.events().size == 0

  Receiver {}
}

// How many of the stream's bytes have been accepted.
pub fn Receiver.position(self) -> Size { @reader.position }

// Appends the events that `chunk` completes, in the stream's order. If it fails, it has still
// appended those that came before the damage.
pub fn Receiver.feed(edit self, chunk: [u8], edit received: List<Event>) {
  proved require @is_sound()
  claim @reader.given == old @reader.given + chunk
  claim (old received).is_prefix_of(received)
  claim @events() == (old self).events() + received[old received.size..]
  claim if succeeds { @is_sound() }
  claim if fails { @reader.is_at_damage() or @is_at_bad_frame() }

  @reader.add(chunk)
  while @reader.next() is some(frame) {
    invariant @reader.given == old @reader.given + chunk and @is_in_step()
    invariant carries(@reader.passed, @roster.events)
    invariant every at, event in @roster.events { is_acceptable(@roster.events[..at], event) }

    event = @demux.event_for(frame)
    @arrivals.add(event.stamp.order)
    @roster.accept(event)
    received.push(event)
  }
}

// Call this when the input ends.
pub fn Receiver.finish(self) {
  proved require @is_sound()
  claim succeeds == @is_whole()

  @reader.finish()
  prove every order in @arrivals.ahead { has_order(@events(), order) }
  prove not has_order(@events(), @arrivals.first_missing)
  if not @arrivals.ahead.is_empty() { fail Damage.left_out }
}

// The orders that have arrived, which are all those below `first_missing` and those in `ahead`.
type Arrivals { first_missing: Size = 0, ahead: Set<Size> = Set() }
  claim every order in @ahead { order > @first_missing }

spec fn Arrivals.has(self, order: Size) -> Bool { order < @first_missing or @ahead.has(order) }

fn Arrivals.add(edit self, order: Size) {
  claim fails == (old self).has(order)
  claim every other: Size { @has(other) == ((old self).has(other) or other == order) }

  if order < @first_missing or @ahead.has(order) { fail Damage.out_of_order }
  @ahead.add(order)
  while @ahead.has(@first_missing) {
    invariant every other in @ahead { other >= @first_missing }

    @ahead.swap_remove(@first_missing)
    @first_missing = counts.plus(@first_missing, 1)
  }
}

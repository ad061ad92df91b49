// Turns a stream's bytes into events, and passes on only those that can be trusted.
import ./channels { Demux }
import ./damage { Damage }
import ./events { Event }
import ./roster { Roster }
import ./wire

pub type Receiver {
  pub readonly roster: Roster = Roster.new(),
  reader: wire.Reader = wire.Reader.new(),
  demux: Demux = Demux.new(),
  arrivals: Arrivals = Arrivals {},
}

// It hasn't met any damage.
pub spec fn Receiver.is_sound(self) -> Bool { @reader.is_waiting() }

pub fn Receiver.new() -> Receiver {
  claim result.is_sound()

  Receiver {}
}

// How many of the stream's bytes have been accepted.
pub fn Receiver.position(self) -> Size { @reader.position }

// Appends the events that `chunk` completes, in the stream's order. If it fails, it has still
// appended those that came before the damage.
pub fn Receiver.feed(edit self, chunk: [u8], edit received: List<Event>) {
  proved require @is_sound()
  claim if succeeds { @is_sound() }

  @reader.add(chunk)
  while @reader.next() is some(frame) {
    event = @demux.event_for(frame)
    @arrivals.add(event.stamp.order)
    @roster.accept(event)
    received.push(event)
  }
}

// Call this when the input ends.
pub fn Receiver.finish(self) {
  proved require @is_sound()

  @reader.finish()
  if not @arrivals.ahead.is_empty() { fail Damage.left_out }
}

// The orders that have arrived, which are all those below `first_missing` and those in `ahead`.
type Arrivals { first_missing: Size = 0, ahead: Set<Size> = Set() }

fn Arrivals.add(edit self, order: Size) {
  if order < @first_missing or @ahead.has(order) { fail Damage.out_of_order }
  @ahead.add(order)
  while @ahead.has(@first_missing) {
    @ahead.swap_remove(@first_missing)
    @first_missing += 1
  }
}

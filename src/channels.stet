// Channel numbers. The Mux lends one to each open channel, and the Demux checks that a frame is on
// its own channel's. Nothing past the Demux sees a number, so reusing one can't mix anything
// up there.
import ./counts
import ./damage { Damage }
import ./events { Channel, Event }
import ./frames { ChannelNumber, Frame }
import ./history { is_open }

// The channel that last opened `number`, unless it has closed it.
pub spec fn owner_of(sent: [Frame], number: ChannelNumber) -> Channel? {
  last = sent.last() else return none
  if last.number != number or last.event.action is :write(_) {
    return owner_of(sent[..sent.size - 1], number)
  }

  if last.event.action is :open(_) { last.event.channel } else { none }
}

// The frame opens its number, or is meant for the channel that has it.
pub spec fn is_on_own_number(earlier: [Frame], frame: Frame) -> Bool {
  frame.event.action is :open(_) or owner_of(earlier, frame.number) == frame.event.channel
}

pub spec fn carries(sent: [Frame], carried: [Event]) -> Bool {
  sent.size == carried.size and every at, frame in sent {
    frame.event == carried[at] and is_on_own_number(sent[..at], frame)
  }
}

pub type Mux {
  numbers: Map<Channel, ChannelNumber> = Map(),
  free: List<ChannelNumber> = [],  // Numbers that were closed, and are used again before new ones.
  first_unused: ChannelNumber = 0,
  pub readonly events: ProofOnly<List<Event>> = proof_only([]),  // All that it has been given,
  // and all that it has made of them.
  pub readonly frames: ProofOnly<List<Frame>> = proof_only([]),
}
  // The frames mean just those events, however the numbers were reused.
  claim carries(@frames, @events)
  claim every channel, number in @numbers { owner_of(@frames, number) == channel }
  claim every channel: Channel { @numbers.has(channel) or not is_open(@events, channel) }
  // No two open channels share a number.
  claim every a, a_number in @numbers {
    every b, b_number in @numbers { a == b or a_number != b_number }
  }
  claim every _, number in @numbers { number < @first_unused and not @free.has(number) }
  claim every i in 0..@free.size { @free[i] < @first_unused and not @free[..i].has(@free[i]) }

pub fn Mux.new() -> Mux {
  claim result.events.size == 0

  Mux {}
}

// The event's channel has to be open, unless the event opens it.
pub spec fn Mux.can_carry(self, event: Event) -> Bool {
  event.action is :open(_) or @numbers.has(event.channel)
}

pub fn Mux.frame_for(edit self, take event: Event) -> Frame {
  proved require @can_carry(event)
  claim never panics except [counts.too_many]
  claim @events == old @events + [event] and @frames == old @frames + [result]

  if event.action is :open(_) {
    lent = @spare_number()
    @numbers[event.channel] = lent
  }

  number = @numbers.get(event.channel) else panic("a channel is opened before it's used")
  if event.action is :close | :exit(_) {
    @numbers.swap_remove(event.channel)
    @free.push(number)
  }

  @events = proof_only(@events + [event])
  frame = Frame { number, event }
  @frames = proof_only(@frames + [frame])
  frame
}

fn Mux.spare_number(edit self) -> ChannelNumber {
  if @free.pop() is some(number) { return number }
  @first_unused = counts.plus(@first_unused, 1)
  @first_unused - 1
}

pub type Demux {
  channels: Map<ChannelNumber, Channel> = Map(),
  pub readonly frames: ProofOnly<List<Frame>> = proof_only([]),  // All that it has accepted.
}
  claim every number: ChannelNumber { @channels.get(number) == owner_of(@frames, number) }

pub fn Demux.new() -> Demux {
  claim result.frames.size == 0

  Demux {}
}

// Opening a number that was never closed takes it from its last owner, as when a runner loses a
// job.
pub fn Demux.event_for(edit self, take frame: Frame) -> Event {
  // A frame is refused unless its own channel last opened its number, and hasn't closed it.
  claim succeeds == is_on_own_number(old @frames, frame)
  claim if succeeds { result == (old frame).event }
  claim @frames == if succeeds { old @frames + [frame] } else { old @frames }

  if frame.event.action is :open(_) { @channels[frame.number] = frame.event.channel }
  owner = @channels.get(frame.number) else fail Damage.not_open
  if owner != frame.event.channel { fail Damage.wrong_owner }
  if frame.event.action is :close | :exit(_) { @channels.swap_remove(frame.number) }
  @frames = proof_only(@frames + [frame])
  take frame.event
}

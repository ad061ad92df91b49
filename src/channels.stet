// Channel numbers. The Mux lends one to each open channel, and the Demux works out whose it is.
// Nothing past the Demux sees a number, so reusing one can't mix anything up there.
import ./counts
import ./damage { Damage }
import ./events { Action, Channel, Event }
import ./frames { ChannelNumber, Content, Frame }
import ./history { is_open }

// The channel that last opened `number`, unless it has closed it.
pub spec fn owner_of(sent: [Frame], number: ChannelNumber) -> Channel? {
  last = sent.last() else return none
  if last.number != number or last.content is :write(_) {
    return owner_of(sent[..sent.size - 1], number)
  }

  if last.content is :open(channel, _) { channel } else { none }
}

// What `frame` means after `earlier`, or none if its number isn't open.
pub spec fn meaning(earlier: [Frame], frame: Frame) -> Event? {
  stamp = frame.stamp
  match frame.content {
    :open(channel, name) => Event { stamp, channel, action: :open(name) }
    :write(payload) => Event {
      stamp,
      channel: try owner_of(earlier, frame.number),
      action: :write(payload),
    }
    :close => Event { stamp, channel: try owner_of(earlier, frame.number), action: :close }
    :exit(code) => Event {
      stamp,
      channel: try owner_of(earlier, frame.number),
      action: :exit(code),
    }
  }
}

pub spec fn carries(sent: [Frame], carried: [Event]) -> Bool {
  sent.size == carried.size
    and every at, frame in sent { meaning(sent[..at], frame) == carried[at] }
}

pub type Mux {
  numbers: Map<Channel, ChannelNumber> = Map(),
  free: List<ChannelNumber> = [],  // Numbers that were closed, and are used again before new ones.
  first_unused: ChannelNumber = 0,
  pub readonly events: ProofOnly<List<Event>> = proof_only([]),  // All that it has been given,
  // and all that it has made of them.
  pub readonly frames: ProofOnly<List<Frame>> = proof_only([]),
}
  // The frames mean just those events, however the numbers were reused.
  claim carries(@frames, @events)
  claim every channel, number in @numbers { owner_of(@frames, number) == channel }
  claim every channel: Channel { @numbers.has(channel) or not is_open(@events, channel) }
  // No two open channels share a number.
  claim every a, a_number in @numbers {
    every b, b_number in @numbers { a == b or a_number != b_number }
  }
  claim every _, number in @numbers { number < @first_unused and not @free.has(number) }
  claim every i in 0..@free.size { @free[i] < @first_unused and not @free[..i].has(@free[i]) }

pub fn Mux.new() -> Mux {
  claim result.events.size == 0

  Mux {}
}

// The event's channel has to be open, unless the event opens it.
pub spec fn Mux.can_carry(self, event: Event) -> Bool {
  event.action is :open(_) or @numbers.has(event.channel)
}

pub fn Mux.frame_for(edit self, take event: Event) -> Frame {
  proved require @can_carry(event)
  claim never panics except [counts.too_many]
  claim @events == old @events + [event] and @frames == old @frames + [result]

  spec given = event
  Event { stamp, channel, action } = take event
  if action is :open(_) {
    lent = @spare_number()
    @numbers[channel] = lent
  }

  number = @numbers.get(channel) else panic("a channel is opened before it's used")
  if action is :close | :exit(_) {
    @numbers.swap_remove(channel)
    @free.push(number)
  }

  content: Content = match take action {
    :open(name) => :open(channel, name)
    :write(payload) => :write(payload)
    :close => :close
    :exit(code) => :exit(code)
  }

  frame = Frame { number, stamp, content }
  @events = proof_only(@events + [given])
  @frames = proof_only(@frames + [frame])
  frame
}

fn Mux.spare_number(edit self) -> ChannelNumber {
  if @free.pop() is some(number) { return number }
  @first_unused = counts.plus(@first_unused, 1)
  @first_unused - 1
}

pub type Demux {
  channels: Map<ChannelNumber, Channel> = Map(),
  pub readonly frames: ProofOnly<List<Frame>> = proof_only([]),  // All that it has accepted.
}
  claim every number: ChannelNumber { @channels.get(number) == owner_of(@frames, number) }

pub fn Demux.new() -> Demux {
  claim result.frames.size == 0

  Demux {}
}

// Opening a number that was never closed takes it from its last owner, as when a runner loses a
// job.
pub fn Demux.event_for(edit self, take frame: Frame) -> Event {
  spec number = (old frame).number

  claim meaning(old @frames, frame) == if succeeds { some(result) } else { none }
  claim if succeeds { @frames == old @frames + [frame] }

  // A frame belongs to the channel that last opened its number, and is refused if that has closed.
  claim match (old frame).content {
    :open(channel, _) => succeeds and result.channel == channel and @channels.get(number) == channel
    :write(_) => @channels.get(number) == (old @channels).get(number)
    :close | :exit(_) => not @channels.has(number)
  }

  claim if (old frame).content is not :open(_, _) {
    if (old @channels).get(number) is some(owner) {
      succeeds and result.channel == owner
    } else {
      fails
    }
  }

  claim every other: ChannelNumber {
    other == number or @channels.get(other) == (old @channels).get(other)
  }

  if frame.content is :open(opened, _) { @channels[frame.number] = opened }
  channel = copy (@channels.get(frame.number) else fail Damage.not_open)
  if frame.content is :close | :exit(_) { @channels.swap_remove(frame.number) }
  @frames = proof_only(@frames + [frame])

  action: Action = match take frame.content {
    :open(_, name) => :open(name)
    :write(payload) => :write(payload)
    :close => :close
    :exit(code) => :exit(code)
  }

  Event { stamp: frame.stamp, channel, action }
}

spec fn agree(mux: Mux, demux: Demux) -> Bool {
  every channel, number in mux.numbers { demux.channels.get(number) == channel }
}

pub proof fn agree_at_first() { claim agree(Mux.new(), Demux.new()) }

// This is only here to be proved. An event comes out as it went in, and the two ends still agree,
// so the same goes for every later event, however often the numbers are reused.
pub fn carries_exactly(edit mux: Mux, edit demux: Demux, event: Event) -> Bool {
  proved require agree(mux, demux) and mux.can_carry(event)
  claim succeeds and result and agree(mux, demux)

  demux.event_for(mux.frame_for(event)) == event
}

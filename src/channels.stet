// Channel numbers. The Mux lends one to each open channel, and the Demux works out whose it is.
// Nothing past the Demux sees a number, so reusing one can't mix anything up there.
import ./damage { Damage }
import ./events { Action, Channel, Event }
import ./frames { ChannelNumber, Content, Frame }

pub type Mux {
  numbers: Map<Channel, ChannelNumber> = Map(),
  free: List<ChannelNumber> = [],  // Numbers that were closed, and are used again before new ones.
  first_unused: ChannelNumber = 0,
}
  // No two open channels share a number.
  claim every a, a_number in @numbers {
    every b, b_number in @numbers { a == b or a_number != b_number }
  }
  claim every _, number in @numbers { number < @first_unused and not @free.has(number) }
  claim every i in 0..@free.size { @free[i] < @first_unused and not @free[..i].has(@free[i]) }

pub fn Mux.new() -> Mux { Mux {} }

// The event's channel has to be open, unless the event opens it.
pub fn Mux.frame_for(edit self, take event: Event) -> Frame {
  Event { stamp, channel, action } = take event
  if action is :open(_) { @lend_number(channel) }
  number = @numbers.get(channel) else panic("a channel is opened before it's used")
  if action is :close | :exit(_) {
    @numbers.swap_remove(channel)
    @free.push(number)
  }

  content: Content = match take action {
    :open(name) => :open(channel, name)
    :write(payload) => :write(payload)
    :close => :close
    :exit(code) => :exit(code)
  }

  Frame { number, stamp, content }
}

fn Mux.lend_number(edit self, channel: Channel) {
  if @free.pop() is some(number) {
    @numbers[channel] = number
  } else {
    @numbers[channel] = @first_unused
    @first_unused += 1
  }
}

pub type Demux { channels: Map<ChannelNumber, Channel> = Map() }

pub fn Demux.new() -> Demux { Demux {} }

// Opening a number that was never closed takes it from its last owner, as when a runner loses a
// job.
pub fn Demux.event_for(edit self, take frame: Frame) -> Event {
  spec number = (old frame).number

  // A frame belongs to the channel that last opened its number, and is refused if that has closed.
  claim match (old frame).content {
    :open(channel, _) => succeeds and result.channel == channel and @channels.get(number) == channel
    :write(_) => @channels.get(number) == (old @channels).get(number)
    :close | :exit(_) => not @channels.has(number)
  }

  claim if (old frame).content is not :open(_, _) {
    if (old @channels).get(number) is some(owner) {
      succeeds and result.channel == owner
    } else {
      fails
    }
  }

  claim every other: ChannelNumber {
    other == number or @channels.get(other) == (old @channels).get(other)
  }

  if frame.content is :open(opened, _) { @channels[frame.number] = opened }
  channel = copy (@channels.get(frame.number) else fail Damage.not_open)
  if frame.content is :close | :exit(_) { @channels.swap_remove(frame.number) }

  action: Action = match take frame.content {
    :open(_, name) => :open(name)
    :write(payload) => :write(payload)
    :close => :close
    :exit(code) => :exit(code)
  }

  Event { stamp: frame.stamp, channel, action }
}

spec fn agree(mux: Mux, demux: Demux) -> Bool {
  every channel, number in mux.numbers { demux.channels.get(number) == channel }
}

pub proof fn agree_at_first() { claim agree(Mux.new(), Demux.new()) }

// This is only here to be proved. An event comes out as it went in, and the two ends still agree,
// so the same goes for every later event, however often the numbers are reused.
pub fn carries_exactly(edit mux: Mux, edit demux: Demux, event: Event) -> Bool {
  proved require agree(mux, demux)
  claim succeeds and result and agree(mux, demux)

  demux.event_for(mux.frame_for(event)) == event
}

// One frame's fields, and their bytes. README.md describes the format.
import cursor
import leb128
import ./events { Action, Channel, Event, JobId, JobName, Payload, Role, Stamp }

// Stands for a channel from the frame that opens it to the frame that closes it.
pub type ChannelNumber = Size

// The event names its channel, since the number alone could be anyone's if frames were dropped.
pub data Frame { number: ChannelNumber, event: Event }

pub data Malformed {}

pub fn encode(frame: Frame) -> List<u8> {
  claim result == frame_bytes(frame)

  Event { stamp, channel, action } = frame.event
  var body = List<u8>()
  leb128.put(edit body, u64(frame.number))
  leb128.put(edit body, u64(stamp.order))
  leb128.put(edit body, u64(stamp.ms))
  leb128.put(edit body, u64(channel_id(channel)))
  put_action(edit body, action)
  body
}

pub fn decode(body: [u8]) -> Frame {
  claim every frame: Frame {
    if body == frame_bytes(frame) { succeeds and result == frame }
  }

  var input = cursor.new(body)
  number = input.varint_size()
  order = input.varint_size()
  ms = input.varint_size()
  channel = channel_with_id(input.varint()) else fail Malformed {}
  action = read_action(edit input)
  Frame { number, event: Event { stamp: Stamp { order, ms }, channel, action } }
}

pub proof fn reads_back(frame: Frame) { claim decode(encode(frame)) == frame }

pub spec fn frame_bytes(frame: Frame) -> List<u8> {
  // It's never taken for the end mark, and its size fits in two bytes.
  claim 1 <= result.size <= 0xffff by {
    is_short(frame.number)
    is_short(frame.event.stamp.order)
    is_short(frame.event.stamp.ms)
    is_short(channel_id(frame.event.channel))
    if frame.event.action is :exit(code) { is_short(leb128.zigzag(code)) }
  }

  leb128.encoding(frame.number)
    + leb128.encoding(frame.event.stamp.order)
    + leb128.encoding(frame.event.stamp.ms)
    + leb128.encoding(channel_id(frame.event.channel))
    + action_bytes(frame.event.action)
}

proof fn is_short(n: Int) {
  require 0 <= n < 1 << 64
  claim leb128.encoding(n).size <= 10
}

spec fn action_bytes(action: Action) -> List<u8> {
  match action {
    :open(name) => ['O'] + name.bytes
    :write(payload) => ['W'] + payload
    :close => ['C']
    :exit(code) => ['X'] + leb128.encoding(leb128.zigzag(code))
  }
}

// A job and a role in one number, which takes one byte for the first 41 jobs.
fn channel_id(channel: Channel) -> Int { 3 * channel.job + role_digit(channel.role) }

fn channel_with_id(id: u64) -> Channel? {
  claim every channel: Channel { (result == channel) == (channel_id(channel) == id) }

  Channel { job: try JobId.of(id / 3), role: role_of_digit(id % 3) }
}

table role_digit(role: Role) -> Int {
  :out  => 0
  :err  => 1
  :exit => 2
}

table role_of_digit(digit: u64) -> Role {
  0    => :out
  1    => :err
  else => :exit
}

fn put_action(edit body: List<u8>, action: Action) {
  claim body == old body + action_bytes(action)

  match action {
    :open(name) => {
      body.push('O')
      body.extend(name.bytes)
    }
    :write(payload) => {
      body.push('W')
      body.extend(payload)
    }
    :close => body.push('C')
    :exit(code) => {
      body.push('X')
      leb128.put_zigzag(edit body, code)
    }
  }
}

// The action is all that's left of the input.
fn read_action(edit input: cursor.Cursor) -> Action {
  claim every action: Action {
    if old input.rest == action_bytes(action) { succeeds and result == action }
  }

  match input.u8() {
    'O' => {
      name = input.rest.utf8() else fail Malformed {}
      :open(JobName.of(copy name) else fail Malformed {})
    }
    'W' => :write(Payload.of(copy input.rest) else fail Malformed {})
    'C' if input.is_at_end() => :close
    'X' => {
      code = input.zigzag_varint()
      if not input.is_at_end() { fail Malformed {} }
      :exit(code)
    }
    else => fail Malformed {}
  }
}

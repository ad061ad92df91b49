// One frame's fields, and their bytes. README.md describes the format.
import cursor
import leb128
import ./events { Channel, JobName, Payload, Role, Stamp }

// Stands for a channel from the frame that opens it to the frame that closes it.
pub type ChannelNumber = Size

// Only `open` names a job. The other frames have just a channel number to go by.
pub type Content = open(Channel, JobName) | write(Payload) | close | exit(Int)

pub data Frame { number: ChannelNumber, stamp: Stamp, content: Content }

pub data Malformed {}

pub fn encode(frame: Frame) -> List<u8> {
  claim result == frame_bytes(frame)

  var body = List<u8>()
  leb128.put(edit body, u64(frame.number))
  leb128.put(edit body, u64(frame.stamp.order))
  leb128.put(edit body, u64(frame.stamp.ms))
  put_content(edit body, frame.content)
  body
}

pub fn decode(body: [u8]) -> Frame {
  claim every frame: Frame {
    if body == frame_bytes(frame) { succeeds and result == frame }
  }

  var input = cursor.new(body)
  number = input.varint_size()
  order = input.varint_size()
  ms = input.varint_size()
  Frame { number, stamp: Stamp { order, ms }, content: read_content(edit input) }
}

pub proof fn reads_back(frame: Frame) { claim decode(encode(frame)) == frame }

pub spec fn frame_bytes(frame: Frame) -> List<u8> {
  // It's never taken for the end mark, and its size fits in two bytes.
  claim 1 <= result.size <= 0xffff by {
    is_short(frame.number)
    is_short(frame.stamp.order)
    is_short(frame.stamp.ms)
    if frame.content is :open(channel, _) { is_short(channel.job) }
    if frame.content is :exit(code) { is_short(leb128.zigzag(code)) }
  }

  leb128.encoding(frame.number)
    + leb128.encoding(frame.stamp.order)
    + leb128.encoding(frame.stamp.ms)
    + content_bytes(frame.content)
}

proof fn is_short(n: Int) {
  require 0 <= n < 1 << 64
  claim leb128.encoding(n).size <= 10
}

spec fn content_bytes(content: Content) -> List<u8> {
  match content {
    :open(channel, name) =>
      ['O', role_letter(channel.role)] + leb128.encoding(channel.job) + name.bytes
    :write(payload) => ['W'] + payload
    :close => ['C']
    :exit(code) => ['X'] + leb128.encoding(leb128.zigzag(code))
  }
}

table role_letter(role: Role) -> u8 {
  :out  => 'o'
  :err  => 'e'
  :exit => 'x'
}

table role_of_letter(letter: u8) -> Role? {
  'o'  => :out
  'e'  => :err
  'x'  => :exit
  else => none
}

fn put_content(edit body: List<u8>, content: Content) {
  claim body == old body + content_bytes(content)

  match content {
    :open(channel, name) => {
      body.push('O')
      body.push(role_letter(channel.role))
      leb128.put(edit body, u64(channel.job))
      body.extend(name.bytes)
    }
    :write(payload) => {
      body.push('W')
      body.extend(payload)
    }
    :close => body.push('C')
    :exit(code) => {
      body.push('X')
      leb128.put_zigzag(edit body, code)
    }
  }
}

// The content is all that's left of the input.
fn read_content(edit input: cursor.Cursor) -> Content {
  claim every content: Content {
    if old input.rest == content_bytes(content) { succeeds and result == content }
  }

  match input.u8() {
    'O' => {
      role = role_of_letter(input.u8()) else fail Malformed {}
      job = input.varint_size()
      name = input.rest.utf8() else fail Malformed {}
      :open(Channel { job, role }, JobName.of(copy name) else fail Malformed {})
    }
    'W' => :write(Payload.of(copy input.rest) else fail Malformed {})
    'C' if input.is_at_end() => :close
    'X' => {
      code = input.zigzag_varint()
      if not input.is_at_end() { fail Malformed {} }
      :exit(code)
    }
    else => fail Malformed {}
  }
}

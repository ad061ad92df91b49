// A stream of frames as bytes: a header, each frame with its size and checksum, and an end mark.
//
// A checksum covers the earlier frames too, so a frame that's lost, repeated or moved is noticed
// like one that's changed. Otherwise, losing a close and an open would join two jobs' output.
import crc
import ./damage { Damage }
import ./frames { Frame }

const header = "JMX1"
const size_bytes = 2
const checksum_bytes = 4

pub type Writer { checksum: u32 = 0 }

pub fn Writer.start(edit out: List<u8>) -> Writer {
  out.extend(header)
  Writer {}
}

pub fn Writer.put(edit self, edit out: List<u8>, frame: Frame) {
  @put_body(edit out, frames.encode(frame))
}

// Writes the end mark, which is an empty frame. Without it, a pipe whose writer died between two
// jobs would look complete.
pub fn Writer.finish(edit self, edit out: List<u8>) { @put_body(edit out, []) }

fn Writer.put_body(edit self, edit out: List<u8>, body: [u8]) {
  start = out.size
  out.put_be16(u16(body.size))
  out.extend(body)
  @checksum = crc.crc32(@checksum, out[start..])
  out.put_be32(@checksum)
}

type Stage = header | frames | ended

pub type Reader {
  pub readonly position: Size = 0,  // How many bytes have been accepted.
  unread: List<u8> = [],
  checksum: u32 = 0,
  stage: Stage = :header,
}

pub fn Reader.new() -> Reader { Reader {} }

// Takes the stream's next bytes, which may end anywhere, and passes on each frame that they
// complete. After a failure, `position` is where the trouble starts, and the reader is of no use.
pub fn Reader.feed(edit self, chunk: [u8], accept: fn(Frame) fails Damage) {
  var input = replace(edit @unread, []), at = 0
  input.extend(chunk)
  while at < input.size {
    rest = input[at..]
    used = match @stage {
      :header => @read_header(rest)
      :frames => @read_frame(rest, accept)
      :ended => fail Damage.after_end
    }

    size = used else break
    at += size
    @position += size
  }

  input.remove_range(0, at)
  @unread = input
}

// Call this when the input ends.
pub fn Reader.finish(self) {
  if @stage is not :ended { fail Damage.cut_short }
}

// This and `read_frame` return how many bytes they used, or none if they need more.
fn Reader.read_header(edit self, input: [u8]) -> Size? {
  if not header.bytes.starts_with(input.first_items(header.size)) { fail Damage.not_a_stream }
  if input.size < header.size { return none }
  @stage = :frames
  header.size
}

fn Reader.read_frame(edit self, input: [u8], accept: fn(Frame) fails Damage) -> Size? {
  body_end = size_bytes + Int(try input.be16(0))
  checksum = try input.be32(body_end)
  if checksum != crc.crc32(@checksum, input[..body_end]) { fail Damage.bad_checksum }
  @checksum = checksum

  body = input[size_bytes..body_end]
  if body.is_empty() {
    @stage = :ended
  } else {
    frame = frames.decode(body) catch _ { fail Damage.bad_frame }
    accept(frame)
  }

  body_end + checksum_bytes
}

// A stream of frames as bytes: a header, each frame with its size and checksum, and an end mark.
//
// A checksum covers the earlier frames too, so a frame that's lost, repeated or moved is noticed
// like one that's changed. Otherwise, losing a close and an open would join two jobs' output.
part proofs/wire

import crc
import ./damage { Damage }
import ./frames { Frame, frame_bytes }

const header = "JMX1"
const size_bytes = 2
const checksum_bytes = 4

// The stream that README.md describes: the header, these frames and the end mark.
pub spec fn whole_stream(sent: [Frame]) -> [u8] { stream_bytes(bodies_of(sent) + [[]]) }

pub spec fn bodies_of(sent: [Frame]) -> [List<u8>] { sent.map(frame => frame_bytes(frame)) }

// The header, and then each body with its size and checksum.
pub spec fn stream_bytes(bodies: [List<u8>]) -> [u8] {
  last = bodies.last() else return header.bytes
  earlier = bodies[..bodies.size - 1]
  stream_bytes(earlier) + wrapped(checksum_of(earlier), last)
}

spec fn checksum_of(bodies: [List<u8>]) -> u32 {
  last = bodies.last() else return 0
  crc.crc32_of(checksum_of(bodies[..bodies.size - 1]), sized(last))
}

spec fn wrapped(earlier_checksum: u32, body: [u8]) -> [u8] {
  sized(body) + big_endian_bytes(crc.crc32_of(earlier_checksum, sized(body)), 4)
}

spec fn sized(body: [u8]) -> [u8] { big_endian_bytes(body.size, 2) + body }

pub type Writer {
  checksum: u32 = 0,
  pub readonly bodies: ProofOnly<List<List<u8>>> = proof_only([]),
}
  claim @checksum == checksum_of(@bodies)

pub spec fn Writer.written(self) -> [u8] { stream_bytes(@bodies) }

// What was added to `out` is just what the stream has grown by.
pub spec fn grows_alike(old_out: [u8], out: [u8], old_stream: [u8], stream: [u8]) -> Bool {
  old_out.is_prefix_of(out) and stream == old_stream + out[old_out.size..]
}

pub fn Writer.start(edit out: List<u8>) -> Writer {
  claim result.bodies.size == 0 and out == old out + result.written()

  out.extend(header)
  Writer {}
}

pub fn Writer.put(edit self, edit out: List<u8>, frame: Frame) {
  claim @bodies == old @bodies + [frame_bytes(frame)]
  claim grows_alike(old out, out, (old self).written(), @written())

  @put_body(edit out, frames.encode(frame))
}

// Writes the end mark, which is an empty frame. Without it, a pipe whose writer died between two
// jobs would look complete.
pub fn Writer.finish(edit self, edit out: List<u8>) {
  claim @bodies == old @bodies + [[]]
  claim grows_alike(old out, out, (old self).written(), @written())

  @put_body(edit out, [])
}

fn Writer.put_body(edit self, edit out: List<u8>, body: [u8]) {
  claim @bodies == old @bodies + [body] and out == old out + wrapped(old @checksum, body)

  start = out.size
  out.put_be16(u16(body.size))
  out.extend(body)
  @checksum = crc.crc32(@checksum, out[start..])
  out.put_be32(@checksum)
  @bodies = proof_only(@bodies + [body])
}

type Stage = header | frames | ended

pub type Reader {
  pub readonly position: Size = 0,  // How many bytes have been accepted.
  unread: List<u8> = [],
  checksum: u32 = 0,
  stage: Stage = :header,
  pub readonly given: ProofOnly<List<u8>> = proof_only([]),      // All that `feed` has been given.
  pub readonly passed: ProofOnly<List<Frame>> = proof_only([]),  // The frames that were accepted,
  bodies: ProofOnly<List<List<u8>>> = proof_only([]),            // and their bodies.
}
  // What it has accepted is the start of its input, and has every size and checksum right.
  claim @accepted().is_prefix_of(@given) and @position == @accepted().size
  claim @stage is :ended or @checksum == checksum_of(@bodies)
  claim @stage is not :header or @bodies.size == 0
  claim @bodies.size == @passed.size
  claim every at, body in @bodies { 1 <= body.size <= 0xffff and reads_as(body, @passed[at]) }

spec fn reads_as(body: [u8], found: Frame) -> Bool {
  every frame: Frame { body != frame_bytes(frame) or found == frame }
}

spec fn Reader.accepted(self) -> [u8] {
  match @stage {
    :header => []
    :frames => stream_bytes(@bodies)
    :ended => stream_bytes(@bodies + [[]])
  }
}

// It hasn't failed, and it's holding on to less than a frame.
pub spec fn Reader.is_waiting(self) -> Bool {
  @given == @accepted() + @unread and needs_more(@stage, @unread)
}

spec fn needs_more(stage: Stage, input: [u8]) -> Bool {
  match stage {
    :header => input.size < 4
    :frames => input.size < 2 or input.size < 2 + 256 * input[0] + input[1] + 4
    :ended => input.size == 0
  }
}

spec fn Reader.pending(self) -> [u8] { @given[@position..] }

// The next bytes are wrong for a header, or are too many, or are a frame's worth and no end mark.
pub spec fn Reader.is_stuck(self) -> Bool {
  match @stage {
    :header => not @pending().is_prefix_of(header) and not header.bytes.is_prefix_of(@pending())
    :frames =>
      not needs_more(@stage, @pending()) and not wrapped(@checksum, []).is_prefix_of(@pending())
    :ended => @pending().size > 0
  }
}

// The next bytes are this frame's, with the right size and checksum.
pub spec fn Reader.is_before(self, frame: Frame) -> Bool {
  @stage is :frames and wrapped(@checksum, frame_bytes(frame)).is_prefix_of(@pending())
}

pub spec fn Reader.has_ended(self) -> Bool { @stage is :ended }

pub fn Reader.new() -> Reader {
  claim result.given.size == 0 and result.passed.size == 0 and result.is_waiting()

  Reader {}
}

// Takes the stream's next bytes, which may end anywhere, and passes on each frame that they
// complete. After a failure, `position` is where the trouble starts, and the reader is of no use.
pub fn Reader.feed(edit self, chunk: [u8], accept: fn(Frame) fails Damage) {
  proved require @is_waiting()
  claim @given == old @given + chunk
  claim if succeeds { @is_waiting() } else { @is_stuck() }

  @given = proof_only(@given + chunk)
  var input = replace(edit @unread, []), at = 0
  input.extend(chunk)
  while at < input.size {
    invariant 0 <= at <= input.size and @given == @accepted() + input[at..]
    invariant @given == old @given + chunk

    rest = input[at..]
    used = match @stage {
      :header => @read_header(rest)
      :frames => @read_frame(rest, accept)
      :ended => fail Damage.after_end
    }

    at += used else break
  }

  input.remove_range(0, at)
  @unread = input
}

// Call this when the input ends.
pub fn Reader.finish(self) {
  proved require @is_waiting()
  claim succeeds == @has_ended()

  // Only a whole stream passes: the header, the frames, the end mark and nothing else.
  claim if succeeds { @given == stream_bytes(@bodies + [[]]) }

  if @stage is not :ended { fail Damage.cut_short }
}

// `input` is all that hasn't been accepted.
spec fn Reader.is_at(self, input: [u8]) -> Bool { @given == @accepted() + input }

// This and `read_frame` return how many bytes they used, or none if they need more.
fn Reader.read_header(edit self, input: [u8]) -> Size? {
  proved require @stage is :header and @is_at(input)
  claim @given == old @given and @passed == old @passed
  claim if fails { @is_stuck() }
  claim if succeeds and result is some(used) { used <= input.size and @is_at(input[used..]) }
  claim if succeeds and result is none { @is_at(input) and needs_more(@stage, input) }

  if not header.bytes.starts_with(input.first_items(header.size)) { fail Damage.not_a_stream }
  if input.size < header.size { return none }
  @stage = :frames
  @position += header.size
  header.size
}

fn Reader.read_frame(edit self, input: [u8], accept: fn(Frame) fails Damage) -> Size? {
  proved require @stage is :frames and @is_at(input)
  claim @given == old @given
  claim if fails { @is_stuck() }
  claim if succeeds and result is some(used) { used <= input.size and @is_at(input[used..]) }
  claim if succeeds and result is none { @is_at(input) and needs_more(@stage, input) }

  body_end = size_bytes + Int(try input.be16(0))
  checksum = try input.be32(body_end)
  if checksum != crc.crc32(@checksum, input[..body_end]) { fail Damage.bad_checksum }

  body = input[size_bytes..body_end]
  prove input[..body_end] == sized(body)
  prove input[..body_end + checksum_bytes] == wrapped(@checksum, body)
  if body.is_empty() {
    @stage = :ended
  } else {
    frame = frames.decode(body) catch _ { fail Damage.bad_frame }
    accept(frame)
    @passed = proof_only(@passed + [frame])
    @bodies = proof_only(@bodies + [body])
  }

  @checksum = checksum
  @position += body_end + checksum_bytes
  body_end + checksum_bytes
}

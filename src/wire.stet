// A stream of frames as bytes: a header, each frame with its size and checksum, and an end mark.
//
// A checksum covers the earlier frames too, so a frame that's lost, repeated or moved is noticed
// like one that's changed.
part proofs/wire

import crc
import ./counts
import ./damage { Damage }
import ./frames { Frame, frame_bytes }

const header = "JMX2"
const old_header = "JMX1"
const size_bytes = 2
const checksum_bytes = 4

// The stream that README.md describes: the header, these frames and the end mark.
pub spec fn whole_stream(sent: [Frame]) -> [u8] { stream_bytes(bodies_of(sent) + [[]]) }

pub spec fn bodies_of(sent: [Frame]) -> [List<u8>] { sent.map(frame => frame_bytes(frame)) }

// The header, and then each body with its size and checksum.
pub spec fn stream_bytes(bodies: [List<u8>]) -> [u8] {
  last = bodies.last() else return header.bytes
  earlier = bodies[..bodies.size - 1]
  stream_bytes(earlier) + wrapped(checksum_of(earlier), last)
}

spec fn checksum_of(bodies: [List<u8>]) -> u32 {
  last = bodies.last() else return 0
  crc.crc32_of(checksum_of(bodies[..bodies.size - 1]), sized(last))
}

spec fn wrapped(earlier_checksum: u32, body: [u8]) -> [u8] {
  sized(body) + big_endian_bytes(crc.crc32_of(earlier_checksum, sized(body)), 4)
}

spec fn sized(body: [u8]) -> [u8] { big_endian_bytes(body.size, 2) + body }

pub type Writer {
  checksum: u32 = 0,
  pub readonly bodies: ProofOnly<List<List<u8>>> = proof_only([]),
}
  claim @checksum == checksum_of(@bodies)

pub spec fn Writer.written(self) -> [u8] { stream_bytes(@bodies) }

// What was added to `out` is just what the stream has grown by.
pub spec fn grows_alike(old_out: [u8], out: [u8], old_stream: [u8], stream: [u8]) -> Bool {
  old_out.is_prefix_of(out) and stream == old_stream + out[old_out.size..]
}

pub fn Writer.start(edit out: List<u8>) -> Writer {
  claim result.bodies.size == 0 and out == old out + result.written()

  out.extend(header)
  Writer {}
}

pub fn Writer.put(edit self, edit out: List<u8>, frame: Frame) {
  claim @bodies == old @bodies + [frame_bytes(frame)]
  claim grows_alike(old out, out, (old self).written(), @written())

  @put_body(edit out, frames.encode(frame))
}

// Writes the end mark, which is an empty frame. Without it, a pipe whose writer died between two
// jobs would look complete.
pub fn Writer.finish(edit self, edit out: List<u8>) {
  claim @bodies == old @bodies + [[]]
  claim grows_alike(old out, out, (old self).written(), @written())

  @put_body(edit out, [])
}

fn Writer.put_body(edit self, edit out: List<u8>, body: [u8]) {
  claim @bodies == old @bodies + [body] and out == old out + wrapped(old @checksum, body)

  start = out.size
  out.put_be16(u16(body.size))
  out.extend(body)
  @checksum = crc.crc32(@checksum, out[start..])
  out.put_be32(@checksum)
  @bodies = proof_only(@bodies + [body])
}

type Stage = header | frames | ended

pub type Reader {
  // Where the last frame that `next` returned starts, or else where `next` stopped.
  pub readonly position: Size = 0,
  buffer: List<u8> = [],
  at: Size = 0,       // How much of the buffer has been accepted,
  dropped: Size = 0,  // and how many bytes came before it.
  checksum: u32 = 0,
  stage: Stage = :header,
  pub readonly given: ProofOnly<List<u8>> = proof_only([]),      // All that `add` has been given.
  pub readonly passed: ProofOnly<List<Frame>> = proof_only([]),  // The frames that `next` returned,
  bodies: ProofOnly<List<List<u8>>> = proof_only([]),            // and their bodies.
}
  // What it has accepted is the start of its input, and has every size and checksum right.
  claim @at <= @buffer.size and @given == @accepted() + @pending()
  claim @dropped + @at == @accepted().size
  claim @stage is :ended or @checksum == checksum_of(@bodies)
  claim @stage is not :header or @bodies.size == 0
  claim @bodies.size == @passed.size
  claim every i, body in @bodies { 1 <= body.size <= 0xffff and reads_as(body, @passed[i]) }

spec fn reads_as(body: [u8], found: Frame) -> Bool {
  every frame: Frame { body != frame_bytes(frame) or found == frame }
}

spec fn Reader.accepted(self) -> [u8] {
  match @stage {
    :header => []
    :frames => stream_bytes(@bodies)
    :ended => stream_bytes(@bodies + [[]])
  }
}

spec fn Reader.pending(self) -> [u8] { @buffer[min(@at, @buffer.size)..] }

// It's holding on to less than a frame.
pub spec fn Reader.is_waiting(self) -> Bool {
  rest = @pending()
  match @stage {
    :header => rest.size < 4
    :frames => rest.size < 2 or rest.size < 2 + 256 * rest[0] + rest[1] + 4
    :ended => rest.size == 0
  }
}

// The next bytes aren't what a writer could have put there.
pub spec fn Reader.is_at_damage(self) -> Bool {
  rest = @pending()
  match @stage {
    :header => not rest.is_prefix_of(header) and not header.bytes.is_prefix_of(rest)
    :frames => not @is_waiting()
      and not wrapped(@checksum, []).is_prefix_of(rest)
      and every frame: Frame {
        not wrapped(@checksum, frame_bytes(frame)).is_prefix_of(rest)
      }
    :ended => rest.size > 0
  }
}

pub spec fn Reader.has_ended(self) -> Bool { @stage is :ended }

pub fn Reader.new() -> Reader {
  claim result.given.size == 0 and result.passed.size == 0 and result.is_waiting()

  Reader {}
}

// Takes the stream's next bytes, which may end anywhere.
pub fn Reader.add(edit self, chunk: [u8]) {
  claim @given == old @given + chunk and @passed == old @passed

  @buffer.remove_range(0, @at)
  @dropped = counts.plus(@dropped, @at)
  @at = 0
  @buffer.extend(chunk)
  @given = proof_only(@given + chunk)
}

// Returns none if it needs more bytes. It never gets past damage.
pub fn Reader.next(edit self) -> Frame? {
  claim @given == old @given
  claim @passed
    == if succeeds and result is some(frame) { old @passed + [frame] } else { old @passed }
  claim if succeeds and result is none { @is_waiting() }
  claim if fails { @is_at_damage() }

  if @stage is :header and not @read_header() { return none }
  @position = counts.plus(@dropped, @at)
  if @stage is :frames and @read_frame() is some(frame) { return frame }
  @position = counts.plus(@dropped, @at)
  if @stage is :ended and @at < @buffer.size { fail Damage.after_end }
  none
}

// Call this when the input ends, and `next` has returned none.
pub fn Reader.finish(self) {
  proved require @is_waiting()
  claim succeeds == @has_ended()

  // Only a whole stream passes: the header, the frames, the end mark and nothing else.
  claim if succeeds { @given == stream_bytes(@bodies + [[]]) }

  if @stage is not :ended { fail Damage.cut_short }
}

// Returns false if it needs more bytes.
fn Reader.read_header(edit self) -> Bool {
  proved require @stage is :header
  claim @given == old @given and @passed == old @passed
  claim if fails { @is_at_damage() } else if result { @stage is :frames } else { @is_waiting() }

  input = @buffer[@at..]
  if input.starts_with(old_header) { fail Damage.old_format }
  if not header.bytes.starts_with(input.first_items(header.size)) { fail Damage.not_a_stream }
  if input.size < header.size { return false }
  @stage = :frames
  @at += header.size
  true
}

// Returns none if it needs more bytes, or has read the end mark.
fn Reader.read_frame(edit self) -> Frame? {
  proved require @stage is :frames
  claim @given == old @given
  claim @passed
    == if succeeds and result is some(frame) { old @passed + [frame] } else { old @passed }
  claim if succeeds and result is none { @stage is :ended or @is_waiting() }
  claim if fails { @is_at_damage() }

  input = @buffer[@at..]
  body_end = size_bytes + Int(try input.be16(0))
  checksum = try input.be32(body_end)
  body = input[size_bytes..body_end]
  prove input[..body_end] == sized(body)
  if checksum != crc.crc32(@checksum, input[..body_end]) { fail Damage.bad_checksum }

  prove input[..body_end + checksum_bytes] == wrapped(@checksum, body)
  var found: Frame? = none
  if body.is_empty() {
    @stage = :ended
  } else {
    frame = frames.decode(body) catch _ { fail Damage.bad_frame }
    @passed = proof_only(@passed + [frame])
    @bodies = proof_only(@bodies + [body])
    found = frame
  }

  @checksum = checksum
  @at += body_end + checksum_bytes
  found
}

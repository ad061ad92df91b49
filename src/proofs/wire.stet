// Why a reader finds just the frames that were written.
part of wire

// A reader that's given the start of a whole stream has passed on the start of its frames. It has
// ended only if it was given the last byte, and it finds no damage.
pub proof fn Reader.follows(self, sent: [Frame]) {
  require @given.is_prefix_of(whole_stream(sent))
  claim @passed.is_prefix_of(sent)
  claim if @has_ended() { @given == whole_stream(sent) and @passed == sent }
  claim if @is_waiting() and @given == whole_stream(sent) { @has_ended() }
  claim not @is_at_damage()

  all = bodies_of(sent) + [[]]
  if @stage is :header { grows(all, 0) }
  if @stage is :ended { same_bodies(@bodies + [[]], all) }
  if @stage is :frames {
    same_bodies(@bodies, all)
    grows(all, @bodies.size + 1)
    prove all[..@bodies.size] == @bodies
    next = wrapped(@checksum, all[@bodies.size])
    prove stream_bytes(all[..@bodies.size + 1]) == @accepted() + next
    tells_size(@checksum, all[@bodies.size])
    prove @pending().is_prefix_of(next) or next.is_prefix_of(@pending())
  }
}

// Bytes can be split into bodies in only one way.
proof fn same_bodies(some_bodies: [List<u8>], all: [List<u8>]) {
  require every body in some_bodies { body.size <= 0xffff }
  require every body in all { body.size <= 0xffff }
  require stream_bytes(some_bodies).is_prefix_of(stream_bytes(all))
  claim some_bodies.is_prefix_of(all)

  if some_bodies.last() is some(last) {
    count = some_bodies.size - 1
    earlier = some_bodies[..count]
    same_bodies(earlier, all)
    grows(all, count + 1)

    // Both go on with the same two bytes, so their next bodies have the same size.
    tells_size(checksum_of(earlier), last)
    tells_size(checksum_of(earlier), all[count])
  }
}

proof fn grows(bodies: [List<u8>], count: Int) {
  require 0 <= count <= bodies.size
  claim stream_bytes(bodies[..count]).is_prefix_of(stream_bytes(bodies))

  if count < bodies.size { grows(bodies[..bodies.size - 1], count) }
}

proof fn tells_size(checksum: u32, body: [u8]) {
  require body.size <= 0xffff

  spec bytes = wrapped(checksum, body)
  claim bytes.size == body.size + 6 and 256 * bytes[0] + bytes[1] == body.size
  claim bytes[2..2 + body.size] == body
}

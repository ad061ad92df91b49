import ./events { Action, Channel, Event, Stamp, max_payload_bytes }

fn frame(order: Size, take action: Action) -> Frame {
  channel = Channel { job: 1, role: :out }
  Frame { number: 0, event: Event { stamp: Stamp { order, ms: 0 }, channel, action } }
}

fn sample() -> List<Frame> {
  [frame(0, :open("cc")), frame(1, :write("hi\n".bytes)), frame(2, :close)]
}

// The header, each frame and the end mark, as separate lists.
fn parts(sent: [Frame]) -> List<List<u8>> {
  var all = List<List<u8>>(), out = List<u8>()
  var writer = Writer.start(edit out)
  for each_frame in sent {
    all.push(replace(edit out, []))
    writer.put(edit out, each_frame)
  }

  all.push(replace(edit out, []))
  writer.finish(edit out)
  all + [out]
}

fn joined(lists: [List<u8>]) -> List<u8> { lists.flat_map(list => copy list) }

fn read_all(stream: [u8], chunk_size: Size = 1000) -> (List<Frame>, Damage?) {
  var reader = Reader.new(), found = List<Frame>()
  {
    for chunk in stream.chunks(chunk_size) {
      reader.add(chunk)
      while reader.next() is some(next) { found.push(next) }
    }

    reader.finish()
  } catch damage {
    return (found, damage)
  }

  (found, none)
}

test "an empty stream, with its checksum from another implementation" {
  expect joined(parts([])) == ['J', 'M', 'X', '2', 0, 0, 0x41, 0xd9, 0x12, 0xff]
}

test "frames read back, however the bytes arrive" (sent: List<Frame>, chunk_size: u8) {
  expect read_all(joined(parts(sent)), Int(chunk_size) + 1) == (sent, none)
}

test "the largest frames fit" {
  most = Size.largest()
  stamp = Stamp { order: most, ms: most }
  channel = Channel { job: most, role: :exit }
  sent = [
    Action.open("n".repeat(max_payload_bytes)),
    :write(List.filled(max_payload_bytes, u8(7))),
  ].map(action => Frame { number: most, event: Event { stamp, channel, action } })

  expect read_all(joined(parts(sent))) == (sent, none)
}

test "a stream that's cut anywhere gives its first frames, and says so" {
  stream = joined(parts(sample()))
  (found, damage) = read_all(stream[..each(0..stream.size)])
  expect found == sample()[..found.size] and damage == :cut_short
}

test "any flipped bit is noticed, and no wrong frame is passed on" {
  var stream = joined(parts(sample()))
  stream[each(0..stream.size)] ^= u8(1) << each(0..8)
  (found, damage) = read_all(stream)
  expect found == sample()[..found.size] and damage is not none
}

test "reading stops at a frame that's lost or repeated" {
  var all = parts(sample())
  at = each(1..=3)
  if each(true, false) { all.remove(at) } else { all.insert(at, copy all[at + 1]) }
  expect read_all(joined(all)) == (copy sample()[..at - 1], :bad_checksum)
}

test "other files, and a second stream, are refused" {
  expect read_all("JMX1", each(1, 4)) == ([], :old_format)
  expect read_all("JMX3") == ([], :not_a_stream)
  expect read_all("x") == ([], :not_a_stream)
  expect read_all(joined(parts(sample()) + parts([]))) == (sample(), :after_end)
}

test "a frame that makes no sense is refused, though its checksum is right" {
  var out = List<u8>()
  var writer = Writer.start(edit out)
  writer.put_body(edit out, [0, 0, 0, 0, '?'])
  expect read_all(out) == ([], :bad_frame)
}

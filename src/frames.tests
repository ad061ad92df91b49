fn on_channel_7(
  take action: Action,
  channel: Channel = Channel { job: 5, role: :err },
) -> List<u8> {
  encode(Frame { number: 7, event: Event { stamp: Stamp { order: 2, ms: 300 }, channel, action } })
}

test "each kind of frame, worked by hand" {
  start: List<u8> = [7, 2, 0xac, 0x02, 16]
  expect on_channel_7(:open("cc")) == start + ['O', 'c', 'c']
  expect on_channel_7(:write([0, 0xff])) == start + ['W', 0, 0xff]
  expect on_channel_7(:close) == start + ['C']
  expect on_channel_7(:exit(-9)) == start + ['X', 17]
}

test "a channel's id is three times its job's, plus its role" {
  expect on_channel_7(:close, Channel { job: 0, role: :out })[4..] == [0, 'C']
  expect on_channel_7(:close, Channel { job: 41, role: :exit })[4..] == [125, 'C']
  expect on_channel_7(:close, Channel { job: 100, role: :err })[4..] == [0xad, 0x02, 'C']
}

test "a job's id that's over the limit is refused" {
  var body: List<u8> = [0, 0, 0]
  leb128.put(edit body, each(u64(3 * Size.largest() + 3), u64.max_value()))
  expect decode(body + ['C']) fails Malformed {}
}

test "a frame reads back" (frame: Frame) { expect decode(encode(frame)) == frame }

test "a frame with a missing, unknown or extra field is refused" {
  content = each("", "?", "O", "C0", "X", "X00")
  expect decode(concat([[0, 0, 0, 0], content])) fails _
}

test "a job's name has to be text" { expect decode([0, 0, 0, 3, 'O', 0xff]) fails _ }

test "a name or a piece of output that's over the limit is refused" {
  start = concat([[0, 0, 0, 3], each("W", "O")])
  expect decode(start + List.filled(65_000, u8('n'))) succeeds
  expect decode(start + List.filled(65_001, u8('n'))) fails Malformed {}
}

fn on_channel_7(take content: Content) -> List<u8> {
  encode(Frame { number: 7, stamp: Stamp { order: 2, ms: 300 }, content })
}

test "each kind of frame, worked by hand" {
  start: List<u8> = [7, 2, 0xac, 0x02]
  expect on_channel_7(:open(Channel { job: 5, role: :err }, "cc"))
    == start + ['O', 'e', 5, 'c', 'c']
  expect on_channel_7(:write([0, 0xff])) == start + ['W', 0, 0xff]
  expect on_channel_7(:close) == start + ['C']
  expect on_channel_7(:exit(-9)) == start + ['X', 17]
}

test "a frame reads back" (frame: Frame) { expect decode(encode(frame)) == frame }

test "a frame with a missing, unknown or extra field is refused" {
  content = each("", "?", "Oo", "Oo1", "Oz1name", "C0", "X", "X00")
  expect decode(concat([[0, 0, 0], content])) fails _
}

test "a job's name has to be text" { expect decode([0, 0, 0, 'O', 'o', 1, 0xff]) fails _ }

test "a name or a piece of output that's over the limit is refused" {
  start = concat([[0, 0, 0], each("W", "Oo1")])
  expect decode(start + List.filled(65_000, u8('n'))) succeeds
  expect decode(start + List.filled(65_001, u8('n'))) fails Malformed {}
}

fn Lines.texts(edit self, channel: Channel, output: Str) -> List<Text> {
  @add(channel, output).map(line => line.utf8_lossy())
}

test "a half line waits for its own channel" {
  out = Channel { job: 1, role: :out }
  other = each(Channel { job: 1, role: :err }, Channel { job: 2, role: :out })
  var lines = Lines.new()
  expect lines.texts(out, "one\n\ntw") == ["one", ""]
  expect lines.texts(other, "x\ny") == ["x"]
  expect lines.texts(out, "o\nthr") == ["two"]
  expect lines.take_half_line(out) == "thr".bytes
  expect lines.take_half_line(out).is_empty()
  expect lines.take_half_line(other) == "y".bytes
}

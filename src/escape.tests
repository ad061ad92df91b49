fn escaped(raw: [u8]) -> Text {
  var out = List<u8>()
  put(edit out, raw)
  out.into_text() else panic("escaped text is UTF-8")
}

test "text is kept, and the rest is spelled out" {
  expect escaped("a\té ✓ \\") == "a\té ✓ \\"
  expect escaped([0x1b, '[', 'K', '\r', '\n', 0x7f]) == `\x1b[K\x0d\x0a\x7f`
  expect escaped([0xff, 'a', 0xc3]) == `\xffa\xc3`
  expect escaped("\u{202e}\u{9b}") == `\xe2\x80\xae\xc2\x9b`
}

test "nothing unsafe gets through" (raw: List<u8>) {
  for char in escaped(raw).chars { expect char == '\t' or not char.is_unsafe_to_print() }
}

// Makes a job's bytes safe to show, so that they can't move the cursor and paint over a label.

// `raw` from `at` on, a character at a time.
pub spec fn escaped_from(raw: [u8], at: Int) -> [u8] {
  decreases raw.size - at

  // Nothing is left that could start a new line, or begin a terminal's command.
  claim every byte in result { byte == '\t' or (byte >= ' ' and byte != 0x7f) }

  if not (0 <= at < raw.size) { return [] }
  if raw[at] is ' '..='~' | '\t' { return [raw[at]] + escaped_from(raw, at + 1) }
  if raw.decode_char(at) is some((char, size)) and not char.is_unsafe_to_print() {
    return raw[at..at + size] + escaped_from(raw, at + size)
  }

  digits = "0123456789abcdef"
  ['\\', 'x', digits[raw[at] / 16], digits[raw[at] % 16]] + escaped_from(raw, at + 1)
}

// Appends `raw` with control characters and invalid UTF-8 spelled out. Tabs are kept.
pub fn put(edit out: List<u8>, raw: [u8]) {
  claim out == old out + escaped_from(raw, 0)

  var at = 0
  while at < raw.size {
    invariant 0 <= at <= raw.size and out + escaped_from(raw, at) == old out + escaped_from(raw, 0)

    plain_end = raw.skip(at, plain_ascii)
    proof keeps_plain_text(raw, at, plain_end)
    out.extend(raw[at..plain_end])
    at = plain_end
    if at == raw.size { break }

    if raw.decode_char(at) is some((char, size)) and not char.is_unsafe_to_print() {
      out.extend(raw[at..at + size])
      at += size
    } else {
      out.extend("\\x{Int(raw[at]).hex(2)}")
      at += 1
    }
  }
}

const plain_ascii = ascii_set_where(c => c is ' '..='~' | '\t')

proof fn keeps_plain_text(raw: [u8], from: Int, to: Int) {
  require 0 <= from <= to <= raw.size and every i in from..to { raw[i] is ' '..='~' | '\t' }
  decreases to - from
  claim escaped_from(raw, from) == raw[from..to] + escaped_from(raw, to)

  if from < to { keeps_plain_text(raw, from + 1, to) }
}

// Makes a job's bytes safe to show, so that they can't move the cursor and paint over a label.

// Appends `raw` with control characters and invalid UTF-8 spelled out. Tabs are kept.
pub fn put(edit out: List<u8>, raw: [u8]) {
  var at = 0
  while at < raw.size {
    plain_end = raw.skip(at, plain_ascii)
    out.extend(raw[at..plain_end])
    at = plain_end
    if at == raw.size { break }

    if raw.decode_char(at) is some((char, size)) and not char.is_unsafe_to_print() {
      out.extend(raw[at..at + size])
      at += size
    } else {
      out.extend("\\x{Int(raw[at]).hex(2)}")
      at += 1
    }
  }
}

const plain_ascii = ascii_set_where(c => c is ' '..='~' | '\t')

// What a channel's file is called.
import unicode
import ./events { Channel }

// Leaves room for the id and the role within the 255 bytes that file systems allow.
const max_name_bytes = 100

// The id alone makes the name unique, so it's safe to shorten and simplify the rest.
pub fn file_name(channel: Channel, job_name: Str) -> Text {
  claim "{channel.job}-".bytes.is_prefix_of(result)
    and result.bytes.ends_with(".{channel.role.name}")

  // It's one name in the folder: not a path, nor `.` or `..`, nor too long to create.
  claim not result.bytes.has('/') and not result.bytes.has('\\') and not result.bytes.has(0)
  claim result.size <= 255 and result.bytes[0] is '0'..='9'

  "{channel.job}-{simplified(job_name.first_bytes(max_name_bytes))}.{channel.role.name}"
}

// No two channels share a file, whatever their jobs are called.
pub proof fn are_distinct(a: Channel, a_name: Str, b: Channel, b_name: Str) {
  claim a == b or file_name(a, a_name) != file_name(b, b_name)
}

fn simplified(name: Str) -> Text {
  claim result.size <= name.size
  claim every byte in result.bytes { is_harmless(byte) }

  var simple = ""
  for char in name.chars {
    simple.push_char(
      if unicode.is_letter(char) or char is '0'..='9' | '-' | '.' { char } else { '_' }
    )
  }

  simple
}

spec fn is_harmless(byte: u8) -> Bool {
  byte >= 0x80 or byte is 'a'..='z' | 'A'..='Z' | '0'..='9' | '-' | '.' | '_'
}

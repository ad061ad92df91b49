// The input to `run`: a line of `NAME: COMMAND` for each job.
import ./events { JobName, max_payload_bytes }

pub data Entry { name: JobName, command: List<u8> }

pub data InvalidEntry { reason: Text }

const indent = ascii_set(" \t")

// Returns none for a blank line or a comment.
pub fn parse(line: [u8]) -> Entry? {
  if line.trim().is_empty() or line.get(line.skip(0, indent)) == '#' { return none }
  (before, some(after)) = line.cut_bytes(": ")
    else fail InvalidEntry { reason: "expected NAME: COMMAND" }
  text = before.trim().utf8() else fail InvalidEntry { reason: "the name isn't UTF-8" }
  name = JobName.of(text)
    else fail InvalidEntry { reason: "a name has 1 to {max_payload_bytes} bytes" }
  command = after.trim()
  if command.is_empty() { fail InvalidEntry { reason: "the command is empty" } }
  if command.has(0) { fail InvalidEntry { reason: "a command can't hold a NUL" } }
  Entry { name, command }
}

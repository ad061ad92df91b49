// Reads `run`'s list or `pack`'s samples a line at a time, until they end or a signal comes.
import io
import ./counts
import ./signals { should_stop }

// Returns the next line that isn't blank. If it fails, a line that has partly arrived is still
// unread.
pub fn next_line(edit input: io.Reader, edit line_number: Size) -> List<u8>? {
  loop {
    if not input.buffered().has('\n') and should_stop() { fail stopped(input) }
    line = try input.read_line()
    line_number = counts.plus(line_number, 1)
    if not line.trim().is_empty() { return line }
  }
}

pub fn stopped(input: io.Reader) -> io.Error { io.Error { path: input.name, reason: :canceled } }

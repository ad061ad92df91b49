// Puts each channel's output back together into whole lines.
import ./events { Channel }

pub type Lines { half_lines: Map<Channel, List<u8>> = Map() }
  claim every _, half_line in @half_lines { not half_line.has('\n') }

pub fn Lines.new() -> Lines { Lines {} }

spec fn Lines.held(self, channel: Channel) -> [u8] {
  if @half_lines.get(channel) is some(half_line) { half_line } else { [] }
}

spec fn with_newlines(lines: [List<u8>]) -> [u8] { lines.flat_map(line => line + ['\n']) }

// Returns the lines that `output` completes, without their newlines.
pub fn Lines.add(edit self, channel: Channel, output: [u8]) -> List<List<u8>> {
  // The lines are this channel's own bytes, with none lost, added or moved.
  claim with_newlines(result) + @held(channel) == (old self).held(channel) + output
  claim every line in result { not line.has('\n') }
  claim every other: Channel { other == channel or @held(other) == (old self).held(other) }

  var line = @take_half_line(channel), whole = List<List<u8>>(), rest = output
  while rest.find('\n') is some(end) {
    invariant with_newlines(whole) + line + rest == (old self).held(channel) + output
    invariant not line.has('\n') and every done in whole { not done.has('\n') }

    line.extend(rest[..end])
    whole.push(replace(edit line, []))
    rest = rest[end + 1..]
  }

  line.extend(rest)
  if not line.is_empty() { @half_lines[channel] = line }
  whole
}

// Removes and returns what the channel has written since its last newline, which may be nothing.
pub fn Lines.take_half_line(edit self, channel: Channel) -> List<u8> {
  claim result == (old self).held(channel) and @held(channel).size == 0
  claim every other: Channel { other == channel or @held(other) == (old self).held(other) }

  @half_lines.swap_remove(channel) else []
}

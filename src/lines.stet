// Puts each channel's output back together into whole lines.
import ./events { Channel }

pub type Lines { half_lines: Map<Channel, List<u8>> = Map() }
  claim every _, half_line in @half_lines { not half_line.has('\n') }

pub fn Lines.new() -> Lines {
  claim every channel: Channel { result.held(channel).size == 0 }

  Lines {}
}

pub spec fn Lines.held(self, channel: Channel) -> [u8] {
  if @half_lines.get(channel) is some(half_line) { half_line } else { [] }
}

pub spec fn with_newlines(lines: [List<u8>]) -> [u8] { lines.flat_map(line => line + ['\n']) }

// The lines that have a newline after them.
pub spec fn whole_lines(text: [u8]) -> [List<u8>] {
  decreases text.size
  claim every line in result { not line.has('\n') }

  end = text.find_where(byte => byte == '\n') else return []
  [text[..end]] + whole_lines(text[end + 1..])
}

// What follows the last newline.
pub spec fn unfinished_line(text: [u8]) -> [u8] {
  decreases text.size
  claim not result.has('\n')

  end = text.find_where(byte => byte == '\n') else return text
  unfinished_line(text[end + 1..])
}

pub proof fn splits_exactly(text: [u8]) {
  decreases text.size
  claim with_newlines(whole_lines(text)) + unfinished_line(text) == text

  if text.find_where(byte => byte == '\n') is some(end) { splits_exactly(text[end + 1..]) }
}

// Returns the lines that `output` completes, without their newlines.
pub fn Lines.add(edit self, channel: Channel, output: [u8]) -> List<List<u8>> {
  spec text = (old self).held(channel) + output

  claim result == whole_lines(text) and @held(channel) == unfinished_line(text)

  // The lines are this channel's own bytes, with none lost, added or moved.
  claim with_newlines(result) + @held(channel) == (old self).held(channel) + output
  claim every line in result { not line.has('\n') }
  claim every other: Channel { other == channel or @held(other) == (old self).held(other) }

  var line = @take_half_line(channel), whole = List<List<u8>>(), rest = output
  while rest.find('\n') is some(end) {
    invariant with_newlines(whole) + line + rest == (old self).held(channel) + output
    invariant whole + whole_lines(line + rest) == whole_lines(text)
    invariant unfinished_line(line + rest) == unfinished_line(text)
    invariant not line.has('\n') and every done in whole { not done.has('\n') }

    prove (line + rest).find_where(byte => byte == '\n') == line.size + end
    line.extend(rest[..end])
    whole.push(replace(edit line, []))
    rest = rest[end + 1..]
  }

  line.extend(rest)
  if not line.is_empty() { @half_lines[channel] = line }
  whole
}

// Removes and returns what the channel has written since its last newline, which may be nothing.
pub fn Lines.take_half_line(edit self, channel: Channel) -> List<u8> {
  claim result == (old self).held(channel) and @held(channel).size == 0
  claim every other: Channel { other == channel or @held(other) == (old self).held(other) }

  @half_lines.swap_remove(channel) else []
}

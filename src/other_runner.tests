// Streams that another runner might send, which `pack` never does: numbers are taken over without a
// close, output follows an exit, channels are never opened, and times go back.
import crc
import random { Rng }
import ./by_hand { framed }
import ./damage { Damage }
import ./events { Action, Channel, Event, Role, Stamp }
import ./frames { Frame }
import ./stream_model { fault_in, name_in, names, owner, seen_in }

// Ids needn't start from 1 or be close together.
const job_ids: List<Size> = [0, 1, 11, 300, 1 << 56]

// The output is cut at any byte, so these are often split between frames.
const words: List<List<u8>> = [
  ['x'],
  ['y', '\t'],
  ['\n'],
  ['\n'],
  ['\r', '\n'],
  ['\r'],
  [0x1b],
  [0xff],
  [0xc3, 0xa9],
]

fn pick<T: Copy>(edit rng: Rng, choices: [T]) -> T { choices[rng.below(choices.size)] }

// The frames of a whole stream, in the order in which they're sent.
pub fn whole(edit rng: Rng) -> List<Frame> {
  var sent = List<Frame>()
  for _ in 0..rng.below(150) {
    frame = next_frame(edit rng, sent)
    if fault_in(sent, frame) is none { sent.push(frame) }
  }

  // Any order of writing will do that keeps each job's frames in the order that they have here.
  var unnumbered = seen_in(sent), places = List.filled_by(sent.size, at => at)
  for order in 0..sent.size {
    job = unnumbered[if rng.chance(0.5) { 0 } else { rng.below(unnumbered.size) }].channel.job
    first = unnumbered.find_where(seen => seen.channel.job == job) else panic("it was just picked")
    sent[places.remove(first)].event.stamp.order = order
    unnumbered.remove(first)
  }

  sent
}

// A frame that may or may not be allowed after `earlier`.
fn next_frame(edit rng: Rng, earlier: [Frame]) -> Frame {
  number = pick(edit rng, [0, 1, 2, 200])
  all = seen_in(earlier)
  var channel = owner(earlier, number) else any_channel(edit rng)
  action: Action = match rng.below(12) {
    0..=2 => {
      channel = any_channel(edit rng)
      first = all.first_where(seen => seen.channel.job == channel.job)
      :open(copy if first is some(seen) { name_in(seen) } else { pick(edit rng, names).text })
    }
    3 => :close
    4..=6 if channel.role != :out => :exit(pick(edit rng, [0, 1, -9, Int.min_value()]))
    else => :write(more_output(edit rng, stream_model.output(all, channel)))
  }

  ms = pick(edit rng, [0, 7, 1000, 12_345, 123_456_789])
  Frame { number, event: Event { stamp: Stamp { order: earlier.size, ms }, channel, action } }
}

fn any_channel(edit rng: Rng) -> Channel {
  Channel { job: pick(edit rng, job_ids), role: pick(edit rng, Role.all) }
}

fn more_output(edit rng: Rng, written: [u8]) -> List<u8> {
  var more = List<u8>()
  if written.last() == 0xc3 { more.push(0xa9) }
  if written.last() == '\r' and rng.chance(0.5) { more.push('\n') }
  for _ in 0..rng.below(5) { more.extend(pick(edit rng, words)) }
  if rng.chance(0.5) { more.pop() }
  more
}

// A stream, what can be trusted of it, and where the trouble starts.
pub data Broken { stream: List<u8>, trusted: List<Frame>, position: Size }

pub const end_mark_bytes = 6

pub fn end_of(sent: [Frame]) -> Size { framed(sent).size - end_mark_bytes }

// Returns none if this try found no way to do that damage.
pub fn broken(edit rng: Rng, damage: Damage) -> Broken? {
  var sent = whole(edit rng)
  if sent.is_empty() { return none }

  var stream = framed(sent)
  at = rng.below(sent.size)
  (start, end) = (end_of(sent[..at]), end_of(sent[..=at]))
  match damage {
    :not_a_stream => {
      stream[rng.below(4)] ^= u8(rng.between(1, 255))
      if stream.starts_with("JMX1") { return none }
      return Broken { stream, trusted: [], position: 0 }
    }
    :old_format => {
      stream[3] = '1'
      return Broken { stream, trusted: [], position: 0 }
    }
    :after_end => {
      more = rng.bytes(rng.between(1, 9))
      return Broken { stream: stream + more, trusted: sent, position: stream.size }
    }
    :left_out => {
      gap = sent[at].event.stamp.order
      for edit frame in sent {
        if frame.event.stamp.order >= gap { frame.event.stamp.order += 1 }
      }

      return Broken { stream: framed(sent), trusted: sent, position: framed(sent).size }
    }
    :cut_short => stream.truncate(rng.between(start, end - 1))
    :bad_checksum => if rng.chance(0.5) {
      stream.remove_range(start, end)
    } else {
      stream[rng.between(start + 2, end - 1)] ^= u8(rng.between(1, 255))
    }
    :bad_frame => {
      sent.insert(at, Frame { ..sent[at], event: Event { ..sent[at].event, action: :close } })
      stream = framed(sent)
      garble(edit stream, sent[..=at])
    }
    :not_open | :wrong_owner | :reopened | :renamed | :wrong_channel | :out_of_order => {
      sent.insert(at, try forbidden_frame(edit rng, sent[..at], damage))
      stream = framed(sent)
    }
  }

  Broken { stream, trusted: copy sent[..at], position: start }
}

// Gives the last of `sent`, which is a close, an unknown letter and the checksum to go with it.
fn garble(edit stream: List<u8>, sent: [Frame]) {
  start = end_of(sent[..sent.size - 1])
  checksum_at = end_of(sent) - 4
  stream[checksum_at - 1] = '?'
  earlier = if sent.size == 1 { 0 } else { stream.be32(start - 4) else panic("a frame ends there") }
  for at, byte in crc.crc32(earlier, stream[start..checksum_at]).be_bytes() {
    stream[checksum_at + at] = byte
  }
}

fn forbidden_frame(edit rng: Rng, earlier: [Frame], damage: Damage) -> Frame? {
  for _ in 0..100 {
    var frame = next_frame(edit rng, earlier)
    frame.event.stamp.order = rng.below(150)
    if rng.chance(0.2) and frame.event.action is :open(_) {
      frame.event.action = :open(copy pick(edit rng, names).text)
    } else if rng.chance(0.2) {
      frame.event.action = :exit(0)
    } else if rng.chance(0.2) {
      frame.event.channel.role = pick(edit rng, Role.all)
    } else if rng.chance(0.2) {
      frame.event.channel.job = pick(edit rng, job_ids)
    }

    if fault_in(earlier, frame) == damage { return frame }
  }

  none
}

test "the other runner's streams often have what pack's never do" {
  var found = Map<Text, Int>()
  for seed in 0..40 {
    var rng = random.new(u64(seed))
    sent = whole(edit rng)
    all = seen_in(sent)
    for at, seen in all {
      earlier = all[..at]
      job = stream_model.jobs_in(earlier).first_where(each => each.id == seen.channel.job)
      if earlier.any(other => other.stamp.order > seen.stamp.order) { found.increment("overtaken") }

      held = stream_model.output(earlier, stream_model.owner(sent[..at], sent[at].number)).last()
      match seen.action {
        :open(_) => if held is some(byte) and byte != '\n' { found.increment("taken over") }
        :write(bytes) => {
          if job?.exit_code is not none { found.increment("output after exit") }
          if held == '\r' and bytes.first() == '\n' { found.increment("split CR LF") }
          if held == 0xc3 { found.increment("split character") }
        }
        :close => {}
        :exit(_) => if all.all(other => other.channel != Channel { ..seen.channel, role: :out }) {
          found.increment("never opened")
        }
      }
    }
  }

  expect found.size == 6 and found.all((_, count) => count >= 5)
}

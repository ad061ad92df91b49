// Builds streams frame by frame, as another runner might, including ones that `pack` never writes.
// It also reads a stream's frames back.
import ./events { Action, Channel, Event, JobId, Role, Stamp }
import ./frames { ChannelNumber, Frame }
import ./wire

// Only an open names its channel. The rest are meant for the one that last opened their number.
pub type Content = open(Channel, Text) | write(List<u8>) | close | exit(Int)

pub type Sent = (ChannelNumber, Content)

pub fn opens(job: JobId, role: Role, name: Str) -> Content {
  :open(Channel { job, role }, copy name)
}

pub fn writes(text: Str) -> Content { :write(copy text.bytes) }

pub fn stream_of(sent: [Sent], orders: [Size] = []) -> List<u8> { framed(frames_of(sent, orders)) }

// The frames' orders count from 0 unless they're given.
pub fn frames_of(sent: [Sent], orders: [Size] = []) -> List<Frame> {
  var numbered = List<Frame>(), owners = Map<ChannelNumber, Channel>()
  for at, (number, content) in sent {
    order = if orders.is_empty() { at } else { orders[at] }
    if content is :open(channel, _) { owners[number] = channel }
    action: Action = match content {
      :open(_, name) => :open(name)
      :write(bytes) => :write(bytes)
      :close => :close
      :exit(code) => :exit(code)
    }

    event = Event { stamp: Stamp { order, ms: 0 }, channel: owners[number], action }
    numbered.push(Frame { number, event })
  }

  numbered
}

pub fn framed(sent: [Frame]) -> List<u8> {
  var stream = List<u8>()
  var writer = wire.Writer.start(edit stream)
  for frame in sent { writer.put(edit stream, frame) }
  writer.finish(edit stream)
  stream
}

// Also expects the stream to have an end mark, or not to.
pub fn events_in(stream: [u8], has_end_mark: Bool) -> List<Event> {
  var reader = wire.Reader.new(), found = List<Event>()
  reader.add(stream)
  while reader.next() is some(frame) { found.push(frame.event) }
  if has_end_mark { reader.finish() } else { expect reader.finish() fails :cut_short }
  found
}

// The output of each of a whole stream's frames, with spaces between.
pub fn pieces_in(stream: [u8]) -> Text {
  events_in(stream, has_end_mark: true)
    .filter_map(event => if event.action is :write(payload) { payload.utf8_lossy() } else { none })
    .join(" ")
}

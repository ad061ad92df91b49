import ./events { Channel, Stamp }

fn Turns.write(edit self, job: JobId, text: Str) {
  @add(Event {
    stamp: Stamp { order: 0, ms: 0 },
    channel: Channel { job, role: :out },
    action: :write(copy text.bytes),
  })
}

// Takes a turn of up to four bytes, and returns what was sent.
fn Turns.next_text(edit self) -> Text? {
  turn = try @next(4)
  var text = ""
  for event in turn.events {
    if event.action is :write(payload) { text.add(payload.utf8_lossy()) }
  }

  expect turn.output_bytes == text.size
  text
}

fn Turns.drain(edit self) -> Text {
  var texts = List<Text>()
  while @next_text() is some(text) { texts.push(text) }
  texts.join(" ")
}

test "busy jobs alternate until each is done" {
  var turns = Turns.new()
  for text in ["aaa1", "aaa2", "aaa3"] { turns.write(1, text) }
  turns.write(2, "bbb1")
  for text in ["ccc1", "ccc2"] { turns.write(3, text) }
  expect turns.drain() == "aaa1 bbb1 ccc1 aaa2 ccc2 aaa3"
}

test "a job that writes in small pieces gets as many bytes as one that writes in large ones" {
  var turns = Turns.new()
  for _ in 0..2 { turns.write(1, "aaaa") }
  for _ in 0..8 { turns.write(2, "b") }
  expect turns.drain() == "aaaa bbbb aaaa bbbb"
}

test "a job that becomes busy joins the back of the line, ahead of the one that's sending" {
  var turns = Turns.new()
  for text in ["aaa1", "aaa2", "aaa3"] { turns.write(1, text) }
  for text in ["bbb1", "bbb2"] { turns.write(2, text) }
  expect turns.next_text() == "aaa1"
  turns.write(3, "ccc1")
  expect turns.drain() == "bbb1 ccc1 aaa2 bbb2 aaa3"
}

import ./by_hand { pieces_in }

fn wrote(ms: Size, job: JobId, text: Str) -> Report {
  Report { ms, job, name: "cc", activity: :wrote(:out, copy text.bytes) }
}

test "queued reports wait for their turns, however much time passes" {
  var stream = List<u8>()
  var packer = Packer.start(2, edit stream)
  packer.queue(wrote(0, 1, "a1a2a3"))
  expect packer.send_turn(edit stream) == SentTurn { job: 1, output_bytes: 2 } and packer.is_busy(1)

  packer.queue(wrote(900, 2, "b1"))
  expect packer.send_turn(edit stream)?.job == 2 and not packer.is_busy(2)
  packer.finish(edit stream)
  expect pieces_in(stream) == "a1 b1 a2 a3"
}

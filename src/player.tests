import ./by_hand { events_in, pieces_in }

fn wrote(ms: Size, job: Str, text: Str) -> Sample {
  Sample { ms, job, activity: :wrote(:out, copy text.bytes) }
}

// Packs in turns of two bytes, and returns the output in the order that it was sent.
fn sent(rate: Rate, given: [Sample]) -> Text {
  var stream = List<u8>()
  var player = Player.start(rate, 2, edit stream)
  for sample in given { player.add(sample, edit stream) }
  player.finish(edit stream)
  pieces_in(stream)
}

test "jobs that write at the same time take turns, however fast the pipe is" {
  given = [wrote(0, "a", "a1a2a3"), wrote(0, "b", "b1b2")]
  expect sent(each(1, 1000), given) == "a1 b1 a2 b2 a3"
}

test "a later job doesn't wait for the rest of a burst" {
  given = [wrote(0, "a", "a1a2a3a4a5"), wrote(2, "b", "b1")]
  expect sent(1, given) == "a1 b1 a2 a3 a4 a5"
  expect sent(2, given) == "a1 a2 b1 a3 a4 a5"
  expect sent(5, given) == "a1 a2 a3 a4 a5 b1"
}

test "a job that writes during another's turn goes next" {
  expect sent(1, [wrote(0, "a", "a1a2a3"), wrote(1, "b", "b1")]) == "a1 b1 a2 a3"
}

test "an idle pipe doesn't save up its time" {
  given = [wrote(1000, "a", "a1a2a3a4"), wrote(1001, "b", "b1")]
  expect sent(1, given) == "a1 b1 a2 a3 a4"
}

test "once the rest has been sent, later samples find the pipe free" {
  var stream = List<u8>()
  var player = Player.start(1, 2, edit stream)
  player.add(wrote(0, "a", "a1a2a3"), edit stream)
  player.add(wrote(0, "b", "b1"), edit stream)
  player.send_rest(edit stream)

  player.add(wrote(1, "a", "a4a5a6"), edit stream)
  player.add(wrote(4, "b", "b2"), edit stream)
  player.finish(edit stream)
  expect pieces_in(stream) == "a1 b1 a2 a3 a4 a5 b2 a6"
}

test "a name that has ended starts a new job, with the next id" {
  var stream = List<u8>()
  var player = Player.start(1, 2, edit stream)
  ending = Sample { ms: 1, job: "a", activity: if each(true, false) { :lost } else { :exited(0) } }
  for sample in [wrote(0, "a", "a1"), wrote(0, "b", "b1"), ending, wrote(9, "a", "a2")] {
    player.add(sample, edit stream)
  }

  player.finish(edit stream)
  written = events_in(stream, has_end_mark: true).filter(event => event.action is :write(_))
  expect written.map(event => event.channel.job) == [1, 2, 3]
}

test "the latest time and the highest rate don't overflow" {
  expect sent(Int.max_value(), [wrote(0, "a", "a1"), wrote(Size.largest(), "b", "b1")]) == "a1 b1"
}

type Job = a | b | c
type Few = Int where 1 <= it <= 4

data Burst { job: Job, ms_later: Few?, pieces: Few }

// Each piece fills a turn, so the jobs that are waiting should send one each, round and round.
test "any bursts are sent round robin, as the pipe comes free" (bursts: List<Burst>, rate: Few) {
  var given = List<Sample>(), ms = 0
  var line = Line {}, expected = List<Text>(), bytes_gone = 0
  for job in Job.all { given.push(Sample { ms, job: job.name, activity: :started }) }

  // By the first burst, the opens have been sent, and no job is waiting.
  ms += 1
  for burst in bursts {
    ms += burst.ms_later else 0
    while bytes_gone < ms * rate {
      bytes_gone += if line.send_one(edit expected) { 2 } else { 1 }
    }

    given.push(wrote(ms, burst.job.name, burst.job.name.repeat(2 * burst.pieces)))
    if line.sending != burst.job { line.waiting.push_unique(burst.job) }
    line.pieces_left.get_or_insert(burst.job, 0) += burst.pieces
  }

  while line.send_one(edit expected) {}
  expect sent(rate, given) == expected.join(" ")
}

data Line { sending: Job? = none, waiting: List<Job> = [], pieces_left: Map<Job, Int> = Map() }

fn Line.send_one(edit self, edit pieces: List<Text>) -> Bool {
  if @sending.take() is some(done) and @pieces_left[done] > 0 { @waiting.push(done) }
  if @waiting.is_empty() { return false }
  job = @waiting.remove(0)
  @sending = job
  @pieces_left[job] -= 1
  pieces.push(job.name.repeat(2))
  true
}

// When a piece was written, and when it had the pipe. The unit is the time that one byte takes.
data Carried { job: Str, written: Int, start: Int, end: Int }

// This has no line of jobs. It only works out the times from the order in which pieces were sent.
test "while a job waits, no other has the pipe twice" (bursts: List<Burst>, rate: Few) {
  var given = Job.all.map(job => Sample { ms: 0, job: job.name, activity: :started })
  var unsent = List<(Str, Int)>(), ms = 1
  for burst in bursts {
    ms += burst.ms_later else 0
    given.push(wrote(ms, burst.job.name, burst.job.name.repeat(2 * burst.pieces)))
    unsent.grow_by(burst.pieces, (burst.job.name, ms * rate))
  }

  var carried = List<Carried>()
  for piece in sent(rate, given).words() {
    first = unsent.find_where(((job, _)) => piece.starts_with(job)) else panic("it was written")
    (job, written) = unsent.remove(first)
    start = max(written, carried.last()?.end else 0)
    carried.push(Carried { job, written, start, end: start + 2 })
  }

  expect unsent.is_empty()
  for at, piece in carried {
    since = max(piece.written, carried[..at].last_where(each => each.job == piece.job)?.end else 0)
    ahead = carried[..at].filter(each => each.end > since).map(each => each.job)
    expect Set.of(ahead).size == ahead.size
  }
}

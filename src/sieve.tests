import ./events { Action, Channel, Role, Stamp }

fn event(order: Size, job: JobId, role: Role, take action: Action) -> Event {
  Event { stamp: Stamp { order, ms: order * 10 }, channel: Channel { job, role }, action }
}

// Jobs 1 and 2 fail, 3 succeeds and then writes more, and 4 never ends. All overtake job 1.
const arrivals: List<Event> = [
  event(2, 2, :exit, :open("b")),
  event(3, 3, :out, :open("c")),
  event(4, 3, :exit, :open("c")),
  event(5, 4, :out, :open("d")),
  event(6, 3, :out, :write(['x'])),
  event(7, 3, :exit, :exit(0)),
  event(9, 3, :out, :write(['y'])),
  event(8, 2, :exit, :exit(-9)),
  event(0, 1, :exit, :open("a")),
  event(1, 1, :exit, :exit(1)),
]

fn sifted() -> Sieve {
  var sieve = Sieve.new()
  for next in arrivals { sieve.add(next) }
  sieve
}

test "only failed and unfinished jobs' events come out, in the order of writing or of arriving" {
  var written = sifted(), sent = sifted()
  expect written.take_as_written().map(kept => kept.stamp.order) == [0, 1, 2, 5, 8]
  expect sent.take_as_sent().map(kept => kept.stamp.order) == [2, 5, 8, 0, 1]
}

test "nothing is held of a job that exited with 0, even if it writes more" {
  sieve = sifted()
  expect sieve.held.all((_, held) => held.channel.job != 3) and not sieve.places.has(3)
}

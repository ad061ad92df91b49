import ./events { Action, Channel, JobId }

fn event(order: Size, job: JobId, take action: Action) -> Event {
  Event { stamp: Stamp { order, ms: order * 10 }, channel: Channel { job, role: :exit }, action }
}

// Job 2 succeeds, and overtakes the exit of job 1, which fails. Order 3 never arrives.
const arrivals: List<Event> = [
  event(0, 1, :open("a")),
  event(2, 2, :open("b")),
  event(4, 2, :exit(0)),
  event(1, 1, :exit(1)),
]

test "each style shows its events as soon as it can, and ends at the full view's time" {
  (failed, as_sent, expected, last_ms) = each(
    (false, false, "0, , , 1 2, 4", 40),
    (false, true, "0, 2, 4, 1, ", 10),
    (true, false, ", , , , 0 1", 40),
    (true, true, ", , , , 0 1", 10),
  )

  var lineup = Lineup.new(Style { times: false, raw: false, as_sent, failed })
  var batches = List<List<Event>>()
  for arrival in arrivals {
    lineup.add(arrival)
    var ready = List<Event>()
    while lineup.next() is some(next) { ready.push(next) }
    batches.push(ready)
  }

  batches.push(lineup.take_rest())
  shown = batches.map(batch => batch.map(next => "{next.stamp.order}").join(" "))
  expect shown.join(", ") == expected and lineup.last_stamp.ms == last_ms
}

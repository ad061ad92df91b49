import ./events { Channel, Stamp }

// Adds an event, and returns the orders of those that it releases.
fn Timeline.released_by(edit self, order: Size) -> List<Int> {
  @add(Event {
    stamp: Stamp { order, ms: 0 },
    channel: Channel { job: 1, role: :out },
    action: :close,
  })

  var orders = List<Int>()
  while @next() is some(event) { orders.push(event.stamp.order) }
  orders
}

test "an event waits for the earlier ones, until the stream ends" {
  var timeline = Timeline.new()
  expect timeline.released_by(0) == [0]
  for order in [6, 2, 4] { expect timeline.released_by(order).is_empty() }
  expect timeline.released_by(1) == [1, 2]
  expect timeline.take_rest().map(event => event.stamp.order) == [4, 6]
}

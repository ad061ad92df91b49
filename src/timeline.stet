// Undoes the turns that jobs took, by holding each event until all earlier ones have arrived.
import ./events { Event }

pub type Timeline { next_order: Size = 0, held: Map<Size, Event> = Map() }
  claim every order, event in @held { event.stamp.order == order }

pub fn Timeline.new() -> Timeline { Timeline {} }

// The Receiver has checked that no order arrives twice.
pub fn Timeline.add(edit self, take event: Event) {
  order = event.stamp.order
  @held[order] = event
}

pub fn Timeline.next(edit self) -> Event? {
  // Events leave in the order 0, 1, 2 and so on, each as soon as it can.
  claim result == (old @held).get(old @next_order)
  claim if result is some(event) {
    event.stamp.order == old @next_order and @next_order == old @next_order + 1
  }

  event = try @held.swap_remove(@next_order)
  @next_order += 1
  event
}

// Gives up on the events that never arrived, and returns those that were waiting for them, in
// order.
pub fn Timeline.take_rest(edit self) -> List<Event> {
  rest = @held.values().sorted_by(event => event.stamp.order)
  @held.clear()
  rest
}

// Undoes the turns that jobs took, by holding each event until all earlier ones have arrived.
import ./counts
import ./events { Event }
import ./history { is_in_order }

pub type Timeline {
  next_order: Size = 0,
  held: Map<Size, Event> = Map(),
  pub readonly released: ProofOnly<List<Event>> = proof_only([]),  // All that `next` has returned.
}
  claim every order, event in @held { event.stamp.order == order and order >= @next_order }
  claim @released.size == @next_order and every at, event in @released { event.stamp.order == at }

// The event has been added, and is either held or released.
pub spec fn Timeline.has(self, event: Event) -> Bool {
  @released.has(event) or @held.get(event.stamp.order) == event
}

pub spec fn Timeline.is_ready(self) -> Bool { @held.has(@next_order) }

pub fn Timeline.new() -> Timeline {
  claim result.released.size == 0 and not result.is_ready()
  claim every event: Event { not result.has(event) }

  Timeline {}
}

pub fn Timeline.add(edit self, take event: Event) {
  proved require every other: Event { not @has(other) or other.stamp.order != event.stamp.order }
  claim every other: Event { @has(other) == ((old self).has(other) or other == event) }
  claim @released == old @released

  prove if event.stamp.order < @next_order { @has(@released[event.stamp.order]) }
  order = event.stamp.order
  @held[order] = event
}

pub fn Timeline.next(edit self) -> Event? {
  // Events leave in the order 0, 1, 2 and so on, each as soon as it can.
  claim result == (old @held).get(old @next_order)
  claim if result is some(event) {
    event.stamp.order == old @next_order and @next_order == old @next_order + 1
  }

  claim (result is not none) == (old self).is_ready()
  claim @released == if result is some(event) { old @released + [event] } else { old @released }
  claim every event: Event { @has(event) == (old self).has(event) }

  event = try @held.swap_remove(@next_order)
  @next_order = counts.plus(@next_order, 1)
  @released = proof_only(@released + [event])
  event
}

// Gives up on the events that never arrived, and returns those that were waiting for them, in
// order.
pub fn Timeline.take_rest(edit self) -> List<Event> {
  // With those that were released, they're all that was added, once each and in order.
  claim is_in_order(@released + result) and @released == old @released
  claim every event: Event { (@released + result).has(event) == (old self).has(event) }

  rest = @held.values().sorted_by(event => event.stamp.order)
  @held.clear()
  rest
}

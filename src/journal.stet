// Numbers events as they happen, and for proofs, remembers them all.
import ./counts
import ./events { Action, Channel, Event, Stamp }
import ./history { can_follow, is_on_open_channel, is_well_formed }

pub type Journal {
  pub readonly next_stamp: Stamp = Stamp { order: 0, ms: 0 },
  pub readonly events: ProofOnly<List<Event>> = proof_only([]),
}
  claim @events.size == @next_stamp.order
  claim every at, event in @events { event.stamp.order == at }
  claim is_well_formed(@events)

pub fn Journal.new() -> Journal { Journal {} }

pub fn Journal.set_time(edit self, ms: Size) { @next_stamp.ms = ms }

spec fn Journal.allows(self, event: Event) -> Bool {
  can_follow(@events, event) and is_on_open_channel(@events, event)
}

pub fn Journal.add(edit self, channel: Channel, take action: Action) -> Event {
  proved require @allows(Event { stamp: @next_stamp, channel, action })
  claim result == Event { stamp: old @next_stamp, channel, action }
  claim @events == old @events + [result] and @next_stamp.ms == old @next_stamp.ms

  event = Event { stamp: @next_stamp, channel, action }
  @next_stamp.order = counts.plus(@next_stamp.order, 1)
  @events = proof_only(@events + [event])
  event
}

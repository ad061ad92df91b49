// Decides which events the view shows, and when. Each style holds them back in its own way.
import ./events { Event, Stamp }
import ./history { has_order, has_succeeded, is_in_order, without_successes }
import ./screen { Style }
import ./sieve { Sieve }
import ./timeline { Timeline }

type Mode =
  | as_written(Timeline)      // An event waits for those that were written before it.
  | as_sent(Event?)           // It's ready as soon as it arrives.
  | failed_as_written(Sieve)  // Nothing is ready until the stream ends,
  | failed_as_sent(Sieve)     // in either order.

pub type Lineup {
  mode: Mode,
  // Of the event that the full view shows last, even if this one leaves it out.
  pub readonly last_stamp: Stamp = Stamp { order: 0, ms: 0 },
  pub readonly given: ProofOnly<List<Event>> = proof_only([]),     // All that `add` has been given,
  pub readonly released: ProofOnly<List<Event>> = proof_only([]),  // and `next` has returned.
}

pub fn Lineup.is_as_sent(self) -> Bool { @mode is :as_sent(_) | :failed_as_sent(_) }

pub spec fn Lineup.hides_successes(self) -> Bool {
  @mode is :failed_as_written(_) | :failed_as_sent(_)
}

pub spec fn Lineup.has_mode_of(self, other: Lineup) -> Bool {
  @is_as_sent() == other.is_as_sent() and @hides_successes() == other.hides_successes()
}

// It has released, or is holding, every event that's to be shown.
pub spec fn Lineup.is_sound(self) -> Bool {
  match @mode {
    :as_written(timeline) => @released == timeline.released
      and every event: Event { timeline.has(event) == @given.has(event) }
    :as_sent(arrived) => @given
      == if arrived is some(event) { @released + [event] } else { @released }
    :failed_as_written(sieve) | :failed_as_sent(sieve) =>
      @released.size == 0 and sieve.is_sound() and sieve.given == @given
  }
}

pub spec fn Lineup.is_ready(self) -> Bool {
  match @mode {
    :as_written(timeline) => timeline.is_ready()
    :as_sent(arrived) => arrived is not none
    :failed_as_written(_) | :failed_as_sent(_) => false
  }
}

pub fn Lineup.new(style: Style) -> Lineup {
  claim result.is_as_sent() == style.as_sent and result.hides_successes() == style.failed
  claim result.is_sound() and not result.is_ready()
  claim result.given.size == 0 and result.released.size == 0

  Lineup {
    mode: match (style.failed, style.as_sent) {
      (false, false) => :as_written(Timeline.new())
      (false, true) => :as_sent(none)
      (true, false) => :failed_as_written(Sieve.new())
      (true, true) => :failed_as_sent(Sieve.new())
    },
  }
}

pub fn Lineup.add(edit self, take event: Event) {
  proved require @is_sound() and not @is_ready() and not has_order(@given, event.stamp.order)
  claim @is_sound() and @has_mode_of(old self)
  claim @given == old @given + [event] and @released == old @released

  @given = proof_only(@given + [event])
  if @is_as_sent() or event.stamp.order >= @last_stamp.order { @last_stamp = event.stamp }
  match edit @mode {
    :as_written(timeline) => timeline.add(event)
    :as_sent(arrived) => arrived = event
    :failed_as_written(sieve) | :failed_as_sent(sieve) => sieve.add(event)
  }
}

// Returns the next event to show, if it's ready.
pub fn Lineup.next(edit self) -> Event? {
  proved require @is_sound()
  claim @is_sound() and @has_mode_of(old self) and @given == old @given
  claim if result is some(event) {
    @released == old @released + [event] and @given.has(event)
  } else {
    @released == old @released and not @is_ready()
  }

  ready = match edit @mode {
    :as_written(timeline) => timeline.next()
    :as_sent(arrived) => arrived.take()
    :failed_as_written(_) | :failed_as_sent(_) => none
  }

  event = try ready
  @released = proof_only(@released + [event])
  event
}

// Returns the events that are still to be shown when the stream ends.
pub fn Lineup.take_rest(edit self) -> List<Event> {
  spec all = old @released + result

  proved require @is_sound() and not @is_ready()
  claim @given == old @given
  claim if not (old self).is_as_sent() {
    is_in_order(all)
  } else {
    all == if (old self).hides_successes() { without_successes(@given, @given) } else { @given }
  }

  claim every event: Event {
    all.has(event)
      == (@given.has(event)
        and not ((old self).hides_successes() and has_succeeded(@given, event.channel.job)))
  }

  match edit @mode {
    :as_written(timeline) => timeline.take_rest()
    :as_sent(_) => []
    :failed_as_written(sieve) => sieve.take_as_written()
    :failed_as_sent(sieve) => sieve.take_as_sent()
  }
}

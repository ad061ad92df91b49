// Picks out the events of the jobs that didn't exit with 0. A job's exit code comes after its
// output, so each event is held until the stream ends, or its job turns out to have succeeded.
import ./counts
import ./events { Event, JobId }
import ./history { has_order, has_succeeded, is_in_order, without_successes }

pub type Sieve {
  count: Size = 0,
  held: Map<Size, Event> = Map(),          // By the place at which each one arrived.
  places: Map<JobId, List<Size>> = Map(),  // Where each job's events are in `held`.
  succeeded: Set<JobId> = Set(),
  pub readonly given: ProofOnly<List<Event>> = proof_only([]),
}

// It holds each event that it was given, except that it has none of a job that exited with 0.
pub spec fn Sieve.is_sound(self) -> Bool {
  @count == @given.size
    and (every job: JobId { @succeeded.has(job) == has_succeeded(@given, job) })
    and (every place, _ in @held { place < @count })
    and (every place, event in @given {
      @held.get(place) == if @succeeded.has(event.channel.job) { none } else { some(event) }
    })
    and (every job, own in @places {
      every place in own { place < @count and @given[place].channel.job == job }
    })
    and (every place, event in @held {
      @places.get(event.channel.job) is some(own) and own.has(place)
    })
    and every j in 0..@count {
      every i in 0..j { @given[i].stamp.order != @given[j].stamp.order }
    }
}

pub fn Sieve.new() -> Sieve {
  claim result.is_sound() and result.given.size == 0

  Sieve {}
}

pub fn Sieve.add(edit self, take event: Event) {
  proved require @is_sound() and not has_order(@given, event.stamp.order)
  claim @is_sound() and @given == old @given + [event]

  @given = proof_only(@given + [event])
  job = event.channel.job
  place = @count
  @count = counts.plus(@count, 1)
  if event.action is :exit(0) {
    @succeeded.add(job)
    remove_all(edit @held, @places.swap_remove(job) else [])
  } else if not @succeeded.has(job) {
    @places.get_or_insert(job, []).push(place)
    @held[place] = event
  }
}

fn remove_all(edit held: Map<Size, Event>, places: [Size]) {
  claim every place: Size {
    held.get(place) == if places.has(place) { none } else { (old held).get(place) }
  }

  for next in places { held.swap_remove(next) }
}

// The events of the jobs that haven't exited with 0, in the order in which they arrived.
pub fn Sieve.take_as_sent(edit self) -> List<Event> {
  spec all = old @given

  proved require @is_sound()
  claim result == without_successes(all, all)

  var kept = List<Event>()
  for place in 0..@count {
    invariant kept == without_successes(all[..place], all)
    invariant every later in place..@count { @held.get(later) == (old @held).get(later) }

    if @held.swap_remove(place) is some(event) { kept.push(event) }
  }

  kept
}

// The same events, in the order in which they were written.
pub fn Sieve.take_as_written(edit self) -> List<Event> {
  spec all = old @given

  proved require @is_sound()
  claim is_in_order(result)
  claim every event: Event {
    result.has(event) == (all.has(event) and not has_succeeded(all, event.channel.job))
  }

  var kept = @take_as_sent()
  kept.sort_by_int(event => event.stamp.order)
  kept
}

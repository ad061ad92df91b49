// Picks out the events of the jobs that didn't exit with 0. A job's exit code comes after its
// output, so each event is held until the stream ends, or its job turns out to have succeeded.
import ./counts
import ./events { Event, JobId, Stamp }
import ./history { has_exit, has_failed, has_order, is_in_order, of_failed_jobs }

pub type Sieve {
  pub readonly as_sent: Bool,
  count: Size = 0,
  held: Map<Size, Event> = Map(),          // By the place at which each one arrived.
  places: Map<JobId, List<Size>> = Map(),  // Where each job's events are in `held`.
  succeeded: Set<JobId> = Set(),
  // Of the event that the full view would show last, whichever job's that is.
  pub readonly last_stamp: Stamp = Stamp { order: 0, ms: 0 },
  pub readonly given: ProofOnly<List<Event>> = proof_only([]),
}

// It holds each event that it was given, except that it has none of a job that exited with 0.
pub spec fn Sieve.is_sound(self) -> Bool {
  @count == @given.size
    and (every job: JobId { @succeeded.has(job) == has_exit(@given, job, 0) })
    and (every place, _ in @held { place < @count })
    and (every place, event in @given {
      @held.get(place) == if @succeeded.has(event.channel.job) { none } else { some(event) }
    })
    and (every job, own in @places {
      every place in own { place < @count and @given[place].channel.job == job }
    })
    and (every place, event in @held {
      @places.get(event.channel.job) is some(own) and own.has(place)
    })
    and every j in 0..@count {
      every i in 0..j { @given[i].stamp.order != @given[j].stamp.order }
    }
}

pub fn Sieve.new(as_sent: Bool) -> Sieve {
  claim result.is_sound() and result.as_sent == as_sent and result.given.size == 0

  Sieve { as_sent }
}

pub fn Sieve.add(edit self, take event: Event) {
  proved require @is_sound() and not has_order(@given, event.stamp.order)
  claim @is_sound() and @as_sent == old @as_sent and @given == old @given + [event]

  @given = proof_only(@given + [event])
  job = event.channel.job
  place = @count
  @count = counts.plus(@count, 1)
  if @as_sent or event.stamp.order >= @last_stamp.order { @last_stamp = event.stamp }
  if event.action is :exit(0) {
    @succeeded.add(job)
    remove_all(edit @held, @places.swap_remove(job) else [])
  } else if not @succeeded.has(job) {
    @places.get_or_insert(job, []).push(place)
    @held[place] = event
  }
}

fn remove_all(edit held: Map<Size, Event>, places: [Size]) {
  claim every place: Size {
    held.get(place) == if places.has(place) { none } else { (old held).get(place) }
  }

  for next in places { held.swap_remove(next) }
}

// The events of the jobs that haven't exited with 0, in the order of the full view.
pub fn Sieve.take_failed(edit self) -> List<Event> {
  spec all = old @given

  proved require @is_sound()
  claim if @as_sent { result == of_failed_jobs(all, all) } else { is_in_order(result) }
  claim every event: Event {
    result.has(event) == (all.has(event) and has_failed(all, event.channel.job))
  }

  var failed = List<Event>()
  for place in 0..@count {
    invariant failed == of_failed_jobs(all[..place], all)
    invariant every later in place..@count { @held.get(later) == (old @held).get(later) }

    if @held.swap_remove(place) is some(event) { failed.push(event) }
  }

  if not @as_sent { failed.sort_by_int(event => event.stamp.order) }
  failed
}

// Picks out the events of the jobs that failed. A job's exit code comes after its output, so each
// event is held until the stream ends, or its job turns out to have succeeded.
import ./counts
import ./events { Event, JobId, Stamp }
import ./roster { Roster }

pub type Sieve {
  as_sent: Bool,
  count: Size = 0,
  held: Map<Size, Event> = Map(),          // By the place at which each one arrived.
  places: Map<JobId, List<Size>> = Map(),  // Where each job's events are in `held`.
  succeeded: Set<JobId> = Set(),
  // Of the event that the full view would show last, whichever job's that is.
  pub readonly last_stamp: Stamp = Stamp { order: 0, ms: 0 },
}

pub fn Sieve.new(as_sent: Bool) -> Sieve { Sieve { as_sent } }

pub fn Sieve.add(edit self, take event: Event) {
  job = event.channel.job
  place = @count
  @count = counts.plus(@count, 1)
  if @as_sent or event.stamp.order >= @last_stamp.order { @last_stamp = event.stamp }
  if event.action is :exit(0) {
    @succeeded.add(job)
    for earlier in @places.swap_remove(job) else [] { @held.swap_remove(earlier) }
  } else if not @succeeded.has(job) {
    @places.get_or_insert(job, []).push(place)
    @held[place] = event
  }
}

// The events of the jobs that have an exit code other than 0, in the order of the full view.
pub fn Sieve.take_failed(edit self, jobs: Roster) -> List<Event> {
  var failed = List<Event>()
  for place in 0..@count {
    event = @held.swap_remove(place) else continue
    if jobs.jobs.get(event.channel.job)?.exit_code is not none { failed.push(event) }
  }

  if not @as_sent { failed.sort_by_int(event => event.stamp.order) }
  failed
}

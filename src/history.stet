// The words in which claims describe a list of events. None of this is built into the program.
part proofs/history

import ./events { Channel, Event, JobId }

pub spec fn of_job(events: [Event], job: JobId) -> [Event] {
  events.filter(event => event.channel.job == job)
}

// All that `events` write on `channel`, in order.
pub spec fn output_of(events: [Event], channel: Channel) -> [u8] {
  events.flat_map(event => output_on(event, channel))
}

pub spec fn output_on(event: Event, channel: Channel) -> [u8] {
  if event.channel == channel and event.action is :write(payload) { payload } else { [] }
}

pub spec fn is_exit_of(event: Event, job: JobId, code: Int) -> Bool {
  event.channel.job == job and event.action == :exit(code)
}

pub spec fn has_exit(events: [Event], job: JobId, code: Int) -> Bool {
  any event in events { is_exit_of(event, job, code) }
}

pub spec fn has_succeeded(events: [Event], job: JobId) -> Bool { has_exit(events, job, 0) }

// Leaves out of `some_events` the jobs that succeed in `all`. A job that hasn't ended stays.
pub spec fn without_successes(some_events: [Event], all: [Event]) -> [Event] {
  some_events.filter(event => not has_succeeded(all, event.channel.job))
}

pub spec fn has_order(events: [Event], order: Int) -> Bool {
  any event in events { event.stamp.order == order }
}

pub spec fn is_in_order(events: [Event]) -> Bool {
  every j in 0..events.size {
    every i in 0..j { events[i].stamp.order < events[j].stamp.order }
  }
}

pub spec fn keeps_jobs_in_order(events: [Event]) -> Bool {
  every j in 0..events.size {
    every i in 0..j {
      events[i].channel.job != events[j].channel.job
        or events[i].stamp.order < events[j].stamp.order
    }
  }
}

// No order is left out below one that's there.
pub spec fn has_no_gaps(events: [Event]) -> Bool {
  every event in events {
    every order in 0..event.stamp.order { has_order(events, order) }
  }
}

pub spec fn is_open(events: [Event], channel: Channel) -> Bool {
  (any event in events { event.channel == channel and event.action is :open(_) })
    and (every event in events {
      event.channel != channel or event.action is :open(_) | :write(_)
    })
}

// What a reader asks of an event, given those of the same job that came before it.
pub spec fn can_follow(earlier: [Event], event: Event) -> Bool {
  suits_its_channel(event) and every other in earlier { agrees_with(other, event) }
}

pub spec fn suits_its_channel(event: Event) -> Bool {
  match event.action {
    :write(_) => event.channel.role is not :exit
    :exit(_) => event.channel.role is :exit
    :open(_) | :close => true
  }
}

// A job's orders go up, it opens each channel once, and it has one name.
pub spec fn agrees_with(earlier: Event, event: Event) -> Bool {
  if earlier.channel.job != event.channel.job { return true }
  if earlier.stamp.order >= event.stamp.order { return false }
  :open(name) = event.action else return true
  :open(earlier_name) = earlier.action else return true
  earlier.channel != event.channel and earlier_name == name
}

pub spec fn is_on_open_channel(earlier: [Event], event: Event) -> Bool {
  event.action is :open(_) or is_open(earlier, event.channel)
}

// Each event is one that could be put on a channel number, and that a reader would accept.
pub spec fn is_well_formed(events: [Event]) -> Bool {
  last = events.last() else return true
  earlier = events[..events.size - 1]
  is_well_formed(earlier) and can_follow(earlier, last) and is_on_open_channel(earlier, last)
}

// A reader accepts these events in this order, and no others.
pub spec fn is_acceptable(earlier: [Event], event: Event) -> Bool {
  can_follow(earlier, event) and not has_order(earlier, event.stamp.order)
}

// Why jobs can take turns without spoiling a list of events.
part of history

// A job's next event can be sent whatever the other jobs have sent so far.
pub proof fn may_overtake(recorded: [Event], sent: [Event], event: Event) {
  spec job = event.channel.job

  require is_well_formed(recorded)
  require (of_job(sent, job) + [event]).is_prefix_of(of_job(recorded, job))

  claim can_follow(sent, event) and is_on_open_channel(sent, event)

  if recorded.last() is some(last) {
    earlier = recorded[..recorded.size - 1]
    if of_job(sent, job).size < of_job(earlier, job).size {
      may_overtake(earlier, sent, event)
    } else {
      prove last == event and of_job(sent, job) == of_job(earlier, job)
      same_members(sent, earlier, job)
    }
  }
}

pub proof fn same_members(a: [Event], b: [Event], job: JobId) {
  require of_job(a, job) == of_job(b, job)
  claim every event in a { event.channel.job != job or b.has(event) }
  claim every event in b { event.channel.job != job or a.has(event) }
}

pub proof fn each_can_follow(events: [Event], at: Int) {
  require is_well_formed(events) and 0 <= at < events.size
  claim can_follow(events[..at], events[at])

  if at < events.size - 1 { each_can_follow(events[..events.size - 1], at) }
}

pub proof fn starts_alike(a: [Event], b: [Event], channel: Channel) {
  spec job = channel.job

  require of_job(a, job).is_prefix_of(of_job(b, job))

  claim output_of(a, channel).is_prefix_of(output_of(b, channel))

  ignores_other_jobs(b, channel)
  prove of_job(b, job) == of_job(a, job) + of_job(b, job)[of_job(a, job).size..]
}

proof fn ignores_other_jobs(events: [Event], channel: Channel) {
  claim output_of(events, channel) == output_of(of_job(events, channel.job), channel)
}

// Since a job's orders go up, sorting by order leaves each channel's bytes as they were.
pub proof fn sorting_keeps_output(arrived: [Event], sorted: [Event], channel: Channel) {
  require keeps_jobs_in_order(arrived) and is_in_order(sorted)
  require every event: Event {
    event.channel.job != channel.job or sorted.has(event) == arrived.has(event)
  }

  claim output_of(sorted, channel) == output_of(arrived, channel)

  job = channel.job
  same_members_sorted(
    of_job(sorted, job),
    of_job(arrived, job),
    (a, b) => a.stamp.order < b.stamp.order,
  )
  ignores_other_jobs(arrived, channel)
}

pub proof fn choosing_keeps_output(events: [Event], all: [Event], channel: Channel) {
  claim if not has_succeeded(all, channel.job) {
    output_of(without_successes(events, all), channel) == output_of(events, channel)
  }

  if events.size > 0 {
    choosing_keeps_output(events[..events.size - 1], all, channel)
  }
}

pub proof fn has_no_output(events: [Event], channel: Channel) {
  require every event in events { event.channel != channel or event.action is not :write(_) }
  claim output_of(events, channel).size == 0
}

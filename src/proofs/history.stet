// Why jobs can take turns without spoiling a list of events.
part of history

// A job's next event can be sent whatever the other jobs have sent so far.
pub proof fn may_overtake(recorded: [Event], sent: [Event], event: Event) {
  spec job = event.channel.job

  require is_well_formed(recorded)
  require (of_job(sent, job) + [event]).is_prefix_of(of_job(recorded, job))

  claim can_follow(sent, event) and is_on_open_channel(sent, event)

  if recorded.last() is some(last) {
    earlier = recorded[..recorded.size - 1]
    prove of_job(recorded, job) == of_job(earlier, job) + of_job([last], job)
    if of_job(sent, job).size < of_job(earlier, job).size {
      may_overtake(earlier, sent, event)
    } else {
      prove last == event and of_job(sent, job) == of_job(earlier, job)
      same_members(sent, earlier, job)
    }
  }
}

pub proof fn same_members(a: [Event], b: [Event], job: JobId) {
  require of_job(a, job) == of_job(b, job)
  claim every event in a { event.channel.job != job or b.has(event) }
  claim every event in b { event.channel.job != job or a.has(event) }

  prove every event in a { event.channel.job != job or of_job(b, job).has(event) }
  prove every event in b { event.channel.job != job or of_job(a, job).has(event) }
}

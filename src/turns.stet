// Busy jobs take turns at the pipe, round robin.
import ./events { Event, JobId, max_payload_bytes }

// How much output a job may send in one turn.
pub type TurnBytes = Int where 1 <= it <= max_payload_bytes

pub type Turns {
  // Whose turn it is. It leaves the line until the turn is over, so that a job that becomes busy
  // meanwhile gets in ahead of it.
  sender: JobId? = none,
  line: Deque<JobId> = Deque(),  // The other busy jobs, with the next to send at the front.
  waiting: Map<JobId, Deque<Event>> = Map(),
}
  // Every other job that has something to send has one place in the line.
  claim every job: JobId {
    @line.items().count(each => each == job)
      == if @waiting.has(job) and @sender != job { 1 } else { 0 }
  }
  claim every _, queue in @waiting { queue.size > 0 }

pub data Turn { job: JobId, events: List<Event>, output_bytes: Size }

pub fn Turns.new() -> Turns { Turns {} }

pub spec fn Turns.unsent(self, job: JobId) -> [Event] {
  if @waiting.get(job) is some(queue) { queue.items() } else { [] }
}

pub fn Turns.is_busy(self, job: JobId) -> Bool { @waiting.has(job) }

pub fn Turns.add(edit self, take event: Event) {
  spec owner = (old event).channel.job

  // Nobody jumps the line, however much they write.
  claim @sender == old @sender
  claim @line.items()
    == old @line.items() + if (old @waiting).has(owner) or @sender == owner { [] } else { [owner] }
  claim @unsent(owner) == (old self).unsent(owner) + [old event]
  claim every other: JobId { other == owner or @unsent(other) == (old self).unsent(other) }

  job = event.channel.job
  if not @waiting.has(job) and @sender != job { @line.push_back(job) }
  @waiting.get_or_insert(job, Deque()).push_back(event)
}

// Ends the last turn and begins the next. Returns none if no job is busy.
pub fn Turns.next(edit self, turn_bytes: TurnBytes) -> Turn? {
  claim (result is none) == (old @waiting).is_empty()
  claim @sender == result?.job

  // The last sender waits behind all the others, and the turn goes to the job at the front.
  claim if result is some(turn) {
    [turn.job] + @line.items()
      == old @line.items()
        + if old @sender is some(last) and (old self).unsent(last).size > 0 { [last] } else { [] }
  }

  // No job has two turns running while another has something to send.
  claim if result is some(turn) and old @sender == turn.job {
    every other: JobId { other == turn.job or @unsent(other).size == 0 }
  }

  claim if result is some(turn) { turn.events.size > 0 }

  // A turn only goes over its size for an event that would never fit.
  claim if result is some(turn) {
    turn.output_bytes == turn.events.sum(event => event.output_bytes())
      and (turn.output_bytes <= turn_bytes or turn.events.size == 1)
  }

  // A job's events are each sent once, in order.
  claim if result is some(turn) {
    turn.events + @unsent(turn.job) == (old self).unsent(turn.job) and every other: JobId {
      other == turn.job or @unsent(other) == (old self).unsent(other)
    }
  }

  @end_turn()
  job = try @line.pop_front()
  @sender = job
  var queue = @waiting.swap_remove(job) else panic("a job in the line has events")
  var sent = List<Event>(), output_bytes = 0
  while queue.first() is some(event) {
    invariant sent + queue.items() == (old self).unsent(job)

    size = event.output_bytes()
    if not sent.is_empty() and output_bytes + size > turn_bytes { break }
    output_bytes += size
    sent.push(queue.remove(0))
  }

  if not queue.is_empty() { @waiting[job] = queue }
  Turn { job, events: sent, output_bytes }
}

fn Turns.end_turn(edit self) {
  claim @sender is none and identical(@waiting, old @waiting)
  claim @line.items()
    == old @line.items()
      + if old @sender is some(last) and @waiting.has(last) { [last] } else { [] }

  if @sender.take() is some(last) and @waiting.has(last) { @line.push_back(last) }
}

// The combined view: every job's lines, whole and labeled.
import ./escape { escaped_from }
import ./events { Channel, Event, JobId }
import ./history { has_order, is_in_order }
import ./lines { Lines }
import ./roster { Job, Roster }
import ./screen { Label, Screen, Style }
import ./timeline { Timeline }

pub type View {
  screen: Screen,
  timeline: Timeline = Timeline.new(),
  lines: Lines = Lines.new(),
  now_ms: Size = 0,  // The time of the last event that was shown.
  pub readonly arrived: ProofOnly<List<Event>> = proof_only([]),  // All that `add` has been given.
  shown: ProofOnly<List<Event>> = proof_only([]),
}

// It has shown every event that it can, which is so after each `add` that succeeds.
pub spec fn View.is_up_to_date(self) -> Bool { @keeps_order() and not @timeline.is_ready() }

spec fn View.keeps_order(self) -> Bool {
  if @screen.style.as_sent {
    @shown == @arrived and every event: Event { not @timeline.has(event) }
  } else {
    @shown == @timeline.released
      and every event: Event { @timeline.has(event) == @arrived.has(event) }
  }
}

pub fn View.new(style: Style) -> View {
  claim result.is_up_to_date() and result.arrived.size == 0

  View { screen: Screen.new(style) }
}

// Prints the lines that are ready, now that `event` has arrived.
pub fn View.add<E>(edit self, take event: Event, jobs: Roster, print: fn([u8]) fails E) {
  proved require @is_up_to_date() and not has_order(@arrived, event.stamp.order)
  proved require (@arrived + [event]).is_prefix_of(jobs.events)
  claim if succeeds { @is_up_to_date() and @arrived == old @arrived + [event] }

  @arrived = proof_only(@arrived + [event])
  if @screen.style.as_sent { return @show(event, jobs, print) }
  @timeline.add(event)
  while @timeline.next() is some(next) {
    invariant @keeps_order()
      and not @screen.style.as_sent
      and @arrived == old @arrived + [old event]

    @show(next, jobs, print)
  }
}

// Prints all that was held back, and then names the unfinished jobs. Call it however the stream
// ends.
pub fn View.finish<E>(edit self, jobs: Roster, print: fn([u8]) fails E) {
  proved require @is_up_to_date() and @arrived == jobs.events

  // Every event is shown once, in the order of writing, or for `as_sent`, of arriving.
  claim if succeeds and @screen.style.as_sent { @shown == jobs.events }
  claim if succeeds and not @screen.style.as_sent {
    is_in_order(@shown) and every event: Event { @shown.has(event) == jobs.events.has(event) }
  }

  rest = @timeline.take_rest()
  prove if @screen.style.as_sent and rest.first() is some(event) {
    (@timeline.released + rest).has(event)
  }

  for at, event in rest {
    invariant @shown == old @shown + rest[..at] and @screen.style == old @screen.style

    @show(event, jobs, print)
  }

  for job, _ in jobs.jobs {
    @show_half_line(Channel { job, role: :out }, jobs, print)
    @show_half_line(Channel { job, role: :err }, jobs, print)
  }

  for job in jobs.unfinished() {
    @screen.print(
      Label { ms: @now_ms, job, kind: :unfinished },
      ["no exit frame".bytes],
      jobs,
      print,
    )
  }
}

fn View.show<E>(edit self, event: Event, jobs: Roster, print: fn([u8]) fails E) {
  proved require jobs.jobs.has(event.channel.job)
  claim @shown == old @shown + [event]
  claim @screen.style == old @screen.style
    and @arrived == old @arrived
    and identical(@timeline, old @timeline)

  @shown = proof_only(@shown + [event])
  @now_ms = event.stamp.ms
  Channel { job, role } = event.channel
  match event.action {
    :open(_) => {}
    :write(output) => {
      whole = @lines.add(event.channel, output)
      @screen.print(Label { ms: @now_ms, job, kind: :line(role) }, whole, jobs, print)
    }
    :close => @show_half_line(event.channel, jobs, print)
    :exit(code) =>
      @screen.print(Label { ms: @now_ms, job, kind: :exit }, ["{code}".bytes], jobs, print)
  }
}

fn View.show_half_line<E>(edit self, channel: Channel, jobs: Roster, print: fn([u8]) fails E) {
  proved require jobs.jobs.has(channel.job)

  half_line = @lines.take_half_line(channel)
  if half_line.is_empty() { return }
  label = Label { ms: @now_ms, job: channel.job, kind: :half_line(channel.role) }
  @screen.print(label, [half_line], jobs, print)
}

// A line for each job, which says how it ended.
pub fn summary(jobs: Roster) -> List<u8> {
  claim result == jobs.jobs.entry_list().flat_map(entry => summary_line(entry.key, entry.value))

  var out = List<u8>()
  for id, job in jobs.jobs {
    out.extend("{id} ")
    escape.put(edit out, job.name)
    out.extend(if job.exit_code is some(code) { ": exit {code}\n" } else { ": unfinished\n" })
  }

  out
}

spec fn summary_line(id: JobId, job: Job) -> [u8] {
  ending = if job.exit_code is some(code) { "exit {code}" } else { "unfinished" }
  "{id} " + escaped_from(job.name, 0) + ": {ending}\n"
}

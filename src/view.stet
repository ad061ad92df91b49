// The combined view: every job's lines, whole and labeled.
import cli
import ./escape
import ./events { Channel, Event, JobId }
import ./history { has_order, is_in_order }
import ./lines { Lines }
import ./roster { Roster }
import ./timeline { Timeline }

pub data Style {
  times: Bool,    // begin each line with its time in seconds
  raw: Bool,      // keep colors and other control characters
  as_sent: Bool,  // show lines in the order that the pipe carried them
}

pub Style is cli.Cli

pub type View {
  style: Style,
  timeline: Timeline = Timeline.new(),
  lines: Lines = Lines.new(),
  now_ms: Size = 0,  // The time of the last event that was shown.
  pub readonly arrived: ProofOnly<List<Event>> = proof_only([]),  // All that `add` has been given.
  shown: ProofOnly<List<Event>> = proof_only([]),
}

// It has shown every event that it can, which is so after each `add` that succeeds.
pub spec fn View.is_up_to_date(self) -> Bool { @keeps_order() and not @timeline.is_ready() }

spec fn View.keeps_order(self) -> Bool {
  if @style.as_sent {
    @shown == @arrived and every event: Event { not @timeline.has(event) }
  } else {
    @shown == @timeline.released
      and every event: Event { @timeline.has(event) == @arrived.has(event) }
  }
}

pub fn View.new(style: Style) -> View {
  claim result.is_up_to_date() and result.arrived.size == 0

  View { style }
}

// Prints the lines that are ready, now that `event` has arrived.
pub fn View.add<E>(edit self, take event: Event, jobs: Roster, print: fn([u8]) fails E) {
  proved require @is_up_to_date() and not has_order(@arrived, event.stamp.order)
  claim if succeeds { @is_up_to_date() and @arrived == old @arrived + [event] }

  @arrived = proof_only(@arrived + [event])
  if @style.as_sent { return @show(event, jobs, print) }
  @timeline.add(event)
  while @timeline.next() is some(next) {
    invariant @keeps_order() and not @style.as_sent and @arrived == old @arrived + [old event]

    @show(next, jobs, print)
  }
}

// Prints all that was held back, and then names the unfinished jobs. Call it however the stream
// ends.
pub fn View.finish<E>(edit self, jobs: Roster, print: fn([u8]) fails E) {
  proved require @is_up_to_date() and @arrived == jobs.events

  // Every event is shown once, in the order of writing, or for `as_sent`, of arriving.
  claim if succeeds and @style.as_sent { @shown == jobs.events }
  claim if succeeds and not @style.as_sent {
    is_in_order(@shown) and every event: Event { @shown.has(event) == jobs.events.has(event) }
  }

  rest = @timeline.take_rest()
  prove if @style.as_sent and rest.first() is some(event) { (@timeline.released + rest).has(event) }
  for at, event in rest {
    invariant @shown == old @shown + rest[..at] and @style == old @style

    @show(event, jobs, print)
  }

  for job, _ in jobs.jobs {
    @show_half_line(Channel { job, role: :out }, jobs, print)
    @show_half_line(Channel { job, role: :err }, jobs, print)
  }

  for job in jobs.unfinished() {
    @print_line(@label(job, jobs, "unfinished"), "no exit frame", print)
  }
}

fn View.show<E>(edit self, event: Event, jobs: Roster, print: fn([u8]) fails E) {
  claim @shown == old @shown + [event]
  claim @style == old @style and @arrived == old @arrived and identical(@timeline, old @timeline)

  @shown = proof_only(@shown + [event])
  @now_ms = event.stamp.ms
  channel = event.channel
  match event.action {
    :open(_) => {}
    :write(output) => {
      label = @label(channel.job, jobs, channel.role.name)
      for line in @lines.add(channel, output) {
        text = if @style.raw { line[..] } else { line.strip_suffix("\r") else line[..] }
        @print_line(label, text, print)
      }
    }
    :close => @show_half_line(channel, jobs, print)
    :exit(code) => @print_line(@label(channel.job, jobs, "exit"), "{code}", print)
  }
}

fn View.show_half_line<E>(edit self, channel: Channel, jobs: Roster, print: fn([u8]) fails E) {
  half_line = @lines.take_half_line(channel)
  if half_line.is_empty() { return }
  @print_line(@label(channel.job, jobs, "{channel.role.name}, no newline"), half_line, print)
}

// The job's id comes first, since two jobs may have the same name.
fn View.label(self, job: JobId, jobs: Roster, what: Str) -> List<u8> {
  var label = List<u8>()
  if @style.times {
    label.extend("{@now_ms / 1000}.{(@now_ms % 1000).zero_pad(3)} ".pad_start(9))
  }

  label.extend("[{job} ")
  escape.put(edit label, jobs.name_of(job))
  label.extend(" {what}] ")
  label
}

fn View.print_line<E>(self, label: [u8], text: [u8], print: fn([u8]) fails E) {
  var line = List<u8>()
  line.reserve(label.size + text.size + 1)
  line.extend(label)
  if @style.raw { line.extend(text) } else { escape.put(edit line, text) }
  line.push('\n')
  print(line)
}

// A line for each job, which says how it ended.
pub fn summary(jobs: Roster) -> List<u8> {
  var out = List<u8>()
  for id, job in jobs.jobs {
    out.extend("{id} ")
    escape.put(edit out, job.name)
    out.extend(if job.exit_code is some(code) { ": exit {code}\n" } else { ": unfinished\n" })
  }

  out
}

// What the view should show for a list of events. None of this is built into the program.
part proofs/rows

import ./events { Channel, Event, JobId }
import ./history { has_succeeded, without_successes, output_of }
import ./lines { unfinished_line, whole_lines }
import ./screen { Label, Row, labeled }

// The rows that these events finish, in their order.
pub spec fn rows_for(shown: [Event]) -> [Row] {
  last = shown.last() else return []
  earlier = shown[..shown.size - 1]
  rows_for(earlier) + rows_at(last, half_line_after(earlier, last.channel))
}

// The rows that one event finishes, if its channel had written `half_line` since its last newline.
pub spec fn rows_at(event: Event, half_line: [u8]) -> [Row] {
  ms = event.stamp.ms
  job = event.channel.job
  match event.action {
    :open(_) => []
    :write(output) =>
      labeled(Label { ms, job, kind: :line(event.channel.role) }, whole_lines(half_line + output))
    :close => half_row(ms, event.channel, half_line)
    :exit(code) => [Row { label: Label { ms, job, kind: :exit }, text: signed_decimal(code) }]
  }
}

pub spec fn half_row(ms: Size, channel: Channel, text: [u8]) -> [Row] {
  label = Label { ms, job: channel.job, kind: :half_line(channel.role) }
  if text.size == 0 { [] } else { [Row { label, text }] }
}

pub spec fn half_line_after(shown: [Event], channel: Channel) -> [u8] {
  last = shown.last() else return []
  before = half_line_after(shown[..shown.size - 1], channel)
  if last.channel != channel { return before }
  match last.action {
    :write(output) => unfinished_line(before + output)
    :close => []
    :open(_) | :exit(_) => before
  }
}

// What someone would get by collecting the rows that have this channel's label.
pub spec fn text_of(all: [Row], channel: Channel) -> [u8] {
  all.flat_map(row => text_on(row, channel))
}

pub spec fn text_on(row: Row, channel: Channel) -> [u8] {
  if row.label.job != channel.job { return [] }
  if row.label.kind == :line(channel.role) { return row.text + ['\n'] }
  if row.label.kind == :half_line(channel.role) { row.text } else { [] }
}

pub spec fn shows_unfinished(all: [Row], job: JobId) -> Bool {
  any row in all { row.label.job == job and row.label.kind is :unfinished }
}

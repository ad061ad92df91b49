// The combined view: every job's lines, whole and labeled.
import ./counts
import ./events { Channel, Event, JobId }
import ./history { has_exit, has_order, has_succeeded, is_in_order, output_of, without_successes }
import ./lines { Lines }
import ./lineup { Lineup }
import ./roster { Roster, lacks_exit }
import ./rows { half_line_after, half_row, rows_for, shows_unfinished, text_of }
import ./screen { Label, Row, Screen, Style }

pub type View {
  screen: Screen,
  lineup: Lineup,
  lines: Lines = Lines.new(),
  shown: ProofOnly<List<Event>> = proof_only([]),
}

// All that `add` has been given.
pub spec fn View.arrived(self) -> [Event] { @lineup.given }

// It has shown every event that it can, which is so after each `add` that succeeds.
pub spec fn View.is_up_to_date(self) -> Bool {
  @follows_lineup() and @has_printed() and not @lineup.is_ready()
}

// It has printed just the rows that the events so far have finished, and holds the half lines.
spec fn View.has_printed(self) -> Bool {
  @screen.rows == rows_for(@shown)
    and every channel: Channel { @lines.held(channel) == half_line_after(@shown, channel) }
}

spec fn View.follows_lineup(self) -> Bool {
  @lineup.is_sound()
    and @lineup.is_as_sent() == @screen.style.as_sent
    and @lineup.hides_successes() == @screen.style.failed
    and @shown == @lineup.released
}

// The job's output is to be shown, given all that has arrived.
spec fn View.chooses(self, job: JobId) -> Bool {
  not (@screen.style.failed and has_succeeded(@arrived(), job))
}

pub fn View.new(style: Style) -> View {
  claim result.is_up_to_date() and result.arrived().size == 0

  View { screen: Screen.new(style), lineup: Lineup.new(style) }
}

// Prints the lines that are ready, now that `event` has arrived.
pub fn View.add<E>(edit self, take event: Event, jobs: Roster, print: fn([u8]) fails E) {
  proved require @is_up_to_date() and not has_order(@arrived(), event.stamp.order)
  proved require (@arrived() + [event]).is_prefix_of(jobs.events)
  claim never panics except [counts.too_many]
  claim if succeeds {
    @is_up_to_date() and @arrived() == (old self).arrived() + [event]
  }

  @lineup.add(event)
  while @lineup.next() is some(next) {
    invariant @follows_lineup()
      and @has_printed()
      and @arrived() == (old self).arrived() + [old event]

    @show(next, jobs, print)
  }
}

// Prints all that was held back, and then names the unfinished jobs. Call it however the stream
// ends.
pub fn View.finish<E>(edit self, jobs: Roster, print: fn([u8]) fails E) {
  proved require @is_up_to_date() and @arrived() == jobs.events
  claim never panics

  // Every event of a chosen job is shown once, in the order of writing, or for `as_sent`, of
  // arriving.
  claim if succeeds and @screen.style.as_sent {
    @shown
      == if @screen.style.failed {
        without_successes(jobs.events, jobs.events)
      } else {
        jobs.events
      }
  }

  claim if succeeds and not @screen.style.as_sent {
    is_in_order(@shown) and every event: Event {
      @shown.has(event) == (jobs.events.has(event) and @chooses(event.channel.job))
    }
  }

  // Their rows come first, and after those, only half lines and unfinished jobs.
  claim if succeeds { is_continued(rows_for(@shown), @screen.rows) }

  // The rows under a channel's label are exactly that channel's bytes.
  claim if succeeds {
    every channel: Channel {
      text_of(@screen.rows, channel)
        == if @chooses(channel.job) { output_of(jobs.events, channel) } else { [] }
    }
  }

  // With `failed`, no row of any kind is about a job that exited with 0.
  claim if succeeds and @screen.style.failed {
    every row in @screen.rows { not has_exit(jobs.events, row.label.job, 0) }
  }

  // A job is called unfinished if its exit frame is missing, and only then.
  claim if succeeds {
    every job: JobId {
      shows_unfinished(@screen.rows, job) == lacks_exit(jobs.events, job)
    }
  }

  rest = @lineup.take_rest()
  for at, event in rest {
    invariant @shown == old @shown + rest[..at] and @screen.style == old @screen.style

    @show(event, jobs, print)
  }

  proof rows.are_plain_lines(@shown)
  prove every channel: Channel {
    text_of(@screen.rows, channel) + @lines.held(channel)
      == if @chooses(channel.job) { output_of(jobs.events, channel) } else { [] }
  } by {
    rows.keeps_every_byte(@shown, channel)
    if not @chooses(channel.job) {
      history.has_no_output(@shown, channel)
    } else if @screen.style.as_sent {
      history.choosing_keeps_output(jobs.events, jobs.events, channel)
    } else {
      history.sorting_keeps_output(jobs.events, @shown, channel)
    }
  }

  prove every channel: Channel {
    if channel.role is :exit or not jobs.jobs.has(channel.job) { @lines.held(channel).size == 0 }
  } by {
    history.has_no_output(jobs.events, channel)
  }

  prove every row in @screen.rows { @chooses(row.label.job) } by { rows.come_from_events(@shown) }
  prove every channel: Channel { @chooses(channel.job) or @lines.held(channel).size == 0 }

  // These last rows have the time that the full view reached.
  end_ms = @lineup.last_stamp.ms
  @show_half_lines(end_ms, jobs, print)
  prove every row in @screen.rows { @chooses(row.label.job) }
  @name_unfinished(end_ms, jobs, print)
}

spec fn is_continued(first: [Row], all: [Row]) -> Bool {
  first.is_prefix_of(all)
    and every row in all[first.size..] { row.label.kind is :half_line(_) | :unfinished }
}

// All that a step of showing leaves alone.
spec fn View.is_like(self, before: View) -> Bool {
  @screen.style == before.screen.style and identical(@lineup, before.lineup)
}

// Since `before`, some half lines have been printed, and nothing else.
spec fn View.only_let_go(self, before: View) -> Bool {
  @is_like(before)
    and @shown == before.shown
    and before.screen.rows.is_prefix_of(@screen.rows)
    and (every row in @screen.rows[before.screen.rows.size..] {
      row.label.kind is :half_line(role)
        and before.lines.held(Channel { job: row.label.job, role }).size > 0
    })
    and every channel: Channel {
      text_of(@screen.rows, channel) + @lines.held(channel)
          == text_of(before.screen.rows, channel) + before.lines.held(channel)
        and @lines.held(channel).size <= before.lines.held(channel).size
    }
}

fn View.show_half_lines<E>(edit self, ms: Size, jobs: Roster, print: fn([u8]) fails E) {
  claim if succeeds { @only_let_go(old self) }
  claim if succeeds {
    every channel: Channel {
      if channel.role is not :exit and jobs.jobs.has(channel.job) { @lines.held(channel).size == 0 }
    }
  }

  for job, _ in jobs.jobs {
    invariant every channel: Channel {
      if channel.role is not :exit and jobs.jobs.has(channel.job) and not _rest.has(channel.job) {
        @lines.held(channel).size == 0
      }
    }

    @show_half_line(ms, Channel { job, role: :out }, jobs, print)
    @show_half_line(ms, Channel { job, role: :err }, jobs, print)
  }
}

fn View.name_unfinished<E>(edit self, ms: Size, jobs: Roster, print: fn([u8]) fails E) {
  claim @is_like(old self) and @shown == old @shown
  claim if succeeds { is_continued(old @screen.rows, @screen.rows) }
  claim if succeeds {
    every row in @screen.rows[old @screen.rows.size..] { lacks_exit(jobs.events, row.label.job) }
  }

  claim if succeeds {
    every channel: Channel {
      text_of(@screen.rows, channel) == text_of(old @screen.rows, channel)
    }
  }

  claim if succeeds {
    every id: JobId {
      shows_unfinished(@screen.rows, id)
        == (shows_unfinished(old @screen.rows, id) or lacks_exit(jobs.events, id))
    }
  }

  unfinished = jobs.unfinished()
  for at, job in unfinished {
    invariant every id: JobId {
      shows_unfinished(@screen.rows, id)
        == (shows_unfinished(old @screen.rows, id) or unfinished[..at].has(id))
    }

    label = Label { ms, job, kind: :unfinished }
    @screen.print(label, ["no exit frame".bytes], jobs, print)
  }
}

fn View.show<E>(edit self, event: Event, jobs: Roster, print: fn([u8]) fails E) {
  proved require jobs.jobs.has(event.channel.job) and @has_printed()
  claim @is_like(old self) and @shown == old @shown + [event]
  claim if succeeds { @has_printed() }

  @shown = proof_only(@shown + [event])
  ms = event.stamp.ms
  Channel { job, role } = event.channel
  match event.action {
    :open(_) => {}
    :write(output) => {
      whole = @lines.add(event.channel, output)
      @screen.print(Label { ms, job, kind: :line(role) }, whole, jobs, print)
    }
    :close => @show_half_line(ms, event.channel, jobs, print)
    :exit(code) => @screen.print(Label { ms, job, kind: :exit }, ["{code}".bytes], jobs, print)
  }
}

fn View.show_half_line<E>(
  edit self,
  ms: Size,
  channel: Channel,
  jobs: Roster,
  print: fn([u8]) fails E,
) {
  proved require jobs.jobs.has(channel.job)
  claim @is_like(old self) and @shown == old @shown
  claim if succeeds { @only_let_go(old self) }
  claim if succeeds {
    @screen.rows == old @screen.rows + half_row(ms, channel, (old @lines).held(channel))
  }

  claim every other: Channel {
    @lines.held(other) == if other == channel { [] } else { (old @lines).held(other) }
  }

  half_line = @lines.take_half_line(channel)
  if half_line.is_empty() { return }
  label = Label { ms, job: channel.job, kind: :half_line(channel.role) }
  @screen.print(label, [half_line], jobs, print)
}

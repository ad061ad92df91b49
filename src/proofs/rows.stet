// Why the rows that the view should show keep the rules.
part of rows

// A channel's rows and its half line are exactly its bytes, so nothing is lost, and nothing of
// another channel's is among them.
pub proof fn keeps_every_byte(shown: [Event], channel: Channel) {
  claim text_of(rows_for(shown), channel) + half_line_after(shown, channel)
    == output_of(shown, channel)

  if shown.last() is some(last) {
    earlier = shown[..shown.size - 1]
    keeps_every_byte(earlier, channel)
    held = half_line_after(earlier, last.channel)
    if last.action is :write(output) {
      lines.splits_exactly(held + output)
      text_of_lines(last.stamp.ms, last.channel, whole_lines(held + output), channel)
    }
  }
}

proof fn text_of_lines(ms: Size, from: Channel, texts: [List<u8>], channel: Channel) {
  spec label = Label { ms, job: from.job, kind: :line(from.role) }
  claim text_of(labeled(label, texts), channel)
    == if from == channel { lines.with_newlines(texts) } else { [] }

  if texts.size > 0 { text_of_lines(ms, from, texts[..texts.size - 1], channel) }
}

// Until the view ends, no job is called unfinished, and no row has more than one line.
pub proof fn are_plain_lines(shown: [Event]) {
  claim every row in rows_for(shown) {
    row.label.kind is not :unfinished and not row.text.has('\n')
  }

  claim every channel: Channel { not half_line_after(shown, channel).has('\n') }

  if shown.size > 0 { are_plain_lines(shown[..shown.size - 1]) }
}

// Leaving out the jobs that succeeded changes nothing in the others' rows: they're the full view's,
// with the same labels and times, and in the same order.
pub proof fn other_rows_are_unchanged(shown: [Event], all: [Event]) {
  claim rows_for(without_successes(shown, all))
    == rows_for(shown).filter(row => not has_succeeded(all, row.label.job))
  claim every channel: Channel {
    half_line_after(without_successes(shown, all), channel)
      == if has_succeeded(all, channel.job) { [] } else { half_line_after(shown, channel) }
  }

  if shown.last() is some(last) {
    earlier = shown[..shown.size - 1]
    other_rows_are_unchanged(earlier, all)
    added = rows_at(last, half_line_after(earlier, last.channel))
    if not has_succeeded(all, last.channel.job) {
      prove without_successes(shown, all) == without_successes(earlier, all) + [last]
      filter_all(added, row => not has_succeeded(all, row.label.job))
    } else {
      filter_none(added, row => not has_succeeded(all, row.label.job))
    }
  }
}

pub proof fn come_from_events(shown: [Event]) {
  claim every row in rows_for(shown) {
    any event in shown { event.channel.job == row.label.job }
  }

  if shown.size > 0 { come_from_events(shown[..shown.size - 1]) }
}

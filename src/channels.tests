import ./events { Action, Stamp }

const stamp = Stamp { order: 0, ms: 0 }

fn out_of(job: Size) -> Channel { Channel { job, role: :out } }

fn Mux.number_for(edit self, job: Size, take action: Action) -> ChannelNumber {
  @frame_for(Event { stamp, channel: out_of(job), action }).number
}

fn Demux.job_for(edit self, channel: Channel, take action: Action) -> Size {
  @event_for(Frame { number: 0, event: Event { stamp, channel, action } }).channel.job
}

test "a number is used again once it's closed, and not before" {
  var mux = Mux.new()
  expect mux.number_for(1, :open("a")) == 0
  expect mux.number_for(2, :open("b")) == 1
  expect mux.number_for(1, each(Action.close, Action.exit(0))) == 0
  expect mux.number_for(3, :open("c")) == 0
  expect mux.number_for(4, :open("d")) == 2
  expect mux.number_for(2, :write([])) == 1
}

test "a reused number belongs to its new job, even if the old one never closed it" {
  var demux = Demux.new()
  expect demux.job_for(out_of(1), :open("a")) == 1
  expect demux.job_for(out_of(1), :write([])) == 1
  if each(true, false) { expect demux.job_for(out_of(1), :close) == 1 }
  expect demux.job_for(out_of(2), :open("b")) == 2
  expect demux.job_for(out_of(2), :write([])) == 2
}

test "a number that isn't open is refused" {
  var demux = Demux.new()
  expect demux.job_for(out_of(1), :write([])) fails :not_open
  _ = demux.job_for(out_of(1), :open("a"))
  _ = demux.job_for(out_of(1), each(Action.close, Action.exit(0)))
  expect demux.job_for(out_of(1), :write([])) fails :not_open
}

test "another channel's number is refused, even if both are one job's" {
  var demux = Demux.new()
  _ = demux.job_for(out_of(1), :open("a"))
  other = each(out_of(2), Channel { job: 1, role: :err }, Channel { job: 1, role: :exit })
  expect demux.job_for(
    other,
    each(Action.write([]), Action.close, Action.exit(0)),
  ) fails :wrong_owner
}

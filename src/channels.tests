import ./events { Stamp }

const stamp = Stamp { order: 0, ms: 0 }

fn out_of(job: Size) -> Channel { Channel { job, role: :out } }

fn Mux.number_for(edit self, job: Size, take action: Action) -> ChannelNumber {
  @frame_for(Event { stamp, channel: out_of(job), action }).number
}

fn Demux.job_for(edit self, number: ChannelNumber, take content: Content) -> Size {
  @event_for(Frame { number, stamp, content }).channel.job
}

test "a number is used again once it's closed, and not before" {
  var mux = Mux.new()
  expect mux.number_for(1, :open("a")) == 0
  expect mux.number_for(2, :open("b")) == 1
  expect mux.number_for(1, each(Action.close, Action.exit(0))) == 0
  expect mux.number_for(3, :open("c")) == 0
  expect mux.number_for(4, :open("d")) == 2
  expect mux.number_for(2, :write([])) == 1
}

test "a reused number belongs to its new job, even if the old one never closed it" {
  var demux = Demux.new()
  expect demux.job_for(0, :open(out_of(1), "a")) == 1
  expect demux.job_for(0, :write([])) == 1
  if each(true, false) { expect demux.job_for(0, :close) == 1 }
  expect demux.job_for(0, :open(out_of(2), "b")) == 2
  expect demux.job_for(0, :write([])) == 2
}

test "a number that isn't open is refused" {
  var demux = Demux.new()
  expect demux.job_for(0, :write([])) fails :not_open
  _ = demux.job_for(0, :open(out_of(1), "a"))
  _ = demux.job_for(0, each(Content.close, Content.exit(0)))
  expect demux.job_for(0, :write([])) fails :not_open
}

import random
import ./by_hand { Sent, framed, opens, stream_of, writes }
import ./other_runner
import ./stream_model { owner }

fn receive(stream: [u8]) -> Roster {
  var receiver = Receiver.new(), received = List<Event>()
  receiver.feed(stream, edit received)
  receiver.finish()
  receiver.roster
}

test "a job that exits on a reused number doesn't finish the number's last owner" {
  var sent: List<Sent> = [(0, opens(1, :exit, "a")), (0, opens(2, :exit, "b")), (0, :exit(0))]
  if each(true, false) { sent.insert(1, (0, :close)) }
  expect receive(stream_of(sent)).unfinished() == [1]
}

test "a job that never opened an exit channel is unfinished" {
  expect receive(stream_of([(0, opens(9, :out, "a")), (0, :close)])).unfinished() == [9]
}

test "output may follow its job's exit, as a background child's does" {
  stream = stream_of([
    (0, opens(1, :out, "a")),
    (1, opens(1, :exit, "a")),
    (1, :exit(3)),
    (0, writes("late")),
  ])
  expect receive(stream).jobs[1].exit_code == 3
}

test "frames that contradict their job are refused" {
  out: Sent = (0, opens(1, :out, "a"))
  exit: Sent = (1, opens(1, :exit, "a"))
  expect receive(stream_of([out, (0, :exit(0))])) fails :wrong_channel
  expect receive(stream_of([exit, (1, writes("x"))])) fails :wrong_channel
  expect receive(stream_of([out, (0, :close), out])) fails :reopened
  expect receive(stream_of([exit, (1, :exit(1)), exit])) fails :reopened
  expect receive(stream_of([exit, (1, :exit(1)), (1, :exit(0))])) fails :not_open
  expect receive(stream_of([out, (1, opens(1, :err, "b"))])) fails :renamed
}

test "orders may cross between jobs, but each appears once and none is left out" {
  sent: List<Sent> = [(0, opens(1, :out, "a")), (0, writes("x")), (1, opens(2, :out, "b"))]
  expect receive(stream_of(sent, [1, 2, 0])).jobs.size == 2
  expect receive(stream_of(sent, [1, 0, 2])) fails :out_of_order
  expect receive(stream_of(sent, [0, 1, 1])) fails :out_of_order
  expect receive(stream_of(sent, [0, 2, 2])) fails :out_of_order
  expect receive(stream_of(sent, [0, 1, 3])) fails :left_out
}

test "whichever frames a runner drops, the rest reach their own channels or none" (seed: u64) {
  var rng = random.new(seed)
  share = each(0.05, 0.2, 0.5)
  kept = other_runner.whole(edit rng).filter(_ => not rng.chance(share))

  var receiver = Receiver.new(), received = List<Event>()
  receiver.feed(framed(kept), edit received) catch _ {}
  for at, event in received { expect event == kept[at].event }

  // It stops only at a frame whose channel doesn't have the number.
  if kept.get(received.size) is some(next) {
    expect next.event.action is not :open(_)
    expect owner(kept[..received.size], next.number) != next.event.channel
  }
}

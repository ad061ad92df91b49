import sim
import ./by_hand { events_in }

// Sends what `jobs` adds, in turns of two bytes that take a second each. Returns each piece of
// output with its job and time.
fn sent_slowly(jobs: concurrent fn()) -> List<Text> {
  sim.set_max_delay(0ms)
  var stream = List<u8>()
  var packing = Packer.start(2, edit stream)
  _ = tasks.all(
    () => send(edit packing, bytes => {
      stream.extend(bytes)
      _ = tasks.sleep(1s)
    }),
    () => {
      jobs()
      Outbox.close()
    },
  )

  events_in(stream, has_end_mark: false).filter_map(event => {
    :write(payload) = event.action else return none
    "{event.channel.job} {payload.utf8_lossy()} at {event.stamp.ms}"
  })
}

test "a job that writes during another's turn goes next, and is timed as it wrote"
    with Outbox = Backlog.new() {
  pieces = sent_slowly(() => {
    Outbox.add(Outbox.open("cc"), :wrote(:out, "a1a2a3".bytes))
    _ = tasks.sleep(500ms)
    Outbox.add(Outbox.open("cc"), :wrote(:err, "b1b2".bytes))
  })

  expect pieces == ["1 a1 at 0", "2 b1 at 500", "1 a2 at 0", "2 b2 at 500", "1 a3 at 0"]
}

test "a job waits for its own backlog, and not for another's" with Outbox = Backlog.new() {
  pieces = sent_slowly(() => {
    Outbox.add(Outbox.open("loud"), :wrote(:out, "a1a2a3a4".bytes))
    quiet = Outbox.open("quiet")
    expect wait_until_sent(quiet)
    Outbox.add(quiet, :wrote(:out, "b1".bytes))
  })

  expect pieces == ["1 a1 at 0", "1 a2 at 0", "2 b1 at 1000", "1 a3 at 0", "1 a4 at 0"]
}

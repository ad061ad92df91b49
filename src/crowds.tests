// These tests run many jobs at once, on a simulated machine where starting a shell holds up every
// task, as it does on a real one. test/crowds.py has real shells.
import exec { FakeExec, FakeStreams, Script, Scripts }
import sim
import system { FakeDisk, FakeEnv }
import tasks
import ./by_hand { events_in }
import ./events { Event }
import ./job_list { Entry }
import ./packer { Packer }
import ./runner

with Exec, Scripts = FakeExec.new(), Net = FakeStreams.new(), Env = FakeEnv.new()
with Fs, Disk, FileInfo, FileControl = FakeDisk.new()

const time_to_start = 20ms

// How late anything may be, however many jobs there are.
const slack = 100ms

// A test can't wrap `Exec.spawn`, but each start lists the environment just before that.
shared type SlowStarts { began: MonotonicTime, times: List<Duration> = [] }

SlowStarts is Env {
  fn names(edit self) -> List<Text> {
    @times.push(Clock.monotonic() - @began)
    Timer.block_core(time_to_start)
    []
  }

  forward get, get_hidden, get_any, args
}

type Count = Int where 1 <= it <= 40
type Retries = Int where 0 <= it <= 2

// Jobs that end together are all tried again at once, or make room for as many others.
data Crowd { at_once: Count, later: Count, retries: Retries, ends_together: Bool, code: u8 }

fn Crowd.scripts(self) -> List<Script> {
  List.filled_by(@at_once + @later, at => {
    starts_left = if @ends_together { @at_once - at % @at_once } else { 1 }
    Script { steps: [:stdout("hi\n"), :sleep(time_to_start * starts_left)], code: @code }
  })
}

data Outcome { starts: List<Duration>, events: List<Event> }

// Runs `first` and then the crowd, with a timeout of a second.
fn run_crowd(first: Script, crowd: Crowd, signal_time: Duration) -> Outcome {
  sim.set_max_delay(0ms)
  var entries = List<Entry>(), stream = List<u8>()
  for at, script in [first] + crowd.scripts() {
    Exec.register("/bin/sh", script, ["line {at}"])
    entries.push(Entry { name: "a", command: copy "line {at}".bytes })
  }

  var packing = Packer.start(1024, edit stream)
  settings = runner.Settings { jobs: 1 + crowd.at_once, timeout: 1s, retries: crowd.retries }
  with Env = SlowStarts { began: Clock.monotonic() } {
    _ = tasks.cancel_when(
      () => runner.run(entries, settings, edit packing, bytes => stream.extend(bytes)),
      () => { _ = tasks.sleep(signal_time) },
    )

    expect Env.times.size >= Exec.calls.size
    Outcome { starts: Env.times, events: events_in(stream, has_end_mark: false) }
  }
}

type Tenths = Int where 0 <= it <= 25

test "however many jobs are starting, none starts after a signal" (crowd: Crowd, tenths: Tenths) {
  signal_time = 100ms * tenths
  outcome = run_crowd(Script {}, crowd, signal_time)
  expect outcome.starts.all(time => time <= signal_time + slack)
  expect outcome.events.count(event => event.channel.role is :exit and event.action is :open(_))
    >= 1 + crowd.at_once + crowd.later
}

test "however many jobs are starting, a job keeps its code only if it ends in time" (crowd: Crowd) {
  (duration, is_in_time) = each((999ms, true), (1s + slack, false))
  outcome = run_crowd(Script { steps: [:sleep(duration)] }, crowd, forever)
  expect outcome.events.any(event => event.channel.job == 1 and event.action == :exit(0))
    == is_in_time
}

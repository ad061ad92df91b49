// How each command learns of a signal, and how long it then has to finish.
import sockets
import tasks
import unix { SignalKind }

const usual_signals: List<SignalKind> = [:int, :term, :hup]

// By default these would end the program, and leave the processes that its jobs had started. The
// runtime itself kills those at SIGQUIT and SIGXCPU.
const other_fatal_signals: List<SignalKind> = SignalKind.all.filter(kind => {
  kind is :usr1 | :usr2 | :alrm | :vtalrm | :prof | :io | :pwr
    or kind.number >= SignalKind.rt0.number
})

// After a signal, the program has this long to finish. It has to be gone within five seconds.
const grace = 4s

// The runtime ends the program this long after one of the usual signals, even if no task can run.
// It prints each task's stack, so `grace` has to run out first.
const last_resort = grace + 700ms

const signal_came = tasks.Notify.new()

shared port Stop = Request { make, signal }

type Request { first: SignalKind? = none }

fn Request.make(edit self, signal: SignalKind) {
  @first = @first else signal
  signal_came.wake_all()
}

fn Request.signal(self) -> SignalKind? { @first }

// Cancels `work` at one of the usual signals. Returns its exit code, and the signal if one came.
pub fn until_usual(work: fn() -> u8) -> (u8, SignalKind?) {
  sockets.until_signal(usual_signals, grace, work)
}

// This is for `run`, which has children to stop. It also cancels `work` at the other fatal signals,
// and ends the program quietly if that outlasts its grace. Returns none, and does nothing, if
// signals can't be caught.
pub fn until_any(work: fn() -> u8) -> (u8, SignalKind?)? {
  :held(usual, _) = Signals.catch(usual_signals, false, last_resort.ms()) else return none
  other = try Signals.open_queue(other_fatal_signals)
  with Stop = Request {} {
    exit_code = tasks.cancel_when(
      () => cancel_at_signal(other, () => cancel_at_signal(usual, work)),
      quit_after_grace,
    )

    _ = Signals.release(other, false)
    (exit_code, Signals.release(usual, false) else Stop.signal())
  }
}

fn cancel_at_signal(level: Int, work: fn() -> u8) -> u8 {
  tasks.cancel_when(work, () => {
    if Signals.received(level, forever.ms()) is :ok(signal) { Stop.make(signal) }
  })
}

fn quit_after_grace() {
  :ok(signal) = signal_came.wait_for_item(() => Stop.signal()) else return
  if tasks.sleep(grace) is not :woke { return }
  Signals.exit_with_signal(signal)
  tasks.quit(signal.exit_code())
}

// A signal is only noticed at a wait, and reading a file has none. This is cheap enough to ask at
// each read, but may miss a signal of the last millisecond.
pub fn should_stop() -> Bool { not tasks.yield_now() }

// This also notices a signal that has only just come.
pub fn is_signaled() -> Bool { tasks.sleep(1ms) is not :woke }

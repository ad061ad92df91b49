// How `unpack` and `view` read a stream, and the exit code that its ending gives them.
import io
import ./counts
import ./damage { Damage }
import ./events { Event }
import ./exit_codes { exit_damaged, exit_trouble, exit_unfinished, report }
import ./receiver { Receiver }
import ./signals { should_stop }

// How reading a stream ended. It's no failure, since what came before still has to be shown.
pub type Ending = whole | damaged(Damage) | unreadable(io.Error) | interrupted

pub spec fn is_true_of(ending: Ending, receiving: Receiver) -> Bool {
  ending is not :whole or receiving.is_whole()
}

// Reads whatever has arrived, so that a running build can be followed. Returns none if there may be
// more.
pub fn receive(
  edit input: io.Reader,
  edit receiving: Receiver,
  edit received: List<Event>,
) -> Ending? {
  proved require receiving.is_sound() and received.is_empty()
  claim never panics except [counts.too_many]
  claim receiving.events() == (old receiving).events() + received
  claim if result is some(ending) { is_true_of(ending, receiving) } else { receiving.is_sound() }

  // The receiver is fed just what was read.
  claim io.Reader.next.calls.size == 1
  claim every io.Reader.next(_) returned bytes {
    receiving.reader.given == (old receiving).reader.given + (bytes else [])
  }

  // A stream isn't said to be interrupted unless it was.
  claim if result is some(:interrupted) {
    should_stop returned true or not io.Reader.next returned _
  }

  // A stream isn't whole until the input has ended.
  claim if result is some(:whole) { io.Reader.next returned none }

  // Nor is it called damaged without cause.
  claim if result is some(:damaged(_)) {
    receiving.reader.is_at_damage()
      or receiving.is_at_bad_frame()
      or (io.Reader.next returned none and not receiving.is_whole())
  }

  next = input.next() catch error {
    return if error.reason is :canceled { :interrupted } else { :unreadable(error) }
  }

  chunk = next else {
    receiving.finish() catch found { return :damaged(found) }
    return :whole
  }

  receiving.feed(chunk, edit received) catch found { return :damaged(found) }
  if should_stop() { :interrupted } else { none }
}

// Reports what went wrong with the stream, if anything, and returns the exit code.
pub fn conclude(ending: Ending, receiving: Receiver) -> u8 {
  proved require is_true_of(ending, receiving)

  // A stream that was cut short or damaged never passes for a whole one.
  claim if result <= 1 { receiving.is_whole() }
  claim (result <= 1) == (ending is :whole)
  claim (result == 0)
    == (ending is :whole and every _, job in receiving.roster.jobs { job.exit_code is not none })

  match ending {
    :whole => if receiving.roster.unfinished().is_empty() { 0 } else { exit_unfinished }
    :damaged(found) => report(exit_damaged, "at byte {receiving.position()}: {found.message}")
    :unreadable(error) => report(exit_trouble, "{error}")
    :interrupted =>
      report(exit_damaged, "at byte {receiving.position()}: {Damage.cut_short.message}")
  }
}

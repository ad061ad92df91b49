// `jobmux view` prints a stream as whole, labeled lines.
import io
import ../counts
import ../events { Event }
import ../reading { Ending, conclude, is_true_of, receive }
import ../receiver { Receiver }
import ../screen { Style }
import ../view { View }

pub fn execute(source: Path?, style: Style) -> u8 {
  claim if succeeds {
    any conclude(_, _) returned code { code == result }
  }

  var input = io.reader_or_stdin(source)
  var receiving = Receiver.new()
  var ending = Ending.damaged(:cut_short)
  io.with_stdout(print => (ending, receiving) = print_view(edit input, style, print))
  conclude(ending, receiving)
}

fn print_view(
  edit input: io.Reader,
  style: Style,
  print: fn([u8]) fails io.Error,
) -> (Ending, Receiver) {
  claim never panics except [counts.too_many]
  claim if succeeds { is_true_of(result.0, result.1) }

  // However the stream ends, the view is finished, with every event that was received.
  claim if succeeds {
    any View.finish(_, jobs, _) returned _ { jobs.events == result.1.events() }
  }

  var receiving = Receiver.new(), viewing = View.new(style)
  loop {
    invariant viewing.is_up_to_date() and viewing.arrived() == receiving.events()

    var received = List<Event>()
    progress = receive(edit input, edit receiving, edit received)
    for at, event in received {
      invariant viewing.is_up_to_date() and viewing.arrived() + received[at..] == receiving.events()

      viewing.add(event, receiving.roster, print)
    }

    ending = progress else continue
    viewing.finish(receiving.roster, print)
    return (ending, receiving)
  }
}

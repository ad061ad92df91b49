// `jobmux unpack` saves each channel of a stream to a file, and prints how each job ended.
import cli
import io
import tasks
import ../escape { escaped_from }
import ../events { Event, JobId }
import ../reading { conclude, receive }
import ../receiver { Receiver }
import ../roster { Job, Roster }
import ../unpacker { Unpacker }

pub data Options {
  into: cli.File,  // a new or empty folder
}

pub Options is cli.Cli { into as "--into FOLDER" }

pub fn execute(source: Path?, options: Options) -> u8 {
  claim never uses files except [files.read, Unpacker.open, Unpacker.write]
  claim if succeeds {
    any conclude(_, _) returned code { code == result }
  }

  // However the stream ends, every event that was received has been written.
  claim before conclude(_, done) {
    any Unpacker.write(_, _, jobs) returned _ { jobs.events == done.events() }
  }

  var input = io.reader_or_stdin(source), receiving = Receiver.new()
  var unpacking = Unpacker.open(options.into.path())
  loop {
    var received = List<Event>()
    progress = receive(edit input, edit receiving, edit received)

    // After a signal, these writes would otherwise be refused.
    tasks.uncanceled(forever, () => unpacking.write(received, receiving.roster))
    ending = progress else continue
    io.with_stdout(print => print(summary(receiving.roster)))
    return conclude(ending, receiving)
  }
}

// A line for each job, which says how it ended.
fn summary(jobs: Roster) -> List<u8> {
  claim result == jobs.jobs.entry_list().flat_map(entry => summary_line(entry.key, entry.value))

  var out = List<u8>()
  for id, job in jobs.jobs {
    out.extend("{id} ")
    escape.put(edit out, job.name)
    out.extend(if job.exit_code is some(code) { ": exit {code}\n" } else { ": unfinished\n" })
  }

  out
}

spec fn summary_line(id: JobId, job: Job) -> [u8] {
  ending = if job.exit_code is some(code) { "exit {code}" } else { "unfinished" }
  "{id} " + escaped_from(job.name, 0) + ": {ending}\n"
}

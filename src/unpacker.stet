// A file for each channel.
import io
import ./events { Channel, Event, JobId, Role }
import ./file_names { file_name }
import ./roster { Roster }

pub type Unpacker {
  folder: io.Folder,
  _lock: io.Lock,  // Without it, two runs could both find the folder empty.
  started: Set<JobId> = Set(),
}

// The folder has to be new or empty, so that no other run's files can pass for this one's.
pub fn Unpacker.open(path: Path) -> Unpacker {
  folder = io.Folder.open_or_create(path)
  lock = folder.lock(wait: 0s)
  if not folder.list_names().is_empty() { fail folder.error("", :not_empty) }
  Unpacker { folder, _lock: lock }
}

// No file stays open between calls, so any number of jobs can run at once.
pub fn Unpacker.write(edit self, received: [Event], jobs: Roster) {
  var outputs = Map<Channel, List<u8>>(), exits = List<(Channel, Int)>()
  for event in received {
    match event.action {
      :open(_) => @create(event.channel, jobs)
      :write(output) => outputs.get_or_insert(event.channel, []).extend(output)
      :close => {}
      :exit(code) => exits.push((event.channel, code))
    }
  }

  for channel, output in outputs {
    file = @folder.open_to_write(
      file_name(channel, jobs.name_of(channel.job)),
      create: false,
      durable: false,
    )
    file.add(output)
    file.close()
  }

  // These come last, so that a job whose output couldn't be written still reads as unfinished.
  for (channel, code) in exits {
    @folder.save(file_name(channel, jobs.name_of(channel.job)), "{code}\n", durable: false)
  }
}

// A job's exit file is its first, and says "unfinished" from the start, in case this run is killed.
fn Unpacker.create(edit self, channel: Channel, jobs: Roster) {
  if not @started.has(channel.job) {
    @started.add(channel.job)
    exit = Channel { job: channel.job, role: :exit }
    @folder.save_new(file_name(exit, jobs.name_of(exit.job)), "unfinished\n", durable: false)
  }

  if channel.role is not :exit {
    @folder.create_new(file_name(channel, jobs.name_of(channel.job)), none).close()
  }
}

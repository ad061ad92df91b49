// A file for each channel.
import io
import ./events { Channel, Event, JobId }
import ./file_names { file_name }
import ./history { has_exit, output_of }
import ./roster { Roster }

pub type Unpacker {
  folder: io.Folder,
  _lock: io.Lock,  // Without it, two runs could both find the folder empty.
  started: Set<JobId> = Set(),
  left: Map<Channel, Fingerprint> = Map(),  // Each output file, as this run last left it.
  pub readonly events: ProofOnly<List<Event>> = proof_only([]),  // All that it has written.
}
  claim every event in @events {
    event.action is not :open(_) or @started.has(event.channel.job)
  }

// A name may have gone to another file since it was last written, or the file may have been cut.
// This leaves out the time, so that `touch` doesn't stop a run.
data Fingerprint { device: Int, inode: Int, size: Int }

fn fingerprint(stat: io.Stat) -> Fingerprint {
  Fingerprint { device: stat.device, inode: stat.inode, size: stat.size }
}

const unfinished = "unfinished\n"

// The folder has to be new or empty, so that no other run's files can pass for this one's.
pub fn Unpacker.open(path: Path) -> Unpacker {
  claim never uses files except [files.read, io.Folder.open_or_create, io.Folder.lock]
  claim before io.Folder.list_names(_, _) { io.Folder.lock returned _ }
  claim if succeeds {
    any io.Folder.list_names(_, below) returned names { below == "" and names.is_empty() }
  }

  claim if succeeds { result.events.size == 0 and result.started.is_empty() }

  folder = io.Folder.open_or_create(path)
  lock = folder.lock(wait: 0s)
  if not folder.list_names().is_empty() { fail folder.error("", :not_empty) }
  Unpacker { folder, _lock: lock }
}

spec fn name_for(channel: Channel, jobs: Roster) -> Text {
  file_name(channel, if jobs.jobs.get(channel.job) is some(job) { job.name } else { "" })
}

// No file stays open between calls, so any number of jobs can run at once.
pub fn Unpacker.write(edit self, received: [Event], jobs: Roster) {
  // No event is skipped or written twice.
  proved require @events + received == jobs.events
  claim if succeeds { @events == jobs.events }

  claim never uses files except [
    Unpacker.start,
    Unpacker.create,
    Unpacker.append,
    Unpacker.set_exit_code,
  ]

  // Every job that has been heard of has its exit file.
  claim if succeeds {
    every job, _ in jobs.jobs { @started.has(job) }
  }

  claim if succeeds {
    every job in @started {
      (old @started).has(job) or Unpacker.start(job: job) returned _
    }
  }

  // Each channel's file is given that channel's new bytes, once.
  claim before Unpacker.append(_, channel, output, _) {
    output == output_of(received, channel) and not Unpacker.append(channel: channel) called
  }

  claim if succeeds { has_appended(received) }

  // An exit file is given a code by its job's exit frame alone, once the output has been written.
  claim before Unpacker.set_exit_code(_, job, code, _) {
    has_exit(received, job, code) and has_appended(received)
  }

  claim if succeeds {
    every event in received {
      match event.action {
        :open(_) =>
          event.channel.role is :exit or Unpacker.create(channel: event.channel) returned _
        :exit(code) => Unpacker.set_exit_code(job: event.channel.job, code: code) returned _
        :write(_) | :close => true
      }
    }
  }

  var outputs = Map<Channel, List<u8>>(), exits = List<(JobId, Int)>()
  for at, event in received {
    invariant @events == old @events
    invariant every done in @events + received[..at] {
      done.action is not :open(_) or @started.has(done.channel.job)
    }

    invariant every job in @started {
      (old @started).has(job) or Unpacker.start(job: job) returned _
    }

    invariant every channel: Channel {
      (outputs.get(channel) else []) == output_of(received[..at], channel)
    }

    invariant every channel, _ in outputs { jobs.jobs.has(channel.job) }
    invariant every (job, code) in exits { has_exit(received, job, code) and jobs.jobs.has(job) }
    invariant every done in received[..at] {
      match done.action {
        :open(_) => done.channel.role is :exit or Unpacker.create(channel: done.channel) returned _
        :exit(code) => exits.has((done.channel.job, code))
        :write(_) | :close => true
      }
    }

    channel = event.channel
    match event.action {
      :open(_) => {
        if not @started.has(channel.job) { @start(channel.job, jobs) }
        if channel.role is not :exit { @create(channel, jobs) }
      }
      :write(output) => outputs.get_or_insert(channel, []).extend(output)
      :close => {}
      :exit(code) => exits.push((channel.job, code))
    }
  }

  for channel, output in outputs {
    invariant every each: Channel {
      if outputs.has(each) and not _rest.has(each) {
        Unpacker.append(channel: each) returned _
      } else {
        not Unpacker.append(channel: each) called
      }
    }

    @append(channel, output, jobs)
  }

  // These come last, so that a job whose output couldn't be written still reads as unfinished.
  for at, (job, code) in exits {
    invariant every (done, its_code) in exits[..at] {
      Unpacker.set_exit_code(job: done, code: its_code) returned _
    }

    @set_exit_code(job, code, jobs)
  }

  @events = proof_only(@events + received)
}

spec fn has_appended(received: [Event]) -> Bool {
  every channel: Channel {
    output_of(received, channel).size == 0 or Unpacker.append(channel: channel) returned _
  }
}

// A job's exit file is its first, and says "unfinished" from the start, in case this run is killed.
fn Unpacker.start(edit self, job: JobId, jobs: Roster) {
  proved require jobs.jobs.has(job)
  claim never uses files except [io.Folder.save_new]
  claim before io.Folder.save_new(_, name, text) {
    name == name_for(Channel { job, role: :exit }, jobs) and text == "unfinished\n"
  }

  claim if succeeds { io.Folder.save_new returned _ }

  name = file_name(Channel { job, role: :exit }, jobs.name_of(job))
  @folder.save_new(name, unfinished, durable: false)
  @started.add(job)
}

fn Unpacker.create(edit self, channel: Channel, jobs: Roster) {
  proved require jobs.jobs.has(channel.job)
  claim never uses files except [files.read, io.Folder.create_new, io.File.close]
  claim before io.Folder.create_new(_, name) { name == name_for(channel, jobs) }
  claim if succeeds { io.Folder.create_new returned _ }

  file = @folder.create_new(file_name(channel, jobs.name_of(channel.job)), none)
  @left[channel] = fingerprint(file.stat())
  file.close()
}

fn Unpacker.append(edit self, channel: Channel, output: [u8], jobs: Roster) {
  proved require jobs.jobs.has(channel.job)
  claim never uses files except [files.read, io.Folder.open_to_write, io.File.add, io.File.close]
  claim before io.Folder.open_to_write(_, _, may_create) { not may_create }
  claim before io.File.add(file, bytes) {
    file.name == (old @folder).name_of(name_for(channel, jobs))
      and bytes == output
      and not io.File.add called
  }

  // It only adds to a file that it has just found as it left it.
  claim before io.File.add(file, _) {
    any io.File.stat(checked) returned found {
      checked.name == file.name and (old @left).get(channel) == fingerprint(found)
    }
  }

  claim if succeeds { io.File.add returned _ and io.File.close returned _ }

  name = file_name(channel, jobs.name_of(channel.job))
  file = @folder.open_to_write(name, create: false, durable: false)
  if @left.get(channel) != fingerprint(file.stat()) { fail file.error(:changed) }
  file.add(output)
  @left[channel] = fingerprint(file.stat())
  file.close()
}

fn Unpacker.set_exit_code(self, job: JobId, code: Int, jobs: Roster) {
  // This is the only call that replaces a file, and it's one that this run made.
  proved require @started.has(job) and jobs.jobs.has(job)
  claim never uses files except [files.read, io.Folder.save]
  claim before io.Folder.save(_, name, text) {
    name == name_for(Channel { job, role: :exit }, jobs) and text == "{code}\n"
  }

  // Nothing is lost by that but the word that this run put there.
  claim before io.Folder.save(_, name, _) {
    any io.Folder.read(_, checked) returned found { checked == name and found == "unfinished\n" }
  }

  claim if succeeds { io.Folder.save returned _ }

  name = file_name(Channel { job, role: :exit }, jobs.name_of(job))
  found = @folder.read(name, unfinished.size) catch io.Error { reason: :too_large, .. } { [] }
  if found != unfinished.bytes { fail @folder.error(name, :changed) }
  @folder.save(name, "{code}\n", durable: false)
}

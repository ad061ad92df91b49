// A file for each channel.
import io
import ./events { Channel, Event, JobId }
import ./file_names { file_name }
import ./history { has_exit, output_of }
import ./roster { Roster }

pub type Unpacker {
  folder: io.Folder,
  _lock: io.Lock,  // Without it, two runs could both find the folder empty.
  started: Set<JobId> = Set(),
  pub readonly events: ProofOnly<List<Event>> = proof_only([]),  // All that it has written.
}
  claim every event in @events {
    event.action is not :open(_) or @started.has(event.channel.job)
  }

// The folder has to be new or empty, so that no other run's files can pass for this one's.
pub fn Unpacker.open(path: Path) -> Unpacker {
  claim never uses files except [files.read, io.Folder.open_or_create, io.Folder.lock]
  claim before io.Folder.list_names(_, _) { io.Folder.lock returned _ }
  claim if succeeds {
    any io.Folder.list_names(_, below) returned names { below == "" and names.is_empty() }
  }

  claim if succeeds { result.events.size == 0 and result.started.is_empty() }

  folder = io.Folder.open_or_create(path)
  lock = folder.lock(wait: 0s)
  if not folder.list_names().is_empty() { fail folder.error("", :not_empty) }
  Unpacker { folder, _lock: lock }
}

spec fn name_for(channel: Channel, jobs: Roster) -> Text {
  file_name(channel, if jobs.jobs.get(channel.job) is some(job) { job.name } else { "" })
}

// No file stays open between calls, so any number of jobs can run at once.
pub fn Unpacker.write(edit self, received: [Event], jobs: Roster) {
  // No event is skipped or written twice.
  proved require @events + received == jobs.events
  claim if succeeds { @events == jobs.events }

  claim never uses files except [
    Unpacker.start,
    Unpacker.create,
    Unpacker.append,
    Unpacker.set_exit_code,
  ]

  // Every job that has been heard of has its exit file.
  claim if succeeds {
    every job, _ in jobs.jobs { @started.has(job) }
  }

  claim if succeeds {
    every job in @started {
      (old @started).has(job) or Unpacker.start(job: job) returned _
    }
  }

  // Each channel's file is given that channel's new bytes, once.
  claim before Unpacker.append(_, channel, output, _) {
    output == output_of(received, channel) and not Unpacker.append(channel: channel) called
  }

  claim if succeeds { has_appended(received) }

  // An exit file is given a code by its job's exit frame alone, once the output has been written.
  claim before Unpacker.set_exit_code(_, job, code, _) {
    has_exit(received, job, code) and has_appended(received)
  }

  claim if succeeds {
    every event in received {
      match event.action {
        :open(_) =>
          event.channel.role is :exit or Unpacker.create(channel: event.channel) returned _
        :exit(code) => Unpacker.set_exit_code(job: event.channel.job, code: code) returned _
        :write(_) | :close => true
      }
    }
  }

  var outputs = Map<Channel, List<u8>>(), exits = List<(JobId, Int)>()
  for at, event in received {
    invariant @events == old @events
    invariant every done in @events + received[..at] {
      done.action is not :open(_) or @started.has(done.channel.job)
    }

    invariant every job in @started {
      (old @started).has(job) or Unpacker.start(job: job) returned _
    }

    invariant every channel: Channel {
      (outputs.get(channel) else []) == output_of(received[..at], channel)
    }

    invariant every channel, _ in outputs { jobs.jobs.has(channel.job) }
    invariant every (job, code) in exits { has_exit(received, job, code) and jobs.jobs.has(job) }
    invariant every done in received[..at] {
      match done.action {
        :open(_) => done.channel.role is :exit or Unpacker.create(channel: done.channel) returned _
        :exit(code) => exits.has((done.channel.job, code))
        :write(_) | :close => true
      }
    }

    channel = event.channel
    match event.action {
      :open(_) => {
        if not @started.has(channel.job) { @start(channel.job, jobs) }
        if channel.role is not :exit { @create(channel, jobs) }
      }
      :write(output) => outputs.get_or_insert(channel, []).extend(output)
      :close => {}
      :exit(code) => exits.push((channel.job, code))
    }
  }

  for channel, output in outputs {
    invariant every each: Channel {
      if outputs.has(each) and not _rest.has(each) {
        Unpacker.append(channel: each) returned _
      } else {
        not Unpacker.append(channel: each) called
      }
    }

    @append(channel, output, jobs)
  }

  // These come last, so that a job whose output couldn't be written still reads as unfinished.
  for at, (job, code) in exits {
    invariant every (done, its_code) in exits[..at] {
      Unpacker.set_exit_code(job: done, code: its_code) returned _
    }

    @set_exit_code(job, code, jobs)
  }

  @events = proof_only(@events + received)
}

spec fn has_appended(received: [Event]) -> Bool {
  every channel: Channel {
    output_of(received, channel).size == 0 or Unpacker.append(channel: channel) returned _
  }
}

// A job's exit file is its first, and says "unfinished" from the start, in case this run is killed.
fn Unpacker.start(edit self, job: JobId, jobs: Roster) {
  proved require jobs.jobs.has(job)
  claim never uses files except [io.Folder.save_new]
  claim before io.Folder.save_new(_, name, text) {
    name == name_for(Channel { job, role: :exit }, jobs) and text == "unfinished\n"
  }

  claim if succeeds { io.Folder.save_new returned _ }

  name = file_name(Channel { job, role: :exit }, jobs.name_of(job))
  @folder.save_new(name, "unfinished\n", durable: false)
  @started.add(job)
}

fn Unpacker.create(self, channel: Channel, jobs: Roster) {
  proved require jobs.jobs.has(channel.job)
  claim never uses files except [io.Folder.create_new, io.File.close]
  claim before io.Folder.create_new(_, name) { name == name_for(channel, jobs) }
  claim if succeeds { io.Folder.create_new returned _ }

  @folder.create_new(file_name(channel, jobs.name_of(channel.job)), none).close()
}

fn Unpacker.append(self, channel: Channel, output: [u8], jobs: Roster) {
  proved require jobs.jobs.has(channel.job)
  claim never uses files except [io.Folder.open_to_write, io.File.add, io.File.close]
  claim before io.Folder.open_to_write(_, _, may_create) { not may_create }
  claim before io.File.add(file, bytes) {
    file.name == @folder.name_of(name_for(channel, jobs))
      and bytes == output
      and not io.File.add called
  }

  claim if succeeds { io.File.add returned _ and io.File.close returned _ }

  name = file_name(channel, jobs.name_of(channel.job))
  file = @folder.open_to_write(name, create: false, durable: false)
  file.add(output)
  file.close()
}

fn Unpacker.set_exit_code(self, job: JobId, code: Int, jobs: Roster) {
  // This is the only call that replaces a file, and it's one that this run made.
  proved require @started.has(job) and jobs.jobs.has(job)
  claim never uses files except [io.Folder.save]
  claim before io.Folder.save(_, name, text) {
    name == name_for(Channel { job, role: :exit }, jobs) and text == "{code}\n"
  }

  claim if succeeds { io.Folder.save returned _ }

  name = file_name(Channel { job, role: :exit }, jobs.name_of(job))
  @folder.save(name, "{code}\n", durable: false)
}

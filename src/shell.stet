// One job's shell, its process group and its two pipes.
import exec
import net
import system { FsError }
import tasks
import ./events { OutputRole }
import ./groups
import ./outbox { Job, Outbox }

const read_bytes = 16_384

// How many times a job's pipes are read before it has to wait for the stream's reader.
const reads_ahead = 4

// A job can enlarge its pipes to this size. They hold 64 KB by default.
const max_pipe_bytes = 1 << 20

// From SIGTERM to SIGKILL.
const time_to_stop = 1s

// The shell isn't reaped until its group has been killed, so the group's number can't be reused.
pub type Shell {
  child: exec.Child,
  open: List<Pipe>,  // The pipes that haven't been read to their end.
}

data Pipe { role: OutputRole, conn: net.ConnId }

pub fn Shell.start(command: [u8]) -> Shell {
  options = exec.Start {
    output: :pipe,
    error: :pipe,
    group: :new_group,
    settings: withheld_variables(),
  }

  child = match exec.start(exec.any_shell("/bin/sh", system.decode_file_name(command)), options) {
    :started(started) => started
    :not_runnable => fail FsError.invalid
    :failed(reason) => fail reason
  }

  out = Exec.stream(child, :output) else fail FsError.closed
  err = Exec.stream(child, :error) else fail FsError.closed
  Shell { child, open: [Pipe { role: :out, conn: out }, Pipe { role: :err, conn: err }] }
}

// A child only inherits these if they're named, and a job gets the whole environment.
fn withheld_variables() -> List<exec.EnvVar> {
  Env.names().filter(name => name.starts_with("STET_")).filter_map(name => exec.EnvVar {
    name: system.any_setting(name),
    value: try Env.get_any(name),
  })
}

// Puts all of the job's output in the outbox, and kills what's left of its group. Returns its exit
// code if it ended by itself. At the timeout, or if the task is canceled, the job is stopped.
pub fn Shell.finish(take self, job: Job, timeout: Duration) -> Int? {
  // However the job ends, its whole group is killed, while its number is still the job's.
  claim Exec.signal(_, :kill, true) called
  claim before exec.wait_for_end(_) { Exec.signal(_, :kill, true) called }

  // A job that was stopped has no exit code. Any that has one had ended, with no output to come.
  claim result is none or Exec.signal(_, :term, _) never called
  claim result is none or Shell.follow returned true or Shell.has_ended_unnoticed returned true
  claim if result is some(code) {
    any exec.wait_for_end(_) returned status {
      status == :exited(code) or (status is :killed(signal) and code == 128 + signal)
    }
  }

  has_ended = tasks.limit_waits(timeout, () => @follow(job)) or @has_ended_unnoticed(job)
  tasks.uncanceled(forever, () => {
    if not has_ended { @ask_to_stop(job) }
    _ = Exec.signal(@child, :kill, true)
    status = tasks.limit_waits(time_to_stop, () => exec.wait_for_end(@child))
    @drain(job)
    if has_ended { exit_code(status) } else { none }
  })
}

// A job can end while its last output is waiting for a slow reader.
fn Shell.has_ended_unnoticed(edit self, job: Job) -> Bool {
  claim if result { @open.is_empty() and Exec.has_ended returned true }

  if not Exec.has_ended(@child) { return false }
  @drain(job)
  @open.is_empty()
}

fn Shell.ask_to_stop(edit self, job: Job) {
  _ = Exec.signal(@child, :term, true)
  tasks.limit_waits(time_to_stop, () => {
    // A process that doesn't hold the job's output may still be cleaning up.
    if @follow(job) { groups.wait_until_empty(Exec.pid(@child)) }
  })
}

fn exit_code(status: exec.StopResult) -> Int? {
  match status {
    :exited(code) => code
    :killed(signal) => signal.checked_add(128)
    :gone | :timed_out => none
  }
}

// Passes output on until the job ends. Returns false if that was cut short.
fn Shell.follow(edit self, job: Job) -> Bool {
  claim if result {
    @open.is_empty() and Exec.wait_without_reaping returned :exited
  }

  loop {
    for _ in 0..reads_ahead {
      if @open.is_empty() { return Exec.wait_without_reaping(@child) is :exited }
      if Net.wait_for_any(@open.map(pipe => pipe.conn), []) is not :ready(_) { return false }
      _ = @read_pipes(job)
    }

    if not outbox.wait_until_sent(job) { return false }
  }
}

// Takes what's in the pipes, but doesn't keep up with a process that's still writing to them.
fn Shell.drain(edit self, job: Job) {
  for _ in 0..=max_pipe_bytes / read_bytes {
    if not @read_pipes(job) { return }
  }
}

// Reads each open pipe once, without waiting. Returns whether there was any output.
fn Shell.read_pipes(edit self, job: Job) -> Bool {
  var bytes = List<u8>(), found_output = false
  bytes.reserve(read_bytes)
  for pipe in replace(edit @open, []) {
    if Net.read_some(pipe.conn, edit bytes, read_bytes) is not :closed { @open.push(pipe) }
    if bytes.is_empty() { continue }
    Outbox.add(job, :wrote(pipe.role, bytes))
    bytes.clear()
    found_output = true
  }

  found_output
}

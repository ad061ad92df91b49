// What jobs do, whichever channel numbers carry it.

// Names one job for a whole stream. Unlike a channel number, it's never used again.
pub type JobId = Size

// Each job has one channel for each role.
pub type Role = out | err | exit
pub type OutputRole = Role where it is not :exit

pub data Channel { job: JobId, role: Role }

// When something was written. `order` counts all jobs' events from 0, so that a reader can undo
// the turns that they took in the pipe.
pub data Stamp { order: Size, ms: Size }

// The most that one frame carries, of a job's output or of its name.
pub const max_payload_bytes = 65_000

pub type Payload = List<u8> where it.size <= max_payload_bytes
pub type JobName = Text where 1 <= it.size <= max_payload_bytes

pub type Action =
  | open(JobName)
  | write(Payload)
  | close
  | exit(Int)  // Reports the job's exit code, and closes its exit channel.

pub data Event { stamp: Stamp, channel: Channel, action: Action }

pub fn Event.output_bytes(self) -> Size {
  if @action is :write(payload) { payload.size } else { 0 }
}

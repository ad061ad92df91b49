// The exit codes that README.md lists, and the line that explains one on standard error.
import io
import system

pub const exit_unfinished: u8 = 1
pub const exit_trouble: u8 = 2
pub const exit_damaged: u8 = 3
pub const exit_failed: u8 = 4
pub const exit_unread: u8 = 141  // As a shell reports SIGPIPE.

// A mistake in the command line or the input, which ends the command with `exit_trouble`.
pub data Refusal { message: Text }

pub fn report(exit_code: u8, message: Str) -> u8 {
  io.report(exit_code, "jobmux: {system.unquoted_line(message)}")
}

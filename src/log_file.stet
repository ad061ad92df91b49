// The file that `run` writes its stream to, which other programs may go for during the build.
import file_changes
import io
import unix
import ./counts

// Every write is an append, so a size that someone else has changed stays wrong. A write at an
// offset could cover up a change that came just before it.
pub type LogFile {
  file: io.File,  // It's locked until it's closed, or the program dies.
  size: Size,     // What it would be if nobody else had touched it.
}

pub data InUse { name: Text }

pub fn LogFile.create(path: Path) -> LogFile {
  claim never uses files except [
    files.read,
    FileControl.open_append,
    io.File.lock,
    file_changes.create,
    io.File.close,
  ]

  // No file is emptied until other runs have been locked out of it.
  claim before file_changes.create(emptied, _) {
    any io.File.lock(file, _, is_shared) returned _ {
      file.name == emptied.display() and not is_shared
    }
  }

  file = match FileControl.open_append(:path(path), 0o666) {
    :ok(handle) => io.File.of(handle, path.display())
    :failed(reason) => fail io.error(path, reason)
  }

  file.lock(wait: 0s) catch io.Error { reason: :busy, .. } { fail InUse { name: file.name } }

  // Unlike `resize`, this syncs a new name, and doesn't empty the file behind /dev/stderr.
  file_changes.create(path).close()
  LogFile { size: file.size(), file }
}

pub fn LogFile.add(edit self, bytes: [u8]) {
  if FileControl.append(@file.handle, bytes) is :failed(reason) { fail @file.error(reason) }
  @size = counts.plus(@size, bytes.size)
  @check_size()
}

// Also fails if the file has been removed or replaced.
pub fn LogFile.finish(take self) {
  @file.sync()
  @check_size()
}

fn LogFile.check_size(self) {
  if @file.size() != @size { fail @file.error(:changed) }
}

// After `> FILE`, keeps a run with `-o FILE` out until the result is dropped. Printing works even
// if the file can't be opened again or locked, as when it has no name or is another user's.
pub fn hold_printed_file() -> io.File? {
  {
    if io.stat("/dev/stdout")?.kind != :file { return none }
    file = io.open("/dev/stdout")
    file.lock(wait: 0s, shared: true)
    file
  } catch error {
    if error.reason is :busy { fail InUse { name: "/dev/stdout" } }
    none
  }
}

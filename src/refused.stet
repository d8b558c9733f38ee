// The file that keeps the refused lines. Other runs may share it, and take turns by its lock. Other
// programs may add to it, move it or empty it at any time, without the lock. An io.Appender would
// fail then, and not say whether its lines were written, so this appends for itself.
import io
import unix { FileControl }
import ./retries { with_retries }

// How long to wait for another run to unlock the file.
const lock_wait = 10s

// A write that was to go at `at`. Any part of it may be in the file.
data FailedWrite { at: Size, bytes: List<u8>, cause: io.Error }

// Keeps other runs from the file until it's dropped. `failed` is a write that's still to be taken
// back.
unique type Lock { file: io.File, failed: FailedWrite? = none }

// The lock is held until a line is whole, so that no other run's lines can land inside it. Each
// write goes to the file that has the name by then, which is made again if it's missing.
pub unique type RefusedFile {
  path: Path,
  lock: Lock? = none,
  pub readonly is_mid_line: Bool = false,
}

// Makes the file if it's missing. Fails if it can't be added to.
pub fn prepare(path: Path) {
  // The file has to last even if no line is ever refused.
  var held: Lock? = none
  with_locked_end(path, edit held, (_, end) => sync(end, path))
}

pub fn RefusedFile.new(path: Path) -> RefusedFile { RefusedFile { path } }

// Adds lines, of which the last may be left for later calls to finish. They survive a power cut
// once this returns.
pub fn RefusedFile.add(edit self, lines: [u8]) {
  claim before RefusedFile.write(_, written) {
    written == lines and not RefusedFile.write returned _
  }

  claim if succeeds { lines.is_empty() or RefusedFile.write returned _ }

  if lines.is_empty() { return }

  with_retries(() => @write(lines)) catch e {
    @lock = none
    fail e
  }

  @is_mid_line = not lines.ends_with("\n")
  if not @is_mid_line { @lock = none }
}

fn RefusedFile.write(edit self, lines: [u8]) {
  // The lines are appended once, and then synced unless the file has been removed. So is its name.
  claim FileControl.append.calls.size <= 1
  claim before io.File.sync(file) {
    any FileControl.append(handle, added) returned :done {
      identical(handle, file.handle) and added.ends_with(lines)
    }
  }

  claim if succeeds {
    (io.File.sync returned _ or io.File.sync failed io.Error { reason: :missing, .. })
      and io.sync_parent returned _
  }

  // Nothing is added while the file may still hold part of an earlier try.
  if edit @lock is some(lock) { lock.take_back() }
  with_locked_end(@path, edit @lock, (edit lock, end) => {
    at = lock.file.size()
    needs_newline = not @is_mid_line and is_within_line(lock.file, at)
    bytes = concat([if needs_newline { "\n" } else { "" }, lines])
    append(end, @path, bytes) catch cause {
      lock.abandon(FailedWrite { at, bytes, cause })
      fail cause
    }
  })
}

// Calls `use` with the lock on the file that now has the name, and with that file open to append
// to. `held` is a lock that may be on that file already, and keeps the one that's used.
fn with_locked_end(path: Path, edit held: Lock?, use: fn(edit Lock, io.File) fails io.Error) {
  loop {
    if held is none { held = Lock.acquire(path) }
    end = open_end(path)
    if edit held is some(lock) and lock.file.stat().is_same_file(end.stat()) {
      return use(edit lock, end)
    }

    // The file has been moved or removed since it was locked.
    held = none
  }
}

fn Lock.acquire(path: Path) -> Lock {
  // Opening a pipe or a device could disturb it.
  if io.stat(path) is some(found) and found.kind is not :file {
    fail io.error(path, if found.kind is :folder { :is_folder } else { :not_file })
  }

  file = io.open_to_write(path, durable: false)
  file.lock(lock_wait)
  Lock { file }
}

// Takes the write back at once if it can, since the longer that waited, the likelier it would be
// that something had been added after it. If it can't, that's left for the next try to do or
// report.
fn Lock.abandon(edit self, take failed: FailedWrite) {
  @failed = failed
  @take_back() catch _ {}
}

// Removes what a failed write left, which would be a second copy. If another program's bytes are
// among those, they all stay, and this fails as that write did.
fn Lock.take_back(edit self) {
  // All that's cut has just been read, and is the start of what that write was to add.
  claim before io.File.resize(_, size) {
    (old @failed) is some(failed)
      and size == failed.at
      and any io.File.read_exact(_, at, count) returned some(left) {
        at == size
          and failed.bytes.starts_with(left)
          and last io.File.size returned end
          and end == at + count
      }
  }

  failed = @failed else return
  count = @file.size() - failed.at
  if count > 0 {
    is_all_its_own = count <= failed.bytes.size
      and @file.read_exact(failed.at, count) is some(left)
      and failed.bytes.starts_with(left)
      and @file.size() == failed.at + count
    if not is_all_its_own { fail failed.cause }
    @file.resize(failed.at)
  }

  @failed = none
}

// The file may have been emptied since `at` was its size.
fn is_within_line(file: io.File, at: Size) -> Bool {
  at > 0 and file.read_exact(at - 1, 1) is some(last) and last != "\n".bytes
}

fn open_end(path: Path) -> io.File {
  match FileControl.open_append(:path(path), 0o666) {
    :ok(handle) => io.File.of(handle, path.display())
    :failed(reason) => fail io.error(path, reason)
  }
}

fn append(end: io.File, path: Path, bytes: [u8]) {
  if FileControl.append(end.handle, bytes) is :failed(reason) { fail end.error(reason) }
  sync(end, path)
}

// Whoever has removed the file has taken the lines with it, so they mustn't be written again.
fn sync(file: io.File, path: Path) {
  file.sync() catch io.Error { reason: :missing, .. } {}
  io.sync_parent(path)
}

// The file that keeps the refused lines. Other runs may share it, and take turns by its lock. Other
// programs may add to it, move it or empty it at any time, without the lock. An io.Appender would
// fail then, and not say whether its lines were written, so this appends for itself.
import io
import unix { FileControl }
import ./retries { with_retries }

// How long to wait for another run's turn at the file to end.
const turn_wait = 10s

// A write that was to go at `at`. Any part of it may be in the file.
data FailedWrite { at: Size, bytes: List<u8>, cause: io.Error }

// Holds the file's lock until it's dropped.
unique type Turn { file: io.File, failed: FailedWrite? = none }

// A turn lasts until a line is whole, so that no other run's lines can land inside it. Each write
// goes to the file that has the name by then, which is made again if it's missing.
pub unique type RefusedFile {
  path: Path,
  turn: Turn? = none,
  pub readonly is_mid_line: Bool = false,
}

// Makes the file if it's missing. Fails if it can't be added to.
pub fn prepare(path: Path) {
  var file = RefusedFile.new(path)
  sync(file.open_end(), path)  // The file has to last even if no line is ever refused.
}

pub fn RefusedFile.new(path: Path) -> RefusedFile { RefusedFile { path } }

// Adds lines, of which the last may be left for later calls to finish. They survive a power cut
// once this returns.
pub fn RefusedFile.add(edit self, lines: [u8]) {
  claim before RefusedFile.write(_, written) {
    written == lines and not RefusedFile.write returned _
  }

  claim if succeeds { lines.is_empty() or RefusedFile.write returned _ }

  if lines.is_empty() { return }

  with_retries(() => @write(lines)) catch e {
    @turn = none
    fail e
  }

  @is_mid_line = not lines.ends_with("\n")
  if not @is_mid_line { @turn = none }
}

fn RefusedFile.write(edit self, lines: [u8]) {
  // The lines are appended once, and then synced unless the file has been removed. So is its name.
  claim FileControl.append.calls.size <= 1
  claim before io.File.sync(file) {
    any FileControl.append(handle, added) returned :done {
      identical(handle, file.handle) and added.ends_with(lines)
    }
  }

  claim if succeeds {
    (io.File.sync returned _ or io.File.sync failed io.Error { reason: :missing, .. })
      and io.sync_parent returned _
  }

  if edit @turn is some(earlier) { earlier.take_back() }
  end = @open_end()
  edit turn = @turn else panic("a turn has begun")
  at = turn.file.size()
  needs_newline = not @is_mid_line and is_within_line(turn.file, at)
  bytes = concat([if needs_newline { "\n" } else { "" }, lines])
  {
    if FileControl.append(end.handle, bytes) is :failed(reason) { fail end.error(reason) }
    sync(end, @path)
  } catch cause {
    // The longer this waited, the likelier it would be that something had been added after it.
    turn.failed = FailedWrite { at, bytes, cause }
    turn.take_back() catch _ {}
    fail cause
  }
}

// Opens the file that now has the name, to append to it, and has the turn at that file.
fn RefusedFile.open_end(edit self) -> io.File {
  loop {
    if @turn is none { @turn = Turn.begin(@path) }
    end = match FileControl.open_append(:path(@path), 0o666) {
      :ok(handle) => io.File.of(handle, @path.display())
      :failed(reason) => fail io.error(@path, reason)
    }

    if @turn is some(turn) and turn.file.stat().is_same_file(end.stat()) { return end }
    @turn = none
  }
}

fn Turn.begin(path: Path) -> Turn {
  // Opening a pipe or a device could disturb it.
  if io.stat(path) is some(found) and found.kind is not :file {
    fail io.error(path, if found.kind is :folder { :is_folder } else { :not_file })
  }

  file = io.open_to_write(path, durable: false)
  file.lock(turn_wait)
  Turn { file }
}

// Removes what a failed write left, which would be a second copy. If another program's bytes are
// among those, they all stay, and this fails as that write did.
fn Turn.take_back(edit self) {
  // All that's cut has just been read, and is the start of what that write was to add.
  claim before io.File.resize(_, size) {
    (old @failed) is some(failed)
      and size == failed.at
      and any io.File.read_exact(_, at, count) returned some(left) {
        at == size
          and failed.bytes.starts_with(left)
          and last io.File.size returned end
          and end == at + count
      }
  }

  failed = @failed else return
  count = @file.size() - failed.at
  if count > 0 {
    is_all_its_own = count <= failed.bytes.size
      and @file.read_exact(failed.at, count) is some(left)
      and failed.bytes.starts_with(left)
      and @file.size() == failed.at + count
    if not is_all_its_own { fail failed.cause }
    @file.resize(failed.at)
  }

  @failed = none
}

// The file may have been emptied since `at` was its size.
fn is_within_line(file: io.File, at: Size) -> Bool {
  at > 0 and file.read_exact(at - 1, 1) is some(last) and last != "\n".bytes
}

// Whoever has removed the file has taken the lines with it, so they mustn't be written again.
fn sync(file: io.File, path: Path) {
  file.sync() catch io.Error { reason: :missing, .. } {}
  io.sync_parent(path)
}

// The file that keeps the refused lines. It's only ever added to, and other runs may share it.
import backoff
import io

// With the backoff's doubling pauses, this rides out about ten seconds of trouble.
const max_attempts = 8

// How long to wait for another run's turn at the file to end.
const turn_wait = 10s

// A turn lasts until a line is whole, so that no other run's lines can land inside it. Between
// turns, the file may be moved away, and is then made again.
pub unique type RefusedFile {
  path: Path,
  turn: io.Appender? = none,
  pub readonly is_mid_line: Bool = false,
}

// Makes the file if it's missing. Fails if it can't be added to.
pub fn prepare(path: Path) {
  var log = io.open_appender(path, wait: turn_wait)
  log.sync()  // The file has to last even if no line is ever refused.
}

pub fn RefusedFile.new(path: Path) -> RefusedFile { RefusedFile { path } }

// Adds lines, of which the last may be left for later calls to finish. They survive a power cut
// once this returns.
pub fn RefusedFile.add(edit self, lines: [u8]) {
  claim before RefusedFile.write(_, written) {
    written == lines and not RefusedFile.write returned _
  }

  claim if succeeds { lines.is_empty() or RefusedFile.write returned _ }

  if lines.is_empty() { return }

  backoff.retry_any_failure(() => @write(lines), max_attempts)
  @is_mid_line = not lines.ends_with("\n")
  if not @is_mid_line { @turn = none }
}

fn RefusedFile.write(edit self, lines: [u8]) {
  // Nothing that the file held is removed, and the lines are synced at its end.
  claim before io.Appender.cut_to(log, size) { size == log.synced_size }
  claim if succeeds {
    @turn is some(log) and log.added.ends_with(lines) and log.synced_size == log.size
  }

  // A failed attempt keeps its turn, so that what it left can be removed.
  if @turn is some(failed) and not @is_mid_line and has_left_nothing(failed, @path) { @turn = none }
  if @turn is none { @turn = io.open_appender(@path, wait: turn_wait) }
  edit log = @turn else panic("a turn has begun")

  log.cut_to(log.synced_size)
  if not @is_mid_line and ends_mid_line(log) { log.add("\n") }
  log.add(lines)
  log.sync()
}

// That's also so if the file was moved away or emptied, after which its turn could only fail.
fn has_left_nothing(turn: io.Appender, path: Path) -> Bool {
  (io.stat(path)?.size else 0) <= turn.synced_size
}

fn ends_mid_line(log: io.Appender) -> Bool {
  log.size > 0 and log.file.read_exact(log.size - 1, 1) != "\n".bytes
}

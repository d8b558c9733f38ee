// Reads the input in pieces, and parses their lines.
import io
import json
import tasks
import ./splitter { Block, Splitter }
import ./views { Arrival }

// This counts a carriage return, but not the newline.
const max_line_bytes = 1_048_576

// Some of the input. Overflow is more of a line that was too long, and is only there to be copied.
// Lines come with the worker's clock when they were read, since they may then wait for the store.
pub type Piece = lines(Block, read_at: Moment) | overflow(List<u8>)

pub type Line = blank | view(Arrival, read_at: Moment) | malformed(json.Error) | too_long

// Passes lines on as soon as they're whole or too long, until `put` returns false. A batching
// LineReader would hold a live stream's lines back until it had a full batch. Returns whether it
// got to the end of the input.
pub fn read_blocks(file: Path?, wants_overflow: Bool, put: fn(take Piece) -> Bool) -> Bool {
  claim fails == (io.reader_or_stdin failed _ or io.Reader.next failed _)

  var input = io.reader_or_stdin(file), splitter = Splitter.new(max_line_bytes)
  var read_at = Clock.now()
  while input.next() is some(chunk) {
    read_at = Clock.now()
    overflow = splitter.overflow(chunk)
    if wants_overflow and not overflow.is_empty() and not put(:overflow(overflow)) { return false }
    block = splitter.add(chunk)
    if not block.is_empty() and not put(:lines(block, read_at)) { return false }
    if tasks.is_canceled() { return false }
  }

  // Ctrl-C stops a pipe's writer too, and that looks like the end of the input.
  if tasks.is_canceled() { return false }

  // So only a line that's too long is ever passed on without its newline.
  last = splitter.finish()
  last.is_empty() or put(:lines(concat([last, "\n"]), read_at))
}

pub fn Piece.parse(self) -> List<Line> {
  :lines(block, read_at) = self else return []
  (block.strip_suffix("\n") else block).split('\n').map(line => parse_line(line, read_at))
}

// Adds the lines at these indexes, each with its newline if it has one. Overflow is always refused.
pub fn Piece.add_refused(self, indexes: [Size], edit refused: List<u8>) {
  match self {
    :overflow(rest) => refused.extend(rest)
    :lines(_, _) if indexes.is_empty() => {}
    :lines(block, _) => {
      lines = block.split('\n').list()
      for at in indexes {
        refused.extend(lines[at])
        if at + 1 < lines.size { refused.push('\n') }
      }
    }
  }
}

fn parse_line(line: [u8], read_at: Moment) -> Line {
  claim (result is :too_long) == (line.size > 1_048_576)

  if line.size > max_line_bytes { return :too_long }

  // Like the JSON reader, this skips a byte-order mark.
  if (line.strip_prefix("\u{feff}") else line).trim().is_empty() { return :blank }
  arrival = views.parse(line) catch e { return :malformed(e) }
  :view(arrival, read_at)
}

// Sorts the input's lines into views that the pipeline accepts, and lines that are refused. Each
// refused line is reported by its number, and copied to the file of refused lines if there is one.
import parallel
import ./input { Line, Piece }
import ./pipeline { Pipeline }
import ./refused { RefusedFile }
import ./views { Arrival }

pub data Tally { accepted: Size = 0, refused: Size = 0 }

pub unique type Screener {
  pub readonly tally: Tally = Tally {},
  line_number: Int = 0,
  refused_file: RefusedFile?,
}

pub spec fn Screener.has_file(self) -> Bool { @refused_file is not none }

pub fn Screener.new(refused_path: Path?) -> Screener {
  Screener { refused_file: refused_path.map(path => RefusedFile.new(path)) }
}

// Fails if the refused lines can't be copied. They're copied in one write, since each is synced.
pub fn Screener.screen(edit self, batch: [Piece], edit pipeline: Pipeline) {
  claim after Pipeline.add failed _ { Tally.refuse called }
  claim @tally.refused == (old @tally).refused + Tally.refuse.calls.size
  claim fails == RefusedFile.add failed _
  claim @has_file() == (old self).has_file()

  var refused_bytes = List<u8>()
  for at, lines in take parallel.map(batch, piece => piece.parse()) {
    refused_at = @screen_lines(lines, edit pipeline)
    if @refused_file is not none { batch[at].add_refused(refused_at, edit refused_bytes) }
  }

  if edit @refused_file is some(file) { file.add(refused_bytes) }
}

// Whether a line that's too long has been copied only in part, which keeps the file locked.
pub fn Screener.is_mid_line(self) -> Bool { @refused_file is some(file) and file.is_mid_line }

// Returns the indexes of the lines that are refused.
fn Screener.screen_lines(edit self, take lines: List<Line>, edit pipeline: Pipeline) -> List<Size> {
  claim after Pipeline.add failed _ { Tally.refuse called }
  claim @tally.refused == (old @tally).refused + Tally.refuse.calls.size

  var refused_at = List<Size>()
  for index, line in take lines {
    @line_number += 1
    if @tally.admit(line, edit pipeline) is some(reason) {
      @tally.refuse(@line_number, reason)
      refused_at.push(index)
    }
  }

  refused_at
}

// Adds the line's view to the pipeline, or returns why the line is refused.
fn Tally.admit(edit self, take line: Line, edit pipeline: Pipeline) -> LogLine? {
  match take line {
    :blank => none
    :malformed(cause) => "{cause}"
    :too_long => "the line is too long (over 1,048,576 bytes)"
    :view(Arrival { view, received }, read_at) => {
      pipeline.add(view, read_at, received) catch refusal { return refusal.message }
      @accepted += 1
      none
    }
  }
}

fn Tally.refuse(edit self, line_number: Int, reason: LogLine) {
  claim @refused == old @refused + 1

  @refused += 1
  Log.line("visits: line {line_number} refused: {reason}")
}

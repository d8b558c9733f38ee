// Cuts the input, which comes in chunks of any size, into blocks of whole lines.

// Some lines of the input. The last may have no newline.
pub type Block = List<u8>

pub type Splitter { max_line_bytes: Size, unfinished: List<u8> = [] }
  // Memory doesn't grow with the length of a line.
  claim @unfinished.size <= @max_line_bytes

pub fn Splitter.new(max_line_bytes: Size) -> Splitter { Splitter { max_line_bytes } }

// Returns the lines that this chunk completes, which may be none.
pub fn Splitter.add(edit self, chunk: [u8]) -> Block {
  claim @max_line_bytes == old @max_line_bytes and result.size <= @max_line_bytes + chunk.size

  whole = if chunk.find_last('\n') is some(at) { at + 1 } else { 0 }
  @unfinished.extend(chunk[..whole])
  block = if whole > 0 { replace(edit @unfinished, []) } else { [] }
  @unfinished.extend(chunk[whole..])
  block
}

// Returns the input's last line, if it had no newline.
pub fn Splitter.finish(take self) -> Block { @unfinished }

// Cuts the input, which comes in chunks of any size, into blocks of whole lines.

// Some lines of the input. The last may have no newline.
pub type Block = List<u8>

pub type Splitter { unfinished: List<u8> = [] }

pub fn Splitter.new() -> Splitter { Splitter {} }

// Returns the lines that this chunk completes, which may be none.
pub fn Splitter.add(edit self, chunk: [u8]) -> Block {
  whole = if chunk.find_last('\n') is some(at) { at + 1 } else { 0 }
  @unfinished.extend(chunk[..whole])
  block = if whole > 0 { replace(edit @unfinished, []) } else { [] }
  @unfinished.extend(chunk[whole..])
  block
}

// Returns the input's last line, if it had no newline.
pub fn Splitter.finish(take self) -> Block { @unfinished }

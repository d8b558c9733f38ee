// Cuts the input, which comes in chunks of any size, into blocks of lines.

// Some lines of the input. The last may have no newline. A line that's over the limit may have lost
// its end, but what's left of it is still over the limit.
pub type Block = List<u8>

pub type Splitter {
  max_line_bytes: Size,
  unfinished: List<u8> = [],
  is_skipping: Bool = false,  // through the rest of a line that's over the limit
}
  // Memory doesn't grow with the length of a line.
  claim @unfinished.size <= @max_line_bytes
  claim not @is_skipping or @unfinished.is_empty()

pub fn Splitter.new(max_line_bytes: Size) -> Splitter { Splitter { max_line_bytes } }

// Returns the lines that this chunk completes or takes over the limit, which may be none.
pub fn Splitter.add(edit self, chunk: [u8]) -> Block {
  claim @max_line_bytes == old @max_line_bytes and result.size <= @max_line_bytes + chunk.size

  // Each byte is overflow, in the block or still to come, and they stay in order.
  claim (old self).overflow(chunk) + result + @unfinished == old @unfinished + chunk

  kept = if @is_skipping { chunk.cut('\n').1 else return [] } else { chunk }
  whole = if kept.find_last('\n') is some(at) { at + 1 } else { 0 }
  @unfinished.extend(kept[..whole])
  var block = if whole > 0 { replace(edit @unfinished, []) } else { [] }
  @unfinished.extend(kept[whole..])

  // Such a line may never end, so it goes on to be refused now.
  @is_skipping = @unfinished.size > @max_line_bytes
  if @is_skipping { block.append(replace(edit @unfinished, [])) }
  block
}

// Returns what `add` would drop from the start of this chunk. That's more of a line that's over the
// limit, with its newline if it ends here.
pub fn Splitter.overflow(self, chunk: [u8]) -> [u8] {
  if not @is_skipping { return [] }
  if chunk.find('\n') is some(at) { chunk[..at + 1] } else { chunk }
}

// Returns the input's last line, if it had no newline and hasn't been returned already.
pub fn Splitter.finish(take self) -> Block { @unfinished }

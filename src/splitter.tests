test "a line is passed on as soon as it's whole" {
  var splitter = Splitter.new(9)
  expect splitter.add("a").is_empty()
  expect splitter.add("b\nc\nd") == "ab\nc\n".bytes
  expect splitter.finish() == "d".bytes
}

test "a line is passed on as soon as it's over the limit, and the rest of it is dropped" {
  var splitter = Splitter.new(3)
  expect splitter.add("abc").is_empty()
  expect splitter.add("d") == "abcd".bytes
  expect splitter.add("efghi").is_empty()
  expect splitter.add("j\nk\n") == "k\n".bytes
}

test "the overflow is the part of a long line that would be dropped" {
  var splitter = Splitter.new(3)
  expect splitter.overflow("abcd").is_empty()
  expect splitter.add("abcd") == "abcd".bytes
  expect splitter.overflow("efg") == "efg".bytes
  expect splitter.overflow("e\nf\n") == "e\n".bytes
}

// The lines of the text, with none in place of each that's over the limit.
fn judged(text: [u8], limit: Int) -> List<List<u8>?> {
  var lines = text.split('\n').map(line => copy line)
  if lines.last()?.size == 0 { lines.pop() }
  lines.map(line => if line.size > limit { none } else { some(line) })
}

test "every short input gives the same lines and loses no byte, wherever it's cut into chunks" {
  limit = each(0..=3)
  size = each(0..=7)
  for newlines in 0..1 << size {
    input =
      List.filled_by(size, at => if ((newlines >> at) & 1) == 1 { '\n' } else { u8('a' + at) })
    for cuts in 0..1 << size {
      var splitter = Splitter.new(limit), lines = List<List<u8>?>(), start = 0
      var passed_on = List<u8>()
      for end in 0..=size {
        if end < size and ((cuts >> end) & 1) == 0 { continue }
        passed_on.extend(splitter.overflow(input[start..end]))
        block = splitter.add(input[start..end])
        passed_on.extend(block)
        lines.append(judged(block, limit))
        start = end
      }

      last = splitter.finish()
      lines.append(judged(last, limit))
      expect lines == judged(input, limit)
      expect passed_on + last == input
    }
  }
}

test "a line is passed on as soon as it's whole" {
  var splitter = Splitter.new(9)
  expect splitter.add("a").is_empty()
  expect splitter.add("b\nc\nd") == "ab\nc\n".bytes
  expect splitter.finish() == "d".bytes
}

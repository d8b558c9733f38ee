import system { FakeDisk }

with Fs, Disk, FileInfo, FileControl = FakeDisk.new()

fn file_of(contents: [u8]) -> io.File {
  io.save("out", contents)
  io.open("out")
}

test "the default fingerprint is that of an empty store" {
  expect Fingerprint.of(file_of(""), 0) == Fingerprint {}
}

test "an edit within 64 KiB of either end is noticed" {
  var contents = List.filled(200_000, u8('a'))
  counted = Fingerprint.of(file_of(contents), contents.size)
  contents[each(0, 65_535, 200_000 - 65_536, 199_999)] = 'b'
  expect counted.check(file_of(contents)) fails :swapped
}

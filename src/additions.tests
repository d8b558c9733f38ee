import system { FakeDisk }

with Fs, Disk, FileInfo, FileControl = FakeDisk.new()

const written = "old\none\ntwo\nsix\n"

// Whether a run that noted the last three lines of `written` could have left this store.
fn is_explained(store: [u8]) -> Bool {
  var additions = Additions.none_after(4)
  for at in [4, 8, 12] { additions.add(at, written[at..at + 4]) }
  io.save("out", store)
  additions.explains(io.open("out"))
}

test "a run's writes may have got any distance, and the rest may be zeros" {
  kept = written[..each(4..=16)]
  expect is_explained(kept) and is_explained(kept + "\0".repeat(written.size - kept.size))
}

test "half a visit's line is put down to the run" {
  expect is_explained(written + each(`{"i`, `{"id":"1","us`))
}

test "other bytes aren't put down to the run" {
  expect not is_explained(written + each("milk", "\n", `{"id":"1"}` + "\n"))
  expect not is_explained(each("old\nten\n", "old\nten\ntwo\nsix\n", "old\none\ntwo\nten\n"))
}

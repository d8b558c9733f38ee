import sim
import system { FakeDisk }
import tasks

with Fs, Disk, FileInfo, FileControl = FakeDisk.new()

test "preparing makes a missing file, and changes no other" {
  prepare("bad")
  Disk.restart(each(0..9))
  expect io.read_text("bad") == ""

  io.save("bad", "half")
  prepare("bad")
  expect io.read_text("bad") == "half"
  expect prepare("nowhere/bad") fails io.Error { reason: :missing, .. }
}

test "lines go after what the file holds, and begin on a line of their own" {
  (before, kept) = each(("", ""), ("old\n", "old\n"), ("old", "old\n"), ("old\r", "old\r\n"))
  io.save("bad", before)
  var file = RefusedFile.new("bad")
  file.add("")
  expect io.read_text("bad") == before

  for part in ["a\nb", "b", "b\n", "c", "\n"] { file.add(part) }
  expect io.read_text("bad") == "{kept}a\nbbb\nc\n"
}

test "a write that fails is tried again, and kept once" {
  io.save("bad", "old")
  var file = RefusedFile.new("bad")
  first = each(0..8)
  Fs.failing_changes = [first, first + each(1..4)]
  for part in ["a\nb", "b\n", "c\n"] { file.add(part) }
  expect io.read_text("bad") == "old\na\nbb\nc\n"
}

test "a disk that stays full leaves only whole lines" {
  var file = RefusedFile.new("bad")
  file.add("a\n")
  Fs.free_bytes = 2
  expect file.add("long\n") fails io.Error { reason: :full, .. }
  expect io.read_text("bad") == "a\n"
}

test "whatever fails, what was added is there once, and survives a power cut" {
  io.save("bad", "old\n")
  var file = RefusedFile.new("bad"), added = "old\n"
  simulate(
    () => for part in ["a\nb", "b\n", "c\n"] {
      file.add(part) catch _ { break }
      added.add(part)
      expect Fs.files["bad"] == added.bytes
    }
  )

  Disk.restart(Sim.below(9))
  expect io.read("bad").starts_with(added)
}

test "a file that's moved away is made again, even during a write" {
  var file = RefusedFile.new("bad")
  file.add("a\n")
  io.rename("bad", "first")
  file.add("b\n")

  Fs.failing_syncs = 1
  _ = tasks.all(
    () => file.add("c\n"),
    () => {
      _ = tasks.sleep(10ms)
      io.rename("bad", "second")
    },
  )
  expect ["first", "second", "bad"].map(name => io.read_text("./{name}")) == ["a\n", "b\n", "c\n"]
}

test "the end of a line never goes to another file than its start" {
  var file = RefusedFile.new("bad")
  file.add("a")
  io.rename("bad", "moved")
  expect file.add("a\n") fails io.Error { reason: :changed, .. }
  expect not io.exists("bad")
}

test "runs that share the file never split each other's lines" {
  simulate(only: [], () => {
    _ = tasks.map(["a", "b", "c"], letter => {
      var file = RefusedFile.new("bad")
      for part in [letter, letter, "{letter}\n"] {
        file.add(part)
        _ = tasks.sleep(1ms)
      }
    })
  })

  expect io.read_text("bad").lines().sorted() == ["aaa", "bbb", "ccc"]
}

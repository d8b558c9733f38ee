import file_details
import sim
import system { FakeDisk }
import tasks

with Fs, Disk, FileInfo, FileControl = FakeDisk.new()

test "preparing makes a missing file, and changes no other" {
  prepare("bad")
  Disk.restart(each(0..9))
  expect io.read_text("bad") == ""

  io.save("bad", "half")
  prepare("bad")
  expect io.read_text("bad") == "half"
  expect prepare("nowhere/bad") fails io.Error { reason: :missing, .. }
  expect prepare(".") fails io.Error { reason: :is_folder, .. }
  expect prepare("/dev/null") fails io.Error { reason: :not_file, .. }
}

test "lines go after what the file holds, and begin on a line of their own" {
  (before, kept) = each(("", ""), ("old\n", "old\n"), ("old", "old\n"), ("old\r", "old\r\n"))
  io.save("bad", before)
  var file = RefusedFile.new("bad")
  file.add("")
  expect io.read_text("bad") == before

  for part in ["a\nb", "b", "b\n", "c", "\n"] { file.add(part) }
  expect io.read_text("bad") == "{kept}a\nbbb\nc\n"
}

test "a write that fails is tried again, and kept once" {
  io.save("bad", "old")
  var file = RefusedFile.new("bad")
  first = each(0..8)
  Fs.failing_changes = [first, first + each(1..4)]
  for part in ["a\nb", "b\n", "c\n"] { file.add(part) }
  expect io.read_text("bad") == "old\na\nbb\nc\n"
}

test "a disk that stays full leaves only whole lines" {
  var file = RefusedFile.new("bad")
  file.add("a\n")
  Fs.free_bytes = 2
  expect file.add("long\n") fails io.Error { reason: :full, .. }
  expect io.read_text("bad") == "a\n"
}

test "whatever fails, what was added is there once, and survives a power cut" {
  io.save("bad", "old\n")
  var file = RefusedFile.new("bad"), added = "old\n"
  simulate(
    () => for part in ["a\nb", "b\n", "c\n"] {
      file.add(part) catch _ { break }
      added.add(part)
      expect Fs.files["bad"] == added.bytes
    }
  )

  Disk.restart(Sim.below(9))
  expect io.read("bad").starts_with(added)
}

test "a file that's moved away is made again, even during a write" {
  var file = RefusedFile.new("bad")
  file.add("a\n")
  io.rename("bad", "first")
  file.add("b\n")

  Fs.failing_syncs = 1
  _ = tasks.all(
    () => file.add("c\n"),
    () => {
      _ = tasks.sleep(10ms)
      io.rename("bad", "second")
    },
  )
  expect ["first", "second", "bad"].map(name => io.read_text("./{name}")) == ["a\n", "b\n", "c\n"]
}

test "the rest of a line goes to a new file, since one that was moved may have been read" {
  var file = RefusedFile.new("bad")
  file.add("a")
  io.rename("bad", "moved")
  file.add("b\n")
  expect io.read_text("moved") == "a" and io.read_text("bad") == "b\n"
}

test "runs that share the file never split each other's lines" {
  simulate(only: [], () => {
    _ = tasks.map(["a", "b", "c"], letter => {
      var file = RefusedFile.new("bad")
      for part in [letter, letter, "{letter}\n"] {
        file.add(part)
        _ = tasks.sleep(1ms)
      }
    })
  })

  expect io.read_text("bad").lines().sorted() == ["aaa", "bbb", "ccc"]
}

// What another program may do to the file, without taking its lock. To rotate is to move it and
// make a new one.
type Touch = add | move | rotate | empty | remove

fn contents(name: Str) -> Text { (Fs.files.get(name) else []).utf8_lossy() }

// Returns what that wipes out.
fn Touch.apply(self) -> Text {
  had = contents("bad")
  if self is :move | :rotate { io.rename("bad", "moved") }
  match self {
    :add => file_details.append("bad", "note\n", 0o644)
    :move => {}
    :rotate => file_details.append("bad", "", 0o644)
    :empty => io.open_to_write("bad").resize(0)
    :remove => io.remove("bad")
  }

  if self is :empty | :remove { had } else { "" }
}

test "whenever another program touches the file, nothing fails and nothing is doubled or lost" {
  touch = each(Touch.all)
  operation = each(1..=150)
  parts = ["a\nb", "c", "d\ne\n", "f\n"]
  io.save("bad", "old\n")
  (exit_code, wiped) = sim.pause_at_file_operation(
    operation,
    1m,
    () => sim.process(() => {
      prepare("bad") catch _ { return 3 }
      var file = RefusedFile.new("bad")
      for part in parts {
        file.add(part) catch _ { return 3 }
      }

      0
    }),
    _ => touch.apply() catch e { panic("the other program failed: {e}") },
  )

  expect exit_code == 0
  if operation == 150 { expect wiped is none }  // So no moment was left out.
  kept = (wiped else "") + contents("moved") + contents("bad")
  whole = "old\n" + parts.join("")
  if touch is :add and wiped is not none {
    // Only the line that came in parts may be split.
    (before, some(after)) = kept.cut_text("note\n") else panic("the note was lost")
    expect before + after == whole and ["\n", "b", "c"].any(end => before.ends_with(end))
  } else if touch is :remove {
    // A write that's under way goes with the file.
    expect kept == whole or parts.any(part => whole == (wiped else "") + part + contents("bad"))
  } else {
    expect kept == whole
  }
}

test "taking back a failed write doubles no line, and spares what another program has added" {
  good_changes = each(0..4)
  var losses = 0
  for operation in 1..=40 {
    Fs.failing_changes = []
    io.save("bad", "old\n")
    Fs.failing_changes = [good_changes]
    (exit_code, touched) = sim.pause_at_file_operation(
      operation,
      1m,
      () => sim.process(() => {
        var file = RefusedFile.new("bad")
        file.add("ab\n") catch _ { return 3 }
        0
      }),
      _ => Fs.files["bad"].extend("note\n"),
    )

    kept = contents("bad")
    expect kept.starts_with("old\n") and kept.count("ab") <= 1
    if exit_code == 0 { expect kept.replace("note\n", "") == "old\nab\n" }
    if touched is none { expect exit_code == 0 } else if not kept.contains("note\n") { losses += 1 }
    if operation == 40 { expect touched is none }
  }

  // No call looks at a file and cuts it in one step, so the moment just before the cut is lost.
  expect losses <= 1
}

import sim
import system { FakeDisk }
import ./samples { view }

with Fs, Disk, FileInfo, FileControl = FakeDisk.new()

fn visit(at: Int) -> Visit { Visit.new([view("a", at)], none) }

fn stored_lines() -> List<Text> { io.read_text("out").lines().map(line => copy line) }

test "a file with anything in it is left alone" {
  io.save("out", "old")
  expect Store.create("out", 0s) fails io.Error { reason: :exists, .. }
  expect io.read_text("out") == "old"
}

test "a write that fails is tried again, and stored once" {
  var store = Store.create("out", 1s)
  Fs.failing_changes = [each(0, 1)]
  store.save([visit(1), visit(2)])
  store.save([visit(3)])
  expect stored_lines() == [1, 2, 3].map(at => json.encode(visit(at)))
}

test "a disk that stays full leaves only whole visits" {
  var store = Store.create("out", 0s)
  store.save([visit(1)])
  Fs.free_bytes = 20
  expect store.save([visit(2)]) fails io.Error { reason: :full, .. }
  expect stored_lines() == [json.encode(visit(1))]
}

test "whatever fails, the visits that were counted survive a power cut" {
  var store = Store.create("out", 1s)
  simulate(
    () => for at in 0..3 {
      store.save([visit(at)]) catch _ { break }
    }
  )

  Disk.restart(Sim.below(9))
  saved = List.filled_by(store.count, at => "{json.encode(visit(at))}\n").join("")
  expect io.read("out").starts_with(saved)
}

test "two runs can't share a store" {
  _first = Store.create("out", 0s)
  expect Store.create("out", 0s) fails io.Error { reason: :busy, .. }
}

fn first_run() -> Fingerprint {
  var store = Store.create("out", 0s)
  store.save([visit(1)])
  store.fingerprint()
}

test "a store that's reopened is added to" {
  var store = Store.reopen("out", 0s, first_run())
  store.save([visit(2)])
  expect stored_lines() == [1, 2].map(at => json.encode(visit(at))) and store.count == 1
}

test "a store that's cut short, swapped or added to is left alone" {
  counted = first_run()
  right = io.read_text("out")
  wrong_stores: List<(Text, Mismatch)> = [
    ("", :cut_short),
    (right.trim_end(), :cut_short),
    (right.replace("a1", "b1"), :swapped),
    ("\n" + right, :swapped),
    (right + "\n", :added_to(right.size)),
  ]
  (wrong, expected) = each(wrong_stores)
  io.save("out", wrong)
  expect Store.reopen("out", 0s, counted) fails Mismatch(found) and found == expected
  expect io.read_text("out") == wrong
}

test "a store that's missing isn't made again" {
  expect Store.reopen("out", 0s, Fingerprint {}) fails io.Error { reason: :missing, .. }
  expect not io.exists("out")
}

test "what something else adds during a run is noticed, and left alone" {
  var store = Store.create("out", 0s)
  io.open_to_write("out").add("milk\n")
  if each(true, false) {
    expect store.save([visit(1)]) fails io.Error { reason: :changed, .. }
  } else {
    expect store.fingerprint() fails io.Error { reason: :changed, .. }
  }

  expect io.read_text("out") == "milk\n"
}

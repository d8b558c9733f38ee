import system { FakeDisk }
import ./samples { ids, view }

with Fs, Disk, FileInfo, FileControl = FakeDisk.new()

// Runs a worker that already holds one view. Returns how many visits it stored, and what it holds.
fn run_on(input: Path, finishing: Finishing) -> (Int, Text?) {
  settings = Settings { lanes: 2, gap: 30m, lateness: 10m }
  var store = Store.create("out", 0s)
  outcome = run(input, none, settings, [view("a", 0)], finishing, edit store)
  (store.count, outcome.held.map(held => ids(held)))
}

test "the end of the input finishes the open visits, unless that's left to a later run" {
  io.save("in", "{json.encode(view("b", 41))}\n{json.encode(view("c", 40))}")
  finishing = each(Finishing.all)
  expect run_on("in", finishing)
    == if finishing is :in_later_run { (1, "c40 b41") } else { (3, none) }
}

test "unreadable input isn't the end of the input" {
  finishing = each(Finishing.all)
  expect run_on("missing", finishing)
    == if finishing is :on_any_stop { (1, none) } else { (0, "a0") }
}

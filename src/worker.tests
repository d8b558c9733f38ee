import system { FakeDisk, FakeStdin }
import ./samples { ids, view }
import ./views { Name }

with Fs, Disk, FileInfo, FileControl = FakeDisk.new()

// Runs a worker that already holds one view. Returns how many visits it stored, and what it holds.
fn run_on(input: Path, finishing: Finishing) -> (Int, Text?) {
  settings = Settings { lanes: 2, gap: 30m, lateness: 10m }
  var store = Store.create("out", 0s)
  outcome = run(input, none, settings, [view("a", 0)], finishing, edit store)
  (store.count, outcome.held.map(held => ids(held)))
}

test "the end of the input finishes the open visits, unless that's left to a later run" {
  io.save("in", "{json.encode(view("b", 41))}\n{json.encode(view("c", 40))}")
  finishing = each(Finishing.all)
  expect run_on("in", finishing)
    == if finishing is :in_later_run { (1, "c40 b41") } else { (3, none) }
}

test "unreadable input isn't the end of the input" {
  finishing = each(Finishing.all)
  expect run_on("missing", finishing)
    == if finishing is :on_any_stop { (1, none) } else { (0, "a0") }
}

// Reads and builds from standard input, for a store that has room for one visit and takes `delay`
// over each. The gap is 0 and the lateness 1m. Returns the ids of the accepted views, sorted.
fn accepted_with_slow_store(delay: Duration) -> List<Text> {
  var pipeline = Pipeline.new(Settings { lanes: 2, gap: 0s, lateness: 1m })
  (_, _, stored) = queue.Queue<Piece>.new(max_waiting_pieces).with_handle(pieces => {
    queue.Queue<Visit>.new(1).with_handle(
      visits => tasks.all(
        () => {
          _ = build_visits(pieces, visits, edit pipeline, none)
          queue.close(visits)
        },
        () => read_input(none, false, pieces),
        () => {
          var taken = List<Visit>()
          while tasks.sleep(delay) is :woke and queue.pop(visits) is :ok(visit) {
            taken.push(visit)
          }

          taken
        },
      )
    )
  })

  (stored + pipeline.finish()).flat_map(visit => visit.views).sorted()
}

// A live view, which comes after a pause and is dated ahead of that or behind, in steps of 25s.
data LiveView { pause: Steps, ahead: Steps, behind: Steps }
type Steps = Int where 0 <= it <= 4

// So few are all read as they come, however slow the store is.
type LiveViews = List<LiveView> where it.size <= 12

test "however slow the store is, a line is judged by the clock when it was read" (
  drawn: LiveViews,
  store_minutes: Steps,
  has_last_ending: Bool,
) with Stdin = FakeStdin.new("") {
  start = Clock.now()
  var expected: List<Text> = ["a0", "b0", "c0"], elapsed = 0s, newest = start
  for name in ["a", "b", "c"] {
    Stdin.input.extend("{json.encode(View { ..view(Name(name), 0), at: start - 5m })}\n")
  }

  Stdin.input.extend("{json.encode(View { ..view("d", 0), at: start })}\n")
  expected.push("d0")
  for index, live in drawn {
    elapsed += 25s * live.pause
    skew = 25s * (live.ahead - live.behind)
    sent = View { ..view("e", index), at: start + elapsed + skew }
    ending = if has_last_ending or index + 1 < drawn.size { "\n" } else { "" }
    Stdin.after(elapsed, "{json.encode(sent)}{ending}")
    if skew <= 1m and sent.at >= newest - 1m {
      expected.push(sent.id)
      newest = max(newest, sent.at)
    }
  }

  expect accepted_with_slow_store(1m * store_minutes) == expected.sorted()
}

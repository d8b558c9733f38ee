import json
import system { FakeDisk, FakeStdin }
import ./pipeline { empty_pipeline }
import ./samples { ids, lines, view }

with Fs, Disk, FileInfo, FileControl = FakeDisk.new()

// Runs a worker that already holds one view. Returns how many visits it stored, and what it holds.
fn run_on(input: Path, finishing: Finishing) -> (Int, Text?) {
  settings = Settings { lanes: 2, gap: 30m, lateness: 10m }
  var store = Store.create("out", 0s)
  outcome = run(input, none, settings, [view("a", 0)], finishing, edit store)
  (store.count, outcome.held.map(held => ids(held)))
}

test "the end of the input finishes the open visits, unless that's left to a later run" {
  io.save("in", "{json.encode(view("b", 41))}\n{json.encode(view("c", 40))}")
  finishing = each(Finishing.all)
  expect run_on("in", finishing)
    == if finishing is :in_later_run { (1, "c40 b41") } else { (3, none) }
}

test "unreadable input isn't the end of the input" {
  finishing = each(Finishing.all)
  expect run_on("missing", finishing)
    == if finishing is :on_any_stop { (1, none) } else { (0, "a0") }
}

// Reads and builds from standard input, for a store that has room for one visit and takes `delay`
// over each. The gap is 0 and the lateness 1m. Returns the ids of the accepted views, sorted.
// With a `lag`, the reader gets that much of a start, so that the first batch is larger.
fn accepted_with_slow_store(
  delay: Duration,
  refused_path: Path? = none,
  lag: Duration = 0s,
) -> List<Text> {
  var pipeline = empty_pipeline(Settings { lanes: 2, gap: 0s, lateness: 1m })
  (_, _, stored) = queue.Queue<Piece>.new(max_waiting_pieces).with_handle(pieces => {
    queue.Queue<Visit>.new(1).with_handle(
      visits => tasks.all(
        () => {
          _ = tasks.sleep(lag)
          expect build_visits(pieces, visits, edit pipeline, refused_path).copy_error is none
          queue.close(visits)
        },
        () => read_input(none, refused_path is not none, pieces),
        () => {
          var taken = List<Visit>()
          while tasks.sleep(delay) is :woke and queue.pop(visits) is :ok(visit) {
            taken.push(visit)
          }

          taken
        },
      )
    )
  })

  (stored + pipeline.finish()).flat_map(visit => visit.views).sorted()
}

// The last of these views finishes more visits than that store has room for.
fn rush(now: Moment) -> Text {
  earlier = [view("a", 0), view("b", 0), view("c", 0)].map(old => View { ..old, at: now - 5m })
  lines(earlier + [View { ..view("d", 0), at: now }])
}

// A live view, which comes after a pause and is dated ahead of that or behind, in steps of 25s.
data LiveView { pause: Steps, ahead: Steps, behind: Steps }
type Steps = Int where 0 <= it <= 4

// So few are all read as they come, however slow the store is.
type LiveViews = List<LiveView> where it.size <= 12

test "however slow the store is, a line is judged by the clock when it was read" (
  drawn: LiveViews,
  store_minutes: Steps,
  has_last_ending: Bool,
) with Stdin = FakeStdin.new("") {
  start = Clock.now()
  var expected: List<Text> = ["a0", "b0", "c0", "d0"], elapsed = 0s, newest = start
  Stdin.input.extend(rush(start))
  for index, live in drawn {
    elapsed += 25s * live.pause
    skew = 25s * (live.ahead - live.behind)
    sent = View { ..view("e", index), at: start + elapsed + skew }
    ending = if has_last_ending or index + 1 < drawn.size { "\n" } else { "" }
    Stdin.after(elapsed, "{json.encode(sent)}{ending}")
    if skew <= 1m and sent.at >= newest - 1m {
      expected.push(sent.id)
      newest = max(newest, sent.at)
    }
  }

  expect accepted_with_slow_store(1m * store_minutes) == expected.sorted()
}

// A line that will be refused. Its last bytes may come after a pause.
data BadLine { is_too_long: Bool, has_pause: Bool }
type BadLines = List<BadLine> where it.size <= 3

test "once a line has come, the file of refused lines has all of it or none, and isn't locked" (
  drawn: BadLines,
  has_last_ending: Bool,
  has_lag: Bool,
) with Stdin = FakeStdin.new("") {
  set_time_limit(120s)
  Stdin.input.extend(rush(Clock.now()))
  var expected = "", elapsed = 0s
  for index, line in drawn {
    opening = "[{index}".pad_end(if line.is_too_long { 1_200_000 } else { 10 })
    Stdin.after(elapsed, opening)
    if line.has_pause { elapsed += 5s }
    Stdin.after(elapsed, if has_last_ending or index + 1 < drawn.size { "]\n" } else { "]" })
    expected.add("{opening}]\n")
  }

  _ = tasks.all(
    () => accepted_with_slow_store(1h, "bad", lag: if has_lag { 1s } else { 0s }),
    () => {
      _ = tasks.sleep(1m)
      refused.prepare("bad")
      kept = io.read_text("bad")
      expect expected.starts_with(kept) and (kept.is_empty() or kept.ends_with("\n"))
    },
  )
  expect io.read_text("bad") == expected
}

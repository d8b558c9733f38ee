import random
import ./model
import ./samples { minute, view }
import ./views { Arrival, Name }

pub fn empty_pipeline(settings: Settings) -> Pipeline {
  Pipeline.resume(settings, []) else panic("a pipeline can start from no views")
}

data Outcome { accepted: List<View> = [], visits: List<Visit> = [] }

fn build(
  views: [View],
  lanes: LaneCount,
  gap: Period = 30m,
  lateness: Period = 20m,
  batch: Int = 1,
) -> Outcome {
  replay(views.map(view => Arrival { view }), Settings { lanes, gap, lateness }, batch)
}

// Adds the views in the order given, and advances after each `batch` of them.
fn replay(arrivals: [Arrival], settings: Settings, batch: Int) -> Outcome {
  var pipeline = empty_pipeline(settings), outcome = Outcome {}
  for together in arrivals.chunks(batch) {
    for arrival in together {
      pipeline.add(arrival.view, minute(1_000_000), arrival.received) catch _ { continue }
      outcome.accepted.push(arrival.view)
    }

    outcome.visits.append(pipeline.advance())
  }

  outcome.visits.append(pipeline.finish())
  outcome
}

fn grouped(views: [View]) -> Text {
  build(views, each(1, 2, 5)).visits.map(visit => visit.views.join(" ")).join(" | ")
}

test "a delayed view joins two visits" {
  expect grouped([view("a", 0), view("a", 40)]) == "a0 | a40"
  expect grouped([view("a", 0), view("a", 40), view("a", 20)]) == "a0 a20 a40"
}

test "signing in joins histories held by two lanes" {
  expect grouped([view("a", 0), view("b", 1), view("a", 2, "ann")]) == "b1 | a0 a2"
  expect grouped([view("a", 0), view("b", 1), view("a", 2, "ann"), view("b", 3, "ann")])
    == "a0 b1 a2 b3"
}

test "a delayed sign-in on a third device joins the visits on two others" {
  expect grouped([view("a", 0, "ann"), view("b", 40, "ann"), view("c", 20, "ann")]) == "a0 c20 b40"
}

test "a delayed sign-in takes the history that a later one would have had" {
  expect grouped([view("a", 0), view("a", 9, "bob"), view("a", 5, "ann")]) == "a0 a5 | a9"
}

test "somebody who hands a device over can carry on with another" {
  expect grouped([view("a", 0, "ann"), view("a", 1, "bob"), view("c", 25), view("b", 30, "ann")])
    == "a1 | c25 | a0 b30"
}

test "a sign-in doesn't reach a visit that ended more than the gap before it" {
  expect grouped([view("a", 0, "ann"), view("b", 10), view("b", 31, "ann")]) == "a0 | b10 b31"
}

test "a device forgets its user between visits" {
  expect build([view("a", 0, "ann"), view("a", 31)], 1).visits[1].user is none
}

test "visits with the same end and a reused id are in order of their starts" {
  views: List<View> = [
    view("a", 0, id: "reused"),
    view("a", 25),
    view("c", 51),
    view("b", 52, id: "reused"),
    view("a", 55),
    view("b", 55),
  ]
  visits = build(views, each(1, 2, 3, 4, 5), batch: each(1, 5)).visits
  expect visits.map(visit => visit.devices[0]) == ["c", "a", "b"]
}

// Times are whole ticks, and some are a microsecond later, so that ties, pauses of exactly the gap
// and pauses that are only just longer are all common.
data Crowd { views: List<View>, tick: Duration, gap: Period }

fn pick<T: Copy>(choices: [T], edit rng: random.Rng) -> T { choices[rng.below(choices.size)] }

// A few people on a few devices.
fn crowd(edit rng: random.Rng) -> Crowd {
  paths = ["/", "/cart", "/carts", "/checkout/shipping", "/checkout/payment", "/checkout/complete"]
  endings = ["", "", "", "/", "?next=/cart", "/#top", "/?a#b", "/1"]
  users: List<Name?> = [none, none, none, "ann", "ann", "bob"]
  tick = pick([1us, 7s, 5m], edit rng)
  (span, devices) = (1 + rng.below(100), 1 + rng.below(6))
  var views = List<View>()
  for number in 0..rng.below(60) {
    views.push(View {
      id: "v{number}",
      device: "d{rng.below(devices)}",
      at: minute(0) + tick * rng.below(span) + if rng.chance(0.2) { 1us } else { 0s },
      page: "{pick(paths, edit rng)}{pick(endings, edit rng)}",
      user: pick(users, edit rng),
      source: pick<Text?>([none, "", "s{number}"], edit rng),
    })
  }

  Crowd { views, tick, gap: pick([0s, tick, tick * 6, tick * 6, tick * 15, forever], edit rng) }
}

// The order in which the views arrive if each takes up to `ticks` ticks.
fn Crowd.delayed(self, ticks: Int, edit rng: random.Rng) -> List<View> {
  @views
    .map(each => (each.at + @tick * rng.below(ticks + 1), each))
    .sorted_by(it => it.0)
    .map(it => it.1)
}

test "within the allowed lateness, lanes, batches and arrival order change nothing" (seed: Int) {
  var rng = random.new(seed)
  people = crowd(edit rng)
  expected = model.visits(people.views, people.gap)
  for lanes in [1, 2, 3, 8] {
    ticks = pick([0, 1, 4, 4, 30], edit rng)
    arrivals = people.delayed(ticks, edit rng)
    batch = 1 + rng.below(20)
    expect build(arrivals, lanes, people.gap, people.tick * ticks, batch).visits == expected
  }
}

test "in a replay, views from fast clocks change nothing, and nor does `received` in the rest" (
  seed: Int,
) {
  var rng = random.new(seed)
  people = crowd(edit rng)
  var arrivals = List<Arrival>()
  for good in people.delayed(4, edit rng) {
    transit = pick<Duration?>([none, -1m, 0s, 1s, 5h, 100_000h], edit rng)
    arrivals.push(Arrival { view: good, received: transit.map(it => good.at + it) })
  }

  // Each of these has the id, the device and the user of a good view, and may come before it.
  for original in people.views {
    if not rng.chance(0.3) { continue }
    fast = View { ..original, at: original.at + pick([1m + 1us, 1h, 720h], edit rng) }
    arrivals.insert(rng.below(arrivals.size + 1), Arrival { view: fast, received: original.at })
  }

  settings = Settings { lanes: 1 + rng.below(4), gap: people.gap, lateness: people.tick * 4 }
  expect replay(arrivals, settings, 1 + rng.below(20)).visits
    == model.visits(people.views, people.gap)
}

test "in any order, each accepted view is in exactly one visit, and not another person's" (
  seed: Int,
) {
  var rng = random.new(seed)
  Crowd { views, tick, gap } = crowd(edit rng)
  outcome = build(views + views, 1 + rng.below(4), gap, lateness: tick * 6 * rng.below(8))
  expect outcome.visits == model.visits(outcome.accepted, gap)
  expect outcome.visits.sum(visit => visit.views.size) == outcome.accepted.size
  for accepted in outcome.accepted {
    homes = outcome.visits.filter(visit => visit.views.has(accepted.id))
    expect homes.size == 1
    expect accepted.user is none or accepted.user == homes[0].user
  }
}

test "a visit is finished as soon as no view can change it, and no sooner" (seed: Int) {
  var rng = random.new(seed)
  people = crowd(edit rng)
  expected = model.visits(people.views, people.gap)
  settings = Settings { lanes: 1 + rng.below(4), gap: people.gap, lateness: people.tick * 4 }
  var pipeline = empty_pipeline(settings), finished = List<Visit>(), newest = minute(0)
  for arrival in people.delayed(4, edit rng) {
    pipeline.add(arrival, minute(1_000_000))
    newest = max(newest, arrival.at)
    finished.append(pipeline.advance())
    expect finished == expected.filter(visit => visit.end + people.gap < newest - settings.lateness)
  }
}

fn resumed(take pipeline: Pipeline, settings: Settings) -> Pipeline {
  Pipeline.resume(settings, pipeline.suspend()) else panic("what was suspended can be resumed")
}

test "suspending and resuming with any lanes changes no refusal and no visit" (seed: Int) {
  var rng = random.new(seed)
  people = crowd(edit rng)
  lateness = people.tick * pick([0, 2, 4, 30], edit rng)
  settings = Settings { lanes: 1, gap: people.gap, lateness }
  id_count = pick([3, 10, 1_000_000], edit rng)
  var whole = empty_pipeline(settings), divided = empty_pipeline(settings)
  for original in people.delayed(6, edit rng) {
    arrival = View { ..original, id: "v{rng.below(id_count)}" }
    expect answer(edit divided, arrival) == answer(edit whole, arrival)
    expect divided.advance() == whole.advance()
    while rng.chance(0.4) {
      divided = resumed(divided, Settings { ..settings, lanes: 1 + rng.below(4) })
    }
  }

  expect divided.finish() == whole.finish()
}

test "copies within the gap of each other count at most once, however often they're fed in" (
  seed: Int,
) {
  var rng = random.new(seed)
  var people = crowd(edit rng)
  for original in copy people.views {
    shift = min(people.gap, pick([0s, 1us, people.tick, people.tick * 15], edit rng))
    people.views.push(View { ..original, device: "d{rng.below(6)}", at: original.at + shift })
  }

  input = people.delayed(6, edit rng)
  lateness = people.tick * pick([0, 2, 4, 30], edit rng)
  settings = Settings { lanes: 2, gap: people.gap, lateness }
  var pipeline = empty_pipeline(settings), finished = List<Visit>()

  // Each run starts from the top, and may be stopped anywhere.
  for stop in [rng.below(input.size + 1), rng.below(input.size + 1), input.size, input.size] {
    for arrival in input[..stop] { _ = answer(edit pipeline, arrival) }
    finished.append(pipeline.advance())
    pipeline = resumed(pipeline, settings)
  }

  finished.append(pipeline.finish())
  counted = finished.flat_map(visit => visit.views)
  expect Set.of(counted).size == counted.size
  expect finished == replay(input.map(view => Arrival { view }), settings, 1).visits
}

fn answer(edit pipeline: Pipeline, arrival: View) -> Text {
  pipeline.add(arrival, minute(1_000_000)) catch refusal { return refusal.name }
  "accepted"
}

test "a visit stays whole when one that interrupted it on its device has been finished" {
  settings = Settings { lanes: 2, gap: 30m, lateness: 0s }
  var pipeline = empty_pipeline(settings)
  for each in [view("a", 0, "ann"), view("a", 1, "bob"), view("a", 30, "ann"), view("a", 40)] {
    pipeline.add(each, minute(1000))
  }

  expect pipeline.advance().map(visit => visit.views.join(" ")) == ["a1"]
  expect resumed(pipeline, settings).finish().map(visit => visit.views.join(" ")) == ["a0 a30 a40"]
}

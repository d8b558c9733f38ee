import ./samples { minute, view }

const now = minute(1000)

pub fn empty_intake(gap: Period, lateness: Duration) -> Intake {
  Intake.resume(gap, lateness, []) else panic("an intake can start from no views")
}

test "a view may be exactly as late as is allowed, and no later" {
  var intake = empty_intake(30m, 10m)
  intake.admit(view("a", 50), now)
  intake.admit(view("b", 40), now)
  expect intake.admit(View { ..view("c", 40), at: minute(40) - 1us }, now) fails :late
  expect intake.watermark() == :at(minute(40))
}

test "a view from the future makes no other view late" {
  var intake = empty_intake(30m, 10m)
  expect intake.admit(view("a", 50_000_000), now) fails :future
  expect intake.admit(view("a", 1002), now) fails :future
  intake.admit(view("b", 1), now)
  intake.admit(view("a", 1001), now)
}

test "a view that's ahead of when it was received is from the future, even if it's late too" {
  var intake = empty_intake(30m, 10m)
  intake.admit(view("a", 50), now)
  expect intake.admit(view("a", each(5, 50)), now, received: minute(0)) fails :future
}

test "a view that is sent again is never accepted again" (minutes: List<u8>) {
  var intake = empty_intake(30m, 10m), accepted = Set<u8>()
  for at in minutes + minutes {
    intake.admit(view("a", at), now) catch _ { continue }
    expect accepted.add(at)
  }
}

test "ids are kept only for the gap plus the lateness" {
  var intake = empty_intake(30m, 10m)
  for at in 0..=500 { intake.admit(view("a", at), now) }
  expect intake.recent_ids.size == 41
  expect intake.admit(view("a", 490), now) fails :repeated
}

test "an id may be used again only once its view is beyond the gap plus the lateness" {
  var intake = empty_intake(30m, 10m)
  again = view("b", 35, id: "a0")
  intake.admit(view("a", 0), now)
  intake.admit(view("a", 40), now)
  expect intake.admit(again, now) fails :repeated
  expect intake.admit(View { ..again, at: minute(29) }, now) fails :late
  expect intake.admit(View { ..again, at: minute(1002) }, now) fails :future

  // The copies that were refused haven't prolonged it.
  intake.admit(View { ..view("b", 40), at: minute(40) + 1us }, now)
  intake.admit(again, now)
}

test "an intake resumes from views that share an id, if only one is within the lateness" {
  again = view("b", 5, id: "a0")
  expect Intake.resume(30m, 10m, [view("a", 0), again, view("c", 10)]) is none

  var intake = Intake.resume(30m, 10m, [view("a", 0), again, view("c", 11)]) else panic("refused")
  expect intake.admit(view("a", 0), now) fails :late
  expect intake.admit(again, now) fails :repeated
}

test "an id that a state holds twice is remembered for as long as its later view is" {
  held = [view("a", 0), view("b", 5, id: "a0"), view("c", 11)]
  var intake = Intake.resume(30m, 10m, held) else panic("refused")
  again = view("b", 45, id: "a0")
  intake.admit(view("c", 45), now)
  expect intake.admit(again, now) fails :repeated

  intake.admit(View { ..view("d", 45), at: minute(45) + 1us }, now)
  intake.admit(again, now)
}

test "an intake doesn't resume from views that are doubled or out of order" {
  expect Intake.resume(30m, 10m, [view("a", each(0, 1)), view("a", 0), view("a", 50)]) is none
}

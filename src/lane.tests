import ./samples { ids, minute, view }

fn Report.summary(self) -> Text {
  @closed.map(stretch => ids(stretch.views)).sorted().join(" | ")
}

fn report_of(take views: List<View>) -> Report {
  var lane = Lane.new(30m)
  lane.advance(views, :end)
}

test "a pause of exactly the gap continues a stretch, and a longer one ends it" {
  expect report_of([view("a", 0), view("b", 1), view("a", 30), view("a", 61)]).summary()
    == "a0 a30 | a61 | b1"
}

test "a delayed view bridges a gap" {
  var lane = Lane.new(30m)
  expect lane.advance([view("a", 0), view("a", 35)], :at(minute(25))).summary() == ""
  expect lane.advance([view("a", 27)], :end).summary() == "a0 a27 a35"
}

test "a stretch closes as soon as no view can extend it, and leaves nothing behind" {
  var lane = Lane.new(30m)
  expect lane.advance([view("a", 0)], :at(minute(30))).summary() == ""
  expect lane.advance([], :at(minute(30) + 1us)).summary() == "a0"
  expect lane.open.is_empty() and lane.timeouts.is_empty() and lane.waiting.is_empty()
}

test "a second person on a device begins a stretch, and each sign-in is reported once" {
  report = report_of([
    view("a", 0),
    view("a", 1, "ann"),
    view("a", 2, "ann"),
    view("a", 3),
    view("a", 4, "bob"),
  ])
  expect report.summary() == "a0 a1 a2 a3 | a4"
  expect report.sign_ins.map(sign_in => "{sign_in.user} {sign_in.at}")
    == ["ann {minute(1)}", "bob {minute(4)}"]
}

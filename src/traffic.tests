import ./intake { empty_intake }

fn generated(seed: Int, max_delay: Duration) -> List<View> {
  var views = List<View>()
  generate(20, seed, max_delay, view => views.push(view))
  views
}

test "a delay changes only the order of the views" (seed: Int) {
  expect generated(seed, 0s).map(view => view.at).is_sorted()
  expect generated(seed, 5m).sorted_by(view => view.id)
    == generated(seed, 0s).sorted_by(view => view.id)
}

test "every view is accepted if the lateness allows for the delay" (seed: Int) {
  var intake = empty_intake(30m, 5m)
  for view in generated(seed, 5m) { intake.admit(view, Clock.now()) }
}

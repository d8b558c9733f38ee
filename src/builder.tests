import ./samples { view }

test "the two devices that tests use are in different lanes" {
  expect lane_of("a", 2) != lane_of("b", 2)
}

test "the end finishes a visit even if the gap is endless" {
  var builder = Builder.new(2, forever)
  builder.add(view("a", 0, "ann"))
  builder.add(view("b", 1_000_000, "ann"))
  expect builder.advance(:end).map(visit => visit.views.size) == [2]
}

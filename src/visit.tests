import ./samples { minute, view }

test "a visit has its source, its length and its checkout progress" {
  views: List<View> = [
    View { ..view("laptop", 9, "ann", "/checkout/shipping"), source: "email" },
    View { ..view("phone", 2), source: "ads" },
    view("phone", 3, "ann", "/cart"),
  ]
  expect Visit.new(views, "ann") == Visit {
    id: "phone2",
    user: "ann",
    devices: ["phone", "laptop"],
    source: "ads",
    start: minute(2),
    end: minute(9),
    length_ms: 420_000,
    checkout: [Reached { step: :cart, at: minute(3) }, Reached { step: :shipping, at: minute(9) }],
    views: ["phone2", "phone3", "laptop9"],
  }
}

test "a visit that begins with no source is direct, whatever comes later" {
  first = View { ..view("a", 0), source: each(none, "") }
  expect Visit.new([first, View { ..view("a", 1), source: "bank" }], none).source == "direct"
}

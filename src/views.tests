import ./samples { minute, view }

test "a line gives a view, in any time zone, and unknown fields are skipped" {
  expect parse(`{"id":"a5","device":"a","at":"1970-01-01T01:05:00+01:00","page":"/","x":1}`)
    == view("a", 5)
}

test "a time may have nanoseconds" {
  line = `{"id":"1","device":"a","at":"1970-01-01T00:00:00.000001999Z","page":"/"}`
  expect parse(line).at == minute(0) + 1us
}

test "a line that isn't a whole view is refused" {
  line = each(
    `{"id":"1","device":"a","at":"1970-01-01T00:00:00Z"}`,
    `{"id":"1","device":"a","at":"yesterday","page":"/"}`,
    `{"id":"1","device":"","at":"1970-01-01T00:00:00Z","page":"/"}`,
    `{"id":"1","device":"a","at":"1970-01-01T00:00:00Z","page":"/","user":""}`,
    `{"id":"1","dev`,
  )
  expect parse(line) fails json.Error { .. }
}

test "views are ordered by time, and then by id" {
  expect view("b", 1).is_before(view("a", 2))
  expect view("a", 1).is_before(view("b", 1))
  expect not view("a", 1).is_before(view("a", 1))
}

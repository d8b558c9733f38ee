import ./samples { minute, view }

test "a line gives a view, in any time zone, and unknown fields are skipped" {
  expect parse(`{"id":"a5","device":"a","at":"1970-01-01T01:05:00+01:00","page":"/","x":1}`)
    == Arrival { view: view("a", 5) }
}

test "every field of a view is read back" (written: View, minutes: u16) {
  original = View { ..written, at: minute(minutes) }
  expect parse(json.encode(original)) == Arrival { view: original }
}

test "a time may have nanoseconds" {
  line = `{"id":"1","device":"a","at":"1970-01-01T00:00:00.000001999Z","page":"/"}`
  expect parse(line).view.at == minute(0) + 1us
}

test "a line that isn't a whole view is refused" {
  line = each(
    `{"id":"1","device":"a","at":"1970-01-01T00:00:00Z"}`,
    `{"id":"1","device":"a","at":"yesterday","page":"/"}`,
    `{"id":"1","device":"","at":"1970-01-01T00:00:00Z","page":"/"}`,
    `{"id":"1","device":"a","at":"1970-01-01T00:00:00Z","page":"/","user":""}`,
    `{"id":"1","dev`,
  )
  expect parse(line) fails json.Error { .. }
}

// Pieces of a string as a sender writes them, and the text that each stands for. Half of an emoji
// stands for none, and the dashes keep two halves from making a whole.
table Piece   | sent: Str      | meant: Str? {
  plain       | "a"            | "a"
  escaped     | `\u00e9`       | "é"
  emoji       | `\ud83d\ude00` | "😀"
  backslash   | `\\ud83d`      | `\ud83d`
  replacement | `\ufffd`       | "\u{fffd}"
  first_half  | `\ud83d-`      | none
  second_half | `-\uDE00`      | none
}

type Spelling = List<Piece> where 1 <= it.size <= 3

fn sent(pieces: [Piece]) -> Text { `"` + pieces.map(piece => piece.sent).join("") + `"` }

fn meant(pieces: [Piece]) -> Text? {
  var text = ""
  for piece in pieces { text.add(try piece.meant) }
  text
}

test "an id, a device or a user is read exactly or refused, and other fields may be cut" (
  name: Spelling,
  other: Spelling,
) {
  keys = ["id", "device", "user"]
  field = each(keys)
  names = keys.map(key => `"` + key + `":` + if key == field { sent(name) } else { `"a"` })
  others = ["page", "source", "title"].map(key => `"` + key + `":` + sent(other))
  line = `{"at":"1970-01-01T00:00:00Z",` + (names + others).join(",") + "}"
  if meant(name) is some(text) {
    view = parse(line).view
    expected = keys.map(key => if key == field { text } else { "a" })
    expect [view.id, view.device, view.user else ""] == expected
  } else {
    expect parse(line) fails json.Error { path: field, .. }
  }
}

test "views are ordered by time, and then by id" {
  expect view("b", 1).is_before(view("a", 2))
  expect view("a", 1).is_before(view("b", 1))
  expect not view("a", 1).is_before(view("a", 1))
}

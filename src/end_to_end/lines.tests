// How the input is cut into lines, and which of those are refused.
import json
import server/scenarios { CommandResult, read_file, run_command, start_command, wait }
import /src/main { LineKind, byte_order_mark, store_for, stored, with_tool }
import /src/samples { lines, view }
import /src/views { View }

type Layout = List<LineKind> where it.size <= 6

test "each refused line is reported, and the rest carry on" with scenarios {
  with_tool(() => {
    input = lines([view("a", 20), view("a", 20), view("a", 9), view("a", 90_000_000)])
      + "\r\n\{}\n"
      + json.encode(view("a", 10))
    result = run_command("build --store out", input: input)
    expect result.exit_code == 1
    expect result.stderr.lines() == [
      "visits: line 2 refused: a view with this id was already accepted",
      "visits: line 3 refused: the view is later than the allowed lateness",
      "visits: line 4 refused: the view is dated in the future",
      `visits: line 6 refused: "id": is needed`,
      "visits: accepted_views=2 refused_lines=4 stored_visits=1",
    ]
    expect stored() == "a10 a20"
  })
}

test "two users whose names end in half a character don't become one person" with scenarios {
  with_tool(() => {
    input = `{"id":"1","device":"a","at":"1970-01-01T00:00:00Z","page":"/","user":"x\ud83d"}`
      + "\n"
      + `{"id":"2","device":"b","at":"1970-01-01T00:00:00Z","page":"/","user":"x\ud83e"}`
    result = run_command("build --store out", input: input)
    expect stored() == ""
    expect result.exit_code == 1
    expect result.stderr.lines() == [
      `visits: line 1 refused: "user": has half of a surrogate pair`,
      `visits: line 2 refused: "user": has half of a surrogate pair`,
      "visits: accepted_views=0 refused_lines=2 stored_visits=0",
    ]
  })
}

test "a line may arrive in pieces" with scenarios {
  input = lines([view("a", 0), view("a", 1), view("b", 2)])
  piece_size = each(1, 50, 100)
  with_tool(() => {
    process = start_command("build --store out")
    for piece in input.bytes.chunks(piece_size) {
      process.type_text(piece.utf8_lossy())
      wait(1ms)
    }

    process.close_input()
    expect process.wait_for_exit(1s) == 0
    expect stored() == "a0 a1 | b2"
  })
}

test "a blank line is skipped after a byte-order mark" with scenarios {
  input = byte_order_mark + each("", "\r\n")
  with_tool(() => {
    expect run_command("build --store out", input: input)
      == CommandResult { stderr: "visits: accepted_views=0 refused_lines=0 stored_visits=0\n" }
  })
}

test "however a file is laid out, just its views are stored and just its bad lines reported" (
  kinds: Layout,
  has_mark: Bool,
  has_returns: Bool,
  has_last_ending: Bool,
) with scenarios {
  var written = List<Text>(), views = List<View>(), reports = List<Text>()
  for index, kind in kinds {
    match kind {
      :view => {
        views.push(view("a", index))
        written.push(json.encode(view("a", index)))
      }
      :empty => written.push("")
      :spaces => written.push(" \t")
      :malformed => {
        reports.push("visits: line {index + 1} refused: must be an object\n")
        written.push("[]")
      }
    }
  }

  ending = if has_returns { "\r\n" } else { "\n" }
  var input = written.join(ending)
  if has_mark { input.insert(0, byte_order_mark) }
  if has_last_ending { input.add(ending) }
  with_tool(() => {
    result = run_command("build --store out", input: input)
    expect result.stderr.cut_text("visits: accepted_views").0 == reports.join("")
    expect result.exit_code == if reports.is_empty() { 0 } else { 1 }
    expect read_file("out") == store_for(views)
  })
}

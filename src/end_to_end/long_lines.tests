// Lines that are too long, and how they're copied to the file of refused lines.
import json
import server/scenarios { becomes_true, read_file, run_command, start_command, wait, write_file }
import /src/main {
  LineKind, expect_refused, first_hour, flood, flood_size, keep_refused, reported_lines, store_for,
  stored, stored_visits, tallied, with_tool,
}
import /src/samples { lines, view }
import /src/views { View }

const too_long = "the line is too long (over 1,048,576 bytes)"

// The text, followed by enough spaces to make this many bytes.
fn padded(text: Str, size: Int) -> Text { text + " ".repeat(size - text.size) }

table Length | bytes: Int {
  short      | 100
  under      | 1_048_575
  exact      | 1_048_576
  over       | 1_048_577
  far_over   | 2_200_000
}

// How the input reaches the worker: in a file, or through a pipe in pieces of this size.
table Route   | piece_size: Int? {
  file        | none
  small_steps | 50_021
  to_limit    | 1_048_576
  past_limit  | 1_048_577
}

type LongLayout = List<(LineKind, Length)> where it.size <= 3

// An input, with its good views and what's to be reported and copied of its other lines.
data LongInput { text: Text = "", views: List<View> = [], reports: Text = "", refused: Text = "" }

fn long_input(layout: LongLayout, has_returns: Bool, has_last_ending: Bool) -> LongInput {
  var input = LongInput {}
  for index, (kind, length) in layout {
    contents = match kind {
      :view => json.encode(view("a", index))
      :empty => ""
      :spaces => "\t"
      :malformed => "[{index}]"
    }

    line = if has_returns {
      padded(contents, length.bytes - 1) + "\r\n"
    } else {
      padded(contents, length.bytes) + "\n"
    }

    input.text.add(line)
    is_too_long = length is :over | :far_over
    if is_too_long or kind is :malformed {
      reason = if is_too_long { too_long } else { "must be an object" }
      input.reports.add("visits: line {index + 1} refused: {reason}\n")
      input.refused.add(line)
    } else if kind is :view {
      input.views.push(view("a", index))
    }
  }

  if not has_last_ending { _ = input.text.pop() }
  input
}

fn run_by(route: Route, input: Str, options: Str = "") -> (Int?, Text) {
  piece_size = route.piece_size else {
    write_file("in", input)
    result = run_command("build in --store out {options}")
    return (result.exit_code, result.stderr)
  }

  process = start_command("build --store out {options}")
  for piece in input.bytes.chunks(piece_size) {
    process.type_text(piece.utf8_lossy())
    wait(1ms)
  }

  process.close_input()
  (process.wait_for_exit(1m), process.stderr())
}

test "a line of 1,048,576 bytes is read, and a longer one costs only itself" with scenarios {
  set_time_limit(120s)
  input = lines([view("a", 1)])
    + "{padded(json.encode(view("a", 2)), 1_048_576)}\n"
    + "{padded(json.encode(view("a", 3)), 1_048_577)}\n"
    + lines([view("a", 4)])
  with_tool(() => {
    expect_refused(input, 3, too_long)
    expect stored() == "a1 a2 a4"
  })
}

test "a line that never ends is reported once, and a signal still stores the rest" with scenarios {
  report = "visits: line 2 refused: {too_long}\n"
  with_tool(() => {
    process = start_command("build --store out")
    process.type_text(lines([view("a", 1)]) + padded("", 1_048_577))
    expect becomes_true(1s, () => process.stderr() == report)

    process.type_text(padded("", 3_000_000))
    wait(1s)
    process.signal(:term)
    expect process.wait_for_exit(1m) == 143
    expect process.stderr() == report + "visits: accepted_views=1 refused_lines=1 stored_visits=1\n"
    expect stored() == "a1"
  })
}

test "whatever a line holds and however it arrives, it's too long just if it's over the limit" (
  layout: LongLayout,
  route: Route,
  has_returns: Bool,
  has_last_ending: Bool,
) with scenarios {
  set_time_limit(120s)
  input = long_input(layout, has_returns, has_last_ending)
  with_tool(() => {
    (exit_code, log) = run_by(route, input.text)
    expect log.cut_text("visits: accepted_views").0 == input.reports
    expect tallied(log, "refused_lines") == input.reports.count("\n")
    expect exit_code == if input.reports.is_empty() { 0 } else { 1 }
    expect read_file("out") == store_for(input.views)
  })
}

test "a line that's too long is copied as it arrives, and a signal ends it" with scenarios {
  start = padded("a", 1_048_577)
  with_tool(() => {
    process = start_command("build --store out {keep_refused}")
    process.type_text(start)
    expect becomes_true(1s, () => read_file("bad") == start)

    process.type_text("more")
    expect becomes_true(1s, () => read_file("bad") == "{start}more")

    process.signal(:term)
    expect process.wait_for_exit(1m) == 143 and read_file("bad") == "{start}more\n"
  })
}

test "visits are stored while a line that's too long is still being copied" with scenarios {
  with_tool(() => {
    process = start_command("build --store out {keep_refused}")
    process.type_text(lines(first_hour()) + padded("a", 1_048_577))
    expect becomes_true(1s, () => stored() == "a0" and read_file("bad")?.size == 1_048_577)

    process.close_input()
    expect process.wait_for_exit(1m) == 1
  })
}

test "a signal during a long line loses no visit that's waiting for a slow store" with scenarios {
  set_time_limit(120s)
  start = padded("a", 1_048_577)

  // The builder comes to the long line after the store's first write, which takes a minute.
  signal_after = each(1s, 90s)
  with_tool(() => {
    process = start_command("build --store out --store-delay 1m {keep_refused}")
    process.type_text(flood() + start)
    wait(signal_after)
    process.signal(:term)
    expect process.wait_for_exit(10m) == 143 and read_file("bad") == "{start}\n"
    expect stored_visits().size == flood_size
  })
}

test "a refused line is copied whole, whatever its length and however it arrives" (
  layout: LongLayout,
  route: Route,
  has_returns: Bool,
  has_last_ending: Bool,
) with scenarios {
  set_time_limit(120s)
  input = long_input(layout, has_returns, has_last_ending)
  with_tool(() => {
    (exit_code, log) = run_by(route, input.text, keep_refused)
    expect read_file("bad") == input.refused
    expect input.refused.bytes == reported_lines(input.text, log)
    expect exit_code == if input.refused.is_empty() { 0 } else { 1 }
    expect read_file("out") == store_for(input.views)
  })
}

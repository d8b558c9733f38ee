// Wrong clocks, and `received`.
import json
import server/scenarios {
  CommandResult, checkpoint, move_clock, run_command, start_command, wait, write_file,
}
import /src/main { carry_on, expect_refused, expect_run, stored, stored_visits, with_tool }
import /src/samples { lines, minute, view }
import /src/views { View }

const future = "the view is dated in the future"

// The view's line, with this JSON as its `received`.
fn with_received(sent: View, received: Str) -> Text {
  json.encode(sent).trim_suffix("}") + `,"received":` + received + "}\n"
}

test "in a replay, a view dated a month after it was received costs only itself" with scenarios {
  input = with_received(view("a", 0), `"1970-01-01T00:00:01Z"`)
    + with_received(view("b", 31 * 24 * 60 + 1), `"1970-01-01T00:01:00Z"`)
    + with_received(view("a", 2, page: "/cart"), `"1970-01-01T00:02:01Z"`)
    + with_received(view("a", 3, page: "/checkout/shipping"), `"1970-01-01T00:03:01Z"`)
  with_tool(() => {
    write_file("in", input)
    expect run_command("build in --store out") == CommandResult {
      exit_code: 1,
      stderr: "visits: line 2 refused: the view is dated in the future\n"
        + "visits: accepted_views=3 refused_lines=1 stored_visits=1\n",
    }

    expect stored() == "a0 a2 a3"
    expect stored_visits()[0].checkout.map(reached => reached.step) == [:cart, :shipping]
  })
}

test "a fast clock on the first line makes no other view late" with scenarios {
  input = with_received(view("b", 60), `"1970-01-01T00:00:00Z"`)
    + with_received(View { ..view("a", 0), at: minute(0) + 5s }, `"1970-01-01T00:00:06Z"`)
  with_tool(() => {
    expect_refused(input, 1, future)
    expect stored() == "a0"
  })
}

test "a view may be exactly a minute ahead of when it was received, in any zone" with scenarios {
  input = with_received(view("a", 1), `"1970-01-01T02:00:00+02:00"`)
    + with_received(View { ..view("b", 1), at: minute(1) + 1us }, `"1970-01-01T00:00:00Z"`)
  with_tool(() => {
    expect_refused(input, 2, future)
    expect stored() == "a1"
  })
}

test "a view from a fast clock doesn't use up its id" with scenarios {
  input = with_received(view("a", 15, id: "1"), `"1970-01-01T00:10:00Z"`)
    + with_received(view("a", 10, id: "1"), `"1970-01-01T00:10:02Z"`)
    + with_received(view("a", 2, id: "2"), `"1970-01-01T00:10:03Z"`)
  with_tool(() => {
    expect_refused(input, 1, future)
    expect stored() == "2 1"
  })
}

test "`received` may be hours after the view, null or missing, and orders nothing" with scenarios {
  input = with_received(view("a", 10), `"1970-01-01T05:10:00Z"`)
    + with_received(view("a", 5), "null")
    + lines([view("a", 11)])
  with_tool(() => {
    expect run_command("build --store out", input: input).exit_code == 0
    expect stored() == "a5 a10 a11"
  })
}

test "a `received` that isn't a time makes its line malformed" with scenarios {
  received = each(`"yesterday"`, `""`, `"2024-05-01"`, "1714557600", "false", "[]", "\{}")
  input = with_received(view("a", 0), received) + lines([view("a", 1)])
  with_tool(() => {
    result = run_command("build --store out", input: input)
    expect result.exit_code == 1
    expect result.stderr.starts_with(`visits: line 1 refused: "received": must be a date and time`)
    expect stored() == "a1"
  })
}

test "a view ahead of the worker's clock is refused whenever it was received" with scenarios {
  distant = minute(120_000_000)
  input = with_received(View { ..view("a", 0), at: distant }, json.encode(distant + 1s))
    + lines([view("a", 1), view("a", 2)])
  with_tool(() => {
    expect_refused(input, 1, future)
    expect stored() == "a1 a2"
  })
}

test "a past time is believed if its line doesn't say when it was received" with scenarios {
  input = with_received(view("a", 0), `"1970-01-01T00:00:00Z"`)
    + lines([view("b", 60)])
    + with_received(view("a", 2), `"1970-01-01T00:02:00Z"`)
  with_tool(() => {
    expect_refused(input, 3, "the view is later than the allowed lateness")
    expect stored() == "a0 | b60"
  })
}

test "a slow store doesn't let a fast clock in, to make punctual views late" with scenarios {
  set_time_limit(120s)
  delay = each("0s", "10s")
  with_tool(() => {
    now = Moment.from_ms(checkpoint().at)
    process = start_command("build --store out --lateness 1m --store-delay {delay}")
    process.type_text(lines(List.filled_by(14_000, n => View {
      ..view("old{n}-", 0),
      at: now - 35m,
    })))

    process.type_text(lines([View { ..view("first", 0), at: now }]))
    wait(1s)
    process.type_text(lines([View { ..view("fast", 0), at: now + 1s + 75s }]))
    process.type_text(lines(List.filled_by(10, n => View { ..view("good", n), at: now + 1s })))
    process.close_input()
    expect process.wait_for_exit(5m) == 1
    expect process.stderr().lines() == [
      "visits: line 14002 refused: {future}",
      "visits: accepted_views=14011 refused_lines=1 stored_visits=14002",
    ]
  })
}

test "held views are kept though the clock has gone back" with scenarios {
  with_tool(() => {
    recent = View { ..view("a", 0), at: Moment.from_ms(checkpoint().at) }
    expect_run(carry_on, lines([recent]), accepted: 1, refused: 0, visits: 0, held: 1)
    move_clock(-1h)
    expect_run("{carry_on} --finish", "", accepted: 0, refused: 0, visits: 1, held: 0)
  })
}

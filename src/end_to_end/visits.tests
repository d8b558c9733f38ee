// Views go in, and visits come out.
import json
import server/scenarios {
  CommandResult, becomes_true, consistently, read_file, run_command, start_command, write_file,
}
import /src/main { stored, stored_visits, with_tool }
import /src/model
import /src/samples { lines, view }
import /src/views { View }

test "a visit is stored as a line of JSON" with scenarios {
  with_tool(() => {
    write_file("in", lines([
      view("b", 2, "ann", "/cart"),
      View { ..view("a", 1, "ann"), source: "ads" },
    ]))
    expect run_command("build in --store out")
      == CommandResult { stderr: "visits: accepted_views=2 refused_lines=0 stored_visits=1\n" }
    expect read_file("out")
      == `{"id":"a1","user":"ann","devices":["a","b"],"source":"ads",`
        + `"start":"1970-01-01T00:01:00.000Z","end":"1970-01-01T00:02:00.000Z","length_ms":60000,`
        + `"checkout":[{"step":"cart","at":"1970-01-01T00:02:00.000Z"}],"views":["a1","b2"]}`
        + "\n"
  })
}

test "the gap and the lateness are options" with scenarios {
  with_tool(() => {
    input = lines([view("a", 0), view("a", 10), view("a", 30), view("a", 5)])
    expect run_command("build --store out --gap 5m --lateness 25m", input: input).exit_code == 0
    expect stored() == "a0 a5 a10 | a30"
  })
}

test "a visit is stored while the input is still open, once no view can change it" with scenarios {
  with_tool(() => {
    process = start_command("build --store out")
    process.type_text(lines([view("a", 0), view("b", 40)]))
    expect consistently(1m, () => stored() == "")

    process.type_text(lines([view("b", 41)]))
    expect becomes_true(1s, () => stored() == "a0")

    process.close_input()
    expect process.wait_for_exit(1s) == 0
    expect stored() == "a0 | b40 b41"
  })
}

test "made-up views give the model's visits, with any number of lanes" with scenarios {
  lanes = each(1, 7)
  with_tool(() => {
    input = run_command("generate --shoppers 60").stdout
    expect run_command("build --store out --lanes {lanes}", input: input).exit_code == 0
    expect stored_visits() == model.visits(input.lines().map(line => json.decode<View>(line)), 30m)
    expect stored_visits().any(visit => visit.devices.size > 1)
  })
}

test "a seed gives the same made-up views every time" with scenarios {
  expected: List<Text> = [
    `{"id":"v1-0","device":"phone-1","at":"2024-01-01T00:00:01.744Z","page":"/","user":"user-1","source":"ads"}`,
    `{"id":"v0-0","device":"phone-0","at":"2024-01-01T00:00:01.401Z","page":"/"}`,
    `{"id":"v0-1","device":"phone-0","at":"2024-01-01T00:02:13.136Z","page":"/products/419"}`,
    `{"id":"v0-2","device":"phone-0","at":"2024-01-01T00:03:54.094Z","page":"/cart"}`,
    `{"id":"v1-1","device":"phone-1","at":"2024-01-01T00:33:30.817Z","page":"/products/333","user":"user-1"}`,
    `{"id":"v1-3","device":"phone-1","at":"2024-01-01T00:37:13.700Z","page":"/products/20","user":"user-1"}`,
    `{"id":"v1-2","device":"phone-1","at":"2024-01-01T00:35:23.072Z","page":"/products/374","user":"user-1"}`,
    `{"id":"v1-4","device":"phone-1","at":"2024-01-01T00:39:38.033Z","page":"/products/87","user":"user-1"}`,
    `{"id":"v1-5","device":"phone-1","at":"2024-01-01T00:42:25.605Z","page":"/products/43","user":"user-1"}`,
    `{"id":"v1-7","device":"phone-1","at":"2024-01-01T00:45:37.248Z","page":"/cart","user":"user-1"}`,
    `{"id":"v1-6","device":"phone-1","at":"2024-01-01T00:45:14.128Z","page":"/products/411","user":"user-1"}`,
    `{"id":"v1-9","device":"phone-1","at":"2024-01-01T00:48:09.242Z","page":"/checkout/complete","user":"user-1"}`,
    `{"id":"v1-8","device":"phone-1","at":"2024-01-01T00:47:14.938Z","page":"/checkout/shipping","user":"user-1"}`,
  ]
  with_tool(() => {
    expect run_command("generate --shoppers 2 --seed 7")
      == CommandResult { stdout: expected.join("\n") + "\n" }
  })
}

// The options and files that keep a run from starting.
import json
import server/scenarios { read_file, run_command, write_file }
import /src/main {
  carry_on, expect_no_run, expect_run, first_hour, keep_refused, kill_after, store_for, with_tool,
}
import /src/samples { lines, view }

test "an empty input, a wrong option, a missing input and a store that isn't new" with scenarios {
  with_tool(() => {
    expect run_command("build --store out").exit_code == 0 and read_file("out") == ""
    expect run_command("build --store out --lanes 0").exit_code == 2
    expect run_command("build --store out --gap=-1s").exit_code == 2
    expect run_command("build missing --store out").exit_code == 2

    write_file("in", "\n")
    expect run_command("build in --store in").exit_code == 3 and read_file("in") == "\n"
  })
}

test "--finish is a wrong option without --state" with scenarios {
  with_tool(() => expect_no_run("build --store out --finish", 2, "--finish needs --state"))
}

test "a default gap or lateness has to match the first run's too" with scenarios {
  option = each("--gap", "--lateness")
  length = each("5m", "0s", "1h30m", "1m0.5s")
  with_tool(() => {
    expect run_command("{carry_on} {option} {length}").exit_code == 0
    expect_no_run(carry_on, 2, "{option} has to be {length},")
  })
}

test "a missing input is reported even if it's named as the store, and no store is made"
    with scenarios {
  store = each("missing", "./missing", "out")
  with_tool(() => {
    result = run_command("build missing --store {store}")
    expect result.exit_code == 2 and result.stderr.contains("can't read the input")
    expect read_file("missing") is none and read_file("out") is none
  })
}

test "a missing input is reported ahead of the other files, and none is made" with scenarios {
  with_tool(
    () => expect_no_run("{carry_on} missing --refused nowhere/r", 2, "can't read the input")
  )
}

test "a run succeeds just if its input was there and its store was new, whatever their names"
    with scenarios {
  contents: List<Text?> = [none, "", lines([view("a", 0)])]
  files = Map.of_pairs([("a", each(contents)), ("b", each(contents))])
  store = each("a", "b")
  spelling = each("", "./")
  with_tool(() => {
    for name, before in files {
      if before is some(text) { write_file("./{name}", text) }
    }

    exit_code = run_command("build a --store {spelling}{store}").exit_code
    is_new = (files[store] else "") == ""
    expect exit_code == if files["a"] is none { 2 } else if is_new { 0 } else { 3 }

    visits = if files["a"] == "" { "" } else { store_for([view("a", 0)]) }
    for name, before in files {
      expect read_file("./{name}") == if name == store and exit_code == 0 { visits } else { before }
    }
  })
}

test "without a state, a store that isn't new is refused and left as it was" with scenarios {
  with_tool(() => {
    write_file("out", "old\n")
    expect_no_run("build --store out", 3, "can't start a new store")
  })
}

test "a file that isn't a state is refused, and no store is made" with scenarios {
  contents = each("milk, eggs\n", "", "visits state\n")
  with_tool(() => {
    write_file("held", contents)
    expect_no_run(carry_on, 3, "can't use the state")
  })
}

test "a first run that's refused makes neither file" with scenarios {
  with_tool(() => {
    expect_no_run("build --store out --state nowhere/held", 3, "can't use the state")
    expect_no_run("build --store nowhere/out --state held", 3, "can't use the store")
    write_file("out", "old\n")
    expect_no_run(carry_on, 3, "can't use the store")
  })
}

test "the state can't be the store or the input, whether or not it exists" with scenarios {
  name = each("held", "./held")
  has_state = each(false, true)
  with_tool(() => {
    if has_state { expect run_command(carry_on).exit_code == 0 }
    expect_no_run("build --store {name} --state held", 2, "--state and --store name the same file")
    expect_no_run("{carry_on} {name}", 2, "--state names the input")
  })
}

test "if the file of refused lines can't be opened, the run is refused" with scenarios {
  command = each("build --store out", carry_on)
  path = each("nowhere/bad.jsonl", ".")
  with_tool(() => {
    if each(false, true) { kill_after(first_hour()) }
    expect_no_run("{command} --refused {path}", 3, "can't open the file for refused lines")
  })
}

test "the refused lines can't go in the store or the state, whether or not those exist"
    with scenarios {
  spelling = each("", "./")
  message = "the refused lines can't go in the"
  with_tool(() => {
    if each(false, true) { expect run_command(carry_on).exit_code == 0 }
    expect_no_run("build --store out --refused {spelling}out", 2, "{message} store")
    expect_no_run("{carry_on} --refused {spelling}out", 2, "{message} store")
    expect_no_run("{carry_on} --refused {spelling}held", 2, "{message} state")
  })
}

test "the file of refused lines may be the input, unless that's missing" with scenarios {
  command = "build bad --store out {keep_refused}"
  with_tool(() => {
    expect_no_run(command, 2, "can't read the input")
    expect read_file("bad") is none

    input = "[]\n" + json.encode(view("a", 0))
    write_file("bad", input)
    expect_run(command, "", accepted: 1, refused: 1, visits: 1)
    expect read_file("bad") == "{input}\n[]\n"
  })
}

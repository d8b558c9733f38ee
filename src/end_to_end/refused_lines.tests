// The file of refused lines. long_lines.tests has the lines that are too long.
import json
import tasks
import server/scenarios {
  becomes_true, main_host, power_loss, read_file, read_file_bytes, run_command, set_disk_fault,
  start_command, wait, write_file,
}
import /src/main {
  Few, LineKind, both_files, byte_order_mark, carry_on, expect_run, first_hour, keep_refused,
  reported_lines, stored, tallied, with_tool,
}
import /src/samples { lines, minute, view }
import /src/views { View }

data ShortLine { kind: LineKind, minutes: Few, has_mark: Bool, has_return: Bool }

type ShortLines = List<ShortLine> where it.size <= 8

test "the refused lines of several runs gather in one file, and can be fed in again"
    with scenarios {
  kept = lines([view("kiosk", 0)])
  second = lines([view("phone", 90)])
  late = lines([View { ..view("phone", 79), at: minute(80) - 1s }]).replace("\n", "\r\n")
  last = lines([view("tablet", 100)])
  with_tool(() => {
    write_file("bad", kept.trim_end())
    first_input = lines([view("phone", 60)]) + "{second}{late}\n{second}not json\n"
    expect_run("build --store a {keep_refused}", first_input, accepted: 2, refused: 3, visits: 1)
    expect_run("build bad --store b", "", accepted: 3, refused: 1, visits: 2)

    next_input = lines([view("phone", 120)]) + last.trim_end()
    expect_run("{carry_on} {keep_refused}", next_input, accepted: 1, refused: 1, visits: 0, held: 1)
    expect_run("build bad --store d", "", accepted: 4, refused: 1, visits: 3)
    expect read_file("bad") == "{kept}{late}{second}not json\n{last}"
  })
}

test "the file of refused lines is made even if nothing is refused" with scenarios {
  input = lines([view("phone", 60)]) + "\n" + lines([view("phone", 90)])
  with_tool(() => {
    expect_run("build --store a {keep_refused}", input, accepted: 2, refused: 0, visits: 1)
    expect_run("build bad --store b", "", accepted: 0, refused: 0, visits: 0)
    expect read_file("bad") == ""
  })
}

test "a last line that's cut off gets one newline, and so does the file's own" with scenarios {
  input = lines([view("a", 0, id: "1"), view("b", 120, id: "2")]) + `{"id":"cut`
  with_tool(() => {
    write_file("bad", "note")
    command = "build --store out --store-delay 1s {keep_refused}"
    expect_run(command, input, accepted: 2, refused: 1, visits: 2)
    expect read_file("bad") == "note\n" + `{"id":"cut` + "\n"
  })
}

test "--refused copies just the lines that are reported, and changes nothing else" (
  drawn: ShortLines,
  has_last_ending: Bool,
  has_state: Bool,
) with scenarios {
  // Some of the views are repeats, and some are late. A malformed line isn't even UTF-8.
  written = drawn.map(line => {
    contents: List<u8> = match line.kind {
      :view => json.encode(view("a", 7 * line.minutes)).bytes
      :empty => []
      :spaces => " \t".bytes
      :malformed => [0xff, 0, u8(line.minutes)]
    }

    mark = if line.has_mark { byte_order_mark } else { "" }
    concat([mark, contents, if line.has_return { "\r" } else { "" }])
  })

  input = concat([written.join("\n".bytes), if has_last_ending { "\n" } else { "" }])
  with_tool(() => {
    write_file("in", input)
    plain =
      run_command("build in --store plain {if has_state { "--state plain_held" } else { "" }}")
    command = if has_state { carry_on } else { "build --store out" }
    expect run_command("{command} in {keep_refused}") == plain
    expect both_files() == (read_file_bytes("plain_held"), read_file_bytes("plain"))
    expect read_file_bytes("bad") == reported_lines(input, plain.stderr)
  })
}

test "a refused line is copied while the input is open and the store is busy" with scenarios {
  with_tool(() => {
    process = start_command("build --store out --store-delay 1m {keep_refused}")
    process.type_text(lines(first_hour()) + "{byte_order_mark}[]\r\nhalf a li")
    expect becomes_true(1s, () => read_file("bad") == "{byte_order_mark}[]\r\n")

    process.signal(:term)
    expect process.wait_for_exit(5m) == 143 and read_file("bad") == "{byte_order_mark}[]\r\n"
  })
}

test "runs that share a file of refused lines each add all of theirs, in order" with scenarios {
  inputs = ["a", "b", "c"].map(name => "{name}1\n{name}2\n{name}3")
  with_tool(() => {
    exit_codes = simulate(only: [], () => tasks.map_index(3, i => {
      run_command("build --store out{i} {keep_refused}", input: inputs[i]).exit_code
    }))

    kept = read_file("bad") else ""
    expect exit_codes == [1, 1, 1] and kept.count("\n") == 9
    for input in inputs {
      expect kept.lines().filter(line => line.starts_with(input[..1])) == input.lines()
    }
  })
}

test "a copy that fails for good stops the run, and the accepted views are stored" with scenarios {
  with_tool(() => {
    process = start_command("build --store out {keep_refused}")
    wait(1s)
    main_host().edit_disk(disk => disk.denied = ["bad"])
    process.type_text(lines(first_hour()) + "[]\n")
    expect process.wait_for_exit(1m) == 3
    expect process.stderr().contains("stored_visits=3\nvisits: can't write the refused lines")
    expect stored() == "a0 | b45 | c50"
  })
}

test "a run whose copy fails doesn't count, and finishes no visit early" with scenarios {
  option = each("", "--finish")

  // A last line without a newline is taken in only after the others have had their visits stored.
  (last_line, uncounted) = each(("[]\n", ""), ("[]", "a0"))
  input = lines(first_hour()) + last_line
  with_tool(() => {
    process = start_command("{carry_on} {option} {keep_refused}")
    wait(1s)
    main_host().edit_disk(disk => disk.denied = ["bad"])
    process.type_text(input)
    process.close_input()
    expect process.wait_for_exit(1m) == 3 and stored() == uncounted
    expect process.stderr().contains("visits: can't write the refused lines")
    expect process.stderr().contains("this run has to be repeated")

    again = run_command("{carry_on} --refused other", input: input)
    expect again.exit_code == 1 and again.stdout == ""
    expect again.stderr.ends_with("accepted_views=3 refused_lines=1 stored_visits=1 held_views=2\n")
    expect stored() == "a0" and read_file("other") == "[]\n"
  })
}

test "a full disk is reported for both the refused lines and the store" with scenarios {
  with_tool(() => {
    process = start_command("build --store out {keep_refused}")
    wait(1s)
    set_disk_fault(:full)
    process.type_text(lines(first_hour()) + "[]\n")
    expect process.wait_for_exit(1m) == 3
    expect process.stderr().contains("can't write the refused lines")
    expect process.stderr().contains("the store failed")
  })
}

test "whatever fails, a run that counts has kept its refused lines through a power cut"
    with scenarios {
  set_time_limit(120s)
  input = "[1]\n" + lines(first_hour()) + "[2]"
  with_tool(() => {
    expect run_command("{carry_on} {keep_refused}", input: "[0]").exit_code == 1
    write_file("in", input)
    result = simulate(() => run_command("{carry_on} in {keep_refused}"))
    power_loss()
    kept = read_file_bytes("bad") else []
    expect kept.starts_with("[0]\n")

    // A run that counted holds its views, and has read as far as they go.
    has_counted = tallied(run_command(carry_on).stderr, "held_views") > 0
    if has_counted { expect kept.starts_with("[0]\n[1]\n") }
    if result.exit_code is 0 | 1 { expect has_counted and kept == "[0]\n[1]\n[2]\n".bytes }
  })
}

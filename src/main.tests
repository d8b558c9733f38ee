// These tests run the real main on a simulated machine, as do those in end_to_end/.
import json
import tasks
import server/scenarios {
  CommandResult, becomes_true, main_host, power_loss, read_file, read_file_bytes, run_command,
  set_disk_fault, start_command, wait, write_file,
}
import ./model
import ./samples { lines, minute, view }
import ./views { Name, View }
import ./visit { Visit }

pub fn with_tool(scene: fn()) { scenarios.run(main, autostart: false, scene) }

pub fn stored_visits() -> List<Visit> {
  (read_file("out") else "").lines()
    .map(line => json.try_decode<Visit>(line) else panic("not a visit"))
}

pub fn stored() -> Text {
  stored_visits().map(visit => visit.views.join(" ")).join(" | ")
}

// Runs the input, and checks that just this line is refused, and for this reason.
pub fn expect_refused(input: Str, line_number: Int, reason: Str) {
  result = run_command("build --store out", input: input)
  expect result.exit_code == 1
  expect result.stderr.cut_text("visits: accepted_views").0
    == "visits: line {line_number} refused: {reason}\n"
}

// Each view is a visit of its own, and there are more than the store and its queue can hold.
pub const flood_size = 10_000

pub fn flood() -> Text {
  lines(List.filled_by(flood_size, number => view("a", 60 * number)))
}

// Some Windows tools begin a file with this, even an empty one.
pub const byte_order_mark = "\u{feff}"

pub type LineKind = view | empty | spaces | malformed

// A count from the run's last report, or 0 if it didn't get that far.
pub fn tallied(log: Str, name: Str) -> Int {
  rest = log.cut_text("{name}=").1 else return 0
  rest.words().first()?.to_int() else panic("a count follows its name")
}

pub fn store_for(views: [View]) -> Text {
  model.visits(views, 30m).map(visit => "{json.encode(visit)}\n").join("")
}

pub const carry_on = "build --store out --state held"

fn both_files() -> (List<u8>?, List<u8>?) { (read_file_bytes("held"), read_file_bytes("out")) }

// Checks that a run counts, and reports nothing but its refused lines and this closing tally. Only
// a run with a state has `held`.
pub fn expect_run(
  command: Str,
  input: Str,
  accepted: Int,
  refused: Int,
  visits: Int,
  held: Int? = none,
) {
  result = run_command(command, input: input)
  expect result.exit_code == if refused == 0 { 0 } else { 1 }
  expect result.stdout == "" and result.stderr.lines().size == refused + 1
  expect result.stderr.ends_with(
    "visits: accepted_views={accepted} refused_lines={refused} stored_visits={visits}"
      + if held is some(count) { " held_views={count}\n" } else { "\n" }
  )
}

// Checks that a run is refused without waiting for its input, and changes neither file.
pub fn expect_no_run(command: Str, exit_code: Int, message: Str) {
  before = both_files()
  process = start_command(command)
  expect process.wait_for_exit(1s) == exit_code
  expect process.stderr().starts_with("visits: {message}")
  expect both_files() == before
}

test "a visit carries on through several runs, until one finishes it" with scenarios {
  cart = view("phone", 65, page: "/cart")
  first = lines([view("kiosk", 0), View { ..view("phone", 60, "ann"), source: "ads" }, cart])
  just_late = View { ..view("phone", 54), at: minute(55) - 1s }
  second = lines([cart, just_late, view("laptop", 80, "ann", "/checkout/shipping")])
  third = lines([view("tablet", 120)])
  last = lines([view("laptop", 110, page: "/checkout/payment")])
  with_tool(() => {
    expect_run(carry_on, first, accepted: 3, refused: 0, visits: 1, held: 2)
    expect_run("{carry_on} --lanes 1", second, accepted: 1, refused: 2, visits: 0, held: 3)
    expect_no_run("{carry_on} --gap 20m", 2, "--gap has to be 30m")
    expect_no_run("build --store other --state held", 3, "can't use the store")
    expect read_file("other") is none
    expect_run(
      "{carry_on} --gap 1800s --lanes 7",
      third,
      accepted: 1,
      refused: 0,
      visits: 0,
      held: 4,
    )
    expect_run("{carry_on} --finish", last, accepted: 1, refused: 0, visits: 2, held: 0)
    expect_no_run(carry_on, 2, "the state is finished")
    expect_no_run("{carry_on} --finish", 2, "the state is finished")

    expect stored() == "kiosk0 | phone60 phone65 laptop80 laptop110 | tablet120"
    ann = stored_visits()[1]
    expect ann.user == "ann" and ann.source == "ads"
    expect ann.checkout.map(reached => reached.step) == [:cart, :shipping, :payment]
  })
}

pub fn first_hour() -> List<View> { [view("a", 0), view("b", 45, "ann"), view("c", 50)] }

pub fn second_hour() -> List<View> { [view("d", 70, "ann"), view("d", 95)] }

// Starts a run, and kills it once it has stored what it can of these views.
pub fn kill_after(views: [View]) {
  process = start_command(carry_on)
  process.type_text(lines(views))
  wait(1s)
  process.signal(:kill)
  expect process.wait_for_exit(1s) == 137
}

test "what a killed run stored is removed, half a line included" with scenarios {
  with_tool(() => {
    expect_run(carry_on, lines(first_hour()), accepted: 3, refused: 0, visits: 1, held: 2)
    counted = read_file("out") else ""
    kill_after(second_hour())
    expect stored() == "a0 | c50"
    write_file("out", (read_file("out") else "")[..counted.size + 30])

    expect run_command(carry_on) == CommandResult {
      stderr: "visits: the last run didn't count: removed the 30 bytes that it added to the store\n"
        + "visits: accepted_views=0 refused_lines=0 stored_visits=0 held_views=2\n",
    }

    expect read_file("out") == counted
  })
}

test "recovering removes nothing that another wrote, even after a first run" with scenarios {
  other = store_for([view("z", 0)])
  is_swapped = each(false, true)
  with_tool(() => {
    kill_after(first_hour()[..each(1, 3)])
    write_file("out", if is_swapped { other } else { ((read_file("out") else "").bytes) + other })
    expect_no_run(carry_on, 3, "can't use the store")
  })
}

test "whatever breaks a run, running it again gives the store of one whole run" with scenarios {
  set_time_limit(120s)
  runs: List<(Text, List<View>)> = [
    (carry_on, first_hour()),
    (carry_on, second_hour()),
    (carry_on + " --finish", [view("e", 140)]),
  ]
  broken = each(0..runs.size)
  follows_kill = each(false, true)
  with_tool(() => {
    for index, (command, views) in runs {
      counted = read_file("out") else ""
      var has_counted = false
      if index == broken {
        if follows_kill { kill_after(views) }
        has_counted = simulate(() => run_command(command, input: lines(views))).exit_code == 0
        expect (read_file_bytes("out") else []).starts_with(counted)
      }

      // A run may have counted just before it broke, and then this one adds nothing.
      if not has_counted {
        again = run_command(command, input: lines(views))
        match again.exit_code {
          0 => expect tallied(again.stderr, "accepted_views") == views.size
          1 => expect index == broken and tallied(again.stderr, "refused_lines") == views.size
          else => expect index == 2 and broken == 2 and again.stderr.contains("finished")
        }
      }

      power_loss()
    }

    expect read_file("out") == store_for(runs.flat_map(run => run.1))
    expect_no_run(carry_on, 2, "the state is finished")
  })
}

// A line of the input, which may end its run. Ids, devices and times are few, so that they clash.
data DrawnLine { id: Few, device: Few, user: Few?, step: Few, is_back: Bool, ends_run_with: Few? }

type Few = Int where 1 <= it <= 4

type DrawnLines = List<DrawnLine> where it.size <= 12

test "however the lines are divided, each run stores what's due and holds the rest" (
  drawn: DrawnLines,
) with scenarios {
  with_tool(() => {
    var all = List<View>(), accepted = List<View>(), newest = 100
    var run_start = 0, accepted_before = 0, stored_before = 0
    for line in drawn {
      at = newest + if line.is_back { -5 * line.step } else { 10 * line.step }
      arrival = view("d{line.device}", at, line.user.map(n => Name("u{n}")), id: "{line.id}")
      all.push(arrival)
      is_repeat = accepted.any(other => other.id == arrival.id and other.at >= minute(newest - 40))
      if accepted.is_empty() or (at >= newest - 10 and not is_repeat) {
        newest = if accepted.is_empty() { at } else { max(newest, at) }
        accepted.push(arrival)
      }

      lanes = line.ends_run_with else continue
      due = model.visits(accepted, 30m).filter(visit => visit.end + 30m < minute(newest) - 10m)
      expect_run(
        "{carry_on} --lanes {lanes}",
        lines(all[run_start..]),
        accepted: accepted.size - accepted_before,
        refused: (all.size - run_start) - (accepted.size - accepted_before),
        visits: due.size - stored_before,
        held: accepted.size - due.sum(visit => visit.views.size),
      )
      expect stored_visits() == due
      (run_start, accepted_before, stored_before) = (all.size, accepted.size, due.size)
    }

    _ = run_command("{carry_on} --finish", input: lines(all[run_start..]))
    _ = run_command("build --store whole", input: lines(all))
    expect read_file("out") == read_file("whole") and read_file("out") == store_for(accepted)
  })
}

test "--finish has no effect if the input can't be read" with scenarios {
  with_tool(() => {
    expect_run(carry_on, lines(first_hour()), accepted: 3, refused: 0, visits: 1, held: 2)
    result = run_command("{carry_on} --finish .")
    expect result.exit_code == 2
      and result.stderr.contains("held_views=2\nvisits: can't read the input")
    expect_run(carry_on, "", accepted: 0, refused: 0, visits: 0, held: 2)
  })
}

test "a failed write says which file was at fault, and the run doesn't count" with scenarios {
  // The state is synced twice before each write to the store, and again when it's replaced.
  faults: List<(Int, Text)> = [(0, "state"), (2, "store"), (4, "state")]
  (good_syncs, culprit) = each(faults)
  with_tool(() => {
    process = start_command(carry_on)
    wait(1s)
    set_disk_fault(:error_after(good_syncs))
    process.type_text(lines(first_hour()))
    process.close_input()
    expect process.wait_for_exit(1m) == 3
    expect process.stderr().contains("this run has to be repeated: can't use the {culprit}")

    set_disk_fault(:ok)
    expect run_command(carry_on, input: lines(first_hour())).exit_code == 0 and stored() == "a0"
  })
}

test "a state or a store that another run is using is refused" with scenarios {
  with_tool(() => {
    if each(false, true) { expect run_command(carry_on).exit_code == 0 }
    process = start_command(carry_on)
    wait(1s)
    expect_no_run(carry_on, 3, "can't use the state")
    expect_no_run("build --store other --state held", 3, "can't use the state")
    expect_no_run("build --store out --state other", 3, "can't use the store")
    expect_no_run("build --store out", 3, "can't start a new store")
    expect read_file("other") is none

    process.close_input()
    expect process.wait_for_exit(1s) == 0
  })
}

test "of runs that start together, each counts whole or is refused" with scenarios {
  has_state = each(false, true)
  with_tool(() => {
    if has_state { expect run_command(carry_on).exit_code == 0 }

    // The twin is as good as the store, so only the state's lock keeps that run apart.
    write_file("twin", "")
    stores = ["out", "out", "twin"]
    views = [view("a", 0), view("b", 0), view("c", 0)]
    exit_codes = simulate(only: [], () => tasks.map_index(3, i => {
      run_command("build --store {stores[i]} --state held", input: lines([views[i]])).exit_code
    }))

    expect exit_codes.all(code => code is 0 | 3) and exit_codes.has(0)

    expect run_command("build --store twin --state held --finish").exit_code == 0
    counted = [0, 1, 2].filter(i => exit_codes[i] == 0).map(i => views[i])
    expect read_file("twin") == store_for(counted)
  })
}

pub const keep_refused = "--refused bad"

test "the refused lines of several runs gather in one file, and can be fed in again"
    with scenarios {
  kept = lines([view("kiosk", 0)])
  second = lines([view("phone", 90)])
  late = lines([View { ..view("phone", 79), at: minute(80) - 1s }]).replace("\n", "\r\n")
  last = lines([view("tablet", 100)])
  with_tool(() => {
    write_file("bad", kept.trim_end())
    first_input = lines([view("phone", 60)]) + "{second}{late}\n{second}not json\n"
    expect_run("build --store a {keep_refused}", first_input, accepted: 2, refused: 3, visits: 1)
    expect_run("build bad --store b", "", accepted: 3, refused: 1, visits: 2)

    next_input = lines([view("phone", 120)]) + last.trim_end()
    expect_run("{carry_on} {keep_refused}", next_input, accepted: 1, refused: 1, visits: 0, held: 1)
    expect_run("build bad --store d", "", accepted: 4, refused: 1, visits: 3)
    expect read_file("bad") == "{kept}{late}{second}not json\n{last}"
  })
}

test "the file of refused lines is made even if nothing is refused" with scenarios {
  input = lines([view("phone", 60)]) + "\n" + lines([view("phone", 90)])
  with_tool(() => {
    expect_run("build --store a {keep_refused}", input, accepted: 2, refused: 0, visits: 1)
    expect_run("build bad --store b", "", accepted: 0, refused: 0, visits: 0)
    expect read_file("bad") == ""
  })
}

test "a refused line is copied while the input is open and the store is busy" with scenarios {
  with_tool(() => {
    process = start_command("build --store out --store-delay 1m {keep_refused}")
    process.type_text(lines(first_hour()) + "{byte_order_mark}[]\r\nhalf a li")
    expect becomes_true(1s, () => read_file("bad") == "{byte_order_mark}[]\r\n")

    process.signal(:term)
    expect process.wait_for_exit(5m) == 143 and read_file("bad") == "{byte_order_mark}[]\r\n"
  })
}

test "a copy that fails for good stops the run, and the accepted views are stored" with scenarios {
  with_tool(() => {
    process = start_command("build --store out {keep_refused}")
    wait(1s)
    main_host().edit_disk(disk => disk.denied = ["bad"])
    process.type_text(lines(first_hour()) + "[]\n")
    expect process.wait_for_exit(1m) == 3
    expect process.stderr().contains("stored_visits=3\nvisits: can't write the refused lines")
    expect stored() == "a0 | b45 | c50"
  })
}

test "a run whose copy fails doesn't count, and finishes no visit early" with scenarios {
  option = each("", "--finish")

  // A last line without a newline is taken in only after the others have had their visits stored.
  (last_line, uncounted) = each(("[]\n", ""), ("[]", "a0"))
  input = lines(first_hour()) + last_line
  with_tool(() => {
    process = start_command("{carry_on} {option} {keep_refused}")
    wait(1s)
    main_host().edit_disk(disk => disk.denied = ["bad"])
    process.type_text(input)
    process.close_input()
    expect process.wait_for_exit(1m) == 3 and stored() == uncounted
    expect process.stderr().contains("visits: can't write the refused lines")
    expect process.stderr().contains("this run has to be repeated")

    again = run_command("{carry_on} --refused other", input: input)
    expect again.exit_code == 1 and again.stdout == ""
    expect again.stderr.ends_with("accepted_views=3 refused_lines=1 stored_visits=1 held_views=2\n")
    expect stored() == "a0" and read_file("other") == "[]\n"
  })
}

test "a full disk is reported for both the refused lines and the store" with scenarios {
  with_tool(() => {
    process = start_command("build --store out {keep_refused}")
    wait(1s)
    set_disk_fault(:full)
    process.type_text(lines(first_hour()) + "[]\n")
    expect process.wait_for_exit(1m) == 3
    expect process.stderr().contains("can't write the refused lines")
    expect process.stderr().contains("the store failed")
  })
}

// The lines of the input that the log reports as refused, each with one newline.
pub fn reported_lines(input: [u8], log: Str) -> List<u8> {
  var reported = List<u8>()
  for index, line in input.split('\n').list() {
    if log.contains("line {index + 1} refused") { reported.append(concat([line, "\n"])) }
  }

  reported
}

data ShortLine { kind: LineKind, minutes: Few, has_mark: Bool, has_return: Bool }

type ShortLines = List<ShortLine> where it.size <= 8

test "--refused copies just the lines that are reported, and changes nothing else" (
  drawn: ShortLines,
  has_last_ending: Bool,
  has_state: Bool,
) with scenarios {
  // Some of the views are repeats, and some are late. A malformed line isn't even UTF-8.
  written = drawn.map(line => {
    contents: List<u8> = match line.kind {
      :view => json.encode(view("a", 7 * line.minutes)).bytes
      :empty => []
      :spaces => " \t".bytes
      :malformed => [0xff, 0, u8(line.minutes)]
    }

    mark = if line.has_mark { byte_order_mark } else { "" }
    concat([mark, contents, if line.has_return { "\r" } else { "" }])
  })

  input = concat([written.join("\n".bytes), if has_last_ending { "\n" } else { "" }])
  with_tool(() => {
    write_file("in", input)
    plain =
      run_command("build in --store plain {if has_state { "--state plain_held" } else { "" }}")
    command = if has_state { carry_on } else { "build --store out" }
    expect run_command("{command} in {keep_refused}") == plain
    expect both_files() == (read_file_bytes("plain_held"), read_file_bytes("plain"))
    expect read_file_bytes("bad") == reported_lines(input, plain.stderr)
  })
}

test "whatever fails, a run that counts has kept its refused lines through a power cut"
    with scenarios {
  set_time_limit(120s)
  input = "[1]\n" + lines(first_hour()) + "[2]"
  with_tool(() => {
    expect run_command("{carry_on} {keep_refused}", input: "[0]").exit_code == 1
    write_file("in", input)
    result = simulate(() => run_command("{carry_on} in {keep_refused}"))
    power_loss()
    kept = read_file_bytes("bad") else []
    expect kept.starts_with("[0]\n")

    // A run that counted holds its views, and has read as far as they go.
    has_counted = tallied(run_command(carry_on).stderr, "held_views") > 0
    if has_counted { expect kept.starts_with("[0]\n[1]\n") }
    if result.exit_code is 0 | 1 { expect has_counted and kept == "[0]\n[1]\n[2]\n".bytes }
  })
}

test "runs that share a file of refused lines each add all of theirs, in order" with scenarios {
  inputs = ["a", "b", "c"].map(name => "{name}1\n{name}2\n{name}3")
  with_tool(() => {
    exit_codes = simulate(only: [], () => tasks.map_index(3, i => {
      run_command("build --store out{i} {keep_refused}", input: inputs[i]).exit_code
    }))

    kept = read_file("bad") else ""
    expect exit_codes == [1, 1, 1] and kept.count("\n") == 9
    for input in inputs {
      expect kept.lines().filter(line => line.starts_with(input[..1])) == input.lines()
    }
  })
}

test "a last line that's cut off gets one newline, and so does the file's own" with scenarios {
  input = lines([view("a", 0, id: "1"), view("b", 120, id: "2")]) + `{"id":"cut`
  with_tool(() => {
    write_file("bad", "note")
    command = "build --store out --store-delay 1s {keep_refused}"
    expect_run(command, input, accepted: 2, refused: 1, visits: 2)
    expect read_file("bad") == "note\n" + `{"id":"cut` + "\n"
  })
}

test "runs that fail leave a state as it was, for a later one to finish" with scenarios {
  written: List<Text> = [
    byte_order_mark
      + `{"id":"1","device":"kiosk","at":"2024-05-01T10:00:00Z","page":"/","source":"ads"}`,
    `{"id":"2","device":"kiosk","at":"2024-05-01T10:01:00Z","page":"/cart/?from=ad","user":"ann"}`,
    " \r",
    `{"id":"3","device":"kiosk","at":"2024-05-01T10:05:00Z","page":"/checkout/shipping",`
      + `"user":"bob"}`,
    `{"id":"4","device":"phone","at":"2024-05-01T10:20:00Z","page":"/checkout/payment",`
      + `"user":"ann"}`,
    `{"id":"5","device":"phone","at":"2024-05-01T10:15:00Z","page":"/checkout/shipping#top",`
      + `"source":"cut\ud83d"}`,
    `{"id":"6","device":"phone","at":"2024-05-01T10:21:00Z","page":"/","user":"ann\ud83d"}`,
    `{"id":"7","device":"tablet","at":"2024-05-01T10:50:00Z","page":"/"}`,
  ]
  with_tool(() => {
    expect run_command(carry_on, input: written.join("\n") + "\n") == CommandResult {
      exit_code: 1,
      stderr: `visits: line 7 refused: "user": has half of a surrogate pair`
        + "\nvisits: accepted_views=6 refused_lines=1 stored_visits=1 held_views=5\n",
    }

    unreadable = run_command("{carry_on} . --finish")
    expect unreadable.exit_code == 2
    expect unreadable.stderr.starts_with(
      "visits: accepted_views=0 refused_lines=0 stored_visits=0 held_views=5\n"
        + "visits: can't read the input"
    )

    expect_no_run("{carry_on} --lateness 5m", 2, "--lateness has to be 10m, as in the first run")
    expect_run("{carry_on} --finish --lanes 10000", "", accepted: 0, refused: 0, visits: 2, held: 0)

    expect stored() == "3 | 1 2 5 4 | 7"
    visits = stored_visits()
    expect visits[0].user == "bob" and visits[0].checkout.is_empty()
    expect visits[1].user == "ann" and visits[1].source == "ads"
    expect visits[1].checkout.map(reached => reached.step) == [:cart, :shipping, :payment]
    expect visits[2].user is none
  })
}

// Which files can't be written.
type Broken = store | refused_lines | both

test "a run that can't write says after its tally what failed, and exits with 3" with scenarios {
  full = "the disk is full"
  not_copied = `visits: can't write the refused lines: "bad": `
  lacking = `visits: the store failed, and lacks some visits: "out": ` + full
  repeat = "visits: this run has to be repeated: "

  // A write is noted in the state before it's made, so that's what meets the full disk.
  not_noted = repeat + `can't use the state: "held": ` + full
  endings: List<(Str, Broken, List<Text>)> = [
    ("", :store, [lacking]),
    ("", :refused_lines, [not_copied + "access is denied"]),
    ("", :both, [not_copied + full, lacking]),
    ("--state held", :store, [not_noted]),
    (
      "--state held",
      :refused_lines,
      [not_copied + "access is denied", repeat + "some refused lines weren't kept"],
    ),
    ("--state held", :both, [not_copied + full, not_noted]),
  ]
  (options, broken, expected) = each(endings)
  with_tool(() => {
    process = start_command("build --store out {options} {keep_refused}")
    wait(1s)
    process.type_text(lines(first_hour()))
    if broken is :refused_lines {
      main_host().edit_disk(disk => disk.denied = ["bad"])
    } else {
      set_disk_fault(:full)
    }

    if broken is not :store {
      wait(1s)
      process.type_text("[]\n")
    }

    process.close_input()
    expect process.wait_for_exit(1m) == 3
    expect process.stderr().ends_with("\n{expected.join("\n")}\n")
    expect process.stderr().lines().size == expected.size + if broken is :store { 1 } else { 2 }
  })
}

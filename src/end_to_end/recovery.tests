// What a run that breaks says, and how the next one recovers.
import server/scenarios {
  CommandResult, main_host, power_loss, read_file, read_file_bytes, run_command, set_disk_fault,
  start_command, wait, write_file,
}
import /src/main {
  carry_on, expect_no_run, expect_run, first_hour, keep_refused, kill_after, second_hour, store_for,
  stored, tallied, with_tool,
}
import /src/samples { lines, view }
import /src/views { View }

// Which files can't be written.
type Broken = store | refused_lines | both

test "a run that can't write says after its tally what failed, and exits with 3" with scenarios {
  full = "the disk is full"
  not_copied = `visits: can't write the refused lines: "bad": `
  lacking = `visits: the store failed, and lacks some visits: "out": ` + full
  repeat = "visits: this run has to be repeated: "

  // A write is noted in the state before it's made, so that's what meets the full disk.
  not_noted = repeat + `can't use the state: "held": ` + full
  endings: List<(Str, Broken, List<Text>)> = [
    ("", :store, [lacking]),
    ("", :refused_lines, [not_copied + "access is denied"]),
    ("", :both, [not_copied + full, lacking]),
    ("--state held", :store, [not_noted]),
    (
      "--state held",
      :refused_lines,
      [not_copied + "access is denied", repeat + "some refused lines weren't kept"],
    ),
    ("--state held", :both, [not_copied + full, not_noted]),
  ]
  (options, broken, expected) = each(endings)
  with_tool(() => {
    process = start_command("build --store out {options} {keep_refused}")
    wait(1s)
    process.type_text(lines(first_hour()))
    if broken is :refused_lines {
      main_host().edit_disk(disk => disk.denied = ["bad"])
    } else {
      set_disk_fault(:full)
    }

    if broken is not :store {
      wait(1s)
      process.type_text("[]\n")
    }

    process.close_input()
    expect process.wait_for_exit(1m) == 3
    expect process.stderr().ends_with("\n{expected.join("\n")}\n")
    expect process.stderr().lines().size == expected.size + if broken is :store { 1 } else { 2 }
  })
}

test "a failed write says which file was at fault, and the run doesn't count" with scenarios {
  // The state is synced twice before each write to the store, and again when it's replaced.
  faults: List<(Int, Text)> = [(0, "state"), (2, "store"), (4, "state")]
  (good_syncs, culprit) = each(faults)
  with_tool(() => {
    process = start_command(carry_on)
    wait(1s)
    set_disk_fault(:error_after(good_syncs))
    process.type_text(lines(first_hour()))
    process.close_input()
    expect process.wait_for_exit(1m) == 3
    expect process.stderr().contains("this run has to be repeated: can't use the {culprit}")

    set_disk_fault(:ok)
    expect run_command(carry_on, input: lines(first_hour())).exit_code == 0 and stored() == "a0"
  })
}

test "what a killed run stored is removed, half a line included" with scenarios {
  with_tool(() => {
    expect_run(carry_on, lines(first_hour()), accepted: 3, refused: 0, visits: 1, held: 2)
    counted = read_file("out") else ""
    kill_after(second_hour())
    expect stored() == "a0 | c50"
    write_file("out", (read_file("out") else "")[..counted.size + 30])

    expect run_command(carry_on) == CommandResult {
      stderr: "visits: the last run didn't count: removed the 30 bytes that it added to the store\n"
        + "visits: accepted_views=0 refused_lines=0 stored_visits=0 held_views=2\n",
    }

    expect read_file("out") == counted
  })
}

test "recovering removes nothing that another wrote, even after a first run" with scenarios {
  other = store_for([view("z", 0)])
  is_swapped = each(false, true)
  with_tool(() => {
    kill_after(first_hour()[..each(1, 3)])
    write_file("out", if is_swapped { other } else { ((read_file("out") else "").bytes) + other })
    expect_no_run(carry_on, 3, "can't use the store")
  })
}

test "whatever breaks a run, running it again gives the store of one whole run" with scenarios {
  set_time_limit(120s)
  runs: List<(Text, List<View>)> = [
    (carry_on, first_hour()),
    (carry_on, second_hour()),
    (carry_on + " --finish", [view("e", 140)]),
  ]
  broken = each(0..runs.size)
  follows_kill = each(false, true)
  with_tool(() => {
    for index, (command, views) in runs {
      counted = read_file("out") else ""
      var has_counted = false
      if index == broken {
        if follows_kill { kill_after(views) }
        has_counted = simulate(() => run_command(command, input: lines(views))).exit_code == 0
        expect (read_file_bytes("out") else []).starts_with(counted)
      }

      // A run may have counted just before it broke, and then this one adds nothing.
      if not has_counted {
        again = run_command(command, input: lines(views))
        match again.exit_code {
          0 => expect tallied(again.stderr, "accepted_views") == views.size
          1 => expect index == broken and tallied(again.stderr, "refused_lines") == views.size
          else => expect index == 2 and broken == 2 and again.stderr.contains("finished")
        }
      }

      power_loss()
    }

    expect read_file("out") == store_for(runs.flat_map(run => run.1))
    expect_no_run(carry_on, 2, "the state is finished")
  })
}

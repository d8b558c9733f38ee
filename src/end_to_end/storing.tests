// A store that's slow, or that fails.
import server/scenarios {
  becomes_true, consistently, read_file, run_command, set_disk_fault, start_command, wait,
  write_file,
}
import /src/main { flood, flood_size, store_for, stored, tallied, with_tool }
import /src/samples { lines, view }

test "views are taken in while the store is busy" with scenarios {
  with_tool(() => {
    process = start_command("build --store out --store-delay 1m")
    process.type_text(lines([view("a", 0), view("b", 50)]))
    wait(1s)
    process.type_text(lines([view("c", 100), view("c", 0)]))
    expect becomes_true(1s, () => process.stderr().contains("line 4 refused"))
    expect stored() == ""

    process.close_input()
    expect process.wait_for_exit(5m) == 1
    expect stored() == "a0 | b50 | c100"
  })
}

test "a slow store holds the builder back, and loses nothing" with scenarios {
  set_time_limit(120s)
  with_tool(() => {
    process = start_command("build --store out --store-delay 1m")
    process.type_text(flood())
    wait(1s)
    process.type_text("not a view\n")
    expect consistently(50s, () => process.stderr() == "")

    process.close_input()
    expect process.wait_for_exit(10m) == 1
    expect process.stderr().contains("line {flood_size + 1} refused")
    expect stored() == List.filled_by(flood_size, number => "a{60 * number}").join(" | ")
  })
}

test "a store that fails for good stops the run, though the input is open" with scenarios {
  with_tool(() => {
    process = start_command("build --store out")
    process.type_text(lines([view("a", 0), view("b", 50)]))
    wait(1s)
    set_disk_fault(:full)
    process.type_text(lines([view("c", 100)]))
    expect process.wait_for_exit(1m) == 3
    expect process.stderr().contains("the store failed")
    expect stored() == "a0"
  })
}

test "a store that fails while its queue is full stops the run" with scenarios {
  set_time_limit(120s)
  with_tool(() => {
    process = start_command("build --store out --store-delay 1s")
    wait(1s)
    set_disk_fault(:full)
    process.type_text(flood())
    expect process.wait_for_exit(1m) == 3
    expect process.stderr().contains("stored_visits=0") and stored() == ""
  })
}

test "whatever fails, the store has only visits of the views that were read, in order"
    with scenarios {
  views = [view("a", 0, "ann"), view("b", 9, "ann"), view("c", 90), view("c", 200)]
  with_tool(() => {
    (exit_code, log) = simulate(() => {
      process = start_command("build --store out")
      for arrival in views {
        process.type_text(lines([arrival]))
        wait(1s)
      }

      process.close_input()
      (process.wait_for_exit(5m), process.stderr())
    })

    // A power cut can leave zeros after what was last synced, if the run died or a sync failed.
    contents = read_file("out") else ""
    intact = contents.cut('\0').0
    expected = store_for(views[..tallied(log, "accepted_views")])
    match exit_code {
      0 => expect contents == store_for(views)
      2 | 143 => expect contents == expected
      3 => expect expected.starts_with(intact)
        and intact.count("\n") >= tallied(log, "stored_visits")
      else => {
        // A crash leaves no tally, and the input may have failed before it.
        expect exit_code == 137
        expect List
          .filled_by(views.size + 1, count => store_for(views[..count]))
          .any(whole => whole.starts_with(intact))
      }
    }
  })
}

test "whatever fails, a run that succeeds has stored every view once" with scenarios {
  with_tool(() => {
    write_file("in", lines([view("a", 0, "ann"), view("b", 9, "ann"), view("c", 90)]))
    result = simulate(() => run_command("build in --store out"))
    if result.exit_code == 0 { expect stored() == "a0 b9 | c90" }
  })
}

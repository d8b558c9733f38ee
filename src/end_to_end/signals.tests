// Stopping a run with a signal.
import server/scenarios { power_loss, set_disk_fault, start_command, wait }
import /src/main { carry_on, expect_no_run, expect_run, first_hour, second_hour, stored, with_tool }
import /src/samples { lines, view }

test "a signal stops the reading, and the accepted views reach a busy store" with scenarios {
  with_tool(() => {
    process = start_command("build --store out --store-delay 1m")
    process.type_text(lines([view("a", 0), view("b", 50)]) + `{"id":"half a li`)
    wait(1s)
    process.signal(:term)
    expect process.wait_for_exit(5m) == 143
    expect process.stderr() == "visits: accepted_views=2 refused_lines=0 stored_visits=2\n"
    expect stored() == "a0 | b50"
  })
}

test "a signal doesn't hide that the store failed" with scenarios {
  with_tool(() => {
    process = start_command("build --store out")
    process.type_text(lines([view("a", 0)]))
    wait(1s)
    set_disk_fault(:full)
    process.signal(:int)
    expect process.wait_for_exit(1m) == 3
  })
}

test "a signal holds the open visits, even with --finish, and the run counts" with scenarios {
  option = each("", "--finish")
  with_tool(() => {
    process = start_command("{carry_on} {option} --store-delay 1m")
    process.type_text(lines(first_hour()) + `{"id":"half a li`)
    wait(1s)
    process.signal(:term)
    if each(false, true) { process.close_input() }
    expect process.wait_for_exit(5m) == 143
    expect process.stderr()
      == "visits: accepted_views=3 refused_lines=0 stored_visits=1 held_views=2\n"

    power_loss()
    expect_run(
      "{carry_on} --finish",
      lines(second_hour()),
      accepted: 2,
      refused: 0,
      visits: 2,
      held: 0,
    )
    expect stored() == "a0 | c50 | b45 d70 d95"
  })
}

test "a signal after the end of the input doesn't stop --finish" with scenarios {
  with_tool(() => {
    process = start_command("{carry_on} --finish --store-delay 1m")
    process.type_text(lines(first_hour()))
    process.close_input()
    wait(1s)
    process.signal(:term)
    expect process.wait_for_exit(5m) == 143 and stored() == "a0 | b45 | c50"
    expect_no_run(carry_on, 2, "the state is finished")
  })
}

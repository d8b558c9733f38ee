// Carrying visits on from one run to the next, with a state.
import tasks
import server/scenarios { CommandResult, read_file, run_command, start_command, wait, write_file }
import /src/main {
  Few, byte_order_mark, carry_on, expect_no_run, expect_run, first_hour, store_for, stored,
  stored_visits, with_tool,
}
import /src/model
import /src/samples { lines, minute, view }
import /src/views { Name, View }

// A line of the input, which may end its run. Ids, devices and times are few, so that they clash.
data DrawnLine { id: Few, device: Few, user: Few?, step: Few, is_back: Bool, ends_run_with: Few? }

type DrawnLines = List<DrawnLine> where it.size <= 12

test "a visit carries on through several runs, until one finishes it" with scenarios {
  cart = view("phone", 65, page: "/cart")
  first = lines([view("kiosk", 0), View { ..view("phone", 60, "ann"), source: "ads" }, cart])
  just_late = View { ..view("phone", 54), at: minute(55) - 1s }
  second = lines([cart, just_late, view("laptop", 80, "ann", "/checkout/shipping")])
  third = lines([view("tablet", 120)])
  last = lines([view("laptop", 110, page: "/checkout/payment")])
  with_tool(() => {
    expect_run(carry_on, first, accepted: 3, refused: 0, visits: 1, held: 2)
    expect_run("{carry_on} --lanes 1", second, accepted: 1, refused: 2, visits: 0, held: 3)
    expect_no_run("{carry_on} --gap 20m", 2, "--gap has to be 30m")
    expect_no_run("build --store other --state held", 3, "can't use the store")
    expect read_file("other") is none
    expect_run(
      "{carry_on} --gap 1800s --lanes 7",
      third,
      accepted: 1,
      refused: 0,
      visits: 0,
      held: 4,
    )
    expect_run("{carry_on} --finish", last, accepted: 1, refused: 0, visits: 2, held: 0)
    expect_no_run(carry_on, 2, "the state is finished")
    expect_no_run("{carry_on} --finish", 2, "the state is finished")

    expect stored() == "kiosk0 | phone60 phone65 laptop80 laptop110 | tablet120"
    ann = stored_visits()[1]
    expect ann.user == "ann" and ann.source == "ads"
    expect ann.checkout.map(reached => reached.step) == [:cart, :shipping, :payment]
  })
}

test "however the lines are divided, each run stores what's due and holds the rest" (
  drawn: DrawnLines,
) with scenarios {
  with_tool(() => {
    var all = List<View>(), accepted = List<View>(), newest = 100
    var run_start = 0, accepted_before = 0, stored_before = 0
    for line in drawn {
      at = newest + if line.is_back { -5 * line.step } else { 10 * line.step }
      arrival = view("d{line.device}", at, line.user.map(n => Name("u{n}")), id: "{line.id}")
      all.push(arrival)
      is_repeat = accepted.any(other => other.id == arrival.id and other.at >= minute(newest - 40))
      if accepted.is_empty() or (at >= newest - 10 and not is_repeat) {
        newest = if accepted.is_empty() { at } else { max(newest, at) }
        accepted.push(arrival)
      }

      lanes = line.ends_run_with else continue
      due = model.visits(accepted, 30m).filter(visit => visit.end + 30m < minute(newest) - 10m)
      expect_run(
        "{carry_on} --lanes {lanes}",
        lines(all[run_start..]),
        accepted: accepted.size - accepted_before,
        refused: (all.size - run_start) - (accepted.size - accepted_before),
        visits: due.size - stored_before,
        held: accepted.size - due.sum(visit => visit.views.size),
      )
      expect stored_visits() == due
      (run_start, accepted_before, stored_before) = (all.size, accepted.size, due.size)
    }

    _ = run_command("{carry_on} --finish", input: lines(all[run_start..]))
    _ = run_command("build --store whole", input: lines(all))
    expect read_file("out") == read_file("whole") and read_file("out") == store_for(accepted)
  })
}

test "--finish has no effect if the input can't be read" with scenarios {
  with_tool(() => {
    expect_run(carry_on, lines(first_hour()), accepted: 3, refused: 0, visits: 1, held: 2)
    result = run_command("{carry_on} --finish .")
    expect result.exit_code == 2
      and result.stderr.contains("held_views=2\nvisits: can't read the input")
    expect_run(carry_on, "", accepted: 0, refused: 0, visits: 0, held: 2)
  })
}

test "runs that fail leave a state as it was, for a later one to finish" with scenarios {
  written: List<Text> = [
    byte_order_mark
      + `{"id":"1","device":"kiosk","at":"2024-05-01T10:00:00Z","page":"/","source":"ads"}`,
    `{"id":"2","device":"kiosk","at":"2024-05-01T10:01:00Z","page":"/cart/?from=ad","user":"ann"}`,
    " \r",
    `{"id":"3","device":"kiosk","at":"2024-05-01T10:05:00Z","page":"/checkout/shipping",`
      + `"user":"bob"}`,
    `{"id":"4","device":"phone","at":"2024-05-01T10:20:00Z","page":"/checkout/payment",`
      + `"user":"ann"}`,
    `{"id":"5","device":"phone","at":"2024-05-01T10:15:00Z","page":"/checkout/shipping#top",`
      + `"source":"cut\ud83d"}`,
    `{"id":"6","device":"phone","at":"2024-05-01T10:21:00Z","page":"/","user":"ann\ud83d"}`,
    `{"id":"7","device":"tablet","at":"2024-05-01T10:50:00Z","page":"/"}`,
  ]
  with_tool(() => {
    expect run_command(carry_on, input: written.join("\n") + "\n") == CommandResult {
      exit_code: 1,
      stderr: `visits: line 7 refused: "user": has half of a surrogate pair`
        + "\nvisits: accepted_views=6 refused_lines=1 stored_visits=1 held_views=5\n",
    }

    unreadable = run_command("{carry_on} . --finish")
    expect unreadable.exit_code == 2
    expect unreadable.stderr.starts_with(
      "visits: accepted_views=0 refused_lines=0 stored_visits=0 held_views=5\n"
        + "visits: can't read the input"
    )

    expect_no_run("{carry_on} --lateness 5m", 2, "--lateness has to be 10m, as in the first run")
    expect_run("{carry_on} --finish --lanes 10000", "", accepted: 0, refused: 0, visits: 2, held: 0)

    expect stored() == "3 | 1 2 5 4 | 7"
    visits = stored_visits()
    expect visits[0].user == "bob" and visits[0].checkout.is_empty()
    expect visits[1].user == "ann" and visits[1].source == "ads"
    expect visits[1].checkout.map(reached => reached.step) == [:cart, :shipping, :payment]
    expect visits[2].user is none
  })
}

test "a state or a store that another run is using is refused" with scenarios {
  with_tool(() => {
    if each(false, true) { expect run_command(carry_on).exit_code == 0 }
    process = start_command(carry_on)
    wait(1s)
    expect_no_run(carry_on, 3, "can't use the state")
    expect_no_run("build --store other --state held", 3, "can't use the state")
    expect_no_run("build --store out --state other", 3, "can't use the store")
    expect_no_run("build --store out", 3, "can't start a new store")
    expect read_file("other") is none

    process.close_input()
    expect process.wait_for_exit(1s) == 0
  })
}

test "of runs that start together, each counts whole or is refused" with scenarios {
  has_state = each(false, true)
  with_tool(() => {
    if has_state { expect run_command(carry_on).exit_code == 0 }

    // The twin is as good as the store, so only the state's lock keeps that run apart.
    write_file("twin", "")
    stores = ["out", "out", "twin"]
    views = [view("a", 0), view("b", 0), view("c", 0)]
    exit_codes = simulate(only: [], () => tasks.map_index(3, i => {
      run_command("build --store {stores[i]} --state held", input: lines([views[i]])).exit_code
    }))

    expect exit_codes.all(code => code is 0 | 3) and exit_codes.has(0)

    expect run_command("build --store twin --state held --finish").exit_code == 0
    counted = [0, 1, 2].filter(i => exit_codes[i] == 0).map(i => views[i])
    expect read_file("twin") == store_for(counted)
  })
}

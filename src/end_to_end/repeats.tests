// Views that share an id.
import server/scenarios { write_file }
import /src/main { carry_on, expect_refused, expect_run, stored, with_tool }
import /src/samples { lines, minute, view }
import /src/views { View }

test "an id is remembered after its view would be late" with scenarios {
  input = lines([view("a", 0, id: "1"), view("a", 11, id: "2"), view("a", 12, id: "1")])
  with_tool(() => expect_refused(input, 3, "a view with this id was already accepted"))
}

test "an id is remembered for exactly the gap plus the lateness" with scenarios {
  input = lines([
    view("a", 0, id: "1"),
    view("b", 0, id: "2"),
    view("c", 40, id: "3"),
    view("a", 35, id: "1"),
    View { ..view("c", 40, id: "4"), at: minute(40) + 1us },
    view("b", 36, id: "2"),
  ])
  with_tool(() => {
    expect_refused(input, 4, "a view with this id was already accepted")
    expect stored() == "1 | 2 | 2 | 3 4"
  })
}

test "an id is remembered for as long across runs" with scenarios {
  command = "{carry_on} --gap 5m --lateness 1m"
  first = lines([view("a", 0, id: "1"), view("b", 6, id: "2")])
  second = lines([
    view("a", 5, id: "1"),
    view("b", 7, id: "3"),
    View { ..view("c", 6, id: "1"), at: minute(6) + 30s },
  ])
  with_tool(() => {
    expect_run(command, first, accepted: 2, refused: 0, visits: 0, held: 2)
    expect_run("{command} --lanes 1", second, accepted: 2, refused: 1, visits: 1, held: 3)
  })
}

test "a file that's fed in twice counts a view once, though it was sent again with a new time"
    with scenarios {
  input = lines([
    view("a", 0, id: "1"),
    View { ..view("a", 0, id: "1"), at: minute(0) + 5s },
    View { ..view("a", 10, id: "2"), at: minute(10) + 3s },
  ])
  with_tool(() => {
    write_file("in", input)
    expect_run("{carry_on} in", "", accepted: 2, refused: 1, visits: 0, held: 2)
    expect_run("{carry_on} in --finish", "", accepted: 0, refused: 3, visits: 1, held: 0)
    expect stored() == "1 2"
  })
}

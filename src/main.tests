// The tests in end_to_end/ run the real main on a simulated machine, with a file for each subject.
// These are the helpers that they share. The store is "out", the state is "held", and the file of
// refused lines is "bad".
import json
import server/scenarios { read_file, read_file_bytes, run_command, start_command, wait }
import ./model
import ./samples { lines, view }
import ./views { View }
import ./visit { Visit }

pub fn with_tool(scene: fn()) { scenarios.run(main, autostart: false, scene) }

pub const carry_on = "build --store out --state held"

pub const keep_refused = "--refused bad"

// Some Windows tools begin a file with this, even an empty one.
pub const byte_order_mark = "\u{feff}"

pub type Few = Int where 1 <= it <= 4

pub type LineKind = view | empty | spaces | malformed

pub fn first_hour() -> List<View> { [view("a", 0), view("b", 45, "ann"), view("c", 50)] }

pub fn second_hour() -> List<View> { [view("d", 70, "ann"), view("d", 95)] }

// Each view is a visit of its own, and there are more than the store and its queue can hold.
pub const flood_size = 10_000

pub fn flood() -> Text {
  lines(List.filled_by(flood_size, number => view("a", 60 * number)))
}

pub fn stored_visits() -> List<Visit> {
  (read_file("out") else "").lines()
    .map(line => json.try_decode<Visit>(line) else panic("not a visit"))
}

pub fn stored() -> Text {
  stored_visits().map(visit => visit.views.join(" ")).join(" | ")
}

pub fn store_for(views: [View]) -> Text {
  model.visits(views, 30m).map(visit => "{json.encode(visit)}\n").join("")
}

pub fn both_files() -> (List<u8>?, List<u8>?) { (read_file_bytes("held"), read_file_bytes("out")) }

// A count from the run's last report, or 0 if it didn't get that far.
pub fn tallied(log: Str, name: Str) -> Int {
  rest = log.cut_text("{name}=").1 else return 0
  rest.words().first()?.to_int() else panic("a count follows its name")
}

// The lines of the input that the log reports as refused, each with one newline.
pub fn reported_lines(input: [u8], log: Str) -> List<u8> {
  var reported = List<u8>()
  for index, line in input.split('\n').list() {
    if log.contains("line {index + 1} refused") { reported.append(concat([line, "\n"])) }
  }

  reported
}

// Checks that a run counts, and reports nothing but its refused lines and this closing tally. Only
// a run with a state has `held`.
pub fn expect_run(
  command: Str,
  input: Str,
  accepted: Int,
  refused: Int,
  visits: Int,
  held: Int? = none,
) {
  result = run_command(command, input: input)
  expect result.exit_code == if refused == 0 { 0 } else { 1 }
  expect result.stdout == "" and result.stderr.lines().size == refused + 1
  expect result.stderr.ends_with(
    "visits: accepted_views={accepted} refused_lines={refused} stored_visits={visits}"
      + if held is some(count) { " held_views={count}\n" } else { "\n" }
  )
}

// Runs the input, and checks that just this line is refused, and for this reason.
pub fn expect_refused(input: Str, line_number: Int, reason: Str) {
  result = run_command("build --store out", input: input)
  expect result.exit_code == 1
  expect result.stderr.cut_text("visits: accepted_views").0
    == "visits: line {line_number} refused: {reason}\n"
}

// Checks that a run is refused without waiting for its input, and changes neither file.
pub fn expect_no_run(command: Str, exit_code: Int, message: Str) {
  before = both_files()
  process = start_command(command)
  expect process.wait_for_exit(1s) == exit_code
  expect process.stderr().starts_with("visits: {message}")
  expect both_files() == before
}

// Starts a run, and kills it once it has stored what it can of these views.
pub fn kill_after(views: [View]) {
  process = start_command(carry_on)
  process.type_text(lines(views))
  wait(1s)
  process.signal(:kill)
  expect process.wait_for_exit(1s) == 137
}

// The command line, and the exit codes.
import cli
import file_details { resolve_link }
import io
import json
import sockets
import tasks
import ./builder { LaneCount }
import ./fault { Fault }
import ./pipeline { Settings }
import ./refused
import ./screener { Tally }
import ./store { Store }
import ./traffic
import ./turn { Conflict, Turn }
import ./watermark { Period }
import ./worker { Finishing, Outcome }

const exit_lines_refused: u8 = 1
const exit_wrong_option: u8 = 2
const exit_read_failed: u8 = 2
const exit_write_failed: u8 = 3

// Gathers page views into visits.
type Command =
  | build(Build)        // read page views, and store the visits
  | generate(Generate)  // print made-up page views

data Build {
  file: cli.File?,           // a line of JSON for each view (default: standard input)
  store: cli.File,           // the file for the visits, which is new unless a state carries on
  state: cli.File?,          // keep the open visits in this file, for the next run
  finish: Bool,              // store the open visits at the end of the input, and close the state
  refused: cli.File?,        // add each refused line to the end of this file
  lanes: LaneCount = 4,      // how many lanes to spread the devices across
  gap: Period = 30m,         // a longer pause ends a visit
  lateness: Period = 10m,    // how far a view may be behind the newest
  store_delay: Period = 0s,  // make each write to the store this much slower
} where state is not none or not finish, "--finish needs --state"

data Generate {
  shoppers: Size = 1000,   // how many people to make up
  seed: Int = 1,           // the same seed gives the same views
  max_delay: Period = 5m,  // how long a view may take to arrive
}

Command is cli.Cli
Generate is cli.Cli
Build is cli.Cli { file as "FILE" }

fn build(options: Build) -> u8 {
  // The exit code never hides a failure of the store, the copying or the input, or a refused line.
  claim every worker.run returned outcome {
    (outcome.save_error is none or result == 3)
      and (outcome.copy_error is none or result == 3)
      and (outcome.read_error is none or result >= 2)
      and (outcome.tally.refused == 0 or result >= 1)
  }

  claim if check_present failed _ { result == 2 }
  claim if Store.create failed _ { result == 3 }

  // If refused lines would have nowhere to go, no input is read and no store or state is opened.
  claim if refused.prepare failed _ {
    result == 3
      and worker.run never called
      and Store.create never called
      and Turn.begin never called
  }

  claim before worker.run(_, refused_path, _, _, _, _) {
    if options.refused is none {
      refused_path is none
    } else {
      refused_path is not none and refused.prepare returned _
    }
  }

  // A run that's refused reads no input.
  claim if Turn.begin failed _ { worker.run never called and result >= 2 }

  // Without a state, no visit is left open. With one, a run has counted unless it exits with 3.
  claim every worker.run returned outcome { options.state is not none or outcome.held is none }
  claim before Turn.commit(turn, _) { (turn.state_path is none) == (options.state is none) }
  claim if options.state is not none and worker.run called {
    (result == 3) == not Turn.commit returned _
  }

  if (clash_with_state(options) else clash_with_refused(options)) is some(message) {
    return cli.report(cli.invalid("visits", message))
  }

  // This comes before the store, since a new one with the input's name would pass for an empty
  // input.
  if options.file is some(file) {
    check_present(file.path()) catch e { return report_unreadable(e) }
  }

  // This comes before the state and the store, which a run that's refused leaves as they were.
  if options.refused is some(file) {
    tasks.uncanceled(forever, () => refused.prepare(file.path())) catch e {
      return io.report(exit_write_failed, "visits: can't open the file for refused lines: {e}")
    }
  }

  settings = Settings { lanes: options.lanes, gap: options.gap, lateness: options.lateness }
  var turn = Turn.begin(
    options.state?.path(),
    options.store.path(),
    options.store_delay,
    settings,
  ) catch e {
    return match e {
      Conflict(conflict) => io.report(exit_wrong_option, "visits: {conflict}")
      Fault(fault) => io.report(exit_write_failed, "visits: {fault}")
      io.Error(cause) => io.report(exit_write_failed, "visits: can't start a new store: {cause}")
    }
  }

  (input, refused_path) = (options.file?.path(), options.refused?.path())
  outcome =
    worker.run(input, refused_path, settings, turn.carried, options.finishing(), edit turn.store)
  end_run(edit turn, outcome)
}

fn Build.finishing(self) -> Finishing {
  if @state is none { :on_any_stop } else if @finish { :on_end_of_input } else { :in_later_run }
}

// Makes the run count if it can, and prints its tally and what went wrong. Returns the exit code.
fn end_run(edit turn: Turn, outcome: Outcome) -> u8 {
  var commit_error: LogLine? = none
  tasks.uncanceled(forever, () => turn.commit(outcome)) catch e { commit_error = "{e}" }
  Log.line(tally_line(outcome.tally, turn))

  failures = write_failures(outcome, commit_error)
  for failure in failures { Log.line("visits: {failure}") }
  if not failures.is_empty() { return exit_write_failed }
  if outcome.read_error is some(e) { return report_unreadable(e) }
  if outcome.tally.refused > 0 { exit_lines_refused } else { 0 }
}

fn tally_line(tally: Tally, turn: Turn) -> LogLine {
  var line: LogLine = "visits: accepted_views={tally.accepted} refused_lines={tally.refused}"
  line.add(" stored_visits={turn.store.count}")
  if turn.state_path is not none {
    line.add(" held_views={turn.carried.size + tally.accepted - turn.store.view_count}")
  }

  line
}

// There may be two, since a full disk can fail both the refused lines and the store.
fn write_failures(outcome: Outcome, commit_error: LogLine?) -> List<LogLine> {
  var failures = List<LogLine>()
  if outcome.copy_error is some(e) { failures.push("can't write the refused lines: {e}") }
  if commit_error is some(e) {
    failures.push("this run has to be repeated: {e}")
  } else if outcome.save_error is some(fault) {
    failures.push("the store failed, and lacks some visits: {fault.cause}")
  }

  failures
}

fn clash_with_state(options: Build) -> LogLine? {
  state = (try options.state).path()
  if is_one_file(state, options.store.path()) { return "--state and --store name the same file" }
  if is_one_file(state, options.file?.path() else "/dev/stdin") { return "--state names the input" }
  none
}

// The input may be that file, since it's read only as far as it went when it was opened.
fn clash_with_refused(options: Build) -> LogLine? {
  path = (try options.refused).path()
  if is_one_file(path, options.store.path()) { return "the refused lines can't go in the store" }
  if is_one_file(path, (try options.state).path()) {
    return "the refused lines can't go in the state"
  }

  none
}

// The file needn't exist yet. A path that can't be looked up is reported when it's opened.
fn is_one_file(a: Path, b: Path) -> Bool {
  (io.is_same_file(a, b) or is_one_name(resolve_link(a), resolve_link(b))) catch _ { false }
}

fn is_one_name(a: Path, b: Path) -> Bool { io.is_within(a, b) and io.is_within(b, a) }

// Opening a named pipe just to look would cut its writer off.
fn check_present(path: Path) {
  if io.stat(path) is none { fail io.error(path, :missing) }
}

fn report_unreadable(cause: io.Error) -> u8 {
  io.report(exit_read_failed, "visits: can't read the input: {cause}")
}

fn build_until_signal(options: Build) -> u8 {
  // Ending by the signal tells the caller that the stop was clean, so it mustn't hide a failure.
  claim every build returned exit_code { result == exit_code }
  claim before Signals.exit_with_signal(_) {
    any build returned exit_code { exit_code <= 1 }
  }

  (exit_code, received) = sockets.until_signal([:int, :term, :hup], forever, () => build(options))
  if received is some(signal) and exit_code <= exit_lines_refused {
    Signals.exit_with_signal(signal)
  }

  exit_code
}

fn generate(options: Generate) -> u8 {
  io.with_stdout(add => {
    traffic.generate(options.shoppers, options.seed, options.max_delay, view => {
      add("{json.encode(view)}\n")
    })
  }) catch e {
    return io.report(exit_write_failed, "visits: the output is incomplete: {e}")
  }

  0
}

fn main() -> u8 {
  claim every build_until_signal returned exit_code { result == exit_code }

  command = cli.read<Command>("visits") catch e { return cli.report(e) }
  match command {
    :build(options) => build_until_signal(options)
    :generate(options) => generate(options)
  }
}

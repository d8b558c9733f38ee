// One run's turn at its store, and at its state if it has one. A run with a state counts once
// `commit` has replaced that state.
import io
import tasks
import time
import ./fault { Fault, blame }
import ./fingerprint { Fingerprint }
import ./pipeline { Settings }
import ./state { Loaded, State }
import ./store { Store }
import ./views { View }
import ./watermark { Period }
import ./worker { Outcome }

// Why the options don't suit the state. The wrong gap or lateness comes with the right one.
pub type Conflict = finished | wrong_gap(Period) | wrong_lateness(Period)

pub Conflict is Shown {
  fn text(self) -> LogLine {
    match self {
      :finished => "the state is finished, so no run can carry on from it"
      :wrong_gap(gap) => "--gap has to be {as_option(gap)}, as in the first run"
      :wrong_lateness(lateness) => "--lateness has to be {as_option(lateness)}, as in the first run"
    }
  }
}

// Keeps a run from counting, though its state and its store are sound.
pub type LinesNotKept {}

pub LinesNotKept is Shown {
  fn text(self) -> LogLine { "some refused lines weren't kept" }
}

// As somebody would type it, such as 30m and not 1800s.
fn as_option(length: Period) -> Text { time.format_duration(length).replace("m0s", "m") }

// `carried` is the views that the last run held.
pub unique type Turn {
  pub store: Store,
  pub readonly carried: List<View>,
  pub readonly state_path: Path?,
  settings: Settings,
}

// With a state, this fails with a Conflict or a Fault. Without one, it fails as Store.create does.
pub fn Turn.begin(
  state_path: Path?,
  store_path: Path,
  delay: Duration,
  settings: Settings,
) -> Turn {
  claim if succeeds { (result.state_path is none) == (state_path is none) }

  path = state_path else return Turn {
    store: Store.create(store_path, delay),
    carried: [],
    state_path: none,
    settings,
  }

  // A signal stops only the reading, so it cancels neither this nor the commit.
  tasks.uncanceled(forever, () => {
    if blame(:state, () => io.exists(path)) {
      carry_on(path, store_path, delay, settings)
    } else {
      begin_first(path, store_path, delay, settings)
    }
  })
}

fn begin_first(state_path: Path, store_path: Path, delay: Duration, settings: Settings) -> Turn {
  // The store comes first, so that a crash can't leave a state without one.
  had_store = blame(:store, () => io.exists(store_path))
  var store = Store.create(store_path, delay) catch e {
    cause: LogLine = if e.reason is :exists {
      "a first run needs one that's new or empty"
    } else {
      "{e}"
    }

    fail Fault { culprit: :store, cause }
  }

  first = state_of(settings, :running, Fingerprint {}, [])
  store.journal = blame(:state, () => first.save_and_lock(state_path, is_new: true)) catch fault {
    // The next run can use an empty store too, so it does no harm if this fails.
    if not had_store {
      remove_unused_store(state_path, store_path) catch _ {}
    }

    fail fault
  }

  Turn { store, carried: [], state_path, settings }
}

// A save that fails may still have made the state, which then needs its store.
fn remove_unused_store(state_path: Path, store_path: Path) {
  if not io.exists(state_path) { io.remove(store_path) }
}

fn carry_on(state_path: Path, store_path: Path, delay: Duration, settings: Settings) -> Turn {
  // The store isn't touched for a state that's finished, or that has another gap or lateness.
  claim before Store.reopen(_, _, counted, additions) {
    any state.load returned loaded {
      loaded.state.phase is not :finished
        and loaded.state.gap == settings.gap
        and loaded.state.lateness == settings.lateness
        and loaded.state.store == counted
        and loaded.uncounted == additions
    }
  }

  claim before State.save_and_lock(_, _, _) { Store.reopen returned _ }

  old_file = blame(:state, () => state.open(state_path))
  Loaded { state: saved, uncounted } = take blame(:state, () => state.load(old_file))
  check_can_follow(saved, settings)
  var store = blame(:store, () => Store.reopen(store_path, delay, saved.store, uncounted))
  running = State { ..saved, phase: :running }
  store.journal = blame(:state, () => running.save_and_lock(state_path, is_new: false))
  Turn { store, carried: take running.held, state_path, settings }
}

fn check_can_follow(saved: State, settings: Settings) {
  if saved.phase is :finished { fail Conflict.finished }
  if settings.gap != saved.gap { fail Conflict.wrong_gap(saved.gap) }
  if settings.lateness != saved.lateness { fail Conflict.wrong_lateness(saved.lateness) }
}

// Makes the run count, unless a write failed. If it finished the open visits, this closes the
// state. Without a state there's nothing to do, since each visit counts as soon as it's stored.
pub fn Turn.commit(edit self, outcome: Outcome) {
  // The state is replaced only once the store has all the rest, and keeps just what the run held.
  claim before State.save(next, _) {
    outcome.save_error is none
      and outcome.copy_error is none
      and io.Appender.sync returned _
      and (next.phase is :finished) == (outcome.held is none)
      and next.held == (outcome.held else [])
  }

  claim succeeds == (@state_path is none or io.save returned _)

  state_path = @state_path else return
  if outcome.save_error is some(fault) { fail fault }
  if outcome.copy_error is not none { fail LinesNotKept {} }

  stored = blame(:store, () => @store.fingerprint())
  phase: state.Phase = if outcome.held is none { :finished } else { :resting }
  next = state_of(@settings, phase, stored, outcome.held else [])
  blame(:state, () => next.save(state_path))
}

fn state_of(
  settings: Settings,
  phase: state.Phase,
  store: Fingerprint,
  take held: List<View>,
) -> State {
  State { phase, gap: settings.gap, lateness: settings.lateness, store, held }
}

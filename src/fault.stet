// A failure of the state or the store, with which of the two it was.

pub type Culprit = state | store

pub data Fault { culprit: Culprit, cause: LogLine }

pub Fault is Shown {
  fn text(self) -> LogLine { "can't use the {@culprit}: {@cause}" }
}

// Runs a step that uses only the culprit, and fails with a Fault if that step fails.
pub fn blame<T, E: Shown>(culprit: Culprit, step: fn() -> T fails E) -> T {
  step() catch e { fail Fault { culprit, cause: "{e}" } }
}

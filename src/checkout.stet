// How far a visit got toward checkout.
import json { Json }
import ./views { View }

// The steps, in their proper order.
pub table Step | path: Str {
  cart         | "/cart"
  shipping     | "/checkout/shipping"
  payment      | "/checkout/payment"
  complete     | "/checkout/complete"
}

pub data Reached { step: Step, at: Moment }

pub Step is Json
pub Reached is Json

// A query, a fragment or a final slash doesn't make it another page.
fn step_of(page: Str) -> Step? {
  path = page.cut('#').0.cut('?').0.trim_suffix("/")
  Step.all.first_where(step => step.path == path)
}

spec fn shows(view: View, step: Step) -> Bool { step_of(view.page) == step }

spec fn counts(view: View, step: Step, since: Moment?) -> Bool {
  shows(view, step) and not (since is some(start) and view.at < start)
}

// The earliest time at which `step` was viewed, leaving out views before `since`.
fn first_viewed(views: [View], step: Step, since: Moment?) -> Moment? {
  claim if result is some(at) {
    any view in views { counts(view, step, since) and view.at == at }
  }

  claim every view in views {
    if counts(view, step, since) { result is some(at) and at <= view.at }
  }

  var first: Moment? = none
  for view in views {
    if since is some(start) and view.at < start { continue }
    if first is some(found) and found <= view.at { continue }
    if step_of(view.page) == step { first = view.at }
  }

  first
}

// Whether these are the steps that count, each with the first time at which it did.
pub spec fn is_progress(steps: [Reached], views: [View]) -> Bool {
  is_in_order(steps)
    and was_viewed(steps, views)
    and is_earliest(steps, views)
    and misses_nothing(steps, views)
}

// No step is skipped, and none is dated before the one that it follows.
spec fn is_in_order(steps: [Reached]) -> Bool {
  steps.size <= Step.all.size
    and (every i in 0..steps.size { steps[i].step == Step.all[i] })
    and every i in 1..steps.size { steps[i - 1].at <= steps[i].at }
}

// Nobody is credited with a page that they didn't view at that time.
spec fn was_viewed(steps: [Reached], views: [View]) -> Bool {
  every reached in steps {
    any view in views { shows(view, reached.step) and view.at == reached.at }
  }
}

// A step is dated by its first view in turn, so a repeat can't put the next step out of order.
spec fn is_earliest(steps: [Reached], views: [View]) -> Bool {
  every i in 0..steps.size {
    every view in views {
      if shows(view, steps[i].step) and (i == 0 or steps[i - 1].at <= view.at) {
        steps[i].at <= view.at
      }
    }
  }
}

// The steps stop short only if the next one was never viewed in its turn.
spec fn misses_nothing(steps: [Reached], views: [View]) -> Bool {
  next = Step.all.get(steps.size) else return true
  every view in views {
    if shows(view, next) { steps.last() is some(last) and view.at < last.at }
  }
}

// The rule leaves no choice, whatever order the views are in.
pub proof fn progress_is_decided(a: [Reached], of_a: [View], b: [Reached], of_b: [View]) {
  require is_progress(a, of_a) and is_progress(b, of_b)
  require every view: View { of_a.has(view) == of_b.has(view) }
  claim a == b

  prove a.get(0) == b.get(0)
  prove a.get(1) == b.get(1)
  prove a.get(2) == b.get(2)
  prove a.get(3) == b.get(3)
}

// The views may be in any order.
pub fn progress(views: [View]) -> List<Reached> {
  claim is_progress(result, views)

  var reached = List<Reached>()
  for step in Step.all {
    at = first_viewed(views, step, reached.last()?.at) else break
    reached.push(Reached { step, at })
  }

  reached
}

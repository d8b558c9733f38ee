// How far a visit got toward checkout.
import json { Json }
import ./views { View }

// The steps, in their proper order.
pub table Step | path: Str {
  cart         | "/cart"
  shipping     | "/checkout/shipping"
  payment      | "/checkout/payment"
  complete     | "/checkout/complete"
}

pub data Reached { step: Step, at: Moment }

pub Step is Json
pub Reached is Json

// A query, a fragment or a final slash doesn't make it another page.
fn step_of(page: Str) -> Step? {
  path = page.cut('#').0.cut('?').0.trim_suffix("/")
  Step.all.first_where(step => step.path == path)
}

spec fn shows(view: View, step: Step) -> Bool { step_of(view.page) == step }

spec fn counts(view: View, step: Step, since: Moment?) -> Bool {
  shows(view, step) and not (since is some(start) and view.at < start)
}

// The earliest time at which `step` was viewed, leaving out views before `since`.
fn first_viewed(views: [View], step: Step, since: Moment?) -> Moment? {
  claim if result is some(at) {
    any view in views { counts(view, step, since) and view.at == at }
  }

  claim every view in views {
    if counts(view, step, since) { result is some(at) and at <= view.at }
  }

  var first: Moment? = none
  for view in views {
    if since is some(start) and view.at < start { continue }
    if first is some(found) and found <= view.at { continue }
    if step_of(view.page) == step { first = view.at }
  }

  first
}

// The steps that count, each with the first time at which it did. The views may be in any order.
pub fn progress(views: [View]) -> List<Reached> {
  // No step is skipped, and none is dated before the one that it follows.
  claim result.size <= Step.all.size
  claim every i in 0..result.size { result[i].step == Step.all[i] }
  claim every i in 1..result.size { result[i - 1].at <= result[i].at }

  // Nobody is credited with a page that they didn't view at that time.
  claim every reached in result {
    any view in views { shows(view, reached.step) and view.at == reached.at }
  }

  // A step is dated by its first view in turn, so a repeat can't put the next step out of order.
  claim every i in 0..result.size {
    every view in views {
      if shows(view, result[i].step) and (i == 0 or result[i - 1].at <= view.at) {
        result[i].at <= view.at
      }
    }
  }

  // It stops short only if the next step was never viewed in its turn.
  claim if result.size < Step.all.size {
    every view in views {
      if shows(view, Step.all[result.size]) { result.last() is some(last) and view.at < last.at }
    }
  }

  var reached = List<Reached>()
  for step in Step.all {
    at = first_viewed(views, step, reached.last()?.at) else break
    reached.push(Reached { step, at })
  }

  reached
}

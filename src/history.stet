// Which views make up a visit. This is the rule that the lanes and the joiner are proved to keep,
// and none of it is built. It sees the whole input at once, and knows nothing of lanes or batches.
part proofs/history

import ./stretch { Stretch, as_sign_in }
import ./views { Name, View }
import ./visit { Visit, summary_is_decided }
import ./watermark { Period, Watermark }

// Every view that a run accepts, from its start to its end, in any order.
pub spec data History { views: [View], gap: Period }

// Whether the run could still turn out this way, having accepted these views and reached this
// watermark: the history has them all, and any others in it aren't late.
pub spec fn History.extends(self, accepted: [View], watermark: Watermark) -> Bool {
  @has_no_ties()
    and (every view in accepted { @views.has(view) })
    and every view in @views { accepted.has(view) or not watermark.has_passed(view.at) }
}

pub spec fn History.has_no_ties(self) -> Bool {
  every a in @views {
    every b in @views { a.id != b.id or a.at != b.at or a == b }
  }
}

// The view just before this one on its device.
pub spec fn History.previous(self, view: View) -> View? {
  opaque

  claim if result is some(found) { @views.has(found) and precedes(found, view) }
  claim every other in @views {
    if precedes(other, view) { result is some(found) and not found.is_before(other) }
  }

  var latest: View? = none
  for other in @views {
    if precedes(other, view) and not (latest is some(found) and other.is_before(found)) {
      latest = other
    }
  }

  latest
}

pub spec fn precedes(a: View, b: View) -> Bool { a.device == b.device and a.is_before(b) }

// The first view of a view's stretch, and the view that has signed that stretch in, if one has yet.
pub spec data Place { first: View, sign_in: View? }

// A view carries on its device's stretch, unless it follows a pause of more than the gap, or names
// somebody other than the person who's signed in.
pub spec fn History.place(self, view: View) -> Place {
  opaque

  decreases @views.count(other => other.is_before(view))

  fresh = Place { first: view, sign_in: if view.user is none { none } else { view } }
  previous = @previous(view) else return fresh
  if view.at > previous.at + @gap { return fresh }
  earlier = @place(previous)
  sign_in = earlier.sign_in else return Place { ..fresh, first: earlier.first }
  if view.user is none or view.user == sign_in.user { earlier } else { fresh }
}

pub spec fn History.is_same_stretch(self, a: View, b: View) -> Bool {
  @place(a).first == @place(b).first
}

pub spec fn History.is_signed_in(self, view: View, user: Name) -> Bool {
  @place(view).sign_in?.user == user
}

// Whether the user has a signed-in view, on any device, within the gap before this time.
pub spec fn History.is_active(self, user: Name, time: Moment) -> Bool {
  any view in @views {
    @is_signed_in(view, user) and view.at < time <= view.at + @gap
  }
}

pub spec fn History.stays_active(self, user: Name, from: Moment, to: Moment) -> Bool {
  every time: Moment { @is_active(user, time) or not from < time <= to }
}

// Whether both views name one user, who never pauses for more than the gap between them.
pub spec fn History.are_joined(self, a: View, b: View) -> Bool {
  a.user is some(user) and b.user == user and @stays_active(user, min(a.at, b.at), max(a.at, b.at))
}

// Two views share a visit if they share a stretch, or if their stretches have views that are
// joined.
pub spec fn History.is_same_visit(self, a: View, b: View) -> Bool {
  opaque
  @is_same_stretch(a, b) or any near_a in @views {
    any near_b in @views {
      @is_same_stretch(a, near_a) and @is_same_stretch(b, near_b) and @are_joined(near_a, near_b)
    }
  }
}

// Whether these are all the views of one visit, and no others.
pub spec fn History.is_visit(self, views: [View]) -> Bool {
  opaque
  every view in views {
    @views.has(view) and every other in @views { views.has(other) == @is_same_visit(view, other) }
  }
}

pub spec fn History.has_visit(self, visit: Visit) -> Bool {
  opaque
  any views: List<View> { @is_visit(views) and visit.sums_up(views) }
}

pub spec fn History.has_visits(self, visits: [Visit]) -> Bool {
  every visit in visits { @has_visit(visit) }
}

// A history leaves no choice. If two runs of it each put a view in a visit, the two visits list the
// same views and say the same of them.
pub proof fn visits_are_decided(history: History, a: Visit, b: Visit, id: Text) {
  require every x in history.views {
    every y in history.views { x.id != y.id or x == y }
  }

  require history.has_visit(a) and history.has_visit(b) and a.views.has(id) and b.views.has(id)
  claim a.is_like(b)

  prove every of_a: List<View> {
    every of_b: List<View> {
      if history.is_visit(of_a) and a.sums_up(of_a) and history.is_visit(of_b) and b.sums_up(of_b) {
        a.is_like(b)
      }
    }
  } by {
    prove (any view in of_a { view.id == id }) and any view in of_b { view.id == id }
    summary_is_decided(a, of_a, b, of_b)
  }
}

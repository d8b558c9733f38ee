// Which views make up a visit. This is the rule that the lanes and the joiner are proved to keep,
// and none of it is built. It sees the whole input at once, and knows nothing of lanes or batches.
part proofs/history

import ./stretch { Stretch, as_sign_in }
import ./views { Name, View }
import ./watermark { Period, Watermark }

// Every view that a run accepts, from its start to its end, in any order.
pub spec data History { views: [View], gap: Period }

// Whether the run could still turn out this way, having accepted these views and reached this
// watermark: the history has them all, and any others in it aren't late.
pub spec fn History.extends(self, accepted: [View], watermark: Watermark) -> Bool {
  @has_no_ties()
    and (every view in accepted { @views.has(view) })
    and every view in @views { accepted.has(view) or not watermark.has_passed(view.at) }
}

pub spec fn History.has_no_ties(self) -> Bool {
  every a in @views {
    every b in @views { a.id != b.id or a.at != b.at or a == b }
  }
}

// The view just before this one on its device.
pub spec fn History.previous(self, view: View) -> View? {
  opaque

  claim if result is some(found) { @views.has(found) and precedes(found, view) }
  claim every other in @views {
    if precedes(other, view) { result is some(found) and not found.is_before(other) }
  }

  var latest: View? = none
  for other in @views {
    if precedes(other, view) and not (latest is some(found) and other.is_before(found)) {
      latest = other
    }
  }

  latest
}

pub spec fn precedes(a: View, b: View) -> Bool { a.device == b.device and a.is_before(b) }

// The first view of a view's stretch, and the view that has signed that stretch in, if one has yet.
pub spec data Place { first: View, sign_in: View? }

// A view carries on its device's stretch, unless it follows a pause of more than the gap, or names
// somebody other than the person who's signed in.
pub spec fn History.place(self, view: View) -> Place {
  opaque

  decreases @views.count(other => other.is_before(view))

  fresh = Place { first: view, sign_in: if view.user is none { none } else { view } }
  previous = @previous(view) else return fresh
  if view.at > previous.at + @gap { return fresh }
  earlier = @place(previous)
  sign_in = earlier.sign_in else return Place { ..fresh, first: earlier.first }
  if view.user is none or view.user == sign_in.user { earlier } else { fresh }
}

pub spec fn History.is_same_stretch(self, a: View, b: View) -> Bool {
  @place(a).first == @place(b).first
}

// Whether these are a stretch's views, from its first as far as `stretch.last()`.
pub spec fn History.has_run(self, stretch: Stretch) -> Bool {
  opaque
  last = stretch.last()
  @place(last).sign_in == stretch.sign_in
    and (every view in stretch.views {
      @views.has(view) and (@place(view).sign_in is none or @place(view).sign_in == stretch.sign_in)
    })
    and every view in @views {
      stretch.views.has(view) == (@is_same_stretch(view, last) and not last.is_before(view))
    }
}

// Whether these are all of a stretch's views.
pub spec fn History.has_stretch(self, stretch: Stretch) -> Bool {
  opaque
  @has_run(stretch) and every view in @views {
    not @is_same_stretch(view, stretch.last()) or stretch.views.has(view)
  }
}

// Whether this view signed in a stretch that's still open at the watermark.
pub spec fn History.is_ongoing(self, sign_in: View, watermark: Watermark) -> Bool {
  any view in @views {
    @place(view).sign_in == sign_in and not watermark.has_passed(view.at + @gap)
  }
}

pub spec fn History.is_sign_in(self, view: View) -> Bool { @place(view).sign_in == view }

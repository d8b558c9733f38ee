// What the proofs say of a history while its visits are being built, and facts about any history.
part of history

// Whether these are a stretch's views, from its first as far as `stretch.last()`.
pub spec fn History.has_run(self, stretch: Stretch) -> Bool {
  opaque
  last = stretch.last()
  @place(last).sign_in == stretch.sign_in
    and (every view in stretch.views {
      @views.has(view) and (@place(view).sign_in is none or @place(view).sign_in == stretch.sign_in)
    })
    and every view in @views {
      stretch.views.has(view) == (@is_same_stretch(view, last) and not last.is_before(view))
    }
}

// Whether these are all of a stretch's views.
pub spec fn History.has_stretch(self, stretch: Stretch) -> Bool {
  opaque
  @has_run(stretch) and every view in @views {
    not @is_same_stretch(view, stretch.last()) or stretch.views.has(view)
  }
}

// Whether this view signed in a stretch that's still open at the watermark.
pub spec fn History.is_ongoing(self, sign_in: View, watermark: Watermark) -> Bool {
  any view in @views {
    @place(view).sign_in == sign_in and not watermark.has_passed(view.at + @gap)
  }
}

pub spec fn History.is_sign_in(self, view: View) -> Bool { @place(view).sign_in == view }

// Whether these are whole stretches of the user's, who has been active from `since` to each of
// them.
pub spec fn History.is_gathered(self, user: Name, since: Moment, views: [View]) -> Bool {
  opaque
  every view in views {
    @views.has(view)
      and (every other in @views { views.has(other) or not @is_same_stretch(view, other) })
      and (any named in views { named.user == user and @is_same_stretch(view, named) })
      and (@place(view).sign_in is none
        or (@is_signed_in(view, user) and @is_in_visit(user, since, view.at)))
  }
}

pub spec fn History.is_in_visit(self, user: Name, since: Moment, time: Moment) -> Bool {
  since <= time and @stays_active(user, since, time)
}

pub proof fn place_is_earlier(history: History, view: View) {
  require history.views.has(view)
  decreases history.views.count(other => other.is_before(view))

  spec place = history.place(view)
  claim history.views.has(place.first)
    and place.first.device == view.device
    and not view.is_before(place.first)
  claim view.user is none or place.sign_in?.user == view.user
  claim if place.sign_in is some(sign_in) {
    history.views.has(sign_in)
      and sign_in.user is not none
      and sign_in.at <= view.at
      and history.place(sign_in) == place
  }

  if history.previous(view) is some(previous) { place_is_earlier(history, previous) }
}

// Once a stretch has been broken, no later view is in it.
pub proof fn stays_broken(history: History, last: View, view: View) {
  require history.has_no_ties()
    and history.views.has(last)
    and history.views.has(view)
    and precedes(last, view)
  require every next in history.views {
    history.previous(next) != last or history.place(next).first == next
  }

  decreases history.views.count(other => other.is_before(view))
  claim last.is_before(history.place(view).first)

  if history.previous(view) is some(previous) and previous != last {
    stays_broken(history, last, previous)
  }
}

pub proof fn begins_a_run(history: History, view: View, stretch: Stretch) {
  require history.has_no_ties() and history.views.has(view) and history.place(view).first == view
  require stretch.views == [view]
  claim history.has_run(stretch)

  prove every other in history.views { not other.is_before(history.place(other).first) } by {
    place_is_earlier(history, other)
  }
}

pub proof fn lengthens_a_run(history: History, before: Stretch, view: View, after: Stretch) {
  require history.has_no_ties() and history.views.has(view) and history.has_run(before)
  require view == before.last() or history.previous(view) == before.last()
  require before.continues_with(view, history.gap)
  require after.views == before.views + [view]
    and after.sign_in == (before.sign_in else as_sign_in(view))
  claim history.has_run(after)

  prove every other in history.views { history.place(other).first.device == other.device } by {
    place_is_earlier(history, other)
  }
}

pub proof fn ends_a_run(history: History, stretch: Stretch) {
  require history.has_no_ties() and history.has_run(stretch)
  require every next in history.views {
    history.previous(next) != stretch.last() or not stretch.continues_with(next, history.gap)
  }

  claim history.has_stretch(stretch)

  spec last = stretch.last()
  place_is_earlier(history, last)
  prove every next in history.views {
    history.previous(next) != last or history.place(next).first == next
  }

  prove every view in history.views {
    if last.is_before(view) { not history.is_same_stretch(view, last) }
  } by {
    place_is_earlier(history, view)
    if precedes(last, view) { stays_broken(history, last, view) }
  }
}

// A stretch keeps its user active from its sign-in until the gap after any of its views.
pub proof fn active_from_sign_in(history: History, view: View, sign_in: View, user: Name) {
  require history.views.has(view)
    and history.place(view).sign_in == sign_in
    and sign_in.user == user
  decreases history.views.count(other => other.is_before(view))
  claim history.stays_active(user, sign_in.at, view.at + history.gap)

  if view != sign_in and history.previous(view) is some(previous) {
    active_from_sign_in(history, previous, sign_in, user)
  }
}

pub proof fn anonymous_is_a_visit(history: History, stretch: Stretch) {
  require history.has_stretch(stretch) and stretch.user is none
  claim history.is_visit(stretch.views)
}

pub proof fn gathers(
  history: History,
  user: Name,
  since: Moment,
  views: [View],
  stretch: Stretch,
  sign_in: View,
) {
  require history.is_gathered(user, since, views) and history.has_stretch(stretch)
  require stretch.sign_in == sign_in
    and sign_in.user == user
    and history.is_in_visit(user, since, sign_in.at)
  claim history.is_gathered(user, since, views + stretch.views)
  claim every view in history.views {
    stretch.views.has(view) or history.place(view).sign_in != sign_in
  }

  prove history.has_run(stretch)
  prove every view in history.views {
    stretch.views.has(view) or history.place(view).sign_in != sign_in
  } by {
    place_is_earlier(history, view)
  }

  prove every view in stretch.views {
    if history.place(view).sign_in is not none {
      history.is_signed_in(view, user) and history.is_in_visit(user, since, view.at)
    }
  } by {
    place_is_earlier(history, view)
    active_from_sign_in(history, view, sign_in, user)
  }

  prove history.is_gathered(user, since, stretch.views)
}

// Gathered stretches are a whole visit if the user's other views are well before or well after
// them.
pub proof fn completes(
  history: History,
  user: Name,
  since: Moment,
  views: [View],
  watermark: Watermark,
) {
  require history.is_gathered(user, since, views)
  require every view in views { watermark.has_passed(view.at + history.gap) }
  require every view in history.views {
    if history.is_signed_in(view, user) {
      views.has(view) or view.at + history.gap < since or not watermark.has_passed(view.at)
    }
  }

  claim history.is_visit(views)

  prove every a in views {
    every b in history.views {
      if history.are_joined(a, b) { views.has(b) }
    }
  } by {
    prove if a.user is not none and watermark is :at(mark) {
      a.at < mark and not history.is_active(user, mark)
    }
  }

  // Any two of them that name the user are joined.
  prove every a in views {
    every b in views {
      if a.user == user and b.user == user { history.are_joined(a, b) }
    }
  }

  // So they're all in one visit.
  prove every a in views {
    every b in views { history.is_same_visit(a, b) }
  }

  // And that visit has no other view.
  prove every a in views {
    every b in history.views {
      if history.is_same_visit(a, b) { views.has(b) }
    }
  }
}

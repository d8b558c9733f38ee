// Facts about any history.
part of history

pub proof fn place_is_earlier(history: History, view: View) {
  require history.views.has(view)
  decreases history.views.count(other => other.is_before(view))

  spec place = history.place(view)
  claim history.views.has(place.first)
    and place.first.device == view.device
    and not view.is_before(place.first)
  claim view.user is none or place.sign_in?.user == view.user
  claim if place.sign_in is some(sign_in) {
    history.views.has(sign_in)
      and sign_in.user is not none
      and sign_in.at <= view.at
      and history.place(sign_in) == place
  }

  if history.previous(view) is some(previous) { place_is_earlier(history, previous) }
}

// Once a stretch has been broken, no later view is in it.
pub proof fn stays_broken(history: History, last: View, view: View) {
  require history.has_no_ties()
    and history.views.has(last)
    and history.views.has(view)
    and precedes(last, view)
  require every next in history.views {
    history.previous(next) != last or history.place(next).first == next
  }

  decreases history.views.count(other => other.is_before(view))
  claim last.is_before(history.place(view).first)

  if history.previous(view) is some(previous) and previous != last {
    stays_broken(history, last, previous)
  }
}

pub proof fn begins_a_run(history: History, view: View, stretch: Stretch) {
  require history.has_no_ties() and history.views.has(view) and history.place(view).first == view
  require stretch.views == [view]
  claim history.has_run(stretch)

  prove every other in history.views { not other.is_before(history.place(other).first) } by {
    place_is_earlier(history, other)
  }

  if history.previous(view) is some(previous) { place_is_earlier(history, previous) }
}

pub proof fn lengthens_a_run(history: History, before: Stretch, view: View, after: Stretch) {
  require history.has_no_ties() and history.views.has(view) and history.has_run(before)
  require view == before.last() or history.previous(view) == before.last()
  require before.continues_with(view, history.gap)
  require after.views == before.views + [view]
    and after.sign_in == (before.sign_in else as_sign_in(view))
  claim history.has_run(after)

  place_is_earlier(history, view)
  prove history.is_same_stretch(view, before.last())
    and history.place(view).sign_in == after.sign_in
  prove every other in history.views { history.place(other).first.device == other.device } by {
    place_is_earlier(history, other)
  }
}

pub proof fn ends_a_run(history: History, stretch: Stretch) {
  require history.has_no_ties() and history.has_run(stretch)
  require every next in history.views {
    history.previous(next) != stretch.last() or not stretch.continues_with(next, history.gap)
  }

  claim history.has_stretch(stretch)

  spec last = stretch.last()
  place_is_earlier(history, last)
  prove every next in history.views {
    history.previous(next) != last or history.place(next).first == next
  }

  prove every view in history.views {
    if last.is_before(view) { not history.is_same_stretch(view, last) }
  } by {
    place_is_earlier(history, view)
    if precedes(last, view) { stays_broken(history, last, view) }
  }
}

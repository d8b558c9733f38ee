// Why a lane's stretches are those of the history.
part of lane

// Whether the history has these views, and no others before them on their devices.
spec fn begins_with(history: History, placed: [View], gap: Period) -> Bool {
  history.gap == gap and history.has_no_ties() and every view in placed {
    history.views.has(view)
      and every other in history.views { placed.has(other) or not precedes(other, view) }
  }
}

spec fn are_runs(open: Map<Text, Stretch>, placed: [View], gap: Period) -> Bool {
  opaque
  every history: History {
    if begins_with(history, placed, gap) {
      every _, stretch in open { history.has_run(stretch) }
    }
  }
}

// Whether the report is right about the views that have been placed since the `earlier` watermark.
spec fn is_up_to_date(report: Report, placed: [View], gap: Period, earlier: Watermark) -> Bool {
  opaque
  every history: History {
    if begins_with(history, placed, gap) {
      report.has_stretches_of(history) and every view in placed {
        if history.is_sign_in(view) { earlier.has_passed(view.at) or report.announces(view) }
      }
    }
  }
}

// Whether the view is the earliest that hasn't been grouped, and its turn has come.
spec fn Lane.is_next(self, view: View) -> Bool {
  @watermark.has_passed(view.at)
    and (every later in @waiting.items() { not later.is_before(view) })
    and every earlier in @placed {
      not view.is_before(earlier) and (@open.has(earlier.device) or earlier.at + @gap < view.at)
    }
}

// What `group` does to the open stretches.
spec fn is_grouped(
  before: Map<Text, Stretch>,
  view: View,
  gap: Period,
  after: Map<Text, Stretch>,
) -> Bool {
  (after.get(view.device) is some(stretch)
      and takes_in(before.get(view.device), view, gap, stretch))
    and every other: Text {
      other == view.device or after.get(other) == before.get(other)
    }
}

spec fn takes_in(open: Stretch?, view: View, gap: Period, after: Stretch) -> Bool {
  after.last() == view
    and if open is some(before) and before.continues_with(view, gap) {
      after.views == before.views + [view]
        and after.sign_in == (before.sign_in else as_sign_in(view))
    } else {
      after.views == [view]
    }
}

// What `group` adds to the report, if the device had the stretch `open`.
spec fn is_reported(
  open: Stretch?,
  view: View,
  gap: Period,
  before: Report,
  after: Report,
) -> Bool {
  continues = open is some(stretch) and stretch.continues_with(view, gap)
  signs_in = view.user is not none and not (continues and open?.user is not none)
  (every stretch in after.closed {
    before.closed.has(stretch) or (open == stretch and not continues)
  })
    and (every sign_in in after.sign_ins { before.sign_ins.has(sign_in) or sign_in.view == view })
    and (every sign_in in before.sign_ins { after.sign_ins.has(sign_in) })
    and (after.announces(view) or not signs_in)
}

proof fn places_rightly(
  lane: Lane,
  view: View,
  open: Map<Text, Stretch>,
  before: Report,
  after: Report,
) {
  require lane.is_next(view) and is_grouped(lane.open, view, lane.gap, open)
  require is_reported(lane.open.get(view.device), view, lane.gap, before, after)

  spec placed = lane.placed + [view]
  claim are_runs(open, placed, lane.gap)
  claim every earlier: Watermark {
    if is_up_to_date(before, lane.placed, lane.gap, earlier) {
      is_up_to_date(after, placed, lane.gap, earlier)
    }
  }

  prove every history: History {
    if begins_with(history, placed, lane.gap) {
      begins_with(history, lane.placed, lane.gap)
        and history.has_run(open[view.device])
        and (after.has_stretches_of(history) or not before.has_stretches_of(history))
        and (after.announces(view) or lane.placed.has(view) or not history.is_sign_in(view))
    }
  } by {
    follows_history(history, lane, view, open[view.device])
  }
}

// `after` is the device's stretch once the lane has placed the view.
proof fn follows_history(history: History, lane: Lane, view: View, after: Stretch) {
  spec open = lane.open.get(view.device)

  require lane.is_next(view) and takes_in(open, view, lane.gap, after)
  require begins_with(history, lane.placed + [view], lane.gap)

  claim begins_with(history, lane.placed, lane.gap) and history.has_run(after)
  claim if open is some(before) {
    if before.continues_with(view, lane.gap) {
      lane.placed.has(view) or before.user is none or not history.is_sign_in(view)
    } else {
      history.has_stretch(before)
    }
  }

  claim view.user is not none or not history.is_sign_in(view)

  prove begins_with(history, lane.placed, lane.gap)
  place_is_earlier(history, view)
  if open is some(before) {
    prove history.has_run(before)
    prove view == before.last() or history.previous(view) == before.last()
    if before.continues_with(view, lane.gap) {
      lengthens_a_run(history, before, view, after)
    } else {
      prove every next in history.views { history.previous(next) != before.last() or next == view }
      ends_a_run(history, before)
      prove history.place(view).first == view
      begins_a_run(history, view, after)
    }
  } else {
    prove history.place(view).first == view
    begins_a_run(history, view, after)
  }
}

proof fn times_out_rightly(history: History, lane: Lane, device: Text) {
  require lane.has_none_due() and lane.has_all(history)
  claim begins_with(history, lane.placed, lane.gap)
  claim if lane.open.get(device) is some(stretch)
      and lane.watermark.has_passed(stretch.end() + lane.gap) {
    history.has_stretch(stretch)
  }

  prove begins_with(history, lane.placed, lane.gap)

  if lane.open.get(device) is some(stretch)
      and lane.watermark.has_passed(stretch.end() + lane.gap) {
    ends_a_run(history, stretch)
  }
}

proof fn open_is_ongoing(history: History, lane: Lane, view: View) {
  require lane.is_settled() and lane.has_all(history) and lane.opened(view) > 0
  claim history.is_ongoing(view, lane.watermark)

  prove begins_with(history, lane.placed, lane.gap)

  if lane.open.values().first_where(each => each.sign_in == view) is some(stretch) {
    prove history.has_run(stretch)
  }
}

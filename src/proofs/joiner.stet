// Why the joiner's visits are those of the history.
part of joiner

pub proof fn holds_nothing_at_the_end(joiner: Joiner) {
  require joiner.is_settled() and joiner.watermark is :end
  require every view: View { joiner.awaited(view) == 0 }
  claim every id: Text { joiner.held(id) == 0 }
}

// Whether it has taken every sign-in that the watermark has passed.
spec fn Joiner.has_heard_all(self, history: History, watermark: Watermark) -> Bool {
  every view in history.views {
    if history.is_sign_in(view) and watermark.has_passed(view.at) { @announced.has(view) }
  }
}

spec fn Joiner.fits(self, history: History) -> Bool {
  history.gap == @gap
    and (every stretch in @closed.items() { history.has_stretch(stretch) })
    and are_gathering(@open, @holding, history)
    and accounts_for_all(@open, @announced, @holding, @watermark, history)
}

// Whether each open visit's stretches, and the sign-ins that hold it open, belong together.
spec fn are_gathering(open: Map<Text, OpenVisit>, holding: [View], history: History) -> Bool {
  opaque
  (every user: Name {
    if open.get(user) is some(visit) { history.is_gathered(user, visit.since, visit.views) }
  })
    and every sign_in in holding {
      if sign_in.user is some(user) and open.get(user) is some(visit) {
        history.is_in_visit(user, visit.since, sign_in.at)
      }
    }
}

// Whether each view of a stretch that has been released is in its user's open visit, or was over
// more than the gap before that began or could begin.
spec fn accounts_for_all(
  open: Map<Text, OpenVisit>,
  announced: [View],
  holding: [View],
  watermark: Watermark,
  history: History,
) -> Bool {
  opaque
  every view in history.views {
    if history.place(view).sign_in is some(sign_in)
        and sign_in.user is some(user)
        and announced.has(sign_in)
        and not holding.has(sign_in) {
      match open.get(user) {
        some(visit) => visit.views.has(view) or view.at + history.gap < visit.since
        none => watermark.has_passed(view.at + history.gap)
      }
    }
  }
}

// Whether it may release the stretches that the watermark has passed.
spec fn Joiner.is_ready(self, history: History, watermark: Watermark, finished: [Visit]) -> Bool {
  @fits(history) and @has_heard_all(history, watermark) and history.has_visits(finished)
}

// Whether these sign-ins are all that it lacks to get to the watermark.
spec fn Joiner.can_join(self, sign_ins: [SignIn], history: History, watermark: Watermark) -> Bool {
  @fits(history)
    and (every view in history.views {
      if history.is_sign_in(view) and watermark.has_passed(view.at) {
        @announced.has(view) or any sign_in in sign_ins { sign_in.view == view }
      }
    })
    and every view: View {
      @awaited(view) + sign_ins.count(sign_in => sign_in.view == view) <= 0
        or history.is_ongoing(view, watermark)
    }
}

// A user whose visit is open has been active ever since it began.
proof fn is_still_active(history: History, joiner: Joiner, user: Name, now: Moment) {
  require joiner.fits(history) and joiner.awaits_rightly(history, joiner.watermark)
  require joiner.is_settled() and joiner.watermark == :at(now) and joiner.open.has(user)
  claim history.is_in_visit(user, joiner.open[user].since, now)

  if joiner.holding.first_where(view => view.user == user) is some(holder) {
    if joiner.closed.items().first_where(each => each.sign_in == holder) is some(stretch) {
      prove history.has_stretch(stretch) and history.has_run(stretch)
      active_from_sign_in(history, stretch.last(), holder, user)
    } else {
      prove every view in history.views {
        if history.place(view).sign_in == holder {
          history.stays_active(user, holder.at, view.at + history.gap)
        }
      } by {
        active_from_sign_in(history, view, holder, user)
      }
    }
  }
}

proof fn holds_rightly(history: History, before: Joiner, sign_in: SignIn, after: Joiner) {
  spec user = sign_in.user

  require before.fits(history) and before.awaits_rightly(history, before.watermark)
  require before.is_settled() and before.watermark == :at(sign_in.at)
  require identical(after, Joiner {
    ..before,
    open: after.open,
    announced: after.announced,
    holding: after.holding,
  })

  require after.holding == before.holding + [sign_in.view]
    and after.announced == before.announced + [sign_in.view]
  require every other: Text {
    other == user or identical(after.open.get(other), before.open.get(other))
  }

  require after.open.get(user) is some(visit) and match before.open.get(user) {
    some(was) => visit.views == was.views and visit.since == was.since
    none => visit.views.is_empty() and visit.since == sign_in.at
  }

  claim after.fits(history)

  if before.open.has(user) { is_still_active(history, before, user, sign_in.at) }
}

proof fn releases_rightly(
  history: History,
  before: Joiner,
  stretch: Stretch,
  user: Name,
  after: Joiner,
) {
  require before.agrees_with(history) and history.has_stretch(stretch)
  require stretch.user == user
    and before.open.has(user)
    and before.watermark.has_passed(stretch.end() + before.gap)
  require stretch.sign_in is some(view) and before.holding.has(view)

  spec since = before.open[user].since
  spec views = before.open[user].views + stretch.views

  require identical(after, Joiner { ..before, open: after.open, holding: after.holding })
  require after.holding == without_one(before.holding, stretch.sign_in)
  require every other: Text {
    other == user or identical(after.open.get(other), before.open.get(other))
  }

  require if after.open.get(user) is some(visit) { visit.views == views and visit.since == since }

  claim after.fits(history)
  claim after.open.has(user) or history.is_visit(views)

  if stretch.sign_in is some(sign_in) {
    gathers(history, user, since, before.open[user].views, stretch, sign_in)
    prove every view in before.holding { after.holding.has(view) or view == sign_in }
    prove every view in views { before.watermark.has_passed(view.at + history.gap) }
    prove accounts_for_all(after.open, after.announced, after.holding, after.watermark, history)
    if not after.open.has(user) {
      prove every view in after.holding { view.user != user }
      prove every view in history.views {
        if history.is_signed_in(view, user) {
          views.has(view)
            or view.at + history.gap < since
            or not before.watermark.has_passed(view.at)
        }
      } by {
        place_is_earlier(history, view)
      }

      completes(history, user, since, views, before.watermark)
    }
  }
}

// A lane groups the views of its own devices into stretches.
//
// A view waits until the watermark has passed it, and so is grouped in order of event time. That's
// how a delayed view bridges a gap: it takes its place before the pause is judged to be a break.
part proofs/lane

import ./history { History, begins_a_run, ends_a_run, lengthens_a_run, place_is_earlier, precedes }
import ./stretch { Stretch, as_sign_in, copies_in, signed_in_by }
import ./views { Name, View, copies }
import ./watermark { Period, Watermark }

// The first view of a stretch that names its user.
pub type SignIn {
  pub readonly user: Name,
  pub readonly at: Moment,
  pub readonly view: ProofOnly<View>,
}
  claim @view.user == @user and @view.at == @at

pub fn SignIn.of(view: View) -> SignIn {
  user = view.user else panic("a sign-in names its user")
  SignIn { user, at: view.at, view: proof_only(view) }
}

// What has happened in a lane since its last report, in no particular order. A stretch that has a
// user is announced by one sign-in, in the report that closes it or an earlier one.
pub data Report { sign_ins: List<SignIn> = [], closed: List<Stretch> = [] }

// How many times the report announces this sign-in, less the times that it closes its stretch.
pub spec fn Report.opened(self, view: View) -> Int {
  @sign_ins.count(sign_in => sign_in.view == view) - signed_in_by(@closed, view)
}

// Whether its sign-ins are from the time between the two watermarks.
pub spec fn Report.is_between(self, earlier: Watermark, later: Watermark) -> Bool {
  every sign_in in @sign_ins {
    later.has_passed(sign_in.at) and not earlier.has_passed(sign_in.at)
  }
}

pub spec fn Report.announces(self, view: View) -> Bool {
  any sign_in in @sign_ins { sign_in.view == view }
}

pub spec fn Report.has_stretches_of(self, history: History) -> Bool {
  every stretch in @closed { history.has_stretch(stretch) }
}

// When a device's stretch closes, unless the device has been active since.
data Timeout { device: Name, at: Moment }

// `watermark` is the latest that it was given, and `placed` is every view that it has grouped.
pub type Lane {
  pub readonly gap: Period,
  waiting: Heap<View> = Heap(),
  open: Map<Text, Stretch> = Map(),    // by device
  timeouts: Deque<Timeout> = Deque(),  // earliest first
  pub readonly watermark: ProofOnly<Watermark> = proof_only(:start),
  placed: ProofOnly<List<View>> = proof_only([]),
}
  // Views are grouped in order of event time, and only once nothing can come before them.
  claim is_heap(@waiting.items(), View.is_before)
  claim every view in @placed { @watermark.has_passed(view.at) }
  claim every view in @placed {
    every later in @waiting.items() { not later.is_before(view) }
  }
  claim every device, stretch in @open {
    stretch.last().device == device and @placed.has(stretch.last())
  }
  claim every view in @placed {
    match @open.get(view.device) {
      some(stretch) => not stretch.last().is_before(view)
      none => @watermark.has_passed(view.at + @gap)
        and every later in @waiting.items() { view.at + @gap < later.at }
    }
  }
  claim are_runs(@open, @placed, @gap)
  claim are_timeouts(@timeouts.items(), @placed, @gap)

spec fn are_timeouts(timeouts: [Timeout], placed: [View], gap: Period) -> Bool {
  (every timeout in timeouts {
    any view in placed { timeout.at == view.at + gap }
  })
    and every j in 0..timeouts.size {
      every i in 0..j { timeouts[i].at <= timeouts[j].at }
    }
}

pub fn Lane.new(gap: Period) -> Lane { Lane { gap } }

pub spec fn Lane.held(self, id: Text) -> Int {
  copies(@waiting.items(), id) + copies_in(@open.values(), id)
}

pub fn Lane.held_views(self) -> List<View> {
  claim every id: Text { copies(result, id) == @held(id) }

  var views = copy @waiting.unordered()
  for _, stretch in @open { views.extend(stretch.views) }
  views
}

// How many open stretches this view signed in.
pub spec fn Lane.opened(self, view: View) -> Int { signed_in_by(@open.values(), view) }

// Whether it holds only what a view that's still to come could change.
pub spec fn Lane.is_settled(self) -> Bool {
  @has_timeouts()
    and @has_none_due()
    and every _, stretch in @open { not @watermark.has_passed(stretch.end() + @gap) }
}

spec fn Lane.has_none_due(self) -> Bool {
  every view in @waiting.items() { not @watermark.has_passed(view.at) }
}

// Whether the lane was ever given this view.
pub spec fn Lane.has(self, view: View) -> Bool { @placed.has(view) or @waiting.items().has(view) }

// Whether the lane has had every view that the history has on its devices, up to the watermark.
pub spec fn Lane.has_all(self, history: History) -> Bool {
  history.gap == @gap and history.has_no_ties() and every view in @placed {
    history.views.has(view) and every other in history.views {
      if other.device == view.device and @watermark.has_passed(other.at) { @has(other) }
    }
  }
}

// Whether the report is right about the history, from the `earlier` watermark to the lane's.
pub spec fn Lane.has_reported(self, report: Report, history: History, earlier: Watermark) -> Bool {
  report.has_stretches_of(history)
    and (every view: View {
      if @has(view) and history.is_sign_in(view) and @watermark.has_passed(view.at) {
        earlier.has_passed(view.at) or report.announces(view)
      }
    })
    and every view: View { @opened(view) == 0 or history.is_ongoing(view, @watermark) }
}

spec fn Lane.has_timeouts(self) -> Bool {
  every device, stretch in @open {
    any timeout in @timeouts.items() {
      timeout.device == device and timeout.at == stretch.end() + @gap
    }
  }
}

// Takes in views that no earlier watermark had passed, and reports what this one settles.
pub fn Lane.advance(edit self, take arrived: List<View>, watermark: Watermark) -> Report {
  proved require @is_settled() and watermark.follows(@watermark)
  proved require every view in arrived { not @watermark.has_passed(view.at) }
  claim @is_settled() and @watermark == watermark and @gap == old @gap

  // No view is lost or doubled.
  claim every id: Text {
    @held(id) + copies_in(result.closed, id) == (old self).held(id) + copies(old arrived, id)
  }

  // Each sign-in is announced once, when the watermark passes it.
  claim every view: View {
    @opened(view) == (old self).opened(view) + result.opened(view)
  }

  claim result.is_between(old @watermark, watermark)

  // The stretches are those of the history, however the run goes on.
  claim every view: View {
    @has(view) == ((old self).has(view) or (old arrived).has(view))
  }

  claim every history: History {
    if @has_all(history) { @has_reported(result, history, old @watermark) }
  }

  for at, view in take arrived {
    invariant every id: Text {
      @held(id) == (old self).held(id) + copies((old arrived)[..at], id)
    }

    invariant every each: View {
      @has(each) == ((old self).has(each) or (old arrived)[..at].has(each))
    }

    @waiting.push(view, View.is_before)
  }

  @watermark = proof_only(watermark)
  var report = Report {}
  while watermark.pop_passed(edit @waiting, View.is_before, each => each.at) is some(view) {
    invariant every id: Text {
      @held(id) + copies_in(report.closed, id) == (old self).held(id) + copies(old arrived, id)
    }

    invariant every each: View {
      @has(each) == ((old self).has(each) or (old arrived).has(each))
    }

    invariant is_up_to_date(report, @placed, @gap, old @watermark)

    @place(view, edit report)
  }

  prove every history: History {
    if @has_all(history) { begins_with(history, @placed, @gap) }
  }

  @close_idle(watermark, edit report)
  prove every history: History {
    if @has_all(history) {
      every view: View { @opened(view) == 0 or history.is_ongoing(view, watermark) }
    }
  } by {
    prove every view: View { @opened(view) == 0 or history.is_ongoing(view, watermark) } by {
      if @opened(view) > 0 { open_is_ongoing(history, self, view) }
    }
  }

  report
}

fn Lane.place(edit self, take view: View, edit report: Report) {
  proved require @has_timeouts() and @is_next(view)
  claim @has_timeouts() and @placed == old @placed + [old view]
  claim every id: Text {
    @held(id) + copies_in(report.closed, id)
      == (old self).held(id) + copies_in((old report).closed, id) + copies([old view], id)
  }

  claim every each: View {
    @opened(each) - report.opened(each) == (old self).opened(each) - (old report).opened(each)
  }

  claim every sign_in in report.sign_ins {
    (old report).sign_ins.has(sign_in) or sign_in.view == old view
  }

  claim every earlier: Watermark {
    if is_up_to_date(old report, old @placed, @gap, earlier) {
      is_up_to_date(report, @placed, @gap, earlier)
    }
  }

  @placed = proof_only(@placed + [view])
  @timeouts.push_back(Timeout { device: view.device, at: view.at + @gap })
  group(edit @open, view, @gap, edit report)
  proof places_rightly(old self, old view, @open, old report, report)
}

// Adds the view to its device's stretch, or begins another with it.
fn group(edit open: Map<Text, Stretch>, take view: View, gap: Period, edit report: Report) {
  proved require if open.get(view.device) is some(stretch) { stretch.end() <= view.at }
  claim is_grouped(old open, old view, gap, open)
  claim is_reported((old open).get((old view).device), old view, gap, old report, report)
  claim every id: Text {
    copies_in(open.values(), id) + copies_in(report.closed, id)
      == copies_in((old open).values(), id)
        + copies_in((old report).closed, id)
        + copies([old view], id)
  }

  claim every each: View {
    signed_in_by(open.values(), each) - report.opened(each)
      == signed_in_by((old open).values(), each) - (old report).opened(each)
  }

  if open.get(view.device) is some(stretch) and not stretch.continues_with(view, gap) {
    close(edit open, view.device, edit report)
  }

  if view.user is not none and open.get(view.device)?.user is none {
    report.sign_ins.push(SignIn.of(view))
  }

  if edit open.get(view.device) is some(stretch) {
    stretch.add(view)
  } else {
    open.put(view.device, Stretch.new(view))
  }
}

fn Lane.close_idle(edit self, watermark: Watermark, edit report: Report) {
  proved require @has_timeouts() and @has_none_due() and watermark == @watermark
  claim every history: History {
    if @has_all(history) and (old report).has_stretches_of(history) {
      report.has_stretches_of(history)
    }
  }

  claim @has_timeouts()
    and every _, stretch in @open { not watermark.has_passed(stretch.end() + @gap) }
  claim every id: Text {
    @held(id) + copies_in(report.closed, id)
      == (old self).held(id) + copies_in((old report).closed, id)
  }

  claim every view: View {
    @opened(view) - report.opened(view) == (old self).opened(view) - (old report).opened(view)
  }

  while @timeouts.first() is some(next) and watermark.has_passed(next.at) {
    timeout = @timeouts.pop_front() else panic("there is a first timeout")
    if @open.get(timeout.device) is some(stretch) and watermark.has_passed(stretch.end() + @gap) {
      prove every history: History {
        if @has_all(history) { history.has_stretch(stretch) }
      } by {
        times_out_rightly(history, self, timeout.device)
      }

      close(edit @open, timeout.device, edit report)
    }
  }
}

fn close(edit open: Map<Text, Stretch>, device: Str, edit report: Report) {
  report.closed.push(open.swap_remove(device) else panic("the device has an open stretch"))
}

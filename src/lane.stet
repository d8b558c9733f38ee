// A lane groups the views of its own devices into stretches.
//
// A view waits until the watermark has passed it, and so is grouped in order of event time. That's
// how a delayed view bridges a gap: it takes its place before the pause is judged to be a break.
import ./stretch { Stretch, copies_in, signed_in_by }
import ./views { Name, View, copies }
import ./watermark { Period, Watermark }

// The first view of a stretch that names its user.
pub type SignIn {
  pub readonly user: Name,
  pub readonly at: Moment,
  pub readonly view: ProofOnly<View>,
}
  claim @view.user == @user and @view.at == @at

pub fn SignIn.of(view: View) -> SignIn {
  user = view.user else panic("a sign-in names its user")
  SignIn { user, at: view.at, view: proof_only(view) }
}

// What has happened in a lane since its last report, in no particular order. A stretch that has a
// user is announced by one sign-in, in the report that closes it or an earlier one.
pub data Report { sign_ins: List<SignIn> = [], closed: List<Stretch> = [] }

// How many times the report announces this sign-in, less the times that it closes its stretch.
pub spec fn Report.opened(self, view: View) -> Int {
  @sign_ins.count(sign_in => sign_in.view == view) - signed_in_by(@closed, view)
}

// Whether its sign-ins are from the time between the two watermarks.
pub spec fn Report.is_between(self, earlier: Watermark, later: Watermark) -> Bool {
  every sign_in in @sign_ins {
    later.has_passed(sign_in.at) and not earlier.has_passed(sign_in.at)
  }
}

// When a device's stretch closes, unless the device has been active since.
data Timeout { device: Name, at: Moment }

// `watermark` is the latest that it was given, and `placed` is every view that it has grouped.
pub type Lane {
  pub readonly gap: Period,
  waiting: Heap<View> = Heap(),
  open: Map<Text, Stretch> = Map(),    // by device
  timeouts: Deque<Timeout> = Deque(),  // earliest first
  pub readonly watermark: ProofOnly<Watermark> = proof_only(:start),
  placed: ProofOnly<List<View>> = proof_only([]),
}
  // Views are grouped in order of event time, and only once nothing can come before them.
  claim is_heap(@waiting.items(), View.is_before)
  claim every view in @placed { @watermark.has_passed(view.at) }
  claim every view in @placed {
    every later in @waiting.items() { not later.is_before(view) }
  }
  claim every device, stretch in @open {
    stretch.last().device == device and @placed.has(stretch.last())
  }
  claim are_timeouts(@timeouts.items(), @placed, @gap)

spec fn are_timeouts(timeouts: [Timeout], placed: [View], gap: Period) -> Bool {
  (every timeout in timeouts {
    any view in placed { timeout.at == view.at + gap }
  })
    and every j in 0..timeouts.size {
      every i in 0..j { timeouts[i].at <= timeouts[j].at }
    }
}

pub fn Lane.new(gap: Period) -> Lane { Lane { gap } }

pub spec fn Lane.held(self, id: Text) -> Int {
  copies(@waiting.items(), id) + copies_in(@open.values(), id)
}

// How many open stretches this view signed in.
pub spec fn Lane.opened(self, view: View) -> Int { signed_in_by(@open.values(), view) }

// Whether it holds only what a view that's still to come could change.
pub spec fn Lane.is_settled(self) -> Bool {
  @has_timeouts()
    and (every view in @waiting.items() { not @watermark.has_passed(view.at) })
    and every _, stretch in @open { not @watermark.has_passed(stretch.end() + @gap) }
}

spec fn Lane.has_timeouts(self) -> Bool {
  every device, stretch in @open {
    any timeout in @timeouts.items() {
      timeout.device == device and timeout.at == stretch.end() + @gap
    }
  }
}

// Takes in views that no earlier watermark had passed, and reports what this one settles.
pub fn Lane.advance(edit self, take arrived: List<View>, watermark: Watermark) -> Report {
  proved require @is_settled() and watermark.follows(@watermark)
  proved require every view in arrived { not @watermark.has_passed(view.at) }
  claim @is_settled() and @watermark == watermark and @gap == old @gap

  // No view is lost or doubled.
  claim every id: Text {
    @held(id) + copies_in(result.closed, id) == (old self).held(id) + copies(old arrived, id)
  }

  // Each sign-in is announced once, when the watermark passes it.
  claim every view: View {
    @opened(view) == (old self).opened(view) + result.opened(view)
  }

  claim result.is_between(old @watermark, watermark)

  for at, view in take arrived {
    invariant every id: Text {
      @held(id) == (old self).held(id) + copies((old arrived)[..at], id)
    }

    @waiting.push(view, View.is_before)
  }

  @watermark = proof_only(watermark)
  var report = Report {}
  while watermark.pop_passed(edit @waiting, View.is_before, each => each.at) is some(view) {
    invariant every id: Text {
      @held(id) + copies_in(report.closed, id) == (old self).held(id) + copies(old arrived, id)
    }

    @place(view, edit report)
  }

  @close_idle(watermark, edit report)
  report
}

fn Lane.place(edit self, take view: View, edit report: Report) {
  proved require @has_timeouts() and @watermark.has_passed(view.at)
  proved require every earlier in @placed { not view.is_before(earlier) }
  proved require every later in @waiting.items() { not later.is_before(view) }
  claim @has_timeouts() and @placed == old @placed + [old view]
  claim every id: Text {
    @held(id) + copies_in(report.closed, id)
      == (old self).held(id) + copies_in((old report).closed, id) + copies([old view], id)
  }

  claim every each: View {
    @opened(each) - report.opened(each) == (old self).opened(each) - (old report).opened(each)
  }

  claim every sign_in in report.sign_ins {
    (old report).sign_ins.has(sign_in) or sign_in.view == old view
  }

  if @open.get(view.device) is some(stretch) and not stretch.continues_with(view, @gap) {
    @close(view.device, edit report)
  }

  if view.user is not none and @open.get(view.device)?.user is none {
    report.sign_ins.push(SignIn.of(view))
  }

  @placed = proof_only(@placed + [view])
  @timeouts.push_back(Timeout { device: view.device, at: view.at + @gap })
  if edit @open.get(view.device) is some(stretch) {
    stretch.add(view)
  } else {
    @open.put(view.device, Stretch.new(view))
  }
}

fn Lane.close_idle(edit self, watermark: Watermark, edit report: Report) {
  proved require @has_timeouts()
  claim @has_timeouts()
    and every _, stretch in @open { not watermark.has_passed(stretch.end() + @gap) }
  claim every id: Text {
    @held(id) + copies_in(report.closed, id)
      == (old self).held(id) + copies_in((old report).closed, id)
  }

  claim every view: View {
    @opened(view) - report.opened(view) == (old self).opened(view) - (old report).opened(view)
  }

  while @timeouts.first() is some(next) and watermark.has_passed(next.at) {
    timeout = @timeouts.pop_front() else panic("there is a first timeout")
    if @open.get(timeout.device) is some(stretch) and watermark.has_passed(stretch.end() + @gap) {
      @close(timeout.device, edit report)
    }
  }
}

fn Lane.close(edit self, device: Str, edit report: Report) {
  report.closed.push(@open.swap_remove(device) else panic("the device has an open stretch"))
}

// A lane groups the views of its own devices into stretches.
//
// A view waits until the watermark has passed it, and so is grouped in order of event time. That's
// how a delayed view bridges a gap: it takes its place before the pause is judged to be a break.
import ./stretch { Stretch, copies_in }
import ./views { Name, View, copies }
import ./watermark { Watermark }

// The first view of a stretch that names its user.
pub data SignIn { user: Name, at: Moment }

// What has happened in a lane since its last report, in no particular order. A stretch that has a
// user is announced by one sign-in, in the report that closes it or an earlier one.
pub data Report { sign_ins: List<SignIn> = [], closed: List<Stretch> = [] }

// When a device's stretch closes, unless the device has been active since.
data Timeout { device: Name, at: Moment }

pub type Lane {
  gap: Duration,
  waiting: Heap<View> = Heap(),
  open: Map<Text, Stretch> = Map(),    // by device
  timeouts: Deque<Timeout> = Deque(),  // earliest first
}

pub fn Lane.new(gap: Duration) -> Lane { Lane { gap } }

pub spec fn Lane.held(self, id: Text) -> Int {
  copies(@waiting.items(), id) + copies_in(@open.values(), id)
}

// Takes in views that no earlier watermark had passed, and reports what this one settles.
pub fn Lane.advance(edit self, take arrived: List<View>, watermark: Watermark) -> Report {
  // No view is lost or doubled.
  claim every id: Text {
    @held(id) + copies_in(result.closed, id) == (old self).held(id) + copies(old arrived, id)
  }

  for at, view in take arrived {
    invariant every id: Text {
      @held(id) == (old self).held(id) + copies((old arrived)[..at], id)
    }

    @waiting.push(view, View.is_before)
  }

  var report = Report {}
  while watermark.pop_passed(edit @waiting, View.is_before, each => each.at) is some(view) {
    invariant every id: Text {
      @held(id) + copies_in(report.closed, id) == (old self).held(id) + copies(old arrived, id)
    }

    @place(view, edit report)
  }

  @close_idle(watermark, edit report)
  report
}

fn Lane.place(edit self, take view: View, edit report: Report) {
  claim every id: Text {
    @held(id) + copies_in(report.closed, id)
      == (old self).held(id) + copies_in((old report).closed, id) + copies([old view], id)
  }

  if @open.get(view.device) is some(stretch) and not stretch.continues_with(view, @gap) {
    @close(view.device, edit report)
  }

  if view.user is some(user) and @open.get(view.device)?.user is none {
    report.sign_ins.push(SignIn { user, at: view.at })
  }

  @timeouts.push_back(Timeout { device: view.device, at: view.at + @gap })
  if edit @open.get(view.device) is some(stretch) {
    stretch.add(view)
  } else {
    @open.put(view.device, Stretch.new(view))
  }
}

fn Lane.close_idle(edit self, watermark: Watermark, edit report: Report) {
  claim every id: Text {
    @held(id) + copies_in(report.closed, id)
      == (old self).held(id) + copies_in((old report).closed, id)
  }

  while @timeouts.first() is some(next) and watermark.has_passed(next.at) {
    timeout = @timeouts.pop_front() else panic("there is a first timeout")
    if @open.get(timeout.device) is some(stretch) and watermark.has_passed(stretch.end() + @gap) {
      @close(timeout.device, edit report)
    }
  }
}

fn Lane.close(edit self, device: Str, edit report: Report) {
  claim every id: Text {
    @held(id) + copies_in(report.closed, id)
      == (old self).held(id) + copies_in((old report).closed, id)
  }

  report.closed.push(@open.swap_remove(device) else panic("the device has an open stretch"))
}

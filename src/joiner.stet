// Makes visits from the stretches of all the lanes.
//
// An anonymous stretch is a visit by itself. A signed-in one holds its user's visit open from its
// sign-in until the gap after its last view has passed, and the visit is finished when nothing
// holds it open. Sign-ins and releases are taken in order of event time, whichever lane they're
// from.
import ./lane { Report, SignIn }
import ./stretch { Stretch, copies_in }
import ./views { Name, View, copies, is_only_user }
import ./visit { Visit, listings }
import ./watermark { Watermark }

// `views` are those of the stretches that no longer hold it open.
data OpenVisit { holders: Size = 0, views: List<View> = [] }

pub type Joiner {
  gap: Duration,
  // A stretch that another person's sign-in closed early waits here for the rest of its gap.
  closed: Heap<Stretch> = Heap(),
  open: Map<Text, OpenVisit> = Map(),  // by user
}
  // Two people who sign in never share a visit.
  claim every user, visit in @open {
    every view in visit.views { view.user is none or view.user == user }
  }

pub fn Joiner.new(gap: Duration) -> Joiner { Joiner { gap } }

pub spec fn Joiner.held(self, id: Text) -> Int {
  copies_in(@closed.items(), id) + @open.values().sum(visit => copies(visit.views, id))
}

fn ends_before(a: Stretch, b: Stretch) -> Bool { a.end() < b.end() }

// Takes every lane's report for one watermark. Returns the visits that are now finished, in order
// of their ends.
pub fn Joiner.advance(edit self, take reports: List<Report>, watermark: Watermark) -> List<Visit> {
  // No view is lost or doubled.
  claim every id: Text {
    @held(id) + listings(result, id)
      == (old self).held(id) + (old reports).sum(report => copies_in(report.closed, id))
  }

  var sign_ins = List<SignIn>()
  for report in take reports {
    sign_ins.append(report.sign_ins)
    for stretch in take report.closed { @closed.push(stretch, ends_before) }
  }

  var finished = List<Visit>()
  sign_ins.sort_by(sign_in => sign_in.at)
  for sign_in in sign_ins {
    @release_passed(:at(sign_in.at), edit finished)
    @open.get_or_insert(sign_in.user, OpenVisit {}).holders += 1
  }

  @release_passed(watermark, edit finished)

  // An id can come back once the intake has forgotten it, but never with the same time.
  finished.sort_by(visit => (visit.end, visit.id[..], visit.start))
  finished
}

fn Joiner.release_passed(edit self, watermark: Watermark, edit finished: List<Visit>) {
  claim every id: Text {
    @held(id) + listings(finished, id) == (old self).held(id) + listings(old finished, id)
  }

  gap = @gap
  while watermark.pop_passed(edit @closed, ends_before, each => each.end() + gap) is some(stretch) {
    @release(stretch, edit finished)
  }
}

// Finishes the stretch's visit, if nothing else holds it open.
fn Joiner.release(edit self, take stretch: Stretch, edit finished: List<Visit>) {
  claim every id: Text {
    @held(id) + listings(finished, id)
      == (old self).held(id) + listings(old finished, id) + copies((old stretch).views, id)
  }

  user = stretch.user else return finish(stretch.into_views(), none, edit finished)
  var visit = @open.swap_remove(user) else panic("a stretch's sign-in comes before its release")
  visit.views.append(stretch.into_views())
  visit.holders -= 1
  if visit.holders == 0 { finish(visit.views, user, edit finished) } else { @open.put(user, visit) }
}

fn finish(take views: List<View>, user: Name?, edit finished: List<Visit>) {
  require views.size > 0
  proved require is_only_user(user, views)
  claim every id: Text {
    listings(finished, id) == listings(old finished, id) + copies(old views, id)
  }

  finished.push(Visit.new(views, user))
}

// Makes visits from the stretches of all the lanes.
//
// An anonymous stretch is a visit by itself. A signed-in one holds its user's visit open from its
// sign-in until the gap after its last view has passed, and the visit is finished when nothing
// holds it open. Sign-ins and releases are taken in order of event time, whichever lane they're
// from.
part proofs/joiner

import ./history {
  History, active_from_sign_in, anonymous_is_a_visit, completes, gathers, place_is_earlier,
}
import ./lane { Report, SignIn }
import ./stretch { Stretch, copies_in, signed_in_by }
import ./views { Name, View, copies, is_only_user }
import ./visit { Visit, listings }
import ./watermark { Period, Watermark }

// `views` are those of the stretches that no longer hold it open, and `since` is its first sign-in.
data OpenVisit { holders: Size = 0, views: List<View> = [], since: ProofOnly<Moment> }

// `watermark` is how far it has got. `announced` is all the sign-ins that it has taken, and
// `holding` is those that still hold a visit open.
pub type Joiner {
  pub readonly gap: Period,
  // A stretch that another person's sign-in closed early waits here for the rest of its gap.
  closed: Heap<Stretch> = Heap(),
  open: Map<Text, OpenVisit> = Map(),  // by user
  pub readonly watermark: ProofOnly<Watermark> = proof_only(:start),
  announced: ProofOnly<List<View>> = proof_only([]),
  holding: ProofOnly<List<View>> = proof_only([]),
}
  // Two people who sign in never share a visit.
  claim every user, visit in @open {
    every view in visit.views { view.user is none or view.user == user }
  }
  // A visit is open for just as long as something holds it.
  claim every user: Name {
    (@open.get(user)?.holders else 0) == @holding.count(view => view.user == user)
  }
  claim every user, visit in @open { not user.is_empty() and visit.holders > 0 }
  claim every _, visit in @open {
    @watermark.follows(:at(visit.since))
      and every view in visit.views { @watermark.has_passed(view.at + @gap) }
  }
  claim is_heap(@closed.items(), ends_before)

pub fn Joiner.new(gap: Period) -> Joiner {
  claim every history: History { result.agrees_with(history) or history.gap != gap }

  Joiner { gap }
}

pub spec fn Joiner.held(self, id: Text) -> Int {
  copies_in(@closed.items(), id) + @open.values().sum(visit => copies(visit.views, id))
}

pub fn Joiner.held_views(self) -> List<View> {
  claim every id: Text { copies(result, id) == @held(id) }

  var views = List<View>()
  for stretch in @closed.unordered() { views.extend(stretch.views) }
  for _, visit in @open { views.extend(visit.views) }
  views
}

// How many stretches that this view signed in have been announced, but haven't come yet.
pub spec fn Joiner.awaited(self, view: View) -> Int {
  @holding.count_of(view) - signed_in_by(@closed.items(), view)
}

// Whether it has released every stretch that it can.
pub spec fn Joiner.is_settled(self) -> Bool {
  every stretch in @closed.items() { not @watermark.has_passed(stretch.end() + @gap) }
}

// Whether all that it holds and has finished is right for the history, up to its watermark.
pub spec fn Joiner.agrees_with(self, history: History) -> Bool {
  @fits(history) and @has_heard_all(history, @watermark)
}

// Whether the stretches that it waits for are still open in the history.
pub spec fn Joiner.awaits_rightly(self, history: History, watermark: Watermark) -> Bool {
  every view: View { @awaited(view) <= 0 or history.is_ongoing(view, watermark) }
}

// Whether the reports are right for the history, from the joiner's watermark to this one.
pub spec fn Joiner.is_told_all(
  self,
  reports: [Report],
  history: History,
  watermark: Watermark,
) -> Bool {
  (every report in reports { report.has_stretches_of(history) }) and every view in history.views {
    if history.is_sign_in(view) and watermark.has_passed(view.at) {
      @watermark.has_passed(view.at) or any report in reports { report.announces(view) }
    }
  }
}

fn ends_before(a: Stretch, b: Stretch) -> Bool { a.end() < b.end() }

// Takes every lane's report for one watermark. Returns the visits that are now finished, in order
// of their ends.
pub fn Joiner.advance(edit self, take reports: List<Report>, watermark: Watermark) -> List<Visit> {
  proved require watermark.follows(@watermark)
  proved require every report in reports { report.is_between(@watermark, watermark) }
  proved require every view: View {
    @awaited(view) + reports.sum(report => report.opened(view)) >= 0
  }

  claim @is_settled() and @watermark == watermark and @gap == old @gap
  claim every view: View {
    @awaited(view) == (old self).awaited(view) + (old reports).sum(report => report.opened(view))
  }

  // No view is lost or doubled.
  claim every id: Text {
    @held(id) + listings(result, id)
      == (old self).held(id) + (old reports).sum(report => copies_in(report.closed, id))
  }

  // A visit is finished only when a view within the gap of its end would be late.
  claim every visit in result { watermark.has_passed(visit.end + @gap) }

  // The visits are those of the history, however the run goes on.
  claim every history: History {
    if (old self).agrees_with(history)
        and (old self).is_told_all(old reports, history, watermark)
        and @awaits_rightly(history, watermark) {
      @agrees_with(history) and history.has_visits(result)
    }
  }

  var finished = List<Visit>()
  @join(@collect(reports), watermark, edit finished)

  // An id can come back once the intake has forgotten it, but never with the same time.
  finished.sort_by(visit => (visit.end, visit.id[..], visit.start))
  finished
}

// Keeps the reports' stretches, and returns their sign-ins in order of event time.
fn Joiner.collect(edit self, take reports: List<Report>) -> List<SignIn> {
  claim identical(self, Joiner { ..old self, closed: @closed })
  claim every j in 0..result.size {
    every i in 0..j { result[i].at <= result[j].at }
  }

  claim every sign_in in result {
    any report in old reports { report.sign_ins.has(sign_in) }
  }

  claim every view: View {
    @awaited(view) + result.count(sign_in => sign_in.view == view)
      == (old self).awaited(view) + (old reports).sum(report => report.opened(view))
  }

  claim every id: Text {
    @held(id) == (old self).held(id) + (old reports).sum(report => copies_in(report.closed, id))
  }

  claim every report in old reports {
    every sign_in in report.sign_ins { result.has(sign_in) }
  }

  claim every history: History {
    if (old self).fits(history)
        and every report in old reports { report.has_stretches_of(history) } {
      @fits(history)
    }
  }

  var sign_ins = List<SignIn>()
  for at, report in take reports {
    spec done = (old reports)[..at]

    invariant every view: View {
      @awaited(view) + sign_ins.count(sign_in => sign_in.view == view)
        == (old self).awaited(view) + done.sum(each => each.opened(view))
    }

    invariant every id: Text {
      @held(id) == (old self).held(id) + done.sum(each => copies_in(each.closed, id))
    }

    invariant every each in done {
      every sign_in in each.sign_ins { sign_ins.has(sign_in) }
    }

    invariant every stretch in @closed.items() {
      (old @closed).items().has(stretch) or any each in done { each.closed.has(stretch) }
    }

    sign_ins.append(report.sign_ins)
    @keep(take report.closed)
  }

  sign_ins.sort_by(sign_in => sign_in.at)
  sign_ins
}

fn Joiner.keep(edit self, take stretches: List<Stretch>) {
  claim identical(self, Joiner { ..old self, closed: @closed })
  claim is_permutation(@closed.items(), (old @closed).items() + old stretches)

  for at, stretch in take stretches {
    invariant is_permutation(@closed.items(), (old @closed).items() + (old stretches)[..at])

    @closed.push(stretch, ends_before)
  }
}

// Takes the sign-ins and the releases up to the watermark, in order of event time.
fn Joiner.join(edit self, sign_ins: [SignIn], watermark: Watermark, edit finished: List<Visit>) {
  proved require watermark.follows(@watermark) and finished.is_empty()
  proved require every j in 0..sign_ins.size {
    every i in 0..j { sign_ins[i].at <= sign_ins[j].at }
  }

  proved require every sign_in in sign_ins {
    watermark.has_passed(sign_in.at) and not @watermark.has_passed(sign_in.at)
  }

  proved require every view: View {
    @awaited(view) + sign_ins.count(sign_in => sign_in.view == view) >= 0
  }

  claim @is_settled() and @watermark == watermark and @gap == old @gap
  claim every view: View {
    @awaited(view) == (old self).awaited(view) + sign_ins.count(sign_in => sign_in.view == view)
  }

  claim every id: Text { @held(id) + listings(finished, id) == (old self).held(id) }
  claim every visit in finished { watermark.has_passed(visit.end + @gap) }

  claim every history: History {
    if (old self).can_join(sign_ins, history, watermark) {
      @agrees_with(history) and history.has_visits(finished)
    }
  }

  for at, sign_in in sign_ins {
    invariant watermark.follows(@watermark) and @gap == old @gap
    invariant every i in at..sign_ins.size { not @watermark.has_passed(sign_ins[i].at) }
    invariant every view: View {
      @awaited(view) == (old self).awaited(view) + sign_ins[..at].count(each => each.view == view)
    }

    invariant every id: Text { @held(id) + listings(finished, id) == (old self).held(id) }
    invariant every visit in finished { @watermark.has_passed(visit.end + @gap) }

    invariant every view in old @announced { @announced.has(view) }
    invariant every i in 0..at { @announced.has(sign_ins[i].view) }
    invariant every history: History {
      if (old self).can_join(sign_ins, history, watermark) {
        @fits(history) and history.has_visits(finished)
      }
    }

    prove every history: History {
      if (old self).can_join(sign_ins, history, watermark) {
        @has_heard_all(history, :at(sign_in.at)) and @awaits_rightly(history, :at(sign_in.at))
      }
    }

    @release_passed(:at(sign_in.at), edit finished)
    @hold(sign_in)
  }

  prove every history: History {
    if (old self).can_join(sign_ins, history, watermark) { @has_heard_all(history, watermark) }
  }

  @release_passed(watermark, edit finished)
}

fn Joiner.hold(edit self, sign_in: SignIn) {
  proved require @is_settled() and @watermark == :at(sign_in.at)
  claim identical(self, Joiner {
    ..old self,
    open: @open,
    announced: @announced,
    holding: @holding,
  })

  claim @holding == old @holding + [sign_in.view] and @announced == old @announced + [sign_in.view]
  claim every history: History {
    if (old self).fits(history) and (old self).awaits_rightly(history, @watermark) {
      @fits(history)
    }
  }

  claim every id: Text { @held(id) == (old self).held(id) }

  @open.get_or_insert(sign_in.user, OpenVisit { since: proof_only(sign_in.at) }).holders += 1
  @announced = proof_only(@announced + [sign_in.view])
  @holding = proof_only(@holding + [sign_in.view])
  prove every history: History {
    if (old self).fits(history) and (old self).awaits_rightly(history, @watermark) {
      @fits(history)
    }
  } by {
    holds_rightly(history, old self, sign_in, self)
  }
}

fn Joiner.release_passed(edit self, watermark: Watermark, edit finished: List<Visit>) {
  proved require watermark.follows(@watermark)
  proved require every view: View { @awaited(view) >= 0 or not watermark.has_passed(view.at) }
  proved require every visit in finished { @watermark.has_passed(visit.end + @gap) }
  claim @is_settled() and @watermark == watermark and @gap == old @gap
  claim every view: View { @awaited(view) == (old self).awaited(view) }
  claim every id: Text {
    @held(id) + listings(finished, id) == (old self).held(id) + listings(old finished, id)
  }

  claim every visit in finished { watermark.has_passed(visit.end + @gap) }

  claim @announced == old @announced
  claim every history: History {
    if (old self).is_ready(history, watermark, old finished) {
      @is_ready(history, watermark, finished)
    }
  }

  gap = @gap
  @watermark = proof_only(watermark)
  while watermark.pop_passed(edit @closed, ends_before, each => each.end() + gap) is some(stretch) {
    invariant every view: View { @awaited(view) == (old self).awaited(view) }
    invariant every id: Text {
      @held(id) + listings(finished, id) == (old self).held(id) + listings(old finished, id)
    }

    invariant every history: History {
      if (old self).is_ready(history, watermark, old finished) {
        @is_ready(history, watermark, finished)
      }
    }

    prove if stretch.sign_in is some(view) { @awaited(view) >= 1 }
    @release(stretch, edit finished)
  }
}

// Finishes the stretch's visit, if nothing else holds it open.
fn Joiner.release(edit self, take stretch: Stretch, edit finished: List<Visit>) {
  proved require @watermark.has_passed(stretch.end() + @gap)
  proved require if stretch.sign_in is some(view) { @holding.has(view) }
  proved require every visit in finished { @watermark.has_passed(visit.end + @gap) }
  claim identical(self, Joiner { ..old self, open: @open, holding: @holding })
  claim every view: View {
    @holding.count_of(view) == (old @holding).count_of(view) - signed_in_by([old stretch], view)
  }

  claim every id: Text {
    @held(id) + listings(finished, id)
      == (old self).held(id) + listings(old finished, id) + copies((old stretch).views, id)
  }

  claim every visit in finished { @watermark.has_passed(visit.end + @gap) }

  claim every history: History {
    if (old self).is_ready(history, @watermark, old finished) and history.has_stretch(old stretch) {
      @is_ready(history, @watermark, finished)
    }
  }

  prove every history: History {
    if history.has_stretch(stretch) and stretch.user is none { history.is_visit(stretch.views) }
  } by {
    anonymous_is_a_visit(history, stretch)
  }

  user = stretch.user else return finish(stretch.into_views(), none, edit finished)
  @holding = proof_only(without_one(@holding, stretch.sign_in))
  var visit = @open.swap_remove(user) else panic("a stretch's sign-in comes before its release")
  visit.views.append(stretch.into_views())
  visit.holders -= 1
  if visit.holders == 0 { finish(visit.views, user, edit finished) } else { @open.put(user, visit) }
  prove every history: History {
    if (old self).agrees_with(history) and history.has_stretch(old stretch) {
      @fits(history)
        and (@open.has(user) or history.is_visit((old @open)[user].views + (old stretch).views))
    }
  } by {
    releases_rightly(history, old self, old stretch, user, self)
  }
}

spec fn without_one(views: [View], view: View?) -> [View] {
  if views.find_where(each => each == view) is some(at) { views.without(at) } else { views }
}

fn finish(take views: List<View>, user: Name?, edit finished: List<Visit>) {
  require views.size > 0
  proved require is_only_user(user, views)
  claim every id: Text {
    listings(finished, id) == listings(old finished, id) + copies(old views, id)
  }

  claim every history: History {
    if history.has_visits(old finished) and history.is_visit(old views) {
      history.has_visits(finished)
    }
  }

  finished.push(Visit.new(views, user))
}

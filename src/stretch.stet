// One person's unbroken run of views on one device. A visit is made of one or more stretches.
import ./views { Name, View, copies, is_only_user }

// `user` is none until somebody signs in, and `sign_in` is the view at which they did.
pub type Stretch {
  pub readonly views: List<View>,
  pub readonly user: Name?,
  pub readonly sign_in: ProofOnly<View?>,
} where views.size > 0
  // Two people who sign in never share a stretch.
  claim is_only_user(@user, @views)
  claim every view in @views { view.at <= @views[@views.size - 1].at }
  claim match @sign_in {
    some(view) => @views.has(view) and view.user is not none and view.user == @user
    none => @user is none
  }

pub fn Stretch.new(take first: View) -> Stretch {
  Stretch { user: first.user, sign_in: proof_only(as_sign_in(first)), views: [first] }
}

pub spec fn as_sign_in(view: View) -> View? {
  if view.user is none { none } else { view }
}

pub spec fn Stretch.last(self) -> View { @views[@views.size - 1] }

pub fn Stretch.end(self) -> Moment { @views[@views.size - 1].at }

fn Stretch.is_same_person(self, view: View) -> Bool {
  @user is none or view.user is none or view.user == @user
}

// Whether the device's next view belongs here, or begins another stretch.
pub fn Stretch.continues_with(self, view: View, gap: Duration) -> Bool {
  view.at <= @end() + gap and @is_same_person(view)
}

pub fn Stretch.add(edit self, take view: View) {
  require @is_same_person(view)
  proved require @end() <= view.at

  @sign_in = proof_only(@sign_in else as_sign_in(view))
  if @user is none { @user = view.user }
  @views.push(view)
}

pub fn Stretch.into_views(take self) -> List<View> { @views }

pub spec fn copies_in(stretches: [Stretch], id: Text) -> Int {
  stretches.sum(stretch => copies(stretch.views, id))
}

// How many of the stretches were signed in by this view.
pub spec fn signed_in_by(stretches: [Stretch], view: View) -> Int {
  stretches.count(stretch => stretch.sign_in == view)
}

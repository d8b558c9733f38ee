// One person's unbroken run of views on one device. A visit is made of one or more stretches.
import ./views { Name, View, copies, is_only_user }

// The views are added in order of event time. `user` is none until somebody signs in.
pub type Stretch { pub readonly views: List<View>, pub readonly user: Name? } where views.size > 0
  // Two people who sign in never share a stretch.
  claim is_only_user(@user, @views)

pub fn Stretch.new(take first: View) -> Stretch { Stretch { user: first.user, views: [first] } }

pub fn Stretch.end(self) -> Moment { @views[@views.size - 1].at }

fn Stretch.is_same_person(self, view: View) -> Bool {
  @user is none or view.user is none or view.user == @user
}

// Whether the device's next view belongs here, or begins another stretch.
pub fn Stretch.continues_with(self, view: View, gap: Duration) -> Bool {
  view.at <= @end() + gap and @is_same_person(view)
}

pub fn Stretch.add(edit self, take view: View) {
  require @is_same_person(view)

  if @user is none { @user = view.user }
  @views.push(view)
}

pub fn Stretch.into_views(take self) -> List<View> { @views }

pub spec fn copies_in(stretches: [Stretch], id: Text) -> Int {
  stretches.sum(stretch => copies(stretch.views, id))
}

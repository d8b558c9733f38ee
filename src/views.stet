// A page view, as it comes in on a line of JSON.
import json { Json, RawJson }

// An empty user would otherwise make one person of everybody who sent it.
pub type Name = Text where not it.is_empty(), "can't be empty"

pub data View {
  id: Name,
  device: Name,
  at: Moment,  // when it happened, which may be well before it arrives
  page: Name,
  user: Name? = none,
  source: Text? = none,
}

pub View is Json

// A view, and when the shop's server got it. Only the intake needs that time, and a View that held
// it would be slower to move through the lanes.
pub data Arrival { view: View, received: Moment? = none }

// This repeats the fields of a View, since a `Flat<View>` is much slower to read.
data WrittenArrival {
  id: Name,
  device: Name,
  at: Moment,
  page: Name,
  user: Name? = none,
  source: Text? = none,
  received: Moment? = none,
}

WrittenArrival is Json

// The fields that tell views, devices and people apart, as they were written.
data WrittenNames { id: RawJson, device: RawJson, user: RawJson? = none }

WrittenNames is Json

pub fn parse(line: [u8]) -> Arrival {
  written = json.decode<WrittenArrival>(line)

  // Every half of a surrogate pair reads as U+FFFD, which would make two names into one. In any
  // other field that does no harm, and isn't worth losing the view for.
  if json.has_lone_surrogate(line) {
    names = json.decode<WrittenNames>(line)
    check_whole("id", names.id)
    check_whole("device", names.device)
    if names.user is some(user) { check_whole("user", user) }
  }

  WrittenArrival { id, device, at, page, user, source, received } = take written
  Arrival { view: View { id, device, at, page, user, source }, received }
}

fn check_whole(field: LogLine, name: RawJson) {
  if json.has_lone_surrogate(name.text()) {
    error = json.Error { path: "{field}", reason: "has half of a surrogate pair" }
    fail error.with_logged_path(field)
  }
}

// The order of event time. Ids break ties, so that the order of arrival never does.
pub fn View.is_before(self, other: View) -> Bool {
  @at < other.at or (@at == other.at and @id < other.id)
}

// How many of the views have this id. Claims use it to say that no view is lost or doubled.
pub spec fn copies(views: [View], id: Text) -> Int { views.count(view => view.id == id) }

// Whether this is the one person who signed in among the views, or none if nobody did.
pub spec fn is_only_user(user: Name?, views: [View]) -> Bool {
  (every view in views { view.user is none or view.user == user })
    and (user is none or any view in views { view.user == user })
}

// Whether no two of the views have the same id and time, so that `is_before` orders them all.
pub spec fn are_distinct(views: [View]) -> Bool {
  every j in 0..views.size {
    every i in 0..j { views[i].id != views[j].id or views[i].at != views[j].at }
  }
}

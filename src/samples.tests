// Short ways to write views in tests.
import json
import ./views { Name, View }

// The time that many minutes into 1970.
pub fn minute(count: Int) -> Moment { Moment.epoch() + 1m * count }

// A view at that minute. Unless it's given an id, that's its device and minute, such as "phone5".
pub fn view(device: Name, at: Int, user: Name? = none, page: Name = "/", id: Name? = none) -> View {
  View { id: id else "{device}{at}", device, at: minute(at), page, user }
}

// The views as the worker reads them, each on a line of JSON.
pub fn lines(views: [View]) -> Text { views.map(each => "{json.encode(each)}\n").join("") }

pub fn ids(views: [View]) -> Text { views.map(each => each.id).join(" ") }

// Short ways to write views in tests.
import ./views { Name, View }

// The time that many minutes into 1970.
pub fn minute(count: Int) -> Moment { Moment.epoch() + 1m * count }

// A view whose id is its device and its minute, such as "phone5".
pub fn view(device: Name, at: Int, user: Name? = none, page: Name = "/") -> View {
  View { id: "{device}{at}", device, at: minute(at), page, user }
}

pub fn ids(views: [View]) -> Text { views.map(each => each.id).join(" ") }

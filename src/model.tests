// A slow model of the visits, which sees all the views at once. It has no lanes and no watermark,
// and shares only types with the program.
import ./checkout { Reached, Step }
import ./views { Name, View }
import ./visit { Visit }

pub fn visits(unsorted: [View], gap: Duration) -> List<Visit> {
  views = unsorted.sorted_by(view => (view.at, view.id[..]))

  // Each view begins in a visit of its own, and linked views then get the same number.
  var numbers = List.filled_by(views.size, i => i), signed_in = views.map(view => view.user)
  for i, view in views {
    if views[..i].find_last_where(other => other.device == view.device) is some(previous) {
      is_other_person =
        view.user is some(user) and signed_in[previous] is some(earlier) and user != earlier
      if view.at - views[previous].at <= gap and not is_other_person {
        link(edit numbers, previous, i)
        if view.user is none { signed_in[i] = signed_in[previous] }
      }
    }

    for j in 0..i {
      is_same_user = signed_in[i] is not none and signed_in[i] == signed_in[j]
      if is_same_user and view.at - views[j].at <= gap { link(edit numbers, j, i) }
    }
  }

  var groups = Map<Int, List<View>>()
  for i, view in views { groups.get_or_insert(numbers[i], []).push(view) }
  groups.values()
    .map(group => describe(group))
    .sorted_by(visit => (visit.end, visit.id[..], visit.start))
}

fn link(edit numbers: List<Int>, a: Int, b: Int) {
  (kept, dropped) = (numbers[a], numbers[b])
  for edit number in numbers {
    if number == dropped { number = kept }
  }
}

fn describe(views: [View]) -> Visit {
  (first, last) = (views[0], views[views.size - 1])
  var devices = List<Text>()
  for view in views { devices.push_unique(view.device) }
  Visit {
    id: first.id,
    user: views.first_where(view => view.user is not none)?.user,
    devices,
    source: if first.source == "" { "direct" } else { first.source else "direct" },
    start: first.at,
    end: last.at,
    length_ms: (last.at - first.at).ms(),
    checkout: funnel(views),
    views: views.map(view => view.id),
  }
}

fn funnel(views: [View]) -> List<Reached> {
  pages = ["/cart", "/checkout/shipping", "/checkout/payment", "/checkout/complete"]
  var reached = List<Reached>(), since = views[0].at
  for i, page in pages {
    next = views.first_where(view => is_page(view.page, page) and view.at >= since) else break
    since = next.at
    reached.push(Reached { step: Step.all[i], at: since })
  }

  reached
}

fn is_page(address: Str, page: Str) -> Bool {
  rest = address.strip_prefix(page) else return false
  rest == "" or rest == "/" or ["?", "#", "/?", "/#"].any(mark => rest.starts_with(mark))
}

// A finished visit, as it's stored.
import json { Json }
import ./checkout { Reached }
import ./views { Name, View, is_only_user }

pub data Visit {
  id: Text,  // that of its first view
  user: Name?,
  devices: List<Text>,  // in order of first use
  source: Text,
  start: Moment,
  end: Moment,
  length_ms: Int,
  checkout: List<Reached>,
  views: List<Text>,  // their ids, in order of event time
}

pub Visit is Json {
  writes_null = true
  is_saved = true
}

// Whether the visit is made of these views, which may be in any order.
pub spec fn Visit.sums_up(self, views: [View]) -> Bool {
  opaque

  // It lists each of them once, and no others.
  is_permutation(@views, views.map(view => view.id))
    // It lasts from its first view to its last, and has the id and the source of the first.
    and (every view in views { @start <= view.at <= @end })
    and (any first in views {
      @begins_with(first) and every view in views { not view.is_before(first) }
    })
    and (any view in views { view.at == @end })
    and @length_ms == (@end - @start).ms()
    and checkout.is_progress(@checkout, views)
    and is_only_user(@user, views)
}

spec fn Visit.begins_with(self, first: View) -> Bool {
  @id == first.id and @start == first.at and @source == source_of(first)
}

// Whether the two are the same, apart from their devices and the order in which they list views.
pub spec fn Visit.is_like(self, other: Visit) -> Bool {
  self == Visit { ..other, devices: @devices, views: @views }
    and every id: Text { @views.has(id) == other.views.has(id) }
}

pub proof fn summary_is_decided(a: Visit, of_a: [View], b: Visit, of_b: [View]) {
  require a.sums_up(of_a)
    and b.sums_up(of_b)
    and every view: View { of_a.has(view) == of_b.has(view) }
  require every x in of_a {
    every y in of_a { x.id != y.id or x == y }
  }

  claim a.is_like(b)

  checkout.progress_is_decided(a.checkout, of_a, b.checkout, of_b)
}

// The views may be in any order.
pub fn Visit.new(take views: List<View>, user: Name?) -> Visit {
  require views.size > 0
  proved require is_only_user(user, views)
  claim result.sums_up(old views)
  claim is_permutation(result.views, (old views).map(view => view.id))

  views.sort_with(View.is_before)
  first = views[0]
  end = views[views.size - 1].at
  Visit {
    id: first.id,
    user,
    devices: devices_of(views),
    source: source_of(first),
    start: first.at,
    end,
    length_ms: (end - first.at).ms(),
    checkout: checkout.progress(views),
    views: views.map(view => view.id),
  }
}

// How many times the visits list this view.
pub spec fn listings(visits: [Visit], id: Text) -> Int {
  visits.sum(visit => visit.views.count(listed => listed == id))
}

fn source_of(view: View) -> Text {
  if view.source is some(source) and not source.is_empty() { source } else { "direct" }
}

fn devices_of(views: [View]) -> List<Text> {
  var devices = Set<Text>()
  for view in views { devices.add(view.device) }
  devices.keys()
}

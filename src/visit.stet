// A finished visit, as it's stored.
import json { Json }
import ./checkout { Reached }
import ./views { Name, View }

pub data Visit {
  id: Text,  // that of its first view
  user: Name?,
  devices: List<Text>,  // in order of first use
  source: Text,
  start: Moment,
  end: Moment,
  length_ms: Int,
  checkout: List<Reached>,
  views: List<Text>,  // their ids, in order of event time
}

pub Visit is Json {
  writes_null = true
  is_saved = true
}

// The views may be in any order.
pub fn Visit.new(take views: List<View>, user: Name?) -> Visit {
  require views.size > 0

  // It lists each of its views once, and no others.
  claim is_permutation(result.views, (old views).map(view => view.id))

  // It lasts from its first view to its last, and its source is that of a first view.
  claim every view in old views { result.start <= view.at <= result.end }
  claim any view in old views { view.at == result.start and result.source == source_of(view) }
  claim any view in old views { view.at == result.end }
  claim result.length_ms == (result.end - result.start).ms()

  views.sort_with(View.is_before)
  first = views[0]
  end = views[views.size - 1].at
  Visit {
    id: first.id,
    user,
    devices: devices_of(views),
    source: source_of(first),
    start: first.at,
    end,
    length_ms: (end - first.at).ms(),
    checkout: checkout.progress(views),
    views: views.map(view => view.id),
  }
}

// How many times the visits list this view.
pub spec fn listings(visits: [Visit], id: Text) -> Int {
  visits.sum(visit => visit.views.count(listed => listed == id))
}

fn source_of(view: View) -> Text {
  if view.source is some(source) and not source.is_empty() { source } else { "direct" }
}

fn devices_of(views: [View]) -> List<Text> {
  var devices = Set<Text>()
  for view in views { devices.add(view.device) }
  devices.keys()
}

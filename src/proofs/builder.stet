// Why the lanes together tell the joiner all that happened.
part of builder

spec fn Partition.has(self, view: View) -> Bool { @inbox.has(view) or @lane.has(view) }

spec fn are_spread(views: [View], partitions: [Partition]) -> Bool {
  1 <= partitions.size <= 10_000 and every index, partition in partitions {
    every view: View {
      partition.has(view) == (views.has(view) and lane_of(view.device, partitions.size) == index)
    }
  }
}

spec fn are_ongoing(partitions: [Partition], history: History, watermark: Watermark) -> Bool {
  every view: View {
    partitions.sum(partition => partition.lane.opened(view)) <= 0
      or history.is_ongoing(view, watermark)
  }
}

spec fn has_advanced(
  before: Partition,
  after: Partition,
  report: Report,
  watermark: Watermark,
) -> Bool {
  after.inbox.is_empty()
    and after.lane.watermark == watermark
    and after.lane.gap == before.lane.gap
    and report.is_between(before.lane.watermark, watermark)
    and (every view: View { after.has(view) == before.has(view) })
    and every history: History {
      if after.lane.has_all(history) {
        after.lane.has_reported(report, history, before.lane.watermark)
      }
    }
}

proof fn is_empty_at_the_end(partitions: [Partition], joiner: Joiner) {
  require every partition in partitions { partition.lane.watermark is :end }
  require joiner.is_settled() and joiner.watermark is :end
  require every view: View {
    joiner.awaited(view) == partitions.sum(partition => partition.lane.opened(view))
  }

  claim every id: Text {
    partitions.sum(partition => partition.held(id)) + joiner.held(id) == 0
  }

  holds_nothing_at_the_end(joiner)
}

proof fn lanes_tell_all(
  history: History,
  added: [View],
  partitions: [Partition],
  reports: [Report],
  joiner: Joiner,
  watermark: Watermark,
) {
  require history.extends(added, watermark)
    and are_spread(added, partitions)
    and reports.size == partitions.size
  require every index, partition in partitions {
    partition.inbox.is_empty()
      and partition.lane.watermark == watermark
      and partition.lane.gap == history.gap
      and (partition.lane.has_reported(reports[index], history, joiner.watermark)
        or not partition.lane.has_all(history))
  }

  claim joiner.is_told_all(reports, history, watermark)
    and are_ongoing(partitions, history, watermark)

  prove every partition in partitions { partition.lane.has_all(history) }
  prove every view in history.views {
    if history.is_sign_in(view) and watermark.has_passed(view.at) {
      joiner.watermark.has_passed(view.at)
        or reports[lane_of(view.device, partitions.size)].announces(view)
    }
  }
}

// Spreads views across lanes by device, runs the lanes in parallel, and joins what they report.
part proofs/builder

import fnv
import parallel
import ./history { History }
import ./joiner { Joiner, holds_nothing_at_the_end }
import ./lane { Lane, Report }
import ./stretch { copies_in }
import ./views { View, copies }
import ./visit { Visit, listings }
import ./watermark { Period, Watermark }

// Every lane is visited for every batch, so a slip of the finger here would stall the worker.
pub type LaneCount = Int where 1 <= it <= 10_000

// A lane with the views that it will take in when its thread next runs.
type Partition { lane: Lane, inbox: List<View> = [] }
  claim @lane.is_settled() and every view in @inbox { not @lane.watermark.has_passed(view.at) }

// `added` is all the views that it has been given, and `watermark` is the latest.
pub type Builder {
  partitions: List<Partition>,
  joiner: Joiner,
  pub readonly added: ProofOnly<List<View>> = proof_only([]),
  pub readonly watermark: ProofOnly<Watermark> = proof_only(:start),
}
  claim every partition in @partitions {
    partition.lane.watermark == @watermark and partition.lane.gap == @joiner.gap
  }
  claim @joiner.watermark == @watermark and @joiner.is_settled()
  // The joiner waits for just the signed-in stretches that are open in the lanes.
  claim every view: View {
    @joiner.awaited(view) == @partitions.sum(partition => partition.lane.opened(view))
  }
  // Each device's views all go to one lane.
  claim are_spread(@added, @partitions)
  claim every history: History {
    if history.gap == @joiner.gap and history.extends(@added, @watermark) {
      @joiner.agrees_with(history)
    }
  }

pub fn Builder.new(lanes: LaneCount, gap: Period) -> Builder {
  claim every id: Text { result.held(id) == 0 }
  claim result.added.is_empty() and result.watermark is :start and result.gap() == gap

  Builder {
    partitions: List.filled_by(lanes, _ => Partition { lane: Lane.new(gap) }),
    joiner: Joiner.new(gap),
  }
}

pub spec fn Builder.gap(self) -> Period { @joiner.gap }

spec fn Partition.held(self, id: Text) -> Int { copies(@inbox, id) + @lane.held(id) }

// How many views with this id are anywhere in the builder.
pub spec fn Builder.held(self, id: Text) -> Int {
  @partitions.sum(partition => partition.held(id)) + @joiner.held(id)
}

// The views that aren't yet in a finished visit, in no particular order.
pub fn Builder.held_views(self) -> List<View> {
  claim every id: Text { copies(result, id) == @held(id) }

  var views = @joiner.held_views()
  for partition in @partitions {
    views.extend(partition.inbox)
    views.append(partition.lane.held_views())
  }

  views
}

fn Partition.advance(edit self, watermark: Watermark) -> Report {
  proved require watermark.follows(@lane.watermark)
  claim has_advanced(old self, self, result, watermark)
  claim every view: View {
    @lane.opened(view) == (old @lane).opened(view) + result.opened(view)
  }

  claim every id: Text {
    @held(id) + copies_in(result.closed, id) == (old self).held(id)
  }

  @lane.advance(replace(edit @inbox, []), watermark)
}

fn lane_of(device: Str, lanes: LaneCount) -> Int { Int(fnv.hash_32(device)) % lanes }

pub fn Builder.add(edit self, take view: View) {
  proved require not @watermark.has_passed(view.at)
  claim @watermark == old @watermark and @gap() == (old self).gap()
  claim every id: Text { @held(id) == (old self).held(id) + copies([old view], id) }

  claim @added == old @added + [old view]

  index = lane_of(view.device, @partitions.size)
  @added = proof_only(@added + [view])
  @partitions[index].inbox.push(view)
}

// Returns the visits that no view can change any more, in order of their ends. Every lane gets the
// watermark, even one with no new views, so that a quiet lane holds nothing up.
pub fn Builder.advance(edit self, watermark: Watermark) -> List<Visit> {
  proved require watermark.follows(@watermark)
  claim @watermark == watermark and @gap() == (old self).gap()

  // No view is lost or doubled: it's either still held, or listed once in one of these visits.
  claim every id: Text { @held(id) + listings(result, id) == (old self).held(id) }

  // A visit is finished only when a view within the gap of its end would be late.
  claim every visit in result { watermark.has_passed(visit.end + @gap()) }

  // The visits are those of the whole input, whatever views are still to come.
  claim @added == old @added
  claim every history: History {
    if history.gap == @gap() and history.extends(@added, watermark) { history.has_visits(result) }
  }

  // Nothing is left behind at the end of the input.
  claim if watermark is :end {
    every id: Text { @held(id) == 0 }
  }

  reports = advance_all(edit @partitions, watermark, @watermark)
  @watermark = proof_only(watermark)
  prove every history: History {
    if history.gap == @joiner.gap and history.extends(@added, watermark) {
      @joiner.is_told_all(reports, history, watermark)
        and are_ongoing(@partitions, history, watermark)
    }
  } by {
    lanes_tell_all(history, @added, @partitions, reports, @joiner, watermark)
  }

  visits = @joiner.advance(reports, watermark)
  prove if watermark is :end {
    every id: Text { @held(id) == 0 }
  } by {
    is_empty_at_the_end(@partitions, @joiner)
  }

  visits
}

fn advance_all(
  edit partitions: List<Partition>,
  watermark: Watermark,
  earlier: ProofOnly<Watermark>,
) -> List<Report> {
  proved require watermark.follows(earlier)
    and every partition in partitions { partition.lane.watermark == earlier }
  claim result.size == partitions.size and partitions.size == old partitions.size
  claim every i in 0..partitions.size {
    has_advanced((old partitions)[i], partitions[i], result[i], watermark)
  }

  claim every view: View {
    partitions.sum(each => each.lane.opened(view))
      == (old partitions).sum(each => each.lane.opened(view))
        + result.sum(report => report.opened(view))
  }

  claim every id: Text {
    partitions.sum(each => each.held(id)) + result.sum(report => copies_in(report.closed, id))
      == (old partitions).sum(each => each.held(id))
  }

  var reports = List.filled(partitions.size, Report {})
  parallel.each_index(reports.size, index => {
    reports[index] = partitions[index].advance(watermark)
  })

  reports
}

// Spreads views across lanes by device, runs the lanes in parallel, and joins what they report.
import fnv
import parallel
import ./joiner { Joiner }
import ./lane { Lane, Report }
import ./stretch { copies_in }
import ./views { View, copies }
import ./visit { Visit, listings }
import ./watermark { Period, Watermark }

// Every lane is visited for every batch, so a slip of the finger here would stall the worker.
pub type LaneCount = Int where 1 <= it <= 10_000

// A lane with the views that it will take in when its thread next runs.
type Partition { lane: Lane, inbox: List<View> = [] }
  claim @lane.is_settled() and every view in @inbox { not @lane.watermark.has_passed(view.at) }

pub type Builder {
  partitions: List<Partition>,
  joiner: Joiner,
  // the latest that it was given
  pub readonly watermark: ProofOnly<Watermark> = proof_only(:start),
}
  claim every partition in @partitions { partition.lane.watermark == @watermark }

pub fn Builder.new(lanes: LaneCount, gap: Period) -> Builder {
  claim every id: Text { result.held(id) == 0 }
  claim result.watermark is :start

  Builder {
    partitions: List.filled_by(lanes, _ => Partition { lane: Lane.new(gap) }),
    joiner: Joiner.new(gap),
  }
}

spec fn Partition.held(self, id: Text) -> Int { copies(@inbox, id) + @lane.held(id) }

// How many views with this id are anywhere in the builder.
pub spec fn Builder.held(self, id: Text) -> Int {
  @partitions.sum(partition => partition.held(id)) + @joiner.held(id)
}

fn Partition.advance(edit self, watermark: Watermark) -> Report {
  proved require watermark.follows(@lane.watermark)
  claim @lane.watermark == watermark
  claim every id: Text {
    @held(id) + copies_in(result.closed, id) == (old self).held(id)
  }

  @lane.advance(replace(edit @inbox, []), watermark)
}

fn lane_of(device: Str, lanes: LaneCount) -> Int { Int(fnv.hash_32(device)) % lanes }

pub fn Builder.add(edit self, take view: View) {
  proved require not @watermark.has_passed(view.at)
  claim @watermark == old @watermark
  claim every id: Text { @held(id) == (old self).held(id) + copies([old view], id) }

  index = lane_of(view.device, @partitions.size)
  @partitions[index].inbox.push(view)
}

// Returns the visits that no view can change any more, in order of their ends. Every lane gets the
// watermark, even one with no new views, so that a quiet lane holds nothing up.
pub fn Builder.advance(edit self, watermark: Watermark) -> List<Visit> {
  proved require watermark.follows(@watermark)
  claim @watermark == watermark

  // No view is lost or doubled: it's either still held, or listed once in one of these visits.
  claim every id: Text { @held(id) + listings(result, id) == (old self).held(id) }

  var reports = List.filled(@partitions.size, Report {})
  edit partitions = @partitions
  parallel.each_index(reports.size, index => {
    reports[index] = partitions[index].advance(watermark)
  })

  @watermark = proof_only(watermark)
  @joiner.advance(reports, watermark)
}

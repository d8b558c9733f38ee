// Spreads views across lanes by device, runs the lanes in parallel, and joins what they report.
import fnv
import ./joiner { Joiner }
import ./lane { Lane, Report }
import ./views { View }
import ./visit { Visit }
import ./watermark { Watermark }

// Every lane is visited for every batch, so a slip of the finger here would stall the worker.
pub type LaneCount = Int where 1 <= it <= 10_000

// A lane with its input and its output, which is all that its thread may touch.
data Partition { lane: Lane, inbox: List<View> = [], report: Report = Report {} }

pub type Builder { partitions: List<Partition>, joiner: Joiner }

pub fn Builder.new(lanes: LaneCount, gap: Duration) -> Builder {
  Builder {
    partitions: List.filled_by(lanes, _ => Partition { lane: Lane.new(gap) }),
    joiner: Joiner.new(gap),
  }
}

fn lane_of(device: Str, lanes: LaneCount) -> Int { Int(fnv.hash_32(device)) % lanes }

// No watermark that `advance` has been given may have passed the view.
pub fn Builder.add(edit self, take view: View) {
  index = lane_of(view.device, @partitions.size)
  @partitions[index].inbox.push(view)
}

// Returns the visits that no view can change any more, in order of their ends. Every lane gets the
// watermark, even one with no new views, so that a quiet lane holds nothing up.
pub fn Builder.advance(edit self, watermark: Watermark) -> List<Visit> {
  @partitions.parallel_each((_, edit partition) => {
    partition.report = partition.lane.advance(replace(edit partition.inbox, []), watermark)
  })

  var reports = List<Report>()
  for edit partition in @partitions { reports.push(replace(edit partition.report, Report {})) }
  @joiner.advance(reports, watermark)
}

// Decides which views are accepted. There's one intake, ahead of the lanes, so that the number of
// lanes can't change what counts as late.
import ./views { View }
import ./watermark { Watermark }

// Without this limit, one device with a wrong clock would make every other view late.
const max_clock_skew = 1m

pub table Refusal | message: LogLine {
  future          | "the view is dated in the future"
  late            | "the view is later than the allowed lateness"
  repeated        | "a view with this id was already accepted"
}

data Receipt { at: Moment, id: Text }

fn Receipt.is_before(self, other: Receipt) -> Bool { @at < other.at }

pub type Intake {
  lateness: Duration,
  newest: Moment? = none,
  // An id is forgotten once a second copy of its view would be late anyway.
  recent_ids: Set<Text> = Set(),
  receipts: Heap<Receipt> = Heap(),
}

pub fn Intake.new(lateness: Duration) -> Intake { Intake { lateness } }

pub fn Intake.watermark(self) -> Watermark {
  if @newest is some(newest) { :at(newest - @lateness) } else { :start }
}

fn Intake.refusal(self, view: View, now: Moment) -> Refusal? {
  if view.at > now + max_clock_skew { return :future }
  if @watermark().has_passed(view.at) { return :late }
  if @recent_ids.has(view.id) { return :repeated }
  none
}

// Fails with a Refusal unless the view is accepted.
pub fn Intake.admit(edit self, view: View, now: Moment) {
  // A new view within the allowed lateness is accepted.
  spec is_on_time = not (old @newest is some(newest) and view.at < newest - (old @lateness))
  claim if is_on_time and view.at <= now and not (old @recent_ids).has(view.id) { succeeds }

  // What's settled stays settled, and no view gets in there.
  claim every time: Moment {
    if (old self).watermark().has_passed(time) { @watermark().has_passed(time) }
  }

  claim if succeeds { not (old self).watermark().has_passed(view.at) }

  // Time moves only to an accepted view, so a refused one makes no other view late.
  claim @newest == old @newest or (succeeds and @newest == view.at)
  claim @lateness == old @lateness

  if @refusal(view, now) is some(reason) { fail reason }
  @newest = max(@newest else view.at, view.at)
  @recent_ids.add(view.id)
  @receipts.push(Receipt { at: view.at, id: view.id }, Receipt.is_before)

  watermark = @watermark()
  while watermark.pop_passed(edit @receipts, Receipt.is_before, each => each.at) is some(receipt) {
    @recent_ids.swap_remove(receipt.id)
  }
}

// How far event time has got. No view from a time that the watermark has passed is accepted any
// more, so whatever happened then is settled.
pub type Watermark = start | at(Moment) | end

pub type Period = Duration where it >= 0s, "can't be negative"

pub fn Watermark.has_passed(self, time: Moment) -> Bool {
  match self {
    :start => false
    :at(mark) => time < mark
    :end => true
  }
}

// Whether this has got at least as far as `earlier`.
pub spec fn Watermark.follows(self, earlier: Watermark) -> Bool {
  every time: Moment { @has_passed(time) or not earlier.has_passed(time) }
}

// Removes and returns the heap's first item, if the watermark has passed its time.
pub fn Watermark.pop_passed<T>(
  self,
  edit heap: Heap<T>,
  before: fn(T, T) -> Bool,
  time: fn(T) -> Moment,
) -> T? {
  if @has_passed(time(try heap.peek())) { heap.pop(before) } else { none }
}

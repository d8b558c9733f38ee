// Decides which views are accepted. There's one intake, ahead of the lanes, so that the number of
// lanes can't change what counts as late.
import ./views { View, are_distinct }
import ./watermark { Period, Watermark }

// Without this limit, one device with a wrong clock would make every other view late.
const max_clock_skew = 1m

pub table Refusal | message: LogLine {
  future          | "the view is dated in the future"
  late            | "the view is later than the allowed lateness"
  repeated        | "a view with this id was already accepted"
}

// When an id is forgotten: once the watermark passes `until`, which is the gap after its view.
data Expiry { until: Moment, id: Text }

fn Expiry.is_before(self, other: Expiry) -> Bool { @until < other.until }

pub type Intake {
  pub readonly gap: Period,
  pub readonly lateness: Duration,
  newest: Moment?,
  // An id is forgotten once any copy within the gap of its view would be late anyway.
  recent_ids: Set<Text>,
  expiries: Heap<Expiry>,
  pub readonly accepted: ProofOnly<List<View>>,
}
  // No two accepted views have both the same id and the same time.
  claim are_distinct(@accepted)
  claim every view in @accepted { @newest is some(newest) and view.at <= newest }
  claim @newest is none or any view in @accepted { view.at == @newest }
  // An id is remembered for just as long as its view is within the gap plus the lateness.
  claim is_heap(@expiries.items(), Expiry.is_before)
  claim every id: Text {
    @expiries.items().count(expiry => expiry.id == id) == if @recent_ids.has(id) { 1 } else { 0 }
  }
  claim are_recent(@expiries.items(), @accepted, @gap, watermark_of(@newest, @lateness))

// Whether the expiries are for just the accepted views whose ids are still to be remembered.
spec fn are_recent(
  expiries: [Expiry],
  accepted: [View],
  gap: Period,
  watermark: Watermark,
) -> Bool {
  (every expiry in expiries { not watermark.has_passed(expiry.until) })
    and are_for(expiries, accepted, gap, watermark)
}

spec fn are_for(expiries: [Expiry], accepted: [View], gap: Period, watermark: Watermark) -> Bool {
  (every expiry in expiries {
    any view in accepted { view.id == expiry.id and view.at + gap == expiry.until }
  })
    and every view in accepted {
      watermark.has_passed(view.at + gap)
        or any expiry in expiries { expiry.id == view.id and expiry.until >= view.at + gap }
    }
}

// Carries on from an earlier intake, or starts afresh if nothing is held. `held` has some of the
// views that it accepted, including all whose ids it remembered, in order of event time. Returns
// none if they can't be that.
//
// They aren't admitted again, since the clock or an id that was reused could now get one refused.
pub fn Intake.resume(gap: Period, lateness: Duration, held: [View]) -> Intake? {
  claim if result is some(intake) {
    intake.accepted == held and intake.gap == gap and intake.lateness == lateness
  }

  claim if held.is_empty() { result is not none }

  newest = held.last()?.at
  watermark = watermark_of(newest, lateness)
  var recent_ids = Set<Text>(), expiries = Heap<Expiry>()
  for at, view in reverse held {
    invariant every j in at..held.size {
      every i in max(at - 1, 0)..j { held[i].is_before(held[j]) }
    }

    invariant is_heap(expiries.items(), Expiry.is_before)
    invariant every id: Text {
      expiries.items().count(each => each.id == id) == if recent_ids.has(id) { 1 } else { 0 }
    }

    invariant are_recent(expiries.items(), held[at..], gap, watermark)

    if at > 0 and not held[at - 1].is_before(view) { return none }
    if watermark.has_passed(view.at + gap) { continue }

    // An older state may hold an id twice, but only once within the lateness. The later view
    // decides how long it's remembered.
    if recent_ids.add(view.id) {
      expiries.push(Expiry { until: view.at + gap, id: view.id }, Expiry.is_before)
    } else if not watermark.has_passed(view.at) {
      return none
    }
  }

  Intake { gap, lateness, newest, recent_ids, expiries, accepted: proof_only(held) }
}

pub fn Intake.watermark(self) -> Watermark { watermark_of(@newest, @lateness) }

fn watermark_of(newest: Moment?, lateness: Duration) -> Watermark {
  if newest is some(time) { :at(time - lateness) } else { :start }
}

// Whether a view with this id was accepted, and is still within the gap plus the lateness.
spec fn Intake.remembers(self, id: Text) -> Bool {
  any view in @accepted {
    view.id == id and not @watermark().has_passed(view.at + @gap)
  }
}

// Whether the view is new, within the allowed lateness, and not from the future.
pub spec fn Intake.should_accept(self, view: View, now: Moment, received: Moment?) -> Bool {
  not @remembers(view.id)
    and view.at <= now + 1m
    and (if received is some(time) { view.at <= time + 1m })
    and every earlier in @accepted { view.at >= earlier.at - @lateness }
}

fn Intake.refusal(self, view: View, now: Moment, received: Moment?) -> Refusal? {
  if view.at > now + max_clock_skew { return :future }

  // In a replay the worker's clock is far ahead of every view, and only this finds a fast clock.
  if received is some(time) and view.at > time + max_clock_skew { return :future }
  if @watermark().has_passed(view.at) { return :late }
  if @recent_ids.has(view.id) { return :repeated }
  none
}

// Fails with a Refusal unless the view is accepted.
pub fn Intake.admit(edit self, view: View, now: Moment, received: Moment? = none) {
  claim succeeds == (old self).should_accept(view, now, received)
  claim @accepted == if succeeds { old @accepted + [view] } else { old @accepted }

  // What's settled stays settled, and no view gets in there.
  claim @watermark().follows((old self).watermark())
  claim if succeeds { not (old self).watermark().has_passed(view.at) }

  // Time moves only to an accepted view, so a refused one makes no other view late.
  claim @newest == old @newest or (succeeds and @newest == view.at)
  claim @gap == old @gap and @lateness == old @lateness

  if @refusal(view, now, received) is some(reason) { fail reason }
  newest = max(@newest else view.at, view.at)
  watermark = watermark_of(newest, @lateness)
  @newest = newest
  @accepted = proof_only(@accepted + [view])
  @recent_ids.add(view.id)
  @expiries.push(Expiry { until: view.at + @gap, id: view.id }, Expiry.is_before)

  while watermark.pop_passed(edit @expiries, Expiry.is_before, it => it.until) is some(expiry) {
    invariant is_heap(@expiries.items(), Expiry.is_before)
    invariant every id: Text {
      @expiries.items().count(each => each.id == id) == if @recent_ids.has(id) { 1 } else { 0 }
    }

    invariant are_for(@expiries.items(), @accepted, @gap, watermark)

    @recent_ids.swap_remove(expiry.id)
  }
}

// The intake and the builder together: views go in, and finished visits come out.
import ./builder { Builder, LaneCount }
import ./history { History }
import ./intake { Intake }
import ./views { View, copies }
import ./visit { Visit, listings }
import ./watermark { Period }

pub data Settings { lanes: LaneCount, gap: Period, lateness: Period }

// `finished` is all the visits that `advance` has returned.
pub type Pipeline {
  pub readonly intake: Intake,
  builder: Builder,
  pub readonly finished: ProofOnly<List<Visit>> = proof_only([]),
}
  // Each accepted view is either still held, or listed once in a finished visit.
  claim every id: Text {
    @builder.held(id) + listings(@finished, id) == copies(@intake.accepted, id)
  }
  claim @intake.gap == @builder.gap() and @intake.watermark().follows(@builder.watermark)
  // Any view within the gap of a finished visit's end would be refused as late.
  claim every visit in @finished { @intake.watermark().has_passed(visit.end + @builder.gap()) }
  // A finished visit is one of the whole input's, whatever views are still to come.
  claim @builder.added == @intake.accepted
  claim every history: History {
    if history.gap == @builder.gap() and history.extends(@intake.accepted, @intake.watermark()) {
      history.has_visits(@finished)
    }
  }
  claim every method {
    @gap() == (old self).gap() and @intake.lateness == (old @intake).lateness
  }

pub spec fn Pipeline.gap(self) -> Period { @builder.gap() }

// Carries on from what `suspend` returned, with the same gap and lateness but any lanes. Returns
// none if it can't have returned these views. A first run resumes from no views.
//
// The views are all that it takes. They include the newest, and every one whose id is remembered,
// since its visit is open for at least that long. And they make the same visits without the
// finished ones: if two stretches on a device run together once one between them is gone, they're
// one person's within the gap, so they were joined.
pub fn Pipeline.resume(settings: Settings, held: [View]) -> Pipeline? {
  // So each of them will be in exactly one visit, or held again.
  claim if result is some(pipeline) {
    pipeline.intake.accepted == held
      and pipeline.finished.is_empty()
      and pipeline.gap() == settings.gap
      and pipeline.intake.lateness == settings.lateness
  }

  claim if held.is_empty() { result is not none }

  intake = try Intake.resume(settings.gap, settings.lateness, held)
  var builder = Builder.new(settings.lanes, settings.gap)
  for at, view in held {
    invariant builder.added == held[..at]
      and builder.watermark is :start
      and builder.gap() == settings.gap
    invariant every id: Text { builder.held(id) == copies(held[..at], id) }

    builder.add(view)
  }

  Pipeline { intake, builder }
}

// Fails with a Refusal unless the view is accepted.
pub fn Pipeline.add(edit self, take view: View, now: Moment, received: Moment? = none) {
  claim @intake.accepted == (old @intake).accepted + if succeeds { [old view] } else { [] }
  claim succeeds == (old @intake).should_accept(old view, now, received)
  claim @finished == old @finished

  // Copies of a view that are dated within the gap of each other never both count.
  claim if succeeds {
    every earlier in (old @intake).accepted {
      earlier.id != (old view).id or (old view).at > earlier.at + @gap()
    }
  }

  // A refused view leaves no trace, so it can't make another view late or use up its id.
  claim if fails { identical(self, old self) }

  // If a view says when it was received, its device's clock takes at most a minute from anybody
  // else's lateness, however long afterward it's replayed.
  claim if received is some(arrived) {
    every time: Moment {
      if @intake.watermark().has_passed(time) {
        (old @intake).watermark().has_passed(time) or time < arrived + 1m - @intake.lateness
      }
    }
  }

  @intake.admit(view, now, received)
  @builder.add(view)
}

// Returns the visits that no view can change any more, in order of their ends.
pub fn Pipeline.advance(edit self) -> List<Visit> {
  claim @finished == old @finished + result and @intake.accepted == (old @intake).accepted

  visits = @builder.advance(@intake.watermark())
  @finished = proof_only(@finished + visits)
  visits
}

// Returns the views of the visits that are still open, in order of event time.
pub fn Pipeline.suspend(take self) -> List<View> {
  // Every accepted view is either in exactly one finished visit, or held.
  claim every id: Text {
    listings(old @finished, id) + copies(result, id) == copies((old @intake).accepted, id)
  }

  var held = @builder.held_views()
  held.sort_with(View.is_before)
  held
}

// Returns the rest of the visits, at the end of the input.
pub fn Pipeline.finish(take self) -> List<Visit> {
  // Every accepted view is now in exactly one visit.
  claim every id: Text {
    listings(old @finished + result, id) == copies((old @intake).accepted, id)
  }

  // The visits follow from which views were accepted. Their order, the batches and the number of
  // lanes play no part.
  spec accepted = (old @intake).accepted
  claim every history: History {
    if history.gap == (old self).gap()
        and every view: View { history.views.has(view) == accepted.has(view) } {
      history.has_visits(old @finished + result)
    }
  }

  claim History { views: accepted, gap: (old self).gap() }.has_visits(old @finished + result)

  @builder.advance(:end)
}

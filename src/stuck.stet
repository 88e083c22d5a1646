// Decides who has stopped making progress on an exercise, and at what.
import json { Json }
import ./order { Order }
import ./progress { Check, Progress, Work }

// A student has stalled once `now` is at least `patience` after their stuck timer started.
pub data Timing { now: Moment, patience: Duration }

pub type Reason = stalled | alternating
pub Reason is Json

// Returns nothing if the student isn't stuck.
pub fn reasons(progress: Progress, timing: Timing) -> List<Reason> {
  // No amount of submitting hides a student whose timer has run out, and nobody else has stalled.
  claim result.has(:stalled)
    == (not progress.is_finished() and timing.now - progress.progressed_at >= timing.patience)
  claim result.has(:alternating) == progress.is_alternating()

  // An assistant is never sent to someone who has finished.
  claim if progress.is_finished() { result.is_empty() }

  var found = List<Reason>()
  if progress.is_finished() { return found }
  if timing.now - progress.progressed_at >= timing.patience { found.push(:stalled) }
  if progress.is_alternating() { found.push(:alternating) }
  found
}

// `blockers` is the checks that they're stuck at.
pub data Stuck { work: Work, reasons: List<Reason>, blockers: Set<Check> }

// Everyone makes the odd typo, so it takes three in a row, unless nothing has ever compiled.
pub fn Stuck.cannot_compile(self) -> Bool {
  @work.progress.latest() is none or @work.progress.compile_errors_in_a_row >= 3
}

pub fn diagnose(work: Work, order: Order, timing: Timing) -> Stuck? {
  claim (result is none) == reasons(work.progress, timing).is_empty()

  // There's always something to point to: a check that's failing, or code that never compiled.
  claim if result is some(stuck) {
    stuck.work.student == work.student
      and work.progress.failing().has_all(stuck.blockers)
      and stuck.blockers.is_empty() == (work.progress.latest() is none)
  }

  found = reasons(work.progress, timing)
  if found.is_empty() { return none }
  Stuck { work, reasons: found, blockers: order.blockers(work.progress.failing()) }
}

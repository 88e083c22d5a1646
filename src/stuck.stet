// Decides who has stopped making progress on an exercise, and at what.
import json { Json }
import ./order { Order }
import ./progress { Attempt, Check, Progress, Results, Work }

// A student has stalled once `now` is at least `patience` after their stuck timer started.
pub data Timing { now: Moment, patience: Duration }

pub type Reason = stalled | alternating
pub Reason is Json

// Returns nothing if the student isn't stuck.
pub fn reasons(progress: Progress, timing: Timing) -> List<Reason> {
  // No amount of submitting hides a student whose timer has run out, and nobody else has stalled.
  claim result.has(:stalled)
    == (not progress.has_finished() and timing.now - progress.progressed_at >= timing.patience)
  claim result.has(:alternating) == progress.goes_in_circles()

  // So whoever is passing no check is called for in time, whatever their program did.
  claim if timing.now - progress.progressed_at >= timing.patience
      and every check: Check { not progress.is_passing(check) } {
    result.has(:stalled)
  }

  // An assistant is never sent to someone who has finished.
  claim if progress.has_finished() { result.is_empty() }

  var found = List<Reason>()
  if progress.is_finished() { return found }
  if timing.now - progress.progressed_at >= timing.patience { found.push(:stalled) }
  if progress.is_alternating() { found.push(:alternating) }
  found
}

// `blockers` is the checks that they're stuck at.
pub data Stuck { work: Work, reasons: List<Reason>, blockers: Set<Check> }

// Everyone makes the odd typo, so it takes three in a row, unless nothing has ever compiled.
pub fn Stuck.cannot_compile(self) -> Bool {
  claim result == (not @work.progress.has_compiled() or @work.progress.compile_errors_in_a_row > 2)

  @work.progress.latest() is none or @work.progress.compile_errors_in_a_row >= 3
}

pub spec fn needs_help(progress: Progress, timing: Timing) -> Bool {
  not progress.has_finished()
    and (timing.now - progress.progressed_at >= timing.patience or progress.goes_in_circles())
}

pub fn diagnose(work: Work, order: Order, timing: Timing) -> Stuck? {
  claim (result is not none) == needs_help(work.progress, timing)
  claim if result is some(stuck) {
    identical(stuck.work, work) and stuck.reasons == reasons(work.progress, timing)
  }

  // There's always something to point to: a check that's failing, code that never compiled, or a
  // program that never reached a check.
  claim if result is some(stuck) {
    (every check in stuck.blockers { work.progress.is_failing(check) })
      and stuck.blockers.is_empty()
        == (not work.progress.has_compiled() or work.progress.compiled_without_results())
  }

  claim if result is some(stuck) { stuck.blockers == order.blockers(work.progress.failing()) }

  found = reasons(work.progress, timing)
  if found.is_empty() { return none }
  Stuck { work, reasons: found, blockers: order.blockers(work.progress.failing()) }
}

// The rest of this file only exists to be proved. It plays attempts after any history at all, so it
// speaks of what a student did, and not of what `Progress` keeps.

spec fn ago(progress: Progress, changes: Int) -> Results? {
  progress.trail.get(progress.trail.size - 1 - changes)
}

// Whoever has just had the wrong results A B A B is found stuck at once, whichever checks those
// four attempts named.
pub fn circling_is_noticed(take progress: Progress, sent: [Results; 4], timing: Timing) -> Bool {
  claim result

  progress.record(:compiled(sent[0]), timing.now)
  a = copy progress.latest() else return false
  progress.record(:compiled(sent[1]), timing.now)
  b = copy progress.latest() else return false
  if a == b or a.failed.is_empty() or b.failed.is_empty() { return true }
  prove ago(progress, 1) == a and ago(progress, 0) == b
  progress.record(:compiled(sent[2]), timing.now)
  if progress.latest() != a { return true }
  prove ago(progress, 2) == a and ago(progress, 1) == b and ago(progress, 0) == a
  progress.record(:compiled(sent[3]), timing.now)
  if progress.latest() != b { return true }
  prove ago(progress, 3) == a and ago(progress, 2) == b
  prove ago(progress, 1) == a and ago(progress, 0) == b
  prove progress.goes_in_circles()
  reasons(progress, timing).has(:alternating)
}

// Whoever passes something new, slips and then mends it isn't alternating, unless the slip took
// them back to the very result that they had before.
pub fn one_slip_is_forgiven(take progress: Progress, sent: [Results; 3], now: Moment) -> Bool {
  claim result

  if sent[0].passed.all(check => progress.first_passed.has(check)) { return true }
  before = copy progress.latest()
  progress.record(:compiled(sent[0]), now)
  best = copy progress.latest() else return false
  prove every at in 0..progress.trail.size - 1 { progress.trail[at] != best }
  prove ago(progress, 1) == before
  progress.record(:compiled(sent[1]), now)
  if progress.latest() == best or progress.latest() == before { return true }
  prove every at in 0..progress.trail.size - 2 { progress.trail[at] != best }
  prove ago(progress, 2) == before
  progress.record(:compiled(sent[2]), now)
  if progress.latest() != best { return true }
  prove every at in 0..progress.trail.size - 3 { progress.trail[at] != best }
  prove ago(progress, 3) == before and ago(progress, 1) != before and ago(progress, 1) != best
  not progress.is_alternating()
}

// Whoever has just passed some checks, including all that they were failing, and failed none, isn't
// stuck, however long they then wait.
pub fn finishing_ends_it(
  take progress: Progress,
  passed: Set<Check>,
  at: Moment,
  later: Timing,
) -> Bool {
  claim result

  if passed.is_empty() or not passed.has_all(progress.failing()) { return true }
  progress.record(:compiled(Results { passed, failed: Set() }), at)
  reasons(progress, later).is_empty()
}

// Sending the same attempt again neither hides a stuck student nor makes one stuck.
pub fn resubmitting_changes_nothing(
  take progress: Progress,
  attempt: Attempt,
  first: Moment,
  again: Moment,
  timing: Timing,
) -> Bool {
  claim result

  progress.record(attempt, first)
  before = reasons(progress, timing)
  progress.record(attempt, again)
  reasons(progress, timing) == before
}

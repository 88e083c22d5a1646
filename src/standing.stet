// What a student's visits say about how soon someone should go to them.
import json { Json }
import ./stuck { Timing }
import ./visit { Person, Visit }

// The stuck list is in this order.
pub type Status = waiting | seen | being_helped | away
pub Status is Json

// One student's visits in a lab, oldest first, and how many attempts they've made there. Their
// visits never overlap, so that's also the order in which they ended.
pub data Standing { visits: List<Visit> = [], attempts: Int }

pub fn Standing.helper(self) -> Person? {
  @visits.last_where(visit => visit.ending is none)?.helper
}

fn Standing.last_helped_at(self) -> Moment? {
  @visits.last_where(visit => visit.has_helped())?.ending?.at
}

fn Standing.is_away(self) -> Bool {
  last = @visits.last_where(visit => visit.has_helped() or visit.ending?.outcome == :away)
  last?.ending is some(ending) and ending.outcome is :away and ending.attempts == @attempts
}

pub fn Standing.status(self, timing: Timing) -> Status {
  if @helper() is not none { return :being_helped }
  if @is_away() { return :away }
  if @last_helped_at() is some(at) and timing.now - at < timing.patience { :seen } else { :waiting }
}

pub fn Standing.waiting_since(self, timer_started: Moment) -> Moment {
  if @last_helped_at() is some(at) { max(at, timer_started) } else { timer_started }
}

pub fn Standing.times_helped(self, exercise: Str) -> Int {
  @visits.count(visit => visit.exercise == exercise and visit.has_helped())
}

pub fn Standing.last_note(self, exercise: Str) -> Text? {
  @visits.last_where(
    visit => visit.exercise == exercise and visit.ending?.note is not none
  )?.ending?.note
}

// What a student's visits say about how soon someone should go to them.
import json { Json }
import ./stuck { Timing }
import ./visit { Outcome, Person, Visit }

// The stuck list is in this order.
pub type Status = waiting | seen | being_helped | away
pub Status is Json

// One student's visits in a lab, oldest first, and how many attempts they've made there. Their
// visits never overlap, so that's also the order in which they ended.
pub data Standing { visits: List<Visit> = [], attempts: Int }

pub fn Standing.helper(self) -> Person? {
  @visits.last_where(visit => visit.ending is none)?.helper
}

fn Standing.last_helped_at(self) -> Moment? {
  @visits.last_where(visit => visit.has_helped())?.ending?.at
}

fn Standing.is_away(self) -> Bool {
  last = @visits.last_where(visit => visit.has_helped() or visit.ending?.outcome == :away)
  last?.ending is some(ending) and ending.outcome is :away and ending.attempts == @attempts
}

spec fn Standing.ended_as(self, at: Int, outcome: Outcome) -> Bool {
  @visits.get(at) is some(visit) and visit.ending is some(ending) and ending.outcome == outcome
}

// Whether this visit found them away, and nothing since has shown that they're back.
spec fn Standing.is_away_since(self, at: Int) -> Bool {
  @ended_as(at, :away)
    and @visits[at].ending?.attempts == @attempts
    and every later in at + 1..@visits.size { not @ended_as(later, :helped) }
}

spec fn Standing.was_just_helped(self, at: Int, timing: Timing) -> Bool {
  @ended_as(at, :helped)
    and @visits[at].ending is some(ending)
    and timing.now - ending.at < timing.patience
}

pub fn Standing.status(self, timing: Timing) -> Status {
  claim (result is :being_helped) == any visit in @visits { visit.ending is none }

  // Nobody else is passed over, unless they're still away or have just been helped.
  claim if result is :away {
    any at in 0..@visits.size { @is_away_since(at) }
  }

  claim if result is :seen {
    any at in 0..@visits.size { @was_just_helped(at, timing) }
  }

  if @helper() is not none { return :being_helped }
  if @is_away() { return :away }
  if @last_helped_at() is some(at) and timing.now - at < timing.patience { :seen } else { :waiting }
}

pub fn Standing.waiting_since(self, timer_started: Moment) -> Moment {
  if @last_helped_at() is some(at) { max(at, timer_started) } else { timer_started }
}

pub fn Standing.times_helped(self, exercise: Str) -> Int {
  @visits.count(visit => visit.exercise == exercise and visit.has_helped())
}

pub fn Standing.last_note(self, exercise: Str) -> Text? {
  @visits.last_where(
    visit => visit.exercise == exercise and visit.ending?.note is not none
  )?.ending?.note
}

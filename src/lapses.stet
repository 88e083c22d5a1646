// Saves visits as lapsed. One whose time has run out already reads that way, but until that's saved
// it holds its helper and its student, and another time or a clock that's set back can reopen it.
import ./access { Viewer }
import ./state { Lab, State, VisitKey }
import ./visit { Ending, Visit }
import ./visit_log

// Why lapses are being saved. `new_time` has the lab as it's about to be.
type Occasion = new_visit | new_time(Lab) | helper_removed

// Whether it ends a visit that would otherwise still be open.
fn Occasion.cuts_short(self, visit: Visit, now: Moment) -> Bool {
  match self {
    :new_visit => false
    :new_time(retimed) => visit.as_of(retimed, now).ending is not none
    :helper_removed => true
  }
}

// Frees the helpers and students of a lab's lapsed visits.
pub fn before_new_visit(edit state: State, viewer: Viewer, lab: Str, now: Moment) {
  claim keeps_ended(old state, state)

  keys = state.visits.keys_in_by(it => it.being_helped, :under(lab))
  save_lapses(edit state, viewer, keys, :new_visit, now)
}

// Ends the open visits of a helper who is being removed, in every lab.
pub fn for_removed_helper(edit state: State, viewer: Viewer, helper: Str, now: Moment) {
  claim keeps_ended(old state, state)

  keys = state.visits.keys_in_by(it => it.helping, :under(helper))
  save_lapses(edit state, viewer, keys, :helper_removed, now)
}

// Call this while the stored lab still has its old time, or the new one would reopen visits that
// had lapsed, or move their ends.
pub fn before_new_time(edit state: State, viewer: Viewer, lab: Str, retimed: Lab, now: Moment) {
  require retimed.closed_at is none
  claim if viewer.is_staff and (old state).labs.row(lab) is not none { succeeds }
  claim keeps_ended(old state, state)
  claim if succeeds {
    every key: VisitKey {
      if key.0 == lab {
        is_retimed(old state, state, key, retimed, now)
      } else {
        access.stored_visit(state, key) == access.stored_visit(old state, key)
      }
    }
  }

  // The index of open visits would do, but the claims above aren't proved from that.
  keys = state.visits.keys_in(:under(lab))
  save_lapses(edit state, viewer, keys, :new_time(retimed), now)
}

// Of these visits, one that has already lapsed is saved with the moment at which it did, and one
// that the occasion cuts short lapses now.
fn save_lapses(
  edit state: State,
  viewer: Viewer,
  keys: [VisitKey],
  occasion: Occasion,
  now: Moment,
) {
  claim if viewer.is_staff
      and (every key in keys {
        (old state).visits.row(key) is not none and (old state).labs.row(key.0) is not none
      }) {
    succeeds
  }

  claim keeps_ended(old state, state)
  claim if succeeds and occasion is :new_time(retimed) and retimed.closed_at is none {
    retimes_only(old state, state, keys, retimed, now)
  }

  for done, key in keys {
    invariant keeps_ended(old state, state)
    invariant if occasion is :new_time(retimed) and retimed.closed_at is none {
      retimes_only(old state, state, keys[..done], retimed, now)
    }

    if access.visit(state, viewer, key).ending is not none { continue }
    visit = visit_log.get(state, viewer, key, now)
    if visit.ending is not none or occasion.cuts_short(visit, now) {
      state.visits.put(key, access.for_staff(visit.lapsed_at(now)))
    }
  }
}

// No visit has been added or removed, and those that had ended are as they were.
spec fn keeps_ended(before: State, after: State) -> Bool {
  every key: VisitKey {
    if before.visits.row(key) is none {
      after.visits.row(key) is none
    } else {
      after.visits.row(key) is not none
        and (access.stored_visit(before, key)?.ending is none
          or access.stored_visit(after, key) == access.stored_visit(before, key))
    }
  }
}

// A visit that had ended or lapsed is saved as it was read. An open one lapses now if it has lasted
// twice the new time, and otherwise stays open.
spec fn is_retimed(before: State, after: State, key: VisitKey, retimed: Lab, now: Moment) -> Bool {
  lab = before.labs.row(key.0) else return true
  visit = access.stored_visit(before, key)?.as_of(lab, now) else return true
  if visit.ending is none and now - visit.began_at >= 1m * (2 * retimed.stuck_after_minutes) {
    access.stored_visit(after, key)
      == Visit { ..visit, ending: Ending { at: now, outcome: :lapsed } }
  } else {
    access.stored_visit(after, key) == visit
  }
}

// These visits have been retimed, and the rest are as they were.
spec fn retimes_only(
  before: State,
  after: State,
  keys: [VisitKey],
  retimed: Lab,
  now: Moment,
) -> Bool {
  every key: VisitKey {
    if keys.has(key) {
      is_retimed(before, after, key, retimed, now)
    } else {
      access.stored_visit(after, key) == access.stored_visit(before, key)
    }
  }
}

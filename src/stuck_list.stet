// Ranks the students in a lab who need help. The list that staff read and the choice of the next
// student both come from here, so they can't disagree.
import error
import ./access { Viewer }
import ./classes { Class }
import ./progress { Work }
import ./standing { Standing, Status }
import ./state { State }
import ./stuck { Timing, needs_help }
import ./visit_log

// All that a lab's list is worked out from. Its calls borrow from this.
pub type StuckList {
  pub readonly timing: Timing,
  lab_classes: List<Class>,
  standings: Map<Text, Standing>,  // by the student's name
}

pub fn StuckList.new(state: State, viewer: Viewer, lab: Str, now: Moment) -> StuckList {
  timing = error.found(state.labs.get(lab)).timing(now)
  lab_classes = classes.in_lab(state, viewer, lab)
  var standings = Map<Text, Standing>()
  for student, attempts in classes.attempt_counts(lab_classes) {
    standings[student] = Standing { attempts }
  }

  for (_, visit) in visit_log.oldest_first(state, viewer, lab, now) {
    standings[visit.student.name].visits.push(visit)
  }

  StuckList { timing, lab_classes, standings }
}

// An entry in the list. `has_moved_on` means that the student has attempted another exercise since
// this one.
pub data Call {
  class: read Class,
  work: read Work,
  has_moved_on: Bool,
  standing: read Standing,
  status: Status,
  waiting_since: Moment,
}

pub fn StuckList.calls(self) -> List<Call> { calls_for_help(@lab_classes, @standings, @timing) }

// The student's name and the exercise of the first entry that's waiting.
pub fn StuckList.first_waiting(self) -> (Text, Text)? {
  calls = @calls()
  call = try calls.first_where(call => call.status is :waiting)
  (copy call.work.student, copy call.class.name)
}

spec fn Call.is_for(self, class: Class, work: Work) -> Bool {
  @class.name == class.name and identical(@work, work)
}

// Only rows that have no id can have the same one.
spec fn is_later(work: Work, other: Work) -> Bool {
  if work.last_attempt_id == other.last_attempt_id {
    work.progress.last_attempt_at > other.progress.last_attempt_at
  } else {
    work.last_attempt_id > other.last_attempt_id
  }
}

// Within each status, those who are still at the exercise come first, and then those who have
// waited longest.
fn calls_for_help(
  lab_classes: [Class],
  standings: Map<Text, Standing>,
  timing: Timing,
) -> List<Call> {
  // Everyone who needs help is listed, and nobody else, whatever visits they've had.
  claim every class in lab_classes {
    every work in class.works {
      if needs_help(work.progress, timing) {
        any call in result { call.is_for(class, work) }
      }
    }
  }

  claim every call in result {
    needs_help(call.work.progress, timing) and any class in lab_classes {
      any work in class.works { call.is_for(class, work) }
    }
  }

  // A student has moved on just if they've made a later attempt in the lab.
  claim every call in result {
    call.has_moved_on == any class in lab_classes {
      any work in class.works {
        work.student == call.work.student and is_later(work, call.work)
      }
    }
  }

  last_attempts = classes.last_attempts(lab_classes)
  var calls = List<Call>()
  for class in lab_classes {
    for work in class.works {
      if stuck.reasons(work.progress, timing).is_empty() { continue }
      has_moved_on = work.recency() < last_attempts[work.student]
      standing = standings[work.student]
      waiting_since = standing.waiting_since(work.progress.progressed_at)
      status = standing.status(timing)
      calls.push(Call { class, work, has_moved_on, standing, status, waiting_since })
    }
  }

  calls.sort_by(call => (Int(call.status), call.has_moved_on, call.waiting_since))
  calls
}

// Reads everyone's work on a lab's exercises, for the staff's reports.
import error
import ./access { Viewer }
import ./exercise { Exercise }
import ./order { Order }
import ./progress { Work }
import ./state { ProgressKey, State }
import ./stuck { Stuck, Timing }

// An exercise, and the work of everyone who has attempted it.
pub data Class { name: Text, exercise: Exercise, works: List<Work> }

// No two of an exercise's rows have the same student's name. The store refuses any write that
// would make this false, by the index in `ProgressIndexes`.
pub spec fn names_differ(state: State) -> Bool {
  every one: ProgressKey {
    every other: ProgressKey {
      if one.0 == other.0
          and one.1 == other.1
          and access.work_at(state, one) is some(work)
          and access.work_at(state, other)?.student == work.student {
        one == other
      }
    }
  }
}

// Whether this is a stored exercise, with all of its rows and no others.
pub spec fn Class.is_stored_in(self, state: State, lab_id: Str) -> Bool {
  has_no_others = every work in @works {
    any key: ProgressKey {
      key.0 == lab_id and key.1 == @name and identical(access.work_at(state, key), some(work))
    }
  }

  has_all = every id: Text {
    if access.work_at(state, (lab_id, @name, id)) is some(work) {
      any listed in @works { identical(listed, work) }
    }
  }

  identical(state.exercises.row((lab_id, @name)), some(@exercise)) and has_no_others and has_all
}

pub fn on_exercise(state: State, viewer: Viewer, lab_id: Str, name: Str) -> Class {
  claim if viewer.is_staff {
    succeeds == (state.exercises.row((lab_id, name)) is not none)
  }

  claim if succeeds { result.name == name and result.is_stored_in(state, lab_id) }
  claim if succeeds and names_differ(state) { result.works.all_distinct(work => work.student) }

  exercise = error.found(state.exercises.get((lab_id, name)))
  works = state.progress.keys_in(:under((lab_id, name))).map(key => {
    stored = state.progress.get(key) else panic("a listed row is missing")
    error.found(access.read_work(viewer, stored))
  })

  Class { name, exercise, works }
}

pub fn in_lab(state: State, viewer: Viewer, lab_id: Str) -> List<Class> {
  claim if viewer.is_staff { succeeds == (state.labs.row(lab_id) is not none) }
  claim if succeeds {
    every class in result { class.is_stored_in(state, lab_id) }
  }

  claim if succeeds {
    every name: Text {
      if state.exercises.row((lab_id, name)) is not none {
        any class in result { class.name == name }
      }
    }
  }

  _ = error.found(state.labs.get(lab_id))
  state.exercises.all()
    .under(lab_id)
    .keys()
    .map(((_, name)) => on_exercise(state, viewer, lab_id, name))
}

pub fn Class.order(self) -> Order { Order.infer(@exercise.check_count(), @works) }

pub fn Class.stuck(self, timing: Timing) -> List<Stuck> {
  claim every work in @works {
    if stuck.needs_help(work.progress, timing) {
      any one in result { identical(one.work, work) }
    }
  }

  claim every one in result {
    stuck.needs_help(one.work.progress, timing) and any work in @works { identical(one.work, work) }
  }

  order = @order()
  @works.filter_map(work => stuck.diagnose(work, order, timing))
}

// The recency of each student's last attempt in the lab, at any exercise.
pub fn last_attempts(classes: [Class]) -> Map<Text, (Text, Moment)> {
  claim every class in classes {
    every work in class.works {
      result.get(work.student) is some(last) and work.recency() <= last
    }
  }

  claim every student, last in result {
    any class in classes {
      any work in class.works { work.student == student and work.recency() == last }
    }
  }

  var found = Map<Text, (Text, Moment)>()
  for class in classes {
    for work in class.works {
      recency = work.recency()
      if found.get(work.student) is some(latest) and recency < latest { continue }
      found[work.student] = recency
    }
  }

  found
}

// How many attempts each student in the lab has made, at all of its exercises.
pub fn attempt_counts(classes: [Class]) -> Map<Text, Int> {
  var counts = Map<Text, Int>()
  for class in classes {
    for work in class.works {
      counts.get_or_insert(work.student, 0) += work.progress.attempts
    }
  }

  counts
}

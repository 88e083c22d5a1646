// Reads everyone's work on a lab's exercises, for the staff's reports.
import error
import ./access { Viewer }
import ./exercise { Exercise }
import ./order { Order }
import ./progress { Work }
import ./state { State }
import ./stuck { Stuck, Timing }

// An exercise, and the work of everyone who has attempted it.
pub data Class { name: Text, exercise: Exercise, works: List<Work> }

pub fn on_exercise(state: State, viewer: Viewer, lab_id: Str, name: Str) -> Class {
  exercise = error.found(state.exercises.get((lab_id, name)))
  rows = state.progress.all().under((lab_id, name)).values()
  Class { name, exercise, works: rows.filter_map(stored => access.read_work(viewer, stored)) }
}

pub fn in_lab(state: State, viewer: Viewer, lab_id: Str) -> List<Class> {
  _ = error.found(state.labs.get(lab_id))
  state.exercises.all()
    .under(lab_id)
    .keys()
    .map(((_, name)) => on_exercise(state, viewer, lab_id, name))
}

pub fn Class.order(self) -> Order { Order.infer(@exercise.check_count(), @works) }

pub fn Class.stuck(self, timing: Timing) -> List<Stuck> {
  order = @order()
  @works.filter_map(work => stuck.diagnose(work, order, timing))
}

// When each student in the lab last made an attempt, at any exercise.
pub fn last_attempts(classes: [Class]) -> Map<Text, Moment> {
  var times = Map<Text, Moment>()
  for class in classes {
    for work in class.works {
      edit latest = times.get_or_insert(work.student, work.progress.last_attempt_at)
      latest = max(latest, work.progress.last_attempt_at)
    }
  }

  times
}

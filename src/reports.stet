// The routes that show staff how a whole class is doing. Each report is worked out from the stored
// progress when it's asked for, so it's never stale.
import json { Json }
import server/http { Request }
import server/verbs { Verbs }
import ./access { Staff, Viewer }
import ./classes { Class }
import ./exercise { Exercise }
import ./groups { Group, Stage }
import ./order { Order }
import ./progress { Check, Work }
import ./state { database, ProgressKey, State }

pub fn add_routes(edit router: http.Router<Text>) {
  router.read("GET /labs/:lab/exercises", list_exercises)
  router.read("GET /labs/:lab/groups", show_groups)
  router.read("GET /labs/:lab/order", show_order)
}

data ExerciseView is Json { exercise: Text, students: Int, finished: Int }
data ExercisesView is Json { exercises: List<ExerciseView> }

fn list_exercises(staff: Staff, request: Request, lab: Str) -> ExercisesView {
  database.read(request, state => {
    exercises = classes.in_lab(state, access.staff_viewer(staff), lab).map(class => ExerciseView {
      exercise: class.name,
      students: class.works.size,
      finished: class.works.count(work => work.progress.is_finished()),
    })

    ExercisesView { exercises }
  })
}

// The name is in the query, since it may have a slash in it.
data OneExercise is http.Query { exercise: Text }

data MemberView is Json { student: Text, also_failing: List<Text> }
data GroupView is Json { stage: Stage, failing: List<Text>, students: List<MemberView> }
data GroupsView is Json { groups: List<GroupView> }

spec fn times_listed(view: GroupsView, student: Str) -> Int {
  view.groups.sum(group => group.students.count(member => member.student == student))
}

// Whether the student's recorded progress is failing a check with this name.
spec fn is_failing(work: Work, exercise: Exercise, name: Text) -> Bool {
  any check: Check {
    exercise.name_at(check) == name and work.progress.is_failing(check)
  }
}

// Whether these names cover over half as many checks as the student is failing, if they fail any.
spec fn are_most_failures(names: [Text], work: Work, exercise: Exercise) -> Bool {
  work.progress.failure_count() == 0 or any checks: Set<Check> {
    exercise.are_named(checks, names) and 2 * checks.size > work.progress.failure_count()
  }
}

spec fn GroupView.is_true_of(self, work: Work, exercise: Exercise) -> Bool {
  (@stage is :never_compiled) == not work.progress.has_compiled()
    and (@stage is :no_results) == work.progress.compiled_without_results()
    and (@stage is :finished) == work.progress.has_finished()
    and are_most_failures(@failing, work, exercise)
    and every name in @failing { is_failing(work, exercise, name) }
}

fn group_view(exercise: Exercise, group: Group) -> GroupView {
  claim result.stage == group.stage and exercise.are_named(group.shared, result.failing)
  claim result.students.size == group.members.size
  claim every at, member in group.members { result.students[at].student == member.student }
  claim every student: Text {
    result.students.count(member => member.student == student)
      == group.members.count(member => member.student == student)
  }

  students = group.members.map(member => MemberView {
    student: member.student,
    also_failing: exercise.names_of(member.failing.difference(group.shared)),
  })

  GroupView { stage: group.stage, failing: exercise.names_of(group.shared), students }
}

fn class_groups(class: Class) -> GroupsView {
  claim every student: Text {
    times_listed(result, student) == class.works.count(work => work.student == student)
  }

  claim every group in result.groups {
    every member in group.students {
      any work in class.works {
        work.student == member.student and group.is_true_of(work, class.exercise)
      }
    }
  }

  GroupsView { groups: groups.cluster(class.works).map(group => group_view(class.exercise, group)) }
}

fn stored_groups(state: State, viewer: Viewer, lab: Str, name: Str) -> GroupsView {
  claim if viewer.is_staff { succeeds == (state.exercises.row((lab, name)) is not none) }

  // Each student who has a stored row for the exercise is in exactly one group.
  claim if succeeds and classes.names_differ(state) {
    every id: Text {
      if access.work_at(state, (lab, name, id)) is some(work) {
        times_listed(result, work.student) == 1
      }
    }
  }

  // Everyone who is listed has such a row, and by that row is failing all that their group is,
  // which is over half of their failures.
  claim if succeeds and state.exercises.row((lab, name)) is some(exercise) {
    every group in result.groups {
      every member in group.students {
        any key: ProgressKey {
          key.0 == lab
            and key.1 == name
            and access.work_at(state, key) is some(work)
            and work.student == member.student
            and group.is_true_of(work, exercise)
        }
      }
    }
  }

  class_groups(classes.on_exercise(state, viewer, lab, name))
}

fn show_groups(staff: Staff, request: Request, lab: Str, wanted: OneExercise) -> GroupsView {
  database.read(
    request,
    state => stored_groups(state, access.staff_viewer(staff), lab, wanted.exercise),
  )
}

data PrerequisiteView is Json { check: Text, students: Int, exceptions: Int }
data CheckView is Json { check: Text, passed_by: Int, usually_after: List<PrerequisiteView> }
data OrderView is Json { checks: List<CheckView> }

fn check_view(class: Class, order: Order, check: Check) -> CheckView {
  usually_after = order.before(check).map(earlier => PrerequisiteView {
    check: class.exercise.name(earlier.check),
    students: earlier.students,
    exceptions: earlier.exceptions,
  })

  CheckView {
    check: class.exercise.name(check),
    passed_by: class.works.count(work => work.progress.first_passed.has(check)),
    usually_after,
  }
}

// The checks are listed roughly as students meet them, with the fewest prerequisites first.
fn show_order(staff: Staff, request: Request, lab: Str, wanted: OneExercise) -> OrderView {
  database.read(request, state => {
    class = classes.on_exercise(state, access.staff_viewer(staff), lab, wanted.exercise)
    order = class.order()
    var checks =
      List.filled_by(class.exercise.check_count(), check => check_view(class, order, check))
    checks.sort_by(view => (view.usually_after.size, -view.passed_by, view.check[..]))
    OrderView { checks }
  })
}

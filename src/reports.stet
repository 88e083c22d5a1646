// The routes that show staff how a whole class is doing. Each report is worked out from the stored
// progress when it's asked for, so it's never stale.
import json { Json }
import server/http { Request }
import server/verbs { Verbs }
import ./access { Staff }
import ./classes { Class }
import ./exercise { Exercise }
import ./groups { Group, Stage }
import ./order { Order }
import ./progress { Check }
import ./state { database }

pub fn add_routes(edit router: http.Router<Text>) {
  router.read("GET /labs/:lab/exercises", list_exercises)
  router.read("GET /labs/:lab/groups", show_groups)
  router.read("GET /labs/:lab/order", show_order)
}

data ExerciseView is Json { exercise: Text, students: Int, finished: Int }
data ExercisesView is Json { exercises: List<ExerciseView> }

fn list_exercises(staff: Staff, request: Request, lab: Str) -> ExercisesView {
  database.read(request, state => {
    exercises = classes.in_lab(state, access.staff_viewer(staff), lab).map(class => ExerciseView {
      exercise: class.name,
      students: class.works.size,
      finished: class.works.count(work => work.progress.is_finished()),
    })

    ExercisesView { exercises }
  })
}

// The name is in the query, since it may have a slash in it.
data OneExercise is http.Query { exercise: Text }

data MemberView is Json { student: Text, also_failing: List<Text> }
data GroupView is Json { stage: Stage, failing: List<Text>, students: List<MemberView> }
data GroupsView is Json { groups: List<GroupView> }

fn group_view(exercise: Exercise, group: Group) -> GroupView {
  students = group.members.map(member => MemberView {
    student: member.student,
    also_failing: exercise.names_of(member.failing.difference(group.shared)),
  })

  GroupView { stage: group.stage, failing: exercise.names_of(group.shared), students }
}

fn show_groups(staff: Staff, request: Request, lab: Str, wanted: OneExercise) -> GroupsView {
  database.read(request, state => {
    class = classes.on_exercise(state, access.staff_viewer(staff), lab, wanted.exercise)
    GroupsView {
      groups: groups.cluster(class.works).map(group => group_view(class.exercise, group)),
    }
  })
}

data PrerequisiteView is Json { check: Text, students: Int, exceptions: Int }
data CheckView is Json { check: Text, passed_by: Int, usually_after: List<PrerequisiteView> }
data OrderView is Json { checks: List<CheckView> }

fn check_view(class: Class, order: Order, check: Check) -> CheckView {
  usually_after = order.before(check).map(earlier => PrerequisiteView {
    check: class.exercise.name(earlier.check),
    students: earlier.students,
    exceptions: earlier.exceptions,
  })

  CheckView {
    check: class.exercise.name(check),
    passed_by: class.works.count(work => work.progress.first_passed.has(check)),
    usually_after,
  }
}

// The checks are listed roughly as students meet them, with the fewest prerequisites first.
fn show_order(staff: Staff, request: Request, lab: Str, wanted: OneExercise) -> OrderView {
  database.read(request, state => {
    class = classes.on_exercise(state, access.staff_viewer(staff), lab, wanted.exercise)
    order = class.order()
    var checks =
      List.filled_by(class.exercise.check_count(), check => check_view(class, order, check))
    checks.sort_by(view => (view.usually_after.size, -view.passed_by, view.check[..]))
    OrderView { checks }
  })
}

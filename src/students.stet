// The routes that show one student's progress. Nothing here depends on anyone else's attempts.
import error
import json { Json }
import server/http { Request, SignedIn }
import server/verbs { Verbs }
import ./access { Staff, Viewer }
import ./exercise { Exercise }
import ./progress { Progress }
import ./state { database, State }
import ./stuck { Reason, Timing }

pub fn add_routes(edit router: http.Router<Text>) {
  router.read("GET /labs/:lab/progress", show_own)
  router.read("GET /labs/:lab/students/:name", show_student)
}

data ProgressView is Json {
  exercise: Text,
  finished: Bool,
  stuck_because: List<Reason>,
  attempts: Int,
  compile_errors_in_a_row: Int,
  passed: List<Text>,
  failing: List<Text>,
  ever_passed: List<Text>,
  last_attempt_at: Moment,
  progressed_at: Moment,
}

data StudentView is Json { exercises: List<ProgressView> }

fn progress_view(
  name: Str,
  exercise: Exercise,
  progress: Progress,
  timing: Timing,
) -> ProgressView {
  ProgressView {
    exercise: name,
    finished: progress.is_finished(),
    stuck_because: stuck.reasons(progress, timing),
    attempts: progress.attempts,
    compile_errors_in_a_row: progress.compile_errors_in_a_row,
    passed: exercise.names_of(progress.passing()),
    failing: exercise.names_of(progress.failing()),
    ever_passed: exercise.names_of(Set.of(progress.first_passed.keys())),
    last_attempt_at: progress.last_attempt_at,
    progressed_at: progress.progressed_at,
  }
}

fn student_view(
  state: State,
  viewer: Viewer,
  lab_id: Str,
  student_id: Str,
  now: Moment,
) -> StudentView {
  timing = error.found(state.labs.get(lab_id)).timing(now)
  var exercises = List<ProgressView>()
  for ((_, name), exercise) in state.exercises.all().under(lab_id).to_list() {
    stored = state.progress.get((lab_id, name, student_id)) else continue
    work = error.found(access.read_work(viewer, stored))
    exercises.push(progress_view(name, exercise, work.progress, timing))
  }

  StudentView { exercises }
}

fn show_own(caller: SignedIn<Text>, request: Request, lab: Str) -> StudentView {
  (viewer, now) = (access.viewer_for(caller), Clock.now())
  database.read(request, state => student_view(state, viewer, lab, caller.id, now))
}

fn show_student(staff: Staff, request: Request, lab: Str, name: Str) -> StudentView {
  student = error.found(database.members().by_name(name))
  (viewer, now) = (access.staff_viewer(staff), Clock.now())
  database.read(request, state => student_view(state, viewer, lab, student.id, now))
}

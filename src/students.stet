// The routes that show one student's progress. Nothing here depends on anyone else's attempts.
import error
import json { Json }
import server/http { Request, SignedIn }
import server/private_rows { Private }
import server/verbs { Verbs }
import ./access { Staff, Viewer }
import ./exercise { Exercise }
import ./progress { Progress, Work }
import ./state { database, ProgressKey, State, VisitKey }
import ./stuck { Reason, Timing }
import ./visit { Visit }

pub fn add_routes(edit router: http.Router<Text>) {
  router.read("GET /labs/:lab/progress", show_own)
  router.read("GET /labs/:lab/students/:name", show_student)
}

data ProgressView is Json {
  exercise: Text,
  finished: Bool,
  stuck_because: List<Reason>,
  attempts: Int,
  compile_errors_in_a_row: Int,
  passed: List<Text>,
  failing: List<Text>,
  ever_passed: List<Text>,
  last_attempt_at: Moment,
  progressed_at: Moment,
}

data StudentView is Json { exercises: List<ProgressView> }

fn progress_view(
  name: Str,
  exercise: Exercise,
  progress: Progress,
  timing: Timing,
) -> ProgressView {
  ProgressView {
    exercise: name,
    finished: progress.is_finished(),
    stuck_because: stuck.reasons(progress, timing),
    attempts: progress.attempts,
    compile_errors_in_a_row: progress.compile_errors_in_a_row,
    passed: exercise.names_of(progress.passing()),
    failing: exercise.names_of(progress.failing()),
    ever_passed: exercise.names_of(Set.of(progress.first_passed.keys())),
    last_attempt_at: progress.last_attempt_at,
    progressed_at: progress.progressed_at,
  }
}

// `rows` has the student's row for each exercise, if they've attempted it.
fn progress_views(
  viewer: Viewer,
  exercises: [((Text, Text), Exercise)],
  rows: [Private<Work>?],
  timing: Timing,
) -> List<ProgressView> {
  var views = List<ProgressView>()
  for at, ((_, name), exercise) in exercises {
    stored = rows[at] else continue
    work = error.found(access.read_work(viewer, stored))
    views.push(progress_view(name, exercise, work.progress, timing))
  }

  views
}

fn student_view(
  state: State,
  viewer: Viewer,
  lab_id: Str,
  student_id: Str,
  now: Moment,
) -> StudentView {
  timing = error.found(state.labs.get(lab_id)).timing(now)
  exercises = state.exercises.all().under(lab_id).to_list()
  rows = exercises.map((((_, name), _)) => state.progress.get((lab_id, name, student_id)))
  StudentView { exercises: progress_views(viewer, exercises, rows, timing) }
}

fn own_view(state: State, viewer: Viewer, lab_id: Str, now: Moment) -> StudentView {
  student_view(state, viewer, lab_id, viewer.id, now)
}

fn show_own(caller: SignedIn<Text>, request: Request, lab: Str) -> StudentView {
  (viewer, now) = (access.viewer_for(caller), Clock.now())
  database.read(request, state => own_view(state, viewer, lab, now))
}

fn show_student(staff: Staff, request: Request, lab: Str, name: Str) -> StudentView {
  student = error.found(database.members().by_name(name))
  (viewer, now) = (access.staff_viewer(staff), Clock.now())
  database.read(request, state => student_view(state, viewer, lab, student.id, now))
}

// The rest of this file only exists to be proved. An attempt changes its student's row, and may add
// to its exercise's checks. Neither shows in another student's reply.

type Answer = replied(StudentView) | refused(error.Error)

fn answer_to(state: State, viewer: Viewer, lab_id: Str, now: Moment) -> Answer {
  :replied(own_view(state, viewer, lab_id, now) catch refusal { return :refused(refusal) })
}

// Adding, changing or removing a classmate's row changes neither the reply nor a refusal.
pub fn classmates_are_hidden(
  edit state: State,
  viewer: Viewer,
  lab_id: Str,
  now: Moment,
  key: ProgressKey,
  row: Private<Work>?,
) -> ProofOnly<Bool> fails nothing {
  claim result

  if key.2 == viewer.id { return proof_only(true) }
  before = answer_to(state, viewer, lab_id, now)
  if row is some(stored) { state.progress.put(key, stored) } else { state.progress.remove(key) }
  after = answer_to(state, viewer, lab_id, now)
  proof_only(identical(before, after))
}

// Nor does any visit, even one to them. So none restarts their timer, or shows them a note.
pub fn visits_are_hidden(
  edit state: State,
  viewer: Viewer,
  lab_id: Str,
  now: Moment,
  key: VisitKey,
  row: Private<Visit>?,
) -> ProofOnly<Bool> fails nothing {
  claim result

  before = answer_to(state, viewer, lab_id, now)
  if row is some(stored) { state.visits.put(key, stored) } else { state.visits.remove(key) }
  after = answer_to(state, viewer, lab_id, now)
  proof_only(identical(before, after))
}

// Nor do the checks that only a classmate's attempts have named.
pub fn new_checks_are_hidden(
  name: Str,
  earlier: Exercise,
  later: Exercise,
  progress: Progress,
  timing: Timing,
) -> ProofOnly<Bool> {
  claim result

  before = progress_view(name, earlier, progress, timing)
  after = progress_view(name, later, progress, timing)
  proof_only(not later.extends(earlier) or before == after)
}

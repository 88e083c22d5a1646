// Who may do what. Handlers don't test the caller themselves.
import error
import server/http
import server/members
import server/private_rows { Private }
import server/saved_state { Tx }
import server/verbs
import ./progress { Attempt, Progress }
import ./roles { instructor_rank }
import ./state { ProgressKey, State }

pub type Instructor = verbs.HasRole<Text, instructor_rank>

// An assistant or the instructor.
pub type Staff = http.Staff<Text>

// The right to manage the accounts of students and assistants, which only the instructor has.
pub fn over_accounts(staff: Staff) -> members.Permission {
  if staff.role < instructor_rank { fail error.forbidden() }
  members.as_staff(staff)
}

// A lab's checker, which may record attempts in that lab, and read nothing.
pub check Checker { pub readonly lab: Text }

// Another lab's checker gets 404, as if this lab didn't exist.
pub fn checker_for(state: State, tx: Tx, lab: Str) -> Checker {
  if not state.is_checker(lab, tx.user_id) { fail error.not_found() }
  Checker { lab }
}

// This is here because it has to look inside the student's row, which it shows to nobody.
pub fn Checker.record(
  self,
  edit state: State,
  exercise: Str,
  student: Str,
  attempt: Attempt,
  now: Moment,
) {
  key: ProgressKey = (@lab, exercise, student)
  var progress = Progress(now)
  if state.progress.get(key) is some(stored) {
    progress = stored.read(private_rows.read_as(student)) else panic("a row has the wrong owner")
  }

  progress.record(attempt, now)
  state.progress.put(key, Private(student, progress))
}

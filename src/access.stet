// Who may do what. Handlers don't test the caller themselves.
import error
import server/http
import server/members
import server/private_rows { Private }
import server/saved_state { Tx }
import server/verbs
import ./progress { Attempt, Progress, Work }
import ./roles { Role, instructor_rank }
import ./state { ProgressKey, State, VisitKey }
import ./visit { Visit }

pub type Instructor = verbs.HasRole<Text, instructor_rank>

// An assistant or the instructor.
pub type Staff = http.Staff<Text>

// The right to manage the accounts of students and assistants, which only the instructor has.
pub fn over_accounts(staff: Staff) -> members.Permission {
  if staff.role < instructor_rank { fail error.forbidden() }
  members.as_staff(staff)
}

// The caller's account, which may have been removed since their request was let in.
pub fn caller_in(tx: Tx) -> members.Member { tx.members.get(tx.user_id) else fail error.new(401) }

// Someone who is asking to see progress or visits.
pub check Viewer { pub readonly id: Text, pub readonly is_staff: Bool }

pub fn viewer_for(caller: http.SignedIn<Text>) -> Viewer {
  claim result.id == caller.id
  claim if caller.role == Role.student.rank { not result.is_staff }
  claim if caller.role == Role.assistant.rank or caller.role == Role.instructor.rank {
    result.is_staff
  }

  Viewer { id: caller.id, is_staff: caller.role >= Role.assistant.rank }
}

pub fn staff_viewer(staff: Staff) -> Viewer { viewer_for(http.caller_of_staff(staff)) }

// What a row holds. Only claims can call these.
pub spec fn contents(stored: Private<Work>) -> Work? {
  stored.read(private_rows.read_as(stored.owner))
}

pub spec fn work_at(state: State, key: ProgressKey) -> Work? {
  contents(try state.progress.row(key))
}

// Staff may see anyone's work, and a student only their own.
pub fn read_work(viewer: Viewer, stored: Private<Work>) -> Work? {
  claim (result is not none) == (viewer.is_staff or stored.owner == viewer.id)
  claim if result is not none { identical(result, contents(stored)) }

  stored.read(private_rows.read_as(if viewer.is_staff { stored.owner } else { viewer.id }))
}

// Visits belong to the staff as a whole, and not to the students whom they're about.
const staff_owner = "staff"

pub fn for_staff(take visit: Visit) -> Private<Visit> { Private(staff_owner, visit) }

// What a visit's row holds. Only claims can call this.
pub spec fn stored_visit(state: State, key: VisitKey) -> Visit? {
  stored = try state.visits.row(key)
  stored.read(private_rows.read_as(stored.owner))
}

// A student can't read any visit, even their own.
pub fn visit(state: State, viewer: Viewer, key: VisitKey) -> Visit {
  claim succeeds == (viewer.is_staff and state.visits.row(key) is not none)
  claim if succeeds { stored_visit(state, key) == result }

  if not viewer.is_staff { fail error.forbidden() }
  stored = error.found(state.visits.get(key))
  stored.read(private_rows.read_as(stored.owner)) else panic("a row has the wrong owner")
}

pub fn may_end(tx: Tx, visit: Visit) -> Bool {
  tx.user_id == visit.helper.id or tx.role >= instructor_rank
}

// A lab's checker, which may record attempts in that lab, and read nothing.
pub check Checker { pub readonly lab: Text }

// Another lab's checker gets 404, as if this lab didn't exist.
pub fn checker_for(state: State, tx: Tx, lab: Str) -> Checker {
  claim succeeds == (state.labs.row(lab) is some(found) and found.checker == tx.user_id)
  claim if succeeds { result.lab == lab }

  if not state.is_checker(lab, tx.user_id) { fail error.not_found() }
  Checker { lab }
}

// This is here because it has to look inside the student's row, which it shows to nobody.
pub fn Checker.record(
  self,
  edit state: State,
  exercise: Str,
  student: members.Member,
  attempt: Attempt,
  attempt_id: Str,
  now: Moment,
) {
  // It carries on from the student's stored row, and starts afresh only if they have none.
  spec own = (@lab, exercise, student.id)
  claim work_at(state, own) is some(work) and match work_at(old state, own) {
    some(was) =>
      work.student == was.student and identical(work.progress, was.progress.after(attempt, now))
    none =>
      work.student == student.name and identical(work.progress, Progress(now).after(attempt, now))
  }

  claim state.progress.row(own)?.owner == student.id
  claim work_at(state, own)?.last_attempt_id == attempt_id

  // Nobody else's row changes, and nor does the student's for another exercise or lab.
  claim state.progress.differs_only_at(old state.progress, own)
  claim identical(state.labs, old state.labs) and identical(state.exercises, old state.exercises)

  key: ProgressKey = (@lab, exercise, student.id)
  var work = Work { student: student.name, progress: Frozen.of(Progress(now)) }
  if state.progress.get(key) is some(stored) {
    work = stored.read(private_rows.read_as(student.id)) else panic("a row has the wrong owner")
  }

  work.progress.edit_value(progress => progress.record(attempt, now))
  work.last_attempt_id = attempt_id
  state.progress.put(key, Private(student.id, work))
}

// Who may do what. Handlers don't test the caller themselves.
import error
import server/http
import server/members
import server/verbs
import ./roles { instructor_rank }

pub type Instructor = verbs.HasRole<Text, instructor_rank>

// An assistant or the instructor.
pub type Staff = http.Staff<Text>

// The right to manage the accounts of students and assistants, which only the instructor has.
pub fn over_accounts(staff: Staff) -> members.Permission {
  if staff.role < instructor_rank { fail error.forbidden() }
  members.as_staff(staff)
}

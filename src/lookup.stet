// Finds the lab or the student that a write is about, or else refuses the request.
import error
import server/members
import server/saved_state { Tx }
import ./roles { Role }
import ./state { Lab, State }

pub fn lab_if_open(state: State, lab: Str) -> Lab {
  found = error.found(state.labs.get(lab))
  if found.closed_at is not none {
    fail error.conflict("The lab is closed.", code: "lab_closed")
  }

  found
}

pub fn student_named(tx: Tx, name: Str) -> members.Member {
  student = tx.members.by_name(name) else fail unknown_student()
  if student.role != Role.student.rank { fail unknown_student() }
  student
}

fn unknown_student() -> error.Error {
  error.new(422, "No student has that name.", code: "unknown_student")
}

// Who may do what. Handlers don't test the caller themselves.
import server/verbs
import ./roles { instructor_rank }

pub type Instructor = verbs.HasRole<Text, instructor_rank>

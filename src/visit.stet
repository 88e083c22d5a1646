// One member of staff going to one student about one exercise.
import json { Json }

// The name is kept with the id, since a visit outlasts its helper's account.
pub data Person { id: Text, name: Text }

pub type Note = Text where 1 <= it.size <= 500
pub type Outcome = helped | away | cancelled
pub Outcome is Json

pub data Ending { at: Moment, outcome: Outcome, note: Note? = none }

pub data Visit {
  student: Person,
  exercise: Text,
  helper: Person,
  began_at: Moment,
  ending: Ending? = none,
}

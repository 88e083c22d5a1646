// One member of staff going to one student about one exercise.

// The name is kept with the id, since a visit outlasts its helper's account.
pub data Person { id: Text, name: Text }

pub data Visit { student: Person, exercise: Text, helper: Person, began_at: Moment }

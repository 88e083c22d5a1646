// One member of staff going to one student about one exercise.
import json { Json }
import ./state { Lab }

// The name is kept with the id, since a visit outlasts its helper's account.
pub data Person { id: Text, name: Text }

pub type Note = Text where 1 <= it.size <= 500
pub type Outcome = helped | away | cancelled | lapsed
pub Outcome is Json

// If the student was away, `attempts` is how many they had made in the lab. That shows whether
// they've made another since, which times can't if they tie or the clock goes back.
pub data Ending { at: Moment, outcome: Outcome, note: Note? = none, attempts: Int? = none }

pub data Visit {
  student: Person,
  exercise: Text,
  helper: Person,
  began_at: Moment,
  ending: Ending? = none,
}

pub fn Visit.has_helped(self) -> Bool { @ending?.outcome == :helped }

// Ends it as lapsed, unless it has already ended.
pub fn Visit.lapsed_at(self, at: Moment) -> Visit {
  Visit { ..self, ending: @ending else Ending { at, outcome: :lapsed } }
}

// Nothing is written at the moment when a visit's time runs out or its lab closes. So a stored one
// may look open when it isn't, and has to be read through this.
pub fn Visit.as_of(self, lab: Lab, now: Moment) -> Visit {
  claim result == Visit { ..self, ending: result.ending }
  claim if @ending is not none { result == self }

  // A forgotten visit holds nobody for longer than twice the lab's time, or once the lab is closed.
  spec limit = 1m * (2 * lab.stuck_after_minutes)
  claim (result.ending is none)
    == (@ending is none and lab.closed_at is none and now - @began_at < limit)
  claim if @ending is none and result.ending is some(ending) {
    ending.outcome is :lapsed
      and ending.note is none
      and if lab.closed_at is some(closing) and closing - @began_at < limit {
        ending.at == closing
      } else {
        ending.at == @began_at + limit
      }
  }

  longest = 2m * lab.stuck_after_minutes
  if (lab.closed_at else now) - @began_at >= longest { return @lapsed_at(@began_at + longest) }
  if lab.closed_at is some(closing) { @lapsed_at(closing) } else { self }
}

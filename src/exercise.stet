// An exercise's checks. Progress refers to a check by its number, so each name is stored once
// however many students and attempts mention it.
import server/store
import ./progress { Check, max_checks }

pub type ExerciseName = Text where 1 <= it.size <= 200
pub type CheckName = Text where 1 <= it.size <= 200

// A check's number is its position in `names`, which only grows.
pub type Exercise { names: List<CheckName> = [] } where names.size <= max_checks
pub Exercise is store.Row

pub data TooManyChecks {}

pub fn Exercise.new() -> Exercise { Exercise {} }

pub fn Exercise.check_count(self) -> Int { @names.size }

// Returns the check's number, giving it the next one if its name is new.
fn Exercise.number(edit self, name: CheckName) -> Check {
  claim if succeeds { @names.get(result) == name }
  claim if succeeds and (old @names).has(name) { result == (old @names).find(name) }
  claim @names == old @names or @names == old @names + [name]

  if @names.find(name) is some(check) { return check }
  if @names.size == max_checks { fail TooManyChecks {} }
  @names.push(name)
  @names.size - 1
}

pub fn Exercise.numbers(edit self, names: [CheckName]) -> Set<Check> {
  var checks = Set<Check>()
  for name in names { checks.add(@number(name)) }
  checks
}

pub fn Exercise.name(self, check: Check) -> Text {
  @names.get(check) else panic("a check has no name")
}

// These are sorted, since the order of their numbers depends on other students' attempts.
pub fn Exercise.names_of(self, checks: Set<Check>) -> List<Text> {
  checks.map(check => @name(check)).sorted()
}

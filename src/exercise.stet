// An exercise's checks. Progress refers to a check by its number, so each name is stored once
// however many students and attempts mention it.
import server/store
import ./progress { Check, max_checks }

pub type ExerciseName = Text where 1 <= it.size <= 200
pub type CheckName = Text where 1 <= it.size <= 200

// A check's number is its position in `names`, which only grows.
pub type Exercise { names: List<CheckName> = [] } where names.size <= max_checks
pub Exercise is store.Row

pub data TooManyChecks {}

pub fn Exercise.new() -> Exercise { Exercise {} }

pub spec fn Exercise.name_at(self, check: Int) -> Text? { @names.get(check) }

pub spec fn Exercise.number_of(self, name: Text) -> Int? { @names.find(name) }

// Every check keeps its name, so what's already stored goes on meaning what it did.
pub spec fn Exercise.extends(self, earlier: Exercise) -> Bool { earlier.names.is_prefix_of(@names) }

// Whether these checks are just those that have these names.
pub spec fn Exercise.are_named(self, checks: Set<Check>, names: [Text]) -> Bool {
  (every check in checks { @name_at(check) is some(name) and names.has(name) })
    and every name in names {
      any check in checks { @name_at(check) == name }
    }
}

// A name always gets the same number, or passing its check again would look like a first pass.
pub spec fn Exercise.are_numbers_of(self, checks: Set<Check>, names: [Text]) -> Bool {
  (every check in checks {
    any name in names { @number_of(name) == check }
  })
    and every name in names {
      any check in checks { @number_of(name) == check }
    }
}

pub spec fn Exercise.has_no_room_for(self, names: [Text]) -> Bool {
  @names.size == 250 and any name in names { not @names.has(name) }
}

pub fn Exercise.keeps_names_of(self, earlier: Exercise) -> Bool {
  claim result == @extends(earlier)

  @names.first_items(earlier.names.size) == earlier.names
}

pub fn Exercise.check_count(self) -> Int { @names.size }

// Returns the check's number, giving it the next one if its name is new.
fn Exercise.number(edit self, name: CheckName) -> Check {
  claim if succeeds { @names.get(result) == name }
  claim if succeeds and (old @names).has(name) { result == (old @names).find(name) }
  claim fails == (not (old @names).has(name) and (old @names).size == 250)
  claim if succeeds {
    every earlier in 0..result { @names[earlier] != name }
  }

  claim @names == old @names or @names == old @names + [name]

  if @names.find(name) is some(check) { return check }
  if @names.size == max_checks { fail TooManyChecks {} }
  @names.push(name)
  @names.size - 1
}

pub fn Exercise.numbers(edit self, names: [CheckName]) -> Set<Check> {
  claim @extends(old self)
  claim if succeeds { @are_named(result, names) and @are_numbers_of(result, names) }

  claim if fails { @has_no_room_for(names) }

  var checks = Set<Check>()
  for at, name in names {
    invariant @extends(old self)
    invariant @are_named(checks, names[..at])
    invariant @are_numbers_of(checks, names[..at])

    checks.add(@number(name))
  }

  checks
}

pub fn Exercise.name(self, check: Check) -> Text {
  @names.get(check) else panic("a check has no name")
}

// These are sorted, since the order of their numbers depends on other students' attempts.
pub fn Exercise.names_of(self, checks: Set<Check>) -> List<Text> {
  claim @are_named(checks, result)

  checks.map(check => @name(check)).sorted()
}

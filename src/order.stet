// Infers which of an exercise's checks tend to be passed before others.
import ./progress { Check, Work }

// Fewer students than this could agree by chance.
const min_witnesses = 3

// `students` passed `check` before some later check, and `exceptions` did it the other way round.
// Those who passed both in one attempt, or neither, say nothing about the order.
pub data Prerequisite { check: Check, students: Int, exceptions: Int }

// Each check's prerequisites, by its number.
pub type Order { prerequisites: List<List<Prerequisite>> }

// Four in five of those who passed one check before the other have to agree.
fn is_tendency(students: Int, exceptions: Int) -> Bool {
  students >= min_witnesses and students >= 4 * exceptions
}

// The attempt at which each student first passed the check. Never comes after every attempt.
fn first_passes(class: [Work], check: Check) -> List<Int> {
  class.map(work => work.progress.first_passed.get(check) else Int.max_value())
}

fn count_earlier(these: [Int], those: [Int]) -> Int {
  var count = 0
  for student, attempt in these {
    if attempt < those[student] { count += 1 }
  }

  count
}

pub fn Order.infer(check_count: Int, class: [Work]) -> Order {
  passes = List.filled_by(check_count, check => first_passes(class, check))
  prerequisites = passes.map(later => {
    var found = List<Prerequisite>()
    for check, earlier in passes {
      (students, exceptions) = (count_earlier(earlier, later), count_earlier(later, earlier))
      if is_tendency(students, exceptions) {
        found.push(Prerequisite { check, students, exceptions })
      }
    }

    found
  })

  Order { prerequisites }
}

pub fn Order.before(self, check: Check) -> [Prerequisite] { @prerequisites[check] }

// The failing checks to work on first: those that aren't usually passed after another that's
// failing.
pub fn Order.blockers(self, failing: Set<Check>) -> Set<Check> {
  // Whoever is failing something is pointed to a check, and to one that they really are failing.
  claim failing.has_all(result)
  claim result.is_empty() == failing.is_empty()

  first = failing.filter(check => not @before(check).any(earlier => failing.has(earlier.check)))

  // Tendencies can form a circle, in which no check comes first.
  if first.is_empty() { failing } else { first }
}

// Infers which of an exercise's checks tend to be passed before others.
import ./progress { Check, Work, max_checks }

// Fewer students than this could agree by chance.
const min_witnesses = 3

// `students` passed `check` before some later check, and `exceptions` did it the other way round.
// Those who passed both in one attempt, or neither, say nothing about the order.
pub data Prerequisite { check: Check, students: Int, exceptions: Int }

// Each check's prerequisites, by its number.
pub type Order { prerequisites: List<List<Prerequisite>> }

// Four in five of those who passed one check before the other have to agree.
fn is_tendency(students: Int, exceptions: Int) -> Bool {
  students >= min_witnesses and students >= 4 * exceptions
}

// One who has passed only the first of the two checks counts as having passed it earlier.
spec fn passed_earlier(work: Work, first: Check, second: Check) -> Bool {
  work.progress.first_passed.get(first) is some(attempt)
    and attempt < (work.progress.first_passed.get(second) else Int.max_value())
}

// README.md's rule, in its own numbers.
pub spec fn usually_before(class: [Work], first: Check, second: Check) -> Bool {
  agree = class.count(work => passed_earlier(work, first, second))
  disagree = class.count(work => passed_earlier(work, second, first))
  agree >= 3 and 5 * agree >= 4 * (agree + disagree)
}

pub spec fn Order.puts_before(self, first: Check, second: Check) -> Bool {
  @prerequisites.get(second) is some(found) and any earlier in found { earlier.check == first }
}

// The attempt at which each student first passed the check. Never comes after every attempt.
fn first_passes(class: [Work], check: Check) -> List<Int> {
  class.map(work => work.progress.first_passed.get(check) else Int.max_value())
}

spec fn earlier_count(these: [Int], those: [Int]) -> Int {
  range_list(0, min(these.size, those.size)).count(student => these[student] < those[student])
}

fn count_earlier(these: [Int], those: [Int]) -> Int {
  claim if these.size == those.size { result == earlier_count(these, those) }

  var count = 0
  for student, attempt in these {
    if attempt < those[student] { count += 1 }
  }

  count
}

spec fn are_first_passes(attempts: [Int], class: [Work], check: Check) -> Bool {
  attempts.size == class.size and every at, work in class {
    attempts[at] == (work.progress.first_passed.get(check) else Int.max_value())
  }
}

// `passes` is `first_passes` for each check. It's worked out once, as this is the hot loop.
fn prerequisites_of(second: Check, passes: [List<Int>], class: [Work]) -> List<Prerequisite> {
  proved require second < passes.size <= max_checks
  proved require every check, attempts in passes { are_first_passes(attempts, class, check) }
  claim every first: Check {
    (any listed in result { listed.check == first })
      == (first < passes.size and usually_before(class, first, second))
  }

  later = passes[second]
  var found = List<Prerequisite>()
  for check, earlier in passes {
    invariant every first: Check {
      (any listed in found { listed.check == first })
        == (first < check and usually_before(class, first, second))
    }

    (students, exceptions) = (count_earlier(earlier, later), count_earlier(later, earlier))
    if is_tendency(students, exceptions) {
      found.push(Prerequisite { check, students, exceptions })
    }
  }

  found
}

pub fn Order.infer(check_count: Int, class: [Work]) -> Order {
  require 0 <= check_count <= max_checks
  claim every first in 0..check_count {
    every second in 0..check_count {
      result.puts_before(first, second) == usually_before(class, first, second)
    }
  }

  passes = List.filled_by(check_count, check => first_passes(class, check))
  Order {
    prerequisites: List.filled_by(check_count, check => prerequisites_of(check, passes, class)),
  }
}

pub fn Order.before(self, check: Check) -> [Prerequisite] { @prerequisites[check] }

spec fn Order.comes_first(self, check: Check, failing: Set<Check>) -> Bool {
  every other in failing { not @puts_before(other, check) }
}

// The failing checks to work on first: those that aren't usually passed after another that's
// failing.
pub fn Order.blockers(self, failing: Set<Check>) -> Set<Check> {
  // Whoever is failing something is pointed to a check, and to one that they really are failing.
  claim failing.has_all(result)
  claim result.is_empty() == failing.is_empty()

  // Unless the tendencies form a circle, they're just those that come after no failing check.
  claim if any check in failing { @comes_first(check, failing) } {
    every check in failing { result.has(check) == @comes_first(check, failing) }
  } else {
    result == failing
  }

  first = failing.filter(check => not @before(check).any(earlier => failing.has(earlier.check)))

  // Tendencies can form a circle, in which no check comes first.
  if first.is_empty() { failing } else { first }
}

// Finds what enough students are stuck at to be worth explaining to everyone.
import ./progress { Check }
import ./stuck { Stuck }

pub type Cause = compiling | checks(Set<Check>)
pub data Obstacle { cause: Cause, students: List<Text> }

// An assistant can visit fewer than three, or than a fifth of the lab, without stopping the rest.
fn is_widespread(students: Int, lab_size: Int) -> Bool {
  students >= 3 and 5 * students >= lab_size
}

spec fn stuck_at(stuck: [Stuck], check: Check) -> [Text] {
  stuck.filter(one => one.blockers.has(check)).map(one => one.work.student)
}

spec fn not_compiling(stuck: [Stuck]) -> [Text] {
  stuck.filter(one => one.cannot_compile()).map(one => one.work.student)
}

spec fn are_enough(students: [Text], lab_size: Int) -> Bool {
  students.size > 2 and 100 * students.size >= 20 * lab_size
}

fn students_by_check(stuck: [Stuck]) -> Map<Check, List<Text>> {
  claim every check: Check { (result.get(check) else []) == stuck_at(stuck, check) }

  var blocked = Map<Check, List<Text>>()
  for at, one in stuck {
    invariant every check: Check { (blocked.get(check) else []) == stuck_at(stuck[..at], check) }

    for check in one.blockers {
      invariant every other: Check {
        (blocked.get(other) else [])
          == stuck_at(stuck[..at], other)
            + if one.blockers.has(other) and not _rest.has(other) { [one.work.student] } else { [] }
      }

      blocked.get_or_insert(check, []).push(one.work.student)
    }
  }

  blocked
}

// Checks that stop the very same students probably have one explanation.
fn checks_by_students(blocked: Map<Check, List<Text>>) -> Map<List<Text>, Set<Check>> {
  claim every students, checks in result {
    not checks.is_empty() and every check in checks { blocked.get(check) == students }
  }

  claim every check, students in blocked {
    result.get(students) is some(checks) and checks.has(check)
  }

  var merged = Map<List<Text>, Set<Check>>()
  for check, students in blocked { merged.get_or_insert(students, Set()).add(check) }
  merged
}

// `stuck` is those who are stuck on one exercise, and `lab_size` counts the students on any.
pub fn find(stuck: [Stuck], lab_size: Int) -> List<Obstacle> {
  // An obstacle lists just those who are stuck at it, and the lab isn't stopped for a handful.
  claim every obstacle in result {
    are_enough(obstacle.students, lab_size) and match obstacle.cause {
      :compiling => obstacle.students == not_compiling(stuck)
      :checks(checks) => not checks.is_empty()
        and every check in checks { obstacle.students == stuck_at(stuck, check) }
    }
  }

  // Nothing that stops enough students is missed.
  claim every check: Check {
    if are_enough(stuck_at(stuck, check), lab_size) {
      any obstacle in result { obstacle.cause is :checks(checks) and checks.has(check) }
    }
  }

  claim if are_enough(not_compiling(stuck), lab_size) {
    any obstacle in result { obstacle.cause is :compiling }
  }

  var obstacles = checks_by_students(students_by_check(stuck))
    .map((students, checks) => Obstacle { cause: :checks(checks), students })
  broken = stuck.filter(one => one.cannot_compile()).map(one => one.work.student)
  obstacles.push(Obstacle { cause: :compiling, students: broken })
  obstacles.filter(obstacle => is_widespread(obstacle.students.size, lab_size))
}

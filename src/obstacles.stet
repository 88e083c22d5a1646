// Finds what enough students are stuck at to be worth explaining to everyone.
import ./progress { Check }
import ./stuck { Stuck }

pub type Cause = compiling | checks(Set<Check>)
pub data Obstacle { cause: Cause, students: List<Text> }

// An assistant can visit fewer than three, or than a fifth of the lab, without stopping the rest.
fn is_widespread(students: Int, lab_size: Int) -> Bool {
  students >= 3 and 5 * students >= lab_size
}

// `stuck` is those who are stuck on one exercise, and `lab_size` counts the students on any.
pub fn find(stuck: [Stuck], lab_size: Int) -> List<Obstacle> {
  var blocked = Map<Check, List<Text>>()
  for one in stuck {
    for check in one.blockers { blocked.get_or_insert(check, []).push(one.work.student) }
  }

  // Checks that stop the very same students probably have one explanation.
  var checks_by_students = Map<List<Text>, Set<Check>>()
  for check, students in blocked { checks_by_students.get_or_insert(students, Set()).add(check) }

  var obstacles =
    checks_by_students.map((students, checks) => Obstacle { cause: :checks(checks), students })
  not_compiling = stuck.filter(one => one.cannot_compile()).map(one => one.work.student)
  obstacles.push(Obstacle { cause: :compiling, students: not_compiling })
  obstacles.filter(obstacle => is_widespread(obstacle.students.size, lab_size))
}

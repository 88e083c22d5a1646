// Clusters the students on one exercise by the checks that they're failing.
import json { Json }
import ./progress { Check, Work }

// Groups are listed in this order.
pub type Stage = failing | no_results | never_compiled | finished
pub Stage is Json

pub data Member { student: Text, stage: Stage, failing: Set<Check> }

// `shared` is the checks that everyone in the group is failing.
pub type Group {
  pub readonly stage: Stage,
  pub readonly shared: Set<Check>,
  pub readonly members: List<Member>,
}
  // Explaining the shared checks helps everyone in the group, with over half of what they fail.
  claim every member in @members { member.stage == @stage and member.failing.has_all(@shared) }
  claim every member in @members {
    member.failing.is_empty() or 2 * @shared.size > member.failing.size
  }
  claim not @members.is_empty()

// Whether the member says just what this student's recorded progress does.
pub spec fn Member.describes(self, work: Work) -> Bool {
  @student == work.student
    and (@stage is :never_compiled) == not work.progress.has_compiled()
    and (@stage is :no_results) == work.progress.compiled_without_results()
    and (@stage is :finished) == work.progress.has_finished()
    and @failing.size == work.progress.failure_count()
    and every check: Check { @failing.has(check) == work.progress.is_failing(check) }
}

fn Member.of(work: Work) -> Member {
  claim result.describes(work)

  progress = work.progress
  stage: Stage = if progress.latest() is none {
    :never_compiled
  } else if progress.has_no_results() {
    :no_results
  } else if progress.is_finished() {
    :finished
  } else {
    :failing
  }

  Member { student: work.student, stage, failing: progress.failing() }
}

fn Member.mostly_fails(self, checks: Set<Check>) -> Bool {
  @failing.is_empty() or 2 * checks.size > @failing.size
}

// Adds the newcomer, unless that would leave the group with too little in common.
fn Group.admit(edit self, newcomer: Member) -> Bool {
  claim identical(@members, if result { old @members + [newcomer] } else { old @members })

  if newcomer.stage != @stage { return false }
  shared = @shared.intersection(newcomer.failing)
  if not newcomer.mostly_fails(shared) or not @members.all(member => member.mostly_fails(shared)) {
    return false
  }

  @shared = shared
  @members.push(newcomer)
  true
}

pub spec fn appearances(groups: [Group], student: Str) -> Int {
  groups.sum(group => group.members.count(member => member.student == student))
}

spec fn is_placed(groups: [Group], member: Member) -> Bool {
  any group in groups {
    any placed in group.members { identical(placed, member) }
  }
}

// A group only gets stricter as it grows, so taking the first that fits keeps students with the
// same failures together.
fn place(edit groups: List<Group>, member: Member) {
  claim every student: Text {
    appearances(groups, student)
      == appearances(old groups, student) + if member.student == student { 1 } else { 0 }
  }

  claim every group in groups {
    every placed in group.members { identical(placed, member) or is_placed(old groups, placed) }
  }

  for edit group in groups {
    if group.admit(member) { return }
  }

  groups.push(Group { stage: member.stage, shared: member.failing, members: [member] })
}

// Groups then form around the patterns that most students have, and not around an outlier.
fn commonest_first(class: [Work]) -> List<Member> {
  claim every student: Text {
    result.count(member => member.student == student)
      == class.count(work => work.student == student)
  }

  claim every member in result {
    any work in class { member.describes(work) }
  }

  members = class.map(work => Member.of(work))
  members.sorted_by(
    member => (-members.count(other => other.failing == member.failing), member.student[..])
  )
}

// Returns the groups that are failing checks first, from largest to smallest.
pub fn cluster(class: [Work]) -> List<Group> {
  // Nobody is left out, added, or put in two groups.
  claim every student: Text {
    appearances(result, student) == class.count(work => work.student == student)
  }

  // A group's stage and shared checks are true of each member's recorded progress.
  claim every group in result {
    every member in group.members {
      any work in class { member.describes(work) }
    }
  }

  members = commonest_first(class)
  var groups = List<Group>()
  for at, member in members {
    invariant every student: Text {
      appearances(groups, student) == members[..at].count(placed => placed.student == student)
    }

    place(edit groups, member)
  }

  groups.sort_by(group => (Int(group.stage), -group.members.size))
  groups
}

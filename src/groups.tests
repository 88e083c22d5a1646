import ./samples { class_of, sorted }

// Writes each group as its students' numbers, such as "0 2 | 1".
fn grouped(histories: [Str]) -> Text {
  cluster(class_of(histories))
    .map(group => group.members.map(member => member.student).sorted().join(" "))
    .join(" | ")
}

test "similar failures are grouped, and different ones aren't" {
  expect grouped([]) == ""
  expect grouped(["--++", "++--", "---+", "--+-"]) == "0 2 3 | 1"
  expect sorted(cluster(class_of(["---+", "--+-"]))[0].shared) == [0, 1]

  // Half isn't enough.
  expect grouped(["--+", "-+-"]) == "0 | 1"
  expect grouped(["-+", "--"]) == "0 | 1"
}

test "a chain of similar students doesn't join two unlike ones" {
  expect grouped(["---++", "+---+", "++---"]) == "0 1 | 2"
}

test "a group forms around the commonest pattern" {
  expect grouped(["---++", "+---+", "++---", "++---"]) == "1 2 3 | 0"
}

test "only each check's last result decides a student's group" {
  expect grouped(["+-- +..", "+--", "+-- .+."]) == "0 1 | 2"
  expect grouped(["-+ +- -+ +-", "+- ! !", "-+"]) == "0 1 | 2"
}

test "those who have no results, never compiled or finished have groups of their own" {
  histories: List<Str> = ["++", "!", "+-", "++ !", "! !", "..", "! .. !"]
  expect grouped(histories) == "2 | 5 6 | 1 4 | 0 3"
  expect cluster(class_of(histories)).map(group => group.stage)
    == [:failing, :no_results, :never_compiled, :finished]
}

test "students with the same failures are in the same group" (patterns: List<[Bool; 5]>) {
  marks = patterns.map(pattern => pattern.map(passed => if passed { "+" } else { "-" }).join(""))
  groups = cluster(class_of(marks.map(each_marks => each_marks[..])))
  for group in groups {
    for member in group.members {
      expect groups.count(other => other.members.any(peer => peer.failing == member.failing)) == 1
    }
  }
}

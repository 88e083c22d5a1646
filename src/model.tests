// Plays random labs against the server and against a slow model, which keeps every attempt and
// works each answer out afresh from README.md's words. It calls none of the server's code.
import json { Json }
import random
import server/scenarios { TestClient, kill, start }
import ./scene { TestLab, with_class }

const students: List<Text> = ["ann", "bo", "cy", "di", "ed"]
const checks: List<Text> = ["a", "b", "c"]

// `marks` is as in samples.attempt.
data Entry { student: Text, marks: Text, minute: Int }
data Model { log: List<Entry> = [], minute: Int = 0 }

fn Model.of(self, student: Str) -> List<Entry> { @log.filter(entry => entry.student == student) }

fn Model.compiled(self, student: Str) -> List<Text> {
  @of(student).map(entry => entry.marks).filter(marks => marks != "!")
}

fn marked(marks: Str, mark: u8) -> List<Text> {
  checks.filter(check => marks.get(checks.find(check) else panic("no such check")) == mark)
}

fn Model.failing(self, student: Str) -> List<Text> {
  if @compiled(student).last() is some(marks) { marked(marks, '-') } else { [] }
}

fn Model.first_pass(self, student: Str, check: Str) -> Int? {
  @of(student).find_where(entry => marked(entry.marks, '+').has(check))
}

fn Model.minutes_without_progress(self, student: Str) -> Int {
  latest_first_pass = checks.filter_map(check => @first_pass(student, check)).max() else 0
  @minute - @of(student)[latest_first_pass].minute
}

fn Model.is_alternating(self, student: Str) -> Bool {
  var moves = @compiled(student)
  moves.dedup()
  recent = moves.last_items(8)
  recent.size >= 2
    and [recent.size - 2, recent.size - 1].all(
      at => recent[at].has('-') and recent[..at].has(recent[at])
    )
}

fn Model.reasons(self, student: Str) -> List<Text> {
  var reasons = List<Text>()
  if @of(student).is_empty() { return reasons }
  if not @compiled(student).is_empty() and @failing(student).is_empty() { return reasons }
  if @minutes_without_progress(student) >= 10 { reasons.push("stalled") }
  if @is_alternating(student) { reasons.push("alternating") }
  reasons
}

fn Model.count_before(self, earlier: Str, later: Str) -> Int {
  students.count(student => match (@first_pass(student, earlier), @first_pass(student, later)) {
    (some(first), some(second)) => first < second
    (some(_), none) => true
    (none, _) => false
  })
}

fn Model.usually_before(self, earlier: Str, later: Str) -> Bool {
  (agree, disagree) = (@count_before(earlier, later), @count_before(later, earlier))
  agree >= 3 and 100 * agree >= 80 * (agree + disagree)
}

// Three checks are too few to form a circle.
fn Model.stuck_at(self, student: Str) -> List<Text> {
  failing = @failing(student)
  failing.filter(check => not failing.any(other => @usually_before(other, check)))
}

data StuckEntry is Json {
  student: Text,
  reasons: List<Text>,
  seconds_without_progress: Int,
  stuck_at: List<Text>,
}

data GroupMember is Json { student: Text, also_failing: List<Text> }
data GroupEntry is Json { failing: List<Text>, students: List<GroupMember> }
data ObstacleEntry is Json { checks: List<Text>, students: List<Text> }

fn Model.expect_stuck(self, lab: TestLab, prof: TestClient) {
  listed = json.decode<List<StuckEntry>>(prof.get("{lab.path}/stuck").json_at("stuck"))
  expected = students
    .filter(student => not @reasons(student).is_empty())
    .map(student => StuckEntry {
      student,
      reasons: @reasons(student),
      seconds_without_progress: 60 * @minutes_without_progress(student),
      stuck_at: @stuck_at(student),
    })

  // The requests themselves take a few seconds in all, so this compares whole minutes.
  in_minutes = listed.map(entry => StuckEntry {
    ..entry,
    seconds_without_progress: entry.seconds_without_progress / 60 * 60,
  })

  expect in_minutes.sorted_by(entry => entry.student[..]) == expected
}

fn Model.expect_groups(self, lab: TestLab, prof: TestClient) {
  groups =
    json.decode<List<GroupEntry>>(prof.get("{lab.path}/groups?exercise=sort").json_at("groups"))
  grouped = groups.flat_map(group => group.students.map(member => member.student))
  expect grouped.sorted() == students.filter(student => not @of(student).is_empty())
  for group in groups {
    for member in group.students {
      expect (group.failing + member.also_failing).sorted() == @failing(member.student)
    }
  }
}

// In a lab of five, any three students are over a fifth.
fn Model.expect_obstacles(self, lab: TestLab, prof: TestClient) {
  obstacles =
    json.decode<List<ObstacleEntry>>(prof.get("{lab.path}/obstacles").json_at("obstacles"))
  for check in checks {
    blocked =
      students.filter(student => not @reasons(student).is_empty() and @stuck_at(student).has(check))
    reported =
      obstacles.filter(obstacle => obstacle.checks.has(check)).map(obstacle => obstacle.students)
    if blocked.size >= 3 { expect reported == [blocked] } else { expect reported.is_empty() }
  }
}

// A few common results come up often, so that students share them and go back to them.
const results: List<Str> = [
  "!", "---", "+--", "+--", "+--", "++-", "++-", "-+-", "+-+", "+-.", "+++",
]

test "the server agrees with a model that keeps every attempt" (seed: u16) with scenarios {
  set_time_limit(120s)
  with_class(students.map(student => student[..]), (lab, prof, _) => {
    var rng = random.new(seed), model = Model {}
    for step in 1..=40 {
      (student, marks) = (students[rng.below(students.size)], results[rng.below(results.size)])
      lab.submit(student, marks)
      model.log.push(Entry { student, marks, minute: model.minute })
      if step % 4 != 0 { continue }

      minutes = rng.below(7)
      scenarios.move_clock(1m * minutes)
      model.minute += minutes
      if step == 20 {
        kill()
        start([])
      }

      model.expect_stuck(lab, prof)
      model.expect_groups(lab, prof)
      model.expect_obstacles(lab, prof)
    }
  })
}

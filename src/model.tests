// Plays random labs against the server and against a slow model, which keeps every attempt and
// works each answer out afresh from README.md's words. It calls none of the server's code.
import json { Json }
import random
import server/scenarios { TestClient }
import ./scene { TestLab, add_person, attempt_json, open_lab, refusal, restart, with_class }

const checks: List<Text> = ["a", "b", "c", "d"]

// `marks` is as in samples.attempt. `turn` counts the lab's attempts and endings of visits, so it
// orders those in the same minute.
data Entry { marks: Text, minute: Int, turn: Int }

// One student's attempts at one exercise.
data History { student: Text, exercise: Text, log: List<Entry> = [] }

// A visit, as it's listed.
data VisitEntry is Json {
  id: Text,
  student: Text,
  exercise: Text,
  helper: Text,
  outcome: Text? = none,
  note: Text? = none,
}

data Visit {
  entry: VisitEntry,
  began_minute: Int,
  ended_minute: Int? = none,
  ended_turn: Int = 0,
  is_helper_gone: Bool = false,
  has_run_out: Bool = false,
  was_cut_short: Bool = false,
}

// One lab. Its `minute` stops when it's closed.
data Model {
  lab: TestLab,
  patience: Int,
  histories: List<History> = [],
  visits: List<Visit> = [],
  minute: Int = 0,
  turns: Int = 0,
  is_closed: Bool = false,
  exercises: Set<Text> = Set(),
}

fn marked(marks: Str, mark: u8) -> List<Text> {
  checks.filter(check => marks.get(checks.find(check) else panic("no such check")) == mark)
}

fn History.compiled(self) -> List<Text> {
  @log.map(entry => entry.marks).filter(marks => marks != "!")
}

// Each check's last result in these attempts, as marks.
fn whole_picture(attempts: [Text]) -> Text {
  var picture = ""
  for at in 0..checks.size {
    picture.add(attempts.last_where(marks => marks[at] != '.')?.slice(at, at + 1) else ".")
  }

  picture
}

fn History.failing(self) -> List<Text> { marked(whole_picture(@compiled()), '-') }

fn History.stage(self) -> Text {
  if @compiled().is_empty() { return "never_compiled" }
  if whole_picture(@compiled()) == "...." { return "no_results" }
  if @failing().is_empty() { "finished" } else { "failing" }
}

fn History.cannot_compile(self) -> Bool {
  @compiled().is_empty() or @log.last_items(3).count(entry => entry.marks == "!") == 3
}

fn History.first_pass(self, check: Str) -> Int? {
  @log.find_where(entry => marked(entry.marks, '+').has(check))
}

// The attempt that started the timer.
fn History.last_progress(self) -> Entry {
  @log[checks.filter_map(check => @first_pass(check)).max() else 0]
}

// The last eight results, leaving out repeats in a row.
fn History.remembered(self) -> List<Text> {
  attempts = @compiled().filter(marks => marks != "....")
  var results = List.filled_by(attempts.size, at => whole_picture(attempts[..at + 1]))
  results.dedup()
  copy results.last_items(8)
}

fn History.is_alternating(self) -> Bool {
  recent = @remembered()
  var changes = List<(Text, Text)>()
  for at in 1..recent.size { changes.push((copy recent[at - 1], copy recent[at])) }
  latest = changes.pop() else return false
  latest.0.has('-') and latest.1.has('-') and changes.has(latest)
}

// What fails in each wrong result, from the earlier of the two that the student has gone back to.
fn History.alternating_between(self) -> List<List<Text>> {
  if not @is_alternating() { return [] }

  recent = @remembered()
  var from = recent.size
  for at in recent.size - 2..recent.size {
    earlier = recent[..at].find_last_where(marks => marks == recent[at]) else panic("it's new")
    from = min(from, earlier)
  }

  var failures = List<List<Text>>()
  for marks in recent[from..] {
    if marks.has('-') { failures.push_unique(marked(marks, '-')) }
  }

  failures
}

fn Model.submit(edit self, student: Str, exercise: Str, marks: Str) {
  status = @lab.post(attempt_json(student, marks, exercise)).status()
  expect status == if @is_closed { 409 } else { 204 }
  if @is_closed { return }

  @exercises.add(exercise)
  if not @histories.any(one => one.student == student and one.exercise == exercise) {
    @histories.push(History { student, exercise })
  }

  @turns += 1
  for edit one in @histories {
    if one.student == student and one.exercise == exercise {
      one.log.push(Entry { marks, minute: @minute, turn: @turns })
    }
  }
}

fn Model.close(edit self, prof: TestClient) {
  expect prof.post("{@lab.path}/close", "").status() == 200
  @is_closed = true
  for edit visit in @visits { visit.lapse(@minute) }
}

fn Visit.is_open(self) -> Bool { @entry.outcome is none }

fn Visit.lapse(edit self, minute: Int) {
  if not @is_open() { return }
  @entry.outcome = "lapsed"
  @ended_minute = minute
}

fn Model.pass_minute(edit self) {
  if @is_closed { return }
  @minute += 1
  for edit visit in @visits {
    if visit.is_open() and @minute - visit.began_minute == 2 * @patience {
      visit.lapse(@minute)
      visit.has_run_out = true
    }
  }
}

fn Model.set_patience(edit self, prof: TestClient, minutes: Int) {
  reply = @lab.set_stuck_after(prof, minutes)
  if @is_closed {
    expect refusal(reply) == "409 lab_closed"
    return
  }

  expect reply.status() == 200 and reply.int_at("stuck_after_minutes") == minutes
  @patience = minutes
  for edit visit in @visits {
    if visit.is_open() and @minute - visit.began_minute >= 2 * minutes {
      visit.lapse(@minute)
      visit.was_cut_short = true
    }
  }
}

fn Model.remove_helper(edit self, name: Str) {
  for edit visit in @visits {
    if visit.entry.helper == name {
      visit.lapse(@minute)
      visit.is_helper_gone = true
    }
  }
}

fn Model.helper_of(self, student: Str) -> Text? {
  @visits.first_where(visit => visit.entry.student == student and visit.is_open())?.entry.helper
}

fn Model.ended_as(self, student: Str, outcome: Str) -> List<Visit> {
  @visits.filter(visit => visit.entry.student == student and visit.entry.outcome == outcome)
}

fn Model.status(self, student: Str) -> Text {
  if @helper_of(student) is not none { return "being_helped" }

  helped = @ended_as(student, "helped")
  attempts = @histories.filter(one => one.student == student).flat_map(one => one.log)
  turns = helped.map(visit => visit.ended_turn) + attempts.map(entry => entry.turn)
  if @ended_as(student, "away").any(visit => turns.all(turn => turn < visit.ended_turn)) {
    return "away"
  }

  is_seen = helped.any(visit => visit.ended_minute is some(end) and @minute - end < @patience)
  if is_seen { "seen" } else { "waiting" }
}

// The turn at which an entry's wait began.
fn Model.wait_began(self, one: History) -> Int {
  helped = @ended_as(one.student, "helped").map(visit => visit.ended_turn)
  max(one.last_progress().turn, helped.max() else 0)
}

fn Model.last_note(self, one: History) -> Text? {
  here = @visits.filter(
    visit => visit.entry.student == one.student and visit.entry.exercise == one.exercise
  )
  here.filter(visit => visit.entry.note is not none).max_by(visit => visit.ended_turn)?.entry.note
}

fn Model.size(self) -> Int { Set.of(@histories.map(one => one.student)).size }

fn Model.class(self, exercise: Str) -> List<History> {
  @histories.filter(one => one.exercise == exercise).sorted_by(one => one.student[..])
}

fn Model.reasons(self, one: History) -> List<Text> {
  var reasons = List<Text>()
  if one.stage() == "finished" { return reasons }
  if @minute - one.last_progress().minute >= @patience { reasons.push("stalled") }
  if one.is_alternating() { reasons.push("alternating") }
  reasons
}

fn Model.count_before(self, exercise: Str, earlier: Str, later: Str) -> Int {
  @histories.count(
    one => one.exercise == exercise and match (one.first_pass(earlier), one.first_pass(later)) {
      (some(first), some(second)) => first < second
      (some(_), none) => true
      (none, _) => false
    }
  )
}

fn Model.usually_before(self, exercise: Str, earlier: Str, later: Str) -> Bool {
  agree = @count_before(exercise, earlier, later)
  agree >= 3 and 100 * agree >= 80 * (agree + @count_before(exercise, later, earlier))
}

// Four checks are too few to form a circle.
fn Model.stuck_at(self, one: History) -> List<Text> {
  failing = one.failing()
  failing.filter(check => not failing.any(other => @usually_before(one.exercise, other, check)))
}

fn Model.has_moved_on(self, one: History) -> Bool {
  own = @histories.filter(other => other.student == one.student)
  own.max_by(other => other.log.last()?.turn else 0)?.exercise != one.exercise
}

data StuckEntry is Json {
  student: Text,
  exercise: Text,
  reasons: List<Text>,
  seconds_without_progress: Int,
  stuck_at: List<Text>,
  failing: List<Text>,
  cannot_compile: Bool,
  no_results: Bool,
  alternating_between: List<List<Text>>,
  has_moved_on: Bool,
  status: Text,
  helper: Text?,
  times_helped: Int,
  last_note: Text?,
}

data StuckList is Json { total: Int, stuck: List<StuckEntry> }

fn Model.stuck(self) -> List<StuckEntry> {
  longest_first = @histories
    .filter(one => not @reasons(one).is_empty())
    .sorted_by(one => (@wait_began(one), one.exercise[..]))
    .map(one => StuckEntry {
      student: one.student,
      exercise: one.exercise,
      reasons: @reasons(one),
      seconds_without_progress: 60 * (@minute - one.last_progress().minute),
      stuck_at: @stuck_at(one),
      failing: one.failing(),
      cannot_compile: one.cannot_compile(),
      no_results: one.stage() == "no_results",
      alternating_between: one.alternating_between(),
      has_moved_on: @has_moved_on(one),
      status: @status(one.student),
      helper: @helper_of(one.student),
      times_helped: @ended_as(one.student, "helped")
        .count(visit => visit.entry.exercise == one.exercise),
      last_note: @last_note(one),
    })

  moved_on_last = longest_first.filter(entry => not entry.has_moved_on)
    + longest_first.filter(entry => entry.has_moved_on)
  ["waiting", "seen", "being_helped", "away"].flat_map(
    status => moved_on_last.filter(entry => entry.status == status)
  )
}

data Helper { name: Text, client: TestClient }

// `named` is a student and an exercise, or none to ask for the next.
fn Model.begin_visit(edit self, helper: Helper, named: (Text, Text)?) {
  reply = if named is some((student, exercise)) {
    @lab.visit(helper.client, student, exercise)
  } else {
    @lab.visit_next(helper.client)
  }

  wanted = named else @stuck()
    .first_where(entry => entry.status == "waiting")
    .map(entry => (copy entry.student, copy entry.exercise))
  if @refusal_of(helper.name, wanted) is some(expected) {
    expect refusal(reply) == expected
  } else if wanted is some((student, exercise)) {
    entry = VisitEntry { id: reply.text_at("id"), student, exercise, helper: helper.name }
    expect json.decode<VisitEntry>(reply.body) == entry
    @visits.push(Visit { entry, began_minute: @minute })
  }
}

fn Model.refusal_of(self, helper: Str, wanted: (Text, Text)?) -> Text? {
  if @is_closed { return "409 lab_closed" }
  if wanted is some((student, exercise))
      and not @class(exercise).any(one => one.student == student) {
    return "422 no_attempt"
  }

  if @visits.any(visit => visit.entry.helper == helper and visit.is_open()) {
    return "409 already_helping"
  }

  (student, _) = wanted else return "409 nobody_waiting"
  if @helper_of(student) is not none { "409 already_being_helped" } else { none }
}

fn Model.end_visit(edit self, staff: Helper, at: Int, outcome: Str, note: Text?) {
  edit visit = @visits[at]
  var body = json.object().put("outcome", outcome)
  if note is some(text) { body = body.put("note", text) }
  reply = staff.client.post("{@lab.path}/visits/{visit.entry.id}/end", body.finish())
  if staff.name != "prof" and (staff.name != visit.entry.helper or visit.is_helper_gone) {
    expect reply.status() == 403
  } else if not visit.is_open() {
    expect refusal(reply) == "409 visit_ended"
  } else {
    @turns += 1
    visit.entry = VisitEntry { ..visit.entry, outcome, note }
    visit.ended_minute = @minute
    visit.ended_turn = @turns
    expect json.decode<VisitEntry>(reply.body) == visit.entry
  }
}

data VisitTimes is Json { began_at: Moment, ended_at: Moment? }

fn Model.expect_visits(self, prof: TestClient) {
  reply = prof.get("{@lab.path}/visits")
  (listed, expected) = (reply.json_at("visits"), @visits.reversed())
  expect reply.int_at("total") == expected.size
  expect json.decode<List<VisitEntry>>(listed) == expected.map(visit => visit.entry)
  expect json.decode<List<VisitTimes>>(listed)
      .map(times => times.ended_at.map(end => (end - times.began_at).seconds() / 60))
    == expected.map(visit => visit.ended_minute.map(end => end - visit.began_minute))
}

fn Model.expect_stuck(self, prof: TestClient, expected: [StuckEntry]) {
  var listed = json.decode<StuckList>(prof.get("{@lab.path}/stuck").body)

  // The requests themselves take a few seconds in all, so this compares whole minutes.
  for edit entry in listed.stuck {
    entry.seconds_without_progress -= entry.seconds_without_progress % 60
  }

  expect listed.stuck == expected and listed.total == expected.size
}

data ObstacleEntry is Json { exercise: Text, kind: Text, checks: List<Text>, students: List<Text> }
data ObstacleList is Json { lab_size: Int, total: Int, obstacles: List<ObstacleEntry> }

// All that three or more students are stuck at, however large the lab is.
fn Model.shared_troubles(self, stuck: [StuckEntry]) -> List<ObstacleEntry> {
  var found = List<ObstacleEntry>()
  for exercise in @exercises {
    here = stuck.filter(entry => entry.exercise == exercise).sorted_by(entry => entry.student[..])
    broken = here.filter(entry => entry.cannot_compile).map(entry => entry.student)
    found.push(ObstacleEntry { exercise, kind: "compiling", checks: [], students: broken })
    for check in checks {
      students = stuck_at(here, check)
      alike = checks.filter(other => stuck_at(here, other) == students)
      found.push_unique(ObstacleEntry { exercise, kind: "checks", checks: alike, students })
    }
  }

  found.filter(entry => entry.students.size >= 3)
}

fn stuck_at(stuck: [StuckEntry], check: Text) -> List<Text> {
  stuck.filter(entry => entry.stuck_at.has(check)).map(entry => entry.student)
}

fn Model.obstacles(self, stuck: [StuckEntry]) -> List<ObstacleEntry> {
  @shared_troubles(stuck).filter(entry => 100 * entry.students.size >= 20 * @size())
}

// Those that stop as many students may come in any order.
fn Model.expect_obstacles(self, prof: TestClient, expected: [ObstacleEntry]) {
  listed = json.decode<ObstacleList>(prof.get("{@lab.path}/obstacles").body)
  expect listed.lab_size == @size() and listed.total == expected.size
  expect listed.obstacles.map(entry => -entry.students.size).is_sorted()
  expect listed.obstacles.map(entry => json.encode(entry)).sorted()
    == expected.map(entry => json.encode(entry)).sorted()
}

data GroupMember is Json { student: Text, also_failing: List<Text> }
data GroupEntry is Json { stage: Text, failing: List<Text>, students: List<GroupMember> }

// README.md allows more than one grouping, so this tests what it says of them all.
fn Model.expect_groups(self, prof: TestClient, exercise: Str) {
  reply = prof.get("{@lab.path}/groups?exercise={exercise}")
  (groups, class) = (json.decode<List<GroupEntry>>(reply.json_at("groups")), @class(exercise))
  grouped = groups.flat_map(group => group.students.map(member => member.student))
  expect grouped.sorted() == class.map(one => one.student)

  stages: List<Text> = ["failing", "no_results", "never_compiled", "finished"]
  expect groups.map(group => stages.find(group.stage) else panic("no such stage")).is_sorted()
  for group in groups {
    for member in group.students {
      one = class.first_where(one => one.student == member.student) else panic("they're not in it")
      expect group.stage == one.stage()
      expect (group.failing + member.also_failing).sorted() == one.failing()
      expect group.stage != "failing" or group.failing.size > member.also_failing.size

      alike =
        class.filter(other => other.stage() == one.stage() and other.failing() == one.failing())
      expect alike.all(other => group.students.any(peer => peer.student == other.student))
    }
  }
}

data Prerequisite is Json { check: Text, students: Int, exceptions: Int }
data CheckEntry is Json { check: Text, passed_by: Int, usually_after: List<Prerequisite> }

// A check that no attempt has named isn't listed.
fn Model.expect_order(self, prof: TestClient, exercise: Str) {
  reply = prof.get("{@lab.path}/order?exercise={exercise}")
  listed = json.decode<List<CheckEntry>>(reply.json_at("checks"))
  for check in checks {
    passed_by = @class(exercise).count(one => one.first_pass(check) is not none)
    entry = listed.first_where(entry => entry.check == check) else {
      expect @class(exercise).all(
        one => not one.compiled()
          .any(marks => marked(marks, '+').has(check) or marked(marks, '-').has(check))
      )
      continue
    }

    usually_after = checks
      .filter(other => @usually_before(exercise, other, check))
      .map(other => Prerequisite {
        check: other,
        students: @count_before(exercise, other, check),
        exceptions: @count_before(exercise, check, other),
      })

    expect entry.passed_by == passed_by
    expect entry.usually_after.sorted_by(earlier => earlier.check[..]) == usually_after
  }
}

data ExerciseEntry is Json { exercise: Text, students: Int, finished: Int }

fn Model.expect_exercises(self, prof: TestClient) {
  expected = @exercises.keys().sorted().map(exercise => ExerciseEntry {
    exercise,
    students: @class(exercise).size,
    finished: @class(exercise).count(one => one.stage() == "finished"),
  })

  expect prof.get("{@lab.path}/exercises").json_at("exercises") == json.encode(expected)
}

data ProgressEntry is Json {
  exercise: Text,
  finished: Bool,
  stuck_because: List<Text>,
  attempts: Int,
  compile_errors_in_a_row: Int,
  passed: List<Text>,
  failing: List<Text>,
  ever_passed: List<Text>,
}

fn Model.expect_progress(self, prof: TestClient, student: Str) {
  own = @histories.filter(one => one.student == student).sorted_by(one => one.exercise[..])
  expected = own.map(one => ProgressEntry {
    exercise: one.exercise,
    finished: one.stage() == "finished",
    stuck_because: @reasons(one),
    attempts: one.log.size,
    compile_errors_in_a_row: one.log.reversed().find_where(entry => entry.marks != "!")
      else one.log.size,
    passed: marked(whole_picture(one.compiled()), '+'),
    failing: one.failing(),
    ever_passed: checks.filter(check => one.first_pass(check) is not none),
  })

  reply = prof.get("{@lab.path}/students/{student}")
  expect json.decode<List<ProgressEntry>>(reply.json_at("exercises")) == expected
}

// What a random lab has to meet now and then, or the comparison would say little.
type Situation =
  | obstacle
  | merged_obstacle
  | compiling_obstacle
  | exactly_a_fifth
  | under_a_fifth
  | under_a_fifth_only_across_exercises
  | moved_on_but_stuck_longer
  | stopped_compiling
  | alternating
  | behind_an_earlier_check
  | stuck_when_closed
  | spared_by_closing
  | stuck_though_last_attempt_only_passed
  | alternating_by_partial_attempts
  | stalled_with_no_results
  | stuck_after_an_empty_attempt
  | being_helped
  | seen
  | away
  | back_from_away
  | waiting_after_help
  | lapsed_in_time
  | lapsed_by_a_shorter_time
  | still_lapsed_after_a_longer_time
  | note_from_an_earlier_visit

fn Model.meets(self, situation: Situation, stuck: [StuckEntry]) -> Bool {
  (troubles, obstacles) = (@shared_troubles(stuck), @obstacles(stuck))
  match situation {
    :obstacle => obstacles.any(entry => entry.checks.size == 1)
    :merged_obstacle => obstacles.any(entry => entry.checks.size > 1)
    :compiling_obstacle => obstacles.any(entry => entry.kind == "compiling")
    :exactly_a_fifth => obstacles.any(entry => 5 * entry.students.size == @size())
    :under_a_fifth => obstacles.size < troubles.size
    :under_a_fifth_only_across_exercises => troubles.any(entry => {
      @class(entry.exercise).size <= 5 * entry.students.size < @size()
    })
    :moved_on_but_stuck_longer => not stuck
      .filter(entry => entry.status == "waiting" and @ended_as(entry.student, "helped").is_empty())
      .map(entry => -entry.seconds_without_progress)
      .is_sorted()
    :stopped_compiling => stuck.any(entry => entry.cannot_compile and not entry.failing.is_empty())
    :alternating => stuck.any(entry => entry.reasons == ["alternating"])
    :behind_an_earlier_check => stuck.any(entry => entry.stuck_at != entry.failing)
    :stuck_when_closed => @is_closed and not stuck.is_empty()
    :spared_by_closing =>
      @is_closed and stuck.size < @histories.count(one => one.stage() != "finished")
    :stuck_though_last_attempt_only_passed => @histories.any(one => {
      not @reasons(one).is_empty() and one.compiled().last() == "+..."
    })
    :alternating_by_partial_attempts => @histories.any(one => {
      @reasons(one).has("alternating") and one.compiled().last()?.has('.') == true
    })
    :stalled_with_no_results => stuck.any(entry => entry.no_results)
    :stuck_after_an_empty_attempt => @histories.any(one => {
      not @reasons(one).is_empty() and one.stage() == "failing" and one.compiled().last() == "...."
    })
    :being_helped | :seen | :away => stuck.any(entry => entry.status == situation.name)
    :back_from_away => stuck.any(entry => {
      entry.status == "waiting" and not @ended_as(entry.student, "away").is_empty()
    })
    :waiting_after_help => stuck.any(entry => entry.status == "waiting" and entry.times_helped > 0)
    :lapsed_in_time => @visits.any(visit => visit.has_run_out)
    :lapsed_by_a_shorter_time => @visits.any(visit => visit.was_cut_short)
    :still_lapsed_after_a_longer_time =>
      @visits.any(visit => visit.has_run_out and @minute - visit.began_minute < 2 * @patience)
    :note_from_an_earlier_visit =>
      stuck.any(entry => entry.last_note is not none and entry.status == "being_helped")
  }
}

// Compares each report, and returns the situations that they showed.
fn Model.compare(self, prof: TestClient) -> List<Situation> {
  stuck = @stuck()
  @expect_stuck(prof, stuck)
  @expect_obstacles(prof, @obstacles(stuck))
  @expect_exercises(prof)
  @expect_visits(prof)
  for exercise in @exercises {
    @expect_groups(prof, exercise)
    @expect_order(prof, exercise)
  }

  Situation.all.filter(situation => @meets(situation, stuck))
}

// What a student does in one step. A few common results come up often, so that students share them
// and go back to them.
const steps: List<Str> = [
  "!",
  "! !",
  "! ! !",
  "! ! !",
  "----",
  "+---",
  "+---",
  "+---",
  "++--",
  "++--",
  "+++-",
  "-+--",
  "+-++",
  "+-..",
  "++++",
  "+...",
  ".+.+",
  "..-.",
  "....",
  "! ....",
  ".... ! ! !",
  "++-- .... +-+- ++-- +-+- ....",
  "-... .-.. -... .-..",
  "+-.. -+.. +-.. -+..",
  "+--- ++-- +---",
  "++-- +-+- ++-- +-+-",
]

data Plan { students: Int, exercises: List<Text>, steps_per_round: Int }

// In the small lab, each student has a long history. The large one is where a fifth matters.
fn small_lab() -> Plan {
  Plan { students: 5, exercises: ["sort"], steps_per_round: 4 }
}

fn large_lab() -> Plan {
  Plan { students: 20, exercises: ["sort", "sort2", "trees"], steps_per_round: 8 }
}

fn open_quiz(prof: TestClient) -> Model {
  Model { lab: open_lab(prof, "Quiz", stuck_after_minutes: 4), patience: 4 }
}

// Has someone begin a visit, or end one of the latest.
fn Model.take_staff_step(
  edit self,
  edit rng: random.Rng,
  staff: [Helper],
  students: [Text],
  plan: Plan,
) {
  helper = staff[rng.below(staff.size)]
  match rng.below(6) {
    0 | 1 => @begin_visit(helper, none)
    2 => {
      student = students[rng.below(students.size)]
      @begin_visit(helper, (copy student, copy plan.exercises[rng.below(plan.exercises.size)]))
    }
    else => if not @visits.is_empty() {
      own = @visits.find_last_where(visit => visit.entry.helper == helper.name and visit.is_open())
      at = own else @visits.size - 1 - rng.below(min(@visits.size, 3))
      outcome = ["helped", "helped", "away", "away", "cancelled"][rng.below(5)]
      @end_visit(helper, at, outcome, if rng.below(2) == 0 { "note {@turns}" } else { none })
    }
  }
}

// Plays ten rounds. A quiz runs beside the lab, with the same students and exercises.
fn play(plan: Plan, seed: u16, changes_times: Bool) -> Set<Situation> {
  students: List<Text> = List.filled_by(plan.students, n => "s{n}")
  var met = Set<Situation>()
  with_class(students.map(student => student[..]), (lab, prof, tess) => {
    var rng = random.new(seed), models = [Model { lab, patience: 10 }, open_quiz(prof)]

    // The staff draw their own numbers, so a seed's attempts don't depend on their steps.
    var staff_rng = random.new(Int(seed) + 65_536)
    var staff = [
      Helper { name: "tess", client: tess },
      Helper { name: "uma", client: add_person(prof, "uma", "assistant") },
      Helper { name: "prof", client: prof },
    ]

    for round in 1..=10 {
      for at, step_count in [plan.steps_per_round, 2] {
        for _ in 0..step_count {
          student = students[rng.below(students.size)]
          exercise = plan.exercises[rng.below(plan.exercises.size)]
          for marks in steps[rng.below(steps.size)].words() {
            models[at].submit(student, exercise, marks)
          }

          models[at].take_staff_step(edit staff_rng, staff, students, plan)
          models[at].expect_progress(prof, student)
        }
      }

      // The quiz closes midway, and the lab before its last wait.
      if round == 6 { models[1].close(prof) }
      if round == 10 { models[0].close(prof) }

      // A student leaves, and a new one gets their name.
      if round == 4 {
        student = students[rng.below(students.size)]
        expect prof.delete("/people/{student}").status() == 204
        _ = add_person(prof, student)
        for edit model in models {
          model.histories.retain(one => one.student != student)
          model.visits.retain(visit => visit.entry.student != student)
        }
      }

      // So does an assistant.
      if round == 7 {
        expect prof.delete("/people/tess").status() == 204
        staff[0].client = add_person(prof, "tess", "assistant")
        for edit model in models { model.remove_helper("tess") }
      }

      minutes = rng.below(7)
      scenarios.move_clock(1m * minutes)
      if round == 5 or round == 8 { restart() }

      for edit model in models {
        for _ in 0..minutes { model.pass_minute() }
        if changes_times and staff_rng.below(2) == 0 {
          model.set_patience(prof, [1, 2, 4, 10, 15][staff_rng.below(5)])
        }

        met.extend(model.compare(prof))
        model.expect_progress(prof, students[rng.below(students.size)])
      }
    }
  })

  met
}

with scenarios

test "the server agrees with a model that keeps every attempt" (seed: u16, changes_times: Bool) {
  set_time_limit(120s)
  _ = play(small_lab(), seed, changes_times)
}

test "the server agrees with the model in a large lab" (seed: u16, changes_times: Bool) {
  set_time_limit(120s)
  _ = play(large_lab(), seed, changes_times)
}

// If an edit to `play` loses a situation, look for another seed that has them all.
test "a large lab meets every situation" {
  set_time_limit(120s)
  left = Set.of(Situation.all).difference(play(large_lab(), 117, changes_times: false))
  expect left.keys() == [:lapsed_by_a_shorter_time, :still_lapsed_after_a_longer_time]
  expect left.difference(play(large_lab(), 7, changes_times: true)).keys() == []
}

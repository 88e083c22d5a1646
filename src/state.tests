// These tests break each rule in `State.rules` on purpose. The routes never do, so nothing else
// would notice if a rule were weakened or removed.
import system { FakeDisk, FakeEnv }
import server/members
import server/rules
import ./access
import ./exercise { CheckName }
import ./progress { Progress }
import ./visit { Ending, Outcome, Person }

// Returns whether the rules let this caller make the edit, starting from a State in which Ann has
// made an attempt in a lab whose checker is "key:1". Tess has helped Bo there, and is with Di.
fn is_allowed(user_id: Str, role: Role, make_edit: fn(edit State)) -> Bool {
  var before = State {}
  add_lab(edit before, "week1")
  add_progress(edit before, "ann")
  before.exercises.put(("week1", "lists"), exercise_with(["a", "b"]))
  put_visit(edit before, "ended", ended(visit_by("tess", "bo"), :helped))
  put_visit(edit before, "open", visit_by("tess", "di"))
  add_lab(edit before, "past", closed_at: Moment.epoch())
  var after = copy before, tx = saved_state.fake_tx(user_id, Moment.epoch(), role.rank)
  make_edit(edit after)
  saved_state.run_rules(before, after, edit tx)
  tx.broken_rule is none
}

fn add_lab(edit state: State, id: Str, closed_at: Moment? = none) {
  state.labs.put(id, Lab {
    title: "Lists",
    stuck_after_minutes: 10,
    opened_at: Moment.epoch(),
    closed_at,
    checker: "key:1",
  })
}

fn exercise_with(names: List<CheckName>) -> Exercise {
  var exercise = Exercise()
  _ = exercise.numbers(names)
  exercise
}

fn row_of(student: Str) -> Private<Work> {
  Private(student, Work { student, progress: Frozen.of(Progress(Moment.epoch())) })
}

fn add_progress(edit state: State, student: Str) {
  state.progress.put(("week1", "sort", student), row_of(student))
}

test "only the instructor changes a lab" {
  role = each(Role.all)
  expect is_allowed("pat", role, state => add_lab(edit state, "week2")) == (role is :instructor)
  expect is_allowed("pat", role, state => state.labs.remove("week1")) == (role is :instructor)
}

test "only the instructor changes a lab's time, and only while it's open" {
  (role, lab) = (each(Role.all), each("week1", "past"))
  expect is_allowed("pat", role, state => {
    _ = state.labs.update(lab, row => { row.stuck_after_minutes = 5 })
  }) == (role is :instructor and lab == "week1")
}

test "only a lab's checker writes results" {
  (user, role) = (each("key:1", "key:2", "bo", ""), each(Role.all))
  expect is_allowed(user, role, state => add_progress(edit state, "bo")) == (user == "key:1")
  expect is_allowed(user, role, state => state.exercises.put(("week1", "sort"), Exercise()))
    == (user == "key:1")
}

test "only the instructor removes results" {
  (user, role) = (each("key:1", "ann"), each(Role.all))
  expect is_allowed(user, role, state => state.remove_student("ann")) == (role is :instructor)
}

test "progress belongs to the student whom it's about" {
  row = row_of("ann")
  expect not is_allowed(
    "key:1",
    :student,
    state => state.progress.put(("week1", "sort", "bo"), row),
  )
}

test "an exercise has at most 200 students" {
  expect is_allowed("key:1", :student, state => for n in 1..200 { add_progress(edit state, "{n}") })
  expect not is_allowed(
    "key:1",
    :student,
    state => for n in 1..201 { add_progress(edit state, "{n}") },
  )
}

test "results are only written in an open lab" {
  key: ProgressKey = ("past", "sort", "ann")
  expect not is_allowed("key:1", :student, state => state.progress.put(key, row_of("ann")))
  expect not is_allowed(
    "key:1",
    :student,
    state => state.exercises.put(("past", "sort"), Exercise()),
  )
}

test "an exercise can't have two rows with one name" {
  var state = State {}
  add_progress(edit state, "ann")
  namesake = Private("2", Work { student: "ann", progress: Frozen.of(Progress(Moment.epoch())) })
  expect state.progress.has_conflict(("week1", "sort", "2"), namesake)
  expect not state.progress.has_conflict(("week1", "trees", "2"), namesake)
  expect not state.progress.has_conflict(("week2", "sort", "2"), namesake)
}

fn may_set_names(names: List<CheckName>) -> Bool {
  exercise = exercise_with(names)
  is_allowed("key:1", :student, state => state.exercises.put(("week1", "lists"), exercise))
}

test "a check keeps its name for as long as its lab exists" {
  expect may_set_names(["a", "b"]) and may_set_names(["a", "b", "c"])
  expect not may_set_names(["b", "a"]) and not may_set_names(["a"])
  expect not is_allowed("prof", :instructor, state => state.exercises.remove(("week1", "lists")))
  expect is_allowed("prof", :instructor, state => state.remove_lab("week1"))
}

// This rule asks about accounts, so it needs a store.
test "progress is only removed along with its lab or its student"
    with Fs, Disk, FileInfo, FileControl = FakeDisk.new(), Env = FakeEnv {} {
  with saved_state.Store = database.open() {
    ann = database.change(rules.no_caller(), (_, tx) => {
      members.add_account(edit tx, "ann", members.no_password(), database).id
    })

    var before = State {}, tx = saved_state.fake_tx("prof", Moment.epoch(), Role.instructor.rank)
    add_lab(edit before, "week1")
    add_progress(edit before, ann)
    var after = copy before
    is_with_lab = each(false, true)
    if is_with_lab { after.remove_lab("week1") } else { after.remove_student(ann) }
    tx.members = copy database.members().value
    saved_state.run_rules(before, after, edit tx)
    expect (tx.broken_rule is none) == is_with_lab
  }
}

fn visit_by(helper: Str, student: Str) -> Visit {
  Visit {
    student: Person { id: student, name: student },
    exercise: "sort",
    helper: Person { id: helper, name: helper },
    began_at: Moment.epoch(),
  }
}

fn ended(visit: Visit, outcome: Outcome) -> Visit {
  Visit { ..visit, ending: Ending { at: Moment.epoch(), outcome } }
}

fn put_visit(edit state: State, id: Str, visit: Visit) {
  state.visits.put(("week1", id), access.for_staff(visit))
}

test "only staff change visits" {
  role = each(Role.all)
  expect is_allowed("pat", role, state => put_visit(edit state, "new", visit_by("pat", "cy")))
    == (role is not :student)
}

test "a lab has at most 2,000 visits" {
  count = each(2000, 2001)
  expect is_allowed("pat", :assistant, state => {
    for n in state.visits.size()..count { put_visit(edit state, "{n}", visit_by("h{n}", "s{n}")) }
  }) == (count == 2000)
}

test "a lab can't have two open visits with one helper or one student" {
  var state = State {}
  put_visit(edit state, "0", ended(visit_by("uma", "bo"), :helped))
  put_visit(edit state, "1", visit_by("tess", "ann"))
  (lab, helper, student) = (each("week1", "week2"), each("tess", "uma"), each("ann", "bo"))
  expect state.visits.has_conflict((lab, "2"), access.for_staff(visit_by(helper, student)))
    == (lab == "week1" and (helper == "tess" or student == "ann"))
}

test "a visit that has ended never changes" {
  (to_bo, to_di) = (visit_by("tess", "bo"), visit_by("tess", "di"))
  expect is_allowed(
    "tess",
    :assistant,
    state => put_visit(edit state, "open", ended(to_di, :cancelled)),
  )
  for changed in [copy to_bo, ended(to_bo, :cancelled), ended(to_di, :helped)] {
    expect not is_allowed("prof", :instructor, state => put_visit(edit state, "ended", changed))
  }
}

test "a visit is only removed along with its lab or its student"
    with Fs, Disk, FileInfo, FileControl = FakeDisk.new(), Env = FakeEnv {} {
  with saved_state.Store = database.open() {
    ann = database.change(rules.no_caller(), (_, tx) => {
      members.add_account(edit tx, "ann", members.no_password(), database).id
    })

    var before = State {}, tx = saved_state.fake_tx("prof", Moment.epoch(), Role.instructor.rank)
    student = each(ann[..], "removed")
    add_lab(edit before, "week1")
    put_visit(edit before, "1", visit_by("tess", student))
    var after = copy before
    is_with_lab = each(false, true)
    if is_with_lab { after.remove_lab("week1") } else { after.remove_student(student) }
    tx.members = copy database.members().value
    saved_state.run_rules(before, after, edit tx)
    expect (tx.broken_rule is none) == (is_with_lab or student == "removed")
  }
}

import server/scenarios { TestClient, wait }
import ./replies { who }
import ./scene { TestLab, restart, with_class }

with scenarios

// Writes the groups as in "failing: ann bo, finished: cy".
fn groups_in(lab: TestLab, staff: TestClient) -> Text {
  reply = json.parse(staff.get("{lab.path}/groups?exercise=sort").body)
  groups = reply.at("groups").items().map(group => {
    students = group.at("students").items().map(member => member.at("student").text())
    "{group.at("stage").text()}: {students.join(" ")}"
  })

  groups.join(", ")
}

test "an assistant sees each exercise's groups, and a student moves between them" {
  with_class(["ann", "bo", "cy"], (lab, _, tess) => {
    lab.submit("ann", "--+ --+")
    lab.submit("bo", "---")
    lab.submit("cy", "!")
    lab.submit("ann", "+", "lists/2")
    expect tess.get("{lab.path}/exercises").json_at("exercises") == json.encode([
      ExerciseView { exercise: "lists/2", students: 1, finished: 1 },
      ExerciseView { exercise: "sort", students: 3, finished: 0 },
    ])

    before = tess.get("{lab.path}/groups?exercise=sort")
    expect before.json_at("groups.0") == json.encode(GroupView {
      stage: :failing,
      failing: ["a", "b"],
      students: [
        MemberView { student: "ann", also_failing: [] },
        MemberView { student: "bo", also_failing: ["c"] },
      ],
    })

    expect before.int_at("groups.size") == 2
      and before.text_at("groups.1.stage") == "never_compiled"

    lab.submit("ann", "+++")
    after = tess.get("{lab.path}/groups?exercise=sort")
    expect after.body.count(`"ann"`) == 1 and after.text_at("groups.2.students.0.student") == "ann"
    expect after.text_at("groups.2.stage") == "finished"

    expect tess.get("{lab.path}/groups?exercise=lists/2").int_at("groups.size") == 1
    expect tess.get("{lab.path}/groups?exercise=lists").status() == 404
    expect tess.get("/labs/nowhere/exercises").status() == 404
  })
}

test "a student whose program crashes before any check has a group, and stalls" {
  with_class(["ann", "bo", "cy", "di"], (lab, _, tess) => {
    lab.submit("ann", "+-")
    lab.submit("bo", "..")
    lab.submit("cy", "!")
    lab.submit("di", "++")
    groups = "failing: ann, no_results: bo, never_compiled: cy, finished: di"
    expect groups_in(lab, tess) == groups and who(tess.get("{lab.path}/stuck")) == ""

    wait(10m)
    if each(false, true) { restart() }

    expect groups_in(lab, tess) == groups
    expect tess.get("{lab.path}/exercises").json_at("exercises")
      == `[{"exercise":"sort","students":4,"finished":1}]`

    stuck = tess.get("{lab.path}/stuck")
    expect who(stuck) == "ann on sort, bo on sort, cy on sort"
    expect stuck.json_at("stuck.1.reasons") == `["stalled"]`
    expect stuck.json_at("stuck.1.stuck_at") == "[]" and stuck.json_at("stuck.1.failing") == "[]"
    expect stuck.json_at("stuck.1.cannot_compile") == "false"
    expect [0, 1, 2].map(at => stuck.json_at("stuck.{at}.no_results")) == ["false", "true", "false"]
  })
}

test "an attempt that names no check ends a run of compile errors, but not the timer" {
  with_class(["bo"], (lab, _, tess) => {
    lab.submit("bo", "!")
    began = tess.get("{lab.path}/students/bo").text_at("exercises.0.last_attempt_at")
    wait(5m)
    lab.submit("bo", "! ..")
    bo = tess.get("{lab.path}/students/bo")
    expect bo.int_at("exercises.0.attempts") == 3
    expect bo.int_at("exercises.0.compile_errors_in_a_row") == 0
    expect bo.text_at("exercises.0.progressed_at") == began
    expect groups_in(lab, tess) == "no_results: bo"

    lab.submit("bo", "! ! !")
    expect groups_in(lab, tess) == "no_results: bo"

    wait(5m)
    stuck = tess.get("{lab.path}/stuck")
    expect stuck.json_at("stuck.0.cannot_compile") == "true"
    expect stuck.json_at("stuck.0.no_results") == "true"
  })
}

test "an attempt that names no check changes no result, and having none is no obstacle" {
  with_class(["ann", "bo", "cy", "di", "ed"], (lab, prof, tess) => {
    lab.submit("ann", "+-")
    began = tess.get("{lab.path}/students/ann").text_at("exercises.0.progressed_at")
    wait(1m)
    lab.submit("ann", "..")
    ann = tess.get("{lab.path}/students/ann")
    expect ann.json_at("exercises.0.passed") == `["a"]`
    expect ann.json_at("exercises.0.failing") == `["b"]`
    expect ann.text_at("exercises.0.progressed_at") == began

    lab.submit("di", "++ ..")
    for student in ["bo", "cy", "ed"] { lab.submit(student, "..") }
    expect groups_in(lab, tess) == "failing: ann, no_results: bo cy ed, finished: di"

    wait(10m)
    expect who(tess.get("{lab.path}/stuck")) == "ann on sort, bo on sort, cy on sort, ed on sort"
    expect prof.get("{lab.path}/obstacles").body == `{"lab_size":5,"total":0,"obstacles":[]}`
  })
}

test "an assistant sees the order in which checks tend to be passed" {
  with_class(["ann", "bo", "cy"], (lab, _, tess) => {
    lab.submit("ann", "-- -+ ++")
    lab.submit("bo", "-+")
    lab.submit("cy", "! -+")
    b_first = PrerequisiteView { check: "b", students: 3, exceptions: 0 }
    expect tess.get("{lab.path}/order?exercise=sort").json_at("checks") == json.encode([
      CheckView { check: "b", passed_by: 3, usually_after: [] },
      CheckView { check: "a", passed_by: 1, usually_after: [b_first] },
    ])
  })
}

test "the groups and the order need an exercise's exact name" {
  with_class(["ann"], (lab, _, tess) => {
    lab.submit("ann", "+-", "x")
    for report in ["groups", "order"] {
      expect tess.get("{lab.path}/{report}").status() == 400
      expect tess.get("{lab.path}/{report}?exercise=X").status() == 404
    }
  })
}

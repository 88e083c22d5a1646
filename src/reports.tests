import server/scenarios
import ./scene { with_class }

with scenarios

test "an assistant sees each exercise's groups, and a student moves between them" {
  with_class(["ann", "bo", "cy"], (lab, _, tess) => {
    lab.submit("ann", "--+ --+")
    lab.submit("bo", "---")
    lab.submit("cy", "!")
    lab.submit("ann", "+", "lists/2")
    expect tess.get("{lab.path}/exercises").json_at("exercises") == json.encode([
      ExerciseView { exercise: "lists/2", students: 1, finished: 1 },
      ExerciseView { exercise: "sort", students: 3, finished: 0 },
    ])

    before = tess.get("{lab.path}/groups?exercise=sort")
    expect before.json_at("groups.0") == json.encode(GroupView {
      stage: :failing,
      failing: ["a", "b"],
      students: [
        MemberView { student: "ann", also_failing: [] },
        MemberView { student: "bo", also_failing: ["c"] },
      ],
    })

    expect before.int_at("groups.size") == 2
      and before.text_at("groups.1.stage") == "never_compiled"

    lab.submit("ann", "+++")
    after = tess.get("{lab.path}/groups?exercise=sort")
    expect after.body.count(`"ann"`) == 1 and after.text_at("groups.2.students.0.student") == "ann"
    expect after.text_at("groups.2.stage") == "finished"

    expect tess.get("{lab.path}/groups?exercise=lists/2").int_at("groups.size") == 1
    expect tess.get("{lab.path}/groups?exercise=lists").status() == 404
    expect tess.get("/labs/nowhere/exercises").status() == 404
  })
}

test "an assistant sees the order in which checks tend to be passed" {
  with_class(["ann", "bo", "cy"], (lab, _, tess) => {
    lab.submit("ann", "-- -+ ++")
    lab.submit("bo", "-+")
    lab.submit("cy", "! -+")
    b_first = PrerequisiteView { check: "b", students: 3, exceptions: 0 }
    expect tess.get("{lab.path}/order?exercise=sort").json_at("checks") == json.encode([
      CheckView { check: "b", passed_by: 3, usually_after: [] },
      CheckView { check: "a", passed_by: 1, usually_after: [b_first] },
    ])
  })
}

test "the groups and the order need an exercise's exact name" {
  with_class(["ann"], (lab, _, tess) => {
    lab.submit("ann", "+-", "x")
    for report in ["groups", "order"] {
      expect tess.get("{lab.path}/{report}").status() == 400
      expect tess.get("{lab.path}/{report}?exercise=X").status() == 404
    }
  })
}

import server/scenarios { Reply, wait }
import ./scene { add_person, log_in, open_lab, with_class }

with scenarios

test "a student sees their own progress, and staff see anyone's" {
  with_class(["ann", "bo"], (lab, _, tess) => {
    (ann, bo) = (log_in("ann"), log_in("bo"))
    lab.submit("ann", "+-- -+-")

    own = ann.get("{lab.path}/progress")
    expect own.text_at("exercises.0.exercise") == "sort" and own.int_at("exercises.0.attempts") == 2
    expect own.json_at("exercises.0.passed") == `["b"]`
    expect own.json_at("exercises.0.failing") == `["a","c"]`
    expect own.json_at("exercises.0.ever_passed") == `["a","b"]`
    expect tess.get("{lab.path}/students/ann").body == own.body

    expect bo.get("{lab.path}/progress").json_at("exercises") == "[]"
    expect bo.get("{lab.path}/students/ann").status() == 403
    expect lab.checker.get("{lab.path}/students/ann").status() == 401
    expect ann.get("/labs/nowhere/progress").status() == 404
    expect tess.get("{lab.path}/students/nobody").status() == 404
  })
}

test "an assistant's own progress has no exercises" {
  with_class(["ann"], (lab, _, tess) => {
    lab.submit("ann", "+-", "x")
    reply = tess.get("{lab.path}/{each("students/tess", "progress")}")
    expect reply.status() == 200 and reply.json_at("exercises") == "[]"
  })
}

test "checks that are listed with a compile error are ignored" {
  with_class(["ann"], (lab, _, _) => {
    ann = log_in("ann")
    lab.submit("ann", "+-")
    before = ann.get("{lab.path}/progress")
    wait(1m)
    broken =
      `{"student":"ann","exercise":"sort","compiled":false,"passed":["b"],"failed":["a","b"]}`
    expect lab.post(broken).status() == 204

    after = ann.get("{lab.path}/progress")
    expect after.int_at("exercises.0.compile_errors_in_a_row") == 1
    for field in ["passed", "failing", "ever_passed", "progressed_at"] {
      expect after.json_at("exercises.0.{field}") == before.json_at("exercises.0.{field}")
    }
  })
}

test "a new student doesn't get the progress of a removed one who had their name" {
  with_class(["ann"], (lab, prof, _) => {
    lab.submit("ann", "+-")
    expect prof.delete("/people/ann").status() == 204
    expect add_person(prof, "ann").get("{lab.path}/progress").json_at("exercises") == "[]"
  })
}

test "a student sees that they've stalled, by the lab's own time limit" {
  with_class(["ann"], (_, prof, _) => {
    (ann, quiz) = (log_in("ann"), open_lab(prof, "Quiz", stuck_after_minutes: 2))
    quiz.submit("ann", "+-")
    wait(119s)
    expect ann.get("{quiz.path}/progress").json_at("exercises.0.stuck_because") == "[]"
    wait(1s)
    expect ann.get("{quiz.path}/progress").json_at("exercises.0.stuck_because") == `["stalled"]`
  })
}

// Writes the first exercise's results, as in "+a -b".
fn results_in(reply: Reply) -> Text {
  view = json.decode<StudentView>(reply.body).exercises[0]
  (view.passed.map(name => "+{name}") + view.failing.map(name => "-{name}")).join(" ")
}

test "a student whose program crashes partway is still failing the checks that it didn't reach" {
  with_class(["ann"], (lab, _, tess) => {
    lab.submit("ann", "+--")
    wait(5m)
    lab.submit("ann", "+..")
    own = log_in("ann").get("{lab.path}/progress")
    expect results_in(own) == "+a -b -c" and own.int_at("exercises.0.attempts") == 2
    expect own.json_at("exercises.0.finished") == "false"

    wait(5m)
    stuck = tess.get("{lab.path}/stuck")
    expect stuck.json_at("stuck.0.reasons") == `["stalled"]`
    expect stuck.json_at("stuck.0.stuck_at") == `["b","c"]`
  })
}

test "a student can finish, and break a check, by attempts of one check at a time" {
  with_class(["ann"], (lab, _, _) => {
    (ann, path) = (log_in("ann"), "{lab.path}/progress")
    lab.submit("ann", "+--")
    wait(10m)
    expect ann.get(path).json_at("exercises.0.stuck_because") == `["stalled"]`

    lab.submit("ann", ".+.")
    second = ann.get(path)
    expect results_in(second) == "+a +b -c" and second.json_at("exercises.0.stuck_because") == "[]"
    expect second.text_at("exercises.0.progressed_at")
      == second.text_at("exercises.0.last_attempt_at")

    lab.submit("ann", "..+")
    third = ann.get(path)
    expect results_in(third) == "+a +b +c" and third.json_at("exercises.0.finished") == "true"

    lab.submit("ann", "-..")
    expect results_in(ann.get(path)) == "+b +c -a"
  })
}

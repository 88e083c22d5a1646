import tasks
import server/scenarios { anonymous, move_clock, stored_rows, wait }
import ./scene {
  TestLab, attempt_json, log_in, open_lab, refusal, with_class, with_server, with_three_failing,
}

with scenarios

test "the instructor opens a lab" {
  with_server(() => {
    prof = log_in("prof")
    lab = prof.post("/labs", `{"title":"Week 1"}`)
    expect lab.status() == 201
    expect lab.text_at("title") == "Week 1" and lab.int_at("stuck_after_minutes") == 10

    expect prof.post("/labs", `{"title":""}`).status() == 400
    expect prof.post("/labs", `{"title":"Week 2","stuck_after_minutes":0}`).status() == 400
    expect anonymous().post("/labs", `{"title":"Week 2"}`).status() == 401
  })
}

test "a student finds the newest lab first" {
  with_class(["ann"], (_, prof, _) => {
    _ = open_lab(prof, "Week 2")
    ann = log_in("ann")
    first_page = ann.get("/labs?limit=1")
    expect first_page.text_at("labs.0.title") == "Week 2"
    expect ann.get("/labs?from={first_page.text_at("next")}").text_at("labs.0.title") == "Week 1"
  })
}

test "a closed lab takes no attempts, and its timers stop" {
  with_class(["ann", "bo"], (lab, prof, tess) => {
    lab.submit("ann", "+-")
    wait(11m)
    lab.submit("bo", "+-")
    expect tess.post("{lab.path}/close", "").status() == 403
    closed = prof.post("{lab.path}/close", "")
    at_the_end = tess.get("{lab.path}/stuck")
    expect at_the_end.int_at("total") == 1

    wait(10m)
    expect lab.post(attempt_json("ann", "++")).text_at("error") == "lab_closed"
    expect prof.post("{lab.path}/close", "").text_at("closed_at") == closed.text_at("closed_at")
    expect tess.get("{lab.path}/stuck").body == at_the_end.body
  })
}

test "removing a lab removes its results and its key, and no other lab's" {
  with_class(["ann"], (lab, prof, tess) => {
    other_lab = open_lab(prof)
    for each_lab in [lab, other_lab] { each_lab.submit("ann", "+-") }
    expect tess.delete(lab.path).status() == 403
    expect prof.delete(lab.path).status() == 204

    expect prof.delete(lab.path).status() == 404 and tess.get("{lab.path}/stuck").status() == 404
    expect lab.post(attempt_json("ann", "++")).status() == 401
    for table_name in ["labs", "exercises", "progress"] { expect stored_rows(table_name).size == 1 }
    expect tess.get("{other_lab.path}/students/ann").int_at("exercises.0.attempts") == 1
  })
}

test "only an instructor sets a lab's time, to 1 to 1440 minutes, while it's open" {
  with_three_failing((lab, team) => {
    before = team.prof.get("/labs").json_at("labs.0")
    for value in ["0", "1441", "2.5", `"5"`, "null"] {
      body = "\{\"stuck_after_minutes\":{value}}"
      expect team.prof.put("{lab.path}/stuck_after", body).status() == 400
    }

    for body in [`{}`, ""] {
      expect team.prof.put("{lab.path}/stuck_after", body).status() == 400
    }

    for caller in [team.tess, log_in("ann")] {
      expect lab.set_stuck_after(caller, 5).status() == 403
    }

    for caller in [lab.checker, anonymous()] {
      expect lab.set_stuck_after(caller, 5).status() == 401
    }

    nowhere = TestLab { ..lab, path: "/labs/nowhere" }
    expect nowhere.set_stuck_after(team.tess, 0).status() == 403
    expect nowhere.set_stuck_after(team.prof, 0).status() == 400
    expect nowhere.set_stuck_after(team.prof, 5).status() == 404

    same = lab.set_stuck_after(team.prof, 10)
    expect same.status() == 200 and same.body == before
    expect team.prof.get("/labs").json_at("labs.0") == before

    move_clock(11m)
    expect team.prof.post("{lab.path}/close", "").status() == 200
    for minutes in [20, 10] {
      expect refusal(lab.set_stuck_after(team.prof, minutes)) == "409 lab_closed"
    }

    expect lab.set_stuck_after(team.prof, 0).status() == 400
    expect team.tess.get("{lab.path}/stuck").int_at("total") == 3
  })
}

test "setting the time that a lab already has saves nothing" {
  with_three_failing((lab, team) => {
    expect lab.visit(team.tess, "ann").status() == 201
    move_clock(25m)
    before = (stored_rows("labs"), stored_rows("visits"))
    expect lab.set_stuck_after(team.prof, 10).status() == 200
    expect (stored_rows("labs"), stored_rows("visits")) == before
  })
}

test "a new time that races the lab's closing is either refused or what it closes with" {
  with_class([], (lab, prof, _) => {
    (changed, closed) = simulate(only: [], () => {
      tasks.all(() => lab.set_stuck_after(prof, 5), () => prof.post("{lab.path}/close", ""))
    })

    if changed.status() != 200 { expect refusal(changed) == "409 lab_closed" }
    expect closed.int_at("stuck_after_minutes") == if changed.status() == 200 { 5 } else { 10 }
    expect prof.get("/labs").json_at("labs.0") == closed.body
  })
}

test "a new time and a new key that race are both kept" {
  with_class(["ann"], (lab, prof, _) => {
    (changed, new_checker) = simulate(only: [], () => {
      tasks.all(() => lab.set_stuck_after(prof, 5), () => scene.new_checker(prof, lab.path))
    })

    expect changed.status() == 200 and prof.get("/labs").int_at("labs.0.stuck_after_minutes") == 5
    TestLab { ..lab, checker: new_checker }.submit("ann", "+-")
  })
}

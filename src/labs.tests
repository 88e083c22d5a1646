import server/scenarios { anonymous, stored_rows, wait }
import ./scene { attempt_json, log_in, open_lab, with_class, with_server }

with scenarios

test "the instructor opens a lab" {
  with_server(() => {
    prof = log_in("prof")
    lab = prof.post("/labs", `{"title":"Week 1"}`)
    expect lab.status() == 201
    expect lab.text_at("title") == "Week 1" and lab.int_at("stuck_after_minutes") == 10

    expect prof.post("/labs", `{"title":""}`).status() == 400
    expect prof.post("/labs", `{"title":"Week 2","stuck_after_minutes":0}`).status() == 400
    expect anonymous().post("/labs", `{"title":"Week 2"}`).status() == 401
  })
}

test "a student finds the newest lab first" {
  with_class(["ann"], (_, prof, _) => {
    _ = open_lab(prof, "Week 2")
    ann = log_in("ann")
    first_page = ann.get("/labs?limit=1")
    expect first_page.text_at("labs.0.title") == "Week 2"
    expect ann.get("/labs?from={first_page.text_at("next")}").text_at("labs.0.title") == "Week 1"
  })
}

test "a closed lab takes no attempts, and its timers stop" {
  with_class(["ann", "bo"], (lab, prof, tess) => {
    lab.submit("ann", "+-")
    wait(11m)
    lab.submit("bo", "+-")
    expect tess.post("{lab.path}/close", "").status() == 403
    closed = prof.post("{lab.path}/close", "")
    at_the_end = tess.get("{lab.path}/stuck")
    expect at_the_end.int_at("total") == 1

    wait(10m)
    expect lab.post(attempt_json("ann", "++")).text_at("error") == "lab_closed"
    expect prof.post("{lab.path}/close", "").text_at("closed_at") == closed.text_at("closed_at")
    expect tess.get("{lab.path}/stuck").body == at_the_end.body
  })
}

test "removing a lab removes its results and its key, and no other lab's" {
  with_class(["ann"], (lab, prof, tess) => {
    other_lab = open_lab(prof)
    for each_lab in [lab, other_lab] { each_lab.submit("ann", "+-") }
    expect tess.delete(lab.path).status() == 403
    expect prof.delete(lab.path).status() == 204

    expect prof.delete(lab.path).status() == 404 and tess.get("{lab.path}/stuck").status() == 404
    expect lab.post(attempt_json("ann", "++")).status() == 401
    for table_name in ["labs", "exercises", "progress"] { expect stored_rows(table_name).size == 1 }
    expect tess.get("{other_lab.path}/students/ann").int_at("exercises.0.attempts") == 1
  })
}

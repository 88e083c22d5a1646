import server/scenarios { anonymous }
import ./scene { add_person, log_in, open_lab, with_server }

with scenarios

test "the instructor opens a lab" {
  with_server(() => {
    prof = log_in("prof")
    lab = prof.post("/labs", `{"title":"Week 1"}`)
    expect lab.status() == 201
    expect lab.text_at("title") == "Week 1" and lab.int_at("stuck_after_minutes") == 10

    expect prof.post("/labs", `{"title":""}`).status() == 400
    expect prof.post("/labs", `{"title":"Week 2","stuck_after_minutes":0}`).status() == 400
    expect anonymous().post("/labs", `{"title":"Week 2"}`).status() == 401
  })
}

test "a student finds the newest lab first" {
  with_server(() => {
    prof = log_in("prof")
    for title in ["Week 1", "Week 2"] { _ = open_lab(prof, title) }
    ann = add_person(prof, "ann")
    first_page = ann.get("/labs?limit=1")
    expect first_page.text_at("labs.0.title") == "Week 2"
    expect ann.get("/labs?from={first_page.text_at("next")}").text_at("labs.0.title") == "Week 1"
  })
}

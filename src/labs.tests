import server/scenarios { anonymous }
import ./scene { log_in, with_server }

with scenarios

test "the instructor opens a lab" {
  with_server(() => {
    prof = log_in("prof")
    lab = prof.post("/labs", `{"title":"Week 1"}`)
    expect lab.status() == 201
    expect lab.text_at("title") == "Week 1" and lab.int_at("stuck_after_minutes") == 10

    expect prof.post("/labs", `{"title":""}`).status() == 400
    expect prof.post("/labs", `{"title":"Week 2","stuck_after_minutes":0}`).status() == 400
    expect anonymous().post("/labs", `{"title":"Week 2"}`).status() == 401
  })
}

import server/scenarios { anonymous, stored_rows }
import ./scene { add_person, attempt_json, log_in, new_checker, open_lab, with_server }

with scenarios

test "a student has one row for an exercise, however often they submit" {
  with_server(() => {
    prof = log_in("prof")
    _ = add_person(prof, "ann")
    lab = open_lab(prof)
    lab.submit("ann", "! -- +-")
    lab.submit("ANN", "++")
    expect stored_rows("progress").size == 1

    expect prof.delete("/people/ann").status() == 204
    expect stored_rows("progress").is_empty()
  })
}

test "only the lab's current key reports an attempt" {
  with_server(() => {
    prof = log_in("prof")
    ann = add_person(prof, "ann")
    (lab, other_lab) = (open_lab(prof), open_lab(prof))
    (path, body) = ("{lab.path}/attempts", attempt_json("ann", "++"))
    for client in [ann, prof, anonymous()] { expect client.post(path, body).status() == 401 }
    expect other_lab.checker.post(path, body).status() == 404
    expect ann.post("{lab.path}/key", `{"password":"ann password"}`).status() == 403
    expect prof.post("/labs/nowhere/key", "\{}").status() == 404

    replacement = new_checker(prof, lab.path)
    expect lab.post(body).status() == 401
    expect stored_rows("progress").is_empty()
    expect replacement.post(path, body).status() == 204
  })
}

test "an attempt that makes no sense is refused, and leaves nothing behind" {
  with_server(() => {
    prof = log_in("prof")
    _ = add_person(prof, "ann")
    lab = open_lab(prof)
    expect lab.post(attempt_json("nobody", "+")).text_at("error") == "unknown_student"
    expect lab.post(attempt_json("prof", "+")).text_at("error") == "unknown_student"
    expect lab.post(attempt_json("ann", "..")).text_at("error") == "no_checks"
    expect lab.post(attempt_json("ann", "+", exercise: "")).status() == 400
    both = `{"student":"ann","exercise":"sort","passed":["a"],"failed":["a"]}`
    expect lab.post(both).text_at("error") == "passed_and_failed"
    expect stored_rows("exercises").is_empty() and stored_rows("progress").is_empty()
  })
}

test "an exercise has at most 250 checks, and a lab at most 30 exercises" {
  with_server(() => {
    prof = log_in("prof")
    _ = add_person(prof, "ann")
    lab = open_lab(prof)
    names: List<Text> = List.filled_by(250, n => "check {n}")
    full = json.object().put("student", "ann").put("exercise", "sort").put("failed", names)
    expect lab.post(full.finish()).status() == 204
    expect lab.post(attempt_json("ann", "+")).text_at("error") == "too_many_checks"

    for n in 1..30 { lab.submit("ann", "-", "exercise {n}") }
    expect lab.post(attempt_json("ann", "-", "one more")).status() == 409
  })
}

test "a checker's key reads nothing" {
  with_server(() => {
    prof = log_in("prof")
    (_, lab) = (add_person(prof, "ann"), open_lab(prof))
    lab.submit("ann", "+-")
    reports = [
      "progress", "students/ann", "exercises", "stuck", "obstacles", "groups?exercise=sort",
      "order?exercise=sort",
    ]
    for path in reports.map(report => "{lab.path}/{report}") + ["/labs", "/people"] {
      expect prof.get(path).status() == 200 and lab.checker.get(path).status() == 401
    }
  })
}

import tasks
import server/scenarios { anonymous, stored_rows }
import ./scene {
  TestLab, attempt_json, checker_with, log_in, new_checker, open_lab, refusal, with_class,
}

with scenarios

test "only the lab's current key sends an attempt" {
  with_class(["ann"], (lab, prof, _) => {
    (ann, other_lab) = (log_in("ann"), open_lab(prof))
    (path, body) = ("{lab.path}/attempts", attempt_json("ann", "++"))
    for client in [ann, prof, anonymous()] { expect client.post(path, body).status() == 401 }
    expect other_lab.checker.post(path, body).status() == 404
    expect ann.post("{lab.path}/key", `{"password":"ann password"}`).status() == 403
    expect prof.post("/labs/nowhere/key", "\{}").status() == 404

    replacement = new_checker(prof, lab.path)
    expect lab.post(body).status() == 401
    expect stored_rows("progress").is_empty()
    expect replacement.post(path, body).status() == 204
  })
}

test "a checker's key reads nothing" {
  with_class(["ann"], (lab, prof, _) => {
    lab.submit("ann", "+-")
    reports = [
      "progress", "students/ann", "exercises", "stuck", "obstacles", "groups?exercise=sort",
      "order?exercise=sort", "visits",
    ]
    for path in reports.map(report => "{lab.path}/{report}") + ["/labs", "/people"] {
      expect prof.get(path).status() == 200 and lab.checker.get(path).status() == 401
    }
  })
}

test "a wrong password gets no key, even just after logging in" {
  with_class(["ann"], (lab, prof, _) => {
    path = "{lab.path}/key"
    (right, wrong) = (`{"password":"prof password"}`, `{"password":"not the password"}`)
    expect refusal(prof.post(path, wrong)) == "403 bad_password"
    lab.submit("ann", "+-")
    for body in [`{}`, right] { expect prof.post(path, body).status() == 201 }

    scenarios.move_clock(11m)
    for body in [wrong, `{}`] { expect refusal(prof.post(path, body)) == "403 bad_password" }

    expect prof.post(path, right).status() == 201
  })
}

test "a misspelled password counts as left out, and a closed lab can get a new key" {
  with_class(["ann"], (lab, prof, _) => {
    misspelled = prof.post("{lab.path}/key", `{"pasword":"x"}`)
    expect prof.post("{lab.path}/close", "").status() == 200
    when_closed = prof.post("{lab.path}/key", `{}`)
    expect misspelled.status() == 201 and when_closed.status() == 201

    body = attempt_json("ann", "!", "x")
    with_old_key = TestLab { ..lab, checker: checker_with(misspelled) }
    with_new_key = TestLab { ..lab, checker: checker_with(when_closed) }
    expect with_old_key.post(body).status() == 401
    expect refusal(with_new_key.post(body)) == "409 lab_closed"
  })
}

type Password = right | wrong | left_out

fn each_way_to_ask() -> (Password, Str, scenarios.BodyType) {
  each(
    (Password.right, `{"password":"prof password"}`, scenarios.BodyType.json),
    (:right, "password=prof+password", :form),
    (:wrong, `{"password":"Prof password"}`, :json),
    (:wrong, `{"password":"ann password"}`, :json),
    (:wrong, `{"password":""}`, :json),
    (:wrong, `{"password":12345678}`, :json),
    (:wrong, `{"password":false}`, :json),
    (:wrong, `{"password":["prof password"]}`, :json),
    (:wrong, "password=a+guess", :form),
    (:wrong, "password=", :form),
    (:left_out, `{}`, :json),
    (:left_out, `{"password":null}`, :json),
    (:left_out, "", :json),
  )
}

test "a key is issued or ended only by the right password, or by none soon after logging in" {
  (password, body, body_type) = each_way_to_ask()
  since_login = each(-5m, 0m, 9m, 11m)
  with_class(["ann"], (lab, prof, _) => {
    scenarios.move_clock(since_login)
    reply = prof.post("{lab.path}/key", body, body_type)
    with_old_key = lab.post(attempt_json("ann", "+-"))
    if password is :right or (password is :left_out and since_login < 10m) {
      expect reply.status() == 201 and with_old_key.status() == 401
    } else {
      expect with_old_key.status() == 204 and refusal(reply) == "403 bad_password"
    }
  })
}

test "keys that are issued together leave the lab with just one" {
  with_class(["ann"], (keyed_lab, prof, _) => {
    new_lab = "/labs/{prof.post("/labs", `{"title":"Week 2"}`).text_at("id")}"
    path = if each(false, true) { keyed_lab.path[..] } else { new_lab[..] }
    replies = simulate(only: [], () => tasks.map_index(2, _ => prof.post("{path}/key", "\{}")))
    expect replies.all(reply => reply.status() == 201 or reply.text_at("error") == "key_changed")

    statuses = replies.filter(reply => reply.status() == 201).map(reply => {
      lab = TestLab { path, checker: checker_with(reply) }
      lab.once("ann").post(attempt_json("ann", "+-")).status()
    })

    expect statuses.filter(status => status != 401) == [204]
  })
}

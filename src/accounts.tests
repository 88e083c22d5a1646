import server/scenarios { anonymous, as_user }
import ./scene { restart, with_class, with_server }

with scenarios

fn login_status(name: Str, password: Str) -> Int {
  anonymous()
    .post("/login", json.object().put("name", name).put("password", password).finish())
    .status()
}

test "the instructor adds students and assistants, whom staff can list" {
  with_server(() => {
    prof = scene.log_in("prof")
    (ann, tess) = (scene.add_person(prof, "ann"), scene.add_person(prof, "tess", "assistant"))
    expect tess.get("/people").json_at("people") == json.encode([
      PersonView { name: "prof", role: :instructor },
      PersonView { name: "ann", role: :student },
      PersonView { name: "tess", role: :assistant },
    ])
    expect ann.get("/people").status() == 403

    expect prof.post("/people", `{"name":"ANN","password":"ann password"}`).status() == 409
    expect prof.post("/people", `{"name":"bo","password":"bo password","role":"instructor"}`)
        .status()
      == 400
  })
}

test "only the instructor manages accounts" {
  with_class(["ann"], (_, prof, _) => {
    other = scene.add_person(prof, "pat", each("student", "assistant"))
    expect other.post("/people", `{"name":"bo","password":"bo password"}`).status() == 403
    expect other.put("/people/ann/password", `{"password":"now it is mine"}`).status() == 403
    expect other.delete("/people/ann").status() == 403
    expect prof.delete("/people/prof").status() == 403
  })
}

test "a password is changed by its owner, or reset by the instructor" {
  with_class(["ann"], (_, prof, _) => {
    ann = scene.log_in("ann")
    expect ann.post("/password", `{"password":"a wrong guess","new_password":"her own secret"}`)
        .status()
      == 403
    expect ann.post("/password", `{"password":"ann password","new_password":"her own secret"}`)
        .status()
      == 200
    expect login_status("ann", "ann password") == 401
      and login_status("ann", "her own secret") == 200

    expect prof.put("/people/ann/password", `{"password":"a fresh start"}`).status() == 204
    expect login_status("ann", "her own secret") == 401
      and login_status("ann", "a fresh start") == 200
  })
}

test "a removed person is signed out" {
  with_class([], (_, prof, tess) => {
    expect prof.delete("/people/tess").status() == 204
    expect tess.get("/people").status() == 401
    expect prof.delete("/people/tess").status() == 404
  })
}

test "a student may be named by an email address" {
  with_class(["ann@example.edu"], (_, prof, _) => {
    expect prof.delete("/people/ann@example.edu").status() == 204
  })
}

test "logging out ends the session" {
  with_server(() => {
    prof = scene.log_in("prof")
    expect prof.post("/logout", "").status() == 204
    expect prof.get("/people").status() == 401
  })
}

test "a session ends twelve hours after it began, however much it's used, but a key doesn't" {
  with_class(["ann"], (lab, _, _) => {
    (ann, path) = (scene.log_in("ann"), "{lab.path}/progress")
    for _ in 0..11 {
      scenarios.move_clock(1h)
      expect ann.get(path).status() == 200
    }

    scenarios.move_clock(59m)
    expect ann.get(path).status() == 200
    scenarios.move_clock(2m)
    expect ann.get(path).status() == 401
    expect scene.log_in("ann").get(path).status() == 200
    lab.submit("ann", "+-")

    scenarios.move_clock(24h * 365)
    lab.submit("ann", "+-")
  })
}

test "anyone's session lasts twelve hours, whether a login or a new password began it" {
  (name, is_new_password, is_restarted) =
    (each("ann", "tess", "prof"), each(false, true), each(false, true))
  with_class(["ann"], (_, _, _) => {
    var person = scene.log_in(name)
    if is_new_password {
      change = json.object().put("password", "{name} password").put("new_password", "a new secret")
      person = as_user(name).with_login(person.post("/password", change.finish()))
    }

    scenarios.move_clock(12h - 1m)
    if is_restarted { restart() }

    expect person.get("/labs").status() == 200
    scenarios.move_clock(2m)
    expect person.get("/labs").status() == 401
  })
}

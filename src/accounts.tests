import server/scenarios { anonymous }
import ./scene { with_server }

with scenarios

fn login_status(name: Str, password: Str) -> Int {
  anonymous()
    .post("/login", json.object().put("name", name).put("password", password).finish())
    .status()
}

test "the instructor adds students and assistants, whom staff can list" {
  with_server(() => {
    prof = scene.log_in("prof")
    (ann, tess) = (scene.add_person(prof, "ann"), scene.add_person(prof, "tess", "assistant"))
    expect tess.get("/people").json_at("people") == json.encode([
      Person { name: "prof", role: :instructor },
      Person { name: "ann", role: :student },
      Person { name: "tess", role: :assistant },
    ])
    expect ann.get("/people").status() == 403

    expect prof.post("/people", `{"name":"ANN","password":"ann password"}`).status() == 409
    expect prof.post("/people", `{"name":"bo","password":"bo password","role":"instructor"}`)
        .status()
      == 400
  })
}

test "only the instructor manages accounts" {
  with_server(() => {
    prof = scene.log_in("prof")
    _ = scene.add_person(prof, "ann")
    other = scene.add_person(prof, "pat", each("student", "assistant"))
    expect other.post("/people", `{"name":"bo","password":"bo password"}`).status() == 403
    expect other.put("/people/ann/password", `{"password":"now it is mine"}`).status() == 403
    expect other.delete("/people/ann").status() == 403
    expect prof.delete("/people/prof").status() == 403
  })
}

test "a password is changed by its owner, or reset by the instructor" {
  with_server(() => {
    prof = scene.log_in("prof")
    ann = scene.add_person(prof, "ann")
    expect ann.post("/password", `{"password":"a wrong guess","new_password":"her own secret"}`)
        .status()
      == 403
    expect ann.post("/password", `{"password":"ann password","new_password":"her own secret"}`)
        .status()
      == 200
    expect login_status("ann", "ann password") == 401
      and login_status("ann", "her own secret") == 200

    expect prof.put("/people/ann/password", `{"password":"a fresh start"}`).status() == 204
    expect login_status("ann", "her own secret") == 401
      and login_status("ann", "a fresh start") == 200
  })
}

test "a removed person is signed out" {
  with_server(() => {
    prof = scene.log_in("prof")
    tess = scene.add_person(prof, "tess", "assistant")
    expect prof.delete("/people/tess").status() == 204
    expect tess.get("/people").status() == 401
    expect prof.delete("/people/tess").status() == 404
  })
}

test "a student may be named by an email address" {
  with_server(() => {
    prof = scene.log_in("prof")
    _ = scene.add_person(prof, "ann@example.edu")
    expect prof.delete("/people/ann@example.edu").status() == 204
  })
}

test "logging out ends the session" {
  with_server(() => {
    prof = scene.log_in("prof")
    expect prof.post("/logout", "").status() == 204
    expect prof.get("/people").status() == 401
  })
}

// Helpers for the tests that run the real server on a simulated network, disk and clock.
import json
import server/scenarios { TestClient, anonymous, as_user }
import ./main

pub fn with_server(scene: fn()) {
  settings = ["INSTRUCTOR_NAME=prof", "INSTRUCTOR_PASSWORD=prof password"]
  scenarios.run(main.main, settings: settings, scene)
}

pub fn log_in(name: Str) -> TestClient {
  as_user(name)
    .with_login(anonymous().post("/login", "name={name}&password={name}+password", :form))
}

// Has the instructor add someone, and returns them signed in.
pub fn add_person(prof: TestClient, name: Str, role: Str = "student") -> TestClient {
  person = json.object().put("name", name).put("password", "{name} password").put("role", role)
  expect prof.post("/people", person.finish()).status() == 201
  log_in(name)
}

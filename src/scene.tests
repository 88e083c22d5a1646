// Helpers for the tests that run the real server on a simulated network, disk and clock.
import json
import server/scenarios { Reply, TestClient, anonymous, as_user }
import ./main

pub fn with_server(scene: fn()) {
  settings = ["INSTRUCTOR_NAME=prof", "INSTRUCTOR_PASSWORD=prof password"]
  scenarios.run(main.main, settings: settings, scene)
}

// Kills the server, with no chance to tidy up, and starts it again on the same data.
pub fn restart() {
  scenarios.kill()
  scenarios.start([])
}

pub fn server_time() -> Moment { Moment.from_ms(scenarios.checkpoint().at) }

// Each request takes a little time. To hold the clock still, call this before each of them.
pub fn set_clock(to: Moment) { scenarios.move_clock(to - server_time()) }

pub fn with_idempotency_key(client: TestClient, key: Str) -> TestClient {
  client.with_header("idempotency-key", key)
}

pub fn log_in(name: Str) -> TestClient {
  as_user(name)
    .with_login(anonymous().post("/login", "name={name}&password={name}+password", :form))
}

// Has the instructor add someone, and returns them signed in.
pub fn add_person(prof: TestClient, name: Str, role: Str = "student") -> TestClient {
  person = json.object().put("name", name).put("password", "{name} password").put("role", role)
  expect prof.post("/people", person.finish()).status() == 201
  log_in(name)
}

// An open lab, whose checker has a key.
pub data TestLab { path: Text, checker: TestClient }

pub fn open_lab(
  prof: TestClient,
  title: Str = "Week 1",
  stuck_after_minutes: Int? = none,
) -> TestLab {
  var body = json.object().put("title", title)
  if stuck_after_minutes is some(minutes) { body = body.put("stuck_after_minutes", minutes) }
  id = prof.post("/labs", body.finish()).text_at("id")
  TestLab { path: "/labs/{id}", checker: new_checker(prof, "/labs/{id}") }
}

pub fn new_checker(prof: TestClient, lab_path: Str) -> TestClient {
  checker_with(prof.post("{lab_path}/key", `{"password":"prof password"}`))
}

// A client that has the key in this reply.
pub fn checker_with(issued: Reply) -> TestClient {
  as_user("checker").with_header("authorization", "Bearer {issued.text_at("key")}")
}

// The same lab, with a checker that sends this Idempotency-Key, so that a repeat is a retry.
pub fn TestLab.once(self, key: Str) -> TestLab {
  TestLab { ..self, checker: with_idempotency_key(@checker, key) }
}

// Writes an attempt from marks as in samples.attempt. Its checks are named a, b, c and so on.
pub fn attempt_json(student: Str, marks: Str, exercise: Str = "sort") -> Text {
  var passed = List<Text>(), failed = List<Text>()
  for at, mark in marks.bytes {
    name = "abcdefgh"[at..at + 1]
    if mark == '+' { passed.push(name) }
    if mark == '-' { failed.push(name) }
  }

  json.object()
    .put("student", student)
    .put("exercise", exercise)
    .put("compiled", marks != "!")
    .put("passed", passed)
    .put("failed", failed)
    .finish()
}

pub fn TestLab.post(self, body: Str) -> Reply { @checker.post("{@path}/attempts", body) }

// Sends attempts that are separated by spaces.
pub fn TestLab.submit(self, student: Str, attempts: Str, exercise: Str = "sort") {
  for marks in attempts.words() {
    expect @post(attempt_json(student, marks, exercise)).status() == 204
  }
}

pub fn TestLab.set_stuck_after(self, caller: TestClient, minutes: Int) -> Reply {
  caller.put("{@path}/stuck_after", json.object().put("stuck_after_minutes", minutes).finish())
}

// Starts a lab with these students, and gives the scene the instructor and an assistant.
pub fn with_class(students: [Str], play: fn(TestLab, TestClient, TestClient)) {
  with_server(() => {
    prof = log_in("prof")
    for student in students { _ = add_person(prof, student) }
    play(open_lab(prof), prof, add_person(prof, "tess", "assistant"))
  })
}

// Begins a visit as this member of staff.
pub fn TestLab.visit(self, helper: TestClient, student: Str, exercise: Str = "x") -> Reply {
  body = json.object().put("student", student).put("exercise", exercise)
  helper.post("{@path}/visits", body.finish())
}

pub fn TestLab.visit_next(self, helper: TestClient) -> Reply { helper.post("{@path}/visits", `{}`) }

pub data Team { prof: TestClient, tess: TestClient, uma: TestClient }

// On exercise x, Ann passes a and fails b at minute 0, Bo at minute 1 and Cy at minute 2, which is
// when the scene begins.
pub fn with_three_failing(play: fn(TestLab, Team)) {
  with_class(["ann", "bo", "cy"], (lab, prof, tess) => {
    uma = add_person(prof, "uma", "assistant")
    lab.submit("ann", "+-", "x")
    for student in ["bo", "cy"] {
      scenarios.move_clock(1m)
      lab.submit(student, "+-", "x")
    }

    play(lab, Team { prof, tess, uma })
  })
}

// Writes a refusal as in "409 lab_closed".
pub fn refusal(reply: Reply) -> Text { "{reply.status()} {reply.text_at("error")}" }

// Ends the visit that `begun` returned.
pub fn TestLab.end(
  self,
  staff: TestClient,
  begun: Reply,
  outcome: Str,
  note: Text? = none,
) -> Reply {
  var body = json.object().put("outcome", outcome)
  if note is some(text) { body = body.put("note", text) }
  staff.post("{@path}/visits/{begun.text_at("id")}/end", body.finish())
}

// Runs the largest lab that the limits allow through the built server, on real sockets and files.
// It starts in an empty folder, with the program's path in PROGRAM, a free port in PORT, and its
// address in URL.
import exec
import json { Json }
import settings
import tasks
import web

data Login is Json { name: Text, password: Text }
data Session is Json { token: Text }
data Lab is Json { id: Text }
data Key is Json { key: Text }

const password = "a long password"
const students = 200
const exercises = 30
const checks = 250

// Every student ends up alternating. To keep this script quick, only the first exercise has the
// longest loop and the longest names.
const long_loop: List<Int> = [0, 1, 2, 3, 4, 5, 0, 1]
const short_loop: List<Int> = [0, 1, 0, 1]

// Starts the server, and waits until it says that it's ready.
fn start() -> exec.Child {
  program = settings.program("PROGRAM") else panic("PROGRAM isn't set")
  options = exec.Start {
    output: :pipe,
    overrides: exec.any_environment(),
    env: [
      exec.Variable { name: "INSTRUCTOR_NAME", value: "prof" },
      exec.Variable { name: "INSTRUCTOR_PASSWORD", value: password },
    ],
  }

  :started(server) = exec.start(program, options) else panic("the server didn't start")
  if Exec.stream(server, :output)?.next() is none { panic("the server didn't start") }
  server
}

// The `passed` and `failed` fields of an attempt, for each number of checks that it may have
// passed.
fn results_by_score(name_size: Int) -> List<Text> {
  names = List.filled_by(checks, n => "{n}".pad_end(name_size, '.'))
  List.filled_by(
    checks,
    score => "\"passed\":{json.encode(names[..score])},\"failed\":{json.encode(names[score..])}",
  )
}

fn report_attempts(checker: web.Client, lab: Str) {
  (long, short) = (results_by_score(200), results_by_score(0))
  _ = tasks.map_index(students, student => {
    for exercise in 0..exercises {
      states = if exercise == 0 { long_loop } else { short_loop }
      for state in states {
        score = student % 100 + 20 * state
        results = if exercise == 0 { long[score] } else { short[score] }
        body = "\{\"student\":\"s{student}\",\"exercise\":\"e{exercise}\",{results}}"
        _ = checker.post("/labs/{lab}/attempts", :bytes("application/json", body))
      }
    }
  })
}

fn expect_count(what: Str, found: Int, expected: Int) {
  if found != expected { panic("{what}: expected {expected}, but found {found}") }
}

fn check_reports(prof: web.Client, lab: Str) {
  stuck = prof.get_json<json.Tree>("/labs/{lab}/stuck")
  expect_count("stuck", stuck.at("total").int(), students * exercises)

  // They're spread over a hundred checks, so no one check stops enough of them.
  obstacles = prof.get_json<json.Tree>("/labs/{lab}/obstacles")
  expect_count("students in the lab", obstacles.at("lab_size").int(), students)
  expect_count("obstacles", obstacles.at("total").int(), 0)

  var grouped = 0
  groups = prof.get_json<json.Tree>("/labs/{lab}/groups?exercise=e0")
  for group in groups.at("groups").items() { grouped += group.at("students").items().count() }
  expect_count("grouped students", grouped, students)

  order = prof.get_json<json.Tree>("/labs/{lab}/order?exercise=e0")
  expect_count("ordered checks", order.at("checks").items().count(), checks)

  listed = prof.get_json<json.Tree>("/labs/{lab}/exercises")
  expect_count("exercises", listed.at("exercises").items().count(), exercises)

  student = prof.get_json<json.Tree>("/labs/{lab}/students/s0")
  expect_count(
    "attempts",
    student.at("exercises").item(exercises - 1).at("attempts").int(),
    short_loop.size,
  )
}

// A second lab has what makes a reply longest. Each byte of this padding takes six in JSON.
const widest_names: List<Text> = List.filled_by(checks, n => "{n}".pad_end(200, '\u{1}'))

data Attempt is Json { student: Text, exercise: Text, passed: List<Text>, failed: List<Text> }

fn report_wide(
  checker: web.Client,
  lab: Str,
  student: Int,
  exercise: Str,
  passes: fn(Int) -> Bool,
) {
  var attempt = Attempt { student: "s{student}", exercise, passed: [], failed: [] }
  for check, name in widest_names {
    if passes(check) { attempt.passed.push(name) } else { attempt.failed.push(name) }
  }

  _ = checker.post("/labs/{lab}/attempts", :json(json.encode(attempt)))
}

// Everyone is in the longest loop, and fails all but one check in each of its states.
fn check_longest_stuck_list(prof: web.Client, checker: web.Client, lab: Str) {
  _ = tasks.map_index(students, student => {
    for state in long_loop {
      report_wide(checker, lab, student, "loops", check => check == state)
    }
  })

  stuck = prof.get_json<json.Tree>("/labs/{lab}/stuck")
  expect_count("stuck", stuck.at("total").int(), students)
}

// Returns a new lab's id, and a client that has its key.
fn open_lab(prof: web.Client, url: Url) -> (Text, web.Client) {
  lab = prof.post_json<Lab>("/labs", `{"title":"A large lab"}`).id
  key = prof.post_json<Key>("/labs/{lab}/key", `{}`).key
  (lab, web.Client { site: web.site(url), auth: web.bearer_from_secret(copy key, url) })
}

fn main() {
  url = settings.url("URL") else panic("URL isn't set")
  var prof = web.Client { site: web.site(url) }, server = start()
  session = prof.post_json<Session>("/login", json.encode(Login { name: "prof", password }))
  prof.auth = web.bearer_from_secret(copy session.token, url)
  (lab, checker) = open_lab(prof, url)
  (wide_lab, wide_checker) = open_lab(prof, url)

  for student in 0..students {
    _ = prof.post("/people", :json(json.encode(Login { name: "s{student}", password })))
  }

  report_attempts(checker, lab)

  // The reports come from what's really on the disk.
  _ = exec.stop(server, :kill, 0s)
  server = start()
  check_reports(prof, lab)
  check_longest_stuck_list(prof, wide_checker, wide_lab)

  _ = prof.request("/labs/{lab}", web.Request { method: "DELETE" })
  if exec.stop(server, :term, 10s) is not :exited(0) { panic("the server didn't stop cleanly") }
}

// Runs the largest lab that the limits allow through the built server, on real sockets and files.
// It starts in an empty folder, with the program's path in PROGRAM, a free port in PORT, and its
// address in URL.
import exec
import json { Json }
import random
import settings
import tasks
import web

data Login is Json { name: Text, password: Text }
data Session is Json { token: Text }
data Lab is Json { id: Text }
data Key is Json { key: Text }

const password = "a long password"
const students = 200
const exercises = 30
const checks = 250
const visits = 2000

// Every student ends up alternating. To keep this script quick, only the first exercise has the
// longest loop and the longest names.
const long_loop: List<Int> = [0, 1, 2, 3, 4, 5, 0, 1]
const short_loop: List<Int> = [0, 1, 0, 1]

// Starts the server, and waits until it says that it's ready.
fn start() -> exec.Child {
  program = settings.program("PROGRAM") else panic("PROGRAM isn't set")
  options = exec.Start {
    output: :pipe,
    overrides: exec.any_environment(),
    env: [
      exec.Variable { name: "INSTRUCTOR_NAME", value: "prof" },
      exec.Variable { name: "INSTRUCTOR_PASSWORD", value: password },
    ],
  }

  :started(server) = exec.start(program, options) else panic("the server didn't start")
  if Exec.stream(server, :output)?.next() is none { panic("the server didn't start") }
  server
}

// The `passed` and `failed` fields of an attempt, for each number of checks that it may have
// passed.
fn results_by_score(name_size: Int) -> List<Text> {
  names = List.filled_by(checks, n => "{n}".pad_end(name_size, '.'))
  List.filled_by(
    checks,
    score => "\"passed\":{json.encode(names[..score])},\"failed\":{json.encode(names[score..])}",
  )
}

fn send_attempts(checker: web.Client, lab: Str) {
  (long, short) = (results_by_score(200), results_by_score(0))
  _ = tasks.map_index(students, student => {
    for exercise in 0..exercises {
      steps = if exercise == 0 { long_loop } else { short_loop }
      for step in steps {
        score = student % 100 + 20 * step
        results = if exercise == 0 { long[score] } else { short[score] }
        body = "\{\"student\":\"s{student}\",\"exercise\":\"e{exercise}\",{results}}"
        _ = checker.post("/labs/{lab}/attempts", :bytes("application/json", body))
      }
    }
  })
}

fn expect_count(what: Str, found: Int, expected: Int) {
  if found != expected { panic("{what}: expected {expected}, but found {found}") }
}

fn check_reports(prof: web.Client, lab: Str) {
  stuck = prof.get_json<json.Tree>("/labs/{lab}/stuck")
  expect_count("stuck", stuck.at("total").int(), students * exercises)

  // They're spread over a hundred checks, so no one check stops enough of them.
  obstacles = prof.get_json<json.Tree>("/labs/{lab}/obstacles")
  expect_count("students in the lab", obstacles.at("lab_size").int(), students)
  expect_count("obstacles", obstacles.at("total").int(), 0)

  var grouped = 0
  groups = prof.get_json<json.Tree>("/labs/{lab}/groups?exercise=e0")
  for group in groups.at("groups").items() { grouped += group.at("students").items().count() }
  expect_count("grouped students", grouped, students)

  order = prof.get_json<json.Tree>("/labs/{lab}/order?exercise=e0")
  expect_count("ordered checks", order.at("checks").items().count(), checks)

  listed = prof.get_json<json.Tree>("/labs/{lab}/exercises")
  expect_count("exercises", listed.at("exercises").items().count(), exercises)

  student = prof.get_json<json.Tree>("/labs/{lab}/students/s0")
  expect_count(
    "attempts",
    student.at("exercises").item(exercises - 1).at("attempts").int(),
    short_loop.size,
  )
}

data Visit is Json { id: Text, student: Text }
data Ending is Json { outcome: Text, note: Text }

fn end_visit(prof: web.Client, lab: Str, visit: Visit, outcome: Str) {
  ending = Ending { outcome, note: "".pad_end(500, '\u{1}') }
  _ = prof.post("/labs/{lab}/visits/{visit.id}/end", :json(json.encode(ending)))
}

// Leaves room for two more. Everyone but s0 and s1 is helped.
fn make_visits(prof: web.Client, lab: Str) {
  for n in 2..visits {
    body =
      json.object().put("student", "s{2 + n % (students - 2)}").put("exercise", "e{n % exercises}")
    end_visit(prof, lab, prof.post_json<Visit>("/labs/{lab}/visits", body.finish()), "helped")
  }
}

// Asking for the next student ranks the whole lab inside a write, whose time is limited.
fn check_visits(prof: web.Client, lab: Str) {
  var taken = List<Text>()
  for _ in 0..2 {
    visit = prof.post_json<Visit>("/labs/{lab}/visits", `{}`)
    end_visit(prof, lab, visit, "away")
    taken.push(visit.student)
  }

  if taken.sorted() != ["s0", "s1"] { panic("the next students were {taken}") }

  one_more = web.Request { method: "POST", body: :json(`{"student":"s0","exercise":"e0"}`) }
  :response(refusal) = prof.send("/labs/{lab}/visits", one_more) else panic("there was no reply")
  expect_count("status", refusal.status, 409)
  if not refusal.body.contains("too_many_visits") { panic("the lab took too many visits") }

  var ids = Set<Text>()
  for skip in 0..visits by 200 {
    page = prof.get_json<json.Tree>("/labs/{lab}/visits?skip={skip}")
    expect_count("visits", page.at("total").int(), visits)
    for visit in page.at("visits").items() { ids.add(visit.at("id").text()) }
  }

  expect_count("different visits", ids.size, visits)

  last = prof.get_json<json.Tree>("/labs/{lab}/stuck?skip={students * exercises - 200}")
  away = last.at("stuck").items().filter(entry => entry.at("status").text() == "away")
  expect_count("entries of students who are away", away.size, 2 * exercises)
}

// The lab was given a day before the server was killed, so nobody has stalled.
fn check_new_time(prof: web.Client, lab: Str) {
  labs = prof.get_json<json.Tree>("/labs")
  expect_count("minutes", labs.at("labs").item(0).at("stuck_after_minutes").int(), 1440)

  page = prof.get_json<json.Tree>("/labs/{lab}/stuck")
  for entry in page.at("stuck").items() {
    expect_count("reasons", entry.at("reasons").items().count(), 1)
  }
}

// Each report below gets a lab that makes its reply about as long as the limits allow. Each byte of
// this padding takes six in JSON.
const widest_names: List<Text> = List.filled_by(checks, n => "{n}".pad_end(200, '\u{1}'))

data Attempt is Json { student: Text, exercise: Text, passed: List<Text>, failed: List<Text> }

fn send_wide(checker: web.Client, lab: Str, student: Int, exercise: Str, passes: fn(Int) -> Bool) {
  var attempt = Attempt { student: "s{student}", exercise, passed: [], failed: [] }
  for check, name in widest_names {
    if passes(check) { attempt.passed.push(name) } else { attempt.failed.push(name) }
  }

  _ = checker.post("/labs/{lab}/attempts", :json(json.encode(attempt)))
}

fn get_long(prof: web.Client, path: Url) -> json.Tree {
  json.decode<json.Tree>(prof.request(path, web.Request { max_body: 48 << 20 }).body)
}

// Everyone is in the longest loop, and fails all but one check in each of its results.
fn check_longest_stuck_list(prof: web.Client, url: Url) {
  (lab, checker) = open_lab(prof, url)
  _ = tasks.map_index(students, student => {
    for step in long_loop {
      send_wide(checker, lab, student, "loops", check => check == step)
    }
  })

  var listed = List<Text>()
  while listed.size < students {
    page = get_long(prof, "/labs/{lab}/stuck?skip={listed.size}")
    expect_count("stuck", page.at("total").int(), students)
    names: List<Text> = page.at("stuck").items().map(entry => entry.at("student").text())
    if names.is_empty() { panic("a page is empty before the list's end") }
    listed += names
    expect_count("next", page.at("next").opt_int() else students, listed.size)
  }

  expect_count("entries", listed.size, students)
  expect_count("different students", Set.of(listed).size, students)
}

// Everyone fails another half of the checks, so they share few groups.
fn check_longest_groups(prof: web.Client, url: Url) {
  (lab, checker) = open_lab(prof, url)
  _ = tasks.map_index(students, student => {
    var rng = random.new(student)
    send_wide(checker, lab, student, "scattered", _ => rng.below(2) == 0)
  })

  reply = get_long(prof, "/labs/{lab}/groups?exercise=scattered")
  sizes = reply.at("groups").items().map(group => group.at("students").items().count())
  expect_count("grouped students", sizes.sum(), students)
}

// Three students pass the checks one at a time, which puts every pair of them in order.
fn check_longest_order(prof: web.Client, url: Url) {
  (lab, checker) = open_lab(prof, url)
  _ = tasks.map_index(3, student => {
    for last in 0..checks {
      send_wide(checker, lab, student, "stairs", check => check <= last)
    }
  })

  reply = get_long(prof, "/labs/{lab}/order?exercise=stairs")
  pairs = reply.at("checks").items().map(check => check.at("usually_after").items().count())
  expect_count("ordered pairs", pairs.sum(), checks * (checks - 1) / 2)
}

// In each exercise, three students pass everything, and then get stuck at all of it.
fn check_longest_progress_and_obstacles(prof: web.Client, url: Url) {
  (lab, checker) = open_lab(prof, url)
  _ = tasks.map_index(3, student => {
    for exercise in 0..exercises {
      for score in [checks, 1, 0, 1, 0] {
        send_wide(checker, lab, student, "e{exercise}", check => check < score)
      }
    }
  })

  progress = get_long(prof, "/labs/{lab}/students/s0")
  expect_count("exercises", progress.at("exercises").items().count(), exercises)

  reply = get_long(prof, "/labs/{lab}/obstacles")
  sizes = reply.at("obstacles").items().map(obstacle => obstacle.at("checks").items().count())
  expect_count("checks in obstacles", sizes.sum(), exercises * checks)
}

// Returns a new lab's id, and a client that has its key.
fn open_lab(prof: web.Client, url: Url) -> (Text, web.Client) {
  lab = prof.post_json<Lab>("/labs", `{"title":"A large lab"}`).id
  key = prof.post_json<Key>("/labs/{lab}/key", `{}`).key
  (lab, web.Client { site: web.site(url), auth: web.bearer_from_secret(copy key, url) })
}

fn main() {
  url = settings.url("URL") else panic("URL isn't set")
  var prof = web.Client { site: web.site(url) }, server = start()
  session = prof.post_json<Session>("/login", json.encode(Login { name: "prof", password }))
  prof.auth = web.bearer_from_secret(copy session.token, url)
  (lab, checker) = open_lab(prof, url)

  for student in 0..students {
    _ = prof.post("/people", :json(json.encode(Login { name: "s{student}", password })))
  }

  send_attempts(checker, lab)
  make_visits(prof, lab)
  new_time = web.Request { method: "PUT", body: :json(`{"stuck_after_minutes":1440}`) }
  _ = prof.request("/labs/{lab}/stuck_after", new_time)

  // The reports come from what's really on the disk.
  _ = exec.stop(server, :kill, 0s)
  server = start()
  check_new_time(prof, lab)
  check_reports(prof, lab)
  check_visits(prof, lab)

  check_longest_stuck_list(prof, url)
  check_longest_groups(prof, url)
  check_longest_order(prof, url)
  check_longest_progress_and_obstacles(prof, url)

  _ = prof.request("/labs/{lab}", web.Request { method: "DELETE" })
  if exec.stop(server, :term, 10s) is not :exited(0) { panic("the server didn't stop cleanly") }
}
